// The reading that a round does, in jobs that each go on from unread parts of the cache. A job
// changes nothing but its cursor, and returns what it found for the survey to take in.
import random
import tasks
import ./cache { Arrival, Levels, Odds, Spot, Unread, most_levels }
import ./listing { Listing, Part, draw_turns }
import ./reading { Group, Interrupted, Reading, read_batch, read_folder }
import ./tally { Amounts, Facts, Field, Tally }
import ./tree { Obstacle, Tree, longest_move }
import ./tree_path { PathHash, add_name, joined, name_start }

pub type Job =
  | descend(Arrival, Unread, seed: u64, Levels)
  // counts these in order, until it has spent the effort
  | sweep(List<Unread>, effort: Int, Levels)

// Returns the unread parts that it goes on from.
pub fn Job.spots(self) -> List<Spot> {
  match self {
    :descend(arrival, _, _, _) => [arrival.spot]
    :sweep(parts, _, _) => parts.map(unread => unread.spot)
  }
}

// Something that's left out of the figures. Its path starts at the top, and is empty for the top.
pub data Omission { path: List<u8>, obstacle: Obstacle }

// A node of the cache, or one of the job's earlier visits.
pub type Holder = cached(u32) | visit(Int)

// A part that was read, which is the child at this position in its holder. If it was swept to its
// end, the tally covers all that's below it, and may cover the next few parts too.
pub data Visit {
  holder: Holder,
  position: Int,
  parts: Int = 1,
  tally: Tally,
  listing: Listing = Listing {},
}

// What a descent found in its folder at each of the branches' levels, and in the top, with each
// find divided by its odds there.
pub data Finds {
  from_level: Int,  // it's no sample of the folders above this
  by_level: [Amounts; most_levels + 1] = [[0.0; 3]; most_levels + 1],
  effort: F64 = 0.0,  // in the whole tree
}

// Some descents that took the same turns all the way.
pub data Sample { end: Holder, descents: Int, finds: Finds }

// A folder that had been read, but can't be entered any more. It's at or above the holder.
pub data Loss { holder: Holder, omission: Omission }

pub data Findings {
  visits: List<Visit> = [],  // each after its holder
  samples: List<Sample> = [],
  omissions: List<Omission> = [],
  losses: List<Loss> = [],
  branches_reached: List<PathHash> = [],  // by its descents
  is_interrupted: Bool = false,
}

pub spec fn total(visits: [Visit], field: Field) -> Int {
  visits.sum(visit => visit.tally.field(field))
}

pub spec fn gaps_in(omissions: [Omission]) -> Int {
  omissions.count(omission => omission.obstacle is not :mount_point)
}

// Each gap that it counted is named, and each that it names is counted.
pub spec fn Findings.names_its_gaps(self) -> Bool { total(@visits, :gaps) == gaps_in(@omissions) }

// A sweep keeps each level's folder open. What's deeper than this is left for a later round.
pub const deepest_sweep = 16

type Explorer {
  findings: Findings = Findings {},
  path: List<u8> = [],  // of the folder that's being read
  effort_left: Int = 0,
  levels: Levels = 1,  // of branches
}

// Returns the level of the folder that's being read, if that's no more than `most`. A path may be
// very long, so it looks no further.
fn Explorer.level_up_to(self, most: Int) -> Int {
  var level = 0, at = 0
  while level < most and at < @path.size {
    at += @path[at..].find_or_end('/') + 1
    level += 1
  }

  level
}

fn Explorer.holds_branches(self) -> Bool { @level_up_to(@levels) < @levels }
fn Explorer.is_below_branches(self) -> Bool { @level_up_to(@levels + 1) > @levels }

// How many more gaps its visits have counted than it has named.
spec fn Explorer.unnamed_gaps(self) -> Int {
  total(@findings.visits, :gaps) - gaps_in(@findings.omissions)
}

spec fn gaps_read(reading: Reading?) -> Int { reading?.tally.gaps else 0 }

pub fn explore(job: Job) -> Findings {
  claim result.names_its_gaps()

  if tasks.is_canceled() { return Findings { is_interrupted: true } }

  var explorer = Explorer {}
  match job {
    :descend(arrival, unread, seed, levels) => explorer.descend(arrival, unread, seed, levels)
    :sweep(parts, effort, levels) => explorer.sweep_parts(parts, effort, levels)
  }

  explorer.findings
}

pub fn explore_in_turn(jobs: [Job]) -> List<Findings> { jobs.map(job => explore(job)) }

// The folder whose path is this much of the one that was asked for can't be entered or listed.
data Blocked { path_size: Int, obstacle: Obstacle }

fn jump_to(path: [u8]) -> Facts {
  var facts = Tree.go_to_top(), at = 0
  while at < path.size {
    rest = path[at..]
    size = if rest.size <= longest_move {
      rest.size
    } else {
      rest[..longest_move].find_last('/') else rest.find_or_end('/')
    }

    facts = Tree.enter(rest[..size])
    at += size + 1
  }

  facts
}

// Takes one name at a time, to find which folder is in the way.
fn walk_to(path: [u8]) -> Facts {
  var facts = Tree.go_to_top() catch obstacle { fail Blocked { path_size: 0, obstacle } }
  var path_size = 0
  while path_size < path.size {
    start = name_start(path_size)
    path_size = start + path[start..].find_or_end('/')
    facts = Tree.enter(path[start..path_size]) catch obstacle {
      fail Blocked { path_size, obstacle }
    }
  }

  facts
}

fn go_to(path: [u8]) -> Facts {
  jump_to(path) catch _ { walk_to(path) }
}

// Gives up on the folder at `path`, which has never been read.
fn Explorer.leave_out(edit self, obstacle: Obstacle) -> Reading {
  claim @findings.omissions == old @findings.omissions + [Omission { path: @path, obstacle }]

  @findings.omissions.push(Omission { path: @path, obstacle })
  Reading { tally: Tally { gaps: if obstacle.is_gap() { 1 } else { 0 } } }
}

fn Explorer.lose(edit self, holder: Holder, blocked: Blocked) {
  omission = Omission { path: copy @path[..blocked.path_size], obstacle: blocked.obstacle }
  @findings.losses.push(Loss { holder, omission })
}

// Reads the folder that the cursor is in if its facts are given, and otherwise a batch of its
// names. Returns none if it's interrupted.
fn Explorer.read(edit self, folder: Facts?, batch: [u8]) -> Reading? {
  claim @unnamed_gaps() + gaps_read(result) == (old self).unnamed_gaps()

  reading = (if folder is some(facts) {
    read_folder(facts, @path)
  } else {
    read_batch(batch)
  }) catch failure {
    match failure {
      Obstacle(obstacle) => @leave_out(obstacle)
      Interrupted(_) => {
        @findings.is_interrupted = true
        return none
      }
    }
  }

  for left_out in reading.left_out {
    path = joined(@path, left_out.name)
    @findings.omissions.push(Omission { path, obstacle: left_out.obstacle })
  }

  reading
}

// Returns its number.
fn Explorer.add_visit(edit self, take visit: Visit) -> Int {
  @findings.visits.push(visit)
  @findings.visits.size - 1
}

// Some descents that are about to read the same part.
data Party {
  holder: Holder,
  position: Int,
  part: Part,
  name: List<u8>,
  path_size: Int,  // of the holder's folder
  descents: Int,
  odds: Odds,
  finds: Finds,
}

// Takes the descents on to the bottom. While they keep together, they share what's read.
fn Explorer.descend(edit self, arrival: Arrival, unread: Unread, seed: u64, levels: Levels) {
  claim @unnamed_gaps() == (old self).unnamed_gaps()

  spot = arrival.spot
  @levels = levels
  @path = unread.holder_path
  var rng = random.new(seed), is_at_path = false
  var waiting: List<Party> = [
    Party {
      holder: :cached(spot.node),
      position: spot.position,
      part: unread.part,
      name: unread.name,
      path_size: @path.size,
      descents: arrival.descents,
      odds: arrival.odds,
      finds: Finds { from_level: arrival.from_level },
    },
  ]

  while waiting.pop() is some(party) {
    is_in_holder = is_at_path and @path.size == party.path_size
    @path.truncate(party.path_size)
    if party.part is :folder { add_name(edit @path, party.name) }

    is_at_path = true
    is_folder = party.part is :folder | :top
    reading = (@move_and_read(party, is_folder, is_in_holder) else return) catch blocked {
      is_at_path = false
      if not is_folder or blocked.path_size < @path.size {
        @lose(party.holder, blocked)
        sample = Sample { end: party.holder, descents: party.descents, finds: party.finds }
        @findings.samples.push(sample)
        continue
      }

      @leave_out(blocked.obstacle)
    }

    @divide(party, reading, edit waiting, edit rng)
  }
}

fn Explorer.move_and_read(
  edit self,
  party: Party,
  is_folder: Bool,
  is_in_holder: Bool,
) -> Reading? {
  facts = if not is_in_holder {
    some(go_to(@path))
  } else if is_folder {
    some(Tree.enter(party.name) catch obstacle { fail Blocked { path_size: @path.size, obstacle } })
  } else {
    none
  }

  @read(if is_folder { facts } else { none }, party.name)
}

// Records what a party has read, and has each of its descents choose where to go next.
fn Explorer.divide(
  edit self,
  party: Party,
  take reading: Reading,
  edit waiting: List<Party>,
  edit rng: random.Rng,
) {
  claim @unnamed_gaps() == (old self).unnamed_gaps() + (old reading).tally.gaps

  if party.part is :folder and not @is_below_branches() {
    @findings.branches_reached.push(PathHash.of(@path))
  }

  var finds = party.finds
  finds.effort += F64(reading.tally.effort()) / party.odds.by_level[0]
  level = @level_up_to(@levels)
  for at, amount in reading.tally.amounts() {
    for outer in 0..=level {
      finds.by_level[outer][at] += amount / party.odds.by_level[outer]
    }
  }

  here = @add_visit(Visit {
    holder: party.holder,
    position: party.position,
    tally: reading.tally,
    listing: Listing.of_reading(reading),
  })

  subfolder_count = reading.subfolders.size
  for index, group in take reading.groups {
    position = subfolder_count + index
    listing = Listing.of_group(group)
    _ = @add_visit(Visit { holder: :visit(here), position, tally: Tally {}, listing })
  }

  if @findings.visits[here].listing.children.is_empty() {
    @findings.samples.push(Sample { end: :visit(here), descents: party.descents, finds })
    return
  }

  var forks: List<(Int, Int, Odds)> = [(here, party.descents, party.odds)]
  while forks.pop() is some((fork, descents, odds_so_far)) {
    listing = @findings.visits[fork].listing
    for turn in draw_turns(listing.first_guesses(), descents, edit rng) {
      odds = odds_so_far.after(turn.odds, level)
      :unread(part) = listing.children[turn.position].progress else panic("it's a new listing")
      if part is :group {
        forks.push((here + 1 + turn.position - subfolder_count, turn.descents, odds))
      } else {
        waiting.push(Party {
          holder: :visit(fork),
          position: turn.position,
          part,
          name: copy listing.name(turn.position),
          path_size: @path.size,
          descents: turn.descents,
          odds,
          finds,
        })
      }
    }
  }
}

fn Explorer.can_go_on(self) -> Bool { @effort_left > 0 and not @findings.is_interrupted }

fn Explorer.sweep_parts(edit self, parts: [Unread], effort: Int, levels: Levels) {
  claim @unnamed_gaps() == (old self).unnamed_gaps()

  @effort_left = effort
  @levels = levels
  for siblings in parts.chunks_by(unread => unread.spot.node) {
    invariant @unnamed_gaps() == (old self).unnamed_gaps()

    if not @can_go_on() { break }

    holder: Holder = :cached(siblings[0].spot.node)
    @path = siblings[0].holder_path
    is_top = siblings[0].part is :top
    facts = go_to(@path) catch blocked {
      if is_top {
        tally = @leave_out(blocked.obstacle).tally
        _ = @add_visit(Visit { holder, position: 0, tally })
      } else {
        @lose(holder, blocked)
      }

      continue
    }

    for unread in siblings {
      if not @can_go_on() { break }

      Unread { spot, part, name, .. } = unread
      _ = if part is :folder {
        @sweep_folder(holder, spot.position, name, none, 0)
      } else {
        @sweep(holder, spot.position, @read(if is_top { facts } else { none }, name), 0)
      }
    }
  }
}

// This and the next two return whether they got to the end.
fn Explorer.sweep_folder(
  edit self,
  holder: Holder,
  position: Int,
  name: [u8],
  inspected: Facts?,
  depth: Int,
) -> Bool {
  claim @unnamed_gaps() == (old self).unnamed_gaps()

  path_size = @path.size
  add_name(edit @path, name)
  facts = Tree.step_in(name, inspected) catch obstacle {
    // If it's this sweep that holds too many folders open, a later one can start from here.
    is_put_off = depth > 0 and obstacle == :unreadable(:too_many)
    if not is_put_off { _ = @sweep(holder, position, @leave_out(obstacle), depth) }
    @path.truncate(path_size)
    return not is_put_off
  }

  is_finished = @sweep(holder, position, @read(facts, ""), depth + 1)
  Tree.step_out()
  @path.truncate(path_size)
  is_finished
}

fn Explorer.sweep(
  edit self,
  holder: Holder,
  position: Int,
  take read: Reading?,
  depth: Int,
) -> Bool {
  claim @unnamed_gaps() == (old self).unnamed_gaps() + gaps_read(old read)

  some(reading) = take read else return false
  here = @add_visit(Visit { holder, position, tally: reading.tally })
  @effort_left -= reading.tally.effort() + reading.subfolders.size + reading.left_out.size

  var is_finished = true
  for index, subfolder in reading.subfolders {
    goes_on = @can_go_on() and depth < deepest_sweep
    if not (goes_on
        and @sweep_folder(:visit(here), index, subfolder.name, subfolder.facts, depth)) {
      is_finished = false
    }
  }

  // A group's names are moved and not copied, so the listing is made first, in case it's needed.
  if not is_finished or not reading.groups.is_empty() or @holds_branches() {
    @findings.visits[here].listing = Listing.of_reading(reading)
  }

  subfolder_count = reading.subfolders.size
  for index, group in take reading.groups {
    if not @sweep_group(here, subfolder_count + index, group, depth) { is_finished = false }
  }

  if is_finished { @collapse_visit(here) }
  if is_finished and @is_below_branches() { @join_last_visits() }
  is_finished
}

fn Explorer.sweep_group(
  edit self,
  folder: Int,
  position: Int,
  take group: Group,
  depth: Int,
) -> Bool {
  claim @unnamed_gaps() == (old self).unnamed_gaps()

  here = @add_visit(Visit { holder: :visit(folder), position, tally: Tally {} })
  var is_finished = true
  for index, batch in group.batches {
    if not (@can_go_on()
        and @sweep(:visit(here), index, @read(none, group.names_in(batch)), depth)) {
      is_finished = false
    }
  }

  @findings.visits[here].listing = Listing.of_group(group)
  if is_finished { @collapse_visit(here) }
  is_finished
}

// A finished part needs only its tally, unless it holds branches, which are counted apart.
fn Explorer.collapse_visit(edit self, here: Int) {
  claim every field: Field {
    total(@findings.visits, field) == total(old @findings.visits, field)
  }

  if @holds_branches() { return }

  edit visits = @findings.visits
  visits[here].listing = Listing {}
  while visits.size > here + 1 and visits.pop() is some(below) {
    visits[here].tally.add(below.tally)
  }
}

// Finished parts that are side by side below the branches need only one visit between them.
fn Explorer.join_last_visits(edit self) {
  claim every field: Field {
    total(@findings.visits, field) == total(old @findings.visits, field)
  }

  edit visits = @findings.visits
  [.., before, last] = visits else return
  is_next = last.holder == before.holder and last.position == before.position + before.parts
  if not (is_next and before.listing.children.is_empty()) { return }

  tally = copy last.tally
  visits.truncate(visits.size - 1)
  edit joined = visits[visits.size - 1]
  joined.parts += 1
  joined.tally.add(tally)
}

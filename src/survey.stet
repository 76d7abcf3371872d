// Random descents from the top of the tree, after Knuth's estimate of a search tree's size. Each
// passes through the cache to something unread, and reads its way down from there to the bottom.
//
// They're made in rounds, which planning.stet divides into jobs. A survey takes in what those find.
import random
import ./branches { Branches, Rise }
import ./cache { Abandoned, Arrival, Cache, Levels, Spot }
import ./exploring { Findings, Finds, Holder, Omission, Sample, gaps_in, total }
import ./forgotten { Forgotten }
import ./huge_folders { PartListed }
import ./listing { Listing }
import ./planning { Pace, Planner, Round, parts_opened }
import ./scope { Scope }
import ./series { Series }
import ./tally { Amounts, Field, Tally }
import ./tree { Obstacle }

// A rare heavy folder only shows up after many descents, however well the first few agree.
pub const descents_to_settle_tree = 2000

pub type Survey {
  pub readonly whole: Scope = Scope.new(descents_to_settle_tree),
  pub readonly cache: Cache,
  pub readonly branches: Branches,
  pub readonly planner: Planner = Planner.new(),
  pub readonly forgotten: Forgotten = Forgotten.new(),
  pub readonly descents_effort: Int = 0,  // what the descents have read
  aimed_descents: Int = 0,
  whole_effort: Series = Series.new(),  // of reading the whole tree
  rng: random.Rng,
  pub cache_limit: Int,  // in bytes, which budget.stet keeps it near
}

pub fn Survey.new(
  seed: Int,
  branches_wanted: Size = 0,
  cache_limit: Int = Int.max_value(),
  levels: Levels = 1,
) -> Survey {
  Survey {
    cache: Cache.new(levels),
    branches: Branches.new(branches_wanted),
    rng: random.new(seed),
    cache_limit,
  }
}

pub fn Survey.descents(self) -> Int { @whole.descents() + @aimed_descents }

// Roughly, in bytes.
pub fn Survey.memory(self) -> Int { @cache.memory + @branches.memory() + @forgotten.memory() }

// Passes on the path of each unread name that could have been listed, and whether it's known to be
// a folder's.
pub fn Survey.each_unread_branch(self, add: fn([u8], Bool)) {
  @cache.each_unread_name_in(none, add)
  for node in @branches.listed_open(@cache.levels - 1) { @cache.each_unread_name_in(node, add) }
}

// Counts those that are known to be folders.
pub fn Survey.unread_branches(self) -> Int {
  var folders = 0
  @each_unread_branch((_, is_folder) => {
    if is_folder { folders += 1 }
  })

  folders
}

// Call it with the listings that were cut short, after their round has been taken in.
pub fn Survey.allow_for_part_listed(edit self, folders: [PartListed]) {
  for folder in folders {
    @whole.allow_for_part_listed(folder.names)
    @branches.allow_for_part_listed(folder.path, folder.names)
  }
}

// Estimates the effort of reading the rest of the tree.
pub fn Survey.effort_left(self) -> F64 {
  max(@whole_effort.figure() - F64(@whole.counted.effort()), 0.0)
}

pub fn Survey.plan(edit self, pace: Pace) -> Round {
  @planner.plan(pace, @cache, edit @branches, edit @rng)
}

// What a round found, sorted out by innermost branch.
data Harvest {
  tallies: List<(u32?, Tally)> = [],
  descents: List<(u32?, Finds)> = [],
  losses: List<(u32, Omission)> = [],  // each with a node that's at or below it
  omissions: List<Omission> = [],
  abandoned: List<(u32?, Amounts)> = [],  // a guess at what was still unread in each loss
}

spec fn Harvest.total(self, field: Field) -> Int { @tallies.sum(entry => entry.1.field(field)) }

fn Harvest.count(edit self, branch: u32?, tally: Tally) {
  claim every field: Field {
    @total(field) == (old self).total(field) + tally.field(field)
  }

  if edit @tallies.last() is some(last) and last.0 == branch {
    last.1.add(tally)
  } else {
    @tallies.push((branch, tally))
  }
}

fn node_of(holder: Holder, visited: [u32]) -> u32 {
  match holder {
    :cached(node) => node
    :visit(index) => visited[index]
  }
}

// Puts a job's visits in the cache, and the rest of its findings in the harvest.
fn Survey.gather(edit self, take findings: Findings, edit harvest: Harvest) {
  claim every field: Field {
    harvest.total(field) == (old harvest).total(field) + total((old findings).visits, field)
  }

  claim @cache.unread() == (old @cache).unread() + parts_opened((old findings).visits)
  claim harvest.omissions == (old harvest).omissions + (old findings).omissions

  Findings { visits, samples, omissions, losses, .. } = take findings
  var visited = List<u32>()
  for visit in take visits {
    spec unread = @cache.unread()
    spot = Spot { node: node_of(visit.holder, visited), position: visit.position }
    for position in visit.position + 1..visit.position + visit.parts {
      invariant @cache.unread() == unread - (position - visit.position - 1)

      _ = @cache.fill(Spot { ..spot, position }, [0.0; 3], Listing {})
    }

    @forgotten.remove(@cache, spot)

    // A branch that couldn't be read at all has no figure, and mustn't be listed as an empty one.
    tally = visit.tally
    is_branch = @cache.is_branch(spot) and tally.folders > 0
    is_finished = visit.listing.children.is_empty()
    node = @cache.fill(spot, tally.amounts(), take visit.listing)
    visited.push(node)
    harvest.count(@cache.branch(node), tally)
    if not is_branch { continue }

    name = copy @cache.name(spot)
    outer = @cache.branch(spot.node)
    if is_finished {
      @branches.add_finished(outer, name, tally)
    } else {
      @branches.add_open(outer, node, name)
    }
  }

  for sample in samples {
    harvest.add_sample(@cache.branch(node_of(sample.end, visited)), sample)
  }

  for loss in take losses {
    harvest.losses.push((node_of(loss.holder, visited), loss.omission))
  }

  harvest.omissions.append(omissions)
}

// Keeps a job's descents as samples, but leaves what they read to be read again.
fn Survey.forget(edit self, arrival: Arrival, findings: Findings, edit harvest: Harvest) {
  // The subfolders that it inspected will have to be inspected again.
  @descents_effort += findings.visits.sum(visit => visit.listing.children.size)
  @forgotten.add(findings)
  for sample in findings.samples { harvest.add_sample(@cache.branch(arrival.spot.node), sample) }
}

fn Harvest.add_sample(edit self, branch: u32?, sample: Sample) {
  for _ in 0..sample.descents { @descents.push((branch, sample.finds)) }
}

// Gives up on each folder that can't be entered any more, just once however many jobs found that.
fn Survey.abandon_losses(edit self, edit harvest: Harvest) {
  claim (old harvest).omissions.is_prefix_of(harvest.omissions)
  claim harvest.total(:gaps) - gaps_in(harvest.omissions)
    == (old harvest).total(:gaps) - gaps_in((old harvest).omissions)
  claim every field: Field {
    field is :gaps or harvest.total(field) == (old harvest).total(field)
  }

  // Nothing is given up without a word.
  claim if harvest.omissions.size == (old harvest).omissions.size { identical(@cache, old @cache) }

  var losses = replace(edit harvest.losses, [])
  losses.sort_by(loss => loss.1.path.size)
  for (below, omission) in losses {
    Abandoned { folder, cut_short } = @cache.abandon(below, omission.path.size) else continue
    for branch in cut_short {
      if not omission.obstacle.is_gap() {
        @branches.mount_over(branch)
      } else if branch != folder {
        @branches.add_outer_gap(branch)
      }
    }

    harvest.count(@cache.branch(folder), Tally {
      gaps: if omission.obstacle.is_gap() { 1 } else { 0 },
    })

    harvest.omissions.push(omission)
    harvest.abandoned.push((@cache.branch(folder), @cache.guess_left(folder)))
  }
}

// Guesses what was in each unread part that met an obstacle of this kind, by branch.
fn Survey.guess_left_out(
  self,
  round: Round,
  all_findings: [Findings],
  is_of_kind: fn(Obstacle) -> Bool,
) -> List<(u32?, Amounts)> {
  var guesses = List<(u32?, Amounts)>()
  for index, findings in all_findings {
    left_out = findings.omissions.filter(omission => is_of_kind(omission.obstacle))
    if left_out.is_empty() { continue }

    paths = Set.of(left_out.map(omission => copy omission.path))
    for spot in round.jobs[index].spots() {
      guess = @cache.guess_at_paths(spot, paths) else continue
      guesses.push((@cache.branch(spot.node), guess))
    }
  }

  guesses
}

// The earlier descents stood for these parts too, and the figures have to leave them out.
fn Survey.take_off(edit self, lost: [(u32?, Amounts)]) {
  claim @whole.counted == old @whole.counted and @whole.descents() == (old @whole).descents()

  for (branch, amounts) in lost {
    @branches.take_off(branch, amounts)
    if @whole.take_off(amounts) { @whole_effort.restart() }
  }
}

// The earlier descents stood for these parts only if they were open then, which nobody can tell.
fn Survey.allow_for_closed(edit self, closed: [(u32?, Amounts)]) {
  claim @whole.counted == old @whole.counted and @whole.descents() == (old @whole).descents()

  for (branch, amounts) in closed {
    @branches.allow_for_closed(branch, amounts)
    @whole.allow_for_closed(amounts)
  }
}

// The earlier descents from outside a branch didn't stand for all that it has turned out to hold.
fn Survey.allow_for_missed(edit self, rise: Rise) {
  claim @whole.counted == old @whole.counted and @whole.descents() == (old @whole).descents()

  @branches.allow_for_missed(rise)
  @whole.allow_for_missed(rise.amounts)
}

fn Survey.gather_all(edit self, round: Round, take all_findings: List<Findings>) -> Harvest {
  require all_findings.size == round.jobs.size
  claim every field: Field {
    result.total(field) == round.kept_total(old all_findings, round.jobs.size, field)
  }

  claim @cache.unread()
    == (old @cache).unread() + round.kept_parts(old all_findings, round.jobs.size)
  claim result.omissions == (old all_findings).flat_map(findings => findings.omissions)
  claim if every findings in old all_findings { findings.names_its_gaps() } {
    result.total(:gaps) == gaps_in(result.omissions)
  }

  var harvest = Harvest {}
  for index, findings in take all_findings {
    if round.jobs[index] is :descend(_, _, _, _) {
      @descents_effort += findings.visits.sum(visit => visit.tally.effort())
    }

    if round.keeps(index, findings) {
      @gather(findings, edit harvest)
    } else if round.jobs[index] is :descend(arrival, _, _, _) {
      @forget(arrival, findings, edit harvest)
    }
  }

  harvest
}

fn Survey.add_descents(edit self, descents: [(u32?, Finds)], after_descent: fn(Scope)) {
  claim @whole.counted == old @whole.counted

  for (branch, finds) in descents {
    @branches.add_descent(branch, finds)
    if finds.from_level > 0 {
      @aimed_descents += 1

      // A folder that it reached may have been finished at once, and never have been open.
      if @branches.level(branch) < finds.from_level {
        @allow_for_missed(Rise { outer: branch, amounts: finds.by_level[finds.from_level] })
      }

      continue
    }

    @whole.add_descent(finds.by_level[0])
    @whole_effort.add(F64(@whole.counted.effort()), finds.effort)
    after_descent(@whole)
  }
}

fn Survey.add_tallies(edit self, harvest: Harvest) {
  claim every field: Field {
    @whole.counted.field(field) == (old @whole.counted).field(field) + harvest.total(field)
  }

  for (branch, tally) in harvest.tallies {
    @branches.count(branch, tally)
    @whole.count(tally)
  }
}

// Takes in what each of a round's jobs found, and returns what they had to leave out. It calls
// `after_descent` with the whole tree's scope as each descent is added. If the round was
// interrupted, what it read is counted, but none of its descents is used as a sample, since those
// that got to the end are likely to be the short ones.
pub fn Survey.take_in(
  edit self,
  round: Round,
  take all_findings: List<Findings>,
  after_descent: fn(Scope),
) -> List<Omission> {
  require all_findings.size == round.jobs.size

  // What's kept is counted just once, and nothing else is.
  claim every field: Field {
    field is :gaps
      or @whole.counted.field(field)
        == (old @whole.counted).field(field)
          + round.kept_total(old all_findings, round.jobs.size, field)
  }

  // All that any job left out is reported, and each gap that's reported is counted.
  claim (old all_findings).flat_map(findings => findings.omissions).is_prefix_of(result)
  claim if every findings in old all_findings { findings.names_its_gaps() } {
    @whole.counted.gaps == old @whole.counted.gaps + gaps_in(result)
  }

  // Unless something is reported, a part stops waiting only by being counted.
  claim if result.is_empty() {
    @cache.unread() == (old @cache).unread() + round.kept_parts(old all_findings, round.jobs.size)
  }

  claim if @whole.is_finished { @cache.unread() == 0 }
  claim if any findings in old all_findings { findings.is_interrupted } {
    @whole.descents() == (old @whole).descents()
  }

  is_interrupted = all_findings.any(findings => findings.is_interrupted)
  vanished = @guess_left_out(round, all_findings, obstacle => obstacle is :vanished)
  closed = @guess_left_out(round, all_findings, obstacle => obstacle is not :vanished)
  var harvest = @gather_all(round, all_findings)
  @abandon_losses(edit harvest)
  @take_off(vanished + harvest.abandoned)
  @allow_for_closed(closed)
  if not is_interrupted {
    // A descent's weight goes by its place in the series, which mustn't depend on where it went.
    @rng.shuffle(edit harvest.descents)
    @add_descents(harvest.descents, after_descent)
  }

  @add_tallies(harvest)
  for aim in round.aims {
    if aim is :branch(node, _) and @branches.take_rise(node) is some(rise) {
      @allow_for_missed(rise)
    }
  }

  for node in @cache.tidy() {
    if @branches.finish(node) is some(rise) { @allow_for_missed(rise) }
  }

  @whole.set_finished(@cache.is_finished())
  harvest.omissions
}

// Divides a round into jobs. All of its descents start from the same cache, so each gives an
// unbiased figure, and they can be read in any order. They start from the top, or else are all
// aimed at branches. A round may also sweep, which counts the first unread parts outright. No two
// of its jobs are given the same part, so what one finds never has to give way to another's
// findings.
import random
import ./branches { Branches }
import ./cache { Arrival, Cache, Spot }
import ./exploring { Findings, Job, Visit, total }
import ./tally { Field }

// Some descents from an open branch, or one into an unread folder that could be listed.
pub type Aim = branch(node: u32, descents: Int) | unread(Spot)

pub fn Aim.descents(self) -> Int {
  if self is :branch(_, descents) { descents } else { 1 }
}

// What becomes of a round's descents.
pub type Fate =
  | kept
  | forgotten  // they're samples, but most of what they read isn't cached
  | put_off    // none is made

// How much to do in one round.
pub data Pace {
  descents: Size,        // from the top
  sweeping: Size = 0,    // an effort, as in Tally.effort
  aims: List<Aim> = [],  // none of which is inside another
  fate: Fate = :kept,
} where descents == 0 or aims.is_empty()

pub type Round {
  pub readonly jobs: List<Job>,
  forgets: Bool,  // what its descents read isn't cached, and will be read again
  first_unread: Spot,
  pub readonly aims: List<Aim>,
}

// Whether a job's findings have to be kept. Only descents are ever forgotten, when the cache is
// nearly full, and only if they left nothing out and finished nothing.
pub spec fn Round.must_keep(self, index: Int, findings: Findings) -> Bool {
  some(:descend(arrival, _, _, _)) = @jobs.get(index) else return true
  not @forgets
    or arrival.spot == @first_unread
    or findings.omissions.size + findings.losses.size > 0
    or findings.visits.sum(visit => visit.listing.children.size) < findings.visits.size
}

pub fn Round.keeps(self, index: Int, findings: Findings) -> Bool {
  claim result == @must_keep(index, findings)

  :descend(arrival, _, _, _) = @jobs[index] else return true

  // The count would never end if descents kept this part from the sweeps, and then forgot it.
  if not @forgets or arrival.spot == @first_unread { return true }

  has_omissions = not (findings.omissions.is_empty() and findings.losses.is_empty())
  is_finished = findings.visits.sum(visit => visit.listing.children.size) < findings.visits.size
  has_omissions or is_finished
}

// What the kept findings of a round's first few jobs add to a count, and to the unread parts.
pub spec fn Round.kept_total(self, all_findings: [Findings], jobs: Int, field: Field) -> Int {
  findings = all_findings.get(jobs - 1) else return 0
  @kept_total(all_findings, jobs - 1, field)
    + if @must_keep(jobs - 1, findings) { total(findings.visits, field) } else { 0 }
}

pub spec fn Round.kept_parts(self, all_findings: [Findings], jobs: Int) -> Int {
  findings = all_findings.get(jobs - 1) else return 0
  @kept_parts(all_findings, jobs - 1)
    + if @must_keep(jobs - 1, findings) { parts_opened(findings.visits) } else { 0 }
}

// How many more parts are waiting to be read after these visits than before them.
pub spec fn parts_opened(visits: [Visit]) -> Int {
  visits.sum(visit => visit.listing.unread() - max(visit.parts, 1))
}

pub type Planner {
  pub readonly room: Int = 1,  // how many descents the next round can have without crowding
}

pub fn Planner.new() -> Planner { Planner {} }

// Descents that come to the same part are fair samples, but they see nothing new, and an estimate
// mustn't settle on those. So rounds shrink whenever more than one in eight does.
fn room_after(descents: Int, parts_reached: Int) -> Int {
  if parts_reached * 8 < descents * 7 { descents / 2 } else { descents + descents / 4 + 1 }
}

pub fn Planner.plan(
  edit self,
  pace: Pace,
  cache: Cache,
  edit branches: Branches,
  edit rng: random.Rng,
) -> Round {
  require not cache.is_finished()

  var arrivals = List<Arrival>()
  if pace.fate is not :put_off {
    for aim in pace.aims {
      arrivals.append(aim.arrivals(cache, edit branches, edit rng))
    }

    if pace.aims.is_empty() {
      arrivals = cache.descend(pace.descents, edit rng)
      @room = room_after(pace.descents, arrivals.size)
    }
  }

  var jobs = sweeps(pace.sweeping, cache, arrivals)
  for arrival in arrivals {
    jobs.push(:descend(arrival, cache.unread_at(arrival.spot), rng.next(), cache.levels))
  }

  forgets = pace.fate is :forgotten
  Round { jobs, forgets, first_unread: cache.first_unread(1)[0], aims: pace.aims }
}

fn Aim.arrivals(
  self,
  cache: Cache,
  edit branches: Branches,
  edit rng: random.Rng,
) -> List<Arrival> {
  match self {
    :unread(spot) => [cache.reach(spot)]
    :branch(node, descents) => {
      arrivals = cache.descend(descents, edit rng, from: node)
      branches.record_aim(node, room_after(descents, arrivals.size))
      arrivals
    }
  }
}

// A sweep is shared out in jobs of at most this much effort, and this many parts.
pub const job_effort = 2000
const job_parts = 64

// Shares this much effort among the first unread parts that the descents haven't taken.
fn sweeps(sweeping: Size, cache: Cache, arrivals: [Arrival]) -> List<Job> {
  if sweeping == 0 { return [] }

  job_count = sweeping.ceil_div(job_effort)
  effort = sweeping / job_count
  taken = Set.of(arrivals.map(arrival => arrival.spot))
  var spots = cache.first_unread(job_count * min(effort, job_parts)), jobs = List<Job>()
  spots.retain(spot => not taken.has(spot))
  for some_spots in spots.chunks(max(spots.size.ceil_div(job_count), 1)) {
    jobs.push(:sweep(some_spots.map(spot => cache.unread_at(spot)), effort, cache.levels))
  }

  jobs
}

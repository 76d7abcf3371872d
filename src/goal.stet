// Decides how much to do in each round, and when a run has sampled enough. budget.stet then fits
// each round to the cache's limit.
import ./aiming
import ./budget
import ./exploring { Findings, Job, Omission }
import ./planning { Aim, Pace }
import ./scope { Scope }
import ./survey { Survey, descents_to_settle_tree }
import ./tally { Measure }

pub type Goal {
  within: F64,  // how close each end of a range has to be, as a fraction of its estimate
  may_sweep: Bool,
  settles_branches: Bool,
  met_since: Int? = none,  // a number of descents
  aims: List<Aim> = [],    // for the next round
}

// With 0, only a full count will do.
pub fn Goal.new(within: F64, may_sweep: Bool = true, settles_branches: Bool = false) -> Goal {
  Goal { within, may_sweep, settles_branches }
}

// Call this after each descent. A range is narrowest just when the heavy descents happen not to
// have come up, so it has to stay narrow for as many descents again as it took to get there.
pub fn Goal.is_reached(edit self, whole: Scope) -> Bool {
  // A run never stops by itself on an unsettled estimate.
  claim if result {
    every measure: Measure { whole.estimate(measure).doubt is none }
  }

  claim if whole.is_finished { result }

  if whole.is_finished { return true }
  is_met = @within > 0.0 and whole.is_within(@within)
  if not is_met {
    @met_since = none
    return false
  }

  since = @met_since else whole.descents()
  @met_since = since
  whole.descents() >= 2 * since and whole.is_settled()
}

// Call this before each round. If only the branches are left to settle, it chooses that round's
// aims.
pub fn Goal.is_done(edit self, survey: Survey) -> Bool {
  claim if result {
    every measure: Measure { survey.whole.estimate(measure).doubt is none }
  }

  // If it's to settle the branches, it never stops with a row that's unsettled or too wide, or
  // with a folder that could have been listed still unread.
  claim if result and @settles_branches {
    survey.unread_branches() == 0 and every branch in survey.branches.listed() {
      branch.scope.is_finished or every measure: Measure {
        branch.scope.estimate(measure).doubt is none
          and branch.scope.estimate(measure).is_within(@within)
      }
    }
  }

  if not @is_reached(survey.whole) { return false }
  if not @settles_branches { return true }

  @aims = aiming.choose(survey, @within)
  @aims.is_empty()
    and survey.unread_branches() == 0
    and survey.branches.listed().all(branch => aiming.is_good(branch.scope, @within))
}

// Reading something in a descent takes about this many times as long as it does in a sweep.
const descent_slowness = 2.0

// Sweeping never begins before this many descents, or until they seem to have read this share of
// the tree. Only descents make the estimate better, and a low one makes sweeping look quick. So a
// run that swept early would be left with a poor estimate, and most often a low one.
const descents_before_sweeping = 200
const share_before_sweeping = 0.5

// Returns the most that it's worth sweeping, as a multiple of what the descents have read. That's
// what they would still cost, if the ranges narrowed in proportion to them, which is hopeful.
fn Goal.worth_sweeping(self, whole: Scope) -> F64 {
  most = 1.0 / share_before_sweeping - 1.0
  var growth = F64(descents_to_settle_tree) / F64(whole.descents())
  for measure in Measure.all {
    estimate = whole.estimate(measure)
    reach = estimate.reach() else return most
    if @within * estimate.value <= 0.0 { return most }

    // It has to stay calm and narrow for as long again.
    if estimate.doubt == :dominated or estimate.doubt == :lately_dominated {
      growth = max(growth, 2.0)
    }

    growth = max(growth, 2.0 * reach / (@within * estimate.value))
  }

  min(descent_slowness * (growth - 1.0), most)
}

// Whether counting the rest seems quicker than sampling until the goal is reached.
fn Goal.prefers_sweeping(self, survey: Survey) -> Bool {
  if not @may_sweep or survey.whole.descents() < descents_before_sweeping { return false }

  survey.effort_left() <= @worth_sweeping(survey.whole) * F64(survey.descents_effort)
}

// This leaves descents about a third of the reading, so the estimate keeps improving to the end.
const sweeping_per_descent = 32

// With fewer unread parts than this, as in a long chain of folders, descents would keep taking the
// only way down from the sweep, which goes much further in a round.
const parts_to_share = 32
const most_sweeping = 128_000

// A round's descents can't learn from each other, so they're a small share of those before it.
pub const descents_per_new_one = 16
pub const most_descents = 256

// Returns the pace that suits the goal, whatever the cache's limit.
fn Goal.wanted_pace(self, survey: Survey) -> Pace {
  if not @aims.is_empty() { return Pace { descents: 0, aims: @aims } }

  share = max(survey.whole.descents() / descents_per_new_one, 1)
  descents = min(share, min(survey.planner.room, most_descents))
  if not @prefers_sweeping(survey) { return Pace { descents } }

  if survey.cache.first_unread(parts_to_share).size < parts_to_share {
    return Pace { descents: 0, sweeping: min(survey.whole.counted.effort(), most_sweeping) }
  }

  Pace { descents, sweeping: descents * sweeping_per_descent }
}

pub fn Goal.pace(self, survey: Survey) -> Pace { budget.fit(@wanted_pace(survey), survey) }

// Does a whole round, and returns what it had to leave out. `explore_all` does the jobs, and can
// look at the survey meanwhile.
pub fn Goal.advance(
  edit self,
  edit survey: Survey,
  explore_all: fn(Survey, [Job]) -> List<Findings>,
) -> List<Omission> {
  round = survey.plan(@pace(survey))
  findings = explore_all(survey, round.jobs)
  @aims.clear()
  survey.take_in(round, findings, whole => { _ = @is_reached(whole) })
}

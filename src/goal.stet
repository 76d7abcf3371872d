// Decides how much to do in each round, and when a run has sampled enough.
import ./cache { Cache }
import ./exploring { Findings, Job, Omission }
import ./survey { Pace, Scope, Survey }
import ./tally { Measure }

pub type Goal {
  within: F64,             // how close each end of a range has to be, as a fraction of its estimate
  met_since: Int? = none,  // a number of descents
}

// With 0, only a full count will do.
pub fn Goal.new(within: F64) -> Goal { Goal { within } }

// Call this after each descent. A range is narrowest just when the heavy descents happen not to
// have come up, so it has to stay narrow for as many descents again as it took to get there.
pub fn Goal.is_reached(edit self, whole: Scope) -> Bool {
  // A run never stops by itself on an unsettled estimate.
  claim if result {
    every measure: Measure { whole.estimate(measure).doubt is none }
  }

  claim if whole.is_finished { result }

  if whole.is_finished { return true }
  is_met = @within > 0.0 and Measure.all.all(measure => whole.estimate(measure).is_within(@within))
  if not is_met {
    @met_since = none
    return false
  }

  since = @met_since else whole.descents()
  @met_since = since
  whole.descents() >= 2 * since and whole.is_settled()
}

// A round's descents can't learn from each other, so they're a small share of those before it.
const descents_per_new_one = 16
const most_descents = 256

pub fn Goal.pace(self, survey: Survey) -> Pace {
  share = max(survey.whole.descents() / descents_per_new_one, 1)
  Pace { descents: min(share, min(survey.room, most_descents)) }
}

// Does a round, and returns what it had to leave out.
pub fn Goal.advance(
  edit self,
  edit survey: Survey,
  explore_all: fn(Cache, [Job]) -> List<Findings>,
) -> List<Omission> {
  round = survey.plan(@pace(survey))
  findings = explore_all(survey.cache, round.jobs)
  survey.take_in(round, findings, whole => { _ = @is_reached(whole) })
}

// Scores ranges against the true figures.
import ./scope { Scope }
import ./tally { Measure }
import ./verdict { Score }

// Only a settled range is scored, and an exact count isn't a range.
pub fn score(scope: Scope, measure: Measure, truth: F64) -> Score {
  estimate = scope.estimate(measure)
  if scope.is_finished or estimate.doubt is not none { return Score {} }

  holds = estimate.high is some(high) and estimate.low <= truth <= high
  Score { ranges: 1, held: if holds { 1 } else { 0 } }
}

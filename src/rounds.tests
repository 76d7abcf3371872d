// Rounds whose jobs are done in turn, on the test's own thread.
import ./budget
import ./exploring { Omission, explore_in_turn }
import ./goal { Goal }
import ./planning { Pace }
import ./survey { Survey }
import ./tree { Obstacle }

// Does a round at this pace, as far as the cache's limit allows.
pub fn advance(edit survey: Survey, pace: Pace) -> List<Omission> {
  round = survey.plan(budget.keep_to_limit(pace, survey))
  findings = explore_in_turn(round.jobs)
  survey.take_in(round, findings, _ => {})
}

pub fn descend(edit survey: Survey) -> List<Omission> { advance(edit survey, Pace { descents: 1 }) }

// Does a round at the goal's own pace.
pub fn pursue(edit goal: Goal, edit survey: Survey) {
  _ = goal.advance(edit survey, (_, jobs) => explore_in_turn(jobs))
}

// One descent at a time, many at once, and some with short and long sweeps.
pub const paces = [
  Pace { descents: 1 },
  Pace { descents: 20 },
  Pace { descents: 3, sweeping: 12 },
  Pace { descents: 3, sweeping: 10_000 },
]

pub fn finish(edit survey: Survey, pace: Pace = paces[0]) -> List<Omission> {
  var omissions = List<Omission>()
  while not survey.whole.is_finished { omissions.append(advance(edit survey, pace)) }
  omissions
}

pub fn omission(path: Str, obstacle: Obstacle) -> Omission {
  Omission { path: copy path.bytes, obstacle }
}

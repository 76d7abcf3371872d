// Rounds whose jobs are done in turn, on the test's own thread.
import ./budget
import ./exploring { Omission, explore_in_turn }
import ./goal { Goal }
import ./planning { Pace }
import ./survey { Survey }

// Does a round at this pace, as far as the cache's limit allows.
pub fn advance(edit survey: Survey, pace: Pace) -> List<Omission> {
  round = survey.plan(budget.keep_to_limit(pace, survey))
  findings = explore_in_turn(round.jobs)
  survey.take_in(round, findings, _ => {})
}

pub fn descend(edit survey: Survey) -> List<Omission> { advance(edit survey, Pace { descents: 1 }) }

// Does a round at the goal's own pace.
pub fn pursue(edit goal: Goal, edit survey: Survey) {
  _ = goal.advance(edit survey, (_, jobs) => explore_in_turn(jobs))
}

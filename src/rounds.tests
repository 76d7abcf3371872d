// Rounds at a pace that a test chooses, as far as the cache's limit allows.
import ./budget
import ./exploring { Omission, explore_in_turn }
import ./planning { Pace }
import ./survey { Survey }

pub fn advance(edit survey: Survey, pace: Pace) -> List<Omission> {
  round = survey.plan(budget.keep_to_limit(pace, survey))
  findings = explore_in_turn(round.jobs)
  survey.take_in(round, findings, _ => {})
}

pub fn descend(edit survey: Survey) -> List<Omission> { advance(edit survey, Pace { descents: 1 }) }

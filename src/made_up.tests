import ./rounds { advance }
import ./planning { Pace }
import ./survey { Survey }

test "a survey that reads a made-up tree to the end agrees with the plain walk" {
  // The needle's 50,000 folders make it too slow for a test.
  var made_up = MadeUpTree.new(each(Shape.all.filter(shape => shape is not :needle)), 300)
  var survey = Survey.new(1)
  pace = each(Pace { descents: 1 }, Pace { descents: 20, sweeping: 5000 })
  with Tree = edit made_up {
    while not survey.whole.is_finished { expect advance(edit survey, pace).is_empty() }
  }

  for measure in Measure.all {
    expect (survey.whole.estimate(measure).value - made_up.exact_total(measure)).abs() < 0.01
  }
}

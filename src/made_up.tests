import ./survey { Survey }

test "a survey that reads a made-up tree to the end agrees with the plain walk" {
  // The needle's 50,000 folders make it too slow for a test.
  var made_up = MadeUpTree.new(each(Shape.all.filter(shape => shape is not :needle)), 300)
  var survey = Survey.new(1)
  with Tree = edit made_up {
    while not survey.whole.is_finished { expect survey.descend().is_empty() }
  }

  for measure in Measure.all {
    expect (survey.whole.estimate(measure).value - made_up.exact_total(measure)).abs() < 0.01
  }
}

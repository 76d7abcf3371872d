// Checks the ranges against exact counts, by surveying made-up trees many times.
import ./exploring { explore_in_turn }
import ./goal { Goal }
import ./made_up { MadeUpTree, Shape }
import ./series { Estimate }
import ./survey { Scope, Survey }
import ./tally { Measure }
import ./tree { Tree }

pub const full_size = 500_000  // folders in each tree

// How often a run is looked at on its way, as if it had been interrupted, in descents.
const look_every = 500

const branches_checked = 5

// Of some settled ranges, how many held the true figure. Exact counts are left out.
pub data Score { ranges: Int = 0, held: Int = 0 }

pub data Outcome {
  shape: Shape,
  at_end: Score = Score {},
  on_the_way: Score = Score {},
  branches: Score = Score {},  // the biggest, at the end
  descents: Int = 0,           // in all of the runs
  files_read: F64 = 0.0,       // as a share of the tree's, added up over the runs
  errors: F64 = 0.0,           // of the final estimates of allocated space, likewise
  runs: Int,
}

fn Score.add(edit self, estimate: Estimate, truth: F64) {
  if estimate.doubt is none and estimate.high is some(high) {
    @ranges += 1
    if estimate.low <= truth <= high { @held += 1 }
  }
}

fn Score.add_scope(edit self, scope: Scope, truths: [F64]) {
  if scope.is_finished { return }
  for at, measure in Measure.all { @add(scope.estimate(measure), truths[at]) }
}

fn Score.is_honest(self) -> Bool { @held * 20 >= @ranges * 19 }

pub fn Outcome.is_honest(self) -> Bool {
  @at_end.is_honest() and @on_the_way.is_honest() and @branches.is_honest()
}

pub fn check(shape: Shape, folders: Int, wanted: Goal, runs: Int, seed: Int) -> Outcome {
  var tree = MadeUpTree.new(shape, folders), outcome = Outcome { shape, runs }
  truths = Measure.all.map(measure => tree.exact_total(measure))
  for run in 0..runs {
    var survey = Survey.new(seed +% run, branches_checked), goal = copy wanted
    while not goal.is_reached(survey.whole) {
      looks = survey.whole.descents() / look_every
      with Tree = edit tree { _ = goal.advance(edit survey, explore_in_turn) }
      if survey.whole.descents() / look_every > looks {
        outcome.on_the_way.add_scope(survey.whole, truths)
      }
    }

    for branch in survey.biggest_branches() {
      branch_truths = Measure.all.map(measure => tree.exact_total(measure, branch.name))
      outcome.branches.add_scope(branch.scope, branch_truths)
    }

    whole = survey.whole
    outcome.at_end.add_scope(whole, truths)
    outcome.descents += whole.descents()
    outcome.files_read += whole.counted.amount(:files) / truths[Int(Measure.files)]
    outcome.errors += whole.estimate(:allocated).value / truths[Int(Measure.allocated)] - 1.0
  }

  outcome
}

// No sample can be expected to find the needle. It's there to show what the ranges can't promise.
pub fn Outcome.passes(self) -> Bool { @is_honest() or @shape is :needle }

fn Score.text(self) -> Text {
  if @ranges == 0 { "no ranges" } else { "{@held} of {@ranges}" }
}

pub fn Outcome.text(self) -> Text {
  verdict = if @is_honest() { "ok" } else if @passes() { "missed, as expected" } else { "FAILED" }
  runs = F64(@runs)
  """
    {@shape.name} ({@shape.summary}): {verdict}
      settled ranges that held: {@at_end.text()} at the end, {@on_the_way.text()} on the way, {@branches.text()} for branches
      an average run: {(@descents / @runs).with_commas()} descents, {(100.0 * @files_read / runs).to_fixed(0)}% of the files read, off by {(100.0 * @errors / runs).to_fixed(1)}%
    """
}

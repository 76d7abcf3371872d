// Checks the ranges against exact counts, by surveying made-up trees many times.
import cores
import random
import ./exploring { Findings, explore_in_turn }
import ./goal { Goal }
import ./made_up { MadeUpTree, Shape }
import ./scope { Scope }
import ./survey { Survey }
import ./tally { Amounts, Measure }
import ./tree { Tree }
import ./verdict { Score, Verdict }

pub const full_size = 500_000  // folders in each tree

// How often a run is looked at on its way, as if it had been interrupted, in descents.
const look_every = 500

// The share of a sweep's rounds that are also cut short, each of which needs a copy of the survey.
const share_cut_short = 0.1

const branches_checked = 5

// The ways in which each tree is surveyed.
pub table Way | wording: Str {
  usual       | "as usual"
  counting    | "with --within 0"
  sampling    | "by sampling alone"  // as a tree that's too big to count would be
}

fn Way.goal(self, within: F64) -> Goal {
  match self {
    :usual => Goal.new(within)
    :counting => Goal.new(0.0)
    :sampling => Goal.new(within, may_sweep: false)
  }
}

table Occasion       | wording: Str {
  at_end             | "at the end"
  on_the_way         | "on the way"
  branches           | "for branches"  // the biggest, at the end
  cut_short          | "cut short in a sweep"
  branches_cut_short | "for branches then"
}

// A settled range. Exact counts are left out.
data Range { occasion: Occasion, measure: Measure, held: Bool }

data Run {
  ranges: List<Range> = [],
  descents: Int = 0,
  files_read: F64 = 0.0,  // as a share of the tree's
  error: F64 = 0.0,       // of the final estimate of allocated space, likewise
}

fn Run.look_at(edit self, occasion: Occasion, scope: Scope, truths: Amounts) {
  if scope.is_finished { return }
  for at, measure in Measure.all {
    estimate = scope.estimate(measure)
    if estimate.doubt is none and estimate.high is some(high) {
      @ranges.push(Range { occasion, measure, held: estimate.low <= truths[at] <= high })
    }
  }
}

data Truths { whole: Amounts, branches: Map<List<u8>, Amounts> }

fn Truths.of(tree: MadeUpTree) -> Truths {
  Truths {
    whole: tree.exact_totals(),
    branches: Map.of(tree.branch_names(), name => (copy name, tree.exact_totals(name))),
  }
}

fn Run.look_at_branches(edit self, occasion: Occasion, survey: Survey, truths: Truths) {
  for branch in survey.branches.listed() {
    @look_at(occasion, branch.scope, truths.branches[branch.path])
  }
}

// Looks at the answer that a run would have given if it had been interrupted in its next round,
// after this many of the jobs that found these.
fn Run.cut_short(
  edit self,
  take survey: Survey,
  wanted: Goal,
  findings: [Findings],
  jobs_done: Int,
  truths: Truths,
) {
  var goal = copy wanted
  _ = goal.advance(edit survey, (_, jobs) => List.filled_by(jobs.size, index => {
    if index < jobs_done { copy findings[index] } else { Findings { is_interrupted: true } }
  }))

  @look_at(:cut_short, survey.whole, truths.whole)
  @look_at_branches(:branches_cut_short, survey, truths)
}

fn survey_once(take tree: MadeUpTree, truths: Truths, wanted: Goal, seed: Int) -> Run {
  var survey = Survey.new(seed, branches_checked), goal = copy wanted, run = Run {}
  var rng = random.stream(seed, 1)
  while not goal.is_reached(survey.whole) {
    looks = survey.whole.descents() / look_every
    is_cut_short = goal.pace(survey).sweeping > 0 and rng.chance(share_cut_short)
    before = if is_cut_short { some((copy survey, copy goal)) } else { none }
    _ = goal.advance(edit survey, (_, jobs) => {
      findings = with Tree = edit tree { explore_in_turn(jobs) }
      if before is some((earlier, earlier_goal)) {
        run.cut_short(earlier, earlier_goal, findings, rng.below(jobs.size), truths)
      }

      findings
    })

    if survey.whole.descents() / look_every > looks {
      run.look_at(:on_the_way, survey.whole, truths.whole)
    }
  }

  whole = survey.whole
  run.look_at(:at_end, whole, truths.whole)
  run.look_at_branches(:branches, survey, truths)
  run.descents = whole.descents()
  run.files_read = whole.counted.amount(:files) / truths.whole[Int(Measure.files)]
  run.error = whole.estimate(:allocated).value / truths.whole[Int(Measure.allocated)] - 1.0
  run
}

pub type Outcome { shape: Shape, way: Way, runs: List<Run> = [] }

// Makes at least this many runs, and more for as long as the misses could be down to chance.
pub fn check(shape: Shape, folders: Int, way: Way, within: F64, runs: Int, seed: Int) -> Outcome {
  goal = way.goal(within)
  tree = MadeUpTree.new(shape, folders)
  truths = Truths.of(tree)
  var outcome = Outcome { shape, way }, more = runs
  while more > 0 {
    seeds = List.filled_by(more, index => seed +% (outcome.runs.size + index))
    outcome.runs.append(cores.map(seeds, run_seed => survey_once(tree, truths, goal, run_seed)))
    more = outcome.verdict_on_promises().more_runs(outcome.runs.size)
  }

  outcome
}

// Returns one for each run. With no measure, they cover all three.
fn Outcome.scores(self, occasion: Occasion, measure: Measure? = none) -> List<Score> {
  @runs.map(run => {
    ranges = run.ranges.filter(range => {
      range.occasion == occasion and (measure is none or measure == range.measure)
    })

    Score { ranges: ranges.size, held: ranges.count(range => range.held) }
  })
}

fn Outcome.total(self, occasion: Occasion) -> Score { verdict.total(@scores(occasion)) }

// Each measure is judged by itself, so that two good ones can't cover for a bad one.
fn Outcome.verdict(self, measures: [Measure] = Measure.all) -> Verdict {
  verdict.overall(Occasion.all.flat_map(occasion => {
    measures.map(measure => verdict.judge(@scores(occasion, measure)))
  }))
}

// The trees that hide something are there to show what the ranges can't promise.
fn Outcome.verdict_on_promises(self) -> Verdict {
  @verdict(Measure.all.filter(measure => not @shape.hides(measure)))
}

// Takes all of one tree's checks. One that had no settled range neither passes nor fails it.
pub fn tree_passes(outcomes: [Outcome]) -> Bool {
  verdict.overall(outcomes.map(outcome => outcome.verdict_on_promises())) is :honest
}

fn Outcome.average(self, of: fn(Run) -> F64) -> F64 { @runs.sum(of) / F64(@runs.size) }

fn Outcome.verdict_text(self) -> Str {
  match @verdict_on_promises() {
    :unchecked => "not checked"
    :honest => if @verdict() is :honest { "ok" } else { "missed, as expected" }
    :undecided => "FAILED, though narrowly enough to be chance"
    :dishonest => "FAILED"
  }
}

pub fn Outcome.text(self) -> Text {
  held = Occasion.all.filter_map(occasion => {
    score = @total(occasion)
    if score.ranges > 0 { some("{score.held} of {score.ranges} {occasion.wording}") } else { none }
  })

  descents = (@runs.sum(run => run.descents) / @runs.size).with_commas()
  files_read = (100.0 * @average(run => run.files_read)).to_fixed(0)
  error = (100.0 * @average(run => run.error)).to_fixed(1)
  """
    {@shape.name} ({@shape.summary}), {@way.wording}: {@verdict_text()}
      settled ranges that held: {if held.is_empty() { "none was settled" } else { held.join(", ") }}
      the average of {@runs.size} runs: {descents} descents, {files_read}% of the files read, off by {error}%
    """
}

// Judges a record of ranges by the 95% rule, and tells bad luck from dishonest ranges.

// Of some settled ranges, how many held the true figure.
pub data Score { ranges: Int = 0, held: Int = 0 } where 0 <= held <= ranges

// Of several verdicts, the one that comes last here stands for them all.
pub type Verdict =
  | unchecked  // there were no ranges
  | honest     // at least 95% held
  | undecided  // fewer did, but that could be chance, and more runs would tell
  | dishonest

const allowed_misses = 0.05

// A check judges many records, and judges them again as it adds runs, so these odds are long.
const too_unlikely = 1e-6

pub fn total(runs: [Score]) -> Score {
  claim result.ranges == runs.sum(run => run.ranges) and result.held == runs.sum(run => run.held)

  var sum = Score {}
  for run in runs {
    sum = Score { ranges: sum.ranges + run.ranges, held: sum.held + run.held }
  }

  sum
}

// Takes one score for each run.
pub fn judge(runs: [Score]) -> Verdict {
  // Chance is never a reason to pass ranges that held less than 95% of the time, and nor is a lack
  // of ranges.
  claim (result is :honest)
    == (100 * runs.sum(run => run.held) >= 95 * runs.sum(run => run.ranges) > 0)
  claim (result is :unchecked) == (runs.sum(run => run.ranges) == 0)

  sum = total(runs)
  if sum.ranges == 0 { return :unchecked }
  if sum.held * 20 >= sum.ranges * 19 { return :honest }
  if odds_by_chance(runs) < too_unlikely { :dishonest } else { :undecided }
}

pub fn overall(verdicts: [Verdict]) -> Verdict {
  // It takes one honest record to pass, and no number of them makes up for a bad one.
  claim (result is :honest)
    == (verdicts.has(:honest) and not verdicts.has(:undecided) and not verdicts.has(:dishonest))
  claim (result is :unchecked) == every verdict in verdicts { verdict is :unchecked }

  var worst: Verdict = :unchecked
  for verdict in verdicts {
    if Int(verdict) > Int(worst) { worst = verdict }
  }

  worst
}

// Returns an upper limit on the odds that honest ranges would miss this often, by Chernoff's bound.
// A run's ranges tend to miss together, so each run is one trial, with the share that missed.
fn odds_by_chance(runs: [Score]) -> F64 {
  scored = runs.filter(run => run.ranges > 0)
  missed = scored.sum(run => F64(run.ranges - run.held) / F64(run.ranges)) / F64(scored.size)
  if missed <= allowed_misses { return 1.0 }

  surprise = divergence(missed, allowed_misses) + divergence(1.0 - missed, 1.0 - allowed_misses)
  (-F64(scored.size) * surprise).exp()
}

fn divergence(seen: F64, expected: F64) -> F64 {
  if seen > 0.0 { seen * (seen / expected).ln() } else { 0.0 }
}

// A record that's still undecided after this many runs fails, since under 95% of it held.
const most_runs = 1000

// Returns how many more runs to make.
pub fn Verdict.more_runs(self, runs: Int) -> Int {
  if self is :undecided and runs < most_runs { runs } else { 0 }
}

import random

// Runs that each have this many ranges, which all hold or all miss.
fn record(runs: Int, misses: Int, ranges: Int = 1) -> List<Score> {
  List.filled_by(runs, run => Score { ranges, held: if run < misses { 0 } else { ranges } })
}

test "under 95% never passes, and is only called dishonest if chance can't explain it" {
  ranges = each(1, 30)
  expect judge(record(60, 3, ranges)) == :honest
  expect judge(record(60, 4, ranges)) == :undecided
  expect judge(record(15, 1, ranges)) == :undecided
  expect judge(record(1, 1, ranges)) == :undecided
  expect judge(record(5, 5, ranges)) == :dishonest
  expect judge(record(1000, 100, ranges)) == :dishonest
}

test "runs with no settled range aren't evidence either way" {
  expect judge(record(20, 0, ranges: 0)) == :unchecked
  expect judge(record(5, 5) + record(500, 0, ranges: 0)) == :dishonest
}

// Judges runs as a check does, where each one's ranges all hold with these odds.
fn verdict_on(odds: F64, seed: Int) -> Verdict {
  var rng = random.new(seed), runs = List<Score>(), more = 20
  while more > 0 {
    for _ in 0..more {
      runs.push(Score { ranges: 3, held: if rng.chance(odds) { 3 } else { 0 } })
    }

    more = judge(runs).more_runs(runs.size)
  }

  judge(runs)
}

fn verdicts_on(odds: F64) -> List<Verdict> { List.filled_by(2000, seed => verdict_on(odds, seed)) }

test "whatever the seed, honest ranges aren't called dishonest, and poor ones seldom pass" {
  expect verdicts_on(0.99).all(verdict => verdict is :honest)
  expect not verdicts_on(0.95).has(:dishonest)

  // About 1 in 100 is lucky enough to hold 19 times in its first 20.
  expect verdicts_on(0.7).count(verdict => verdict is :dishonest) >= 1960
}

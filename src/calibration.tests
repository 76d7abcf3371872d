// The full-size check is too slow for a test, so slow/ranges.sh runs it.
test "settled ranges hold the exact totals of smaller lopsided trees" {
  set_time_limit(300s)
  outcome = check(
    each(:even, :heavy_branch, :homes, :deep_spine, :giant_files, :snapshots),
    50_000,
    Goal.new(0.1, may_sweep: false),
    runs: 20,
    seed: 1,
  )
  expect outcome.on_the_way.ranges >= 10 and outcome.is_honest()
  expect (outcome.errors / 20.0).abs() < 0.02
}

test "settled ranges hold while the tree is being swept" {
  set_time_limit(300s)
  outcome = check(each(:even, :heavy_branch), full_size, Goal.new(0.0), runs: 1, seed: 1)
  expect outcome.on_the_way.ranges >= 10 and outcome.is_honest()
  expect outcome.descents < 20_000 and outcome.errors.abs() < 1e-9
}

// Its last batch is short, and is seldom drawn.
test "the range of a flat folder whose batches nearly all agree holds its file count" {
  set_time_limit(120s)
  outcome = check(:spool, 150_000, Goal.new(0.3), runs: 1, seed: 1)
  expect outcome.branches == Score { ranges: 3, held: 3 }
}

test "the check does notice ranges that miss" {
  set_time_limit(120s)
  expect not check(:needle, full_size, Goal.new(0.1), runs: 1, seed: 1).is_honest()
}

test "a tree fails if under 95% of any kind of range held" {
  outcome = Outcome {
    shape: :homes,
    at_end: Score { ranges: 60, held: 57 },
    descents: 40_000,
    runs: 20,
  }

  expect outcome.passes()
  expect outcome.text() == """
    homes (3,000 homes, a few of them huge): ok
      settled ranges that held: 57 of 60 at the end, no ranges on the way, no ranges for branches
      an average run: 2,000 descents, 0% of the files read, off by 0.0%
    """
  expect not Outcome { ..outcome, branches: Score { ranges: 60, held: 56 } }.passes()
}

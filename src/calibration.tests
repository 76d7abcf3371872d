// The full-size check is too slow for a test, so slow/ranges.sh runs it.
test "settled ranges hold the exact totals of smaller lopsided trees" {
  set_time_limit(120s)
  outcome = check(each(:even, :heavy_branch, :homes, :snapshots), 50_000, 0.1, runs: 4, seed: 1)
  expect outcome.on_the_way.ranges >= 10 and outcome.is_honest()
  expect (outcome.errors / 4.0).abs() < 0.05
}

// Its last batch is short, and is seldom drawn.
test "the range of a flat folder whose batches nearly all agree holds its file count" {
  set_time_limit(120s)
  outcome = check(:spool, 150_000, 0.3, runs: 1, seed: 1)
  expect outcome.branches == Score { ranges: 3, held: 3 }
}

test "the check does notice ranges that miss" {
  set_time_limit(120s)
  expect not check(:needle, full_size, 0.1, runs: 1, seed: 1).is_honest()
}

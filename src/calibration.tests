// The full-size check is too slow for a test, so slow/ranges.sh runs it.
test "settled ranges hold the exact totals of smaller lopsided trees" {
  set_time_limit(120s)
  outcome = check(each(:even, :heavy_branch, :homes, :snapshots), 50_000, 0.1, runs: 4, seed: 1)
  expect outcome.on_the_way.ranges >= 10 and outcome.is_honest()
  expect (outcome.errors / 4.0).abs() < 0.05
}

test "the check does notice ranges that miss" {
  set_time_limit(120s)
  expect not check(:needle, full_size, 0.1, runs: 1, seed: 1).is_honest()
}

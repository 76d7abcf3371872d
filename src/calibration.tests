// The full-size check is too slow for a test, so slow/ranges.sh runs it.
test "settled ranges hold the exact totals of smaller lopsided trees" {
  set_time_limit(300s)
  outcome = check(
    each(:even, :heavy_branch, :homes, :deep_spine, :giant_files, :snapshots),
    50_000,
    :sampling,
    0.1,
    runs: 20,
    seed: 1,
  )
  expect outcome.total(:on_the_way).ranges >= 10 and outcome.verdict() == :honest
  expect outcome.average(run => run.error).abs() < 0.02
}

test "settled ranges hold while the tree is being swept" {
  set_time_limit(900s)
  outcome = check(each(:even, :heavy_branch), full_size, :counting, 0.1, runs: 1, seed: 1)
  expect outcome.total(:on_the_way).ranges >= 10 and outcome.verdict() == :honest
  expect outcome.total(:cut_short).ranges >= 10
  expect outcome.runs.all(run => run.descents < full_size / 2 and run.error.abs() < 1e-9)
}

test "a usual run on a lopsided tree sweeps, and its ranges hold if it's cut short" {
  set_time_limit(300s)
  outcome = check(:giant_files, full_size, :usual, 0.1, runs: 2, seed: 1)
  expect outcome.total(:cut_short).ranges >= 10 and outcome.verdict() == :honest
}

// If descents are scarce during the sweep, these two settle without having met the big homes.
test "ranges hold late in a sweep, when it has counted what the earlier descents missed" {
  set_time_limit(120s)
  tree = MadeUpTree.new(:homes, full_size)
  run = survey_once(tree, Truths.of(tree), Goal.new(0.0), each(74, 332))
  expect run.ranges.size >= 8 and run.ranges.all(range => range.held)
}

// Its last batch is short, and is seldom drawn.
test "the range of a flat folder whose batches nearly all agree holds its file count" {
  set_time_limit(120s)
  outcome = check(:spool, 150_000, :usual, 0.3, runs: 1, seed: 1)
  expect outcome.total(:branches) == Score { ranges: 3, held: 3 }
}

test "the check does notice ranges that miss" {
  set_time_limit(120s)
  expect check(:needle, full_size, :usual, 0.1, runs: 5, seed: 1).verdict() == :dishonest
}

// This is the limit that the report warns of.
test "ranges can miss where many rare files hold just a fifth of the bytes" {
  set_time_limit(300s)
  outcome = check(:few_giants, full_size, :usual, 1.0, runs: 8, seed: 1)
  expect outcome.verdict() == :dishonest and outcome.verdict_text() == "missed, as expected"
}

// Each run has a range for each measure, and in the first few, one of them misses.
fn outcome_with(runs: Int, misses: Int, occasion: Occasion, missed: Measure) -> Outcome {
  Outcome {
    shape: :homes,
    way: :usual,
    runs: List.filled_by(runs, run => Run {
      ranges: Measure.all.map(measure => Range {
        occasion,
        measure,
        held: run >= misses or measure != missed,
      }),
      descents: 2000,
    }),
  }
}

fn Outcome.passes(self) -> Bool { tree_passes([self]) }

test "a tree fails if under 95% of any kind of range held, for any one measure" {
  (occasion, measure) = (each(Occasion.all), each(Measure.all))
  expect outcome_with(60, 3, occasion, measure).passes()
  expect not outcome_with(60, 4, occasion, measure).passes()
}

test "a tree that hides some bytes still fails if its file count misses" {
  shape: Shape = each(:needle, :few_giants)
  expect Outcome { ..outcome_with(20, 20, :at_end, :apparent), shape }.passes()
  expect not Outcome { ..outcome_with(20, 20, :at_end, :files), shape }.passes()
}

test "the outcome is put in words" {
  expect outcome_with(20, 1, :at_end, :files).text() == """
    homes (3,000 homes, a few of them huge), as usual: ok
      settled ranges that held: 59 of 60 at the end
      the average of 20 runs: 2,000 descents, 0% of the files read, off by 0.0%
    """
  expect outcome_with(20, 2, :at_end, :files).verdict_text().ends_with("to be chance")
  expect outcome_with(20, 15, :at_end, :files).verdict_text() == "FAILED"
}

fn outcome_with_nothing_settled() -> Outcome {
  Outcome { shape: :homes, way: :counting, runs: List.filled(20, Run {}) }
}

test "a check in which no range settled says that it wasn't checked" {
  expect outcome_with_nothing_settled().text().lines()[0]
    == "homes (3,000 homes, a few of them huge), with --within 0: not checked"
}

test "a tree passes with some checks that weren't made, but not with all three" {
  (nothing, honest) = (outcome_with_nothing_settled(), outcome_with(20, 0, :at_end, :files))
  expect [honest, nothing, honest].map(outcome => copy outcome.verdict_text())
    == ["ok", "not checked", "ok"]
  expect tree_passes([honest, nothing, honest]) and tree_passes([nothing, nothing, honest])
  expect not tree_passes([nothing, nothing, nothing])
  expect not tree_passes([honest, nothing, outcome_with(20, each(2, 15), :at_end, :files)])
}

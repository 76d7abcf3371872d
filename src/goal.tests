import random
import ./made_up { MadeUpTree, Shape }
import ./pruned { PrunedTree }
import ./rounds
import ./planning { Pace }
import ./survey { Survey }
import ./tree { Tree }
import ./wide { WideTree }

// Returns the final scope, and the number of descents after which it was last not good enough.
fn run(shape: Shape, folders: Int, within: F64, may_sweep: Bool = true) -> (Scope, Int) {
  var survey = Survey.new(1), goal = Goal.new(within, may_sweep), last_unmet = 0
  with Tree = MadeUpTree.new(shape, folders) {
    while not goal.is_reached(survey.whole) {
      if Measure.all.any(measure => not survey.whole.estimate(measure).is_within(within)) {
        last_unmet = survey.whole.descents()
      }

      rounds.pursue(edit goal, edit survey)
    }
  }

  (survey.whole, last_unmet)
}

test "a huge tree is left once it's settled, and its range has stayed narrow for as long again" {
  (whole, last_unmet) = run(:even, 100_000_000, each(0.1, 1.0))
  expect not whole.is_finished and whole.counted.folders < 1_000_000
  expect whole.is_settled() and whole.descents() >= max(2000, 2 * (last_unmet + 1))
}

test "a goal of 0 counts everything" { expect run(:even, 5000, 0.0).0.is_finished }

test "where there are few parts to choose from, most descents still see something new" {
  (whole, _) = run(:deep_spine, 3000, 0.0, may_sweep: false)
  expect whole.is_finished and whole.descents() < whole.counted.folders
}

test "a lopsided tree that's quicker to count than to sample is swept to its end" {
  set_time_limit(120s)
  shape: Shape = each(:giant_files, :deep_spine)
  (whole, _) = run(shape, 50_000, each(0.1, 0.0))
  (unswept, _) = run(shape, 50_000, 0.0, may_sweep: false)
  expect whole.is_finished and 200 <= whole.descents() < unswept.descents()
}

test "a huge tree is only sampled at first, even if all of it is to be counted" {
  var survey = Survey.new(1), goal = Goal.new(each(0.1, 0.0))
  with Tree = MadeUpTree.new(:even, 100_000_000) {
    while survey.whole.descents() < 5000 { rounds.pursue(edit goal, edit survey) }
  }

  expect survey.whole.counted.effort() == survey.descents_effort
}

test "with a small cache, whole rounds stay near its limit, and the count still ends" {
  limit = 1 << 20
  var tree = MadeUpTree.new(each(:homes, :giant_files), 60_000), most_memory = 0
  var survey = Survey.new(1, cache_limit: limit), goal = Goal.new(0.0, may_sweep: each(false, true))
  with Tree = edit tree {
    while not goal.is_reached(survey.whole) {
      rounds.pursue(edit goal, edit survey)
      most_memory = max(most_memory, survey.cache.memory)
    }
  }

  expect most_memory < limit * 5 / 4
  expect survey.whole.counted.amount(:files) == tree.exact_total(:files)
}

test "the cache's limit covers the deeper branches, and changes none of their rows" {
  limit = 1 << 20
  tree = MadeUpTree.new(each(:homes, :even), 30_000)
  [small, large] = [limit, 1 << 30].map(cache_limit => {
    var survey = Survey.new(1, 2, cache_limit, levels: 5), goal = Goal.new(0.0), most_memory = 0
    with Tree = copy tree {
      while not goal.is_reached(survey.whole) {
        rounds.pursue(edit goal, edit survey)
        most_memory = max(most_memory, survey.cache.memory + survey.branches.memory())
      }
    }

    (survey.branches.listed(), most_memory, survey.branches.memory())
  }) else panic("one for each limit")

  expect small.0 == large.0
  expect small.1 < limit * 5 / 4 and large.1 > 2 * limit

  // In the end it holds little but the rows, which aren't free.
  expect 200 * small.0.size < small.2 < 1000 * small.0.size
}

test "a run that loses half of the tree on its way leaves that out of its answer" {
  var survey = Survey.new(1), goal = Goal.new(0.1, may_sweep: false), pruned = PrunedTree.new()
  with Tree = MadeUpTree.new(:even, 100_000) {
    while not goal.is_reached(survey.whole) {
      if survey.whole.descents() > 1900 {
        for branch in ["d0", "d1", "d2", "d3"] { pruned.prune(branch, :vanished) }
      }

      with Tree = edit pruned { rounds.pursue(edit goal, edit survey) }
    }

    answer = copy survey.whole
    with Tree = edit pruned {
      while not survey.whole.is_finished {
        _ = rounds.advance(edit survey, Pace { descents: 0, sweeping: 100_000 })
      }
    }

    expect answer.counted.gaps == 4 and not answer.is_finished
    for measure in Measure.all {
      estimate = answer.estimate(measure)
      expect estimate.low <= survey.whole.counted.amount(measure)
      expect estimate.high is some(high) and survey.whole.counted.amount(measure) <= high
    }
  }
}

test "a tree that keeps losing small folders settles about as soon as one that doesn't" {
  set_time_limit(120s)
  var survey = Survey.new(1), goal = Goal.new(0.1, may_sweep: false), pruned = PrunedTree.new()
  with Tree = MadeUpTree.new(:even, 100_000_000) {
    while not goal.is_reached(survey.whole) {
      for spot in survey.cache.first_unread(200) {
        folder = survey.cache.path(spot.node)
        if folder.count(byte => byte == '/') >= 3 {
          pruned.prune(concat([folder, "/", survey.cache.name(spot)]), :vanished)
        }
      }

      with Tree = edit pruned { rounds.pursue(edit goal, edit survey) }
    }
  }

  (unchanging, _) = run(:even, 100_000_000, 0.1, may_sweep: false)
  expect survey.whole.counted.gaps >= 100 and survey.whole.descents() < 2 * unchanging.descents()
}

test "a tree with many homes that were always closed settles about as soon as an open one" {
  var survey = Survey.new(1), goal = Goal.new(0.1, may_sweep: false), pruned = PrunedTree.new()
  for index in 0..50_000 by 5 { pruned.prune("d{index}", :unreadable(:denied)) }
  with Tree = MadeUpTree.new(:needle, 500_000) {
    with Tree = edit pruned {
      while not goal.is_reached(survey.whole) { rounds.pursue(edit goal, edit survey) }
    }
  }

  (open, _) = run(:needle, 500_000, 0.1, may_sweep: false)
  expect survey.whole.counted.gaps >= 100 and survey.whole.descents() < 2 * open.descents()
}

// The whole tree's scope in each run, as it was when it had first read each of these shares of the
// files. A run that stops by itself before then keeps its last answer.
fn cut_short(tree: MadeUpTree, within: F64, runs: Int, shares: [F64]) -> List<List<Scope>> {
  files = tree.exact_total(:files)
  var answers = shares.map(_ => List<Scope>())
  for seed in 0..runs {
    var survey = Survey.new(seed), goal = Goal.new(within)
    with Tree = copy tree {
      for at, share in shares {
        while F64(survey.whole.counted.files) < share * files
            and not goal.is_reached(survey.whole) {
          rounds.pursue(edit goal, edit survey)
        }

        answers[at].push(survey.whole)
      }
    }
  }

  answers
}

// How far the average figure is from the true one, as a share of it.
fn lean(answers: [Scope], measure: Measure, truth: F64) -> F64 {
  answers.sum(answer => answer.estimate(measure).value) / F64(answers.size) / truth - 1.0
}

// The sooner it's cut short, the more runs it takes to rule out chance.
test "a full count of deep_spine doesn't lean, wherever it's cut short" {
  set_time_limit(300s)
  tree = MadeUpTree.new(:deep_spine, 200_000)
  (share, runs) = each((0.1, 40), (0.33, 10), (0.67, 4))
  answers = cut_short(tree, 0.0, runs, [share])[0]
  for measure in Measure.all {
    expect lean(answers, measure, tree.exact_total(measure)).abs() < 0.1
  }
}

fn median(numbers: [F64]) -> F64 { numbers.sorted_by(number => number)[numbers.size / 2] }

// The median error and the median width of the ranges, as shares of the true figure.
fn error_and_width(answers: [Scope], measure: Measure, truth: F64) -> (F64, F64) {
  estimates = answers.map(answer => answer.estimate(measure))
  errors = estimates.map(estimate => (estimate.value - truth).abs())
  widths = estimates.map(estimate => (estimate.high else F64.infinity()) - estimate.low)
  (median(errors) / truth, median(widths) / truth)
}

test "on any lopsided tree, the answer gets better as it reads, and doesn't lean" {
  set_time_limit(300s)
  shape: Shape = each(:heavy_branch, :homes, :deep_spine, :giant_files, :snapshots, :spool)
  tree = MadeUpTree.new(shape, 40_000)
  [early, late] = cut_short(tree, each(0.1, 0.0), 9, [0.37, 0.67]) else panic("one for each share")
  for measure in Measure.all {
    truth = tree.exact_total(measure)
    expect lean(early, measure, truth).abs() < 0.1 and lean(late, measure, truth).abs() < 0.1

    (early_error, early_width) = error_and_width(early, measure, truth)
    (late_error, late_width) = error_and_width(late, measure, truth)
    expect late_width <= early_width
    if measure is :allocated {
      expect early_error <= 0.12 and early_width <= 0.5
      expect late_error <= 0.06 and late_width <= 0.35
    }
  }
}

// Returns what a run's reading cost, and checks its count if it makes one.
fn cost_of_run(take tree: WideTree, files: Int, take survey: Survey, take goal: Goal) -> Int {
  with Tree = edit tree {
    while not goal.is_done(survey) { rounds.pursue(edit goal, edit survey) }
  }

  if survey.whole.is_finished { expect survey.whole.counted.files == files }
  tree.cost()
}

test "wide folders that fill the cache don't make a run cost over twice a plain count" {
  set_time_limit(120s)
  tree = WideTree.new([20], 20_000)
  count = cost_of_run(tree, 400_000, Survey.new(1, 20, 0), Goal.new(0.0))
  expect cost_of_run(tree, 400_000, Survey.new(1, 20, 4 << 20), Goal.new(each(0.1, 0.0)))
    <= 2 * count
}

// The folders at any level may be the wide ones, and the cache holds from none to all of the names.
test "whatever the tree's shape and the cache's size, no run costs over twice a plain count" {
  set_time_limit(300s)
  seed = each(0..40)
  var rng = random.new(seed), subfolders = List<Int>(), files = 60_000
  while files >= 4 and (subfolders.is_empty() or rng.chance(0.5)) {
    width = min([2, 5, 12, 40, 600, 6000][rng.below(6)], files / 2)
    subfolders.push(width)
    files /= width
  }

  var total = files
  for width in subfolders { total *= width }

  tree = WideTree.new(subfolders, files)
  count = cost_of_run(tree, total, Survey.new(seed, 10, 0), Goal.new(0.0))
  survey = Survey.new(seed, 10, 20_000 << rng.below(8), levels: [1, 3][rng.below(2)])
  goal = Goal.new([0.1, 0.0][rng.below(2)], settles_branches: rng.chance(0.3))
  expect cost_of_run(tree, total, survey, goal) <= 2 * count
}

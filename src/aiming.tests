import ./cache { Levels }
import ./goal { Goal }
import ./made_up { MadeUpTree }
import ./mail { MailTree, User }
import ./pruned { PrunedTree }
import ./rounds
import ./scoring { score }
import ./series { Estimate }
import ./tally { Amounts, Measure }
import ./tree { Tree }
import ./verdict { Score }

fn settling() -> Goal { Goal.new(0.1, settles_branches: true) }

fn run(take survey: Survey, take goal: Goal) -> Survey {
  while not goal.is_done(survey) { rounds.pursue(edit goal, edit survey) }
  survey
}

// Runs until it stops by itself, and checks the rule for that.
fn settle(take survey: Survey) -> Survey {
  done = run(survey, settling())
  expect done.whole.is_settled() and done.unread_branches() == 0
  for branch in done.branches.listed() {
    for measure in Measure.all {
      Estimate { value, low, high, doubt } = branch.scope.estimate(measure)
      expect doubt is none and low >= 0.9 * value and high is some(top) and top <= 1.1 * value
    }
  }

  done
}

// Scores the ranges of a run's settled branches, for each measure.
fn scores(survey: Survey, truths_of: fn([u8]) -> Amounts) -> List<Score> {
  settled = survey.branches.listed().filter(branch => branch.scope.is_settled())
  with_truths = settled.map(branch => (copy branch.scope, truths_of(branch.path)))
  Measure.all.map(measure => {
    verdict.total(with_truths.map(((scope, truths)) => score(scope, measure, truths[Int(measure)])))
  })
}

fn expect_honest(runs: [List<Score>], least_ranges: Int) {
  for at in 0..3 {
    record = runs.map(run => copy run[at])
    expect verdict.total(record).ranges >= least_ranges and verdict.judge(record) == :honest
  }
}

test "on the mail tree, the listed branches settle after far less than a full count" {
  set_time_limit(120s)
  tree = MailTree.new(mail.usual_users())
  (wanted, levels, rows): (Size, Levels, Int) = each((10, 1, 10), (3, 2, 12))
  files = tree.exact_totals("")[2]
  var runs = List<List<Score>>()
  for seed in 0..40 {
    survey = with Tree = copy tree { settle(Survey.new(seed, wanted, levels: levels)) }
    expect survey.branches.listed().size == rows
    expect F64(survey.whole.counted.files) < files / 3.0
    runs.push(scores(survey, path => tree.exact_totals(path)))
  }

  expect_honest(runs, 10)
}

test "a big user who looks small from the top is listed first" {
  set_time_limit(120s)
  with Tree = MailTree.new(mail.usual_users() + [User { mail_folders: 1500, subfolders: 1 }]) {
    for seed in 0..40 {
      expect settle(Survey.new(seed, 10)).branches.listed()[0].path == "d300".bytes
    }
  }
}

test "the whole tree's figures are those of a run that doesn't settle its branches" {
  seed = each(0..5)
  with Tree = MailTree.new(mail.usual_users()) {
    plain = run(Survey.new(seed, 10, levels: 2), Goal.new(0.1))
    settled = settle(Survey.new(seed, 10, levels: 2))
    expect plain.unread_branches() > 0 and settled.descents() > plain.descents()
    for measure in Measure.all {
      (before, after) = (plain.whole.estimate(measure), settled.whole.estimate(measure))
      expect after.value == before.value and after.low == before.low
      expect after.high is some(high) and before.high is some(high_before) and high >= high_before
    }
  }
}

// Without the option, most of these runs never meet that user, and their ranges miss.
test "the whole tree's range allows for a big user that only an aimed descent has met" {
  set_time_limit(300s)
  big = User { mail_folders: each(20_000, 100_000), subfolders: 1 }
  tree = MailTree.new(List.filled(3000, User { mail_folders: 60 }) + [big])
  truths = tree.exact_totals("")
  for seed in 0..6 {
    whole = with Tree = copy tree { settle(Survey.new(seed, 1)).whole }
    for at, measure in Measure.all {
      estimate = whole.estimate(measure)
      expect estimate.high is some(high) and estimate.low <= truths[at] <= high
    }
  }
}

test "with no aims, deep rows that are settled hold their true figures when a count is cut short" {
  set_time_limit(300s)
  tree = MadeUpTree.new(each(:even, :heavy_branch), 150_000)
  files = tree.exact_total(:files)
  var runs = List<List<Score>>()
  for seed in 0..9 {
    var survey = Survey.new(seed, 2, levels: 3), goal = Goal.new(0.0)
    with Tree = copy tree {
      while F64(survey.whole.counted.files) < [0.3, 0.5, 0.7][seed % 3] * files {
        rounds.pursue(edit goal, edit survey)
      }
    }

    runs.push(scores(survey, path => tree.exact_totals(path)))
  }

  expect_honest(runs, 30)
}

test "settled rows hold their true figures at every level of a lopsided tree" {
  set_time_limit(300s)
  tree = MadeUpTree.new(each(:even, :heavy_branch, :homes), 300_000)
  var runs = List<List<Score>>()
  for seed in 0..8 {
    survey = with Tree = copy tree { settle(Survey.new(seed, 2, levels: 3)) }
    runs.push(scores(survey, path => tree.exact_totals(path)))
  }

  expect_honest(runs, 30)
}

test "settled rows hold their true figures when they're picked from many that are alike" {
  set_time_limit(120s)
  tree = MailTree.new(List.filled(100, User { mail_folders: 1200 }))
  var runs = List<List<Score>>()
  for seed in 0..30 {
    survey = with Tree = copy tree { settle(Survey.new(seed, 2)) }
    runs.push(scores(survey, path => tree.exact_totals(path)))
  }

  expect_honest(runs, 60)
}

test "thousands of users who are alike don't take a round each" {
  set_time_limit(120s)
  var survey = Survey.new(1, 1), goal = settling(), round_count = 0
  with Tree = MailTree.new(List.filled(5000, User { mail_folders: 6 })) {
    while not goal.is_done(survey) {
      rounds.pursue(edit goal, edit survey)
      round_count += 1
    }
  }

  expect round_count < 500 and not survey.whole.is_finished
}

test "with a small cache, the branches still settle, and it stays near its limit" {
  limit = 1 << 20
  var survey = Survey.new(1, 3, limit, levels: each(1, 2, 3)), goal = settling()
  with Tree = MailTree.new(mail.usual_users() + mail.usual_users()) {
    while not goal.is_done(survey) {
      rounds.pursue(edit goal, edit survey)
      expect survey.cache.memory + survey.branches.memory() < limit * 5 / 4
    }

    expect not settle(survey).whole.is_finished
  }
}

test "a listed branch that's lost doesn't keep it waiting, and is marked with all that it held" {
  var survey = Survey.new(1, 20, levels: 2), goal = settling(), pruned = PrunedTree.new()
  with Tree = MailTree.new(List.filled(each(2, 15), User { mail_folders: 30_000 })) {
    while not goal.is_reached(survey.whole) { rounds.pursue(edit goal, edit survey) }
    expect not goal.is_done(survey)

    pruned.prune("d1", :vanished)
    done = with Tree = edit pruned { settle(survey) }
    expect done.whole.counted.gaps == 1 and not done.whole.is_finished
    rows = done.branches.listed()
    expect rows.count(row => row.scope.counted.gaps > 0) == 7
    expect rows.all(row => {
      (row.scope.counted.gaps > 0) == (row.path.cut('/').0 == "d1".bytes)
    })
  }
}

test "folders that can't be read count as reached once they're reported" {
  var pruned = PrunedTree.new()
  for index in 0..300 by 10 { pruned.prune("d{index}", :unreadable(:denied)) }
  with Tree = MailTree.new(mail.usual_users()) {
    with Tree = edit pruned { expect settle(Survey.new(1, 10)).whole.counted.gaps == 30 }
  }
}

test "every user is reached even if the listing doesn't say which names are folders" {
  set_time_limit(120s)

  // The last batch has just one name, so descents from the top seldom draw it.
  users = List.filled(256 * 200, User { mail_folders: 2, subfolders: 1 })
  with Tree = MailTree.new(users + [User { mail_folders: 20, subfolders: 1 }], :unknown) {
    expect settle(Survey.new(each(0..3), 1)).branches.listed()[0].path == "d{users.size}".bytes
  }
}

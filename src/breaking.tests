// What is counted and reported as a tree breaks at random.
import random
import ./aiming
import ./budget
import ./exploring { Findings, Omission }
import ./marked { MarkedTree }
import ./planning { Pace }
import ./scope { Scope }
import ./survey { Survey }
import ./tree { Obstacle, Tree }

// Does a round at any pace, in which a job may find that the run has been interrupted.
fn Survey.any_round(edit self, edit rng: random.Rng) -> List<Omission> {
  aims = if rng.chance(0.3) { aiming.choose(self, 0.1) } else { [] }
  pace = Pace {
    descents: if aims.is_empty() { [1, 3, 20][rng.below(3)] } else { 0 },
    sweeping: [0, 0, 6, 12, 40, 4000][rng.below(6)],
    aims,
  }

  round = @plan(budget.keep_to_limit(pace, self))
  findings = round.jobs.map(job => {
    if rng.chance(0.05) { Findings { is_interrupted: true } } else { exploring.explore(job) }
  })

  @take_in(round, findings, _ => {})
}

fn is_in_any(path: Str, folders: [Text]) -> Bool {
  folders.any(folder => marked.is_within(path, folder))
}

// What has to be so after every round, of the whole tree or of the branch at this path.
fn expect_true_count(scope: Scope, path: Str, tree: MarkedTree, gaps: [Text]) {
  for mark, file in tree.marked {
    times = marked.times_counted(scope.counted, mark)
    is_inside = marked.is_within(file, path)
    expect times <= if is_inside { 1 } else { 0 }
    if is_inside and scope.is_finished { expect times == 1 or is_in_any(file, gaps) }
  }

  files = tree.files.count(file => marked.is_within(file, path))
  folders = tree.folders.count(folder => marked.is_within(folder, path))
  expect scope.counted.files <= files and scope.counted.folders <= folders
  is_whole = scope.counted.files == files and scope.counted.folders == folders
  if scope.is_finished and scope.counted.gaps == 0 { expect is_whole }

  // A gap that it's inside marks it too, unless it had been read to its end.
  gaps_inside = gaps.count(gap => marked.is_within(gap, path))
  is_in_gap = gaps.any(gap => gap != path and marked.is_within(path, gap))
  if is_in_gap { expect scope.is_finished }
  expect scope.counted.gaps == gaps_inside
    or (is_in_gap and not is_whole and scope.counted.gaps == gaps_inside + 1)
}

fn survey_as_it_breaks(seed: Int) {
  var rng = random.new(seed), tree = MarkedTree.new(edit rng), gaps = List<Text>()
  cache_limit = [0, 3000, 1 << 30, 1 << 30][rng.below(4)]
  var survey = Survey.new(seed, 8, cache_limit, [1, 1, 2, 3, 8][rng.below(5)])
  breakages = [0.0, 0.2, 0.9][rng.below(3)]
  while not survey.whole.is_finished {
    while rng.chance(breakages) {
      path = copy (rng.choice(if rng.chance(0.8) { tree.folders } else { tree.marked }) else break)
      if path.is_empty() and survey.whole.descents() < 3 { continue }
      obstacle: Obstacle = if rng.chance(0.5) { :vanished } else { :unreadable(:denied) }
      tree.break_path(path, obstacle, delay: if rng.chance(0.5) { 0 } else { rng.below(40) })
    }

    with Tree = edit tree {
      gaps.append(survey.any_round(edit rng).map(omission => omission.path.utf8_lossy()))
    }

    // The run may end here, so nothing that was run into can wait for a later round.
    expect tree.refused.all(path => is_in_any(path, gaps))
    expect Set.of(gaps).size == gaps.size and gaps.all(gap => tree.refused.has(gap))
    expect_true_count(survey.whole, "", tree, gaps)
    for branch in survey.branches.listed() {
      expect_true_count(branch.scope, branch.path.utf8_lossy(), tree, gaps)
    }
  }
}

test "as a tree breaks, no file is counted twice, and each is counted or is in a reported gap" (
  seed: Int,
) {
  survey_as_it_breaks(seed)
}

// In some of these, a descent finds a gap in one of the parts that are next to be swept.
test "a gap is reported in the round that finds it" {
  set_time_limit(120s)
  for seed in 0..300 { survey_as_it_breaks(seed) }
}

// Settled ranges after folders have gone in the middle of a survey.
import random
import ./branches { Branch }
import ./made_up { MadeUpTree, Shape }
import ./planning { Pace }
import ./pruned { PrunedTree }
import ./rounds { finish }
import ./scoring { score }
import ./survey { Survey }
import ./tally { Measure }
import ./tree { Obstacle, Tree }
import ./verdict { Score }

// What goes in the middle of a survey. Most of the last kind have been listed, but not read.
type Pruning = big_branch | inside_big_branch | first_third_of_branches

fn Survey.paths_to_prune(self, pruning: Pruning, tree: MadeUpTree) -> List<List<u8>> {
  biggest = copy @branches.listed()[0].path
  match pruning {
    :big_branch => [biggest]
    :inside_big_branch => [concat([biggest, "/d0"]), concat([biggest, "/d2"])]
    :first_third_of_branches => {
      names = tree.branch_names()
      copy names[..names.size.ceil_div(3)]
    }
  }
}

// The whole tree, whose path here is empty, and its biggest branches.
fn Survey.scopes(self) -> List<Branch> { [Branch { path: [], scope: @whole }] + @branches.listed() }

// Scores the settled ranges that follow the last report of something that went. The true figure is
// what the survey comes to when it has read all that it still can.
fn score_after_pruning(shape: Shape, pruning: Pruning, obstacle: Obstacle, seed: Int) -> Score {
  var tree = MadeUpTree.new(shape, 30_000), pruned = PrunedTree.new(), rng = random.new(seed)
  var survey = Survey.new(seed, 3, levels: [1, 2][seed % 2]), looks = List<Branch>()
  with Tree = edit tree {
    for _ in 0..10 + rng.below(30) { _ = rounds.advance(edit survey, Pace { descents: 100 }) }
  }

  for path in survey.paths_to_prune(pruning, tree) { pruned.prune(path, obstacle) }

  // It takes a sweep to come to every unread branch while the survey is being watched.
  sweeps = pruning is :first_third_of_branches or rng.chance(0.5)
  sweeping = if sweeps { max(3000, tree.branch_names().size / 2) } else { 0 }
  pace = Pace { descents: 100, sweeping }
  var round_count = 0
  with Tree = edit tree {
    with Tree = edit pruned {
      while not survey.whole.is_finished {
        round_count += 1
        is_watched = round_count <= 50
        next = if is_watched { pace } else { Pace { descents: 0, sweeping: 100_000 } }
        if not rounds.advance(edit survey, next).is_empty() { looks.clear() }
        if is_watched { looks.append(survey.scopes()) }
      }
    }
  }

  truths = Map.of(survey.scopes(), last => (copy last.path, last.scope.counted))
  var scores = List<Score>()
  for look in looks {
    truth = truths.get(look.path) else continue
    for measure in Measure.all {
      if not shape.hides(measure) {
        scores.push(score(look.scope, measure, truth.amount(measure)))
      }
    }
  }

  verdict.total(scores)
}

test "whatever goes during a survey, settled ranges hold what's left once it has been reported" {
  set_time_limit(120s)
  pruning = each(Pruning.all)
  obstacle = each(Obstacle.vanished, Obstacle.unreadable(:denied), Obstacle.mount_point)
  shapes: List<Shape> = [:even, :heavy_branch, :homes, :deep_spine, :snapshots, :spool, :needle]
  scores =
    List.filled_by(21, seed => score_after_pruning(shapes[seed % 7], pruning, obstacle, seed))

  expect verdict.judge(scores) == :honest and verdict.total(scores).ranges >= 500
}

test "a settled range holds what's left after many unread homes have been closed" {
  var survey = Survey.new(1), pruned = PrunedTree.new()
  with Tree = MadeUpTree.new(:needle, 50_000) {
    for _ in 0..25 { _ = rounds.advance(edit survey, Pace { descents: 100 }) }
    for index in 0..10_000 { pruned.prune("d{index}", :unreadable(:denied)) }

    with Tree = edit pruned {
      while not rounds.advance(edit survey, Pace { descents: 20, sweeping: 20_000 }).is_empty() {}

      answer = copy survey.whole
      _ = finish(edit survey, Pace { descents: 0, sweeping: 100_000 })
      files = answer.estimate(:files)
      left = survey.whole.counted.amount(:files)
      expect answer.counted.gaps == survey.whole.counted.gaps and not answer.is_finished
      expect files.doubt is none and files.high is some(high) and left <= high
      expect files.low <= left
    }
  }
}

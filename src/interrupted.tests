// Rounds that are interrupted part way through.
import random
import sim
import system { FakeDisk }
import tasks
import unix
import ./disk { DiskTree }
import ./exploring { Findings, Job }
import ./made_up { MadeUpTree }
import ./plain
import ./planning { Pace }
import ./rounds { descend, finish, paces }
import ./scoring { score }
import ./survey { Survey }
import ./tally { Facts, Measure }
import ./tree { Obstacle, Tree }
import ./verdict { Score }

with Fs, Disk, FileInfo, FileControl = FakeDisk.new()

// Each folder takes a millisecond to step into.
type SlowTree {}

SlowTree is Tree {
  fn go_to_top(self) -> Facts fails Obstacle { Tree.go_to_top() }
  fn enter(self, names: [u8]) -> Facts fails Obstacle { Tree.enter(names) }
  fn step_out(self) { Tree.step_out() }

  fn list_more(self, from_start: Bool) -> List<unix.Entry> fails Obstacle {
    Tree.list_more(from_start)
  }

  fn inspect(self, name: [u8]) -> Facts fails Obstacle { Tree.inspect(name) }
  fn confirm(self) fails Obstacle { Tree.confirm() }

  fn step_in(self, name: [u8], inspected: Facts?) -> Facts fails Obstacle {
    sim.block_core(1ms)
    Tree.step_in(name, inspected)
  }
}

fn explore_slowly(job: Job, limit: Duration) -> Findings {
  tasks.limit_waits(limit, () => {
    with Tree = SlowTree {} { exploring.explore(job) }
  })
}

test "an interrupted descent isn't a sample, and loses nothing" {
  for name in ["a", "b", "c"] { Fs.write_file("top/{name}/file", "abc") }
  with Tree = DiskTree.open("top") {
    var survey = Survey.new(1)
    _ = descend(edit survey)
    pace = each(paces)
    _ = tasks.within(0s, () => rounds.advance(edit survey, pace))
    expect survey.whole.descents() == 1 and survey.whole.counted.files == 1
    expect finish(edit survey).is_empty() and survey.whole.counted.files == 3
  }
}

test "wherever a sweep is interrupted, what it had read is kept and nothing is counted twice" {
  _ = plain.plant(each(1, 2), 40)
  limit = Duration.from_ms(each(2, 3, 7, 20))
  with Tree = DiskTree.open("top") {
    var survey = Survey.new(1), interruptions = 0
    while not survey.whole.is_finished {
      round = survey.plan(Pace { descents: 0, sweeping: 1000 })
      findings = round.jobs.map(job => explore_slowly(job, limit))
      interruptions += findings.count(job_findings => job_findings.is_interrupted)
      expect survey.take_in(round, findings, _ => {}).is_empty()
    }

    expect interruptions > 0
    expect survey.whole.counted == plain.count("top", plain.device_of("top"))
  }
}

test "over many seeds, a run that's interrupted in the middle of a sweep gives an honest answer" {
  set_time_limit(300s)
  var tree = MadeUpTree.new(each(:even, :heavy_branch, :snapshots), 40_000)
  truths = tree.exact_totals()
  var records = Measure.all.map(_ => List<Score>()), errors = [0.0; 3]
  for seed in 0..40 {
    var survey = Survey.new(seed), rng = random.stream(seed, 1)
    with Tree = edit tree {
      while not survey.whole.is_settled() {
        _ = rounds.advance(edit survey, Pace { descents: 100 })
      }

      // The sweep gets anywhere up to half of the way through what's left.
      pace = Pace { descents: 16, sweeping: 16_000 }
      until = F64(survey.whole.counted.effort()) + rng.float() * survey.effort_left() / 2.0
      while F64(survey.whole.counted.effort()) < until { _ = rounds.advance(edit survey, pace) }

      before = copy survey.whole
      round = survey.plan(pace)
      limit = Duration.from_ms(2 + rng.below(100))
      findings = round.jobs.map(job => explore_slowly(job, limit))
      expect findings.any(job_findings => job_findings.is_interrupted)
      _ = survey.take_in(round, findings, _ => {})
      expect survey.whole.descents() == before.descents() and not survey.whole.is_finished
      expect survey.whole.counted.files > before.counted.files
    }

    for at, measure in Measure.all {
      errors[at] += survey.whole.estimate(measure).value / truths[at] - 1.0
      records[at].push(score(survey.whole, measure, truths[at]))
    }
  }

  for at, record in records {
    expect verdict.total(record).ranges >= 30 and verdict.judge(record) == :honest
    expect (errors[at] / 40.0).abs() < 0.01
  }
}

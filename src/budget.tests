import file_details
import io
import system { FakeDisk }
import ./disk { DiskTree }
import ./made_up { MadeUpTree }
import ./planning { Pace }
import ./rounds { descend, finish, paces }
import ./survey { Survey }
import ./tree { Tree }

with Fs, Disk, FileInfo, FileControl = FakeDisk.new()

test "with a full cache, sampling goes on and its range still holds the total" {
  limit = 1_000_000
  var tree = MadeUpTree.new(:even, 200_000), survey = Survey.new(1, cache_limit: limit)
  var most_memory = 0
  with Tree = edit tree {
    for _ in 0..20_000 {
      _ = descend(edit survey)
      expect survey.memory() < limit
      most_memory = max(most_memory, survey.memory())
    }
  }

  expect most_memory > limit / 4 * 3 and survey.whole.descents() > 10_000
  estimate = survey.whole.estimate(:files)
  expect estimate.is_within(0.1)
  expect estimate.high is some(high) and estimate.low < tree.exact_total(:files) < high
}

test "with a nearly full cache, every round counts something, whatever its descents take" {
  var survey = Survey.new(each(0..4))
  with Tree = MadeUpTree.new(:deep_spine, 3000) {
    while not survey.whole.is_finished {
      survey.cache_limit = survey.memory()
      effort = survey.whole.counted.effort()
      _ = rounds.advance(edit survey, Pace { descents: 100 })
      expect survey.whole.counted.effort() > effort
    }
  }
}

test "with a full cache, each gap is still reported just once" {
  for index in 0..40 {
    Fs.write_file("top/{index}/open/file", "abc")
    io.make_folders("top/{index}/locked", durable: false)
    file_details.chmod("top/{index}/locked", 0)
  }

  with Tree = DiskTree.open("top") {
    var survey = Survey.new(1, cache_limit: each(0, 10_000, 20_000))
    expect finish(edit survey, each(paces)).size == 40
    expect survey.whole.counted.gaps == 40 and survey.whole.counted.files == 40
  }
}

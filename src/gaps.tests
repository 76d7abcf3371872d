// Folders that vanish, fail or are mounted over.
import file_details
import io
import system { FakeDisk }
import ./disk { DiskTree }
import ./made_up { MadeUpTree }
import ./planning { Pace }
import ./pruned { PrunedTree }
import ./rounds { descend, finish, omission, paces }
import ./survey { Survey }
import ./tree { Tree }

with Fs, Disk, FileInfo, FileControl = FakeDisk.new()

test "a folder that vanishes is reported once, whether or not it had been entered" {
  for name in ["x", "y", "z"] { Fs.write_file("top/a/{name}/file", "abc") }
  for name in ["x", "y", "z"] { Fs.write_file("top/b/{name}/file", "abc") }
  with Tree = DiskTree.open("top") {
    var survey = Survey.new(each(0..8))
    expect descend(edit survey).is_empty()
    io.remove_tree("top/a")
    expect finish(edit survey, each(paces)) == [omission("a", :vanished)]
    expect survey.whole.counted.gaps == 1 and survey.whole.counted.files >= 3
  }
}

test "a folder that's swapped for a link after it was listed isn't followed" {
  for name in ["a/x", "a/y", "b/x", "b/y"] { Fs.write_file("top/{name}/file", "abc") }
  for name in ["x", "y"] { Fs.write_file("outside/{name}/file", "x".repeat(1000)) }
  with Tree = DiskTree.open("top") {
    var survey = Survey.new(each(0..8))
    _ = descend(edit survey)
    io.remove_tree("top/a")
    file_details.make_symlink("../outside", "top/a")
    expect finish(edit survey, each(paces)) == [omission("a", :vanished)]
    expect survey.whole.counted.amount(:apparent) <= 9.0
  }
}

test "whichever call on the disk fails, the count is right or a gap is reported" {
  for name in ["a/x", "a/y", "b"] { Fs.write_file("top/{name}/file", "abc") }
  with Tree = DiskTree.open("top") {
    Fs.failing_calls = [each(0..60)]
    var survey = Survey.new(1)
    omissions = finish(edit survey, each(paces))
    expect omissions.size == survey.whole.counted.gaps
    expect survey.whole.counted.files == 3 or omissions.size == 1
  }
}

test "a name that's left out is reported by its whole path" {
  Fs.write_file("top/a/b/other/file", "abc")
  Fs.mount("top/a/b/other")
  with Tree = DiskTree.open("top") {
    var survey = Survey.new(1)
    expect finish(edit survey, each(paces)) == [omission("a/b/other", :mount_point)]
  }
}

test "a branch that vanishes marks the partly read folders in it, and no others" {
  for day in ["one", "two"] {
    for index in 0..20 { Fs.write_file("top/snapshots/{day}/{index}/file", "abc") }
  }

  for folder in ["snapshots/small", "home/user"] { Fs.write_file("top/{folder}/file", "abc") }
  with Tree = DiskTree.open("top") {
    var survey = Survey.new(each(1, 2, 3), 9, levels: 2)
    while survey.branches.listed().size < 6 { _ = descend(edit survey) }
    expect survey.branches.listed().count(branch => not branch.scope.is_finished) == 3

    io.rename("top/snapshots", "moved")
    expect finish(edit survey, each(paces)) == [omission("snapshots", :vanished)]
    gaps = survey.branches.listed().map(row => (row.path.utf8_lossy(), row.scope.counted.gaps))
    expect gaps.sorted() == [
      ("home", 0),
      ("home/user", 0),
      ("snapshots", 1),
      ("snapshots/one", 1),
      ("snapshots/small", 0),
      ("snapshots/two", 1),
    ]
  }
}

test "a branch that's mounted over when it's partly read gets no row" {
  var survey = Survey.new(1, 9, levels: each(1, 3)), pruned = PrunedTree.new()
  with Tree = MadeUpTree.new(:even, 3000) {
    _ = rounds.advance(edit survey, Pace { descents: 100 })
    expect survey.branches.listed(1).size == 8

    pruned.prune("d0", :mount_point)
    with Tree = edit pruned {
      expect finish(edit survey, paces[3]) == [omission("d0", :mount_point)]
    }

    expect survey.branches.listed(1).size == 7
    expect survey.branches.listed().all(branch => not branch.path.starts_with("d0"))
  }
}

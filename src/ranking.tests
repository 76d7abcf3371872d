// Which branches are listed, and in what order.
import file_details
import io
import system { FakeDisk }
import ./disk { DiskTree }
import ./rounds { finish, omission, paces }
import ./series { Estimate }
import ./survey { Survey }
import ./tree { Tree }

with Fs, Disk, FileInfo, FileControl = FakeDisk.new()

test "the biggest branches are listed in order, and an unreadable one isn't listed as empty" {
  for name, size in Map.of_pairs([("small", 10), ("big", 90_000), ("middle", 20_000)]) {
    for below in ["x", "y"] { Fs.write_file("top/{name}/{below}/file", "x".repeat(size)) }
  }

  Fs.write_file("top/locked/file", "abc")
  file_details.chmod("top/locked", 0)
  wanted = each(2, 9)
  with Tree = DiskTree.open("top") {
    var survey = Survey.new(each(0..4), wanted)
    expect finish(edit survey, each(paces)) == [omission("locked", :unreadable(:denied))]
    branches = survey.branches.listed()
    expect branches.map(branch => branch.path.utf8_lossy())
      == ["big", "middle", "small"].first_items(wanted).map(name => copy name)
    expect branches[0].scope.estimate(:apparent) == Estimate.exact(180_000.0)
  }
}

test "branches with the same allocated space are ranked by apparent size" {
  for size in 1..=4 { Fs.write_file("top/{size}/file", "x".repeat(size)) }
  with Tree = DiskTree.open("top") {
    var survey = Survey.new(each(0..4), 3)
    _ = finish(edit survey)
    expect survey.branches.listed().map(branch => branch.path.utf8_lossy()) == ["4", "3", "2"]
  }
}

test "branches that tie go by the bytes of their names, which also decide the list" {
  for name in ["b", "é", "ab", "B", "a"] { Fs.write_file("top/{name}/inner/file", "abc") }
  wanted = each(1, 2, 5)
  with Tree = DiskTree.open("top") {
    var survey = Survey.new(each(0..4), wanted)
    _ = finish(edit survey, each(paces))
    expect survey.branches.listed().map(branch => branch.path.utf8_lossy())
      == ["B", "a", "ab", "b", "é"].first_items(wanted).map(name => copy name)
  }
}

test "a file's three shares tie with a whole file of its size" {
  for name in ["a", "b"] { Fs.write_file("top/{name}/file", "x".repeat(100)) }
  for name in ["second", "third"] { file_details.make_hard_link("top/a/file", "top/a/{name}") }
  with Tree = DiskTree.open("top") {
    var survey = Survey.new(1, 2)
    _ = finish(edit survey)
    expect survey.branches.listed().map(branch => branch.path.utf8_lossy()) == ["a", "b"]
  }
}

type FileSizes = List<u8> where it.size <= 30

test "however many branches are wanted, they're the biggest, in order" (
  sizes: FileSizes,
  wanted: u8,
  seed: Int,
) {
  io.make_folders("top", durable: false)
  for index, size in sizes { Fs.write_file("top/{index}/file", "x".repeat(Int(size))) }
  count = Int(wanted) % (sizes.size + 2)
  with Tree = DiskTree.open("top") {
    var survey = Survey.new(seed, count)
    _ = finish(edit survey, paces[seed.floor_mod(paces.size)])
    expect survey.branches.listed().map(branch => branch.scope.counted.amount(:apparent))
      == sizes.sorted().reversed().first_items(count).map(size => F64(size))
  }
}

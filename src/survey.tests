// Full counts and first estimates, on a simulated disk.
import file_details
import io
import random
import system { FakeDisk }
import ./cache { Levels }
import ./disk { DiskTree }
import ./plain
import ./planning { Pace }
import ./rounds { descend, finish, paces }
import ./scope { Scope }
import ./series { Estimate }
import ./tally { Measure }
import ./tree { Tree }

with Fs, Disk, FileInfo, FileControl = FakeDisk.new()

type Name = a | b | c
data Planted { folders: List<Name>, size: u8, extra_names: List<List<Name>> }

fn make_folders(names: [Name]) -> Path {
  var path: Path = "top"
  for name in names.first_items(4) { path = "{path}/{name.name}" }
  io.make_folders(path, durable: false)
  path
}

test "a tree that's read to the end gets its exact count" (
  files: List<Planted>,
  seed: Int,
  cache_limit: u16,
) {
  _ = make_folders([])
  var names = 0, bytes = 0
  for index, file in files.first_items(8) {
    original: Path = "{make_folders(file.folders)}/{index}"
    io.save(original, List.filled(Int(file.size), u8(0)), durable: false)
    bytes += Int(file.size)
    names += 1
    for folders in file.extra_names.first_items(2) {
      names += 1
      file_details.make_hard_link(original, "{make_folders(folders)}/link{names}")
    }
  }

  with Tree = DiskTree.open("top") {
    var survey = Survey.new(seed, cache_limit: cache_limit)
    expect finish(edit survey).is_empty()
    expect survey.whole.estimate(:files) == Estimate.exact(F64(names))
    expect survey.whole.estimate(:apparent).value.round() == F64(bytes)
  }
}

type Place = first_branch | second_branch | outside
type Places = List<Place> where 1 <= it.size <= 6

fn folder_of(place: Place) -> Path {
  if place is :outside { "outside" } else { "top/{place.name}" }
}

test "each name counts as a file, and takes its share of the size to wherever it is" (
  places: Places,
  size: u16,
  seed: Int,
) {
  for place in Place.all { io.make_folders(folder_of(place), durable: false) }
  io.save("original", List.filled(Int(size), u8(0)), durable: false)
  for at, place in places {
    file_details.make_hard_link("original", "{folder_of(place)}/{at}")
  }

  io.remove("original")
  with Tree = DiskTree.open("top") {
    var survey = Survey.new(seed, 2)
    expect finish(edit survey, paces[seed.floor_mod(paces.size)]).is_empty()
    inside = places.count(place => place is not :outside)
    var scopes: List<(Scope, Int)> = [(survey.whole, inside)]
    for branch in survey.branches.listed() {
      scopes.push((branch.scope, places.count(place => place.name.bytes == branch.path)))
    }

    expect scopes.size == 3
    for (scope, names) in scopes {
      expect scope.estimate(:files) == Estimate.exact(F64(names))
      share = F64(size) * F64(names) / F64(places.size)
      expect (scope.estimate(:apparent).value - share).abs() < 1e-6
    }
  }
}

// Plants a tree in which some folders are closed, and one may be a mount point.
fn plant_with_obstacles(seed: Int, folder_count: Int, edit rng: random.Rng) {
  folders = plain.plant(seed, folder_count)
  for folder in reverse folders[1..] {
    if rng.chance(0.02) { file_details.chmod(system.any_path(folder), 0) }
  }

  if rng.chance(0.5) {
    Fs.write_file("top/mounted/file", "abc")
    Fs.mount("top/mounted")
  }
}

test "the whole tree and each branch get the plain count" (seed: Int, size: u8, cache_limit: u16?) {
  set_time_limit(120s)
  var rng = random.new(seed)
  plant_with_obstacles(seed, Int(size) / 2, edit rng)
  device = plain.device_of("top")
  with Tree = DiskTree.open("top") {
    var survey = Survey.new(seed, 1000, cache_limit.map(limit => Int(limit)) else Int.max_value())
    gaps = finish(edit survey, paces[rng.below(paces.size)])
      .count(omission => omission.obstacle.is_gap())
    expect survey.whole.counted == plain.count("top", device) and survey.whole.counted.gaps == gaps

    branches = survey.branches.listed()
    expect branches.size
      == io.list_names("top").count(name => plain.count("top/{name}", device).folders > 0)
    for branch in branches {
      expect branch.scope.is_finished
      expect branch.scope.counted == plain.count("top/{branch.path.utf8_lossy()}", device)
    }
  }
}

test "at any depth, a full count lists just the rows that a plain walk does" (
  seed: Int,
  size: u8,
  levels: Levels,
  cache_limit: u16?,
) {
  set_time_limit(120s)
  var rng = random.new(seed)
  plant_with_obstacles(seed, Int(size) / 4, edit rng)
  wanted = [0, 1, 2, 3, 1000][rng.below(5)]
  with Tree = DiskTree.open("top") {
    limit = cache_limit.map(limit => Int(limit)) else Int.max_value()
    var survey = Survey.new(seed, wanted, limit, levels)
    _ = finish(edit survey, paces[rng.below(paces.size)])
    listed = survey.branches.listed()
    expect listed.all(branch => branch.scope.is_finished)
    expect listed.map(branch => ("top/{branch.path.utf8_lossy()}", copy branch.scope.counted))
      == plain.rows("top", plain.device_of("top"), wanted, levels)
  }
}

test "over many seeds, the first few descents average to the true size of a lopsided tree" {
  var path = "top", total = 0
  for depth in 0..4 {
    for side in 0..3 { Fs.write_file("{path}/side{side}/deeper/file", "x") }
    Fs.write_file("{path}/file", "x".repeat(10.pow(depth)))
    total += 3 + 10.pow(depth)
    path += "/spine"
  }

  (round_count, pace) = each((1, paces[0]), (5, paces[0]), (2, Pace { descents: 4 }), (2, paces[2]))
  with Tree = DiskTree.open("top") {
    var means = List<F64>()
    for seed in 0..1000 {
      var survey = Survey.new(seed)
      for _ in 0..round_count { _ = rounds.advance(edit survey, pace) }
      means.push(survey.whole.series[Int(Measure.apparent)].figure())
    }

    average = means.sum() / 1000.0
    standard_error = means.sum(mean => (mean - average).powi(2)).sqrt() / 1000.0
    expect (average - F64(total)).abs() < 3.0 * standard_error
    expect standard_error < 0.2 * F64(total)
  }
}

test "a branch's estimate isn't scaled by the odds of choosing the branch" {
  for branch in 0..each(3, 300) {
    for below in 0..4 { io.make_folders("top/{branch}/{below}", durable: false) }
  }

  with Tree = DiskTree.open("top") {
    var survey = Survey.new(1, 5)
    _ = descend(edit survey)
    [branch] = survey.branches.listed() else panic("one has been entered")
    folder_space = branch.scope.counted.amount(:allocated) / 2.0
    expect folder_space > 0.0 and branch.scope.estimate(:allocated).value == 5.0 * folder_space
    expect survey.unread_branches() == io.list_names("top").size - 1
  }
}

test "at every level, a branch's estimate is scaled by just the turns inside it" {
  for index in 0..3 * 3 * 3 * 3 {
    io.make_folders("top/{index / 27}/{index / 9 % 3}/{index / 3 % 3}/{index % 3}", durable: false)
  }

  with Tree = DiskTree.open("top") {
    var survey = Survey.new(each(0..4), 5, levels: 8)
    _ = descend(edit survey)
    folder_space = survey.whole.counted.amount(:allocated) / 5.0
    expect survey.branches.listed().map(branch => {
      (branch.scope.estimate(:allocated).value / folder_space).round()
    }) == [40.0, 13.0, 4.0, 1.0]
  }
}

import file_details
import io
import sim
import system { FakeDisk }
import tasks
import unix
import ./aiming
import ./branches { Branch }
import ./budget
import ./disk { DiskTree }
import ./exploring { Job }
import ./made_up { MadeUpTree, Shape }
import ./marked { MarkedTree }
import ./plain
import ./pruned { PrunedTree }
import ./rounds
import ./scoring { score }
import ./series { Estimate }
import ./tally { Facts, Measure }
import ./tree { Obstacle, Tree }
import ./verdict { Score }

with Fs, Disk, FileInfo, FileControl = FakeDisk.new()

fn Survey.descend(edit self) -> List<Omission> { rounds.descend(edit self) }

// One descent at a time, many at once, and some with short and long sweeps.
const paces = [
  Pace { descents: 1 },
  Pace { descents: 20 },
  Pace { descents: 3, sweeping: 12 },
  Pace { descents: 3, sweeping: 10_000 },
]

fn Survey.finish(edit self, pace: Pace = paces[0]) -> List<Omission> {
  var omissions = List<Omission>()
  while not @whole.is_finished { omissions.append(rounds.advance(edit self, pace)) }
  omissions
}

fn omission(path: Str, obstacle: Obstacle) -> Omission {
  Omission { path: copy path.bytes, obstacle }
}

type Name = a | b | c
data Planted { folders: List<Name>, size: u8, extra_names: List<List<Name>> }

fn make_folders(names: [Name]) -> Path {
  var path: Path = "top"
  for name in names.first_items(4) { path = "{path}/{name.name}" }
  io.make_folders(path, durable: false)
  path
}

test "a tree that's read to the end gets its exact count" (
  files: List<Planted>,
  seed: Int,
  cache_limit: u16,
) {
  _ = make_folders([])
  var names = 0, bytes = 0
  for index, file in files.first_items(8) {
    original: Path = "{make_folders(file.folders)}/{index}"
    io.save(original, List.filled(Int(file.size), u8(0)), durable: false)
    bytes += Int(file.size)
    names += 1
    for folders in file.extra_names.first_items(2) {
      names += 1
      file_details.make_hard_link(original, "{make_folders(folders)}/link{names}")
    }
  }

  with Tree = DiskTree.open("top") {
    var survey = Survey.new(seed, cache_limit: cache_limit)
    expect survey.finish().is_empty()
    expect survey.whole.estimate(:files) == Estimate.exact(F64(names))
    expect survey.whole.estimate(:apparent).value.round() == F64(bytes)
  }
}

type Place = first_branch | second_branch | outside
type Places = List<Place> where 1 <= it.size <= 6

fn folder_of(place: Place) -> Path {
  if place is :outside { "outside" } else { "top/{place.name}" }
}

test "each name counts as a file, and takes its share of the size to wherever it is" (
  places: Places,
  size: u16,
  seed: Int,
) {
  for place in Place.all { io.make_folders(folder_of(place), durable: false) }
  io.save("original", List.filled(Int(size), u8(0)), durable: false)
  for at, place in places {
    file_details.make_hard_link("original", "{folder_of(place)}/{at}")
  }

  io.remove("original")
  with Tree = DiskTree.open("top") {
    var survey = Survey.new(seed, 2)
    expect survey.finish(paces[seed.floor_mod(paces.size)]).is_empty()
    inside = places.count(place => place is not :outside)
    var scopes: List<(Scope, Int)> = [(survey.whole, inside)]
    for branch in survey.branches.listed() {
      scopes.push((branch.scope, places.count(place => place.name.bytes == branch.path)))
    }

    expect scopes.size == 3
    for (scope, names) in scopes {
      expect scope.estimate(:files) == Estimate.exact(F64(names))
      share = F64(size) * F64(names) / F64(places.size)
      expect (scope.estimate(:apparent).value - share).abs() < 1e-6
    }
  }
}

// Plants a tree in which some folders are closed, and one may be a mount point.
fn plant_with_obstacles(seed: Int, folder_count: Int, edit rng: random.Rng) {
  folders = plain.plant(seed, folder_count)
  for folder in reverse folders[1..] {
    if rng.chance(0.02) { file_details.chmod(system.any_path(folder), 0) }
  }

  if rng.chance(0.5) {
    Fs.write_file("top/mounted/file", "abc")
    Fs.mount("top/mounted")
  }
}

test "the whole tree and each branch get the plain count" (seed: Int, size: u8, cache_limit: u16?) {
  set_time_limit(120s)
  var rng = random.new(seed)
  plant_with_obstacles(seed, Int(size) / 2, edit rng)
  device = plain.device_of("top")
  with Tree = DiskTree.open("top") {
    var survey = Survey.new(seed, 1000, cache_limit.map(limit => Int(limit)) else Int.max_value())
    gaps = survey.finish(paces[rng.below(paces.size)]).count(omission => omission.obstacle.is_gap())
    expect survey.whole.counted == plain.count("top", device) and survey.whole.counted.gaps == gaps

    branches = survey.branches.listed()
    expect branches.size
      == io.list_names("top").count(name => plain.count("top/{name}", device).folders > 0)
    for branch in branches {
      expect branch.scope.is_finished
      expect branch.scope.counted == plain.count("top/{branch.path.utf8_lossy()}", device)
    }
  }
}

test "at any depth, a full count lists just the rows that a plain walk does" (
  seed: Int,
  size: u8,
  levels: Levels,
  cache_limit: u16?,
) {
  set_time_limit(120s)
  var rng = random.new(seed)
  plant_with_obstacles(seed, Int(size) / 4, edit rng)
  wanted = [0, 1, 2, 3, 1000][rng.below(5)]
  with Tree = DiskTree.open("top") {
    limit = cache_limit.map(limit => Int(limit)) else Int.max_value()
    var survey = Survey.new(seed, wanted, limit, levels)
    _ = survey.finish(paces[rng.below(paces.size)])
    listed = survey.branches.listed()
    expect listed.all(branch => branch.scope.is_finished)
    expect listed.map(branch => ("top/{branch.path.utf8_lossy()}", copy branch.scope.counted))
      == plain.rows("top", plain.device_of("top"), wanted, levels)
  }
}

test "over many seeds, the first few descents average to the true size of a lopsided tree" {
  var path = "top", total = 0
  for depth in 0..4 {
    for side in 0..3 { Fs.write_file("{path}/side{side}/deeper/file", "x") }
    Fs.write_file("{path}/file", "x".repeat(10.pow(depth)))
    total += 3 + 10.pow(depth)
    path += "/spine"
  }

  (round_count, pace) = each((1, paces[0]), (5, paces[0]), (2, Pace { descents: 4 }), (2, paces[2]))
  with Tree = DiskTree.open("top") {
    var means = List<F64>()
    for seed in 0..1000 {
      var survey = Survey.new(seed)
      for _ in 0..round_count { _ = rounds.advance(edit survey, pace) }
      means.push(survey.whole.series[Int(Measure.apparent)].figure())
    }

    average = means.sum() / 1000.0
    standard_error = means.sum(mean => (mean - average).powi(2)).sqrt() / 1000.0
    expect (average - F64(total)).abs() < 3.0 * standard_error
    expect standard_error < 0.2 * F64(total)
  }
}

test "a folder that vanishes is reported once, whether or not it had been entered" {
  for name in ["x", "y", "z"] { Fs.write_file("top/a/{name}/file", "abc") }
  for name in ["x", "y", "z"] { Fs.write_file("top/b/{name}/file", "abc") }
  with Tree = DiskTree.open("top") {
    var survey = Survey.new(each(0..8))
    expect survey.descend().is_empty()
    io.remove_tree("top/a")
    expect survey.finish(each(paces)) == [omission("a", :vanished)]
    expect survey.whole.counted.gaps == 1 and survey.whole.counted.files >= 3
  }
}

test "a folder that's swapped for a link after it was listed isn't followed" {
  for name in ["a/x", "a/y", "b/x", "b/y"] { Fs.write_file("top/{name}/file", "abc") }
  for name in ["x", "y"] { Fs.write_file("outside/{name}/file", "x".repeat(1000)) }
  with Tree = DiskTree.open("top") {
    var survey = Survey.new(each(0..8))
    _ = survey.descend()
    io.remove_tree("top/a")
    file_details.make_symlink("../outside", "top/a")
    expect survey.finish(each(paces)) == [omission("a", :vanished)]
    expect survey.whole.counted.amount(:apparent) <= 9.0
  }
}

test "whichever call on the disk fails, the count is right or a gap is reported" {
  for name in ["a/x", "a/y", "b"] { Fs.write_file("top/{name}/file", "abc") }
  with Tree = DiskTree.open("top") {
    Fs.failing_calls = [each(0..60)]
    var survey = Survey.new(1)
    omissions = survey.finish(each(paces))
    expect omissions.size == survey.whole.counted.gaps
    expect survey.whole.counted.files == 3 or omissions.size == 1
  }
}

test "an interrupted descent isn't a sample, and loses nothing" {
  for name in ["a", "b", "c"] { Fs.write_file("top/{name}/file", "abc") }
  with Tree = DiskTree.open("top") {
    var survey = Survey.new(1)
    _ = survey.descend()
    pace = each(paces)
    _ = tasks.within(0s, () => rounds.advance(edit survey, pace))
    expect survey.whole.descents() == 1 and survey.whole.counted.files == 1
    expect survey.finish().is_empty() and survey.whole.counted.files == 3
  }
}

test "the biggest branches are listed in order, and an unreadable one isn't listed as empty" {
  for name, size in Map.of_pairs([("small", 10), ("big", 90_000), ("middle", 20_000)]) {
    for below in ["x", "y"] { Fs.write_file("top/{name}/{below}/file", "x".repeat(size)) }
  }

  Fs.write_file("top/locked/file", "abc")
  file_details.chmod("top/locked", 0)
  wanted = each(2, 9)
  with Tree = DiskTree.open("top") {
    var survey = Survey.new(each(0..4), wanted)
    expect survey.finish(each(paces)) == [omission("locked", :unreadable(:denied))]
    branches = survey.branches.listed()
    expect branches.map(branch => branch.path.utf8_lossy())
      == ["big", "middle", "small"].first_items(wanted).map(name => copy name)
    expect branches[0].scope.estimate(:apparent) == Estimate.exact(180_000.0)
  }
}

test "a branch's estimate isn't scaled by the odds of choosing the branch" {
  for branch in 0..each(3, 300) {
    for below in 0..4 { io.make_folders("top/{branch}/{below}", durable: false) }
  }

  with Tree = DiskTree.open("top") {
    var survey = Survey.new(1, 5)
    _ = survey.descend()
    [branch] = survey.branches.listed() else panic("one has been entered")
    folder_space = branch.scope.counted.amount(:allocated) / 2.0
    expect folder_space > 0.0 and branch.scope.estimate(:allocated).value == 5.0 * folder_space
    expect survey.unread_branches() == io.list_names("top").size - 1
  }
}

test "at every level, a branch's estimate is scaled by just the turns inside it" {
  for index in 0..3 * 3 * 3 * 3 {
    io.make_folders("top/{index / 27}/{index / 9 % 3}/{index / 3 % 3}/{index % 3}", durable: false)
  }

  with Tree = DiskTree.open("top") {
    var survey = Survey.new(each(0..4), 5, levels: 8)
    _ = survey.descend()
    folder_space = survey.whole.counted.amount(:allocated) / 5.0
    expect survey.branches.listed().map(branch => {
      (branch.scope.estimate(:allocated).value / folder_space).round()
    }) == [40.0, 13.0, 4.0, 1.0]
  }
}

test "with a full cache, sampling goes on and its range still holds the total" {
  limit = 1_000_000
  var tree = MadeUpTree.new(:even, 200_000), survey = Survey.new(1, cache_limit: limit)
  var most_memory = 0
  with Tree = edit tree {
    for _ in 0..20_000 {
      _ = survey.descend()
      expect survey.memory() < limit
      most_memory = max(most_memory, survey.memory())
    }
  }

  expect most_memory > limit / 4 * 3 and survey.whole.descents() > 10_000
  estimate = survey.whole.estimate(:files)
  expect estimate.is_within(0.1)
  expect estimate.high is some(high) and estimate.low < tree.exact_total(:files) < high
}

test "with a nearly full cache, every round counts something, whatever its descents take" {
  var survey = Survey.new(each(0..4))
  with Tree = MadeUpTree.new(:deep_spine, 3000) {
    while not survey.whole.is_finished {
      survey.cache_limit = survey.memory()
      effort = survey.whole.counted.effort()
      _ = rounds.advance(edit survey, Pace { descents: 100 })
      expect survey.whole.counted.effort() > effort
    }
  }
}

test "with a full cache, each gap is still reported just once" {
  for index in 0..40 {
    Fs.write_file("top/{index}/open/file", "abc")
    io.make_folders("top/{index}/locked", durable: false)
    file_details.chmod("top/{index}/locked", 0)
  }

  with Tree = DiskTree.open("top") {
    var survey = Survey.new(1, cache_limit: each(0, 10_000, 20_000))
    expect survey.finish(each(paces)).size == 40
    expect survey.whole.counted.gaps == 40 and survey.whole.counted.files == 40
  }
}

test "branches with the same allocated space are ranked by apparent size" {
  for size in 1..=4 { Fs.write_file("top/{size}/file", "x".repeat(size)) }
  with Tree = DiskTree.open("top") {
    var survey = Survey.new(each(0..4), 3)
    _ = survey.finish()
    expect survey.branches.listed().map(branch => branch.path.utf8_lossy()) == ["4", "3", "2"]
  }
}

test "branches that tie go by the bytes of their names, which also decide the list" {
  for name in ["b", "é", "ab", "B", "a"] { Fs.write_file("top/{name}/inner/file", "abc") }
  wanted = each(1, 2, 5)
  with Tree = DiskTree.open("top") {
    var survey = Survey.new(each(0..4), wanted)
    _ = survey.finish(each(paces))
    expect survey.branches.listed().map(branch => branch.path.utf8_lossy())
      == ["B", "a", "ab", "b", "é"].first_items(wanted).map(name => copy name)
  }
}

test "a file's three shares tie with a whole file of its size" {
  for name in ["a", "b"] { Fs.write_file("top/{name}/file", "x".repeat(100)) }
  for name in ["second", "third"] { file_details.make_hard_link("top/a/file", "top/a/{name}") }
  with Tree = DiskTree.open("top") {
    var survey = Survey.new(1, 2)
    _ = survey.finish()
    expect survey.branches.listed().map(branch => branch.path.utf8_lossy()) == ["a", "b"]
  }
}

type FileSizes = List<u8> where it.size <= 30

test "however many branches are wanted, they're the biggest, in order" (
  sizes: FileSizes,
  wanted: u8,
  seed: Int,
) {
  io.make_folders("top", durable: false)
  for index, size in sizes { Fs.write_file("top/{index}/file", "x".repeat(Int(size))) }
  count = Int(wanted) % (sizes.size + 2)
  with Tree = DiskTree.open("top") {
    var survey = Survey.new(seed, count)
    _ = survey.finish(paces[seed.floor_mod(paces.size)])
    expect survey.branches.listed().map(branch => branch.scope.counted.amount(:apparent))
      == sizes.sorted().reversed().first_items(count).map(size => F64(size))
  }
}

test "a name that's left out is reported by its whole path" {
  Fs.write_file("top/a/b/other/file", "abc")
  Fs.mount("top/a/b/other")
  with Tree = DiskTree.open("top") {
    var survey = Survey.new(1)
    expect survey.finish(each(paces)) == [omission("a/b/other", :mount_point)]
  }
}

test "wherever a sweep is interrupted, what it had read is kept and nothing is counted twice" {
  _ = plain.plant(each(1, 2), 40)
  limit = Duration.from_ms(each(2, 3, 7, 20))
  with Tree = DiskTree.open("top") {
    var survey = Survey.new(1), interruptions = 0
    while not survey.whole.is_finished {
      round = survey.plan(Pace { descents: 0, sweeping: 1000 })
      findings = round.jobs.map(job => explore_slowly(job, limit))
      interruptions += findings.count(job_findings => job_findings.is_interrupted)
      expect survey.take_in(round, findings, _ => {}).is_empty()
    }

    expect interruptions > 0
    expect survey.whole.counted == plain.count("top", plain.device_of("top"))
  }
}

test "over many seeds, a run that's interrupted in the middle of a sweep gives an honest answer" {
  set_time_limit(300s)
  var tree = MadeUpTree.new(each(:even, :heavy_branch, :snapshots), 40_000)
  truths = tree.exact_totals()
  var records = Measure.all.map(_ => List<Score>()), errors = [0.0; 3]
  for seed in 0..40 {
    var survey = Survey.new(seed), rng = random.stream(seed, 1)
    with Tree = edit tree {
      while not survey.whole.is_settled() {
        _ = rounds.advance(edit survey, Pace { descents: 100 })
      }

      // The sweep gets anywhere up to half of the way through what's left.
      pace = Pace { descents: 16, sweeping: 16_000 }
      until = F64(survey.whole.counted.effort()) + rng.float() * survey.effort_left() / 2.0
      while F64(survey.whole.counted.effort()) < until { _ = rounds.advance(edit survey, pace) }

      before = copy survey.whole
      round = survey.plan(pace)
      limit = Duration.from_ms(2 + rng.below(100))
      findings = round.jobs.map(job => explore_slowly(job, limit))
      expect findings.any(job_findings => job_findings.is_interrupted)
      _ = survey.take_in(round, findings, _ => {})
      expect survey.whole.descents() == before.descents() and not survey.whole.is_finished
      expect survey.whole.counted.files > before.counted.files
    }

    for at, measure in Measure.all {
      errors[at] += survey.whole.estimate(measure).value / truths[at] - 1.0
      records[at].push(score(survey.whole, measure, truths[at]))
    }
  }

  for at, record in records {
    expect verdict.total(record).ranges >= 30 and verdict.judge(record) == :honest
    expect (errors[at] / 40.0).abs() < 0.01
  }
}

// Each folder takes a millisecond to step into.
type SlowTree {}

SlowTree is Tree {
  fn go_to_top(self) -> Facts fails Obstacle { Tree.go_to_top() }
  fn enter(self, names: [u8]) -> Facts fails Obstacle { Tree.enter(names) }
  fn step_out(self) { Tree.step_out() }

  fn list_more(self, from_start: Bool) -> List<unix.Entry> fails Obstacle {
    Tree.list_more(from_start)
  }

  fn inspect(self, name: [u8]) -> Facts fails Obstacle { Tree.inspect(name) }
  fn confirm(self) fails Obstacle { Tree.confirm() }

  fn step_in(self, name: [u8], inspected: Facts?) -> Facts fails Obstacle {
    sim.block_core(1ms)
    Tree.step_in(name, inspected)
  }
}

fn explore_slowly(job: Job, limit: Duration) -> Findings {
  tasks.limit_waits(limit, () => {
    with Tree = SlowTree {} { exploring.explore(job) }
  })
}

// Does a round at any pace, in which a job may find that the run has been interrupted.
fn Survey.any_round(edit self, edit rng: random.Rng) -> List<Omission> {
  aims = if rng.chance(0.3) { aiming.choose(self, 0.1) } else { [] }
  pace = Pace {
    descents: if aims.is_empty() { [1, 3, 20][rng.below(3)] } else { 0 },
    sweeping: [0, 0, 6, 12, 40, 4000][rng.below(6)],
    aims,
  }

  round = @plan(budget.keep_to_limit(pace, self))
  findings = round.jobs.map(job => {
    if rng.chance(0.05) { Findings { is_interrupted: true } } else { exploring.explore(job) }
  })

  @take_in(round, findings, _ => {})
}

fn is_in_any(path: Str, folders: [Text]) -> Bool {
  folders.any(folder => marked.is_within(path, folder))
}

// What has to be so after every round, of the whole tree or of the branch at this path.
fn expect_true_count(scope: Scope, path: Str, tree: MarkedTree, gaps: [Text]) {
  for mark, file in tree.marked {
    times = marked.times_counted(scope.counted, mark)
    is_inside = marked.is_within(file, path)
    expect times <= if is_inside { 1 } else { 0 }
    if is_inside and scope.is_finished { expect times == 1 or is_in_any(file, gaps) }
  }

  files = tree.files.count(file => marked.is_within(file, path))
  folders = tree.folders.count(folder => marked.is_within(folder, path))
  expect scope.counted.files <= files and scope.counted.folders <= folders
  is_whole = scope.counted.files == files and scope.counted.folders == folders
  if scope.is_finished and scope.counted.gaps == 0 { expect is_whole }

  // A gap that it's inside marks it too, unless it had been read to its end.
  gaps_inside = gaps.count(gap => marked.is_within(gap, path))
  is_in_gap = gaps.any(gap => gap != path and marked.is_within(path, gap))
  if is_in_gap { expect scope.is_finished }
  expect scope.counted.gaps == gaps_inside
    or (is_in_gap and not is_whole and scope.counted.gaps == gaps_inside + 1)
}

fn survey_as_it_breaks(seed: Int) {
  var rng = random.new(seed), tree = MarkedTree.new(edit rng), gaps = List<Text>()
  cache_limit = [0, 3000, 1 << 30, 1 << 30][rng.below(4)]
  var survey = Survey.new(seed, 8, cache_limit, [1, 1, 2, 3, 8][rng.below(5)])
  breakages = [0.0, 0.2, 0.9][rng.below(3)]
  while not survey.whole.is_finished {
    while rng.chance(breakages) {
      path = copy (rng.choice(if rng.chance(0.8) { tree.folders } else { tree.marked }) else break)
      if path.is_empty() and survey.whole.descents() < 3 { continue }
      obstacle: Obstacle = if rng.chance(0.5) { :vanished } else { :unreadable(:denied) }
      tree.break_path(path, obstacle, delay: if rng.chance(0.5) { 0 } else { rng.below(40) })
    }

    with Tree = edit tree {
      gaps.append(survey.any_round(edit rng).map(omission => omission.path.utf8_lossy()))
    }

    // The run may end here, so nothing that was run into can wait for a later round.
    expect tree.refused.all(path => is_in_any(path, gaps))
    expect Set.of(gaps).size == gaps.size and gaps.all(gap => tree.refused.has(gap))
    expect_true_count(survey.whole, "", tree, gaps)
    for branch in survey.branches.listed() {
      expect_true_count(branch.scope, branch.path.utf8_lossy(), tree, gaps)
    }
  }
}

test "as a tree breaks, no file is counted twice, and each is counted or is in a reported gap" (
  seed: Int,
) {
  survey_as_it_breaks(seed)
}

// In some of these, a descent finds a gap in one of the parts that are next to be swept.
test "a gap is reported in the round that finds it" {
  set_time_limit(120s)
  for seed in 0..300 { survey_as_it_breaks(seed) }
}

test "a branch that vanishes marks the partly read folders in it, and no others" {
  for day in ["one", "two"] {
    for index in 0..20 { Fs.write_file("top/snapshots/{day}/{index}/file", "abc") }
  }

  for folder in ["snapshots/small", "home/user"] { Fs.write_file("top/{folder}/file", "abc") }
  with Tree = DiskTree.open("top") {
    var survey = Survey.new(each(1, 2, 3), 9, levels: 2)
    while survey.branches.listed().size < 6 { _ = survey.descend() }
    expect survey.branches.listed().count(branch => not branch.scope.is_finished) == 3

    io.rename("top/snapshots", "moved")
    expect survey.finish(each(paces)) == [omission("snapshots", :vanished)]
    gaps = survey.branches.listed().map(row => (row.path.utf8_lossy(), row.scope.counted.gaps))
    expect gaps.sorted() == [
      ("home", 0),
      ("home/user", 0),
      ("snapshots", 1),
      ("snapshots/one", 1),
      ("snapshots/small", 0),
      ("snapshots/two", 1),
    ]
  }
}

test "a branch that's mounted over when it's partly read gets no row" {
  var survey = Survey.new(1, 9, levels: each(1, 3)), pruned = PrunedTree.new()
  with Tree = MadeUpTree.new(:even, 3000) {
    _ = rounds.advance(edit survey, Pace { descents: 100 })
    expect survey.branches.listed(1).size == 8

    pruned.prune("d0", :mount_point)
    with Tree = edit pruned {
      expect survey.finish(paces[3]) == [omission("d0", :mount_point)]
    }

    expect survey.branches.listed(1).size == 7
    expect survey.branches.listed().all(branch => not branch.path.starts_with("d0"))
  }
}

// What goes in the middle of a survey. Most of the last kind have been listed, but not read.
type Pruning = big_branch | inside_big_branch | first_third_of_branches

fn Survey.paths_to_prune(self, pruning: Pruning, tree: MadeUpTree) -> List<List<u8>> {
  biggest = copy @branches.listed()[0].path
  match pruning {
    :big_branch => [biggest]
    :inside_big_branch => [concat([biggest, "/d0"]), concat([biggest, "/d2"])]
    :first_third_of_branches => {
      names = tree.branch_names()
      copy names[..names.size.ceil_div(3)]
    }
  }
}

// The whole tree, whose path here is empty, and its biggest branches.
fn Survey.scopes(self) -> List<Branch> { [Branch { path: [], scope: @whole }] + @branches.listed() }

// Scores the settled ranges that follow the last report of something that went. The true figure is
// what the survey comes to when it has read all that it still can.
fn score_after_pruning(shape: Shape, pruning: Pruning, obstacle: Obstacle, seed: Int) -> Score {
  var tree = MadeUpTree.new(shape, 30_000), pruned = PrunedTree.new(), rng = random.new(seed)
  var survey = Survey.new(seed, 3, levels: [1, 2][seed % 2]), looks = List<Branch>()
  with Tree = edit tree {
    for _ in 0..10 + rng.below(30) { _ = rounds.advance(edit survey, Pace { descents: 100 }) }
  }

  for path in survey.paths_to_prune(pruning, tree) { pruned.prune(path, obstacle) }

  // It takes a sweep to come to every unread branch while the survey is being watched.
  sweeps = pruning is :first_third_of_branches or rng.chance(0.5)
  sweeping = if sweeps { max(3000, tree.branch_names().size / 2) } else { 0 }
  pace = Pace { descents: 100, sweeping }
  var round_count = 0
  with Tree = edit tree {
    with Tree = edit pruned {
      while not survey.whole.is_finished {
        round_count += 1
        is_watched = round_count <= 50
        next = if is_watched { pace } else { Pace { descents: 0, sweeping: 100_000 } }
        if not rounds.advance(edit survey, next).is_empty() { looks.clear() }
        if is_watched { looks.append(survey.scopes()) }
      }
    }
  }

  truths = Map.of(survey.scopes(), last => (copy last.path, last.scope.counted))
  var scores = List<Score>()
  for look in looks {
    truth = truths.get(look.path) else continue
    for measure in Measure.all {
      if not shape.hides(measure) {
        scores.push(score(look.scope, measure, truth.amount(measure)))
      }
    }
  }

  verdict.total(scores)
}

test "whatever goes during a survey, settled ranges hold what's left once it has been reported" {
  set_time_limit(120s)
  pruning = each(Pruning.all)
  obstacle = each(Obstacle.vanished, Obstacle.unreadable(:denied), Obstacle.mount_point)
  shapes: List<Shape> = [:even, :heavy_branch, :homes, :deep_spine, :snapshots, :spool, :needle]
  scores =
    List.filled_by(21, seed => score_after_pruning(shapes[seed % 7], pruning, obstacle, seed))

  expect verdict.judge(scores) == :honest and verdict.total(scores).ranges >= 500
}

test "a settled range holds what's left after many unread homes have been closed" {
  var survey = Survey.new(1), pruned = PrunedTree.new()
  with Tree = MadeUpTree.new(:needle, 50_000) {
    for _ in 0..25 { _ = rounds.advance(edit survey, Pace { descents: 100 }) }
    for index in 0..10_000 { pruned.prune("d{index}", :unreadable(:denied)) }

    with Tree = edit pruned {
      while not rounds.advance(edit survey, Pace { descents: 20, sweeping: 20_000 }).is_empty() {}

      answer = copy survey.whole
      _ = survey.finish(Pace { descents: 0, sweeping: 100_000 })
      files = answer.estimate(:files)
      left = survey.whole.counted.amount(:files)
      expect answer.counted.gaps == survey.whole.counted.gaps and not answer.is_finished
      expect files.doubt is none and files.high is some(high) and left <= high
      expect files.low <= left
    }
  }
}

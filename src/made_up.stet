// Lopsided trees whose exact totals are known, for checking the ranges. They take no space, since
// each folder and file is worked out from its parent's seed whenever it's needed.
import random
import system
import unix
import ./tally { Amounts, Facts, Measure }
import ./tree { Obstacle, Tree }

pub table Shape | summary: Str {
  even          | "no part is much bigger than its neighbors"
  heavy_branch  | "one of 40 branches holds nine tenths"
  homes         | "3,000 homes, a few of them huge"
  deep_spine    | "the bulk is 12 levels down, with five decoys at each"
  giant_files   | "one file in 1,000 is a huge, sparse image"
  spool         | "one of 1,000 folders has most of the files"
  snapshots     | "30 snapshots, where most files have 30 links"
  needle        | "one file under one of 50,000 look-alikes holds half"
  few_giants    | "about 20 files, anywhere at all, hold a fifth"
}

// Whether some of this measure is in places too rare for descents to meet, which no range allows
// for.
pub fn Shape.hides(self, measure: Measure) -> Bool {
  self is :needle | :few_giants and measure is not :files
}

type Role = top | plain | spine(levels: Int) | spool | above_needle | with_needle

// `folders` is roughly how many folders are in it, including itself.
data Folder { role: Role, folders: Int, seed: u64 }

pub type MadeUpTree { shape: Shape, top: Folder, cursor: Folder, above: List<Folder> = [] }

const snapshot_count = 30
const spine_levels = 12

// The tree has roughly this many folders, though some shapes have a least size.
pub fn MadeUpTree.new(shape: Shape, folders: Int) -> MadeUpTree {
  top = Folder { role: :top, folders, seed: 1 }
  MadeUpTree { shape, top, cursor: top }
}

fn MadeUpTree.subfolder_count(self, folder: Folder) -> Int {
  match folder.role {
    :top => match @shape {
      :even | :giant_files | :few_giants => 8
      :heavy_branch => 40
      :homes => 3000
      :deep_spine => 1
      :spool => 1000
      :snapshots => snapshot_count
      :needle => 50_000
    }
    :plain => min(folder.folders - 1, 2 + Int(folder.seed % 7))
    :spine(_) => 6
    :above_needle => 3
    :spool | :with_needle => 0
  }
}

fn MadeUpTree.file_count(self, folder: Folder) -> Int {
  if folder.role is :spool { 5 * @top.folders } else { 1 + Int((folder.seed >> 8) % 6) }
}

fn MadeUpTree.subfolder(self, parent: Folder, index: Int) -> Folder {
  var rng = random.stream(parent.seed, index)
  count = @subfolder_count(parent)
  is_special = index == count / 3
  usual = 0.5 + rng.float()

  // The factor says how its size compares with an even share of its parent.
  (role, factor): (Role, F64) = match (parent.role, @shape) {
    (:top, :heavy_branch) => (:plain, if is_special { 36.0 } else { 0.1 * usual })
    (:top, :homes) => (:plain, 0.15 * (1.0 - rng.float()).pow(-1.0 / 1.1))  // a Pareto tail
    (:top, :deep_spine) => (:spine(spine_levels), 1.0)
    (:top, :spool) if is_special => (:spool, 1.0)
    (:top, :needle) if is_special => (:above_needle, 1.0)
    (:above_needle, _) if is_special => (:with_needle, 1.0)
    (:spine(1), _) if is_special => (:plain, 5.8)
    (:spine(levels), _) => if is_special { (:spine(levels - 1), 5.8) } else { (:plain, 0.04) }
    else => (:plain, usual)
  }

  folders = (factor * F64(parent.folders - 1) / F64(count)).round().to_int()
    else panic("a Pareto draw is below 2^49")
  Folder { role, folders: max(folders, 1), seed: rng.next() }
}

fn MadeUpTree.file(self, folder: Folder, index: Int) -> Facts {
  var rng = random.stream(~folder.seed, index)
  size = (20_000.0 * rng.normal().exp()).to_int() else panic("a normal draw is small")
  ordinary = Facts { kind: :file, size, blocks: size.ceil_div(4096) * 8, links: 1 }
  if folder.role is :with_needle and index == 0 {
    Facts { ..ordinary, size: @top.folders * 128_000, blocks: @top.folders * 250 }
  } else if @shape is :few_giants and rng.chance(4.3 / F64(@top.folders)) {
    Facts { ..ordinary, size: @top.folders * 1536, blocks: @top.folders * 3 }
  } else if @shape is :giant_files and rng.below(1000) == 0 {
    Facts { ..ordinary, size: size * 1000, blocks: ordinary.blocks * 300 }
  } else if @shape is :snapshots and rng.chance(0.9) {
    Facts { ..ordinary, links: snapshot_count }
  } else {
    ordinary
  }
}

// A folder looks as it would on ext4.
fn MadeUpTree.folder_facts(self, folder: Folder) -> Facts {
  subfolders = @subfolder_count(folder)
  pages = 1 + (subfolders + @file_count(folder)) / 150
  Facts { kind: :folder, size: pages * 4096, blocks: pages * 8, links: 2 + subfolders }
}

// The true total of one branch or of the whole tree, by a plain walk that shares no code with the
// estimator.
pub fn MadeUpTree.exact_total(self, measure: Measure, branch: [u8]? = none) -> F64 {
  var start = @top
  if branch is some(path) {
    for name in path.split('/') { start = @subfolder(start, index_of(name)) }
  }

  var total = 0.0, waiting: List<Folder> = [start]
  while waiting.pop() is some(folder) {
    if measure is :allocated { total += F64(@folder_facts(folder).blocks * 512) }
    for index in 0..@subfolder_count(folder) { waiting.push(@subfolder(folder, index)) }
    for index in 0..@file_count(folder) {
      file = @file(folder, index)
      total += match measure {
        :allocated => F64(file.blocks * 512) / F64(file.links)
        :apparent => F64(file.size) / F64(file.links)
        :files => 1.0
      }
    }
  }

  total
}

pub fn MadeUpTree.exact_totals(self, branch: [u8]? = none) -> Amounts {
  var totals = [0.0; 3]
  for at, measure in Measure.all { totals[at] = @exact_total(measure, branch) }
  totals
}

pub fn MadeUpTree.branch_names(self) -> List<List<u8>> {
  entries("d", :folder, @subfolder_count(@top)).map(entry => copy entry.name)
}

// Subfolders are named d0, d1 and so on, and files f0, f1 and so on.
pub fn index_of(name: [u8]) -> Int { name[1..].to_int() else panic("names come from list_more") }

pub MadeUpTree is Tree {
  fn go_to_top(edit self) -> Facts fails Obstacle {
    @cursor = @top
    @above.clear()
    @folder_facts(@cursor)
  }

  fn enter(edit self, names: [u8]) -> Facts fails Obstacle {
    for name in names.split('/') { @cursor = @subfolder(@cursor, index_of(name)) }
    @folder_facts(@cursor)
  }

  fn step_in(edit self, name: [u8], _inspected: Facts?) -> Facts fails Obstacle {
    @above.push(@cursor)
    @cursor = @subfolder(@cursor, index_of(name))
    @folder_facts(@cursor)
  }

  fn step_out(edit self) { @cursor = @above.pop() else panic("it has stepped in") }
  fn confirm(self) fails Obstacle {}

  fn list_more(self, from_start: Bool) -> List<unix.Entry> fails Obstacle {
    if not from_start { return [] }
    entries("d", :folder, @subfolder_count(@cursor)) + entries("f", :file, @file_count(@cursor))
  }

  fn inspect(self, name: [u8]) -> Facts fails Obstacle {
    if name.starts_with("d") {
      @folder_facts(@subfolder(@cursor, index_of(name)))
    } else {
      @file(@cursor, index_of(name))
    }
  }
}

pub fn entries(prefix: Str, kind: system.FileKind, count: Int) -> List<unix.Entry> {
  List.filled_by(count, index => unix.Entry { name: "{prefix}{index}".into_bytes(), kind })
}

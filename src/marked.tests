// A tree whose total shows just which files were counted and how often, since the nth marked file
// has 4^n bytes. Any of its names can be made to fail in the middle of a survey.
import random
import unix
import ./tally { Facts, Tally, parts_per_byte }
import ./tree { Obstacle, Tree }

const marked_files = 30

// Paths start at the top, as an Omission's does.
pub type MarkedTree {
  pub readonly folders: List<Text> = [""],
  pub readonly marked: List<Text> = [],
  pub readonly files: List<Text> = [],      // the marked ones, and empty ones that widen a folder
  pub readonly refused: Set<Text> = Set(),  // the broken paths that a cursor has run into
  entries: Map<Text, List<unix.Entry>> = Map(),
  broken: Map<Text, (Obstacle, Int)> = Map(),  // each from this step on
  steps: Int = 0,
  cursor: Text = "",
  above: List<Text> = [],
}

fn joined(folder: Str, name: Str) -> Text {
  if folder.is_empty() { copy name } else { "{folder}/{name}" }
}

pub fn is_within(path: Str, folder: Str) -> Bool {
  folder.is_empty() or path == folder or path.starts_with("{folder}/")
}

fn MarkedTree.add(edit self, folder: Str, name: Str) -> Text {
  is_folder = name.starts_with("d")
  entry = unix.Entry { name: copy name.bytes, kind: if is_folder { :folder } else { :file } }
  @entries.get_or_insert(folder, []).push(entry)
  path = joined(folder, name)
  if is_folder { @folders.push(path) } else { @files.push(path) }
  path
}

// It sometimes has a chain that's too deep for one sweep, and folders wide enough for batches.
pub fn MarkedTree.new(edit rng: random.Rng) -> MarkedTree {
  var tree = MarkedTree {}
  chain = if rng.chance(0.2) { 20 } else { 0 }
  for index in 0..chain + rng.below(30) {
    parent = copy tree.folders[if index < chain { index } else { rng.below(index + 1) }]
    _ = tree.add(parent, "d{index}")
  }

  for prefix in ["dw", "empty"] {
    if not rng.chance(0.2) { continue }
    parent = copy tree.folders[rng.below(min(tree.folders.size, 4))]
    for index in 0..300 { _ = tree.add(parent, "{prefix}{index}") }
  }

  for index in 0..marked_files {
    parent = copy tree.folders[rng.below(tree.folders.size)]
    path = tree.add(parent, "m{index}")
    tree.marked.push(path)
  }

  tree
}

// After this many more steps to any name, it fails as if it had vanished or been denied just after
// its folder was listed.
pub fn MarkedTree.break_path(edit self, path: Str, obstacle: Obstacle, delay: Int) {
  if not @broken.has(path) { @broken[path] = (obstacle, @steps + delay) }
}

pub fn times_counted(tally: Tally, mark: Int) -> Int {
  Int((tally.apparent / parts_per_byte) >> (2 * mark)) % 4
}

fn MarkedTree.pass(edit self, path: Str) {
  @steps += 1
  (obstacle, from) = copy (@broken.get(path) else return)
  if @steps < from { return }

  @refused.add(path)
  fail obstacle
}

const folder_facts = Facts { kind: :folder, size: 4096, blocks: 8, links: 2 }

pub MarkedTree is Tree {
  fn go_to_top(edit self) -> Facts fails Obstacle {
    @pass("")
    @cursor = ""
    @above.clear()
    folder_facts
  }

  fn enter(edit self, names: [u8]) -> Facts fails Obstacle {
    var path = copy @cursor
    for name in names.split('/') {
      path = joined(path, name.utf8_lossy())
      @pass(path)
    }

    @cursor = path
    folder_facts
  }

  fn step_in(edit self, name: [u8], _inspected: Facts?) -> Facts fails Obstacle {
    path = joined(@cursor, name.utf8_lossy())
    @pass(path)
    @above.push(replace(edit @cursor, path))
    folder_facts
  }

  fn step_out(edit self) { @cursor = @above.pop() else panic("it has stepped in") }
  fn confirm(self) fails Obstacle {}

  fn list_more(self, from_start: Bool) -> List<unix.Entry> fails Obstacle {
    if from_start and @entries.get(@cursor) is some(entries) { copy entries } else { [] }
  }

  fn inspect(edit self, name: [u8]) -> Facts fails Obstacle {
    if name.starts_with("d") { return folder_facts }

    @pass(joined(@cursor, name.utf8_lossy()))
    size = if name[1..].to_int() is some(mark) { 1 << (2 * mark) } else { 0 }
    Facts { kind: :file, size, blocks: 0, links: 1 }
  }
}

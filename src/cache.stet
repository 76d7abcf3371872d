// What's remembered of the tree. A part that has been read to the end
// shrinks to its count, so every descent reaches something new and the last one leaves an exact
// total. The cache also sets the odds of each turn that a descent takes.
import random
import ./reading { Batch, Reading, Subfolder }
import ./tally { Measure, Tally }

// Only a folder is a level of the real tree. A group holds a wide folder's batches.
pub type Part = top | folder(name: List<u8>) | group | batch(Batch)

// A number for each Measure.
type Amounts = [F64; 3]

pub type Node {
  pub readonly part: Part,
  hint: F64,  // how big it looked before it was read, where a small empty folder is about 1
  contents: Box<Contents>? = none,
}

type Contents {
  children: List<Node>,  // only those that aren't finished
  own: Tally,            // what reading the node itself found
  finished: Tally = Tally {},
  finished_hints: F64 = 0.0,

  // `refresh` works these out from the rest.
  counted: Tally = Tally {},
  memory: Int = 0,
  guess: Amounts? = none,  // of what's still unread, once there's anything to go by
}

// A folder's own size grows with its names, and on most disks its links count its subfolders.
const bytes_per_hint = 4096.0
const files_per_hint = 100.0

// Roughly what these take in memory, with the spare room in their lists.
const node_bytes = 128
const contents_bytes = 384

pub fn Node.top() -> Node { Node { part: :top, hint: 1.0 } }

fn Node.of_subfolder(take subfolder: Subfolder) -> Node {
  facts = subfolder.facts
  hint = 1.0 + F64(max(facts.size, 0)) / bytes_per_hint + F64(max(facts.links, 2) - 2)
  Node { part: :folder(subfolder.name), hint }
}

fn Node.of_batches(take batches: List<Batch>, names_per_hint: F64) -> Node {
  var children = List<Node>()
  for batch in take batches {
    hint = F64(batch.count) / names_per_hint
    children.push(Node { part: :batch(batch), hint })
  }

  var group = Node { part: :group, hint: children.sum(child => child.hint) }
  group.set_contents(Tally {}, children)
  group
}

fn Node.set_contents(edit self, own: Tally, take children: List<Node>) {
  var contents = Contents { children, own }
  contents.refresh()
  @contents = Box.of(contents)
}

pub fn Node.is_read(self) -> Bool { @contents is not none }

pub fn Node.is_finished(self) -> Bool {
  @contents is some(contents) and contents.children.is_empty()
}

pub fn Node.has_children(self) -> Bool { @is_read() and not @is_finished() }
pub fn Node.counted(self) -> Tally { @contents?.counted else Tally {} }

// Returns roughly how many bytes the node and all below it take.
pub fn Node.memory(self) -> Int {
  names = match @part {
    :top | :group => 0
    :folder(name) => name.size
    :batch(batch) => batch.size_in_bytes() * 3 / 2
  }

  node_bytes + names + (@contents?.memory else 0)
}

// Counts the subfolders of this node's own folder that no descent has read.
pub fn Node.unread_subfolders(self) -> Int {
  contents = @contents
    else return if @part is :batch(batch) and batch.of_folders { batch.count } else { 0 }
  contents.children.sum(child => {
    if child.part is not :folder(_) {
      child.unread_subfolders()
    } else if child.is_read() {
      0
    } else {
      1
    }
  })
}

pub fn Node.fill(edit self, take reading: Reading) {
  Reading { tally, subfolders, folder_batches, file_batches, .. } = take reading
  var children = List<Node>()
  for subfolder in take subfolders { children.push(Node.of_subfolder(subfolder)) }
  if not folder_batches.is_empty() { children.push(Node.of_batches(folder_batches, 1.0)) }
  if not file_batches.is_empty() { children.push(Node.of_batches(file_batches, files_per_hint)) }
  @set_contents(tally, children)
}

pub fn Node.forget(edit self) { @contents = none }

// Gives up on whatever is still unread here. What was counted stays, along with `extra`.
pub fn Node.abandon(edit self, extra: Tally) {
  var own = @counted()
  own.add(extra)
  @set_contents(own, [])
}

// Returns how much the children that have been tried hold for each unit of their hints.
fn Contents.amounts_per_hint(self) -> Amounts? {
  var tried = copy @finished, hints = @finished_hints, guessed = [0.0; 3]
  for child in @children {
    below = child.contents else continue
    guess = below.guess else continue
    tried.add(below.counted)
    hints += child.hint
    for at, amount in guess { guessed[at] += amount }
  }

  if hints == 0.0 { return none }
  var per_hint = [0.0; 3]
  for at, measure in Measure.all { per_hint[at] = (tried.amount(measure) + guessed[at]) / hints }
  per_hint
}

fn Node.guess(self, per_hint: Amounts) -> Amounts {
  @contents?.guess else [per_hint[0] * @hint, per_hint[1] * @hint, per_hint[2] * @hint]
}

fn Contents.total_guess(self, per_hint: Amounts) -> Amounts {
  var total = [0.0; 3]
  for child in @children {
    for at, amount in child.guess(per_hint) { total[at] += amount }
  }

  total
}

fn Contents.refresh(edit self) {
  @counted = @own
  @counted.add(@finished)
  for child in @children { @counted.add(child.counted()) }
  @memory = contents_bytes + @children.sum(child => child.memory())
  @guess = @amounts_per_hint().map(per_hint => @total_guess(per_hint))
}

// Returns each child's weight in the draw. One share is spread evenly, so that nothing is ever
// neglected, and one for each measure goes by what the children seem to have left. A bad guess only
// widens the range, since a find is divided by its real odds.
fn Contents.weights(self) -> List<F64> {
  per_hint = @amounts_per_hint() else [1.0; 3]
  total = @total_guess(per_hint)
  @children.map(child => {
    var weight = 1.0 / F64(@children.size)
    for at, amount in child.guess(per_hint) {
      if amount > 0.0 { weight += amount / total[at] }
    }

    weight
  })
}

// Returns a random child's position, and the odds that it had.
pub fn Node.draw_child(self, edit rng: random.Rng) -> (Int, F64) {
  require @has_children()

  weights = (@contents else panic("it has children")).weights()
  index = rng.weighted(weights) else panic("every weight is finite and positive")
  (index, weights[index] / weights.sum())
}

// Pass the child to `put_back` afterward.
pub fn Node.take_child(edit self, index: Int) -> Node {
  edit contents = @contents else panic("only a node that has been read has children")
  contents.children.remove(index)
}

pub fn Node.put_back(edit self, index: Int, take child: Node) {
  edit contents = @contents else panic("a child goes back to the node that it came from")
  if child.is_finished() {
    contents.finished.add(child.counted())
    contents.finished_hints += child.hint
  } else {
    contents.children.insert(index, child)
  }

  contents.refresh()
}

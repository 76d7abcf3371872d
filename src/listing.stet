// What a folder that has been read still has in it, and the odds of turning to each of those parts.
import random
import ./reading { Batch, Group, Reading, batch_size }
import ./tally { Amounts }

// Only a folder is a level of the real tree. A group holds a wide folder's batches.
pub type Part = top | folder | group | folder_batch | file_batch | unknown_batch

pub type Progress = unread(Part) | open(node: u32) | finished

pub data Child {
  progress: Progress,
  hint: F32,  // how big it looked before it was read, where a small empty folder is about 1
  name_at: Int,
  name_size: u32,
}

// The children's names are kept in one buffer. A batch's name is all of its names, with slashes.
pub data Listing { names: List<u8> = [], children: List<Child> = [] }

pub spec fn Listing.unread(self) -> Int { @children.count(child => child.progress is :unread(_)) }

pub spec fn Listing.leads_to(self, node: Int) -> Bool {
  any child in @children { child.progress is :open(below) and below == node }
}

// A folder's own size grows with its names, and on most disks its links count its subfolders.
const bytes_per_hint = 4096.0
const files_per_hint = 100.0

fn Listing.add(edit self, part: Part, name: [u8], hint: F64) {
  @children.push(Child {
    progress: :unread(part),
    hint: F32(hint),
    name_at: @names.size,
    name_size: u32(name.size),
  })

  @names.extend(name)
}

fn batch_hint(group: Group, batch: Batch) -> F64 {
  F64(batch.count) / if group.of_folders { 1.0 } else { files_per_hint }
}

pub fn Listing.of_top() -> Listing {
  var listing = Listing {}
  listing.add(:top, "", 1.0)
  listing
}

// The subfolders come first, in order, and then the groups.
pub fn Listing.of_reading(reading: Reading) -> Listing {
  var listing = Listing {}
  listing.children.reserve(reading.subfolders.size + reading.groups.size)
  listing.names.reserve(reading.subfolders.sum(subfolder => subfolder.name.size))
  for subfolder in reading.subfolders {
    facts = subfolder.facts
    hint = 1.0 + F64(max(facts.size, 0)) / bytes_per_hint + F64(max(facts.links, 2) - 2)
    listing.add(:folder, subfolder.name, hint)
  }

  for group in reading.groups {
    listing.add(:group, "", group.batches.sum(batch => batch_hint(group, batch)))
  }

  listing
}

pub fn Listing.of_group(take group: Group) -> Listing {
  part: Part = if group.of_folders {
    :folder_batch
  } else if group.has_unknown_kinds {
    :unknown_batch
  } else {
    :file_batch
  }

  children = group.batches.map(batch => Child {
    progress: :unread(part),
    hint: F32(batch_hint(group, batch)),
    name_at: batch.start,
    name_size: u32(batch.end - batch.start),
  })

  Listing { names: take group.names, children }
}

pub fn Listing.name(self, position: Int) -> [u8] {
  child = @children[position]
  @names[child.name_at..child.name_at + Int(child.name_size)]
}

// Listing this many names takes no longer than inspecting one.
const listed_per_inspected = 8

// Roughly how long it took to find its children, as in Tally.effort.
pub fn Listing.effort(self) -> Int {
  @children.sum(child => {
    is_batch = child.progress is :unread(:folder_batch | :file_batch | :unknown_batch)
    if is_batch { batch_size / listed_per_inspected } else { 1 }
  })
}

// Returns each child's weight in the draw, given what each seems to have left. One share is spread
// evenly, so that nothing is ever neglected, and one for each measure goes by the guesses. A bad
// guess only widens the range, since a find is divided by its real odds.
pub fn weights(guesses: [Amounts]) -> List<F64> {
  var total = [0.0; 3]
  for guess in guesses {
    for at, amount in guess { total[at] += amount }
  }

  guesses.map(guess => {
    var weight = 1.0 / F64(guesses.size)
    for at, amount in guess {
      if amount > 0.0 { weight += amount / total[at] }
    }

    weight
  })
}

// The guesses for children of which none has been tried.
pub fn Listing.first_guesses(self) -> List<Amounts> { @children.map(child => [F64(child.hint); 3]) }

// Some descents that chose the same child, and the odds that each had of choosing it.
pub data Turn { position: Int, descents: Int, odds: F64 }

// Has each of these descents choose a child, independently of the others.
pub fn draw_turns(guesses: [Amounts], descents: Int, edit rng: random.Rng) -> List<Turn> {
  require not guesses.is_empty()

  all_weights = weights(guesses)
  var ends = copy all_weights
  for at in 1..ends.size { ends[at] += ends[at - 1] }

  total = ends[ends.size - 1]
  if not (0.0 < total < F64.infinity()) { panic("every weight is finite and positive") }

  var positions = List<Int>(), turns = List<Turn>()
  for _ in 0..descents {
    point = rng.float() * total
    positions.push(ends[..ends.size - 1].partition_point(end => end <= point))
  }

  positions.sort()
  for same in positions.chunks_by(position => position) {
    turns.push(Turn { position: same[0], descents: same.size, odds: all_weights[same[0]] / total })
  }

  turns
}

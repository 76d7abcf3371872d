// Reads one folder. Inspecting a name is what takes the time, so a wide folder's names are put in
// batches, which a descent chooses among just as it does among subfolders.
import tasks
import unix
import ./tally { Facts, Tally }
import ./tree { Obstacle, Tree }

pub const batch_size = 256

// Names that have been listed but not inspected. To save memory they're kept in one buffer, with a
// slash between each two.
pub type Batch {
  pub readonly names: List<u8>,
  pub readonly count: Int,
  pub readonly of_folders: Bool,
}

pub data Subfolder { name: List<u8>, facts: Facts }
pub data LeftOut { name: List<u8>, obstacle: Obstacle }

pub data Reading {
  tally: Tally = Tally {},
  subfolders: List<Subfolder> = [],
  // the batches of subfolders, and those of files, if there are any
  groups: List<List<Batch>> = [],
  left_out: List<LeftOut> = [],
}

// A signal arrived, or the time ran out.
pub data Interrupted {}

fn stop_if_interrupted() {
  if not tasks.yield_now() { fail Interrupted {} }
}

fn add_name(edit batches: List<Batch>, entry: unix.Entry) {
  if edit batches.last() is some(batch) and batch.count < batch_size {
    batch.names.push('/')
    batch.names.extend(entry.name)
    batch.count += 1
  } else {
    batches.push(Batch { names: entry.name, count: 1, of_folders: entry.kind is :folder })
  }
}

fn Reading.leave_out(edit self, name: [u8], obstacle: Obstacle) {
  claim @left_out.size == (old @left_out).size + 1
  claim @tally.gaps == old @tally.gaps + if obstacle is :mount_point { 0 } else { 1 }

  @left_out.push(LeftOut { name: copy name, obstacle })
  if obstacle.is_gap() { @tally.gaps += 1 }
}

fn Reading.inspect(edit self, names: [u8]) {
  for name in names.split('/') {
    stop_if_interrupted()
    facts = Tree.inspect(name) catch Obstacle(obstacle) {
      @leave_out(name, obstacle)
      continue
    }

    if facts.kind is :folder {
      @subfolders.push(Subfolder { name: copy name, facts })
    } else {
      @tally.add(Tally.of_file(facts))
    }
  }
}

fn Reading.inspect_or_put_off(edit self, take batches: List<Batch>) {
  if batches is [only] {
    @inspect(only.names)
  } else if not batches.is_empty() {
    @groups.push(batches)
  }
}

// Reads a batch of the names in the folder that the cursor is in.
pub fn read_batch(names: [u8]) -> Reading {
  var reading = Reading {}
  reading.inspect(names)
  reading
}

// Lists the folder that the cursor is in, whose own facts are given. Subfolders are batched apart
// from files, so that a few of them can't get lost among a million files.
pub fn read_folder(facts: Facts) -> Reading {
  var folders = List<Batch>(), files = List<Batch>(), from_start = true
  loop {
    stop_if_interrupted()
    entries = Tree.list_more(from_start)
    if entries.is_empty() { break }

    from_start = false
    for entry in entries {
      add_name(edit if entry.kind is :folder { folders } else { files }, entry)
    }
  }

  var reading = Reading { tally: Tally.of_folder(facts) }
  reading.inspect_or_put_off(folders)
  reading.inspect_or_put_off(files)

  // If a name was still there after the listing had ended, then so was the folder.
  if reading.tally.files == 0 and reading.subfolders.is_empty() { Tree.confirm() }
  reading
}

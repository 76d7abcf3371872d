// Reads one folder. Inspecting a name is what takes the time, so a wide folder's names are put in
// batches, which a descent chooses among just as it does among subfolders.
import tasks
import unix
import ./huge_folders { HugeFolders }
import ./tally { Facts, Tally }
import ./tree { Obstacle, Tree }

pub const batch_size = 256

// A wide folder's names that have been listed but not inspected. To save memory they're kept in one
// buffer, with a slash between each two of a batch.
pub data Group {
  of_folders: Bool,
  has_unknown_kinds: Bool = false,  // so some of its files may turn out to be folders
  names: List<u8> = [],
  batches: List<Batch> = [],
}

pub data Batch { start: Int, end: Int, count: Int }

pub fn Group.names_in(self, batch: Batch) -> [u8] { @names[batch.start..batch.end] }

pub data Subfolder { name: List<u8>, facts: Facts }
pub data LeftOut { name: List<u8>, obstacle: Obstacle }

pub data Reading {
  tally: Tally = Tally {},
  subfolders: List<Subfolder> = [],
  groups: List<Group> = [],  // at most one of subfolders and one of files
  left_out: List<LeftOut> = [],
  inspected: Int = 0,  // names
}

// How many more gaps it has counted than it has named.
pub spec fn Reading.unnamed_gaps(self) -> Int {
  @tally.gaps - @left_out.count(each => each.obstacle is not :mount_point)
}

spec fn Reading.names_seen(self) -> Int { @tally.files + @subfolders.size + @left_out.size }

// A signal arrived, or the time ran out.
pub data Interrupted {}

const names_between_pauses = 16

fn stop_if_interrupted() {
  if not tasks.yield_now() { fail Interrupted {} }
}

fn Group.add(edit self, name: [u8]) {
  if @batches.last() is some(last) and last.count < batch_size {
    @names.push('/')
  } else {
    @batches.push(Batch { start: @names.size, end: @names.size, count: 0 })
  }

  @names.extend(name)
  edit batch = @batches[@batches.size - 1]
  batch.end = @names.size
  batch.count += 1
}

fn Reading.leave_out(edit self, name: [u8], obstacle: Obstacle) {
  claim @left_out.size == (old @left_out).size + 1
  claim @tally.gaps == old @tally.gaps + if obstacle is :mount_point { 0 } else { 1 }

  @left_out.push(LeftOut { name: copy name, obstacle })
  if obstacle.is_gap() { @tally.gaps += 1 }
}

fn Reading.inspect(edit self, take name: List<u8>) {
  // A name that's inspected becomes a file, a subfolder or something that's left out.
  claim if succeeds { @names_seen() == (old self).names_seen() + 1 }
  claim @unnamed_gaps() == (old self).unnamed_gaps()

  // Asking takes a noticeable share of the time that a name in the kernel's cache does.
  if @inspected % names_between_pauses == names_between_pauses - 1 { stop_if_interrupted() }
  @inspected += 1

  facts = Tree.inspect(name) catch Obstacle(obstacle) {
    @leave_out(name, obstacle)
    return
  }

  if facts.kind is :folder {
    @subfolders.push(Subfolder { name, facts })
  } else {
    @tally.add(Tally.of_file(facts))
  }
}

fn Reading.inspect_batch(edit self, names: [u8]) {
  for name in names.split('/') { @inspect(copy name) }
}

// Reads a batch of the names in the folder that the cursor is in.
pub fn read_batch(names: [u8]) -> Reading {
  claim if succeeds { result.unnamed_gaps() == 0 }

  stop_if_interrupted()
  var reading = Reading {}
  reading.inspect_batch(names)
  reading
}

// Lists the folder that the cursor is in, whose own facts and path are given.
pub fn read_folder(facts: Facts, path: [u8]) -> Reading {
  claim if succeeds { result.unnamed_gaps() == 0 }

  stop_if_interrupted()
  var reading = Reading { tally: Tally.of_folder(facts) }
  var entries = Tree.list_more(true), has_ended = entries.is_empty()
  while not has_ended and entries.size <= batch_size {
    more = Tree.list_more(false)
    has_ended = more.is_empty()
    entries.append(more)
  }

  if has_ended {
    for entry in take entries { reading.inspect(take entry.name) }
  } else {
    reading.list_wide_folder(entries, path)
  }

  // If a name was still there after the listing had ended, then so was the folder.
  if reading.tally.files == 0 and reading.subfolders.is_empty() { Tree.confirm() }
  reading
}

// Goes on from a wide folder's first entries. Subfolders are batched apart from files, so that a
// few of them can't get lost among a million files.
fn Reading.list_wide_folder(edit self, take first_entries: List<unix.Entry>, path: [u8]) {
  var folders = Group { of_folders: true }, files = Group { of_folders: false }
  var entries = first_entries, listed = 0
  while not entries.is_empty() {
    for entry in entries {
      if entry.kind is :folder { folders.add(entry.name) } else { files.add(entry.name) }
      if entry.kind is :unknown { files.has_unknown_kinds = true }
    }

    listed += entries.size
    HugeFolders.record(path, listed)
    stop_if_interrupted()
    entries = Tree.list_more(false) catch obstacle {
      HugeFolders.end(path)
      fail obstacle
    }
  }

  HugeFolders.end(path)
  @inspect_or_put_off(folders)
  @inspect_or_put_off(files)
}

fn Reading.inspect_or_put_off(edit self, take group: Group) {
  if group.batches.size == 1 {
    @inspect_batch(group.names)
  } else if group.batches.size > 1 {
    @groups.push(group)
  }
}

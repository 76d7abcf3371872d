// A real tree. Each step opens one name in a folder that's already open, so no path is ever too
// long, and a link that's swapped in along the way can't lead elsewhere.
import file_details
import io
import system
import unix { FileInfo, Metadata }
import ./tally { Facts }
import ./tree { Obstacle, Tree }

pub type DiskTree {
  top: io.Folder,
  device: Int,
  mount: Int?,
  below: system.OpenFile? = none,  // where the cursor is, unless it's at the top
  had_links: Bool = false,  // whether that folder had a link count when the cursor entered it
}

// Fails with `link` if the path itself names a symbolic link.
pub fn DiskTree.open(path: Path) -> DiskTree {
  named = file_details.metadata(path, follow: false) else fail io.error(path, :missing)
  if named.kind is :link { fail io.error(path, :link) }

  top = io.Folder.open_to_read(path)
  if not file_details.metadata_of(top).is_same_file(named) { fail io.error(path, :changed) }

  mount = mount_of(top.handle) catch reason { fail io.error(path, reason) }
  DiskTree { top, device: named.device, mount }
}

// A bind mount has the same device as its source, so only this tells it from a plain folder.
// Returns none on a kernel that's too old to say.
fn mount_of(folder: system.OpenFile) -> Int? {
  match FileInfo.id_of(folder) {
    :ok(identity) => identity.mount
    :unsupported => none
    :failed(reason) => fail reason
  }
}

fn obstacle(reason: system.FsError) -> Obstacle {
  // The last two mean that something else has taken a folder's name.
  if reason is :missing | :not_folder | :link { :vanished } else { :unreadable(reason) }
}

fn DiskTree.current(self) -> read system.OpenFile {
  if @below is some(folder) { folder } else { @top.handle }
}

// All that's counted passes through here.
fn facts_on_device(metadata: Metadata, device: Int) -> Facts {
  claim succeeds == (metadata.device == device)

  if metadata.device != device { fail Obstacle.mount_point }
  Facts { kind: metadata.kind, size: metadata.size, blocks: metadata.blocks, links: metadata.links }
}

fn metadata_of(folder: system.OpenFile) -> Metadata {
  match FileInfo.stat_of(folder) {
    :ok(metadata) => metadata
    :failed(reason) => fail obstacle(reason)
  }
}

pub DiskTree is Tree {
  fn go_to_top(edit self) -> Facts fails Obstacle {
    @below = none
    facts = facts_on_device(metadata_of(@top.handle), @device)
    @had_links = facts.links > 0
    facts
  }

  fn enter(edit self, name: [u8]) -> Facts fails Obstacle {
    // The slash refuses anything but a folder.
    folder = match Disk.open(@current().below(concat([name, "/"])), :read, :default) {
      :ok(opened) => opened
      :failed(reason) => {
        // A symbolic link is denied too, and then it's the folder that has gone.
        if reason is :denied and @inspect(name).kind is not :folder { fail Obstacle.vanished }
        fail obstacle(reason)
      }
    }

    // Something may have been mounted here since the name was inspected.
    facts = facts_on_device(metadata_of(folder), @device)
    mount = mount_of(folder) catch reason { fail obstacle(reason) }
    if mount != @mount { fail Obstacle.mount_point }

    @below = folder
    @had_links = facts.links > 0
    facts
  }

  fn list_more(self, from_start: Bool) -> List<unix.Entry> fails Obstacle {
    entries = match FileInfo.read_names(@current(), from_start) {
      :ok(some_entries) => some_entries
      :failed(reason) => fail obstacle(reason)
    }

    // A folder that's removed while it's open can look as if it were just empty.
    if entries.is_empty() and @had_links and metadata_of(@current()).links == 0 {
      fail Obstacle.vanished
    }

    entries
  }

  fn inspect(self, name: [u8]) -> Facts fails Obstacle {
    match FileInfo.stat(@current().entry(name), follow: false) {
      :ok(metadata) => facts_on_device(metadata, @device)
      :failed(reason) => fail obstacle(reason)
    }
  }
}

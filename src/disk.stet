// A real tree. Each move opens names below a folder that's already open, and follows no link. So no
// path is ever too long, and a link that's swapped in along the way can't lead elsewhere.
import file_details
import io
import system
import unix { FileInfo, Metadata }
import ./tally { Facts }
import ./tree { Obstacle, Tree }

// A folder that the cursor is in.
type Place {
  folder: system.OpenFile? = none,  // none at the top, which is always open
  had_links: Bool = false,          // whether it had a link count when the cursor entered it
  is_at_start: Bool = false,        // of its listing
}

pub type DiskTree {
  pub readonly top: system.FileId,
  owner: io.Folder?,  // keeps the top open
  pub readonly device: Int,
  mount: Int?,
  here: Place = Place {},
  above: List<Place> = [],  // where it will step out to
}

// Fails with `link` if the path itself names a symbolic link.
pub fn DiskTree.open(path: Path) -> DiskTree {
  named = file_details.metadata(path, follow: false) else fail io.error(path, :missing)
  if named.kind is :link { fail io.error(path, :link) }

  top = io.Folder.open_to_read(path)
  if not file_details.metadata_of(top).is_same_file(named) { fail io.error(path, :changed) }

  mount = mount_of(top.handle) catch reason { fail io.error(path, reason) }
  DiskTree { top: top.handle.id(), owner: top, device: named.device, mount }
}

// Returns another cursor on the same tree, which works for as long as this one is alive.
pub fn DiskTree.cursor(self) -> DiskTree {
  DiskTree { top: @top, owner: none, device: @device, mount: @mount }
}

// A bind mount has the same device as its source, so only this tells it from a plain folder.
// Returns none on a kernel that's too old to say.
pub fn mount_of(folder: system.OpenFile) -> Int? {
  match FileInfo.id_of(folder) {
    :ok(identity) => identity.mount
    :unsupported => none
    :failed(reason) => fail reason
  }
}

fn obstacle(reason: system.FsError) -> Obstacle {
  // The last two mean that something else has taken a folder's name.
  if reason is :missing | :not_folder | :link { :vanished } else { :unreadable(reason) }
}

fn DiskTree.current(self) -> system.FileId {
  if @here.folder is some(folder) { folder.id() } else { @top }
}

// All that's counted passes through here.
fn facts_on_device(metadata: Metadata, device: Int) -> Facts {
  claim succeeds == (metadata.device == device)

  if metadata.device != device { fail Obstacle.mount_point }
  Facts { kind: metadata.kind, size: metadata.size, blocks: metadata.blocks, links: metadata.links }
}

fn metadata_of(folder: system.OpenFile) -> Metadata {
  match FileInfo.stat_of(folder) {
    :ok(metadata) => metadata
    :failed(reason) => fail obstacle(reason)
  }
}

fn DiskTree.open_below(self, names: [u8], inspected: Facts?) -> (Place, Facts) {
  // The slash refuses anything but a folder.
  folder = match Disk.open(:below(@current(), concat([names, "/"])), :read, :default) {
    :ok(opened) => opened
    :failed(reason) => {
      // A symbolic link is denied too, and then it's the folder that has gone.
      if reason is :denied and not names.has('/') and @facts_of(names).kind is not :folder {
        fail Obstacle.vanished
      }

      fail obstacle(reason)
    }
  }

  // Something may have been mounted here since the name was inspected.
  mount = mount_of(folder) catch reason { fail obstacle(reason) }
  if mount != @mount { fail Obstacle.mount_point }

  facts = if inspected is some(known) and mount is not none {
    known
  } else {
    facts_on_device(metadata_of(folder), @device)
  }

  (Place { folder, had_links: facts.links > 0, is_at_start: true }, facts)
}

fn DiskTree.facts_of(self, name: [u8]) -> Facts {
  match FileInfo.stat(@current().entry(name), follow: false) {
    :ok(metadata) => facts_on_device(metadata, @device)
    :failed(reason) => fail obstacle(reason)
  }
}

pub DiskTree is Tree {
  fn go_to_top(edit self) -> Facts fails Obstacle {
    facts = facts_on_device(metadata_of(@top), @device)
    @here = Place { had_links: facts.links > 0 }
    @above.clear()
    facts
  }

  fn enter(edit self, names: [u8]) -> Facts fails Obstacle {
    (place, facts) = @open_below(names, none)
    @here = place
    facts
  }

  fn step_in(edit self, name: [u8], inspected: Facts?) -> Facts fails Obstacle {
    (place, facts) = @open_below(name, inspected)
    @above.push(replace(edit @here, place))
    facts
  }

  fn step_out(edit self) { @here = @above.pop() else panic("it has stepped in") }

  fn list_more(edit self, from_start: Bool) -> List<unix.Entry> fails Obstacle {
    rewinds = from_start and not @here.is_at_start
    @here.is_at_start = false
    match FileInfo.read_names(@current(), rewinds) {
      :ok(entries) => entries
      :failed(reason) => fail obstacle(reason)
    }
  }

  fn inspect(self, name: [u8]) -> Facts fails Obstacle { @facts_of(name) }

  fn confirm(self) fails Obstacle {
    if @here.had_links and metadata_of(@current()).links == 0 { fail Obstacle.vanished }
  }
}

// The tree that's being measured, which is either on a disk or made up.
import system
import unix
import ./tally { Facts }

// Why a folder or a file is left out of the figures.
pub type Obstacle = vanished | unreadable(system.FsError) | mount_point

// A gap is something that belongs in the figures but is missing from them. A mount point doesn't.
pub fn Obstacle.is_gap(self) -> Bool { self is not :mount_point }

pub const longest_move = 4000

// A cursor that is always in one folder of the tree. It never follows a symbolic link, and a name
// on another file system fails with `mount_point`.
pub port Tree {
  go_to_top() -> Facts fails Obstacle

  // Moves down through one or more subfolders, whose names have slashes between them and take at
  // most `longest_move` bytes. After a failure it hasn't moved.
  enter(names: [u8]) -> Facts fails Obstacle

  // Moves into a subfolder, until `step_out`. Pass its facts if it has only just been inspected.
  step_in(name: [u8], inspected: Facts?) -> Facts fails Obstacle
  step_out()

  // Returns some more of the folder's names, or none once they have all been returned.
  list_more(from_start: Bool) -> List<unix.Entry> fails Obstacle
  inspect(name: [u8]) -> Facts fails Obstacle

  // A folder that's removed while it's open can look as if it were just empty. This fails then.
  confirm() fails Obstacle
}

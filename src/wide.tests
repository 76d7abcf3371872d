// A made-up tree of wide folders, which keeps count of the calls that it's given.
import unix
import ./tally { Facts }
import ./tree { Obstacle, Tree }

// The folders at each level have this many subfolders, and those at the bottom have the files.
pub type WideTree {
  subfolders: List<Int>,
  files: Int,
  cursor: Text = "",
  above: List<Text> = [],
  names_listed: Int = 0,
  names_inspected: Int = 0,
  folders_opened: Int = 0,
  pub readonly folders_listed: Set<Text> = Set(),  // by path, with a slash before each name
}

pub fn WideTree.new(take subfolders: List<Int>, files: Int) -> WideTree {
  WideTree { subfolders, files }
}

// About how long those calls take on a real disk with a warm cache, where inspecting a name
// takes 1.
pub fn WideTree.cost(self) -> Int { @names_inspected + @names_listed / 10 + 4 * @folders_opened }

const folder = Facts { kind: :folder, size: 4096, blocks: 8, links: 1 }

fn WideTree.open(edit self, names: [u8]) -> Facts {
  @folders_opened += 1
  @cursor.add("/{names.utf8_lossy()}")
  folder
}

pub WideTree is Tree {
  fn go_to_top(edit self) -> Facts fails Obstacle {
    @cursor.clear()
    @above.clear()
    folder
  }

  fn enter(edit self, names: [u8]) -> Facts fails Obstacle { @open(names) }

  fn step_in(edit self, name: [u8], _inspected: Facts?) -> Facts fails Obstacle {
    @above.push(@cursor)
    @open(name)
  }

  fn step_out(edit self) { @cursor = @above.pop() else panic("it has stepped in") }
  fn confirm(self) fails Obstacle {}

  fn list_more(edit self, from_start: Bool) -> List<unix.Entry> fails Obstacle {
    if not from_start { return [] }

    entries = if @subfolders.get(@cursor.count("/")) is some(count) {
      List.filled_by(count, index => unix.Entry { name: "d{index}".into_bytes(), kind: :folder })
    } else {
      List.filled(@files, unix.Entry { name: "f".repeat(34).into_bytes(), kind: :file })
    }

    @folders_listed.add(@cursor)
    @names_listed += entries.size
    entries
  }

  fn inspect(edit self, name: [u8]) -> Facts fails Obstacle {
    @names_inspected += 1
    if name.starts_with("d") { folder } else { Facts { ..folder, kind: :file, size: 100 } }
  }
}

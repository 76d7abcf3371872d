// A made-up mail tree. Each user's mail folders are dealt in turn among a few subfolders, and each
// has 10 to 70 files.
import random
import system
import unix
import ./made_up { entries, index_of }
import ./tally { Amounts, Facts }
import ./tree { Obstacle, Tree }

pub data User { mail_folders: Int, subfolders: Int = 6 }

// A folder is known by its number at each level.
pub type MailTree {
  users: List<User>,
  folder_kind: system.FileKind,
  cursor: List<Int> = [],
  above: List<List<Int>> = [],
}

// Some file systems list every name as `unknown`.
pub fn MailTree.new(take users: List<User>, folder_kind: system.FileKind = :folder) -> MailTree {
  MailTree { users, folder_kind }
}

// These have about 800,000 files.
pub fn usual_users() -> List<User> {
  var rng = random.new(1)
  List.filled_by(300, _ => User {
    mail_folders: 1 + ((60.0 * (0.5 * rng.normal()).exp()).to_int() else panic("it's small")),
  })
}

fn MailTree.subfolder_count(self, folder: [Int]) -> Int {
  match folder {
    [] => @users.size
    [user] => @users[user].subfolders
    [user, at] => (@users[user].mail_folders - at).ceil_div(@users[user].subfolders)
    else => 0
  }
}

fn file_count(folder: [Int]) -> Int {
  [user, subfolder, index] = folder else return 0
  var rng = random.stream(user * 1000 + subfolder, index)
  10 + rng.below(61)
}

fn file_facts(index: Int) -> Facts {
  size = if index % 3 == 2 { 5000 } else { 100 }
  Facts { kind: :file, size, blocks: size.ceil_div(4096) * 8, links: 1 }
}

fn MailTree.folder_facts(self, folder: [Int]) -> Facts {
  Facts { kind: :folder, size: 4096, blocks: 8, links: 2 + @subfolder_count(folder) }
}

// The true figures for the folder at this path, which is empty for the top.
pub fn MailTree.exact_totals(self, path: [u8]) -> Amounts {
  var totals = [0.0; 3]
  var waiting: List<List<Int>> = [if path.is_empty() { [] } else { path.split('/').map(index_of) }]
  while waiting.pop() is some(folder) {
    for index in 0..@subfolder_count(folder) { waiting.push(folder + [index]) }
    files = file_count(folder)
    large = files / 3
    totals[0] += F64(4096 * (1 + files + large))
    totals[1] += F64(5000 * large + 100 * (files - large))
    totals[2] += F64(files)
  }

  totals
}

pub MailTree is Tree {
  fn go_to_top(edit self) -> Facts fails Obstacle {
    @cursor.clear()
    @above.clear()
    @folder_facts(@cursor)
  }

  fn enter(edit self, names: [u8]) -> Facts fails Obstacle {
    for name in names.split('/') { @cursor.push(index_of(name)) }
    @folder_facts(@cursor)
  }

  fn step_in(edit self, name: [u8], _inspected: Facts?) -> Facts fails Obstacle {
    @above.push(@cursor)
    @cursor.push(index_of(name))
    @folder_facts(@cursor)
  }

  fn step_out(edit self) { @cursor = @above.pop() else panic("it has stepped in") }
  fn confirm(self) fails Obstacle {}

  fn list_more(self, from_start: Bool) -> List<unix.Entry> fails Obstacle {
    if not from_start { return [] }
    entries("d", @folder_kind, @subfolder_count(@cursor)) + entries("f", :file, file_count(@cursor))
  }

  fn inspect(self, name: [u8]) -> Facts fails Obstacle {
    if name.starts_with("d") {
      @folder_facts(@cursor + [index_of(name)])
    } else {
      file_facts(index_of(name))
    }
  }
}

// The surrounding tree, less some folders that can be taken away in the middle of a survey.
import unix
import ./tally { Facts }
import ./tree { Obstacle, Tree }
import ./tree_path { add_name }

// Paths start at the top, as an Omission's does.
pub type PrunedTree {
  gone: Map<List<u8>, Obstacle> = Map(),
  cursor: List<u8> = [],
  above: List<List<u8>> = [],
}

pub fn PrunedTree.new() -> PrunedTree { PrunedTree {} }

pub fn PrunedTree.prune(edit self, path: [u8], obstacle: Obstacle) { @gone[copy path] = obstacle }

// Returns the path that these names lead to, unless one of them has gone.
fn PrunedTree.pass(self, names: [u8]) -> List<u8> {
  var path = copy @cursor
  for name in names.split('/') {
    add_name(edit path, name)
    if @gone.get(path) is some(obstacle) { fail obstacle }
  }

  path
}

pub PrunedTree is Tree {
  fn go_to_top(edit self) -> Facts fails Obstacle {
    @cursor.clear()
    @above.clear()
    Tree.go_to_top()
  }

  fn enter(edit self, names: [u8]) -> Facts fails Obstacle {
    @cursor = @pass(names)
    Tree.enter(names)
  }

  fn step_in(edit self, name: [u8], inspected: Facts?) -> Facts fails Obstacle {
    path = @pass(name)
    @above.push(replace(edit @cursor, path))
    Tree.step_in(name, inspected)
  }

  fn step_out(edit self) {
    @cursor = @above.pop() else panic("it has stepped in")
    Tree.step_out()
  }

  fn list_more(self, from_start: Bool) -> List<unix.Entry> fails Obstacle {
    Tree.list_more(from_start)
  }

  fn inspect(self, name: [u8]) -> Facts fails Obstacle {
    if name.starts_with("d") { _ = @pass(name) }
    Tree.inspect(name)
  }

  fn confirm(self) fails Obstacle { Tree.confirm() }
}

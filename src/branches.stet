// The figures for each branch, and which of them are listed. A branch that's been read to its end
// shrinks to its count, and is only kept while it may still make the list.
import ./scope { Scope }
import ./tally { Amounts, Tally }

const descents_to_settle_branch = 200

// Roughly what this takes in memory.
const open_branch_bytes = 1500

// A folder that's listed. Its estimate comes from just the descents that entered it.
pub data Branch { path: List<u8>, scope: Scope }

// Something that stands for a folder, with what decides that folder's place in a list.
data Entry<T> { allocated: F64, apparent: F64, name: List<u8>, item: T }

// Sizes are compared in whole bytes, so that the rounding of hard links' shares can't break a tie.
fn entry<T>(scope: Scope, take name: List<u8>, take item: T) -> Entry<T> {
  Entry {
    allocated: scope.estimate(:allocated).value.round(),
    apparent: scope.estimate(:apparent).value.round(),
    name,
    item,
  }
}

// Sorts them with the biggest first, and drops the rest. Some file systems report no allocated
// space at all, so apparent size breaks ties.
fn keep_biggest<T>(edit entries: List<Entry<T>>, wanted: Size) {
  entries.sort_by(entry => (-entry.allocated, -entry.apparent, entry.name[..]))
  entries.truncate(wanted)
}

// Adds to a list that includes the biggest. It's sorted only once it has doubled, so that a long
// list costs little more for each entry than a short one.
fn shortlist<T>(edit entries: List<Entry<T>>, take entry: Entry<T>, wanted: Size) {
  entries.push(entry)
  if entries.size > 2 * wanted { keep_biggest(edit entries, wanted) }
}

// A branch that has been read, but not to the end.
data Open { name: List<u8>, scope: Scope }

pub type Branches {
  wanted: Size,
  open: Map<u32, Open> = Map(),       // by their nodes in the cache
  finished: List<Entry<Tally>> = [],  // a shortlist of the biggest
}

pub fn Branches.new(wanted: Size) -> Branches { Branches { wanted } }

pub fn Branches.memory(self) -> Int { @open.size * open_branch_bytes }

fn finished_scope(counted: Tally) -> Scope {
  var scope = Scope.new(descents_to_settle_branch)
  scope.count(counted)
  scope.finish()
  scope
}

pub fn Branches.add_open(edit self, node: u32, take name: List<u8>) {
  @open[node] = Open { name, scope: Scope.new(descents_to_settle_branch) }
}

pub fn Branches.add_finished(edit self, take name: List<u8>, counted: Tally) {
  shortlist(edit @finished, entry(finished_scope(counted), name, counted), @wanted)
}

pub fn Branches.finish(edit self, node: u32) {
  branch = @open.swap_remove(node) else return
  @add_finished(branch.name, branch.scope.counted)
}

fn Branches.edit_scope(edit self, branch: u32?, change: fn(edit Scope)) {
  if branch is some(node) and edit @open.get(node) is some(open) { change(edit open.scope) }
}

pub fn Branches.count(edit self, branch: u32?, tally: Tally) {
  @edit_scope(branch, scope => scope.count(tally))
}

pub fn Branches.add_descent(edit self, branch: u32?, finds: Amounts) {
  @edit_scope(branch, scope => scope.add_descent(finds))
}

pub fn Branches.take_off(edit self, branch: u32?, lost: Amounts) {
  @edit_scope(branch, scope => { _ = scope.take_off(lost) })
}

pub fn Branches.allow_for(edit self, branch: u32?, closed: Amounts) {
  @edit_scope(branch, scope => scope.allow_for(closed))
}

// An open branch's node, or a finished one's position in its shortlist.
type Place = open(u32) | finished(Int)

fn Branches.biggest(self) -> List<Entry<Place>> {
  var biggest = List<Entry<Place>>()
  for position, finished in @finished {
    Entry { allocated, apparent, name, .. } = finished
    biggest.push(Entry { allocated, apparent, name, item: Place.finished(position) })
  }

  for node, open in @open {
    shortlist(edit biggest, entry(open.scope, open.name, Place.open(node)), @wanted)
  }

  keep_biggest(edit biggest, @wanted)
  biggest
}

// Returns them in the report's order.
pub fn Branches.listed(self) -> List<Branch> {
  @biggest().map(entry => Branch {
    path: entry.name,
    scope: match entry.item {
      :open(node) => @open[node].scope
      :finished(position) => finished_scope(@finished[position].item)
    },
  })
}

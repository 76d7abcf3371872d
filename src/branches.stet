// The figures for each branch, and which of them are listed. A branch that's been read to its end
// shrinks to its count, and is only kept while it may still make the list.
import ./cache { Levels, most_levels }
import ./exploring { Finds }
import ./scope { Scope }
import ./tally { Amounts, Tally }
import ./tree_path { joined }

const descents_to_settle_branch = 200

// Roughly what these take in memory, with the spare room in their lists.
pub const open_branch_bytes = 1500
const finished_branch_bytes = 300

// A folder that's listed. Its estimate comes from just the descents that entered it.
pub data Branch { path: List<u8>, scope: Scope }

// Something that stands for a folder, with what decides that folder's place in a list.
data Entry<T> { allocated: F64, apparent: F64, name: List<u8>, item: T }

// Sizes are compared in whole bytes, so that the rounding of hard links' shares can't break a tie.
fn entry<T>(scope: Scope, take name: List<u8>, take item: T) -> Entry<T> {
  Entry {
    allocated: scope.estimate(:allocated).value.round(),
    apparent: scope.estimate(:apparent).value.round(),
    name,
    item,
  }
}

// Sorts them with the biggest first, and returns those that it drops. Some file systems report no
// allocated space at all, so apparent size breaks ties.
fn keep_biggest<T>(edit entries: List<Entry<T>>, wanted: Size) -> List<Entry<T>> {
  entries.sort_by(entry => (-entry.allocated, -entry.apparent, entry.name[..]))
  entries.split_off(min(wanted, entries.size))
}

// Adds to a list that includes the biggest, and returns any that it drops. It's sorted only once it
// has doubled, so that a long list costs little more for each entry than a short one.
fn shortlist<T>(
  edit entries: List<Entry<T>>,
  take entry: Entry<T>,
  wanted: Size,
) -> List<Entry<T>> {
  entries.push(entry)
  if entries.size > 2 * wanted { keep_biggest(edit entries, wanted) } else { [] }
}

data Finished {
  counted: Tally,
  inside: List<Entry<Finished>>,  // the biggest, in order
  bytes: Int,                     // of memory, for itself and those
}

fn bytes_of(entries: [Entry<Finished>]) -> Int { entries.sum(entry => entry.item.bytes) }

// The branches that are directly inside a folder.
data Inside {
  open: Set<u32> = Set(),
  finished: List<Entry<Finished>> = [],  // a shortlist of the biggest
  tried: Int = 0,                        // how many have been aimed at
}

// A branch that has been read, but not to the end.
data Open {
  name: List<u8>,
  scope: Scope,
  level: Int,
  outer: u32?,
  inside: Inside = Inside {},
  is_mounted_over: Bool = false,
  room: Int? = none,  // how many descents can be aimed at it without crowding, once any have been
  figures_before_aims: Amounts? = none,  // until `take_rise` has passed on the change
}

// An open branch is known by its node in the cache. Where that's optional, none is the top.
pub type Branches {
  pub readonly wanted: Size,  // in each folder
  open: Map<u32, Open> = Map(),
  top: Inside = Inside {},
  finished_bytes: Int = 0,
}

pub fn Branches.new(wanted: Size) -> Branches { Branches { wanted } }

pub fn Branches.memory(self) -> Int { @open.size * open_branch_bytes + @finished_bytes }

pub fn Branches.open_count(self) -> Int { @open.size }
pub fn Branches.level(self, folder: u32?) -> Int { folder.map(node => @open[node].level) else 0 }

fn Branches.inside(self, folder: u32?) -> edit Inside {
  if folder is some(node) { @open[node].inside } else { @top }
}

pub fn Branches.tried_in(self, folder: u32?) -> Int { @inside(folder).tried }
pub fn Branches.room(self, node: u32) -> Int { @open[node].room else 1 }

// Records that descents have been aimed at it, and how many the next round can have.
pub fn Branches.record_aim(edit self, node: u32, room: Int) {
  outer = @open[node].outer
  if replace(edit @open[node].room, room) is none { @inside(outer).tried += 1 }
}

fn finished_scope(counted: Tally) -> Scope {
  var scope = Scope.new(descents_to_settle_branch)
  scope.count(counted)
  scope.set_finished(true)
  scope
}

pub fn Branches.add_open(edit self, outer: u32?, node: u32, take name: List<u8>) {
  scope = Scope.new(descents_to_settle_branch)
  @open[node] = Open { name, scope, level: @level(outer) + 1, outer }
  @inside(outer).open.add(node)
}

pub fn Branches.add_finished(
  edit self,
  outer: u32?,
  take name: List<u8>,
  counted: Tally,
  take inside: List<Entry<Finished>> = [],
) {
  // The cache's limit doesn't cover the shortlist of top-level folders.
  own_bytes = if outer is none { 0 } else { finished_branch_bytes + name.size }
  finished = Finished { counted, bytes: own_bytes + bytes_of(inside), inside }
  wanted = @wanted
  dropped =
    shortlist(edit @inside(outer).finished, entry(finished_scope(counted), name, finished), wanted)
  @finished_bytes += own_bytes - bytes_of(dropped)
}

// How much more a branch holds than the descents from outside it had seen, and the folder it's in.
pub data Rise { outer: u32?, amounts: Amounts }

// Returns what the descents that were aimed at it have added to its figures, once it has settled.
pub fn Branches.take_rise(edit self, node: u32) -> Rise? {
  edit open = @open[node]
  if open.figures_before_aims is none or not open.scope.is_settled() { return none }

  var amounts = open.scope.figures()
  for at, before in try open.figures_before_aims.take() { amounts[at] -= before }
  Rise { outer: open.outer, amounts }
}

// The branches inside it have to be finished already.
pub fn Branches.finish(edit self, node: u32) -> Rise? {
  @open[node].scope.set_finished(true)
  rise = @take_rise(node)
  var branch = @open.swap_remove(node) else panic("each branch in the cache is open")
  _ = @inside(branch.outer).open.swap_remove(node)
  if branch.is_mounted_over {
    @finished_bytes -= bytes_of(branch.inside.finished)
    return none
  }

  @finished_bytes -= bytes_of(keep_biggest(edit branch.inside.finished, @wanted))
  @add_finished(branch.outer, take branch.name, branch.scope.counted, take branch.inside.finished)
  rise
}

// Records that it has lost a part to a gap that's outside it.
pub fn Branches.add_outer_gap(edit self, node: u32) { @open[node].scope.count(Tally { gaps: 1 }) }

// A mount isn't a gap, so what was read before it would pass for the whole branch. It gets no row.
pub fn Branches.mount_over(edit self, node: u32) { @open[node].is_mounted_over = true }

// Changes this branch, and each that it's in.
fn Branches.edit_outward(edit self, innermost: u32?, change: fn(edit Open)) {
  var next = innermost
  while next is some(node) {
    edit open = @open[node]
    change(edit open)
    next = open.outer
  }
}

pub fn Branches.count(edit self, branch: u32?, tally: Tally) {
  @edit_outward(branch, open => open.scope.count(tally))
}

pub fn Branches.add_descent(edit self, branch: u32?, finds: Finds) {
  @edit_outward(branch, open => {
    if open.level == finds.from_level and open.figures_before_aims is none {
      open.figures_before_aims = open.scope.figures()
    }

    if open.level >= finds.from_level { open.scope.add_descent(finds.by_level[open.level]) }
  })
}

pub fn Branches.take_off(edit self, branch: u32?, lost: Amounts) {
  @edit_outward(branch, open => { _ = open.scope.take_off(lost) })
}

pub fn Branches.allow_for_closed(edit self, branch: u32?, closed: Amounts) {
  @edit_outward(branch, open => open.scope.allow_for_closed(closed))
}

pub fn Branches.allow_for_missed(edit self, rise: Rise) {
  @edit_outward(rise.outer, open => open.scope.allow_for_missed(rise.amounts))
}

// Tells each open branch that's above the folder at this path.
pub fn Branches.allow_for_part_listed(edit self, path: [u8], names: Int) {
  var folder: u32? = none
  for name in path.split('/') {
    node = @inside(folder).open.keys().first_where(node => @open[node].name == name) else return
    @open[node].scope.allow_for_part_listed(names)
    folder = node
  }
}

// An open branch's node, or a finished one's position in its shortlist.
type Place = open(u32) | finished(Int)

fn Branches.biggest(self, inside: Inside, wanted: Size) -> List<Entry<Place>> {
  var biggest = List<Entry<Place>>()
  for position, finished in inside.finished {
    Entry { allocated, apparent, name, .. } = finished
    biggest.push(Entry { allocated, apparent, name, item: Place.finished(position) })
  }

  for node in inside.open {
    open = @open[node]
    _ = shortlist(edit biggest, entry(open.scope, open.name, Place.open(node)), wanted)
  }

  _ = keep_biggest(edit biggest, wanted)
  biggest
}

// Returns how many settled branches could have taken the place of each settled one in this list.
fn Branches.rivals_per_row(self, inside: Inside, list: [Entry<Place>]) -> F64 {
  lows = list.filter_map(entry => {
    :open(node) = entry.item else return none
    scope = @open[node].scope
    if scope.is_settled() { some(scope.estimate(:allocated).low) } else { none }
  })

  lowest = lows.min_by(low => low) else return 1.0
  rivals = inside.open.count(node => {
    scope = @open[node].scope
    scope.is_settled() and scope.estimate(:allocated).high is some(high) and high >= lowest
  })

  F64(rivals) / F64(lows.size)
}

// An open branch, with the figures that its row would have.
pub data Contender { node: u32, scope: Scope }

// Returns a folder's list and this many runners-up, in order. A finished branch is none.
pub fn Branches.ranked_in(self, folder: u32?, runners_up: Int = 0) -> List<Contender?> {
  inside = @inside(folder)
  biggest = @biggest(inside, min(@wanted + runners_up, inside.open.size + inside.finished.size))
  rivals = @rivals_per_row(inside, biggest.first_items(@wanted))
  biggest.map(entry => {
    :open(node) = entry.item else return none
    some(Contender { node, scope: @open[node].scope.picked_among(rivals) })
  })
}

// Returns the listed branches that are still open, down to this level.
pub fn Branches.listed_open(self, levels: Int) -> List<u32> {
  var listed = List<u32>(), waiting: List<u32?> = [none]
  while waiting.pop() is some(folder) {
    if @level(folder) >= levels { continue }

    for entry in @biggest(@inside(folder), @wanted) {
      :open(node) = entry.item else continue
      listed.push(node)
      waiting.push(node)
    }
  }

  listed
}

pub fn Branches.listed_unsettled(self) -> Size {
  @listed_open(most_levels).count(node => not @open[node].scope.is_settled())
}

// Passes on each listed branch's path and scope in the report's order, down to this level.
pub fn Branches.each_listed(self, levels: Levels, add: fn([u8], Scope)) {
  @list_inside(@top, "", levels, add)
}

pub fn Branches.listed(self, levels: Levels = most_levels) -> List<Branch> {
  var listed = List<Branch>()
  @each_listed(levels, (path, scope) => listed.push(Branch { path: copy path, scope }))
  listed
}

fn Branches.list_inside(self, inside: Inside, folder: [u8], levels: Int, add: fn([u8], Scope)) {
  if levels == 0 { return }

  list = @biggest(inside, @wanted)
  rivals = @rivals_per_row(inside, list)
  for entry in list {
    match entry.item {
      :finished(position) => list_finished(inside.finished[position], folder, levels, add)
      :open(node) => {
        open = @open[node]
        path = joined(folder, open.name)
        add(path, open.scope.picked_among(rivals))
        @list_inside(open.inside, path, levels - 1, add)
      }
    }
  }
}

fn list_finished(entry: Entry<Finished>, folder: [u8], levels: Int, add: fn([u8], Scope)) {
  if levels == 0 { return }

  path = joined(folder, entry.name)
  add(path, finished_scope(entry.item.counted))
  for inner in entry.item.inside { list_finished(inner, path, levels - 1, add) }
}

// What's remembered of the tree. A part that has been read to the end shrinks to its count, so
// every descent reaches something new and the last one leaves an exact total. The cache also sets
// the odds of each turn that a descent takes.
//
// It changes a round at a time: `fill` and `abandon` record what was read, and `tidy` then brings
// each node that they touched up to date, just once. Until then, a Spot stays valid.
import random
import ./listing { Child, Listing, Part, draw_turns }
import ./tally { Amounts }
import ./tree_path { PathHash, add_name, joined, name_start }

// A folder's level is how far it is below the top, and a branch is a folder down to some level.
pub const most_levels = 8
pub type Levels = Int where 1 <= it <= most_levels, "has to be a whole number from 1 to 8"

// A part that has been read, but not to the end.
type Node {
  listing: Listing,
  own: Amounts,  // what reading the node itself found
  finished: Amounts = [0.0; 3],
  finished_hints: F64 = 0.0,

  // `refresh` works these out from the rest.
  counted: Amounts = [0.0; 3],
  guess: Amounts? = none,  // of what's still unread, once there's anything to go by

  name_at: Int = 0,    // in its parent's listing
  path_size: Int = 0,  // of the folder that it is or belongs to, below the top
  level: Int = 0,      // of that folder
  bytes: Int = 0,      // of memory
  parent: u32 = 0,
  depth: u32 = 0,
  branch: u32? = none,  // the node of the innermost branch that it is or is in
  is_stale: Bool = false,
  is_abandoned: Bool = false,
}

// The root isn't a part of the tree. Its one child is the top.
const root = 0

pub type Cache {
  pub readonly levels: Levels,  // of branches
  nodes: List<Node>,
  spare: List<u32> = [],  // places in `nodes` that can be used again
  stale: List<u32> = [],
  pub readonly memory: Int = 0,  // roughly, in bytes
}
  claim @nodes.size > 0 and every id in 1..@nodes.size { is_attached(@nodes, id) }

// A node that has any parts left is one of its parent's, so it can be reached from the root.
spec fn is_attached(nodes: [Node], id: Int) -> Bool {
  node = nodes.get(id) else return true
  if node.listing.children.is_empty() { return true }
  parent = nodes.get(node.parent) else return false
  parent.depth < node.depth and parent.listing.leads_to(id)
}

// How many parts are waiting to be read, in any node at all.
pub spec fn Cache.unread(self) -> Int { @nodes.sum(node => node.listing.unread()) }

proof fn empty_below_an_empty_root(cache: Cache, id: Int) {
  require 0 <= id < cache.nodes.size, cache.nodes[root].listing.children.is_empty()
  claim cache.nodes[id].listing.children.is_empty()
  decreases cache.nodes[id].depth

  if id != root and not cache.nodes[id].listing.children.is_empty() {
    empty_below_an_empty_root(cache, cache.nodes[id].parent)
  }
}

// One of a node's children.
pub data Spot { node: u32, position: Int }

// Roughly what these take in memory, with the spare room in their lists.
const node_bytes = 320
const child_bytes = 24

pub fn Cache.new(levels: Levels = 1) -> Cache {
  Cache { levels, nodes: [Node { listing: Listing.of_top(), own: [0.0; 3] }] }
}

pub fn Cache.is_finished(self) -> Bool {
  claim if result { @unread() == 0 }

  prove every id in 0..@nodes.size {
    if @nodes[root].listing.children.is_empty() { @nodes[id].listing.children.is_empty() }
  } by {
    empty_below_an_empty_root(self, id)
  }

  @nodes[root].listing.children.is_empty()
}

pub fn Cache.name(self, spot: Spot) -> [u8] { @nodes[spot.node].listing.name(spot.position) }
pub fn Cache.branch(self, node: u32) -> u32? { @nodes[node].branch }

// Returns none if it has been read.
pub fn Cache.unread_part(self, spot: Spot) -> Part? {
  :unread(part) = @nodes[spot.node].listing.children[spot.position].progress else return none
  part
}

// Whether it's an unread folder at one of the branches' levels.
pub fn Cache.is_branch(self, spot: Spot) -> Bool {
  @unread_part(spot) == :folder and @nodes[spot.node].level < @levels
}

// Returns the path of the folder that the node is or belongs to, which is empty for the top.
pub fn Cache.path(self, node: u32) -> List<u8> {
  var path = List<u8>.filled(@nodes[node].path_size, '/'), id = node
  while @nodes[id].path_size > 0 {
    below = @nodes[id]
    above = @nodes[below.parent]
    if below.path_size > above.path_size {
      start = name_start(above.path_size)
      name = above.listing.names[below.name_at..below.name_at + below.path_size - start]
      path[start..below.path_size].copy_from(name)
    }

    id = below.parent
  }

  path
}

pub fn Cache.path_hash(self, spot: Spot) -> PathHash {
  PathHash.of(joined(@path(spot.node), @name(spot)))
}

// An unread part, with all that it takes to read it without the cache.
pub data Unread { spot: Spot, part: Part, name: List<u8>, holder_path: List<u8> }

pub fn Cache.unread_at(self, spot: Spot) -> Unread {
  part = @unread_part(spot) else panic("only an unread part is given to a job")
  Unread { spot, part, name: copy @name(spot), holder_path: @path(spot.node) }
}

// Returns up to this many of the unread folders and batches that may have folders, which are
// directly inside this branch, or inside the top if it's none. What was forgotten is unread again.
pub fn Cache.unread_in(self, branch: u32?, wanted: Int = Int.max_value()) -> List<Spot> {
  folder = branch else root
  var spots = List<Spot>(), waiting: List<u32> = [folder]
  while spots.size < wanted and waiting.pop() is some(node) {
    for position, child in @nodes[node].listing.children {
      match child.progress {
        :unread(:folder | :folder_batch | :unknown_batch) => spots.push(Spot { node, position })
        :open(below) if @nodes[below].level == @nodes[folder].level => waiting.push(below)
        else => {}
      }
    }
  }

  spots.truncate(wanted)
  spots
}

// Passes on the path of each name in those parts, and whether it's known to be a folder's.
pub fn Cache.each_unread_name_in(self, branch: u32?, add: fn([u8], Bool)) {
  for siblings in @unread_in(branch).chunks_by(spot => spot.node) {
    var path = @path(siblings[0].node)
    folder_size = path.size
    for spot in siblings {
      for name in @name(spot).split('/') {
        path.truncate(folder_size)
        add_name(edit path, name)
        add(path, @unread_part(spot) != :unknown_batch)
      }
    }
  }
}

// Returns up to this many unread parts, in the order of a depth-first walk.
pub fn Cache.first_unread(self, wanted: Int) -> List<Spot> {
  var spots = List<Spot>(), waiting: List<Spot> = [Spot { node: root, position: 0 }]
  while spots.size < wanted and waiting.pop() is some(spot) {
    child = @nodes[spot.node].listing.children.get(spot.position) else continue
    waiting.push(Spot { ..spot, position: spot.position + 1 })
    if child.progress is :open(node) {
      waiting.push(Spot { node, position: 0 })
    } else {
      spots.push(spot)
    }
  }

  spots
}

// The odds of the turns that a descent has taken inside its folder at each level. So the first are
// those of all its turns.
pub data Odds { by_level: [F64; most_levels + 1] = [1.0; most_levels + 1] }

// Adds a turn that was taken in a folder at this level.
pub fn Odds.after(self, turn: F64, level: Int) -> Odds {
  var by_level = @by_level
  for outer in 0..=min(level, most_levels) { by_level[outer] *= turn }
  Odds { by_level }
}

// Some descents that came to the same unread part. They're samples of the folders that they pass
// through from this level down.
pub data Arrival { spot: Spot, descents: Int, odds: Odds, from_level: Int }

// One descent that goes straight to a folder, or to a batch of folders.
pub fn Cache.reach(self, spot: Spot) -> Arrival {
  Arrival { spot, descents: 1, odds: Odds {}, from_level: @nodes[spot.node].level + 1 }
}

// Takes this many independent descents from the top or from a branch, as far as the cache goes.
pub fn Cache.descend(self, descents: Int, edit rng: random.Rng, from: u32 = root) -> List<Arrival> {
  require not @is_finished()

  var arrivals = List<Arrival>(), waiting: List<(u32, Int, Odds)> = [(from, descents, Odds {})]
  while waiting.pop() is some((id, count, odds_so_far)) {
    node = @nodes[id]
    for turn in draw_turns(@guesses(node), count, edit rng) {
      odds = odds_so_far.after(turn.odds, node.level)
      if node.listing.children[turn.position].progress is :open(below) {
        waiting.push((below, turn.descents, odds))
      } else {
        spot = Spot { node: id, position: turn.position }
        arrivals.push(Arrival {
          spot,
          descents: turn.descents,
          odds,
          from_level: @nodes[from].level,
        })
      }
    }
  }

  arrivals
}

fn add(edit total: Amounts, more: Amounts) {
  for at, amount in more { total[at] += amount }
}

// Returns how much the children that have been tried hold for each unit of their hints.
fn Cache.amounts_per_hint(self, node: Node) -> Amounts? {
  var tried = copy node.finished, hints = node.finished_hints
  for child in node.listing.children {
    :open(below) = child.progress else continue
    guess = @nodes[below].guess else continue
    add(edit tried, @nodes[below].counted)
    add(edit tried, guess)
    hints += F64(child.hint)
  }

  if hints == 0.0 { none } else { [tried[0] / hints, tried[1] / hints, tried[2] / hints] }
}

fn Cache.guess(self, child: Child, per_hint: Amounts) -> Amounts {
  if child.progress is :open(below) and @nodes[below].guess is some(guess) { return guess }
  hint = F64(child.hint)
  [per_hint[0] * hint, per_hint[1] * hint, per_hint[2] * hint]
}

fn Cache.guesses(self, node: Node) -> List<Amounts> {
  per_hint = @amounts_per_hint(node) else return node.listing.first_guesses()
  node.listing.children.map(child => @guess(child, per_hint))
}

// Guesses how much is still unread in a node, as of the last `tidy`.
pub fn Cache.guess_left(self, node: u32) -> Amounts { @nodes[node].guess else [0.0; 3] }

// Guesses how much of an unread part is at these paths. A batch is shared evenly among its names.
pub fn Cache.guess_at_paths(self, spot: Spot, paths: Set<List<u8>>) -> Amounts? {
  folder = @path(spot.node)
  names = @name(spot).split('/').list()
  matching = names.count(name => paths.has(joined(folder, name)))
  if matching == 0 { return none }

  node = @nodes[spot.node]
  var guess = @guess(node.listing.children[spot.position], try @amounts_per_hint(node))
  for edit amount in guess { amount *= F64(matching) / F64(names.size) }
  guess
}

fn Cache.mark_stale(edit self, node: u32) {
  claim @nodes.size == old @nodes.size and @unread() == (old self).unread()
  claim every id in 0..@nodes.size { identical(@nodes[id].listing, (old @nodes)[id].listing) }

  var id = node
  while not @nodes[id].is_stale {
    @nodes[id].is_stale = true
    @stale.push(id)
    id = @nodes[id].parent
  }
}

fn Node.finish_child(edit self, position: Int, counted: Amounts) {
  edit child = @listing.children[position]
  child.progress = :finished
  @finished_hints += F64(child.hint)
  add(edit @finished, counted)
}

// Records what was read at an unread spot. Returns its node, or its parent's if it's finished.
pub fn Cache.fill(edit self, spot: Spot, own: Amounts, take listing: Listing) -> u32 {
  // Just that part stops being unread, and all the parts that were found in it are now waiting.
  claim (old self).unread_part(spot) is not none and @unread_part(spot) is none
  claim @unread() == (old self).unread() - 1 + (old listing).unread()

  is_folder = (@unread_part(spot) else panic("a part is filled only once")) is :folder
  above = @nodes[spot.node]
  if listing.children.is_empty() {
    @nodes[spot.node].finish_child(spot.position, own)
    @mark_stale(spot.node)
    return spot.node
  }

  child = above.listing.children[spot.position]
  id = @spare.last() else u32(@nodes.size)
  bytes = node_bytes + listing.names.size + listing.children.size * child_bytes
  node = Node {
    listing,
    own,
    name_at: child.name_at,
    path_size: if is_folder {
      name_start(above.path_size) + Int(child.name_size)
    } else {
      above.path_size
    },
    level: if is_folder { above.level + 1 } else { above.level },
    bytes,
    parent: spot.node,
    depth: above.depth + 1,
    branch: if @is_branch(spot) { id } else { above.branch },
  }

  if @spare.pop() is none {
    @nodes.push(node)
  } else {
    if not @nodes[id].listing.children.is_empty() { panic("a spare node has no parts left") }
    @nodes[id] = node
  }

  @nodes[spot.node].listing.children[spot.position].progress = :open(id)
  @memory += bytes
  @mark_stale(id)
  id
}

// A folder that was given up, and the branches at or below it that still had something unread.
pub data Abandoned { folder: u32, cut_short: Set<u32> }

// Gives up on whatever is still unread in the folder, at or above this node, whose path has this
// size. Returns none if it had already been given up.
pub fn Cache.abandon(edit self, below: u32, path_size: Int) -> Abandoned? {
  claim if result is none { identical(self, old self) }

  var folder = below
  while @nodes[folder].parent != root and @nodes[@nodes[folder].parent].path_size >= path_size {
    folder = @nodes[folder].parent
  }

  if @nodes[folder].is_abandoned { return none }

  var cut_short = Set<u32>(), waiting: List<u32> = [folder]
  while waiting.pop() is some(id) {
    if @nodes[id].listing.children.any(child => child.progress is :unread(_)) {
      @add_branches_between(id, folder, edit cut_short)
    }

    @mark_stale(id)
    edit node = @nodes[id]
    node.is_abandoned = true
    for edit child in node.listing.children {
      if child.progress is :open(inner) { waiting.push(inner) } else { child.progress = :finished }
    }
  }

  Abandoned { folder, cut_short }
}

// Adds the branches that this node is or is in, as far out as that folder.
fn Cache.add_branches_between(self, node: u32, folder: u32, edit branches: Set<u32>) {
  var next = @branch(node)
  while next is some(branch) and @nodes[branch].depth >= @nodes[folder].depth {
    branches.add(branch)
    next = @branch(@nodes[branch].parent)
  }
}

// Returns the nodes of the branches that are now finished, each before those that it's in. Their
// numbers will be used again.
pub fn Cache.tidy(edit self) -> List<u32> {
  claim @unread() == (old self).unread()

  var stale = replace(edit @stale, []), finished_branches = List<u32>()
  stale.sort_by_int(id => Int(@nodes[id].depth))
  for id in reverse stale {
    @refresh(id)
    node = @nodes[id]
    if node.branch == id and node.listing.children.is_empty() { finished_branches.push(id) }
  }

  finished_branches
}

// Its children's nodes have to be up to date.
fn Cache.refresh(edit self, id: u32) {
  claim @unread() == (old self).unread()

  var unfinished = [0.0; 3]
  for position in 0..@nodes[id].listing.children.size {
    :open(below) = @nodes[id].listing.children[position].progress else continue
    counted = copy @nodes[below].counted
    if @nodes[below].listing.children.is_empty() {
      @nodes[id].finish_child(position, counted)
      @nodes[below].listing = Listing {}
      @memory -= @nodes[below].bytes
      @spare.push(below)
    } else {
      add(edit unfinished, counted)
    }
  }

  @nodes[id].listing.children.retain(child => child.progress is not :finished)
  guess = @amounts_per_hint(@nodes[id]).map(per_hint => {
    var total = [0.0; 3]
    for child in @nodes[id].listing.children { add(edit total, @guess(child, per_hint)) }
    total
  })

  edit node = @nodes[id]
  node.guess = guess
  node.counted = unfinished
  add(edit node.counted, node.own)
  add(edit node.counted, node.finished)
  node.is_stale = false
}

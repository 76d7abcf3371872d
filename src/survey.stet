// Random descents from the top of the tree, after Knuth's estimate of a search tree's size. Each
// passes through the cache to something unread, and reads its way down from there to the bottom.
import random
import ./cache { Node }
import ./reading { Interrupted, read_batch, read_folder }
import ./series { Estimate, Series }
import ./tally { Measure, Tally }
import ./tree { Obstacle, Tree }

// A rare heavy folder only shows up after many descents, however well the first few agree.
const descents_to_settle_tree = 2000
const descents_to_settle_branch = 200

const open_branch_bytes = 1500

// The whole tree, or one branch of it.
pub type Scope {
  pub readonly counted: Tally = Tally {},
  pub readonly is_finished: Bool = false,
  series: [Series; 3] = [Series.new(), Series.new(), Series.new()],  // one for each Measure
  descents_to_settle: Int,
}

pub fn Scope.descents(self) -> Int { @series[0].count }

// Covers only what can be read. See `counted.gaps`.
pub fn Scope.estimate(self, measure: Measure) -> Estimate {
  claim if not @counted.amount(measure).is_nan() {
    @counted.amount(measure) <= result.low <= result.value
  }

  claim if not @is_finished and @series[Int(measure)].is_dominated() { result.doubt is not none }

  counted = @counted.amount(measure)
  if @is_finished { return Estimate.exact(counted) }
  @series[Int(measure)].estimate(counted, @descents_to_settle)
}

pub fn Scope.is_settled(self) -> Bool {
  Measure.all.all(measure => @estimate(measure).doubt is none)
}

// Catches up with the scope's node after a descent. One that was cut short has no finds.
fn Scope.record(edit self, node: Node, finds: [F64; 3]?) {
  if finds is some(amounts) {
    for at, measure in Measure.all { @series[at].add(@counted.amount(measure), amounts[at]) }
  }

  @counted = node.counted()
  @is_finished = node.is_finished()
}

// Something that's left out of the figures. Its path starts at the top, and is empty for the top.
pub data Omission { path: List<u8>, obstacle: Obstacle }

// A folder directly inside the top. Its estimate comes from just the descents that entered it.
pub data Branch { name: List<u8>, scope: Scope }

pub type Survey {
  pub readonly whole: Scope = Scope { descents_to_settle: descents_to_settle_tree },
  top: Node = Node.top(),
  rng: random.Rng,
  branches_wanted: Size,
  cache_limit: Int,  // in bytes
  last_mode: Mode = :sample,
  open_branches: Map<List<u8>, Scope> = Map(),
  finished_branches: List<Branch> = [],  // only the biggest
}

pub fn Survey.new(
  seed: Int,
  branches_wanted: Size = 0,
  cache_limit: Int = Int.max_value(),
) -> Survey {
  Survey { rng: random.new(seed), branches_wanted, cache_limit }
}

fn Survey.memory(self) -> Int { @top.memory() + @open_branches.size * open_branch_bytes }

// Some file systems report no allocated space at all, so apparent size breaks ties.
fn Scope.size_to_rank_by(self) -> (F64, F64) {
  (@estimate(:allocated).value, @estimate(:apparent).value)
}

// Adds a branch to a list of the biggest, if it belongs there.
fn rank(edit biggest: List<Branch>, name: [u8], scope: Scope, wanted: Size) {
  size = scope.size_to_rank_by()
  position = biggest.partition_point(other => other.scope.size_to_rank_by() >= size)
  if position < wanted {
    biggest.insert(position, Branch { name: copy name, scope })
    biggest.truncate(wanted)
  }
}

// Returns them by allocated space, with the biggest first.
pub fn Survey.biggest_branches(self) -> List<Branch> {
  var biggest = @finished_branches
  for name, scope in @open_branches { rank(edit biggest, name, scope, @branches_wanted) }
  biggest
}

pub fn Survey.unread_branches(self) -> Int { @top.unread_subfolders() }

fn Survey.record_branch(edit self, name: [u8], node: Node, finds: [F64; 3]?) {
  // A branch that couldn't be read at all has no figure, and mustn't be listed as an empty one.
  if node.counted().folders == 0 { return }

  var scope = @open_branches.swap_remove(name)
    else Scope { descents_to_settle: descents_to_settle_branch }
  scope.record(node, finds)
  if scope.is_finished {
    rank(edit @finished_branches, name, scope, @branches_wanted)
  } else {
    @open_branches[name] = scope
  }
}

// A node that a descent has passed through.
type Step {
  node: Node,
  index: Int,  // among the children of the step above
  is_new: Bool,
  odds: F64,     // of choosing it, from the step above
  found: Tally,  // what was newly read at the node itself
}

fn add_name(edit path: List<u8>, name: [u8]) {
  if not path.is_empty() { path.push('/') }
  path.extend(name)
}

// Moves the cursor to the node, and reads it if it's new. `path` is the folder that the node is or
// belongs to. Returns what was newly found.
fn visit(edit node: Node, path: [u8], edit omissions: List<Omission>) -> Tally {
  facts = match node.part {
    :top => some(Tree.go_to_top())
    :folder(name) => some(Tree.enter(name))
    :group | :batch(_) => none
  }

  if node.is_read() { return Tally {} }

  reading = if node.part is :batch(batch) {
    read_batch(batch)
  } else {
    read_folder(facts else panic("a group is made with its contents"))
  }

  for left_out in reading.left_out {
    var omission = Omission { path: copy path, obstacle: left_out.obstacle }
    add_name(edit omission.path, left_out.name)
    omissions.push(omission)
  }

  found = reading.tally
  node.fill(reading)
  found
}

// Gives up on a folder that can't be entered or listed, even if an earlier descent could.
fn leave_out(edit node: Node, take omission: Omission, edit omissions: List<Omission>) {
  claim omissions == old omissions + [old omission]

  node.abandon(Tally { gaps: if omission.obstacle.is_gap() { 1 } else { 0 } })
  omissions.push(omission)
}

type Mode =
  | sample
  | sample_and_forget  // what it reads isn't cached, and will be read again
  | walk  // always takes the first child, so it finishes one part after another in little memory

// Once the cache is nearly full, the descents take turns, so that the range still narrows and the
// count still comes to an end.
fn Survey.next_mode(self) -> Mode {
  if @memory() <= @cache_limit / 4 * 3 { return :sample }
  if @memory() <= @cache_limit and @last_mode is :walk { :sample_and_forget } else { :walk }
}

// Makes one descent, and returns what it had to leave out. If it's interrupted, what it read is
// counted, but isn't used as a sample.
pub fn Survey.descend(edit self) -> List<Omission> {
  require not @whole.is_finished

  mode = @next_mode()
  @last_mode = mode
  var trail = List<Step>(), omissions = List<Omission>(), path = List<u8>()
  var node = replace(edit @top, Node.top()), index = 0, odds = 1.0, is_sample = mode is not :walk
  loop {
    if node.part is :folder(name) { add_name(edit path, name) }
    is_new = not node.is_read()
    found = visit(edit node, path, edit omissions) catch failure {
      match failure {
        Obstacle(obstacle) => leave_out(edit node, Omission { path, obstacle }, edit omissions)
        Interrupted(_) => is_sample = false
      }

      Tally {}
    }

    if not node.has_children() {
      trail.push(Step { node, index, odds, is_new, found })
      break
    }

    next = if mode is :walk { (0, 1.0) } else { node.draw_child(edit @rng) }
    child = node.take_child(next.0)
    trail.push(Step { node, index, odds, is_new, found })
    node = child
    (index, odds) = next
  }

  // An omission is never forgotten, or it would be reported again.
  @climb(trail, is_sample, forgets: mode is :sample_and_forget and omissions.is_empty())
  omissions
}

// Puts the trail's nodes back together from the bottom up, and weights each find by its odds.
fn Survey.climb(edit self, take trail: List<Step>, is_sample: Bool, forgets: Bool) {
  branch_level = trail.find_where(step => step.node.part is :folder(_))
  var finds = [0.0; 3]
  while not trail.is_empty() {
    var step = trail.remove(trail.size - 1)
    if forgets and step.is_new and step.node.has_children() { step.node.forget() }

    for at, measure in Measure.all { finds[at] += step.found.amount(measure) }
    if branch_level == trail.size and step.node.part is :folder(name) {
      @record_branch(name, step.node, if is_sample { finds } else { none })
    }

    for edit find in finds { find /= step.odds }
    if edit trail.last() is some(above) {
      above.node.put_back(step.index, step.node)
    } else {
      @top = step.node
    }
  }

  @whole.record(@top, if is_sample { finds } else { none })
}

// What goes to standard error during a run. A write there waits for as long as nobody reads it, so
// a thread of its own makes them all, and the others only add to its backlog.
import io
import tasks

pub type Backlog {
  pieces: Deque<Text> = Deque(),  // each of whole lines, without the last line break
  taken: Int = 0,                 // pieces
  written: Int = 0,
  estimate_end: Int = 0,  // how many will have been written once the last running estimate has
  said_once: Set<Text> = Set(),
  is_held: Bool = false,  // while the report is printed
}

pub fn Backlog.new() -> Backlog { Backlog {} }

pub locked port Notices = Backlog {
  add,
  add_once,
  add_estimate,
  take_next,
  mark_written,
  hold,
  pieces_written,
  is_writing,
  is_cleared,
  is_on_hold,
}

const changed = tasks.Notify.new()

// A pipe takes this much in one go.
const piece_bytes = 4096

fn Backlog.add(edit self, text: Str) {
  for line in text.split('\n') {
    if edit @pieces.last() is some(piece) and piece.size + line.size + 2 <= piece_bytes {
      piece.add("\n{line}")
    } else {
      @pieces.push_back(line)
    }
  }

  changed.wake_all()
}

// For what each worker may have to say.
fn Backlog.add_once(edit self, text: Str) {
  if @said_once.has(text) { return }

  @said_once.add(text)
  @add(text)
}

// It's skipped if the last one is still waiting.
fn Backlog.add_estimate(edit self, text: Str) {
  if @written < @estimate_end { return }

  @add(text)
  @estimate_end = @taken + @pieces.size
}

fn Backlog.take_next(edit self) -> Text? {
  if @is_held { return none }

  piece = try @pieces.pop_front()
  @taken += 1
  piece
}

fn Backlog.mark_written(edit self) {
  @written += 1
  changed.wake_all()
}

fn Backlog.hold(edit self, is_held: Bool) {
  @is_held = is_held
  changed.wake_all()
}

fn Backlog.pieces_written(self) -> Int { @written }
fn Backlog.is_writing(self) -> Bool { @written < @taken }
fn Backlog.is_cleared(self) -> Bool { @pieces.is_empty() and not @is_writing() }
fn Backlog.is_on_hold(self) -> Bool { @is_held }

// A standard output that nobody reads can hold up the notices for only this long.
const longest_hold = 2s

// The writing thread runs this. Neither a signal nor the time limit ends it.
pub fn serve() {
  tasks.uncanceled(forever, () => {
    while changed.wait_until(forever, () => not Notices.is_cleared()) {
      if not changed.wait_until(longest_hold, () => not Notices.is_on_hold()) { resume() }

      piece = Notices.take_next() else continue
      io.print_error(piece)
      Notices.mark_written()
    }
  })
}

// A standard error that takes nothing for this long isn't being read.
const patience = 1s

// The waits that a signal or the time limit doesn't end.
const brief_wait = 150ms

// Returns when the report may be printed, which is after the backlog if that's being read and there
// is time. Both may go to one place, so it holds back whatever is left until `resume`.
pub fn make_way() {
  while not Notices.is_cleared() and not tasks.is_canceled() {
    before = Notices.pieces_written()
    is_moving =
      changed.wait_until(patience, () => Notices.is_cleared() or Notices.pieces_written() > before)
    if not is_moving { break }
  }

  tasks.uncanceled(forever, () => {
    _ = changed.wait_until(brief_wait, () => Notices.is_cleared())
    Notices.hold(true)
    _ = changed.wait_until(brief_wait, () => not Notices.is_writing())
  })
}

pub fn resume() { Notices.hold(false) }

// Waits until everything has been written, however long that takes.
pub fn finish() {
  _ = tasks.uncanceled(forever, () => changed.wait_until(forever, () => Notices.is_cleared()))
}

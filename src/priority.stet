// Keeps a run out of other programs' way. The threads that read the tree have the lowest priority.
// The one that leads them can't, or a busy machine would hold up its report. So it rests instead.
import unix { Process, ProcessControl }

// Lowers this thread's priority for good, and returns what to say if it can't. Linux derives the
// priority of a thread's disk reads from this too, unless ionice has set one.
pub fn lower() -> Text? {
  :failed(reason) = ProcessControl.nice(19) else return none
  "treesize: couldn't lower its priority: {reason}"
}

// Busy programs may lose 5% of their time. The workers take 1.5%, and the lead takes about one part
// in this many.
const lead_share = 60

// It's judged over this much work, since a short wait for a processor happens on any machine.
const work_to_judge = 50ms

// Some stretches of the lead's work, in which it waited for nothing but a processor.
data Stint { began: MonotonicTime, worked: Duration = 0s, lasted: Duration = 0s }

// Beside even one busy program, work lasts twice as long.
fn Stint.was_crowded(self) -> Bool { @lasted * 2 > @worked * 3 }

// Returns when the lead may go on, if it's to have kept to its share of this many processors.
fn Stint.end_of_rest(self, processors: Int) -> MonotonicTime {
  require processors >= 1

  if @was_crowded() { @began + @worked * lead_share / processors } else { @began }
}

// Times the work that the lead does between rounds.
pub type Meter { stint: Stint, resumed_at: MonotonicTime, worked_before: Duration }

fn time_worked() -> Duration { Process.read_clock(:thread) / 1000 * 1us }

pub fn Meter.new() -> Meter {
  now = Clock.monotonic()
  Meter { stint: Stint { began: now }, resumed_at: now, worked_before: time_worked() }
}

// Call this as the lead stops work. Returns the time until which it should rest.
pub fn Meter.pause(edit self) -> MonotonicTime {
  now = Clock.monotonic()
  @stint.worked += time_worked() - @worked_before
  @stint.lasted += now - @resumed_at
  if @stint.worked < work_to_judge { return now }

  rest_end = max(@stint.end_of_rest(Process.cpu_count()), now)
  @stint = Stint { began: rest_end }
  rest_end
}

pub fn Meter.resume(edit self) {
  @resumed_at = Clock.monotonic()
  @worked_before = time_worked()
}

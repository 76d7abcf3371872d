// What cuts a run short, which is a signal or the time limit.
import sockets
import tasks
import unix

const stop_signals: List<unix.SignalKind> = [:int, :term, :hup]

// An output that takes nothing for this long after a signal costs the final report.
const grace_period = 30s

// Cancels `run` when either comes. Since `run` ends the program before `until_signal` can return,
// it's given a queue to learn which signal came.
pub fn watch(time_limit: Duration?, run: fn(sockets.SignalQueue)) {
  _ = sockets.until_signal(stop_signals, grace_period, () => {
    sockets.receive_signals(stop_signals, signals => {
      tasks.limit_waits(time_limit else forever, () => run(signals))
    })
  })
}

// Returns the signal that has canceled this task, if one has. It's the last in the queue, since an
// earlier one may have been ignored.
pub fn received(signals: sockets.SignalQueue) -> unix.SignalKind? {
  if tasks.cancel_reason() is none | some(:timed_out) { return none }

  var last: unix.SignalKind? = none
  tasks.uncanceled(forever, () => {
    while signals.next(wait: 0s) is some(signal) { last = signal }
  })

  last
}

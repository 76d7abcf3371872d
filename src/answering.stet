// The lead's part of a run. It keeps time while the crew reads the tree, and then delivers the
// report.
import io
import sockets
import tasks
import unix { ProcessControl }
import ./crew
import ./goal { Goal }
import ./huge_folders { HugeFolders }
import ./notices { Notices }
import ./options { Options }
import ./priority { Meter }
import ./report { Report }
import ./saving
import ./scope { Scope }
import ./stopping
import ./survey { Survey }
import ./tally { Measure }

// Running estimates come quickly at first, and then at gaps that double up to the longest.
const first_progress = 1s
const longest_progress_gap = 1m

type Progress { started: MonotonicTime, next_due: Duration = first_progress }

// Gives a running estimate if one is due, and returns how long it is until the next.
fn Progress.keep_up(edit self, report: Report, survey: Survey) -> Duration {
  elapsed = Clock.monotonic() - @started
  if elapsed >= @next_due { Notices.add_estimate(report.progress(survey, elapsed)) }
  while @next_due <= elapsed { @next_due += min(@next_due, longest_progress_gap) }
  @next_due - elapsed
}

// Descends until the goal is reached, and returns false if it's canceled first.
fn sample(
  edit survey: Survey,
  edit report: Report,
  options: Options,
  started: MonotonicTime,
) -> Bool {
  var goal = Goal.new(options.within / 100.0, settles_branches: options.settle_branches)
  var progress = Progress { started }, meter = Meter.new(), is_done = goal.is_done(survey)
  while not is_done and tasks.yield_now() {
    omissions = goal.advance(edit survey, (so_far, jobs) => {
      crew.explore(jobs, edit meter, () => {
        if options.quiet { forever } else { progress.keep_up(report, so_far) }
      })
    })

    for omission in omissions {
      Notices.add("treesize: {report.describe(omission)}")
      report.add(omission)
    }

    is_done = goal.is_done(survey)
  }

  // Only a last round that was cut short leaves a listing unfinished. That can unsettle a run that
  // would otherwise be done.
  part_listed = HugeFolders.unfinished()
  if part_listed.is_empty() { return is_done }

  survey.allow_for_part_listed(part_listed)
  report.set_part_listed(part_listed)
  goal.is_done(survey)
}

fn exit_code(whole: Scope, unsettled_branches: Size) -> u8 {
  // A script never takes an unsettled or incomplete figure for a good one.
  claim (result == 0)
    == (whole.counted.gaps <= 0
      and unsettled_branches == 0
      and every measure: Measure { whole.estimate(measure).doubt is none })
  claim if unsettled_branches > 0 { result == 4 }

  if not whole.is_settled() or unsettled_branches > 0 {
    4
  } else if whole.counted.gaps > 0 {
    1
  } else {
    0
  }
}

// Prints the report while it's being saved, if it's to be. Returns false if either of those fails.
fn deliver(text: Str, is_to_be_saved: Bool) -> Bool {
  // Each gets the same bytes, whatever becomes of the other.
  claim io.write_stdout(text.bytes) called and io.write_stdout.calls.size == 1
  claim before saving.begin(saved) { is_to_be_saved and saved == text }
  claim if is_to_be_saved { saving.begin called and saving.wait_for_outcome called }
  claim result
    == (io.write_stdout returned _
      and (not is_to_be_saved or saving.wait_for_outcome returned true))

  if is_to_be_saved { saving.begin(text) }

  var is_printed = true
  notices.make_way()
  tasks.uncanceled(forever, () => io.write_stdout(text)) catch e {
    Notices.add("treesize: the report was lost: {e}")
    is_printed = false
  }

  notices.resume()
  is_saved = not is_to_be_saved or saving.wait_for_outcome()
  is_printed and is_saved
}

// Surveys the tree through the crew, and delivers the report. Returns the exit code.
pub fn answer(
  top_name: [u8],
  options: Options,
  started: MonotonicTime,
  signals: sockets.SignalQueue,
) -> u8 {
  claim before Signals.exit_with_signal(_) { io.write_stdout returned _ }
  claim before Signals.exit_with_signal(_) {
    options.save is none or saving.wait_for_outcome returned true
  }

  claim if saving.wait_for_outcome returned false { result == 3 }

  // It doesn't end with a gap still to be named.
  claim if succeeds { notices.finish called }
  claim before Signals.exit_with_signal(_) { notices.finish called }

  // A disk that hangs can't hold this up, and nor can an unread standard error or a low priority.
  claim never uses files
  claim never uses Log
  claim never uses ProcessControl

  var survey = Survey.new(
    options.seed else Random.below(Int.max_value()),
    options.branches,
    options.cache << 20,
    options.depth,
  )
  var report = Report.new(top_name, if options.plain { :plain } else { :rounded })
  is_done = sample(edit survey, edit report, options, started)
  received = stopping.received(signals)
  heading = if is_done { "Done" } else if received is none { "Out of time" } else { "Interrupted" }
  unsettled_branches = if options.settle_branches { survey.branches.listed_unsettled() } else { 0 }
  text = report.final(survey, heading, Clock.monotonic() - started, unsettled_branches)
  is_delivered = deliver(text, options.save is not none)
  notices.finish()
  if not is_delivered { return 3 }

  if received is some(signal) { Signals.exit_with_signal(signal) }
  exit_code(survey.whole, unsettled_branches)
}

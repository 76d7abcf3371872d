// treesize FOLDER
// treesize --check-ranges RUNS
//
// Exits with 0 for a settled or exact answer, 1 if that has gaps, 2 if it couldn't start, 3 if the
// report was lost or wasn't saved, and 4 if the time ran out before it settled, along with any
// branches it was to settle.
import cli
import cores
import io
import sockets
import system
import tasks
import unix { Process, ProcessControl }
import ./cache { Levels }
import ./calibration { Way }
import ./crew { Board, Jobs }
import ./disk { DiskTree }
import ./exploring { Findings, Job, deepest_sweep, explore }
import ./goal { Goal }
import ./huge_folders { HugeFolders }
import ./made_up { Shape }
import ./notices { Backlog, Notices }
import ./priority { Meter }
import ./report { Report }
import ./saving { Saves, Top, Tray }
import ./scope { Scope }
import ./survey { Survey }
import ./tally { Measure }
import ./tree { Tree }
import ./wording

type Percent = F64 where 0.0 <= it <= 100.0, "has to be from 0 to 100"

type Runs = Int where it >= 20  // fewer can't measure a rate of 1 in 20
type Mebibytes = Int where 1 <= it < 1 << 43, "has to be a positive number of MiB"

// Estimates the size of a huge folder tree from random descents.
data Options {
  folder: cli.File?,
  within: Percent = 10.0,  // stop once the ranges are settled and this close; 0 counts everything
  time_limit: Duration?,  // give the best answer after this long, such as 90m
  branches: Size = 10,  // how many of the biggest branches to list in each folder
  depth: Levels = 1,  // how many levels of branches to list, from 1 to 8
  settle_branches: Bool,  // go on until each listed branch is settled and as close too
  plain: Bool,  // print whole numbers of bytes and files
  quiet: Bool,  // print no running estimates
  save: cli.File?,  // also save the final report in this file outside the tree, replacing it whole
  cache: Mebibytes = 1024,  // memory to use for remembering what has been read
  seed: Int?,  // make the same random choices as another run with this seed
  check_ranges: Runs?,  // instead of a folder, survey each of some made-up trees this many times
}
  where (folder is none) != (check_ranges is none), "give either a FOLDER or --check-ranges",
    save is none or check_ranges is none, "--save can't be used with --check-ranges"

Options is cli.Cli {
  folder as "FOLDER",
  within as "-w --within PERCENT",
  time_limit as "-t --time-limit TIME",
  branches as "-n --branches N",
  depth as "-d --depth N",
  quiet as "-q --quiet",
  save as "--save FILE",
  cache as "--cache MIB",
  check_ranges as "--check-ranges RUNS"
}

// What a core may have open: a sweep's folders, the one that it's moving to, and the runtime's own.
const files_per_core = deepest_sweep + 4
const other_files = 18

// A folder mustn't become a gap just because the other cores hold all the files that may be open.
fn fit_cores_to_file_limit() {
  :ok(limit, _) = Process.resource_limit(:files) else return
  if limit != unix.unlimited {
    cores.at_most(max((limit - other_files) / files_per_core, 1))
  }
}

// Running estimates come quickly at first, and then at gaps that double up to the longest.
const first_progress = 1s
const longest_progress_gap = 1m

type Progress { started: MonotonicTime, next_due: Duration = first_progress }

// Gives a running estimate if one is due, and returns how long it is until the next.
fn Progress.keep_up(edit self, report: Report, survey: Survey) -> Duration {
  elapsed = Clock.monotonic() - @started
  if elapsed >= @next_due { Notices.add_estimate(report.progress(survey, elapsed)) }
  while @next_due <= elapsed { @next_due += min(@next_due, longest_progress_gap) }
  @next_due - elapsed
}

// Descends until the goal is reached, and returns false if it's canceled first.
fn sample(
  edit survey: Survey,
  edit report: Report,
  options: Options,
  started: MonotonicTime,
) -> Bool {
  var goal = Goal.new(options.within / 100.0, settles_branches: options.settle_branches)
  var progress = Progress { started }, meter = Meter.new(), is_done = goal.is_done(survey)
  while not is_done and tasks.yield_now() {
    omissions = goal.advance(edit survey, (so_far, jobs) => {
      crew.explore(jobs, edit meter, () => {
        if options.quiet { forever } else { progress.keep_up(report, so_far) }
      })
    })

    for omission in omissions {
      Notices.add("treesize: {report.describe(omission)}")
      report.add(omission)
    }

    is_done = goal.is_done(survey)
  }

  // Only a last round that was cut short leaves any. They may unsettle what it had just settled.
  part_listed = HugeFolders.unfinished()
  if part_listed.is_empty() { return is_done }

  survey.allow_for_part_listed(part_listed)
  report.set_part_listed(part_listed)
  goal.is_done(survey)
}

fn exit_code(whole: Scope, unsettled_branches: Size) -> u8 {
  // A script never takes an unsettled or incomplete figure for a good one.
  claim (result == 0)
    == (whole.counted.gaps <= 0
      and unsettled_branches == 0
      and every measure: Measure { whole.estimate(measure).doubt is none })
  claim if unsettled_branches > 0 { result == 4 }

  if not whole.is_settled() or unsettled_branches > 0 {
    4
  } else if whole.counted.gaps > 0 {
    1
  } else {
    0
  }
}

const stop_signals: List<unix.SignalKind> = [:int, :term, :hup]

// An output that takes nothing for this long after a signal costs the final report.
const grace_period = 30s

// Returns the signal that has canceled this task, if one has. It's the last in the queue, since an
// earlier one may have been ignored.
fn stopping_signal(signals: sockets.SignalQueue) -> unix.SignalKind? {
  if tasks.cancel_reason() is none | some(:timed_out) { return none }

  var last: unix.SignalKind? = none
  tasks.uncanceled(forever, () => {
    while signals.next(wait: 0s) is some(signal) { last = signal }
  })

  last
}

// Prints the report while it's being saved, if it's to be. Returns false if either of those fails.
fn deliver(text: Str, is_to_be_saved: Bool) -> Bool {
  // Each gets the same bytes, whatever becomes of the other.
  claim io.write_stdout(text.bytes) called and io.write_stdout.calls.size == 1
  claim before saving.begin(saved) { is_to_be_saved and saved == text }
  claim if is_to_be_saved { saving.begin called and saving.wait_for_outcome called }
  claim result
    == (io.write_stdout returned _
      and (not is_to_be_saved or saving.wait_for_outcome returned true))

  if is_to_be_saved { saving.begin(text) }

  var is_printed = true
  notices.make_way()
  tasks.uncanceled(forever, () => io.write_stdout(text)) catch e {
    Notices.add("treesize: the report was lost: {e}")
    is_printed = false
  }

  notices.resume()
  is_saved = not is_to_be_saved or saving.wait_for_outcome()
  is_printed and is_saved
}

// Surveys the tree through the crew, and delivers the report. Returns the exit code.
fn answer(top: [u8], options: Options, started: MonotonicTime, signals: sockets.SignalQueue) -> u8 {
  claim before Signals.exit_with_signal(_) { io.write_stdout returned _ }
  claim before Signals.exit_with_signal(_) {
    options.save is none or saving.wait_for_outcome returned true
  }

  claim if saving.wait_for_outcome returned false { result == 3 }

  // It doesn't end with a gap still to be named.
  claim if succeeds { notices.finish called }
  claim before Signals.exit_with_signal(_) { notices.finish called }

  // A disk that hangs can't hold this up, and nor can an unread standard error or a low priority.
  claim never uses files
  claim never uses Log
  claim never uses ProcessControl

  var survey = Survey.new(
    options.seed else Random.below(Int.max_value()),
    options.branches,
    options.cache << 20,
    options.depth,
  )
  var report = Report.new(top, if options.plain { :plain } else { :rounded })
  is_done = sample(edit survey, edit report, options, started)
  received = stopping_signal(signals)
  heading = if is_done { "Done" } else if received is none { "Out of time" } else { "Interrupted" }
  unsettled_branches = if options.settle_branches { survey.branches.listed_unsettled() } else { 0 }
  text = report.final(survey, heading, Clock.monotonic() - started, unsettled_branches)
  is_delivered = deliver(text, options.save is not none)
  notices.finish()
  if not is_delivered { return 3 }

  if received is some(signal) { Signals.exit_with_signal(signal) }
  exit_code(survey.whole, unsettled_branches)
}

// This ends the program from inside `until_signal`, so it needs a queue to learn which signal came.
fn answer_and_quit(
  top_name: [u8],
  top: Top,
  options: Options,
  do_job: concurrent fn(Job) -> Findings,
) -> never {
  started = Clock.monotonic()
  with Jobs = Board.new(), Saves = Tray.new(), Notices = Backlog.new() {
    _ = sockets.until_signal(stop_signals, grace_period, () => {
      sockets.receive_signals(stop_signals, signals => {
        tasks.limit_waits(options.time_limit else forever, () => {
          crew.run(do_job, options.save, top, () => answer(top_name, options, started, signals))
        })
      })
    })
  }

  panic("the crew ends the program")
}

fn estimate(folder: cli.File, options: Options) -> u8 {
  claim before DiskTree.open(_) { options.save is none or saving.is_possible returned true }

  top_name = system.raw_name_bytes(folder.text())
  disk = {
    if options.save is some(file) and not saving.is_possible(file, folder.path()) { return 2 }
    DiskTree.open(folder.path())
  } catch e {
    io.print_error("treesize: {wording.name(top_name)}: {why_not_opened(e.reason)}")
    return 2
  }

  top = Top { path: folder.path(), device: disk.device, handle: disk.top }
  answer_and_quit(top_name, top, options, job => {
    with Tree = disk.cursor() { explore(job) }
  })
}

fn why_not_opened(reason: system.FsError) -> Text {
  if reason is :link {
    "it's a symbolic link, so name the folder that it leads to"
  } else {
    "{reason}"
  }
}

// Exits with 1 if a tree's ranges held less than 95% of the time, or none of them settled. Its seed
// is fixed unless one is given.
fn check_ranges(runs: Runs, options: Options) -> u8 {
  if priority.lower() is some(complaint) { io.print_error(complaint) }

  within = options.within / 100.0
  seed = options.seed else 1
  var passes = true
  for shape in Shape.all {
    var outcomes = List<calibration.Outcome>()
    for way in Way.all {
      outcome = calibration.check(shape, calibration.full_size, way, within, runs, seed)
      io.write_stdout("{outcome.text()}\n") catch e {
        return io.report(3, "treesize: the report was lost: {e}")
      }

      outcomes.push(outcome)
    }

    passes = passes and calibration.tree_passes(outcomes)
  }

  if passes { 0 } else { 1 }
}

fn main() -> u8 {
  // The thread that answers keeps its starting priority, which it could never get back.
  claim before estimate(_, _) { ProcessControl.nice never called }

  options = cli.read<Options>("treesize") catch e { return cli.report(e) }
  fit_cores_to_file_limit()
  if options.check_ranges is some(runs) { return check_ranges(runs, options) }
  estimate(options.folder else panic("Options has one or the other"), options)
}

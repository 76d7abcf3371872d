// Saves the final report to a file. That has a thread of its own, so neither the file nor standard
// output can hold up the other.
import cli
import io
import system
import tasks
import ./wording

pub type Tray {
  report: Text? = none,
  is_saved: Bool? = none,  // none until the save has ended
}

pub fn Tray.new() -> Tray { Tray {} }

pub locked port Saves = Tray { post, posted, finish, outcome }

const changed = tasks.Notify.new()

fn Tray.post(edit self, take report: Text) {
  @report = report
  changed.wake_all()
}

fn Tray.posted(edit self) -> Text? { @report.take() }

fn Tray.finish(edit self, is_saved: Bool) {
  @is_saved = is_saved
  changed.wake_all()
}

fn Tray.outcome(self) -> Bool? { @is_saved }

// Neither a signal nor the time limit ends this wait, since they still get a report.
fn wait_for<T: Owned>(pick: nonblocking fn() -> T?) -> T {
  :ok(item) =
    tasks.uncanceled(forever, () => changed.wait_for_item(pick)) else panic("it can't be canceled")
  item
}

// Hands the report to `serve`, and returns at once.
pub fn begin(report: Str) { Saves.post(report) }

// Waits for the save that was begun, and returns whether it worked.
pub fn finish() -> Bool { wait_for(() => Saves.outcome()) }

// The saving thread runs this.
pub fn serve(file: cli.File) {
  report = wait_for(() => Saves.posted())
  Saves.finish(tasks.uncanceled(forever, () => save(file, report)))
}

// If it returns false, it has said why.
fn save(file: cli.File, report: Str) -> Bool {
  io.save(file.path(), report) catch e {
    io.print_error("treesize: {name_of(file)}: the report wasn't saved: {e.reason}")
    return false
  }

  true
}

fn name_of(file: cli.File) -> Text { wording.name(system.raw_name_bytes(file.text())) }

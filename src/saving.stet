// Saves the final report to a file. That has a thread of its own, so neither the file nor standard
// output can hold up the other.
import cli
import file_changes
import file_details
import io
import system
import tasks
import unix { FileInfo, Metadata, Process }
import ./disk { mount_of }
import ./notices { Notices }
import ./wording

// The top of the tree, which a report is never saved in.
pub data Top {
  path: Path,
  device: Int,
  handle: system.FileId? = none,  // once it's open
}

// The report goes through this to the saving thread, and the outcome comes back.
pub type Tray {
  report: Text? = none,
  is_saved: Bool? = none,  // none until the save has ended
}

pub fn Tray.new() -> Tray { Tray {} }

pub locked port Saves = Tray { post_report, take_report, post_outcome, take_outcome }

const changed = tasks.Notify.new()

fn Tray.post_report(edit self, take report: Text) {
  @report = report
  changed.wake_all()
}

fn Tray.take_report(edit self) -> Text? { @report.take() }

fn Tray.post_outcome(edit self, is_saved: Bool) {
  @is_saved = is_saved
  changed.wake_all()
}

fn Tray.take_outcome(edit self) -> Bool? { @is_saved.take() }

// Neither a signal nor the time limit ends this wait, since they still get a report.
fn wait_for<T: Owned>(pick: nonblocking fn() -> T?) -> T {
  :ok(item) =
    tasks.uncanceled(forever, () => changed.wait_for_item(pick)) else panic("it can't be canceled")
  item
}

// Hands the report to `serve`, and returns at once.
pub fn begin(report: Str) { Saves.post_report(report) }

// Waits for the save that was begun, and returns whether it worked.
pub fn wait_for_outcome() -> Bool { wait_for(() => Saves.take_outcome()) }

// The saving thread runs this.
pub fn serve(file: cli.File, top: Top) {
  claim never uses Log  // which may wait for a reader

  report = wait_for(() => Saves.take_report())
  Saves.post_outcome(tasks.uncanceled(forever, () => save(file, top, report)))
}

// If it returns false, it has said why.
fn save(file: cli.File, top: Top, report: Str) -> Bool {
  // The file is only ever replaced in one step, by the whole report.
  claim never uses files except [files.read, io.save]
  claim before io.save(_, bytes, _) { bytes == report.bytes }
  claim result == (io.save returned _)

  // However long ago it was tried, it's written only if it has just been found to be outside the
  // tree.
  claim before io.save(saved, _, _) { is_in_tree(path: saved) returned false }

  problem = problem_with(() => replace_with(file.path(), top, report)) else return true
  Notices.add(complaint(file, "the report wasn't saved: {problem}"))
  false
}

// The name is looked at again, since a save would follow a link that has been put there, or in
// place of a folder on the way.
fn replace_with(path: Path, top: Top, report: Str) {
  _ = old_report(path)
  if is_in_tree(path, top) { fail Refusal.in_tree }
  io.save(path, report)
}

// Returns none for a new name, and fails for anything but a regular file.
fn old_report(path: Path) -> Metadata? {
  named = try file_details.metadata(path, follow: false)
  match named.kind {
    :file => named
    :folder => fail io.error(path, :is_folder)
    :link => fail io.error(path, :link)
    else => fail io.error(path, :not_file)
  }
}

// Finds out whether a report on the tree at `top` could be saved, and leaves the file as it is. If
// it returns false, it has said why. It fails if the fault is with `top`.
pub fn is_possible(file: cli.File, top: Path) -> Bool {
  tree = file_details.metadata(top, follow: true) else fail io.error(top, :missing)
  problem =
    problem_with(() => check(file.path(), Top { path: top, device: tree.device })) else return true
  io.print_error(complaint(file, "the report can't be saved there: {problem}"))
  false
}

table Refusal | why: Str {
  in_tree     | "it's inside the tree, which a survey never changes"
  mounted     | "it's mounted there, so it can't be replaced"
  not_ours    | "it's another user's file in a sticky folder, so it can't be replaced"
}

fn is_in_tree(path: Path, top: Top) -> Bool {
  // Another file system isn't part of the tree, even if it's mounted below the top.
  parent = open_folder_of(path)
  if file_details.metadata_of(parent).device != top.device { return false }

  // The open top's path is right even if it has been moved, and needs no call on the tree's disk.
  if top.handle is some(handle)
      and FileInfo.real_path_of(handle) is :ok(tree)
      and FileInfo.real_path_of(parent) is :ok(folder) {
    return "{folder}/".starts_with("{tree.trim_suffix("/")}/")
  }

  io.is_within(path, top.path)
}

fn check(path: Path, top: Top) {
  claim before rehearse(tried) { is_in_tree(path: tried) returned false }

  existing = old_report(path)
  parent = open_folder_of(path)
  folder = file_details.metadata_of(parent)

  if is_in_tree(path, top) { fail Refusal.in_tree }

  // These would only stop a save's last step, which a rehearsal leaves out.
  if existing is some(file) {
    if not may_replace(Process.user(), file.user, folder) { fail Refusal.not_ours }
    if is_mounted(path, parent) { fail Refusal.mounted }
  }

  rehearse(path)
}

const sticky_bit = 0o1000
const root = 0

fn may_replace(user: Int, file_owner: Int, folder: Metadata) -> Bool {
  folder.mode & sticky_bit == 0 or [root, file_owner, folder.user].has(user)
}

// A container is often given a single file this way.
fn is_mounted(path: Path, parent: system.OpenFile) -> Bool {
  match Disk.open(:path(path), :read, :default) {
    :ok(file) => {
      (mount_of(file) != mount_of(parent)) catch reason { fail io.error(path, reason) }
    }
    :failed(:denied) => false  // There's no telling, and it needn't be readable to be replaced.
    :failed(reason) => fail io.error(path, reason)
  }
}

fn open_folder_of(path: Path) -> system.OpenFile {
  match FileInfo.open_parent(path, :read) {
    :ok(folder) => folder
    :failed(reason) => fail io.error(path, reason)
  }
}

type Rehearsed {}

// Takes a save as far as its last step, and then calls it off. Only a write finds a full disk.
fn rehearse(path: Path) {
  file_changes.save_by_writer(path, draft => {
    draft.add("\n")
    draft.sync()
    fail Rehearsed {}
  }) catch Rehearsed(_) {}
}

// Makes the attempt, and returns why it failed if it did.
fn problem_with(attempt: fn() fails Refusal | io.Error) -> Text? {
  attempt() catch e {
    return match e {
      Refusal(refusal) => copy refusal.why
      io.Error { reason: :link, .. } => "it's a symbolic link"
      io.Error { reason: :not_file, .. } => "it isn't a regular file"
      io.Error(error) => "{error.reason}"
    }
  }

  none
}

fn complaint(file: cli.File, problem: Str) -> Text {
  "treesize: {wording.name(system.raw_name_bytes(file.text()))}: {problem}"
}

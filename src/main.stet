// treesize FOLDER
// treesize --check-ranges RUNS
//
// Exits with 0 for a settled or exact answer, 1 if that has gaps, 2 if it couldn't start, 3 if the
// report was lost or wasn't saved, and 4 if the time ran out before it settled, along with any
// branches it was to settle.
import cli
import cores
import io
import system
import unix { Process, ProcessControl }
import ./disk { DiskTree }
import ./exploring { deepest_sweep, explore }
import ./options { Options }
import ./range_check
import ./saving { Top }
import ./threads
import ./tree { Tree }
import ./wording

// What a core may have open: a sweep's folders, the one that it's moving to, and the runtime's own.
const files_per_core = deepest_sweep + 4
const other_files = 18

// A folder mustn't become a gap just because the other cores hold all the files that may be open.
fn fit_cores_to_file_limit() {
  :ok(limit, _) = Process.resource_limit(:files) else return
  if limit != unix.unlimited {
    cores.at_most(max((limit - other_files) / files_per_core, 1))
  }
}

fn estimate(folder: cli.File, options: Options) -> u8 {
  claim before DiskTree.open(_) { options.save is none or saving.is_possible returned true }

  top_name = system.raw_name_bytes(folder.text())
  disk = {
    if options.save is some(file) and not saving.is_possible(file, folder.path()) { return 2 }
    DiskTree.open(folder.path())
  } catch e {
    io.print_error("treesize: {wording.name(top_name)}: {why_not_opened(e.reason)}")
    return 2
  }

  top = Top { path: folder.path(), device: disk.device, handle: disk.top }
  threads.answer_and_quit(top_name, top, options, job => {
    with Tree = disk.cursor() { explore(job) }
  })
}

fn why_not_opened(reason: system.FsError) -> Text {
  if reason is :link {
    "it's a symbolic link, so name the folder that it leads to"
  } else {
    "{reason}"
  }
}

fn main() -> u8 {
  // The thread that answers keeps its starting priority, which it could never get back.
  claim before estimate(_, _) { ProcessControl.nice never called }

  options = cli.read<Options>("treesize") catch e { return cli.report(e) }
  fit_cores_to_file_limit()
  if options.check_ranges is some(runs) { return range_check.run(runs, options) }
  estimate(options.folder else panic("Options has one or the other"), options)
}

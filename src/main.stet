// treesize FOLDER
//
// Exits with 0 for a whole answer, 1 if it has gaps, 2 if it couldn't start, and 3 if output was
// lost.
import cli
import io
import system
import unix { ProcessControl }
import ./disk { DiskTree }
import ./goal { Goal }
import ./report { Report }
import ./survey { Survey }
import ./tree { Tree }
import ./wording

type Percent = F64 where 0.0 <= it <= 100.0, "has to be from 0 to 100"

// Estimates the size of a huge folder tree from random descents.
data Options {
  folder: cli.File,
  within: Percent = 10.0,  // stop once the ranges are settled and this close; 0 counts everything
  branches: Size = 10,     // how many of the biggest branches to list
  plain: Bool,             // print whole numbers of bytes and files
  seed: Int?,              // make the same random choices as another run with this seed
}

Options is cli.Cli {
  folder as "FOLDER", within as "-w --within PERCENT", branches as "-n --branches N"
}

// Linux derives the priority of a thread's disk reads from this too, unless ionice has set one.
fn lower_priority() {
  if ProcessControl.nice(19) is :failed(reason) {
    io.print_error("treesize: couldn't lower its priority: {reason}")
  }
}

fn sample(edit survey: Survey, edit report: Report, options: Options) {
  var goal = Goal.new(options.within / 100.0)
  while not goal.is_reached(survey.whole) {
    for omission in survey.descend() {
      io.print_error("treesize: {report.describe(omission)}")
      report.add(omission)
    }
  }
}

fn estimate(options: Options) -> u8 {
  top = system.raw_name_bytes(options.folder.text())
  var disk = DiskTree.open(options.folder.path()) catch e {
    io.print_error("treesize: {wording.name(top)}: {why_not_opened(e.reason)}")
    return 2
  }

  started = Clock.monotonic()
  var survey = Survey.new(options.seed else Random.below(Int.max_value()), options.branches)
  var report = Report.new(top, if options.plain { :plain } else { :rounded })
  with Tree = edit disk { sample(edit survey, edit report, options) }

  estimates = report.estimates(survey, "Done", Clock.monotonic() - started)
  io.write_stdout("{estimates}\n{report.notes(survey).join("\n\n")}\n") catch e {
    return io.report(3, "treesize: the report was lost: {e}")
  }

  if survey.whole.counted.gaps > 0 { 1 } else { 0 }
}

fn why_not_opened(reason: system.FsError) -> Text {
  if reason is :link {
    "it's a symbolic link, so name the folder that it leads to"
  } else {
    "{reason}"
  }
}

fn main() -> u8 {
  options = cli.read<Options>("treesize") catch e { return cli.report(e) }
  lower_priority()
  estimate(options)
}

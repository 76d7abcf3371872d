// The --check-ranges command, which prints what calibration.stet finds.
import io
import ./calibration { Way }
import ./made_up { Shape }
import ./options { Options, Runs }
import ./priority

// Exits with 1 if a tree's ranges held less than 95% of the time, or none of them settled. Its seed
// is fixed unless one is given.
pub fn run(runs: Runs, options: Options) -> u8 {
  if priority.lower() is some(complaint) { io.print_error(complaint) }

  within = options.within / 100.0
  seed = options.seed else 1
  var passes = true
  for shape in Shape.all {
    var outcomes = List<calibration.Outcome>()
    for way in Way.all {
      outcome = calibration.check(shape, calibration.full_size, way, within, runs, seed)
      io.write_stdout("{outcome.text()}\n") catch e {
        return io.report(3, "treesize: the report was lost: {e}")
      }

      outcomes.push(outcome)
    }

    passes = passes and calibration.tree_passes(outcomes)
  }

  if passes { 0 } else { 1 }
}

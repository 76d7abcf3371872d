// The command line.
import cli
import ./cache { Levels }

type Percent = F64 where 0.0 <= it <= 100.0, "has to be from 0 to 100"

pub type Runs = Int where it >= 20  // fewer can't measure a rate of 1 in 20
type Mebibytes = Int where 1 <= it < 1 << 43, "has to be a positive number of MiB"

// Estimates the size of a huge folder tree from random descents.
pub data Options {
  folder: cli.File?,
  within: Percent = 10.0,  // stop once the ranges are settled and this close; 0 counts everything
  time_limit: Duration?,  // give the best answer after this long, such as 90m
  branches: Size = 10,  // how many of the biggest branches to list in each folder
  depth: Levels = 1,  // how many levels of branches to list, from 1 to 8
  settle_branches: Bool,  // go on until each listed branch is settled and as close too
  plain: Bool,  // print whole numbers of bytes and files
  quiet: Bool,  // print no running estimates
  save: cli.File?,  // also save the final report in this file outside the tree, replacing it whole
  cache: Mebibytes = 1024,  // memory to use for remembering what has been read
  seed: Int?,  // make the same random choices as another run with this seed
  check_ranges: Runs?,  // instead of a folder, survey each of some made-up trees this many times
}
  where (folder is none) != (check_ranges is none), "give either a FOLDER or --check-ranges",
    save is none or check_ranges is none, "--save can't be used with --check-ranges"

pub Options is cli.Cli {
  folder as "FOLDER",
  within as "-w --within PERCENT",
  time_limit as "-t --time-limit TIME",
  branches as "-n --branches N",
  depth as "-d --depth N",
  quiet as "-q --quiet",
  save as "--save FILE",
  cache as "--cache MIB",
  check_ranges as "--check-ranges RUNS"
}

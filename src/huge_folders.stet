// How far the workers have got with listing huge folders. A run that's cut short has to name those,
// even if a worker is too slow to hand in its job.

// The report names a folder from this many of its names.
const least_names = 10_000

// A folder with this many names listed, and perhaps more to come. Its path starts at the top.
pub data PartListed { path: List<u8>, names: Int }

pub type UnderWay { names_by_path: Map<List<u8>, Int> = Map() }

pub locked port HugeFolders = UnderWay { record, end, unfinished }

// threads.stet can't bind this as it does the other shared ports, since its `with` doesn't reach
// into the `do_job` that it's given. And tests and --check-ranges read folders with no crew at all.
default HugeFolders = UnderWay {}

fn UnderWay.record(edit self, path: [u8], names: Int) {
  if names >= least_names { @names_by_path[copy path] = names }
}

fn UnderWay.end(edit self, path: [u8]) { _ = @names_by_path.swap_remove(path) }

// Returns the longest first.
fn UnderWay.unfinished(self) -> List<PartListed> {
  @names_by_path
    .map((path, names) => PartListed { path, names })
    .sorted_by(folder => (-folder.names, folder.path[..]))
}

// A record of the descents that a nearly full cache didn't keep.
import ./cache { Cache, Spot }
import ./exploring { Findings }
import ./tree_path { PathHash }

pub type Forgotten {
  pub readonly effort: Int = 0,     // of reading that will have to be done again
  branches: Set<PathHash> = Set(),  // that descents have read, and are unread again
}

pub fn Forgotten.new() -> Forgotten { Forgotten {} }

// Roughly what one takes in memory, with the spare room in its set.
const branch_bytes = 24

pub fn Forgotten.memory(self) -> Int { @branches.size * branch_bytes }

pub fn Forgotten.has_branch(self, path: [u8]) -> Bool { @branches.has(PathHash.of(path)) }

pub fn Forgotten.add(edit self, findings: Findings) {
  @effort += findings.visits.sum(visit => visit.tally.effort() + visit.listing.effort())
  @branches.extend(findings.branches_reached)
}

// Call this when an unread part is about to be filled, and so remembered.
pub fn Forgotten.remove(edit self, cache: Cache, spot: Spot) {
  if not @branches.is_empty() and cache.is_branch(spot) {
    _ = @branches.swap_remove(cache.path_hash(spot))
  }
}

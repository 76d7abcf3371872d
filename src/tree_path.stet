// A path below the top of the tree. It has slashes between its names, and is empty for the top.
import xxh

// Where a name begins, when it's added to a path of this size.
pub fn name_start(path_size: Int) -> Int {
  if path_size == 0 { 0 } else { path_size + 1 }
}

pub fn add_name(edit path: List<u8>, name: [u8]) {
  if not path.is_empty() { path.push('/') }
  path.extend(name)
}

pub fn joined(folder: [u8], name: [u8]) -> List<u8> {
  var path = List<u8>()
  path.reserve(name_start(folder.size) + name.size)
  path.extend(folder)
  add_name(edit path, name)
  path
}

// Whether it's that folder's own path, or the path of something inside it.
pub fn is_within(path: [u8], folder: [u8]) -> Bool {
  rest = path.strip_prefix(folder) else return false
  folder.is_empty() or rest.is_empty() or rest.starts_with("/")
}

// Stands for a path in little memory. Of a million, two are the same once in 30 million runs.
pub data PathHash { bits: u64 }

pub fn PathHash.of(path: [u8]) -> PathHash { PathHash { bits: xxh.xxh64(path) } }

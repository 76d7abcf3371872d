// Exact counts of what has been read, and how much each name adds to them.
import system

// Sizes are kept in tiny fractions of a byte, so that a hard-linked file's shares add up.
pub const parts_per_byte = 1 << 32

// What the file system says about one name, without following it if it's a symbolic link.
pub data Facts {
  kind: system.FileKind,
  size: Int,
  blocks: Int,  // of 512 bytes
  links: Int,
}

// The quantities that are estimated.
pub type Measure = allocated | apparent | files

// A number for each Measure.
pub type Amounts = [F64; 3]

pub data Tally {
  allocated: i128 = 0,    // in parts of a byte
  apparent: i128 = 0,     // in parts of a byte
  files: Int = 0,         // names of anything but a folder
  linked_files: Int = 0,  // those whose file has other names too
  folders: Int = 0,
  gaps: Int = 0,  // folders and files that vanished or couldn't be read
}

// Lets one claim speak of each of a Tally's numbers.
pub type Field = allocated | apparent | files | linked_files | folders | gaps

pub spec fn Tally.field(self, field: Field) -> Int {
  match field {
    :allocated => @allocated
    :apparent => @apparent
    :files => @files
    :linked_files => @linked_files
    :folders => @folders
    :gaps => @gaps
  }
}

// Returns one name's share of a file's bytes, in parts of a byte.
fn share(bytes: i128, names: Int) -> i128 {
  require names >= 1, 0 <= bytes <= 1 << 73

  // Together, a file's names hold all of its bytes, less under one part each, and never more.
  claim result * names <= bytes * parts_per_byte < (result + 1) * names

  if names == 1 { bytes * parts_per_byte } else { bytes * parts_per_byte / names }
}

// Linux keeps sizes and block counts as unsigned numbers, so a huge one arrives as a negative Int.
fn unsigned(number: Int) -> i128 { i128(u64.wrap(number)) }

pub fn Tally.of_file(facts: Facts) -> Tally {
  claim result.files == 1 and result.folders == 0 and result.gaps == 0
  claim if facts.links >= 1 and facts.size >= 0 {
    result.apparent * facts.links
      <= facts.size * parts_per_byte
      < (result.apparent + 1) * facts.links
  }

  claim if facts.links >= 1 and facts.blocks >= 0 {
    result.allocated * facts.links
      <= facts.blocks * 512 * parts_per_byte
      < (result.allocated + 1) * facts.links
  }

  // Some network file systems report no links at all. The file still has the name it was found by.
  names = max(facts.links, 1)
  Tally {
    allocated: share(unsigned(facts.blocks) * 512, names),
    apparent: share(unsigned(facts.size), names),
    files: 1,
    linked_files: if names > 1 { 1 } else { 0 },
  }
}

// However many of a file's names are in the tree, it's never counted more than once. With all of
// them it's counted in full, to within a part for each.
pub proof fn a_file_counts_at_most_once(facts: Facts, names_inside: Int) {
  require 1 <= names_inside <= facts.links, facts.size >= 0, facts.blocks >= 0
  claim names_inside * Tally.of_file(facts).apparent <= facts.size * parts_per_byte
  claim names_inside * Tally.of_file(facts).allocated <= facts.blocks * 512 * parts_per_byte
  claim if names_inside == facts.links {
    names_inside * (Tally.of_file(facts).apparent + 1) > facts.size * parts_per_byte
      and names_inside * (Tally.of_file(facts).allocated + 1) > facts.blocks * 512 * parts_per_byte
  }
}

// A folder's link count tells of its subfolders and not of other names, so its space isn't shared.
pub fn Tally.of_folder(facts: Facts) -> Tally {
  Tally { allocated: share(unsigned(facts.blocks) * 512, 1), folders: 1 }
}

pub fn Tally.add(edit self, other: Tally) {
  claim every field: Field {
    @field(field) == (old self).field(field) + other.field(field)
  }

  @allocated += other.allocated
  @apparent += other.apparent
  @files += other.files
  @linked_files += other.linked_files
  @folders += other.folders
  @gaps += other.gaps
}

// Returns a number of bytes or of files.
pub fn Tally.amount(self, measure: Measure) -> F64 {
  match measure {
    :allocated => F64(@allocated) / F64(parts_per_byte)
    :apparent => F64(@apparent) / F64(parts_per_byte)
    :files => F64(@files)
  }
}

// Roughly how long it took to read all this, where inspecting one name takes 1.
pub fn Tally.effort(self) -> Int { @files + 5 * @folders + @gaps }

pub fn Tally.amounts(self) -> Amounts { [@amount(:allocated), @amount(:apparent), @amount(:files)] }

// The plain way to count a tree, which the fast one is compared with, and trees to compare them on.
import file_details
import io
import random
import system
import ./tally { Facts, Tally }

// A tally of everything at or below the path, which reads one name after another by its whole path.
pub fn count(path: Path, device: Int) -> Tally {
  metadata = file_details.metadata(path, follow: false) else panic("nothing is changing the tree")
  if metadata.device != device { return Tally {} }

  facts = Facts {
    kind: metadata.kind,
    size: metadata.size,
    blocks: metadata.blocks,
    links: metadata.links,
  }

  if facts.kind is not :folder { return Tally.of_file(facts) }

  names = io.list_names(path) catch io.Error { reason: :denied, .. } { return Tally { gaps: 1 } }
  var total = Tally.of_folder(facts)
  for name in names { total.add(count("{path}/{name}", device)) }
  total
}

// The paths and counts that a report lists below this folder, in order.
pub fn rows(folder: Str, device: Int, wanted: Int, levels: Int) -> List<(Text, Tally)> {
  if levels == 0 { return [] }

  var inside = io.list_names(system.any_path(folder)).map(name => {
    ("{folder}/{name}", count(system.any_path("{folder}/{name}"), device))
  })

  inside.retain(((_, tally)) => tally.folders > 0)
  inside.sort_by(((path, tally)) => {
    (-tally.amount(:allocated).round(), -tally.amount(:apparent).round(), path[..])
  })

  inside.first_items(wanted).flat_map(row => [copy row] + rows(row.0, device, wanted, levels - 1))
}

pub fn device_of(path: Path) -> Int {
  file_details.metadata(path, follow: false)?.device else panic("it has been made")
}

// Makes the folder "top", with links of both kinds, a long chain of folders, and sometimes a folder
// that's wide enough for batches. Returns its folders' paths, with each after its parent.
pub fn plant(seed: Int, folder_count: Int) -> List<Text> {
  var rng = random.new(seed), folders: List<Text> = ["top"], files = List<Text>()
  io.make_folders("top", durable: false)
  wide = if rng.chance(0.5) { 0 } else { 1 }
  for index in 0..folder_count + sometimes(edit rng, 300) {
    parent = if index >= folder_count {
      min(wide, folder_count)
    } else if index < folder_count / 3 {
      folders.size - 1
    } else {
      rng.below(folders.size)
    }

    folders.push("{folders[parent]}/d{index}")
    io.make_folders(system.any_path(folders[index + 1]), durable: false)
  }

  for index in 0..2 * folder_count + sometimes(edit rng, 300) {
    parent = if index < 2 * folder_count { rng.below(folders.size) } else { 0 }
    name = "{folders[parent]}/f{index}"
    path = system.any_path(name)
    if rng.chance(0.3) and rng.choice(files) is some(original) {
      file_details.make_hard_link(system.any_path(original), path)
    } else if rng.chance(0.1) {
      file_details.make_symlink(".", path)
    } else {
      io.save(path, List.filled(rng.below(3000), u8(0)), durable: false)
      files.push(name)
    }
  }

  folders
}

fn sometimes(edit rng: random.Rng, count: Int) -> Int {
  if rng.chance(0.25) { count } else { 0 }
}

fn file(size: Int, blocks: Int, links: Int) -> Tally {
  Tally.of_file(Facts { kind: :file, size, blocks, links })
}

test "the names of a hard-linked file add up to one file's size" (size: u32, extra_names: u8) {
  names = Int(extra_names) + 1
  var total = Tally {}
  for _ in 0..names { total.add(file(size, 8, names)) }

  expect total.amount(:apparent).round() == F64(size)
  expect total.amount(:allocated).round() == 4096.0
  expect total.files == names
  expect total.linked_files == if names > 1 { names } else { 0 }
}

test "the largest sparse files don't overflow the total" {
  var total = Tally {}
  for _ in 0..1024 { total.add(file(Int.max_value(), 0, 1)) }

  expect total.amount(:apparent) == 2.0.powi(73)
  expect total.amount(:allocated) == 0.0
}

test "any metadata gives a size that isn't negative" (facts: Facts) {
  expect Tally.of_file(facts).amount(each(Measure.all)) >= 0.0
}

test "a file with no link count has its whole size" { expect file(100, 8, 0) == file(100, 8, 1) }

test "a folder adds all of its own space, and no apparent size" {
  folder = Tally.of_folder(Facts { kind: :folder, size: 4096, blocks: 8, links: 7 })
  expect Measure.all.map(measure => folder.amount(measure)) == [4096.0, 0.0, 0.0]
}

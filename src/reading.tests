import file_details
import io
import system { FakeDisk }
import ./disk { DiskTree }

with Fs, Disk, FileInfo, FileControl = FakeDisk.new()

fn write_files(count: Int) {
  for index in 0..count { Fs.write_file("top/{index}", "abc") }
}

test "a small folder is read at once, and a link counts as a file" {
  write_files(2)
  Fs.write_file("top/sub/deeper", "not read yet")
  file_details.make_symlink("sub", "top/link")
  with Tree = DiskTree.open("top") {
    reading = read_folder(Tree.go_to_top(), "")
    expect reading.tally.files == 3 and reading.tally.amount(:apparent) == 9.0
    expect reading.subfolders.map(subfolder => subfolder.name.utf8_lossy()) == ["sub"]
    expect reading.groups.is_empty() and reading.left_out.is_empty()
  }
}

test "a wide folder's batches hold each file once, and its subfolders aren't among them" {
  count = each(batch_size, batch_size + 1, 3 * batch_size)
  write_files(count)
  io.make_folders("top/sub")
  with Tree = DiskTree.open("top") {
    reading = read_folder(Tree.go_to_top(), "")
    expect reading.subfolders.size == 1
    expect reading.groups.all(group => group.batches.all(batch => batch.count <= batch_size))

    var total = copy reading.tally
    for group in reading.groups {
      for batch in group.batches { total.add(read_batch(group.names_in(batch)).tally) }
    }

    expect total.files == count
  }
}

test "a file that vanishes between the listing and its batch is a gap" {
  write_files(batch_size + 1)
  with Tree = DiskTree.open("top") {
    [group] = read_folder(Tree.go_to_top(), "").groups else panic("it has only files")
    io.remove("top/7")
    readings = group.batches.map(batch => read_batch(group.names_in(batch)))
    expect readings.sum(reading => reading.tally.files) == batch_size
    expect readings.sum(reading => reading.tally.gaps) == 1
    expect readings.flat_map(reading => copy reading.left_out)
      == [LeftOut { name: copy "7".bytes, obstacle: :vanished }]
  }
}

test "a mount point is reported, but isn't a gap" {
  Fs.write_file("top/other/file", "abc")
  Fs.mount("top/other")
  with Tree = DiskTree.open("top") {
    reading = read_folder(Tree.go_to_top(), "")
    expect reading.left_out == [LeftOut { name: copy "other".bytes, obstacle: :mount_point }]
    expect reading.subfolders.is_empty() and reading.tally.gaps == 0
  }
}

test "reading stops when the time has run out" {
  write_files(1)
  with Tree = DiskTree.open("top") {
    expect tasks.within(0s, () => read_folder(Tree.go_to_top(), "")) fails Interrupted {}
  }
}

test "a long listing that ends or fails isn't taken for one that was cut short" {
  entries = List.filled(10_000, unix.Entry { name: copy "file".bytes, kind: :file })
  Fs.write_file("top/file", "abc")
  with Tree = DiskTree.open("top") {
    FileInfo.read_names.answer_next(:ok(entries))
    FileInfo.read_names.answer_next(each(:ok([]), :failed(:other)))
    _ = read_folder(Tree.go_to_top(), "") catch _ {}
    expect FileInfo.read_names.calls.size == 2 and HugeFolders.unfinished().is_empty()
  }
}

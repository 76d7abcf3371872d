import system { FakeDisk }

fn disk_with_a_report() -> FakeDisk {
  var disk = FakeDisk.new()
  disk.write_file("out/r.txt", "old")
  disk
}

with Fs, Disk, FileInfo, FileControl = disk_with_a_report()

test "a rehearsal leaves the folder as it was" {
  rehearse(each("out/r.txt", "out/new.txt"))
  expect io.list_names("out") == ["r.txt"] and io.read_text("out/r.txt") == "old"
}

test "a link that's put there during the run is neither followed nor replaced" {
  rehearse("out/link")
  file_details.make_symlink("r.txt", "out/link")
  expect replace_with("out/link", "new") fails io.Error { reason: :link, .. }
  expect io.read_text("out/link") == "old" and io.read_text("out/r.txt") == "old"
}

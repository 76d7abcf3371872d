import system { FakeDisk }
import ./reading { read_folder }

fn small_disk() -> FakeDisk {
  var disk = FakeDisk.new()
  disk.write_file("top/a/one", "12345")
  disk.write_file("top/mounted/two", "12")
  disk.write_file("outside/secret", "123")
  disk.write_file("top/mounted/inner/three", "1")
  disk.mount("top/mounted")
  disk
}

with Fs, Disk, FileInfo, FileControl = small_disk()

test "the cursor enters, lists and inspects" {
  with Tree = DiskTree.open("top") {
    expect Tree.enter("a").kind == :folder
    expect Tree.list_more(true).map(entry => entry.text()) == ["one"]
    expect Tree.list_more(false).is_empty()
    expect Tree.inspect("one").size == 5

    _ = Tree.go_to_top()
    expect Tree.inspect("one") fails :vanished
  }
}

test "the cursor enters several folders at once, and steps in and out" {
  Fs.write_file("top/a/b/c/deep", "123")
  with Tree = DiskTree.open("top") {
    _ = Tree.enter("a/b")
    expect Tree.step_in("c", each(none, some(Tree.inspect("c")))).kind == :folder
    for _ in 0..2 {
      expect Tree.list_more(true).map(entry => entry.text()) == ["deep"]
    }

    Tree.step_out()
    expect Tree.list_more(true).map(entry => entry.text()) == ["c"]
  }
}

test "a symbolic link is seen but never entered" {
  io.make_folders("outside/inner")
  file_details.make_symlink("../outside", "top/link")
  expect DiskTree.open("top/link") fails io.Error { reason: :link, .. }
  expect DiskTree.open("top/link/") fails io.Error { reason: :link, .. }
  with Tree = DiskTree.open("top") {
    expect Tree.inspect("link").kind == :link
    expect Tree.enter("link") fails :vanished
    expect Tree.step_in("link", Tree.inspect("a")) fails :vanished
    expect Tree.enter("link/inner") fails :unreadable(:denied)
  }
}

test "another file system is neither inspected nor entered" {
  with Tree = DiskTree.open("top") {
    expect Tree.inspect("mounted") fails :mount_point
    expect Tree.enter("mounted") fails :mount_point
    expect Tree.enter("mounted/inner") fails :mount_point
    expect Tree.step_in("mounted", Tree.inspect("a")) fails :mount_point
  }
}

test "a bind mount of the same file system isn't entered" {
  FileInfo.id_of.answer_next(:ok(unix.FileIdentity { mount: 1, created: none }))
  with Tree = DiskTree.open("top") {
    FileInfo.id_of.answer_next(:ok(unix.FileIdentity { mount: 2, created: none }))
    expect Tree.enter("a") fails :mount_point

    facts = Tree.inspect("a")
    FileInfo.id_of.answer_next(:ok(unix.FileIdentity { mount: 2, created: none }))
    expect Tree.step_in("a", facts) fails :mount_point
  }
}

test "a folder without permission is unreadable" {
  file_details.chmod("top/a", 0)
  with Tree = DiskTree.open("top") { expect Tree.enter("a") fails :unreadable(:denied) }
}

test "a folder that has become a file has vanished" {
  with Tree = DiskTree.open("top") {
    io.remove_tree("top/a")
    io.save("top/a", "now a file")
    expect Tree.enter("a") fails :vanished
  }
}

test "a folder that's removed while it's open isn't taken for an empty one" {
  with Tree = DiskTree.open("top") {
    facts = Tree.enter("a")
    io.remove_tree("top/a")
    expect read_folder(facts, "") fails Obstacle.vanished
  }
}

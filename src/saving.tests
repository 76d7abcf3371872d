import sim
import system { FakeDisk }

fn disk_with_a_report() -> FakeDisk {
  var disk = FakeDisk.new()
  disk.write_file("out/r.txt", "old")
  disk
}

with Fs, Disk, FileInfo, FileControl = disk_with_a_report(), Process = unix.FakeProcess.new()

fn other_tree() -> Top { Top { path: "top", device: 0 } }

test "a rehearsal leaves the folder as it was" {
  rehearse(each("out/r.txt", "out/new.txt"))
  expect io.list_names("out") == ["r.txt"] and io.read_text("out/r.txt") == "old"
}

test "a link that's put there during the run is neither followed nor replaced" {
  rehearse("out/link")
  file_details.make_symlink("r.txt", "out/link")
  expect replace_with("out/link", other_tree(), "new") fails io.Error { reason: :link, .. }
  expect io.read_text("out/link") == "old" and io.read_text("out/r.txt") == "old"
}

test "a folder that has come to lead into the tree isn't saved in, whatever the top is called by then" {
  Fs.write_file("top/user/file", "abc")
  opened = io.Folder.open_to_read("top")
  (is_open, name) = each((false, "top"), (true, "top"), (true, "moved"))
  handle = if is_open { some(opened.handle.id()) } else { none }
  top = Top { path: "top", device: file_details.metadata_of(opened).device, handle }
  replace_with("out/r.txt", top, "outside")

  if name != "top" { io.rename("top", "./{name}") }
  io.remove_tree("out")
  file_details.make_symlink(system.any_path(name + each("", "/user")), "out")
  changes = Fs.changes_tried
  expect replace_with("out/r.txt", top, "new") fails Refusal.in_tree
  expect Fs.changes_tried == changes
}

fn check_the_report() { check("out/r.txt", other_tree()) }

test "in a sticky folder, only root and the two owners may replace a file" {
  file_details.chmod("out/r.txt", 0o666)
  file_details.chown("out/r.txt", 1, none)
  file_details.chown("out", 2, none)
  (mode, user, is_refused) = each(
    (0o1775, 0, false),
    (0o1775, 1, false),
    (0o1775, 2, false),
    (0o1775, 3, true),
    (0o775, 3, false),
  )

  file_details.chmod("out", mode)
  Process.user.answer_next(user)
  if is_refused { expect check_the_report() fails Refusal.not_ours } else { check_the_report() }
}

test "a file that's mounted by itself is refused" {
  for mount in [1, 2] {
    FileInfo.id_of.answer_next(:ok(unix.FileIdentity { mount, created: none }))
  }

  expect check_the_report() fails Refusal.mounted
}

test "a file that can be written but not read is accepted" {
  file_details.chmod("out/r.txt", 0o200)
  check_the_report()
  replace_with("out/r.txt", other_tree(), "new")
  expect Fs.files["out/r.txt"] == "new".bytes
}

const long_report = "a line of the report\n".repeat(1000)

fn is_old_or_whole() -> Bool {
  Fs.files.get("out/r.txt") is some(held) and (held == "old".bytes or held == long_report.bytes)
}

test "whatever fails, and wherever it's killed, the file is the old report or the whole new one" {
  always(is_old_or_whole, () => {
    simulate(() => sim.with_crashes(() => {
      {
        rehearse("out/r.txt")
        replace_with("out/r.txt", other_tree(), long_report)
      } catch _ {}
    }))

    Disk.restart(Sim.below(9))
  })
}

test "a save that fails at any step leaves no other file" {
  Fs.failing_changes = [each(0..8)]
  is_saved = {
    replace_with("out/r.txt", other_tree(), long_report)
    true
  } catch _ {
    false
  }

  expect io.list_names("out") == ["r.txt"] and is_old_or_whole()
  if is_saved { expect io.read_text("out/r.txt") == long_report }
}

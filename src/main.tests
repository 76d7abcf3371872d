// These tests run the real main on a simulated machine.
import server/scenarios { CommandResult, main_host, run_command }
import ./rows { brief_rows, change_warning }

fn with_tool(scene: fn()) {
  files: List<(Str, [u8])> = [("top/a/one", "12345"), ("top/b/two", "12"), ("top/b/c/three", "1")]
  scenarios.run(main, autostart: false, files: files, scene)
}

test "a small tree gets its exact count, and the report explains hard links" with scenarios {
  with_tool(() => {
    expect run_command("top") == CommandResult {
      stdout: """
        Done after 0s and 2 descents, having read 3 files in 4 folders.
        ALLOCATED  APPARENT  FILES  STATE  FOLDER
        17.5 KiB   8 B       3      exact  top
        9.00 KiB   3 B       2      exact  top/b
        4.50 KiB   5 B       1      exact  top/a

        Each folder is counted as it was when it was read. Anything moved, linked, removed or resized during the run can be missed or counted twice.

        Files read that have more than one name: 0.
        Each name counts as a file, and a hard-linked file's size is shared among its names. Those
        outside the tree take their shares with them, so links from outside pull the estimate down.
        The same goes for a branch, so its size isn't what deleting it would free.

        """,
    }
  })
}

test "an unreadable folder is reported twice over, and the exit code is 1" with scenarios {
  with_tool(() => {
    main_host().edit_disk(disk => disk.denied.push("top/b/c"))
    ran = run_command("top")
    expect ran.exit_code == 1
    expect ran.stderr == "treesize: top/b/c: can't be read (access is denied)\n"
    expect ran.stdout.contains("1 gap of unknown size:\n  top/b/c: can't be read")
  })
}

test "a mount point is named, and isn't an error" with scenarios {
  with_tool(() => {
    main_host().edit_disk(disk => disk.mount("top/b"))
    ran = run_command("top/ --plain")
    expect ran.exit_code == 0 and ran.stdout.lines()[2] == "8704       5         1      exact  top/"
    expect ran.stdout.contains("Skipped:\n  top/b: another file system or mount, not entered\n")
  })
}

test "an empty folder has one exact row, with just its own space" with scenarios {
  with_tool(() => {
    main_host().edit_disk(disk => { disk.folders["empty"] = true })
    ran = run_command("--plain empty")
    expect ran.exit_code == 0 and ran.stderr == ""
    expect ran.stdout.cut_text("\n\n").0 == """
      Done after 0s and 1 descent, having read 0 files in 1 folder.
      ALLOCATED  APPARENT  FILES  STATE  FOLDER
      4096       0         0      exact  empty
      """
  })
}

test "the report names ten mount points, and standard error names them all" with scenarios {
  mounts = List.filled_by(12, index => "many/{index}")
  described = mounts.map(mount => "{mount}: another file system or mount, not entered")
  with_tool(() => {
    for mount in mounts {
      scenarios.write_file("{mount}/file", "abc")
      main_host().edit_disk(disk => disk.mount(mount))
    }

    ran = run_command("--plain many")
    expect ran.exit_code == 0 and brief_rows(ran.stdout) == ["0 0 exact many"]
    expect ran.stderr.lines().map(line => copy line).sorted()
      == described.map(line => "treesize: {line}").sorted()

    skipped = ran.stdout.split_text("\n\n")[1].lines()
    expect skipped.size == 12 and skipped[0] == "Skipped:"
    expect described.count(line => skipped.has("  {line}")) == 10
    expect skipped[11] == "  and 2 more, named on standard error"
  })
}

test "a top that's missing or isn't a folder gets one line, and no report" with scenarios {
  (top, complaint) = each(
    ("'no\nsuch'", `no\x0asuch: no such file or folder`),
    ("top/a/one", "top/a/one: it isn't a folder"),
  )

  with_tool(() => {
    expect run_command(top) == CommandResult { exit_code: 2, stderr: "treesize: {complaint}\n" }
  })
}

test "a wrong command line exits with 2" with scenarios {
  with_tool(() => {
    expect run_command("x")
      == CommandResult { exit_code: 2, stderr: "treesize: x: no such file or folder\n" }
    for arguments in [
      "",
      "top/a/one",
      "top -w 101",
      "top -w nan",
      "top -n -1",
      "top --cache 0",
      "top -d 0",
      "top -d 9",
      "top -d two",
      "top --depth 1.5",
      "--check-ranges 19",
      "top --check-ranges 20",
    ] {
      ran = run_command(arguments)
      expect ran.exit_code == 2 and ran.stdout.is_empty()
    }
  })
}

test "with no time at all, it says that it has no figure" with scenarios {
  with_tool(() => {
    ran = run_command("top --time-limit 0s")
    expect ran.exit_code == 4 and ran.stdout.starts_with("Out of time after 0s and 0 descents")
    expect ran.stdout.lines()[2] == "unknown    unknown   unknown  unsettled  top"
  })
}

test "every final report warns of changes, however the run ends" with scenarios {
  with_tool(() => {
    if each(false, true) { main_host().edit_disk(disk => disk.denied.push("top/b/c")) }
    for options in ["", "-w 0 --plain", "-q -n 0", "-t 0s"] {
      expect run_command("top {options}").stdout.contains(change_warning)
    }
  })
}

// These tests run the real main on a simulated machine.
import server/scenarios { CommandResult, main_host, run_command }

fn with_tool(scene: fn()) {
  files: List<(Str, [u8])> = [("top/a/one", "12345"), ("top/b/two", "12"), ("top/b/c/three", "1")]
  scenarios.run(main, autostart: false, files: files, scene)
}

test "a small tree gets its exact count, and the report explains hard links" with scenarios {
  with_tool(() => {
    expect run_command("top") == CommandResult {
      stdout: """
        Done after 0s and 2 descents, having read 3 files in 4 folders.
        ALLOCATED  APPARENT  FILES  STATE  FOLDER
        17.5 KiB   8 B       3      exact  top
        9.00 KiB   3 B       2      exact  top/b
        4.50 KiB   5 B       1      exact  top/a

        Each folder is counted as it was when it was read. Anything moved, linked, removed or resized during the run can be missed or counted twice.

        Files read that have more than one name: 0.
        Each name counts as a file, and a hard-linked file's size is shared among its names. Those
        outside the tree take their shares with them, so links from outside pull the estimate down.
        The same goes for a branch, so its size isn't what deleting it would free.

        """,
    }
  })
}

test "an unreadable folder is reported twice over, and the exit code is 1" with scenarios {
  with_tool(() => {
    main_host().edit_disk(disk => disk.denied.push("top/b/c"))
    ran = run_command("top")
    expect ran.exit_code == 1
    expect ran.stderr == "treesize: top/b/c: can't be read (access is denied)\n"
    expect ran.stdout.contains("1 gap of unknown size:\n  top/b/c: can't be read")
  })
}

test "a mount point is named, and isn't an error" with scenarios {
  with_tool(() => {
    main_host().edit_disk(disk => disk.mount("top/b"))
    ran = run_command("top/ --plain")
    expect ran.exit_code == 0 and ran.stdout.lines()[2] == "8704       5         1      exact  top/"
    expect ran.stdout.contains("Skipped:\n  top/b: another file system or mount, not entered\n")
  })
}

test "a wrong command line exits with 2" with scenarios {
  with_tool(() => {
    expect run_command("x")
      == CommandResult { exit_code: 2, stderr: "treesize: x: no such file or folder\n" }
    for arguments in [
      "",
      "top/a/one",
      "top -w 101",
      "top -w nan",
      "top -n -1",
      "top --cache 0",
      "--check-ranges 19",
      "top --check-ranges 20",
    ] {
      expect run_command(arguments).exit_code == 2
    }
  })
}

test "with no time at all, it says that it has no figure" with scenarios {
  with_tool(() => {
    ran = run_command("top --time-limit 0s")
    expect ran.exit_code == 4 and ran.stdout.starts_with("Out of time after 0s and 0 descents")
    expect ran.stdout.lines()[2] == "unknown    unknown   unknown  unsettled  top"
  })
}

const change_warning = "Each folder is counted as it was when it was read. Anything moved, linked, removed or resized during the run can be missed or counted twice."

test "every final report warns of changes, however the run ends" with scenarios {
  with_tool(() => {
    if each(false, true) { main_host().edit_disk(disk => disk.denied.push("top/b/c")) }
    for options in ["", "-w 0 --plain", "-q -n 0", "-t 0s"] {
      expect run_command("top {options}").stdout.contains(change_warning)
    }
  })
}

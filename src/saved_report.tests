// Whole runs with --save, on a simulated machine. saving.tests has the save by itself.
import unix
import server/scenarios { CommandResult, main_host, run_command, start_command }
import ./hanging { with_a_hang }
import ./main
import ./rows { brief_rows, change_warning }

// The folder `out` is beside the tree, and is empty.
fn with_out(scene: fn()) {
  files: List<(Str, [u8])> = [("t/a/f", [u8(0); 3000]), ("t/b/g", [u8(0); 5000])]
  scenarios.run(main.main, autostart: false, files: files, () => {
    main_host().edit_disk(disk => { disk.folders["out"] = true })
    scene()
  })
}

fn files_in_out() -> List<(Text, Text)> {
  main_host()
    .edit_disk(disk => disk.files.keys())
    .filter(path => path.starts_with("out/"))
    .map(path => (path, scenarios.read_file(path) else panic("it was listed")))
}

test "the saved report is the printed one, and is all that's left in its folder" with scenarios {
  with_out(() => {
    if each(false, true) { scenarios.write_file("out/r.txt", "x".repeat(100_000)) }
    ran = run_command("--plain --save out/r.txt t")
    expect ran.exit_code == 0 and ran.stderr == "" and brief_rows(ran.stdout)[0] == "8000 2 exact t"
    expect files_in_out() == [("out/r.txt", ran.stdout)]
  })
}

test "the saved report names a gap, and the exit code is 1" with scenarios {
  with_out(() => {
    main_host().edit_disk(disk => disk.denied.push("t/b"))
    ran = run_command("--plain --save out/r.txt t")
    expect ran.exit_code == 1
      and ran.stdout.contains("1 gap of unknown size:\n  t/b: can't be read")
    expect files_in_out() == [("out/r.txt", ran.stdout)]
  })
}

test "a run that can't start leaves the old report" with scenarios {
  with_out(() => {
    scenarios.write_file("out/r.txt", "old")
    ran = run_command("--save out/r.txt {each("missing", "--check-ranges 20")}")
    expect ran.exit_code == 2 and ran.stdout == "" and files_in_out() == [("out/r.txt", "old")]
  })
}

test "a place that can't take the report is refused before the survey" with scenarios {
  with_out(() => {
    scenarios.write_file("out/r.txt", "old")
    (file, why) = each(
      ("out", "it's a folder"),
      ("nowhere/r.txt", "no such file or folder"),
      ("out/r.txt/x", "it isn't a folder"),
      ("out/denied", "access is denied"),
      ("out/r.txt", "the disk is full"),
    )

    main_host().edit_disk(disk => {
      disk.denied = ["out/denied", "t/b"]  // A survey would name this gap.
      disk.free_bytes = 0
    })

    expect run_command("--save {file} t") == CommandResult {
      exit_code: 2,
      stderr: "treesize: {file}: the report can't be saved there: {why}\n",
    }

    expect files_in_out() == [("out/r.txt", "old")]
  })
}

test "a report isn't saved inside the tree, which is left untouched" with scenarios {
  with_out(() => {
    (file, top) = each(("t/r.txt", "t"), ("t/a/f", "t/"), ("out/../t/a/r", "t"), ("r.txt", "."))
    before = main_host().edit_disk(disk => disk.changes_tried)
    expect run_command("--save {file} {top}") == CommandResult {
      exit_code: 2,
      stderr: "treesize: {file}: the report can't be saved there: it's inside the tree, which a survey never changes\n",
    }

    expect main_host().edit_disk(disk => disk.changes_tried) == before
  })
}

test "a report can be saved beside the top, or on another file system below it" with scenarios {
  with_out(() => {
    main_host().edit_disk(disk => disk.mount("t/b"))
    file = each("t.txt", "t/../r.txt", "t/b/r.txt")
    ran = run_command("--plain --save {file} t")
    expect ran.exit_code == 0 and brief_rows(ran.stdout)[0] == "3000 1 exact t"
    expect scenarios.read_file(file.trim_prefix("t/../")) == ran.stdout
  })
}

test "without --save, it changes nothing on the disk" with scenarios {
  with_out(() => {
    before = main_host().edit_disk(disk => disk.changes_tried)
    expect run_command("t").exit_code == 0
    expect main_host().edit_disk(disk => disk.changes_tried) == before
  })
}

test "the old report stays until a signal or the time limit gets a new one" with scenarios {
  (signal, heading, code) =
    each((some(unix.SignalKind.term), "Interrupted", 143), (none, "Out of time", 4))

  with_a_hang("-t 5s --save r.txt", run => {
    scenarios.write_file("r.txt", "old")
    expect run.wait_for_exit(4s) is none and scenarios.read_file("r.txt") == "old"
    if signal is some(kind) { run.signal(kind) }
    expect run.wait_for_exit(2s) == code and run.stdout().starts_with(heading)
    expect scenarios.read_file("r.txt") == run.stdout()
  })
}

test "if the save fails, the report is still printed, and it exits with 3" with scenarios {
  with_a_hang("-t 5s --save r.txt", run => {
    scenarios.write_file("r.txt", "old")
    scenarios.set_disk_fault(each(:full, :error))
    if each(false, true) {
      expect run.wait_for_exit(4s) is none
      run.signal(:term)
    }

    expect run.wait_for_exit(7s) == 3 and run.stdout().contains(change_warning)
    expect run.stderr().contains("treesize: r.txt: the report wasn't saved: ")
    expect scenarios.read_file("r.txt") == "old"
  })
}

test "a finished run whose folder has gone prints its report, and exits with 3" with scenarios {
  with_a_hang("-q -w 0 --save out/r.txt", run => {
    main_host().edit_disk(disk => { disk.folders["out"] = true })
    expect run.wait_for_exit(4s) is none
    main_host().edit_disk(disk => { _ = disk.folders.swap_remove("out") })
    expect run.wait_for_exit(6m) == 3 and run.stdout().starts_with("Done")
    expect run.stderr() == "treesize: out/r.txt: the report wasn't saved: no such file or folder\n"
  })
}

test "if the printing fails, the report is still saved, and it exits with 3" with scenarios {
  with_a_hang("-t 5s --save r.txt", run => {
    run.close_output()
    expect run.wait_for_exit(7s) == 3 and run.stderr().contains("treesize: the report was lost")
    expect (scenarios.read_file("r.txt") else "").contains(change_warning)
  })
}

test "two runs that save at once both succeed, and the file holds one whole report" with scenarios {
  with_out(() => {
    // This tries orders and delays. saving.tests has the kills and the failing disks.
    simulate(except: [:crash, :power_loss, :error], () => {
      runs = ["t/a", "t/b"].map(top => start_command("--save out/r.txt {top}"))
      expect runs.all(run => run.wait_for_exit(1m) == 0)
      expect runs.any(run => files_in_out() == [("out/r.txt", run.stdout())])
    })
  })
}

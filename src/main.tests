// These tests run the real main on a simulated machine.
import file_details
import sim
import tasks
import server/scenarios { CommandResult, HostProcess, main_host, run_command, start_command }
import ./exploring { Job }
import ./made_up { MadeUpTree }
import ./mail { MailTree }
import ./rows { brief_rows, rows_of }
import ./tally { Facts }
import ./threads { answer_and_quit }
import ./tree { Obstacle }

fn with_tool(scene: fn()) {
  files: List<(Str, [u8])> = [("top/a/one", "12345"), ("top/b/two", "12"), ("top/b/c/three", "1")]
  scenarios.run(main, autostart: false, files: files, scene)
}

test "a small tree gets its exact count, and the report explains hard links" with scenarios {
  with_tool(() => {
    expect run_command("top") == CommandResult {
      stdout: """
        Done after 0s and 2 descents, having read 3 files in 4 folders.
        ALLOCATED  APPARENT  FILES  STATE  FOLDER
        17.5 KiB   8 B       3      exact  top
        9.00 KiB   3 B       2      exact  top/b
        4.50 KiB   5 B       1      exact  top/a

        Each folder is counted as it was when it was read. Anything moved, linked, removed or resized during the run can be missed or counted twice.

        Files read that have more than one name: 0.
        Each name counts as a file, and a hard-linked file's size is shared among its names. Those
        outside the tree take their shares with them, so links from outside pull the estimate down.
        The same goes for a branch, so its size isn't what deleting it would free.

        """,
    }
  })
}

test "an unreadable folder is reported twice over, and the exit code is 1" with scenarios {
  with_tool(() => {
    main_host().edit_disk(disk => disk.denied.push("top/b/c"))
    ran = run_command("top")
    expect ran.exit_code == 1
    expect ran.stderr == "treesize: top/b/c: can't be read (access is denied)\n"
    expect ran.stdout.contains("1 gap of unknown size:\n  top/b/c: can't be read")
  })
}

test "a mount point is named, and isn't an error" with scenarios {
  with_tool(() => {
    main_host().edit_disk(disk => disk.mount("top/b"))
    ran = run_command("top/ --plain")
    expect ran.exit_code == 0 and ran.stdout.lines()[2] == "8704       5         1      exact  top/"
    expect ran.stdout.contains("Skipped:\n  top/b: another file system or mount, not entered\n")
  })
}

test "an empty folder has one exact row, with just its own space" with scenarios {
  with_tool(() => {
    main_host().edit_disk(disk => { disk.folders["empty"] = true })
    ran = run_command("--plain empty")
    expect ran.exit_code == 0 and ran.stderr == ""
    expect ran.stdout.cut_text("\n\n").0 == """
      Done after 0s and 1 descent, having read 0 files in 1 folder.
      ALLOCATED  APPARENT  FILES  STATE  FOLDER
      4096       0         0      exact  empty
      """
  })
}

test "the report names ten mount points, and standard error names them all" with scenarios {
  mounts = List.filled_by(12, index => "many/{index}")
  described = mounts.map(mount => "{mount}: another file system or mount, not entered")
  with_tool(() => {
    for mount in mounts {
      scenarios.write_file("{mount}/file", "abc")
      main_host().edit_disk(disk => disk.mount(mount))
    }

    ran = run_command("--plain many")
    expect ran.exit_code == 0 and brief_rows(ran.stdout) == ["0 0 exact many"]
    expect ran.stderr.lines().map(line => copy line).sorted()
      == described.map(line => "treesize: {line}").sorted()

    skipped = ran.stdout.split_text("\n\n")[1].lines()
    expect skipped.size == 12 and skipped[0] == "Skipped:"
    expect described.count(line => skipped.has("  {line}")) == 10
    expect skipped[11] == "  and 2 more, named on standard error"
  })
}

test "a top that's missing or isn't a folder gets one line, and no report" with scenarios {
  (top, complaint) = each(
    ("'no\nsuch'", `no\x0asuch: no such file or folder`),
    ("top/a/one", "top/a/one: it isn't a folder"),
  )

  with_tool(() => {
    expect run_command(top) == CommandResult { exit_code: 2, stderr: "treesize: {complaint}\n" }
  })
}

test "a wrong command line exits with 2" with scenarios {
  with_tool(() => {
    expect run_command("x")
      == CommandResult { exit_code: 2, stderr: "treesize: x: no such file or folder\n" }
    for arguments in [
      "",
      "top/a/one",
      "top -w 101",
      "top -w nan",
      "top -n -1",
      "top --cache 0",
      "top -d 0",
      "top -d 9",
      "top -d two",
      "top --depth 1.5",
      "--check-ranges 19",
      "top --check-ranges 20",
    ] {
      ran = run_command(arguments)
      expect ran.exit_code == 2 and ran.stdout.is_empty()
    }
  })
}

test "with no time at all, it says that it has no figure" with scenarios {
  with_tool(() => {
    ran = run_command("top --time-limit 0s")
    expect ran.exit_code == 4 and ran.stdout.starts_with("Out of time after 0s and 0 descents")
    expect ran.stdout.lines()[2] == "unknown    unknown   unknown  unsettled  top"
  })
}

const change_warning = "Each folder is counted as it was when it was read. Anything moved, linked, removed or resized during the run can be missed or counted twice."

test "every final report warns of changes, however the run ends" with scenarios {
  with_tool(() => {
    if each(false, true) { main_host().edit_disk(disk => disk.denied.push("top/b/c")) }
    for options in ["", "-w 0 --plain", "-q -n 0", "-t 0s"] {
      expect run_command("top {options}").stdout.contains(change_warning)
    }
  })
}

fn make_links() {
  if io.exists("t/b/q") { return }
  io.make_folders("t/b/q")
  file_details.make_hard_link("t/b/p/f", "t/b/q/f")
  file_details.make_symlink("../a", "t/b/link")
}

// A scene can't make links, so the first run does.
fn main_with_links() -> u8 {
  make_links() catch e { panic("the links weren't made: {e}") }
  main()
}

fn with_tree_t(scene: fn()) {
  scenarios.run(main_with_links, autostart: false, () => {
    for (path, size) in [
      ("a/x/f", 400_000),
      ("a/y/f", 200_000),
      ("a/y/deep/f", 100_000),
      ("a/z/f", 100_000),
      ("a/note", 50_000),
      ("b/p/f", 600_000),
    ] {
      scenarios.write_file("t/{path}", "x".repeat(size))
    }

    scene()
  })
}

const three_levels_of_t: List<Text> = [
  "1450004 8 exact t",
  "850000 5 exact t/a",
  "400000 1 exact t/a/x",
  "300000 2 exact t/a/y",
  "100000 1 exact t/a/y/deep",
  "100000 1 exact t/a/z",
  "600004 3 exact t/b",
  "300000 1 exact t/b/p",
  "300000 1 exact t/b/q",
]

test "each listed branch is followed by its own biggest subfolders" with scenarios {
  all = three_levels_of_t
  with_tree_t(() => {
    for (options, rows) in [
      ("-d 2 -n 2", all[..4] + all[6..]),
      ("-d 3 -n 3", all),
      ("--depth 8 -n 3", all),
      ("-d 2 -n 1", copy all[..3]),
      ("-d 2 -n 0", copy all[..1]),
    ] {
      for seed in 0..4 {
        ran = run_command("--plain -w 0 --seed {seed} {options} t")
        expect ran.exit_code == 0 and brief_rows(ran.stdout) == rows
      }
    }
  })
}

test "a deep gap marks the rows that it's in, and has none of its own" with scenarios {
  with_tree_t(() => {
    main_host().edit_disk(disk => disk.denied.push("t/a/y/deep"))
    ran = run_command("--plain -w 0 -d 3 -n 3 {each("", "--settle-branches ")}t")
    expect ran.exit_code == 1
    expect ran.stdout.contains("1 gap of unknown size:\n  t/a/y/deep: can't be read")
    expect brief_rows(ran.stdout)
      == [
        "at least 1350004 at least 7 counted, with gaps t",
        "at least 750000 at least 4 counted, with gaps t/a",
        three_levels_of_t[2],
        "at least 200000 at least 1 counted, with gaps t/a/y",
      ] + three_levels_of_t[5..]
  })
}

// Picks out one job, by how many come before it.
locked port ChosenJob = Countdown { is_due }

type Countdown { jobs_before: Int }

fn Countdown.is_due(edit self) -> Bool {
  @jobs_before -= 1
  @jobs_before == -1
}

const tree_folders = 500

fn made_up_top() -> Top { Top { path: "top", device: -1 } }

// A scene sets these to tell a made-up tree how to misbehave.
fn number_from(variable: Literal) -> Int {
  Env.get(variable)?.to_int() else panic("the scene gives a number")
}

fn hang() { _ = tasks.uncanceled(forever, () => tasks.sleep(5m)) }

// Surveys a made-up tree. The job whose number is in HUNG_JOB hangs for five minutes.
// A scene's stalled disk would stop the whole scene, so test/stall.py tries calls that really
// block.
fn main_with_a_hang() -> u8 {
  options = cli.read<Options>("treesize") catch e { return cli.report(e) }
  with ChosenJob = Countdown { jobs_before: number_from("HUNG_JOB") } {
    answer_and_quit("top", made_up_top(), options, job => {
      if ChosenJob.is_due() { hang() }
      with Tree = MadeUpTree.new(:even, tree_folders) { explore(job) }
    })
  }
}

// The last two are in rounds that have other jobs too.
fn with_a_hang(options: Str, scene: fn(HostProcess)) {
  job = each(0, 1, 100, 215)
  scenarios.run(main_with_a_hang, autostart: false, () => {
    scene(start_command("HUNG_JOB={job} top --seed 1 {options}"))
  })
}

fn expect_left_unread(report: Str) {
  expect report.lines()[2].ends_with("unsettled  top") and not report.contains("gap")
}

test "whichever job hangs, the time limit gets a report within 2 s" with scenarios {
  with_a_hang(each("-t 5s", "-t 5s -q"), run => {
    expect run.wait_for_exit(7s) == 4 and run.stdout().starts_with("Out of time after 5s")
    expect_left_unread(run.stdout())
  })
}

test "whichever job hangs, a signal gets a report within 2 s" with scenarios {
  signal: unix.SignalKind = each(:int, :term, :hup)
  with_a_hang(each("", "-t 1h"), run => {
    expect run.wait_for_exit(10s) is none
    run.signal(signal)
    expect run.wait_for_exit(2s) == Int(signal.exit_code())
    expect run.stdout().starts_with("Interrupted after 10s")
    expect_left_unread(run.stdout())
  })
}

test "whichever job hangs, it keeps its schedule, and waits for the exact count" with scenarios {
  files = MadeUpTree.new(:even, tree_folders).exact_total(:files)
  with_a_hang("--plain", run => {
    expect run.wait_for_exit(6m) == 0 and run.stdout().starts_with("Done after 5m")
    expect brief_rows(run.stdout())[0].ends_with(" {files} exact top")

    times = run.stderr().lines().filter_map(line => {
      line.strip_prefix("So far, after ").map(rest => copy rest.cut(' ').0)
    })

    expect times == ["1s", "2s", "4s", "8s", "16s", "32s", "1m04s", "2m04s", "3m04s", "4m04s"]
  })
}

fn is_aimed(job: Job) -> Bool { job is :descend(arrival, _, _, _) and arrival.from_level > 0 }

// Surveys the mail tree, and hangs once the whole of it is settled: in its 3,000th job, or sooner
// in one that's aimed at a branch.
fn main_with_a_late_hang() -> u8 {
  options = cli.read<Options>("treesize") catch e { return cli.report(e) }
  tree = MailTree.new(mail.usual_users())
  with ChosenJob = Countdown { jobs_before: 3000 } {
    answer_and_quit("top", made_up_top(), options, job => {
      if ChosenJob.is_due() or is_aimed(job) { hang() }
      with Tree = copy tree { explore(job) }
    })
  }
}

test "unsettled branches are counted, and make it exit with 4, only if it was to settle them"
    with scenarios {
  set_time_limit(120s)
  (options, paragraph, code) = each(
    ("-n 3 --settle-branches", "Listed branches that are unsettled: 3.", 4),
    ("-n 3 -w 1 --settle-branches", "Listed branches that are unsettled: 3.", 4),
    ("-n 1 -d 2 --settle-branches", "Listed branches that are unsettled: 2.", 4),
    ("-n 0 -w 1 --settle-branches", "Ranges are in brackets.", 0),
    ("-n 3 -w 1", "Ranges are in brackets.", 0),
  )

  scenarios.run(main_with_a_late_hang, autostart: false, () => {
    run = start_command("top --seed 1 -t 5s {options}")
    expect run.wait_for_exit(7s) == code and run.stdout().starts_with("Out of time after 5s")
    expect brief_rows(run.stdout())[0].ends_with(" settled top")
    expect run.stdout().contains("\n\n{paragraph}")
    expect run.stdout().contains("Listed branches") == (code == 4)
    expect not run.stderr().contains("Listed branches")
  })
}

test "a signal gets a report within 2 s while it's settling the branches" with scenarios {
  set_time_limit(120s)
  scenarios.run(main_with_a_late_hang, autostart: false, () => {
    run = start_command("top --seed 1 -n 3 --settle-branches")
    expect run.wait_for_exit(10s) is none
    run.signal(:int)
    expect run.wait_for_exit(2s) == 130 and run.stdout().starts_with("Interrupted after 10s")
    expect run.stdout().contains("\n\nListed branches that are unsettled: 3.\n\n")
  })
}

// The folder `out` is beside the tree, and is empty.
fn with_out(scene: fn()) {
  files: List<(Str, [u8])> = [("t/a/f", [u8(0); 3000]), ("t/b/g", [u8(0); 5000])]
  scenarios.run(main, autostart: false, files: files, () => {
    main_host().edit_disk(disk => { disk.folders["out"] = true })
    scene()
  })
}

fn files_in_out() -> List<(Text, Text)> {
  main_host()
    .edit_disk(disk => disk.files.keys())
    .filter(path => path.starts_with("out/"))
    .map(path => (path, scenarios.read_file(path) else panic("it was listed")))
}

test "the saved report is the printed one, and is all that's left in its folder" with scenarios {
  with_out(() => {
    if each(false, true) { scenarios.write_file("out/r.txt", "x".repeat(100_000)) }
    ran = run_command("--plain --save out/r.txt t")
    expect ran.exit_code == 0 and ran.stderr == "" and brief_rows(ran.stdout)[0] == "8000 2 exact t"
    expect files_in_out() == [("out/r.txt", ran.stdout)]
  })
}

test "the saved report names a gap, and the exit code is 1" with scenarios {
  with_out(() => {
    main_host().edit_disk(disk => disk.denied.push("t/b"))
    ran = run_command("--plain --save out/r.txt t")
    expect ran.exit_code == 1
      and ran.stdout.contains("1 gap of unknown size:\n  t/b: can't be read")
    expect files_in_out() == [("out/r.txt", ran.stdout)]
  })
}

test "a run that can't start leaves the old report" with scenarios {
  with_out(() => {
    scenarios.write_file("out/r.txt", "old")
    ran = run_command("--save out/r.txt {each("missing", "--check-ranges 20")}")
    expect ran.exit_code == 2 and ran.stdout == "" and files_in_out() == [("out/r.txt", "old")]
  })
}

test "a place that can't take the report is refused before the survey" with scenarios {
  with_out(() => {
    scenarios.write_file("out/r.txt", "old")
    (file, why) = each(
      ("out", "it's a folder"),
      ("nowhere/r.txt", "no such file or folder"),
      ("out/r.txt/x", "it isn't a folder"),
      ("out/denied", "access is denied"),
      ("out/r.txt", "the disk is full"),
    )

    main_host().edit_disk(disk => {
      disk.denied = ["out/denied", "t/b"]  // A survey would name this gap.
      disk.free_bytes = 0
    })

    expect run_command("--save {file} t") == CommandResult {
      exit_code: 2,
      stderr: "treesize: {file}: the report can't be saved there: {why}\n",
    }

    expect files_in_out() == [("out/r.txt", "old")]
  })
}

test "a report isn't saved inside the tree, which is left untouched" with scenarios {
  with_out(() => {
    (file, top) = each(("t/r.txt", "t"), ("t/a/f", "t/"), ("out/../t/a/r", "t"), ("r.txt", "."))
    before = main_host().edit_disk(disk => disk.changes_tried)
    expect run_command("--save {file} {top}") == CommandResult {
      exit_code: 2,
      stderr: "treesize: {file}: the report can't be saved there: it's inside the tree, which a survey never changes\n",
    }

    expect main_host().edit_disk(disk => disk.changes_tried) == before
  })
}

test "a report can be saved beside the top, or on another file system below it" with scenarios {
  with_out(() => {
    main_host().edit_disk(disk => disk.mount("t/b"))
    file = each("t.txt", "t/../r.txt", "t/b/r.txt")
    ran = run_command("--plain --save {file} t")
    expect ran.exit_code == 0 and brief_rows(ran.stdout)[0] == "3000 1 exact t"
    expect scenarios.read_file(file.trim_prefix("t/../")) == ran.stdout
  })
}

test "without --save, it changes nothing on the disk" with scenarios {
  with_out(() => {
    before = main_host().edit_disk(disk => disk.changes_tried)
    expect run_command("t").exit_code == 0
    expect main_host().edit_disk(disk => disk.changes_tried) == before
  })
}

test "the old report stays until a signal or the time limit gets a new one" with scenarios {
  (signal, heading, code) =
    each((some(unix.SignalKind.term), "Interrupted", 143), (none, "Out of time", 4))

  with_a_hang("-t 5s --save r.txt", run => {
    scenarios.write_file("r.txt", "old")
    expect run.wait_for_exit(4s) is none and scenarios.read_file("r.txt") == "old"
    if signal is some(kind) { run.signal(kind) }
    expect run.wait_for_exit(2s) == code and run.stdout().starts_with(heading)
    expect scenarios.read_file("r.txt") == run.stdout()
  })
}

test "if the save fails, the report is still printed, and it exits with 3" with scenarios {
  with_a_hang("-t 5s --save r.txt", run => {
    scenarios.write_file("r.txt", "old")
    scenarios.set_disk_fault(each(:full, :error))
    if each(false, true) {
      expect run.wait_for_exit(4s) is none
      run.signal(:term)
    }

    expect run.wait_for_exit(7s) == 3 and run.stdout().contains(change_warning)
    expect run.stderr().contains("treesize: r.txt: the report wasn't saved: ")
    expect scenarios.read_file("r.txt") == "old"
  })
}

test "a finished run whose folder has gone prints its report, and exits with 3" with scenarios {
  with_a_hang("-q -w 0 --save out/r.txt", run => {
    main_host().edit_disk(disk => { disk.folders["out"] = true })
    expect run.wait_for_exit(4s) is none
    main_host().edit_disk(disk => { _ = disk.folders.swap_remove("out") })
    expect run.wait_for_exit(6m) == 3 and run.stdout().starts_with("Done")
    expect run.stderr() == "treesize: out/r.txt: the report wasn't saved: no such file or folder\n"
  })
}

test "if the printing fails, the report is still saved, and it exits with 3" with scenarios {
  with_a_hang("-t 5s --save r.txt", run => {
    run.close_output()
    expect run.wait_for_exit(7s) == 3 and run.stderr().contains("treesize: the report was lost")
    expect (scenarios.read_file("r.txt") else "").contains(change_warning)
  })
}

test "two runs that save at once both succeed, and the file holds one whole report" with scenarios {
  with_out(() => {
    // This tries orders and delays. saving.tests has the kills and the failing disks.
    simulate(except: [:crash, :power_loss, :error], () => {
      runs = ["t/a", "t/b"].map(top => start_command("--save out/r.txt {top}"))
      expect runs.all(run => run.wait_for_exit(1m) == 0)
      expect runs.any(run => files_in_out() == [("out/r.txt", run.stdout())])
    })
  })
}

// The surrounding tree, but with this many names in any folder that's listed, and then more. The
// first few folders may be spared.
type FloodedTree { names_left: Int, folders_to_spare: Int = 0 }

FloodedTree is Tree {
  fn go_to_top(self) -> Facts fails Obstacle { Tree.go_to_top() }
  fn enter(self, names: [u8]) -> Facts fails Obstacle { Tree.enter(names) }

  fn step_in(self, name: [u8], inspected: Facts?) -> Facts fails Obstacle {
    Tree.step_in(name, inspected)
  }

  fn step_out(self) { Tree.step_out() }
  fn inspect(self, name: [u8]) -> Facts fails Obstacle { Tree.inspect(name) }
  fn confirm(self) fails Obstacle { Tree.confirm() }

  // The last of those names come just after the time limit.
  fn list_more(edit self, from_start: Bool) -> List<unix.Entry> fails Obstacle {
    if from_start { @folders_to_spare -= 1 }
    if @folders_to_spare >= 0 { return Tree.list_more(from_start) }

    count = min(@names_left, 1000)
    @names_left -= count
    if @names_left == 0 { sim.block_core(4.1s) }
    List.filled(count, unix.Entry { name: copy "f0".bytes, kind: :file })
  }
}

// Surveys the mail tree, in which the first folder that FLOODED_JOB lists has NAMES names. If HANGS
// is set, that job then hangs.
fn main_with_a_flood() -> u8 {
  options = cli.read<Options>("treesize") catch e { return cli.report(e) }
  tree = MailTree.new(mail.usual_users())
  names = number_from("NAMES")
  hangs = Env.get("HANGS") is not none
  with ChosenJob = Countdown { jobs_before: number_from("FLOODED_JOB") } {
    answer_and_quit("top", made_up_top(), options, job => {
      with Tree = copy tree {
        if not ChosenJob.is_due() { return explore(job) }

        _ = tasks.sleep(1s)  // The rest of the round goes first, so that each run reads the same.
        findings = with Tree = FloodedTree { names_left: names } { explore(job) }
        if hangs { hang() }
        findings
      }
    })
  }
}

fn report_on_flood(job_number: Int, names: Int, hangs: Bool) -> (Text, Int?) {
  variables = "FLOODED_JOB={job_number} NAMES={names}{if hangs { " HANGS=yes" } else { "" }}"
  run = start_command("{variables} -q --plain -w 1 -d 3 -n 1000 -t 5s --seed 1 top")
  code = run.wait_for_exit(7s)
  (run.stdout(), code)
}

fn without_top(cell: Str) -> Text { "{cell.cut('-').0}-?)" }

// The whole tree has about 800,000 files, and has settled by the last of these jobs.
test "from 10,000 names, a partly listed folder is named, and unsettles just the rows that it's 5% of"
    with scenarios {
  set_time_limit(300s)
  (job_number, hangs) = each((1, false), (40, true), (700, false), (3000, false), (3000, true))
  scenarios.run(main_with_a_flood, autostart: false, () => {
    (unnamed, unnamed_code) = report_on_flood(job_number, 9_999, hangs)
    expect not unnamed.contains("may leave") and (unnamed_code == 0) == (job_number == 3000)

    for names in [10_000, 12_000, 60_000] {
      (report, code) = report_on_flood(job_number, names, hangs)
      (_, some(rest)) = report.cut_text("{names.with_commas()} names of ") else panic("no note")
      (folder, some(warning)) = rest.lines()[0].cut(',') else panic("no warning")
      expect warning.ends_with("the figures may leave it out.") and not report.contains("gap")

      var rows = rows_of(unnamed)
      for edit row in rows {
        if not "{folder}/".starts_with("{row.path}/") { continue }
        if row.files.cut(' ').0.to_int() is some(files) and names * 20 <= files { continue }

        row.allocated = without_top(row.allocated)
        row.apparent = without_top(row.apparent)
        row.files = without_top(row.files)
        row.state = "unsettled"
      }

      expect rows_of(report) == rows
      expect (code == 0) == (job_number == 3000 and names < 40_000) and (code == 0 or code == 4)
    }
  })
}

// Surveys a mail tree with so many users that a few are left for one round of aimed descents. The
// first aimed descent reaches its user, and then lists NAMES names below.
fn main_with_a_late_flood() -> u8 {
  options = cli.read<Options>("treesize") catch e { return cli.report(e) }
  tree = MailTree.new(mail.usual_users() + mail.usual_users())
  names = number_from("NAMES")
  with ChosenJob = Countdown { jobs_before: 0 } {
    answer_and_quit("top", made_up_top(), options, job => {
      with Tree = copy tree {
        if not (is_aimed(job) and ChosenJob.is_due()) { return explore(job) }

        _ = tasks.sleep(1s)
        with Tree = FloodedTree { names_left: names, folders_to_spare: 1 } { explore(job) }
      }
    })
  }
}

// The whole tree has about 1,600,000 files.
test "a run isn't done if the round that reaches its last folder leaves the whole tree unsettled"
    with scenarios {
  set_time_limit(120s)
  (names, heading, code) = each((12_000, "Done", 0), (100_000, "Out of time", 4))
  scenarios.run(main_with_a_late_flood, autostart: false, () => {
    run = start_command("NAMES={names} -q -n 0 --settle-branches -t 5s --seed 1 top")
    expect run.wait_for_exit(7s) == code and run.stdout().starts_with(heading)
    expect run.stdout().contains("after listing {names.with_commas()} names of top/")
  })
}

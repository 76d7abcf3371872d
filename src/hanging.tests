// The time limit, signals and running estimates while a job hangs, on a simulated machine.
import unix
import server/scenarios { HostProcess, start_command }
import ./exploring { explore }
import ./made_up { MadeUpTree }
import ./mail { MailTree }
import ./rigged { ChosenJob, Countdown, answer_with, hang, is_aimed, number_from }
import ./rows { brief_rows }
import ./tree { Tree }

const tree_folders = 500

// Surveys a made-up tree. The job whose number is in HUNG_JOB hangs for five minutes.
// A scene's stalled disk would stop the whole scene, so test/stall.py tries calls that really
// block.
fn main_with_a_hang() -> u8 {
  with ChosenJob = Countdown { jobs_before: number_from("HUNG_JOB") } {
    answer_with(job => {
      if ChosenJob.is_due() { hang() }
      with Tree = MadeUpTree.new(:even, tree_folders) { explore(job) }
    })
  }
}

// The last two are in rounds that have other jobs too.
pub fn with_a_hang(options: Str, scene: fn(HostProcess)) {
  job = each(0, 1, 100, 215)
  scenarios.run(main_with_a_hang, autostart: false, () => {
    scene(start_command("HUNG_JOB={job} top --seed 1 {options}"))
  })
}

fn expect_left_unread(report: Str) {
  expect report.lines()[2].ends_with("unsettled  top") and not report.contains("gap")
}

test "whichever job hangs, the time limit gets a report within 2 s" with scenarios {
  with_a_hang(each("-t 5s", "-t 5s -q"), run => {
    expect run.wait_for_exit(7s) == 4 and run.stdout().starts_with("Out of time after 5s")
    expect_left_unread(run.stdout())
  })
}

test "whichever job hangs, a signal gets a report within 2 s" with scenarios {
  signal: unix.SignalKind = each(:int, :term, :hup)
  with_a_hang(each("", "-t 1h"), run => {
    expect run.wait_for_exit(10s) is none
    run.signal(signal)
    expect run.wait_for_exit(2s) == Int(signal.exit_code())
    expect run.stdout().starts_with("Interrupted after 10s")
    expect_left_unread(run.stdout())
  })
}

test "whichever job hangs, it keeps its schedule, and waits for the exact count" with scenarios {
  files = MadeUpTree.new(:even, tree_folders).exact_total(:files)
  with_a_hang("--plain", run => {
    expect run.wait_for_exit(6m) == 0 and run.stdout().starts_with("Done after 5m")
    expect brief_rows(run.stdout())[0].ends_with(" {files} exact top")

    times = run.stderr().lines().filter_map(line => {
      line.strip_prefix("So far, after ").map(rest => copy rest.cut(' ').0)
    })

    expect times == ["1s", "2s", "4s", "8s", "16s", "32s", "1m04s", "2m04s", "3m04s", "4m04s"]
  })
}

// Surveys the mail tree, and hangs once the whole of it is settled: in its 3,000th job, or sooner
// in one that's aimed at a branch.
fn main_with_a_late_hang() -> u8 {
  tree = MailTree.new(mail.usual_users())
  with ChosenJob = Countdown { jobs_before: 3000 } {
    answer_with(job => {
      if ChosenJob.is_due() or is_aimed(job) { hang() }
      with Tree = copy tree { explore(job) }
    })
  }
}

test "unsettled branches are counted, and make it exit with 4, only if it was to settle them"
    with scenarios {
  set_time_limit(120s)
  (options, paragraph, code) = each(
    ("-n 3 --settle-branches", "Listed branches that are unsettled: 3.", 4),
    ("-n 3 -w 1 --settle-branches", "Listed branches that are unsettled: 3.", 4),
    ("-n 1 -d 2 --settle-branches", "Listed branches that are unsettled: 2.", 4),
    ("-n 0 -w 1 --settle-branches", "Ranges are in brackets.", 0),
    ("-n 3 -w 1", "Ranges are in brackets.", 0),
  )

  scenarios.run(main_with_a_late_hang, autostart: false, () => {
    run = start_command("top --seed 1 -t 5s {options}")
    expect run.wait_for_exit(7s) == code and run.stdout().starts_with("Out of time after 5s")
    expect brief_rows(run.stdout())[0].ends_with(" settled top")
    expect run.stdout().contains("\n\n{paragraph}")
    expect run.stdout().contains("Listed branches") == (code == 4)
    expect not run.stderr().contains("Listed branches")
  })
}

test "a signal gets a report within 2 s while it's settling the branches" with scenarios {
  set_time_limit(120s)
  scenarios.run(main_with_a_late_hang, autostart: false, () => {
    run = start_command("top --seed 1 -n 3 --settle-branches")
    expect run.wait_for_exit(10s) is none
    run.signal(:int)
    expect run.wait_for_exit(2s) == 130 and run.stdout().starts_with("Interrupted after 10s")
    expect run.stdout().contains("\n\nListed branches that are unsettled: 3.\n\n")
  })
}

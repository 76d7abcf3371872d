// Runs that are cut short as they list a huge folder, on a simulated machine.
import sim
import tasks
import unix
import server/scenarios { start_command }
import ./exploring { explore }
import ./mail { MailTree }
import ./rigged { ChosenJob, Countdown, answer_with, hang, is_aimed, number_from }
import ./rows { rows_of }
import ./tally { Facts }
import ./tree { Obstacle, Tree }

// The surrounding tree, but with this many names in any folder that's listed, and then more. The
// first few folders may be spared.
type FloodedTree { names_left: Int, folders_to_spare: Int = 0 }

FloodedTree is Tree {
  fn go_to_top(self) -> Facts fails Obstacle { Tree.go_to_top() }
  fn enter(self, names: [u8]) -> Facts fails Obstacle { Tree.enter(names) }

  fn step_in(self, name: [u8], inspected: Facts?) -> Facts fails Obstacle {
    Tree.step_in(name, inspected)
  }

  fn step_out(self) { Tree.step_out() }
  fn inspect(self, name: [u8]) -> Facts fails Obstacle { Tree.inspect(name) }
  fn confirm(self) fails Obstacle { Tree.confirm() }

  // The last of those names come just after the time limit.
  fn list_more(edit self, from_start: Bool) -> List<unix.Entry> fails Obstacle {
    if from_start { @folders_to_spare -= 1 }
    if @folders_to_spare >= 0 { return Tree.list_more(from_start) }

    count = min(@names_left, 1000)
    @names_left -= count
    if @names_left == 0 { sim.block_core(4.1s) }
    List.filled(count, unix.Entry { name: copy "f0".bytes, kind: :file })
  }
}

// Surveys the mail tree, in which the first folder that FLOODED_JOB lists has NAMES names. If HANGS
// is set, that job then hangs.
fn main_with_a_flood() -> u8 {
  tree = MailTree.new(mail.usual_users())
  names = number_from("NAMES")
  hangs = Env.get("HANGS") is not none
  with ChosenJob = Countdown { jobs_before: number_from("FLOODED_JOB") } {
    answer_with(job => {
      with Tree = copy tree {
        if not ChosenJob.is_due() { return explore(job) }

        _ = tasks.sleep(1s)  // The rest of the round goes first, so that each run reads the same.
        findings = with Tree = FloodedTree { names_left: names } { explore(job) }
        if hangs { hang() }
        findings
      }
    })
  }
}

fn report_on_flood(job_number: Int, names: Int, hangs: Bool) -> (Text, Int?) {
  variables = "FLOODED_JOB={job_number} NAMES={names}{if hangs { " HANGS=yes" } else { "" }}"
  run = start_command("{variables} -q --plain -w 1 -d 3 -n 1000 -t 5s --seed 1 top")
  code = run.wait_for_exit(7s)
  (run.stdout(), code)
}

fn without_top(cell: Str) -> Text { "{cell.cut('-').0}-?)" }

// The whole tree has about 800,000 files, and has settled by the last of these jobs.
test "from 10,000 names, a partly listed folder is named, and unsettles just the rows that it's 5% of"
    with scenarios {
  set_time_limit(300s)
  (job_number, hangs) = each((1, false), (40, true), (700, false), (3000, false), (3000, true))
  scenarios.run(main_with_a_flood, autostart: false, () => {
    (unnamed, unnamed_code) = report_on_flood(job_number, 9_999, hangs)
    expect not unnamed.contains("may leave") and (unnamed_code == 0) == (job_number == 3000)

    for names in [10_000, 12_000, 60_000] {
      (report, code) = report_on_flood(job_number, names, hangs)
      (_, some(rest)) = report.cut_text("{names.with_commas()} names of ") else panic("no note")
      (folder, some(warning)) = rest.lines()[0].cut(',') else panic("no warning")
      expect warning.ends_with("the figures may leave it out.") and not report.contains("gap")

      var rows = rows_of(unnamed)
      for edit row in rows {
        if not "{folder}/".starts_with("{row.path}/") { continue }
        if row.files.cut(' ').0.to_int() is some(files) and names * 20 <= files { continue }

        row.allocated = without_top(row.allocated)
        row.apparent = without_top(row.apparent)
        row.files = without_top(row.files)
        row.state = "unsettled"
      }

      expect rows_of(report) == rows
      expect (code == 0) == (job_number == 3000 and names < 40_000) and (code == 0 or code == 4)
    }
  })
}

// Surveys a mail tree with so many users that a few are left for one round of aimed descents. The
// first aimed descent reaches its user, and then lists NAMES names below.
fn main_with_a_late_flood() -> u8 {
  tree = MailTree.new(mail.usual_users() + mail.usual_users())
  names = number_from("NAMES")
  with ChosenJob = Countdown { jobs_before: 0 } {
    answer_with(job => {
      with Tree = copy tree {
        if not (is_aimed(job) and ChosenJob.is_due()) { return explore(job) }

        _ = tasks.sleep(1s)
        with Tree = FloodedTree { names_left: names, folders_to_spare: 1 } { explore(job) }
      }
    })
  }
}

// The whole tree has about 1,600,000 files.
test "a run isn't done if the round that reaches its last folder leaves the whole tree unsettled"
    with scenarios {
  set_time_limit(120s)
  (names, heading, code) = each((12_000, "Done", 0), (100_000, "Out of time", 4))
  scenarios.run(main_with_a_late_flood, autostart: false, () => {
    run = start_command("NAMES={names} -q -n 0 --settle-branches -t 5s --seed 1 top")
    expect run.wait_for_exit(7s) == code and run.stdout().starts_with(heading)
    expect run.stdout().contains("after listing {names.with_commas()} names of top/")
  })
}

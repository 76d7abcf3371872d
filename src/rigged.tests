// For scenes in which the program surveys a made-up tree that misbehaves.
import cli
import tasks
import ./exploring { Findings, Job }
import ./options { Options }
import ./saving { Top }
import ./threads { answer_and_quit }

// Does what main would, but has the workers do their jobs this way.
pub fn answer_with(do_job: concurrent fn(Job) -> Findings) -> u8 {
  options = cli.read<Options>("treesize") catch e { return cli.report(e) }
  answer_and_quit("top", Top { path: "top", device: -1 }, options, do_job)
}

// A scene sets these variables to say how the tree misbehaves.
pub fn number_from(variable: Literal) -> Int {
  Env.get(variable)?.to_int() else panic("the scene gives a number")
}

// Picks out one job, by how many come before it.
pub locked port ChosenJob = Countdown { is_due }

pub data Countdown { jobs_before: Int }

fn Countdown.is_due(edit self) -> Bool {
  @jobs_before -= 1
  @jobs_before == -1
}

pub fn is_aimed(job: Job) -> Bool { job is :descend(arrival, _, _, _) and arrival.from_level > 0 }

pub fn hang() { _ = tasks.uncanceled(forever, () => tasks.sleep(5m)) }

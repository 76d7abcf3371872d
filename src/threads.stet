// Starts all of a survey's threads, with the ports that they share.
import cli
import cores
import tasks
import ./answering
import ./crew { Board, Jobs }
import ./exploring { Findings, Job }
import ./notices { Backlog, Notices }
import ./options { Options }
import ./saving { Saves, Top, Tray }
import ./stopping

type Role =
  | lead             // keeps time, adds up what's read, and prints the report
  | notifier         // writes to standard error
  | saver(cli.File)  // saves the report
  | worker           // reads the tree

// `cores.each` starts no more than this.
const most_threads = 256

// The lead comes first, so it stays on the program's own thread. There's a worker for each core.
fn roles_for(options: Options) -> List<Role> {
  var roles: List<Role> = [:lead, :notifier]
  if options.save is some(file) { roles.push(:saver(file)) }
  roles.grow_to(min(roles.size + cores.count(), most_threads), :worker)
  roles
}

// The program ends as soon as the lead has answered, since a worker may never come back.
pub fn answer_and_quit(
  top_name: [u8],
  top: Top,
  options: Options,
  do_job: concurrent fn(Job) -> Findings,
) -> never {
  started = Clock.monotonic()
  roles = roles_for(options)
  with Jobs = Board.new(), Saves = Tray.new(), Notices = Backlog.new() {
    stopping.watch(options.time_limit, signals => {
      cores.each(roles.size, thread => match roles[thread] {
        :lead => tasks.quit(answering.answer(top_name, options, started, signals))
        :notifier => notices.serve()
        :saver(file) => saving.serve(file, top)
        :worker => crew.work(do_job)
      })
    })
  }

  panic("the lead ends the program")
}

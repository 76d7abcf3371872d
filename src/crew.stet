// The threads that do a round's jobs. A call on the disk can hang, and nothing can interrupt it. So
// the thread that keeps time and reports never makes one, and can leave a job behind.
import tasks
import unix { ProcessControl }
import ./exploring { Findings, Job }
import ./notices { Notices }
import ./priority { Meter }

pub type Board {
  waiting: Deque<(Int, Job)> = Deque(),  // each with its place in the round
  in_hand: Int = 0,                      // jobs that have been taken, and not handed in
  findings: List<Findings> = [],         // interrupted and empty for each job, until it's handed in
}

pub fn Board.new() -> Board { Board {} }

pub locked port Jobs = Board { post, take_next, hand_in, is_done, call_off, collect }

const posted = tasks.Notify.new()
const done = tasks.Notify.new()

fn Board.post(edit self, take jobs: List<Job>) {
  require @in_hand == 0

  @findings = List.filled(jobs.size, Findings { is_interrupted: true })
  for index, job in take jobs { @waiting.push_back((index, job)) }
  posted.wake_all()
}

fn Board.take_next(edit self) -> (Int, Job)? {
  next = try @waiting.pop_front()
  @in_hand += 1
  next
}

fn Board.hand_in(edit self, index: Int, take findings: Findings) {
  // There's no place for it if it was left behind.
  if edit @findings.get(index) is some(place) { place = findings }
  @in_hand -= 1
  if @is_done() { done.wake_all() }
}

fn Board.is_done(self) -> Bool { @in_hand == 0 and @waiting.is_empty() }
fn Board.call_off(edit self) { @waiting.clear() }
fn Board.collect(edit self) -> List<Findings> { replace(edit @findings, []) }

// Each worker's thread runs this.
pub fn work(do_job: concurrent fn(Job) -> Findings) {
  claim before Jobs.take_next() { ProcessControl.nice(19) called }
  claim never uses Log  // which may wait for a reader

  if priority.lower() is some(complaint) { Notices.add_once(complaint) }
  while posted.wait_for_item(() => Jobs.take_next()) is :ok((index, job)) {
    Jobs.hand_in(index, do_job(job))
  }
}

// After an interruption, the workers have this long to hand in what they have read.
const time_to_hand_in = 500ms

// Has the workers do these jobs, and returns the findings of each, which are the same on any number
// of cores. While it waits it calls `keep_time`, which returns how soon to call it again. A job
// that hangs after an interruption has found nothing, so its parts stay unread.
pub fn explore(jobs: [Job], edit meter: Meter, keep_time: fn() -> Duration) -> List<Findings> {
  rest_end = meter.pause()
  while Clock.monotonic() < rest_end and not tasks.is_canceled() {
    _ = tasks.sleep(min(keep_time(), rest_end - Clock.monotonic()))
  }

  Jobs.post(copy jobs)
  while not done.wait_until(keep_time(), () => Jobs.is_done()) {
    if tasks.is_canceled() {
      Jobs.call_off()
      _ = tasks.uncanceled(time_to_hand_in, () => done.wait_until(forever, () => Jobs.is_done()))
      break
    }
  }

  meter.resume()
  Jobs.collect()
}

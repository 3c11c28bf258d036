// Runs the instruments side by side. One task owns the planner, and the others only measure.
import queue
import tasks
import ./interrupt { Interrupt, may_go_on }
import ./ledger { Grade, Ledger }
import ./planner { Job, Planner, Step }
import ./timing { Range }

pub port Instruments {
  // Returns a range that holds the part's real value, once the part is back on its tray.
  measure(job: Job) within forever -> reading(Range)
}

pub port ReadingLog {
  // Says that an instrument is taking the job's part.
  started(job: Job)
}

// The reading is none if the instrument didn't answer.
data JobResult { job: Job, reading: Range? }

// The queues to the instruments, and back from them.
shared port Jobs = queue.Queue<Job> { handle }
shared port Results = queue.Queue<JobResult> { handle }

fn jobs(take request: queue.Request<Job>) -> queue.Response<Job> { Jobs.handle(request) }

fn results(take request: queue.Request<JobResult>) -> queue.Response<JobResult> {
  Results.handle(request)
}

pub type Ending =
  | finished     // Nothing was left to do.
  | out_of_time  // The time limit came first, and `run` releases the pairs that are ready.
  | stopped      // It was interrupted or canceled with work still to do.

pub data Outcome {
  ending: Ending,
  readings: List<Grade>,  // One for each result that came back.
}

// Carries out the planner's steps until nothing is left to do, the measuring has taken `time_limit`
// or it's interrupted or canceled. It announces each pairing and release, and the instruments log
// their own readings. An instrument that takes longer than `patience` is given up on. However it
// ends, the planner has every result that came back.
pub fn run<E>(
  edit planner: Planner,
  patience: Duration,
  time_limit: Duration = forever,
  interrupt: Interrupt? = none,
  announce: fn(Step, Ledger) fails E,
) -> Outcome {
  claim never uses Instruments except [operate]
  claim never uses ReadingLog except [operate]

  var readings = List<Grade>()
  if not planner.make_pairs(() => may_go_on(interrupt), announce) {
    return Outcome { ending: :stopped, readings }
  }

  // An instrument has one job at a time, so neither queue can fill up.
  count = planner.ledger.loads.size
  deadline = Clock.monotonic() + time_limit
  ending = with Jobs = queue.Queue<Job>.new(count), Results = queue.Queue<JobResult>.new(count) {
    measure_until(deadline, edit planner, edit readings, patience, interrupt, announce)
  }

  if ending is :out_of_time {
    released_all = may_go_on(interrupt) and planner.finish(() => may_go_on(interrupt), announce)
    if not released_all { return Outcome { ending: :stopped, readings } }
  }

  Outcome { ending, readings }
}

// Runs the planner's task beside the instruments' tasks, and returns why the measuring ended.
fn measure_until<E>(
  deadline: MonotonicTime,
  edit planner: Planner,
  edit readings: List<Grade>,
  patience: Duration,
  interrupt: Interrupt?,
  announce: fn(Step, Ledger) fails E,
) -> Ending {
  count = planner.ledger.loads.size
  var ending = Ending.stopped, failure: E? = none
  _ = tasks.all(
    () => {
      ending = coordinate(edit planner, edit readings, deadline, interrupt, announce)
      call_off_jobs(edit planner)
    },
    () => run_instruments(count, patience, deadline),
  ) catch e {
    failure = e
  }

  // These came back just before a failure, a cancel or the deadline.
  take_in(queue.drain(results), edit planner, edit readings)
  if take failure is some(e) { fail e }
  ending
}

// Hands out the planner's jobs, and gives it their results.
fn coordinate<E>(
  edit planner: Planner,
  edit readings: List<Grade>,
  deadline: MonotonicTime,
  interrupt: Interrupt?,
  announce: fn(Step, Ledger) fails E,
) -> Ending {
  loop {
    var chosen = List<Job>()
    was_stopped = not planner.advance(edit chosen, () => may_go_on(interrupt), announce)

    // After a long search this task has to give way. If it did so with the jobs handed out, their
    // results would come back apart, and each would cost a search of its own.
    _ = tasks.yield_now()
    for job in chosen {
      if not queue.try_put(jobs, job) { panic("there's room") }
    }

    if was_stopped { return :stopped }
    if not planner.is_waiting() { return :finished }
    match queue.pop_many(results, planner.ledger.loads.size) {
      :ok(arrived) => take_in(arrived, edit planner, edit readings)
      :done => return :out_of_time  // The instruments have stopped.
      :not_yet => return :stopped   // This task was canceled.
    }

    if has_passed(deadline) { return :out_of_time }
  }
}

fn take_in(arrived: [JobResult], edit planner: Planner, edit readings: List<Grade>) {
  for result in arrived {
    planner.receive(result.job, result.reading)
    if result.reading is not none { readings.push(result.job.grade) }
  }
}

// No instrument has taken the jobs that are still queued, so their parts are on the trays.
fn call_off_jobs(edit planner: Planner) {
  for job in queue.drain(jobs) { planner.call_off(job) }
  queue.close(jobs)
}

// Only the instruments' waits are limited, since a save or a print mustn't be cut short.
fn run_instruments(count: Size, patience: Duration, deadline: MonotonicTime) {
  tasks.limit_waits(deadline - Clock.monotonic(), () => {
    tasks.each_index(count, _ => operate(patience, deadline))
  })

  queue.close(results)
}

fn has_passed(deadline: MonotonicTime) -> Bool { Clock.monotonic() >= deadline }

// Does one job after another. After a cancel or the deadline, it leaves the rest in the queue.
fn operate(patience: Duration, deadline: MonotonicTime) {
  // Rule 6. Each reading has its own look at the clock.
  claim before Instruments.measure(_) { last has_passed returned false }
  claim before Instruments.measure(_) {
    after queue.pop returned _ { has_passed called }
  }

  // Rule 7. The log has just the readings that start.
  claim before Instruments.measure(job) { ReadingLog.started(job) called }
  claim ReadingLog.started.calls.size == Instruments.measure.calls.size

  while queue.pop(jobs) is :ok(job) {
    // The limit on waits is only noticed a little later. The queue is emptied before it's closed,
    // so it's still open here.
    if has_passed(deadline) {
      if not queue.try_put(jobs, job) { panic("there's room") }
      break
    }

    ReadingLog.started(job)
    reading = measure(job, patience)
    if reading is none and tasks.is_canceled() { break }
    if not queue.try_put(results, JobResult { job, reading }) { panic("there's room") }
  }
}

// It's never tried again, since a request that seems lost may still move the part.
fn measure(job: Job, patience: Duration) -> Range? {
  claim Instruments.measure.calls.size <= 1

  match tasks.limit_waits(patience, () => Instruments.measure(job)) {
    :reading(range) => range
    :timed_out | :canceled | :malformed => none
  }
}

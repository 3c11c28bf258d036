// Runs the instruments side by side. One task owns the planner, and the others only measure.
import queue
import tasks
import ./interrupt { Interrupt, may_go_on }
import ./ledger { Grade, Ledger }
import ./planner { Job, Planner, Step }
import ./timing { Range }

pub port Instruments {
  // Returns a range that holds the part's real value, once the part is back on its tray.
  measure(job: Job) within forever -> reading(Range)
}

pub port ReadingLog {
  // Says that an instrument is taking the job's part.
  started(job: Job)
}

data Finished { job: Job, reading: Range? }

pub type Ending =
  | finished     // Nothing was left to do.
  | out_of_time  // The pairs that were ready have been released.
  | stopped      // It was interrupted or canceled with work still to do.

pub data Outcome {
  ending: Ending,
  readings: List<Grade>,  // One for each result that came back.
}

// Carries out the planner's steps until nothing is left to do, the measuring has taken `time_limit`
// or it's interrupted or canceled. It announces each pairing and release, and the instruments log
// their own readings. An instrument that takes longer than `patience` is given up on. However it
// ends, the planner has every result that came back.
pub fn run<E>(
  edit planner: Planner,
  patience: Duration,
  time_limit: Duration = forever,
  interrupt: Interrupt? = none,
  announce: fn(Step, Ledger) fails E,
) -> Outcome {
  claim never uses Instruments except [operate]
  claim never uses ReadingLog except [operate]

  var readings = List<Grade>()
  if not planner.make_pairs(() => may_go_on(interrupt), announce) {
    return Outcome { ending: :stopped, readings }
  }

  deadline = Clock.monotonic() + time_limit

  // An instrument has one job at a time, so neither queue can fill up.
  count = planner.ledger.loads.size
  queue.Queue<Job>.new(count).with_handle(jobs => {
    queue.Queue<Finished>.new(count).with_handle(results => {
      (has_finished, _) = tasks.all(
        () => {
          is_over =
            coordinate(edit planner, edit readings, jobs, results, deadline, interrupt, announce)

          // No instrument has taken these, so their parts are still on the trays.
          for job in queue.drain(jobs) { planner.call_off(job) }
          queue.close(jobs)
          is_over
        },
        () => {
          // Only the instruments' waits are limited, since a save or a print mustn't be cut short.
          tasks.limit_waits(deadline - Clock.monotonic(), () => {
            tasks.each_index(count, _ => operate(jobs, results, patience, deadline))
          })

          queue.close(results)
        },
      ) catch e {
        take_in(queue.drain(results), edit planner, edit readings)
        fail e
      }

      // These came back just before a cancel or the deadline.
      take_in(queue.drain(results), edit planner, edit readings)
      ending: Ending = if has_finished {
        :finished
      } else if may_go_on(interrupt) and planner.finish(() => may_go_on(interrupt), announce) {
        :out_of_time
      } else {
        :stopped
      }

      Outcome { ending, readings }
    })
  })
}

// Returns false if it was stopped or ran out of time first.
fn coordinate<E>(
  edit planner: Planner,
  edit readings: List<Grade>,
  jobs: fn(take queue.Request<Job>) -> queue.Response<Job>,
  results: fn(take queue.Request<Finished>) -> queue.Response<Finished>,
  deadline: MonotonicTime,
  interrupt: Interrupt?,
  announce: fn(Step, Ledger) fails E,
) -> Bool {
  loop {
    var chosen = List<Job>()
    is_done = planner.advance(edit chosen, () => may_go_on(interrupt), announce)

    // After a long search this task has to give way. If it did so with the jobs handed out, their
    // results would come back apart, and each would cost a search of its own.
    _ = tasks.yield_now()
    for job in chosen {
      if not queue.try_put(jobs, job) { panic("there's room") }
    }

    if not is_done { return false }
    if not planner.is_waiting() { return true }
    :ok(arrived) = queue.pop_many(results, planner.ledger.loads.size) else return false
    take_in(arrived, edit planner, edit readings)
    if has_passed(deadline) { return false }
  }
}

fn has_passed(deadline: MonotonicTime) -> Bool { Clock.monotonic() >= deadline }

// Does one job after another. After a cancel or the deadline, it leaves the rest in the queue.
fn operate(
  jobs: fn(take queue.Request<Job>) -> queue.Response<Job>,
  results: fn(take queue.Request<Finished>) -> queue.Response<Finished>,
  patience: Duration,
  deadline: MonotonicTime,
) {
  // Rule 9. Each reading has its own look at the clock.
  claim before Instruments.measure(_) { last has_passed returned false }
  claim before Instruments.measure(_) {
    after queue.pop returned _ { has_passed called }
  }

  // Rule 13. The log has just the readings that start.
  claim before Instruments.measure(job) { ReadingLog.started(job) called }
  claim ReadingLog.started.calls.size == Instruments.measure.calls.size

  while queue.pop(jobs) is :ok(job) {
    // The limit on waits is only noticed a little later. The queue is emptied before it's closed,
    // so it's still open here.
    if has_passed(deadline) {
      if not queue.try_put(jobs, job) { panic("there's room") }
      break
    }

    ReadingLog.started(job)
    reading = measure(job, patience)
    if reading is none and tasks.is_canceled() { break }
    if not queue.try_put(results, Finished { job, reading }) { panic("there's room") }
  }
}

fn take_in(arrived: [Finished], edit planner: Planner, edit readings: List<Grade>) {
  for finished in arrived {
    planner.receive(finished.job, finished.reading)
    if finished.reading is not none { readings.push(finished.job.grade) }
  }
}

// It's never tried again, since a request that seems lost may still move the part.
fn measure(job: Job, patience: Duration) -> Range? {
  claim Instruments.measure.calls.size <= 1

  match tasks.limit_waits(patience, () => Instruments.measure(job)) {
    :reading(range) => range
    :timed_out | :canceled | :malformed => none
  }
}

// Runs the instruments side by side. One task owns the planner, and the others only measure.
import queue
import tasks
import ./ledger { Grade, Ledger }
import ./planner { Job, Planner, Step }
import ./timing { Range }

pub port Instruments {
  // Returns a range that holds the part's real value, once the part is back on its tray.
  measure(job: Job) within forever -> reading(Range)
}

data Finished { job: Job, reading: Range? }

pub data Outcome {
  was_stopped: Bool,      // Whether it was canceled with work still to do.
  readings: List<Grade>,  // One for each result that came back.
}

// Carries out the planner's steps, and announces each, until nothing is left to do or the task is
// canceled. An instrument that takes longer than `patience` is given up on. However it ends, the
// plan has every result that came back.
pub fn run<E>(
  edit plan: Planner,
  patience: Duration,
  announce: fn(Step, Ledger) fails E,
) -> Outcome {
  var readings = List<Grade>()

  // An instrument has one job at a time, so neither queue can fill up.
  count = plan.books.loads.size
  queue.Queue<Job>.new(count).with_handle(jobs => {
    queue.Queue<Finished>.new(count).with_handle(results => {
      (has_finished, _) = tasks.all(
        () => {
          is_over = coordinate(edit plan, edit readings, jobs, results, announce)
          queue.close(jobs)
          is_over
        },
        () => tasks.each_index(count, _ => {
          while queue.pop(jobs) is :ok(job) {
            reading = measure(job, patience)
            if reading is none and tasks.is_canceled() { break }
            if not queue.try_put(results, Finished { job, reading }) { panic("there's room") }
          }
        }),
      ) catch e {
        take_in(queue.drain(results), edit plan, edit readings)
        fail e
      }

      // These came back just before a cancel.
      take_in(queue.drain(results), edit plan, edit readings)
      Outcome { was_stopped: not has_finished, readings }
    })
  })
}

// Returns false if it was canceled first.
fn coordinate<E>(
  edit plan: Planner,
  edit readings: List<Grade>,
  jobs: fn(take queue.Request<Job>) -> queue.Response<Job>,
  results: fn(take queue.Request<Finished>) -> queue.Response<Finished>,
  announce: fn(Step, Ledger) fails E,
) -> Bool {
  // Pairing thousands of recorded parts takes seconds, and a cancel is only noticed at a wait.
  while plan.make_pair() is some(chain) {
    announce(:pair(chain), plan.books)
    if not tasks.yield_now() { return false }
  }

  loop {
    // A put only fails after a cancel. The pairs that were released still have to be announced
    // then, and the wait below ends the run.
    for step in plan.advance() {
      if step is :measure(job) and not queue.put(jobs, job) { continue }
      announce(step, plan.books)
    }

    if not plan.is_waiting() { return true }
    :ok(arrived) = queue.pop_many(results, plan.books.loads.size) else return false
    take_in(arrived, edit plan, edit readings)
  }
}

fn take_in(arrived: [Finished], edit plan: Planner, edit readings: List<Grade>) {
  for finished in arrived {
    plan.record(finished.job, finished.reading)
    if finished.reading is not none { readings.push(finished.job.grade) }
  }
}

// It's never tried again, since a request that seems lost may still move the part.
fn measure(job: Job, patience: Duration) -> Range? {
  claim Instruments.measure.calls.size <= 1

  match tasks.limit_waits(patience, () => Instruments.measure(job)) {
    :reading(range) => range
    :timed_out | :canceled | :malformed => none
  }
}

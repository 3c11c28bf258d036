// Runs the instruments side by side. One task owns the planner, and the others only measure.
import queue
import tasks
import ./ledger { Ledger }
import ./planner { Job, Planner, Step }
import ./timing { Range }

pub port Instruments {
  // Returns a range that holds the part's real value, once the part is back on its tray.
  measure(job: Job) within forever -> reading(Range)
}

data Finished { job: Job, reading: Range? }

// Carries out the planner's steps, and announces each, until nothing is left to do or the task is
// canceled. An instrument that takes longer than `patience` is given up on.
pub fn run<E>(edit plan: Planner, patience: Duration, announce: fn(Step, Ledger) fails E) {
  // An instrument has one job at a time, so neither queue can fill up.
  count = plan.books.loads.size
  queue.Queue<Job>.new(count).with_handle(jobs => {
    queue.Queue<Finished>.new(count).with_handle(results => {
      _ = tasks.all(
        () => {
          coordinate(edit plan, jobs, results, announce)
          queue.close(jobs)
        },
        () => tasks.each_index(count, _ => {
          while queue.pop(jobs) is :ok(job) {
            if not queue.put(results, Finished { job, reading: measure(job, patience) }) { break }
          }
        }),
      )
    })
  })
}

fn coordinate<E>(
  edit plan: Planner,
  jobs: fn(take queue.Request<Job>) -> queue.Response<Job>,
  results: fn(take queue.Request<Finished>) -> queue.Response<Finished>,
  announce: fn(Step, Ledger) fails E,
) {
  loop {
    // A put only fails after a cancel. The pairs that were released still have to be announced
    // then, and the wait below ends the run.
    for step in plan.advance() {
      if step is :measure(job) and not queue.put(jobs, job) { continue }
      announce(step, plan.books)
    }

    if not plan.is_waiting() { return }
    :ok(arrived) = queue.pop_many(results, plan.books.loads.size) else return
    for finished in arrived { plan.record(finished.job, finished.reading) }
  }
}

// It's never tried again, since a request that seems lost may still move the part.
fn measure(job: Job, patience: Duration) -> Range? {
  claim Instruments.measure.calls.size <= 1

  match tasks.limit_waits(patience, () => Instruments.measure(job)) {
    :reading(range) => range
    :timed_out | :canceled | :malformed => none
  }
}

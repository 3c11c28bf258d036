// Simulated instruments, which are all that knows the parts' real values.
import random
import tasks
import ./ledger { Grade }
import ./planner { Job }
import ./timing { Range, Value }
import ./workshop { Instruments }

// A reading is off by at most `error`, and takes `time` on average.
pub data Precision { error: Value, time: Duration }

pub data Simulator {
  actual: List<Value>,
  rows: List<Size>,  // Each part's place in the batch, counting those that were released earlier.
  quick: Precision,
  fine: Precision,
  seed: Int,
}

pub Simulator is Instruments {
  fn measure(self, job: Job) -> Instruments.measure {
    claim if result is :reading(range) { range.has(@actual[job.part]) }

    precision = if job.grade is :quick { @quick } else { @fine }

    // Each reading has its own stream, so it doesn't depend on the order of the jobs.
    var rng = random.stream(@seed, @rows[job.part] * Grade.all.size + Int(job.grade))
    range =
      reading(@actual[job.part], precision.error, rng.between(-precision.error, precision.error))
    match tasks.sleep(precision.time * rng.between(50, 150) / 100) {
      :woke => :reading(range)
      :timed_out => :timed_out
      :canceled => :canceled
      :malformed => :malformed
    }
  }
}

// The range that an instrument reports when it's off by `noise`, less any values that no part has.
pub fn reading(actual: Value, error: Value, noise: Int) -> Range {
  require -error <= noise <= error
  claim result.has(actual) and result.width() <= 2 * error

  Range {
    low: max(actual + noise - error, 1),
    high: min(actual + noise + error, timing.largest_value),
  }
}

import sim
import ./ledger { Kind, Pair, Part }
import ./model
import ./planner { Order }
import ./simulator { Precision, Simulator }
import ./timing { Value }

// Each spring has just one sure or borderline partner, except the last.
const offsets = [0, 100, 5000, 6100, 10_000, 8900, 15_000, 15_000, 20_000, 30_000]

fn actual(id: Size) -> Value { timing.nominal + offsets[id] }

fn new_plan(hold: Size? = none) -> Planner {
  kinds = List.filled_by(offsets.size, id => Kind.all[id % 2])
  Planner.new(model.unmeasured(kinds), [:quick, :quick, :quick, :fine, :fine], Order {
    pairs: 5,
    tolerance: 60,
    hold,
  })
}

// Watches the parts from the instruments' side.
shared port Floor = Room { enter, leave, most_at_once }
type Room { inside: List<Job> = [], busiest: Int = 0 }

fn Room.enter(edit self, job: Job) {
  expect @inside.all(other => other.part != job.part and other.instrument != job.instrument)
  @inside.push(job)
  @busiest = max(@busiest, @inside.size)
}

fn Room.leave(edit self, job: Job) { @inside.retain(other => other != job) }
fn Room.most_at_once(self) -> Int { @busiest }

type Watched {}

Watched is Instruments {
  fn measure(self, job: Job) -> Instruments.measure {
    Floor.enter(job)
    if tasks.sleep(if job.grade is :quick { 1s } else { 10s }) is not :woke { return :timed_out }
    Floor.leave(job)
    :reading(simulator.reading(actual(job.part), if job.grade is :quick { 500 } else { 50 }, 0))
  }
}

fn released_by(edit plan: Planner, patience: Duration = 1m) -> List<Pair> {
  var released = List<Pair>()
  _ = run(edit plan, patience, (step, _) => if step is :release(pair) { released.push(pair) })
  released
}

test "the instruments work at the same time" with Floor = Room {}, Instruments = Watched {} {
  var plan = new_plan()
  expect released_by(edit plan).map(pair => (Int(pair.spring), Int(pair.wheel)))
    == [(0, 1), (2, 3), (4, 5), (6, 7)]
  expect Floor.most_at_once() >= 4
}

test "whatever is lost or late, no part is in two places, and each pair keeps time"
    with Floor = Room {}, Instruments = Watched {} {
  var plan = new_plan(hold: each(0, 5))
  released = simulate(() => released_by(edit plan))

  expect released == plan.books.released and not plan.is_waiting()
  var used = Set<Size>()
  for pair in released {
    expect used.add(pair.spring) and used.add(pair.wheel)
    expect model.keeps_time(
      Range { low: actual(pair.spring), high: actual(pair.spring) },
      Range { low: actual(pair.wheel), high: actual(pair.wheel) },
      60,
    )
  }

  expect Instruments.measure.calls.all(
    call => call.result is :reading(_) or not used.has(call.args.job.part)
  )
}

test "in any order of tasks, the same pairs are found"
    with Floor = Room {}, Instruments = Watched {} {
  var plan = new_plan()
  expect simulate(only: [], () => released_by(edit plan)).size == 4
}

test "instruments that take too long are given up on"
    with Floor = Room {}, Instruments = Watched {} {
  var plan = new_plan()
  expect released_by(edit plan, patience: 5s).size == 2
  expect plan.books.parts.count(part => part.fault == :no_answer) == 2
}

test "after a cancel, each released pair has been announced, and no instrument is blamed"
    with Floor = Room {}, Instruments = Watched {} {
  var plan = new_plan(hold: 0)
  released = tasks.limit_waits(500ms * each(0..30), () => released_by(edit plan))
  expect released == plan.books.released and plan.books.parts.all(part => part.fault is none)
}

test "after a cancel, every result that came back is in the ledger, and is counted"
    with Floor = Room {}, Instruments = Watched {} {
  // Results pile up while a pair is announced slowly.
  var plan = new_plan(hold: 0)
  outcome = tasks.limit_waits(700ms * each(0..60), () => run(edit plan, 1m, (step, _) => {
    if step is :release(_) { _ = tasks.sleep(12s) }
  }))

  back =
    Instruments.measure.calls.filter(call => call.result is :reading(_)).map(call => call.args.job)
  expect outcome.readings.map(grade => Int(grade)).sorted()
    == back.map(job => Int(job.grade)).sorted()
  for id, part in plan.books.parts {
    expect part.grade == back.last_where(job => job.part == id)?.grade
  }

  expect outcome.was_stopped or plan.books.released.size == 4
}

test "a cancel while recorded parts are being paired releases none of them"
    with Floor = Room {}, Instruments = Watched {} {
  range = simulator.reading(timing.nominal, 50, 0)
  parts = List.filled_by(10, id => Part { kind: Kind.all[id % 2], range, grade: :fine })
  var plan = Planner.new(parts, [:quick, :fine], Order { pairs: 5, tolerance: 60 })
  outcome = tasks.limit_waits(2500ms, () => run(edit plan, 1m, (_, _) => { _ = tasks.sleep(1s) }))
  expect outcome.was_stopped and plan.books.released.is_empty()
}

test "the simulator takes its time, and gives a range around the real value" (
  seed: Int,
  value: Value,
) {
  instruments = Simulator {
    actual: [value],
    rows: [0],
    quick: Precision { error: 500, time: 1s },
    fine: Precision { error: 50, time: 1m },
    seed,
  }

  with Instruments = instruments {
    started = Clock.monotonic()
    expect measure(Job { part: 0, instrument: 0, grade: :fine }, 1h) is some(range)
      and range.has(value)
      and range.width() <= 100
    expect 30s <= Clock.monotonic() - started <= 91s
  }
}

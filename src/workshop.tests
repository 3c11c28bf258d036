import sim
import ./ledger { Kind, Pair, Part }
import ./model
import ./planner { Order, releases_in }
import ./simulator { Precision, Simulator }
import ./timing { Value }

// Each spring has just one sure or borderline partner, except the last.
const offsets = [0, 100, 5000, 6100, 10_000, 8900, 15_000, 15_000, 20_000, 30_000]

fn actual(id: Size) -> Value { timing.nominal + offsets[id] }

fn new_planner(hold: Size? = none) -> Planner {
  kinds = List.filled_by(offsets.size, id => Kind.all[id % 2])
  Planner.new(model.unmeasured(kinds), [:quick, :quick, :quick, :fine, :fine], Order {
    pairs: 5,
    tolerance: 60,
    hold,
  })
}

// Watches the parts from the instruments' side.
shared port Floor = Room { enter, leave, most_at_once, last_entry }
type Room { inside: List<Job> = [], busiest: Int = 0, entered: MonotonicTime? = none }

fn Room.enter(edit self, job: Job, now: MonotonicTime) {
  expect @inside.all(other => other.part != job.part and other.instrument != job.instrument)
  @inside.push(job)
  @busiest = max(@busiest, @inside.size)
  @entered = now
}

fn Room.leave(edit self, job: Job) { @inside.retain(other => other != job) }
fn Room.most_at_once(self) -> Int { @busiest }
fn Room.last_entry(self) -> MonotonicTime? { @entered }

type Unread {}

Unread is ReadingLog {
  fn started(self, _job: Job) {}
}

with ReadingLog = Unread {}

type Watched {}

Watched is Instruments {
  fn measure(self, job: Job) -> Instruments.measure {
    Floor.enter(job, Clock.monotonic())
    if tasks.sleep(if job.grade is :quick { 1s } else { 10s }) is not :woke { return :timed_out }
    Floor.leave(job)
    :reading(simulator.reading(actual(job.part), if job.grade is :quick { 500 } else { 50 }, 0))
  }
}

fn released_by(edit planner: Planner, patience: Duration = 1m) -> List<Pair> {
  var released = List<Pair>()
  _ = run(edit planner, patience, (step, _) => if step is :release(pairs) {
    released.extend(pairs)
  })

  released
}

// Each reading that started is logged, and is either kept or has its part in the instrument. No
// other part is there.
fn check_against_instruments(ledger: Ledger, outcome: Outcome) {
  calls = Instruments.measure.calls
  logged = ReadingLog.started.calls.map(call => call.args.job)
  expect logged.size == calls.size and calls.all(call => logged.has(call.args.job))

  back = calls.filter(call => call.result is :reading(_)).map(call => call.args.job)
  expect outcome.readings.map(grade => Int(grade)).sorted()
    == back.map(job => Int(job.grade)).sorted()
  for id, part in ledger.parts {
    its_calls = calls.filter(call => call.args.job.part == id)
    expect (part.place is :instrument(_)) == its_calls.any(call => call.result is not :reading(_))
    expect part.grade == back.last_where(job => job.part == id)?.grade
  }
}

test "the instruments work at the same time" with Floor = Room {}, Instruments = Watched {} {
  var planner = new_planner()
  expect released_by(edit planner).map(pair => (Int(pair.spring), Int(pair.wheel)))
    == [(0, 1), (2, 3), (4, 5), (6, 7)]
  expect Floor.most_at_once() >= 4
}

test "whatever is lost or late, no part is in two places, and each pair keeps time"
    with Floor = Room {}, Instruments = Watched {} {
  var planner = new_planner(hold: each(0, 5))
  released = simulate(() => released_by(edit planner))

  expect released == planner.ledger.released and not planner.is_waiting()
  var used = Set<Size>()
  for pair in released {
    expect used.add(pair.spring) and used.add(pair.wheel)
    expect model.keeps_time(
      Range { low: actual(pair.spring), high: actual(pair.spring) },
      Range { low: actual(pair.wheel), high: actual(pair.wheel) },
      60,
    )
  }

  expect Instruments.measure.calls.all(
    call => call.result is :reading(_) or not used.has(call.args.job.part)
  )
}

test "in any order of tasks, the same pairs are found"
    with Floor = Room {}, Instruments = Watched {} {
  var planner = new_planner()
  expect simulate(only: [], () => released_by(edit planner)).size == 4
}

test "instruments that take too long are given up on"
    with Floor = Room {}, Instruments = Watched {} {
  var planner = new_planner()
  expect released_by(edit planner, patience: 5s).size == 2
  expect planner.ledger.parts.count(part => part.fault == :no_answer) == 2
}

test "after a cancel, each released pair has been announced, and no instrument is blamed"
    with Floor = Room {}, Instruments = Watched {} {
  var planner = new_planner(hold: 0)
  released = tasks.limit_waits(500ms * each(0..30), () => released_by(edit planner))
  expect released == planner.ledger.released
    and planner.ledger.parts.all(part => part.fault is none)
}

test "after a cancel, every result that came back is in the ledger, and is counted"
    with Floor = Room {}, Instruments = Watched {} {
  // Results pile up while a pair is announced slowly.
  var planner = new_planner(hold: 0)
  outcome = tasks.limit_waits(700ms * each(0..60), () => run(edit planner, 1m, (step, _) => {
    if step is :release(_) { _ = tasks.sleep(12s) }
  }))

  check_against_instruments(planner.ledger, outcome)
  expect outcome.ending is :stopped or planner.ledger.released.size == 4
}

test "a cancel while recorded parts are being paired releases none of them"
    with Floor = Room {}, Instruments = Watched {} {
  range = simulator.reading(timing.nominal, 50, 0)
  parts = List.filled_by(10, id => Part { kind: Kind.all[id % 2], range, grade: :fine })
  var planner = Planner.new(parts, [:quick, :fine], Order { pairs: 5, tolerance: 60 })
  outcome =
    tasks.limit_waits(2500ms, () => run(edit planner, 1m, (_, _) => { _ = tasks.sleep(1s) }))
  expect outcome.ending is :stopped and planner.ledger.released.is_empty()
}

// Runs the planner under a limit, where each release takes `printing` to announce. Returns the
// steps too.
fn run_within(
  edit planner: Planner,
  limit: Duration,
  printing: Duration = 0s,
) -> (Outcome, List<Step>) {
  var steps = List<Step>()
  outcome = run(edit planner, 1m, limit, (step, _) => {
    steps.push(step)
    if step is :release(_) and printing > 0s { expect tasks.sleep(printing) is :woke }
  })

  (outcome, steps)
}

test "once the time is up, no reading starts, and none is waited for"
    with Floor = Room {}, Instruments = Watched {} {
  sim.set_max_delay(0ms)
  var planner = new_planner(hold: each(0, 1, 5))
  (limit, printing) = (500ms * each(1..60), each(0s, 12s))
  started = Clock.monotonic()
  (outcome, steps) = run_within(edit planner, limit, printing)

  expect Floor.last_entry() is some(time) and time < started + limit
  expect Clock.monotonic() <= started + limit + printing * planner.ledger.released.size
  expect releases_in(steps) == planner.ledger.released
    and planner.ledger.tentative_pairs().is_empty()
  expect outcome.ending is :out_of_time or planner.ledger.released.size == 4

  check_against_instruments(planner.ledger, outcome)
}

test "however a run stops, the parts are where the instruments left them"
    with Floor = Room {}, Instruments = Watched {} {
  var planner = new_planner(hold: each(0, 1, 5))
  (cancel_at, limit, printing) = (700ms * each(0..50), each(5s, forever), each(0s, 3s))
  outcome = tasks.limit_waits(cancel_at, () => run(edit planner, 1m, limit, (step, _) => {
    if step is :release(_) { _ = tasks.sleep(printing) }
  }))

  check_against_instruments(planner.ledger, outcome)
}

test "whatever is lost or late under a time limit, only parts that are back are released"
    with Floor = Room {}, Instruments = Watched {} {
  var planner = new_planner(hold: each(0, 5))
  limit = each(2s, 5s, 14s)
  (outcome, steps) = simulate(() => run_within(edit planner, limit))

  expect outcome.ending is not :stopped and releases_in(steps) == planner.ledger.released
  expect planner.ledger.tentative_pairs().is_empty()
  for call in Instruments.measure.calls {
    expect call.result is :reading(_)
      or planner.ledger.parts[call.args.job.part].place is :instrument(_)
  }
}

test "a limit that isn't reached changes no step, and isn't waited for"
    with Floor = Room {}, Instruments = Watched {} {
  sim.set_max_delay(0ms)
  var unlimited = new_planner(hold: each(0, 5)), limited = copy unlimited
  started = Clock.monotonic()
  expected = run_within(edit unlimited, forever)
  taken = Clock.monotonic() - started
  expect run_within(edit limited, taken + each(1ms, 1h)) == expected
  expect Clock.monotonic() - started == taken * 2 and limited.ledger == unlimited.ledger
}

test "the time counts from when the recorded parts have been paired"
    with Floor = Room {}, Instruments = Watched {} {
  // Only the first pair needs readings. The others take ten seconds each to announce.
  range = simulator.reading(timing.nominal + 50_000, 50, 0)
  parts = model.unmeasured([:spring, :wheel])
    + List.filled_by(4, id => Part { kind: Kind.all[id % 2], range, grade: :fine })
  var planner = Planner.new(parts, [:quick, :quick], Order { pairs: 3, tolerance: 60 })
  outcome = run(edit planner, 1m, 2s, (step, _) => if step is :pair(_) { _ = tasks.sleep(10s) })
  expect outcome.ending is :finished and planner.ledger.released.size == 3
}

test "a cancel after the limit, while the last results are being paired, releases none of them"
    with Floor = Room {}, Instruments = Watched {} {
  // One pair is announced from 1 s to 21 s. The other's fine reading is back at 10 s, in time, and
  // it's announced from 21 s to 41 s.
  parts = model.unmeasured([:spring, :wheel]) + [
    Part { kind: :spring, range: simulator.reading(actual(2), 500, 0), grade: :quick },
    Part { kind: :wheel, range: simulator.reading(actual(3), 50, 0), grade: :fine },
  ]
  var planner = Planner.new(parts, [:quick, :quick, :fine], Order { pairs: 2, tolerance: 60 })
  (cancel_at, ending, released) =
    each((18s, Ending.stopped, 0), (30s, Ending.stopped, 0), (50s, Ending.out_of_time, 2))
  outcome = tasks.limit_waits(cancel_at, () => run(edit planner, 1m, 15s, (step, _) => {
    if step is :pair(_) { _ = tasks.sleep(20s) }
  }))

  expect outcome.ending == ending and planner.ledger.released.size == released
}

test "the simulator takes its time, and gives a range around the real value" (
  seed: Int,
  value: Value,
) {
  instruments = Simulator {
    actual: [value],
    rows: [0],
    quick: Precision { error: 500, time: 1s },
    fine: Precision { error: 50, time: 1m },
    seed,
  }

  with Instruments = instruments {
    started = Clock.monotonic()
    expect measure(Job { part: 0, instrument: 0, grade: :fine }, 1h) is some(range)
      and range.has(value)
      and range.width() <= 100
    expect 30s <= Clock.monotonic() - started <= 91s
  }
}

test "a cancel while the last results are being paired releases none of them"
    with Floor = Room {}, Instruments = Watched {} {
  // Both readings are back after a second, and their pair takes ten more to announce.
  var planner = Planner.new(model.unmeasured([:spring, :wheel]), [:quick, :quick], Order {
    pairs: 1,
    tolerance: 60,
  })

  outcome = tasks.limit_waits(5s, () => run(edit planner, 1m, (step, _) => {
    if step is :pair(_) { _ = tasks.sleep(10s) }
  }))

  expect outcome.ending is :stopped and planner.ledger.released.is_empty()
  expect outcome.readings.size == 2
}

test "whenever a run is canceled, no release begins after that"
    with Floor = Room {}, Instruments = Watched {} {
  sim.set_max_delay(0ms)
  var planner = new_planner(hold: each(0, 1, 5)), announced = List<Pair>()
  (cancel_at, limit) = (1100ms * each(0..50), each(12s, forever))
  started = Clock.monotonic()
  outcome = tasks.limit_waits(cancel_at, () => run(edit planner, 1m, limit, (step, _) => {
    if step is :release(pairs) {
      expect Clock.monotonic() - started <= cancel_at
      announced.extend(pairs)
    }

    _ = as_cleanup(() => tasks.sleep(2s))
  }))

  expect announced == planner.ledger.released
  expect outcome.ending is :stopped or planner.ledger.tentative_pairs().is_empty()
  check_against_instruments(planner.ledger, outcome)
}

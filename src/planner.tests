import random
import ./ledger { around }
import ./model
import ./outlook { Outlook }

// A part's real value, and what each grade of instrument would say of it.
// `recorded` is the latest reading that it had before this order.
data FakePart { kind: Kind, actual: Int, quick: Range, fine: Range, recorded: Grade? = none }

fn FakePart.part(self) -> Part {
  match @recorded {
    none => Part { kind: @kind }
    some(:quick) => Part { kind: @kind, range: @quick, grade: :quick }
    some(:fine) => Part { kind: @kind, range: @final_range(), grade: :fine }
  }
}

fn FakePart.final_range(self) -> Range {
  Range { low: max(@quick.low, @fine.low), high: min(@quick.high, @fine.high) }
}

fn fake_part(kind: Kind, offset: Int) -> FakePart {
  actual = timing.nominal + offset
  FakePart { kind, actual, quick: around(actual, 500), fine: around(actual, 50) }
}

fn random_batch(edit rng: random.Rng) -> List<FakePart> { batch_of(rng.below(17), 3000, edit rng) }

fn batch_of(size: Size, spread: Int, edit rng: random.Rng) -> List<FakePart> {
  List.filled_by(size, _ => {
    actual = timing.nominal + rng.between(-spread, spread)
    FakePart {
      kind: Kind.all[rng.below(2)],
      actual,
      quick: around(actual + rng.between(-500, 500), 500),
      fine: around(actual + rng.between(-50, 50), 50),
    }
  })
}

// All that the planner decides between two results.
data Turn { steps: List<Step> = [], jobs: List<Job> = [] }

fn Planner.next_turn(edit self) -> Turn {
  var steps = List<Step>(), jobs = List<Job>()
  expect @advance(edit jobs, () => true, (step, _) => steps.push(step))
  Turn { steps, jobs }
}

fn Planner.last_turn(edit self) -> Turn {
  var steps = List<Step>()
  expect @finish(() => true, (step, _) => steps.push(step))
  Turn { steps }
}

data Played { released: List<Pair>, remeasured: List<PartId>, ledger: Ledger }

// Runs an order to its end, with results arriving in a random order, and checks each step against
// its own account of where the parts are. The instruments in `silent` never answer, and time runs
// out after `results_in_time` results.
fn play(
  batch: [FakePart],
  order: Order,
  seed: Int = 0,
  silent: [InstrumentId] = [],
  instruments: [Grade] = [:quick, :quick, :fine, :fine],
  results_in_time: Int? = none,
) -> Played {
  var planner = Planner.new(batch.map(FakePart.part), instruments, order)
  var rng = random.new(seed), jobs = List<Job>(), away = Set<PartId>()
  var released = List<Pair>(), remeasured = List<PartId>()
  var results = 0
  loop {
    is_late = results == results_in_time
    if is_late { jobs.clear() }
    turn = if is_late { planner.last_turn() } else { planner.next_turn() }
    if planner.is_waiting() {
      check_hold(order.hold, releases_in(turn.steps), planner.ledger, away)
    }

    for step in turn.steps {
      match step {
        :pair(chain) => expect chain.all(
          pair => released.all(gone => gone.spring != pair.spring and gone.wheel != pair.wheel)
        )
        :release(pairs) => for pair in pairs {
          expect away.add(pair.spring) and away.add(pair.wheel)
          (stiffness, inertia) = (batch[pair.spring].actual, batch[pair.wheel].actual)
          expect model.keeps_time(around(stiffness, 0), around(inertia, 0), order.tolerance)
          released.push(pair)
        }
      }
    }

    for job in turn.jobs {
      expect away.add(job.part) and jobs.all(other => other.instrument != job.instrument)
      if planner.ledger.parts[job.part].grade is not none {
        expect job.grade is :fine and not remeasured.has(job.part)
        expect could_help(planner.ledger, job.part)
        expect jobs.count(other => other.grade is :fine) < still_lacking(planner.ledger)
        remeasured.push(job.part)
      }

      jobs.push(job)
    }

    expect planner.is_waiting() == not jobs.is_empty()
    if jobs.is_empty() {
      return Played { released, remeasured, ledger: planner.ledger }
    }

    results += 1
    job = jobs.remove(rng.below(jobs.size))
    if silent.has(job.instrument) {
      planner.receive(job, none)
    } else {
      planner.receive(
        job,
        if job.grade is :quick { batch[job.part].quick } else { batch[job.part].fine },
      )
      away.swap_remove(job.part)
    }
  }
}

pub fn releases_in(steps: [Step]) -> List<Pair> {
  steps.flat_map(step => if step is :release(pairs) { pairs } else { [] })
}

// Checks the pairs that have just been released in the middle of a run against those that were
// kept.
fn check_hold(hold: Size?, gone: [Pair], ledger: Ledger, away: Set<PartId>) {
  kept = ledger.tentative_pairs()
  passed_over = kept.filter(pair => not away.has(pair.spring) and not away.has(pair.wheel))
  expect gone.is_empty() or (hold is some(limit) and kept.size >= limit)
  expect passed_over.is_empty() or kept.size <= (hold else kept.size)
  expect gone.all(pair => passed_over.all(other => gap(ledger, pair) <= gap(ledger, other)))
}

fn gap(ledger: Ledger, pair: Pair) -> Int {
  (spring, wheel) = (ledger.parts[pair.spring].range, ledger.parts[pair.wheel].range)
  ((spring.low + spring.high) / 2 - (wheel.low + wheel.high) / 2).abs()
}

// How many pairs the order would lack even if all the unmeasured parts paired off.
fn still_lacking(ledger: Ledger) -> Int {
  unmeasured = ledger.parts.filter(part => part.grade is none and part.fault is none)
  springs = unmeasured.count(part => part.kind is :spring)
  made = ledger.parts.count(part => part.partner is not none) / 2
  ledger.order - made - min(springs, unmeasured.size - springs)
}

// Whether the part is in a borderline pair that belongs to a larger set of pairs than there is now.
fn could_help(ledger: Ledger, id: PartId) -> Bool {
  parts = ledger.parts
  usable = range_of(parts.size).filter(each_id => parts[each_id].is_available())
  springs = usable.filter(each_id => parts[each_id].kind is :spring)
  wheels = usable.filter(each_id => parts[each_id].kind is :wheel)
  ledger.shortfall() > 0 and springs.any(spring => wheels.any(wheel => {
    (id == spring or id == wheel)
      and Outlook.possible.allows(parts[spring], parts[wheel], ledger.tolerance)
      and not model.keeps_time(parts[spring].range, parts[wheel].range, ledger.tolerance)
      and ledger.tentative_pairs().size
        <= model.most_pairs_quickly(springs.filter(s => s != spring).map(s => {
          wheels.filter(
            w => w != wheel and Outlook.possible.allows(parts[s], parts[w], ledger.tolerance)
          )
        }))
  }))
}

fn range_of(size: Size) -> List<PartId> { List<PartId>.filled_by(size, id => id) }

// How many pairs these parts would make if every one of them were measured both ways.
fn best_yield(batch: [FakePart], tolerance: Int) -> Int {
  ranges = batch.map(FakePart.final_range)
  ids = range_of(batch.size)
  model.most_pairs_quickly(ids.filter(id => batch[id].kind is :spring).map(spring => {
    ids.filter(
      id => batch[id].kind is :wheel and model.keeps_time(ranges[spring], ranges[id], tolerance)
    )
  }))
}

test "an order gets as many pairs as measuring everything finely would give" (seed: u32) {
  var rng = random.new(seed)
  batch = random_batch(edit rng)
  order = Order { pairs: rng.below(9), tolerance: rng.between(20, 100) }
  expect play(batch, order, seed).released.size
    == min(order.pairs, best_yield(batch, order.tolerance))
}

test "with early releases, an order is only short if the leftovers hold no pair" (seed: u32) {
  var rng = random.new(seed)
  batch = random_batch(edit rng)
  order = Order { pairs: rng.below(9), tolerance: rng.between(20, 100), hold: rng.below(3) }
  played = play(batch, order, seed)
  leftovers =
    range_of(batch.size).filter(id => played.ledger.parts[id].place is :tray).map(id => batch[id])
  expect played.released.size == order.pairs or best_yield(leftovers, order.tolerance) == 0
}

test "one silent instrument costs the order only the part that it holds" (seed: u32) {
  var rng = random.new(seed)
  batch = random_batch(edit rng)
  order = Order { pairs: rng.below(9), tolerance: 60 }
  played = play(batch, order, seed, silent: [rng.below(4)])
  rest =
    range_of(batch.size).filter(id => played.ledger.parts[id].fault is none).map(id => batch[id])
  expect rest.size >= batch.size - 1
    and played.released.size == min(order.pairs, best_yield(rest, 60))
}

test "a large batch gets the most pairs too, whatever instruments it has" (seed: u32) {
  var rng = random.new(seed)
  batch = batch_of(rng.between(40, 120), rng.between(5000, 30_000), edit rng)
  instruments =
    List.filled(rng.between(1, 8), Grade.quick) + List.filled(rng.between(1, 8), Grade.fine)
  order = Order { pairs: rng.between(10, 60), tolerance: rng.between(20, 100) }
  expect play(batch, order, seed, instruments: instruments).released.size
    == min(order.pairs, best_yield(batch, order.tolerance))
}

test "with earlier readings, an order gets as many pairs, and repeats none of them" (seed: u32) {
  var rng = random.new(seed)
  grades: List<Grade?> = [none, :quick, :fine]
  batch = random_batch(edit rng).map(part => FakePart { ..part, recorded: grades[rng.below(3)] })
  order = Order { pairs: rng.below(9), tolerance: rng.between(20, 100) }
  played = play(batch, order, seed)
  expect played.released.size == min(order.pairs, best_yield(batch, order.tolerance))
  expect played.remeasured.all(id => batch[id].recorded != :fine)
}

test "nothing is measured if the parts with earlier readings fill the order" {
  parts = model.unmeasured([:spring, :wheel])
    + couples([0]).map(part => FakePart { ..part, recorded: :quick }.part())
  var planner = Planner.new(parts, [:quick, :fine], Order { pairs: 1, tolerance: 60 })
  pair = Pair { spring: 2, wheel: 3 }
  expect planner.next_turn() == Turn { steps: [:pair([pair]), :release([pair])] }
}

test "only the borderline pair is measured again" {
  batch = [
    // Sure.
    fake_part(:spring, 0),
    fake_part(:wheel, 100),
    // Borderline.
    fake_part(:spring, 10_000),
    fake_part(:wheel, 11_000),
    // Hopeless.
    fake_part(:spring, 20_000),
    fake_part(:wheel, 30_000),
  ]
  played = play(batch, Order { pairs: 3, tolerance: 60 })
  expect played.released == [Pair { spring: 0, wheel: 1 }, Pair { spring: 2, wheel: 3 }]
  expect played.remeasured.sorted() == [2, 3]
}

test "a part isn't measured again for a partner whose fine range is too wide to fit anything" {
  batch = [fake_part(:spring, -970_000), fake_part(:wheel, -970_000)]
  played = play(batch, Order { pairs: 1, tolerance: 60 })
  expect played.released.is_empty() and played.remeasured.size == 1
}

test "a borderline pair isn't measured again while unmeasured parts could fill the order" {
  batch = [fake_part(:spring, 0), fake_part(:wheel, 1000)]
    + List.filled_by(40, id => fake_part(Kind.all[id % 2], 10_000))
  played = play(batch, Order { pairs: 3, tolerance: 60 })
  expect played.released.size == 3 and played.remeasured.is_empty()
  expect played.ledger.parts.any(part => part.grade is none)
}

// A planner that has just been given all the quick readings at once.
fn after_quick_readings(batch: [FakePart], order: Order, fine_count: Size = 1) -> Planner {
  instruments = List.filled(batch.size, Grade.quick) + List.filled(fine_count, Grade.fine)
  var planner = Planner.new(batch.map(FakePart.part), instruments, order)
  for job in planner.next_turn().jobs { planner.receive(job, batch[job.part].quick) }
  planner
}

// Each gap makes a spring and a wheel that are that far apart, and far from all the others.
fn couples(gaps: [Int]) -> List<FakePart> {
  range_of(gaps.size).flat_map(at => {
    [fake_part(:spring, at * 10_000), fake_part(:wheel, at * 10_000 + gaps[at])]
  })
}

test "of a borderline pair, the part with the wider range is measured again first" {
  var batch = couples([1000])
  wider = each(0, 1)
  batch[wider].quick = around(batch[wider].actual, 600)
  var planner = after_quick_readings(batch, Order { pairs: 1, tolerance: 60 })
  expect planner.next_turn().jobs.map(job => Int(job.part)) == [wider]
}

test "as many fine readings start as the order lacks pairs, and no more" {
  // One pair is sure, and four are borderline.
  batch = couples([0, 1000, 1000, 1000, 1000])
  lacking = each(0..=4)
  var planner = after_quick_readings(batch, Order { pairs: 1 + lacking, tolerance: 60 }, 5)
  expect planner.next_turn().jobs.size == lacking
  expect planner.next_turn() == Turn {}
}

test "with a limit on held pairs, one is released while others are still being measured" {
  var planner = Planner.new(model.unmeasured([:spring, :wheel, :spring, :wheel]), [:quick], Order {
    pairs: 2,
    tolerance: 60,
    hold: 0,
  })

  for part in 0..2 {
    job = Job { part, instrument: 0, grade: :quick }
    expect planner.next_turn() == Turn { jobs: [job] }
    planner.receive(job, around(timing.nominal, 500))
  }

  expect planner.next_turn().steps.has(:release([Pair { spring: 0, wheel: 1 }]))
    and planner.is_waiting()
}

test "only the pairs beyond the limit are released, the most closely matched first" {
  // The last pair is borderline, so the run goes on.
  batch = couples([300, -100, -200, 0, 1000])
  hold = each(0..=5)
  var planner = after_quick_readings(batch, Order { pairs: 5, tolerance: 60, hold })
  closest_first = [6, 2, 4, 0].map(spring => Pair { spring, wheel: spring + 1 })
  expect releases_in(planner.next_turn().steps) == closest_first[..max(4 - hold, 0)]
  expect planner.is_waiting()
}

test "the fine instruments take over if all the quick ones fail" {
  batch = List.filled_by(6, id => fake_part(Kind.all[id % 2], 0))
  expect play(batch, Order { pairs: 3, tolerance: 60 }, silent: [0, 1]).released.size == 2
  expect play(batch, Order { pairs: 3, tolerance: 60 }, silent: [0, 1, 2, 3]).released.is_empty()
}

// How many pairs these parts make, going by the ranges that they have now.
fn sure_yield(parts: [Part], tolerance: Int) -> Int {
  model.most_pairs_quickly(parts.filter(part => part.kind is :spring).map(spring => {
    range_of(parts.size).filter(
      id => parts[id].kind is :wheel and model.keeps_time(spring.range, parts[id].range, tolerance)
    )
  }))
}

test "when time runs out, the parts that are back make as many pairs as they can" (seed: u32) {
  var rng = random.new(seed)
  batch = batch_of(rng.between(4, 30), 3000, edit rng)
  hold: Size? = if rng.below(2) == 0 { rng.below(3) } else { none }
  order = Order { pairs: rng.between(1, 15), tolerance: rng.between(45, 100), hold }
  for results_in_time in 0..=2 * batch.size {
    played = play(batch, order, seed, results_in_time: results_in_time)
    back = played.ledger.parts.filter(part => part.place is not :instrument(_))
    left = back.filter(part => part.place is :tray)
    expect played.released.size == order.pairs or sure_yield(left, order.tolerance) == 0
    if hold is none {
      expect played.released.size == min(order.pairs, sure_yield(back, order.tolerance))
      expect played.released.map(pair => pair.spring).is_sorted()
    }
  }
}

test "a job that's called off leaves its part on the tray, to be chosen again" {
  (batch, order) = (couples([1000]), Order { pairs: 1, tolerance: 60 })
  var planner = if each(true, false) {
    after_quick_readings(batch, order)
  } else {
    Planner.new(batch.map(FakePart.part), [:quick], order)
  }

  before = planner.ledger
  [job] = planner.next_turn().jobs else panic("one reading starts")
  planner.call_off(job)
  expect planner.ledger == before and planner.next_turn().jobs == [job]
}

test "the pairs that are due go in as few releases as their size allows" {
  batch = couples([0, 100, 200]).map(part => FakePart { ..part, recorded: :quick })
  (release_size, sizes) = each((1, List.filled(3, 1)), (2, [2, 1]), (3, [3]), (4, [3]))
  order = Order { pairs: 3, tolerance: 60, release_size }
  var planner = Planner.new(batch.map(FakePart.part), [:fine], order)
  steps = planner.next_turn().steps
  expect steps.filter_map(step => if step is :release(pairs) { Int(pairs.size) } else { none })
    == sizes
  expect releases_in(steps) == planner.ledger.released
}

test "when it's told to stop, only the release that had begun is finished" {
  batch = couples([0, 100, 200, 1000]).map(part => FakePart { ..part, recorded: :quick })
  order = Order { pairs: each(3, 4), tolerance: 60, hold: each(0, 1, 5), release_size: each(1, 4) }

  var planner = Planner.new(batch.map(FakePart.part), [:fine], order), steps = List<Step>()
  allowed = each(0..10)
  var asked = 0, jobs = List<Job>()
  is_done = if each(true, false) {
    planner.advance(
      edit jobs,
      () => {
        asked += 1
        asked <= allowed
      },
      (step, _) => steps.push(step),
    )
  } else {
    planner.finish(
      () => {
        asked += 1
        asked <= allowed
      },
      (step, _) => steps.push(step),
    )
  }

  // It asks after each of the three pairings, and then before each release.
  released = planner.ledger.released
  expect releases_in(steps) == released and is_done == (asked <= allowed) and asked <= allowed + 1
  if allowed <= 3 {
    expect released.is_empty()
  } else if order.release_size == 1 {
    expect released.size <= allowed - 3
  } else if order.hold == 0 {
    expect released.size == 3
  }
}

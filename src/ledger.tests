import ./model

// The pub helpers here are for other modules' tests too.
pub fn around(value: Int, error: Int) -> Range { Range { low: value - error, high: value + error } }

// A part with one reading, whose middle is `offset` millionths from nominal.
pub fn measured_part(kind: Kind, offset: Int, grade: Grade = :quick) -> Part {
  Part {
    kind,
    grade,
    range: around(timing.nominal + offset, if grade is :quick { 500 } else { 50 }),
  }
}

// A ledger with one instrument and a tolerance of 60, where each part that has a grade has been
// given its range by a reading.
pub fn measured_ledger(parts: [Part], order: Size) -> Ledger {
  var ledger = Ledger.new(model.unmeasured(parts.map(part => part.kind)), 1, 60, order)
  for id, part in parts {
    if part.grade is some(grade) { measure(edit ledger, id, grade, part.range) }
  }

  ledger
}

pub fn measure(edit ledger: Ledger, id: PartId, grade: Grade, reading: Range) {
  ledger.send(id, 0)
  ledger.receive(0, grade, reading)
}

fn one_of_each() -> Ledger { Ledger.new(model.unmeasured([:spring, :wheel]), 2, 60, 1) }

test "a part goes to an instrument, and comes back with a narrower range" {
  var ledger = one_of_each()
  ledger.send(0, 1)
  expect ledger.loads == [none, 0] and ledger.parts[0].place == :instrument(1)

  ledger.receive(1, :quick, Range { low: 100, high: 200 })
  ledger.send(0, 0)
  ledger.receive(0, :fine, Range { low: 195, high: 205 })
  expect ledger.loads == [none, none]
  expect ledger.parts[0]
    == Part { kind: :spring, range: Range { low: 195, high: 200 }, grade: :fine }
}

test "a part whose readings disagree is out of the running" {
  var ledger = one_of_each()
  ledger.send(1, 0)
  ledger.receive(0, :quick, Range { low: 100, high: 200 })
  ledger.send(1, 0)
  ledger.receive(0, :fine, Range { low: 201, high: 205 })
  expect ledger.parts[1].fault == :readings_disagree and ledger.parts[1].place == :tray
}

test "an instrument that doesn't answer keeps its part" {
  var ledger = one_of_each()
  ledger.send(1, 0)
  ledger.give_up_on(0)
  expect ledger.parts[1].fault == :no_answer and ledger.loads == [1, none]
}

// Springs 0 and 1 each fit both of wheels 2 and 3.
fn four_alike() -> Ledger {
  kinds: List<Kind> = [:spring, :spring, :wheel, :wheel]
  measured_ledger(
    kinds.map(kind => Part { kind, grade: :quick, range: around(timing.nominal, 100) }),
    2,
  )
}

test "a new pair breaks up the tentative pairs that its parts were in" {
  var ledger = four_alike()
  ledger.pair(0, 2)
  ledger.pair(1, 3)
  expect ledger.shortfall() == 0

  ledger.pair(0, 3)
  expect ledger.parts.map(part => part.partner) == [3, none, none, 0]
  expect ledger.shortfall() == 1
}

test "a released pair counts toward the order, and its parts are no longer available" {
  var ledger = four_alike()
  ledger.pair(0, 2)
  ledger.pair(1, 3)
  ledger.release(Pair { spring: 1, wheel: 3 })
  expect ledger.tentative_pairs() == [Pair { spring: 0, wheel: 2 }] and ledger.shortfall() == 0
  expect ledger.parts.map(part => part.is_available()) == [true, false, true, false]
}

test "a fault breaks up a tentative pair" {
  var ledger = four_alike()
  ledger.pair(0, 2)
  ledger.send(2, 0)
  if each(true, false) {
    ledger.give_up_on(0)
  } else {
    ledger.receive(0, :fine, Range { low: 1, high: 2 })
  }

  expect ledger.parts.all(part => part.partner is none)
}

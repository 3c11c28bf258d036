fn one_of_each() -> Ledger { Ledger.new([:spring, :wheel], 2, 60) }

test "a part goes to an instrument, and comes back with a narrower range" {
  var ledger = one_of_each()
  ledger.send(0, 1)
  expect ledger.loads == [none, 0] and ledger.parts[0].place == :instrument(1)

  ledger.record(1, :quick, Range { low: 100, high: 200 })
  ledger.send(0, 0)
  ledger.record(0, :fine, Range { low: 195, high: 205 })
  expect ledger.loads == [none, none]
  expect ledger.parts[0]
    == Part { kind: :spring, range: Range { low: 195, high: 200 }, grade: :fine }
}

test "a part whose readings disagree is out of the running" {
  var ledger = one_of_each()
  ledger.send(1, 0)
  ledger.record(0, :quick, Range { low: 100, high: 200 })
  ledger.send(1, 0)
  ledger.record(0, :fine, Range { low: 201, high: 205 })
  expect ledger.parts[1].fault == :readings_disagree and ledger.parts[1].place == :tray
}

test "an instrument that doesn't answer keeps its part" {
  var ledger = one_of_each()
  ledger.send(1, 0)
  ledger.give_up_on(0)
  expect ledger.parts[1].fault == :no_answer and ledger.loads == [1, none]
}

import ./ledger { Pair, measure }

const example = """
  kind,position,reading,low,high,partner
  spring,A1,fine,99.9950,100.0050,b7
  wheel,B7,quick,99.9500,100.0500,A1
  wheel,B8,disputed,100.2000,100.3000,
  spring,"b8,""x",quick,0.0001,1000.0000,

  """

test "a record is written as it was read" {
  expect parse(example).text() == example
  expect parse("\u{feff}{example.replace("\n", "\r\n")},,,,,\r\n").text() == example
}

test "an empty file is an empty record" {
  expect parse(each("", "\n", header)).text() == "{header}\n"
}

test "the header has to be just the record's" {
  wrong = each(
    "kind,position,actual",
    "kind,position,reading,low,high",
    "kind,position,reading,high,low,partner",
    "{header},note",
    "spring,A1,fine,99,100,",
  )
  expect parse("{wrong}\n") fails Problem.wrong_header
}

test "a line that describes no real reading is refused by its number" {
  line = each(
    "cog,A1,quick,99,100,",
    "wheel,,quick,99,100,",
    "wheel,A 1,quick,99,100,",
    "wheel,A1,,99,100,",
    "wheel,A1,slow,99,100,",
    "wheel,A1,quick,,100,",
    "wheel,A1,quick,0,100,",
    "wheel,A1,quick,99,1000.0001,",
    "wheel,A1,quick,99.00001,100,",
    "wheel,A1,quick,100.0001,100,",
    "wheel,A1,quick,99,100, ",
    "wheel,A1,disputed,99,100,A1",
  )
  expect parse("{header}\nspring,A1,fine,99,99,\n{line}\n") fails csv.RecordError { line: 3, .. }
}

test "a line can't be cut short" {
  expect parse("{header}\nwheel,A1,quick,99,100\n") fails csv.ParseError { line: 2, .. }
}

test "a part can't be listed twice, even in another case" {
  expect parse("{example}wheel,b8,fine,99,100,\n") fails Problem.repeated("wheel b8")
}

test "a partner has to name the part back" {
  // The partner is missing, is single, has another partner, or is only there as a spring.
  partner = each("Z9", "B8", "B7", "A2")
  expect parse("{example}spring,A2,fine,99,100,{partner}\n") fails Problem.not_named_back(
    "spring A2"
  )
}

fn specimen(kind: Kind, position: Position) -> Specimen { Specimen { kind, position, actual: 50 } }

test "a run starts from what's recorded, whatever a part really is" {
  record = parse(example)
  expect record.has_released(specimen(:spring, "a1"))
    and record.has_released(specimen(:wheel, "B7"))
  expect not record.has_released(specimen(:wheel, "A1"))
    and not record.has_released(specimen(:wheel, "B8"))
  expect record.part(specimen(:wheel, "A1")) == Part { kind: :wheel }
  expect record.part(specimen(:wheel, "b8")) == Part {
    kind: :wheel,
    range: Range { low: 1_002_000, high: 1_003_000 },
    grade: :fine,
    fault: :readings_disagree,
  }
}

test "an update adds a run's readings and released pairs, and keeps the rest" {
  quick = "quick,99.9500,100.0500,"
  var record =
    parse("{example}spring,c1,{quick}\nwheel,C1,{quick}\nwheel,C2,{quick}\nwheel,C3,{quick}")
  specimens = [
    specimen(:spring, "C1"),  // It gets a fine reading, and is released
    specimen(:wheel, "C1"),   // with this.
    specimen(:wheel, "C2"),   // Its fine reading disagrees.
    specimen(:wheel, "C3"),   // An instrument keeps it.
    specimen(:wheel, "C4"),   // Its first reading isn't back.
    specimen(:spring, "C5"),  // It's only in a tentative pair
    specimen(:wheel, "C5"),   // with this.
  ]
  var ledger = Ledger.new(specimens.map(each_one => record.part(each_one)), 2, 60, 2)
  for (id, low) in [(0, 1_000_450), (2, 1_000_501), (5, 990_000), (6, 990_000)] {
    measure(edit ledger, id, :fine, Range { low, high: low + 100 })
  }

  ledger.send(3, 0)
  ledger.give_up_on(0)
  ledger.send(4, 1)
  ledger.pair(0, 1)
  ledger.pair(5, 6)
  ledger.release(Pair { spring: 0, wheel: 1 })

  for _ in 0..each(1, 2) { record.update(specimens, ledger) }
  expect record.text() == example + """
    spring,C1,fine,100.0450,100.0500,C1
    wheel,C1,quick,99.9500,100.0500,C1
    wheel,C2,disputed,99.9500,100.0500,
    wheel,C3,quick,99.9500,100.0500,
    spring,C5,fine,99.0000,99.0100,
    wheel,C5,fine,99.0000,99.0100,

    """
}

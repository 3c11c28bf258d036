const example = """
  kind,position,reading,low,high,partner
  spring,A1,fine,99.9950,100.0050,b7
  wheel,B7,quick,99.9500,100.0500,A1
  wheel,B8,disputed,100.2000,100.3000,
  spring,"b8,""x",quick,0.0001,1000.0000,

  """

test "a record is written as it was read" {
  expect parse(example).text() == example
  expect parse("\u{feff}{example.replace("\n", "\r\n")},,,,,\r\n").text() == example
}

test "an empty file is an empty record" {
  expect parse(each("", "\n", header)).text() == "{header}\n"
}

test "the header has to be just the record's" {
  wrong = each(
    "kind,position,actual",
    "kind,position,reading,low,high",
    "kind,position,reading,high,low,partner",
    "{header},note",
    "spring,A1,fine,99,100,",
  )
  expect parse("{wrong}\n") fails Problem.wrong_header
}

test "a line that describes no real reading is refused by its number" {
  line = each(
    "cog,A1,quick,99,100,",
    "wheel,,quick,99,100,",
    "wheel,A 1,quick,99,100,",
    "wheel,A1,,99,100,",
    "wheel,A1,slow,99,100,",
    "wheel,A1,quick,,100,",
    "wheel,A1,quick,0,100,",
    "wheel,A1,quick,99,1000.0001,",
    "wheel,A1,quick,99.00001,100,",
    "wheel,A1,quick,100.0001,100,",
    "wheel,A1,quick,99,100, ",
    "wheel,A1,disputed,99,100,A1",
  )
  expect parse("{header}\nspring,A1,fine,99,99,\n{line}\n") fails csv.RecordError { line: 3, .. }
}

test "a line can't be cut short" {
  expect parse("{header}\nwheel,A1,quick,99,100\n") fails csv.ParseError { line: 2, .. }
}

test "a part can't be listed twice, even in another case" {
  expect parse("{example}wheel,b8,fine,99,100,\n") fails Problem.repeated("wheel b8")
}

test "a partner has to name the part back" {
  // The partner is missing, is single, has another partner, or is only there as a spring.
  partner = each("Z9", "B8", "B7", "A2")
  expect parse("{example}spring,A2,fine,99,100,{partner}\n") fails Problem.not_named_back(
    "spring A2"
  )
}

test tray_position {
  0   => "A1"
  11  => "A12"
  12  => "B1"
  311 => "Z12"
  312 => "AA1"
}

test "each tray has its own positions, and columns are found by name" {
  specimens = parse("position,kind,actual,melt\r\nA1,spring,100.25,7\r\nA1,wheel,99,8\r\n")
  expect specimens.map(each_part => (each_part.name(), Int(each_part.value())))
    == [("spring A1", 1_002_500), ("wheel A1", 990_000)]
}

test "a position can't be listed twice" {
  expect parse("{header}\nwheel,A1,100\nwheel,a1,101\n") fails Repeated { name: "wheel a1" }
}

test "a row that describes no real part is refused" {
  row = each(
    "cog,A1,100",
    "wheel,,100",
    "wheel,A1 ,100",
    "wheel,A1,0",
    "wheel,A1,1000.0001",
    "wheel,A1,99.00001",
    "wheel,A1,",
  )
  expect parse("{header}\n{row}\n") fails csv.RecordError { line: 2, .. }
}

test "a sample can be read back, however wide its spread" (seed: u32) {
  var rng = random.new(seed), text = "{header}\n"
  for index in 0..30 { text.add("{sample_line(:wheel, index, 100, edit rng)}\n") }
  expect parse(text).size == 30
}

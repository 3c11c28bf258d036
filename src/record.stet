// What earlier orders measured and released, as it's kept in the record's file.
import csv
import system
import ./batch { Actual, Percent, Position, Specimen }
import ./ledger { Kind, Ledger, Part }
import ./timing { Range }

pub type Reading = quick | fine | disputed

pub data Line {
  kind: Kind,
  position: Position,
  reading: Reading,
  low: Actual,
  high: Actual,
  partner: Position? = none,  // Only a released pair's parts have one.
}
  where low <= high, "low is above high",
    reading is not :disputed or partner is none, "a disputed part can't have a partner"

pub Line is csv.Csv { is_saved = true }

pub const header = "kind,position,reading,low,high,partner"

// Which part is meant. Positions match in either case.
data Key { kind: Kind, position: Text }

fn key_of(kind: Kind, position: Str) -> Key { Key { kind, position: position.lower_ascii() } }

fn Line.key(self) -> Key { key_of(@kind, @position) }
fn Line.name(self) -> Text { "{@kind.name} {@position}" }

fn Line.partner_key(self) -> Key? {
  key_of(if @kind is :spring { :wheel } else { :spring }, try @partner)
}

pub type Record { lines: Map<Key, Line> }
  // Partners name each other, so no part is in two pairs.
  claim every key, line in @lines { key == line.key() and is_named_back(line, @lines) }

  // No line is lost, no range widens, and nothing about a released part changes.
  claim every pub method {
    every key, was in old @lines {
      @lines.get(key) is some(now)
        and was.low <= now.low
        and now.high <= was.high
        and (now == was or (was.partner is none and was.reading is not :disputed))
        and (now.reading is not :quick or was.reading is :quick)
    }
  }

fn is_named_back(line: Line, lines: Map<Key, Line>) -> Bool {
  key = line.partner_key() else return true
  lines.get(key) is some(partner) and partner.partner_key() == line.key()
}

pub type Problem = wrong_header | repeated(name: Text) | not_named_back(name: Text)

pub Problem is Shown {
  fn text(self) -> LogLine {
    match self {
      :wrong_header => "line 1 isn't the header {system.unquoted_line(header)}"
      :repeated(name) => "{system.unquoted_line(name)} is listed twice"
      :not_named_back(name) => "the partner of {system.unquoted_line(name)} doesn't name it back"
    }
  }
}

pub fn parse(text: Str) -> Record {
  columns = csv.named_reader(text, ',').names
  if columns.is_empty() { return Record { lines: Map() } }

  // A column that we didn't know would be lost at the next save.
  if columns != csv.column_names<Line>() { fail Problem.wrong_header }

  var lines = Map<Key, Line>()
  for line in csv.decode<Line>(text, ',') {
    invariant every key, earlier in lines { key == earlier.key() }

    if lines.has(line.key()) { fail Problem.repeated(line.name()) }
    lines[line.key()] = line
  }

  for _, line in lines {
    if not is_named_back(line, lines) { fail Problem.not_named_back(line.name()) }
  }

  Record { lines }
}

pub fn Record.text(self) -> Text {
  var sheet = csv.Writer.for_programs(',', line_ending: :lf)
  sheet.write_header<Line>()
  for _, line in @lines {
    sheet.write_record(line) catch _ { panic("any line can be written") }
  }

  sheet.take_text()
}

fn Record.line(self, specimen: Specimen) -> read Line? {
  @lines.get(key_of(specimen.kind, specimen.position))
}

pub fn Record.has_released(self, specimen: Specimen) -> Bool {
  @line(specimen)?.partner is not none
}

// What a run knows of this part before it measures anything.
pub fn Record.part(self, specimen: Specimen) -> Part {
  claim result.kind == specimen.kind and result.can_start()
  claim match @line(specimen) {
    some(line) => result.range.low == line.low.units
      and result.range.high == line.high.units
      and reading_of(result) == line.reading
    none => result.grade is none
  }

  line = @line(specimen) else return Part { kind: specimen.kind }
  Part {
    kind: specimen.kind,
    range: Range { low: line.low.units, high: line.high.units },
    grade: if line.reading is :quick { :quick } else { :fine },
    fault: if line.reading is :disputed { :readings_disagree } else { none },
  }
}

// A part that an instrument has kept still has its earlier reading.
fn reading_of(part: Part) -> Reading? {
  if part.fault == :readings_disagree { return :disputed }
  match try part.grade {
    :quick => :quick
    :fine => :fine
  }
}

// Takes in a run's readings and released pairs so far. `specimens` are the ledger's parts.
pub fn Record.update(edit self, specimens: [Specimen], ledger: Ledger) {
  for id, part in ledger.parts {
    reading = reading_of(part) else continue
    (low, high) = (Percent.units(part.range.low), Percent.units(part.range.high))
    @add_reading(Line { kind: part.kind, position: specimens[id].position, reading, low, high })
  }

  for pair in ledger.released {
    @add_pair(specimens[pair.spring].position, specimens[pair.wheel].position)
  }
}

fn Record.add_reading(edit self, take line: Line) {
  require line.partner is none

  if @lines.get(line.key()) is some(was) {
    if (was.reading, was.low, was.high) == (line.reading, line.low, line.high) { return }
    if was.partner is not none or was.reading is not :quick {
      panic("only a quick part that's on its tray is measured again")
    }

    if line.low < was.low or line.high > was.high { panic("a reading never widens a range") }
  }

  @lines[line.key()] = line
}

fn Record.add_pair(edit self, spring_position: Position, wheel_position: Position) {
  (spring_key, wheel_key) = (key_of(:spring, spring_position), key_of(:wheel, wheel_position))
  (some(spring), some(wheel)) =
    (@lines.get(spring_key), @lines.get(wheel_key)) else panic("a released part has been measured")
  if spring.partner_key() == wheel_key { return }
  if spring.partner is not none or wheel.partner is not none {
    panic("a part that was released earlier takes no part")
  }

  @lines[spring_key] = Line { ..spring, partner: wheel_position }
  @lines[wheel_key] = Line { ..wheel, partner: spring_position }
}

// What earlier orders measured and released, as it's kept in the record's file.
import csv
import system
import ./batch { Actual, Position }
import ./ledger { Kind }

pub type Reading = quick | fine | disputed

pub data Line {
  kind: Kind,
  position: Position,
  reading: Reading,
  low: Actual,
  high: Actual,
  partner: Position? = none,  // Only a released pair's parts have one.
}
  where low <= high, "low is above high",
    reading is not :disputed or partner is none, "a disputed part can't have a partner"

pub Line is csv.Csv { is_saved = true }

pub const header = "kind,position,reading,low,high,partner"

// Which part is meant. Positions match in either case.
data Key { kind: Kind, position: Text }

fn key_of(kind: Kind, position: Str) -> Key { Key { kind, position: position.lower_ascii() } }

fn Line.key(self) -> Key { key_of(@kind, @position) }
fn Line.name(self) -> Text { "{@kind.name} {@position}" }

fn Line.partner_key(self) -> Key? {
  key_of(if @kind is :spring { :wheel } else { :spring }, try @partner)
}

pub type Record { lines: Map<Key, Line> }
  // Partners name each other, so no part is in two pairs.
  claim every key, line in @lines { key == line.key() and is_named_back(line, @lines) }

fn is_named_back(line: Line, lines: Map<Key, Line>) -> Bool {
  key = line.partner_key() else return true
  lines.get(key) is some(partner) and partner.partner_key() == line.key()
}

pub type Problem = wrong_header | repeated(name: Text) | not_named_back(name: Text)

pub Problem is Shown {
  fn text(self) -> LogLine {
    match self {
      :wrong_header => "line 1 isn't the header {system.unquoted_line(header)}"
      :repeated(name) => "{system.unquoted_line(name)} is listed twice"
      :not_named_back(name) => "the partner of {system.unquoted_line(name)} doesn't name it back"
    }
  }
}

pub fn parse(text: Str) -> Record {
  columns = csv.named_reader(text, ',').names
  if columns.is_empty() { return Record { lines: Map() } }

  // A column that we didn't know would be lost at the next save.
  if columns != csv.column_names<Line>() { fail Problem.wrong_header }

  var lines = Map<Key, Line>()
  for line in csv.decode<Line>(text, ',') {
    if lines.has(line.key()) { fail Problem.repeated(line.name()) }
    lines[line.key()] = line
  }

  for _, line in lines {
    if not is_named_back(line, lines) { fail Problem.not_named_back(line.name()) }
  }

  Record { lines }
}

pub fn Record.text(self) -> Text {
  var sheet = csv.Writer.for_programs(',', line_ending: :lf)
  sheet.write_header<Line>()
  for _, line in @lines {
    sheet.write_record(line) catch _ { panic("any line can be written") }
  }

  sheet.take_text()
}

// The batch file, which lists the parts on the two trays.
import csv
import random
import system
import ./ledger { Kind }
import ./timing { Value }

// A share of the nominal value. Its units are millionths, as a Value's are.
pub type Percent = Decimal(4)
pub type Actual = Percent where 0 < it <= 1000, "must be above 0 and at most 1000"

pub type Position = Text
  where is_position(it), "must be one word of letters, digits and punctuation"

fn is_position(text: Str) -> Bool {
  not text.is_empty() and text.bytes.all(byte => byte is '!'..='~')
}

// `actual` is the real stiffness or inertia, which is only for the simulated instruments to read.
pub data Specimen { kind: Kind, position: Position, actual: Actual }
Specimen is csv.Csv

pub fn Specimen.value(self) -> Value { @actual.units }
pub fn Specimen.name(self) -> Text { "{@kind.name} {@position}" }

pub data Repeated { name: Text }

Repeated is Shown {
  fn text(self) -> LogLine { "{system.unquoted_line(@name)} is listed twice" }
}

// A position that was listed twice could be put in two pairs, so it's refused, in either case.
pub fn parse(text: Str) -> List<Specimen> {
  specimens = csv.decode<Specimen>(text, ',')
  var seen = Set<Text>()
  for specimen in specimens {
    if not seen.add(specimen.name().lower_ascii()) { fail Repeated { name: specimen.name() } }
  }

  specimens
}

pub const header = "kind,position,actual"

// Makes up the line for one part. The values are normally distributed around nominal.
pub fn sample_line(kind: Kind, index: Size, spread: Percent, edit rng: random.Rng) -> Text {
  loop {
    // A draw that no part could have is drawn again.
    draw = F64(timing.nominal) + rng.normal() * F64(spread.units)
    if draw.round().to_int(1, timing.largest_value) is some(value) {
      return "{kind.name},{tray_position(index)},{Percent.units(value)}"
    }
  }
}

const tray_columns = 12

// Names the places of a tray as a spreadsheet would: A1 to A12, B1, and after Z12, AA1.
fn tray_position(index: Size) -> Text {
  var row = index / tray_columns + 1, letters = ""
  while row > 0 {
    letters.insert(0, "{Char(u8('A' + (row - 1) % 26))}")
    row = (row - 1) / 26
  }

  "{letters}{index % tray_columns + 1}"
}

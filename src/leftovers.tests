import random
import ./ledger { Grade, Pair, around, measure, measured_ledger, measured_part }
import ./model
import ./outlook { Outlook }
import ./timing { Range }

test "each leftover is listed under its reason" {
  springs = [0, 100, 10_000, 5000, -10_000, 40_000, 30_000, 0].map(at => measured_part(:spring, at))
  wheels = [0, 11_000, 20_000].map(at => measured_part(:wheel, at))
  var ledger = measured_ledger(springs + model.unmeasured([:spring, :spring]) + wheels, 1)
  ledger.pair(0, 10)
  ledger.release(Pair { spring: 0, wheel: 10 })
  measure(edit ledger, 7, :quick, around(2_000_000, 500))
  ledger.send(8, 0)
  ledger.give_up_on(0)

  positions = List.filled_by(13, id => "P{id}")
  expect describe(:spring, ledger, positions) == """
    Leftover springs: 9 of 10, with stiffness in percent of nominal
      all measured: mean 101.073, standard deviation 1.656
      left over: mean 101.252, standard deviation 1.725
      1 too soft for every measured wheel:
        P4     98.9500 to  99.0500
      2 too stiff for every measured wheel:
        P6    102.9500 to 103.0500
        P5    103.9500 to 104.0500
      1 suited to no measured wheel:
        P3    100.4500 to 100.5500
      1 may suit a used wheel, but no measured leftover:
        P1     99.9600 to 100.0600
      1 spare, and may suit a leftover wheel:
        P2    100.9500 to 101.0500
      1 not measured:
        P9
      1 set aside, as readings disagreed:
        P7
      1 not back from an instrument:
        P8

    """
  expect describe(:wheel, ledger, positions)
    .contains("1 spare, and may suit a leftover spring:\n    P11 ")
}

test "a tray with nothing to pair with isn't called too soft or too stiff" {
  ledger = measured_ledger([measured_part(:spring, 0)], 1)
  expect describe(:spring, ledger, ["A1"]).contains("1 suited to no measured wheel")
  expect describe(:wheel, ledger, ["A1"])
    == "Leftover wheels: 0 of 0, with inertia in percent of nominal\n"
}

// A run that was stopped at some point, with ranges that are up to three times the tolerance wide.
fn random_run(edit rng: random.Rng) -> Ledger {
  (spread, widest) = (rng.between(0, 8000), rng.between(0, 4000))
  parts = List.filled_by(rng.between(2, 12), _ => {
    kind = Kind.all[rng.below(2)]
    if rng.below(8) == 0 { return Part { kind } }
    low = timing.nominal + rng.between(0, spread)
    range = Range { low, high: low + rng.between(0, widest) }
    Part { kind, grade: Grade.all[rng.below(2)], range }
  })

  var ledger = measured_ledger(parts, parts.size)
  for _ in 0..20 {
    pair = Pair { spring: rng.below(parts.size), wheel: rng.below(parts.size) }
    (spring, wheel) = (ledger.parts[pair.spring], ledger.parts[pair.wheel])
    if spring.kind is :spring
        and wheel.kind is :wheel
        and spring.is_available()
        and wheel.is_available()
        and model.keeps_time(spring.range, wheel.range, 60) {
      ledger.pair(pair.spring, pair.wheel)
      ledger.release(pair)
    }
  }

  ledger
}

// What the readings show of one part on another.
data Finding { is_low: Bool, is_high: Bool, could_confirm: Bool, is_used: Bool }

fn finding(part: Part, other: Part) -> Finding {
  (spring, wheel) = if part.kind is :spring { (part, other) } else { (other, part) }
  must_lose = model.gain(spring.range.high, wheel.range.low) < -60.0
  must_gain = model.gain(spring.range.low, wheel.range.high) > 60.0
  Finding {
    is_low: if part.kind is :spring { must_lose } else { must_gain },
    is_high: if part.kind is :spring { must_gain } else { must_lose },
    could_confirm: Outlook.possible.allows(spring, wheel, 60),
    is_used: other.place is :assembly(_),
  }
}

fn true_heading(part: Part, ledger: Ledger) -> Text {
  if part.grade is none { return "not measured" }

  (partner, low, high) = if part.kind is :spring {
    ("wheel", "soft", "stiff")
  } else {
    ("spring", "light", "heavy")
  }

  findings = ledger.parts
    .filter(other => other.kind != part.kind and other.grade is not none)
    .map(other => finding(part, other))
  may_suit = findings.filter(it => not it.is_low and not it.is_high)
  if may_suit.any(it => not it.is_used and it.could_confirm) {
    "spare, and may suit a leftover {partner}"
  } else if may_suit.any(it => not it.is_used) {
    "may suit a leftover {partner}, but can't be confirmed"
  } else if not may_suit.is_empty() {
    "may suit a used {partner}, but no measured leftover"
  } else if not findings.is_empty() and findings.all(it => it.is_low) {
    "too {low} for every measured {partner}"
  } else if not findings.is_empty() and findings.all(it => it.is_high) {
    "too {high} for every measured {partner}"
  } else {
    "suited to no measured {partner}"
  }
}

// Each position in a report, with the heading that it's under.
fn listed_in(report: Str) -> List<(Text, Text)> {
  var listed = List<(Text, Text)>(), heading = ""
  for line in report.lines() {
    if line.ends_with(":") { heading = line.trim().trim_suffix(":").cut(' ').1 else "" }
    for word in line.words() {
      if word.starts_with("P") { listed.push((word, heading)) }
    }
  }

  listed
}

test "a leftover's reason is true wherever in their ranges the parts really are" (seed: u32) {
  var rng = random.new(seed)
  ledger = random_run(edit rng)
  positions = List.filled_by(ledger.parts.size, id => "P{id}")
  for kind in Kind.all {
    var expected = List<(Text, Text)>()
    for id, part in ledger.parts {
      if part.kind == kind and part.place is :tray {
        expected.push((positions[id], true_heading(part, ledger)))
      }
    }

    expect listed_in(describe(kind, ledger, positions)).sorted() == expected.sorted()
  }
}

test "a part that time ran out on is described as it is after Ctrl-C" (seed: u32) {
  var rng = random.new(seed)
  var ledger = random_run(edit rng)
  id = ledger.parts.find_where(part => part.place is :tray) else return
  positions = List.filled_by(ledger.parts.size, at => "P{at}")
  ledger.send(id, 0)
  after_ctrl_c = Kind.all.map(kind => describe(kind, ledger, positions))
  ledger.give_up_on(0, :out_of_time)
  expect Kind.all.map(kind => describe(kind, ledger, positions)) == after_ctrl_c
}

// A report that tried each leftover on each part of the other kind would run out of time.
test "a huge batch is described quickly, whatever the reasons for its leftovers" {
  set_time_limit(60s)
  (size, grade) = (20_000, each(Grade.all))
  for gap in [-20_000, -2000, 0, 2000, 20_000] {
    parts = List.filled_by(2 * size, id => {
      low = timing.nominal + (id % 2) * gap + id % 101
      Part { kind: Kind.all[id % 2], grade, range: Range { low, high: low + 1000 } }
    })

    ledger = measured_ledger(parts, size)
    positions = List.filled_by(2 * size, id => "P{id}")
    for kind in Kind.all {
      expect listed_in(describe(kind, ledger, positions)).size == size
    }
  }
}

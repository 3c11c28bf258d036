// Tells the metallurgists what wasn't used, and why.
import ./batch { Percent }
import ./ledger { Kind, Ledger, Part, PartId }
import ./rack { Rack, Terms }
import ./timing { Value }

// Each reason is worded for a spring, and for a wheel.
table Reason    | spring: Str                                         | wheel: Str {
  too_low       | "too soft for every measured wheel"                 | "too light for every measured spring"
  too_high      | "too stiff for every measured wheel"                | "too heavy for every measured spring"
  unsuited      | "suited to no measured wheel"                       | "suited to no measured spring"
  outnumbered   | "may suit a used wheel, but no measured leftover"   | "may suit a used spring, but no measured leftover"
  unconfirmed   | "may suit a leftover wheel, but can't be confirmed" | "may suit a leftover spring, but can't be confirmed"
  spare         | "spare, and may suit a leftover wheel"              | "spare, and may suit a leftover spring"
  unmeasured    | "not measured"                                      | "not measured"
  disputed      | "set aside, as readings disagreed"                  | "set aside, as readings disagreed"
  in_instrument | "not back from an instrument"                       | "not back from an instrument"
}

// How the parts of one kind stand with the trusted parts of the other.
data Prospects {
  could_pair: Set<PartId>,         // Fine readings could make them fit a leftover.
  may_suit_leftover: Set<PartId>,  // They may really keep time with one, confirmed or not.
  may_suit_any: Set<PartId>,       // The same, but counting the parts that were used too.
  lowest: Value?,                  // The ends of all the others' ranges.
  highest: Value?,
}

fn Prospects.new(kind: Kind, ledger: Ledger) -> Prospects {
  terms = Terms { kind, outlook: :possible, tolerance: ledger.tolerance }
  others = ledger.parts.filter(part => part.kind != kind and is_trusted(part))

  // Two parts may really keep time if their ranges could fit, were neither of them final.
  unsettled = ledger.parts.map(part => if part.grade == :fine {
    Part { ..part, grade: :quick }
  } else {
    part
  })

  Prospects {
    could_pair: suited(ledger.parts, terms, is_trusted_leftover),
    may_suit_leftover: suited(unsettled, terms, is_trusted_leftover),
    may_suit_any: suited(unsettled, terms, is_trusted),
    lowest: others.map(part => part.range.low).min(),
    highest: others.map(part => part.range.high).max(),
  }
}

// The parts of the terms' kind that suit a part of the other kind for which `counts` is true.
fn suited(parts: [Part], terms: Terms, counts: fn(Part) -> Bool) -> Set<PartId> {
  ids = List<PartId>.filled_by(parts.size, id => id).filter(id => parts[id].kind == terms.kind)
  var rack = Rack.new(parts, ids, terms), found = Set<PartId>()
  for other in parts {
    if other.kind != terms.kind and counts(other) { found.extend(rack.take_suitable(parts, other)) }
  }

  found
}

fn reason(id: PartId, part: Part, prospects: Prospects) -> Reason {
  if part.place is :instrument(_) { return :in_instrument }
  if part.fault is not none { return :disputed }
  if part.grade is none { return :unmeasured }
  if prospects.could_pair.has(id) { return :spare }
  if prospects.may_suit_leftover.has(id) { return :unconfirmed }
  if prospects.may_suit_any.has(id) { return :outnumbered }

  // Each of the others is now known to be too far away, on one side or the other.
  if prospects.lowest is some(lowest) and part.range.high < lowest { return :too_low }
  if prospects.highest is some(highest) and part.range.low > highest { return :too_high }
  :unsuited
}

// Running out of time casts no doubt on a part's earlier reading.
fn is_trusted(part: Part) -> Bool {
  part.grade is not none and part.fault is none | some(:out_of_time)
}

fn is_trusted_leftover(part: Part) -> Bool { is_trusted(part) and part.place is not :assembly(_) }

// Describes one tray, and lists each of its parts that wasn't released, once, under its reason.
pub fn describe(kind: Kind, ledger: Ledger, positions: [Text]) -> Text {
  tray = ledger.parts.filter(part => part.kind == kind)
  left = tray.filter(part => part.place is not :assembly(_))
  quantity = if kind is :spring { "stiffness" } else { "inertia" }
  var text = "Leftover {kind.name}s: {left.size.with_commas()} of {tray.size.with_commas()}, with {quantity} in percent of nominal\n"
  text.add(statistics("all measured", tray))
  text.add(statistics("left over", left))

  prospects = Prospects.new(kind, ledger)
  var groups = List<List<PartId>>.filled(Reason.all.size, [])
  for id, part in ledger.parts {
    if part.kind == kind and part.place is not :assembly(_) {
      groups[Int(reason(id, part, prospects))].push(id)
    }
  }

  for why in Reason.all {
    ids = groups[Int(why)].sorted_by(id => ledger.parts[id].range.middle())
    if ids.is_empty() { continue }
    text.add("  {ids.size.with_commas()} {if kind is :spring { why.spring } else { why.wheel }}:\n")
    if why is :unmeasured {
      for row in ids.chunks(12) { text.add("    {row.map(id => positions[id]).join(" ")}\n") }
    } else {
      for id in ids {
        text.add("    {part_line(ledger.parts[id], positions[id])}\n")
      }
    }
  }

  text
}

fn part_line(part: Part, position: Str) -> Text {
  if not is_trusted(part) { return position }
  (low, high) = (Percent.units(part.range.low).text(), Percent.units(part.range.high).text())
  "{position.pad_end(5)} {low.pad_start(8)} to {high.pad_start(8)}{if part.grade == :fine { "  fine" } else { "" }}"
}

// The mean and spread of the middles of the ranges, or nothing if none of the parts has one.
fn statistics(label: Str, parts: [Part]) -> Text {
  percents =
    parts.filter(is_trusted).map(part => 100.0 * F64(part.range.middle()) / F64(timing.nominal))
  if percents.is_empty() { return "" }

  mean = percents.sum() / F64(percents.size)
  deviation = (percents.sum(percent => (percent - mean).powi(2)) / F64(percents.size)).sqrt()
  "  {label}: mean {mean.to_fixed(3)}, standard deviation {deviation.to_fixed(3)}\n"
}

// Tells the metallurgists what wasn't used, and why.
import ./batch { Percent }
import ./ledger { Kind, Ledger, Part, PartId }
import ./outlook { Outlook }
import ./timing { Tolerance }

// Each reason is worded for a spring, and for a wheel.
table Reason    | spring: Str                                         | wheel: Str {
  too_low       | "too soft for every measured wheel"                 | "too light for every measured spring"
  too_high      | "too stiff for every measured wheel"                | "too heavy for every measured spring"
  unsuited      | "suited to no measured wheel"                       | "suited to no measured spring"
  outnumbered   | "may suit a used wheel, but no measured leftover"   | "may suit a used spring, but no measured leftover"
  unconfirmed   | "may suit a leftover wheel, but can't be confirmed" | "may suit a leftover spring, but can't be confirmed"
  spare         | "spare, and may suit a leftover wheel"              | "spare, and may suit a leftover spring"
  unmeasured    | "not measured"                                      | "not measured"
  disputed      | "set aside, as readings disagreed"                  | "set aside, as readings disagreed"
  in_instrument | "not back from an instrument"                       | "not back from an instrument"
}

// `others` are the parts of the other kind whose ranges can be trusted.
fn reason(part: Part, others: [Part], tolerance: Tolerance) -> Reason {
  if part.place is :instrument(_) { return :in_instrument }
  if part.fault is not none { return :disputed }
  if part.grade is none { return :unmeasured }

  left = others.filter(other => other.place is not :assembly(_))
  if left.any(other => could_confirm(part, other, tolerance)) { return :spare }
  if left.any(other => may_suit(part, other, tolerance)) { return :unconfirmed }
  if others.any(other => may_suit(part, other, tolerance)) { return :outnumbered }
  if others.is_empty() { return :unsuited }

  // Each of the others is now known to be too far away, on one side or the other.
  if others.all(other => part.range.high < other.range.low) { return :too_low }
  if others.all(other => part.range.low > other.range.high) { return :too_high }
  :unsuited
}

// Whether fine readings could make the two fit.
fn could_confirm(part: Part, other: Part, tolerance: Tolerance) -> Bool {
  match part.kind {
    :spring => Outlook.possible.allows(part, other, tolerance)
    :wheel => Outlook.possible.allows(other, part, tolerance)
  }
}

// Whether the two may really keep time, even if no instrument can show it. That's so if their
// ranges could fit, were neither of them final.
fn may_suit(part: Part, other: Part, tolerance: Tolerance) -> Bool {
  could_confirm(Part { ..part, grade: :quick }, Part { ..other, grade: :quick }, tolerance)
}

fn is_trusted(part: Part) -> Bool { part.grade is not none and part.fault is none }

// Describes one tray, and lists each of its parts that wasn't released, once, under its reason.
pub fn describe(kind: Kind, books: Ledger, positions: [Text]) -> Text {
  tray = books.parts.filter(part => part.kind == kind)
  left = tray.filter(part => part.place is not :assembly(_))
  quantity = if kind is :spring { "stiffness" } else { "inertia" }
  var text = "Leftover {kind.name}s: {left.size.with_commas()} of {tray.size.with_commas()}, with {quantity} in percent of nominal\n"
  text.add(statistics("all measured", tray))
  text.add(statistics("left over", left))

  others = books.parts.filter(part => part.kind != kind and is_trusted(part))
  var groups = List<List<PartId>>.filled(Reason.all.size, [])
  for id, part in books.parts {
    if part.kind == kind and part.place is not :assembly(_) {
      groups[Int(reason(part, others, books.tolerance))].push(id)
    }
  }

  for why in Reason.all {
    ids = groups[Int(why)].sorted_by(id => books.parts[id].range.middle())
    if ids.is_empty() { continue }
    text.add("  {ids.size.with_commas()} {if kind is :spring { why.spring } else { why.wheel }}:\n")
    if why is :unmeasured {
      for row in ids.chunks(12) { text.add("    {row.map(id => positions[id]).join(" ")}\n") }
    } else {
      for id in ids {
        text.add("    {part_line(books.parts[id], positions[id])}\n")
      }
    }
  }

  text
}

fn part_line(part: Part, position: Str) -> Text {
  if not is_trusted(part) { return position }
  (low, high) = (Percent.units(part.range.low).text(), Percent.units(part.range.high).text())
  "{position.pad_end(5)} {low.pad_start(8)} to {high.pad_start(8)}{if part.grade == :fine { "  fine" } else { "" }}"
}

// The mean and spread of the middles of the ranges, or nothing if none of the parts has one.
fn statistics(label: Str, parts: [Part]) -> Text {
  percents =
    parts.filter(is_trusted).map(part => 100.0 * F64(part.range.middle()) / F64(timing.nominal))
  if percents.is_empty() { return "" }

  mean = percents.sum() / F64(percents.size)
  deviation = (percents.sum(percent => (percent - mean).powi(2)) / F64(percents.size)).sqrt()
  "  {label}: mean {mean.to_fixed(3)}, standard deviation {deviation.to_fixed(3)}\n"
}

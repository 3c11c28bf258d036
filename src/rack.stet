// Parts of one kind, laid out so that those that suit a part of the other kind are quick to find.
import ./ledger { Kind, Part, PartId }
import ./outlook { Outlook }
import ./spans { Span, Spans }
import ./timing { Tolerance }

// What a rack holds, and how it judges a pair.
pub data Terms { kind: Kind, outlook: Outlook, tolerance: Tolerance }

pub type Rack { pub readonly terms: Terms, spans: Spans }

// Whether the rack still has this one of the parts that it was made from.
pub spec fn Rack.has(self, parts: [Part], id: PartId) -> Bool {
  id < parts.size and @spans.has(@terms.span_of(id, parts[id]))
}

pub spec fn Rack.is_from(self, parts: [Part]) -> Bool {
  opaque
  every span: Span {
    if @spans.has(span) {
      span.id < parts.size
        and parts[span.id].kind == @terms.kind
        and span == @terms.span_of(span.id, parts[span.id])
    }
  }
}

// Whether a part of the rack's kind suits one of the other kind.
pub spec fn Terms.allow(self, part: Part, other: Part) -> Bool {
  match @kind {
    :spring => @outlook.allows(part, other, @tolerance)
    :wheel => @outlook.allows(other, part, @tolerance)
  }
}

pub fn Rack.new(parts: [Part], ids: [PartId], terms: Terms) -> Rack {
  proved require every id in ids { id < parts.size and parts[id].kind == terms.kind }
  claim never panics
  claim terminates
  claim result.terms == terms and result.is_from(parts)
  claim every id: PartId { result.has(parts, id) == ids.has(id) }

  Rack { terms, spans: Spans.new(ids.map(id => terms.span_of(id, parts[id]))) }
}

// Removes and returns the parts that suit `other`, from the lowest up.
pub fn Rack.take_suitable(edit self, parts: [Part], other: Part) -> List<PartId> {
  proved require @is_from(parts) and other.kind != @terms.kind
  claim never panics
  claim terminates
  claim @terms == old @terms and @is_from(parts)

  // It's as if every part had been tried.
  claim every id: PartId {
    result.has(id) == ((old self).has(parts, id) and @terms.allow(parts[id], other))
  }

  claim every id: PartId {
    @has(parts, id) == ((old self).has(parts, id) and not result.has(id))
  }

  prove every id in 0..parts.size {
    if parts[id].kind == @terms.kind {
      @terms.allow(parts[id], other)
        == (@terms.window(other) is some(window)
          and @terms.span_of(id, parts[id]).is_within(window.low, window.high))
    }
  } by {
    windows_are_exact(@terms, id, parts[id], other)
  }

  window = @terms.window(other) else return []
  @spans.take_within(window.low, window.high).map(span => span.id)
}

// The limits on the ends of a part's partner.
data Window { low: Int, high: Int }

// Returns none if the part's range is final, and too wide for any partner.
fn Terms.window(self, part: Part) -> Window? {
  ends = @outlook.ends(part)
  window = match part.kind {
    :spring => Window {
      low: timing.lightest_wheel(ends.high, @tolerance),
      high: timing.heaviest_wheel(ends.low, @tolerance),
    }
    :wheel => Window {
      low: timing.softest_spring(ends.high, @tolerance),
      high: timing.stiffest_spring(ends.low, @tolerance),
    }
  }

  if part.grade == :fine and window.low > window.high { none } else { window }
}

// A part that's too wide for any partner gets a span that no window holds.
fn Terms.span_of(self, id: PartId, part: Part) -> Span {
  ends = @outlook.ends(part)
  Span { id, low: ends.low, high: if @window(part) is none { Int.max_value() } else { ends.high } }
}

proof fn windows_are_exact(terms: Terms, id: PartId, part: Part, other: Part) {
  require part.kind == terms.kind and other.kind != terms.kind
  claim terms.allow(part, other)
    == (terms.window(other) is some(window)
      and terms.span_of(id, part).is_within(window.low, window.high))

  (spring, wheel) = if part.kind is :spring { (part, other) } else { (other, part) }
  (stiffness, inertia) = (terms.outlook.ends(spring), terms.outlook.ends(wheel))
  tolerance = terms.tolerance
  (lightest, heaviest) = (
    timing.lightest_wheel(stiffness.high, tolerance),
    timing.heaviest_wheel(stiffness.low, tolerance),
  )
  (softest, stiffest) =
    (timing.softest_spring(inertia.high, tolerance), timing.stiffest_spring(inertia.low, tolerance))

  // Either part's window says whether the pair runs slow or fast,
  is_slow = timing.runs_slow(stiffness.low, inertia.high, tolerance)
  is_fast = timing.runs_fast(stiffness.high, inertia.low, tolerance)
  prove is_slow == (inertia.high > heaviest) and is_slow == (stiffness.low < softest)
  prove is_fast == (inertia.low < lightest) and is_fast == (stiffness.high > stiffest)

  // and a part has room just when its window isn't empty.
  prove timing.runs_slow(stiffness.low, lightest, tolerance) == (lightest > heaviest)
  prove timing.runs_fast(softest, inertia.low, tolerance) == (softest > stiffest)
}

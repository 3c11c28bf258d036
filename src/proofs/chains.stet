// Why the search for a chain is right.
part of chains

spec fn Wheel.describes(self, books: Ledger) -> Bool {
  @id < books.parts.size and @low == books.parts[@id].range.low
}

spec fn Wheel.suits(self, books: Ledger, spring: Part, outlook: Outlook) -> Bool {
  opaque
  @id < books.parts.size and outlook.allows(spring, books.parts[@id], books.tolerance)
}

spec fn Unreached.is_valid(self, books: Ledger) -> Bool {
  @wheels.all_distinct(wheel => wheel.id)
    and @wheels.sorted((one, other) => one.low < other.low)
    and every wheel in @wheels {
      wheel.describes(books) and books.parts[wheel.id].range.width() <= @widest_range
    }
}

// The binary search skips no wheel that suits the spring,
proof fn too_light(
  books: Ledger,
  spring: Part,
  outlook: Outlook,
  wheel: Wheel,
  low: Value,
  widest_range: Size,
) {
  require wheel.describes(books) and wheel.low <= low
  require books.parts[wheel.id].range.width() <= widest_range

  spec hoped = min(low + (if outlook is :sure { 0 } else { widest_range }), timing.largest_value)

  require timing.runs_fast(outlook.ends(spring).high, hoped, books.tolerance)

  claim not wheel.suits(books, spring, outlook)

  stiffness = outlook.ends(spring).high
  inertia = outlook.ends(books.parts[wheel.id]).low
  timing.faster_either_way(stiffness, stiffness, inertia, hoped, books.tolerance)
}

// and nor does stopping at the first one that's too heavy.
proof fn too_heavy(books: Ledger, spring: Part, outlook: Outlook, wheel: Wheel, low: Value) {
  require wheel.describes(books) and low <= wheel.low
  require timing.runs_slow(outlook.ends(spring).low, low, books.tolerance)
  claim not wheel.suits(books, spring, outlook)

  stiffness = outlook.ends(spring).low
  inertia = outlook.ends(books.parts[wheel.id]).high
  timing.faster_either_way(stiffness, stiffness, low, inertia, books.tolerance)
}

// Where the spring that reached a wheel is in the search's list, or -1 if none has.
spec fn position(reached_from: [Size?], wheel: PartId) -> Int {
  if wheel < reached_from.size and reached_from[wheel] is some(at) { at } else { -1 }
}

// Each wheel was reached from a spring that suits it, and each spring is single or was reached
// through its partner from an earlier one. So following them back ends at a single spring.
spec fn leads_back(books: Ledger, hope: Outlook, springs: [PartId], reached_from: [Size?]) -> Bool {
  reached_from.size == books.parts.size
    and (every wheel, from in reached_from {
      if from is some(at) {
        at < springs.size and can_link(books, springs[at], wheel, hope)
      }
    })
    and every at, spring in springs {
      is_candidate(books, spring, :spring, hope)
        and if books.parts[spring].partner is some(wheel) {
          0 <= position(reached_from, wheel) < at
        }
    }
}

// The terms in which the planner's rules are stated. Only claims use them.
part of planner

// Whether the run is over and the order isn't filled, though a fine instrument still works.
pub spec fn Planner.has_ended_short(self) -> Bool {
  not is_measuring(@books) and @books.released.size < @books.order and @has_idle_fine()
}

spec fn Planner.has_idle_fine(self) -> Bool {
  any at, grade in @instruments { grade is :fine and @books.loads[at] is none }
}

spec fn is_measuring(books: Ledger) -> Bool {
  books.parts.any(part => part.place is :instrument(_) and part.fault is none)
}

// Whether the two differ in nothing but their places and partners.
spec fn is_known_alike(one: Part, other: Part) -> Bool {
  one == Part { ..other, place: one.place, partner: one.partner }
}

// Whether the part at most has another partner, or was in an instrument when time ran out.
spec fn is_alike_but_for_time(before: Part, after: Part) -> Bool {
  after == Part { ..before, partner: after.partner, fault: after.fault }
    and (after.fault == before.fault
      or (before.place is :instrument(_) and before.fault is none and after.fault == :out_of_time))
}

// Whether these are a measured spring and wheel that aren't at fault, and that fit as they are.
spec fn is_sure(books: Ledger, pair: Pair) -> Bool {
  pair.spring < books.parts.size and pair.wheel < books.parts.size and {
    (spring, wheel) = (books.parts[pair.spring], books.parts[pair.wheel])
    spring.kind is :spring
      and wheel.kind is :wheel
      and spring.grade is not none
      and wheel.grade is not none
      and spring.fault is none
      and wheel.fault is none
      and timing.fits(spring.range, wheel.range, books.tolerance)
  }
}

spec fn are_all_sure(books: Ledger, pairs: [Pair]) -> Bool {
  chains.are_disjoint(pairs) and every pair in pairs { is_sure(books, pair) }
}

// Whether these are a spring and a wheel that aren't at fault, and that fine readings could make
// fit.
spec fn could_pair(books: Ledger, pair: Pair) -> Bool {
  pair.spring < books.parts.size and pair.wheel < books.parts.size and {
    (spring, wheel) = (books.parts[pair.spring], books.parts[pair.wheel])
    spring.kind is :spring
      and wheel.kind is :wheel
      and spring.fault is none
      and wheel.fault is none
      and outlook.could_fit(spring, wheel, books.tolerance)
  }
}

spec fn could_all_pair(books: Ledger, pairs: [Pair]) -> Bool {
  chains.are_disjoint(pairs) and every pair in pairs { could_pair(books, pair) }
}

spec fn is_on_tray(books: Ledger, pair: Pair) -> Bool {
  pair.spring < books.parts.size
    and pair.wheel < books.parts.size
    and books.parts[pair.spring].place is :tray
    and books.parts[pair.wheel].place is :tray
}

// Whether the part is in a borderline pair of a chain that fine readings could confirm.
spec fn could_add_a_pair(books: Ledger, id: PartId) -> Bool {
  opaque
  any chain: List<Pair> {
    chains.is_chain(books, chain, :possible)
      and is_in_doubt(books, chain, id)
      and every pair in chain { could_pair(books, pair) and is_on_tray(books, pair) }
  }
}

// Whether the part has only had a quick reading, and is in one of the chain's borderline pairs.
spec fn is_in_doubt(books: Ledger, chain: [Pair], id: PartId) -> Bool {
  id < books.parts.size and books.parts[id].grade == :quick and any pair in chain {
    (id == pair.spring or id == pair.wheel) and is_borderline(books, pair)
  }
}

spec fn is_borderline(books: Ledger, pair: Pair) -> Bool {
  pair.spring < books.parts.size
    and pair.wheel < books.parts.size
    and not timing.fits(
      books.parts[pair.spring].range,
      books.parts[pair.wheel].range,
      books.tolerance,
    )
}

// How many pairs the order would lack even if all the unmeasured parts paired off.
spec fn unprovided(books: Ledger) -> Int {
  springs = books.parts.count(part => part.kind is :spring and is_unmeasured(part))
  wheels = books.parts.count(part => part.kind is :wheel and is_unmeasured(part))
  books.order - books.released.size - books.tentative_count() - min(springs, wheels)
}

spec fn is_unmeasured(part: Part) -> Bool { part.grade is none and part.fault is none }

spec fn busy(books: Ledger, instruments: [Grade], grade: Grade) -> Int {
  range_list(0, instruments.size).count(at => is_busy(books, at) and instruments[at] == grade)
}

spec fn is_busy(books: Ledger, instrument: Int) -> Bool {
  0 <= instrument < books.loads.size
    and books.loads[instrument] is some(id)
    and books.parts[id].fault is none
}

// Whether this call's steps have sent just these pairs to assembly, each once.
spec fn has_announced(pairs: [Pair]) -> Bool {
  every pair: Pair {
    tell(step: :release(pair)).calls.size == pairs.count(other => other == pair)
  }
}

spec fn was_told_to_stop() -> Bool { ask returned false }

// The terms in which the planner's rules are stated. Only claims use them.
part of planner

// Whether the run is over and the order isn't filled, though a fine instrument still works.
pub spec fn Planner.has_ended_short(self) -> Bool {
  not is_measuring(@ledger) and @ledger.released.size < @ledger.order and @has_idle_fine()
}

spec fn Planner.has_idle_fine(self) -> Bool {
  any at, grade in @instruments { grade is :fine and @ledger.loads[at] is none }
}

spec fn is_measuring(ledger: Ledger) -> Bool {
  ledger.parts.any(part => part.place is :instrument(_) and part.fault is none)
}

// Whether the two differ in nothing but their places and partners.
spec fn is_known_alike(one: Part, other: Part) -> Bool {
  one == Part { ..other, place: one.place, partner: one.partner }
}

// Whether the part at most has another partner, or was in an instrument when time ran out.
spec fn is_alike_but_for_time(before: Part, after: Part) -> Bool {
  after == Part { ..before, partner: after.partner, fault: after.fault }
    and (after.fault == before.fault
      or (before.place is :instrument(_) and before.fault is none and after.fault == :out_of_time))
}

// Whether these are a measured spring and wheel that aren't at fault, and that fit as they are.
spec fn is_sure(ledger: Ledger, pair: Pair) -> Bool {
  pair.spring < ledger.parts.size and pair.wheel < ledger.parts.size and {
    (spring, wheel) = (ledger.parts[pair.spring], ledger.parts[pair.wheel])
    spring.kind is :spring
      and wheel.kind is :wheel
      and spring.grade is not none
      and wheel.grade is not none
      and spring.fault is none
      and wheel.fault is none
      and timing.fits(spring.range, wheel.range, ledger.tolerance)
  }
}

spec fn are_all_sure(ledger: Ledger, pairs: [Pair]) -> Bool {
  chains.are_disjoint(pairs) and every pair in pairs { is_sure(ledger, pair) }
}

// Whether these are a spring and a wheel that aren't at fault, and that fine readings could make
// fit.
spec fn could_pair(ledger: Ledger, pair: Pair) -> Bool {
  pair.spring < ledger.parts.size and pair.wheel < ledger.parts.size and {
    (spring, wheel) = (ledger.parts[pair.spring], ledger.parts[pair.wheel])
    spring.kind is :spring
      and wheel.kind is :wheel
      and spring.fault is none
      and wheel.fault is none
      and outlook.could_fit(spring, wheel, ledger.tolerance)
  }
}

spec fn could_all_pair(ledger: Ledger, pairs: [Pair]) -> Bool {
  chains.are_disjoint(pairs) and every pair in pairs { could_pair(ledger, pair) }
}

spec fn is_on_tray(ledger: Ledger, pair: Pair) -> Bool {
  pair.spring < ledger.parts.size
    and pair.wheel < ledger.parts.size
    and ledger.parts[pair.spring].place is :tray
    and ledger.parts[pair.wheel].place is :tray
}

// Whether the part is in a borderline pair of a chain that fine readings could confirm.
spec fn could_add_a_pair(ledger: Ledger, id: PartId) -> Bool {
  opaque
  any chain: List<Pair> {
    chains.is_chain(ledger, chain, :possible)
      and is_in_doubt(ledger, chain, id)
      and every pair in chain { could_pair(ledger, pair) and is_on_tray(ledger, pair) }
  }
}

// Whether the part has only had a quick reading, and is in one of the chain's borderline pairs.
spec fn is_in_doubt(ledger: Ledger, chain: [Pair], id: PartId) -> Bool {
  id < ledger.parts.size and ledger.parts[id].grade == :quick and any pair in chain {
    (id == pair.spring or id == pair.wheel) and is_borderline(ledger, pair)
  }
}

spec fn is_borderline(ledger: Ledger, pair: Pair) -> Bool {
  pair.spring < ledger.parts.size
    and pair.wheel < ledger.parts.size
    and not timing.fits(
      ledger.parts[pair.spring].range,
      ledger.parts[pair.wheel].range,
      ledger.tolerance,
    )
}

// How many pairs the order would lack even if all the unmeasured parts paired off.
spec fn unprovided(ledger: Ledger) -> Int {
  springs = ledger.parts.count(part => part.kind is :spring and is_unmeasured(part))
  wheels = ledger.parts.count(part => part.kind is :wheel and is_unmeasured(part))
  ledger.order - ledger.released.size - ledger.tentative_count() - min(springs, wheels)
}

spec fn is_unmeasured(part: Part) -> Bool { part.grade is none and part.fault is none }

spec fn busy(ledger: Ledger, instruments: [Grade], grade: Grade) -> Int {
  range_list(0, instruments.size).count(at => is_busy(ledger, at) and instruments[at] == grade)
}

spec fn is_busy(ledger: Ledger, instrument: Int) -> Bool {
  0 <= instrument < ledger.loads.size
    and ledger.loads[instrument] is some(id)
    and ledger.parts[id].fault is none
}

// Whether this call's steps have sent just these pairs to assembly, each once and in this order.
spec fn has_announced(pairs: [Pair]) -> Bool {
  tell never failed and tell.calls.flat_map(call => call.result else []) == pairs
}

spec fn released_by(step: Step) -> [Pair] {
  if step is :release(pairs) { pairs } else { [] }
}

spec fn was_told_to_stop() -> Bool { ask returned false }

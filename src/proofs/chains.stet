// Why the search for a chain is right.
part of chains

// The rack has only wheels that a chain may use, and all those that the search hasn't reached.
spec fn is_rack_for(
  ledger: Ledger,
  hope: Outlook,
  trying: Outlook,
  rack: Rack,
  reached_from: [Size?],
) -> Bool {
  rack.terms == Terms { kind: :wheel, outlook: trying, tolerance: ledger.tolerance }
    and rack.is_from(ledger.parts)
    and every id in 0..ledger.parts.size {
      if is_candidate(ledger, id, :wheel, hope) {
        rack.has(ledger.parts, id) or position(reached_from, id) >= 0
      } else {
        not rack.has(ledger.parts, id)
      }
    }
}

// Where the spring that reached a wheel is in the search's list, or -1 if none has.
spec fn position(reached_from: [Size?], wheel: PartId) -> Int {
  if wheel < reached_from.size and reached_from[wheel] is some(at) { at } else { -1 }
}

// Each wheel was reached from a spring that suits it, and each spring is single or was reached
// through its partner from an earlier one. So following them back ends at a single spring.
spec fn leads_back(
  ledger: Ledger,
  hope: Outlook,
  springs: [PartId],
  reached_from: [Size?],
) -> Bool {
  reached_from.size == ledger.parts.size
    and (every wheel, from in reached_from {
      if from is some(at) {
        at < springs.size and can_link(ledger, springs[at], wheel, hope)
      }
    })
    and every at, spring in springs {
      is_candidate(ledger, spring, :spring, hope)
        and if ledger.parts[spring].partner is some(wheel) {
          0 <= position(reached_from, wheel) < at
        }
    }
}

// The search has every single spring, and the partner of every wheel that it has reached.
spec fn leads_on(ledger: Ledger, hope: Outlook, springs: [PartId], reached_from: [Size?]) -> Bool {
  every id, part in ledger.parts {
    (if is_candidate(ledger, id, :spring, hope) and part.partner is none { springs.has(id) })
      and if position(reached_from, id) >= 0 {
        part.partner is some(spring)
          and if is_candidate(ledger, spring, :spring, hope) { springs.has(spring) }
      }
  }
}

// Every wheel that suits one of these springs has been reached.
spec fn are_explored(
  ledger: Ledger,
  hope: Outlook,
  springs: [PartId],
  reached_from: [Size?],
) -> Bool {
  every spring in springs {
    every wheel in 0..ledger.parts.size {
      if can_link(ledger, spring, wheel, hope) { position(reached_from, wheel) >= 0 }
    }
  }
}

// A chain would start among the search's springs and never leave them, so it couldn't end.
proof fn no_chain_is_left(ledger: Ledger, hope: Outlook, springs: [PartId], reached_from: [Size?]) {
  require leads_on(ledger, hope, springs, reached_from)
  require are_explored(ledger, hope, springs, reached_from)
  claim has_no_chain(ledger, hope)

  prove every pairs: List<Pair> {
    if is_chain(ledger, pairs, hope) { false }
  } by {
    chain_stays_inside(ledger, hope, springs, reached_from, pairs, pairs.size - 1)
  }
}

proof fn chain_stays_inside(
  ledger: Ledger,
  hope: Outlook,
  springs: [PartId],
  reached_from: [Size?],
  pairs: [Pair],
  at: Size,
) {
  require leads_on(ledger, hope, springs, reached_from)
  require are_explored(ledger, hope, springs, reached_from)
  require is_chain(ledger, pairs, hope) and at < pairs.size
  claim position(reached_from, pairs[at].wheel) >= 0

  if at > 0 {
    chain_stays_inside(ledger, hope, springs, reached_from, pairs, at - 1)
  }
}

// König's argument. Each pair of a rearrangement displaces a different tentative spring.
proof fn no_rearrangement_has_more(
  ledger: Ledger,
  hope: Outlook,
  springs: [PartId],
  reached_from: [Size?],
) {
  require leads_on(ledger, hope, springs, reached_from)
  require are_explored(ledger, hope, springs, reached_from)
  require all_are_usable(ledger, hope)
  claim has_most_pairs(ledger, hope)

  prove every pairs: List<Pair> {
    if are_disjoint(pairs)
        and (every pair in pairs { can_link(ledger, pair.spring, pair.wheel, hope) }) {
      pairs.size <= ledger.tentative_count()
    }
  } by {
    // A spring outside the search is tentative itself. One inside it takes a reached wheel, whose
    // partner is inside too.
    prove every pair in pairs {
      displaced(ledger, springs, pair) < ledger.parts.size
        and ledger.parts[displaced(ledger, springs, pair)].is_tentative()
        and if springs.has(pair.spring) {
          ledger.parts[displaced(ledger, springs, pair)].partner == pair.wheel
            and springs.has(displaced(ledger, springs, pair))
        }
    }

    prove pairs.all_distinct(pair => displaced(ledger, springs, pair))
    count_covers(ledger.parts, pairs.map(pair => displaced(ledger, springs, pair)))
  }
}

spec fn displaced(ledger: Ledger, springs: [PartId], pair: Pair) -> PartId {
  if springs.has(pair.spring) {
    ledger.parts.get(pair.wheel)?.partner else pair.spring
  } else {
    pair.spring
  }
}

proof fn count_covers(parts: [Part], ids: [PartId]) {
  require ids.all_distinct(id => id)
    and every id in ids { id < parts.size and parts[id].is_tentative() }
  claim ids.size <= parts.count(part => part.is_tentative())
  decreases ids.size

  if ids.size > 0 {
    count_covers(parts.with_item_at(ids[0], Part { kind: :wheel }), ids[1..])
  }
}

// How many tries are left for the springs that have been reached, over all three outlooks.
spec fn untried(spring_count: Int, tried: [Size]) -> Int {
  3 * spring_count - (tried.get(0) else 0) - (tried.get(1) else 0) - (tried.get(2) else 0)
}

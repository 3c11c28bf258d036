// Finds ways to make one more pair.
//
// A *chain* starts at a single spring, and pairs it with a wheel. If that wheel had a partner, the
// chain goes on to pair that spring with another wheel, until it takes a wheel that was single.
// This is an augmenting path, so when there's none, no rearrangement has more pairs.
part proofs/chains

import ./ledger { Kind, Ledger, Pair, Part, PartId }
import ./outlook { Outlook }
import ./rack { Rack, Terms }

// A chain that isn't sure avoids the parts that are in instruments, since their readings may change
// the answer.
pub fn is_usable(part: Part, hope: Outlook) -> Bool {
  part.is_available() and (hope is :sure or part.place is :tray)
}

// Whether a chain may pair these two.
pub spec fn can_link(ledger: Ledger, spring: PartId, wheel: PartId, hope: Outlook) -> Bool {
  is_candidate(ledger, spring, :spring, hope)
    and is_candidate(ledger, wheel, :wheel, hope)
    and hope.allows(ledger.parts[spring], ledger.parts[wheel], ledger.tolerance)
}

pub spec fn is_candidate(ledger: Ledger, id: PartId, kind: Kind, hope: Outlook) -> Bool {
  id < ledger.parts.size and ledger.parts[id].kind == kind and is_usable(ledger.parts[id], hope)
}

pub spec fn is_chain(ledger: Ledger, pairs: [Pair], hope: Outlook) -> Bool {
  pairs.size > 0
    and (every pair in pairs { can_link(ledger, pair.spring, pair.wheel, hope) })
    and pairs.all_distinct(pair => pair.wheel)
    and ledger.parts[pairs[0].spring].partner is none
    and ledger.parts[pairs[pairs.size - 1].wheel].partner is none
    and every i in 1..pairs.size { ledger.parts[pairs[i].spring].partner == pairs[i - 1].wheel }
}

pub spec fn has_no_chain(ledger: Ledger, hope: Outlook) -> Bool {
  opaque
  every pairs: List<Pair> { not is_chain(ledger, pairs, hope) }
}

// Whether no rearrangement has more pairs than are tentative now.
pub spec fn has_most_pairs(ledger: Ledger, hope: Outlook) -> Bool {
  opaque
  every pairs: List<Pair> {
    if are_disjoint(pairs)
        and (every pair in pairs { can_link(ledger, pair.spring, pair.wheel, hope) }) {
      pairs.size <= ledger.tentative_count()
    }
  }
}

pub spec fn are_disjoint(pairs: [Pair]) -> Bool {
  pairs.all_distinct(pair => pair.spring) and pairs.all_distinct(pair => pair.wheel)
}

pub spec fn all_are_usable(ledger: Ledger, hope: Outlook) -> Bool {
  every part in ledger.parts { is_usable(part, hope) == part.is_available() }
}

// Returns the new pairs of a chain whose pairs all fit as they are.
pub fn find_sure(ledger: Ledger) -> List<Pair>? { find(ledger, :sure) }

// Returns the new pairs of a chain that fine readings could confirm. It prefers likely pairs to
// ones that are only possible, and has few that aren't sure.
pub fn find_hopeful(ledger: Ledger) -> List<Pair>? { find(ledger, :possible) }

// Makes the pairs of a sure chain.
pub fn apply(edit ledger: Ledger, chain: [Pair]) {
  proved require is_chain(ledger, chain, :sure)
  claim never panics
  claim ledger.tentative_count() == old ledger.tentative_count() + 1
  claim differ_in_partners(old ledger, ledger)

  spec before = ledger
  for done, pair in chain {
    invariant differ_in_partners(before, ledger)
    invariant ledger.tentative_count() == before.tentative_count() + Int(done == chain.size)
    invariant done == chain.size or ledger.parts[chain[done].spring].partner is none
    invariant every i in done..chain.size {
      ledger.parts[chain[i].wheel].partner == before.parts[chain[i].wheel].partner
    }

    ledger.pair(pair.spring, pair.wheel)
  }
}

pub spec fn differ_in_partners(one: Ledger, other: Ledger) -> Bool {
  (one.tolerance, one.order) == (other.tolerance, other.order)
    and one.loads == other.loads
    and one.released == other.released
    and one.parts.size == other.parts.size
    and every id, part in one.parts {
      other.parts[id] == Part { ..part, partner: other.parts[id].partner }
    }
}

// Whether parts have only been sent to instruments or to assembly.
pub spec fn have_only_moved(before: Ledger, after: Ledger) -> Bool {
  (before.tolerance, before.order) == (after.tolerance, after.order)
    and before.parts.size == after.parts.size
    and every id, part in before.parts {
      after.parts[id] == Part { ..part, place: after.parts[id].place }
        and (part.place is :tray or after.parts[id].place == part.place)
    }
}

pub proof fn moves_make_no_chain(before: Ledger, after: Ledger) {
  require have_only_moved(before, after)
  claim if has_no_chain(before, :sure) { has_no_chain(after, :sure) }

  prove every pairs: List<Pair> {
    if is_chain(after, pairs, :sure) { is_chain(before, pairs, :sure) }
  }
}

// A breadth-first search from all the single springs. It uses the outlooks up to `hope`, and only
// turns to one when the ones before it lead nowhere new.
fn find(ledger: Ledger, hope: Outlook) -> List<Pair>? {
  claim never panics
  claim terminates
  claim if result is some(chain) { is_chain(ledger, chain, hope) }
  claim if result is none { has_no_chain(ledger, hope) }
  claim if result is none and all_are_usable(ledger, hope) { has_most_pairs(ledger, hope) }

  var springs = single_springs(ledger, hope), racks = List<Rack>()  // One for each outlook so far.
  var reached_from = List<Size?>.filled(ledger.parts.size, none)  // By position in `springs`.
  var tried = List<Size>.filled(Int(hope) + 1, 0)  // How many of `springs` each outlook has tried.
  while tried.find_where(count => count < springs.size) is some(level) {
    invariant racks.size <= tried.size == Int(hope) + 1
    invariant leads_back(ledger, hope, springs, reached_from)
    invariant leads_on(ledger, hope, springs, reached_from)
    invariant every i in racks.size..tried.size { tried[i] == 0 }
    invariant every i, rack in racks {
      is_rack_for(ledger, hope, Outlook.all[i], rack, reached_from)
    }

    invariant every count in tried { count <= springs.size }
    invariant are_explored(ledger, hope, springs[..tried[Int(hope)]], reached_from)
    decreases (reached_from.count(from => from is none), untried(springs.size, tried))

    spec (earlier_springs, earlier_from, explored) = (springs, reached_from, tried[Int(hope)])
    (at, trying) = (tried[level], Outlook.all[level])
    if level == racks.size {
      racks.push(unreached_wheels(ledger, hope, trying, reached_from))
    }

    tried[level] += 1
    spec spring = springs[at]
    suitable = racks[level].take_suitable(ledger.parts, ledger.parts[springs[at]])
    prove every wheel in suitable { can_link(ledger, spring, wheel, hope) } by {
      outlook.later_outlooks_allow_more(
        ledger.parts[spring],
        ledger.parts[wheel],
        trying,
        hope,
        ledger.tolerance,
      )
    }

    for done, wheel in suitable {
      invariant at < springs.size and springs[at] == spring
      invariant leads_back(ledger, hope, springs, reached_from)
      invariant leads_on(ledger, hope, springs, reached_from)
      invariant earlier_springs.is_prefix_of(springs) and (done > 0 or springs == earlier_springs)
      invariant every id, from in earlier_from { from is none or reached_from[id] is not none }
      invariant every i in 0..done { reached_from[suitable[i]] is not none }

      if reached_from[wheel] is not none { continue }  // Another outlook got there first.
      reached_from[wheel] = at
      partner =
        ledger.parts[wheel].partner else return chain_to(wheel, ledger, springs, reached_from, hope)
      if is_usable(ledger.parts[partner], hope) { springs.push(partner) }
    }

    // The springs that were explored still are,
    prove are_explored(ledger, hope, earlier_springs[..explored], reached_from)

    // and after the last outlook, so is this one.
    prove every wheel in 0..ledger.parts.size {
      if trying == hope and can_link(ledger, spring, wheel, hope) {
        reached_from[wheel] is not none
      }
    }
  }

  prove has_no_chain(ledger, hope) by { no_chain_is_left(ledger, hope, springs, reached_from) }
  prove if all_are_usable(ledger, hope) { has_most_pairs(ledger, hope) } by {
    no_rearrangement_has_more(ledger, hope, springs, reached_from)
  }

  none
}

fn single_springs(ledger: Ledger, hope: Outlook) -> List<PartId> {
  claim every id: PartId {
    result.has(id) == (is_candidate(ledger, id, :spring, hope) and ledger.parts[id].partner is none)
  }

  var springs = List<PartId>()
  for id, part in ledger.parts {
    if part.kind is :spring and part.partner is none and is_usable(part, hope) { springs.push(id) }
  }

  springs
}

fn unreached_wheels(ledger: Ledger, hope: Outlook, trying: Outlook, reached_from: [Size?]) -> Rack {
  proved require reached_from.size == ledger.parts.size
  claim never panics
  claim terminates
  claim is_rack_for(ledger, hope, trying, result, reached_from)

  var wheels = List<PartId>()
  for id, part in ledger.parts {
    invariant every other: PartId {
      wheels.has(other)
        == (other < id
          and is_candidate(ledger, other, :wheel, hope)
          and reached_from[other] is none)
    }

    if part.kind is :wheel and is_usable(part, hope) and reached_from[id] is none {
      wheels.push(id)
    }
  }

  Rack.new(ledger.parts, wheels, Terms {
    kind: :wheel,
    outlook: trying,
    tolerance: ledger.tolerance,
  })
}

fn chain_to(
  last_wheel: PartId,
  ledger: Ledger,
  springs: [PartId],
  reached_from: [Size?],
  hope: Outlook,
) -> List<Pair> {
  proved require leads_back(ledger, hope, springs, reached_from)
  proved require last_wheel < reached_from.size and reached_from[last_wheel] is not none
  proved require ledger.parts[last_wheel].partner is none
  claim never panics
  claim terminates
  claim is_chain(ledger, result, hope)

  var chain = List<Pair>(), next: PartId? = last_wheel
  while next is some(wheel) {
    invariant every pair in chain { can_link(ledger, pair.spring, pair.wheel, hope) }
    invariant chain.all_distinct(pair => pair.wheel)
    invariant if chain.is_empty() {
      next == last_wheel
    } else {
      chain[0].wheel == last_wheel and next == ledger.parts[chain[chain.size - 1].spring].partner
    }

    invariant every i in 1..chain.size {
      ledger.parts[chain[i - 1].spring].partner == chain[i].wheel
    }

    invariant if next is some(id) {
      position(reached_from, id) >= 0 and every pair in chain {
        position(reached_from, id) < position(reached_from, pair.wheel)
      }
    }

    decreases if next is some(id) { position(reached_from, id) + 1 } else { 0 }

    at = reached_from[wheel] else panic("each wheel of a chain was reached from a spring")
    chain.push(Pair { spring: springs[at], wheel })
    next = ledger.parts[springs[at]].partner
  }

  chain.reversed()
}

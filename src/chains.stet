// Finds ways to make one more pair.
//
// A *chain* starts at a single spring, and pairs it with a wheel. If that wheel had a partner, the
// chain goes on to pair that spring with another wheel, until it takes a wheel that was single.
// This is an augmenting path, so when there's none, no rearrangement has more pairs.
part proofs/chains

import ./ledger { Kind, Ledger, Pair, Part, PartId }
import ./outlook { Outlook }
import ./rack { Rack, Terms }

// A chain that isn't sure avoids the parts that are in instruments, since their readings may change
// the answer.
pub fn is_usable(part: Part, hope: Outlook) -> Bool {
  part.is_available() and (hope is :sure or part.place is :tray)
}

// Whether a chain may pair these two.
pub spec fn can_link(books: Ledger, spring: PartId, wheel: PartId, hope: Outlook) -> Bool {
  is_candidate(books, spring, :spring, hope)
    and is_candidate(books, wheel, :wheel, hope)
    and hope.allows(books.parts[spring], books.parts[wheel], books.tolerance)
}

pub spec fn is_candidate(books: Ledger, id: PartId, kind: Kind, hope: Outlook) -> Bool {
  id < books.parts.size and books.parts[id].kind == kind and is_usable(books.parts[id], hope)
}

pub spec fn is_chain(books: Ledger, pairs: [Pair], hope: Outlook) -> Bool {
  pairs.size > 0
    and (every pair in pairs { can_link(books, pair.spring, pair.wheel, hope) })
    and pairs.all_distinct(pair => pair.wheel)
    and books.parts[pairs[0].spring].partner is none
    and books.parts[pairs[pairs.size - 1].wheel].partner is none
    and every i in 1..pairs.size { books.parts[pairs[i].spring].partner == pairs[i - 1].wheel }
}

pub spec fn has_no_chain(books: Ledger, hope: Outlook) -> Bool {
  opaque
  every pairs: List<Pair> { not is_chain(books, pairs, hope) }
}

// Whether no rearrangement has more pairs than are tentative now.
pub spec fn has_most_pairs(books: Ledger, hope: Outlook) -> Bool {
  opaque
  every pairs: List<Pair> {
    if are_disjoint(pairs)
        and (every pair in pairs { can_link(books, pair.spring, pair.wheel, hope) }) {
      pairs.size <= books.tentative_count()
    }
  }
}

pub spec fn are_disjoint(pairs: [Pair]) -> Bool {
  pairs.all_distinct(pair => pair.spring) and pairs.all_distinct(pair => pair.wheel)
}

pub spec fn all_are_usable(books: Ledger, hope: Outlook) -> Bool {
  every part in books.parts { is_usable(part, hope) == part.is_available() }
}

// Returns the new pairs of a chain whose pairs all fit as they are.
pub fn find_sure(books: Ledger) -> List<Pair>? { find(books, :sure) }

// Returns the new pairs of a chain that fine readings could confirm. It prefers likely pairs to
// ones that are only possible, and has few that aren't sure.
pub fn find_hopeful(books: Ledger) -> List<Pair>? { find(books, :possible) }

// Makes the pairs of a sure chain.
pub fn apply(edit books: Ledger, chain: [Pair]) {
  proved require is_chain(books, chain, :sure)
  claim never panics
  claim books.tentative_count() == old books.tentative_count() + 1
  claim differ_in_partners(old books, books)

  spec before = books
  for done, pair in chain {
    invariant differ_in_partners(before, books)
    invariant books.tentative_count() == before.tentative_count() + Int(done == chain.size)
    invariant done == chain.size or books.parts[chain[done].spring].partner is none
    invariant every i in done..chain.size {
      books.parts[chain[i].wheel].partner == before.parts[chain[i].wheel].partner
    }

    books.pair(pair.spring, pair.wheel)
  }
}

pub spec fn differ_in_partners(one: Ledger, other: Ledger) -> Bool {
  (one.tolerance, one.order) == (other.tolerance, other.order)
    and one.loads == other.loads
    and one.released == other.released
    and one.parts.size == other.parts.size
    and every id, part in one.parts {
      other.parts[id] == Part { ..part, partner: other.parts[id].partner }
    }
}

// Whether parts have only been sent to instruments or to assembly.
pub spec fn have_only_moved(before: Ledger, after: Ledger) -> Bool {
  (before.tolerance, before.order) == (after.tolerance, after.order)
    and before.parts.size == after.parts.size
    and every id, part in before.parts {
      after.parts[id] == Part { ..part, place: after.parts[id].place }
        and (part.place is :tray or after.parts[id].place == part.place)
    }
}

pub proof fn moves_make_no_chain(before: Ledger, after: Ledger) {
  require have_only_moved(before, after)
  claim if has_no_chain(before, :sure) { has_no_chain(after, :sure) }

  prove every pairs: List<Pair> {
    if is_chain(after, pairs, :sure) { is_chain(before, pairs, :sure) }
  }
}

// A breadth-first search from all the single springs. It uses the outlooks up to `hope`, and only
// turns to one when the ones before it lead nowhere new.
fn find(books: Ledger, hope: Outlook) -> List<Pair>? {
  claim never panics
  claim terminates
  claim if result is some(chain) { is_chain(books, chain, hope) }
  claim if result is none { has_no_chain(books, hope) }
  claim if result is none and all_are_usable(books, hope) { has_most_pairs(books, hope) }

  var springs = single_springs(books, hope), racks = List<Rack>()  // One for each outlook so far.
  var reached_from = List<Size?>.filled(books.parts.size, none)  // By position in `springs`.
  var tried = List<Size>.filled(Int(hope) + 1, 0)  // How many of `springs` each outlook has tried.
  while tried.find_where(count => count < springs.size) is some(level) {
    invariant racks.size <= tried.size == Int(hope) + 1
    invariant leads_back(books, hope, springs, reached_from)
    invariant leads_on(books, hope, springs, reached_from)
    invariant every i in racks.size..tried.size { tried[i] == 0 }
    invariant every i, rack in racks {
      is_rack_for(books, hope, Outlook.all[i], rack, reached_from)
    }

    invariant every count in tried { count <= springs.size }
    invariant are_explored(books, hope, springs[..tried[Int(hope)]], reached_from)
    decreases (reached_from.count(from => from is none), untried(springs.size, tried))

    spec (earlier_springs, earlier_from, explored) = (springs, reached_from, tried[Int(hope)])
    (at, trying) = (tried[level], Outlook.all[level])
    if level == racks.size {
      racks.push(unreached_wheels(books, hope, trying, reached_from))
    }

    tried[level] += 1
    spec spring = springs[at]
    suitable = racks[level].take_suitable(books.parts, books.parts[springs[at]])
    prove every wheel in suitable { can_link(books, spring, wheel, hope) } by {
      outlook.later_outlooks_allow_more(
        books.parts[spring],
        books.parts[wheel],
        trying,
        hope,
        books.tolerance,
      )
    }

    for done, wheel in suitable {
      invariant at < springs.size and springs[at] == spring
      invariant leads_back(books, hope, springs, reached_from)
      invariant leads_on(books, hope, springs, reached_from)
      invariant earlier_springs.is_prefix_of(springs) and (done > 0 or springs == earlier_springs)
      invariant every id, from in earlier_from { from is none or reached_from[id] is not none }
      invariant every i in 0..done { reached_from[suitable[i]] is not none }

      if reached_from[wheel] is not none { continue }  // Another outlook got there first.
      reached_from[wheel] = at
      partner =
        books.parts[wheel].partner else return chain_to(wheel, books, springs, reached_from, hope)
      if is_usable(books.parts[partner], hope) { springs.push(partner) }
    }

    // The springs that were explored still are,
    prove are_explored(books, hope, earlier_springs[..explored], reached_from)

    // and after the last outlook, so is this one.
    prove every wheel in 0..books.parts.size {
      if trying == hope and can_link(books, spring, wheel, hope) { reached_from[wheel] is not none }
    }
  }

  prove has_no_chain(books, hope) by { no_chain_is_left(books, hope, springs, reached_from) }
  prove if all_are_usable(books, hope) { has_most_pairs(books, hope) } by {
    no_rearrangement_has_more(books, hope, springs, reached_from)
  }

  none
}

fn single_springs(books: Ledger, hope: Outlook) -> List<PartId> {
  claim every id: PartId {
    result.has(id) == (is_candidate(books, id, :spring, hope) and books.parts[id].partner is none)
  }

  var springs = List<PartId>()
  for id, part in books.parts {
    if part.kind is :spring and part.partner is none and is_usable(part, hope) { springs.push(id) }
  }

  springs
}

fn unreached_wheels(books: Ledger, hope: Outlook, trying: Outlook, reached_from: [Size?]) -> Rack {
  proved require reached_from.size == books.parts.size
  claim never panics
  claim terminates
  claim is_rack_for(books, hope, trying, result, reached_from)

  var wheels = List<PartId>()
  for id, part in books.parts {
    invariant every other: PartId {
      wheels.has(other)
        == (other < id and is_candidate(books, other, :wheel, hope) and reached_from[other] is none)
    }

    if part.kind is :wheel and is_usable(part, hope) and reached_from[id] is none {
      wheels.push(id)
    }
  }

  Rack.new(books.parts, wheels, Terms { kind: :wheel, outlook: trying, tolerance: books.tolerance })
}

fn chain_to(
  last_wheel: PartId,
  books: Ledger,
  springs: [PartId],
  reached_from: [Size?],
  hope: Outlook,
) -> List<Pair> {
  proved require leads_back(books, hope, springs, reached_from)
  proved require last_wheel < reached_from.size and reached_from[last_wheel] is not none
  proved require books.parts[last_wheel].partner is none
  claim never panics
  claim terminates
  claim is_chain(books, result, hope)

  var chain = List<Pair>(), next: PartId? = last_wheel
  while next is some(wheel) {
    invariant every pair in chain { can_link(books, pair.spring, pair.wheel, hope) }
    invariant chain.all_distinct(pair => pair.wheel)
    invariant if chain.is_empty() {
      next == last_wheel
    } else {
      chain[0].wheel == last_wheel and next == books.parts[chain[chain.size - 1].spring].partner
    }

    invariant every i in 1..chain.size {
      books.parts[chain[i - 1].spring].partner == chain[i].wheel
    }

    invariant if next is some(id) {
      position(reached_from, id) >= 0 and every pair in chain {
        position(reached_from, id) < position(reached_from, pair.wheel)
      }
    }

    decreases if next is some(id) { position(reached_from, id) + 1 } else { 0 }

    at = reached_from[wheel] else panic("each wheel of a chain was reached from a spring")
    chain.push(Pair { spring: springs[at], wheel })
    next = books.parts[springs[at]].partner
  }

  chain.reversed()
}

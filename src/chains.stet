// Finds ways to make one more pair.
//
// A *chain* starts at a single spring, and pairs it with a wheel. If that wheel had a partner, the
// chain goes on to pair that spring with another wheel, until it takes a wheel that was single.
// This is an augmenting path, so when there's none, no rearrangement has more pairs.
part proofs/chains

import ./ledger { Kind, Ledger, Pair, Part, PartId }
import ./outlook { Outlook }
import ./timing { Value }

// A chain that isn't sure avoids the parts that are in instruments, since their readings may change
// the answer.
pub fn is_usable(part: Part, hope: Outlook) -> Bool {
  part.is_available() and (hope is :sure or part.place is :tray)
}

// Whether a chain may pair these two.
pub spec fn can_link(books: Ledger, spring: PartId, wheel: PartId, hope: Outlook) -> Bool {
  is_candidate(books, spring, :spring, hope)
    and is_candidate(books, wheel, :wheel, hope)
    and hope.allows(books.parts[spring], books.parts[wheel], books.tolerance)
}

pub spec fn is_candidate(books: Ledger, id: PartId, kind: Kind, hope: Outlook) -> Bool {
  id < books.parts.size and books.parts[id].kind == kind and is_usable(books.parts[id], hope)
}

pub spec fn is_chain(books: Ledger, pairs: [Pair], hope: Outlook) -> Bool {
  pairs.size > 0
    and (every pair in pairs { can_link(books, pair.spring, pair.wheel, hope) })
    and pairs.all_distinct(pair => pair.wheel)
    and books.parts[pairs[0].spring].partner is none
    and books.parts[pairs[pairs.size - 1].wheel].partner is none
    and every i in 1..pairs.size { books.parts[pairs[i].spring].partner == pairs[i - 1].wheel }
}

pub spec fn has_no_chain(books: Ledger, hope: Outlook) -> Bool {
  opaque
  every pairs: List<Pair> { not is_chain(books, pairs, hope) }
}

// Whether no rearrangement has more pairs than are tentative now.
pub spec fn has_most_pairs(books: Ledger, hope: Outlook) -> Bool {
  opaque
  every pairs: List<Pair> {
    if are_disjoint(pairs)
        and (every pair in pairs { can_link(books, pair.spring, pair.wheel, hope) }) {
      pairs.size <= books.tentative_count()
    }
  }
}

pub spec fn are_disjoint(pairs: [Pair]) -> Bool {
  pairs.all_distinct(pair => pair.spring) and pairs.all_distinct(pair => pair.wheel)
}

pub spec fn all_are_usable(books: Ledger, hope: Outlook) -> Bool {
  every part in books.parts { is_usable(part, hope) == part.is_available() }
}

// Returns the new pairs of a chain whose pairs all fit as they are.
pub fn find_sure(books: Ledger) -> List<Pair>? { find(books, :sure) }

// Returns the new pairs of a chain that fine readings could confirm. It prefers likely pairs to
// ones that are only possible, and has few that aren't sure.
pub fn find_hopeful(books: Ledger) -> List<Pair>? { find(books, :possible) }

// Makes the pairs of a sure chain.
pub fn apply(edit books: Ledger, chain: [Pair]) {
  proved require is_chain(books, chain, :sure)
  claim never panics
  claim books.tentative_count() == old books.tentative_count() + 1
  claim differ_in_partners(old books, books)

  spec before = books
  for done, pair in chain {
    invariant differ_in_partners(before, books)
    invariant books.tentative_count() == before.tentative_count() + Int(done == chain.size)
    invariant done == chain.size or books.parts[chain[done].spring].partner is none
    invariant every i in done..chain.size {
      books.parts[chain[i].wheel].partner == before.parts[chain[i].wheel].partner
    }

    books.pair(pair.spring, pair.wheel)
  }
}

pub spec fn differ_in_partners(one: Ledger, other: Ledger) -> Bool {
  (one.tolerance, one.order) == (other.tolerance, other.order)
    and one.loads == other.loads
    and one.released == other.released
    and one.parts.size == other.parts.size
    and every id, part in one.parts {
      other.parts[id] == Part { ..part, partner: other.parts[id].partner }
    }
}

// Whether parts have only been sent to instruments or to assembly.
pub spec fn have_only_moved(before: Ledger, after: Ledger) -> Bool {
  (before.tolerance, before.order) == (after.tolerance, after.order)
    and before.parts.size == after.parts.size
    and every id, part in before.parts {
      after.parts[id] == Part { ..part, place: after.parts[id].place }
        and (part.place is :tray or after.parts[id].place == part.place)
    }
}

pub proof fn moves_make_no_chain(before: Ledger, after: Ledger) {
  require have_only_moved(before, after)
  claim if has_no_chain(before, :sure) { has_no_chain(after, :sure) }

  prove every pairs: List<Pair> {
    if is_chain(after, pairs, :sure) { is_chain(before, pairs, :sure) }
  }
}

// A breadth-first search from all the single springs. It uses the outlooks up to `hope`, and only
// turns to one when the ones before it lead nowhere new.
fn find(books: Ledger, hope: Outlook) -> List<Pair>? {
  claim never panics
  claim terminates
  claim if result is some(chain) { is_chain(books, chain, hope) }
  claim if result is none { has_no_chain(books, hope) }
  claim if result is none and all_are_usable(books, hope) { has_most_pairs(books, hope) }

  var springs = single_springs(books, hope), unreached = Unreached.new(books, hope)
  var reached_from = List<Size?>.filled(books.parts.size, none)  // By position in `springs`.
  var tried = List<Size>.filled(Int(hope) + 1, 0)  // How many of `springs` each outlook has tried.
  while tried.find_where(count => count < springs.size) is some(level) {
    invariant tried.size == Int(hope) + 1 and unreached.is_valid(books)
    invariant leads_back(books, hope, springs, reached_from)
    invariant every wheel in unreached.wheels {
      is_candidate(books, wheel.id, :wheel, hope) and reached_from[wheel.id] is none
    }

    invariant leads_on(books, hope, springs, reached_from)
    invariant every id in 0..books.parts.size {
      if is_candidate(books, id, :wheel, hope) { reached_from[id] is not none or unreached.has(id) }
    }

    invariant every count in tried { count <= springs.size }
    invariant are_explored(books, hope, springs[..tried[Int(hope)]], reached_from)
    decreases (unreached.wheels.size, untried(springs.size, tried))

    spec (earlier_springs, earlier_from, explored) = (springs, reached_from, tried[Int(hope)])
    (at, trying) = (tried[level], Outlook.all[level])
    tried[level] += 1
    spec spring = springs[at]
    suitable = unreached.take_suitable(books, books.parts[springs[at]], trying)
    prove every wheel in suitable { can_link(books, spring, wheel, hope) } by {
      outlook.later_outlooks_allow_more(
        books.parts[spring],
        books.parts[wheel],
        trying,
        hope,
        books.tolerance,
      )
    }

    for done, wheel in suitable {
      invariant at < springs.size and springs[at] == spring
      invariant leads_back(books, hope, springs, reached_from)
      invariant every other in unreached.wheels { reached_from[other.id] is none }
      invariant every i in done..suitable.size { reached_from[suitable[i]] is none }
      invariant leads_on(books, hope, springs, reached_from)
      invariant earlier_springs.is_prefix_of(springs) and (done > 0 or springs == earlier_springs)
      invariant every id, from in earlier_from { from is none or reached_from[id] is not none }
      invariant every i in 0..done { reached_from[suitable[i]] is not none }

      reached_from[wheel] = at
      partner =
        books.parts[wheel].partner else return chain_to(wheel, books, springs, reached_from, hope)
      if is_usable(books.parts[partner], hope) { springs.push(partner) }
    }

    // The springs that were explored still are,
    prove are_explored(books, hope, earlier_springs[..explored], reached_from)

    // and after the last outlook, so is this one.
    prove every wheel in 0..books.parts.size {
      if trying == hope and can_link(books, spring, wheel, hope) { reached_from[wheel] is not none }
    }
  }

  prove has_no_chain(books, hope) by { no_chain_is_left(books, hope, springs, reached_from) }
  prove if all_are_usable(books, hope) { has_most_pairs(books, hope) } by {
    no_rearrangement_has_more(books, hope, springs, reached_from)
  }

  none
}

fn single_springs(books: Ledger, hope: Outlook) -> List<PartId> {
  claim every id: PartId {
    result.has(id) == (is_candidate(books, id, :spring, hope) and books.parts[id].partner is none)
  }

  var springs = List<PartId>()
  for id, part in books.parts {
    if part.kind is :spring and part.partner is none and is_usable(part, hope) { springs.push(id) }
  }

  springs
}

fn chain_to(
  last_wheel: PartId,
  books: Ledger,
  springs: [PartId],
  reached_from: [Size?],
  hope: Outlook,
) -> List<Pair> {
  proved require leads_back(books, hope, springs, reached_from)
  proved require last_wheel < reached_from.size and reached_from[last_wheel] is not none
  proved require books.parts[last_wheel].partner is none
  claim never panics
  claim terminates
  claim is_chain(books, result, hope)

  var chain = List<Pair>(), next: PartId? = last_wheel
  while next is some(wheel) {
    invariant every pair in chain { can_link(books, pair.spring, pair.wheel, hope) }
    invariant chain.all_distinct(pair => pair.wheel)
    invariant if chain.is_empty() {
      next == last_wheel
    } else {
      chain[0].wheel == last_wheel and next == books.parts[chain[chain.size - 1].spring].partner
    }

    invariant every i in 1..chain.size {
      books.parts[chain[i - 1].spring].partner == chain[i].wheel
    }

    invariant if next is some(id) {
      position(reached_from, id) >= 0 and every pair in chain {
        position(reached_from, id) < position(reached_from, pair.wheel)
      }
    }

    decreases if next is some(id) { position(reached_from, id) + 1 } else { 0 }

    at = reached_from[wheel] else panic("each wheel of a chain was reached from a spring")
    chain.push(Pair { spring: springs[at], wheel })
    next = books.parts[springs[at]].partner
  }

  chain.reversed()
}

type Wheel { id: PartId, low: Value }

// The wheels that a search hasn't reached, lightest first, so that a spring needn't try them all.
type Unreached { wheels: List<Wheel>, widest_range: Size }

fn Unreached.new(books: Ledger, hope: Outlook) -> Unreached {
  claim result.is_valid(books)
  claim every id: PartId { result.has(id) == is_candidate(books, id, :wheel, hope) }

  var wheels = List<Wheel>(), widest_range = 0
  for id, part in books.parts {
    invariant every wheel in wheels {
      wheel.id < id
        and wheel.describes(books)
        and is_candidate(books, wheel.id, :wheel, hope)
        and books.parts[wheel.id].range.width() <= widest_range
    }

    invariant wheels.all_distinct(wheel => wheel.id)
    invariant every earlier in 0..id {
      if is_candidate(books, earlier, :wheel, hope) { wheels.any(wheel => wheel.id == earlier) }
    }

    if part.kind is :wheel and is_usable(part, hope) {
      wheels.push(Wheel { id, low: part.range.low })
      widest_range = max(widest_range, part.range.width())
    }
  }

  wheels.sort_by_int(wheel => wheel.low)
  Unreached { wheels, widest_range }
}

// Removes and returns the wheels that suit the spring.
fn Unreached.take_suitable(
  edit self,
  books: Ledger,
  spring: Part,
  outlook: Outlook,
) -> List<PartId> {
  proved require @is_valid(books)
  claim never panics
  claim terminates
  claim @is_valid(books)

  // It's as if every wheel had been tried.
  claim result
    == (old @wheels).filter(wheel => wheel.suits(books, spring, outlook)).map(wheel => wheel.id)
  claim @wheels == (old @wheels).filter(wheel => not wheel.suits(books, spring, outlook))

  claim @wheels.size + result.size == old @wheels.size
  claim result.all_distinct(id => id) and every wheel in @wheels { not result.has(wheel.id) }

  spec before = @wheels
  stiffness = outlook.ends(spring)

  // Hope can raise a wheel's low end by the width of its range, but no further.
  slack = if outlook is :sure { 0 } else { @widest_range }
  start = @wheels.partition_point(wheel => {
    timing.runs_fast(stiffness.high, min(wheel.low + slack, timing.largest_value), books.tolerance)
  })

  prove every i in 0..start { not before[i].suits(books, spring, outlook) } by {
    too_light(books, spring, outlook, before[i], before[start - 1].low, @widest_range)
  }

  proof filter_none(before[..start], wheel => wheel.suits(books, spring, outlook))
  proof filter_all(before[..start], wheel => not wheel.suits(books, spring, outlook))

  var suitable = List<PartId>(), kept = start, end = start
  while end < @wheels.size
      and not timing.runs_slow(stiffness.low, @wheels[end].low, books.tolerance) {
    invariant 0 <= kept <= end <= before.size and @wheels.size == before.size
    invariant every i in end..before.size { @wheels[i] == before[i] }
    invariant @wheels[..kept]
      == before[..end].filter(wheel => not wheel.suits(books, spring, outlook))
    invariant suitable
      == before[..end].filter(wheel => wheel.suits(books, spring, outlook)).map(wheel => wheel.id)
    decreases before.size - end

    wheel = @wheels[end]
    end += 1
    if outlook.allows(spring, books.parts[wheel.id], books.tolerance) {
      suitable.push(wheel.id)
    } else {
      @wheels[kept] = wheel
      kept += 1
    }
  }

  prove every i in end..before.size { not before[i].suits(books, spring, outlook) } by {
    too_heavy(books, spring, outlook, before[i], before[end].low)
  }

  proof filter_none(before[end..], wheel => wheel.suits(books, spring, outlook))
  proof filter_all(before[end..], wheel => not wheel.suits(books, spring, outlook))

  if kept < end { @wheels.remove_range(kept, end) }
  suitable
}

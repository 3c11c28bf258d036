// Finds ways to make one more pair.
//
// A *chain* starts at a single spring, and pairs it with a wheel. If that wheel had a partner, the
// chain goes on to pair that spring with another wheel, until it takes a wheel that was single.
// This is an augmenting path, so when there's none, no rearrangement has more pairs.
part proofs/chains

import ./ledger { Ledger, Pair, Part, PartId }
import ./outlook { Outlook }
import ./timing { Value }

// Returns the new pairs of a chain whose pairs all fit as they are.
pub fn find_sure(books: Ledger) -> List<Pair>? { find(books, [:sure], part => part.is_available()) }

// Returns the new pairs of a chain that fine readings could confirm. It prefers likely pairs to
// ones that are only possible, and has few that aren't sure. It avoids the parts that are in
// instruments, since their readings may change the answer.
pub fn find_hopeful(books: Ledger) -> List<Pair>? {
  find(books, Outlook.all, part => part.is_available() and part.place is :tray)
}

// A breadth-first search from all the single springs, which only turns to an outlook when the ones
// before it lead nowhere new.
fn find(books: Ledger, outlooks: [Outlook], is_usable: fn(Part) -> Bool) -> List<Pair>? {
  var springs = List<PartId>(), wheels = List<Wheel>()
  for id, part in books.parts {
    if not is_usable(part) { continue }
    match part.kind {
      :spring => if part.partner is none { springs.push(id) }
      :wheel => wheels.push(Wheel { id, low: part.range.low })
    }
  }

  var unreached = Unreached.new(books, wheels)
  var reached_from = List<PartId?>.filled(books.parts.size, none)
  var tried = List<Size>.filled(outlooks.size, 0)  // How many of `springs` each outlook has tried.
  while tried.find_where(count => count < springs.size) is some(level) {
    spring = springs[tried[level]]
    tried[level] += 1
    for wheel in unreached.take_suitable(books, books.parts[spring], outlooks[level]) {
      reached_from[wheel] = spring
      partner = books.parts[wheel].partner else return chain_to(wheel, books, reached_from)
      if is_usable(books.parts[partner]) { springs.push(partner) }
    }
  }

  none
}

fn chain_to(last_wheel: PartId, books: Ledger, reached_from: [PartId?]) -> List<Pair> {
  var chain = List<Pair>(), next: PartId? = last_wheel
  while next is some(wheel) {
    spring = reached_from[wheel] else panic("each wheel of a chain was reached from a spring")
    chain.push(Pair { spring, wheel })
    next = books.parts[spring].partner
  }

  chain.reversed()
}

type Wheel { id: PartId, low: Value }

// The wheels that a search hasn't reached, lightest first, so that a spring needn't try them all.
type Unreached { wheels: List<Wheel>, widest_range: Size }

fn Unreached.new(books: Ledger, take wheels: List<Wheel>) -> Unreached {
  proved require every wheel in wheels { wheel.describes(books) }
  claim result.is_valid(books) and is_permutation(result.wheels, old wheels)

  var widest_range = 0
  for at, wheel in wheels {
    invariant every earlier in wheels[..at] {
      books.parts[earlier.id].range.width() <= widest_range
    }

    widest_range = max(widest_range, books.parts[wheel.id].range.width())
  }

  wheels.sort_by_int(wheel => wheel.low)
  Unreached { wheels, widest_range }
}

// Removes and returns the wheels that suit the spring.
fn Unreached.take_suitable(
  edit self,
  books: Ledger,
  spring: Part,
  outlook: Outlook,
) -> List<PartId> {
  proved require @is_valid(books)
  claim never panics
  claim terminates
  claim @is_valid(books)

  // It's as if every wheel had been tried.
  claim result
    == (old @wheels).filter(wheel => wheel.suits(books, spring, outlook)).map(wheel => wheel.id)
  claim @wheels == (old @wheels).filter(wheel => not wheel.suits(books, spring, outlook))

  spec before = @wheels
  stiffness = outlook.ends(spring)

  // Hope can raise a wheel's low end by the width of its range, but no further.
  slack = if outlook is :sure { 0 } else { @widest_range }
  start = @wheels.partition_point(wheel => {
    timing.runs_fast(stiffness.high, min(wheel.low + slack, timing.largest_value), books.tolerance)
  })

  prove every i in 0..start { not before[i].suits(books, spring, outlook) } by {
    too_light(books, spring, outlook, before[i], before[start - 1].low, @widest_range)
  }

  proof filter_none(before[..start], wheel => wheel.suits(books, spring, outlook))
  proof filter_all(before[..start], wheel => not wheel.suits(books, spring, outlook))

  var suitable = List<PartId>(), kept = start, end = start
  while end < @wheels.size
      and not timing.runs_slow(stiffness.low, @wheels[end].low, books.tolerance) {
    invariant 0 <= kept <= end <= before.size and @wheels.size == before.size
    invariant every i in end..before.size { @wheels[i] == before[i] }
    invariant @wheels[..kept]
      == before[..end].filter(wheel => not wheel.suits(books, spring, outlook))
    invariant suitable
      == before[..end].filter(wheel => wheel.suits(books, spring, outlook)).map(wheel => wheel.id)
    decreases before.size - end

    wheel = @wheels[end]
    end += 1
    if outlook.allows(spring, books.parts[wheel.id], books.tolerance) {
      suitable.push(wheel.id)
    } else {
      @wheels[kept] = wheel
      kept += 1
    }
  }

  prove every i in end..before.size { not before[i].suits(books, spring, outlook) } by {
    too_heavy(books, spring, outlook, before[i], before[end].low)
  }

  proof filter_none(before[end..], wheel => wheel.suits(books, spring, outlook))
  proof filter_all(before[end..], wheel => not wheel.suits(books, spring, outlook))

  if kept < end { @wheels.remove_range(kept, end) }
  suitable
}

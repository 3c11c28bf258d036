// Where each part is during a run, and what's known about it.
//
// Other modules decide what to do, but can only do it through these methods, which keep the claims
// on Ledger. A request that would break one of them stops the program.
import ./timing { Range, Tolerance }

pub type PartId = Size        // A position in `Ledger.parts`.
pub type InstrumentId = Size  // A position in `Ledger.loads`.

pub type Kind = spring | wheel
pub type Grade = quick | fine
pub type Place = tray | instrument(InstrumentId) | assembly(Size)  // By position in `released`.

// Why a part is out of the running.
pub type Fault = no_answer | out_of_time | readings_disagree

pub data Part {
  kind: Kind,
  range: Range = timing.unknown,
  grade: Grade? = none,  // Of its latest reading.
  place: Place = :tray,
  partner: PartId? = none,
  fault: Fault? = none,
}

// Whether the part may join a pair.
pub fn Part.is_available(self) -> Bool {
  @grade is not none and @fault is none and @place is not :assembly(_)
}

// Whether a run may start with this part. Earlier readings may have narrowed it or set it aside.
pub fn Part.can_start(self) -> Bool {
  @place is :tray and @partner is none and (@fault is none or @grade is not none)
}

// Whether this is the spring of a pair that may still be rearranged.
pub spec fn Part.is_tentative(self) -> Bool {
  @kind is :spring and @is_available() and @partner is not none
}

pub data Pair { spring: PartId, wheel: PartId }

pub type Ledger {
  pub readonly tolerance: Tolerance,
  pub readonly parts: List<Part>,
  pub readonly loads: List<PartId?>,  // What each instrument holds.
  pub readonly order: Size,           // How many pairs are wanted.
  pub readonly released: List<Pair> = [],
}
  // A part that an instrument holds is there and nowhere else.
  claim every instrument, load in @loads {
    if load is some(id) {
      id < @parts.size and @parts[id].place == :instrument(instrument)
    }
  }

  // Partners name each other, and suit each other.
  claim every id, part in @parts {
    if part.partner is some(other) {
      other < @parts.size and @parts[other].partner == id and suit(part, @parts[other], @tolerance)
    }
  }

  // A released pair's parts are partners, and are at assembly and nowhere else.
  claim every number, pair in @released {
    pair.spring < @parts.size
      and pair.wheel < @parts.size
      and @parts[pair.spring].kind == :spring
      and @parts[pair.spring].partner == pair.wheel
      and @parts[pair.spring].place == :assembly(number)
      and @parts[pair.wheel].place == :assembly(number)
  }

  // A part is only away from the tray if an instrument holds it, or it was released.
  claim every id, part in @parts {
    match part.place {
      :tray => true
      :instrument(at) => at < @loads.size and @loads[at] == id
      :assembly(at) =>
        at < @released.size and (@released[at].spring == id or @released[at].wheel == id)
    }
  }

  // A part that has never been read is only at fault if an instrument kept it.
  claim every part in @parts {
    part.fault is none or part.grade is not none or part.place is :instrument(_)
  }

  claim @released.size == @parts.count(part => part.kind is :spring and part.place is :assembly(_))
  claim @released.size <= @order

  // A released pair is never rearranged, and nothing about its parts changes.
  claim every pub method {
    @released.size >= old @released.size and every number, pair in old @released {
      @released[number] == pair
        and @parts[pair.spring] == (old @parts)[pair.spring]
        and @parts[pair.wheel] == (old @parts)[pair.wheel]
    }
  }

  claim every pub method { @tolerance == old @tolerance and @order == old @order }

  // A range never widens.
  claim every pub method {
    @parts.size == old @parts.size
      and every id, part in @parts { part.range.is_within((old @parts)[id].range) }
  }

  // Only a reading changes a range.
  claim every pub method except [receive] {
    @parts.size == old @parts.size
      and every id, part in @parts { part.range == (old @parts)[id].range }
  }

pub spec fn Ledger.tentative_count(self) -> Int { @parts.count(part => part.is_tentative()) }

pub spec fn Ledger.is_tentative(self, pair: Pair) -> Bool {
  pair.spring < @parts.size
    and @parts[pair.spring].is_tentative()
    and @parts[pair.spring].partner == pair.wheel
}

spec fn suit(one: Part, other: Part, tolerance: Tolerance) -> Bool {
  one.fault is none and one.grade is not none and match one.kind {
    :spring => other.kind == :wheel and timing.fits(one.range, other.range, tolerance)
    :wheel => other.kind == :spring
  }
}

pub proof fn released_pairs_keep_time(ledger: Ledger, number: Size, stiffness: Int, inertia: Int) {
  require number < ledger.released.size
  require ledger.parts[ledger.released[number].spring].range.has(stiffness)
  require ledger.parts[ledger.released[number].wheel].range.has(inertia)
  claim timing.keeps_time(stiffness, inertia, ledger.tolerance)
}

pub proof fn no_part_is_released_twice(ledger: Ledger, one: Size, other: Size) {
  require one < other < ledger.released.size
  claim every id in [ledger.released[one].spring, ledger.released[one].wheel] {
    id != ledger.released[other].spring and id != ledger.released[other].wheel
  }
}

pub proof fn no_released_part_is_in_an_instrument(ledger: Ledger) {
  claim every pair in ledger.released {
    every load in ledger.loads { load != pair.spring and load != pair.wheel }
  }
}

pub proof fn no_part_is_in_two_instruments(ledger: Ledger, one: InstrumentId, other: InstrumentId) {
  require one < other < ledger.loads.size
  claim ledger.loads[one] is none or ledger.loads[one] != ledger.loads[other]
}

pub fn Ledger.new(
  parts: [Part],
  instrument_count: Size,
  tolerance: Tolerance,
  order: Size,
) -> Ledger {
  require parts.all(part => part.can_start())
  claim result.tolerance == tolerance and result.order == order
  claim result.released.is_empty() and result.tentative_count() == 0
  claim result.parts == parts

  Ledger { tolerance, order, parts, loads: List<PartId?>.filled(instrument_count, none) }
}

// Moves a part from the tray to an empty instrument.
pub fn Ledger.send(edit self, id: PartId, instrument: InstrumentId) {
  require id < @parts.size and @parts[id].place is :tray
  require instrument < @loads.size and @loads[instrument] is none
  claim @loads[instrument] == id
  claim @tentative_count() == old @tentative_count()

  @parts[id].place = :instrument(instrument)
  @loads[instrument] = id
}

// Undoes `send`, for a part that the instrument never took.
pub fn Ledger.call_off(edit self, instrument: InstrumentId) {
  require instrument < @loads.size and @loads[instrument] is some(id) and @parts[id].fault is none
  claim @tentative_count() == old @tentative_count()

  id = @loads[instrument] else panic("that's required")
  @loads[instrument] = none
  @parts[id].place = :tray
}

// Takes in an instrument's reading, and returns its part to the tray.
pub fn Ledger.receive(edit self, instrument: InstrumentId, grade: Grade, reading: Range) {
  require instrument < @loads.size and @loads[instrument] is not none

  // The part's new range is all that both the reading and its old range allow.
  claim if old @loads[instrument] is some(id) {
    match (old @parts[id].range).overlap(reading) {
      some(narrowed) => @parts[id].range == narrowed
      none => @parts[id].fault == :readings_disagree
    }
  }

  claim @parts.size == old @parts.size and every id, part in @parts {
    old @loads[instrument] == id or part.range == (old @parts)[id].range
  }

  claim @tentative_count() <= old @tentative_count()

  id = @loads[instrument] else panic("that's required")
  @loads[instrument] = none
  @parts[id].place = :tray
  @parts[id].grade = grade
  match @parts[id].range.overlap(reading) {
    some(narrowed) => {
      proof timing.narrowing_keeps_a_fit(@parts[id].range, narrowed, @tolerance)
      @parts[id].range = narrowed
    }
    none => {
      separate(edit @parts, id)
      @parts[id].fault = :readings_disagree
    }
  }
}

// For an instrument that didn't answer, or not in time. It may still hold its part, so the part
// stays there, and neither is used again.
pub fn Ledger.give_up_on(edit self, instrument: InstrumentId, why: Fault = :no_answer) {
  require instrument < @loads.size and @loads[instrument] is not none
  claim @loads == old @loads and @loads[instrument] is some(id) and @parts[id].fault == why
  claim @tentative_count() <= old @tentative_count()

  id = @loads[instrument] else panic("that's required")
  separate(edit @parts, id)
  @parts[id].fault = why
}

// Makes a tentative pair. Any partners that the two had are left single.
pub fn Ledger.pair(edit self, spring: PartId, wheel: PartId) {
  require spring < @parts.size and @parts[spring].kind is :spring and @parts[spring].is_available()
  require wheel < @parts.size and @parts[wheel].kind is :wheel and @parts[wheel].is_available()
  require timing.fits(@parts[spring].range, @parts[wheel].range, @tolerance)
  claim @parts[spring].partner == wheel
  claim if old @parts[spring].partner is none {
    @tentative_count() == old @tentative_count() + Int(old @parts[wheel].partner is none)
  }

  separate(edit @parts, spring)
  separate(edit @parts, wheel)
  @parts[spring].partner = wheel
  @parts[wheel].partner = spring
}

// Hands a tentative pair to assembly, for good.
pub fn Ledger.release(edit self, pair: Pair) {
  require @released.size < @order
  require pair.spring < @parts.size and @parts[pair.spring].kind is :spring
  require @parts[pair.spring].partner == pair.wheel
  require @parts[pair.spring].place is :tray and @parts[pair.wheel].place is :tray
  claim @released == old @released + [pair]
  claim @tentative_count() == old @tentative_count() - 1

  @parts[pair.spring].place = :assembly(@released.size)
  @parts[pair.wheel].place = :assembly(@released.size)
  @released.push(pair)
}

// The pairs that may still be rearranged, in the order of their springs.
pub fn Ledger.tentative_pairs(self) -> List<Pair> {
  claim result.size == @tentative_count() and result.all_distinct(pair => pair.spring)
  claim every pair in result { @is_tentative(pair) }

  var pairs = List<Pair>()
  for spring, part in @parts {
    invariant every pair in pairs { pair.spring < spring and @is_tentative(pair) }

    if part.kind is :spring and part.is_available() and part.partner is some(wheel) {
      pairs.push(Pair { spring, wheel })
    }
  }

  pairs
}

// How many pairs the order still lacks, if all the tentative ones are released.
pub fn Ledger.shortfall(self) -> Int {
  claim result == @order - @released.size - @tentative_count()

  @order - @parts.count(part => part.kind is :spring and part.partner is not none)
}

fn separate(edit parts: [Part], id: PartId) {
  if parts[id].partner is some(other) {
    parts[other].partner = none
    parts[id].partner = none
  }
}

// The record of where each part is and what's known about it.
//
// Other modules decide what to do, but can only do it through these methods, which keep the claims
// on Ledger. A request that would break one of them stops the program.
import ./timing { Range, Tolerance }

pub type PartId = Size        // A position in `Ledger.parts`.
pub type InstrumentId = Size  // A position in `Ledger.loads`.

pub type Kind = spring | wheel
pub type Grade = quick | fine
pub type Place = tray | instrument(InstrumentId)

// Why a part is out of the running.
pub type Fault = no_answer | readings_disagree

pub data Part {
  kind: Kind,
  range: Range = timing.unknown,
  grade: Grade? = none,  // Of its latest reading.
  place: Place = :tray,
  fault: Fault? = none,
}

pub type Ledger {
  pub readonly tolerance: Tolerance,
  pub readonly parts: List<Part>,
  pub readonly loads: List<PartId?>,  // What each instrument holds.
}
  // A part that an instrument holds is there and nowhere else.
  claim every instrument, load in @loads {
    if load is some(id) {
      id < @parts.size and @parts[id].place == :instrument(instrument)
    }
  }

pub proof fn no_part_is_in_two_instruments(ledger: Ledger, one: InstrumentId, other: InstrumentId) {
  require one < other < ledger.loads.size
  claim ledger.loads[one] is none or ledger.loads[one] != ledger.loads[other]
}

pub fn Ledger.new(kinds: [Kind], instrument_count: Size, tolerance: Tolerance) -> Ledger {
  Ledger {
    tolerance,
    parts: kinds.map(kind => Part { kind }),
    loads: List<PartId?>.filled(instrument_count, none),
  }
}

// Moves a part from the tray to an empty instrument.
pub fn Ledger.send(edit self, id: PartId, instrument: InstrumentId) {
  require id < @parts.size and @parts[id].place is :tray
  require instrument < @loads.size and @loads[instrument] is none
  claim @loads[instrument] == id

  @parts[id].place = :instrument(instrument)
  @loads[instrument] = id
}

// Records an instrument's reading, and returns its part to the tray.
pub fn Ledger.record(edit self, instrument: InstrumentId, grade: Grade, reading: Range) {
  require instrument < @loads.size and @loads[instrument] is not none

  // The part's new range is all that both the reading and its old range allow.
  claim if old @loads[instrument] is some(id) {
    match (old @parts[id].range).overlap(reading) {
      some(narrowed) => @parts[id].range == narrowed
      none => @parts[id].fault == :readings_disagree
    }
  }

  id = @loads[instrument] else panic("that's required")
  @loads[instrument] = none
  @parts[id].place = :tray
  @parts[id].grade = grade
  match @parts[id].range.overlap(reading) {
    some(narrowed) => @parts[id].range = narrowed
    none => @parts[id].fault = :readings_disagree
  }
}

// Records that an instrument didn't answer. It may still hold its part, so the part stays there,
// and neither is used again.
pub fn Ledger.give_up_on(edit self, instrument: InstrumentId) {
  require instrument < @loads.size and @loads[instrument] is not none
  claim @loads == old @loads

  id = @loads[instrument] else panic("that's required")
  @parts[id].fault = :no_answer
}

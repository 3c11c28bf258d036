// The words that people read.
import ./ledger { Grade, Ledger, Pair }
import ./planner { Job }
import ./timing
import ./workshop { Ending }

// The line for assembly. `positions` has each part's place on its tray.
pub fn pair_line(pair: Pair, ledger: Ledger, positions: [Text]) -> Text {
  (spring, wheel) = (ledger.parts[pair.spring].range, ledger.parts[pair.wheel].range)
  slowest = signed(timing.daily_gain(spring.low, wheel.high))
  fastest = signed(timing.daily_gain(spring.high, wheel.low))
  "pair {pair_name(pair, positions)}: {slowest} to {fastest} s/day\n"
}

fn signed(gain: F64) -> Text {
  "{if gain < 0.0 { "-" } else { "+" }}{gain.abs().to_fixed(1)}"
}

// What `--verbose` says as a reading starts.
pub fn take_line(job: Job, part_name: Str) -> Text {
  "{job.grade.name} instrument {job.instrument + 1} takes {part_name}"
}

// What `--verbose` says when a chain has made one more tentative pair.
pub fn chain_line(chain: [Pair], positions: [Text]) -> Text {
  names = chain.map(pair => pair_name(pair, positions)).join(", ")
  if chain.size == 1 { "tentative: {names}" } else { "rearranged: {names}" }
}

// What `--verbose` says once a pair has been printed.
pub fn release_line(pair: Pair, positions: [Text]) -> Text {
  "released: {pair_name(pair, positions)}"
}

fn pair_name(pair: Pair, positions: [Text]) -> Text {
  "spring {positions[pair.spring]} with wheel {positions[pair.wheel]}"
}

pub fn summary(ledger: Ledger, ending: Ending) -> Text {
  missing = ledger.order - ledger.released.size
  outcome = match ending {
    :stopped => "The run was stopped early"
    :finished | :out_of_time if missing == 0 => "The order is filled"
    :finished => "The order is short by {missing.with_commas()}"
    :out_of_time => "Time ran out with the order short by {missing.with_commas()}"
  }

  pairs = ledger.released.size.with_noun("pair", "pairs")
  parts = ledger.parts.size.with_noun("part", "parts")
  measured = ledger.parts.count(part => part.grade is not none).with_commas()
  finely = ledger.parts.count(part => part.grade == :fine).with_commas()
  """
    {outcome}: {pairs} within {ledger.tolerance} s/day.
    Measured {measured} of {parts}, {finely} of them finely.

    """
}

pub fn new_readings(readings: [Grade]) -> Text {
  quick = readings.count(grade => grade is :quick).with_commas()
  fine = readings.count(grade => grade is :fine).with_commas()
  "New readings: {quick} quick, {fine} fine.\n"
}

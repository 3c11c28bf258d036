// The words that people read.
import ./ledger { Ledger, Pair }
import ./planner { Step }
import ./timing

// The line for assembly. `positions` has each part's place on its tray.
pub fn pair_line(pair: Pair, books: Ledger, positions: [Text]) -> Text {
  (spring, wheel) = (books.parts[pair.spring].range, books.parts[pair.wheel].range)
  slowest = signed(timing.daily_gain(spring.low, wheel.high))
  fastest = signed(timing.daily_gain(spring.high, wheel.low))
  "pair {pair_name(pair, positions)}: {slowest} to {fastest} s/day\n"
}

fn signed(gain: F64) -> Text {
  "{if gain < 0.0 { "-" } else { "+" }}{gain.abs().to_fixed(1)}"
}

// What `--verbose` says about a step.
pub fn progress_line(step: Step, books: Ledger, positions: [Text]) -> Text {
  match step {
    :measure(job) => "{job.grade.name} instrument {job.instrument + 1} takes {books.parts[job.part].kind.name} {positions[job.part]}"
    :pair([pair]) => "tentative: {pair_name(pair, positions)}"
    :pair(chain) => "rearranged: {chain.map(pair => pair_name(pair, positions)).join(", ")}"
    :release(pair) => "released: {pair_name(pair, positions)}"
  }
}

fn pair_name(pair: Pair, positions: [Text]) -> Text {
  "spring {positions[pair.spring]} with wheel {positions[pair.wheel]}"
}

pub fn summary(books: Ledger) -> Text {
  made = books.released.size
  outcome = if made == books.order {
    "filled"
  } else {
    "short by {(books.order - made).with_commas()}"
  }

  measured = books.parts.count(part => part.grade is not none)
  finely = books.parts.count(part => part.grade == :fine)
  """
    The order is {outcome}: {made.with_noun("pair", "pairs")} within {books.tolerance} s/day.
    Measured {measured.with_commas()} of {books.parts.size.with_noun("part", "parts")}, {finely.with_commas()} of them finely.

    """
}

// How a spring and a wheel may turn out, once both have been measured finely.
import ./ledger { Part }
import ./timing { Range, Tolerance, Value }

// From the most demanding to the least. A pair that's possible but not sure is *borderline*.
pub type Outlook =
  | sure      // They fit as they are.
  | likely    // They'd fit if each quickly measured part were in the middle of its range.
  | possible  // Some fine readings could make them fit.

// The ends that a part's range is supposed to get. In the best case each end moves as far as the
// other, so `low` can be above `high`.
pub data Ends { low: Value, high: Value }

pub fn Outlook.ends(self, part: Part) -> Ends {
  (low, high) = (part.range.low, part.range.high)
  if part.grade == :fine { return Ends { low, high } }
  match self {
    :sure => Ends { low, high }
    :likely => Ends { low: part.range.middle(), high: part.range.middle() }
    :possible => Ends { low: high, high: low }
  }
}

pub fn Outlook.allows(self, spring: Part, wheel: Part, tolerance: Tolerance) -> Bool {
  claim if self is :sure { result == timing.fits(spring.range, wheel.range, tolerance) }

  (stiffness, inertia) = (@ends(spring), @ends(wheel))
  not timing.runs_slow(stiffness.low, inertia.high, tolerance)
    and not timing.runs_fast(stiffness.high, inertia.low, tolerance)
}

spec fn could_become(part: Part, range: Range) -> Bool {
  if part.grade == :fine { range == part.range } else { range.is_within(part.range) }
}

// A pair is never written off while any fine readings could still make it fit.
pub proof fn no_hope_is_missed(
  spring: Part,
  wheel: Part,
  stiffness: Range,
  inertia: Range,
  tolerance: Tolerance,
) {
  require could_become(spring, stiffness) and could_become(wheel, inertia)
  claim if timing.fits(stiffness, inertia, tolerance) {
    Outlook.possible.allows(spring, wheel, tolerance)
  }

  best_spring = Outlook.possible.ends(spring)
  best_wheel = Outlook.possible.ends(wheel)

  // The best case is no slower at its slow corner,
  timing.faster_either_way(stiffness.low, best_spring.low, best_wheel.high, inertia.high, tolerance)

  // and no faster at its fast one.
  timing.faster_either_way(best_spring.high, stiffness.high, inertia.low, best_wheel.low, tolerance)
}

// So a borderline pair always has a part that's worth measuring again.
pub proof fn fine_readings_settle_a_pair(spring: Part, wheel: Part, tolerance: Tolerance) {
  require spring.grade == :fine and wheel.grade == :fine
  claim every outlook: Outlook {
    outlook.allows(spring, wheel, tolerance) == timing.fits(spring.range, wheel.range, tolerance)
  }
}

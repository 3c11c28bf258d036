// How a spring and a wheel may turn out, once both have been measured finely.
import ./ledger { Part }
import ./timing { Range, Tolerance, Value }

// From the most demanding to the least. A pair that's possible but not sure is *borderline*.
pub type Outlook =
  | sure      // They fit as they are.
  | likely    // They'd fit if each quickly measured part were in the middle of its range.
  | possible  // Some fine readings could make them fit.

// The ends that a part's range is supposed to get. In the best case each end moves as far as the
// other, so `low` can be above `high`.
pub data Ends { low: Value, high: Value }

pub fn Outlook.ends(self, part: Part) -> Ends {
  (low, high) = (part.range.low, part.range.high)
  if part.grade == :fine { return Ends { low, high } }
  match self {
    :sure => Ends { low, high }
    :likely => Ends { low: part.range.middle(), high: part.range.middle() }
    :possible => Ends { low: high, high: low }
  }
}

pub fn Outlook.allows(self, spring: Part, wheel: Part, tolerance: Tolerance) -> Bool {
  claim if self is :sure { result == timing.fits(spring.range, wheel.range, tolerance) }

  (stiffness, inertia) = (@ends(spring), @ends(wheel))
  not timing.runs_slow(stiffness.low, inertia.high, tolerance)
    and not timing.runs_fast(stiffness.high, inertia.low, tolerance)
    and (self is not :possible or has_room(spring, wheel, tolerance))
}

// A fine range is final, and may be too wide to fit any partner, however well that's measured.
fn has_room(spring: Part, wheel: Part, tolerance: Tolerance) -> Bool {
  lightest = timing.lightest_wheel(spring.range.high, tolerance)
  softest = timing.softest_spring(wheel.range.high, tolerance)
  (spring.grade != :fine or not timing.runs_slow(spring.range.low, lightest, tolerance))
    and (wheel.grade != :fine or not timing.runs_fast(softest, wheel.range.low, tolerance))
}

spec fn could_become(part: Part, range: Range) -> Bool {
  if part.grade == :fine { range == part.range } else { range.is_within(part.range) }
}

// Whether some fine readings would make the two fit.
pub spec fn could_fit(spring: Part, wheel: Part, tolerance: Tolerance) -> Bool {
  opaque
  any stiffness: Range {
    any inertia: Range {
      could_become(spring, stiffness)
        and could_become(wheel, inertia)
        and timing.fits(stiffness, inertia, tolerance)
    }
  }
}

spec fn exactly(value: Value) -> Range { Range { low: value, high: value } }

// A pair is never kept in the running unless some fine readings could make it fit.
pub proof fn no_hope_is_false(spring: Part, wheel: Part, tolerance: Tolerance) {
  require Outlook.possible.allows(spring, wheel, tolerance)
  claim could_fit(spring, wheel, tolerance)

  (springs, wheels) = (spring.range, wheel.range)
  (stiffness, inertia) = match (spring.grade == :fine, wheel.grade == :fine) {
    (true, true) => (springs, wheels)
    (true, false) =>
      (springs, exactly(max(wheels.low, timing.lightest_wheel(springs.high, tolerance))))
    (false, true) =>
      (exactly(max(springs.low, timing.softest_spring(wheels.high, tolerance))), wheels)
    (false, false) => (
      exactly(wheels.low.clamp(springs.low, springs.high)),
      exactly(springs.low.clamp(wheels.low, wheels.high)),
    )
  }

  // Those are readings that the parts could get,
  prove could_become(spring, stiffness) and could_become(wheel, inertia)

  // and they fit.
  prove timing.fits(stiffness, inertia, tolerance)
}

// A pair is never written off while any fine readings could still make it fit.
pub proof fn no_hope_is_missed(
  spring: Part,
  wheel: Part,
  stiffness: Range,
  inertia: Range,
  tolerance: Tolerance,
) {
  require could_become(spring, stiffness) and could_become(wheel, inertia)
  claim if timing.fits(stiffness, inertia, tolerance) {
    Outlook.possible.allows(spring, wheel, tolerance)
  }

  best_spring = Outlook.possible.ends(spring)
  best_wheel = Outlook.possible.ends(wheel)

  // The best case is no slower at its slow corner,
  timing.faster_either_way(stiffness.low, best_spring.low, best_wheel.high, inertia.high, tolerance)

  // and no faster at its fast one.
  timing.faster_either_way(best_spring.high, stiffness.high, inertia.low, best_wheel.low, tolerance)

  // A range that fits anything has room for its lightest wheel, or its softest spring.
  if timing.fits(stiffness, inertia, tolerance) {
    lightest = timing.lightest_wheel(stiffness.high, tolerance)
    softest = timing.softest_spring(inertia.high, tolerance)
    timing.faster_either_way(stiffness.low, stiffness.low, lightest, inertia.high, tolerance)
    timing.faster_either_way(softest, stiffness.high, inertia.low, inertia.low, tolerance)
  }
}

pub proof fn what_could_fit_is_possible(spring: Part, wheel: Part, tolerance: Tolerance) {
  require could_fit(spring, wheel, tolerance)
  claim Outlook.possible.allows(spring, wheel, tolerance)

  prove every stiffness: Range {
    every inertia: Range {
      if could_become(spring, stiffness)
          and could_become(wheel, inertia)
          and timing.fits(stiffness, inertia, tolerance) {
        Outlook.possible.allows(spring, wheel, tolerance)
      }
    }
  } by {
    no_hope_is_missed(spring, wheel, stiffness, inertia, tolerance)
  }
}

// So a borderline pair always has a part that's worth measuring again.
pub proof fn fine_readings_settle_a_pair(spring: Part, wheel: Part, tolerance: Tolerance) {
  require spring.grade == :fine and wheel.grade == :fine
  claim every outlook: Outlook {
    outlook.allows(spring, wheel, tolerance) == timing.fits(spring.range, wheel.range, tolerance)
  }
}

// Each outlook allows all that the ones before it do.
pub proof fn later_outlooks_allow_more(
  spring: Part,
  wheel: Part,
  earlier: Outlook,
  later: Outlook,
  tolerance: Tolerance,
) {
  require Int(earlier) <= Int(later) and earlier.allows(spring, wheel, tolerance)
  claim later.allows(spring, wheel, tolerance)

  (stiffness, inertia) = (Outlook.likely.ends(spring), Outlook.likely.ends(wheel))
  if earlier is :sure {
    timing.faster_either_way(
      spring.range.low, stiffness.low, inertia.high, wheel.range.high, tolerance,
    )
    timing.faster_either_way(
      stiffness.high, spring.range.high, wheel.range.low, inertia.low, tolerance,
    )
  }

  no_hope_is_missed(
    spring,
    wheel,
    Range { low: stiffness.low, high: stiffness.high },
    Range { low: inertia.low, high: inertia.high },
    tolerance,
  )
}

// When a spring and a wheel keep time together.
//
// A balance swings at a frequency proportional to sqrt(stiffness / inertia). Both are given as a
// share of their nominal values, which keep perfect time, so a watch counts
// day * sqrt(stiffness / inertia) seconds in a day. Squaring that keeps every decision in integers.

const day = 86_400

// A stiffness or an inertia, in millionths of its nominal value.
pub type Value = Int where 1 <= it <= largest_value
pub const nominal = 1_000_000
pub const largest_value = 10 * nominal

// How many seconds a day a watch may gain or lose.
pub type Tolerance = Int where 1 <= it < day, "must be from 1 to 86399 seconds a day"

// What's known of a part: its real value is between these two, inclusive.
pub data Range { low: Value, high: Value } where low <= high

pub const unknown = Range { low: 1, high: largest_value }

pub fn Range.has(self, value: Int) -> Bool { @low <= value <= @high }

pub fn Range.width(self) -> Int { @high - @low }
pub fn Range.middle(self) -> Value { (@low + @high) / 2 }

// Combines two readings of one part. Returns none if they can't both be right.
pub fn Range.overlap(self, other: Range) -> Range? {
  claim every value: Int {
    (result is some(both) and both.has(value)) == (@has(value) and other.has(value))
  }

  low = max(@low, other.low)
  high = min(@high, other.high)
  if low <= high { Range { low, high } } else { none }
}

// The definition of a good watch, which only claims use.
pub spec fn keeps_time(stiffness: Int, inertia: Int, tolerance: Int) -> Bool {
  shortest = 86_400 - tolerance
  longest = 86_400 + tolerance
  shortest * shortest * inertia <= 86_400 * 86_400 * stiffness <= longest * longest * inertia
}

pub fn runs_slow(stiffness: Value, inertia: Value, tolerance: Tolerance) -> Bool {
  day * day * stiffness < (day - tolerance) * (day - tolerance) * inertia
}

pub fn runs_fast(stiffness: Value, inertia: Value, tolerance: Tolerance) -> Bool {
  day * day * stiffness > (day + tolerance) * (day + tolerance) * inertia
}

// Whether the pair meets the tolerance across both whole ranges.
pub fn fits(spring: Range, wheel: Range, tolerance: Tolerance) -> Bool {
  not runs_slow(spring.low, wheel.high, tolerance)
    and not runs_fast(spring.high, wheel.low, tolerance)
}

// Testing two corners is enough: no value inside the ranges makes a bad watch.
pub proof fn a_fit_keeps_time(spring: Range, wheel: Range, tolerance: Tolerance) {
  claim if fits(spring, wheel, tolerance) {
    every stiffness in spring.low..=spring.high {
      every inertia in wheel.low..=wheel.high { keeps_time(stiffness, inertia, tolerance) }
    }
  }
}

// Nor is it too strict: a pair is only refused if some values in its ranges make a bad watch.
pub proof fn a_misfit_could_be_bad(spring: Range, wheel: Range, tolerance: Tolerance) {
  claim fits(spring, wheel, tolerance)
    or not keeps_time(spring.low, wheel.high, tolerance)
    or not keeps_time(spring.high, wheel.low, tolerance)
}

pub fn Range.is_within(self, other: Range) -> Bool { other.low <= @low and @high <= other.high }

// A stiffer spring or a lighter wheel never makes a watch slower.
pub proof fn faster_either_way(
  soft: Value,
  stiff: Value,
  light: Value,
  heavy: Value,
  tolerance: Tolerance,
) {
  require soft <= stiff and light <= heavy
  claim if runs_slow(stiff, light, tolerance) { runs_slow(soft, heavy, tolerance) }
  claim if runs_fast(soft, heavy, tolerance) { runs_fast(stiff, light, tolerance) }
}

// So a pair that fits still does after a finer reading of either part.
pub proof fn narrowing_keeps_a_fit(wide: Range, narrow: Range, tolerance: Tolerance) {
  require narrow.is_within(wide)
  claim every wheel: Range {
    if fits(wide, wheel, tolerance) { fits(narrow, wheel, tolerance) }
  }

  claim every spring: Range {
    if fits(spring, wide, tolerance) { fits(spring, narrow, tolerance) }
  }
}

// The softest spring that doesn't run slow on this wheel.
pub fn softest_spring(inertia: Value, tolerance: Tolerance) -> Value {
  claim every stiffness: Value {
    runs_slow(stiffness, inertia, tolerance) == (stiffness < result)
  }

  ((day - tolerance) * (day - tolerance) * inertia).ceil_div(day * day)
}

// The lightest wheel that doesn't run fast on this spring.
pub fn lightest_wheel(stiffness: Value, tolerance: Tolerance) -> Value {
  claim every inertia: Value {
    runs_fast(stiffness, inertia, tolerance) == (inertia < result)
  }

  (day * day * stiffness).ceil_div((day + tolerance) * (day + tolerance))
}

// The stiffest spring that doesn't run fast on this wheel. It may be stiffer than any real one.
pub fn stiffest_spring(inertia: Value, tolerance: Tolerance) -> Int {
  claim every stiffness: Value {
    runs_fast(stiffness, inertia, tolerance) == (stiffness > result)
  }

  (day + tolerance) * (day + tolerance) * inertia / (day * day)
}

// The heaviest wheel that doesn't run slow on this spring. It may be heavier than any real one.
pub fn heaviest_wheel(stiffness: Value, tolerance: Tolerance) -> Int {
  claim every inertia: Value {
    runs_slow(stiffness, inertia, tolerance) == (inertia > result)
  }

  day * day * stiffness / ((day - tolerance) * (day - tolerance))
}

// The seconds that a watch gains in a day. It's rounded, so it's for people and not for decisions.
pub fn daily_gain(stiffness: Value, inertia: Value) -> F64 {
  F64(day) * ((F64(stiffness) / F64(inertia)).sqrt() - 1.0)
}

// Slow, plain answers to compare the program with. They call none of its rules.
import random
import ./ledger { Kind, Part }
import ./timing { Range }

pub fn unmeasured(kinds: [Kind]) -> List<Part> { kinds.map(kind => Part { kind }) }

// The seconds that a watch gains in a day.
pub fn gain(stiffness: Int, inertia: Int) -> F64 {
  86400.0 * (F64(stiffness) / F64(inertia)).sqrt() - 86400.0
}

// Whether the watch is within the tolerance at every corner of the two ranges.
pub fn keeps_time(spring: Range, wheel: Range, tolerance: Int) -> Bool {
  [spring.low, spring.high].all(stiffness => [wheel.low, wheel.high].all(inertia => {
    gain(stiffness, inertia).abs() <= F64(tolerance)
  }))
}

// The most pairs that can be made, where `suitable` lists the wheels that suit each spring. It
// keeps every set of wheels that the springs so far could use up, so it's only for a few parts.
pub fn most_pairs(suitable: [List<Size>]) -> Int {
  var ways = Set<List<Size>>()
  ways.add([])
  for wheels in suitable {
    for used in ways.keys() {
      for wheel in wheels {
        if not used.has(wheel) { ways.add((used + [wheel]).sorted()) }
      }
    }
  }

  ways.map(used => used.size).max() else panic("there's always the empty way")
}

// The same by Kuhn's algorithm, which is quick enough for hundreds of parts.
pub fn most_pairs_quickly(suitable: [List<Size>]) -> Int {
  var spring_of = Map<Size, Size>()
  for spring in 0..suitable.size {
    var seen = Set<Size>()
    _ = find_room(spring, suitable, edit spring_of, edit seen)
  }

  spring_of.size
}

fn find_room(
  spring: Size,
  suitable: [List<Size>],
  edit spring_of: Map<Size, Size>,
  edit seen: Set<Size>,
) -> Bool {
  for wheel in suitable[spring] {
    if not seen.add(wheel) { continue }
    if spring_of.get(wheel) is some(rival)
        and not find_room(rival, suitable, edit spring_of, edit seen) {
      continue
    }

    spring_of[wheel] = spring
    return true
  }

  false
}

test "the quick model agrees with the exhaustive one" (seed: u32) {
  var rng = random.new(seed)
  suitable = List.filled_by(8, _ => List<Size>.filled_by(rng.below(4), _ => rng.below(8)))
  expect most_pairs_quickly(suitable) == most_pairs(suitable)
}

test "the model gives up a first choice to make more pairs" {
  expect most_pairs([[0, 1], [0]]) == 2 and most_pairs([[0], [0], []]) == 1
}

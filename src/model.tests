// Slow, plain answers to compare the program with. They call none of its rules.
import ./timing { Range }

// Whether the watch is within the tolerance at every corner of the two ranges.
pub fn keeps_time(spring: Range, wheel: Range, tolerance: Int) -> Bool {
  [spring.low, spring.high].all(stiffness => [wheel.low, wheel.high].all(inertia => {
    (86400.0 * (F64(stiffness) / F64(inertia)).sqrt() - 86400.0).abs() <= F64(tolerance)
  }))
}

// The most pairs that can be made, where `suitable` lists the wheels that suit each spring. It
// keeps every set of wheels that the springs so far could use up, so it's only for a few parts.
pub fn most_pairs(suitable: [List<Size>]) -> Int {
  var ways = Set<List<Size>>()
  ways.add([])
  for wheels in suitable {
    for used in ways.keys() {
      for wheel in wheels {
        if not used.has(wheel) { ways.add((used + [wheel]).sorted()) }
      }
    }
  }

  ways.map(used => used.size).max() else panic("there's always the empty way")
}

test "the model gives up a first choice to make more pairs" {
  expect most_pairs([[0, 1], [0]]) == 2 and most_pairs([[0], [0], []]) == 1
}

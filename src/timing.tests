fn exactly(value: Value) -> Range { Range { low: value, high: value } }

test "a stiff spring gains time, and a heavy wheel loses it" {
  expect daily_gain(nominal, nominal) == 0.0
  expect daily_gain(1_001_000, nominal).to_fixed(1) == "43.2"
  expect daily_gain(nominal, 1_001_000).to_fixed(1) == "-43.2"
  expect runs_fast(1_001_000, nominal, 43) and not runs_fast(1_001_000, nominal, 44)
  expect runs_slow(nominal, 1_001_000, 43) and not runs_slow(nominal, 1_001_000, 44)
}

test "a pair that's exactly on the tolerance fits" {
  // 864 seconds are 1% of a day, and 1.01 and 0.99 squared are 1.0201 and 0.9801.
  wheel = exactly(nominal)
  expect fits(Range { low: 980_100, high: 1_020_100 }, wheel, 864)
  expect not fits(Range { low: 980_099, high: 1_020_100 }, wheel, 864)
  expect not fits(Range { low: 980_100, high: 1_020_101 }, wheel, 864)
}

test "ranges with the same middle don't fit if they're too wide" {
  wide = Range { low: 999_000, high: 1_001_000 }
  expect fits(wide, exactly(nominal), 60) and fits(exactly(nominal), wide, 60)
  expect not fits(wide, wide, 60)
}

test "two readings narrow a range, unless they disagree" {
  first = Range { low: 10, high: 20 }
  expect first.overlap(Range { low: 15, high: 30 }) == Range { low: 15, high: 20 }
  expect first.overlap(Range { low: 20, high: 30 }) == exactly(20)
  expect first.overlap(Range { low: 21, high: 30 }) is none
  expect unknown.overlap(first) == first
}

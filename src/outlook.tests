import ./ledger { Grade, measured_part }

// A tolerance of 60 seconds a day lets stiffness and inertia differ by about 1,389 millionths.
fn best_outlook(offset: Int, grade: Grade) -> Outlook? {
  (spring, wheel) = (measured_part(:spring, offset, grade), measured_part(:wheel, 0, grade))
  Outlook.all.first_where(outlook => outlook.allows(spring, wheel, 60))
}

test best_outlook {
  0, :quick     => :sure
  380, :quick   => :sure
  400, :quick   => :likely
  -1380, :quick => :likely
  -1400, :quick => :possible
  2380, :quick  => :possible
  2400, :quick  => none
  1280, :fine   => :sure
  1300, :fine   => none
}

test "a fine range that's too wide for any partner leaves no hope" {
  // At 3% of nominal, 60 seconds a day allow about 41 millionths either way.
  (error, has_hope) = each((41, true), (42, false))
  fine = Part {
    kind: :spring,
    grade: :fine,
    range: Range { low: 30_000 - error, high: 30_000 + error },
  }

  quick = Part { kind: :spring, grade: :quick, range: Range { low: 29_500, high: 30_500 } }
  expect Outlook.possible.allows(fine, Part { ..quick, kind: :wheel }, 60) == has_hope
  expect Outlook.possible.allows(quick, Part { ..fine, kind: :wheel }, 60) == has_hope
}

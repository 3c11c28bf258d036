import ./ledger { Grade }

// A tolerance of 60 seconds a day lets stiffness and inertia differ by about 1,389 millionths.
fn best_outlook(offset: Int, grade: Grade) -> Outlook? {
  error = if grade is :quick { 500 } else { 50 }
  stiffness = timing.nominal + offset
  spring = Part {
    kind: :spring,
    grade,
    range: Range { low: stiffness - error, high: stiffness + error },
  }

  wheel = Part {
    kind: :wheel,
    grade,
    range: Range { low: timing.nominal - error, high: timing.nominal + error },
  }

  Outlook.all.first_where(outlook => outlook.allows(spring, wheel, 60))
}

test best_outlook {
  0, :quick     => :sure
  380, :quick   => :sure
  400, :quick   => :likely
  -1380, :quick => :likely
  -1400, :quick => :possible
  2380, :quick  => :possible
  2400, :quick  => none
  1280, :fine   => :sure
  1300, :fine   => none
}

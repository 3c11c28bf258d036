import random
import ./ledger { Grade, Kind, measured_ledger, measured_part }
import ./model
import ./timing

fn ledger_of(parts: [Part]) -> Ledger { measured_ledger(parts, parts.size) }
fn spring(offset: Int) -> Part { measured_part(:spring, offset) }
fn wheel(offset: Int) -> Part { measured_part(:wheel, offset) }

test "a chain moves a tentative pair out of the way, but not a released one" {
  var ledger = ledger_of([spring(0), spring(600), wheel(300), wheel(-300)])
  ledger.pair(0, 2)
  expect find_sure(ledger) == [Pair { spring: 1, wheel: 2 }, Pair { spring: 0, wheel: 3 }]

  ledger.release(Pair { spring: 0, wheel: 2 })
  expect find_sure(ledger) is none
}

test "a hopeful chain prefers a likely pair, and avoids a part that's in an instrument" {
  var ledger = ledger_of([spring(0), wheel(-2000), wheel(1000), wheel(3000)])
  expect find_sure(ledger) is none and find_hopeful(ledger) == [Pair { spring: 0, wheel: 2 }]

  ledger.send(2, 0)
  expect find_hopeful(ledger) == [Pair { spring: 0, wheel: 1 }]
}

fn most_pairs(ledger: Ledger, suit: fn(Part, Part) -> Bool) -> Int {
  wheels = ledger.parts.filter(part => part.kind is :wheel)
  model.most_pairs(ledger.parts.filter(part => part.kind is :spring).map(spring => {
    var suitable = List<Size>()
    for id, wheel in wheels {
      if suit(spring, wheel) { suitable.push(id) }
    }

    suitable
  }))
}

test "chains reach the most pairs, and hope remains just when more are possible" (seed: u32) {
  var rng = random.new(seed)
  var ledger = ledger_of(List.filled_by(rng.below(15), _ => {
    measured_part(Kind.all[rng.below(2)], rng.between(-3000, 3000), Grade.all[rng.below(2)])
  }))

  while find_sure(ledger) is some(chain) {
    before = ledger.shortfall()
    apply(edit ledger, chain)
    expect ledger.shortfall() == before - 1
  }

  made = ledger.tentative_pairs().size
  expect made
    == most_pairs(ledger, (spring, wheel) => model.keeps_time(spring.range, wheel.range, 60))

  possible = most_pairs(ledger, (spring, wheel) => Outlook.possible.allows(spring, wheel, 60))
  expect (find_hopeful(ledger) is not none) == (possible > made)
}

// Tight clusters of springs and wheels, `gap` apart, with those that happen to fit already paired.
fn clusters(size: Size, gap: Int, grades: [Grade]) -> Ledger {
  var rng = random.new(gap)
  var ledger = ledger_of(List.filled_by(2 * size, id => {
    offset = (id % 2) * gap + rng.between(-50, 50)
    measured_part(Kind.all[id % 2], offset, grades[rng.below(grades.size)])
  }))

  for spring in 0..2 * size by 2 {
    if timing.fits(ledger.parts[spring].range, ledger.parts[spring + 1].range, 60) {
      ledger.pair(spring, spring + 1)
    }
  }

  ledger
}

// A search that tried each spring on each wheel that it nearly suits would run out of time.
test "a search of a huge batch is quick, however narrowly its parts miss each other" {
  set_time_limit(60s)
  grades: List<Grade> = each([:quick], [:fine], [:quick, :fine])
  for gap in -2600..=2600 by 200 {
    ledger = clusters(20_000, gap, grades)
    for chain in [find_sure(ledger), find_hopeful(ledger)] {
      expect (chain else []).all(pair => {
        Outlook.possible.allows(ledger.parts[pair.spring], ledger.parts[pair.wheel], 60)
      })
    }
  }
}

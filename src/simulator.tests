const part_count = 1000

// How far the middle of each part's reading is from its real value.
fn misses(grade: Grade, seed: Int = 1) -> List<Int> {
  instruments = Simulator {
    actual: List<Value>.filled(part_count, timing.nominal),
    rows: List<Size>.filled_by(part_count, row => row),
    quick: Precision { error: 500, time: 1s },
    fine: Precision { error: 50, time: 1m },
    seed,
  }

  var found = List<Int>()
  with Instruments = instruments {
    for part in 0..part_count {
      :reading(range) = Instruments.measure(Job { part, instrument: 0, grade })
        else panic("the simulator always answers")
      found.push(range.middle() - timing.nominal)
    }
  }

  found
}

test "the real value is as likely to be in any fifth of a reading's range" {
  (grade, error) = each((Grade.quick, 500), (Grade.fine, 50))
  found = misses(grade)
  expect found.all(miss => miss.abs() <= error)
  for fifth in 0..5 {
    expect 150 <= found.count(miss => (miss + error) * 5 / (2 * error + 1) == fifth) <= 250
  }
}

fn count_on_same_side(these: [Int], those: [Int]) -> Int {
  List.filled_by(part_count, part => these[part] * those[part]).count(product => product > 0)
}

test "a reading's noise says nothing of the part's other reading, or of another seed's" {
  quick = misses(:quick)
  expect quick == misses(:quick)
  expect 430 <= count_on_same_side(quick, misses(:fine)) <= 570
  expect 430 <= count_on_same_side(quick, misses(:quick, seed: 2)) <= 570
}

import ./ledger { Part, measured_ledger }
import ./timing { Range }

// The first spring and the wheel are a released pair. One more spring is measured, and one isn't.
fn finished_run() -> Ledger {
  parts = [
    Part { kind: :spring, grade: :quick, range: Range { low: 1_000_000, high: 1_001_000 } },
    Part { kind: :wheel, grade: :fine, range: Range { low: 999_800, high: 1_000_300 } },
    Part { kind: :spring, grade: :quick, range: Range { low: 900_000, high: 901_000 } },
    Part { kind: :spring },
  ]
  var ledger = measured_ledger(parts, 3)
  ledger.pair(0, 1)
  ledger.release(Pair { spring: 0, wheel: 1 })
  ledger
}

test "a pair's line gives the slowest and the fastest rate that its ranges allow" {
  expect pair_line(Pair { spring: 0, wheel: 1 }, finished_run(), ["S1", "W1", "S2", "S3"])
    == "pair spring S1 with wheel W1: -13.0 to +51.8 s/day\n"
}

test "the summary counts the pairs and the measured parts" {
  expect summary(finished_run(), :finished) == """
    The order is short by 2: 1 pair within 60 s/day.
    Measured 3 of 4 parts, 1 of them finely.

    """
}

import ./model
import ./timing { Range }

// The first spring and the wheel are a released pair. One more spring is measured, and one isn't.
fn finished_run() -> Ledger {
  var books = Ledger.new(model.unmeasured([:spring, :wheel, :spring, :spring]), 1, 60, 3)
  books.send(0, 0)
  books.record(0, :quick, Range { low: 1_000_000, high: 1_001_000 })
  books.send(1, 0)
  books.record(0, :fine, Range { low: 999_800, high: 1_000_300 })
  books.send(2, 0)
  books.record(0, :quick, Range { low: 900_000, high: 901_000 })
  books.pair(0, 1)
  books.release(Pair { spring: 0, wheel: 1 })
  books
}

test "a pair's line gives the slowest and the fastest rate that its ranges allow" {
  expect pair_line(Pair { spring: 0, wheel: 1 }, finished_run(), ["S1", "W1", "S2", "S3"])
    == "pair spring S1 with wheel W1: -13.0 to +51.8 s/day\n"
}

test "the summary counts the pairs and the measured parts" {
  expect summary(finished_run(), :finished) == """
    The order is short by 2: 1 pair within 60 s/day.
    Measured 3 of 4 parts, 1 of them finely.

    """
}

import ./ledger { Pair }
import ./timing { Range }

fn measure(edit books: Ledger, id: PartId, middle: Int) {
  books.send(id, 0)
  books.record(0, :quick, Range { low: middle - 500, high: middle + 500 })
}

test "each leftover is listed under its reason" {
  var books = Ledger.new(List.filled(10, Kind.spring) + List.filled(3, Kind.wheel), 1, 60, 1)
  springs = [1_000_000, 1_000_100, 1_010_000, 1_005_000, 990_000, 1_040_000, 1_030_000, 1_000_000]
  for id, middle in springs { measure(edit books, id, middle) }
  for id, middle in [1_000_000, 1_011_000, 1_020_000] { measure(edit books, 10 + id, middle) }
  books.pair(0, 10)
  books.release(Pair { spring: 0, wheel: 10 })
  measure(edit books, 7, 2_000_000)
  books.send(8, 0)
  books.give_up_on(0)

  positions = List.filled_by(13, id => "P{id}")
  expect describe(:spring, books, positions) == """
    Leftover springs: 9 of 10, with stiffness in percent of nominal
      all measured: mean 101.073, standard deviation 1.656
      left over: mean 101.252, standard deviation 1.725
      1 too soft for every measured wheel:
        P4     98.9500 to  99.0500
      2 too stiff for every measured wheel:
        P6    102.9500 to 103.0500
        P5    103.9500 to 104.0500
      1 suited to no measured wheel:
        P3    100.4500 to 100.5500
      1 suited only to wheels that were used:
        P1     99.9600 to 100.0600
      1 spare, and may suit a leftover wheel:
        P2    100.9500 to 101.0500
      1 not measured:
        P9
      1 set aside, as readings disagreed:
        P7
      1 not back from an instrument:
        P8

    """
  expect describe(:wheel, books, positions)
    .contains("1 spare, and may suit a leftover spring:\n    P11 ")
}

test "a tray with nothing to pair with isn't called too soft or too stiff" {
  var books = Ledger.new([:spring], 1, 60, 1)
  measure(edit books, 0, 1_000_000)
  expect describe(:spring, books, ["A1"]).contains("1 suited to no measured wheel")
  expect describe(:wheel, books, ["A1"])
    == "Leftover wheels: 0 of 0, with inertia in percent of nominal\n"
}

test "an instrument gets a minute plus ten times the slower reading time" {
  expect patience(Options {
    order: 1,
    hold: none,
    time_limit: none,
    record: none,
    verbose: false,
    quick_time: 1s,
    fine_time: 3s,
  }) == 90s

  expect patience(Options {
    order: 1,
    hold: none,
    time_limit: none,
    record: none,
    verbose: false,
    quick_time: 6s,
    fine_time: 3s,
  }) == 120s
}

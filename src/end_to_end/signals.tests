// Ctrl-C, SIGTERM and SIGHUP.
import server/scenarios { run_command, start_command, write_file }
import ../batch
import ../main { with_files }
import ./helpers {
  is_saving, nominal_batch, pairs_in, parts_in, recorded_lines, recorded_pairs, start_slow_order,
  three_of_each,
}

test "Ctrl-C releases nothing more, and accounts for every part" with scenarios {
  with_files(() => {
    process = start_slow_order()
    process.signal(:int)
    expect process.wait_for_exit(1s) == 130

    output = process.stdout()
    expect pairs_in(output).is_empty() and output.contains("The run was stopped early: 0 pairs")
    expect output.contains("Leftover springs: 3 of 3")
      and output.contains("Leftover wheels: 3 of 3")
    expect output.contains("1 not back from an instrument")
  })
}

test "SIGTERM and SIGHUP account for the parts too" with scenarios {
  with_files(() => {
    process = start_command("pair batch.csv --order 2 --quick-time 1h")
    expect process.wait_for_exit(1m) is none
    is_hangup = each(true, false)
    process.signal(if is_hangup { :hup } else { :term })
    expect process.wait_for_exit(1s) == if is_hangup { 129 } else { 143 }
    expect process.stdout().contains("Leftover wheels: 3 of 3")
  })
}

test "Ctrl-C saves every reading, and no tentative pair" with scenarios {
  with_files(() => {
    process = start_slow_order("--record record.csv")
    process.signal(:int)
    expect process.wait_for_exit(1s) == 130
    expect process.stdout().contains("New readings: 6 quick, 0 fine.\n")
    expect recorded_lines().count(line => line.contains(",quick,")) == 6
    expect recorded_pairs().is_empty()
  })
}

test "Ctrl-C before the time limit releases nothing" with scenarios {
  with_files(() => {
    process = start_slow_order("--time-limit 61s")
    process.signal(:int)
    expect process.wait_for_exit(500ms) == 130
    expect process.stdout().starts_with("\nThe run was stopped early: 0 pairs")
  })
}

test "Ctrl-C during a save that outlasts the time limit releases nothing more" with scenarios {
  // Two pairs are ready after the quick readings, and one of them is held.
  batch = "kind,position,actual\n"
    + [1, 2, 3].map(at => "spring,A{at},{at}00\nwheel,A{at},{at}00\n").join("")
  with_files(batch, () => {
    options = "--hold 1 --quick 1 --quick-time 1s --time-limit 7s"
    process = start_command("pair batch.csv -n 3 --record record.csv {options}")
    expect process.wait_for_exit(100ms) is none
    scenarios.set_disk_fault(:slow(2s))
    expect process.wait_for_exit(6s) is none
    process.signal(:int)
    scenarios.set_disk_fault(:ok)
    expect process.wait_for_exit(5s) == 130
    expect process.stdout().contains("The run was stopped early: 1 pair ")
    expect recorded_pairs().size == 1
  })
}

// Starts an order whose saves take seconds, and sends Ctrl-C during the first release's save.
fn interrupt_first_release(options: Str) -> (Text, Text) {
  scenarios.set_disk_fault(:slow(1s))
  process = start_command("pair batch.csv --record record.csv --hold 0 --verbose {options}")
  scenarios.wait_for(1m, () => process.stderr().contains("tentative: ") and is_saving())
  process.signal(:int)
  scenarios.set_disk_fault(:ok)
  expect process.wait_for_exit(5s) == 130
  (process.stdout(), process.stderr())
}

test "after Ctrl-C, a part that no instrument took isn't measured" with scenarios {
  with_files(three_of_each, () => {
    (output, log) = interrupt_first_release("-n 3 --quick 1 --quick-time 1s")
    expect log.count(" takes ") == 2 and not output.contains("not back")
    expect output.contains("2 not measured:\n    A2 A3\n")
  })
}

test "after Ctrl-C, a part whose fine reading never started has its quick one" with scenarios {
  // A1 and B1 are released at once, and A2 is next for a fine reading.
  batch = "kind,position,actual\nspring,A1,100\nspring,A2,102\nwheel,B1,100\nwheel,B2,102.12"
  record = """
    kind,position,reading,low,high,partner
    spring,A1,fine,99.9950,100.0050,
    spring,A2,quick,101.9500,102.0500,
    wheel,B1,fine,99.9950,100.0050,
    wheel,B2,fine,102.1150,102.1250,
    """
  with_files(batch, record, () => {
    (output, log) = interrupt_first_release("-n 2")
    expect not log.contains(" takes ") and not output.contains("not back")
    expect output.contains(
      "spare, and may suit a leftover wheel:\n    A2    101.9500 to 102.0500\n"
    )
  })
}

test "the pairs whose save had begun at the signal are all released and printed" with scenarios {
  with_files(() => {
    write_file("batch.csv", nominal_batch(3, 3))
    expect run_command(
      "pair batch.csv -n 1 --tolerance 5 --fine-time 1h --time-limit 1s --record record.csv"
    ).exit_code == 1

    // The recorded parts now make all three pairs at once.
    (output, _) = interrupt_first_release("-n 3 --tolerance 200")
    expect pairs_in(output).size == 3 and recorded_pairs().sorted() == pairs_in(output).sorted()
    expect output.contains("The order is filled: 3 pairs")
  })
}

fn not_back_count(output: Str) -> Int {
  output.lines().filter(line => line.ends_with(" not back from an instrument:")).sum(line => {
    line.words().first()?.to_int() else panic("a heading starts with its count")
  })
}

test "whenever a signal comes, the log, the output and the record agree" with scenarios {
  with_files(() => {
    input = run_command("sample --springs 8 --wheels 8 --spread 0.15").stdout
    write_file("batch.csv", input)
    process = start_command("pair batch.csv -n 8 --record record.csv -v {each("", "--hold 0")}")
    while process.stderr().is_empty() { expect process.wait_for_exit(1ms) is none }
    expect process.wait_for_exit(13ms * each(0..25)) is none
    process.signal(:int)
    expect process.wait_for_exit(5s) == 130

    (output, log) = (process.stdout(), process.stderr())
    expect parts_in(output).sorted() == batch.parse(input).map(part => part.name()).sorted()
    expect recorded_pairs().sorted() == pairs_in(output).sorted()

    kept = recorded_lines().size + recorded_lines().count(line => line.contains(",fine,"))
    expect log.count(" takes ") == kept + not_back_count(output)
  })
}

// Orders that go on from a record, and what it keeps when something fails.
import server/scenarios { CommandResult, read_file, run_command, start_command, write_file }
import ../main { small_batch, with_files }
import ../record { header }
import ./helpers {
  check_record, next_order, pairs_in, recorded_lines, recorded_pairs, refusal, saving_early,
  start_slow_order, three_of_each, with_earlier_order,
}

test "a second order uses the first one's readings, and none of its pairs" with scenarios {
  with_files(three_of_each, () => {
    expect run_command("pair batch.csv -n 2 --quick 1 --fine 1 --record record.csv")
      == CommandResult {
        exit_code: 1,
        stdout: """
          pair spring A1 with wheel B1: -31.0 to +55.4 s/day

          The order is short by 1: 1 pair within 60 s/day.
          Measured 6 of 6 parts, 0 of them finely.
          New readings: 6 quick, 0 fine.

          Leftover springs: 2 of 3, with stiffness in percent of nominal
            all measured: mean 101.340, standard deviation 1.244
            left over: mean 101.999, standard deviation 1.007
            1 too stiff for every measured wheel:
              A3    102.9564 to 103.0564
            1 suited to no measured wheel:
              A2    100.9419 to 101.0419

          Leftover wheels: 2 of 3, with inertia in percent of nominal
            all measured: mean 99.498, standard deviation 1.902
            left over: mean 99.251, standard deviation 2.290
            1 too light for every measured spring:
              B3     96.9112 to  97.0112
            1 suited to no measured spring:
              B2    101.4911 to 101.5911

          """,
      }

    expect run_command("pair batch.csv -n 1 --tolerance 400 --record record.csv") == CommandResult {
      exit_code: 0,
      stdout: """
        pair spring A2 with wheel B2: -276.5 to -191.4 s/day

        The order is filled: 1 pair within 400 s/day.
        Measured 4 of 4 parts, 0 of them finely.
        New readings: 0 quick, 0 fine.

        Leftover springs: 1 of 2, with stiffness in percent of nominal
          all measured: mean 101.999, standard deviation 1.007
          left over: mean 103.006, standard deviation 0.000
          1 too stiff for every measured wheel:
            A3    102.9564 to 103.0564

        Leftover wheels: 1 of 2, with inertia in percent of nominal
          all measured: mean 99.251, standard deviation 2.290
          left over: mean 96.961, standard deviation 0.000
          1 too light for every measured spring:
            B3     96.9112 to  97.0112

        """,
    }
  })
}

test "recorded parts are paired first, and those off the trays are kept for later" with scenarios {
  batch = """
    kind,position,actual
    spring,A1,100
    spring,A2,100.1
    spring,A3,100
    spring,A4,101
    spring,A5,100
    wheel,B1,100.05
    wheel,B2,99.9
    wheel,B3,100

    """
  record = """
    kind,position,reading,low,high,partner
    wheel,B1,fine,100.0450,100.0550,
    spring,a1,fine,99.9950,100.0050,
    spring,A2,fine,100.0950,100.1050,
    wheel,B2,fine,99.8950,99.9050,
    spring,A3,quick,99.9000,100.1000,b3
    wheel,B3,quick,99.9000,100.1000,A3
    spring,A4,fine,100.9950,101.0050,
    wheel,B4,quick,100.9700,101.0700,

    """
  with_files("", record, () => {
    expect run_command("pair - -n 2 --record record.csv", input: batch) == CommandResult {
      exit_code: 0,
      stdout: """
        pair spring A1 with wheel B2: +38.9 to +47.6 s/day
        pair spring A2 with wheel B1: +17.3 to +25.9 s/day

        The order is filled: 2 pairs within 60 s/day.
        Measured 5 of 6 parts, 5 of them finely.
        New readings: 0 quick, 0 fine.

        Leftover springs: 2 of 4, with stiffness in percent of nominal
          all measured: mean 100.367, standard deviation 0.450
          left over: mean 101.000, standard deviation 0.000
          1 too stiff for every measured wheel:
            A4    100.9950 to 101.0050  fine
          1 not measured:
            A5

        Leftover wheels: 0 of 2, with inertia in percent of nominal
          all measured: mean 99.975, standard deviation 0.075

        """,
    }

    expect run_command("pair - -n 1 --hold 0 --record record.csv", input: batch + "wheel,B4,101")
      == CommandResult {
        exit_code: 0,
        stdout: """
          pair spring A4 with wheel B4: -32.1 to +15.0 s/day

          The order is filled: 1 pair within 60 s/day.
          Measured 2 of 3 parts, 1 of them finely.
          New readings: 0 quick, 0 fine.

          Leftover springs: 1 of 2, with stiffness in percent of nominal
            all measured: mean 101.000, standard deviation 0.000
            1 not measured:
              A5

          Leftover wheels: 0 of 1, with inertia in percent of nominal
            all measured: mean 101.020, standard deviation 0.000

          """,
      }
  })
}

test "a fine reading narrows a recorded range, or sets its part aside for good" with scenarios {
  batch = """
    kind,position,actual
    spring,A1,100.048
    wheel,B1,100.12
    spring,A2,102.5
    wheel,B2,102.12

    """
  record = """
    kind,position,reading,low,high,partner
    spring,A1,quick,99.9500,100.0500,
    wheel,B1,fine,100.1150,100.1250,
    spring,A2,quick,101.9500,102.0500,
    wheel,B2,fine,102.1150,102.1250,

    """
  with_files(batch, record, () => {
    expect run_command("pair batch.csv -n 2 --quick 1 --fine 1 --record record.csv")
      == CommandResult {
        exit_code: 1,
        stdout: """
          pair spring A1 with wheel B1: -36.4 to -28.1 s/day

          The order is short by 1: 1 pair within 60 s/day.
          Measured 4 of 4 parts, 4 of them finely.
          New readings: 0 quick, 2 fine.

          Leftover springs: 1 of 2, with stiffness in percent of nominal
            all measured: mean 100.045, standard deviation 0.000
            1 set aside, as readings disagreed:
              A2

          Leftover wheels: 1 of 2, with inertia in percent of nominal
            all measured: mean 101.120, standard deviation 1.000
            left over: mean 102.120, standard deviation 0.000
            1 too heavy for every measured spring:
              B2    102.1150 to 102.1250  fine

          """,
      }

    expect read_file("record.csv")?.contains("spring,A2,disputed,101.9500,102.0500,\n") == true
    expect run_command("pair batch.csv -n 1 --tolerance 600 --record record.csv") == CommandResult {
      exit_code: 1,
      stdout: """

        The order is short by 1: 0 pairs within 600 s/day.
        Measured 2 of 2 parts, 2 of them finely.
        New readings: 0 quick, 0 fine.

        Leftover springs: 1 of 1, with stiffness in percent of nominal
          1 set aside, as readings disagreed:
            A2

        Leftover wheels: 1 of 1, with inertia in percent of nominal
          all measured: mean 102.120, standard deviation 0.000
          left over: mean 102.120, standard deviation 0.000
          1 suited to no measured spring:
            B2    102.1150 to 102.1250  fine

        """,
    }
  })
}

test "a part's readings don't depend on which others were released earlier" with scenarios {
  with_files(three_of_each, "{header}\nspring,A1,fine,99,101,B1\nwheel,B1,fine,99,101,A1", () => {
    expect run_command("pair batch.csv -n 1 --record record.csv").stdout
      .contains("    A3    102.9564 to 103.0564\n")
  })
}

test "a damaged record is refused, and left alone" with scenarios {
  fine = "fine,99.9950,100.0050"
  (lines, problem) = each(
    (
      "spring,A1,{fine},B1\nspring,A2,{fine},B1\nwheel,B1,{fine},A1\n",
      "the partner of spring A2 doesn't name it back",
    ),
    ("wheel,Z9,quick,100.0500,99.9500,\n", "low is above high, on line 2"),
    ("wheel,Z9,{fine},\nwheel,z9,{fine},\n", "wheel z9 is listed twice"),
  )
  text = "{header}\n{lines}"
  with_files(three_of_each, text, () => {
    expect run_command("pair batch.csv -n 1 --record record.csv")
      == refusal("record.csv: {problem}")
    expect read_file("record.csv") == text
  })
}

test "a record with a column of someone else's is refused" with scenarios {
  record = "{header},note\nspring,A1,fine,99.9950,100.0050,,checked\n"
  with_files("kind,position,actual\nspring,A1,100\nwheel,A1,100\n", record, () => {
    expect run_command("pair batch.csv -n 1 --record record.csv")
      == refusal("record.csv: line 1 isn't the header {header}")
  })
}

test "a record that can't be read or written is refused before anything is measured"
    with scenarios {
  with_files(() => {
    command = "pair batch.csv -n 1 --verbose --record"
    expect run_command("{command} no/record.csv")
      == refusal(`"no/record.csv": no such file or folder`)
    expect run_command("{command} batch.csv")
      == refusal("batch.csv: line 1 isn't the header {header}")
    expect read_file("batch.csv") == small_batch

    write_file("binary.csv", [0xff])
    expect run_command("{command} binary.csv") == refusal(`"binary.csv": it isn't UTF-8 text`)

    write_file("record.csv", "")
    scenarios.set_disk_fault(:full)
    expect run_command("{command} record.csv") == refusal(`"record.csv": the disk is full`)
    expect read_file("record.csv") == ""
  })
}

test "a save that fails stops the run, and its pair isn't printed" with scenarios {
  with_files(() => {
    process = start_slow_order(saving_early)
    scenarios.set_disk_fault(:full)
    expect process.wait_for_exit(4h) == 3
    expect process.stderr().contains(`the record couldn't be saved: "record.csv"`)
    expect process.stdout().lines().size == 1 and recorded_pairs() == pairs_in(process.stdout())
  })
}

test "if the output is lost, the record has the pair, and the results that came back meanwhile"
    with scenarios {
  // The first pair is saved slowly, and the other quick instruments finish during that.
  input = "kind,position,actual\n"
    + [1, 2, 3, 4].map(at => "spring,A{at},{at}00\nwheel,A{at},{at}00\n").join("")
  with_files(input, () => {
    process =
      start_command("pair batch.csv -n 4 --record record.csv --hold 0 --quick 8 --quick-time 1m")
    process.close_output()
    expect process.wait_for_exit(1s) is none
    scenarios.set_disk_fault(:slow(2m))
    expect process.wait_for_exit(1h) == 3
    expect recorded_pairs().size == 1 and recorded_lines().size == 8
  })
}

test "whatever fails, the record keeps what it had and every printed pair" with scenarios {
  with_earlier_order(() => {
    hold = each("", "--hold 0")
    first = simulate(() => run_command("{next_order} -n 2 {hold}"))
    if first.exit_code == 0 { expect pairs_in(first.stdout).size == 2 }
    scenarios.power_loss()
    check_record([first.stdout])

    second = run_command("{next_order} -n 4")
    expect second.exit_code == 1 and recorded_pairs().size == 4
    check_record([first.stdout, second.stdout])
  })
}

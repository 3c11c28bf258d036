// --time-limit. What a signal does under a limit is in signals.tests.
import sim
import server/scenarios { CommandResult, read_file, run_command, start_command, write_file }
import ../batch
import ../main { with_files }
import ./helpers {
  check_record, next_order, pairs_in, parts_in, recorded_lines, recorded_pairs, refusal,
  three_of_each, with_earlier_order,
}

test "a time limit has to be above zero" with scenarios {
  with_files(() => {
    expect run_command("pair batch.csv -n 1 --time-limit 0s")
      == refusal("--time-limit: must be above 0 (see --help)")
    expect run_command("pair batch.csv -n 1 --time-limit {each("-1s", "5", "soon")}").exit_code == 2
    expect run_command("pair --help").stdout.contains("--time-limit TIME ")
  })
}

test "a time limit that isn't reached changes nothing" with scenarios {
  command = "pair - -n {each(5, 13)} {each("", "--hold 2")} --quick 1 --fine 1 --verbose"
  with_files(() => {
    input = run_command("sample --springs 12 --wheels 12 --spread 0.15").stdout
    expect run_command("{command} --time-limit 100000h --record limited.csv", input: input)
      == run_command("{command} --record unlimited.csv", input: input)
    expect read_file("limited.csv") == read_file("unlimited.csv")
  })
}

test "an order that ends short in time doesn't blame the time limit" with scenarios {
  batch = """
    kind,position,actual
    spring,A1,100
    wheel,B1,100
    spring,A2,103
    wheel,B2,97

    """
  with_files(batch, () => {
    expect run_command("pair batch.csv -n 2 --quick 1 --fine 1 --time-limit 1h") == CommandResult {
      exit_code: 1,
      stdout: """
        pair spring A1 with wheel B1: -31.0 to +55.4 s/day

        The order is short by 1: 1 pair within 60 s/day.
        Measured 4 of 4 parts, 0 of them finely.

        Leftover springs: 1 of 2, with stiffness in percent of nominal
          all measured: mean 101.506, standard deviation 1.486
          left over: mean 102.992, standard deviation 0.000
          1 too stiff for every measured wheel:
            A2    102.9419 to 103.0419

        Leftover wheels: 1 of 2, with inertia in percent of nominal
          all measured: mean 98.517, standard deviation 1.475
          left over: mean 97.041, standard deviation 0.000
          1 too light for every measured spring:
            B2     96.9911 to  97.0911

        """,
    }
  })
}

test "an order that's ready at the time limit is filled, and saved" with scenarios {
  batch = """
    kind,position,actual
    spring,A1,100
    spring,A2,102.048
    spring,A3,98
    wheel,B1,100
    wheel,B2,102.12
    wheel,B3,98

    """
  record = """
    kind,position,reading,low,high,partner
    spring,A1,fine,99.9950,100.0050,
    spring,A2,quick,101.9500,102.0500,
    spring,A3,fine,97.9950,98.0050,
    wheel,B2,fine,102.1150,102.1250,

    """
  with_files(batch, record, () => {
    expect run_command(
      "pair batch.csv -n 2 --quick 1 --fine 1 --quick-time 0s --fine-time 1h --time-limit 1s --record record.csv"
    )
      == CommandResult {
        exit_code: 0,
        stdout: """
          pair spring A1 with wheel B1: -41.5 to +6.0 s/day
          pair spring A3 with wheel B3: -7.1 to +41.4 s/day

          The order is filled: 2 pairs within 60 s/day.
          Measured 6 of 6 parts, 3 of them finely.
          New readings: 2 quick, 0 fine.

          Leftover springs: 1 of 3, with stiffness in percent of nominal
            all measured: mean 100.000, standard deviation 1.633
            left over: mean 102.000, standard deviation 0.000
            1 not back from an instrument:
              A2    101.9500 to 102.0500

          Leftover wheels: 1 of 3, with inertia in percent of nominal
            all measured: mean 100.041, standard deviation 1.698
            left over: mean 102.120, standard deviation 0.000
            1 spare, and may suit a leftover spring:
              B2    102.1150 to 102.1250  fine

          """,
      }

    expect run_command("pair batch.csv -n 1 --tolerance 90 --time-limit 1ms --record record.csv")
      == CommandResult {
        exit_code: 0,
        stdout: """
          pair spring A2 with wheel B2: -74.1 to -27.5 s/day

          The order is filled: 1 pair within 90 s/day.
          Measured 2 of 2 parts, 1 of them finely.
          New readings: 0 quick, 0 fine.

          Leftover springs: 0 of 1, with stiffness in percent of nominal
            all measured: mean 102.000, standard deviation 0.000

          Leftover wheels: 0 of 1, with inertia in percent of nominal
            all measured: mean 102.120, standard deviation 0.000

          """,
      }
  })
}

test "the pairs at the time limit come in their springs' order, after those released early"
    with scenarios {
  batch = """
    kind,position,actual
    spring,A1,98.5
    spring,A2,100
    spring,A3,101
    spring,A4,102
    wheel,B1,101.01
    wheel,B2,100.08
    wheel,B3,98.54
    wheel,B4,102

    """
  record = """
    kind,position,reading,low,high,partner
    spring,A1,fine,98.4950,98.5050,
    spring,A2,fine,99.9950,100.0050,
    spring,A3,fine,100.9950,101.0050,
    wheel,B1,fine,101.0050,101.0150,
    wheel,B2,fine,100.0750,100.0850,
    wheel,B3,fine,98.5350,98.5450,

    """
  with_files(batch, record, () => {
    expect run_command(
      "pair batch.csv -n 4 --hold 2 --quick-time 1h --time-limit 300ms --record record.csv"
    )
      == CommandResult {
        exit_code: 1,
        stdout: """
          pair spring A3 with wheel B1: -8.6 to +0.0 s/day
          pair spring A1 with wheel B3: -21.9 to -13.2 s/day
          pair spring A2 with wheel B2: -38.9 to -30.2 s/day

          Time ran out with the order short by 1: 3 pairs within 60 s/day.
          Measured 6 of 8 parts, 6 of them finely.
          New readings: 0 quick, 0 fine.

          Leftover springs: 1 of 4, with stiffness in percent of nominal
            all measured: mean 99.833, standard deviation 1.027
            1 not back from an instrument:
              A4

          Leftover wheels: 1 of 4, with inertia in percent of nominal
            all measured: mean 99.877, standard deviation 1.019
            1 not back from an instrument:
              B4

          """,
      }
  })
}

test "a time limit releases the recorded pair, and the next run measures what wasn't back"
    with scenarios {
  batch = """
    kind,position,actual
    spring,A1,100
    wheel,B1,100.02
    spring,A2,101
    wheel,B2,100.96
    spring,A3,103
    wheel,B3,97

    """
  record = """
    kind,position,reading,low,high,partner
    spring,A1,fine,99.9950,100.0050,
    wheel,B1,fine,100.0150,100.0250,

    """
  with_files(batch, record, () => {
    expect run_command(
      "pair batch.csv -n 3 --quick 1 --quick-time 1h --time-limit 300ms --record record.csv"
    )
      == CommandResult {
        exit_code: 1,
        stdout: """
          pair spring A1 with wheel B1: -13.0 to -4.3 s/day

          Time ran out with the order short by 2: 1 pair within 60 s/day.
          Measured 2 of 6 parts, 2 of them finely.
          New readings: 0 quick, 0 fine.

          Leftover springs: 2 of 3, with stiffness in percent of nominal
            all measured: mean 100.000, standard deviation 0.000
            1 not measured:
              A3
            1 not back from an instrument:
              A2

          Leftover wheels: 2 of 3, with inertia in percent of nominal
            all measured: mean 100.020, standard deviation 0.000
            2 not measured:
              B2 B3

          """,
      }

    expect run_command("pair batch.csv -n 1 --quick 1 --fine 1 --time-limit 1h --record record.csv")
      == CommandResult {
        exit_code: 0,
        stdout: """
          pair spring A2 with wheel B2: -46.7 to +38.8 s/day

          The order is filled: 1 pair within 60 s/day.
          Measured 2 of 4 parts, 0 of them finely.
          New readings: 2 quick, 0 fine.

          Leftover springs: 1 of 2, with stiffness in percent of nominal
            all measured: mean 100.992, standard deviation 0.000
            1 not measured:
              A3

          Leftover wheels: 1 of 2, with inertia in percent of nominal
            all measured: mean 101.001, standard deviation 0.000
            1 not measured:
              B3

          """,
      }
  })
}

test "a part that isn't back at the time limit is listed with its earlier range" with scenarios {
  batch = """
    kind,position,actual
    spring,A1,100
    wheel,B1,100
    spring,A2,101
    wheel,B2,101.12

    """
  with_files(batch, () => {
    expect run_command(
      "pair batch.csv -n 2 --quick 1 --fine 1 --quick-time 0s --fine-time 1h --time-limit 1s"
    )
      == CommandResult {
        exit_code: 1,
        stdout: """
          pair spring A1 with wheel B1: -31.0 to +55.4 s/day

          Time ran out with the order short by 1: 1 pair within 60 s/day.
          Measured 4 of 4 parts, 0 of them finely.

          Leftover springs: 1 of 2, with stiffness in percent of nominal
            all measured: mean 100.506, standard deviation 0.486
            left over: mean 100.992, standard deviation 0.000
            1 not back from an instrument:
              A2    100.9419 to 101.0419

          Leftover wheels: 1 of 2, with inertia in percent of nominal
            all measured: mean 100.577, standard deviation 0.585
            left over: mean 101.161, standard deviation 0.000
            1 spare, and may suit a leftover spring:
              B2    101.1111 to 101.2111

          """,
      }
  })
}

test "the parts that are logged as taken at the time limit are those that aren't back"
    with scenarios {
  batch = """
    kind,position,actual
    spring,A1,100
    spring,A2,101
    wheel,B1,100
    wheel,B2,101

    """
  with_files(batch, () => {
    result = run_command("pair batch.csv -n 2 --quick 3 --quick-time 1h --time-limit 300ms -v")
    expect result.exit_code == 1 and result.stderr.contains("takes spring A2")
    expect result.stdout == """

      Time ran out with the order short by 2: 0 pairs within 60 s/day.
      Measured 0 of 4 parts, 0 of them finely.

      Leftover springs: 2 of 2, with stiffness in percent of nominal
        2 not back from an instrument:
          A1
          A2

      Leftover wheels: 2 of 2, with inertia in percent of nominal
        1 not measured:
          B2
        1 not back from an instrument:
          B1

      """
  })
}

test "a fine reading that's cut short is logged, and a rewritten record is used afterward"
    with scenarios {
  batch = """
    kind,position,actual
    spring,A1,100
    spring,A2,102.048
    wheel,B1,100.02
    wheel,B2,102.12

    """
  record = """
    kind,position,reading,low,high,partner
    spring,A1,fine,99.9950,100.0050,
    spring,A2,quick,101.9500,102.0500,
    wheel,B1,fine,100.0150,100.0250,
    wheel,B2,fine,102.1150,102.1250,

    """
  with_files(batch, record, () => {
    first =
      run_command("pair batch.csv -n 2 --fine-time 1h --time-limit 300ms --record record.csv -v")
    expect first.exit_code == 1 and first.stderr.contains("takes spring A2")
    expect first.stdout == """
      pair spring A1 with wheel B1: -13.0 to -4.3 s/day

      Time ran out with the order short by 1: 1 pair within 60 s/day.
      Measured 4 of 4 parts, 3 of them finely.
      New readings: 0 quick, 0 fine.

      Leftover springs: 1 of 2, with stiffness in percent of nominal
        all measured: mean 101.000, standard deviation 1.000
        left over: mean 102.000, standard deviation 0.000
        1 not back from an instrument:
          A2    101.9500 to 102.0500

      Leftover wheels: 1 of 2, with inertia in percent of nominal
        all measured: mean 101.070, standard deviation 1.050
        left over: mean 102.120, standard deviation 0.000
        1 spare, and may suit a leftover spring:
          B2    102.1150 to 102.1250  fine

      """

    write_file(
      "batch.csv",
      """
        kind,position,actual
        spring,A2,102.1
        wheel,B2,102.12

        """,
    )
    write_file(
      "record.csv",
      """
        kind,position,reading,low,high,partner
        spring,A2,fine,102.0950,102.1050,
        wheel,B2,fine,102.1150,102.1250,

        """,
    )
    second = run_command("pair batch.csv -n 1 --record record.csv")
    expect second.exit_code == 0
    expect second.stdout == """
      pair spring A2 with wheel B2: -12.7 to -4.2 s/day

      The order is filled: 1 pair within 60 s/day.
      Measured 2 of 2 parts, 2 of them finely.
      New readings: 0 quick, 0 fine.

      Leftover springs: 0 of 1, with stiffness in percent of nominal
        all measured: mean 102.100, standard deviation 0.000

      Leftover wheels: 0 of 1, with inertia in percent of nominal
        all measured: mean 102.120, standard deviation 0.000

      """
  })
}

test "a part that's in an instrument at the time limit isn't released, and a spare stands in"
    with scenarios {
  // Either spring suits wheel B1. A1 has it, and is being measured again in case it suits B2.
  batch = "kind,position,actual\nspring,A1,100\nspring,A2,99.9\nwheel,B1,99.95\nwheel,B2,100.12"
  record = """
    kind,position,reading,low,high,partner
    spring,A1,quick,99.9500,100.0500,
    spring,A2,fine,99.8950,99.9050,
    wheel,B1,fine,99.9450,99.9550,
    wheel,B2,fine,100.1150,100.1250,
    """
  with_files(batch, record, () => {
    result =
      run_command("pair batch.csv -n 2 --record record.csv --fine-time 1h --time-limit 1s -v")
    expect result.stderr == """
      tentative: spring A1 with wheel B1
      fine instrument 4 takes spring A1
      tentative: spring A2 with wheel B1
      released: spring A2 with wheel B1

      """
    expect result.exit_code == 1 and pairs_in(result.stdout) == ["pair spring A2 with wheel B1"]
    expect result.stdout.contains(
      "1 not back from an instrument:\n    A1     99.9500 to 100.0500\n"
    )
    expect recorded_pairs() == pairs_in(result.stdout)
    expect recorded_lines().has("spring,A1,quick,99.9500,100.0500,")
  })
}

test "at the time limit, a pair with a part in an instrument gives up its other part"
    with scenarios {
  batch = """
    kind,position,actual
    spring,A1,100.04
    spring,A2,99.9
    wheel,B1,100
    wheel,B2,100.12

    """
  record = """
    kind,position,reading,low,high,partner
    spring,A1,quick,99.9500,100.0500,
    spring,A2,fine,99.8950,99.9050,
    wheel,B1,fine,99.9950,100.0050,
    wheel,B2,fine,100.1150,100.1250,

    """
  with_files(batch, record, () => {
    result = run_command(
      "pair batch.csv -n 2 --fine 1 --fine-time 1h --time-limit 300ms --record record.csv -v"
    )
    expect result.exit_code == 1 and result.stderr.contains("takes spring A1")
    expect result.stdout == """
      pair spring A2 with wheel B1: -47.5 to -38.9 s/day

      Time ran out with the order short by 1: 1 pair within 60 s/day.
      Measured 4 of 4 parts, 3 of them finely.
      New readings: 0 quick, 0 fine.

      Leftover springs: 1 of 2, with stiffness in percent of nominal
        all measured: mean 99.950, standard deviation 0.050
        left over: mean 100.000, standard deviation 0.000
        1 not back from an instrument:
          A1     99.9500 to 100.0500

      Leftover wheels: 1 of 2, with inertia in percent of nominal
        all measured: mean 100.060, standard deviation 0.060
        left over: mean 100.120, standard deviation 0.000
        1 spare, and may suit a leftover spring:
          B2    100.1150 to 100.1250  fine

      """
  })
}

test "a pair that's broken up at the time limit is left for the next order" with scenarios {
  batch = """
    kind,position,actual
    spring,A1,100.04
    spring,A2,99.9
    wheel,B1,100
    wheel,B2,100.12

    """
  record = """
    kind,position,reading,low,high,partner
    spring,A1,quick,99.9500,100.0500,
    spring,A2,quick,99.8400,99.9200,
    wheel,B1,fine,99.9950,100.0050,
    wheel,B2,fine,100.1150,100.1250,

    """
  with_files(batch, record, () => {
    first = run_command(
      "pair batch.csv -n 2 --fine 1 --fine-time 1h --time-limit 300ms --record record.csv -v"
    )
    expect first.exit_code == 1 and first.stderr.contains("tentative: spring A1 with wheel B1")
    expect first.stdout == """

      Time ran out with the order short by 2: 0 pairs within 60 s/day.
      Measured 4 of 4 parts, 2 of them finely.
      New readings: 0 quick, 0 fine.

      Leftover springs: 2 of 2, with stiffness in percent of nominal
        all measured: mean 99.940, standard deviation 0.060
        left over: mean 99.940, standard deviation 0.060
        1 spare, and may suit a leftover wheel:
          A2     99.8400 to  99.9200
        1 not back from an instrument:
          A1     99.9500 to 100.0500

      Leftover wheels: 2 of 2, with inertia in percent of nominal
        all measured: mean 100.060, standard deviation 0.060
        left over: mean 100.060, standard deviation 0.060
        2 spare, and may suit a leftover spring:
          B1     99.9950 to 100.0050  fine
          B2    100.1150 to 100.1250  fine

      """

    second = run_command("pair batch.csv -n 1 --record record.csv")
    expect second.exit_code == 0
    expect second.stdout == """
      pair spring A1 with wheel B1: -23.8 to +23.8 s/day

      The order is filled: 1 pair within 60 s/day.
      Measured 4 of 4 parts, 2 of them finely.
      New readings: 0 quick, 0 fine.

      Leftover springs: 1 of 2, with stiffness in percent of nominal
        all measured: mean 99.940, standard deviation 0.060
        left over: mean 99.880, standard deviation 0.000
        1 may suit a used wheel, but no measured leftover:
          A2     99.8400 to  99.9200

      Leftover wheels: 1 of 2, with inertia in percent of nominal
        all measured: mean 100.060, standard deviation 0.060
        left over: mean 100.120, standard deviation 0.000
        1 may suit a used spring, but no measured leftover:
          B2    100.1150 to 100.1250  fine

      """
  })
}

test "a save that outlasts the time limit is finished, and no reading follows it" with scenarios {
  // The first pair is released after about two minutes, and its save takes hours.
  with_files(three_of_each, () => {
    options = "--hold 0 --quick 1 --quick-time 1m --time-limit 10m"
    process = start_command("pair batch.csv -n 3 --record record.csv {options}")
    expect process.wait_for_exit(1s) is none
    scenarios.set_disk_fault(:slow(1h))
    expect process.wait_for_exit(24h) == 1

    output = process.stdout()
    expect pairs_in(output) == ["pair spring A1 with wheel B1"] and recorded_lines().size == 2
    expect output.contains("2 not measured:\n    A2 A3\n")
    expect output.contains("2 not measured:\n    B2 B3\n")
  })
}

test "whenever the time runs out, each part is named once, and the record has just the printed pairs"
    with scenarios {
  sim.set_max_delay(0ms)  // With other timing, a run may end before the longest limit.
  (limit, hold) = (each("1us", "50ms", "120ms", "300ms", "500ms", "800ms"), each("", "--hold 2"))
  with_files(() => {
    input = run_command("sample --springs 12 --wheels 12 --spread 0.15").stdout
    command = "pair - -n 12 --record record.csv --time-limit {limit} {hold}"
    output = run_command(command, input: input).stdout
    expect output.contains("Time ran out with the order short by {12 - pairs_in(output).size}: ")
    expect parts_in(output).sorted()
      == batch.parse(input).map(part => "{part.kind.name} {part.position}").sorted()
    expect recorded_pairs().sorted() == pairs_in(output).sorted()
  })
}

test "whatever fails at the time limit, the record keeps what it had and every printed pair"
    with scenarios {
  with_earlier_order(() => {
    options = "--quick-error 0.03 --quick 1 --quick-time 1m --time-limit 4m"
    first = simulate(() => run_command("pair batch.csv -n 3 --record record.csv {options}"))
    scenarios.power_loss()
    check_record([first.stdout])

    second = run_command("{next_order} -n 4")
    expect second.exit_code == 1 and recorded_pairs().size == 4
    check_record([first.stdout, second.stdout])
  })
}

// The pairs, the summary and the leftovers that an order prints.
import server/scenarios { CommandResult, run_command, start_command }
import ../main { small_batch, with_files }
import ./helpers { pairs_in, start_slow_order }

test "README.md's example prints what it shows, in any order of tasks" with scenarios {
  with_files(() => {
    input = run_command("sample --springs 4 --wheels 4 --spread 0.15 --seed 8").stdout
    expect simulate(only: [], () => run_command("pair - --order 3", input: input))
      == CommandResult {
        stdout: """
          pair spring A1 with wheel A4: -11.8 to +35.7 s/day
          pair spring A2 with wheel A1: +46.4 to +55.1 s/day
          pair spring A3 with wheel A3: +48.6 to +57.2 s/day

          The order is filled: 3 pairs within 60 s/day.
          Measured 8 of 8 parts, 5 of them finely.

          Leftover springs: 1 of 4, with stiffness in percent of nominal
            all measured: mean 100.178, standard deviation 0.154
            left over: mean 100.444, standard deviation 0.000
            1 too stiff for every measured wheel:
              A4    100.3940 to 100.4940

          Leftover wheels: 1 of 4, with inertia in percent of nominal
            all measured: mean 99.969, standard deviation 0.072
            left over: mean 99.875, standard deviation 0.000
            1 may suit a used spring, but no measured leftover:
              A2     99.8254 to  99.9254

          """,
      }
  })
}

test "an order is filled, or reported short" with scenarios {
  with_files(() => {
    both: List<Text> = ["pair spring A1 with wheel A1", "pair spring A2 with wheel B1"]
    filled = run_command("pair batch.csv --order 2")
    expect filled.exit_code == 0 and filled.stderr == "" and pairs_in(filled.stdout) == both
    expect filled.stdout.contains("The order is filled: 2 pairs within 60 s/day.\n")

    short = run_command("pair - --order 3", input: small_batch)
    expect short.exit_code == 1 and pairs_in(short.stdout) == both
    expect short.stdout.contains("The order is short by 1: 2 pairs within 60 s/day.\n")
    expect short.stdout.contains("1 too stiff for every measured wheel:\n    A3 ")
    expect short.stdout.contains("1 suited to no measured spring:\n    B2 ")

    expect pairs_in(run_command("pair batch.csv --order 2 --tolerance 45").stdout) == both[..1]
    expect run_command("pair - --order 1", input: "kind,position,actual\n").exit_code == 1
  })
}

test "a pair that's exactly on the tolerance is accepted, and one just past it isn't"
    with scenarios {
  batch = """
    kind,position,actual
    spring,A1,100.0100
    spring,A2,200.0200
    wheel,B1,100.0000
    wheel,B2,200.0000

    """
  record = """
    kind,position,reading,low,high,partner
    spring,A1,fine,98.0100,102.0100,
    spring,A2,fine,196.0200,204.0201,
    wheel,B1,fine,100.0000,100.0000,
    wheel,B2,fine,200.0000,200.0000,

    """
  with_files(batch, record, () => {
    result = run_command("pair batch.csv -n 2 --tolerance 864 --record record.csv")
    expect result.exit_code == 1
    expect result.stdout == """
      pair spring A1 with wheel B1: -864.0 to +864.0 s/day

      The order is short by 1: 1 pair within 864 s/day.
      Measured 4 of 4 parts, 4 of them finely.
      New readings: 0 quick, 0 fine.

      Leftover springs: 1 of 2, with stiffness in percent of nominal
        all measured: mean 150.015, standard deviation 50.005
        left over: mean 200.020, standard deviation 0.000
        1 may suit a leftover wheel, but can't be confirmed:
          A2    196.0200 to 204.0201  fine

      Leftover wheels: 1 of 2, with inertia in percent of nominal
        all measured: mean 150.000, standard deviation 50.000
        left over: mean 200.000, standard deviation 0.000
        1 may suit a leftover spring, but can't be confirmed:
          B2    200.0000 to 200.0000  fine

      """
  })
}

test "a pair is printed as soon as it's released" with scenarios {
  with_files(() => {
    process = start_slow_order("--hold 0")
    expect pairs_in(process.stdout()) == ["pair spring A1 with wheel A1"]
    expect process.wait_for_exit(4h) == 0
  })
}

test "a run stops if its pairs can't be printed" with scenarios {
  with_files(() => {
    process = start_command("pair batch.csv --order 2")
    process.close_output()
    expect process.wait_for_exit(1m) == 3
  })
}

test "a part isn't called too stiff or too light for a partner that's just like it" with scenarios {
  // In each case, the readings are too coarse to confirm a pair that's really perfect.
  (actual, options) = each((100, "--tolerance 5 --seed 2"), (3, "--tolerance 60"))
  input = "kind,position,actual\nspring,A1,{actual}\nwheel,A1,{actual}"
  with_files(() => {
    output = run_command("pair - -n 1 {options}", input: input).stdout
    expect output.contains("1 may suit a leftover wheel, but can't be confirmed:\n    A1 ")
    expect output.contains("1 may suit a leftover spring, but can't be confirmed:\n    A1 ")
  })
}

test "a part isn't said to suit a used partner when that's only possible" with scenarios {
  // Spring A2 would really gain 73 seconds a day.
  input = "kind,position,actual\nspring,A1,100\nspring,A2,100.17\nwheel,A1,100"
  with_files(() => {
    expect run_command("pair - -n 1 --quick-error 0.03", input: input).stdout
      .contains("1 may suit a used wheel, but no measured leftover:\n    A2 ")
  })
}

test "the leftovers under one reason are listed from the lowest up" with scenarios {
  batch = """
    kind,position,actual
    spring,A1,98.5000
    spring,A2,97.0000
    spring,A3,98.0000
    wheel,B1,103.0000
    wheel,B2,101.0000

    """
  record = """
    kind,position,reading,low,high,partner
    spring,A1,quick,98.4500,98.5500,
    spring,A2,fine,96.9950,97.0050,
    spring,A3,quick,97.9500,98.0500,
    wheel,B1,quick,102.9500,103.0500,
    wheel,B2,fine,100.9950,101.0050,

    """
  with_files(batch, record, () => {
    result = run_command("pair batch.csv -n 1 --record record.csv")
    expect result.exit_code == 1
    expect result.stdout == """

      The order is short by 1: 0 pairs within 60 s/day.
      Measured 5 of 5 parts, 2 of them finely.
      New readings: 0 quick, 0 fine.

      Leftover springs: 3 of 3, with stiffness in percent of nominal
        all measured: mean 97.833, standard deviation 0.624
        left over: mean 97.833, standard deviation 0.624
        3 too soft for every measured wheel:
          A2     96.9950 to  97.0050  fine
          A3     97.9500 to  98.0500
          A1     98.4500 to  98.5500

      Leftover wheels: 2 of 2, with inertia in percent of nominal
        all measured: mean 102.000, standard deviation 1.000
        left over: mean 102.000, standard deviation 1.000
        2 too heavy for every measured spring:
          B2    100.9950 to 101.0050  fine
          B1    102.9500 to 103.0500

      """
  })
}

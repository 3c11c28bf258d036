// The pairs, the summary and the leftovers that an order prints.
import server/scenarios { run_command, start_command }
import ../main { small_batch, with_files }
import ./helpers { pairs_in, start_slow_order }

test "an order is filled, or reported short" with scenarios {
  with_files(() => {
    both: List<Text> = ["pair spring A1 with wheel A1", "pair spring A2 with wheel B1"]
    filled = run_command("pair batch.csv --order 2")
    expect filled.exit_code == 0 and filled.stderr == "" and pairs_in(filled.stdout) == both
    expect filled.stdout.contains("The order is filled: 2 pairs within 60 s/day.\n")

    short = run_command("pair - --order 3", input: small_batch)
    expect short.exit_code == 1 and pairs_in(short.stdout) == both
    expect short.stdout.contains("The order is short by 1: 2 pairs within 60 s/day.\n")
    expect short.stdout.contains("1 too stiff for every measured wheel:\n    A3 ")
    expect short.stdout.contains("1 suited to no measured spring:\n    B2 ")

    expect pairs_in(run_command("pair batch.csv --order 2 --tolerance 45").stdout) == both[..1]
    expect run_command("pair - --order 1", input: "kind,position,actual\n").exit_code == 1
  })
}

test "a pair is printed as soon as it's released" with scenarios {
  with_files(() => {
    process = start_slow_order("--hold 0")
    expect pairs_in(process.stdout()) == ["pair spring A1 with wheel A1"]
    expect process.wait_for_exit(4h) == 0
  })
}

test "a run stops if its pairs can't be printed" with scenarios {
  with_files(() => {
    process = start_command("pair batch.csv --order 2")
    process.close_output()
    expect process.wait_for_exit(1m) == 3
  })
}

test "a part isn't called too stiff or too light for a partner that's just like it" with scenarios {
  // In each case, the readings are too coarse to confirm a pair that's really perfect.
  (actual, options) = each((100, "--tolerance 5 --seed 2"), (3, "--tolerance 60"))
  input = "kind,position,actual\nspring,A1,{actual}\nwheel,A1,{actual}"
  with_files(() => {
    output = run_command("pair - -n 1 {options}", input: input).stdout
    expect output.contains("1 may suit a leftover wheel, but can't be confirmed:\n    A1 ")
    expect output.contains("1 may suit a leftover spring, but can't be confirmed:\n    A1 ")
  })
}

test "a part isn't said to suit a used partner when that's only possible" with scenarios {
  // Spring A2 would really gain 73 seconds a day.
  input = "kind,position,actual\nspring,A1,100\nspring,A2,100.17\nwheel,A1,100"
  with_files(() => {
    expect run_command("pair - -n 1 --quick-error 0.03", input: input).stdout
      .contains("1 may suit a used wheel, but no measured leftover:\n    A2 ")
  })
}

// These tests run the real main on a simulated machine.
import server/scenarios { CommandResult, run_command, start_command, write_file }
import ./end_to_end/helpers { nominal_batch, pairs_in, refusal, start_slow_order }

// The A1s are a sure pair, spring A2 and wheel B1 are borderline, and the rest suit nothing.
pub const small_batch = """
  kind,position,actual
  spring,A1,100.00
  spring,A2,101.00
  spring,A3,104.00
  wheel,A1,100.00
  wheel,B1,101.12
  wheel,B2,102.00
  """

// Runs `scene` on a machine that has the tool, batch.csv and, if there's a record, record.csv.
pub fn with_files(batch: Str = small_batch, record: Str? = none, scene: fn()) {
  scenarios.run(main, autostart: false, files: [("batch.csv", batch)], () => {
    if record is some(text) { write_file("record.csv", text) }
    scene()
  })
}

test "sample prints a batch, which its seed repeats" with scenarios {
  with_files(() => {
    expect run_command("sample --springs 2 --wheels 1 --spread 0") == CommandResult {
      stdout: "kind,position,actual\nspring,A1,100.0000\nspring,A2,100.0000\nwheel,A1,100.0000\n",
    }

    expect run_command("sample --seed 5") == run_command("sample --seed 5")
    expect run_command("sample --seed 5") != run_command("sample --seed 6")
    expect run_command("sample --spread 101").exit_code == 2
  })
}

test "an order is filled, or reported short" with scenarios {
  with_files(() => {
    both: List<Text> = ["pair spring A1 with wheel A1", "pair spring A2 with wheel B1"]
    filled = run_command("pair batch.csv --order 2")
    expect filled.exit_code == 0 and filled.stderr == "" and pairs_in(filled.stdout) == both
    expect filled.stdout.contains("The order is filled: 2 pairs within 60 s/day.\n")

    short = run_command("pair - --order 3", input: small_batch)
    expect short.exit_code == 1 and pairs_in(short.stdout) == both
    expect short.stdout.contains("The order is short by 1: 2 pairs within 60 s/day.\n")
    expect short.stdout.contains("1 too stiff for every measured wheel:\n    A3 ")
    expect short.stdout.contains("1 suited to no measured spring:\n    B2 ")

    expect pairs_in(run_command("pair batch.csv --order 2 --tolerance 45").stdout) == both[..1]
    expect run_command("pair - --order 1", input: "kind,position,actual\n").exit_code == 1
  })
}

test "a pair is printed as soon as it's released" with scenarios {
  with_files(() => {
    process = start_slow_order("--hold 0")
    expect pairs_in(process.stdout()) == ["pair spring A1 with wheel A1"]
    expect process.wait_for_exit(4h) == 0
  })
}

test "bad input is refused before anything is measured" with scenarios {
  with_files(() => {
    expect run_command("pair x -n 1") == refusal(`"x": no such file or folder`)
    expect run_command("pair - -n 1", input: [0xff]) == refusal("-: it isn't UTF-8")
    expect run_command("pair - -n 1", input: "{small_batch}\nwheel,B2,99")
      == refusal("-: wheel B2 is listed twice")
    expect run_command("pair - -n 1", input: "{small_batch}\nwheel,B3,0")
      == refusal("-: actual: must be above 0 and at most 1000, on line 8")
    expect run_command("pair batch.csv -n 0")
      == refusal("--order must be at least 1, and not too large (see --help)")
    expect run_command("pair batch.csv -n 1 --fine-error 0.05")
      == refusal("--fine-error must be below --quick-error (see --help)")
    expect run_command("pair batch.csv -n 1 --tolerance 4")
      == refusal("--fine-error is too large to confirm any pair within --tolerance (see --help)")
  })
}

test "a run stops if its pairs can't be printed" with scenarios {
  with_files(() => {
    process = start_command("pair batch.csv --order 2")
    process.close_output()
    expect process.wait_for_exit(1m) == 3
  })
}

test "--verbose shows a tentative pair being rearranged, and leaves the output alone"
    with scenarios {
  // Spring S2 only suits wheel W1, which spring S1 has by then.
  input = "kind,position,actual\nspring,S1,100\nspring,S2,100.2\nwheel,W1,100.1\nwheel,W2,99.9"
  command = "pair - --order 2 --quick 1 --quick-error 0.006"
  with_files(() => {
    verbose = run_command("{command} --verbose", input: input)
    expect verbose.stdout == run_command(command, input: input).stdout
    expect verbose.stderr == """
      quick instrument 1 takes spring S1
      quick instrument 1 takes wheel W1
      tentative: spring S1 with wheel W1
      quick instrument 1 takes spring S2
      quick instrument 1 takes wheel W2
      rearranged: spring S2 with wheel W1, spring S1 with wheel W2
      released: spring S1 with wheel W2
      released: spring S2 with wheel W1

      """
  })
}

test "a huge number is either refused or works" with scenarios {
  with_files(() => {
    expect run_command("pair batch.csv --order {Int.max_value()}").exit_code == 2
    huge = 1_000_000_000_000
    expect pairs_in(
      run_command("pair batch.csv -n {huge} --quick {huge} --fine {huge}").stdout
    ).size == 2
  })
}

test "--seed chooses the readings" with scenarios {
  with_files(() => {
    input = nominal_batch(4, 0)
    outputs = [5, 5, 6].map(seed => run_command("pair - -n 1 --seed {seed}", input: input).stdout)
    expect outputs[0] == outputs[1] and outputs[0] != outputs[2]
  })
}

fn instruments_in(log: Str, grade: Str) -> Int {
  Set.of(log.lines()
    .filter(line => line.starts_with(grade))
    .map(line => { Text(line.cut_text(" takes ").0) })).size
}

test "--quick and --fine set how many instruments are used" with scenarios {
  (quick, fine) = each((1, 4), (5, 1), (2, 3))
  with_files(() => {
    command = "pair - -n 8 --quick-error 1 --quick {quick} --fine {fine} --verbose"
    log = run_command(command, input: nominal_batch(8, 8)).stderr
    expect instruments_in(log, "quick") == quick and instruments_in(log, "fine") == fine
  })
}

// The widths of the leftovers' ranges, in percent.
fn widths_in(output: Str) -> List<Text> {
  output.lines().filter_map(line => {
    [_, low, "to", high, ..] = line.words().list() else return none
    ((try high.to_float()) - (try low.to_float())).to_fixed(4)
  })
}

test "--quick-error and --fine-error set how wide the ranges are" with scenarios {
  with_files(() => {
    options = "--quick-error 3 --fine-error 0.002"
    expect widths_in(run_command("pair - -n 1 {options}", input: nominal_batch(1, 0)).stdout)
      == ["6.0000"]

    // Only fine readings of both show that these two are too far apart.
    input = "kind,position,actual\nspring,A1,100\nwheel,A1,100.15"
    expect widths_in(run_command("pair - -n 1 {options}", input: input).stdout)
      == ["0.0040", "0.0040"]
  })
}

test "--quick-time and --fine-time set how long the readings take" with scenarios {
  // There are four quick readings and two fine ones, and each takes 50 to 150% of its time.
  (options, least, most) = each(("--quick-time 1h", 2h, 6h), ("--fine-time 100h", 100h, 300h))
  input = "kind,position,actual\nspring,A1,100\nwheel,A1,100\nspring,A2,200\nspring,A3,200"
  with_files(input, () => {
    process = start_command("pair batch.csv -n 1 --quick 1 --quick-error 1 {options}")
    expect process.wait_for_exit(least) is none
    expect process.wait_for_exit(most - least + 1s) == 0
  })
}

test "--hold sets how many pairs wait for the end" with scenarios {
  // Three pairs are sure, and the last has to wait for a fine reading.
  input = """
    kind,position,actual
    spring,A1,100
    spring,A2,110
    spring,A3,120
    spring,A4,130
    wheel,A1,100
    wheel,A2,110
    wheel,A3,120
    wheel,A4,130.17
    """
  hold = each(0..=3)
  with_files(input, () => {
    instruments = "--quick-error 0.03 --fine-error 0.001 --fine-time 1h"
    process = start_command("pair batch.csv -n 4 --hold {hold} {instruments}")
    expect process.wait_for_exit(1m) is none
    expect pairs_in(process.stdout()).size == 3 - hold
    expect process.wait_for_exit(4h) == 0
  })
}

test "--spread sets the standard deviation of a sample" with scenarios {
  with_files(() => {
    parts = batch.parse(run_command("sample --springs 500 --wheels 500 --spread 2").stdout)
    offsets = parts.map(part => F64(part.value()) / 10_000.0 - 100.0)
    expect parts.size == 1000 and (offsets.sum() / 1000.0).abs() < 0.2
    expect 1.85 < (offsets.sum(offset => offset * offset) / 1000.0).sqrt() < 2.15
  })
}

test "a part isn't called too stiff or too light for a partner that's just like it" with scenarios {
  // In each case, the readings are too coarse to confirm a pair that's really perfect.
  (actual, options) = each((100, "--tolerance 5 --seed 2"), (3, "--tolerance 60"))
  input = "kind,position,actual\nspring,A1,{actual}\nwheel,A1,{actual}"
  with_files(() => {
    output = run_command("pair - -n 1 {options}", input: input).stdout
    expect output.contains("1 may suit a leftover wheel, but can't be confirmed:\n    A1 ")
    expect output.contains("1 may suit a leftover spring, but can't be confirmed:\n    A1 ")
  })
}

test "a part isn't said to suit a used partner when that's only possible" with scenarios {
  // Spring A2 would really gain 73 seconds a day.
  input = "kind,position,actual\nspring,A1,100\nspring,A2,100.17\nwheel,A1,100"
  with_files(() => {
    expect run_command("pair - -n 1 --quick-error 0.03", input: input).stdout
      .contains("1 may suit a used wheel, but no measured leftover:\n    A2 ")
  })
}

test "a negative order isn't told to be 0, which is refused too" with scenarios {
  with_files(() => {
    expect run_command("pair batch.csv -n -1")
      == refusal("--order must be at least 1, and not too large (see --help)")
  })
}

test "each least value that --help gives is the least that's accepted" with scenarios {
  (name, command) = each(("pair", "pair batch.csv"), ("sample", "sample"))
  with_files(() => {
    help = run_command("{name} --help").stdout
    lines = help.lines().filter(line => line.contains("(at least "))
    expect not lines.is_empty()
    for line in lines {
      option = line.words().first_where(word => word.starts_with("--")) else panic("it has a name")
      least = line.cut_text("(at least ").1?.cut(')').0.to_int() else panic("it's a number")
      order = if name == "pair" and option != "--order" { "--order 1" } else { "" }
      expect run_command("{command} {order} {option} {least}").exit_code != 2
      expect run_command("{command} {order} {option} {least - 1}").exit_code == 2
    }
  })
}

// Each of the pair command's options reaches the run.
import server/scenarios { run_command, start_command }
import ../main { with_files }
import ./helpers { nominal_batch, pairs_in }

test "--seed chooses the readings" with scenarios {
  with_files(() => {
    input = nominal_batch(4, 0)
    outputs = [5, 5, 6].map(seed => run_command("pair - -n 1 --seed {seed}", input: input).stdout)
    expect outputs[0] == outputs[1] and outputs[0] != outputs[2]
  })
}

fn instruments_in(log: Str, grade: Str) -> Int {
  Set.of(log.lines()
    .filter(line => line.starts_with(grade))
    .map(line => { Text(line.cut_text(" takes ").0) })).size
}

test "--quick and --fine set how many instruments are used" with scenarios {
  (quick, fine) = each((1, 4), (5, 1), (2, 3))
  with_files(() => {
    command = "pair - -n 8 --quick-error 1 --quick {quick} --fine {fine} --verbose"
    log = run_command(command, input: nominal_batch(8, 8)).stderr
    expect instruments_in(log, "quick") == quick and instruments_in(log, "fine") == fine
  })
}

// The widths of the leftovers' ranges, in percent.
fn widths_in(output: Str) -> List<Text> {
  output.lines().filter_map(line => {
    [_, low, "to", high, ..] = line.words().list() else return none
    ((try high.to_float()) - (try low.to_float())).to_fixed(4)
  })
}

test "--quick-error and --fine-error set how wide the ranges are" with scenarios {
  with_files(() => {
    options = "--quick-error 3 --fine-error 0.002"
    expect widths_in(run_command("pair - -n 1 {options}", input: nominal_batch(1, 0)).stdout)
      == ["6.0000"]

    // Only fine readings of both show that these two are too far apart.
    input = "kind,position,actual\nspring,A1,100\nwheel,A1,100.15"
    expect widths_in(run_command("pair - -n 1 {options}", input: input).stdout)
      == ["0.0040", "0.0040"]
  })
}

test "--quick-time and --fine-time set how long the readings take" with scenarios {
  // There are four quick readings and two fine ones, and each takes 50 to 150% of its time.
  (options, least, most) = each(("--quick-time 1h", 2h, 6h), ("--fine-time 100h", 100h, 300h))
  input = "kind,position,actual\nspring,A1,100\nwheel,A1,100\nspring,A2,200\nspring,A3,200"
  with_files(input, () => {
    process = start_command("pair batch.csv -n 1 --quick 1 --quick-error 1 {options}")
    expect process.wait_for_exit(least) is none
    expect process.wait_for_exit(most - least + 1s) == 0
  })
}

test "--hold sets how many pairs wait for the end" with scenarios {
  // Three pairs are sure, and the last has to wait for a fine reading.
  input = """
    kind,position,actual
    spring,A1,100
    spring,A2,110
    spring,A3,120
    spring,A4,130
    wheel,A1,100
    wheel,A2,110
    wheel,A3,120
    wheel,A4,130.17
    """
  hold = each(0..=3)
  with_files(input, () => {
    instruments = "--quick-error 0.03 --fine-error 0.001 --fine-time 1h"
    process = start_command("pair batch.csv -n 4 --hold {hold} {instruments}")
    expect process.wait_for_exit(1m) is none
    expect pairs_in(process.stdout()).size == 3 - hold
    expect process.wait_for_exit(4h) == 0
  })
}

test "a pair that --hold kept back can still be rearranged" with scenarios {
  batch = """
    kind,position,actual
    spring,A1,100.1000
    spring,A2,99.9200
    spring,A3,102.0000
    wheel,B1,100.0200
    wheel,B2,100.2200
    wheel,B3,102.0300

    """
  record = """
    kind,position,reading,low,high,partner
    spring,A1,fine,100.0950,100.1050,
    spring,A2,fine,99.9150,99.9250,
    spring,A3,fine,101.9950,102.0050,
    wheel,B1,fine,100.0150,100.0250,
    wheel,B2,fine,100.2150,100.2250,
    wheel,B3,fine,102.0250,102.0350,

    """
  with_files(batch, record, () => {
    result = run_command("pair batch.csv -n 3 --hold 1 --record record.csv -v")
    expect result.exit_code == 0
    expect result.stderr.contains("rearranged: spring A2 with wheel B1, spring A1 with wheel B2")
    expect result.stdout == """
      pair spring A3 with wheel B3: -16.9 to -8.5 s/day
      pair spring A2 with wheel B1: -47.5 to -38.9 s/day
      pair spring A1 with wheel B2: -56.1 to -47.4 s/day

      The order is filled: 3 pairs within 60 s/day.
      Measured 6 of 6 parts, 6 of them finely.
      New readings: 0 quick, 0 fine.

      Leftover springs: 0 of 3, with stiffness in percent of nominal
        all measured: mean 100.673, standard deviation 0.941

      Leftover wheels: 0 of 3, with inertia in percent of nominal
        all measured: mean 100.757, standard deviation 0.904

      """
  })
}

test "--verbose shows a tentative pair being rearranged, and leaves the output alone"
    with scenarios {
  // Spring S2 only suits wheel W1, which spring S1 has by then.
  input = "kind,position,actual\nspring,S1,100\nspring,S2,100.2\nwheel,W1,100.1\nwheel,W2,99.9"
  command = "pair - --order 2 --quick 1 --quick-error 0.006"
  with_files(() => {
    verbose = run_command("{command} --verbose", input: input)
    expect verbose.stdout == run_command(command, input: input).stdout
    expect verbose.stderr == """
      quick instrument 1 takes spring S1
      quick instrument 1 takes wheel W1
      tentative: spring S1 with wheel W1
      quick instrument 1 takes spring S2
      quick instrument 1 takes wheel W2
      rearranged: spring S2 with wheel W1, spring S1 with wheel W2
      released: spring S1 with wheel W2
      released: spring S2 with wheel W1

      """
  })
}

// The batches, commands and checks that the tests of several subjects share.
import server/scenarios { CommandResult, HostProcess, read_file, run_command, start_command }
import ../main { with_files }
import ../record { header }

pub const three_of_each = """
  kind,position,actual
  spring,A1,100
  wheel,B1,100
  spring,A2,101
  wheel,B2,101.5
  spring,A3,103
  wheel,B3,97

  """

// Parts that are all nominal. With `--quick-error 1`, any two of them are a borderline pair.
pub fn nominal_batch(springs: Size, wheels: Size) -> Text {
  run_command("sample --springs {springs} --wheels {wheels} --spread 0").stdout
}

// Starts an order from `small_batch`, and gives it a minute. By then the A1s are a pair, and spring
// A2 and wheel B1 are waiting an hour for fine readings.
pub fn start_slow_order(options: Str = "") -> HostProcess {
  process = start_command("{slow_order} {options}")
  expect process.wait_for_exit(1m) is none
  process
}

pub const slow_order = "pair batch.csv -n 2 --quick-error 0.03 --fine-time 1h"

// With these options, a slow order saves and releases its first pair at once.
pub const saving_early = "--record record.csv --hold 0"

pub fn refusal(message: Str) -> CommandResult {
  CommandResult { exit_code: 2, stderr: "pairer: {message}\n" }
}

pub fn pairs_in(output: Str) -> List<Text> {
  output.lines().filter(line => line.starts_with("pair ")).map(line => Text(line.cut(':').0))
}

// Each part that the output names, as often as it does.
pub fn parts_in(output: Str) -> List<Text> {
  var named = List<Text>(), kind = ""
  for line in output.lines() {
    match line.cut(':').0.words().list() {
      ["pair", _, spring, _, _, wheel] => named.extend(["spring {spring}", "wheel {wheel}"])
      ["Leftover", tray] => kind = tray.trim_suffix("s")
      [position, _, "to", ..] if line.starts_with("    ") => named.push("{kind} {position}")
      words if line.starts_with("    ") => named.extend(words.map(position => "{kind} {position}"))
      else => {}
    }
  }

  named
}

// The pairs in the record, which has to be valid, as they'd be printed.
pub fn recorded_pairs() -> List<Text> {
  recorded_lines().filter_map(line => {
    ["spring", spring, _, _, _, wheel] = line.split(',').list() else return none
    if wheel.is_empty() { none } else { "pair spring {spring} with wheel {wheel}" }
  })
}

pub fn recorded_lines() -> List<Text> {
  record.parse(read_file("record.csv") else "").text().lines()[1..].map(line => Text(line))
}

// Whether a save has begun, and its new file is waiting beside the record.
pub fn is_saving() -> Bool {
  scenarios.main_host().edit_disk(disk => disk.files.any((name, _) => not name.ends_with(".csv")))
}

// Any spring suits any wheel, after fine readings. One pair has gone, and one wheel is off the
// tray.
pub fn with_earlier_order(scene: fn()) {
  batch = "kind,position,actual\n"
    + ["A1", "A2", "A3", "A4"].map(at => "spring,{at},100\nwheel,{at},100\n").join("")
  with_files(batch, "{header}\n{earlier_lines.join("\n")}\n", scene)
}

pub const earlier_lines: List<Text> = [
  "spring,A1,fine,99.9950,100.0050,A2",
  "wheel,A2,fine,99.9950,100.0050,A1",
  "wheel,z9,quick,99.9000,100.1000,",
]

pub const next_order = "pair batch.csv --record record.csv --quick-error 0.1"

// Checks the record against what all the runs since `with_earlier_order` have printed.
pub fn check_record(outputs: [Text]) {
  printed = ["pair spring A1 with wheel A2"] + outputs.flat_map(output => pairs_in(output))
  expect Set.of(printed).size == printed.size and printed.all(pair => recorded_pairs().has(pair))
  expect earlier_lines.all(line => recorded_lines().has(line))
}

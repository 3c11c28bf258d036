// The sample command.
import server/scenarios { CommandResult, run_command }
import ../batch
import ../main { with_files }

test "sample prints a batch, which its seed repeats" with scenarios {
  with_files(() => {
    expect run_command("sample --springs 2 --wheels 1 --spread 0") == CommandResult {
      stdout: "kind,position,actual\nspring,A1,100.0000\nspring,A2,100.0000\nwheel,A1,100.0000\n",
    }

    expect run_command("sample --seed 5") == run_command("sample --seed 5")
    expect run_command("sample --seed 5") != run_command("sample --seed 6")
    expect run_command("sample --spread 101").exit_code == 2
  })
}

test "a sample's tray has twelve positions to a row" with scenarios {
  with_files(() => {
    expect run_command("sample --springs 13 --wheels 1 --spread 0") == CommandResult {
      stdout: """
        kind,position,actual
        spring,A1,100.0000
        spring,A2,100.0000
        spring,A3,100.0000
        spring,A4,100.0000
        spring,A5,100.0000
        spring,A6,100.0000
        spring,A7,100.0000
        spring,A8,100.0000
        spring,A9,100.0000
        spring,A10,100.0000
        spring,A11,100.0000
        spring,A12,100.0000
        spring,B1,100.0000
        wheel,A1,100.0000

        """,
    }
  })
}

test "--spread sets the standard deviation of a sample" with scenarios {
  with_files(() => {
    parts = batch.parse(run_command("sample --springs 500 --wheels 500 --spread 2").stdout)
    offsets = parts.map(part => F64(part.value()) / 10_000.0 - 100.0)
    expect parts.size == 1000 and (offsets.sum() / 1000.0).abs() < 0.2
    expect 1.85 < (offsets.sum(offset => offset * offset) / 1000.0).sqrt() < 2.15
  })
}

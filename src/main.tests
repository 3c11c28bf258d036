// These tests run the real main on a simulated machine.
import server/scenarios { CommandResult, run_command }

fn with_tool(scene: fn()) { scenarios.run(main, autostart: false, scene) }

test "sample prints a batch, which its seed repeats" with scenarios {
  with_tool(() => {
    expect run_command("sample --springs 2 --wheels 1 --spread 0") == CommandResult {
      stdout: "kind,position,actual\nspring,A1,100.0000\nspring,A2,100.0000\nwheel,A1,100.0000\n",
    }

    expect run_command("sample --seed 5") == run_command("sample --seed 5")
    expect run_command("sample --seed 5") != run_command("sample --seed 6")
    expect run_command("sample --spread 101").exit_code == 2
  })
}

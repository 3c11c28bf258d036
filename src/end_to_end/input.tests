// The batches and command lines that are accepted, and those that are refused.
import server/scenarios { run_command }
import ../main { small_batch, with_files }
import ./helpers { pairs_in, refusal }

test "bad input is refused before anything is measured" with scenarios {
  with_files(() => {
    expect run_command("pair x -n 1") == refusal(`"x": no such file or folder`)
    expect run_command("pair - -n 1", input: [0xff]) == refusal("-: it isn't UTF-8")
    expect run_command("pair - -n 1", input: "{small_batch}\nwheel,B2,99")
      == refusal("-: wheel B2 is listed twice")
    expect run_command("pair - -n 1", input: "{small_batch}\nwheel,B3,0")
      == refusal("-: actual: must be above 0 and at most 1000, on line 8")
    expect run_command("pair batch.csv -n 0")
      == refusal("--order must be at least 1, and not too large (see --help)")
    expect run_command("pair batch.csv -n 1 --fine-error 0.05")
      == refusal("--fine-error must be below --quick-error (see --help)")
    expect run_command("pair batch.csv -n 1 --tolerance 4")
      == refusal("--fine-error is too large to confirm any pair within --tolerance (see --help)")
  })
}

test "a negative order isn't told to be 0, which is refused too" with scenarios {
  with_files(() => {
    expect run_command("pair batch.csv -n -1")
      == refusal("--order must be at least 1, and not too large (see --help)")
  })
}

test "each least value that --help gives is the least that's accepted" with scenarios {
  (name, command) = each(("pair", "pair batch.csv"), ("sample", "sample"))
  with_files(() => {
    help = run_command("{name} --help").stdout
    lines = help.lines().filter(line => line.contains("(at least "))
    expect not lines.is_empty()
    for line in lines {
      option = line.words().first_where(word => word.starts_with("--")) else panic("it has a name")
      least = line.cut_text("(at least ").1?.cut(')').0.to_int() else panic("it's a number")
      order = if name == "pair" and option != "--order" { "--order 1" } else { "" }
      expect run_command("{command} {order} {option} {least}").exit_code != 2
      expect run_command("{command} {order} {option} {least - 1}").exit_code == 2
    }
  })
}

test "a huge number is either refused or works" with scenarios {
  with_files(() => {
    expect run_command("pair batch.csv --order {Int.max_value()}").exit_code == 2
    huge = 1_000_000_000_000
    expect pairs_in(
      run_command("pair batch.csv -n {huge} --quick {huge} --fine {huge}").stdout
    ).size == 2
  })
}

// The batches and command lines that are accepted, and those that are refused.
import server/scenarios { CommandResult, run_command }
import ../main { small_batch, with_files }
import ./helpers { pairs_in, refusal }

test "bad input is refused before anything is measured" with scenarios {
  with_files(() => {
    expect run_command("pair x -n 1") == refusal(`"x": no such file or folder`)
    expect run_command("pair - -n 1", input: [0xff]) == refusal("-: it isn't UTF-8")
    expect run_command("pair - -n 1", input: "{small_batch}\nwheel,B2,99")
      == refusal("-: wheel B2 is listed twice")
    expect run_command("pair - -n 1", input: "{small_batch}\nwheel,B3,0")
      == refusal("-: actual: must be above 0 and at most 1000, on line 8")
    expect run_command("pair batch.csv -n 0")
      == refusal("--order must be at least 1, and not too large (see --help)")
    expect run_command("pair batch.csv -n 1 --fine-error 0.05")
      == refusal("--fine-error must be below --quick-error (see --help)")
    expect run_command("pair batch.csv -n 1 --tolerance 4")
      == refusal("--fine-error is too large to confirm any pair within --tolerance (see --help)")
  })
}

test "a position can't be on a tray twice, even in another case" with scenarios {
  with_files("kind,position,actual\nspring,A1,100\nwheel,A1,100\nwheel,a1,101\n", () => {
    expect run_command("pair batch.csv -n 1") == refusal("batch.csv: wheel a1 is listed twice")
  })
}

test "a batch may have other columns, in any order, and lines that end in CR LF" with scenarios {
  input = "position,melt,actual,kind\r\nA1,7,100,spring\r\nB1,7,100.02,wheel\r\n"
    + List.filled_by(13, at => "C{at + 1},7,100,spring\r\n").join("")
  record = """
    kind,position,reading,low,high,partner
    spring,A1,fine,99.9950,100.0050,
    wheel,B1,fine,100.0150,100.0250,

    """
  with_files("", record, () => {
    expect run_command("pair - -n 1 --record record.csv", input: input) == CommandResult {
      stdout: """
        pair spring A1 with wheel B1: -13.0 to -4.3 s/day

        The order is filled: 1 pair within 60 s/day.
        Measured 2 of 15 parts, 2 of them finely.
        New readings: 0 quick, 0 fine.

        Leftover springs: 13 of 14, with stiffness in percent of nominal
          all measured: mean 100.000, standard deviation 0.000
          13 not measured:
            C1 C2 C3 C4 C5 C6 C7 C8 C9 C10 C11 C12
            C13

        Leftover wheels: 0 of 1, with inertia in percent of nominal
          all measured: mean 100.020, standard deviation 0.000

        """,
    }
  })
}

test "a tolerance that fine readings can't confirm is refused, even for nominal parts"
    with scenarios {
  with_files("kind,position,actual\nspring,A1,100\nwheel,A1,100\n", () => {
    expect run_command("pair batch.csv -n 1 --tolerance 4")
      == refusal("--fine-error is too large to confirm any pair within --tolerance (see --help)")
  })
}

test "a negative order isn't told to be 0, which is refused too" with scenarios {
  with_files(() => {
    expect run_command("pair batch.csv -n -1")
      == refusal("--order must be at least 1, and not too large (see --help)")
  })
}

test "each least value that --help gives is the least that's accepted" with scenarios {
  (name, command) = each(("pair", "pair batch.csv"), ("sample", "sample"))
  with_files(() => {
    help = run_command("{name} --help").stdout
    lines = help.lines().filter(line => line.contains("(at least "))
    expect not lines.is_empty()
    for line in lines {
      option = line.words().first_where(word => word.starts_with("--")) else panic("it has a name")
      least = line.cut_text("(at least ").1?.cut(')').0.to_int() else panic("it's a number")
      order = if name == "pair" and option != "--order" { "--order 1" } else { "" }
      expect run_command("{command} {order} {option} {least}").exit_code != 2
      expect run_command("{command} {order} {option} {least - 1}").exit_code == 2
    }
  })
}

test "a huge number is either refused or works" with scenarios {
  with_files(() => {
    expect run_command("pair batch.csv --order {Int.max_value()}").exit_code == 2
    huge = 1_000_000_000_000
    expect pairs_in(
      run_command("pair batch.csv -n {huge} --quick {huge} --fine {huge}").stdout
    ).size == 2
  })
}

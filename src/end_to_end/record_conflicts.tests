// A record that other runs use, or that something else writes to or links to.
import file_details
import io
import sim
import tasks
import server/scenarios { CommandResult, read_file, run_command, write_file }
import ../main { small_batch, with_files }
import ../record { header }
import ./helpers {
  check_record, earlier_lines, is_saving, next_order, pairs_in, recorded_lines, recorded_pairs,
  refusal, saving_early, slow_order, start_slow_order, with_earlier_order,
}

const in_use = refusal("record.csv: another run is using it")

test "a record is in use until its run ends, even by a kill" with scenarios {
  with_files(() => {
    process = start_slow_order(saving_early)
    before = read_file("record.csv")
    expect run_command("{slow_order} {saving_early}") == in_use
      and read_file("record.csv") == before

    process.signal(:kill)
    expect process.wait_for_exit(1s) is not none
    expect recorded_pairs() == ["pair spring A1 with wheel A1"]
    expect pairs_in(run_command("pair batch.csv -n 2 --record record.csv").stdout)
      == ["pair spring A2 with wheel B1"]
  })
}

test "runs that overlap never share a part" with scenarios {
  with_earlier_order(() => {
    command = "{next_order} -n 1 --hold 0 --quick-time 0s --fine-time 0s"
    results = simulate(only: [], () => tasks.map_index(3, _ => run_command(command)))
    filled = results.count(result => result.exit_code == 0)
    expect filled + results.count(result => result == in_use) == 3
    expect filled > 0 and recorded_pairs().size == 1 + filled
    check_record(results.map(result => result.stdout))
  })
}

test "a run that's paused at any step can't be overtaken by another" with scenarios {
  with_earlier_order(() => {
    command = "{next_order} -n 1 --quick 1 --fine 1"
    scenarios.check_concurrent(command, command, busy: ["another run is using it"])
  })
}

// Runs `meddle` between two of a run's saves, and checks that the second one fails.
fn check_that_next_save_fails(meddle: fn()) {
  process = start_slow_order(saving_early)
  meddle()
  (printed, theirs) = (process.stdout(), read_file("record.csv"))

  expect process.wait_for_exit(4h) == 3
  expect process.stderr().contains(`the record couldn't be saved: "record.csv"`)
  expect process.stdout() == printed and read_file("record.csv") == theirs
}

test "a record that's written to during a run is left as it was written" with scenarios {
  with_files(() => check_that_next_save_fails(() => {
    ours = read_file("record.csv") else panic("a pair has been saved")
    write_file(
      "record.csv",
      each(
        "{header}\n{earlier_lines.join("\n")}\n",
        "{ours}wheel,z9,quick,99.9000,100.1000,\n",
        ours.replace("A1", "A9"),
      ),
    )
  }))
}

// An order that saves each pair as it's made, and takes its readings in a fixed order.
fn short_order(pairs: Int = 2, record: Str = "record.csv") -> Text {
  "pair batch.csv -n {pairs} --record {record} --quick-error 0.1 --hold 0 --quick 1 --fine 1"
}

const most_file_operations = 100

// Runs `short_order`, and calls `meddle` before one of its file operations, each in turn. Returns
// none for the operations that the run doesn't reach.
fn run_with_meddling<T: Owned>(meddle: concurrent fn() -> T) -> (CommandResult, T)? {
  operation = each(1..=most_file_operations)
  (result, seen) =
    sim.pause_at_file_operation(operation, 1m, () => run_command(short_order()), _ => meddle())
  if operation == most_file_operations { expect seen is none }
  (result, try seen)
}

test "whenever a line is added to the record, only a save that's under way can lose it"
    with scenarios {
  added = "wheel,z8,quick,99.9000,100.1000,"
  with_earlier_order(() => {
    (result, was_saving) = run_with_meddling(() => {
      write_file("record.csv", "{read_file("record.csv") else ""}{added}\n")
      is_saving()
    }) else return

    expect was_saving or recorded_lines().has(added)
    check_record([result.stdout])
  })
}

fn link_record(is_hard: Bool = true) {
  scenarios.main_host().run_function(() => {
    {
      if is_hard {
        file_details.make_hard_link("record.csv", "link.csv")
      } else {
        file_details.make_symlink("record.csv", "link.csv")
      }
    } catch e {
      panic("it failed: {e}")
    }
  })
}

test "a record with a hard link is refused by either name, and left alone" with scenarios {
  (text, name) = (each("", "{header}\n", "damaged"), each("record.csv", "link.csv"))
  with_files(small_batch, text, () => {
    link_record()
    expect run_command("pair batch.csv -n 1 --verbose --record {name}")
      == refusal("{name}: it has more than one hard link")
    scenarios.main_host().run_function(() => {
      expect io.is_same_file("record.csv", "link.csv") and io.read_text("link.csv") == text
    })
  })
}

test "a hard link that's made during a run fails its next save, and stops any other run"
    with scenarios {
  with_files(() => check_that_next_save_fails(() => {
    link_record()
    expect run_command("pair batch.csv -n 1 --record link.csv")
      == refusal("link.csv: it has more than one hard link")
  }))
}

test "whenever the record gets a second name, orders by the two names share no part"
    with scenarios {
  is_hard = each(true, false)
  with_earlier_order(() => {
    (first, was_saving) = run_with_meddling(() => {
      link_record(is_hard)
      is_saving()
    }) else return

    // A hard link that lands during a save can end up as a copy.
    if is_hard and was_saving { return }
    second = run_command(short_order(1, "link.csv"))
    expect second.exit_code == if is_hard { 2 } else { 0 }
    check_record([first.stdout, second.stdout])
  })
}

import cli
import io
import random
import system
import ./batch { Percent }
import ./interrupt { run_until_signal }
import ./ledger { Kind }
import ./locked_file { HardLinked }
import ./pairing
import ./record_file { RecordFile, Unsaved }

// Pairs watch springs with balance wheels.
type Command =
  | pair(batch: cli.FileOrDash, pairing.Options)  // measure a batch, and pair its parts
  | sample(Sample)                                // print a made-up batch

data Sample {
  springs: Size = 48,    // how many springs
  wheels: Size = 48,     // how many wheels
  spread: Spread = 0.5,  // the standard deviation, in percent of nominal
  seed: Int = 1,         // the same seed gives the same batch
}

type Spread = Percent where 0 <= it <= 100, "must be from 0 to 100"

Command is cli.Cli
Sample is cli.Cli { spread as "--spread PERCENT" }

fn pair(file: cli.FileOrDash, options: pairing.Options) -> u8 {
  bytes = io.reader_or_stdin(file.path()).read_all() catch e { return io.report(2, "pairer: {e}") }
  text = bytes.utf8() else return report_bad_batch(file, "it isn't UTF-8")
  specimens = batch.parse(text) catch e { return report_bad_batch(file, "{e}") }
  var record: RecordFile? = none
  if options.record is some(name) {
    record = record_file.open(name.path()) catch e {
      return match e {
        io.Error { reason: :busy, .. } => report_bad_record(name, "another run is using it")
        io.Error(cause) => io.report(2, "pairer: {cause}")
        else => report_bad_record(name, "{e}")
      }
    }
  }

  run_until_signal(interrupt => {
    is_filled = pairing.run(specimens, options, edit record, interrupt) catch e {
      return match e {
        io.Error(cause) => report_lost_output(cause)
        Unsaved(unsaved) => report_unsaved("{unsaved.cause}")
        HardLinked(linked) => report_unsaved("\"{linked.name}\": {linked}")
      }
    }

    if is_filled { u8(0) } else { 1 }
  })
}

fn sample(options: Sample) -> u8 {
  var rng = random.new(options.seed)
  io.with_stdout(add => {
    add("{batch.header}\n")
    for (kind, count) in [(Kind.spring, options.springs), (Kind.wheel, options.wheels)] {
      for index in 0..count {
        add("{batch.sample_line(kind, index, options.spread, edit rng)}\n")
      }
    }
  }) catch e {
    return report_lost_output(e)
  }

  0
}

fn report_bad_batch(file: cli.FileOrDash, problem: Str) -> u8 {
  io.report(2, "pairer: {file}: {system.unquoted_line(problem)}")
}

fn report_bad_record(file: cli.File, problem: Str) -> u8 {
  io.report(2, "pairer: {file}: {system.unquoted_line(problem)}")
}

fn report_unsaved(problem: Str) -> u8 {
  io.report(3, "pairer: the record couldn't be saved: {system.unquoted_line(problem)}")
}

fn report_lost_output(e: io.Error) -> u8 { io.report(3, "pairer: output was lost: {e}") }

fn main() -> u8 {
  command = cli.read<Command>("pairer") catch e { return cli.report(e) }
  match command {
    :pair(file, options) => pair(file, options)
    :sample(options) => sample(options)
  }
}

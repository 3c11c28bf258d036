import cli
import io
import random
import system
import ./batch { Percent, Specimen }
import ./interrupt { Interrupt, run_until_signal }
import ./ledger { Kind }
import ./locked_file { HardLinked }
import ./pairing
import ./record_file { RecordFile, Unsaved }

// Pairs watch springs with balance wheels.
type Command =
  | pair(batch: cli.FileOrDash, pairing.Options)  // measure a batch, and pair its parts
  | sample(Sample)                                // print a made-up batch

data Sample {
  springs: Size = 48,    // how many springs
  wheels: Size = 48,     // how many wheels
  spread: Spread = 0.5,  // the standard deviation, in percent of nominal
  seed: Int = 1,         // the same seed gives the same batch
}

type Spread = Percent where 0 <= it <= 100, "must be from 0 to 100"

Command is cli.Cli
Sample is cli.Cli { spread as "--spread PERCENT" }

// Why the batch or the record can't be used.
data Refusal { reason: LogLine }

fn pair(file: cli.FileOrDash, options: pairing.Options) -> u8 {
  specimens = read_batch(file) catch refusal { return report_refusal(refusal) }
  var record = open_record(options.record) catch refusal { return report_refusal(refusal) }
  run_until_signal(interrupt => run_order(specimens, options, edit record, interrupt))
}

fn read_batch(file: cli.FileOrDash) -> List<Specimen> {
  bytes = io.reader_or_stdin(file.path()).read_all() catch e { fail Refusal { reason: "{e}" } }
  text = bytes.utf8() else fail bad_file("{file}", "it isn't UTF-8")
  batch.parse(text) catch e { fail bad_file("{file}", "{e}") }
}

fn open_record(option: cli.File?) -> RecordFile? {
  file = try option
  record_file.open(file.path()) catch e {
    fail match e {
      io.Error { reason: :busy, .. } => bad_file("{file}", "another run is using it")
      io.Error(cause) => Refusal { reason: "{cause}" }
      else => bad_file("{file}", "{e}")
    }
  }
}

fn bad_file(name: LogLine, problem: Str) -> Refusal {
  Refusal { reason: "{name}: {system.unquoted_line(problem)}" }
}

// Returns the exit code.
fn run_order(
  specimens: [Specimen],
  options: pairing.Options,
  edit record: RecordFile?,
  interrupt: Interrupt?,
) -> u8 {
  is_filled = pairing.run(specimens, options, edit record, interrupt) catch e {
    return match e {
      io.Error(cause) => report_lost_output(cause)
      Unsaved(unsaved) => report_unsaved("{unsaved.cause}")
      HardLinked(linked) => report_unsaved("\"{linked.name}\": {linked}")
    }
  }

  if is_filled { 0 } else { 1 }
}

fn sample(options: Sample) -> u8 {
  var rng = random.new(options.seed)
  io.with_stdout(add => {
    add("{batch.header}\n")
    for (kind, count) in [(Kind.spring, options.springs), (Kind.wheel, options.wheels)] {
      for index in 0..count {
        add("{batch.sample_line(kind, index, options.spread, edit rng)}\n")
      }
    }
  }) catch e {
    return report_lost_output(e)
  }

  0
}

fn report_refusal(refusal: Refusal) -> u8 { io.report(2, "pairer: {refusal.reason}") }

fn report_unsaved(problem: Str) -> u8 {
  io.report(3, "pairer: the record couldn't be saved: {system.unquoted_line(problem)}")
}

fn report_lost_output(e: io.Error) -> u8 { io.report(3, "pairer: output was lost: {e}") }

fn main() -> u8 {
  command = cli.read<Command>("pairer") catch e { return cli.report(e) }
  match command {
    :pair(file, options) => pair(file, options)
    :sample(options) => sample(options)
  }
}

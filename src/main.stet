import cli
import io
import random
import ./batch { Percent }
import ./ledger { Kind }

// Pairs watch springs with balance wheels.
type Command =
  | sample(Sample)  // print a made-up batch

data Sample {
  springs: Size = 48,    // how many springs
  wheels: Size = 48,     // how many wheels
  spread: Spread = 0.5,  // the standard deviation, in percent of nominal
  seed: Int = 1,         // the same seed gives the same batch
}

type Spread = Percent where 0 <= it <= 100, "must be from 0 to 100"

Command is cli.Cli
Sample is cli.Cli { spread as "--spread PERCENT" }

fn sample(options: Sample) -> u8 {
  var rng = random.new(options.seed)
  io.with_stdout(add => {
    add("{batch.header}\n")
    for (kind, count) in [(Kind.spring, options.springs), (Kind.wheel, options.wheels)] {
      for index in 0..count {
        add("{batch.sample_line(kind, index, options.spread, edit rng)}\n")
      }
    }
  }) catch e {
    return io.report(3, "pairer: output was lost: {e}")
  }

  0
}

fn main() -> u8 {
  command = cli.read<Command>("pairer") catch e { return cli.report(e) }
  match command {
    :sample(options) => sample(options)
  }
}

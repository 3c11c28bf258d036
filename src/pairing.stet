// The pair command, which connects the batch file, the planner, the instruments and the output.
import cli
import io
import ./batch { Percent, Specimen }
import ./interrupt { Interrupt }
import ./ledger { Grade, Part }
import ./output { Output }
import ./planner { Order, Planner }
import ./record_file { RecordFile }
import ./simulator { Precision, Simulator }
import ./timing { Tolerance }
import ./workshop { Instruments, ReadingLog }

pub data Options {
  order: Count,                 // how many pairs are wanted
  tolerance: Tolerance = 60,    // how many seconds a day a watch may gain or lose
  hold: Size?,                  // keep at most N pairs tentative, and release the rest early
  time_limit: TimeLimit?,       // stop measuring after TIME, and release the pairs that are ready
  record: cli.File?,            // go on from the readings and pairs in FILE, and add to them
  quick: Count = 3,             // how many quick instruments there are
  quick_error: Margin = 0.05,   // how far off they can be, in percent of nominal
  quick_time: Duration = 20ms,  // how long they take, on average
  fine: Count = 2,              // how many fine instruments there are
  fine_error: Margin = 0.005,   // how far off they can be, in percent of nominal
  fine_time: Duration = 200ms,  // how long they take, on average
  seed: Int = 1,                // the same seed gives the same readings
  verbose: Bool,                // log each measurement and rearrangement on standard error
}
  where fine_error < quick_error, "--fine-error must be below --quick-error",
    can_confirm(fine_error, tolerance),
    "--fine-error is too large to confirm any pair within --tolerance"

// It isn't built on Size, since --help would then give Size's least value.
pub type Count = Int where 1 <= it <= 1 << 56
pub type Margin = Percent where 0 < it <= 100, "must be above 0 and at most 100"
pub type TimeLimit = Duration where it > 0s, "must be above 0"

pub Options is cli.Cli {
  order as "-n --order N",
  record as "--record FILE",
  verbose as "-v --verbose",
  tolerance as "--tolerance SECONDS",
  quick_error as "--quick-error PERCENT",
  fine_error as "--fine-error PERCENT"
}

// Whether a perfect pair of nominal parts would pass. If not, the run would only waste time.
fn can_confirm(error: Margin, tolerance: Tolerance) -> Bool {
  range = simulator.reading(timing.nominal, error.units, 0)
  timing.fits(range, range, tolerance)
}

// Prints each pair as it's released, and then describes the leftovers. Returns whether the order
// was filled.
pub fn run(
  trays: [Specimen],
  options: Options,
  edit record: RecordFile?,
  interrupt: Interrupt?,
) -> Bool {
  rows = unreleased_rows(trays, record)
  specimens = rows.map(row => trays[row])
  output = Output(specimens, options.verbose)
  var planner = new_planner(specimens, options, record)

  time_limit = options.time_limit else forever
  outcome = with Instruments = new_simulator(specimens, rows, options), ReadingLog = output {
    workshop.run(edit planner, patience(options), time_limit, interrupt, (step, ledger) => {
      output.announce(step, ledger, edit record)
    }) catch io.Error(lost_output) {
      // Ctrl-C can end the output's reader too, and the readings still have to be kept.
      output.save(planner.ledger, edit record)
      fail lost_output
    }
  }

  output.finish(outcome, planner.ledger, edit record)
  planner.ledger.released.size == options.order
}

// The parts that take part in this run, by their places in the batch.
fn unreleased_rows(trays: [Specimen], record: RecordFile?) -> List<Size> {
  List<Size>
    .filled_by(trays.size, row => row)
    .filter(row => record?.known.has_released(trays[row]) != true)
}

fn new_planner(specimens: [Specimen], options: Options, record: RecordFile?) -> Planner {
  parts = specimens.map(specimen => record?.known.part(specimen) else Part { kind: specimen.kind })
  Planner.new(parts, instruments(options, specimens.size), Order {
    pairs: options.order,
    tolerance: options.tolerance,
    hold: options.hold,

    // A save is slow, so all the pairs that are due share one.
    release_size: if record is none { 1 } else { options.order },
  })
}

// Instruments beyond one for each part would never be used.
fn instruments(options: Options, part_count: Size) -> List<Grade> {
  List.filled(min(options.quick, part_count), Grade.quick)
    + List.filled(min(options.fine, part_count), Grade.fine)
}

fn new_simulator(specimens: [Specimen], rows: [Size], options: Options) -> Simulator {
  Simulator {
    actual: specimens.map(specimen => specimen.value()),
    rows,
    quick: Precision { error: options.quick_error.units, time: options.quick_time },
    fine: Precision { error: options.fine_error.units, time: options.fine_time },
    seed: options.seed,
  }
}

fn patience(options: Options) -> Duration { max(options.quick_time, options.fine_time) * 10 + 1m }

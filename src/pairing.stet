// The pair command, which connects the batch file, the planner, the instruments and the output.
import cli
import io
import ./batch { Percent, Specimen }
import ./interrupt { Interrupt }
import ./ledger { Grade, Kind, Ledger, Part }
import ./leftovers
import ./planner { Job, Order, Planner }
import ./record_file { RecordFile }
import ./report
import ./simulator { Precision, Simulator }
import ./timing { Tolerance }
import ./workshop { Instruments, ReadingLog }

pub data Options {
  order: Count,                 // how many pairs are wanted
  tolerance: Tolerance = 60,    // how many seconds a day a watch may gain or lose
  hold: Size?,                  // keep at most N pairs tentative, and release the rest early
  time_limit: TimeLimit?,       // stop measuring after TIME, and release the pairs that are ready
  record: cli.File?,            // go on from the readings and pairs in FILE, and add to them
  quick: Count = 3,             // how many quick instruments there are
  quick_error: Margin = 0.05,   // how far off they can be, in percent of nominal
  quick_time: Duration = 20ms,  // how long they take, on average
  fine: Count = 2,              // how many fine instruments there are
  fine_error: Margin = 0.005,   // how far off they can be, in percent of nominal
  fine_time: Duration = 200ms,  // how long they take, on average
  seed: Int = 1,                // the same seed gives the same readings
  verbose: Bool,                // log each measurement and rearrangement on standard error
}
  where fine_error < quick_error, "--fine-error must be below --quick-error",
    can_confirm(fine_error, tolerance),
    "--fine-error is too large to confirm any pair within --tolerance"

// It isn't built on Size, since --help would then give Size's least value.
pub type Count = Int where 1 <= it <= 1 << 56
pub type Margin = Percent where 0 < it <= 100, "must be above 0 and at most 100"
pub type TimeLimit = Duration where it > 0s, "must be above 0"

pub Options is cli.Cli {
  order as "-n --order N",
  record as "--record FILE",
  verbose as "-v --verbose",
  tolerance as "--tolerance SECONDS",
  quick_error as "--quick-error PERCENT",
  fine_error as "--fine-error PERCENT"
}

// Whether a perfect pair of nominal parts would pass. If not, the run would only waste time.
fn can_confirm(error: Margin, tolerance: Tolerance) -> Bool {
  range = simulator.reading(timing.nominal, error.units, 0)
  timing.fits(range, range, tolerance)
}

// Prints each pair as it's released, and then describes the leftovers. Returns whether the order
// was filled.
pub fn run(
  trays: [Specimen],
  options: Options,
  edit record: RecordFile?,
  interrupt: Interrupt?,
) -> Bool {
  rows = List<Size>
    .filled_by(trays.size, row => row)
    .filter(row => record?.known.has_released(trays[row]) != true)
  specimens = rows.map(row => trays[row])
  positions = specimens.map(specimen => Text(specimen.position))
  order = Order {
    pairs: options.order,
    tolerance: options.tolerance,
    hold: options.hold,

    // A save is slow, so all the pairs that are due share one.
    release_size: if record is none { 1 } else { options.order },
  }

  var planner = Planner.new(
    specimens.map(specimen => record?.known.part(specimen) else Part { kind: specimen.kind }),
    instruments(options, specimens.size),
    order,
  )

  time_limit = options.time_limit else forever
  log = StderrLog { specimens, is_verbose: options.verbose }
  outcome = with Instruments = new_simulator(specimens, rows, options), ReadingLog = log {
    workshop.run(edit planner, patience(options), time_limit, interrupt, (step, ledger) => {
      match step {
        :pair(chain) => if options.verbose { io.print_error(report.chain_line(chain, positions)) }
        :release(pairs) => {
          save(edit record, specimens, ledger)
          for pair in pairs {
            // Without a record, a release begins with its printing, so the log mustn't hold that
            // up.
            print(report.pair_line(pair, ledger, positions))
            if options.verbose { io.print_error(report.release_line(pair, positions)) }
          }
        }
      }
    }) catch io.Error(lost_output) {
      // Ctrl-C can end the output's reader too, and the readings still have to be kept.
      save(edit record, specimens, planner.ledger)
      fail lost_output
    }
  }

  save(edit record, specimens, planner.ledger)
  var summary = report.summary(planner.ledger, outcome.ending)
  if record is not none { summary.add(report.new_readings(outcome.readings)) }
  descriptions = Kind.all.map(kind => leftovers.describe(kind, planner.ledger, positions))
  print("\n{summary}\n{descriptions.join("\n")}")
  planner.ledger.released.size == order.pairs
}

type StderrLog { specimens: [Specimen], is_verbose: Bool }

StderrLog is ReadingLog {
  fn started(self, job: Job) {
    if @is_verbose {
      io.print_error(report.take_line(job, @specimens[job.part].name()))
    }
  }
}

fn save(edit record: RecordFile?, specimens: [Specimen], ledger: Ledger) {
  if edit record is some(file) { file.save(specimens, ledger) }
}

// It works after Ctrl-C too, so that the output names each part as either paired or left over.
fn print(text: Str) { as_cleanup(() => io.write_stdout(text)) }

// Instruments beyond one for each part would never be used.
fn instruments(options: Options, part_count: Size) -> List<Grade> {
  List.filled(min(options.quick, part_count), Grade.quick)
    + List.filled(min(options.fine, part_count), Grade.fine)
}

fn new_simulator(specimens: [Specimen], rows: [Size], options: Options) -> Simulator {
  Simulator {
    actual: specimens.map(specimen => specimen.value()),
    rows,
    quick: Precision { error: options.quick_error.units, time: options.quick_time },
    fine: Precision { error: options.fine_error.units, time: options.fine_time },
    seed: options.seed,
  }
}

fn patience(options: Options) -> Duration { max(options.quick_time, options.fine_time) * 10 + 1m }

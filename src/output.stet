// All that leaves a run: what it saves in the record, prints and logs.
import io
import ./batch { Specimen }
import ./ledger { Kind, Ledger, Pair }
import ./leftovers
import ./planner { Job, Step }
import ./record_file { RecordFile }
import ./report
import ./workshop { Outcome, ReadingLog }

pub type Output { specimens: [Specimen], positions: List<Text>, is_verbose: Bool }

// `specimens` are the ledger's parts.
pub fn Output.new(specimens: [Specimen], is_verbose: Bool) -> Output {
  Output { specimens, positions: specimens.map(specimen => Text(specimen.position)), is_verbose }
}

pub Output is ReadingLog {
  fn started(self, job: Job) {
    if @is_verbose {
      io.print_error(report.take_line(job, @specimens[job.part].name()))
    }
  }
}

pub fn Output.announce(self, step: Step, ledger: Ledger, edit record: RecordFile?) {
  match step {
    :pair(chain) => if @is_verbose { io.print_error(report.chain_line(chain, @positions)) }
    :release(pairs) => @release(pairs, ledger, edit record)
  }
}

fn Output.release(self, pairs: [Pair], ledger: Ledger, edit record: RecordFile?) {
  // Rule 2. A pair is saved before it's printed.
  claim before print(_) { Output.save returned _ }

  @save(ledger, edit record)
  for pair in pairs {
    // Without a record, a release begins with its printing, so the log mustn't hold that up.
    print(report.pair_line(pair, ledger, @positions))
    if @is_verbose { io.print_error(report.release_line(pair, @positions)) }
  }
}

// Saves the last readings, and prints the summary and the leftovers.
pub fn Output.finish(self, outcome: Outcome, ledger: Ledger, edit record: RecordFile?) {
  @save(ledger, edit record)
  var summary = report.summary(ledger, outcome.ending)
  if record is not none { summary.add(report.new_readings(outcome.readings)) }
  descriptions = Kind.all.map(kind => leftovers.describe(kind, ledger, @positions))
  print("\n{summary}\n{descriptions.join("\n")}")
}

pub fn Output.save(self, ledger: Ledger, edit record: RecordFile?) {
  if edit record is some(file) { file.save(@specimens, ledger) }
}

// It works after Ctrl-C too, so that the output names each part as either paired or left over.
fn print(text: Str) { as_cleanup(() => io.write_stdout(text)) }

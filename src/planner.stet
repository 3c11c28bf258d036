// Decides what to measure, pair and release next. It never waits, and knows only what the
// instruments have reported.
import ./chains
import ./ledger { Grade, InstrumentId, Kind, Ledger, Pair, PartId }
import ./timing { Range, Tolerance }

pub data Order {
  pairs: Size,
  tolerance: Tolerance,
  hold: Size? = none,  // The most tentative pairs to keep from assembly, if there's a limit.
}

pub data Job { part: PartId, instrument: InstrumentId, grade: Grade }

pub type Step = measure(Job) | pair(chain: List<Pair>) | release(Pair)

pub type Planner {
  pub readonly books: Ledger,
  instruments: List<Grade>,
  hold: Size?,
  unsent: Deque<PartId>,
}

pub fn Planner.new(kinds: [Kind], instruments: [Grade], order: Order) -> Planner {
  Planner {
    books: Ledger.new(kinds, instruments.size, order.tolerance, order.pairs),
    instruments,
    hold: order.hold,
    unsent: alternate(kinds),
  }
}

// Takes springs and wheels in turn, so that pairs can form from the start.
fn alternate(kinds: [Kind]) -> Deque<PartId> {
  var springs = List<PartId>(), wheels = List<PartId>(), both = Deque<PartId>()
  for id, kind in kinds {
    if kind is :spring { springs.push(id) } else { wheels.push(id) }
  }

  for turn in 0..max(springs.size, wheels.size) {
    if springs.get(turn) is some(id) { both.push_back(id) }
    if wheels.get(turn) is some(id) { both.push_back(id) }
  }

  both
}

// Takes in the result of a job, which is none if the instrument didn't answer.
pub fn Planner.record(edit self, job: Job, reading: Range?) {
  require @books.loads[job.instrument] == job.part

  match reading {
    some(range) => @books.record(job.instrument, job.grade, range)
    none => @books.give_up_on(job.instrument)
  }
}

// Does all that can be done before the next result. The run is over if no job is left after it.
pub fn Planner.advance(edit self) -> List<Step> {
  var steps = List<Step>()
  @make_pairs(edit steps)
  if @hold is some(limit) { @release_beyond(limit, edit steps) }
  if @books.shortfall() > 0 {
    @start_first_readings(edit steps)
    @start_second_readings(edit steps)
  }

  if not @is_waiting() {
    for pair in @books.tentative_pairs() { @release(pair, edit steps) }
  }

  steps
}

pub fn Planner.is_waiting(self) -> Bool { @busy_count(:quick) + @busy_count(:fine) > 0 }

fn Planner.make_pairs(edit self, edit steps: List<Step>) {
  while @books.shortfall() > 0 and chains.find_sure(@books) is some(chain) {
    chains.apply(edit @books, chain)
    steps.push(:pair(chain))
  }
}

// Releases the most closely matched pairs, until only `limit` are left or the rest are being
// measured.
fn Planner.release_beyond(edit self, limit: Size, edit steps: List<Step>) {
  tentative = @books.tentative_pairs()
  if tentative.size <= limit { return }

  ready = tentative
    .filter(
      pair => @books.parts[pair.spring].place is :tray and @books.parts[pair.wheel].place is :tray
    )
    .sorted_by(
      pair => (
        @books.parts[pair.spring].range.middle() - @books.parts[pair.wheel].range.middle()
      ).abs()
    )
  for pair in ready.first_items(tentative.size - limit) { @release(pair, edit steps) }
}

fn Planner.release(edit self, pair: Pair, edit steps: List<Step>) {
  @books.release(pair)
  steps.push(:release(pair))
}

// The fine instruments only take new parts if all the quick ones have failed.
fn Planner.start_first_readings(edit self, edit steps: List<Step>) {
  grade: Grade = if @find_idle(:quick) is none and @busy_count(:quick) == 0 {
    :fine
  } else {
    :quick
  }

  while @find_idle(grade) is some(instrument) and @unsent.pop_front() is some(part) {
    @send(part, instrument, edit steps)
  }
}

// Each fine reading is after one more pair, so it's only started for a pair that the order would
// still lack if all the unmeasured parts paired off, and all the fine readings under way succeeded.
fn Planner.start_second_readings(edit self, edit steps: List<Step>) {
  lacking = @books.shortfall() - min(@unmeasured_count(:spring), @unmeasured_count(:wheel))
  while @busy_count(:fine) < lacking and @find_idle(:fine) is some(instrument) {
    chain = chains.find_hopeful(@books) else return
    @send(most_doubtful(@books, chain), instrument, edit steps)
  }
}

// Picks one part from the chain's borderline pairs, since its reading may settle the matter.
fn most_doubtful(books: Ledger, chain: [Pair]) -> PartId {
  chain
      .filter(
        pair => not timing.fits(
          books.parts[pair.spring].range,
          books.parts[pair.wheel].range,
          books.tolerance,
        )
      )
      .flat_map(pair => [pair.spring, pair.wheel])
      .filter(id => books.parts[id].grade == :quick)
      .max_by(id => books.parts[id].range.width())
    else panic("the sure chains were all used, so this one has a borderline pair")
}

fn Planner.send(edit self, part: PartId, instrument: InstrumentId, edit steps: List<Step>) {
  @books.send(part, instrument)
  steps.push(:measure(Job { part, instrument, grade: @instruments[instrument] }))
}

fn Planner.find_idle(self, grade: Grade) -> InstrumentId? {
  for instrument, load in @books.loads {
    if load is none and @instruments[instrument] == grade { return instrument }
  }

  none
}

fn Planner.busy_count(self, grade: Grade) -> Int {
  var count = 0
  for instrument, load in @books.loads {
    if @instruments[instrument] == grade and load is some(id) and @books.parts[id].fault is none {
      count += 1
    }
  }

  count
}

fn Planner.unmeasured_count(self, kind: Kind) -> Int {
  @books.parts.count(part => part.kind == kind and part.grade is none and part.fault is none)
}

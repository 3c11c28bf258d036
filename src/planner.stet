// Decides what to measure, pair and release next. It knows only what the instruments have reported.
//
// It passes each step to `announce` as soon as it's made. It asks `may_go_on` after each pairing
// and each job, and before each release, and a method that's told to stop returns false.
part planner_terms, proofs/planner

import ./chains
import ./ledger { Grade, InstrumentId, Kind, Ledger, Pair, Part, PartId }
import ./outlook
import ./timing { Range, Tolerance }

pub data Order {
  pairs: Size,
  tolerance: Tolerance,
  hold: Size? = none,  // The most tentative pairs to keep from assembly, if there's a limit.
  release_size: ReleaseSize = 1,  // The most pairs in one release.
}

pub type ReleaseSize = Size where it >= 1

pub data Job { part: PartId, instrument: InstrumentId, grade: Grade }

pub type Step =
  | pair(chain: List<Pair>)     // These pairs are now tentative.
  | release(pairs: List<Pair>)  // These go to assembly together, and no stop comes between them.

pub type Planner {
  pub readonly ledger: Ledger,
  instruments: List<Grade>,
  hold: Size?,
  release_size: ReleaseSize,
  unsent: Deque<PartId>,
}
  claim @instruments.size == @ledger.loads.size

  // There are never more pairs than the order has room for.
  claim @ledger.released.size + @ledger.tentative_count() <= @ledger.order

  // Each part that's waiting for its first reading is in the queue, once.
  claim @unsent.items().all_distinct(id => id)
  claim every id in @unsent { id < @ledger.parts.size and is_unsent(@ledger.parts[id]) }
  claim every id, part in @ledger.parts {
    if is_unsent(part) { @unsent.items().has(id) }
  }

  claim every pub method { @hold == old @hold }

spec fn is_unsent(part: Part) -> Bool { part.grade is none and part.place is :tray }

pub fn Planner.new(parts: [Part], instruments: [Grade], order: Order) -> Planner {
  require parts.all(part => part.can_start())
  claim result.ledger.order == order.pairs and result.ledger.tolerance == order.tolerance
  claim result.hold == order.hold and result.ledger.released.is_empty()
  claim result.ledger.parts == parts

  Planner {
    ledger: Ledger.new(parts, instruments.size, order.tolerance, order.pairs),
    instruments,
    hold: order.hold,
    release_size: order.release_size,
    unsent: alternate(parts),
  }
}

// Takes the unmeasured springs and wheels in turn, so that pairs can form from the start.
fn alternate(parts: [Part]) -> Deque<PartId> {
  claim result.items().all_distinct(id => id)
  claim every id: PartId {
    result.items().has(id) == (id < parts.size and parts[id].grade is none)
  }

  var springs = List<PartId>(), wheels = List<PartId>(), both = Deque<PartId>()
  for id, part in parts {
    invariant springs.all_distinct(each_id => each_id) and wheels.all_distinct(each_id => each_id)
    invariant every other: PartId {
      springs.has(other)
        == (other < id and parts[other].kind is :spring and parts[other].grade is none)
    }

    invariant every other: PartId {
      wheels.has(other)
        == (other < id and parts[other].kind is :wheel and parts[other].grade is none)
    }

    if part.grade is not none { continue }
    if part.kind is :spring { springs.push(id) } else { wheels.push(id) }
  }

  for turn in 0..max(springs.size, wheels.size) {
    invariant every id: PartId {
      both.items().has(id)
        == (springs[..min(turn, springs.size)].has(id) or wheels[..min(turn, wheels.size)].has(id))
    }

    if springs.get(turn) is some(id) { both.push_back(id) }
    if wheels.get(turn) is some(id) { both.push_back(id) }
  }

  both
}

// Takes in the result of a job, which is none if the instrument didn't answer.
pub fn Planner.receive(edit self, job: Job, reading: Range?) {
  require @ledger.loads[job.instrument] == job.part
  claim never panics
  claim @ledger.released == old @ledger.released

  // The result goes to the job's part, whose range narrows to it unless the two disagree.
  claim match reading {
    some(range) => @ledger.parts[job.part].grade == job.grade
      and match (old @ledger.parts[job.part].range).overlap(range) {
        some(narrowed) => @ledger.parts[job.part].range == narrowed
          and @ledger.parts[job.part].fault == old @ledger.parts[job.part].fault
        none => @ledger.parts[job.part].fault == :readings_disagree
      }
    none => @ledger.parts[job.part].fault == :no_answer
  }

  // No other part is narrowed, regraded or set aside.
  claim @ledger.parts.size == old @ledger.parts.size and every id, part in @ledger.parts {
    id == job.part or is_known_alike(part, (old @ledger.parts)[id])
  }

  match reading {
    some(range) => @ledger.receive(job.instrument, job.grade, range)
    none => @ledger.give_up_on(job.instrument)
  }
}

// Takes back a job that was never started.
pub fn Planner.call_off(edit self, job: Job) {
  require @ledger.loads[job.instrument] == job.part and @ledger.parts[job.part].fault is none
  claim never panics
  claim @ledger.released == old @ledger.released
  claim @ledger.parts == (old @ledger.parts).with_item_at(job.part, Part {
    ..(old @ledger.parts)[job.part],
    place: :tray,
  })

  @ledger.call_off(job.instrument)
  if @ledger.parts[job.part].grade is none { @unsent.push_front(job.part) }
}

// Does all that can be done before the next result, and adds the readings that it wants to `jobs`.
// The run is over if the planner isn't waiting after it.
// `planning_comes_to_an_end` shows that every request passes the ledger's checks.
pub fn Planner.advance<E>(
  edit self,
  edit jobs: List<Job>,
  may_go_on: fn() -> Bool,
  announce: fn(Step, Ledger) fails E,
) -> Bool {
  // The steps name just the pairs that the ledger has released, each once and in its order.
  claim (old @ledger.released).is_prefix_of(@ledger.released)
  claim if succeeds { has_announced(@ledger.released[old @ledger.released.size..]) }

  // It makes up no reading and sets no part aside, either of which would empty the rules below.
  claim @ledger.parts.size == old @ledger.parts.size
    and every id, part in @ledger.parts { is_known_alike(part, (old @ledger.parts)[id]) }

  // Every reading has to meet the conditions on `send`.
  claim never uses Ledger.send except [send]

  // And every release has to keep the rule on `release`.
  claim never uses Ledger.release except [Planner.release]

  // Rule 5. If the run ends short, no measuring would let two of the leftovers make a pair.
  claim if succeeds and result and @has_ended_short() {
    every pair: Pair {
      not (is_on_tray(@ledger, pair) and could_pair(@ledger, pair))
    }
  }

  // And if none was released early, no other way of pairing the whole batch could give more.
  claim if succeeds
      and result
      and @has_ended_short()
      and @hold is none
      and (old @ledger.released).is_empty() {
    every pairs: List<Pair> {
      if could_all_pair(@ledger, pairs) { pairs.size <= @ledger.released.size }
    }
  }

  // Without a limit on held pairs, they all wait for the end, and then none is left behind.
  claim if @is_waiting() {
    @hold is not none or @ledger.released == old @ledger.released
  }

  claim if succeeds and result and not @is_waiting() { @ledger.tentative_count() == 0 }

  // It only stops early when it's told to.
  claim if succeeds and not result { was_told_to_stop() }

  if not @make_pairs(may_go_on, announce) { return false }
  spec paired = @ledger
  if @hold is some(limit) and not @release_beyond(limit, may_go_on, announce) { return false }
  if @ledger.shortfall() > 0 {
    if not @start_first_readings(edit jobs, may_go_on) { return false }
    proof chains.moves_make_no_chain(paired, @ledger)
    if not @start_second_readings(edit jobs, may_go_on) { return false }
  }

  if not @is_waiting() {
    spec (measured, is_short) = (@ledger, @ledger.shortfall() > 0 and @has_idle_fine())

    // With nothing being measured, the search for a hopeful chain saw every part.
    prove if is_short { is_exhausted(measured) }

    if not @release(@ledger.tentative_pairs(), may_go_on, announce) { return false }
    prove @ledger.tentative_count() == 0 and not is_measuring(@ledger)
    proof if is_short { nothing_more_could_pair(measured, @ledger) }
  }

  true
}

// Gives up on the readings under way, when time has run out. Their parts can't go to assembly, so
// any partners that they had are left single.
fn Planner.stop_waiting(edit self) {
  claim never panics
  claim not is_measuring(@ledger)
  claim @ledger.released == old @ledger.released and @ledger.loads == old @ledger.loads

  // Only the parts that are in instruments are set aside.
  claim @ledger.parts.size == old @ledger.parts.size
    and every id, part in @ledger.parts { is_alike_but_for_time((old @ledger.parts)[id], part) }

  for instrument in 0..@ledger.loads.size {
    invariant @ledger.parts.size == old @ledger.parts.size
      and every id, part in @ledger.parts { is_alike_but_for_time((old @ledger.parts)[id], part) }
    invariant every at in 0..instrument { not is_busy(@ledger, at) }

    if @ledger.loads[instrument] is some(id) and @ledger.parts[id].fault is none {
      @ledger.give_up_on(instrument, :out_of_time)
    }
  }
}

// Ends the run without another reading, and releases all the pairs that can be made.
pub fn Planner.finish<E>(
  edit self,
  may_go_on: fn() -> Bool,
  announce: fn(Step, Ledger) fails E,
) -> Bool {
  claim never uses Ledger.release except [Planner.release]
  claim (old @ledger.released).is_prefix_of(@ledger.released)
  claim if succeeds { has_announced(@ledger.released[old @ledger.released.size..]) }
  claim if succeeds and not result { was_told_to_stop() }

  // Rule 6. No part goes to an instrument, and nothing is left to wait for or to release.
  claim @ledger.loads == old @ledger.loads and not is_measuring(@ledger)
  claim if succeeds and result { @ledger.tentative_count() == 0 }

  // It makes up no reading, and only sets aside the parts that are in instruments.
  claim @ledger.parts.size == old @ledger.parts.size and every id, part in @ledger.parts {
    was = (old @ledger.parts)[id]
    is_known_alike(part, Part { ..was, fault: part.fault })
      and (part.fault == was.fault or was.place is :instrument(_))
  }

  // Rule 5. If the order is short, no two of the leftovers fit as they are.
  claim if succeeds and result and @ledger.released.size < @ledger.order {
    every pair: Pair { not (is_on_tray(@ledger, pair) and is_sure(@ledger, pair)) }
  }

  // And if none was released early, no other way of pairing what's been measured could give more.
  claim if succeeds
      and result
      and @ledger.released.size < @ledger.order
      and (old @ledger.released).is_empty() {
    every pairs: List<Pair> {
      if are_all_sure(@ledger, pairs) { pairs.size <= @ledger.released.size }
    }
  }

  @stop_waiting()
  if not @make_pairs(may_go_on, announce) { return false }
  spec paired = @ledger
  if not @release(@ledger.tentative_pairs(), may_go_on, announce) { return false }
  proof if paired.shortfall() > 0 { nothing_more_is_sure(paired, @ledger) }
  true
}

pub fn Planner.is_waiting(self) -> Bool {
  claim never panics
  claim result == is_measuring(@ledger)

  prove every at in 0..@instruments.size {
    if is_busy(@ledger, at) { busy(@ledger, @instruments, @instruments[at]) > 0 }
  }

  @busy_count(:quick) + @busy_count(:fine) > 0
}

// Pairs the parts as they're known now, which takes seconds if there are thousands.
pub fn Planner.make_pairs<E>(
  edit self,
  may_go_on: fn() -> Bool,
  announce: fn(Step, Ledger) fails E,
) -> Bool {
  claim chains.differ_in_partners(old @ledger, @ledger)
  claim before tell(_, step, _) { step is :pair(_) }
  claim if succeeds { has_announced([]) }
  claim if succeeds and result { @ledger.shortfall() == 0 or has_all_sure_pairs(@ledger) }
  claim if succeeds and not result { was_told_to_stop() }

  loop {
    decreases @ledger.shortfall()

    chain = @make_pair() else return true
    _ = tell(announce, :pair(chain), @ledger)
    if not ask(may_go_on) { return false }
  }
}

// Makes one more tentative pair, if the order needs it and no reading is needed. Returns its chain.
fn Planner.make_pair(edit self) -> List<Pair>? {
  claim never panics
  claim terminates
  claim chains.differ_in_partners(old @ledger, @ledger)
  claim if result is none {
    @ledger.shortfall() == 0 or has_all_sure_pairs(@ledger)
  } else {
    @ledger.shortfall() == old @ledger.shortfall() - 1
  }

  if @ledger.shortfall() == 0 { return none }
  chain = try chains.find_sure(@ledger)
  chains.apply(edit @ledger, chain)
  chain
}

// Releases the most closely matched pairs, until only `limit` are left or the rest are being
// measured.
fn Planner.release_beyond<E>(
  edit self,
  limit: Size,
  may_go_on: fn() -> Bool,
  announce: fn(Step, Ledger) fails E,
) -> Bool {
  claim chains.have_only_moved(old @ledger, @ledger)
    and @ledger.shortfall() == old @ledger.shortfall()
  claim (old @ledger.released).is_prefix_of(@ledger.released)
  claim if succeeds { has_announced(@ledger.released[old @ledger.released.size..]) }
  claim if succeeds and not result { was_told_to_stop() }

  tentative = @ledger.tentative_pairs()
  if tentative.size <= limit { return true }

  ready = tentative
    .filter(
      pair => @ledger.parts[pair.spring].place is :tray and @ledger.parts[pair.wheel].place is :tray
    )
    .sorted_by(
      pair => (
        @ledger.parts[pair.spring].range.middle() - @ledger.parts[pair.wheel].range.middle()
      ).abs()
    )
  @release(ready.first_items(tentative.size - limit), may_go_on, announce)
}

// Releases the pairs that are due, in this order, `release_size` at a time.
fn Planner.release<E>(
  edit self,
  due: [Pair],
  may_go_on: fn() -> Bool,
  announce: fn(Step, Ledger) fails E,
) -> Bool {
  proved require are_ready(@ledger, due)
  claim chains.have_only_moved(old @ledger, @ledger)
    and @ledger.shortfall() == old @ledger.shortfall()
  claim @ledger.loads == old @ledger.loads and (old @ledger.released).is_prefix_of(@ledger.released)
  claim if succeeds { has_announced(@ledger.released[old @ledger.released.size..]) }
  claim if succeeds and result { @ledger.released == old @ledger.released + due }
  claim if succeeds and not result { was_told_to_stop() }

  // Rule 9. A release only begins if it may go on, and it has asked since the last step.
  claim before Ledger.release(_, _) { last ask returned true }
  claim before Ledger.release(_, _) {
    after tell returned _ { ask called }
  }

  var done = 0
  while done < due.size {
    invariant 0 <= done <= due.size and has_announced(due[..done])
    invariant @ledger.released == old @ledger.released + due[..done]
    invariant are_ready(@ledger, due[done..])
    decreases due.size - done

    if not ask(may_go_on) { return false }
    pairs = due[done..].first_items(@release_size)
    spec before = @ledger
    release_in_ledger(edit @ledger, pairs)
    proof later_pairs_stay_ready(before, @ledger, due[done..], pairs.size)
    _ = tell(announce, :release(pairs), @ledger)
    done += pairs.size
  }

  true
}

fn release_in_ledger(edit ledger: Ledger, pairs: [Pair]) {
  proved require are_ready(ledger, pairs) and ledger.shortfall() >= 0
  claim never panics
  claim ledger.released == old ledger.released + pairs and ledger.loads == old ledger.loads
  claim chains.have_only_moved(old ledger, ledger) and ledger.shortfall() == old ledger.shortfall()

  for done, pair in pairs {
    invariant ledger.released == old ledger.released + pairs[..done]
    invariant chains.have_only_moved(old ledger, ledger)
      and ledger.shortfall() == old ledger.shortfall()
    invariant are_ready(ledger, pairs[done..])

    spec before = ledger
    ledger.release(pair)
    proof later_pairs_stay_ready(before, ledger, pairs[done..], 1)
  }
}

// The fine instruments only take new parts if all the quick ones have failed.
fn Planner.start_first_readings(edit self, edit jobs: List<Job>, may_go_on: fn() -> Bool) -> Bool {
  proved require @ledger.shortfall() > 0
  claim chains.have_only_moved(old @ledger, @ledger)
    and @ledger.shortfall() == old @ledger.shortfall()
  claim @ledger.released == old @ledger.released
  claim is_measuring(@ledger) or not @has_idle_fine() or not @ledger.parts.any(is_unmeasured)
  claim if not result { was_told_to_stop() }

  prove if busy(@ledger, @instruments, :quick) > 0 { is_measuring(@ledger) }
  grade: Grade = if @find_idle(:quick) is none and @busy_count(:quick) == 0 {
    :fine
  } else {
    :quick
  }

  while @find_idle(grade) is some(instrument) and @unsent.first() is some(part) {
    invariant chains.have_only_moved(old @ledger, @ledger)
      and @ledger.shortfall() == old @ledger.shortfall()
    invariant @unsent.items().all_distinct(id => id)
    invariant every id in @unsent { id < @ledger.parts.size and is_unsent(@ledger.parts[id]) }
    invariant @ledger.released == old @ledger.released
    invariant is_measuring(@ledger) or @ledger == old @ledger
    decreases @unsent.size

    prove @unsent.items()[0] == part and is_unsent(@ledger.parts[part])
    jobs.push(send(edit @ledger, @instruments, part, instrument))
    @unsent.pop_front()
    if not ask(may_go_on) { return false }
  }

  true
}

// Each fine reading is after one more pair, so it's only started for a pair that the order would
// still lack if all the unmeasured parts paired off, and all the fine readings under way succeeded.
fn Planner.start_second_readings(edit self, edit jobs: List<Job>, may_go_on: fn() -> Bool) -> Bool {
  proved require chains.has_no_chain(@ledger, :sure)
  claim chains.have_only_moved(old @ledger, @ledger)
    and @ledger.shortfall() == old @ledger.shortfall()
  claim @ledger.released == old @ledger.released
  claim if not result { was_told_to_stop() }
  claim is_measuring(@ledger)
    or (@ledger == old @ledger
      and (not @has_idle_fine()
        or @ledger.shortfall() == 0
        or @ledger.parts.any(is_unmeasured)
        or is_exhausted(@ledger)))

  prove if busy(@ledger, @instruments, :fine) > 0 { is_measuring(@ledger) }
  lacking = @ledger.shortfall() - min(@unmeasured_count(:spring), @unmeasured_count(:wheel))
  while @busy_count(:fine) < lacking and @find_idle(:fine) is some(instrument) {
    invariant chains.have_only_moved(old @ledger, @ledger)
      and @ledger.shortfall() == old @ledger.shortfall()
    invariant lacking == unprovided(@ledger) and @ledger.released == old @ledger.released
    invariant is_measuring(@ledger) or @ledger == old @ledger
    decreases @ledger.loads.count(load => load is none)

    proof chains.moves_make_no_chain(old @ledger, @ledger)
    chain = chains.find_hopeful(@ledger) else return true
    part = most_doubtful(@ledger, chain)
    proof a_doubtful_part_could_add_a_pair(@ledger, chain, part)
    jobs.push(send(edit @ledger, @instruments, part, instrument))
    if not ask(may_go_on) { return false }
  }

  true
}

// `ask` and `tell` give the caller's functions names that the claims can use.
fn ask(may_go_on: fn() -> Bool) -> Bool { may_go_on() }

// Returns the pairs that the step releases, since a claim can only list a function's results.
fn tell<E>(announce: fn(Step, Ledger) fails E, take step: Step, ledger: Ledger) -> List<Pair> {
  claim if succeeds { result == released_by(old step) }

  announce(step, ledger)
  match take step {
    :pair(_) => []
    :release(pairs) => pairs
  }
}

// Picks one part from the chain's borderline pairs, since its reading may settle the matter.
fn most_doubtful(ledger: Ledger, chain: [Pair]) -> PartId {
  proved require chains.is_chain(ledger, chain, :possible) and chains.has_no_chain(ledger, :sure)
  claim never panics
  claim is_in_doubt(ledger, chain, result) and chains.is_usable(ledger.parts[result], :possible)

  var doubtful = List<PartId>()
  for done, pair in chain {
    invariant every id in doubtful { is_in_doubt(ledger, chain, id) }
    invariant if doubtful.is_empty() {
      every i in 0..done {
        chains.can_link(ledger, chain[i].spring, chain[i].wheel, :sure)
      }
    }

    (spring, wheel) = (ledger.parts[pair.spring], ledger.parts[pair.wheel])
    if timing.fits(spring.range, wheel.range, ledger.tolerance) { continue }
    if spring.grade == :quick { doubtful.push(pair.spring) }
    if wheel.grade == :quick { doubtful.push(pair.wheel) }
  }

  prove not chains.is_chain(ledger, chain, :sure)
  doubtful.max_by(id => ledger.parts[id].range.width())
    else panic("the sure chains were all used, so this one has a borderline pair")
}

fn send(edit ledger: Ledger, instruments: [Grade], part: PartId, instrument: InstrumentId) -> Job {
  proved require part < ledger.parts.size and ledger.parts[part].place is :tray
  proved require instrument < ledger.loads.size == instruments.size
    and ledger.loads[instrument] is none

  // Rule 4. Nothing is measured once the order can be filled, and a second reading has to be
  // useful.
  proved require ledger.shortfall() > 0
  proved require ledger.parts[part].grade is none
    or (instruments[instrument] is :fine
      and could_add_a_pair(ledger, part)
      and busy(ledger, instruments, :fine) < unprovided(ledger))

  claim never panics
  claim ledger.parts == (old ledger.parts).with_item_at(part, Part {
    ..(old ledger.parts)[part],
    place: :instrument(instrument),
  })

  claim ledger.loads == (old ledger.loads).with_item_at(instrument, part)
  claim chains.have_only_moved(old ledger, ledger) and ledger.shortfall() == old ledger.shortfall()
  claim if (old ledger.parts)[part].fault is none { is_measuring(ledger) }
  claim ledger.released == old ledger.released and unprovided(ledger) == unprovided(old ledger)

  ledger.send(part, instrument)
  Job { part, instrument, grade: instruments[instrument] }
}

fn Planner.find_idle(self, grade: Grade) -> InstrumentId? {
  claim never panics
  claim match result {
    some(at) => at < @instruments.size and @instruments[at] == grade and @ledger.loads[at] is none
    none => every at, load in @ledger.loads { @instruments[at] != grade or load is not none }
  }

  for instrument, load in @ledger.loads {
    if load is none and @instruments[instrument] == grade { return instrument }
  }

  none
}

fn Planner.busy_count(self, grade: Grade) -> Int {
  claim never panics
  claim result == busy(@ledger, @instruments, grade)

  var count = 0
  for instrument, load in @ledger.loads {
    if @instruments[instrument] == grade and load is some(id) and @ledger.parts[id].fault is none {
      count += 1
    }
  }

  count
}

fn Planner.unmeasured_count(self, kind: Kind) -> Int {
  @ledger.parts.count(part => part.kind == kind and part.grade is none and part.fault is none)
}

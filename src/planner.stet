// Decides what to measure, pair and release next. It knows only what the instruments have reported.
//
// It hands each step to `carry_out` as soon as it's decided. It asks `may_go_on` between steps and
// before each release, and a method that's told to stop returns false.
part planner_terms, proofs/planner

import ./chains
import ./ledger { Grade, InstrumentId, Kind, Ledger, Pair, Part, PartId }
import ./outlook
import ./timing { Range, Tolerance }

pub data Order {
  pairs: Size,
  tolerance: Tolerance,
  hold: Size? = none,  // The most tentative pairs to keep from assembly, if there's a limit.

  // Whether the pairs that are due at one time are a single release, or each is one by itself.
  releases_together: Bool = false,
}

pub data Job { part: PartId, instrument: InstrumentId, grade: Grade }

pub type Step = measure(Job) | pair(chain: List<Pair>) | release(Pair)

pub type Planner {
  pub readonly books: Ledger,
  instruments: List<Grade>,
  hold: Size?,
  releases_together: Bool,
  unsent: Deque<PartId>,
}
  claim @instruments.size == @books.loads.size

  // There are never more pairs than the order has room for.
  claim @books.released.size + @books.tentative_count() <= @books.order

  // Each part that's waiting for its first reading is in the queue, once.
  claim @unsent.items().all_distinct(id => id)
  claim every id in @unsent { id < @books.parts.size and is_unsent(@books.parts[id]) }
  claim every id, part in @books.parts {
    if is_unsent(part) { @unsent.items().has(id) }
  }

  claim every pub method { @hold == old @hold }

spec fn is_unsent(part: Part) -> Bool { part.grade is none and part.place is :tray }

pub fn Planner.new(parts: [Part], instruments: [Grade], order: Order) -> Planner {
  require parts.all(part => part.can_start())
  claim result.books.order == order.pairs and result.books.tolerance == order.tolerance
  claim result.hold == order.hold and result.books.released.is_empty()
  claim result.books.parts == parts

  Planner {
    books: Ledger.new(parts, instruments.size, order.tolerance, order.pairs),
    instruments,
    hold: order.hold,
    releases_together: order.releases_together,
    unsent: alternate(parts),
  }
}

// Takes the unmeasured springs and wheels in turn, so that pairs can form from the start.
fn alternate(parts: [Part]) -> Deque<PartId> {
  claim result.items().all_distinct(id => id)
  claim every id: PartId {
    result.items().has(id) == (id < parts.size and parts[id].grade is none)
  }

  var springs = List<PartId>(), wheels = List<PartId>(), both = Deque<PartId>()
  for id, part in parts {
    invariant springs.all_distinct(each_id => each_id) and wheels.all_distinct(each_id => each_id)
    invariant every other: PartId {
      springs.has(other)
        == (other < id and parts[other].kind is :spring and parts[other].grade is none)
    }

    invariant every other: PartId {
      wheels.has(other)
        == (other < id and parts[other].kind is :wheel and parts[other].grade is none)
    }

    if part.grade is not none { continue }
    if part.kind is :spring { springs.push(id) } else { wheels.push(id) }
  }

  for turn in 0..max(springs.size, wheels.size) {
    invariant every id: PartId {
      both.items().has(id)
        == (springs[..min(turn, springs.size)].has(id) or wheels[..min(turn, wheels.size)].has(id))
    }

    if springs.get(turn) is some(id) { both.push_back(id) }
    if wheels.get(turn) is some(id) { both.push_back(id) }
  }

  both
}

// Takes in the result of a job, which is none if the instrument didn't answer.
pub fn Planner.record(edit self, job: Job, reading: Range?) {
  require @books.loads[job.instrument] == job.part
  claim never panics
  claim @books.released == old @books.released

  // The result goes to the job's part, whose range narrows to it unless the two disagree.
  claim match reading {
    some(range) => @books.parts[job.part].grade == job.grade
      and match (old @books.parts[job.part].range).overlap(range) {
        some(narrowed) => @books.parts[job.part].range == narrowed
          and @books.parts[job.part].fault == old @books.parts[job.part].fault
        none => @books.parts[job.part].fault == :readings_disagree
      }
    none => @books.parts[job.part].fault == :no_answer
  }

  // No other part is narrowed, regraded or set aside.
  claim @books.parts.size == old @books.parts.size and every id, part in @books.parts {
    id == job.part or is_known_alike(part, (old @books.parts)[id])
  }

  match reading {
    some(range) => @books.record(job.instrument, job.grade, range)
    none => @books.give_up_on(job.instrument)
  }
}

// Takes back a job that was never started.
pub fn Planner.call_off(edit self, job: Job) {
  require @books.loads[job.instrument] == job.part and @books.parts[job.part].fault is none
  claim never panics
  claim @books.released == old @books.released
  claim @books.parts == (old @books.parts).with_item_at(job.part, Part {
    ..(old @books.parts)[job.part],
    place: :tray,
  })

  @books.call_off(job.instrument)
  if @books.parts[job.part].grade is none { @unsent.push_front(job.part) }
}

// Does all that can be done before the next result. The run is over if no job is left after it.
// `planning_comes_to_an_end` shows that every request passes the ledger's checks.
pub fn Planner.advance<E>(
  edit self,
  may_go_on: fn() -> Bool,
  carry_out: fn(Step, Ledger) fails E,
) -> Bool {
  // The steps name just the pairs that the ledger has released, each once.
  claim (old @books.released).is_prefix_of(@books.released)
  claim if succeeds { has_announced(@books.released[old @books.released.size..]) }

  // It makes up no reading and sets no part aside, either of which would empty the rules below.
  claim @books.parts.size == old @books.parts.size
    and every id, part in @books.parts { is_known_alike(part, (old @books.parts)[id]) }

  // Every reading has to meet the conditions on `send`.
  claim never uses Ledger.send except [send]

  // And every release has to keep the rule on `release`.
  claim never uses Ledger.release except [Planner.release]

  // Rule 6. If the run ends short, no measuring would let two of the leftovers make a pair.
  claim if succeeds and result and @has_ended_short() {
    every pair: Pair { not (is_on_tray(@books, pair) and could_pair(@books, pair)) }
  }

  // And if none was released early, no other way of pairing the whole batch could give more.
  claim if succeeds
      and result
      and @has_ended_short()
      and @hold is none
      and (old @books.released).is_empty() {
    every pairs: List<Pair> {
      if could_all_pair(@books, pairs) { pairs.size <= @books.released.size }
    }
  }

  // Without a limit on held pairs, they all wait for the end, and then none is left behind.
  claim if @is_waiting() { @hold is not none or @books.released == old @books.released }
  claim if succeeds and result and not @is_waiting() { @books.tentative_count() == 0 }

  // It only stops early when it's told to.
  claim if succeeds and not result { was_told_to_stop() }

  if not @make_pairs(may_go_on, carry_out) { return false }
  spec paired = @books
  if @hold is some(limit) and not @release_beyond(limit, may_go_on, carry_out) { return false }
  if @books.shortfall() > 0 {
    if not @start_first_readings(may_go_on, carry_out) { return false }
    proof chains.moves_make_no_chain(paired, @books)
    if not @start_second_readings(may_go_on, carry_out) { return false }
  }

  if not @is_waiting() {
    spec (measured, is_short) = (@books, @books.shortfall() > 0 and @has_idle_fine())

    // With nothing being measured, the search for a hopeful chain saw every part.
    prove if is_short { is_exhausted(measured) }

    if not @release(@books.tentative_pairs(), may_go_on, carry_out) { return false }
    prove @books.tentative_count() == 0 and not is_measuring(@books)
    proof if is_short { nothing_more_could_pair(measured, @books) }
  }

  true
}

// Gives up on the readings under way, when time has run out. Their parts can't go to assembly, so
// any partners that they had are left single.
fn Planner.stop_waiting(edit self) {
  claim never panics
  claim not is_measuring(@books)
  claim @books.released == old @books.released and @books.loads == old @books.loads

  // Only the parts that are in instruments are set aside.
  claim @books.parts.size == old @books.parts.size
    and every id, part in @books.parts { is_alike_but_for_time((old @books.parts)[id], part) }

  for instrument in 0..@books.loads.size {
    invariant @books.parts.size == old @books.parts.size
      and every id, part in @books.parts { is_alike_but_for_time((old @books.parts)[id], part) }
    invariant every at in 0..instrument { not is_busy(@books, at) }

    if @books.loads[instrument] is some(id) and @books.parts[id].fault is none {
      @books.give_up_on(instrument, :out_of_time)
    }
  }
}

// Ends the run without another reading, and releases all the pairs that can be made.
pub fn Planner.finish<E>(
  edit self,
  may_go_on: fn() -> Bool,
  carry_out: fn(Step, Ledger) fails E,
) -> Bool {
  claim never uses Ledger.release except [Planner.release]
  claim (old @books.released).is_prefix_of(@books.released)
  claim if succeeds { has_announced(@books.released[old @books.released.size..]) }
  claim if succeeds and not result { was_told_to_stop() }

  // Rule 9. No part goes to an instrument, and nothing is left to wait for or to release.
  claim @books.loads == old @books.loads and not is_measuring(@books)
  claim if succeeds and result { @books.tentative_count() == 0 }

  // It makes up no reading, and only sets aside the parts that are in instruments.
  claim @books.parts.size == old @books.parts.size and every id, part in @books.parts {
    was = (old @books.parts)[id]
    is_known_alike(part, Part { ..was, fault: part.fault })
      and (part.fault == was.fault or was.place is :instrument(_))
  }

  // Rule 6. If the order is short, no two of the leftovers fit as they are.
  claim if succeeds and result and @books.released.size < @books.order {
    every pair: Pair { not (is_on_tray(@books, pair) and is_sure(@books, pair)) }
  }

  // And if none was released early, no other way of pairing what's been measured could give more.
  claim if succeeds
      and result
      and @books.released.size < @books.order
      and (old @books.released).is_empty() {
    every pairs: List<Pair> {
      if are_all_sure(@books, pairs) { pairs.size <= @books.released.size }
    }
  }

  @stop_waiting()
  if not @make_pairs(may_go_on, carry_out) { return false }
  spec paired = @books
  if not @release(@books.tentative_pairs(), may_go_on, carry_out) { return false }
  proof if paired.shortfall() > 0 { nothing_more_is_sure(paired, @books) }
  true
}

pub fn Planner.is_waiting(self) -> Bool {
  claim never panics
  claim result == is_measuring(@books)

  prove every at in 0..@instruments.size {
    if is_busy(@books, at) { busy(@books, @instruments, @instruments[at]) > 0 }
  }

  @busy_count(:quick) + @busy_count(:fine) > 0
}

// Pairs the parts as they're known now, which takes seconds if there are thousands.
pub fn Planner.make_pairs<E>(
  edit self,
  may_go_on: fn() -> Bool,
  carry_out: fn(Step, Ledger) fails E,
) -> Bool {
  claim chains.differ_in_partners(old @books, @books) and has_announced([])
  claim if succeeds and result { @books.shortfall() == 0 or has_all_sure_pairs(@books) }
  claim if succeeds and not result { was_told_to_stop() }

  loop {
    decreases @books.shortfall()

    chain = @make_pair() else return true
    tell(carry_out, :pair(chain), @books)
    if not ask(may_go_on) { return false }
  }
}

// Makes one more tentative pair, if the order needs it and no reading is needed. Returns its chain.
fn Planner.make_pair(edit self) -> List<Pair>? {
  claim never panics
  claim terminates
  claim chains.differ_in_partners(old @books, @books)
  claim if result is none {
    @books.shortfall() == 0 or has_all_sure_pairs(@books)
  } else {
    @books.shortfall() == old @books.shortfall() - 1
  }

  if @books.shortfall() == 0 { return none }
  chain = try chains.find_sure(@books)
  chains.apply(edit @books, chain)
  chain
}

// Releases the most closely matched pairs, until only `limit` are left or the rest are being
// measured.
fn Planner.release_beyond<E>(
  edit self,
  limit: Size,
  may_go_on: fn() -> Bool,
  carry_out: fn(Step, Ledger) fails E,
) -> Bool {
  claim chains.have_only_moved(old @books, @books) and @books.shortfall() == old @books.shortfall()
  claim (old @books.released).is_prefix_of(@books.released)
  claim if succeeds { has_announced(@books.released[old @books.released.size..]) }
  claim if succeeds and not result { was_told_to_stop() }

  tentative = @books.tentative_pairs()
  if tentative.size <= limit { return true }

  ready = tentative
    .filter(
      pair => @books.parts[pair.spring].place is :tray and @books.parts[pair.wheel].place is :tray
    )
    .sorted_by(
      pair => (
        @books.parts[pair.spring].range.middle() - @books.parts[pair.wheel].range.middle()
      ).abs()
    )
  @release(ready.first_items(tentative.size - limit), may_go_on, carry_out)
}

// The ledger has all the pairs of one release by the first one's step, and they're all carried out.
fn Planner.release<E>(
  edit self,
  pairs: [Pair],
  may_go_on: fn() -> Bool,
  carry_out: fn(Step, Ledger) fails E,
) -> Bool {
  proved require pairs.all_distinct(pair => pair.spring)
  proved require every pair in pairs { is_ready(@books, pair) }
  claim chains.have_only_moved(old @books, @books) and @books.shortfall() == old @books.shortfall()
  claim @books.loads == old @books.loads and (old @books.released).is_prefix_of(@books.released)
  claim if succeeds { has_announced(@books.released[old @books.released.size..]) }
  claim if succeeds and result { @books.released == old @books.released + pairs }
  claim if succeeds and not result { was_told_to_stop() }

  // Rule 14. A release only begins if it may go on, and it has asked since the last step.
  claim before Ledger.release(_, _) { last ask returned true }
  claim before Ledger.release(_, _) {
    after tell returned _ { ask called }
  }

  var first = 0  // The first pair of the release that's being made.
  for done, pair in pairs {
    invariant 0 <= first <= done and has_announced(pairs[..first])
    invariant done < pairs.size or first == done
    invariant @books.released == old @books.released + pairs[..done]
    invariant chains.have_only_moved(old @books, @books)
      and @books.shortfall() == old @books.shortfall()
    invariant every i in done..pairs.size { is_ready(@books, pairs[i]) }

    if done == first and not ask(may_go_on) { return false }

    // The pairs share no wheel either, so the later ones stay ready.
    prove every i in done + 1..pairs.size {
      pairs[i].spring != pair.spring
        and pairs[i].wheel != pair.wheel
        and pairs[i].spring != pair.wheel
        and pairs[i].wheel != pair.spring
    }

    @books.release(pair)
    prove every i in done + 1..pairs.size { is_ready(@books, pairs[i]) }
    if @releases_together and done + 1 < pairs.size { continue }
    for released in pairs[first..=done] { tell(carry_out, :release(released), @books) }
    first = done + 1
  }

  true
}

// The fine instruments only take new parts if all the quick ones have failed.
fn Planner.start_first_readings<E>(
  edit self,
  may_go_on: fn() -> Bool,
  carry_out: fn(Step, Ledger) fails E,
) -> Bool {
  proved require @books.shortfall() > 0
  claim chains.have_only_moved(old @books, @books) and @books.shortfall() == old @books.shortfall()
  claim @books.released == old @books.released and has_announced([])
  claim is_measuring(@books) or not @has_idle_fine() or not @books.parts.any(is_unmeasured)
  claim if succeeds and not result { was_told_to_stop() }

  prove if busy(@books, @instruments, :quick) > 0 { is_measuring(@books) }
  grade: Grade = if @find_idle(:quick) is none and @busy_count(:quick) == 0 {
    :fine
  } else {
    :quick
  }

  while @find_idle(grade) is some(instrument) and @unsent.first() is some(part) {
    invariant chains.have_only_moved(old @books, @books)
      and @books.shortfall() == old @books.shortfall()
    invariant @unsent.items().all_distinct(id => id)
    invariant every id in @unsent { id < @books.parts.size and is_unsent(@books.parts[id]) }
    invariant @books.released == old @books.released
    invariant is_measuring(@books) or @books == old @books
    decreases @unsent.size

    prove @unsent.items()[0] == part and is_unsent(@books.parts[part])
    job = send(edit @books, @instruments, part, instrument)
    @unsent.pop_front()
    tell(carry_out, :measure(job), @books)
    if not ask(may_go_on) { return false }
  }

  true
}

// Each fine reading is after one more pair, so it's only started for a pair that the order would
// still lack if all the unmeasured parts paired off, and all the fine readings under way succeeded.
fn Planner.start_second_readings<E>(
  edit self,
  may_go_on: fn() -> Bool,
  carry_out: fn(Step, Ledger) fails E,
) -> Bool {
  proved require chains.has_no_chain(@books, :sure)
  claim chains.have_only_moved(old @books, @books) and @books.shortfall() == old @books.shortfall()
  claim @books.released == old @books.released and has_announced([])
  claim if succeeds and not result { was_told_to_stop() }
  claim is_measuring(@books)
    or (@books == old @books
      and (not @has_idle_fine()
        or @books.shortfall() == 0
        or @books.parts.any(is_unmeasured)
        or is_exhausted(@books)))

  prove if busy(@books, @instruments, :fine) > 0 { is_measuring(@books) }
  lacking = @books.shortfall() - min(@unmeasured_count(:spring), @unmeasured_count(:wheel))
  while @busy_count(:fine) < lacking and @find_idle(:fine) is some(instrument) {
    invariant chains.have_only_moved(old @books, @books)
      and @books.shortfall() == old @books.shortfall()
    invariant lacking == unprovided(@books) and @books.released == old @books.released
    invariant is_measuring(@books) or @books == old @books
    decreases @books.loads.count(load => load is none)

    proof chains.moves_make_no_chain(old @books, @books)
    chain = chains.find_hopeful(@books) else return true
    part = most_doubtful(@books, chain)
    proof a_doubtful_part_could_add_a_pair(@books, chain, part)
    job = send(edit @books, @instruments, part, instrument)
    tell(carry_out, :measure(job), @books)
    if not ask(may_go_on) { return false }
  }

  true
}

// These two give the caller's functions names that the claims can use.
fn ask(may_go_on: fn() -> Bool) -> Bool { may_go_on() }

fn tell<E>(carry_out: fn(Step, Ledger) fails E, step: Step, books: Ledger) {
  carry_out(step, books)
}

// Picks one part from the chain's borderline pairs, since its reading may settle the matter.
fn most_doubtful(books: Ledger, chain: [Pair]) -> PartId {
  proved require chains.is_chain(books, chain, :possible) and chains.has_no_chain(books, :sure)
  claim never panics
  claim is_in_doubt(books, chain, result) and chains.is_usable(books.parts[result], :possible)

  var doubtful = List<PartId>()
  for done, pair in chain {
    invariant every id in doubtful { is_in_doubt(books, chain, id) }
    invariant if doubtful.is_empty() {
      every i in 0..done {
        chains.can_link(books, chain[i].spring, chain[i].wheel, :sure)
      }
    }

    (spring, wheel) = (books.parts[pair.spring], books.parts[pair.wheel])
    if timing.fits(spring.range, wheel.range, books.tolerance) { continue }
    if spring.grade == :quick { doubtful.push(pair.spring) }
    if wheel.grade == :quick { doubtful.push(pair.wheel) }
  }

  prove not chains.is_chain(books, chain, :sure)
  doubtful.max_by(id => books.parts[id].range.width())
    else panic("the sure chains were all used, so this one has a borderline pair")
}

fn send(edit books: Ledger, instruments: [Grade], part: PartId, instrument: InstrumentId) -> Job {
  proved require part < books.parts.size and books.parts[part].place is :tray
  proved require instrument < books.loads.size == instruments.size
    and books.loads[instrument] is none

  // Rule 5. Nothing is measured once the order can be filled, and a second reading has to be
  // useful.
  proved require books.shortfall() > 0
  proved require books.parts[part].grade is none
    or (instruments[instrument] is :fine
      and could_add_a_pair(books, part)
      and busy(books, instruments, :fine) < unprovided(books))

  claim never panics
  claim books.parts == (old books.parts).with_item_at(part, Part {
    ..(old books.parts)[part],
    place: :instrument(instrument),
  })

  claim books.loads == (old books.loads).with_item_at(instrument, part)
  claim chains.have_only_moved(old books, books) and books.shortfall() == old books.shortfall()
  claim if (old books.parts)[part].fault is none { is_measuring(books) }
  claim books.released == old books.released and unprovided(books) == unprovided(old books)

  books.send(part, instrument)
  Job { part, instrument, grade: instruments[instrument] }
}

fn Planner.find_idle(self, grade: Grade) -> InstrumentId? {
  claim never panics
  claim match result {
    some(at) => at < @instruments.size and @instruments[at] == grade and @books.loads[at] is none
    none => every at, load in @books.loads { @instruments[at] != grade or load is not none }
  }

  for instrument, load in @books.loads {
    if load is none and @instruments[instrument] == grade { return instrument }
  }

  none
}

fn Planner.busy_count(self, grade: Grade) -> Int {
  claim never panics
  claim result == busy(@books, @instruments, grade)

  var count = 0
  for instrument, load in @books.loads {
    if @instruments[instrument] == grade and load is some(id) and @books.parts[id].fault is none {
      count += 1
    }
  }

  count
}

fn Planner.unmeasured_count(self, kind: Kind) -> Int {
  @books.parts.count(part => part.kind == kind and part.grade is none and part.fault is none)
}

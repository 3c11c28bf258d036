// Why the planner keeps its rules.
part of planner

spec fn are_ready(ledger: Ledger, pairs: [Pair]) -> Bool {
  pairs.all_distinct(pair => pair.spring)
    and every pair in pairs { ledger.is_tentative(pair) and is_on_tray(ledger, pair) }
}

// Ready pairs share no part, so releasing the first few leaves the others on their trays.
proof fn later_pairs_stay_ready(before: Ledger, after: Ledger, pairs: [Pair], count: Size) {
  require count <= pairs.size and are_ready(before, pairs)
  require chains.have_only_moved(before, after) and after.loads == before.loads
  require after.released == before.released + pairs[..count]
  claim are_ready(after, pairs[count..])
}

proof fn a_doubtful_part_could_add_a_pair(ledger: Ledger, chain: List<Pair>, id: PartId) {
  require chains.is_chain(ledger, chain, :possible) and is_in_doubt(ledger, chain, id)
  claim could_add_a_pair(ledger, id)

  prove every pair in chain { could_pair(ledger, pair) } by {
    outlook.no_hope_is_false(ledger.parts[pair.spring], ledger.parts[pair.wheel], ledger.tolerance)
  }
}

// Whether every part has been measured, and there's no hope of one more pair.
spec fn is_exhausted(ledger: Ledger) -> Bool {
  not is_measuring(ledger)
    and not ledger.parts.any(is_unmeasured)
    and chains.has_no_chain(ledger, :possible)
    and chains.has_most_pairs(ledger, :possible)
}

proof fn nothing_more_could_pair(before: Ledger, after: Ledger) {
  require is_exhausted(before) and chains.have_only_moved(before, after)
  require after.tentative_count() == 0
  claim every pair: Pair { not (is_on_tray(after, pair) and could_pair(after, pair)) }
  claim if before.released.is_empty() {
    every pairs: List<Pair> {
      if could_all_pair(after, pairs) { pairs.size <= before.tentative_count() }
    }
  }

  prove every pair: Pair {
    if is_on_tray(after, pair) and could_pair(after, pair) { false }
  } by {
    prove chains.is_chain(before, [pair], :possible)
  }

  prove every pairs: List<Pair> {
    if before.released.is_empty() and could_all_pair(after, pairs) {
      pairs.size <= before.tentative_count()
    }
  } by {
    prove every pair in pairs { chains.can_link(before, pair.spring, pair.wheel, :possible) } by {
      hope_is_seen(before, after, pair)
    }
  }
}

proof fn hope_is_seen(before: Ledger, after: Ledger, pair: Pair) {
  require chains.have_only_moved(before, after) and could_pair(after, pair)
  claim outlook.Outlook.possible.allows(
    before.parts[pair.spring],
    before.parts[pair.wheel],
    before.tolerance,
  )

  outlook.what_could_fit_is_possible(
    after.parts[pair.spring],
    after.parts[pair.wheel],
    after.tolerance,
  )
}

// Whether it would take another reading to make one more pair.
spec fn has_all_sure_pairs(ledger: Ledger) -> Bool {
  chains.has_no_chain(ledger, :sure) and chains.has_most_pairs(ledger, :sure)
}

proof fn nothing_more_is_sure(before: Ledger, after: Ledger) {
  require has_all_sure_pairs(before) and chains.have_only_moved(before, after)
  require after.tentative_count() == 0
  claim every pair: Pair { not (is_on_tray(after, pair) and is_sure(after, pair)) }
  claim if before.released.is_empty() {
    every pairs: List<Pair> {
      if are_all_sure(after, pairs) { pairs.size <= before.tentative_count() }
    }
  }

  prove every pair: Pair {
    if is_on_tray(after, pair) and is_sure(after, pair) { false }
  } by {
    prove chains.is_chain(before, [pair], :sure)
  }

  prove every pairs: List<Pair> {
    if before.released.is_empty() and are_all_sure(after, pairs) {
      pairs.size <= before.tentative_count()
    }
  } by {
    prove every pair in pairs { chains.can_link(before, pair.spring, pair.wheel, :sure) }
  }
}

// The planner's own work never crashes or runs forever, from any state and wherever it's stopped.
// Nothing calls this. On the methods, these claims would cover the caller's saving and printing
// too.
pub fn planning_comes_to_an_end(planner: Planner, answers: List<Bool>) {
  claim never panics
  claim terminates

  var pairing = copy planner
  var advancing = copy planner
  var finishing = copy planner
  var left = copy answers
  var jobs = List<Job>()
  _ = pairing.make_pairs(() => left.pop() else true, (_, _) => {})
  _ = advancing.advance(edit jobs, () => left.pop() else true, (_, _) => {})
  _ = finishing.finish(() => left.pop() else true, (_, _) => {})
}

// Where several ways to fill the stacks are equally good, the exact search tries only the tidy one.
// This proves that any schedule can be made tidy, at no cost.
import ../problem { Problem }
import ./piles { Piles }
import ./schedule { Bin, History, Schedule, State, Stay }
import ./symmetry { is_like, mirrored }

// Compares two piles from the bottom up, and gives a number with the sign of a - b.
pub spec fn compare(a: [Int], b: [Int]) -> Int {
  claim (result == 0) == (a == b)
  decreases a.size

  if a.size == 0 or b.size == 0 { return a.size - b.size }
  if a[0] != b[0] { a[0] - b[0] } else { compare(a[1..], b[1..]) }
}

proof fn comparing_is_antisymmetric(a: [Int], b: [Int]) {
  claim compare(a, b) == -compare(b, a)
  decreases a.size

  if a.size > 0 and b.size > 0 { comparing_is_antisymmetric(a[1..], b[1..]) }
}

proof fn comparing_is_transitive(a: [Int], b: [Int], c: [Int]) {
  claim if compare(a, b) > 0 and compare(b, c) > 0 { compare(a, c) > 0 }
  decreases a.size

  if a.size > 0 and b.size > 0 and c.size > 0 { comparing_is_transitive(a[1..], b[1..], c[1..]) }
}

pub spec fn is_at_least(a: Piles, b: Piles) -> Bool {
  if a.fore != b.fore { return compare(a.fore, b.fore) > 0 }
  if a.aft != b.aft { compare(a.aft, b.aft) > 0 } else { compare(a.forties, b.forties) >= 0 }
}

proof fn stacks_have_an_order(a: Piles, b: Piles, c: Piles) {
  claim is_at_least(a, b) or is_at_least(b, a)
  claim if is_at_least(a, b) and is_at_least(b, c) { is_at_least(a, c) }

  // The order is that of the first pile that differs.
  comparing_is_antisymmetric(a.fore, b.fore)
  comparing_is_antisymmetric(a.aft, b.aft)          // if the fore piles are the same
  comparing_is_antisymmetric(a.forties, b.forties)  // if the aft piles are too
  comparing_is_transitive(a.fore, b.fore, c.fore)
  comparing_is_transitive(a.aft, b.aft, c.aft)
  comparing_is_transitive(a.forties, b.forties, c.forties)
}

// Both leave at the next port, and each suits any slot that the other does.
spec fn can_trade(problem: Problem, port: Int, a: Int, b: Int) -> Bool {
  problem.has_kind(a)
    and problem.has_kind(b)
    and problem.destination(a) == port + 1
    and problem.destination(b) == port + 1
    and problem.is_forty(a) == problem.is_forty(b)
    and problem.is_reefer(a) == problem.is_reefer(b)
}

pub spec fn is_needless(problem: Problem, port: Int, lower: Int, upper: Int) -> Bool {
  upper > lower and can_trade(problem, port, lower, upper)
}

// From `floor` up, no two containers are in a needless order.
pub spec fn is_settled(problem: Problem, port: Int, floor: Int, pile: [Int]) -> Bool {
  every at in 1..pile.size {
    at <= floor or not is_needless(problem, port, pile[at - 1], pile[at])
  }
}

// The piles differ only in that containers from `floor` up have traded places.
spec fn is_shuffle(problem: Problem, port: Int, floor: Int, a: [Int], b: [Int]) -> Bool {
  a.size == b.size and is_permutation(a, b) and every at, kind in a {
    kind == b[at] or (at >= floor and can_trade(problem, port, kind, b[at]))
  }
}

// Adds a container, beneath any that it would be in a needless order with.
spec fn sunk(problem: Problem, port: Int, floor: Int, pile: [Int], kind: Int) -> [Int] {
  claim is_shuffle(problem, port, floor, result, pile + [kind])
  claim result.last() == kind or result.last() == pile.last()
  claim if is_settled(problem, port, floor, pile) { is_settled(problem, port, floor, result) }

  if pile.size > floor and pile.last() is some(top) and is_needless(problem, port, top, kind) {
    sunk(problem, port, floor, pile[..pile.size - 1], kind) + [top]
  } else {
    pile + [kind]
  }
}

spec fn settled(problem: Problem, port: Int, floor: Int, pile: [Int]) -> [Int] {
  claim is_shuffle(problem, port, floor, result, pile) and is_settled(problem, port, floor, result)

  top = pile.last() else return []
  sunk(problem, port, floor, settled(problem, port, floor, pile[..pile.size - 1]), top)
}

spec fn settled_on(problem: Problem, port: Int, base: Piles, stack: Piles) -> Piles {
  Piles {
    fore: settled(problem, port, base.fore.size, stack.fore),
    aft: settled(problem, port, base.aft.size, stack.aft),
    forties: settled(problem, port, base.forties.size, stack.forties),
  }
}

proof fn settling_keeps_totals(
  problem: Problem,
  port: Int,
  base: Piles,
  stack: Piles,
  measure: fn(Int) -> Int,
) {
  spec after = settled_on(problem, port, base, stack)
  claim after.total(measure) == stack.total(measure)

  // Each pile is only reordered.
  permutation_sum(after.fore, stack.fore, measure)
  permutation_sum(after.aft, stack.aft, measure)
  permutation_sum(after.forties, stack.forties, measure)  // The total is of all three.
}

spec fn with_departure(history: History, port: Int, sails: Piles) -> History {
  opaque

  claim if port >= 0 { result.at(port) == Stay { ..history.at(port), sails } }

  History {
    stays: range_list(0, max(history.stays.size, port + 1)).map(other => {
      if other == port { Stay { ..history.at(port), sails } } else { history.at(other) }
    }),
  }
}

proof fn later_stays_are_the_same(history: History, port: Int, sails: Piles, later: Int) {
  about with_departure(history, port, sails).at(later)

  claim if later > port {
    with_departure(history, port, sails).at(later) == history.at(later)
  }
}

proof fn later_restows_are_the_same(
  problem: Problem,
  history: History,
  port: Int,
  sails: Piles,
  later: Int,
) {
  require later > port
  claim with_departure(history, port, sails).restows_after(problem, later)
    == history.restows_after(problem, later)
  decreases problem.loads.size - later

  if later + 1 < problem.loads.size {
    later_restows_are_the_same(problem, history, port, sails, later + 1)
  }
}

proof fn settling_is_free(problem: Problem, port: Int, bin: Bin, history: History) {
  require port >= 0, history.follows(problem, :filling, port, bin)

  spec before = history.at(port).sails
  spec sails = settled_on(problem, port, bin.piles, before)
  spec after = with_departure(history, port, sails)
  claim after.follows(problem, :filling, port, bin) and is_like(problem, port, after, history)

  frame = schedule.frame_of(problem, bin.shape)
  settling_keeps_totals(problem, port, bin.piles, before, kind => problem.weight(kind))
  prove schedule.may_sail(problem, frame, port, sails)
  prove bin.piles.is_base_of(sails)
  if port + 1 < problem.loads.size {
    kept = history.at(port + 1).kept
    prove kept.is_base_of(history.at(port + 1).sails) and kept.is_base_of(before)
    prove kept.is_beyond(problem, port + 1)
    prove kept.is_base_of(sails)
  }

  prove after.is_lawful(problem, frame, port)
  prove every kind in 0..problem.kinds.size { sails.count(kind) == before.count(kind) } by {
    settling_keeps_totals(problem, port, bin.piles, before, other => Int(other == kind))
  }

  settling_keeps_totals(problem, port, bin.piles, before, kind => {
    Int(problem.destination(kind) > port + 1)
  })

  later_restows_are_the_same(problem, history, port, sails, port + 1)
}

pub spec fn is_symmetric(problem: Problem, bin: Bin) -> Bool {
  schedule.frame_of(problem, bin.shape).is_even() and bin.piles.fore == bin.piles.aft
}

// What's put on this base has no needless order, and is the first of two mirror images.
pub spec fn is_tidy(problem: Problem, port: Int, base: Bin, sails: Piles) -> Bool {
  is_settled(problem, port, base.piles.fore.size, sails.fore)
    and is_settled(problem, port, base.piles.aft.size, sails.aft)
    and is_settled(problem, port, base.piles.forties.size, sails.forties)
    and (not is_symmetric(problem, base) or compare(sails.fore, sails.aft) >= 0)
}

spec fn tidied(problem: Problem, port: Int, bin: Bin, history: History) -> History {
  opaque

  sails = settled_on(problem, port, bin.piles, history.at(port).sails)
  after = with_departure(history, port, sails)
  if is_symmetric(problem, bin) and compare(sails.fore, sails.aft) < 0 {
    mirrored(after)
  } else {
    after
  }
}

proof fn tidying_is_free(problem: Problem, port: Int, bin: Bin, history: History) {
  require port >= 0, history.follows(problem, :filling, port, bin)

  spec tidy = tidied(problem, port, bin, history)
  claim tidy.follows(problem, :filling, port, bin) and is_like(problem, port, tidy, history)
  claim is_tidy(problem, port, bin, tidy.at(port).sails)

  sails = settled_on(problem, port, bin.piles, history.at(port).sails)
  settling_is_free(problem, port, bin, history)
  if is_symmetric(problem, bin) {
    symmetry.a_mirror_follows(problem, :filling, port, bin, with_departure(history, port, sails))
    comparing_is_antisymmetric(sails.fore, sails.aft)
  }
}

// Of any two stacks that began alike, the earlier one sails with at least what the later one does.
pub spec fn is_in_twin_order(port: Int, bases: [Bin], histories: [History]) -> Bool {
  histories.size == bases.size and every s in 0..bases.size {
    every twin in 0..s {
      if bases[twin] == bases[s] {
        is_at_least(histories[twin].at(port).sails, histories[s].at(port).sails)
      }
    }
  }
}

// Finds the least history that began like the last one, among it and those before `end`.
spec fn least_twin(port: Int, bases: [Bin], histories: [History], end: Int) -> Int {
  require histories.size == bases.size, 0 <= end < bases.size
  claim 0 <= result < bases.size and bases[result] == bases[bases.size - 1]
  decreases end

  if end == 0 { return bases.size - 1 }
  least = least_twin(port, bases, histories, end - 1)
  is_less = is_at_least(histories[least].at(port).sails, histories[end - 1].at(port).sails)
  if bases[end - 1] == bases[least] and is_less { end - 1 } else { least }
}

proof fn the_least_twin_is_least(port: Int, bases: [Bin], histories: [History], end: Int, s: Int) {
  require histories.size == bases.size, 0 <= end < bases.size
  require 0 <= s < end or s == bases.size - 1, bases[s] == bases[bases.size - 1]
  claim is_at_least(
    histories[s].at(port).sails,
    histories[least_twin(port, bases, histories, end)].at(port).sails,
  )
  decreases end

  if end > 0 {
    least = histories[least_twin(port, bases, histories, end - 1)].at(port).sails
    latest = histories[end - 1].at(port).sails
    if s != end - 1 { the_least_twin_is_least(port, bases, histories, end - 1, s) }
    stacks_have_an_order(histories[s].at(port).sails, least, latest)
  }
}

// Sorts the histories of each set of twins.
spec fn sorted(port: Int, bases: [Bin], histories: [History]) -> [History] {
  claim result.size == histories.size
  decreases bases.size

  if bases.size == 0 or histories.size != bases.size { return histories }
  last = bases.size - 1
  least = least_twin(port, bases, histories, last)
  sorted(port, bases[..last], histories.swapped(least, last)[..last]) + [histories[least]]
}

// Where the history that's sorted into place s came from.
spec fn origin(port: Int, bases: [Bin], histories: [History], s: Int) -> Int {
  require histories.size == bases.size, 0 <= s < bases.size
  claim 0 <= result < bases.size and bases[result] == bases[s]
  claim sorted(port, bases, histories)[s] == histories[result]
  decreases bases.size

  last = bases.size - 1
  least = least_twin(port, bases, histories, last)
  if s == last { return least }
  from = origin(port, bases[..last], histories.swapped(least, last)[..last], s)
  if from == least { last } else { from }
}

proof fn sorting(port: Int, bases: [Bin], histories: [History]) {
  require histories.size == bases.size

  spec after = sorted(port, bases, histories)
  claim is_permutation(after, histories) and is_in_twin_order(port, bases, after)

  decreases bases.size

  if bases.size > 0 {
    last = bases.size - 1
    least = least_twin(port, bases, histories, last)
    swapped = histories.swapped(least, last)
    sorting(port, bases[..last], swapped[..last])
    permutation_swapped(histories, least, last)
    prove every twin in 0..last {
      if bases[twin] == bases[last] {
        is_at_least(after[twin].at(port).sails, histories[least].at(port).sails)
      }
    } by {
      the_least_twin_is_least(port, bases, histories, last, origin(port, bases, histories, twin))
    }
  }
}

pub spec fn tidy_schedule(problem: Problem, state: State, plan: Schedule) -> Schedule {
  opaque

  Schedule { histories: sorted(state.port, state.bins, each_tidied(problem, state, plan)) }
}

spec fn each_tidied(problem: Problem, state: State, plan: Schedule) -> [History] {
  range_list(0, min(state.bins.size, plan.histories.size))
    .map(s => tidied(problem, state.port, state.bins[s], plan.histories[s]))
}

pub proof fn a_tidy_schedule_works(problem: Problem, state: State, allowed: Int, plan: Schedule) {
  spec port = state.port

  require state.stage == :filling, 0 <= port < problem.loads.size
  require plan.works(problem, state, allowed)

  spec tidy = tidy_schedule(problem, state, plan)
  claim tidy.works(problem, state, allowed) and is_in_twin_order(port, state.bins, tidy.histories)
  claim every s, bin in state.bins { is_tidy(problem, port, bin, tidy.stay(s, port).sails) }

  histories = each_tidied(problem, state, plan)
  prove every s, history in histories {
    history.follows(problem, :filling, port, state.bins[s])
      and is_like(problem, port, history, plan.histories[s])
      and is_tidy(problem, port, state.bins[s], history.at(port).sails)
  } by {
    tidying_is_free(problem, port, state.bins[s], plan.histories[s])
  }

  symmetry.like_histories_work(problem, state, state.bins, allowed, plan, Schedule { histories })
  sorting(port, state.bins, histories)
  prove every s, bin in state.bins {
    tidy.histories[s].follows(problem, :filling, port, bin)
      and is_tidy(problem, port, bin, tidy.histories[s].at(port).sails)
  } by {
    prove tidy.histories[s] == histories[origin(port, state.bins, histories, s)]
  }

  symmetry.reordered_histories_work(
    problem,
    state,
    state.bins,
    allowed,
    Schedule { histories },
    tidy,
  )
}

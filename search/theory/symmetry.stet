// Proves that a dead state stays dead if its stacks trade places, or if ends with the same plugs
// do.
import ../frame { Frame }
import ../problem { Problem }
import ./piles { Piles }
import ./schedule { Bin, History, Schedule, State, Stay }

// From this port on, the two carry the same kinds and have as many restows.
pub spec fn is_like(problem: Problem, port: Int, a: History, b: History) -> Bool {
  a.restows_after(problem, port) == b.restows_after(problem, port)
    and a.at(port).kept.staying(problem, port) == b.at(port).kept.staying(problem, port)
    and every leg in port..problem.loads.size {
      every kind in 0..problem.kinds.size {
        a.at(leg).sails.count(kind) == b.at(leg).sails.count(kind)
      }
    }
}

proof fn pairwise_equal<T: Exact>(xs: [T], ys: [T], f: fn(T) -> Int) {
  require xs.size == ys.size, every i, x in xs { f(x) == f(ys[i]) }
  claim xs.sum(f) == ys.sum(f)
}

// A schedule still works if each history is replaced with one that's like it.
pub proof fn like_histories_work(
  problem: Problem,
  state: State,
  bins: [Bin],
  allowed: Int,
  plan: Schedule,
  other: Schedule,
) {
  spec port = state.port

  require plan.works(problem, state, allowed), port < problem.loads.size
  require bins.size == state.bins.size, other.histories.size == bins.size
  require every s, bin in bins {
    bin.piles == state.bins[s].piles or bin.piles == state.bins[s].piles.flipped()
  }

  require every s, history in other.histories {
    history.follows(problem, state.stage, port, bins[s])
      and is_like(problem, port, history, plan.histories[s])
  }

  claim other.works(problem, State { ..state, bins }, allowed)

  prove every leg in port..problem.loads.size {
    every kind in 0..problem.kinds.size { other.aboard(leg, kind) == plan.aboard(leg, kind) }
  } by {
    pairwise_equal(other.histories, plan.histories, history => history.at(leg).sails.count(kind))
  }

  prove every kind in 0..problem.kinds.size {
    State { ..state, bins }.stock(kind) == state.stock(kind)
  } by {
    pairwise_equal(bins, state.bins, bin => bin.piles.count(kind))
  }

  pairwise_equal(bins, state.bins, bin => bin.credit(problem, state.stage, port))
}

// A schedule still works if its histories are in another order, as long as each has a bin to
// follow.
pub proof fn reordered_histories_work(
  problem: Problem,
  state: State,
  bins: [Bin],
  allowed: Int,
  plan: Schedule,
  other: Schedule,
) {
  spec port = state.port

  require plan.works(problem, state, allowed), port < problem.loads.size
  require is_permutation(bins, state.bins), is_permutation(other.histories, plan.histories)
  require all_follow(problem, state.stage, port, other.histories, bins)

  claim other.works(problem, State { ..state, bins }, allowed)
}

pub spec fn all_follow(
  problem: Problem,
  stage: schedule.Stage,
  port: Int,
  histories: [History],
  bins: [Bin],
) -> Bool {
  histories.size == bins.size
    and every s, bin in bins { histories[s].follows(problem, stage, port, bin) }
}

// Puts the items in the order that takes their labels `from` one list `to` another.
spec fn reordered<T: Exact, Label: Exact>(items: [T], from: [Label], to: [Label]) -> [T] {
  decreases to.size

  label = to.last() else return []
  at = from.find_where(other => identical(other, label)) else return []
  if at >= items.size { return [] }
  reordered(items.without(at), from.without(at), to[..to.size - 1]) + [items[at]]
}

proof fn reordering<T: Exact, Label: Exact>(
  items: [T],
  from: [Label],
  to: [Label],
  fits: fn(T, Label) -> Bool,
) {
  require is_permutation(to, from), items.size == from.size
  require every i, item in items { fits(item, from[i]) }

  spec moved = reordered(items, from, to)
  claim is_permutation(moved, items) and moved.size == to.size
  claim every i, item in moved { fits(item, to[i]) }

  decreases to.size

  permutation_size(to, from)
  permutation_has_same_items(to, from)
  if to.last() is some(label) and from.find_where(other => identical(other, label)) is some(at) {
    prove is_permutation(to[..to.size - 1], from.without(at))
    reordering(items.without(at), from.without(at), to[..to.size - 1], fits)
  }
}

pub proof fn stacks_can_trade_places(problem: Problem, state: State, bins: [Bin]) {
  require is_permutation(bins, state.bins), state.port < problem.loads.size
  claim state.leads_to(problem, State { ..state, bins })

  prove every allowed: Int {
    every plan: Schedule {
      if plan.works(problem, state, allowed) {
        not State { ..state, bins }.is_dead(problem, allowed)
      }
    }
  } by {
    other = Schedule { histories: reordered(plan.histories, state.bins, bins) }
    reordering(
      plan.histories,
      state.bins,
      bins,
      (history, bin) => history.follows(problem, state.stage, state.port, bin),
    )
    reordered_histories_work(problem, state, bins, allowed, plan, other)
  }
}

// The same history, with the fore and aft ends traded.
pub spec fn mirrored(history: History) -> History {
  History {
    stays: history.stays.map(stay => Stay {
      kept: stay.kept.flipped(),
      sails: stay.sails.flipped(),
    }),
  }
}

pub proof fn a_mirror_shows_each_stay(history: History, port: Int) {
  about mirrored(history).at(port)

  claim mirrored(history).at(port).kept == history.at(port).kept.flipped()
  claim mirrored(history).at(port).sails == history.at(port).sails.flipped()
}

proof fn a_mirror_has_as_many_restows(problem: Problem, port: Int, history: History) {
  claim mirrored(history).restows_after(problem, port) == history.restows_after(problem, port)
  decreases problem.loads.size - port

  if port + 1 < problem.loads.size { a_mirror_has_as_many_restows(problem, port + 1, history) }
}

proof fn a_flipped_stack_may_sail(problem: Problem, frame: Frame, port: Int, stack: Piles) {
  require frame.is_even(), schedule.may_sail(problem, frame, port, stack)
  claim schedule.may_sail(problem, frame, port, stack.flipped())
}

pub proof fn a_mirror_follows(
  problem: Problem,
  stage: schedule.Stage,
  port: Int,
  bin: Bin,
  history: History,
) {
  spec frame = schedule.frame_of(problem, bin.shape)

  require frame.is_even(), history.follows(problem, stage, port, bin)

  claim mirrored(history).follows(problem, stage, port, Bin { ..bin, piles: bin.piles.flipped() })
  claim is_like(problem, port, mirrored(history), history)

  a_mirror_has_as_many_restows(problem, port, history)
  a_flipped_stack_may_sail(problem, frame, port, history.at(port).sails)
  prove every later in port + 1..problem.loads.size {
    schedule.may_sail(problem, frame, later, mirrored(history).at(later).sails)
  }
}

// The other bin is this one, or its mirror image in a frame whose ends have the same plugs.
pub spec fn is_image_of(problem: Problem, other: Bin, bin: Bin) -> Bool {
  other == bin
    or (other == Bin { ..bin, piles: bin.piles.flipped() }
      and schedule.frame_of(problem, bin.shape).is_even())
}

pub proof fn ends_can_trade_places(problem: Problem, state: State, bins: [Bin]) {
  require bins.size == state.bins.size, state.port < problem.loads.size
  require every s, bin in bins { is_image_of(problem, bin, state.bins[s]) }
  claim state.leads_to(problem, State { ..state, bins })

  prove every allowed: Int {
    every plan: Schedule {
      if plan.works(problem, state, allowed) {
        not State { ..state, bins }.is_dead(problem, allowed)
      }
    }
  } by {
    histories = range_list(0, bins.size).map(s => {
      if bins[s] == state.bins[s] { plan.histories[s] } else { mirrored(plan.histories[s]) }
    })

    prove every s, history in histories {
      history.follows(problem, state.stage, state.port, bins[s])
        and is_like(problem, state.port, history, plan.histories[s])
    } by {
      if bins[s] != state.bins[s] {
        a_mirror_follows(problem, state.stage, state.port, state.bins[s], plan.histories[s])
      }
    }

    like_histories_work(problem, state, bins, allowed, plan, Schedule { histories })
  }
}

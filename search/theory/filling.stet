// Proves that the exact search misses no tidy schedule as it fills the stacks at one port.
// Throughout, `bases` are the stacks as they were before any was filled.
import ../../core/voyage { Span }
import ../problem { Problem }
import ./piles { Piles }
import ./schedule { Bin, History, Schedule, State, Stay }
import ./tidying { is_tidy }

// The schedule adds nothing to the stacks before this one.
pub spec fn is_closed_before(plan: Schedule, state: State, s: Int) -> Bool {
  every t in 0..s { plan.stay(t, state.port).sails == state.piles(t) }
}

// The schedule adds nothing to the piles before this one, and the search would try it.
spec fn is_ahead(
  problem: Problem,
  plan: Schedule,
  state: State,
  bases: [Bin],
  s: Int,
  span: Span,
) -> Bool {
  sails = plan.stay(s, state.port).sails
  is_closed_before(plan, state, s)
    and (span == :fore or sails.fore == state.piles(s).fore)
    and (span != :both or sails.aft == state.piles(s).aft)
    and (every t, base in bases {
      t < s or is_tidy(problem, state.port, base, plan.stay(t, state.port).sails)
    })
    and (problem.is_last_leg(state.port)
      or tidying.is_in_twin_order(state.port, bases, plan.histories))
}

// No tidy schedule works that adds only from this pile on.
pub spec fn is_dead_from(
  problem: Problem,
  state: State,
  bases: [Bin],
  s: Int,
  span: Span,
  allowed: Int,
) -> Bool {
  opaque

  every plan: Schedule {
    not (plan.works(problem, state, allowed) and is_ahead(problem, plan, state, bases, s, span))
  }
}

pub proof fn all_piles_are_tried(problem: Problem, state: State, allowed: Int) {
  require state.stage == :filling, state.is_sound(problem)
  require is_dead_from(problem, state, state.bins, 0, :fore, allowed)
  claim state.is_dead(problem, allowed)

  prove every plan: Schedule { not plan.works(problem, state, allowed) } by {
    if plan.works(problem, state, allowed) {
      tidying.a_tidy_schedule_works(problem, state, allowed, plan)
    }
  }
}

pub spec fn placed(state: State, s: Int, span: Span, kind: Int) -> State {
  state.changed(s, state.piles(s).pushed(span, kind), kind, -1)
}

// The bin would keep the rules with this kind on top of that pile.
pub spec fn can_hold(problem: Problem, bin: Bin, span: Span, kind: Int) -> Bool {
  frame = schedule.frame_of(problem, bin.shape)
  bin.piles.can_take(span)
    and piles.suits(problem, frame, kind, bin.piles.level(span), span)
    and bin.piles.weight(problem) + problem.weight(kind) <= frame.max_weight
}

pub spec fn can_place(problem: Problem, state: State, s: Int, span: Span, kind: Int) -> Bool {
  0 <= s < state.bins.size
    and 0 <= kind < state.quay.size
    and state.quay[kind] > 0
    and can_hold(problem, state.bins[s], span, kind)
}

pub spec fn would_block(problem: Problem, stack: Piles, span: Span, kind: Int) -> Bool {
  stack.soonest(problem, span) < problem.destination(kind)
}

pub proof fn placing_keeps_it_sound(problem: Problem, state: State, s: Int, span: Span, kind: Int) {
  require state.is_sound(problem), can_place(problem, state, s, span, kind)
  claim placed(state, s, span, kind).is_sound(problem)

  piles.pushing(
    problem,
    schedule.frame_of(problem, state.bins[s].shape),
    state.piles(s),
    span,
    kind,
  )
}

// Whatever a schedule has next on a pile can be placed there, and the schedule then still works.
proof fn the_next_can_be_placed(
  problem: Problem,
  state: State,
  allowed: Int,
  plan: Schedule,
  s: Int,
  span: Span,
) {
  spec stack = state.piles(s)
  spec sails = plan.stay(s, state.port).sails

  require state.stage == :filling, state.is_sound(problem), plan.works(problem, state, allowed)
  require 0 <= s < state.bins.size, stack.at(span).size < sails.at(span).size
  require span != :both or (sails.fore == stack.fore and sails.aft == stack.aft)

  spec kind = sails.at(span)[stack.at(span).size]
  spec left = allowed - Int(would_block(problem, stack, span, kind))
  claim can_place(problem, state, s, span, kind)
  claim plan.works(problem, placed(state, s, span, kind), left)

  port = state.port
  frame = schedule.frame_of(problem, state.bins[s].shape)
  more = stack.pushed(span, kind)
  prove stack.is_base_of(sails) and schedule.may_sail(problem, frame, port, sails)
  prove piles.suits(problem, frame, kind, stack.level(span), span)
  prove problem.destination(kind) > port
  piles.a_base_has_no_more(more, sails, other => problem.weight(other))
  piles.pushing(problem, frame, stack, span, kind)
  schedule.changing_a_bin(problem, state, allowed, plan, s, more, kind, -1)
  the_quay_has_what_is_added(problem, placed(state, s, span, kind), left, plan, kind)
}

proof fn the_quay_has_what_is_added(
  problem: Problem,
  state: State,
  allowed: Int,
  plan: Schedule,
  kind: Int,
) {
  require state.stage == :filling, plan.works(problem, state, allowed)
  require 0 <= kind < state.quay.size,
    problem.has_kind(kind),
    problem.destination(kind) > state.port
  claim state.quay[kind] >= 0

  prove every s, bin in state.bins {
    bin.piles.count(kind) <= plan.histories[s].at(state.port).sails.count(kind)
  } by {
    piles.a_base_has_no_more(bin.piles, plan.stay(s, state.port).sails, other => Int(other == kind))
  }
}

// This kind would be in a needless order with one that was placed at this port.
pub spec fn is_needless_on(
  problem: Problem,
  port: Int,
  base: Piles,
  stack: Piles,
  span: Span,
  kind: Int,
) -> Bool {
  stack.at(span).size > base.at(span).size
    and tidying.is_needless(problem, port, stack.top(span), kind)
}

// Placing this kind leads nowhere, with `left` restows after any that it costs.
pub spec fn is_ruled_out(
  problem: Problem,
  state: State,
  bases: [Bin],
  s: Int,
  span: Span,
  kind: Int,
  left: Int,
) -> Bool {
  opaque

  not can_place(problem, state, s, span, kind)
    or (s < bases.size
      and is_needless_on(problem, state.port, bases[s].piles, state.piles(s), span, kind))
    or left < 0
    or is_dead_from(problem, placed(state, s, span, kind), bases, s, span, left)
}

// Adding no more to this pile leads nowhere.
pub spec fn is_dead_after(
  problem: Problem,
  state: State,
  bases: [Bin],
  s: Int,
  span: Span,
  allowed: Int,
) -> Bool {
  match span {
    :fore => is_dead_from(problem, state, bases, s, :aft, allowed)
    :aft => is_second_mirror_image(problem, state, bases, s)
      or is_dead_from(problem, state, bases, s, :both, allowed)
    :both => passes_a_twin(problem, state, bases, s)
      or is_dead_from(problem, state, bases, s + 1, :fore, allowed)
  }
}

// The ends of stack s began alike, and the aft one is now ahead.
pub spec fn is_second_mirror_image(problem: Problem, state: State, bases: [Bin], s: Int) -> Bool {
  0 <= s < bases.size
    and tidying.is_symmetric(problem, bases[s])
    and tidying.compare(state.piles(s).fore, state.piles(s).aft) < 0
}

// Stack s is ahead of an earlier one that began like it.
pub spec fn passes_a_twin(problem: Problem, state: State, bases: [Bin], s: Int) -> Bool {
  s < bases.size and not problem.is_last_leg(state.port) and any twin in 0..s {
    bases[twin] == bases[s] and not tidying.is_at_least(state.piles(twin), state.piles(s))
  }
}

// A schedule either adds no more to the pile, or has some kind next.
pub proof fn a_pile_ends_or_grows(
  problem: Problem,
  state: State,
  bases: [Bin],
  s: Int,
  span: Span,
  allowed: Int,
) {
  spec stack = state.piles(s)

  require state.stage == :filling, state.is_sound(problem), 0 <= s < state.bins.size
  require bases.size == state.bins.size, is_dead_after(problem, state, bases, s, span, allowed)
  require every kind in 0..problem.kinds.size {
    left = allowed - Int(would_block(problem, stack, span, kind))
    is_ruled_out(problem, state, bases, s, span, kind, left)
  }

  claim is_dead_from(problem, state, bases, s, span, allowed)

  prove every plan: Schedule {
    if plan.works(problem, state, allowed) { not is_ahead(problem, plan, state, bases, s, span) }
  } by {
    sails = plan.stay(s, state.port).sails
    prove stack.is_base_of(sails)
    if is_ahead(problem, plan, state, bases, s, span) {
      if stack.at(span).size < sails.at(span).size {
        kind = sails.at(span)[stack.at(span).size]
        left = allowed - Int(would_block(problem, stack, span, kind))
        next = placed(state, s, span, kind)
        the_next_can_be_placed(problem, state, allowed, plan, s, span)
        placing_keeps_it_sound(problem, state, s, span, kind)
        schedule.no_cost_is_negative(problem, next, left, plan)
        prove not is_needless_on(problem, state.port, bases[s].piles, stack, span, kind)
        prove is_ahead(problem, plan, next, bases, s, span)
      }
    }
  }
}

// Once every stack is filled, what remains is to arrive at the next port.
pub proof fn sailing_comes_next(problem: Problem, state: State, bases: [Bin], allowed: Int) {
  spec port = state.port
  spec next = schedule.on_reaching(problem, port + 1, state.bins)

  require state.stage == :filling, port + 1 < problem.loads.size, next.is_dead(problem, allowed)

  claim is_dead_from(problem, state, bases, state.bins.size, :fore, allowed)

  prove every plan: Schedule {
    if plan.works(problem, state, allowed) and is_closed_before(plan, state, state.bins.size) {
      plan.works(problem, next, allowed)
    }
  } by {
    prove every kind in 0..problem.kinds.size {
      problem.destination(kind) <= port + 1 or plan.aboard(port + 1, kind) == next.stock(kind)
    } by {
      schedule.pairwise(
        plan.histories,
        state.bins,
        history => history.at(port).sails.count(kind),
        bin => bin.piles.count(kind),
      )
      schedule.pairwise(
        state.bins,
        plan.histories,
        bin => bin.piles.count(kind),
        history => history.at(port).sails.count(kind),
      )
    }

    prove plan.cost(problem, next) <= plan.cost(problem, state)
  }
}

// The stacks from s on, and the quay.
pub spec fn rest(state: State, s: Int) -> State {
  if 0 <= s <= state.bins.size { State { ..state, bins: state.bins[s..] } } else { state }
}

proof fn the_last_leg_is_free(problem: Problem, state: State, plan: Schedule) {
  require state.stage == :filling, problem.is_last_leg(state.port)
  claim plan.cost(problem, state) <= 0
}

proof fn closed_stacks_add_nothing(plan: Schedule, state: State, s: Int, kind: Int) {
  require plan.histories.size == state.bins.size, 0 <= s <= state.bins.size
  require is_closed_before(plan, state, s)
  claim plan.aboard(state.port, kind) - state.stock(kind)
    == Schedule { histories: plan.histories[s..] }.aboard(state.port, kind)
      - rest(state, s).stock(kind)
  decreases s

  if s > 0 { closed_stacks_add_nothing(plan, state, s - 1, kind) }
}

// On the last leg, it's enough that the stacks from s on can't take what's on the quay.
pub proof fn a_dead_rest_is_enough(
  problem: Problem,
  state: State,
  bases: [Bin],
  s: Int,
  allowed: Int,
) {
  require state.stage == :filling, problem.is_last_leg(state.port), 0 <= s <= state.bins.size
  require rest(state, s).is_dead(problem, 0)
  claim is_dead_from(problem, state, bases, s, :fore, allowed)

  prove every plan: Schedule {
    not (plan.works(problem, state, allowed) and is_closed_before(plan, state, s))
  } by {
    if plan.works(problem, state, allowed) and is_closed_before(plan, state, s) {
      part = Schedule { histories: plan.histories[s..] }
      prove every kind in 0..problem.kinds.size {
        problem.destination(kind) <= state.port
          or part.aboard(state.port, kind) == rest(state, s).stock(kind)
      } by {
        closed_stacks_add_nothing(plan, state, s, kind)
      }
    }
  }
}

// A history in which the stack sails from this port as it is.
spec fn as_it_is(port: Int, bin: Bin) -> History {
  claim if port >= 0 { result.at(port).sails == bin.piles }

  History { stays: range_list(0, port + 1).map(_ => Stay { sails: bin.piles }) }
}

// And what the search rules out there holds however the earlier stacks were filled.
pub proof fn the_rest_is_dead(problem: Problem, state: State, bases: [Bin], s: Int, allowed: Int) {
  spec port = state.port

  require state.stage == :filling, state.is_sound(problem), problem.is_last_leg(port)
  require 0 <= s <= state.bins.size, bases.size == state.bins.size, allowed >= 0
  require every t in s..bases.size { bases[t] == state.bins[t] }
  require is_dead_from(problem, state, bases, s, :fore, allowed)

  claim rest(state, s).is_dead(problem, 0)

  prove every part: Schedule { not part.works(problem, rest(state, s), 0) } by {
    if part.works(problem, rest(state, s), 0) {
      tidying.a_tidy_schedule_works(problem, rest(state, s), 0, part)
      tidy = tidying.tidy_schedule(problem, rest(state, s), part)
      plan = Schedule {
        histories: state.bins[..s].map(bin => as_it_is(port, bin)) + tidy.histories,
      }

      prove is_closed_before(plan, state, s)
      prove every t, bin in state.bins { plan.histories[t].follows(problem, :filling, port, bin) }

      prove every kind in 0..problem.kinds.size {
        problem.destination(kind) <= port or plan.aboard(port, kind) == state.stock(kind)
      } by {
        closed_stacks_add_nothing(plan, state, s, kind)
      }

      the_last_leg_is_free(problem, state, plan)
      prove every t in s..bases.size { is_tidy(problem, port, bases[t], plan.stay(t, port).sails) }
    }
  }
}

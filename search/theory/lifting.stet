// Proves that the exact search misses no schedule as it discharges and chooses what else to lift.
import ../../core/voyage { Span }
import ../problem { Problem }
import ./piles { Piles }
import ./schedule { Bin, Schedule, State }

// The pile has a container, and nothing rests on it.
pub spec fn can_lift(stack: Piles, span: Span) -> Bool {
  stack.at(span).size > 0 and (span == :both or stack.forties.size == 0)
}

// The pile's top container is above one that leaves before it.
pub spec fn top_blocks(problem: Problem, stack: Piles, span: Span) -> Bool {
  stack.popped(span).soonest(problem, span) < problem.destination(stack.top(span))
}

// Takes the top container off a pile. It waits on the quay, unless it has arrived.
pub spec fn lifted(problem: Problem, state: State, s: Int, span: Span) -> State {
  kind = state.piles(s).top(span)
  state.changed(s, state.piles(s).popped(span), kind, Int(problem.destination(kind) > state.port))
}

proof fn popping(problem: Problem, port: Int, bin: Bin, span: Span) {
  spec frame = schedule.frame_of(problem, bin.shape)
  spec less = bin.piles.popped(span)

  require can_lift(bin.piles, span), bin.piles.stands(problem, frame)

  claim less.can_take(span) and less.pushed(span, bin.piles.top(span)) == bin.piles
  claim less.stands(problem, frame) and problem.has_kind(bin.piles.top(span))
  claim less.blockers(problem)
    == bin.piles.blockers(problem) - Int(top_blocks(problem, bin.piles, span))
  claim bin.piles.soonest(problem, span)
    == min(less.soonest(problem, span), problem.destination(bin.piles.top(span)))
  claim if bin.piles.is_beyond(problem, port) {
    less.is_beyond(problem, port) and problem.destination(bin.piles.top(span)) > port
  }
}

// A schedule that doesn't keep a container still works once that's lifted.
proof fn a_lift_is_paid_for(
  problem: Problem,
  state: State,
  allowed: Int,
  plan: Schedule,
  s: Int,
  span: Span,
) {
  spec stack = state.piles(s)

  require state.stage == :lifting, state.stands_after(problem, state.port - 1)
  require plan.works(problem, state, allowed), 0 <= s < state.bins.size, can_lift(stack, span)
  require plan.stay(s, state.port).kept.at(span).size < stack.at(span).size

  spec stays = problem.destination(stack.top(span)) > state.port
  claim plan.works(
    problem,
    lifted(problem, state, s, span),
    allowed - Int(stays) + Int(top_blocks(problem, stack, span)),
  )

  less = stack.popped(span)
  popping(problem, state.port - 1, state.bins[s], span)
  prove plan.stay(s, state.port).kept.is_base_of(less)
  prove less.staying(problem, state.port) == stack.staying(problem, state.port) - Int(stays)
  prove every kind in 0..problem.kinds.size {
    stack.count(kind) == less.count(kind) + Int(kind == stack.top(span))
  }

  schedule.changing_a_bin(problem, state, allowed, plan, s, less, stack.top(span), Int(stays))
}

pub proof fn a_lift_keeps_it_standing(
  problem: Problem,
  state: State,
  port: Int,
  s: Int,
  span: Span,
) {
  require state.stands_after(problem, port), 0 <= s < state.bins.size
  require can_lift(state.piles(s), span)
  claim lifted(problem, state, s, span).stands_after(problem, port)
  claim problem.destination(state.piles(s).top(span)) > port
}

// No schedule keeps a container that's bound for this port, or one that's above such a container.
pub proof fn a_discharge_is_forced(problem: Problem, state: State, s: Int, span: Span) {
  spec stack = state.piles(s)

  require state.stage == :lifting, state.stands_after(problem, state.port - 1)
  require 0 <= s < state.bins.size, can_lift(stack, span)
  require stack.soonest(problem, span) == state.port

  claim state.leads_to(problem, lifted(problem, state, s, span))

  prove every allowed: Int {
    every plan: Schedule {
      if plan.works(problem, state, allowed) {
        plan.works(problem, lifted(problem, state, s, span), allowed)
      }
    }
  } by {
    stay = plan.stay(s, state.port)
    prove stay.kept.is_base_of(stack) and stay.kept.is_base_of(stay.sails)
    prove stay.kept.is_beyond(problem, state.port)

    // What's kept sails on, so it stops short of this container.
    prove stay.kept.at(span).size < stack.at(span).size
    a_lift_is_paid_for(problem, state, allowed, plan, s, span)
  }
}

// The schedule lifts nothing more from the piles before this one. In each stack the forties come
// first, then the fore end, and then the aft end.
spec fn is_done_before(plan: Schedule, state: State, s: Int, span: Span) -> Bool {
  (every t in 0..s { plan.stay(t, state.port).kept == state.piles(t) })
    and (span != :aft or plan.stay(s, state.port).kept.fore == state.piles(s).fore)
}

// No schedule works that lifts only from this pile on.
pub spec fn is_dead_from(problem: Problem, state: State, s: Int, span: Span, allowed: Int) -> Bool {
  opaque

  every plan: Schedule {
    not (plan.works(problem, state, allowed) and is_done_before(plan, state, s, span))
  }
}

pub proof fn all_piles_are_tried(problem: Problem, state: State, allowed: Int) {
  require is_dead_from(problem, state, 0, :both, allowed)
  claim state.is_dead(problem, allowed)
}

spec fn breaks_a_rule(problem: Problem, state: State, s: Int) -> Bool {
  0 <= s < state.bins.size
    and not state.piles(s).is_lawful(problem, schedule.frame_of(problem, state.bins[s].shape))
}

// Leaving a pile as it is leads nowhere.
pub spec fn is_dead_after(
  problem: Problem,
  state: State,
  s: Int,
  span: Span,
  allowed: Int,
) -> Bool {
  match span {
    :both if state.piles(s).forties.size == 0 => is_dead_from(problem, state, s, :fore, allowed)
    :fore => is_dead_from(problem, state, s, :aft, allowed)
    :both | :aft =>
      breaks_a_rule(problem, state, s) or is_dead_from(problem, state, s + 1, :both, allowed)
  }
}

// A schedule either leaves the pile as it is, or lifts its top container.
pub proof fn a_pile_is_kept_or_lifted(
  problem: Problem,
  state: State,
  s: Int,
  span: Span,
  allowed: Int,
) {
  spec stack = state.piles(s)
  spec left = allowed - Int(not top_blocks(problem, stack, span))
  spec next = lifted(problem, state, s, span)

  require state.stage == :lifting, state.stands_after(problem, state.port), 0 <= s < state.bins.size
  require span == :both or stack.forties.size == 0
  require is_dead_after(problem, state, s, span, allowed)
  require stack.at(span).size == 0 or left < 0 or is_dead_from(problem, next, s, span, left)

  claim is_dead_from(problem, state, s, span, allowed)

  prove every plan: Schedule {
    if plan.works(problem, state, allowed) { not is_done_before(plan, state, s, span) }
  } by {
    kept = plan.stay(s, state.port).kept
    if is_done_before(plan, state, s, span) {
      if kept.at(span).size < stack.at(span).size {
        a_lift_keeps_it_standing(problem, state, state.port, s, span)
        a_lift_is_paid_for(problem, state, allowed, plan, s, span)
        schedule.no_cost_is_negative(problem, next, left, plan)
        prove is_done_before(plan, next, s, span)
      } else {
        frame = schedule.frame_of(problem, state.bins[s].shape)
        piles.a_base_is_lawful(problem, frame, kept, plan.stay(s, state.port).sails)
      }
    }
  }
}

// Once every pile has been left as it is, what remains is to fill the stacks.
pub proof fn filling_comes_next(problem: Problem, state: State, span: Span, allowed: Int) {
  spec next = State { ..state, stage: :filling }

  require state.stage == :lifting, next.is_dead(problem, allowed)

  claim is_dead_from(problem, state, state.bins.size, span, allowed)

  port = state.port
  prove every plan: Schedule {
    if plan.works(problem, state, allowed) and is_done_before(plan, state, state.bins.size, span) {
      plan.works(problem, next, allowed)
    }
  } by {
    prove every s, bin in state.bins { plan.histories[s].at(port).kept == bin.piles }
  }
}

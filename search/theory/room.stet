// Proves that no schedule works if the quay needs more of something than the stacks have room for.
import ../../core/capacity { only_if }
import ../../core/voyage { Span }
import ../frame { Frame }
import ../problem { Problem }
import ./filling
import ./piles { Piles }
import ./schedule { Bin, Schedule, State }

// The last two are for cargo that goes at least as far as some port. It blocks unless it finds a
// cell that's above nothing for an earlier one.
pub type Need = cells | twenties | reefers | reefer_forties | weight | far_cells | far_twenties

pub spec fn amount(problem: Problem, need: Need, kind: Int) -> Int {
  match need {
    :cells | :far_cells => if problem.is_forty(kind) { 2 } else { 1 }
    :twenties | :far_twenties => Int(not problem.is_forty(kind))
    :reefers => Int(problem.is_reefer(kind))
    :reefer_forties => Int(problem.is_reefer(kind) and problem.is_forty(kind))
    :weight => problem.weight(kind)
  }
}

// What's needed by the containers of these kinds that are on the quay.
pub spec fn waiting(problem: Problem, quay: [Int], kinds: [Int], need: Need) -> Int {
  kind = kinds.last() else return 0
  waiting(problem, quay, kinds[..kinds.size - 1], need)
    + (quay.get(kind) else 0) * amount(problem, need, kind)
}

pub proof fn no_cells_means_no_cargo(problem: Problem, quay: [Int], kinds: [Int]) {
  require every count in quay { count >= 0 }

  spec cells = waiting(problem, quay, kinds, :cells)
  claim cells >= 0 and every kind in kinds { (quay.get(kind) else 0) <= cells }

  if kinds.size > 0 {
    no_cells_means_no_cargo(problem, quay, kinds[..kinds.size - 1])
  }
}

spec fn room_at(
  problem: Problem,
  frame: Frame,
  stack: Piles,
  need: Need,
  far: Int,
  end: Span,
) -> Int {
  free = frame.height - stack.level(end)
  match need {
    :twenties => only_if(stack.can_take(end), free)
    :reefers => frame.powered_between(stack.level(end), frame.height, end)
    :far_cells | :far_twenties => only_if(stack.soonest(problem, end) >= far, free)
    else => free
  }
}

pub spec fn room(problem: Problem, bin: Bin, need: Need, far: Int) -> Int {
  frame = schedule.frame_of(problem, bin.shape)
  stack = bin.piles
  match need {
    :reefer_forties => frame.powered_between(stack.level(:both), frame.height, :both)
    :weight => only_if(
      min(stack.level(:fore), stack.level(:aft)) < frame.height,
      frame.max_weight - stack.weight(problem),
    )
    else => room_at(problem, frame, stack, need, far, :fore)
      + room_at(problem, frame, stack, need, far, :aft)
  }
}

// The room in the stacks from `first` up to `end`.
pub spec fn room_in(
  problem: Problem,
  bins: [Bin],
  first: Int,
  end: Int,
  need: Need,
  far: Int,
) -> Int {
  decreases end

  if end <= first or not (0 < end <= bins.size) { return 0 }
  room_in(problem, bins, first, end - 1, need, far) + room(problem, bins[end - 1], need, far)
}

// How far this many restows can make up for a lack of room.
pub spec fn worth(need: Need, restows: Int) -> Int {
  match need {
    :far_cells => 2 * restows
    :far_twenties => restows
    else => 0
  }
}

proof fn no_room_is_negative(problem: Problem, bin: Bin, need: Need, far: Int) {
  spec frame = schedule.frame_of(problem, bin.shape)
  spec stack = bin.piles

  require stack.is_lawful(problem, frame)

  claim room(problem, bin, need, far) >= 0
}

proof fn one_tier_less(frame: Frame, tier: Int, span: Span) {
  require tier >= 0
  claim frame.powered_between(tier, frame.height, span)
    == frame.powered_between(tier + 1, frame.height, span)
      + Int(tier < frame.height and frame.is_powered(tier, span))
}

// A container uses up what it needs, unless it blocks.
proof fn a_container_takes_room(
  problem: Problem,
  bin: Bin,
  span: Span,
  kind: Int,
  need: Need,
  far: Int,
) {
  spec frame = schedule.frame_of(problem, bin.shape)
  spec stack = bin.piles
  spec more = Bin { ..bin, piles: stack.pushed(span, kind) }

  require stack.is_lawful(problem, frame), filling.can_hold(problem, bin, span, kind)

  claim room(problem, more, need, far)
      + only_if(problem.destination(kind) >= far, amount(problem, need, kind))
    <= room(problem, bin, need, far)
      + worth(need, Int(filling.would_block(problem, stack, span, kind)))

  piles.pushing(problem, frame, stack, span, kind)
  no_room_is_negative(problem, bin, :cells, far)
  if need == :reefers or need == :reefer_forties {
    one_tier_less(frame, stack.level(:fore), :fore)
    one_tier_less(frame, stack.level(:aft), :aft)
    one_tier_less(frame, stack.level(:both), :both)
  }
}

// What's needed by the containers of these kinds that are in the stack.
spec fn load(problem: Problem, stack: Piles, kinds: [Int], need: Need) -> Int {
  stack.total(kind => only_if(kinds.has(kind), amount(problem, need, kind)))
}

proof fn a_stack_is_limited(
  problem: Problem,
  bin: Bin,
  sails: Piles,
  kinds: [Int],
  need: Need,
  far: Int,
) {
  spec frame = schedule.frame_of(problem, bin.shape)

  require bin.piles.is_base_of(sails), sails.is_lawful(problem, frame)
  require every kind in kinds { problem.destination(kind) >= far }

  claim load(problem, sails, kinds, need)
      - load(problem, bin.piles, kinds, need)
      + room(problem, Bin { ..bin, piles: sails }, need, far)
    <= room(problem, bin, need, far)
      + worth(need, sails.blockers(problem) - bin.piles.blockers(problem))

  decreases sails.size()

  if bin.piles != sails {
    span = sails.last_added(bin.piles)
    less = sails.popped(span)
    kind = sails.top(span)
    piles.peeling(problem, frame, bin.piles, sails)
    piles.pushing(problem, frame, less, span, kind)
    a_stack_is_limited(problem, bin, less, kinds, need, far)
    a_container_takes_room(problem, Bin { ..bin, piles: less }, span, kind, need, far)
    prove load(problem, sails, kinds, need)
      == load(problem, less, kinds, need) + only_if(kinds.has(kind), amount(problem, need, kind))
  }
}

// How much the schedule adds to the first `end` stacks.
spec fn added(plan: Schedule, state: State, end: Int, measure: fn(Piles) -> Int) -> Int {
  decreases end

  if end <= 0 { return 0 }
  added(plan, state, end - 1, measure)
    + measure(plan.stay(end - 1, state.port).sails)
    - measure(state.piles(end - 1))
}

proof fn the_stacks_are_limited(
  problem: Problem,
  state: State,
  allowed: Int,
  plan: Schedule,
  first: Int,
  end: Int,
  kinds: [Int],
  need: Need,
  far: Int,
) {
  require state.stage == :filling, plan.works(problem, state, allowed), 0 <= end <= state.bins.size
  require filling.is_closed_before(plan, state, first)
  require every kind in kinds { problem.destination(kind) >= far }
  claim added(plan, state, end, stack => load(problem, stack, kinds, need))
    <= room_in(problem, state.bins, first, end, need, far)
      + worth(need, added(plan, state, end, stack => stack.blockers(problem)))
  decreases end

  if end > 0 {
    the_stacks_are_limited(problem, state, allowed, plan, first, end - 1, kinds, need, far)
    bin = state.bins[end - 1]
    sails = plan.stay(end - 1, state.port).sails
    if end > first {
      a_stack_is_limited(problem, bin, sails, kinds, need, far)
      no_room_is_negative(problem, Bin { ..bin, piles: sails }, need, far)
    }
  }
}

proof fn new_blockers_are_paid_for(problem: Problem, state: State, allowed: Int, plan: Schedule) {
  require state.stage == :filling, plan.works(problem, state, allowed)
  claim added(plan, state, state.bins.size, stack => stack.blockers(problem)) <= allowed

  port = state.port
  prove every s, history in plan.histories {
    history.at(port).sails.blockers(problem) <= history.debt(problem, :filling, port)
  } by {
    schedule.blockers_are_restowed(
      problem,
      schedule.frame_of(problem, state.bins[s].shape),
      port,
      history,
    )
  }
}

proof fn a_pile_has_one_more_kind(
  problem: Problem,
  pile: [Int],
  kinds: [Int],
  last: Int,
  need: Need,
) {
  require not kinds.has(last)
  claim pile.sum(kind => only_if((kinds + [last]).has(kind), amount(problem, need, kind)))
    == pile.sum(kind => only_if(kinds.has(kind), amount(problem, need, kind)))
      + pile.sum(kind => Int(kind == last)) * amount(problem, need, last)

  if pile.size > 0 {
    a_pile_has_one_more_kind(problem, pile[..pile.size - 1], kinds, last, need)
  }
}

proof fn a_stack_has_one_more_kind(
  problem: Problem,
  stack: Piles,
  kinds: [Int],
  last: Int,
  need: Need,
) {
  require not kinds.has(last)
  claim load(problem, stack, kinds + [last], need)
    == load(problem, stack, kinds, need) + stack.count(last) * amount(problem, need, last)

  a_pile_has_one_more_kind(problem, stack.fore, kinds, last, need)
  a_pile_has_one_more_kind(problem, stack.aft, kinds, last, need)
  a_pile_has_one_more_kind(problem, stack.forties, kinds, last, need)
}

proof fn one_more_kind_is_added(
  problem: Problem,
  state: State,
  plan: Schedule,
  end: Int,
  kinds: [Int],
  last: Int,
  need: Need,
) {
  require not kinds.has(last)
  claim added(plan, state, end, stack => load(problem, stack, kinds + [last], need))
    == added(plan, state, end, stack => load(problem, stack, kinds, need))
      + added(plan, state, end, stack => stack.count(last)) * amount(problem, need, last)
  decreases end

  if end > 0 {
    one_more_kind_is_added(problem, state, plan, end - 1, kinds, last, need)
    a_stack_has_one_more_kind(problem, plan.stay(end - 1, state.port).sails, kinds, last, need)
  }
}

proof fn no_kinds_add_nothing(
  problem: Problem,
  state: State,
  plan: Schedule,
  end: Int,
  kinds: [Int],
  need: Need,
) {
  require kinds.size == 0
  claim added(plan, state, end, stack => load(problem, stack, kinds, need)) == 0
  decreases end

  if end > 0 {
    no_kinds_add_nothing(problem, state, plan, end - 1, kinds, need)
  }
}

// These kinds have yet to arrive at this port, and are listed from the last to the first.
pub spec fn are_listed(problem: Problem, port: Int, kinds: [Int]) -> Bool {
  (every kind in kinds { problem.has_kind(kind) and problem.destination(kind) > port })
    and every j in 0..kinds.size {
      every i in 0..j { kinds[i] > kinds[j] }
    }
}

proof fn the_quay_is_cleared(
  problem: Problem,
  state: State,
  allowed: Int,
  plan: Schedule,
  kinds: [Int],
  need: Need,
) {
  require plan.works(problem, state, allowed), are_listed(problem, state.port, kinds)
  claim added(plan, state, state.bins.size, stack => load(problem, stack, kinds, need))
    == waiting(problem, state.quay, kinds, need)
  decreases kinds.size

  end = state.bins.size
  if kinds.last() is some(last) {
    earlier = kinds[..kinds.size - 1]
    prove kinds == earlier + [last]
    the_quay_is_cleared(problem, state, allowed, plan, earlier, need)
    one_more_kind_is_added(problem, state, plan, end, earlier, last, need)
    prove added(plan, state, end, stack => stack.count(last)) == (state.quay.get(last) else 0)
  } else {
    no_kinds_add_nothing(problem, state, plan, end, kinds, need)
  }
}

// No schedule works that adds only to the stacks from `first` on.
pub spec fn is_too_full(problem: Problem, state: State, first: Int, allowed: Int) -> Bool {
  opaque

  every plan: Schedule {
    not (plan.works(problem, state, allowed) and filling.is_closed_before(plan, state, first))
  }
}

pub proof fn a_lack_of_room_is_final(
  problem: Problem,
  state: State,
  first: Int,
  allowed: Int,
  kinds: [Int],
  need: Need,
  far: Int,
) {
  require state.stage == :filling, are_listed(problem, state.port, kinds)
  require every kind in kinds { problem.destination(kind) >= far }
  claim waiting(problem, state.quay, kinds, need)
      <= room_in(problem, state.bins, first, state.bins.size, need, far) + worth(need, allowed)
    or is_too_full(problem, state, first, allowed)

  prove every plan: Schedule {
    if plan.works(problem, state, allowed) and filling.is_closed_before(plan, state, first) {
      waiting(problem, state.quay, kinds, need)
        <= room_in(problem, state.bins, first, state.bins.size, need, far) + worth(need, allowed)
    }
  } by {
    the_quay_is_cleared(problem, state, allowed, plan, kinds, need)
    the_stacks_are_limited(problem, state, allowed, plan, first, state.bins.size, kinds, need, far)
    new_blockers_are_paid_for(problem, state, allowed, plan)
  }
}

pub proof fn too_full_is_dead(
  problem: Problem,
  state: State,
  bases: [Bin],
  first: Int,
  allowed: Int,
) {
  require is_too_full(problem, state, first, allowed)
  claim filling.is_dead_from(problem, state, bases, first, :fore, allowed)
}

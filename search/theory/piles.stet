// Describes what's in one stack, by kinds of container, and counts those that block another.
import ../../core/voyage { Span }
import ../frame { Frame }
import ../problem { Problem }

// Each pile lists its kinds from the bottom up. The forties are on top of both the others.
pub spec data Piles { fore: List<Int> = [], aft: List<Int> = [], forties: List<Int> = [] }

pub spec fn Piles.at(self, span: Span) -> [Int] {
  match span {
    :fore => @fore
    :aft => @aft
    :both => @forties
  }
}

pub spec fn Piles.with_pile(self, span: Span, pile: [Int]) -> Piles {
  match span {
    :fore => Piles { ..self, fore: pile }
    :aft => Piles { ..self, aft: pile }
    :both => Piles { ..self, forties: pile }
  }
}

pub spec fn Piles.pushed(self, span: Span, kind: Int) -> Piles {
  @with_pile(span, @at(span) + [kind])
}

pub spec fn Piles.popped(self, span: Span) -> Piles {
  @with_pile(span, @at(span)[..max(@at(span).size - 1, 0)])
}

pub spec fn Piles.top(self, span: Span) -> Int { @at(span).last() else -1 }
pub spec fn Piles.flipped(self) -> Piles { Piles { ..self, fore: @aft, aft: @fore } }
pub spec fn Piles.size(self) -> Int { @fore.size + @aft.size + @forties.size }

pub spec fn Piles.total(self, measure: fn(Int) -> Int) -> Int {
  @fore.sum(measure) + @aft.sum(measure) + @forties.sum(measure)
}

pub spec fn Piles.count(self, kind: Int) -> Int { @total(other => Int(other == kind)) }
pub spec fn Piles.weight(self, problem: Problem) -> Int { @total(kind => problem.weight(kind)) }

// The number of containers that are bound for a port after this one.
pub spec fn Piles.staying(self, problem: Problem, port: Int) -> Int {
  @total(kind => Int(problem.destination(kind) > port))
}

// Every container is bound for a port after this one.
pub spec fn Piles.is_beyond(self, problem: Problem, port: Int) -> Bool {
  (every kind in @fore { problem.destination(kind) > port })
    and (every kind in @aft { problem.destination(kind) > port })
    and every kind in @forties { problem.destination(kind) > port }
}

// The tier of the next container on this pile.
pub spec fn Piles.level(self, span: Span) -> Int {
  (if span == :aft { @aft.size } else { @fore.size }) + @forties.size
}

pub spec fn Piles.can_take(self, span: Span) -> Bool {
  if span == :both { @fore.size == @aft.size } else { @forties.size == 0 }
}

// The larger stack is this one, with more put on top.
pub spec fn Piles.is_base_of(self, larger: Piles) -> Bool {
  @fore.is_prefix_of(larger.fore)
    and @aft.is_prefix_of(larger.aft)
    and @forties.is_prefix_of(larger.forties)
    and (@forties.size == 0 or (@fore.size == larger.fore.size and @aft.size == larger.aft.size))
}

pub spec fn fits(problem: Problem, frame: Frame, kind: Int, tier: Int, span: Span) -> Bool {
  problem.has_kind(kind) and tier < frame.height and problem.is_forty(kind) == (span == :both)
}

pub spec fn suits(problem: Problem, frame: Frame, kind: Int, tier: Int, span: Span) -> Bool {
  fits(problem, frame, kind, tier, span)
    and (not problem.is_reefer(kind) or frame.is_powered(tier, span))
}

// The stack keeps the rules for an arrival, which leave out weight and plugs.
pub spec fn Piles.stands(self, problem: Problem, frame: Frame) -> Bool {
  (@forties.size == 0 or @fore.size == @aft.size)
    and (every at, kind in @fore { fits(problem, frame, kind, at, :fore) })
    and (every at, kind in @aft { fits(problem, frame, kind, at, :aft) })
    and every at, kind in @forties { fits(problem, frame, kind, @fore.size + at, :both) }
}

// The stack keeps every rule for a departure.
pub spec fn Piles.is_lawful(self, problem: Problem, frame: Frame) -> Bool {
  (@forties.size == 0 or @fore.size == @aft.size)
    and @weight(problem) <= frame.max_weight
    and (every at, kind in @fore { suits(problem, frame, kind, at, :fore) })
    and (every at, kind in @aft { suits(problem, frame, kind, at, :aft) })
    and every at, kind in @forties { suits(problem, frame, kind, @fore.size + at, :both) }
}

// The first destination of any of these kinds.
pub spec fn soonest_in(problem: Problem, pile: [Int]) -> Int {
  claim result <= Int.max_value() and every kind in pile { result <= problem.destination(kind) }
  claim (pile.size == 0 and result == Int.max_value())
    or any kind in pile { result == problem.destination(kind) }

  kind = pile.last() else return Int.max_value()
  min(soonest_in(problem, pile[..pile.size - 1]), problem.destination(kind))
}

// The first destination of anything beneath the next container on this pile.
pub spec fn Piles.soonest(self, problem: Problem, span: Span) -> Int {
  if span == :both or @forties.size > 0 {
    min(min(soonest_in(problem, @fore), soonest_in(problem, @aft)), soonest_in(problem, @forties))
  } else {
    soonest_in(problem, @at(span))
  }
}

// `beneath` is the first destination of anything that the whole pile stands on.
pub spec fn blockers_in(problem: Problem, pile: [Int], beneath: Int) -> Int {
  claim result >= 0

  kind = pile.last() else return 0
  lower = pile[..pile.size - 1]
  blockers_in(problem, lower, beneath)
    + Int(min(soonest_in(problem, lower), beneath) < problem.destination(kind))
}

// The number of containers that are above one that leaves before them. Each will be restowed.
pub spec fn Piles.blockers(self, problem: Problem) -> Int {
  blockers_in(problem, @fore, Int.max_value())
    + blockers_in(problem, @aft, Int.max_value())
    + blockers_in(problem, @forties, min(soonest_in(problem, @fore), soonest_in(problem, @aft)))
}

pub proof fn pushing(problem: Problem, frame: Frame, piles: Piles, span: Span, kind: Int) {
  require piles.can_take(span)

  spec pushed = piles.pushed(span, kind)
  claim pushed.blockers(problem)
    == piles.blockers(problem) + Int(piles.soonest(problem, span) < problem.destination(kind))
  claim pushed.soonest(problem, span)
    == min(piles.soonest(problem, span), problem.destination(kind))
  claim pushed.is_lawful(problem, frame)
    == (piles.is_lawful(problem, frame)
      and suits(problem, frame, kind, piles.level(span), span)
      and piles.weight(problem) + problem.weight(kind) <= frame.max_weight)
}

pub proof fn a_base_has_no_more(base: Piles, piles: Piles, measure: fn(Int) -> Int) {
  require base.is_base_of(piles)
  require every kind in piles.fore + piles.aft + piles.forties { measure(kind) >= 0 }
  claim base.total(measure) <= piles.total(measure)
}

pub proof fn a_base_is_lawful(problem: Problem, frame: Frame, base: Piles, piles: Piles) {
  require base.is_base_of(piles), piles.is_lawful(problem, frame)
  claim base.is_lawful(problem, frame)

  a_base_has_no_more(base, piles, kind => problem.weight(kind))
}

// A pile whose top container isn't in the base, and has nothing on it.
pub spec fn Piles.last_added(self, base: Piles) -> Span {
  if @forties.size > base.forties.size {
    :both
  } else if @fore.size > base.fore.size {
    :fore
  } else {
    :aft
  }
}

// Any stack can be built up from its base a container at a time, breaking no more rules on the way.
pub proof fn peeling(problem: Problem, frame: Frame, base: Piles, piles: Piles) {
  require base.is_base_of(piles), base != piles, piles.stands(problem, frame)

  spec span = piles.last_added(base)
  spec less = piles.popped(span)
  claim base.is_base_of(less) and less.is_base_of(piles) and less.size() == piles.size() - 1
  claim less.can_take(span) and less.pushed(span, piles.top(span)) == piles
  claim less.stands(problem, frame)
  claim if piles.is_lawful(problem, frame) { less.is_lawful(problem, frame) }

  pushing(problem, frame, less, span, piles.top(span))
}

// What's put on a base can only add blockers, and one that's bound for the next port isn't one.
pub proof fn blockers_stay_aboard(
  problem: Problem,
  frame: Frame,
  port: Int,
  base: Piles,
  piles: Piles,
) {
  require base.is_base_of(piles), piles.stands(problem, frame), piles.is_beyond(problem, port - 1)
  claim 0
    <= piles.blockers(problem) - base.blockers(problem)
    <= piles.staying(problem, port) - base.staying(problem, port)
  decreases piles.size()

  if base != piles {
    span = piles.last_added(base)
    blockers_stay_aboard(problem, frame, port, base, piles.popped(span))
  }
}

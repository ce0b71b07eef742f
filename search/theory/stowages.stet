// Reads a stowage as piles of kinds, and proves that nothing is lost or gained by that.
import ../../core/capacity { is_in_stack, only_if }
import ../../core/rules
import ../../core/voyage { Slot, Span, Voyage }
import ../problem { Problem }
import ./piles { Piles }
import ./schedule { Bin }

pub spec fn kind_at(problem: Problem, i: Int) -> Int {
  if 0 <= i < problem.kind_of.size { problem.kind_of[i] } else { -1 }
}

spec fn is_at(stowage: [Slot?], i: Int, s: Int, tier: Int, span: Span) -> Bool {
  0 <= i < stowage.size
    and stowage[i] is some(slot)
    and slot.stack == s
    and slot.tier == tier
    and slot.span == span
}

// The container that's in this slot, or -1.
pub spec fn holder(stowage: [Slot?], s: Int, tier: Int, span: Span) -> Int {
  opaque

  claim if result < 0 {
    not rules.is_filled(stowage, s, tier, span)
  } else {
    is_at(stowage, result, s, tier, span)
  }

  stowage.find_where(
    entry => entry is some(slot) and slot.stack == s and slot.tier == tier and slot.span == span
  ) else -1
}

// The kinds in one pile of stack s, below this height.
spec fn pile(problem: Problem, stowage: [Slot?], s: Int, span: Span, height: Int) -> [Int] {
  claim result.size <= max(height, 0)
  decreases height

  if height <= 0 { return [] }
  lower = pile(problem, stowage, s, span, height - 1)
  i = holder(stowage, s, height - 1, span)
  if i < 0 { lower } else { lower + [kind_at(problem, i)] }
}

pub spec fn piles_below(problem: Problem, stowage: [Slot?], s: Int, height: Int) -> Piles {
  Piles {
    fore: pile(problem, stowage, s, :fore, height),
    aft: pile(problem, stowage, s, :aft, height),
    forties: pile(problem, stowage, s, :both, height),
  }
}

pub spec fn piles_of(problem: Problem, voyage: Voyage, stowage: [Slot?], s: Int) -> Piles {
  piles_below(
    problem,
    stowage,
    s,
    if 0 <= s < voyage.stacks.size { voyage.stacks[s].height } else { 0 },
  )
}

pub spec fn bins_of(problem: Problem, voyage: Voyage, stowage: [Slot?]) -> [Bin] {
  range_list(0, problem.shapes.size)
    .map(s => Bin { shape: problem.shapes[s], piles: piles_of(problem, voyage, stowage, s) })
}

// Each item of the pile is the kind that's at its tier.
spec fn shows(
  problem: Problem,
  stowage: [Slot?],
  s: Int,
  span: Span,
  floor: Int,
  kinds: [Int],
) -> Bool {
  every at, kind in kinds {
    holder(stowage, s, floor + at, span) >= 0
      and kind == kind_at(problem, holder(stowage, s, floor + at, span))
  }
}

// No pile has a gap, and the forties start where both the others end.
pub proof fn piles_have_no_gaps(problem: Problem, stowage: [Slot?], s: Int, height: Int) {
  require rules.is_stable(stowage), height >= 0

  spec stack = piles_below(problem, stowage, s, height)
  claim stack.forties.size == 0 or stack.fore.size == stack.aft.size
  claim if height > 0 and holder(stowage, s, height - 1, :fore) >= 0 {
    stack.fore.size == height and stack.forties.size == 0
  }

  claim if height > 0 and holder(stowage, s, height - 1, :aft) >= 0 {
    stack.aft.size == height and stack.forties.size == 0
  }

  claim if height > 0 and holder(stowage, s, height - 1, :both) >= 0 {
    stack.level(:both) == height and stack.forties.size > 0
  }

  claim stack.level(:both) <= height

  decreases height

  if height > 0 { piles_have_no_gaps(problem, stowage, s, height - 1) }
}

spec fn is_a_gap(stowage: [Slot?], s: Int, tier: Int) -> Bool {
  holder(stowage, s, tier, :fore) < 0
    and holder(stowage, s, tier, :aft) < 0
    and holder(stowage, s, tier, :both) < 0
}

pub proof fn nothing_is_above_a_gap(
  problem: Problem,
  stowage: [Slot?],
  s: Int,
  gap: Int,
  height: Int,
) {
  require rules.is_stable(stowage), 0 <= gap < height, is_a_gap(stowage, s, gap)
  claim is_a_gap(stowage, s, height - 1)
  claim piles_below(problem, stowage, s, height) == piles_below(problem, stowage, s, gap)
  decreases height

  if gap + 1 < height { nothing_is_above_a_gap(problem, stowage, s, gap, height - 1) }
}

proof fn piles_show_their_tiers(problem: Problem, stowage: [Slot?], s: Int, height: Int) {
  require rules.is_stable(stowage), height >= 0

  spec stack = piles_below(problem, stowage, s, height)
  claim shows(problem, stowage, s, :fore, 0, stack.fore)
  claim shows(problem, stowage, s, :aft, 0, stack.aft)
  claim shows(problem, stowage, s, :both, stack.fore.size, stack.forties)

  decreases height

  if height > 0 {
    piles_show_their_tiers(problem, stowage, s, height - 1)
    piles_have_no_gaps(problem, stowage, s, height)
  }
}

spec fn is_below(stowage: [Slot?], i: Int, s: Int, span: Span, height: Int) -> Bool {
  0 <= i < stowage.size
    and stowage[i] is some(slot)
    and slot.stack == s
    and slot.span == span
    and slot.tier < height
}

proof fn a_pile_adds_up(
  problem: Problem,
  stowage: [Slot?],
  s: Int,
  span: Span,
  height: Int,
  measure: fn(Int) -> Int,
) {
  require rules.is_stable(stowage), height >= 0
  claim pile(problem, stowage, s, span, height).sum(measure) == range_list(0, stowage.size)
    .sum(i => only_if(is_below(stowage, i, s, span, height), measure(kind_at(problem, i))))
  decreases height

  if height > 0 {
    a_pile_adds_up(problem, stowage, s, span, height - 1, measure)
    top = holder(stowage, s, height - 1, span)
    prove every i in 0..stowage.size {
      i == top or is_below(stowage, i, s, span, height) == is_below(stowage, i, s, span, height - 1)
    }

    if top >= 0 {
      sum_differs_at(
        range_list(0, stowage.size),
        top,
        i => only_if(is_below(stowage, i, s, span, height), measure(kind_at(problem, i))),
        i => only_if(is_below(stowage, i, s, span, height - 1), measure(kind_at(problem, i))),
      )
    }
  }
}

proof fn sum_of_three(
  items: [Int],
  whole: fn(Int) -> Int,
  a: fn(Int) -> Int,
  b: fn(Int) -> Int,
  c: fn(Int) -> Int,
) {
  require every item in items { whole(item) == a(item) + b(item) + c(item) }
  claim items.sum(whole) == items.sum(a) + items.sum(b) + items.sum(c)

  if items.size > 0 { sum_of_three(items[..items.size - 1], whole, a, b, c) }
}

proof fn a_stack_adds_up(
  problem: Problem,
  voyage: Voyage,
  stowage: [Slot?],
  s: Int,
  measure: fn(Int) -> Int,
) {
  require rules.is_stable(stowage), rules.all_fit(voyage, stowage), 0 <= s < voyage.stacks.size
  claim piles_of(problem, voyage, stowage, s).total(measure) == range_list(0, stowage.size)
    .sum(i => only_if(is_in_stack(stowage, i, s), measure(kind_at(problem, i))))

  height = voyage.stacks[s].height
  a_pile_adds_up(problem, stowage, s, :fore, height, measure)
  a_pile_adds_up(problem, stowage, s, :aft, height, measure)
  a_pile_adds_up(problem, stowage, s, :both, height, measure)
  sum_of_three(
    range_list(0, stowage.size),
    i => only_if(is_in_stack(stowage, i, s), measure(kind_at(problem, i))),
    i => only_if(is_below(stowage, i, s, :fore, height), measure(kind_at(problem, i))),
    i => only_if(is_below(stowage, i, s, :aft, height), measure(kind_at(problem, i))),
    i => only_if(is_below(stowage, i, s, :both, height), measure(kind_at(problem, i))),
  )
}

pub spec fn is_aboard(stowage: [Slot?], i: Int) -> Bool {
  0 <= i < stowage.size and stowage[i] is not none
}

spec fn is_before(stowage: [Slot?], i: Int, end: Int) -> Bool {
  0 <= i < stowage.size and stowage[i] is some(slot) and slot.stack < end
}

proof fn stacks_add_up(
  problem: Problem,
  voyage: Voyage,
  stowage: [Slot?],
  end: Int,
  measure: fn(Int) -> Int,
) {
  require rules.is_stable(stowage), rules.all_fit(voyage, stowage), 0 <= end <= voyage.stacks.size
  claim range_list(0, end).sum(s => piles_of(problem, voyage, stowage, s).total(measure))
    == range_list(0, stowage.size)
      .sum(i => only_if(is_before(stowage, i, end), measure(kind_at(problem, i))))
  decreases end

  if end > 0 {
    stacks_add_up(problem, voyage, stowage, end - 1, measure)
    a_stack_adds_up(problem, voyage, stowage, end - 1, measure)
  }
}

// A sum over all the piles is a sum over the containers that are aboard.
pub proof fn the_bay_adds_up(
  problem: Problem,
  voyage: Voyage,
  stowage: [Slot?],
  measure: fn(Int) -> Int,
) {
  require rules.is_stable(stowage), rules.all_fit(voyage, stowage)
  claim range_list(0, voyage.stacks.size)
      .sum(s => piles_of(problem, voyage, stowage, s).total(measure))
    == range_list(0, stowage.size)
      .sum(i => only_if(is_aboard(stowage, i), measure(kind_at(problem, i))))

  stacks_add_up(problem, voyage, stowage, voyage.stacks.size, measure)
}

proof fn a_holder_suits(
  problem: Problem,
  voyage: Voyage,
  port: Int,
  stowage: [Slot?],
  s: Int,
  tier: Int,
  span: Span,
) {
  require problem.is_for(voyage),
    rules.may_depart(voyage, port, stowage),
    0 <= s < voyage.stacks.size
  require holder(stowage, s, tier, span) >= 0, tier < stowage.size

  spec kind = kind_at(problem, holder(stowage, s, tier, span))
  claim piles.suits(problem, problem.frames[s], kind, tier, span)
    and problem.destination(kind) > port
}

pub proof fn piles_may_sail(problem: Problem, voyage: Voyage, port: Int, stowage: [Slot?], s: Int) {
  require problem.is_for(voyage),
    rules.may_depart(voyage, port, stowage),
    0 <= s < voyage.stacks.size

  spec stack = piles_of(problem, voyage, stowage, s)
  claim schedule.may_sail(problem, problem.frames[s], port, stack)

  frame = problem.frames[s]
  piles_have_no_gaps(problem, stowage, s, voyage.stacks[s].height)
  piles_show_their_tiers(problem, stowage, s, voyage.stacks[s].height)
  prove stack.size() <= stowage.size by { a_stack_adds_up(problem, voyage, stowage, s, _ => 1) }
  prove stack.weight(problem) == rules.stack_weight(voyage.containers, stowage, s) by {
    a_stack_adds_up(problem, voyage, stowage, s, kind => problem.weight(kind))
  }

  prove every at, kind in stack.fore {
    piles.suits(problem, frame, kind, at, :fore) and problem.destination(kind) > port
  } by {
    a_holder_suits(problem, voyage, port, stowage, s, at, :fore)
  }

  prove every at, kind in stack.aft {
    piles.suits(problem, frame, kind, at, :aft) and problem.destination(kind) > port
  } by {
    a_holder_suits(problem, voyage, port, stowage, s, at, :aft)
  }

  prove every at, kind in stack.forties {
    piles.suits(problem, frame, kind, stack.fore.size + at, :both)
      and problem.destination(kind) > port
  } by {
    a_holder_suits(problem, voyage, port, stowage, s, stack.fore.size + at, :both)
  }
}

proof fn a_pile_stands(
  problem: Problem,
  voyage: Voyage,
  port: Int,
  stowage: [Slot?],
  s: Int,
  span: Span,
  floor: Int,
  kinds: [Int],
) {
  require problem.is_for(voyage),
    rules.may_bring(voyage, port, stowage),
    0 <= s < voyage.stacks.size
  require shows(problem, stowage, s, span, floor, kinds), floor + kinds.size <= stowage.size
  claim every at, kind in kinds {
    piles.fits(problem, problem.frames[s], kind, floor + at, span)
      and problem.destination(kind) >= port
  }

  claim port > 0 or kinds.size == 0
}

proof fn piles_stand(problem: Problem, voyage: Voyage, port: Int, stowage: [Slot?], s: Int) {
  require problem.is_for(voyage),
    rules.may_bring(voyage, port, stowage),
    0 <= s < voyage.stacks.size

  spec stack = piles_of(problem, voyage, stowage, s)
  claim stack.stands(problem, problem.frames[s]) and stack.is_beyond(problem, port - 1)
  claim port > 0 or stack.size() == 0

  piles_have_no_gaps(problem, stowage, s, voyage.stacks[s].height)
  piles_show_their_tiers(problem, stowage, s, voyage.stacks[s].height)
  prove stack.size() <= stowage.size by { a_stack_adds_up(problem, voyage, stowage, s, _ => 1) }
  a_pile_stands(problem, voyage, port, stowage, s, :fore, 0, stack.fore)
  a_pile_stands(problem, voyage, port, stowage, s, :aft, 0, stack.aft)
  a_pile_stands(problem, voyage, port, stowage, s, :both, stack.fore.size, stack.forties)
}

// What's brought to a port stands in the stacks, and nothing is brought to the first.
pub proof fn bins_stand(problem: Problem, voyage: Voyage, port: Int, stowage: [Slot?]) {
  require problem.is_for(voyage), rules.may_bring(voyage, port, stowage)

  spec bins = bins_of(problem, voyage, stowage)
  claim schedule.all_stand(problem, port - 1, bins)
  claim port > 0 or every bin in bins { bin.piles.size() == 0 }

  prove every s, bin in bins {
    bin.piles.stands(problem, schedule.frame_of(problem, bin.shape))
      and bin.piles.is_beyond(problem, port - 1)
      and (port > 0 or bin.piles.size() == 0)
  } by {
    piles_stand(problem, voyage, port, stowage, s)
  }
}

pub spec fn is_part_of(some_of: [Slot?], stowage: [Slot?]) -> Bool {
  some_of.size == stowage.size
    and every i, entry in some_of { entry is none or entry == stowage[i] }
}

// A part of a stowage that stands by itself is a base of each stack.
pub proof fn a_part_is_a_base(
  problem: Problem,
  base: [Slot?],
  stowage: [Slot?],
  s: Int,
  height: Int,
) {
  require rules.is_stable(base), rules.is_stable(stowage), is_part_of(base, stowage), height >= 0
  claim piles_below(problem, base, s, height).is_base_of(piles_below(problem, stowage, s, height))
  decreases height

  if height > 0 {
    a_part_is_a_base(problem, base, stowage, s, height - 1)
    piles_have_no_gaps(problem, base, s, height)
    piles_have_no_gaps(problem, stowage, s, height)
  }
}

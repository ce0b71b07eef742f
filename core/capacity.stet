// Proves how much a bay can hold on departure. A `measure` gives each container an amount, such as
// its weight, and a limit for each level or stack then adds up to a limit for the whole cargo.
import ./rules
import ./voyage { Container, Slot, Span, Stack, Voyage }

// The containers that sail from this port.
pub spec fn cargo(voyage: Voyage, port: Int) -> [Container] {
  voyage.containers.filter(container => rules.is_due(container, port))
}

// A cell is one end of a level.
pub spec fn cells(container: Container) -> Int {
  if container.length == :forty { 2 } else { 1 }
}

// Container i is in this stack.
pub spec fn is_in_stack(stowage: [Slot?], i: Int, s: Int) -> Bool {
  0 <= i < stowage.size and stowage[i] is some(slot) and slot.stack == s
}

pub spec fn is_in_level(stowage: [Slot?], i: Int, s: Int, tier: Int) -> Bool {
  0 <= i < stowage.size and stowage[i] is some(slot) and slot.stack == s and slot.tier == tier
}

pub spec fn is_in_cell(stowage: [Slot?], i: Int, s: Int, tier: Int, end: Span) -> Bool {
  is_in_level(stowage, i, s, tier)
    and stowage[i] is some(slot)
    and rules.share_an_end(slot.span, end)
}

pub spec fn only_if(counts: Bool, amount: Int) -> Int {
  if counts { amount } else { 0 }
}

pub spec fn amount_of(voyage: Voyage, i: Int, measure: fn(Container) -> Int) -> Int {
  if 0 <= i < voyage.containers.size { measure(voyage.containers[i]) } else { 0 }
}

pub spec fn stack_load(
  voyage: Voyage,
  stowage: [Slot?],
  s: Int,
  measure: fn(Container) -> Int,
) -> Int {
  range_list(0, stowage.size)
    .sum(i => only_if(is_in_stack(stowage, i, s), amount_of(voyage, i, measure)))
}

pub spec fn level_load(
  voyage: Voyage,
  stowage: [Slot?],
  s: Int,
  tier: Int,
  measure: fn(Container) -> Int,
) -> Int {
  range_list(0, stowage.size)
    .sum(i => only_if(is_in_level(stowage, i, s, tier), amount_of(voyage, i, measure)))
}

// A cell holds one container at most, so it adds `amount` to a sum at most once.
proof fn cell_counts_once(stowage: [Slot?], s: Int, tier: Int, end: Span, amount: Int, n: Int) {
  require rules.is_stable(stowage), end != :both, amount >= 0, 0 <= n <= stowage.size

  spec total = range_list(0, n).sum(i => only_if(is_in_cell(stowage, i, s, tier, end), amount))
  claim total <= amount
  claim total == 0 or any i in 0..n { is_in_cell(stowage, i, s, tier, end) }

  if n > 0 { cell_counts_once(stowage, s, tier, end, amount, n - 1) }
}

// If no container in a level measures more than the ends that it takes up are worth, then all of
// them together measure no more than both ends are.
pub proof fn level_is_limited(
  voyage: Voyage,
  stowage: [Slot?],
  s: Int,
  tier: Int,
  measure: fn(Container) -> Int,
  fore: Int,
  aft: Int,
) {
  require rules.is_stable(stowage), fore >= 0, aft >= 0
  require every i in 0..stowage.size {
    only_if(is_in_level(stowage, i, s, tier), amount_of(voyage, i, measure))
      <= only_if(is_in_cell(stowage, i, s, tier, :fore), fore)
        + only_if(is_in_cell(stowage, i, s, tier, :aft), aft)
  }

  claim level_load(voyage, stowage, s, tier, measure) <= fore + aft

  cell_counts_once(stowage, s, tier, :fore, fore, stowage.size)
  cell_counts_once(stowage, s, tier, :aft, aft, stowage.size)
}

pub proof fn sum_of_two<T: Exact>(
  items: [T],
  whole: fn(T) -> Int,
  a: fn(T) -> Int,
  b: fn(T) -> Int,
) {
  require every item in items { whole(item) == a(item) + b(item) }
  claim items.sum(whole) == items.sum(a) + items.sum(b)

  if items.size > 0 { sum_of_two(items[..items.size - 1], whole, a, b) }
}

// Adds up a sum group by group, where the groups are numbered from 0 to `count`.
proof fn groups_add_up(
  items: [Int],
  group: fn(Int) -> Int,
  count: Int,
  term: fn(Int) -> Int,
  limit: fn(Int) -> Int,
) {
  require every g in 0..count { items.sum(i => only_if(group(i) == g, term(i))) <= limit(g) }
  claim items.sum(i => only_if(0 <= group(i) < count, term(i))) <= range_list(0, count).sum(limit)
  decreases count

  if count > 0 {
    groups_add_up(items, group, count - 1, term, limit)
    sum_of_two(
      items,
      i => only_if(0 <= group(i) < count, term(i)),
      i => only_if(0 <= group(i) < count - 1, term(i)),
      i => only_if(group(i) == count - 1, term(i)),
    )
  }
}

pub proof fn sum_by_index<T: Exact>(items: [T], of_item: fn(T) -> Int, of_index: fn(Int) -> Int) {
  require every i, item in items { of_index(i) == of_item(item) }
  claim range_list(0, items.size).sum(of_index) == items.sum(of_item)

  if items.size > 0 { sum_by_index(items[..items.size - 1], of_item, of_index) }
}

spec fn stack_of(stowage: [Slot?], i: Int) -> Int {
  if 0 <= i < stowage.size and stowage[i] is some(slot) { slot.stack } else { -1 }
}

spec fn tier_in(stowage: [Slot?], i: Int, s: Int) -> Int {
  if is_in_stack(stowage, i, s) and stowage[i] is some(slot) { slot.tier } else { -1 }
}

pub proof fn levels_add_up(
  voyage: Voyage,
  stowage: [Slot?],
  s: Int,
  measure: fn(Container) -> Int,
  limit: fn(Int) -> Int,
) {
  require rules.all_fit(voyage, stowage), 0 <= s < voyage.stacks.size

  spec height = voyage.stacks[s].height

  require every tier in 0..height { level_load(voyage, stowage, s, tier, measure) <= limit(tier) }

  claim stack_load(voyage, stowage, s, measure) <= range_list(0, height).sum(limit)

  groups_add_up(
    range_list(0, stowage.size),
    i => tier_in(stowage, i, s),
    height,
    i => amount_of(voyage, i, measure),
    limit,
  )
}

pub proof fn stacks_add_up(
  voyage: Voyage,
  port: Int,
  stowage: [Slot?],
  measure: fn(Container) -> Int,
  limit: fn(Stack) -> Int,
) {
  require rules.may_depart(voyage, port, stowage)
  require every s, stack in voyage.stacks {
    stack_load(voyage, stowage, s, measure) <= limit(stack)
  }

  claim cargo(voyage, port).sum(measure) <= voyage.stacks.sum(limit)

  stacks = voyage.stacks
  groups_add_up(
    range_list(0, stowage.size),
    i => stack_of(stowage, i),
    stacks.size,
    i => amount_of(voyage, i, measure),
    s => if 0 <= s < stacks.size { limit(stacks[s]) } else { 0 },
  )
  sum_by_index(stacks, limit, s => if 0 <= s < stacks.size { limit(stacks[s]) } else { 0 })
  sum_by_index(
    voyage.containers,
    container => only_if(rules.is_due(container, port), measure(container)),
    i => only_if(0 <= stack_of(stowage, i) < stacks.size, amount_of(voyage, i, measure)),
  )
  filter_sum(voyage.containers, container => rules.is_due(container, port), measure)
}

// Shows by counting that a leg's cargo can't be stowed. These tests are quick at any size, and give
// the planner a reason. A leg that passes them all may still be impossible.
part proofs/shortage

import ../core/capacity { cells, only_if }
import ../core/rules { Stowage }
import ../core/voyage { Container, Slot, Span, Stack, Voyage, Weight }

pub type Shortage =
  | levels(needed: i128, available: i128)
  | weight(needed: i128, available: i128)
  | plugs(needed: i128, available: i128)
  // `needed` containers each weigh at least `weight`, and the stacks can bear `available` of those.
  | heavy_slots(weight: Int, needed: i128, available: i128)

// The shortage's numbers are what they're said to be, and more is needed than is available.
pub spec fn is_true(voyage: Voyage, leg: Int, shortage: Shortage) -> Bool {
  is_short(usable_stacks(voyage), capacity.cargo(voyage, leg), shortage)
}

spec fn usable_stacks(voyage: Voyage) -> [Stack] { voyage.stacks.filter(stack => stack.height > 0) }

spec fn is_short(stacks: [Stack], cargo: [Container], shortage: Shortage) -> Bool {
  match shortage {
    :levels(needed, available) => needed > available
      and needed == (cargo.sum(container => cells(container)) + 1) / 2
      and available == stacks.sum(stack => stack.height)
    :weight(needed, available) => needed > available
      and needed == cargo.sum(container => container.weight)
      and available == stacks.sum(stack => stack.max_weight)
    :plugs(needed, available) => needed > available
      and needed == cargo.count(container => container.is_reefer)
      and available == usable_plugs(stacks, cargo)
    :heavy_slots(weight, needed, available) => needed > available
      and weight > 0
      and needed == cargo.count(container => container.weight >= weight)
      and available == stacks.sum(stack => heavy_slots_in(stack, weight))
  }
}

spec fn plugs_at(stack: Stack, tier: Int, end: Span) -> Int {
  Int(any plug in stack.plugs { plug.tier == tier and rules.share_an_end(plug.span, end) })
}

spec fn plugs_in(stack: Stack, tier: Int) -> Int {
  plugs_at(stack, tier, :fore) + plugs_at(stack, tier, :aft)
}

// Counts the levels that have exactly this many plugs.
spec fn levels_with(stack: Stack, plugs: Int) -> Int {
  range_list(0, stack.height).count(tier => plugs_in(stack, tier) == plugs)
}

spec fn usable_plugs(stacks: [Stack], cargo: [Container]) -> Int {
  singles = stacks.sum(stack => levels_with(stack, 1))
  doubles = stacks.sum(stack => levels_with(stack, 2))
  forties = cargo.count(container => container.is_reefer and container.length == :forty)
  singles + 2 * doubles - min(max(forties - singles, 0), doubles)
}

spec fn heavy_slots_in(stack: Stack, weight: Int) -> Int {
  if weight > 0 { min(stack.max_weight / weight, 2 * stack.height) } else { 2 * stack.height }
}

pub fn find(voyage: Voyage, leg: Size) -> Shortage? {
  claim if result is some(shortage) {
    is_true(voyage, leg, shortage) and rules.is_stuck(voyage, leg)
  }

  cargo = voyage.containers.filter(container => container.is_aboard(leg))
  stacks = voyage.stacks.filter(stack => stack.height > 0)
  found = of_levels(stacks, cargo)
    else of_weight(stacks, cargo)
    else of_plugs(stacks, cargo)
    else of_heavy_slots(stacks, cargo)
  proof if found is some(shortage) { a_shortage_stops_the_ship(voyage, leg, shortage) }
  found
}

fn of_levels(stacks: [Stack], cargo: [Container]) -> Shortage? {
  claim if result is some(shortage) { is_short(stacks, cargo, shortage) }

  forties = cargo.count(container => container.length == :forty)
  needed = i128(forties + (cargo.size - forties).ceil_div(2))
  available = stacks.sum(stack => i128(stack.height))
  if needed > available { :levels(needed, available) } else { none }
}

fn of_weight(stacks: [Stack], cargo: [Container]) -> Shortage? {
  claim if result is some(shortage) { is_short(stacks, cargo, shortage) }

  needed = cargo.sum(container => i128(container.weight))
  available = stacks.sum(stack => i128(stack.max_weight))
  if needed > available { :weight(needed, available) } else { none }
}

// A forty uses one plug but covers its whole level. So once the levels with a single plug are used
// up, each refrigerated forty takes two plugs out of use.
fn of_plugs(stacks: [Stack], cargo: [Container]) -> Shortage? {
  claim if result is some(shortage) { is_short(stacks, cargo, shortage) }

  var singles = 0, doubles = 0
  for stack in stacks {
    (single, double) = count_plugged_levels(stack)
    singles += single
    doubles += double
  }

  reefers = cargo.count(container => container.is_reefer)
  forties = cargo.count(container => container.is_reefer and container.length == :forty)
  covered = min(max(forties - singles, 0), doubles)
  available = singles + 2 * doubles - covered
  if reefers > available { :plugs(reefers, available) } else { none }
}

// Counts the levels that have one plug, and those that have two.
fn count_plugged_levels(stack: Stack) -> (Int, Int) {
  claim result.0 == levels_with(stack, 1) and result.1 == levels_with(stack, 2)

  var singles = 0, doubles = 0
  tiers = Set.of(stack.plugs.map(plug => plug.tier)).keys()
  for at, tier in tiers {
    invariant singles == levels_among(stack, 1, tiers[..at])
    invariant doubles == levels_among(stack, 2, tiers[..at])

    proof one_more_level(stack, 1, tiers, at)
    proof one_more_level(stack, 2, tiers, at)
    if tier >= stack.height { continue }
    if stack.has_plug(tier, :fore) and stack.has_plug(tier, :aft) {
      doubles += 1
    } else {
      singles += 1
    }
  }

  (singles, doubles)
}

fn of_heavy_slots(stacks: [Stack], cargo: [Container]) -> Shortage? {
  claim if result is some(shortage) { is_short(stacks, cargo, shortage) }

  weights = cargo.map(container => container.weight).sorted()
  for at, weight in weights {
    if weight == 0 or (at > 0 and weights[at - 1] == weight) { continue }
    needed = i128(weights.size - at)
    prove needed == weights.count(other => other >= weight) by { count_from(weights, at) }
    available = stacks.sum(stack => i128(min(stack.max_weight / weight, 2 * stack.height)))
    if needed > available { return :heavy_slots(weight, needed, available) }
  }

  none
}

// Shows by counting that a leg's cargo can't be stowed. These tests are quick at any size, and give
// the planner a reason. A leg that passes them all may still be impossible.
import ../core/voyage { Container, Stack, Voyage }

pub type Shortage =
  | levels(needed: i128, available: i128)
  | weight(needed: i128, available: i128)
  | plugs(needed: i128, available: i128)
  // `needed` containers each weigh at least `weight`, and the stacks can bear `available` of those.
  | heavy_slots(weight: Int, needed: i128, available: i128)

pub fn find(voyage: Voyage, leg: Size) -> Shortage? {
  cargo = voyage.containers.filter(container => container.is_aboard(leg))
  stacks = voyage.stacks.filter(stack => stack.height > 0)
  of_levels(stacks, cargo)
    else of_weight(stacks, cargo)
    else of_plugs(stacks, cargo)
    else of_heavy_slots(stacks, cargo)
}

fn of_levels(stacks: [Stack], cargo: [Container]) -> Shortage? {
  forties = cargo.count(container => container.length == :forty)
  needed = i128(forties + (cargo.size - forties).ceil_div(2))
  available = stacks.sum(stack => i128(stack.height))
  if needed > available { :levels(needed, available) } else { none }
}

fn of_weight(stacks: [Stack], cargo: [Container]) -> Shortage? {
  needed = cargo.sum(container => i128(container.weight))
  available = stacks.sum(stack => i128(stack.max_weight))
  if needed > available { :weight(needed, available) } else { none }
}

// A forty uses one plug but covers its whole level. So once the levels with a single plug are used
// up, each refrigerated forty takes two plugs out of use.
fn of_plugs(stacks: [Stack], cargo: [Container]) -> Shortage? {
  var singles = 0, doubles = 0
  for stack in stacks {
    for tier in Set.of(stack.plugs.map(plug => plug.tier)) {
      if tier >= stack.height { continue }
      if stack.has_plug(tier, :fore) and stack.has_plug(tier, :aft) {
        doubles += 1
      } else {
        singles += 1
      }
    }
  }

  reefers = cargo.count(container => container.is_reefer)
  forties = cargo.count(container => container.is_reefer and container.length == :forty)
  covered = min(max(forties - singles, 0), doubles)
  available = singles + 2 * doubles - covered
  if reefers > available { :plugs(reefers, available) } else { none }
}

fn of_heavy_slots(stacks: [Stack], cargo: [Container]) -> Shortage? {
  weights = cargo.map(container => container.weight).sorted()
  for at, weight in weights {
    if weight == 0 or (at > 0 and weights[at - 1] == weight) { continue }
    needed = i128(weights.size - at)
    available = stacks.sum(stack => i128(min(stack.max_weight / weight, 2 * stack.height)))
    if needed > available { return :heavy_slots(weight, needed, available) }
  }

  none
}

// A second slow planner, for voyages that are too crowded for the one in model.tests. It lists
// every way to fill the bay, with none of the exact search's short cuts, and calls none of the
// library's functions. It's quicker because it makes all of a port's lifts before it places
// anything.
import random
import ../core/voyage { Container, Length, Plug, Span, Stack, Voyage }

data Item { length: Length, weight: Int, destination: Size, is_reefer: Bool }

// Each stack has three piles of items, by their numbers: fore, aft and then the forties on top.
type Piles = List<List<u8>>

fn can_add(stack: Stack, items: [Item], piles: [List<u8>], pile: Int, item: Item) -> Bool {
  if (pile == 2) != (item.length == :forty) { return false }
  is_held_up = if pile == 2 { piles[0].size == piles[1].size } else { piles[2].is_empty() }
  tier = if pile == 2 { piles[0].size + piles[2].size } else { piles[pile].size }
  has_power = stack.plugs.any(plug => {
    plug.tier == tier and (pile == 2 or plug.span == :both or Int(plug.span) == pile)
  })

  weight = piles.sum(numbers => numbers.sum(number => items[number].weight)) + item.weight
  is_held_up
    and tier < stack.height
    and weight <= stack.max_weight
    and (has_power or not item.is_reefer)
}

// Records a state, and says whether that's the cheapest way to it so far.
fn reach(edit costs: Map<Piles, Int>, bay: Piles, restows: Int) -> Bool {
  if costs.get(bay) is some(known) and known <= restows { return false }
  costs[bay] = restows
  true
}

// Returns all that lifting can leave of these bays, with the restows so far.
fn lift(items: [Item], port: Size, bays: Map<Piles, Int>) -> Map<Piles, Int> {
  var costs = copy bays, pending = bays.keys()
  while pending.pop() is some(bay) {
    for at, pile in bay {
      top = pile.last() else continue
      if at % 3 != 2 and not bay[at - at % 3 + 2].is_empty() { continue }
      var next = copy bay
      _ = next[at].pop()
      restows = costs[bay] + Int(items[top].destination != port)
      if reach(edit costs, next, restows) { pending.push(next) }
    }
  }

  costs.retain((bay, _) => bay.all(pile => pile.all(number => items[number].destination > port)))
  costs
}

// Returns each way to complete these bays, so that they hold `due[n]` of item n.
fn load(stacks: [Stack], items: [Item], due: [Int], starts: Map<Piles, Int>) -> Map<Piles, Int> {
  var costs = copy starts, pending = starts.keys()
  while pending.pop() is some(bay) {
    for number, item in items {
      if bay.sum(pile => pile.count(other => other == number)) == due[number] { continue }
      for at in 0..bay.size {
        first = at - at % 3
        if not can_add(stacks[at / 3], items, bay[first..first + 3], at % 3, item) { continue }
        var next = copy bay
        next[at].push(u8(number))
        if reach(edit costs, next, copy costs[bay]) { pending.push(next) }
      }
    }
  }

  costs.retain((bay, _) => bay.sum(pile => pile.size) == due.sum())
  costs
}

fn item_of(container: Container) -> Item {
  Container { length, weight, destination, is_reefer, .. } = container
  Item { length, weight, destination, is_reefer }
}

// Returns the fewest restows, or none if the voyage is impossible.
pub fn fewest_restows(voyage: Voyage) -> Int? {
  items = Set.of(voyage.containers.map(item_of)).keys()
  var costs = Map<Piles, Int>()
  costs[List.filled(3 * voyage.stacks.size, List<u8>())] = 0
  for port in 0..voyage.ports.size {
    aboard = voyage.containers.filter(container => container.origin <= port < container.destination)
    due = items.map(item => aboard.count(container => item_of(container) == item))
    costs = load(voyage.stacks, items, due, lift(items, port, costs))
  }

  costs.values().min()
}

fn can_stow(stacks: [Stack], aboard: [Container]) -> Bool {
  containers = aboard.map(container => Container { ..container, origin: 0, destination: 1 })
  fewest_restows(Voyage { ports: ["from", "to"], stacks, containers }) is not none
}

// Makes a voyage with many containers aboard, of few kinds, in stacks that are mostly alike
// and whose ends mostly are. So the exact search often has several short cuts to take at once.
pub fn crowded_voyage(seed: Int, most_aboard: Int = 7) -> Voyage {
  var rng = random.new(seed), stacks = List<Stack>(), containers = List<Container>()
  port_count = rng.between(4, 6)
  stack_count = rng.between(2, 3)
  for _ in 0..stack_count {
    height = rng.between(2, 5 - stack_count)
    var stack = Stack { height, max_weight: rng.between(height + 1, 3 * height) }
    for tier in 0..height {
      span = if rng.chance(0.6) { Span.both } else { Span.all[rng.below(2)] }
      if rng.chance(0.5) { stack.plugs.push(Plug { tier, span }) }
    }

    stacks.push(if stacks.last() is some(last) and rng.chance(0.7) { last } else { stack })
  }

  share_of_twenties = rng.float()
  share_of_reefers = rng.float() * 0.5
  for _ in 0..20 {
    origin = rng.below(port_count - 1)
    destination = min(origin + [1, 2, 2, 3][rng.below(4)], port_count - 1)
    containers.push(Container {
      id: "",
      length: if rng.chance(share_of_twenties) { :twenty } else { :forty },
      weight: rng.between(1, 2),
      origin,
      destination,
      is_reefer: rng.chance(share_of_reefers),
    })

    may_be_impossible = rng.chance(0.02)
    for leg in origin..destination {
      aboard = containers.filter(other => other.origin <= leg < other.destination)
      if aboard.size > most_aboard or not (may_be_impossible or can_stow(stacks, aboard)) {
        _ = containers.pop()
        break
      }
    }
  }

  Voyage { ports: List.filled_by(port_count, port => "P{port}"), stacks, containers }
}

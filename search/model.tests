// A slow planner for tests to compare with. It's written from the spec's words, tries every single
// move that a crane could make, and calls none of the library's functions.
import random
import ../core/samples
import ../core/voyage { Arrival, Container, Move, Plug, Slot, Span, Stack, Voyage }
import ./piles_model

type Slots = List<Slot?>

fn has(slots: Slots, stack: Size, tier: Size, span: Span) -> Bool {
  slots.has(Slot { stack, tier, span })
}

// Says whether anything is in this slot's part of the given tier.
fn is_used(slots: Slots, slot: Slot, tier: Size) -> Bool {
  has(slots, slot.stack, tier, :both)
    or (slot.span != :aft and has(slots, slot.stack, tier, :fore))
    or (slot.span != :fore and has(slots, slot.stack, tier, :aft))
}

fn is_held_up(slots: Slots, slot: Slot) -> Bool {
  if slot.tier == 0 { return true }
  below = slot.tier - 1
  if slot.span != :both { return has(slots, slot.stack, below, slot.span) }
  has(slots, slot.stack, below, :both)
    or (has(slots, slot.stack, below, :fore) and has(slots, slot.stack, below, :aft))
}

fn may_sail(voyage: Voyage, port: Size, slots: Slots) -> Bool {
  var weights = List.filled(voyage.stacks.size, 0)
  for i, container in voyage.containers {
    if (slots[i] is none) == (container.origin <= port < container.destination) { return false }
    slot = slots[i] else continue
    weights[slot.stack] += container.weight
    has_power = voyage.stacks[slot.stack].plugs.any(plug => {
      plug.tier == slot.tier
        and (slot.span == :both or plug.span is :both or plug.span == slot.span)
    })

    if container.is_reefer and not has_power { return false }
    if weights[slot.stack] > voyage.stacks[slot.stack].max_weight { return false }
  }

  true
}

// Lists each state that's one move away, with 1 if the move is a restow and 0 if it isn't.
fn next_states(voyage: Voyage, port: Size, slots: Slots) -> List<(Slots, Int)> {
  var found = List<(Slots, Int)>()
  for i, container in voyage.containers {
    var next = copy slots
    if slots[i] is some(slot) {
      next[i] = none
      if not is_used(slots, slot, slot.tier + 1) {
        found.push((next, Int(container.destination != port)))
      }
    } else if container.origin <= port < container.destination {
      for s, stack in voyage.stacks {
        for tier in 0..stack.height {
          for span in Span.all {
            if (span == :both) != (container.length == :forty) { continue }
            slot = Slot { stack: s, tier, span }
            next[i] = slot
            if not is_used(slots, slot, tier) and is_held_up(slots, slot) { found.push((next, 0)) }
          }
        }
      }
    }
  }

  found
}

fn arrival_or_empty(voyage: Voyage, given: Arrival?) -> Arrival {
  given else Arrival { port: 0, stowage: List.filled(voyage.containers.size, none) }
}

// Returns the fewest restows, or none if the voyage is impossible. Free moves go to the front of
// the queue and restows to the back, so states are visited in order of cost.
pub fn fewest_restows(voyage: Voyage, given: Arrival? = none) -> Int? {
  arrival = arrival_or_empty(voyage, given)
  var queue = Deque<(Size, Slots, Int)>(), seen = Set<(Size, Slots)>()
  queue.push_back((arrival.port, arrival.stowage, 0))
  while queue.pop_front() is some((port, slots, restows)) {
    if port == voyage.ports.size { return restows }
    if seen.has((port, slots)) { continue }
    seen.add((port, slots))
    for (next, cost) in next_states(voyage, port, slots) {
      if seen.has((port, next)) { continue }
      if cost == 0 {
        queue.push_front((port, next, restows))
      } else {
        queue.push_back((port, next, restows + 1))
      }
    }

    if may_sail(voyage, port, slots) { queue.push_front((port + 1, slots, restows)) }
  }

  none
}

// Returns the restows that these moves add up to, or none if they break a rule.
pub fn restows_of(voyage: Voyage, moves: [List<Move>], given: Arrival? = none) -> Int? {
  arrival = arrival_or_empty(voyage, given)
  if moves.size != voyage.ports.size - arrival.port { return none }
  var slots: Slots = copy arrival.stowage, restows = 0
  for n, port_moves in moves {
    port = arrival.port + n
    for move in port_moves {
      from = try slots.get(move.container)
      if from != (if move.action == :lift { move.slot } else { none }) { return none }
      options = next_states(voyage, port, slots)
      slots[move.container] = if move.action == :place { move.slot } else { none }
      restows += (try options.first_where(option => option.0 == slots)).1
    }

    if not may_sail(voyage, port, slots) { return none }
  }

  restows
}

// Says whether a crane could have built this stowage at the port before, out of all that was due to
// sail from there.
pub fn could_arrive(voyage: Voyage, arrival: Arrival) -> Bool {
  if arrival.port >= voyage.ports.size { return false }
  var slots: Slots = List.filled(voyage.containers.size, none)
  if arrival.port == 0 or arrival.stowage.size != slots.size { return arrival.stowage == slots }
  for i in brought_to(voyage, arrival.port).sorted_by(i => arrival.stowage[i]?.tier else 0) {
    options = next_states(voyage, arrival.port - 1, slots)
    slots[i] = arrival.stowage[i]
    if not options.any(option => option.0 == slots) { return false }
  }

  arrival.stowage == slots
}

fn brought_to(voyage: Voyage, port: Size) -> List<Int> {
  cargo = voyage.containers
  List
    .filled_by(cargo.size, i => Int(i))
    .filter(i => cargo[i].origin < port <= cargo[i].destination)
}

// Stows a port's incoming cargo at random, with no thought for weights, plugs or destinations.
pub fn careless_arrival(voyage: Voyage, seed: Int) -> Arrival {
  var rng = random.new(seed ^ 0x5eed)
  loop {
    port = rng.below(voyage.ports.size)
    var slots: Slots = List.filled(voyage.containers.size, none), cargo = brought_to(voyage, port)
    rng.shuffle(edit cargo)
    for i in cargo {
      options = next_states(voyage, port - 1, slots).filter(option => option.0[i] is not none)
      if rng.choice(options) is some(option) { slots = option.0 }
    }

    // Most arrivals that leave little to decide are passed over.
    is_dull = cargo.size < 2 or port == voyage.ports.size - 1
    if cargo.all(i => slots[i] is not none) and (not is_dull or rng.chance(0.1)) {
      return Arrival { port, stowage: slots }
    }
  }
}

fn can_stow(stacks: [Stack], containers: [Container], leg: Size) -> Bool {
  aboard = containers
    .filter(container => container.origin <= leg < container.destination)
    .map(container => Container { ..container, origin: 0, destination: 1 })
  fewest_restows(Voyage { ports: ["from", "to"], stacks, containers: aboard }) is not none
}

// Makes a voyage that's small enough for the model, and crowded enough to need restows. Stacks are
// often alike, and so are containers, since that's where a search takes short cuts. Most of the
// containers that would make it impossible are left out, or few voyages would have a plan.
pub fn small_voyage(seed: Int, most_aboard: Int = 4) -> Voyage {
  var rng = random.new(seed)
  port_count = rng.between(4, 7)
  stack_count = [1, 2, 2, 2, 3][rng.below(5)]
  var stacks = List<Stack>()
  for _ in 0..stack_count {
    var stack = Stack { height: rng.between(1, 5 - stack_count), max_weight: rng.between(3, 9) }
    for tier in 0..=stack.height {
      if rng.chance(0.5) {
        stack.plugs.push(Plug { tier, span: Span.all[rng.below(3)] })
      }
    }

    stacks.push(if stacks.last() is some(last) and rng.chance(0.5) { last } else { stack })
  }

  share_of_twenties = rng.float()
  share_of_reefers = rng.float() * 0.5
  var containers = List<Container>()
  for _ in 0..14 {
    origin = rng.below(port_count - 1)
    destination = min(origin + [1, 2, 2, 2, 3, 4][rng.below(6)], port_count - 1)
    containers.push(Container {
      id: "",
      length: if rng.chance(share_of_twenties) { :twenty } else { :forty },
      weight: rng.below(4),
      origin,
      destination,
      is_reefer: rng.chance(share_of_reefers),
    })

    may_be_impossible = rng.chance(0.05)
    for leg in origin..destination {
      is_crowded = containers.count(other => other.origin <= leg < other.destination) > most_aboard
      if is_crowded or not (may_be_impossible or can_stow(stacks, containers, leg)) {
        _ = containers.pop()
        break
      }
    }
  }

  Voyage { ports: List.filled_by(port_count, port => "P{port}"), stacks, containers }
}

test "the model finds the restow that two crossing journeys force on one stack" {
  cargo = [samples.forty(0, 2), samples.forty(1, 3)]
  expect fewest_restows(samples.voyage_of([samples.stack(2)], cargo)) == 1
  expect fewest_restows(samples.voyage_of([samples.stack(1), samples.stack(1)], cargo)) == 0
  expect fewest_restows(samples.voyage_of([samples.stack(1)], cargo)) is none
}

test "the two models agree" (seed: Int) {
  voyage = small_voyage(seed)
  expect piles_model.fewest_restows(voyage) == fewest_restows(voyage)
}

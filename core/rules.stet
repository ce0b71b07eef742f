// States the spec's rules, for claims to use. Nothing here runs, and nothing here calls the code
// that it judges.
import ./voyage { Arrival, Container, Move, Slot, Span, Stack, Voyage }

// The slot of each of the voyage's containers, in their order, or none for one that's ashore.
pub type Stowage = List<Slot?>

pub spec fn share_an_end(a: Span, b: Span) -> Bool {
  not (a == :fore and b == :aft) and not (a == :aft and b == :fore)
}

pub spec fn collide(a: Slot, b: Slot) -> Bool {
  a.stack == b.stack and a.tier == b.tier and share_an_end(a.span, b.span)
}

pub spec fn is_filled(stowage: [Slot?], stack: Int, tier: Int, span: Span) -> Bool {
  any entry in stowage {
    entry is some(slot) and slot.stack == stack and slot.tier == tier and slot.span == span
  }
}

// A container rests on the floor or on one of its own length, and a forty may rest on two twenties.
pub spec fn is_supported(stowage: [Slot?], slot: Slot) -> Bool {
  below = slot.tier - 1
  slot.tier == 0
    or is_filled(stowage, slot.stack, below, slot.span)
    or (slot.span == :both
      and is_filled(stowage, slot.stack, below, :fore)
      and is_filled(stowage, slot.stack, below, :aft))
}

pub spec fn is_in_the_bay(stacks: [Stack], slot: Slot) -> Bool {
  slot.stack < stacks.size and slot.tier < stacks[slot.stack].height
}

pub spec fn is_as_long_as(container: Container, slot: Slot) -> Bool {
  (slot.span == :both) == (container.length == :forty)
}

// The bay has this slot, and it's as long as the container.
pub spec fn fits(stacks: [Stack], container: Container, slot: Slot) -> Bool {
  is_in_the_bay(stacks, slot) and is_as_long_as(container, slot)
}

pub spec fn has_power(stacks: [Stack], slot: Slot) -> Bool {
  slot.stack < stacks.size and any plug in stacks[slot.stack].plugs {
    plug.tier == slot.tier and share_an_end(plug.span, slot.span)
  }
}

// The container fits the slot, and has power there if need be.
pub spec fn suits(stacks: [Stack], container: Container, slot: Slot) -> Bool {
  fits(stacks, container, slot) and (not container.is_reefer or has_power(stacks, slot))
}

// Nothing hangs unsupported, and no two containers share any space.
pub spec fn is_stable(stowage: [Slot?]) -> Bool {
  every i, entry in stowage {
    if entry is some(slot) {
      is_supported(stowage, slot) and every j, other_entry in stowage {
        if other_entry is some(other) { i == j or not collide(slot, other) }
      }
    }
  }
}

pub spec fn shares_its_slot(stowage: [Slot?], i: Int) -> Bool {
  0 <= i < stowage.size
    and stowage[i] is some(slot)
    and any j, entry in stowage { j != i and entry is some(other) and collide(slot, other) }
}

// Every container that's aboard is in a slot that it fits.
pub spec fn all_fit(voyage: Voyage, stowage: [Slot?]) -> Bool {
  stowage.size == voyage.containers.size and every i, entry in stowage {
    if entry is some(slot) { fits(voyage.stacks, voyage.containers[i], slot) }
  }
}

// Every container that's aboard is in a slot that suits it.
pub spec fn all_suit(voyage: Voyage, stowage: [Slot?]) -> Bool {
  stowage.size == voyage.containers.size and every i, entry in stowage {
    if entry is some(slot) { suits(voyage.stacks, voyage.containers[i], slot) }
  }
}

// Something rests on a part of this slot.
pub spec fn is_covered(stowage: [Slot?], slot: Slot) -> Bool {
  any entry in stowage {
    entry is some(other)
      and other.stack == slot.stack
      and other.tier == slot.tier + 1
      and share_an_end(other.span, slot.span)
  }
}

// Something takes up a part of this slot.
pub spec fn is_taken(stowage: [Slot?], slot: Slot) -> Bool {
  any entry in stowage { entry is some(other) and collide(slot, other) }
}

// The container is in that slot, and nothing rests on it.
pub spec fn can_lift(stowage: [Slot?], container: Int, slot: Slot) -> Bool {
  0 <= container < stowage.size and stowage[container] == slot and not is_covered(stowage, slot)
}

// The container is ashore, and the slot is free and supported.
pub spec fn can_place(stowage: [Slot?], container: Int, slot: Slot) -> Bool {
  0 <= container < stowage.size
    and stowage[container] is none
    and is_supported(stowage, slot)
    and not is_taken(stowage, slot)
}

// The container has to be aboard when the ship leaves this port.
pub spec fn is_due(container: Container, port: Int) -> Bool {
  container.origin <= port < container.destination
}

// The container is aboard when the ship reaches this port.
pub spec fn is_brought(container: Container, port: Int) -> Bool {
  container.origin < port <= container.destination
}

// Just the right containers are aboard on reaching this port, and each stands in a slot of its own.
// Weight and plugs don't matter.
pub spec fn may_bring(voyage: Voyage, port: Int, stowage: [Slot?]) -> Bool {
  all_fit(voyage, stowage) and is_stable(stowage) and every i, container in voyage.containers {
    (stowage[i] is not none) == is_brought(container, port)
  }
}

pub spec fn may_arrive(voyage: Voyage, arrival: Arrival) -> Bool {
  arrival.port < voyage.ports.size and may_bring(voyage, arrival.port, arrival.stowage)
}

// A crane can only place a container that's due to sail from this port, in a slot that it fits.
pub spec fn can_make(voyage: Voyage, port: Int, stowage: [Slot?], move: Move) -> Bool {
  container = voyage.containers.get(move.container) else return false
  match move.action {
    :lift => can_lift(stowage, move.container, move.slot)
    :place => is_due(container, port)
      and fits(voyage.stacks, container, move.slot)
      and can_place(stowage, move.container, move.slot)
  }
}

// The stowage that some moves lead to.
pub spec fn after(stowage: [Slot?], moves: [Move]) -> [Slot?] {
  claim result.size == stowage.size

  move = moves.last() else return stowage
  before = after(stowage, moves[..moves.size - 1])
  if move.container >= before.size { return before }
  before.with_item_at(move.container, if move.action == :place { move.slot } else { none })
}

// A crane can make each of the moves in turn.
pub spec fn can_make_all(voyage: Voyage, port: Int, stowage: [Slot?], moves: [Move]) -> Bool {
  move = moves.last() else return true
  earlier = moves[..moves.size - 1]
  can_make_all(voyage, port, stowage, earlier)
    and can_make(voyage, port, after(stowage, earlier), move)
}

pub proof fn stops_at_a_bad_move(
  voyage: Voyage,
  port: Int,
  stowage: [Slot?],
  moves: [Move],
  at: Int,
) {
  require 0 <= at < moves.size
  claim if can_make_all(voyage, port, stowage, moves) {
    can_make(voyage, port, after(stowage, moves[..at]), moves[at])
  }

  if at < moves.size - 1 {
    stops_at_a_bad_move(voyage, port, stowage, moves[..moves.size - 1], at)
  }
}

pub spec fn stack_weight(containers: [Container], stowage: [Slot?], stack: Int) -> Int {
  range_list(0, min(containers.size, stowage.size)).sum(i => {
    if stowage[i] is some(slot) and slot.stack == stack { containers[i].weight } else { 0 }
  })
}

// The ship may leave this port with this stowage.
pub spec fn may_depart(voyage: Voyage, port: Int, stowage: [Slot?]) -> Bool {
  all_suit(voyage, stowage)
    and is_stable(stowage)
    and (every i, container in voyage.containers {
      (stowage[i] is not none) == is_due(container, port)
    })
    and every s, stack in voyage.stacks {
      stack_weight(voyage.containers, stowage, s) <= stack.max_weight
    }
}

// No stowage lets the ship leave this port.
pub spec fn is_stuck(voyage: Voyage, port: Int) -> Bool {
  every stowage: Stowage { not may_depart(voyage, port, stowage) }
}

// The weight is over the limit of every stack that has a plug within its height.
pub spec fn outweighs_the_plugs(stacks: [Stack], weight: Int) -> Bool {
  every stack in stacks {
    weight > stack.max_weight or every plug in stack.plugs { plug.tier >= stack.height }
  }
}

// A reefer that no plugged stack can bear has still to sail, from this port or a later one.
pub spec fn has_unbearable_reefer(voyage: Voyage, port: Int) -> Bool {
  any container in voyage.containers {
    container.is_reefer
      and port < container.destination
      and outweighs_the_plugs(voyage.stacks, container.weight)
  }
}

// A restow is a lift of a container at any port but its destination.
pub spec fn restows_in(containers: [Container], port: Int, moves: [Move]) -> Int {
  moves.count(move => {
    move.action == :lift
      and move.container < containers.size
      and containers[move.container].destination != port
  })
}

pub spec fn is_above(upper: Slot, lower: Slot) -> Bool {
  upper.stack == lower.stack and upper.tier > lower.tier and share_an_end(upper.span, lower.span)
}

// Container i is above one with an earlier destination.
pub spec fn is_blocker(voyage: Voyage, stowage: [Slot?], i: Int) -> Bool {
  cargo = voyage.containers
  stowage.size == cargo.size
    and 0 <= i < cargo.size
    and stowage[i] is some(upper)
    and any j, entry in stowage {
      entry is some(lower)
        and is_above(upper, lower)
        and cargo[j].destination < cargo[i].destination
    }
}

pub spec fn blocker_count(voyage: Voyage, stowage: [Slot?]) -> Int {
  range_list(0, stowage.size).count(i => is_blocker(voyage, stowage, i))
}

// The stowage once the ship has made n calls, given a list of moves for each.
pub spec fn after_calls(arrival: Arrival, moves: [List<Move>], n: Int) -> [Slot?] {
  claim result.size == arrival.stowage.size

  if not (0 < n <= moves.size) { return arrival.stowage }
  after(after_calls(arrival, moves, n - 1), moves[n - 1])
}

// A crane can make the moves of call n, and the ship may then leave.
pub spec fn is_lawful_at(voyage: Voyage, arrival: Arrival, moves: [List<Move>], n: Int) -> Bool {
  stowage = after_calls(arrival, moves, n)
  0 <= n < moves.size
    and can_make_all(voyage, arrival.port + n, stowage, moves[n])
    and may_depart(voyage, arrival.port + n, after(stowage, moves[n]))
}

// There's a list of moves for each port from the arrival on, and they keep every rule.
pub spec fn is_lawful(voyage: Voyage, arrival: Arrival, moves: [List<Move>]) -> Bool {
  arrival.port + moves.size == voyage.ports.size
    and every n in 0..moves.size { is_lawful_at(voyage, arrival, moves, n) }
}

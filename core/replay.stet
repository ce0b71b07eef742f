// Replays a crane's moves from an empty bay, and checks every rule. This is the only way to get a
// Plan, so no mistake in a search can lead to one that breaks a rule or miscounts its restows.
import ./bay { Bay }
import ./rules { Stowage }
import ./voyage { Container, Move, Slot, Stack, Voyage }

// What happens at one port: the moves in order, and the stowage that the ship leaves with.
pub data Call { moves: List<Move>, departure: Stowage, restows: Size }

// There's a call for each port. The last one leaves the bay empty.
pub type Plan { pub readonly calls: List<Call>, pub readonly restows: Size }
  claim @restows == @calls.sum(call => call.restows)

// The rule that was broken. `move` counts from 0 at each port.
pub type Fault =
  | wrong_port_count
  | unknown_container(move: Size)
  | not_at_this_port(move: Size)
  | impossible_move(move: Size, reason: bay.Refusal)
  | outside_the_bay(container: Size)
  | wrong_length(container: Size)
  | no_plug(container: Size)
  | left_ashore(container: Size)
  | left_aboard(container: Size)
  | overweight(stack: Size)

pub data Violation { port: Size, fault: Fault }

fn check_fit(stacks: [Stack], index: Size, container: Container, slot: Slot) fails Fault {
  claim succeeds == rules.fits(stacks, container, slot)

  stack = stacks.get(slot.stack) else fail :outside_the_bay(index)
  if slot.tier >= stack.height { fail :outside_the_bay(index) }
  if (slot.span == :both) != (container.length == :forty) { fail :wrong_length(index) }
}

fn check_slot(stacks: [Stack], index: Size, container: Container, slot: Slot) fails Fault {
  claim succeeds == rules.suits(stacks, container, slot)

  check_fit(stacks, index, container, slot)
  has_plug = stacks[slot.stack].has_plug(slot.tier, slot.span)
  if container.is_reefer and not has_plug { fail :no_plug(index) }
}

// Returns the weight in each stack.
fn stack_weights(voyage: Voyage, stowage: [Slot?]) -> List<i128> {
  proved require rules.all_suit(voyage, stowage)
  claim result.size == voyage.stacks.size
  claim every s, weight in result { weight == rules.stack_weight(voyage.containers, stowage, s) }

  var weights = List.filled(voyage.stacks.size, i128(0))
  for i, entry in stowage {
    invariant weights.size == voyage.stacks.size

    if entry is some(slot) { weights[slot.stack] += voyage.containers[i].weight }
  }

  weights
}

fn check_departure(voyage: Voyage, port: Size, bay: Bay) fails Fault {
  require bay.stowage.size == voyage.containers.size
  claim succeeds == rules.may_depart(voyage, port, bay.stowage)

  for i, container in voyage.containers {
    if bay.stowage[i] is some(slot) {
      if not container.is_aboard(port) { fail :left_aboard(i) }
      check_slot(voyage.stacks, i, container, slot)
    } else if container.is_aboard(port) {
      fail :left_ashore(i)
    }
  }

  for s, weight in stack_weights(voyage, bay.stowage) {
    if weight > voyage.stacks[s].max_weight { fail :overweight(s) }
  }
}

// Makes one port's moves, and returns how many of them were restows.
fn make_moves(edit bay: Bay, voyage: Voyage, port: Size, moves: [Move]) -> Size fails Fault {
  require bay.stowage.size == voyage.containers.size
  claim if succeeds {
    rules.can_make_all(voyage, port, old bay.stowage, moves)
      and bay.stowage == rules.after(old bay.stowage, moves)
      and result == rules.restows_in(voyage.containers, port, moves)
  }

  var restows: Size = 0
  for at, move in moves {
    invariant bay.stowage == rules.after(old bay.stowage, moves[..at])

    container = voyage.containers.get(move.container) else fail :unknown_container(at)
    if move.action == :lift {
      bay.lift(move.container, move.slot) catch reason { fail :impossible_move(at, reason) }
      if container.destination != port { restows += 1 }
    } else {
      if not container.is_aboard(port) { fail :not_at_this_port(at) }
      check_fit(voyage.stacks, move.container, container, move.slot)
      bay.place(move.container, move.slot) catch reason { fail :impossible_move(at, reason) }
    }
  }

  restows
}

// The call takes the ship from this arrival to a lawful departure, and counts its restows truly.
spec fn is_sound_call(voyage: Voyage, port: Int, arrival: [Slot?], call: Call) -> Bool {
  rules.can_make_all(voyage, port, arrival, call.moves)
    and call.departure == rules.after(arrival, call.moves)
    and rules.may_depart(voyage, port, call.departure)
    and call.restows == rules.restows_in(voyage.containers, port, call.moves)
}

spec fn arrival_at(voyage: Voyage, calls: [Call], port: Int) -> [Slot?] {
  if 0 < port <= calls.size { calls[port - 1].departure } else { rules.all_ashore(voyage) }
}

// The plan keeps every rule at every port of the voyage.
pub spec fn is_sound(voyage: Voyage, plan: Plan) -> Bool {
  plan.calls.size == voyage.ports.size and every port, call in plan.calls {
    is_sound_call(voyage, port, arrival_at(voyage, plan.calls, port), call)
  }
}

fn make_call(edit bay: Bay, voyage: Voyage, port: Size, moves: [Move]) -> Call fails Fault {
  require bay.stowage.size == voyage.containers.size
  claim if succeeds {
    is_sound_call(voyage, port, old bay.stowage, result)
      and result.departure == bay.stowage
      and result.moves == moves
  }

  restows = make_moves(edit bay, voyage, port, moves)
  check_departure(voyage, port, bay)
  Call { moves, departure: bay.stowage, restows }
}

// Takes a list of moves for each port, and returns the plan that they make.
pub fn replay(voyage: Voyage, moves: [List<Move>]) -> Plan fails Violation {
  claim if succeeds { is_sound(voyage, result) }
  claim if succeeds {
    every port, call in result.calls { call.moves == moves[port] }
  }

  if moves.size != voyage.ports.size {
    fail Violation { port: min(moves.size, voyage.ports.size), fault: :wrong_port_count }
  }

  var bay = Bay.empty(voyage.containers.size), calls = List<Call>()
  for port, port_moves in moves {
    invariant calls.size == port and bay.stowage == arrival_at(voyage, calls, port)

    // Each call so far is sound, and starts from the stowage that the one before it left.
    invariant every p, call in calls {
      is_sound_call(voyage, p, arrival_at(voyage, calls, p), call) and call.moves == moves[p]
    }

    call = make_call(edit bay, voyage, port, port_moves) catch fault {
      fail Violation { port, fault }
    }

    calls.push(call)
  }

  Plan { restows: calls.sum(call => call.restows), calls }
}

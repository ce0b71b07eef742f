// Replays a crane's moves from an arrival, and checks every rule. This is the only way to get a
// Plan, so no mistake in a search can lead to one that breaks a rule or miscounts its restows.
import ./bay { Bay }
import ./faults { Fault, Violation }
import ./rules { Stowage }
import ./voyage { Arrival, Container, Move, Slot, Stack, Voyage }

// What happens at one port: the moves in order, and the stowage that the ship leaves with.
pub data Call { moves: List<Move>, departure: Stowage, restows: Size }

// There's a call for each port from `first_port` on. The last one leaves the bay empty.
pub type Plan {
  pub readonly first_port: Size,
  pub readonly calls: List<Call>,
  pub readonly restows: Size,
}
  claim @restows == @calls.sum(call => call.restows)

fn check_fit(stacks: [Stack], index: Size, container: Container, slot: Slot) fails Fault {
  claim succeeds == rules.fits(stacks, container, slot)

  stack = stacks.get(slot.stack) else fail :outside_the_bay(index)
  if slot.tier >= stack.height { fail :outside_the_bay(index) }
  if (slot.span == :both) != (container.length == :forty) { fail :wrong_length(index) }
}

// Returns the weight in each stack.
fn stack_weights(voyage: Voyage, stowage: [Slot?]) -> List<i128> {
  proved require rules.all_fit(voyage, stowage)
  claim result.size == voyage.stacks.size
  claim every s, weight in result { weight == rules.stack_weight(voyage.containers, stowage, s) }

  var weights = List.filled(voyage.stacks.size, i128(0))
  for i, entry in stowage {
    invariant weights.size == voyage.stacks.size

    if entry is some(slot) { weights[slot.stack] += voyage.containers[i].weight }
  }

  weights
}

fn check_departure(voyage: Voyage, port: Size, bay: Bay) fails Fault {
  proved require rules.all_fit(voyage, bay.stowage)
  claim succeeds == rules.may_depart(voyage, port, bay.stowage)
  claim if fails fault {
    faults.is_true_of_departure(voyage, port, bay.stowage, fault)
  }

  for i, container in voyage.containers {
    if bay.stowage[i] is some(slot) {
      if not container.is_aboard(port) { fail :left_aboard(i) }
      if container.is_reefer and not voyage.stacks[slot.stack].has_plug(slot.tier, slot.span) {
        fail :no_plug(i)
      }
    } else if container.is_aboard(port) {
      fail :left_ashore(i)
    }
  }

  for s, weight in stack_weights(voyage, bay.stowage) {
    if weight > voyage.stacks[s].max_weight { fail :overweight(s) }
  }
}

fn make_move(edit bay: Bay, voyage: Voyage, port: Size, at: Size, move: Move) fails Fault {
  proved require rules.all_fit(voyage, bay.stowage)
  claim succeeds == rules.can_make(voyage, port, old bay.stowage, move)
  claim if succeeds {
    rules.all_fit(voyage, bay.stowage) and bay.stowage == rules.after(old bay.stowage, [move])
  }

  claim if fails fault {
    faults.is_true_of_move(voyage, port, old bay.stowage, at, move, fault)
  }

  container = voyage.containers.get(move.container) else fail :unknown_container(at)
  if move.action == :lift {
    bay.lift(move.container, move.slot) catch reason { fail :impossible_move(at, reason) }
  } else {
    if not container.is_aboard(port) { fail :not_at_this_port(at) }
    check_fit(voyage.stacks, move.container, container, move.slot)
    bay.place(move.container, move.slot) catch reason { fail :impossible_move(at, reason) }
  }
}

// Makes one port's moves, and returns how many of them were restows.
fn make_moves(edit bay: Bay, voyage: Voyage, port: Size, moves: [Move]) -> Size fails Fault {
  proved require rules.all_fit(voyage, bay.stowage)
  claim succeeds == rules.can_make_all(voyage, port, old bay.stowage, moves)
  claim if succeeds {
    bay.stowage == rules.after(old bay.stowage, moves)
      and rules.all_fit(voyage, bay.stowage)
      and result == rules.restows_in(voyage.containers, port, moves)
  }

  claim if fails fault {
    faults.is_true_of_moves(voyage, port, old bay.stowage, moves, fault)
  }

  var restows: Size = 0
  for at, move in moves {
    invariant bay.stowage == rules.after(old bay.stowage, moves[..at])
    invariant rules.can_make_all(voyage, port, old bay.stowage, moves[..at])

    proof rules.stops_at_a_bad_move(voyage, port, old bay.stowage, moves, at)
    make_move(edit bay, voyage, port, at, move)
    if move.action == :lift and voyage.containers[move.container].destination != port {
      restows += 1
    }
  }

  restows
}

// The call takes the ship from this stowage to a lawful departure, and counts its restows truly.
spec fn is_sound_call(voyage: Voyage, port: Int, inbound: [Slot?], call: Call) -> Bool {
  rules.can_make_all(voyage, port, inbound, call.moves)
    and call.departure == rules.after(inbound, call.moves)
    and rules.may_depart(voyage, port, call.departure)
    and call.restows == rules.restows_in(voyage.containers, port, call.moves)
}

// The stowage that call n begins with.
pub spec fn inbound_at(arrival: Arrival, calls: [Call], n: Int) -> [Slot?] {
  if 0 < n <= calls.size { calls[n - 1].departure } else { arrival.stowage }
}

// The plan begins with just this stowage, and keeps every rule at that port and each later one.
pub spec fn is_sound(voyage: Voyage, arrival: Arrival, plan: Plan) -> Bool {
  plan.first_port == arrival.port
    and arrival.port + plan.calls.size == voyage.ports.size
    and every n, call in plan.calls {
      is_sound_call(voyage, arrival.port + n, inbound_at(arrival, plan.calls, n), call)
    }
}

fn make_call(edit bay: Bay, voyage: Voyage, port: Size, moves: [Move]) -> Call fails Fault {
  proved require rules.all_fit(voyage, bay.stowage)
  claim succeeds
    == (rules.can_make_all(voyage, port, old bay.stowage, moves)
      and rules.may_depart(voyage, port, rules.after(old bay.stowage, moves)))
  claim if fails fault {
    faults.is_true_of_call(voyage, port, old bay.stowage, moves, fault)
  }

  claim if succeeds {
    is_sound_call(voyage, port, old bay.stowage, result)
      and result.departure == bay.stowage
      and result.moves == moves
  }

  restows = make_moves(edit bay, voyage, port, moves)
  check_departure(voyage, port, bay)
  Call { moves, departure: bay.stowage, restows }
}

// Takes a list of moves for each port from the arrival on, and returns the plan that they make.
pub fn replay(voyage: Voyage, arrival: Arrival, moves: [List<Move>]) -> Plan fails Violation {
  proved require rules.may_bring(voyage, arrival.port, arrival.stowage)
  claim succeeds == rules.is_lawful(voyage, arrival, moves)
  claim if fails violation { faults.is_true(voyage, arrival, moves, violation) }
  claim if succeeds { is_sound(voyage, arrival, result) }
  claim if succeeds {
    every n, call in result.calls { call.moves == moves[n] }
  }

  end = arrival.port + moves.size
  if end != voyage.ports.size {
    fail Violation { port: min(end, voyage.ports.size), fault: :wrong_port_count }
  }

  var bay = Bay.of(arrival.stowage) catch _ { panic("the arrival has been checked") }
  var calls = List<Call>()
  for n, port_moves in moves {
    invariant calls.size == n and bay.stowage == inbound_at(arrival, calls, n)
    invariant bay.stowage == rules.after_calls(arrival, moves, n)
      and rules.all_fit(voyage, bay.stowage)

    // Each call so far is sound, and starts from the stowage that the one before it left.
    invariant every k, call in calls {
      is_sound_call(voyage, arrival.port + k, inbound_at(arrival, calls, k), call)
        and call.moves == moves[k]
    }

    port = arrival.port + n
    call = make_call(edit bay, voyage, port, port_moves) catch fault {
      fail Violation { port, fault }
    }

    calls.push(call)
  }

  Plan { first_port: arrival.port, restows: calls.sum(call => call.restows), calls }
}

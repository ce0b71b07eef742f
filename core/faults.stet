// Lists the ways in which moves can break a rule, and states what each of them means.
import ./bay
import ./rules
import ./voyage { Arrival, Move, Voyage, Slot }

// The rule that was broken. `move` counts from 0 at each port.
pub type Fault =
  | wrong_port_count
  | unknown_container(move: Size)
  | not_at_this_port(move: Size)
  | impossible_move(move: Size, reason: bay.Refusal)
  | outside_the_bay(container: Size)
  | wrong_length(container: Size)
  | no_plug(container: Size)
  | left_ashore(container: Size)
  | left_aboard(container: Size)
  | overweight(stack: Size)

pub data Violation { port: Size, fault: Fault }

// The fault is true of this move, which is number `at` at its port and is tried on this stowage.
pub spec fn is_true_of_move(
  voyage: Voyage,
  port: Int,
  stowage: [Slot?],
  at: Int,
  move: Move,
  fault: Fault,
) -> Bool {
  container = voyage.containers.get(move.container)
    else return fault is :unknown_container(named) and named == at

  is_placed = move.action == :place
  match fault {
    :not_at_this_port(named) => named == at and is_placed and not rules.is_due(container, port)
    :impossible_move(named, reason) =>
      named == at and bay.is_true(reason, stowage, move.action, move.container, move.slot)
    :outside_the_bay(i) =>
      i == move.container and is_placed and not rules.is_in_the_bay(voyage.stacks, move.slot)
    :wrong_length(i) =>
      i == move.container and is_placed and not rules.is_as_long_as(container, move.slot)
    else => false
  }
}

// The fault is true of the first move that a crane can't make.
pub spec fn is_true_of_moves(
  voyage: Voyage,
  port: Int,
  inbound: [Slot?],
  moves: [Move],
  fault: Fault,
) -> Bool {
  any at, move in moves {
    rules.can_make_all(voyage, port, inbound, moves[..at])
      and is_true_of_move(voyage, port, rules.after(inbound, moves[..at]), at, move, fault)
  }
}

// The fault is true of a ship that leaves this port with this stowage.
pub spec fn is_true_of_departure(
  voyage: Voyage,
  port: Int,
  stowage: [Slot?],
  fault: Fault,
) -> Bool {
  cargo = voyage.containers
  if stowage.size != cargo.size { return false }
  match fault {
    :left_ashore(i) => i < cargo.size and stowage[i] is none and rules.is_due(cargo[i], port)
    :left_aboard(i) =>
      i < cargo.size and stowage[i] is not none and not rules.is_due(cargo[i], port)
    :no_plug(i) => i < cargo.size
      and cargo[i].is_reefer
      and stowage[i] is some(slot)
      and not rules.has_power(voyage.stacks, slot)
    :overweight(s) =>
      s < voyage.stacks.size and rules.stack_weight(cargo, stowage, s) > voyage.stacks[s].max_weight
    else => false
  }
}

// The fault is true of one of a port's moves or, if they can all be made, of where they lead.
pub spec fn is_true_of_call(
  voyage: Voyage,
  port: Int,
  inbound: [Slot?],
  moves: [Move],
  fault: Fault,
) -> Bool {
  if rules.can_make_all(voyage, port, inbound, moves) {
    is_true_of_departure(voyage, port, rules.after(inbound, moves), fault)
  } else {
    is_true_of_moves(voyage, port, inbound, moves, fault)
  }
}

// The violation names the first port where a rule is broken, and a fault that's true there. Too
// many or too few lists of moves come before any other fault, and name the first without a match.
pub spec fn is_true(
  voyage: Voyage,
  arrival: Arrival,
  moves: [List<Move>],
  violation: Violation,
) -> Bool {
  port = violation.port
  end = arrival.port + moves.size
  if end != voyage.ports.size {
    return violation.fault == :wrong_port_count and port == min(end, voyage.ports.size)
  }

  n = port - arrival.port
  0 <= n < moves.size
    and (every earlier in 0..n { rules.is_lawful_at(voyage, arrival, moves, earlier) })
    and not rules.is_lawful_at(voyage, arrival, moves, n)
    and is_true_of_call(
      voyage,
      port,
      rules.after_calls(arrival, moves, n),
      moves[n],
      violation.fault,
    )
}

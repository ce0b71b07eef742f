// Proves that the rules, as rules.stet states them, rule out what a ship planner fears. These are
// worded apart from the rules, so that a slip in stating one would show up here.
import ./replay { Plan }
import ./rules
import ./voyage { Arrival, Move, Slot, Voyage }

// Both ends of every container have something directly beneath them.
pub proof fn nothing_overhangs(stowage: [Slot?], i: Size, slot: Slot) {
  require rules.is_stable(stowage), i < stowage.size, stowage[i] == slot, slot.tier > 0
  claim slot.span == :aft or any entry in stowage {
    entry is some(other) and is_just_below(other, slot) and other.span != :aft
  }

  claim slot.span == :fore or any entry in stowage {
    entry is some(other) and is_just_below(other, slot) and other.span != :fore
  }
}

pub proof fn no_twenty_is_on_a_forty(
  voyage: Voyage,
  port: Size,
  stowage: [Slot?],
  i: Size,
  j: Size,
) {
  require rules.may_depart(voyage, port, stowage), i < stowage.size, j < stowage.size
  require voyage.containers[i].length == :twenty, voyage.containers[j].length == :forty
  claim not (stowage[i] is some(upper)
    and stowage[j] is some(lower)
    and is_just_below(lower, upper))
}

spec fn is_just_below(lower: Slot, upper: Slot) -> Bool {
  lower.stack == upper.stack and lower.tier + 1 == upper.tier
}

pub proof fn nothing_is_left_aboard(voyage: Voyage, arrival: Arrival, plan: Plan) {
  require replay.is_sound(voyage, arrival, plan), plan.calls.size > 0
  claim every entry in plan.calls[plan.calls.size - 1].departure { entry is none }
}

// A container can't leave its slot before its destination without a restow being counted.
pub proof fn no_move_is_free(voyage: Voyage, port: Size, inbound: [Slot?], moves: [Move], i: Size) {
  require inbound.size == voyage.containers.size, i < inbound.size
  require rules.can_make_all(voyage, port, inbound, moves)
  require inbound[i] is not none, voyage.containers[i].destination != port
  claim rules.after(inbound, moves)[i] == inbound[i]
    or rules.restows_in(voyage.containers, port, moves) > 0

  if moves.size > 0 {
    no_move_is_free(voyage, port, inbound, moves[..moves.size - 1], i)
  }
}

// After any of a port's moves, and not only the last, each container that's aboard is in a slot
// that the bay has, and takes up a whole level if and only if it's a forty.
pub proof fn no_move_leaves_the_bay(
  voyage: Voyage,
  port: Size,
  inbound: [Slot?],
  moves: [Move],
  done: Size,
  i: Size,
) {
  require rules.all_suit(voyage, inbound), rules.can_make_all(voyage, port, inbound, moves)
  require done <= moves.size, i < inbound.size
  claim if rules.after(inbound, moves[..done])[i] is some(slot) {
    slot.stack < voyage.stacks.size
      and slot.tier < voyage.stacks[slot.stack].height
      and (slot.span != :both) == (voyage.containers[i].length == :twenty)
  }

  if moves.size > 0 {
    earlier = moves[..moves.size - 1]
    no_move_leaves_the_bay(voyage, port, inbound, earlier, min(done, earlier.size), i)
  }
}

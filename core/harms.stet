// Proves that the rules, as rules.stet states them, rule out what a ship planner fears. These are
// worded apart from the rules, so that a slip in stating one would show up here.
import ./replay { Plan }
import ./rules
import ./voyage { Container, Move, Slot, Voyage }

// Both ends of every container have something directly beneath them.
pub proof fn nothing_overhangs(stowage: [Slot?], i: Size, slot: Slot) {
  require rules.is_stable(stowage), i < stowage.size, stowage[i] == slot, slot.tier > 0
  claim slot.span == :aft or any entry in stowage {
    entry is some(other) and is_just_below(other, slot) and other.span != :aft
  }

  claim slot.span == :fore or any entry in stowage {
    entry is some(other) and is_just_below(other, slot) and other.span != :fore
  }
}

pub proof fn no_twenty_is_on_a_forty(
  voyage: Voyage,
  port: Size,
  stowage: [Slot?],
  i: Size,
  j: Size,
) {
  require rules.may_depart(voyage, port, stowage), i < stowage.size, j < stowage.size
  require voyage.containers[i].length == :twenty, voyage.containers[j].length == :forty
  claim not (stowage[i] is some(upper)
    and stowage[j] is some(lower)
    and is_just_below(lower, upper))
}

spec fn is_just_below(lower: Slot, upper: Slot) -> Bool {
  lower.stack == upper.stack and lower.tier + 1 == upper.tier
}

pub proof fn nothing_is_left_aboard(voyage: Voyage, plan: Plan) {
  require replay.is_sound(voyage, plan), plan.calls.size > 0
  claim every entry in plan.calls[plan.calls.size - 1].departure { entry is none }
}

// A container can't leave its slot before its destination without a restow being counted.
pub proof fn no_move_is_free(
  containers: [Container],
  port: Size,
  arrival: [Slot?],
  moves: [Move],
  i: Size,
) {
  require arrival.size == containers.size, i < arrival.size, rules.can_make_all(arrival, moves)
  require arrival[i] is not none, containers[i].destination != port
  claim rules.after(arrival, moves)[i] == arrival[i]
    or rules.restows_in(containers, port, moves) > 0

  if moves.size > 0 {
    no_move_is_free(containers, port, arrival, moves[..moves.size - 1], i)
  }
}

// Works out the crane's moves, so that a search only has to say where things are on each leg.
import ../core/replay { Plan }
import ../core/rules { Stowage }
import ../core/voyage { Arrival, Move, Slot, Voyage }

// A stowage for each leg from the arrival on, as a search proposes it.
pub type Draft = List<Stowage>

fn moves_for(action: voyage.Action, stowage: [Slot?]) -> List<Move> {
  var moves = List<Move>()
  for container, entry in stowage {
    if entry is some(slot) { moves.push(Move { action, container, slot }) }
  }

  moves
}

// Returns the fewest moves that turn one stowage into another. A container is left alone if it
// keeps its slot, and so does everything beneath it.
fn moves_between(inbound: [Slot?], departure: [Slot?]) -> List<Move> {
  var lifts = moves_for(:lift, inbound), places = moves_for(:place, departure)
  lifts.sort_by(move => (move.slot.stack, move.slot.tier))

  var untouched = Set<Slot>()
  for move in lifts {
    if departure[move.container] == move.slot and rests_on(untouched, move.slot) {
      untouched.add(move.slot)
    }
  }

  lifts.sort_by(move => (move.slot.stack, -move.slot.tier, Int(move.slot.span)))
  places.sort_by(move => (move.slot.stack, move.slot.tier, Int(move.slot.span)))
  (lifts + places).filter(move => not untouched.has(move.slot))
}

fn rests_on(slots: Set<Slot>, slot: Slot) -> Bool {
  if slot.tier == 0 { return true }
  below = Slot { ..slot, tier: slot.tier - 1 }
  slots.has(below)
    or (slot.span == :both
      and slots.has(Slot { ..below, span: :fore })
      and slots.has(Slot { ..below, span: :aft }))
}

// Turns a draft into a plan. A draft that breaks a rule is a bug in the search, so this panics.
pub fn make_plan(voyage: Voyage, arrival: Arrival, draft: [Stowage]) -> Plan {
  require arrival.port + draft.size == voyage.leg_count()
  proved require rules.may_bring(voyage, arrival.port, arrival.stowage)
  claim replay.is_sound(voyage, arrival, result)

  empty: Stowage = List.filled(voyage.containers.size, none)
  moves = List.filled_by(voyage.ports.size - arrival.port, n => {
    inbound = if n > 0 { draft[n - 1][..] } else { arrival.stowage[..] }
    departure = if n < draft.size { draft[n][..] } else { empty[..] }
    moves_between(inbound, departure)
  })

  replay.replay(voyage, arrival, moves) catch violation {
    panic("the search broke a rule: {violation}")
  }
}

// Proves that a crane has to lift each container that a route counts as restowed.
part of routes

// A container at any depth beneath another has something directly on top of it.
proof fn buried_is_covered(stowage: [Slot?], i: Int, upper: Slot, j: Int, lower: Slot) {
  require rules.is_stable(stowage), 0 <= i < stowage.size, 0 <= j < stowage.size
  require stowage[i] == upper, stowage[j] == lower
  require is_at_or_beneath(lower, upper), lower.tier < upper.tier
  claim rules.is_covered(stowage, lower)
  decreases upper.tier

  if lower.tier + 1 < upper.tier {
    prove every k, entry in stowage {
      if entry is some(support)
          and support.stack == upper.stack
          and support.tier + 1 == upper.tier
          and rules.share_an_end(support.span, lower.span) {
        rules.is_covered(stowage, lower)
      }
    } by {
      if entry is some(support) { buried_is_covered(stowage, k, support, j, lower) }
    }
  }
}

proof fn moves_keep_the_bay_stable(voyage: Voyage, port: Int, inbound: [Slot?], moves: [Move]) {
  require rules.is_stable(inbound), rules.can_make_all(voyage, port, inbound, moves)
  claim rules.is_stable(rules.after(inbound, moves))

  if moves.last() is some(move) {
    earlier = moves[..moves.size - 1]
    moves_keep_the_bay_stable(voyage, port, inbound, earlier)
  }
}

spec fn lifts(moves: [Move], i: Int) -> Bool {
  any move in moves { move.action == :lift and move.container == i }
}

// If container i is never lifted, then container j, at or beneath it, stays where it is.
proof fn stays_beneath(
  voyage: Voyage,
  port: Int,
  inbound: [Slot?],
  moves: [Move],
  i: Int,
  upper: Slot,
  j: Int,
  lower: Slot,
) {
  require rules.is_stable(inbound), rules.can_make_all(voyage, port, inbound, moves)
  require 0 <= i < inbound.size, 0 <= j < inbound.size, inbound[i] == upper, inbound[j] == lower
  require is_at_or_beneath(lower, upper), not lifts(moves, i)
  claim rules.after(inbound, moves)[i] == upper and rules.after(inbound, moves)[j] == lower

  if moves.size > 0 {
    earlier = moves[..moves.size - 1]
    stays_beneath(voyage, port, inbound, earlier, i, upper, j, lower)
    moves_keep_the_bay_stable(voyage, port, inbound, earlier)
    if lower.tier < upper.tier {
      buried_is_covered(rules.after(inbound, earlier), i, upper, j, lower)
    }
  }
}

spec fn is_lifted_early(voyage: Voyage, port: Int, moves: [Move], i: Int) -> Bool {
  0 <= i < voyage.containers.size and voyage.containers[i].destination != port and lifts(moves, i)
}

proof fn each_lifted_container_counts(voyage: Voyage, port: Int, moves: [Move]) {
  claim range_list(0, voyage.containers.size).count(i => is_lifted_early(voyage, port, moves, i))
    <= rules.restows_in(voyage.containers, port, moves)

  if moves.last() is some(move) {
    earlier = moves[..moves.size - 1]
    each_lifted_container_counts(voyage, port, earlier)

    if move.container < voyage.containers.size {
      count_differs_at(
        range_list(0, voyage.containers.size),
        move.container,
        i => is_lifted_early(voyage, port, moves, i),
        i => is_lifted_early(voyage, port, earlier, i),
      )
    }
  }
}

proof fn moves_cover_their_restows(voyage: Voyage, port: Int, inbound: [Slot?], moves: [Move]) {
  spec departure = rules.after(inbound, moves)

  require rules.is_stable(inbound), rules.can_make_all(voyage, port, inbound, moves)
  require rules.may_depart(voyage, port, departure)

  claim restows_between(inbound, departure) <= rules.restows_in(voyage.containers, port, moves)

  prove every i in 0..inbound.size {
    if is_restowed(inbound, departure, i) { is_lifted_early(voyage, port, moves, i) }
  } by {
    if inbound[i] is some(upper) and not lifts(moves, i) {
      prove every j, entry in inbound {
        if entry is some(lower) and is_at_or_beneath(lower, upper) { departure[j] == entry }
      } by {
        if entry is some(lower) {
          stays_beneath(voyage, port, inbound, moves, i, upper, j, lower)
        }
      }
    }
  }

  each_lifted_container_counts(voyage, port, moves)
}

// The plan's first n calls have at least the restows that its route has at those ports.
proof fn calls_cover_their_route(
  voyage: Voyage,
  arrival: Arrival,
  plan: Plan,
  route: Route,
  n: Int,
) {
  require replay.is_sound(voyage, arrival, plan), rules.is_stable(arrival.stowage)
  require 0 <= n, arrival.port + n <= route.legs.size <= voyage.ports.size
  require every leg, stowage in route.legs {
    stowage == replay.inbound_at(arrival, plan.calls, leg + 1 - arrival.port)
  }

  claim restows_before(route, arrival.port + n) - restows_before(route, arrival.port)
    <= plan.calls[..n].sum(call => call.restows)

  if n > 0 {
    calls_cover_their_route(voyage, arrival, plan, route, n - 1)
    moves_cover_their_restows(
      voyage,
      arrival.port + n - 1,
      replay.inbound_at(arrival, plan.calls, n - 1),
      plan.calls[n - 1].moves,
    )
  }
}

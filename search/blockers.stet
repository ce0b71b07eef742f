// Counts the containers that arrive above one with an earlier destination. Each has to be restowed
// at some port, so this is a lower bound that needs no search.
import ../core/capacity { is_in_stack }
import ../core/routes { Route }
import ../core/rules
import ../core/voyage { Arrival, Slot, Voyage }

pub fn count(voyage: Voyage, arrival: Arrival) -> Size {
  proved require rules.may_bring(voyage, arrival.port, arrival.stowage)
  claim result == rules.blocker_count(voyage, arrival.stowage)
  claim routes.needs(voyage, arrival, result) by { each_is_restowed(voyage, arrival) }

  stacked = by_stack(voyage.stacks.size, arrival.stowage)
  var total: Size = 0
  for i, entry in arrival.stowage {
    invariant total == range_list(0, i).count(k => rules.is_blocker(voyage, arrival.stowage, k))

    upper = entry else continue
    destination = voyage.containers[i].destination
    is_blocker = stacked[upper.stack].any(j => {
      arrival.stowage[j] is some(lower)
        and lower.tier < upper.tier
        and lower.span.overlaps(upper.span)
        and voyage.containers[j].destination < destination
    })

    if is_blocker { total += 1 }
  }

  total
}

// Lists the containers in each stack.
fn by_stack(stack_count: Size, stowage: [Slot?]) -> List<List<Size>> {
  claim result.size == stack_count and are_listed(result, stowage, stowage.size)

  var stacked = List.filled(stack_count, List<Size>())
  for i, entry in stowage {
    // The containers before this one are listed.
    invariant stacked.size == stack_count and are_listed(stacked, stowage, i)

    if entry is some(slot) { stacked[slot.stack].push(i) }
  }

  stacked
}

// Each stack lists only its own containers, and any of the first n that's aboard is listed.
spec fn are_listed(stacked: [List<Size>], stowage: [Slot?], n: Int) -> Bool {
  every s, listed in stacked {
    (every i in listed { is_in_stack(stowage, i, s) }) and every i in 0..n {
      not is_in_stack(stowage, i, s) or any j in listed { j == i }
    }
  }
}

// A blocker that isn't restowed at a port is still a blocker when the ship leaves.
proof fn only_a_restow_clears_one(voyage: Voyage, port: Int, inbound: [Slot?], departure: [Slot?]) {
  require rules.may_bring(voyage, port, inbound), rules.may_depart(voyage, port, departure)
  claim rules.blocker_count(voyage, inbound)
    <= routes.restows_between(inbound, departure) + rules.blocker_count(voyage, departure)

  prove every i in 0..inbound.size {
    if rules.is_blocker(voyage, inbound, i) {
      routes.is_restowed(inbound, departure, i) or rules.is_blocker(voyage, departure, i)
    }
  }
}

// Nothing blocks at the last port, so they're all restowed on the way.
proof fn a_route_clears_them(voyage: Voyage, arrival: Arrival, route: Route, port: Int) {
  require routes.is_lawful(voyage, arrival, route), max(arrival.port, 1) <= port <= route.legs.size
  require rules.may_bring(voyage, port, route.legs[port - 1])
  claim rules.blocker_count(voyage, route.legs[port - 1])
    <= routes.restows_before(route, route.legs.size) - routes.restows_before(route, port)
  decreases route.legs.size - port

  inbound = route.legs[port - 1]
  if port < route.legs.size {
    only_a_restow_clears_one(voyage, port, inbound, route.legs[port])
    a_route_clears_them(voyage, arrival, route, port + 1)
  }
}

proof fn each_is_restowed(voyage: Voyage, arrival: Arrival) {
  require rules.may_bring(voyage, arrival.port, arrival.stowage)

  spec blockers = rules.blocker_count(voyage, arrival.stowage)
  claim routes.needs(voyage, arrival, blockers)

  if arrival.port == 0 {
    // The bay is empty on reaching the first port.
    prove every i in 0..arrival.stowage.size { not rules.is_blocker(voyage, arrival.stowage, i) }
  } else {
    prove every route: Route {
      if routes.is_lawful(voyage, arrival, route) {
        blockers
          <= routes.restows_before(route, route.legs.size)
            - routes.restows_before(route, arrival.port)
      }
    } by {
      a_route_clears_them(voyage, arrival, route, arrival.port)
    }
  }
}

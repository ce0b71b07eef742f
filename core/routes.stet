// Counts restows from the stowages alone, which is how the searches see a voyage, and proves that
// no crane can do with fewer. A lower bound on routes is therefore a lower bound on plans.
part proofs/routes

import ./replay { Plan }
import ./rules
import ./voyage { Arrival, Move, Slot, Voyage }

// A stowage for each leg.
pub spec data Route { legs: List<List<Slot?>> }

// The route reaches the arrival's port with its stowage, and keeps the rules from there on. Its
// earlier legs don't matter.
pub spec fn is_lawful(voyage: Voyage, arrival: Arrival, route: Route) -> Bool {
  route.legs.size == voyage.leg_count()
    and arrival.port <= route.legs.size
    and (arrival.port == 0 or route.legs[arrival.port - 1] == arrival.stowage)
    and every leg, stowage in route.legs {
      leg < arrival.port or rules.may_depart(voyage, leg, stowage)
    }
}

pub spec fn is_at_or_beneath(lower: Slot, upper: Slot) -> Bool {
  lower.stack == upper.stack
    and lower.tier <= upper.tier
    and rules.share_an_end(lower.span, upper.span)
}

// Container i arrives and sails on, but it or something beneath it doesn't keep its slot.
pub spec fn is_restowed(inbound: [Slot?], departure: [Slot?], i: Int) -> Bool {
  0 <= i < inbound.size
    and departure.size == inbound.size
    and departure[i] is not none
    and inbound[i] is some(slot)
    and any j, entry in inbound {
      entry is some(other) and is_at_or_beneath(other, slot) and departure[j] != entry
    }
}

pub spec fn restows_between(inbound: [Slot?], departure: [Slot?]) -> Int {
  claim result >= 0

  range_list(0, inbound.size).count(i => is_restowed(inbound, departure, i))
}

// The restows at all the ports before this one.
pub spec fn restows_before(route: Route, port: Int) -> Int {
  claim result >= 0
  decreases port

  if port <= 1 { return 0 }
  earlier = restows_before(route, port - 1)
  if port > route.legs.size { return earlier }
  earlier + restows_between(route.legs[port - 2], route.legs[port - 1])
}

// Every lawful route has at least this many restows at the ports from `first` up to `end`.
pub spec fn needs_within(
  voyage: Voyage,
  arrival: Arrival,
  first: Int,
  end: Int,
  restows: Int,
) -> Bool {
  every route: Route {
    if is_lawful(voyage, arrival, route) {
      restows <= restows_before(route, end) - restows_before(route, first)
    }
  }
}

// Every lawful route has at least this many restows from the arrival on.
pub spec fn needs(voyage: Voyage, arrival: Arrival, restows: Int) -> Bool {
  needs_within(voyage, arrival, max(arrival.port, 1), voyage.leg_count(), restows)
}

pub proof fn no_plan_beats_a_bound(voyage: Voyage, arrival: Arrival, restows: Int, plan: Plan) {
  require rules.may_bring(voyage, arrival.port, arrival.stowage), arrival.port <= voyage.leg_count()
  require needs(voyage, arrival, restows), replay.is_sound(voyage, arrival, plan)
  claim restows <= plan.restows

  route = Route {
    legs: range_list(0, voyage.leg_count())
      .map(leg => replay.inbound_at(arrival, plan.calls, leg + 1 - arrival.port)),
  }

  calls_cover_their_route(voyage, arrival, plan, route, voyage.leg_count() - arrival.port)
}

// One leg has no port to restow at, so if it needs a restow, that's because it can't be stowed.
pub proof fn one_leg_needs_no_restow(voyage: Voyage, arrival: Arrival) {
  require voyage.leg_count() == 1, arrival.port == 0, needs(voyage, arrival, 1)
  claim rules.is_stuck(voyage, 0)

  prove every stowage: rules.Stowage { not rules.may_depart(voyage, 0, stowage) } by {
    prove not is_lawful(voyage, arrival, Route { legs: [stowage] })
  }
}

pub proof fn restows_only_add_up(route: Route, first: Int, end: Int) {
  about restows_before(route, first), restows_before(route, end)

  require first <= end

  claim restows_before(route, first) <= restows_before(route, end)

  decreases end - first

  if first < end { restows_only_add_up(route, first, end - 1) }
}

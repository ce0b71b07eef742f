// Proves that each lawful route gives a schedule with as many restows. So ruling out every schedule
// rules out every route.
import ../../core/capacity { only_if }
import ../../core/routes { Route }
import ../../core/rules
import ../../core/voyage { Arrival, Slot, Voyage }
import ../problem { Problem, starting }
import ./piles { Piles }
import ./schedule { History, Schedule, State, Stay }
import ./stowages { is_aboard, is_part_of, kind_at, piles_of }

// The containers that a crane needn't touch between two legs.
spec fn untouched(inbound: [Slot?], departure: [Slot?]) -> [Slot?] {
  range_list(0, inbound.size).map(i => {
    if is_aboard(inbound, i)
        and is_aboard(departure, i)
        and not routes.is_restowed(inbound, departure, i) {
      inbound[i]
    } else {
      none
    }
  })
}

proof fn the_untouched_stand(voyage: Voyage, inbound: [Slot?], departure: [Slot?]) {
  require rules.is_stable(inbound), rules.all_fit(voyage, inbound), departure.size == inbound.size

  spec kept = untouched(inbound, departure)
  claim is_part_of(kept, inbound) and is_part_of(kept, departure)
  claim rules.is_stable(kept) and rules.all_fit(voyage, kept)
}

spec fn stay_of(problem: Problem, voyage: Voyage, route: Route, s: Int, port: Int) -> Stay {
  if not (0 <= port < route.legs.size) { return Stay {} }
  sails = piles_of(problem, voyage, route.legs[port], s)
  if port == 0 { return Stay { sails } }
  Stay {
    kept: piles_of(problem, voyage, untouched(route.legs[port - 1], route.legs[port]), s),
    sails,
  }
}

spec fn history_of(problem: Problem, voyage: Voyage, route: Route, s: Int) -> History {
  opaque

  claim every port in 0..route.legs.size {
    result.at(port) == stay_of(problem, voyage, route, s, port)
  }

  History {
    stays: range_list(0, route.legs.size).map(port => stay_of(problem, voyage, route, s, port)),
  }
}

spec fn schedule_of(problem: Problem, voyage: Voyage, route: Route) -> Schedule {
  Schedule {
    histories: range_list(0, voyage.stacks.size).map(s => history_of(problem, voyage, route, s)),
  }
}

// The route is lawful, from an arrival that's well formed and has a leg ahead of it.
spec fn is_route(problem: Problem, voyage: Voyage, arrival: Arrival, route: Route) -> Bool {
  problem.is_for(voyage)
    and rules.may_bring(voyage, arrival.port, arrival.stowage)
    and routes.is_lawful(voyage, arrival, route)
    and arrival.port < route.legs.size
}

// The leg that's already sailed may break the rules on weight and plugs, but no others.
proof fn a_leg_brings_its_cargo(
  problem: Problem,
  voyage: Voyage,
  arrival: Arrival,
  route: Route,
  leg: Int,
) {
  require is_route(problem, voyage, arrival, route),
    max(arrival.port - 1, 0) <= leg < route.legs.size
  claim rules.is_stable(route.legs[leg]) and rules.all_fit(voyage, route.legs[leg])
  claim has_cargo_of(voyage, leg, route.legs[leg])
}

proof fn a_history_follows(
  problem: Problem,
  voyage: Voyage,
  arrival: Arrival,
  route: Route,
  s: Int,
) {
  require is_route(problem, voyage, arrival, route), 0 <= s < voyage.stacks.size

  spec history = history_of(problem, voyage, route, s)
  claim history.follows(
    problem,
    :lifting,
    arrival.port,
    stowages.bins_of(problem, voyage, arrival.stowage)[s],
  )

  prove every port in arrival.port..route.legs.size {
    schedule.may_sail(problem, problem.frames[s], port, history.at(port).sails)
  } by {
    stowages.piles_may_sail(problem, voyage, port, route.legs[port], s)
  }

  prove every port in max(arrival.port, 1)..route.legs.size {
    history.at(port).kept.is_base_of(history.at(port - 1).sails)
      and history.at(port).kept.is_base_of(history.at(port).sails)
  } by {
    kept = untouched(route.legs[port - 1], route.legs[port])
    a_leg_brings_its_cargo(problem, voyage, arrival, route, port - 1)
    the_untouched_stand(voyage, route.legs[port - 1], route.legs[port])

    // What's untouched is a base of both the inbound stowage and the departure.
    stowages.a_part_is_a_base(problem, kept, route.legs[port - 1], s, voyage.stacks[s].height)
    stowages.a_part_is_a_base(problem, kept, route.legs[port], s, voyage.stacks[s].height)
  }
}

spec fn count_aboard(problem: Problem, stowage: [Slot?], kind: Int, n: Int) -> Int {
  range_list(0, n).sum(i => only_if(is_aboard(stowage, i), Int(kind_at(problem, i) == kind)))
}

proof fn a_leg_has_its_stowage(
  problem: Problem,
  voyage: Voyage,
  route: Route,
  leg: Int,
  kind: Int,
) {
  require 0 <= leg < route.legs.size
  require rules.is_stable(route.legs[leg]), rules.all_fit(voyage, route.legs[leg])
  claim schedule_of(problem, voyage, route).aboard(leg, kind)
    == count_aboard(problem, route.legs[leg], kind, voyage.containers.size)

  stowage = route.legs[leg]
  stowages.the_bay_adds_up(problem, voyage, stowage, other => Int(other == kind))
  capacity.sum_by_index(
    schedule_of(problem, voyage, route).histories,
    history => history.at(leg).sails.count(kind),
    s => piles_of(problem, voyage, stowage, s).total(other => Int(other == kind)),
  )
}

spec fn has_cargo_of(voyage: Voyage, port: Int, stowage: [Slot?]) -> Bool {
  every i, container in voyage.containers { is_aboard(stowage, i) == rules.is_due(container, port) }
}

proof fn cargo_is_brought_or_loaded(
  problem: Problem,
  voyage: Voyage,
  port: Int,
  inbound: [Slot?],
  departure: [Slot?],
  kind: Int,
  n: Int,
) {
  require problem.is_for(voyage),
    has_cargo_of(voyage, port - 1, inbound),
    has_cargo_of(voyage, port, departure)
  require problem.destination(kind) > port, 0 <= n <= voyage.containers.size
  claim count_aboard(problem, departure, kind, n)
    == count_aboard(problem, inbound, kind, n)
      + starting(voyage, port, n).count(i => kind_at(problem, i) == kind)
  decreases n

  if n > 0 {
    cargo_is_brought_or_loaded(problem, voyage, port, inbound, departure, kind, n - 1)
  }
}

proof fn a_leg_carries_all(
  problem: Problem,
  voyage: Voyage,
  arrival: Arrival,
  route: Route,
  leg: Int,
  kind: Int,
) {
  require is_route(problem, voyage, arrival, route),
    arrival.port <= leg < route.legs.size,
    problem.destination(kind) > leg

  spec whole = schedule_of(problem, voyage, route)
  claim whole.aboard(leg, kind)
    == (if leg > 0 { whole.aboard(leg - 1, kind) } else { 0 }) + problem.loaded(leg, kind)

  n = voyage.containers.size
  a_leg_has_its_stowage(problem, voyage, route, leg, kind)
  prove problem.loaded(leg, kind)
    == starting(voyage, leg, n).count(i => kind_at(problem, i) == kind)
  if leg > 0 {
    a_leg_brings_its_cargo(problem, voyage, arrival, route, leg - 1)
    cargo_is_brought_or_loaded(problem, voyage, leg, route.legs[leg - 1], route.legs[leg], kind, n)
  } else {
    cargo_is_brought_or_loaded(problem, voyage, leg, [], route.legs[leg], kind, n)
  }
}

spec fn sails_on(problem: Problem, stowage: [Slot?], port: Int, i: Int) -> Int {
  only_if(is_aboard(stowage, i), Int(problem.destination(kind_at(problem, i)) > port))
}

spec fn count_sailing_on(problem: Problem, stowage: [Slot?], port: Int) -> Int {
  range_list(0, stowage.size).sum(i => sails_on(problem, stowage, port, i))
}

proof fn stacks_sail_on(
  problem: Problem,
  voyage: Voyage,
  stowage: [Slot?],
  port: Int,
  histories: [History],
  stack_of: fn(History) -> Piles,
) {
  require rules.is_stable(stowage),
    rules.all_fit(voyage, stowage),
    histories.size == voyage.stacks.size
  require every s, history in histories {
    stack_of(history) == piles_of(problem, voyage, stowage, s)
  }

  claim histories.sum(history => stack_of(history).staying(problem, port))
    == count_sailing_on(problem, stowage, port)

  stowages.the_bay_adds_up(problem, voyage, stowage, kind => Int(problem.destination(kind) > port))
  capacity.sum_by_index(
    histories,
    history => stack_of(history).staying(problem, port),
    s => piles_of(problem, voyage, stowage, s).total(kind => Int(problem.destination(kind) > port)),
  )
}

proof fn the_rest_are_restowed(
  problem: Problem,
  voyage: Voyage,
  port: Int,
  inbound: [Slot?],
  departure: [Slot?],
) {
  require problem.is_for(voyage),
    has_cargo_of(voyage, port - 1, inbound),
    has_cargo_of(voyage, port, departure)
  require inbound.size == voyage.containers.size, departure.size == inbound.size

  spec kept = untouched(inbound, departure)
  claim count_sailing_on(problem, inbound, port)
    == count_sailing_on(problem, kept, port) + routes.restows_between(inbound, departure)

  capacity.sum_of_two(
    range_list(0, inbound.size),
    i => sails_on(problem, inbound, port, i),
    i => sails_on(problem, kept, port, i),
    i => Int(routes.is_restowed(inbound, departure, i)),
  )
}

proof fn a_port_has_its_restows(
  problem: Problem,
  voyage: Voyage,
  arrival: Arrival,
  route: Route,
  port: Int,
) {
  require is_route(problem, voyage, arrival, route), max(arrival.port, 1) <= port < route.legs.size

  spec histories = schedule_of(problem, voyage, route).histories
  claim histories.sum(history => history.at(port - 1).sails.staying(problem, port))
    == histories.sum(history => history.at(port).kept.staying(problem, port))
      + routes.restows_between(route.legs[port - 1], route.legs[port])

  inbound = route.legs[port - 1]
  departure = route.legs[port]
  the_untouched_stand(voyage, inbound, departure)
  stacks_sail_on(problem, voyage, inbound, port, histories, history => history.at(port - 1).sails)
  stacks_sail_on(
    problem,
    voyage,
    untouched(inbound, departure),
    port,
    histories,
    history => history.at(port).kept,
  )
  the_rest_are_restowed(problem, voyage, port, inbound, departure)
}

proof fn later_ports_have_their_restows(
  problem: Problem,
  voyage: Voyage,
  arrival: Arrival,
  route: Route,
  port: Int,
) {
  require is_route(problem, voyage, arrival, route), arrival.port <= port < route.legs.size

  spec histories = schedule_of(problem, voyage, route).histories
  claim histories.sum(history => history.restows_after(problem, port))
    == routes.restows_before(route, route.legs.size) - routes.restows_before(route, port + 1)

  decreases route.legs.size - port

  next = port + 1
  if next < route.legs.size {
    later_ports_have_their_restows(problem, voyage, arrival, route, next)
    a_port_has_its_restows(problem, voyage, arrival, route, next)
    prove histories.sum(history => history.restows_after(problem, port))
      == histories.sum(history => history.at(port).sails.staying(problem, next))
        - histories.sum(history => history.at(next).kept.staying(problem, next))
        + histories.sum(history => history.restows_after(problem, next))
  }
}

spec fn first_state(problem: Problem, voyage: Voyage, arrival: Arrival) -> State {
  schedule.on_reaching(problem, arrival.port, stowages.bins_of(problem, voyage, arrival.stowage))
}

// The search starts with the restows of these blockers paid for.
spec fn prepaid(problem: Problem, state: State) -> Int {
  state.bins.sum(bin => bin.piles.blockers(problem))
}

// The first state's stacks are those that the schedule sails in with.
proof fn the_first_stacks_match(
  problem: Problem,
  voyage: Voyage,
  arrival: Arrival,
  route: Route,
  measure: fn(Piles) -> Int,
) {
  require is_route(problem, voyage, arrival, route)

  spec bins = first_state(problem, voyage, arrival).bins
  spec histories = schedule_of(problem, voyage, route).histories
  claim bins.sum(bin => measure(bin.piles))
    == histories.sum(history => measure(history.at(arrival.port - 1).sails))

  prove every s, bin in bins { bin.piles == histories[s].at(arrival.port - 1).sails } by {
    stowages.bins_stand(problem, voyage, arrival.port, arrival.stowage)
  }
}

proof fn the_cost_is_the_same(problem: Problem, voyage: Voyage, arrival: Arrival, route: Route) {
  require is_route(problem, voyage, arrival, route)

  spec whole = schedule_of(problem, voyage, route)
  spec state = first_state(problem, voyage, arrival)
  claim whole.cost(problem, state) + prepaid(problem, state)
    == routes.restows_before(route, route.legs.size) - routes.restows_before(route, arrival.port)

  port = arrival.port
  later_ports_have_their_restows(problem, voyage, arrival, route, port)
  the_first_stacks_match(problem, voyage, arrival, route, stack => stack.staying(problem, port))
  brought = whole.histories.sum(history => history.at(port - 1).sails.staying(problem, port))
  kept = whole.histories.sum(history => history.at(port).kept.staying(problem, port))
  prove state.bins.sum(bin => bin.credit(problem, :lifting, port))
    == prepaid(problem, state) - brought
  prove whole.histories.sum(history => history.debt(problem, :lifting, port))
    == whole.histories.sum(history => history.restows_after(problem, port)) - kept
  if port > 0 {
    a_port_has_its_restows(problem, voyage, arrival, route, port)
  } else {
    prove brought == 0 and kept == 0
  }
}

proof fn a_route_gives_a_schedule(
  problem: Problem,
  voyage: Voyage,
  arrival: Arrival,
  route: Route,
) {
  require is_route(problem, voyage, arrival, route)

  spec whole = schedule_of(problem, voyage, route)
  spec state = first_state(problem, voyage, arrival)
  claim whole.works(problem, state, whole.cost(problem, state))

  port = arrival.port
  prove every s, bin in state.bins { whole.histories[s].follows(problem, :lifting, port, bin) } by {
    a_history_follows(problem, voyage, arrival, route, s)
  }

  prove every kind in 0..problem.kinds.size {
    problem.destination(kind) <= port or whole.aboard(port, kind) == state.stock(kind)
  } by {
    a_leg_carries_all(problem, voyage, arrival, route, port, kind)
    the_first_stacks_match(problem, voyage, arrival, route, stack => stack.count(kind))
  }

  prove every leg in port + 1..problem.loads.size {
    every kind in 0..problem.kinds.size {
      problem.destination(kind) <= leg
        or whole.aboard(leg, kind) == whole.aboard(leg - 1, kind) + problem.loaded(leg, kind)
    }
  } by {
    a_leg_carries_all(problem, voyage, arrival, route, leg, kind)
  }
}

// These restows are too few if they don't cover the blockers, or no schedule works with the rest.
pub proof fn a_dead_start_needs_more(
  problem: Problem,
  voyage: Voyage,
  arrival: Arrival,
  restows: Int,
) {
  require problem.is_for(voyage), rules.may_bring(voyage, arrival.port, arrival.stowage)
  require arrival.port < voyage.leg_count()

  spec state = first_state(problem, voyage, arrival)
  spec allowed = restows - prepaid(problem, state)
  claim if allowed < 0 or state.is_dead(problem, allowed) {
    routes.needs(voyage, arrival, restows + 1)
  }

  stowages.bins_stand(problem, voyage, arrival.port, arrival.stowage)
  prove every route: Route {
    if routes.is_lawful(voyage, arrival, route)
        and (allowed < 0 or state.is_dead(problem, allowed)) {
      routes.restows_before(route, route.legs.size) - routes.restows_before(route, arrival.port)
        > restows
    }
  } by {
    whole = schedule_of(problem, voyage, route)
    a_route_gives_a_schedule(problem, voyage, arrival, route)
    the_cost_is_the_same(problem, voyage, arrival, route)
    schedule.no_cost_is_negative(problem, state, whole.cost(problem, state), whole)
  }
}

// Proves that each lawful route gives a schedule with as many restows. So ruling out every schedule
// rules out every route.
import ../../core/capacity { only_if }
import ../../core/routes { Route }
import ../../core/rules
import ../../core/voyage { Slot, Voyage }
import ../problem { Problem, starting }
import ./piles { Piles }
import ./schedule { History, Schedule, Stay }
import ./stowages { is_aboard, is_part_of, kind_at, piles_of }

// The containers that a crane needn't touch between two legs.
spec fn untouched(arrival: [Slot?], departure: [Slot?]) -> [Slot?] {
  range_list(0, arrival.size).map(i => {
    if is_aboard(arrival, i)
        and is_aboard(departure, i)
        and not routes.is_restowed(arrival, departure, i) {
      arrival[i]
    } else {
      none
    }
  })
}

proof fn the_untouched_stand(voyage: Voyage, arrival: [Slot?], departure: [Slot?]) {
  require rules.is_stable(arrival), rules.all_fit(voyage, arrival), departure.size == arrival.size

  spec kept = untouched(arrival, departure)
  claim is_part_of(kept, arrival) and is_part_of(kept, departure)
  claim rules.is_stable(kept) and rules.all_fit(voyage, kept)
}

spec fn stay_of(problem: Problem, voyage: Voyage, route: Route, s: Int, port: Int) -> Stay {
  if not (0 <= port < route.legs.size) { return Stay {} }
  sails = piles_of(problem, voyage, route.legs[port], s)
  if port == 0 { return Stay { sails } }
  Stay {
    kept: piles_of(problem, voyage, untouched(route.legs[port - 1], route.legs[port]), s),
    sails,
  }
}

spec fn history_of(problem: Problem, voyage: Voyage, route: Route, s: Int) -> History {
  opaque

  claim every port in 0..route.legs.size {
    result.at(port) == stay_of(problem, voyage, route, s, port)
  }

  History {
    stays: range_list(0, route.legs.size).map(port => stay_of(problem, voyage, route, s, port)),
  }
}

spec fn schedule_of(problem: Problem, voyage: Voyage, route: Route) -> Schedule {
  Schedule {
    histories: range_list(0, voyage.stacks.size).map(s => history_of(problem, voyage, route, s)),
  }
}

proof fn a_history_is_lawful(problem: Problem, voyage: Voyage, route: Route, s: Int) {
  require problem.is_for(voyage),
    routes.is_lawful(voyage, route),
    route.legs.size > 0,
    0 <= s < voyage.stacks.size

  spec history = history_of(problem, voyage, route, s)
  claim history.is_lawful(problem, problem.frames[s], 0)

  prove every port in 0..route.legs.size {
    schedule.may_sail(problem, problem.frames[s], port, history.at(port).sails)
  } by {
    stowages.piles_may_sail(problem, voyage, port, route.legs[port], s)
  }

  prove every port in 1..route.legs.size {
    history.at(port).kept.is_base_of(history.at(port - 1).sails)
      and history.at(port).kept.is_base_of(history.at(port).sails)
  } by {
    kept = untouched(route.legs[port - 1], route.legs[port])
    the_untouched_stand(voyage, route.legs[port - 1], route.legs[port])

    // What's untouched is a base of both the arrival and the departure.
    stowages.a_part_is_a_base(problem, kept, route.legs[port - 1], s, voyage.stacks[s].height)
    stowages.a_part_is_a_base(problem, kept, route.legs[port], s, voyage.stacks[s].height)
  }
}

spec fn count_aboard(problem: Problem, stowage: [Slot?], kind: Int, n: Int) -> Int {
  range_list(0, n).sum(i => only_if(is_aboard(stowage, i), Int(kind_at(problem, i) == kind)))
}

proof fn a_leg_has_its_stowage(
  problem: Problem,
  voyage: Voyage,
  route: Route,
  leg: Int,
  kind: Int,
) {
  require routes.is_lawful(voyage, route), 0 <= leg < route.legs.size
  claim schedule_of(problem, voyage, route).aboard(leg, kind)
    == count_aboard(problem, route.legs[leg], kind, voyage.containers.size)

  stowage = route.legs[leg]
  stowages.the_bay_adds_up(problem, voyage, stowage, other => Int(other == kind))
  capacity.sum_by_index(
    schedule_of(problem, voyage, route).histories,
    history => history.at(leg).sails.count(kind),
    s => piles_of(problem, voyage, stowage, s).total(other => Int(other == kind)),
  )
}

spec fn has_cargo_of(voyage: Voyage, port: Int, stowage: [Slot?]) -> Bool {
  every i, container in voyage.containers { is_aboard(stowage, i) == rules.is_due(container, port) }
}

proof fn cargo_is_brought_or_loaded(
  problem: Problem,
  voyage: Voyage,
  port: Int,
  arrival: [Slot?],
  departure: [Slot?],
  kind: Int,
  n: Int,
) {
  require problem.is_for(voyage),
    has_cargo_of(voyage, port - 1, arrival),
    has_cargo_of(voyage, port, departure)
  require problem.destination(kind) > port, 0 <= n <= voyage.containers.size
  claim count_aboard(problem, departure, kind, n)
    == count_aboard(problem, arrival, kind, n)
      + starting(voyage, port, n).count(i => kind_at(problem, i) == kind)
  decreases n

  if n > 0 {
    cargo_is_brought_or_loaded(problem, voyage, port, arrival, departure, kind, n - 1)
  }
}

proof fn a_leg_carries_all(problem: Problem, voyage: Voyage, route: Route, leg: Int, kind: Int) {
  require problem.is_for(voyage),
    routes.is_lawful(voyage, route),
    0 <= leg < route.legs.size,
    problem.destination(kind) > leg

  spec whole = schedule_of(problem, voyage, route)
  claim whole.aboard(leg, kind)
    == (if leg > 0 { whole.aboard(leg - 1, kind) } else { 0 }) + problem.loaded(leg, kind)

  n = voyage.containers.size
  a_leg_has_its_stowage(problem, voyage, route, leg, kind)
  prove problem.loaded(leg, kind)
    == starting(voyage, leg, n).count(i => kind_at(problem, i) == kind)
  if leg > 0 {
    cargo_is_brought_or_loaded(problem, voyage, leg, route.legs[leg - 1], route.legs[leg], kind, n)
  } else {
    cargo_is_brought_or_loaded(problem, voyage, leg, [], route.legs[leg], kind, n)
  }
}

spec fn sails_on(problem: Problem, stowage: [Slot?], port: Int, i: Int) -> Int {
  only_if(is_aboard(stowage, i), Int(problem.destination(kind_at(problem, i)) > port))
}

spec fn count_sailing_on(problem: Problem, stowage: [Slot?], port: Int) -> Int {
  range_list(0, stowage.size).sum(i => sails_on(problem, stowage, port, i))
}

proof fn stacks_sail_on(
  problem: Problem,
  voyage: Voyage,
  stowage: [Slot?],
  port: Int,
  histories: [History],
  stack_of: fn(History) -> Piles,
) {
  require rules.is_stable(stowage),
    rules.all_fit(voyage, stowage),
    histories.size == voyage.stacks.size
  require every s, history in histories {
    stack_of(history) == piles_of(problem, voyage, stowage, s)
  }

  claim histories.sum(history => stack_of(history).staying(problem, port))
    == count_sailing_on(problem, stowage, port)

  stowages.the_bay_adds_up(problem, voyage, stowage, kind => Int(problem.destination(kind) > port))
  capacity.sum_by_index(
    histories,
    history => stack_of(history).staying(problem, port),
    s => piles_of(problem, voyage, stowage, s).total(kind => Int(problem.destination(kind) > port)),
  )
}

proof fn the_rest_are_restowed(
  problem: Problem,
  voyage: Voyage,
  port: Int,
  arrival: [Slot?],
  departure: [Slot?],
) {
  require problem.is_for(voyage),
    has_cargo_of(voyage, port - 1, arrival),
    has_cargo_of(voyage, port, departure)
  require arrival.size == voyage.containers.size, departure.size == arrival.size

  spec kept = untouched(arrival, departure)
  claim count_sailing_on(problem, arrival, port)
    == count_sailing_on(problem, kept, port) + routes.restows_between(arrival, departure)

  capacity.sum_of_two(
    range_list(0, arrival.size),
    i => sails_on(problem, arrival, port, i),
    i => sails_on(problem, kept, port, i),
    i => Int(routes.is_restowed(arrival, departure, i)),
  )
}

proof fn a_port_has_its_restows(problem: Problem, voyage: Voyage, route: Route, port: Int) {
  require problem.is_for(voyage), routes.is_lawful(voyage, route), 1 <= port < route.legs.size

  spec histories = schedule_of(problem, voyage, route).histories
  claim histories.sum(history => history.at(port - 1).sails.staying(problem, port))
    == histories.sum(history => history.at(port).kept.staying(problem, port))
      + routes.restows_between(route.legs[port - 1], route.legs[port])

  arrival = route.legs[port - 1]
  departure = route.legs[port]
  the_untouched_stand(voyage, arrival, departure)
  stacks_sail_on(problem, voyage, arrival, port, histories, history => history.at(port - 1).sails)
  stacks_sail_on(
    problem,
    voyage,
    untouched(arrival, departure),
    port,
    histories,
    history => history.at(port).kept,
  )
  the_rest_are_restowed(problem, voyage, port, arrival, departure)
}

proof fn later_ports_have_their_restows(problem: Problem, voyage: Voyage, route: Route, port: Int) {
  require problem.is_for(voyage), routes.is_lawful(voyage, route), 0 <= port < route.legs.size

  spec histories = schedule_of(problem, voyage, route).histories
  claim histories.sum(history => history.restows_after(problem, port))
    == routes.restows_before(route, route.legs.size) - routes.restows_before(route, port + 1)

  decreases route.legs.size - port

  next = port + 1
  if next < route.legs.size {
    later_ports_have_their_restows(problem, voyage, route, next)
    a_port_has_its_restows(problem, voyage, route, next)
    prove histories.sum(history => history.restows_after(problem, port))
      == histories.sum(history => history.at(port).sails.staying(problem, next))
        - histories.sum(history => history.at(next).kept.staying(problem, next))
        + histories.sum(history => history.restows_after(problem, next))
  }
}

proof fn a_route_gives_a_schedule(problem: Problem, voyage: Voyage, route: Route) {
  require problem.is_for(voyage), routes.is_lawful(voyage, route), route.legs.size > 0

  spec whole = schedule_of(problem, voyage, route)
  spec start = schedule.start(problem)
  claim whole.works(problem, start, routes.restows_before(route, route.legs.size))

  prove every s, bin in start.bins { whole.histories[s].follows(problem, :lifting, 0, bin) } by {
    a_history_is_lawful(problem, voyage, route, s)
  }

  prove every kind in 0..problem.kinds.size {
    problem.destination(kind) <= 0 or whole.aboard(0, kind) == start.stock(kind)
  } by {
    a_leg_carries_all(problem, voyage, route, 0, kind)
  }

  prove every leg in 1..problem.loads.size {
    every kind in 0..problem.kinds.size {
      problem.destination(kind) <= leg
        or whole.aboard(leg, kind) == whole.aboard(leg - 1, kind) + problem.loaded(leg, kind)
    }
  } by {
    a_leg_carries_all(problem, voyage, route, leg, kind)
  }

  later_ports_have_their_restows(problem, voyage, route, 0)
  prove start.bins.sum(bin => bin.credit(problem, :lifting, 0)) == 0
  prove whole.histories.sum(history => history.debt(problem, :lifting, 0))
    == whole.histories.sum(history => history.restows_after(problem, 0))
}

pub proof fn a_dead_start_needs_more(problem: Problem, voyage: Voyage, restows: Int) {
  require problem.is_for(voyage),
    voyage.leg_count() > 0,
    schedule.start(problem).is_dead(problem, restows)
  claim routes.needs(voyage, restows + 1)

  prove every route: Route {
    if routes.is_lawful(voyage, route) { routes.restows_before(route, route.legs.size) > restows }
  } by {
    a_route_gives_a_schedule(problem, voyage, route)
  }
}

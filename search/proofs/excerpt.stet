// Proves that a lawful route for a voyage gives one for an easier voyage, with no more restows.
part of excerpt

spec fn sails_within(container: Container, first_leg: Int, last_leg: Int) -> Bool {
  container.origin <= last_leg and first_leg < container.destination
}

// The indexes, in order, of the first n containers that sail on any of these legs.
spec fn picks(voyage: Voyage, first_leg: Int, last_leg: Int, n: Int) -> [Int] {
  claim every i in result { 0 <= i < min(n, voyage.containers.size) }
  claim every k in 0..result.size {
    every j in 0..k { result[j] < result[k] }
  }

  claim every i in 0..min(n, voyage.containers.size) {
    if sails_within(voyage.containers[i], first_leg, last_leg) { result.has(i) }
  }

  decreases n

  if n <= 0 { return [] }
  earlier = picks(voyage, first_leg, last_leg, n - 1)
  is_picked =
    n <= voyage.containers.size and sails_within(voyage.containers[n - 1], first_leg, last_leg)
  if is_picked { earlier + [n - 1] } else { earlier }
}

spec fn is_clipped(
  clipped: Container,
  container: Container,
  first_leg: Int,
  last_leg: Int,
) -> Bool {
  clipped.length == container.length
    and clipped.weight == container.weight
    and clipped.is_reefer == container.is_reefer
    and clipped.origin == max(container.origin, first_leg) - first_leg
    and clipped.destination == min(container.destination, last_leg + 1) - first_leg
}

spec fn are_clipped(
  containers: [Container],
  voyage: Voyage,
  first_leg: Int,
  last_leg: Int,
  n: Int,
) -> Bool {
  picked = picks(voyage, first_leg, last_leg, n)
  containers.size == picked.size and every k, clipped in containers {
    is_clipped(clipped, voyage.containers[picked[k]], first_leg, last_leg)
  }
}

pub spec fn is_excerpt(short: Voyage, voyage: Voyage, first_leg: Int, last_leg: Int) -> Bool {
  0 <= first_leg <= last_leg < voyage.leg_count()
    and short.leg_count() == last_leg - first_leg + 1
    and identical(short.stacks, voyage.stacks)
    and are_clipped(short.containers, voyage, first_leg, last_leg, voyage.containers.size)
}

// Keeps just the picked containers of a stowage.
spec fn narrow(stowage: [Slot?], picked: [Int]) -> List<Slot?> {
  picked.map(i => if 0 <= i < stowage.size { stowage[i] } else { none })
}

proof fn picks_sum_to_no_more(
  voyage: Voyage,
  first_leg: Int,
  last_leg: Int,
  n: Int,
  term: fn(Int) -> Int,
) {
  require every i in 0..n { term(i) >= 0 }
  claim picks(voyage, first_leg, last_leg, n).sum(term) <= range_list(0, n).sum(term)
  decreases n

  if n > 0 {
    picks_sum_to_no_more(voyage, first_leg, last_leg, n - 1, term)
  }
}

proof fn narrowing_keeps_it_stable(stowage: [Slot?], picked: [Int]) {
  require rules.is_stable(stowage),
    picked.all_distinct(i => i),
    every i in picked { 0 <= i < stowage.size }
  require every i, entry in stowage { entry is none or picked.has(i) }
  claim rules.is_stable(narrow(stowage, picked))
}

spec fn weight_in(voyage: Voyage, stowage: [Slot?], s: Int, i: Int) -> Int {
  capacity.only_if(
    capacity.is_in_stack(stowage, i, s),
    capacity.amount_of(voyage, i, container => container.weight),
  )
}

proof fn narrowing_keeps_it_lawful(
  short: Voyage,
  voyage: Voyage,
  first_leg: Int,
  last_leg: Int,
  leg: Int,
  stowage: [Slot?],
) {
  require is_excerpt(short, voyage, first_leg, last_leg), first_leg <= leg <= last_leg
  require rules.may_depart(voyage, leg, stowage)

  spec picked = picks(voyage, first_leg, last_leg, voyage.containers.size)
  claim rules.may_depart(short, leg - first_leg, narrow(stowage, picked))

  narrowed = narrow(stowage, picked)
  narrowing_keeps_it_stable(stowage, picked)
  prove rules.all_suit(short, narrowed)
  prove every s in 0..voyage.stacks.size {
    rules.stack_weight(short.containers, narrowed, s)
      <= rules.stack_weight(voyage.containers, stowage, s)
  } by {
    picks_sum_to_no_more(
      voyage,
      first_leg,
      last_leg,
      stowage.size,
      i => weight_in(voyage, stowage, s, i),
    )
    capacity.sum_by_index(
      picked,
      i => weight_in(voyage, stowage, s, i),
      k => weight_in(short, narrowed, s, k),
    )
  }
}

proof fn narrowing_adds_no_restows(
  voyage: Voyage,
  first_leg: Int,
  last_leg: Int,
  inbound: [Slot?],
  departure: [Slot?],
) {
  require inbound.size == voyage.containers.size, departure.size == inbound.size

  spec picked = picks(voyage, first_leg, last_leg, voyage.containers.size)
  claim routes.restows_between(narrow(inbound, picked), narrow(departure, picked))
    <= routes.restows_between(inbound, departure)

  prove every k, i in picked {
    if routes.is_restowed(narrow(inbound, picked), narrow(departure, picked), k) {
      routes.is_restowed(inbound, departure, i)
    }
  }

  picks_sum_to_no_more(
    voyage,
    first_leg,
    last_leg,
    inbound.size,
    i => Int(routes.is_restowed(inbound, departure, i)),
  )
  capacity.sum_by_index(
    picked,
    i => Int(routes.is_restowed(inbound, departure, i)),
    k => Int(0 <= k < picked.size and routes.is_restowed(inbound, departure, picked[k])),
  )
}

// If no port of a part of a route has more restows than it does in the whole, nor do they all.
proof fn ports_add_up(short: Route, route: Route, first_leg: Int, port: Int) {
  require 0 <= first_leg,
    1 <= port <= short.legs.size,
    first_leg + short.legs.size <= route.legs.size
  require every p in 1..short.legs.size {
    routes.restows_between(short.legs[p - 1], short.legs[p])
      <= routes.restows_between(route.legs[first_leg + p - 1], route.legs[first_leg + p])
  }

  claim routes.restows_before(short, port)
    <= routes.restows_before(route, first_leg + port) - routes.restows_before(route, first_leg + 1)

  if port > 1 { ports_add_up(short, route, first_leg, port - 1) }
}

proof fn a_stuck_excerpt_stops_the_ship(
  short: Voyage,
  voyage: Voyage,
  first_leg: Int,
  last_leg: Int,
) {
  require is_excerpt(short, voyage, first_leg, last_leg)
  claim if rules.is_stuck(short, 0) { rules.is_stuck(voyage, first_leg) }

  prove if rules.is_stuck(short, 0) { rules.is_stuck(voyage, first_leg) } by {
    prove every stowage: Stowage { not rules.may_depart(voyage, first_leg, stowage) } by {
      if rules.may_depart(voyage, first_leg, stowage) {
        narrowing_keeps_it_lawful(short, voyage, first_leg, last_leg, first_leg, stowage)
      }
    }
  }
}

// The excerpt's first leg is either the one that the ship arrives on, or a later one.
spec fn is_cut_from(
  short: Voyage,
  short_arrival: Arrival,
  voyage: Voyage,
  arrival: Arrival,
  first_leg: Int,
  last_leg: Int,
) -> Bool {
  picked = picks(voyage, first_leg, last_leg, voyage.containers.size)
  is_excerpt(short, voyage, first_leg, last_leg)
    and if first_leg < arrival.port {
      arrival.port == first_leg + 1
        and short_arrival.port == 1
        and short_arrival.stowage == narrow(arrival.stowage, picked)
    } else {
      short_arrival.port == 0 and rules.may_bring(short, 0, short_arrival.stowage)
    }
}

proof fn an_excerpt_starts_well(
  short: Voyage,
  short_arrival: Arrival,
  voyage: Voyage,
  arrival: Arrival,
  first_leg: Int,
  last_leg: Int,
) {
  require is_cut_from(short, short_arrival, voyage, arrival, first_leg, last_leg)
  require rules.may_bring(voyage, arrival.port, arrival.stowage)
  claim rules.may_bring(short, short_arrival.port, short_arrival.stowage)

  if first_leg < arrival.port {
    narrowing_keeps_it_stable(
      arrival.stowage,
      picks(voyage, first_leg, last_leg, voyage.containers.size),
    )
  }
}

proof fn an_excerpt_is_easier(
  short: Voyage,
  short_arrival: Arrival,
  voyage: Voyage,
  arrival: Arrival,
  first_leg: Int,
  last_leg: Int,
) {
  require is_cut_from(short, short_arrival, voyage, arrival, first_leg, last_leg)
  require arrival.stowage.size == voyage.containers.size
  claim is_easier(short, short_arrival, voyage, arrival, first_leg)

  picked = picks(voyage, first_leg, last_leg, voyage.containers.size)
  prove every restows: Int {
    if routes.needs(short, short_arrival, restows) {
      routes.needs_within(voyage, arrival, first_leg + 1, last_leg + 1, restows)
    }
  } by {
    prove every route: Route {
      if routes.is_lawful(voyage, arrival, route) {
        restows
          <= routes.restows_before(route, last_leg + 1)
            - routes.restows_before(route, first_leg + 1)
      }
    } by {
      narrowed = Route {
        legs: route.legs[first_leg..last_leg + 1].map(stowage => narrow(stowage, picked)),
      }

      prove every leg, stowage in narrowed.legs {
        if leg >= short_arrival.port { rules.may_depart(short, leg, stowage) }
      } by {
        narrowing_keeps_it_lawful(
          short,
          voyage,
          first_leg,
          last_leg,
          first_leg + leg,
          route.legs[first_leg + leg],
        )
      }

      prove every p in 1..narrowed.legs.size {
        routes.restows_between(narrowed.legs[p - 1], narrowed.legs[p])
          <= routes.restows_between(route.legs[first_leg + p - 1], route.legs[first_leg + p])
      } by {
        narrowing_adds_no_restows(
          voyage,
          first_leg,
          last_leg,
          route.legs[first_leg + p - 1],
          route.legs[first_leg + p],
        )
      }

      ports_add_up(narrowed, route, first_leg, narrowed.legs.size)
    }
  }
}

// The same journeys in the same bay, with no weights, and with no more need for plugs.
spec fn is_relaxed(easier: Voyage, voyage: Voyage) -> Bool {
  easier.ports.size == voyage.ports.size
    and easier.stacks.size == voyage.stacks.size
    and easier.containers.size == voyage.containers.size
    and (every s, stack in easier.stacks { stack.height == voyage.stacks[s].height })
    and every i, container in easier.containers {
      real = voyage.containers[i]
      container.weight == 0
        and container.length == real.length
        and container.origin == real.origin
        and container.destination == real.destination
        and (not container.is_reefer
          or (real.is_reefer
            and every s, stack in easier.stacks { identical(stack.plugs, voyage.stacks[s].plugs) }))
    }
}

proof fn a_relaxed_voyage_is_easier(easier: Voyage, voyage: Voyage) {
  require is_relaxed(easier, voyage)
  claim if rules.is_stuck(easier, 0) { rules.is_stuck(voyage, 0) }
  claim every arrival: Arrival {
    every route: Route {
      if routes.is_lawful(voyage, arrival, route) { routes.is_lawful(easier, arrival, route) }
    }
  }
}

// Makes an easier voyage to search, by cutting out some legs or leaving out some rules.
part proofs/excerpt

import ../core/capacity
import ../core/routes { Route }
import ../core/rules { Stowage }
import ../core/voyage { Arrival, Container, Slot, Stack, Voyage }

// A number of restows that's too few for the easier voyage is too few for the real one, at the same
// ports. The easier one begins at `first_leg`.
pub spec fn is_easier(
  easier: Voyage,
  easier_arrival: Arrival,
  voyage: Voyage,
  arrival: Arrival,
  first_leg: Int,
) -> Bool {
  every restows: Int {
    if routes.needs(easier, easier_arrival, restows) {
      routes.needs_within(voyage, arrival, first_leg + 1, first_leg + easier.leg_count(), restows)
    }
  }
}

// Cuts out all but these legs.
pub fn of(voyage: Voyage, first_leg: Size, last_leg: Size) -> Voyage {
  require first_leg <= last_leg < voyage.leg_count()
  claim is_excerpt(result, voyage, first_leg, last_leg)
  claim if rules.is_stuck(result, 0) { rules.is_stuck(voyage, first_leg) }

  var containers = List<Container>()
  for container in voyage.containers {
    origin = max(container.origin, first_leg) - first_leg
    destination = min(container.destination, last_leg + 1) - first_leg
    if origin < destination {
      containers.push(Container { ..container, origin, destination })
    }
  }

  short = Voyage { ports: voyage.ports[first_leg..last_leg + 2], stacks: voyage.stacks, containers }
  proof a_stuck_excerpt_stops_the_ship(short, voyage, first_leg, last_leg)
  short
}

// Cuts out all but these legs, and says how the excerpt starts. If its first leg is the one that
// the ship arrives on, that stowage is given. Otherwise its bay starts empty.
pub fn with_arrival(
  voyage: Voyage,
  arrival: Arrival,
  first_leg: Size,
  last_leg: Size,
) -> (Voyage, Arrival) {
  require arrival.port <= first_leg + 1
  proved require rules.may_bring(voyage, arrival.port, arrival.stowage)
  claim result.0.leg_count() == last_leg - first_leg + 1
  claim rules.may_bring(result.0, result.1.port, result.1.stowage)
  claim is_easier(result.0, result.1, voyage, arrival, first_leg)

  short = of(voyage, first_leg, last_leg)
  short_arrival = if first_leg < arrival.port {
    Arrival { port: 1, stowage: entries_within(voyage, first_leg, last_leg, arrival.stowage) }
  } else {
    Arrival.empty(short)
  }

  proof an_excerpt_starts_well(short, short_arrival, voyage, arrival, first_leg, last_leg)
  proof an_excerpt_is_easier(short, short_arrival, voyage, arrival, first_leg, last_leg)
  (short, short_arrival)
}

// An excerpt keeps the containers that sail on any of its legs.
fn is_kept(container: Container, first_leg: Size, last_leg: Size) -> Bool {
  container.origin <= last_leg and first_leg < container.destination
}

// Takes a stowage for the whole voyage, and returns it as one for the excerpt of these legs.
fn entries_within(voyage: Voyage, first_leg: Size, last_leg: Size, stowage: [Slot?]) -> Stowage {
  claim result == narrow(stowage, picks(voyage, first_leg, last_leg, voyage.containers.size))

  var entries: Stowage = []
  for i, container in voyage.containers {
    if is_kept(container, first_leg, last_leg) { entries.push(stowage[i]) }
  }

  entries
}

// Takes a stowage for the excerpt of these legs, and returns it as a stowage for the whole voyage.
pub fn widen(voyage: Voyage, first_leg: Size, last_leg: Size, stowage: Stowage) -> Stowage {
  var whole: Stowage = List.filled(voyage.containers.size, none), next = 0
  for i, container in voyage.containers {
    if not is_kept(container, first_leg, last_leg) { continue }
    whole[i] = stowage[next]
    next += 1
  }

  whole
}

// Which rules a search keeps to, from the fewest to the real thing. Without weights, many
// containers are alike, and without plugs many stacks are too, which makes a search far smaller.
pub type Strictness = shape_only | with_plugs | all_rules

// Leaves out the rules that this strictness does without.
pub fn relax(voyage: Voyage, strictness: Strictness) -> Voyage {
  claim result.leg_count() == voyage.leg_count()
  claim if rules.is_stuck(result, 0) { rules.is_stuck(voyage, 0) }
  claim every arrival: Arrival {
    every restows: Int {
      if routes.needs(result, arrival, restows) { routes.needs(voyage, arrival, restows) }
    }
  }

  claim every arrival: Arrival {
    if rules.may_bring(voyage, arrival.port, arrival.stowage) {
      rules.may_bring(result, arrival.port, arrival.stowage)
    }
  }

  if strictness == :all_rules { return voyage }
  keeps_plugs = strictness == :with_plugs
  stacks = voyage.stacks.map(stack => {
    Stack { height: stack.height, max_weight: 0, plugs: if keeps_plugs { stack.plugs } else { [] } }
  })

  containers = voyage.containers.map(container => {
    Container { ..container, weight: 0, is_reefer: keeps_plugs and container.is_reefer }
  })

  easier = Voyage { ..voyage, stacks, containers }
  proof a_relaxed_voyage_is_easier(easier, voyage)
  easier
}

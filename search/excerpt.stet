// Makes an easier voyage to search, by cutting out some legs or leaving out some rules.
part proofs/excerpt

import ../core/capacity
import ../core/routes { Route }
import ../core/rules { Stowage }
import ../core/voyage { Arrival, Container, Slot, Stack, Voyage }

// What rules out the easier voyage also rules out the real one, from `first_leg` on: a first port
// that can't be left, or a number of restows that's too few.
pub spec fn is_easier(easier: Voyage, voyage: Voyage, first_leg: Int) -> Bool {
  (not rules.is_stuck(easier, 0) or rules.is_stuck(voyage, first_leg)) and every restows: Int {
    if routes.needs(easier, Arrival.empty(easier), restows) {
      routes.needs_within(
        voyage,
        Arrival.empty(voyage),
        first_leg + 1,
        first_leg + easier.leg_count(),
        restows,
      )
    }
  }
}

// Cuts out all but these legs.
pub fn of(voyage: Voyage, first_leg: Size, last_leg: Size) -> Voyage {
  require first_leg <= last_leg < voyage.leg_count()
  claim result.leg_count() == last_leg - first_leg + 1 and is_easier(result, voyage, first_leg)

  var containers = List<Container>()
  for container in voyage.containers {
    origin = max(container.origin, first_leg) - first_leg
    destination = min(container.destination, last_leg + 1) - first_leg
    if origin < destination {
      containers.push(Container { ..container, origin, destination })
    }
  }

  short = Voyage { ports: voyage.ports[first_leg..last_leg + 2], stacks: voyage.stacks, containers }
  proof an_excerpt_is_easier(short, voyage, first_leg, last_leg)
  short
}

// Takes a stowage for the excerpt of one leg, and returns it as a stowage for the whole voyage.
pub fn widen(voyage: Voyage, leg: Size, stowage: Stowage) -> Stowage {
  var whole: Stowage = List.filled(voyage.containers.size, none), next = 0
  for i, container in voyage.containers {
    if not container.is_aboard(leg) { continue }
    whole[i] = stowage[next]
    next += 1
  }

  whole
}

// From the easiest to the real thing. Without weights, many containers are alike, and without plugs
// many stacks are too, which makes a search far smaller.
pub type Rules = shape_only | with_plugs | all_rules

// Leaves out all but these rules.
pub fn relax(voyage: Voyage, kept: Rules) -> Voyage {
  claim result.leg_count() == voyage.leg_count() and is_easier(result, voyage, 0)

  if kept == :all_rules { return voyage }
  keeps_plugs = kept == :with_plugs
  stacks = voyage.stacks.map(stack => {
    Stack { height: stack.height, max_weight: 0, plugs: if keeps_plugs { stack.plugs } else { [] } }
  })

  containers = voyage.containers.map(container => {
    Container { ..container, weight: 0, is_reefer: keeps_plugs and container.is_reefer }
  })

  easier = Voyage { ..voyage, stacks, containers }
  proof a_relaxed_voyage_is_easier(easier, voyage)
  easier
}

// Makes an easier voyage to search, by cutting out some legs or leaving out some rules.
import ../core/rules { Stowage }
import ../core/voyage { Container, Stack, Voyage }

// Any plan for the whole voyage is also a plan for these legs, with the same restows at the ports
// between them. So if the excerpt has no plan, or needs restows, the same goes for the whole.
pub fn of(voyage: Voyage, first_leg: Size, last_leg: Size) -> Voyage {
  require first_leg <= last_leg < voyage.leg_count()

  var containers = List<Container>()
  for container in voyage.containers {
    origin = max(container.origin, first_leg) - first_leg
    destination = min(container.destination, last_leg + 1) - first_leg
    if origin < destination {
      containers.push(Container { ..container, origin, destination })
    }
  }

  Voyage { ports: voyage.ports[first_leg..last_leg + 2], stacks: voyage.stacks, containers }
}

// Takes a stowage for the excerpt of one leg, and returns it as a stowage for the whole voyage.
pub fn widen(voyage: Voyage, leg: Size, stowage: Stowage) -> Stowage {
  var whole: Stowage = List.filled(voyage.containers.size, none), next = 0
  for i, container in voyage.containers {
    if not container.is_aboard(leg) { continue }
    whole[i] = stowage[next]
    next += 1
  }

  whole
}

// From the easiest to the real thing. Without weights, many containers are alike, and without plugs
// many stacks are too, which makes a search far smaller.
pub type Rules = shape_only | with_plugs | all_rules

// Any plan for the voyage is also a plan for the result.
pub fn relax(voyage: Voyage, rules: Rules) -> Voyage {
  if rules == :all_rules { return voyage }
  keeps_plugs = rules == :with_plugs
  stacks = voyage.stacks.map(stack => {
    Stack { height: stack.height, max_weight: 0, plugs: if keeps_plugs { stack.plugs } else { [] } }
  })

  containers = voyage.containers.map(container => {
    Container { ..container, weight: 0, is_reefer: keeps_plugs and container.is_reefer }
  })

  Voyage { ..voyage, stacks, containers }
}

// Cuts some legs out of a voyage, as a smaller voyage to search.
import /core/rules { Stowage }
import /core/voyage { Container, Voyage }

// Any plan for the whole voyage is also a plan for these legs, with the same restows at the ports
// between them. So if the excerpt has no plan, or needs restows, the same goes for the whole.
pub fn of(voyage: Voyage, first_leg: Size, last_leg: Size) -> Voyage {
  require first_leg <= last_leg < voyage.leg_count()

  var containers = List<Container>()
  for container in voyage.containers {
    origin = max(container.origin, first_leg) - first_leg
    destination = min(container.destination, last_leg + 1) - first_leg
    if origin < destination {
      containers.push(Container { ..container, origin, destination })
    }
  }

  Voyage { ports: voyage.ports[first_leg..last_leg + 2], stacks: voyage.stacks, containers }
}

// Takes a stowage for the excerpt of one leg, and returns it as a stowage for the whole voyage.
pub fn widen(voyage: Voyage, leg: Size, stowage: Stowage) -> Stowage {
  var whole: Stowage = List.filled(voyage.containers.size, none), next = 0
  for i, container in voyage.containers {
    if not container.is_aboard(leg) { continue }
    whole[i] = stowage[next]
    next += 1
  }

  whole
}

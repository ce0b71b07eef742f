// Rules out a voyage with a reefer that no plugged stack can bear. That's quick at any size. Any
// other clash of weight limits and plugs takes a search.
import ../core/rules { Stowage }
import ../core/voyage { Stack, Voyage }

// Returns the first port, from this one on, that such a reefer has to sail from.
pub fn first_stuck_port(voyage: Voyage, from: Size) -> Size? {
  claim (result is not none) == rules.has_unbearable_reefer(voyage, from)
  claim if result is some(port) {
    from <= port < voyage.leg_count() and rules.is_stuck(voyage, port)
  }

  limit = strongest_plugged(voyage.stacks)
  var first: Size? = none
  for i, container in voyage.containers {
    if container.is_reefer and from < container.destination and container.weight > limit {
      port = max(container.origin, from)
      proof it_stops_the_ship(voyage, port, i)
      first = min(first else port, port)
    }
  }

  first
}

// The highest weight limit of any stack with a plug that can be used, or -1 if there's none.
fn strongest_plugged(stacks: [Stack]) -> Int {
  claim every weight: Int {
    if weight >= 0 {
      (weight > result) == rules.outweighs_the_plugs(stacks, weight)
    }
  }

  var limit = -1
  for stack in stacks {
    if stack.plugs.any(plug => plug.tier < stack.height) { limit = max(limit, stack.max_weight) }
  }

  limit
}

proof fn it_stops_the_ship(voyage: Voyage, port: Int, i: Int) {
  require 0 <= i < voyage.containers.size

  spec reefer = voyage.containers[i]

  require reefer.is_reefer,
    rules.is_due(reefer, port),
    rules.outweighs_the_plugs(voyage.stacks, reefer.weight)

  claim rules.is_stuck(voyage, port)
}

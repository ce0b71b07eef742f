// Makes voyages of any size that are known to have a plan with no restows.
import random
import ../core/samples { voyage_of }
import ../core/voyage { Container, Length, Plug, Stack, Voyage }

data Level { length: Length, destination: Size, weight: Int }

// Keeps every stack full with cargo that never blocks, and then shuffles the cargo. Each weight
// limit is 5% above what its stack needed, and every third stack has plugs in its lowest two tiers.
pub fn planted_voyage(seed: Int, stack_count: Size, height: Size, port_count: Size) -> Voyage {
  var rng = random.new(seed), stacks = List<Stack>(), containers = List<Container>()
  for s in 0..stack_count {
    plugs: List<Plug> = if s % 3 == 0 { [Plug { tier: 0 }, Plug { tier: 1 }] } else { [] }
    var levels = List<Level>(), heaviest = 0
    for origin in 0..port_count - 1 {
      levels.retain(level => level.destination > origin)
      while levels.size < height {
        farthest = levels.last()?.destination else port_count - 1
        destination = if rng.chance(0.6) { farthest } else { rng.between(origin + 1, farthest) }
        is_forty = levels.last()?.length == :forty or rng.chance(0.5)
        var level = Level {
          length: if is_forty { :forty } else { :twenty },
          destination,
          weight: 0,
        }

        for _ in 0..if is_forty { 1 } else { 2 } {
          weight = rng.between(3000, 28_000)
          is_reefer = levels.size < plugs.size and rng.chance(0.6)
          containers.push(Container {
            id: "",
            length: level.length,
            weight,
            origin,
            destination,
            is_reefer,
          })

          level.weight += weight
        }

        levels.push(level)
      }

      heaviest = max(heaviest, levels.sum(level => level.weight))
    }

    stacks.push(Stack { height, max_weight: heaviest + heaviest / 20, plugs })
  }

  rng.shuffle(edit containers)
  voyage_of(stacks, containers)
}

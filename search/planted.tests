// Makes voyages of any size that are known to have a plan.
import random
import ../core/samples { forty, twenty, voyage_of }
import ../core/voyage { Container, Length, Plug, Span, Stack, Voyage }

data Level { length: Length, destination: Size, weight: Int }

// Keeps every stack full with cargo that never blocks, and then shuffles the cargo. Each weight
// limit is 5% above what its stack needed, and every third stack has plugs in its lowest two tiers.
pub fn planted_voyage(seed: Int, stack_count: Size, height: Size, port_count: Size) -> Voyage {
  var rng = random.new(seed), stacks = List<Stack>(), containers = List<Container>()
  for s in 0..stack_count {
    plugs: List<Plug> = if s % 3 == 0 { [Plug { tier: 0 }, Plug { tier: 1 }] } else { [] }
    var levels = List<Level>(), heaviest = 0
    for origin in 0..port_count - 1 {
      levels.retain(level => level.destination > origin)
      while levels.size < height {
        farthest = levels.last()?.destination else port_count - 1
        destination = if rng.chance(0.6) { farthest } else { rng.between(origin + 1, farthest) }
        is_forty = levels.last()?.length == :forty or rng.chance(0.5)
        var level = Level {
          length: if is_forty { :forty } else { :twenty },
          destination,
          weight: 0,
        }

        for _ in 0..if is_forty { 1 } else { 2 } {
          weight = rng.between(3000, 28_000)
          is_reefer = levels.size < plugs.size and rng.chance(0.6)
          containers.push(Container {
            id: "",
            length: level.length,
            weight,
            origin,
            destination,
            is_reefer,
          })

          level.weight += weight
        }

        levels.push(level)
      }

      heaviest = max(heaviest, levels.sum(level => level.weight))
    }

    stacks.push(Stack { height, max_weight: heaviest + heaviest / 20, plugs })
  }

  rng.shuffle(edit containers)
  voyage_of(stacks, containers)
}

const heaviest_drawn = 1000

// No load can take this stack to its weight limit.
fn strong_stack(height: Size, plugs: [Plug] = []) -> Stack {
  Stack { height, max_weight: 2 * height * heaviest_drawn + 1, plugs }
}

// Returns how many forties and twenties there are in some lawful stowage, which is most often full.
// A stack whose ends are uneven has no forties.
fn draw_load(stacks: [Stack], edit rng: random.Rng) -> (Int, Int) {
  share_of_twenties = rng.float().powi(3)
  var forties = 0, twenties = 0
  for stack in stacks {
    levels = if rng.chance(0.5 / F64(stacks.size)) {
      rng.between(0, stack.height)
    } else {
      stack.height
    }

    if levels > 0 and rng.chance(1.0 / F64(stacks.size)) {
      twenties += levels + if rng.chance(0.7) { levels - 1 } else { rng.below(levels) }
      continue
    }

    for _ in 0..levels {
      if rng.chance(share_of_twenties) { twenties += 2 } else { forties += 1 }
    }
  }

  (forties, twenties)
}

// Makes a voyage with no reefers, in strong stacks of any heights. Each leg carries a load that was
// drawn for it, and some of that stays aboard from the leg before.
pub fn dry_voyage(seed: Int) -> Voyage {
  var rng = random.new(seed), containers = List<Container>()
  tallest = rng.between(1, 12)
  shortest = if rng.chance(0.5) { tallest } else { rng.below(tallest) }
  stacks = List.filled_by(rng.between(1, 20), _ => strong_stack(rng.between(shortest, tallest)))
  for leg in 0..rng.between(1, 4) {
    var (forties, twenties) = draw_load(stacks, edit rng)
    for edit container in containers {
      edit wanted = if container.length == :forty { forties } else { twenties }
      if container.destination == leg and wanted > 0 and rng.chance(0.7) {
        container.destination += 1
        wanted -= 1
      }
    }

    for _ in 0..forties {
      containers.push(forty(leg, leg + 1, rng.between(0, heaviest_drawn)))
    }

    for _ in 0..twenties {
      containers.push(twenty(leg, leg + 1, rng.between(0, heaviest_drawn)))
    }
  }

  rng.shuffle(edit containers)
  voyage_of(stacks, containers)
}

// Makes a voyage of forties that all make one journey, in strong stacks that are alike and have
// plugs at any tiers. Each stack is filled to some height, and most often every plug gets a reefer.
// Often that height is just enough to reach a plug, which leaves no dry forty to spare.
pub fn plugged_voyage(seed: Int) -> Voyage {
  var rng = random.new(seed), plugs = List<Plug>(), containers = List<Container>()
  height = rng.between(1, 12)
  share_of_plugs = rng.float() * 0.6
  for tier in 0..=height {
    if rng.chance(share_of_plugs) { plugs.push(Plug { tier, span: Span.all[rng.below(3)] }) }
  }

  stack_count = rng.between(1, 20)
  origin = rng.below(2)
  destination = origin + rng.between(1, 3)
  is_tight = rng.chance(0.7)
  tops = List.filled_by(rng.between(1, 3), _ => {
    if is_tight and rng.choice(plugs) is some(plug) {
      plug.tier + 1
    } else {
      rng.between(0, height)
    }
  })

  for _ in 0..rng.between(1, stack_count) {
    for tier in 0..min(tops[rng.below(tops.size)], height) {
      is_reefer = plugs.any(plug => plug.tier == tier) and (is_tight or rng.chance(0.9))
      weight = rng.between(0, heaviest_drawn)
      containers.push(Container { ..forty(origin, destination, weight), is_reefer })
    }
  }

  rng.shuffle(edit containers)
  voyage_of(List.filled(stack_count, strong_stack(height, plugs)), containers)
}

// Proves that no stowage keeps the rules if a shortage's numbers are true.
part of shortage

// Limits a sum over the cargo by a sum over the stacks that have any height.
proof fn bound_cargo(
  voyage: Voyage,
  leg: Int,
  stowage: [Slot?],
  measure: fn(Container) -> Int,
  limit: fn(Stack) -> Int,
) {
  require rules.may_depart(voyage, leg, stowage)
  require every s, stack in voyage.stacks {
    stack.height == 0 or capacity.stack_load(voyage, stowage, s, measure) <= limit(stack)
  }

  claim capacity.cargo(voyage, leg).sum(measure) <= usable_stacks(voyage).sum(limit)

  prove every s, stack in voyage.stacks {
    capacity.stack_load(voyage, stowage, s, measure) <= only_if(stack.height > 0, limit(stack))
  }

  capacity.stacks_add_up(
    voyage,
    leg,
    stowage,
    measure,
    stack => only_if(stack.height > 0, limit(stack)),
  )
  filter_sum(voyage.stacks, stack => stack.height > 0, limit)
}

proof fn two_cells_to_a_level(
  voyage: Voyage,
  leg: Int,
  stowage: [Slot?],
  s: Int,
  measure: fn(Container) -> Int,
) {
  require rules.may_depart(voyage, leg, stowage), 0 <= s < voyage.stacks.size
  require every container in voyage.containers { measure(container) <= cells(container) }
  claim capacity.stack_load(voyage, stowage, s, measure) <= 2 * voyage.stacks[s].height

  prove every tier in 0..voyage.stacks[s].height {
    capacity.level_load(voyage, stowage, s, tier, measure) <= 2
  } by {
    capacity.level_is_limited(voyage, stowage, s, tier, measure, 1, 1)
  }

  capacity.levels_add_up(voyage, stowage, s, measure, _ => 2)
}

proof fn levels_suffice(voyage: Voyage, leg: Int, stowage: [Slot?]) {
  require rules.may_depart(voyage, leg, stowage)
  claim capacity.cargo(voyage, leg).sum(container => cells(container))
    <= 2 * usable_stacks(voyage).sum(stack => stack.height)

  prove every s, stack in voyage.stacks {
    capacity.stack_load(voyage, stowage, s, container => cells(container)) <= 2 * stack.height
  } by {
    two_cells_to_a_level(voyage, leg, stowage, s, container => cells(container))
  }

  bound_cargo(voyage, leg, stowage, container => cells(container), stack => 2 * stack.height)
}

proof fn weight_suffices(voyage: Voyage, leg: Int, stowage: [Slot?]) {
  require rules.may_depart(voyage, leg, stowage)
  claim capacity.cargo(voyage, leg).sum(container => container.weight)
    <= usable_stacks(voyage).sum(stack => stack.max_weight)

  bound_cargo(voyage, leg, stowage, container => container.weight, stack => stack.max_weight)
}

// Each reefer needs a plug to itself.
proof fn plugs_suffice(voyage: Voyage, leg: Int, stowage: [Slot?]) {
  require rules.may_depart(voyage, leg, stowage)
  claim capacity.cargo(voyage, leg).sum(container => Int(container.is_reefer))
    <= usable_stacks(voyage).sum(stack => levels_with(stack, 1) + 2 * levels_with(stack, 2))

  prove every s, stack in voyage.stacks {
    capacity.stack_load(voyage, stowage, s, container => Int(container.is_reefer))
      <= levels_with(stack, 1) + 2 * levels_with(stack, 2)
  } by {
    prove every tier in 0..stack.height {
      capacity.level_load(voyage, stowage, s, tier, container => Int(container.is_reefer))
        <= plugs_in(stack, tier)
    } by {
      capacity.level_is_limited(
        voyage,
        stowage,
        s,
        tier,
        container => Int(container.is_reefer),
        plugs_at(stack, tier, :fore),
        plugs_at(stack, tier, :aft),
      )
    }

    capacity.levels_add_up(
      voyage,
      stowage,
      s,
      container => Int(container.is_reefer),
      tier => plugs_in(stack, tier),
    )
  }

  bound_cargo(
    voyage,
    leg,
    stowage,
    container => Int(container.is_reefer),
    stack => levels_with(stack, 1) + 2 * levels_with(stack, 2),
  )
}

spec fn reefer_cells(container: Container) -> Int { only_if(container.is_reefer, cells(container)) }

// The reefers have to fit in the levels that have a plug.
proof fn plugged_levels_suffice(voyage: Voyage, leg: Int, stowage: [Slot?]) {
  require rules.may_depart(voyage, leg, stowage)
  claim capacity.cargo(voyage, leg).sum(container => reefer_cells(container))
    <= usable_stacks(voyage).sum(stack => 2 * levels_with(stack, 1) + 2 * levels_with(stack, 2))

  prove every s, stack in voyage.stacks {
    capacity.stack_load(voyage, stowage, s, container => reefer_cells(container))
      <= 2 * levels_with(stack, 1) + 2 * levels_with(stack, 2)
  } by {
    prove every tier in 0..stack.height {
      capacity.level_load(voyage, stowage, s, tier, container => reefer_cells(container))
        <= 2 * min(plugs_in(stack, tier), 1)
    } by {
      is_plugged = min(plugs_in(stack, tier), 1)
      capacity.level_is_limited(
        voyage,
        stowage,
        s,
        tier,
        container => reefer_cells(container),
        is_plugged,
        is_plugged,
      )
    }

    capacity.levels_add_up(
      voyage,
      stowage,
      s,
      container => reefer_cells(container),
      tier => 2 * min(plugs_in(stack, tier), 1),
    )
  }

  bound_cargo(
    voyage,
    leg,
    stowage,
    container => reefer_cells(container),
    stack => 2 * levels_with(stack, 1) + 2 * levels_with(stack, 2),
  )
}

spec fn is_heavy(container: Container, weight: Int) -> Int { Int(container.weight >= weight) }

proof fn heavy_ones_weigh(voyage: Voyage, stowage: [Slot?], s: Int, weight: Int) {
  require stowage.size == voyage.containers.size, weight > 0
  claim weight * capacity.stack_load(voyage, stowage, s, container => is_heavy(container, weight))
    <= rules.stack_weight(voyage.containers, stowage, s)

  sum_scaled(
    range_list(0, stowage.size),
    weight,
    i => only_if(
      capacity.is_in_stack(stowage, i, s),
      capacity.amount_of(voyage, i, container => is_heavy(container, weight)),
    ),
    i => only_if(
      capacity.is_in_stack(stowage, i, s)
        and capacity.amount_of(voyage, i, container => container.weight) >= weight,
      weight,
    ),
  )
}

proof fn heavy_slots_suffice(voyage: Voyage, leg: Int, stowage: [Slot?], weight: Int) {
  require rules.may_depart(voyage, leg, stowage), weight > 0
  claim capacity.cargo(voyage, leg).count(container => container.weight >= weight)
    <= usable_stacks(voyage).sum(stack => heavy_slots_in(stack, weight))

  prove every s, stack in voyage.stacks {
    capacity.stack_load(voyage, stowage, s, container => is_heavy(container, weight))
      <= heavy_slots_in(stack, weight)
  } by {
    two_cells_to_a_level(voyage, leg, stowage, s, container => is_heavy(container, weight))
    heavy_ones_weigh(voyage, stowage, s, weight)
  }

  bound_cargo(
    voyage,
    leg,
    stowage,
    container => is_heavy(container, weight),
    stack => heavy_slots_in(stack, weight),
  )
}

proof fn usable_plugs_suffice(voyage: Voyage, leg: Int, stowage: [Slot?]) {
  require rules.may_depart(voyage, leg, stowage)

  spec cargo = capacity.cargo(voyage, leg)
  spec stacks = usable_stacks(voyage)
  claim cargo.count(container => container.is_reefer) <= usable_plugs(stacks, cargo)

  singles = stacks.sum(stack => levels_with(stack, 1))
  doubles = stacks.sum(stack => levels_with(stack, 2))
  reefers = cargo.count(container => container.is_reefer)
  forties = cargo.count(container => container.is_reefer and container.length == :forty)
  prove reefers <= singles + 2 * doubles by { plugs_suffice(voyage, leg, stowage) }
  prove cargo.sum(container => reefer_cells(container)) == reefers + forties
  prove reefers + forties <= 2 * singles + 2 * doubles by {
    plugged_levels_suffice(voyage, leg, stowage)
  }
}

proof fn a_shortage_stops_the_ship(voyage: Voyage, leg: Int, shortage: Shortage) {
  require is_true(voyage, leg, shortage)
  claim rules.is_stuck(voyage, leg)

  prove every stowage: Stowage { not rules.may_depart(voyage, leg, stowage) } by {
    if rules.may_depart(voyage, leg, stowage) {
      match shortage {
        :levels(_, _) => levels_suffice(voyage, leg, stowage)
        :weight(_, _) => weight_suffices(voyage, leg, stowage)
        :plugs(_, _) => usable_plugs_suffice(voyage, leg, stowage)
        :heavy_slots(weight, _, _) => heavy_slots_suffice(voyage, leg, stowage, weight)
      }
    }
  }
}

// In a sorted list, the items from the first of some weight on are those that weigh as much.
proof fn count_from(weights: [Weight], at: Int) {
  require 0 <= at < weights.size
  require every i, weight in weights { (weight >= weights[at]) == (i >= at) }
  claim weights.count(weight => weight >= weights[at]) == weights.size - at
}

// Counts the levels among these tiers that have this many plugs.
spec fn levels_among(stack: Stack, plugs: Int, tiers: [Size]) -> Int {
  range_list(0, stack.height).count(tier => is_among(stack, plugs, tiers, tier))
}

spec fn is_among(stack: Stack, plugs: Int, tiers: [Size], tier: Int) -> Bool {
  plugs_in(stack, tier) == plugs and any other in tiers { other == tier }
}

proof fn one_more_level(stack: Stack, plugs: Int, tiers: [Size], at: Int) {
  require 0 <= at < tiers.size, tiers.all_distinct(tier => tier)
  claim levels_among(stack, plugs, tiers[..at + 1])
    == levels_among(stack, plugs, tiers[..at])
      + Int(tiers[at] < stack.height and plugs_in(stack, tiers[at]) == plugs)

  if tiers[at] < stack.height {
    count_differs_at(
      range_list(0, stack.height),
      tiers[at],
      tier => is_among(stack, plugs, tiers[..at + 1], tier),
      tier => is_among(stack, plugs, tiers[..at], tier),
    )
  }
}

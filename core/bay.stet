// Holds the bay's contents, and lets a crane change them one container at a time. It refuses any
// move that a crane couldn't make, or that would leave a container unsupported.
import ./rules { Stowage, is_stable, is_supported }
import ./voyage { Action, Slot, Span }

pub type Bay { pub readonly stowage: Stowage, occupants: Map<Slot, Size> }
  claim is_stable(@stowage)
  claim are_occupants(@occupants, @stowage)

// The map gives the container in each of the stowage's slots, and has no others.
spec fn are_occupants(occupants: Map<Slot, Size>, stowage: [Slot?]) -> Bool {
  (every container, entry in stowage {
    if entry is some(slot) { occupants.get(slot) == container }
  })
    and every slot, container in occupants {
      container < stowage.size and stowage[container] == slot
    }
}

pub table Refusal | message: Str {
  not_there       | "it isn't in that slot"
  covered         | "another container is on top of it"
  already_aboard  | "it's already aboard"
  slot_taken      | "the slot is taken"
  unsupported     | "it would hang unsupported"
}

// The reason is true of this move.
pub spec fn is_true(
  reason: Refusal,
  stowage: [Slot?],
  action: Action,
  container: Int,
  slot: Slot,
) -> Bool {
  0 <= container < stowage.size and match reason {
    :not_there => action == :lift and stowage[container] != slot
    :covered => action == :lift and stowage[container] == slot and rules.is_covered(stowage, slot)
    :already_aboard => action == :place and stowage[container] is not none
    :slot_taken => action == :place and rules.is_taken(stowage, slot)
    :unsupported => action == :place and not is_supported(stowage, slot)
  }
}

pub fn Bay.empty(container_count: Size) -> Bay {
  claim result.stowage.size == container_count
  claim every entry in result.stowage { entry is none }

  Bay { stowage: List.filled(container_count, none), occupants: Map() }
}

// Why a stowage can't stand, with a container that's at fault.
pub type Unstable = slot_shared(Size) | unsupported(Size)

pub fn Bay.of(stowage: [Slot?]) -> Bay fails Unstable {
  claim succeeds == is_stable(stowage)
  claim if succeeds { result.stowage == stowage }
  claim if fails e {
    match e {
      :slot_shared(i) => rules.shares_its_slot(stowage, i)
      :unsupported(i) =>
        i < stowage.size and stowage[i] is some(slot) and not is_supported(stowage, slot)
    }
  }

  var occupants = Map<Slot, Size>()
  for i, entry in stowage {
    invariant are_occupants(occupants, stowage[..i])
    invariant every j in 0..i { not rules.shares_its_slot(stowage[..i], j) }

    slot = entry else continue
    if is_taken(occupants, slot) { fail :slot_shared(i) }
    occupants[slot] = i
  }

  for i, entry in stowage {
    if entry is some(slot) and not supports(occupants, slot) { fail :unsupported(i) }
  }

  Bay { stowage, occupants }
}

pub fn Bay.occupant(self, slot: Slot) -> Size? {
  claim if result is some(i) {
    i < @stowage.size and @stowage[i] == slot
  } else {
    not @stowage.has(slot)
  }

  @occupants.get(slot)
}

// Says whether any container takes up a part of this slot.
fn is_taken(occupants: Map<Slot, Size>, slot: Slot) -> Bool {
  claim every stowage: Stowage {
    if are_occupants(occupants, stowage) { result == rules.is_taken(stowage, slot) }
  }

  occupants.has(Slot { ..slot, span: :both })
    or (slot.span != :aft and occupants.has(Slot { ..slot, span: :fore }))
    or (slot.span != :fore and occupants.has(Slot { ..slot, span: :aft }))
}

fn supports(occupants: Map<Slot, Size>, slot: Slot) -> Bool {
  claim every stowage: Stowage {
    if are_occupants(occupants, stowage) { result == is_supported(stowage, slot) }
  }

  if slot.tier == 0 { return true }
  below = Slot { ..slot, tier: slot.tier - 1 }
  occupants.has(below)
    or (slot.span == :both
      and occupants.has(Slot { ..below, span: :fore })
      and occupants.has(Slot { ..below, span: :aft }))
}

pub fn Bay.lift(edit self, container: Size, slot: Slot) fails Refusal {
  require container < @stowage.size
  claim succeeds == rules.can_lift(old @stowage, container, slot)
  claim if fails reason { is_true(reason, old @stowage, :lift, container, slot) }
  claim @stowage
    == if succeeds { (old @stowage).with_item_at(container, none) } else { old @stowage }

  if @stowage[container] != slot { fail :not_there }
  if Size.of(slot.tier + 1) is some(tier) and is_taken(@occupants, Slot { ..slot, tier }) {
    fail :covered
  }

  @stowage[container] = none
  _ = @occupants.swap_remove(slot)
}

pub fn Bay.place(edit self, container: Size, slot: Slot) fails Refusal {
  require container < @stowage.size
  claim succeeds == rules.can_place(old @stowage, container, slot)
  claim if fails reason { is_true(reason, old @stowage, :place, container, slot) }
  claim @stowage
    == if succeeds { (old @stowage).with_item_at(container, slot) } else { old @stowage }

  if @stowage[container] is not none { fail :already_aboard }
  if is_taken(@occupants, slot) { fail :slot_taken }
  if not supports(@occupants, slot) { fail :unsupported }
  @stowage[container] = slot
  @occupants[slot] = container
}

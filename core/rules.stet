// States the spec's rules, for claims to use. Nothing here runs, and nothing here calls the code
// that it judges.
import ./voyage { Container, Slot, Span, Stack, Voyage }

// The slot of each of the voyage's containers, in their order, or none for one that's ashore.
pub type Stowage = List<Slot?>

pub spec fn share_an_end(a: Span, b: Span) -> Bool {
  not (a == :fore and b == :aft) and not (a == :aft and b == :fore)
}

pub spec fn collide(a: Slot, b: Slot) -> Bool {
  a.stack == b.stack and a.tier == b.tier and share_an_end(a.span, b.span)
}

pub spec fn is_filled(stowage: [Slot?], stack: Int, tier: Int, span: Span) -> Bool {
  any entry in stowage {
    entry is some(slot) and slot.stack == stack and slot.tier == tier and slot.span == span
  }
}

// A container rests on the floor or on one of its own length, and a forty may rest on two twenties.
pub spec fn is_supported(stowage: [Slot?], slot: Slot) -> Bool {
  below = slot.tier - 1
  slot.tier == 0
    or is_filled(stowage, slot.stack, below, slot.span)
    or (slot.span == :both
      and is_filled(stowage, slot.stack, below, :fore)
      and is_filled(stowage, slot.stack, below, :aft))
}

// The slot is within its stack's height, is as long as the container, and has power if need be.
pub spec fn suits(stacks: [Stack], container: Container, slot: Slot) -> Bool {
  slot.stack < stacks.size
    and slot.tier < stacks[slot.stack].height
    and (slot.span == :both) == (container.length == :forty)
    and (not container.is_reefer or any plug in stacks[slot.stack].plugs {
      plug.tier == slot.tier and share_an_end(plug.span, slot.span)
    })
}

// Nothing hangs unsupported, and no two containers share any space.
pub spec fn is_stable(stowage: [Slot?]) -> Bool {
  every i, entry in stowage {
    if entry is some(slot) {
      is_supported(stowage, slot) and every j, other_entry in stowage {
        if other_entry is some(other) { i == j or not collide(slot, other) }
      }
    }
  }
}

// Every container that's aboard is in a slot that suits it.
pub spec fn all_suit(voyage: Voyage, stowage: [Slot?]) -> Bool {
  stowage.size == voyage.containers.size and every i, entry in stowage {
    if entry is some(slot) { suits(voyage.stacks, voyage.containers[i], slot) }
  }
}

// The container is in that slot, and nothing rests on it.
pub spec fn can_lift(stowage: [Slot?], container: Int, slot: Slot) -> Bool {
  0 <= container < stowage.size and stowage[container] == slot and every entry in stowage {
    if entry is some(other) {
      not (other.stack == slot.stack
        and other.tier == slot.tier + 1
        and share_an_end(other.span, slot.span))
    }
  }
}

// The container is ashore, and the slot is free and supported.
pub spec fn can_place(stowage: [Slot?], container: Int, slot: Slot) -> Bool {
  0 <= container < stowage.size
    and stowage[container] is none
    and is_supported(stowage, slot)
    and every entry in stowage {
      if entry is some(other) { not collide(slot, other) }
    }
}

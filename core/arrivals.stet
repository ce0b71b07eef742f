// Checks an arrival that a caller gives, before anything is planned or replayed from it.
import ./bay { Bay }
import ./rules
import ./voyage { Arrival, Container, Slot, Voyage }

// `wrong_container_count` means that the stowage hasn't exactly one entry for each container.
pub type BadArrival =
  | unknown_port(port: Size)
  | wrong_container_count
  | misplaced(container: Size, Flaw)

pub table Flaw    | message: Str {
  left_out        | "is aboard, but isn't listed"
  not_aboard      | "is listed, but isn't aboard on reaching that port"
  outside_the_bay | "is in a slot that the bay doesn't have"
  wrong_length    | "has the wrong end: a twenty needs fore or aft, and a forty has none"
  slot_shared     | "shares its slot with another"
  unsupported     | "isn't properly supported"
}

// The complaint is true of this arrival.
pub spec fn is_true(voyage: Voyage, arrival: Arrival, complaint: BadArrival) -> Bool {
  match complaint {
    :unknown_port(port) => port == arrival.port and port >= voyage.ports.size
    :wrong_container_count => arrival.stowage.size != voyage.containers.size
    :misplaced(i, flaw) => has_flaw(voyage, arrival, i, flaw)
  }
}

spec fn has_flaw(voyage: Voyage, arrival: Arrival, i: Int, flaw: Flaw) -> Bool {
  if not (0 <= i < min(voyage.containers.size, arrival.stowage.size)) { return false }
  container = voyage.containers[i]
  is_brought = rules.is_brought(container, arrival.port)
  slot = arrival.stowage[i] else return flaw == :left_out and is_brought
  match flaw {
    :left_out => false
    :not_aboard => not is_brought
    :outside_the_bay => not rules.is_in_the_bay(voyage.stacks, slot)
    :wrong_length => not rules.is_as_long_as(container, slot)
    :slot_shared => rules.shares_its_slot(arrival.stowage, i)
    :unsupported => not rules.is_supported(arrival.stowage, slot)
  }
}

// Finds what's wrong with one container's entry, whatever the others are.
fn flaw_of(voyage: Voyage, port: Size, container: Container, entry: Slot?) -> Flaw? {
  is_aboard = container.is_aboard(port - 1)
  slot = entry else return if is_aboard { :left_out } else { none }
  if not is_aboard { return :not_aboard }
  stack = voyage.stacks.get(slot.stack) else return :outside_the_bay
  if slot.tier >= stack.height { return :outside_the_bay }
  if (slot.span == :both) != (container.length == :forty) { :wrong_length } else { none }
}

pub fn check(voyage: Voyage, arrival: Arrival) fails BadArrival {
  claim succeeds == rules.may_arrive(voyage, arrival)
  claim if fails complaint { is_true(voyage, arrival, complaint) }

  if arrival.port >= voyage.ports.size { fail :unknown_port(arrival.port) }
  if arrival.stowage.size != voyage.containers.size { fail :wrong_container_count }
  for i, container in voyage.containers {
    if flaw_of(voyage, arrival.port, container, arrival.stowage[i]) is some(flaw) {
      fail :misplaced(i, flaw)
    }
  }

  _ = Bay.of(arrival.stowage) catch e {
    match e {
      :slot_shared(i) => fail :misplaced(i, :slot_shared)
      :unsupported(i) => fail :misplaced(i, :unsupported)
    }
  }
}

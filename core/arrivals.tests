import ./samples { forty, reefer, slot_at, stack, twenty, voyage_of }

// Three twenties and a forty reach port 1, where a second forty is waiting.
fn sample() -> Voyage {
  cargo = [twenty(0, 1), twenty(0, 2), twenty(0, 2), forty(0, 2), forty(1, 2)]
  voyage_of([stack(2), stack(2)], cargo)
}

fn sample_stowage() -> List<Slot?> {
  [slot_at(0, 0, :fore), slot_at(0, 0, :aft), slot_at(0, 1, :aft), slot_at(1, 0), none]
}

fn check_with(container: Size, entry: Slot?) {
  var stowage = sample_stowage()
  stowage[container] = entry
  check(sample(), Arrival { port: 1, stowage })
}

test "an arrival has just the cargo that sailed from the port before" {
  check(sample(), Arrival { port: 1, stowage: sample_stowage() })
  check(sample(), Arrival.empty(sample()))
  expect check_with(0, none) fails :misplaced(0, :left_out)
  expect check_with(4, slot_at(1, 1)) fails :misplaced(4, :not_aboard)
  late = Arrival { port: 2, stowage: sample_stowage() }
  expect check(sample(), late) fails :misplaced(0, :not_aboard)
}

test "each container arrives supported, in a slot of its own that fits it" {
  expect check_with(3, slot_at(2, 0)) fails :misplaced(3, :outside_the_bay)
  expect check_with(3, slot_at(1, 2)) fails :misplaced(3, :outside_the_bay)
  expect check_with(3, slot_at(1, 0, :fore)) fails :misplaced(3, :wrong_length)
  expect check_with(2, slot_at(0, 1)) fails :misplaced(2, :wrong_length)
  expect check_with(2, slot_at(0, 0, :aft)) fails :misplaced(2, :slot_shared)
  expect check_with(3, slot_at(0, 1)) fails :misplaced(3, :slot_shared)
  expect check_with(3, slot_at(1, 1)) fails :misplaced(3, :unsupported)
  expect check_with(2, slot_at(1, 1, :aft)) fails :misplaced(2, :unsupported)
}

test "an arrival needs a port of the voyage, and an entry for each container" {
  expect check(sample(), Arrival { port: 3, stowage: List.filled(5, none) }) fails :unknown_port(3)
  miscounted = Arrival { port: 0, stowage: List.filled(each(0, 4, 6), none) }
  expect check(sample(), miscounted) fails :wrong_container_count
}

test "a stack may arrive overweight, and a reefer without a plug" {
  voyage = voyage_of([stack(1, 0)], [reefer(forty(0, 1))])
  check(voyage, Arrival { port: 1, stowage: [slot_at(0, 0)] })
}

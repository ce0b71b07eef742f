import ../core/samples { forty, slot_at, stack, twenty, voyage_of }
import ./model

test "a blocker is at any height above an earlier container, and shares an end with it" {
  cargo = [twenty(0, 1), twenty(0, 3), twenty(0, 2), twenty(0, 3), forty(0, 1), forty(0, 2)]
  stowage: List<Slot?> = [
    slot_at(0, 0, :fore),
    slot_at(0, 0, :aft),
    slot_at(0, 1, :fore),  // a blocker
    slot_at(0, 1, :aft),
    slot_at(0, 2),
    slot_at(0, 3),  // a blocker
  ]

  expect count(voyage_of([stack(4)], cargo), Arrival { port: 1, stowage }) == 2
}

test "the model needs a restow for each blocker" (seed: Int) {
  voyage = model.small_voyage(seed)
  arrival = model.careless_arrival(voyage, seed)
  fewest = model.fewest_restows(voyage, arrival) else return
  expect count(voyage, arrival) <= fewest
}

import ../core/samples { forty, slot_at, stack, twenty, voyage_of }
import ./model

test "the odd twenty goes in the shortest stack that has any room" {
  voyage = voyage_of([stack(2), stack(0), stack(1)], [forty(0, 1), twenty(0, 1), forty(0, 1)])
  expect stow(voyage, 0) == [slot_at(0, 0), slot_at(2, 0, :fore), slot_at(0, 1)]
}

test "a draft keeps the rules, whatever the voyage" (seed: Int) {
  voyage = model.small_voyage(seed)
  arrival = model.careless_arrival(voyage, seed)
  moves = crane.plan_from(voyage, arrival, draft(voyage, arrival) else return).calls
    .map(call => call.moves)
  expect model.restows_of(voyage, moves, arrival) is not none
}

test "dry cargo in three small stacks is stowed just when the model has a plan" {
  stacks = [stack(each(0..3)), stack(each(0..3)), stack(1)]
  voyage =
    voyage_of(stacks, List.filled(each(0..3), forty(0, 1)) + List.filled(each(1..4), twenty(0, 1)))
  expect (stow(voyage, 0) is none) == (model.fewest_restows(voyage) is none)
}

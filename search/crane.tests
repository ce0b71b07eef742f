import ../core/samples { forty, slot_at, stack, twenty, voyage_of }

test "a container that keeps its slot is restowed if the one beneath it changes" {
  voyage = voyage_of([stack(2)], [forty(0, 1), forty(0, 2), forty(1, 2)])
  plan = make_plan(voyage, Arrival.empty(voyage), [
    [slot_at(0, 0), slot_at(0, 1), none],
    [none, slot_at(0, 1), slot_at(0, 0)],
  ])
  expect plan.restows == 1
  expect plan.calls[1].moves.map(move => (move.action, move.container))
    == [(:lift, 1), (:lift, 0), (:place, 2), (:place, 1)]
}

test "a forty is lifted to change either twenty, and the other twenty stays" {
  voyage = voyage_of([stack(2)], [twenty(0, 1), twenty(0, 2), forty(0, 2), twenty(1, 2)])
  plan = make_plan(voyage, Arrival.empty(voyage), [
    [slot_at(0, 0, :fore), slot_at(0, 0, :aft), slot_at(0, 1), none],
    [none, slot_at(0, 0, :aft), slot_at(0, 1), slot_at(0, 0, :fore)],
  ])

  expect plan.restows == 1
  expect not plan.calls[1].moves.any(move => move.container == 1)
}

test "a move to another stack is one restow, and staying put is none" {
  voyage = voyage_of([stack(1), stack(1)], [forty(0, 3)])
  plan =
    make_plan(voyage, Arrival.empty(voyage), [[slot_at(0, 0)], [slot_at(0, 0)], [slot_at(1, 0)]])
  expect plan.calls.map(call => call.restows) == [0, 0, 1, 0]
}

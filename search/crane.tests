import ../core/samples { forty, stack, twenty, voyage_of }
import ../core/voyage { Span }

fn at(stack: Size, tier: Size, span: Span = :both) -> Slot? { Slot { stack, tier, span } }

test "a container that keeps its slot is restowed if the one beneath it changes" {
  voyage = voyage_of([stack(2)], [forty(0, 1), forty(0, 2), forty(1, 2)])
  plan = plan_from(voyage, Arrival.empty(voyage), [
    [at(0, 0), at(0, 1), none],
    [none, at(0, 1), at(0, 0)],
  ])
  expect plan.restows == 1
  expect plan.calls[1].moves.map(move => (move.action, move.container))
    == [(:lift, 1), (:lift, 0), (:place, 2), (:place, 1)]
}

test "a forty is lifted to change either twenty, and the other twenty stays" {
  voyage = voyage_of([stack(2)], [twenty(0, 1), twenty(0, 2), forty(0, 2), twenty(1, 2)])
  plan = plan_from(voyage, Arrival.empty(voyage), [
    [at(0, 0, :fore), at(0, 0, :aft), at(0, 1), none],
    [none, at(0, 0, :aft), at(0, 1), at(0, 0, :fore)],
  ])

  expect plan.restows == 1
  expect not plan.calls[1].moves.any(move => move.container == 1)
}

test "a move to another stack is one restow, and staying put is none" {
  voyage = voyage_of([stack(1), stack(1)], [forty(0, 3)])
  plan = plan_from(voyage, Arrival.empty(voyage), [[at(0, 0)], [at(0, 0)], [at(1, 0)]])
  expect plan.calls.map(call => call.restows) == [0, 0, 1, 0]
}

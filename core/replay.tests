import ./samples { forty, reefer, stack, twenty, voyage_of }
import ./voyage { Plug, Span }

fn place(container: Size, tier: Size, span: Span = :both) -> Move {
  Move { action: :place, container, slot: Slot { stack: 0, tier, span } }
}

fn lift(container: Size, tier: Size, span: Span = :both) -> Move {
  Move { ..place(container, tier, span), action: :lift }
}

test "a container that's lifted off and put back is one restow" {
  voyage = voyage_of([stack(2)], [forty(0, 1), forty(0, 2)])
  plan = replay(voyage, [
    [place(0, 0), place(1, 1)],
    [lift(1, 1), lift(0, 0), place(1, 0)],
    [lift(1, 0)],
  ])

  expect plan.restows == 1
  expect plan.calls.map(call => call.restows) == [0, 1, 0]
  expect plan.calls[1].departure == [none, Slot { stack: 0, tier: 0, span: :both }]
}

test "a buried container can't be discharged" {
  voyage = voyage_of([stack(2)], [forty(0, 1), forty(0, 2)])
  expect replay(voyage, [[place(0, 0), place(1, 1)], [lift(0, 0)], []]) fails Violation {
    port: 1,
    fault: :impossible_move(0, :covered),
  }
}

test "cargo travels from its origin to its destination" {
  voyage = voyage_of([stack(2)], [forty(1, 2)])
  expect replay(voyage, [[], [], []]) fails Violation { port: 1, fault: :left_ashore(0) }
  expect replay(voyage, [[], [place(0, 0)], []]) fails Violation { port: 2, fault: :left_aboard(0) }
  expect replay(voyage, [[place(0, 0)], [], []]) fails Violation {
    port: 0,
    fault: :not_at_this_port(0),
  }

  expect replay(voyage, [[place(1, 0)], [], []]) fails Violation {
    port: 0,
    fault: :unknown_container(0),
  }

  expect replay(voyage, [[]]) fails Violation { port: 1, fault: :wrong_port_count }
}

test "a stack may be exactly at its limits, but not over them" {
  cargo = [forty(0, 1, 4), forty(0, 1, 6)]
  moves: List<List<Move>> = [[place(0, 0), place(1, 1)], [lift(1, 1), lift(0, 0)]]
  expect replay(voyage_of([stack(2, 10)], cargo), moves).restows == 0
  expect replay(voyage_of([stack(2, 9)], cargo), moves) fails Violation {
    fault: :overweight(0),
    ..,
  }

  expect replay(voyage_of([stack(1, 10)], cargo), moves) fails Violation {
    fault: :outside_the_bay(1),
    ..,
  }
}

test "a twenty needs a plug at its own end, and a forty at either" {
  stacks = [stack(1, plugs: [Plug { tier: 0, span: :aft }])]
  short = voyage_of(stacks, [reefer(twenty(0, 1))])
  expect replay(short, [[place(0, 0, :aft)], [lift(0, 0, :aft)]]).restows == 0
  expect replay(short, [[place(0, 0, :fore)], []]) fails Violation { fault: :no_plug(0), .. }
  expect replay(short, [[place(0, 0)], []]) fails Violation { fault: :wrong_length(0), .. }
  expect replay(voyage_of(stacks, [reefer(forty(0, 1))]), [[place(0, 0)], [lift(0, 0)]]).restows
    == 0
}

import ./samples { forty, reefer, stack, twenty, voyage_of }
import ./voyage { Plug, Span }

fn place(container: Size, tier: Size, span: Span = :both) -> Move {
  Move { action: :place, container, slot: Slot { stack: 0, tier, span } }
}

fn lift(container: Size, tier: Size, span: Span = :both) -> Move {
  Move { ..place(container, tier, span), action: :lift }
}

fn replay_all(voyage: Voyage, moves: [List<Move>]) -> Plan {
  replay(voyage, Arrival.empty(voyage), moves)
}

test "a container that's lifted off and put back is one restow" {
  voyage = voyage_of([stack(2)], [forty(0, 1), forty(0, 2)])
  plan = replay_all(voyage, [
    [place(0, 0), place(1, 1)],
    [lift(1, 1), lift(0, 0), place(1, 0)],
    [lift(1, 0)],
  ])

  expect plan.restows == 1
  expect plan.calls.map(call => call.restows) == [0, 1, 0]
  expect plan.calls[1].departure == [none, Slot { stack: 0, tier: 0, span: :both }]
}

test "a buried container can't be discharged" {
  voyage = voyage_of([stack(2)], [forty(0, 1), forty(0, 2)])
  expect replay_all(voyage, [[place(0, 0), place(1, 1)], [lift(0, 0)], []]) fails Violation {
    port: 1,
    fault: :impossible_move(0, :covered),
  }
}

test "cargo travels from its origin to its destination" {
  voyage = voyage_of([stack(2)], [forty(1, 2)])
  expect replay_all(voyage, [[], [], []]) fails Violation { port: 1, fault: :left_ashore(0) }
  expect replay_all(voyage, [[], [place(0, 0)], []]) fails Violation {
    port: 2,
    fault: :left_aboard(0),
  }

  expect replay_all(voyage, [[place(0, 0)], [], []]) fails Violation {
    port: 0,
    fault: :not_at_this_port(0),
  }

  expect replay_all(voyage, [[place(1, 0)], [], []]) fails Violation {
    port: 0,
    fault: :unknown_container(0),
  }

  expect replay_all(voyage, [[]]) fails Violation { port: 1, fault: :wrong_port_count }
}

test "a stack may be exactly at its limits, but not over them" {
  cargo = [forty(0, 1, 4), forty(0, 1, 6)]
  moves: List<List<Move>> = [[place(0, 0), place(1, 1)], [lift(1, 1), lift(0, 0)]]
  expect replay_all(voyage_of([stack(2, 10)], cargo), moves).restows == 0
  expect replay_all(voyage_of([stack(2, 9)], cargo), moves) fails Violation {
    fault: :overweight(0),
    ..,
  }

  expect replay_all(voyage_of([stack(1, 10)], cargo), moves) fails Violation {
    fault: :outside_the_bay(1),
    ..,
  }
}

test "a twenty needs a plug at its own end, and a forty at either" {
  stacks = [stack(1, plugs: [Plug { tier: 0, span: :aft }])]
  short = voyage_of(stacks, [reefer(twenty(0, 1))])
  expect replay_all(short, [[place(0, 0, :aft)], [lift(0, 0, :aft)]]).restows == 0
  expect replay_all(short, [[place(0, 0, :fore)], []]) fails Violation { fault: :no_plug(0), .. }
  expect replay_all(short, [[place(0, 0)], []]) fails Violation { fault: :wrong_length(0), .. }
  expect replay_all(voyage_of(stacks, [reefer(forty(0, 1))]), [[place(0, 0)], [lift(0, 0)]]).restows
    == 0
}

// Places container 0 in a slot and lifts it again, and then carries it properly.
fn by_way_of(slot: Slot, span: Span) -> List<List<Move>> {
  detour = Move { action: :place, container: 0, slot }
  [[detour, Move { ..detour, action: :lift }, place(0, 0, span)], [lift(0, 0, span)]]
}

test "a container can't be put down outside the bay, even for a moment" {
  voyage = voyage_of([stack(1)], [forty(0, 1)])
  expect replay_all(
    voyage,
    by_way_of(Slot { stack: each(1, 7), tier: 0, span: :both }, :both),
  ) fails Violation { port: 0, fault: :outside_the_bay(0) }

  pair = voyage_of([stack(1), stack(1)], [forty(0, 1), forty(0, 1)])
  beside = Move { action: :place, container: 1, slot: Slot { stack: 1, tier: 0, span: :both } }
  loading: List<Move> = [place(0, 0), place(1, 1), lift(1, 1), beside]
  expect replay_all(pair, [
    loading,
    [lift(0, 0), Move { ..beside, action: :lift }],
  ]) fails Violation { port: 0, fault: :outside_the_bay(1) }
}

test "a container can't be put down in a slot of the wrong length, even for a moment" {
  end = each(Span.fore, Span.aft)
  long = voyage_of([stack(1)], [forty(0, 1)])
  expect replay_all(long, by_way_of(Slot { stack: 0, tier: 0, span: end }, :both)) fails Violation {
    port: 0,
    fault: :wrong_length(0),
  }

  short = voyage_of([stack(1)], [twenty(0, 1)])
  expect replay_all(
    short,
    by_way_of(Slot { stack: 0, tier: 0, span: :both }, end),
  ) fails Violation { port: 0, fault: :wrong_length(0) }
}

// Lifts at a container's destination aren't restows, so putting it back there would hide some.
test "a container can't come aboard before its origin or after its discharge, even for a moment" {
  voyage = voyage_of([stack(1)], [forty(1, 2)])
  expect replay_all(voyage, [
    [place(0, 0), lift(0, 0)],
    [place(0, 0)],
    [lift(0, 0)],
  ]) fails Violation { port: 0, fault: :not_at_this_port(0) }

  expect replay_all(voyage, [
    [],
    [place(0, 0)],
    [lift(0, 0), place(0, 0), lift(0, 0)],
  ]) fails Violation { port: 2, fault: :not_at_this_port(1) }
}

test "weight and plugs only matter when the ship leaves" {
  stacks = [stack(1, 10, [Plug { tier: 0 }]), stack(1, 0)]
  voyage = voyage_of(stacks, [reefer(forty(0, 1, 10))])
  expect replay_all(voyage, by_way_of(Slot { stack: 1, tier: 0, span: :both }, :both)).restows == 1
}

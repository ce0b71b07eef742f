import random
import ./core/samples { forty, reefer, stack, twenty, voyage_of }
import ./search/model

test "a small voyage gets the model's answer, and a proof of it" (seed: Int) {
  voyage = model.small_voyage(seed)
  fewest = model.fewest_restows(voyage)
  match plan(voyage) {
    :planned(solution) => {
      expect solution.is_optimal()
      expect solution.plan.restows == fewest
      expect check(voyage, solution.plan.calls.map(call => call.moves)) == solution.plan
    }
    :impossible(_, _) => expect fewest is none
    :undecided(_) => panic("the effort is ample")
  }
}

// Makes one change such as a planner might make by hand, which may or may not be lawful.
fn edit_by_hand(edit moves: List<Move>, voyage: Voyage, edit rng: random.Rng) {
  if moves.is_empty() { return }
  at = rng.below(moves.size)
  slot = Slot { stack: rng.below(3), tier: rng.below(3), span: Span.all[rng.below(3)] }
  container = rng.below(voyage.containers.size + 1)
  match rng.below(6) {
    0 => moves.swap(at, rng.below(moves.size))
    1 => _ = moves.remove(at)
    2 => moves[at].slot = slot
    3 => moves[at].container = container
    else => {
      moves.insert(at, Move { action: :lift, container: moves[at].container, slot })
      moves.insert(at, Move { ..moves[at], action: :place })
    }
  }
}

// The proofs go by core/rules.stet, so this would show a rule that's too strict or too loose there.
test "check accepts just the edited plans that the model does" (seed: Int) {
  voyage = model.small_voyage(seed)
  :planned(solution) = plan(voyage, 1) else return
  var rng = random.new(seed)
  for _ in 0..200 {
    var moves = solution.plan.calls.map(call => call.moves)
    port = rng.below(moves.size)
    edit_by_hand(edit moves[port], voyage, edit rng)
    restows: Int? = some(check(voyage, moves).restows) catch _ { none }
    expect restows == model.restows_of(voyage, moves)
  }
}

test "an impossible voyage names the port and the reason" {
  expect plan(voyage_of([stack(1)], [forty(0, 2), forty(1, 2)]))
    == :impossible(1, :shortage(:levels(2, 1)))
  expect plan(voyage_of([stack(3)], [forty(0, 2), twenty(1, 2)])) == :impossible(1, :no_arrangement)
}

test "a voyage with no cargo needs no moves" {
  ports = List.filled_by(each(0..3), port => "P{port}")
  stacks = List.filled(each(0..2), stack(each(0..2)))
  :planned(solution) = plan(Voyage { ports, stacks, containers: [] }) else panic("there's a plan")
  expect solution.is_optimal()
  expect solution.plan.calls.map(call => call.moves.size) == List.filled(ports.size, 0)
}

test "the largest weights and heights don't overflow" {
  most = Int.max_value()
  tall = Stack { height: 1 << 56, max_weight: most, plugs: [Plug { tier: (1 << 56) - 1 }] }
  heavy = Container { ..forty(0, 1), weight: most }
  expect plan(voyage_of([tall, tall], [heavy, heavy])) is :planned(_)
  expect plan(voyage_of([tall], [heavy, heavy])) is :impossible(0, :shortage(:weight(_, _)))
}

// The weights all differ, so a search that kept them would never finish.
fn forties(count: Size) -> List<Container> { List.filled_by(count, i => forty(0, 1, 10 + i)) }

test "a full-size bay is impossible if a lone twenty would have to share a stack with forties" {
  voyage = voyage_of(List.filled(20, stack(10, 9000)), forties(199) + [twenty(0, 1)])
  expect plan(voyage, 100) == :impossible(0, :no_arrangement)
}

test "a full-size bay is impossible if reefer forties take every floor that twenties could use" {
  stacks = List.filled(20, stack(10, 9000, [Plug { tier: 0 }]))
  cargo = forties(20).map(reefer) + forties(170) + [twenty(0, 1), twenty(0, 1)]
  expect plan(voyage_of(stacks, cargo), 100) == :impossible(0, :no_arrangement)
}

import random
import ./core/samples { forty, reefer, slot_at, stack, twenty, voyage_of }
import ./search/model

// The weights all differ, so a search that kept them would never finish.
fn forties(count: Size) -> List<Container> { List.filled_by(count, i => forty(0, 1, 10 + i)) }

// Container n, counting from 1, weighs 10000 + n, and all go from the first port to the second.
fn dry_cargo(forty_count: Size, twenty_count: Size) -> List<Container> {
  List.filled_by(forty_count + twenty_count, i => {
    if i < forty_count { forty(0, 1, 10_001 + i) } else { twenty(0, 1, 10_001 + i) }
  })
}

fn strong_stacks(count: Size = 20, height: Size = 10, plugs: [Plug] = []) -> List<Stack> {
  List.filled(count, stack(height, 10_000_000, plugs))
}

fn needs_no_restow(outcome: Outcome) -> Bool {
  outcome is :planned(solution) and solution.is_optimal() and solution.plan.restows == 0
}

// With no arrival, these two call `plan` and `check`.
fn outcome_of(voyage: Voyage, arrival: Arrival?, effort: Effort = default_effort) -> Outcome {
  if arrival is some(given) { plan_from(voyage, given, effort) } else { plan(voyage, effort) }
}

fn replay_of(voyage: Voyage, arrival: Arrival?, moves: [List<Move>]) -> Plan {
  if arrival is some(given) { check_from(voyage, given, moves) } else { check(voyage, moves) }
}

fn expect_the_models_answer(voyage: Voyage, arrival: Arrival?) {
  fewest = model.fewest_restows(voyage, arrival)
  match outcome_of(voyage, arrival) {
    :planned(solution) => {
      moves = solution.plan.calls.map(call => call.moves)
      expect solution.is_optimal()
      expect solution.plan.restows == fewest
      expect model.restows_of(voyage, moves, arrival) == fewest
      expect replay_of(voyage, arrival, moves) == solution.plan
    }
    :impossible(port, _) => expect fewest is none and port >= (arrival?.port else 0)
    :undecided(_) => panic("the effort is ample")
    :needs_more_than(_) | :undecided_within(_) => panic("there's no cap")
  }
}

// Makes one change such as a planner might make by hand, which may or may not be lawful.
fn edit_by_hand(edit moves: List<Move>, voyage: Voyage, edit rng: random.Rng) {
  if moves.is_empty() { return }
  at = rng.below(moves.size)
  slot = Slot { stack: rng.below(3), tier: rng.below(3), span: Span.all[rng.below(3)] }
  container = rng.below(voyage.containers.size + 1)
  match rng.below(6) {
    0 => moves.swap(at, rng.below(moves.size))
    1 => _ = moves.remove(at)
    2 => moves[at].slot = slot
    3 => moves[at].container = container
    else => {
      moves.insert(at, Move { action: :lift, container: moves[at].container, slot })
      moves.insert(at, Move { ..moves[at], action: :place })
    }
  }
}

// The proofs go by core/rules.stet, so this would show a rule that's too strict or too loose there.
fn expect_edits_are_judged_as_by_the_model(voyage: Voyage, arrival: Arrival?, seed: Int) {
  :planned(solution) = outcome_of(voyage, arrival, 1) else return
  var rng = random.new(seed)
  for _ in 0..200 {
    var moves = solution.plan.calls.map(call => call.moves)
    n = rng.below(moves.size)
    edit_by_hand(edit moves[n], voyage, edit rng)
    restows: Int? = some(replay_of(voyage, arrival, moves).restows) catch _ { none }
    expect restows == model.restows_of(voyage, moves, arrival)
  }
}

test "a small voyage gets the model's answer, and a proof of it" (seed: Int) {
  expect_the_models_answer(model.small_voyage(seed), none)
}

test "a small voyage gets the model's answer from any arrival, and a proof of it" (seed: Int) {
  voyage = model.small_voyage(seed)
  expect_the_models_answer(voyage, model.careless_arrival(voyage, seed))
}

test "check accepts just the edited plans that the model does" (seed: Int) {
  expect_edits_are_judged_as_by_the_model(model.small_voyage(seed), none, seed)
}

test "check_from accepts just the edited plans that the model does" (seed: Int) {
  voyage = model.small_voyage(seed)
  expect_edits_are_judged_as_by_the_model(voyage, model.careless_arrival(voyage, seed), seed)
}

test "an impossible voyage names the port and the reason" {
  expect plan(voyage_of([stack(1)], [forty(0, 2), forty(1, 2)]))
    == :impossible(1, :shortage(:levels(2, 1)))
  expect plan(voyage_of([stack(3)], [forty(0, 2), twenty(1, 2)])) == :impossible(1, :no_arrangement)
}

test "a shortage at any port is named before a reefer that no plugged stack can bear" {
  stacks = [stack(1), stack(1, 5, [Plug { tier: 0 }])]
  cargo = [reefer(forty(0, 1, 6))] + List.filled(3, forty(1, 2))
  expect plan(voyage_of(stacks, cargo)) == :impossible(1, :shortage(:levels(3, 2)))
}

test "a voyage with no cargo needs no moves" {
  ports = List.filled_by(each(0..3), port => "P{port}")
  stacks = List.filled(each(0..2), stack(each(0..2)))
  :planned(solution) = plan(Voyage { ports, stacks, containers: [] }) else panic("there's a plan")
  expect solution.is_optimal()
  expect solution.plan.calls.map(call => call.moves.size) == List.filled(ports.size, 0)
}

test "the largest weights and heights don't overflow" {
  most = Int.max_value()
  tall = Stack { height: 1 << 56, max_weight: most, plugs: [Plug { tier: (1 << 56) - 1 }] }
  heavy = Container { ..forty(0, 1), weight: most }
  expect plan(voyage_of([tall, tall], [heavy, heavy])) is :planned(_)
  expect plan(voyage_of([tall], [heavy, heavy])) is :impossible(0, :shortage(:weight(_, _)))
}

test "a full-size bay is impossible if a lone twenty would have to share a stack with forties" {
  voyage = voyage_of(List.filled(20, stack(10, 9000)), forties(199) + [twenty(0, 1)])
  expect plan(voyage, 100) == :impossible(0, :no_arrangement)
}

test "an odd number of twenties gets a plan in a nearly full bay" {
  effort = each(1, default_effort)
  for (forty_count, twenty_count) in [(181, 21), (171, 41), (190, 19)] {
    expect needs_no_restow(
      plan(voyage_of(strong_stacks(), dry_cargo(forty_count, twenty_count)), effort)
    )
  }

  expect needs_no_restow(plan(voyage_of(strong_stacks(12, 8), dry_cargo(85, 17)), effort))
}

test "a lone twenty keeps every forty out of its stack" {
  expect plan(voyage_of(strong_stacks(), dry_cargo(191, 1))) == :impossible(0, :no_arrangement)
}

test "dry forties raise refrigerated ones to plugs that are high up" {
  cargo = List.filled_by(70, i => Container { ..forty(0, 2, 10_001 + i), is_reefer: i < 10 })
  voyage = voyage_of(strong_stacks(plugs: [Plug { tier: 6 }]), cargo)
  outcome = plan(voyage, each(1, default_effort))
  expect needs_no_restow(outcome)
  :planned(solution) = outcome else panic("there's a plan")
  slots = solution.plan.calls[0].departure[..10].filter_map(entry => entry)
  expect slots.all(slot => slot.tier == 6) and Set.of(slots.map(slot => slot.stack)).size == 10
}

test "a full-size bay is impossible if reefer forties take every floor that twenties could use" {
  stacks = List.filled(20, stack(10, 9000, [Plug { tier: 0 }]))
  cargo = forties(20).map(reefer) + forties(170) + [twenty(0, 1), twenty(0, 1)]
  expect plan(voyage_of(stacks, cargo), 100) == :impossible(0, :no_arrangement)
}

test "an arrival is refused just when the model couldn't have built it" (seed: Int) {
  voyage = model.small_voyage(seed)
  var rng = random.new(seed)
  for _ in 0..50 {
    var arrival = model.careless_arrival(voyage, rng.below(1000))
    slot = slot_at(rng.below(3), rng.below(3), Span.all[rng.below(3)])
    if arrival.stowage.is_empty() or rng.chance(0.1) {
      arrival.port += 1
    } else {
      arrival.stowage[rng.below(voyage.containers.size)] = if rng.chance(0.9) { slot } else { none }
    }

    if model.could_arrive(voyage, arrival) {
      expect check_from(voyage, arrival, []) fails Violation { fault: :wrong_port_count, .. }
    } else {
      expect check_from(voyage, arrival, []) fails BadArrival(_)
    }
  }
}

test "moves are checked from an arrival, and a port keeps its number" {
  voyage = voyage_of([stack(2), stack(2)], [forty(0, 1), forty(0, 2)])
  arrival = Arrival { port: 1, stowage: [slot_at(0, 0), slot_at(0, 1)] }
  lift_off = Move { action: :lift, container: 1, slot: slot_at(0, 1) }
  discharge = Move { action: :lift, container: 0, slot: slot_at(0, 0) }
  put_back = Move { action: :place, container: 1, slot: slot_at(0, 0) }
  last = Move { ..put_back, action: :lift }

  checked = check_from(voyage, arrival, [[lift_off, discharge, put_back], [last]])
  expect (checked.first_port, checked.calls.size, checked.restows) == (1, 2, 1)
  expect check_from(voyage, arrival, [[discharge], [last]]) fails Violation {
    port: 1,
    fault: :impossible_move(0, :covered),
  }

  expect check_from(voyage, arrival, [[lift_off, discharge, put_back], []]) fails Violation {
    port: 2,
    fault: :left_aboard(1),
  }

  expect check_from(voyage, arrival, [[]]) fails Violation { port: 2, fault: :wrong_port_count }
}

test "what arrives overweight or unplugged can't leave that way" {
  arrival = Arrival { port: 1, stowage: [slot_at(0, 0)] }
  moves: List<List<Move>> = [[], [Move { action: :lift, container: 0, slot: slot_at(0, 0) }]]
  heavy = voyage_of([stack(1, 0)], [forty(0, 2)])
  expect check_from(heavy, arrival, moves) fails Violation { port: 1, fault: :overweight(0) }
  warm = voyage_of([stack(1)], [reefer(forty(0, 2))])
  expect check_from(warm, arrival, moves) fails Violation { port: 1, fault: :no_plug(0) }
}

test "a bad stowage is a failure, and not a panic" (port: u8, stowage: Stowage) {
  voyage = voyage_of([stack(2)], List.filled(stowage.size, forty(0, 2)))
  arrival = Arrival { port: port % 4, stowage }
  if model.could_arrive(voyage, arrival) {
    _ = plan_from(voyage, arrival, 1)
  } else {
    expect plan_from(voyage, arrival, 1) fails BadArrival(_)
  }
}

test "cargo that has gone doesn't matter, even to a bay with no stacks" {
  voyage = Voyage { ports: ["A", "B", "C", "D"], stacks: [], containers: [forty(0, 1)] }
  expect plan_from(voyage, Arrival { port: each(2, 3), stowage: [none] }) is :planned(_)
}

test "a full-size bay is optimal once each container that arrives in the way is restowed" {
  aboard = List.filled_by(160, i => forty(0, if i % 8 == 0 { 2 } else { 3 }, 10))
  voyage = voyage_of(List.filled(20, stack(9, 100)), aboard + List.filled(20, forty(1, 2, 10)))
  stowage = List.filled_by(180, i => if i < 160 { some(slot_at(i / 8, i % 8)) } else { none })
  outcome = plan_from(voyage, Arrival { port: 1, stowage }, each(1, default_effort))
  expect outcome is :planned(solution) and solution.is_optimal() and solution.plan.restows == 140
}

test "a cap withholds a plan that's over it, and leaves one that's within it alone" {
  stacks = [stack(2, 100), stack(2, 100, [Plug { tier: 0 }])]
  voyage = voyage_of(stacks, [reefer(forty(0, 2, 10)), forty(0, 2, 10), forty(0, 2, 10)])
  arrival = Arrival { port: 1, stowage: [slot_at(0, 0), slot_at(0, 1), slot_at(1, 0)] }
  uncapped = plan_from(voyage, arrival)
  expect uncapped is :planned(solution) and (solution.plan.restows, solution.lower_bound) == (3, 3)
  expect plan_from(voyage, arrival, max_restows: each(3, Int.max_value())) == uncapped
  expect plan_from(voyage, arrival, max_restows: 2) == :needs_more_than(2)
  expect plan(voyage, max_restows: 0) == plan(voyage)
}

test "a cap doesn't hide why a voyage is impossible" {
  voyage = voyage_of([stack(1, 100)], [forty(0, 1, 10), forty(0, 1, 10)])
  expect plan(voyage, max_restows: 0) == :impossible(0, :shortage(:levels(2, 1)))
}

test "a small voyage needs more than a cap just when the model's fewest is over it" (seed: Int) {
  voyage = model.small_voyage(seed)
  arrival = model.careless_arrival(voyage, seed)
  if model.fewest_restows(voyage) is some(fewest) {
    expect plan(voyage, max_restows: fewest) == plan(voyage)
    if fewest > 0 {
      expect plan(voyage, max_restows: fewest - 1) == :needs_more_than(fewest - 1)
    }
  }

  if model.fewest_restows(voyage, arrival) is some(fewest) {
    expect plan_from(voyage, arrival, max_restows: fewest) == plan_from(voyage, arrival)
    if fewest > 0 {
      expect plan_from(voyage, arrival, max_restows: fewest - 1) == :needs_more_than(fewest - 1)
    }
  }
}

import ../core/samples { forty, slot_at, stack, voyage_of }
import ./model
import ./piles_model
import ./planted

test "however few steps it has, it says nothing false" (seed: Int, doublings: u8) {
  voyage = model.small_voyage(seed)
  fewest = model.fewest_restows(voyage)
  match plan(voyage, Arrival.empty(voyage), 1 << (doublings % 18)) {
    :planned(solution) => {
      expect fewest is some(restows) and solution.lower_bound <= restows <= solution.plan.restows
    }
    :impossible(_, _) => expect fewest is none
    :undecided(_) => {}
    :needs_more_than(_) | :undecided_within(_) => panic("there's no cap")
  }
}

// Expects a plan for the whole voyage and from each of that plan's arrivals, and returns the first.
fn expect_plans(voyage: Voyage, steps: Int) -> Plan {
  :planned(solution) = plan(voyage, Arrival.empty(voyage), steps) else panic("there's a plan")
  for port in 1..voyage.ports.size {
    arrival = Arrival { port, stowage: solution.plan.calls[port - 1].departure }
    expect plan(voyage, arrival, steps) is :planned(_)
  }

  solution.plan
}

test "a dry voyage in strong stacks gets a plan if it has one, however few steps there are" (
  seed: Int,
  doublings: u8,
) {
  _ = expect_plans(planted.dry_voyage(seed), 1 << (doublings % 18))
}

test "forties on one journey in strong stacks that are alike get a plan with no restows, if any" (
  seed: Int,
  doublings: u8,
) {
  expect expect_plans(planted.plugged_voyage(seed), 1 << (doublings % 18)).restows == 0
}

test "the turns use all the steps" (steps: Size) { expect turn_sizes(steps).sum() == steps }

// With these steps, the annealer's best plan for this voyage has a restow that isn't needed.
test "a better plan that the exact search comes upon is the one that's returned" {
  voyage = piles_model.crowded_voyage(16, 5)
  :planned(solution) = plan(voyage, Arrival.empty(voyage), 100_000) else panic("there's a plan")
  expect solution.is_optimal()
  expect solution.plan.restows == piles_model.fewest_restows(voyage)
}

// The weights are even and add up to just what the stacks bear, but each limit is odd. No count
// shows that, and there are far too many arrangements to try.
test "an undecided voyage names the port that it found no stowage for" {
  port = each(0..3)
  weights = List.filled_by(39, i => 2 * (i + 1)) + [84]
  cargo = weights.map(weight => forty(port, port + 1, weight)) + [forty(0, 3, 0)]
  voyage = voyage_of(List.filled(4, stack(20, 411)), cargo)
  expect plan(voyage, Arrival.empty(voyage), 200_000) == :undecided(port)
  if port > 0 {
    var arrival = Arrival { ..Arrival.empty(voyage), port: 1 }
    arrival.stowage[40] = slot_at(0, 0)
    expect plan(voyage, arrival, 200_000) == :undecided(port)
  }
}

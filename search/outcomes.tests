import ./model
import ./piles_model
import ./planner { plan }

test "however few steps it has, it keeps to a cap, and rules out none that can be met" (
  seed: Int,
  doublings: u8,
) {
  voyage = model.small_voyage(seed)
  arrival = model.careless_arrival(voyage, seed)
  fewest = model.fewest_restows(voyage, arrival)
  uncapped = plan(voyage, arrival, 1 << (doublings % 18))
  for cap in 0..6 {
    match hold_to(uncapped, cap) {
      :planned(solution) => {
        moves = solution.plan.calls.map(call => call.moves)
        expect model.restows_of(voyage, moves, arrival) is some(restows) and restows <= cap
      }
      :needs_more_than(_) => expect fewest is some(restows) and restows > cap
      :undecided_within(_) => expect uncapped is :planned(found) and not found.is_optimal()
      else => expect hold_to(uncapped, cap) == uncapped
    }
  }
}

test "a plan that's over the cap doesn't make it impossible, since a better one may be within it" {
  voyage = piles_model.crowded_voyage(16, 5)
  fewest = piles_model.fewest_restows(voyage) else panic("there's a plan")
  hurried = plan(voyage, Arrival.empty(voyage), 10_000)
  expect hurried is :planned(solution) and solution.plan.restows > fewest
  expect hold_to(hurried, fewest) == :undecided_within(fewest)
}

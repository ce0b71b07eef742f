import ../core/samples { forty, reefer, stack, twenty, voyage_of }
import ../core/voyage { Plug }
import ./excerpt
import ./model
import ./planted

// Returns the fewest restows that the search finds a plan with, or none if 12 aren't enough.
fn fewest_restows(voyage: Voyage) -> Int? {
  var search = Search.new(voyage), budget = Budget { steps: 1_000_000_000 }
  for restows in 0..=12 {
    match search.decide(restows, edit budget) {
      :found(draft) => {
        expect crane.plan_from(voyage, draft).restows == restows
        return restows
      }
      :refuted => {}
      :gave_up => panic("the budget is ample")
    }
  }

  none
}

test "lifting one container early can save lifting two later" {
  expect fewest_restows(voyage_of([stack(3)], [forty(0, 2), forty(1, 3), forty(1, 3)])) == 1
}

test "a forty has to come off for twenties to go under it" {
  expect fewest_restows(voyage_of([stack(2)], [forty(0, 3), twenty(1, 2), twenty(1, 2)])) == 2
}

test "a forty can't share a stack with a single twenty" {
  expect fewest_restows(voyage_of([stack(3)], [forty(0, 1), twenty(0, 1)])) is none
}

test "a reefer needs something beneath it to reach a high plug" {
  stacks = [stack(2, plugs: [Plug { tier: 1 }]), stack(1)]
  expect fewest_restows(voyage_of(stacks, [reefer(forty(0, 1))])) is none
  expect fewest_restows(voyage_of(stacks, [reefer(forty(0, 2)), forty(0, 1), forty(1, 2)])) == 1
}

test "a search that runs out of steps decides nothing" {
  var search = Search.new(voyage_of([stack(2)], [forty(0, 2), forty(1, 3)]))
  var budget = Budget { steps: 10 }
  expect search.decide(0, edit budget) == :gave_up
  budget.steps = 100_000
  expect search.decide(0, edit budget) == :refuted
}

test "the search finds what the model does" (seed: Int) {
  voyage = model.small_voyage(seed)
  expect fewest_restows(voyage) == model.fewest_restows(voyage)
}

// These are too large for the model, and have many stacks and containers that are alike.
test "a plan that's known to exist is never ruled out" (seed: Int, rules: excerpt.Rules) {
  voyage = excerpt.relax(planted.planted_voyage(seed, 4, 3, 4), rules)
  var search = Search.new(voyage), budget = Budget { steps: 300_000 }
  verdict = search.decide(0, edit budget)
  expect verdict != :refuted
  if verdict is :found(draft) { expect crane.plan_from(voyage, draft).restows == 0 }
}

test "the search agrees with the model on a thousand voyages, with and without weights and plugs" {
  set_time_limit(120s)
  for seed in 0..1000 {
    voyage = excerpt.relax(model.small_voyage(seed), excerpt.Rules.all[seed % 3])
    expect fewest_restows(voyage) == model.fewest_restows(voyage)
  }
}

test "a search too deep for the call stack gives up" {
  voyage = voyage_of([stack(40_000)], List.filled(40_000, forty(0, 1, 0)))
  var search = Search.new(voyage), budget = Budget { steps: 1 << 40 }
  expect search.decide(0, edit budget) == :gave_up
}

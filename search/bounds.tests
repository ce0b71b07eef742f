import ../core/samples { forty, stack, voyage_of }
import ./model

// Stows each leg with no thought for the others, which gives the bounds something to rise to.
fn careless_plan(voyage: Voyage) -> Plan? {
  var draft: Draft = []
  for leg in 0..voyage.leg_count() {
    short = excerpt.of(voyage, leg, leg)
    var search = exact.Search.new(short, Arrival.empty(short)), budget = Budget { steps: 1 << 30 }
    :found(stowages) = search.decide(0, edit budget) else return none
    draft.push(excerpt.widen(voyage, leg, stowages[0]))
  }

  crane.plan_from(voyage, Arrival.empty(voyage), draft)
}

test "runs add up only if they share no port" {
  var bounds = Bounds.new()
  bounds.proved[Run { first: 1, end: 3 }] = 2
  bounds.proved[Run { first: 2, end: 5 }] = 3
  expect bounds.within(Run { first: 1, end: 7 }) == 3
  bounds.proved[Run { first: 3, end: 4 }] = 1
  bounds.proved[Run { first: 5, end: 6 }] = 1
  bounds.proved[Run { first: 4, end: 5 }] = 1
  expect bounds.within(Run { first: 1, end: 7 }) == 5
  expect bounds.within(Run { first: 2, end: 5 }) == 3
  expect bounds.within(Run { first: 1, end: 2 }) == 0
}

test "the bound rises to the model's answer, and never past it" (seed: Int) {
  voyage = model.small_voyage(seed)
  plan = careless_plan(voyage) else return
  fewest = model.fewest_restows(voyage) else panic("there's a plan")
  var bounds = Bounds.new()
  for steps in [3000, 30_000, 100_000_000] {
    if bounds.tighten(voyage, Arrival.empty(voyage), plan, steps) is some(draft) {
      expect crane.plan_from(voyage, Arrival.empty(voyage), draft).restows == fewest
    }

    expect bounds.total(voyage, Arrival.empty(voyage)) <= fewest
  }

  expect bounds.total(voyage, Arrival.empty(voyage)) == fewest
}

test "a long voyage is bounded by its parts" {
  cargo = List.filled_by(60, port => forty(port, port + 2))
  voyage = voyage_of([stack(2)], cargo)
  plan = careless_plan(voyage) else panic("there's a plan")
  var bounds = Bounds.new()
  for first in 1..59 by 2 {
    var budget = Budget { steps: 100_000 }
    _ = bounds.tighten_run(
      voyage,
      Arrival.empty(voyage),
      plan,
      Run { first, end: first + 2 },
      edit budget,
    )
  }

  expect bounds.total(voyage, Arrival.empty(voyage)) == 29
}

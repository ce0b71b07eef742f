import ../core/samples { forty, slot_at, stack, voyage_of }
import ./model

// Stows each leg with no thought for the others, which gives the bounds something to rise to.
fn careless_plan(voyage: Voyage, arrival: Arrival) -> Plan? {
  var draft: Draft = []
  for leg in arrival.port..voyage.leg_count() {
    short = excerpt.of(voyage, leg, leg)
    var search = exact.Search.new(short, Arrival.empty(short))
    var budget = Budget { steps: 1 << 30 }
    :found(stowages) = search.decide(0, edit budget) else return none
    draft.push(excerpt.widen(voyage, leg, leg, stowages[0]))
  }

  crane.make_plan(voyage, arrival, draft)
}

test "runs add up only if they share no port" {
  var bounds = Bounds.new()
  bounds.proved[Run { first: 1, end: 3 }] = 2
  bounds.proved[Run { first: 2, end: 5 }] = 3
  expect bounds.within(Run { first: 1, end: 7 }) == 3
  bounds.proved[Run { first: 3, end: 4 }] = 1
  bounds.proved[Run { first: 5, end: 6 }] = 1
  bounds.proved[Run { first: 4, end: 5 }] = 1
  expect bounds.within(Run { first: 1, end: 7 }) == 5
  expect bounds.within(Run { first: 2, end: 5 }) == 3
  expect bounds.within(Run { first: 1, end: 2 }) == 0
}

test "the bound rises to the model's answer, and never past it" (seed: Int) {
  voyage = model.small_voyage(seed)
  for arrival in [Arrival.empty(voyage), model.careless_arrival(voyage, seed)] {
    plan = careless_plan(voyage, arrival) else continue
    fewest = model.fewest_restows(voyage, arrival) else panic("there's a plan")
    var bounds = Bounds.new()
    for steps in [3000, 30_000, 100_000_000] {
      if bounds.tighten(voyage, arrival, plan, steps) is some(draft) {
        expect crane.make_plan(voyage, arrival, draft).restows == fewest
      }

      expect bounds.total(voyage, arrival) <= fewest
    }

    expect bounds.total(voyage, arrival) == fewest
  }
}

test "a better draft is for the whole voyage's containers, even those that have gone" {
  voyage = voyage_of([stack(1), stack(1)], [forty(0, 1), forty(1, 3)])
  arrival = Arrival { port: 2, stowage: [none, slot_at(0, 0)] }
  plan = crane.make_plan(voyage, arrival, [[none, slot_at(1, 0)]])
  var bounds = Bounds.new()
  expect bounds.tighten(voyage, arrival, plan, 100_000) is some(draft)
    and draft == [arrival.stowage]
}

test "a long voyage is bounded by its parts" {
  cargo = List.filled_by(60, port => forty(port, port + 2))
  voyage = voyage_of([stack(2)], cargo)
  plan = careless_plan(voyage, Arrival.empty(voyage)) else panic("there's a plan")
  var bounds = Bounds.new()
  for first in 1..59 by 2 {
    var budget = Budget { steps: 100_000 }
    _ = bounds.tighten_run(
      voyage,
      Arrival.empty(voyage),
      plan,
      Run { first, end: first + 2 },
      edit budget,
    )
  }

  expect bounds.total(voyage, Arrival.empty(voyage)) == 29
}

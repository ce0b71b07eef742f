import ../core/samples { forty, reefer, slot_at, stack, twenty, voyage_of }
import ../core/voyage { Arrival, Container, Plug }
import ./excerpt
import ./model
import ./piles_model
import ./planted

fn search_of(voyage: Voyage) -> Search { Search.new(voyage, Arrival.empty(voyage)) }

// Returns the fewest restows that the search finds a plan with, or none if 12 aren't enough.
fn fewest_restows(voyage: Voyage, given: Arrival? = none) -> Int? {
  arrival = given else Arrival.empty(voyage)
  var search = Search.new(voyage, arrival), budget = Budget { steps: 1_000_000_000 }
  for restows in 0..=12 {
    match search.decide(restows, edit budget) {
      :found(draft) => {
        expect crane.make_plan(voyage, arrival, draft).restows == restows
        return restows
      }
      :refuted => {}
      :gave_up => panic("the budget is ample")
    }
  }

  none
}

test "lifting one container early can save lifting two later" {
  expect fewest_restows(voyage_of([stack(3)], [forty(0, 2), forty(1, 3), forty(1, 3)])) == 1
}

test "a forty has to come off for twenties to go under it" {
  expect fewest_restows(voyage_of([stack(2)], [forty(0, 3), twenty(1, 2), twenty(1, 2)])) == 2
}

test "a forty can't share a stack with a single twenty" {
  expect fewest_restows(voyage_of([stack(3)], [forty(0, 1), twenty(0, 1)])) is none
}

test "a reefer needs something beneath it to reach a high plug" {
  stacks = [stack(2, plugs: [Plug { tier: 1 }]), stack(1)]
  expect fewest_restows(voyage_of(stacks, [reefer(forty(0, 1))])) is none
  expect fewest_restows(voyage_of(stacks, [reefer(forty(0, 2)), forty(0, 1), forty(1, 2)])) == 1
}

test "a search that runs out of steps decides nothing" {
  var search = search_of(voyage_of([stack(2)], [forty(0, 2), forty(1, 3)]))
  var budget = Budget { steps: 10 }
  expect search.decide(0, edit budget) == :gave_up
  budget.steps = 100_000
  expect search.decide(0, edit budget) == :refuted
}

test "the search finds what the model does" (seed: Int) {
  voyage = model.small_voyage(seed)
  expect fewest_restows(voyage) == model.fewest_restows(voyage)
}

// These are too large for the model, and have many stacks and containers that are alike.
test "a plan that's known to exist is never ruled out" (seed: Int, strictness: excerpt.Strictness) {
  voyage = excerpt.relax(planted.planted_voyage(seed, 4, 3, 4), strictness)
  var search = search_of(voyage), budget = Budget { steps: 300_000 }
  verdict = search.decide(0, edit budget)
  expect verdict != :refuted
  if verdict is :found(draft) {
    expect crane.make_plan(voyage, Arrival.empty(voyage), draft).restows == 0
  }
}

test "the search agrees with the model on a thousand voyages, with and without weights and plugs" {
  set_time_limit(120s)
  for seed in 0..1000 {
    voyage = excerpt.relax(model.small_voyage(seed), excerpt.Strictness.all[seed % 3])
    expect fewest_restows(voyage) == model.fewest_restows(voyage)
  }
}

test "the search agrees with the second model on crowded voyages" {
  set_time_limit(120s)
  for seed in 0..60 {
    voyage =
      excerpt.relax(piles_model.crowded_voyage(seed), excerpt.Strictness.all[min(seed % 5, 2)])
    expect fewest_restows(voyage) == piles_model.fewest_restows(voyage)
  }
}

// Every weight is scaled and then nudged, which changes no plan but leaves no two containers or
// stacks alike. The search then takes few short cuts, and takes the others in new places.
fn told_apart(voyage: Voyage) -> Voyage {
  var changed = copy voyage
  for i in 0..changed.containers.size {
    changed.containers[i].weight = 1000 * voyage.containers[i].weight + i
  }

  for s in 0..changed.stacks.size {
    changed.stacks[s].max_weight = 1000 * voyage.stacks[s].max_weight + 999 - s
  }

  changed
}

// A plan that's played backward is a plan for this voyage, with as many restows.
fn backward(voyage: Voyage) -> Voyage {
  last = voyage.leg_count()
  containers = voyage.containers.map(container => {
    Container {
      ..container,
      origin: last - container.destination,
      destination: last - container.origin,
    }
  })

  Voyage { ports: voyage.ports.reversed(), stacks: voyage.stacks.reversed(), containers }
}

fn verdict_on(voyage: Voyage, restows: Size) -> Verdict {
  var search = search_of(voyage), budget = Budget { steps: 300_000 }
  search.decide(restows, edit budget)
}

// A search may give up here, since one with nothing alike can take billions of steps.
test "a crowded voyage needs as many restows backward, and with nothing in it alike" (seed: Int) {
  set_time_limit(120s)
  voyage = piles_model.crowded_voyage(seed, 5)
  fewest = piles_model.fewest_restows(voyage) else return
  for same in [voyage, backward(voyage), told_apart(voyage)] {
    expect verdict_on(same, fewest) != :refuted
    if fewest > 0 { expect verdict_on(same, fewest - 1) is not :found(_) }
  }
}

// Today's order of trying hides a twin on the last leg from every whole search, since the stack
// with the heavier container is always tried first. So this starts from the other order.
test "a dead end on the last leg doesn't depend on how the earlier stacks were filled" {
  var search = search_of(voyage_of([stack(1), stack(1)], [forty(0, 1, 1), forty(0, 1, 2)]))
  var budget = Budget { steps: 0 }
  expect search.decide(0, edit budget) == :gave_up  // That leaves both containers on the quay.
  search.budget.steps = 100_000
  round = Round.of(search.problem, search.berth, 0, edit budget)
  search.berth.push(search.problem, 0, :both, Entry { kind: 0, soonest: 1, since: 0 })
  expect search.start_stack(round, 1, 0, 0)
}

test "a search too deep for the call stack gives up" {
  voyage = voyage_of([stack(40_000)], List.filled(40_000, forty(0, 1, 0)))
  var search = search_of(voyage), budget = Budget { steps: 1 << 40 }
  expect search.decide(0, edit budget) == :gave_up
}

test "a stack that's overweight or unplugged isn't left as it is" {
  plugs = [Plug { tier: 0 }]
  stacks = [each(stack(1, 0, plugs), stack(1)), stack(1, plugs: plugs)]
  voyage = voyage_of(stacks, [reefer(forty(0, 2))])
  expect fewest_restows(voyage, Arrival { port: 1, stowage: [slot_at(0, 0)] }) == 1
}

test "an overweight stack is relieved at whichever end takes fewer lifts" {
  (heavy, light) = each((Span.fore, Span.aft), (Span.aft, Span.fore))
  voyage = voyage_of([stack(2, 9), stack(2)], [twenty(0, 2, 9), twenty(0, 2), twenty(0, 2)])
  stowage: Stowage = [slot_at(0, 0, heavy), slot_at(0, 0, light), slot_at(0, 1, light)]
  expect fewest_restows(voyage, Arrival { port: 1, stowage }) == 1
}

test "the search finds what the model does from an arrival" (
  seed: Int,
  strictness: excerpt.Strictness,
) {
  voyage = excerpt.relax(model.small_voyage(seed), strictness)
  arrival = model.careless_arrival(voyage, seed)
  expect fewest_restows(voyage, arrival) == model.fewest_restows(voyage, arrival)
}

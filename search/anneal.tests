import ../core/samples
import ../core/voyage { Arrival, Plug }
import ./model
import ./planted

test "a draft keeps the rules, and has no more restows than the annealer counted" (seed: Int) {
  voyage = model.small_voyage(seed)
  var annealer = Annealer.new(voyage, Arrival.empty(voyage))
  annealer.run(100_000, 0)
  draft = annealer.best_draft() else return
  expect annealer.best_restows is some(counted)
    and crane.make_plan(voyage, Arrival.empty(voyage), draft).restows <= counted
}

test "a draft from an arrival keeps the rules, and has no more restows than were counted" (
  seed: Int,
) {
  voyage = model.small_voyage(seed)
  arrival = model.careless_arrival(voyage, seed)
  var annealer = Annealer.new(voyage, arrival)
  annealer.run(100_000, 0)
  draft = annealer.best_draft() else return
  expect annealer.best_restows is some(counted)
    and crane.make_plan(voyage, arrival, draft).restows <= counted
}

// Makes changes of every kind, at a temperature that keeps most of them.
fn churn(edit annealer: Annealer, changes: Int) {
  for _ in 0..changes { annealer.try_change(100.0) }
  for _ in 0..changes {
    if annealer.defects > 0 { annealer.try_mending(100.0) }
  }
}

test "no change moves a container on the leg that's already sailed" (seed: Int) {
  voyage = planted.planted_voyage(seed, 3, 3, 6)
  roomy = Voyage { ..voyage, stacks: voyage.stacks + voyage.stacks }
  arrival = model.careless_arrival(roomy, seed)
  var annealer = Annealer.new(roomy, arrival)
  while not annealer.unplaced.is_empty() { annealer.place_next() }
  churn(edit annealer, 400)

  var sailed: Stowage = List.filled(voyage.containers.size, none)
  for stack, lane in annealer.lanes {
    for ride in lane.rides {
      if ride.arrival_tier is some(tier) {
        sailed[ride.container] = Slot { stack, tier, span: ride.span }
      }
    }
  }

  expect sailed == arrival.stowage
}

test "a twenty that arrives without a plug can move to the other end of its stack" {
  stacks = [samples.stack(1, plugs: [Plug { tier: 0, span: :aft }])]
  voyage = samples.voyage_of(stacks, [samples.reefer(samples.twenty(0, 2))])
  var annealer = Annealer.new(voyage, Arrival { port: 1, stowage: [samples.slot_at(0, 0, :fore)] })
  annealer.run(10_000, 0)
  expect annealer.best_restows == 1
}

test "no change loses or repeats a leg of any journey" (seed: Int) {
  voyage = planted.planted_voyage(seed, 3, 3, 6)
  var annealer = Annealer.new(voyage, Arrival.empty(voyage))
  annealer.run(1000, 0)
  while not annealer.unplaced.is_empty() { annealer.place_next() }
  churn(edit annealer, 200)

  rides = annealer.lanes.flat_map(lane => lane.rides)
  for i, container in voyage.containers {
    var port = container.origin
    for ride in rides.filter(ride => ride.container == i).sorted_by(ride => ride.from) {
      expect ride.from == port
      expect ride.is_cut_short == (ride.to != container.destination)
      port = ride.to
    }

    expect port == container.destination
  }
}

test "it finds the plan with no restows that's hidden in a full bay" {
  voyage = planted.planted_voyage(each(1..=3), 6, 5, 6)
  var annealer = Annealer.new(voyage, Arrival.empty(voyage))
  annealer.run(30_000_000, 0)
  draft = annealer.best_draft() else panic("there's a plan")
  expect crane.make_plan(voyage, Arrival.empty(voyage), draft).restows == 0
}

test "a very wide bay is filled without trying every stack for every container" {
  voyage =
    samples.voyage_of(List.filled(1000, samples.stack(2)), List.filled(2000, samples.forty(0, 1)))
  var annealer = Annealer.new(voyage, Arrival.empty(voyage))
  annealer.run(200_000, 0)
  expect annealer.best_restows == 0
}

test "a hurried copy mends the defects that the first placing left" {
  voyage = planted.planted_voyage(1, 12, 8, 8)
  var annealer = Annealer.new(voyage, Arrival.empty(voyage))
  while not annealer.unplaced.is_empty() { annealer.place_next() }
  expect annealer.defects > 0
  expect annealer.hurried(2_000_000).best_draft() is not none
}

// The bay is full, so all of the twenties have to end up in one stack.
test "a hurried copy clears a stack of forties for an odd twenty" {
  cargo = List.filled(40, samples.forty(0, 1)) + List.filled(15, samples.twenty(0, 1))
  voyage = samples.voyage_of(List.filled(6, samples.stack(8)), cargo)
  var annealer = Annealer.new(voyage, Arrival.empty(voyage))
  annealer.rng.shuffle(edit annealer.unplaced)
  while not annealer.unplaced.is_empty() { annealer.place_next() }
  expect annealer.defects > 0
  expect annealer.hurried(500_000).best_draft() is not none
}

// One of the two that arrive has to be restowed, so the annealer never reaches its target.
test "a replan that stops improving starts again, and keeps its best plan meanwhile" {
  cargo = [samples.forty(0, 1), samples.forty(0, 2), samples.forty(1, 2)]
  voyage = samples.voyage_of([samples.stack(2)], cargo)
  arrival = Arrival { port: 1, stowage: [samples.slot_at(0, 0), samples.slot_at(0, 1), none] }
  var annealer = Annealer.new(voyage, arrival)
  for _ in 0..5000 {
    if annealer.attempt.is_first { annealer.run(2, 0) }
  }

  expect not annealer.attempt.is_first and annealer.unplaced.size == 1
  annealer.run(each(0, 1000), 0)
  draft = annealer.best_draft() else panic("there's a plan")
  expect crane.make_plan(voyage, arrival, draft).restows == 1
}

import ../core/samples { forty, reefer, slot_at, stack, voyage_of }
import ../core/voyage { Plug }
import ./crane
import ./planted

test "a defect is repaired without touching the stacks that aren't needed" {
  var stacks = List.filled(8, stack(1))
  stacks[2].plugs = [Plug { tier: 0 }]
  voyage = voyage_of(stacks, List.filled(7, forty(0, 1)) + [reefer(forty(0, 1))])
  stowage: Stowage = List.filled_by(8, s => some(slot_at(s, 0)))
  repaired = repair(voyage, RoughLeg { stowage, defective_stacks: [7] }, 1000)
    else panic("four stacks will do")
  expect repaired[7] == slot_at(2, 0) and repaired[3..7] == stowage[3..7]
}

test "legs that are repaired make a plan that keeps the rules" (seed: Int) {
  voyage = planted.planted_voyage(seed, 9, 3, 4)
  arrival = Arrival.empty(voyage)
  var annealer = Annealer.new(voyage, arrival)
  annealer.run(20_000, 0)
  repaired = annealer.rough_legs().filter_map(rough => repair(voyage, rough, 100_000))
  if repaired.size == voyage.leg_count() {
    expect crane.make_plan(voyage, arrival, repaired).calls.size == 4
  }
}

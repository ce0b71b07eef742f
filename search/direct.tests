import ../core/samples { forty, reefer, slot_at, stack, twenty, voyage_of }
import ../core/voyage { Plug }
import ./model

test "the odd twenty goes in the shortest stack that has any room" {
  voyage = voyage_of([stack(2), stack(0), stack(1)], [forty(0, 1), twenty(0, 1), forty(0, 1)])
  expect stow(voyage, 0) == [slot_at(0, 0), slot_at(2, 0, :fore), slot_at(0, 1)]
}

test "a draft keeps the rules, whatever the voyage" (seed: Int) {
  voyage = model.small_voyage(seed)
  arrival = model.careless_arrival(voyage, seed)
  moves = crane.make_plan(voyage, arrival, draft(voyage, arrival) else return).calls
    .map(call => call.moves)
  expect model.restows_of(voyage, moves, arrival) is not none
}

test "dry cargo in three small stacks is stowed just when the model has a plan" {
  stacks = [stack(each(0..3)), stack(each(0..3)), stack(1)]
  voyage =
    voyage_of(stacks, List.filled(each(0..3), forty(0, 1)) + List.filled(each(1..4), twenty(0, 1)))
  expect (stow(voyage, 0) is none) == (model.fewest_restows(voyage) is none)
}

// Tries every height for each of these many stacks.
fn most_plugs_reached(plugs: [Plug], height: Size, stack_count: Size, levels: Int) -> Int {
  if stack_count == 0 { return 0 }
  var most = 0
  for filled in 0..=min(height, levels) {
    rest = most_plugs_reached(plugs, height, stack_count - 1, levels - filled)
    most = max(most, plugs.count(plug => plug.tier < filled) + rest)
  }

  most
}

test "forties in stacks that are alike are stowed just when they can reach enough plugs" {
  pattern = each(0..32)
  plugs = List.filled_by(5, tier => Plug { tier }).filter(plug => (pattern >> plug.tier) % 2 == 1)
  for count in 1..=15 {
    most = most_plugs_reached(plugs, 5, 3, count)
    for reefers in 1..=count {
      cargo =
        List.filled_by(count, i => if i < reefers { reefer(forty(0, 1)) } else { forty(0, 1) })
      expect (stow(voyage_of(List.filled(3, stack(5, plugs: plugs)), cargo), 0) is none)
        == (reefers > most)
    }
  }
}

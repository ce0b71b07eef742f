import ../core/samples { forty, reefer, stack, twenty, voyage_of }
import ../core/voyage { Plug }
import ./model

test "an odd twenty takes a level of its own" {
  expect find(voyage_of([stack(2)], [forty(0, 1), twenty(0, 1), twenty(0, 1)]), 0) is none
  expect find(voyage_of([stack(2)], [forty(0, 1), forty(0, 1), twenty(0, 1)]), 0) == :levels(3, 2)
}

test "only the leg's own cargo counts against the weight limits" {
  voyage = voyage_of([stack(3, 10)], [forty(0, 2, 6), forty(0, 1, 4), forty(1, 2, 5)])
  expect find(voyage, 0) is none
  expect find(voyage, 1) == :weight(11, 10)
}

test "a refrigerated forty covers both plugs of its level" {
  cargo = [reefer(forty(0, 1)), reefer(twenty(0, 1))]
  expect find(voyage_of([stack(3, plugs: [Plug { tier: 0 }])], cargo), 0) == :plugs(2, 1)
  plugs = [Plug { tier: 0, span: :aft }, Plug { tier: 1, span: :aft }]
  expect find(voyage_of([stack(3, plugs: plugs)], cargo), 0) is none
}

test "heavy containers can't share a stack" {
  voyage = voyage_of([stack(3, 30), stack(3, 30)], List.filled(3, forty(0, 1, 16)))
  expect find(voyage, 0) == :heavy_slots(16, 3, 2)
}

test "a voyage with a shortage has no plan in the model" (seed: Int) {
  voyage = model.small_voyage(seed)
  for leg in 0..voyage.leg_count() {
    if find(voyage, leg) is not none {
      expect model.fewest_restows(voyage) is none
      return
    }
  }
}

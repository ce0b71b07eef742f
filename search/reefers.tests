import ../core/samples { forty, reefer, stack, voyage_of }
import ../core/voyage { Plug }

test "it names the first port ahead that such a reefer has to leave" {
  cargo = [forty(2, 4, 6), forty(1, 2, 6), forty(0, 4, 5)].map(reefer) + [forty(0, 4, 6)]
  voyage = voyage_of([stack(9), stack(1, 5, [Plug { tier: 0, span: :aft }])], cargo)
  expect List.filled_by(5, from => first_stuck_port(voyage, from)) == [1, 1, 2, 3, none]
}

test "a plug above its stack's height is no help" {
  stacks = [stack(2, plugs: [Plug { tier: 2 }]), stack(2, 5, [Plug { tier: 0 }])]
  expect first_stuck_port(voyage_of(stacks, [reefer(forty(0, 1, 6))]), 0) == 0
}

import /core/samples { forty, reefer, stack, twenty, voyage_of }
import /core/voyage { Arrival, Container, Plug }
import /search/planner

test "only a proof earns the words optimal and impossible" {
  // The refrigerated twenty means that even a first plan takes some steps.
  cargo = [reefer(twenty(0, 2)), twenty(0, 2), forty(1, 3)]
  voyage = voyage_of([stack(2, plugs: [Plug { tier: 0 }])], cargo)
  var headlines = List<Text>()
  for steps in 0..20_000 by 10 {
    headlines.push_unique(
      text(voyage, planner.plan(voyage, Arrival.empty(voyage), steps)).lines()[0]
    )
  }

  expect headlines[0].starts_with("Undecided: no stowage was found for leaving P0,")
  expect headlines.has(
    "Best plan found: 1 restow. It isn't proved optimal, and the lower bound is 0."
  )
  expect headlines.last() == "Optimal plan: 1 restow."
  expect not headlines.any(line => line.starts_with("Impossible"))
}

fn printed(voyage: Voyage) -> Text { text(voyage, restow.plan(voyage)) }

test "a shortage says what's needed, and then what's available" {
  expect printed(voyage_of([stack(1)], [forty(0, 2), forty(1, 2)]))
    == "Impossible: leaving P1, the cargo needs more levels than the bay has (2 against 1).\n"
  expect printed(voyage_of([stack(1)], [reefer(forty(0, 1))]))
    == "Impossible: leaving P0, there are more refrigerated containers than usable plugs "
      + "(1 against 0).\n"
  expect printed(voyage_of([stack(2, 9), stack(2, 9)], List.filled(3, forty(0, 1, 5))))
    == "Impossible: leaving P0, more containers weigh 5 or more than the stacks can bear "
      + "(3 against 2).\n"
}

test "the drawing shows each end, and tells an empty slot from one that the bay lacks" {
  cargo = [twenty(0, 1, 1), twenty(0, 1, 2), twenty(0, 1, 4), forty(0, 1, 8)]
  named = List.filled_by(cargo.size, i => Container { ..cargo[i], id: "C{i}" })
  stowage: List<Slot?> = [
    Slot { stack: 0, tier: 0, span: :fore },
    Slot { stack: 0, tier: 0, span: :aft },
    Slot { stack: 0, tier: 1, span: :aft },
    Slot { stack: 2, tier: 0, span: :both },
  ]

  expect draw(voyage_of([stack(3), stack(1), stack(2)], named), stowage).lines() == [
    "  tier 2  ./C2      .",
    "  tier 1  C0/C1  .  C3",
    "  stack   1      2  3",
    "  weight  7      0  8",
  ]
}

test "an answer about the cap says whether it's ruled out, and repeats it in plain digits" {
  voyage = voyage_of([], [])
  expect text(voyage, :needs_more_than(1000))
    == "Impossible: the voyage needs more than 1000 restows.\n"
  expect text(voyage, :undecided_within(1))
    == "Undecided: no plan with at most 1 restow was found, and none was ruled out. "
      + "A higher --effort may settle it.\n"
}

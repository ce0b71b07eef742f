import /core/samples { forty, stack, voyage_of }
import /search/planner

test "only a proof earns the words optimal and impossible" {
  voyage = voyage_of([stack(2)], [forty(0, 2), forty(1, 3)])
  var headlines = List<Text>()
  for steps in 0..20_000 by 10 {
    headlines.push_unique(text(voyage, planner.plan(voyage, steps)).lines()[0])
  }

  expect headlines[0].starts_with("Undecided: no stowage was found for leaving P0,")
  expect headlines.has(
    "Best plan found: 1 restow. It isn't proved optimal, and the lower bound is 0."
  )
  expect headlines.last() == "Optimal plan: 1 restow."
  expect not headlines.any(line => line.starts_with("Impossible"))
}

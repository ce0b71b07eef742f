import /core/samples { forty, stack, twenty, voyage_of }
import /core/voyage { Arrival, Container }
import /restow
import /search/planner

test "a plan lists each port's moves and departure" {
  voyage = voyage_of([stack(1)], [Container { ..twenty(0, 1), id: "X" }])
  slot = `"container":"X","stack":1,"tier":1,"end":"fore"`
  expect encode(voyage, restow.plan(voyage))
    == `{"status":"planned","restows":0,"lower_bound":0,"optimal":true,"ports":[`
      + `{"name":"P0","restows":0,"moves":[{"action":"load",`
      + slot
      + `}],"departure":[{`
      + slot
      + `}]},{"name":"P1","restows":0,"moves":[{"action":"discharge",`
      + slot
      + `}],"departure":[]}]}`
      + "\n"
}

test "an outcome with no plan names its port" {
  voyage = voyage_of([], [forty(1, 2)])
  expect encode(voyage, :undecided(1)).trim() == `{"status":"undecided","port":"P1"}`
  expect encode(voyage, :impossible(1, :no_arrangement)).trim()
    == `{"status":"impossible","port":"P1","reason":"no arrangement of the cargo keeps the rules"}`
}

test "an answer about the cap names no port" {
  voyage = voyage_of([], [])
  expect encode(voyage, :needs_more_than(2)).trim()
    == `{"status":"impossible","reason":"the voyage needs more than 2 restows"}`
  expect encode(voyage, :undecided_within(2)).trim()
    == `{"status":"undecided",`
      + `"reason":"no plan with at most 2 restows was found, and none was ruled out"}`
}

test "a plan is only marked optimal once it meets its lower bound" {
  voyage = voyage_of([stack(2)], [forty(0, 2), forty(1, 3)])
  var starts = List<Text>()
  for steps in 0..20_000 by 10 {
    outcome = planner.plan(voyage, Arrival.empty(voyage), steps)
    if outcome is :planned(_) {
      starts.push_unique(encode(voyage, outcome).cut_text(`,"ports"`).0)
    }
  }

  expect starts.sorted() == [
    `{"status":"planned","restows":1,"lower_bound":0,"optimal":false`,
    `{"status":"planned","restows":1,"lower_bound":1,"optimal":true`,
  ]
}

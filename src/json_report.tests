import /core/samples { forty, stack, twenty, voyage_of }
import /core/voyage { Container }
import /restow

test "a plan lists each port's moves and departure" {
  voyage = voyage_of([stack(1)], [Container { ..twenty(0, 1), id: "X" }])
  slot = `"container":"X","stack":1,"tier":1,"end":"fore"`
  expect encode(voyage, restow.plan(voyage))
    == `{"status":"planned","restows":0,"lower_bound":0,"optimal":true,"ports":[`
      + `{"name":"P0","restows":0,"moves":[{"action":"load",`
      + slot
      + `}],"departure":[{`
      + slot
      + `}]},{"name":"P1","restows":0,"moves":[{"action":"discharge",`
      + slot
      + `}],"departure":[]}]}`
      + "\n"
}

test "an outcome with no plan names its port" {
  voyage = voyage_of([], [forty(1, 2)])
  expect encode(voyage, :undecided(1)).trim() == `{"status":"undecided","port":"P1"}`
  expect encode(voyage, :impossible(1, :no_arrangement)).trim()
    == `{"status":"impossible","port":"P1","reason":"no arrangement of the cargo keeps the rules"}`
}

import ../core/samples { stack, twenty, voyage_of }
import ../core/voyage { Plug, Stack }

fn ride(from: Size, to: Size, span: Span = :both, is_reefer: Bool = false) -> Ride {
  Ride { container: 0, from, to, span, weight: 10, is_reefer }
}

// Returns the restows and the defects counted once for each leg.
fn score_of(stack: Stack, rides: [Ride]) -> (Int, Int) {
  frames = frame.frames_of(voyage_of([stack], List.filled(9, twenty(0, 1))))
  var stacker = Stacker.new(), score = Score {}
  stacker.play(frames[0], rides, edit score, (_, _, _) => {})
  (score.restows, score.defects.sum(defect => defect.end - defect.first))
}

test "rides that nest cost nothing, and rides that cross cost a restow" {
  expect score_of(stack(2), [ride(0, 3), ride(1, 2), ride(2, 3)]) == (0, 0)
  expect score_of(stack(2), [ride(0, 2), ride(1, 3)]) == (1, 0)
  expect score_of(stack(2), [ride(0, 2, :fore), ride(1, 3, :aft)]) == (0, 0)
  expect score_of(stack(2), [Ride { ..ride(0, 1), is_cut_short: true }]) == (1, 0)
}

test "a forty comes off for twenties to go in, and again for them to leave" {
  expect score_of(stack(2), [ride(0, 3), ride(1, 2, :fore), ride(1, 2, :aft)]) == (2, 0)
}

test "height, weight and support count as defects on each leg" {
  expect score_of(stack(1), [ride(0, 2), ride(0, 2)]) == (0, 2)
  expect score_of(stack(2, 19), [ride(0, 2), ride(0, 1)]) == (0, 1)
  expect score_of(stack(2), [ride(0, 3), ride(0, 3, :aft)]) == (0, 3)
}

test "a reefer is loaded out of turn to reach a plug" {
  rides = [ride(0, 2), ride(0, 1, is_reefer: true)]
  expect score_of(stack(2, plugs: [Plug { tier: 1 }]), rides) == (0, 0)
  expect score_of(stack(2, plugs: [Plug { tier: 0 }]), rides) == (1, 0)
  expect score_of(stack(2), rides) == (0, 1)
}

test "a container is lifted off a plug that a reefer needs" {
  rides = [ride(0, 2), ride(1, 2, is_reefer: true)]
  expect score_of(stack(2, plugs: [Plug { tier: 0 }]), rides) == (1, 0)
}

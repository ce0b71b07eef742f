// One stack's rides, and the ways that the annealer picks and edits them.
import random { Rng }
import ./stacker { Ride, Score }

// The rides are in their order of loading. An edit leaves the score for the caller to redo.
pub data Lane { rides: List<Ride> = [], score: Score = Score {} }

// A ride to change, and a port where it would make sense to split it.
pub data Pick { index: Size, port: Size }

pub fn Lane.insert(edit self, ride: Ride) {
  @rides.insert(@rides.partition_point(other => not ride.loads_before(other)), ride)
}

// Adds a ride, joined to any ride of the same container that it meets here.
pub fn Lane.add(edit self, ride: Ride) {
  var whole = ride
  while @rides.find_where(other => other.meets(whole)) is some(index) {
    other = @rides.remove(index)
    whole = if other.to == whole.from {
      Ride { ..whole, from: other.from, span: other.span, arrival_tier: other.arrival_tier }
    } else if whole.arrival_tier is not none {
      Ride { ..whole, to: other.to, is_cut_short: other.is_cut_short }
    } else {
      Ride { ..other, from: whole.from }
    }
  }

  @insert(whole)
}

// Adds a ride. A twenty goes to the end that's less used during its journey.
pub fn Lane.add_at_emptier_end(edit self, ride: Ride) {
  if ride.span == :both { return @add(ride) }
  var lean = 0
  for other in @rides {
    if other.span == :both { continue }
    lean += if other.span == :fore { ride.legs_shared(other) } else { -ride.legs_shared(other) }
  }

  @add(Ride { ..ride, span: if lean > 0 { :aft } else if lean < 0 { :fore } else { ride.span } })
}

// Removes and returns the part of a ride that's between two ports, or all of it if neither is
// on its way. A leg that's already sailed stays here.
pub fn Lane.cut_out(edit self, index: Size, from: Size, to: Size) -> Ride {
  require @rides[index].can_move()

  var ride = @rides.remove(index)
  start = if ride.from < from < ride.to { from } else { ride.free_from() }
  if ride.from < start {
    @insert(Ride { ..ride, to: start, is_cut_short: true })
    ride = Ride { ..ride, from: start, arrival_tier: none }
  }

  if ride.from < to < ride.to {
    @insert(Ride { ..ride, from: to })
    ride = Ride { ..ride, to, is_cut_short: true }
  }

  ride
}

// A cell is one end of a level.
pub fn Lane.cells_used(self, leg: Size) -> Int {
  @rides.sum(ride => if ride.from <= leg < ride.to { 1 + Int(ride.span == :both) } else { 0 })
}

pub fn Lane.pick_any(self, edit rng: Rng) -> Pick {
  index = rng.below(@rides.size)
  Pick { index, port: rng.between(@rides[index].from, @rides[index].to) }
}

// Picks a ride that has a part in a defect or, failing that, in a restow.
pub fn Lane.pick_suspect(self, edit rng: Rng) -> Pick? {
  if @score.defects.is_empty() or rng.chance(0.1) {
    lift = try rng.choice(@score.lifts)
    return Pick { index: lift.ride, port: lift.port }
  }

  defect = try rng.choice(@score.defects)
  port = if rng.chance(0.5) { defect.first } else { defect.end }
  if defect.suspect is :ride(index) and rng.chance(0.7) { return Pick { index, port } }

  may_be_forty = defect.suspect != :twenties
  index = try @pick_aboard(defect.first, edit rng, ride => may_be_forty or ride.span != :both)
  Pick { index, port }
}

// Picks one of the wanted rides that are aboard on this leg.
pub fn Lane.pick_aboard(self, leg: Size, edit rng: Rng, is_wanted: fn(Ride) -> Bool) -> Size? {
  var seen = 0, chosen: Size? = none
  for index, ride in @rides {
    if ride.from > leg { break }
    if ride.to <= leg or not is_wanted(ride) { continue }
    seen += 1
    if rng.below(seen) == 0 { chosen = index }
  }

  chosen
}

// Picks a twenty at the other end from this one, and most likely one with the same ports.
pub fn Lane.pick_mate(self, ride: Ride, edit rng: Rng) -> Size? {
  var chosen: Size? = none, nearest = F64.infinity()
  for index, other in @rides {
    if other.span.overlaps(ride.span) or ride.legs_shared(other) == 0 { continue }
    distance = rng.float() + if other.has_same_ports(ride) { 0.0 } else { 0.7 }
    if distance < nearest { (chosen, nearest) = (index, distance) }
  }

  chosen
}

// Picks a ride that shares a leg with this one, and most likely one with its ports and length.
pub fn Lane.pick_similar(self, ride: Ride, edit rng: Rng) -> Size? {
  var chosen: Size? = none, nearest = F64.infinity()
  for index, other in @rides {
    if ride.legs_shared(other) == 0 or not other.can_move() { continue }
    differences = (other.from - ride.from).abs()
      + (other.to - ride.to).abs()
      + Int((other.span == :both) != (ride.span == :both))
    distance = F64(differences) + 2.5 * rng.float()
    if distance < nearest { (chosen, nearest) = (index, distance) }
  }

  chosen
}

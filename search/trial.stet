// Makes random changes to copies of one or two stacks. No change loses or repeats any leg of a
// container's journey. The odds here were tuned on generated voyages, and only affect quality.
import random { Rng }
import ./lane { Lane, Pick }
import ./stacker { Defect, Ride }

// `moved` lists the containers that have been passed across, so that they aren't passed back.
pub data Trial { leg_count: Size, lanes: [Lane; 2] = [Lane {}, Lane {}], moved: List<Size> = [] }

// How often a change moves only a part of a journey, at the cost of a restow.
const split_chance = 0.2

pub fn Trial.begin(edit self, side: Size, rides: [Ride]) {
  @lanes[side].rides.clear()
  @lanes[side].rides.extend(rides)
  @moved.clear()
}

// Changes the first stack alone: splits a ride, joins it up again, or moves it to the other end.
pub fn Trial.change_one_stack(edit self, pick: Pick, edit rng: Rng) {
  edit lane = @lanes[0]
  roll = rng.float()
  if roll < 0.3 {
    // A restow that's chosen can save several that would be forced.
    return lane.insert(lane.cut_out(pick.index, pick.port, @leg_count))
  }

  has_arrived = lane.rides[pick.index].arrival_tier is not none
  var ride = lane.cut_out(pick.index, 0, @leg_count)
  if ride.span != :both and roll < 0.9 {
    if rng.chance(0.7)
        and lane.pick_mate(ride, edit rng) is some(mate)
        and lane.rides[mate].arrival_tier is none {
      lane.rides[mate].span = ride.span
    }

    ride.span = if ride.span == :fore { :aft } else { :fore }

    // Joining it to the leg that it arrived on would put it back at that end.
    if has_arrived { return lane.insert(ride) }
  }

  lane.add(ride)
}

// Sends the picked ride from the first stack to the second, perhaps with others going each way.
pub fn Trial.change_two_stacks(edit self, pick: Pick, edit rng: Rng) {
  ride = copy @lanes[0].rides[pick.index]
  roll = rng.float()
  if roll < 0.15 {
    from = if rng.chance(0.5) { ride.from } else { rng.between(0, ride.from) }
    to = if rng.chance(0.5) { ride.to } else { rng.between(ride.to, @leg_count) }
    @trade_all_within(from, to)
  } else if roll < 0.25 {
    while @lanes[0].rides.find_where(other => other.has_same_ports(ride)) is some(index) {
      @lanes[1].add(@cut_out(0, index, 0, @leg_count))
    }
  } else if roll < 0.55 and @lanes[1].pick_similar(ride, edit rng) is some(index) {
    @trade([pick.index, index], edit rng)
  } else {
    @pass_across(0, pick, edit rng)
  }
}

// Passes across a ride that's in the way in this stack. Returns false if it finds none.
pub fn Trial.make_room(edit self, side: Size, edit rng: Rng) -> Bool {
  for _ in 0..3 {
    pick = @lanes[side].pick_suspect(edit rng) else continue
    ride = @lanes[side].rides[pick.index]
    if @moved.has(ride.container) or not ride.can_move() { continue }
    @pass_across(side, pick, edit rng)
    return true
  }

  false
}

// Goes for a defect of the first stack, on one of its legs. Cargo that's aboard then is traded for
// the second stack's, or passed to it. Only the legs that all of that cargo shares change hands, so
// in a full bay this seldom makes a new defect elsewhere.
pub fn Trial.mend(edit self, defect: Defect, leg: Size, is_trade: Bool, edit rng: Rng) {
  suspect = if defect.suspect is :ride(reefer) {
    // Twenties may be what keeps a forty above the plugs.
    twenty = @lanes[0].pick_aboard(leg, edit rng, ride => ride.span != :both)
    if rng.chance(0.5) { twenty else reefer } else { reefer }
  } else {
    @lanes[0].pick_aboard(leg, edit rng, _ => true) else panic("an empty stack has no defects")
  }

  var outgoing: [List<Ride>; 2] = [[@lanes[0].rides[suspect]], []]
  var from = leg, to = defect.end
  if is_trade and @lanes[1].pick_aboard(leg, edit rng, _ => true) is some(index) {
    outgoing[1].push(@lanes[1].rides[index])
    (from, to) = (0, @leg_count)
  }

  takes_levels = outgoing.any(rides => rides.any(ride => ride.span == :both)) or rng.chance(0.5)
  for side in 0..2 {
    span = outgoing[side].first()?.span else continue
    if takes_levels
        and @lanes[side].pick_aboard(leg, edit rng, ride => not ride.span.overlaps(span))
          is some(mate) {
      outgoing[side].push(@lanes[side].rides[mate])
    }

    for ride in outgoing[side] { (from, to) = (max(from, ride.from), min(to, ride.to)) }
  }

  for side in 0..2 {
    for edit ride in outgoing[side] {
      index = @lanes[side].rides.find(ride) else panic("it was picked from this stack")
      ride = @cut_out(side, index, from, to)
    }
  }

  for side in 0..2 {
    for ride in outgoing[side] { @lanes[1 - side].add_at_emptier_end(ride) }
  }
}

// The stacks trade every ride that both begins and ends within these ports.
fn Trial.trade_all_within(edit self, from: Size, to: Size) {
  var outgoing: [List<Ride>; 2] = [[], []]
  for side in 0..2 {
    outgoing[side] = @lanes[side].rides.filter(ride => ride.is_free_within(from, to))
    @lanes[side].rides.retain(ride => not ride.is_free_within(from, to))
  }

  for side in 0..2 {
    for ride in outgoing[side] { @lanes[1 - side].add(ride) }
  }
}

// Trades a ride of each stack, or a forty for two twenties. At times it trades only the legs that
// they share, which leaves each stack exactly as full as it was.
fn Trial.trade(edit self, indexes: [Size; 2], edit rng: Rng) {
  a = copy @lanes[0].rides[indexes[0]]
  b = copy @lanes[1].rides[indexes[1]]
  var from = 0, to = @leg_count
  if rng.chance(split_chance) { (from, to) = (max(a.from, b.from), min(a.to, b.to)) }

  has_forty = a.span == :both or b.span == :both
  var outgoing: [[Ride?; 2]; 2] = [[none, none], [none, none]]
  for side in 0..2 {
    ride = @cut_out(side, indexes[side], from, to)
    outgoing[side][0] = ride
    if has_forty and @lanes[side].pick_mate(ride, edit rng) is some(mate) {
      outgoing[side][1] = @cut_out(side, mate, from, to)
    }
  }

  for side in 0..2 {
    for entry in outgoing[side] {
      if entry is some(ride) { @lanes[1 - side].add_at_emptier_end(ride) }
    }
  }
}

// Moves a ride to the other stack, or at times only the part before or after the picked port. A
// twenty often takes along one from the other end.
fn Trial.pass_across(edit self, side: Size, pick: Pick, edit rng: Rng) {
  var from = 0, to = @leg_count
  if rng.chance(split_chance) {
    if rng.chance(0.5) { from = pick.port } else { to = pick.port }
  }

  ride = @cut_out(side, pick.index, from, to)
  @lanes[1 - side].add_at_emptier_end(ride)
  if ride.span == :both or rng.chance(0.4) { return }
  mate = @cut_out(side, @lanes[side].pick_mate(ride, edit rng) else return, from, to)
  @lanes[1 - side].add_at_emptier_end(mate)
}

fn Trial.cut_out(edit self, side: Size, index: Size, from: Size, to: Size) -> Ride {
  ride = @lanes[side].cut_out(index, from, to)
  @moved.push(ride.container)
  ride
}

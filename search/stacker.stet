// Plays out one stack's voyage, given which containers ride in it and when. It chooses the order
// of loading, counts the restows, and measures how far the stack is from keeping the rules.
import ../core/voyage { Span }
import ./frame { Frame, pile_of }

// A container's stay in one stack, from one port to a later one. A container that has several
// rides is restowed between them, and `is_cut_short` marks all but its last.
//
// A ride with an `arrival_tier` spends leg 0, which is already sailed, in that slot. It can be cut
// short after that leg, but its start can't change.
pub data Ride {
  container: Size,
  from: Size,
  to: Size,
  span: Span,
  weight: Int,
  is_reefer: Bool,
  is_cut_short: Bool = false,
  arrival_tier: Size? = none,
}

// The first port at which the container could go somewhere else.
pub fn Ride.free_from(self) -> Size {
  if @arrival_tier is none { @from } else { 1 }
}

pub fn Ride.can_move(self) -> Bool { @free_from() < @to }

// Says whether all of the ride is between these ports, and could go somewhere else.
pub fn Ride.is_free_within(self, from: Size, to: Size) -> Bool {
  from <= @from and @to <= to and @arrival_tier is none
}

// A stack's rides are kept in this order, which is the order of loading if no plugs interfere.
pub fn Ride.loads_before(self, other: Ride) -> Bool {
  if @arrival_tier is some(tier) and other.arrival_tier is some(above) { return tier < above }
  @from < other.from or (@from == other.from and @to > other.to)
}

pub fn Ride.has_same_ports(self, other: Ride) -> Bool { @from == other.from and @to == other.to }

// Says whether two rides have the same ports, span and need for a plug.
pub fn Ride.is_like(self, other: Ride) -> Bool {
  @has_same_ports(other) and @span == other.span and @is_reefer == other.is_reefer
}

// Says whether one ride begins during the other, and outlasts it.
pub fn Ride.crosses(self, other: Ride) -> Bool {
  @from < other.from < @to < other.to or other.from < @from < other.to < @to
}

pub fn Ride.legs_shared(self, other: Ride) -> Int {
  max(min(@to, other.to) - max(@from, other.from), 0)
}

// Says whether these are one container's rides, and one begins where the other ends.
pub fn Ride.meets(self, other: Ride) -> Bool {
  @container == other.container and (@to == other.from or @from == other.to)
}

// A ride, by its index, that's lifted at this port or that makes another be lifted there.
pub data Lift { ride: Size, port: Size }

// What could be moved to mend a defect: one ride, by its index, or any that's aboard, or any
// twenty.
pub type Suspect = ride(Size) | cargo | twenties

// A rule that's broken from leg `first` until leg `end`, by about `amount` containers. The annealer
// puts up with defects on its way to a plan, so they have a size, and aren't just refused.
// `forties` counts those that stand on uneven twenties, if that's the defect.
pub data Defect { first: Size, end: Size, amount: F64, suspect: Suspect, forties: Size = 0 }

// `lifts` only covers the ports that have a restow.
pub data Score { restows: Int = 0, lifts: List<Lift> = [], defects: List<Defect> = [] }

// `soonest` is the first port at which this ride, or any beneath it, ends.
pub data Entry { ride: Size, soonest: Size }

// Scratch space, which is kept between calls so that scoring doesn't allocate.
pub type Stacker {
  piles: [List<Entry>; 3] = [[], [], []],
  quay: [List<Size>; 3] = [[], [], []],  // for each pile, the rides to load, farthest bound first
  weight: i128 = 0,
}

pub fn Stacker.new() -> Stacker { Stacker {} }

const never_ends: Size = 1 << 56

// Scores the rides. Calls `on_legs(first, end, piles)` with what's in the stack for each run of
// legs.
pub fn Stacker.play(
  edit self,
  frame: Frame,
  rides: [Ride],
  edit score: Score,
  on_legs: fn(Size, Size, [List<Entry>; 3]),
) {
  score.restows = 0
  score.lifts.clear()
  score.defects.clear()

  var next = @arrive(frame, rides)
  var port: Size = rides.first().map(ride => ride.free_from()) else never_ends
  while port != never_ends {
    restows_before = score.restows
    lifts_before = score.lifts.size
    for span in [Span.both, Span.fore, Span.aft] {
      while @piles[pile_of(span)].last()?.soonest == port { @lift(rides, span, port, edit score) }
    }

    while next < rides.size and rides[next].from == port {
      // A twenty can't go on a forty, so the forties all come off.
      if rides[next].span != :both and not @piles[pile_of(:both)].is_empty() {
        score.lifts.push(Lift { ride: next, port })
        while not @piles[pile_of(:both)].is_empty() { @lift(rides, :both, port, edit score) }
      }

      @add_to_quay(rides, next)
      next += 1
    }

    for span in [Span.fore, Span.aft, Span.both] { @load(frame, rides, span, port, edit score) }
    if score.restows == restows_before { score.lifts.truncate(lifts_before) }

    next_port = min(@soonest(:both), if next < rides.size { rides[next].from } else { never_ends })
    if next_port != never_ends {
      @find_defects(frame, port, next_port, edit score.defects)
      on_legs(port, next_port, @piles)
    }

    port = next_port
  }
}

// Stacks the rides that are aboard on arrival, and returns how many there are.
fn Stacker.arrive(edit self, frame: Frame, rides: [Ride]) -> Size {
  for index, ride in rides {
    tier = ride.arrival_tier else return index

    // A reefer without a plug has to come off at once.
    leaves = if ride.is_reefer and not frame.has_plug(tier, ride.span) {
      ride.free_from()
    } else {
      ride.to
    }

    soonest = min(@soonest(ride.span), leaves)
    @piles[pile_of(ride.span)].push(Entry { ride: index, soonest })
    @weight += ride.weight
  }

  rides.size
}

// Takes the top container off a pile. It waits on the quay unless its ride ends here.
fn Stacker.lift(edit self, rides: [Ride], span: Span, port: Size, edit score: Score) {
  index = (@piles[pile_of(span)].pop() else panic("the pile isn't empty")).ride
  @weight -= rides[index].weight
  score.lifts.push(Lift { ride: index, port })
  if rides[index].to == port {
    score.restows += Int(rides[index].is_cut_short)
  } else {
    score.restows += 1
    @add_to_quay(rides, index)
  }
}

// Lifts containers off a pile until its reefers on the quay can reach plugs, if that's possible.
fn Stacker.uncover_plugs(
  edit self,
  frame: Frame,
  rides: [Ride],
  span: Span,
  port: Size,
  edit score: Score,
) {
  pile = pile_of(span)
  waiting = @quay[pile].find_where(index => rides[index].is_reefer) else return
  floor = @level(span)
  var missing = @quay[pile].count(index => rides[index].is_reefer)
    - frame.plugs_between(floor, floor + @quay[pile].size, span)
  var lifts = 0
  for entry in reverse @piles[pile] {
    if missing <= 0 { break }
    lifts += 1
    missing += Int(rides[entry.ride].is_reefer) - Int(frame.has_plug(floor - lifts, span))
  }

  if missing > 0 or lifts == 0 { return }
  score.lifts.push(Lift { ride: @quay[pile][waiting], port })
  for _ in 0..lifts { @lift(rides, span, port, edit score) }
}

fn Stacker.add_to_quay(edit self, rides: [Ride], index: Size) {
  edit waiting = @quay[pile_of(rides[index].span)]
  var at = waiting.size
  waiting.push(index)
  while at > 0 and rides[waiting[at - 1]].to < rides[index].to {
    waiting.swap(at - 1, at)
    at -= 1
  }
}

// Loads a pile with the farthest bound lowest, except where that would leave a reefer unplugged.
fn Stacker.load(edit self, frame: Frame, rides: [Ride], span: Span, port: Size, edit score: Score) {
  pile = pile_of(span)
  if @quay[pile].is_empty() { return }
  @uncover_plugs(frame, rides, span, port, edit score)

  count = @quay[pile].size
  floor = @level(span)
  var soonest = @soonest(span), reefers = @quay[pile].count(index => rides[index].is_reefer)
  var plugs = if reefers > 0 { frame.plugs_between(floor, floor + count, span) } else { 0 }
  for at in 0..count {
    if reefers > 0 {
      has_plug = frame.has_plug(floor + at, span)
      if reefers >= plugs or not has_plug { bring_forward(edit @quay[pile][at..], rides, has_plug) }
      plugs -= Int(has_plug)
      if rides[@quay[pile][at]].is_reefer {
        reefers -= 1
        if not has_plug {
          score.defects.push(@plug_defect(frame, rides, @quay[pile][at], port))
        }
      }
    }

    index = @quay[pile][at]
    soonest = min(soonest, rides[index].to)
    @piles[pile].push(Entry { ride: index, soonest })
    @weight += rides[index].weight
  }

  @quay[pile].clear()
}

// Moves the first reefer, or else the first dry container, to the front, if there is one.
fn bring_forward(edit waiting: [Size], rides: [Ride], is_reefer: Bool) {
  found = waiting.find_where(index => rides[index].is_reefer == is_reefer) else return
  for at in reverse 0..found { waiting.swap(at, at + 1) }
}

// Twenties under a forty can keep it above all the plugs. Its defect then shrinks with each twenty
// that's taken away, so that a search can tell that it's getting closer.
fn Stacker.plug_defect(self, frame: Frame, rides: [Ride], index: Size, port: Size) -> Defect {
  twenties = @piles[pile_of(:fore)].size + @piles[pile_of(:aft)].size
  surplus = if rides[index].span == :both {
    max(twenties - 2 * (frame.plugs.size - 1), 0)
  } else {
    0
  }

  Defect {
    first: port,
    end: rides[index].to,
    amount: 1.0 + 0.2 * F64(surplus),
    suspect: :ride(index),
  }
}

fn Stacker.find_defects(self, frame: Frame, first: Size, end: Size, edit defects: List<Defect>) {
  [fore, aft, forties] = @piles
  room = frame.height - forties.size
  cells_over = max(fore.size - room, 0) + max(aft.size - room, 0)
  if cells_over > 0 {
    defects.push(Defect { first, end, amount: 0.7 * F64(cells_over), suspect: :cargo })
  }

  if @weight > frame.max_weight {
    // The excess is measured in containers of the average weight. Even a small one has to count.
    average = F64(@weight) / F64(fore.size + aft.size + forties.size)
    amount = 0.3 + F64(@weight - frame.max_weight) / average
    defects.push(Defect { first, end, amount, suspect: :cargo })
  }

  if not forties.is_empty() and fore.size != aft.size {
    amount = F64((fore.size - aft.size).abs())
    defects.push(Defect { first, end, amount, suspect: :twenties, forties: forties.size })
  }
}

// The tier that the pile's next container would have.
fn Stacker.level(self, span: Span) -> Int {
  @piles[pile_of(span)].size + if span == :both { @twenties_height() } else { 0 }
}

fn Stacker.twenties_height(self) -> Int {
  max(@piles[pile_of(:fore)].size, @piles[pile_of(:aft)].size)
}

// The first port at which any ride ends that's beneath a new container on this span.
fn Stacker.soonest(self, span: Span) -> Size {
  var soonest = never_ends
  for other in [Span.fore, Span.aft, Span.both] {
    if span.overlaps(other) and @piles[pile_of(other)].last() is some(top) {
      soonest = min(soonest, top.soonest)
    }
  }

  soonest
}

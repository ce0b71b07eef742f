// Plays out one stack's voyage, given which containers ride in it and when. It chooses the order
// of loading, counts the restows, and measures how far the stack is from keeping the rules.
import /core/voyage { Span }
import ./frame { Frame, pile_of }

// A container's stay in one stack, from one port to a later one. A container that has several
// rides is restowed between them, and `is_cut_short` marks all but its last.
pub data Ride {
  container: Size,
  from: Size,
  to: Size,
  span: Span,
  weight: Int,
  is_reefer: Bool,
  is_cut_short: Bool = false,
}

// A stack's rides are kept in this order, which is the order of loading if no plugs interfere.
pub fn Ride.loads_before(self, other: Ride) -> Bool {
  @from < other.from or (@from == other.from and @to > other.to)
}

// What to move to mend a score: one ride, by its index, or any ride or any twenty on a leg.
pub type Suspect = ride(Size) | cargo(leg: Size) | twenties(leg: Size)

// `faults` is about how many containers break a rule, added up over the legs.
pub data Score {
  restows: Int = 0,
  faults: Int = 0,
  restow_suspects: List<Suspect> = [],
  fault_suspects: List<Suspect> = [],
}

// `soonest` is the first port at which this ride, or any beneath it, ends.
pub data Entry { ride: Size, soonest: Size }

// Scratch space, which is kept between calls so that scoring doesn't allocate.
pub type Stacker {
  piles: [List<Entry>; 3] = [[], [], []],
  quay: [List<Size>; 3] = [[], [], []],  // for each pile, the rides to load, farthest bound first
  weight: i128 = 0,
}

pub fn Stacker.new() -> Stacker { Stacker {} }

const never_ends: Size = 1 << 56

// Scores the rides. Calls `on_legs(first, end, piles)` with what's in the stack for each run of
// legs.
pub fn Stacker.play(
  edit self,
  frame: Frame,
  rides: [Ride],
  edit score: Score,
  on_legs: fn(Size, Size, [List<Entry>; 3]),
) {
  score.restows = 0
  score.faults = 0
  score.restow_suspects.clear()
  score.fault_suspects.clear()

  var next: Size = 0, port = rides.first()?.from else never_ends
  while port != never_ends {
    restows_before = score.restows
    suspects_before = score.restow_suspects.size
    for span in [Span.both, Span.fore, Span.aft] { @lift(rides, span, port, edit score) }

    while next < rides.size and rides[next].from == port {
      // A twenty can't go on a forty, so the forties all come off.
      if rides[next].span != :both and not @piles[pile_of(:both)].is_empty() {
        score.restow_suspects.push(:ride(next))
        @lift(rides, :both, never_ends, edit score)
      }

      @add_to_quay(rides, next)
      next += 1
    }

    if score.restows == restows_before { score.restow_suspects.truncate(suspects_before) }
    for span in [Span.fore, Span.aft, Span.both] { @load(frame, rides, span, edit score) }

    next_port = min(@soonest(:both), if next < rides.size { rides[next].from } else { never_ends })
    if next_port != never_ends {
      score.faults += @count_faults(frame, port, edit score) * (next_port - port)
      on_legs(port, next_port, @piles)
    }

    port = next_port
  }
}

// Takes off each container of the pile that has to be off by this port. With `never_ends`, that's
// all of them.
fn Stacker.lift(edit self, rides: [Ride], span: Span, port: Size, edit score: Score) {
  while @piles[pile_of(span)].last() is some(top) and top.soonest <= port {
    index = top.ride
    _ = @piles[pile_of(span)].pop()
    @weight -= rides[index].weight
    score.restow_suspects.push(:ride(index))
    if rides[index].to == port {
      score.restows += Int(rides[index].is_cut_short)
    } else {
      score.restows += 1
      @add_to_quay(rides, index)
    }
  }
}

fn Stacker.add_to_quay(edit self, rides: [Ride], index: Size) {
  edit waiting = @quay[pile_of(rides[index].span)]
  var at = waiting.size
  waiting.push(index)
  while at > 0 and rides[waiting[at - 1]].to < rides[index].to {
    waiting.swap(at - 1, at)
    at -= 1
  }
}

// Loads a pile with the farthest bound lowest, except where that would leave a reefer unplugged.
fn Stacker.load(edit self, frame: Frame, rides: [Ride], span: Span, edit score: Score) {
  pile = pile_of(span)
  count = @quay[pile].size
  if count == 0 { return }

  floor = @piles[pile].size + if span == :both { @twenties_height() } else { 0 }
  var soonest = @soonest(span), reefers = @quay[pile].count(index => rides[index].is_reefer)
  var plugs = if reefers > 0 { frame.plugs_between(floor, floor + count, span) } else { 0 }
  for at in 0..count {
    if reefers > 0 {
      has_plug = frame.has_plug(floor + at, span)
      if reefers >= plugs or not has_plug { bring_forward(edit @quay[pile][at..], rides, has_plug) }
      plugs -= Int(has_plug)
      if rides[@quay[pile][at]].is_reefer {
        reefers -= 1
        if not has_plug {
          score.faults += 1
          score.fault_suspects.push(:ride(@quay[pile][at]))
        }
      }
    }

    index = @quay[pile][at]
    soonest = min(soonest, rides[index].to)
    @piles[pile].push(Entry { ride: index, soonest })
    @weight += rides[index].weight
  }

  @quay[pile].clear()
}

// Moves the first reefer, or else the first dry container, to the front, if there is one.
fn bring_forward(edit waiting: [Size], rides: [Ride], is_reefer: Bool) {
  found = waiting.find_where(index => rides[index].is_reefer == is_reefer) else return
  for at in reverse 0..found { waiting.swap(at, at + 1) }
}

fn Stacker.count_faults(self, frame: Frame, leg: Size, edit score: Score) -> Int {
  [fore, aft, forties] = @piles
  too_high = max(@twenties_height() + forties.size - frame.height, 0)
  uneven = if forties.is_empty() { 0 } else { (fore.size - aft.size).abs() }
  var too_heavy = 0
  if @weight > frame.max_weight {
    // The excess, in containers of the average weight.
    count = fore.size + aft.size + forties.size
    too_heavy = 1 + Int((@weight - frame.max_weight) * i128(count) / @weight)
  }

  if too_high + too_heavy > 0 { score.fault_suspects.push(:cargo(leg)) }
  if uneven > 0 { score.fault_suspects.push(:twenties(leg)) }
  too_high + uneven + too_heavy
}

fn Stacker.twenties_height(self) -> Int {
  max(@piles[pile_of(:fore)].size, @piles[pile_of(:aft)].size)
}

// The first port at which any ride ends that's beneath a new container on this span.
fn Stacker.soonest(self, span: Span) -> Size {
  var soonest = never_ends
  for other in [Span.fore, Span.aft, Span.both] {
    if span.overlaps(other) and @piles[pile_of(other)].last() is some(top) {
      soonest = min(soonest, top.soonest)
    }
  }

  soonest
}

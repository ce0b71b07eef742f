// Finds good plans for voyages of any size, by simulated annealing. It proves nothing.
//
// Its state says which stack each container rides in, and a change passes some rides between two
// stacks. The state may break rules on the way, at a price that rises for as long as it does.
// style.stet says how the search differs from an empty bay, from an arrival and in a hurry.
//
// It numbers ports and legs from the leg that the ship arrives on, if there is one.
import random
import ../core/rules { Stowage }
import ../core/voyage { Arrival, Slot, Span, Voyage }
import ./budget { Budget }
import ./crane { Draft }
import ./frame { Frame, pile_of }
import ./lane { Lane }
import ./prices { Prices }
import ./stacker { Ride, Score, Stacker }
import ./style { Style }
import ./trial { Trial }

const changes_per_stack = 10  // between adjustments of the prices
const longest_chain = 3
const trading_chance = 0.8  // how often a change that mends a defect takes cargo back in return

// An attempt is given up after this many cycles of the prices in a row that don't improve on it. So
// with steady prices, the first is the only one.
const most_idle_cycles = 3

// The search from one placing of the cargo. Its first cycles settle where most of it goes.
data Attempt { is_first: Bool, fewest_restows: Int? = none, idle_cycles: Int = 0 }

pub type Annealer {
  style: Style,
  frames: List<Frame>,
  leg_count: Size,
  legs_sailed: Size,  // 1 after an arrival, or 0 at the voyage's first port
  container_count: Size,
  cargo_count: Size,  // leaves out the containers that were discharged earlier
  arrived: List<Lane>,
  to_load: List<Ride>,  // from last to first
  attempt: Attempt = Attempt { is_first: true },
  unplaced: List<Ride> = [],
  last_placed: (Ride, Size)? = none,  // with its stack
  lanes: List<Lane>,
  prices: Prices,
  trial: Trial,
  stacker: Stacker = Stacker.new(),
  rng: random.Rng = random.new(1),
  budget: Budget = Budget { steps: 0 },
  restows: Int = 0,
  defects: Int = 0,
  best: List<Lane> = [],  // the best state so far that had no defects
  best_restows: Int? = none,
}

pub fn Annealer.new(voyage: Voyage, arrival: Arrival) -> Annealer {
  require not voyage.stacks.is_empty()
    or voyage.containers.all(container => container.destination < arrival.port)

  legs_sailed = min(arrival.port, 1)
  skipped = arrival.port - legs_sailed
  leg_count = voyage.leg_count() - skipped
  var to_load = List<Ride>(), arrived = List.filled(voyage.stacks.size, Lane {})
  for i, container in voyage.containers {
    if container.destination < arrival.port { continue }
    ride = Ride {
      container: i,
      from: max(container.origin - skipped, 0),
      to: container.destination - skipped,
      span: if container.length == :forty { :both } else { :fore },
      weight: container.weight,
      is_reefer: container.is_reefer,
    }

    if arrival.stowage[i] is some(slot) {
      arrived[slot.stack].insert(Ride { ..ride, span: slot.span, arrival_tier: slot.tier })
    } else {
      to_load.push(ride)
    }
  }

  chosen = if arrival.port == 0 { style.from_empty } else { style.from_arrival }
  to_load.sort_by(ride => (-ride.from, ride.to, ride.span != :both, ride.is_reefer))
  if chosen.places_reefers_first { to_load.sort_by(ride => ride.is_reefer) }
  var annealer = Annealer {
    style: chosen,
    frames: frame.frames_of(voyage),
    leg_count,
    legs_sailed,
    container_count: voyage.containers.size,
    cargo_count: to_load.size + arrived.sum(lane => lane.rides.size),
    arrived,
    to_load,
    lanes: List.filled(voyage.stacks.size, Lane {}),
    prices: Prices.new(chosen.tariff, voyage.stacks.size, leg_count),
    trial: Trial { leg_count },
  }

  annealer.unload()
  annealer
}

// Leaves only what arrived in the stacks, where it arrived.
fn Annealer.unload(edit self) {
  @unplaced = @to_load
  for s in 0..@lanes.size {
    @trial.begin(0, @arrived[s].rides)
    _ = @rescore(0, s)
    @keep(0, s)
  }
}

// Heats the state and cools it again over this many steps. It stops early at `target` restows.
pub fn Annealer.run(edit self, steps: Int, target: Size) {
  @budget = Budget { steps }
  @note_if_best()
  while not @has_reached(target) and @budget.spend(1) {
    if not @unplaced.is_empty() {
      @place_next()
      @note_if_best()
      continue
    }

    left = F64(@budget.steps) / F64(steps)
    temperature = @style.coldest * (@style.hottest / @style.coldest).pow(left)
    for _ in 0..changes_per_stack * @lanes.size {
      if @defects > 0 and @happens(@style.mending_chance) {
        @try_mending(temperature)
      } else {
        @try_change(temperature)
      }
    }

    @adjust_prices()
  }
}

// Returns a copy that has spent these steps on mending defects, whatever that cost in restows. This
// one is left alone, since it will find better plans if it's given time.
pub fn Annealer.hurried(self, steps: Int) -> Annealer {
  var hurried = Annealer { ..self, style: @style.hurried() }
  hurried.reset_prices()
  hurried.run(steps, 0)
  hurried
}

fn Annealer.reset_prices(edit self) { @prices = Prices.new(@style.tariff, @lanes.size, @leg_count) }

// Draws no random number for what's certain either way, so a step that a style leaves out has no
// effect on its other choices.
fn Annealer.happens(edit self, chance: F64) -> Bool {
  chance > 0.0 and (chance >= 1.0 or @rng.chance(chance))
}

fn Annealer.has_reached(self, target: Size) -> Bool {
  @best_restows is some(restows) and restows <= target
}

// Puts the next container, or pair of twenties, in the stack where it costs least.
fn Annealer.place_next(edit self) {
  first = @unplaced.pop() else panic("a container is left to place")
  var group: List<Ride> = [first]
  if first.span != :both and @unplaced.last() is some(next) {
    if next.span != :both and next.has_same_ports(first) {
      group.push(Ride { ..next, span: :aft })
      _ = @unplaced.pop()
    }
  }

  // The stacks that were passed over for the last container are unlikely to suit one just like it.
  // Otherwise a later attempt looks in a new order, so that it doesn't repeat the first.
  start = if @last_placed is some((ride, s)) and ride.is_like(first) {
    s
  } else if @attempt.is_first {
    0
  } else {
    @rng.below(@lanes.size)
  }

  var cheapest = F64.infinity(), chosen = 0
  for offset in 0..@lanes.size {
    s = (start + offset) % @lanes.size
    cost = @try_adding(s, group)
    if cost < cheapest { (cheapest, chosen) = (cost, s) }
    if cost <= 0.0 { break }
  }

  _ = @try_adding(chosen, group)
  @keep(0, chosen)
  @last_placed = (first, chosen)
}

fn Annealer.try_adding(edit self, s: Size, rides: [Ride]) -> F64 {
  @trial.begin(0, @lanes[s].rides)
  for ride in rides { @trial.lanes[0].add_at_emptier_end(ride) }
  @rescore(0, s)
}

// Makes a random change. While that costs too much, it passes across whatever seems to be in the
// way, since in a full bay nothing can move unless something else makes room.
fn Annealer.try_change(edit self, temperature: F64) {
  _ = @budget.spend(20)
  a = @pick_stack()
  if @lanes[a].rides.is_empty() { return }
  suspect = if @happens(@style.suspect_chance) { @lanes[a].pick_suspect(edit @rng) } else { none }
  pick = suspect else @lanes[a].pick_any(edit @rng)
  ride = copy @lanes[a].rides[pick.index]
  if not ride.can_move() { return }
  if ride.arrival_tier is not none and @happens(@style.staying_chance) { return }
  var b = @pick_target(ride.is_reefer)
  if a != b and @happens(@style.aiming_chance) { b = @aim(ride, a) }
  allowance = @draw_allowance(temperature)

  @trial.begin(0, @lanes[a].rides)
  if a == b {
    @trial.change_one_stack(pick, edit @rng)
    if @rescore(0, a) > allowance { return }
    @keep(0, a)
    return @note_if_best()
  }

  @trial.begin(1, @lanes[b].rides)
  @trial.change_two_stacks(pick, edit @rng)

  // While defects are cheap, cargo flows without a chain. A stubborn defect may need one.
  links = if @prices.are_climbing() { 1 } else { longest_chain }
  for link in 1..=links {
    costs = [@rescore(0, a), @rescore(1, b)]
    if costs[0] + costs[1] <= allowance { return @keep_both(a, b) }
    if link == links or not @trial.make_room(Int(costs[1] > costs[0]), edit @rng) { return }
  }
}

// Goes for one defect, and changes only the legs around it.
fn Annealer.try_mending(edit self, temperature: F64) {
  _ = @budget.spend(20)
  a = @next_defective_stack(@rng.below(@lanes.size))
  defect = @rng.choice(@lanes[a].score.defects) else panic("the stack has a defect")
  leg = @rng.between(defect.first, defect.end - 1)
  is_trade = @rng.chance(trading_chance)
  b = if is_trade { @rng.below(@lanes.size) } else { @pick_roomy(leg) }
  if a == b { return }
  @trial.begin(0, @lanes[a].rides)
  @trial.begin(1, @lanes[b].rides)
  @trial.mend(defect, leg, is_trade, edit @rng)
  if @rescore(0, a) + @rescore(1, b) <= @draw_allowance(temperature) { @keep_both(a, b) }
}

// How much a change may cost, and still be kept.
fn Annealer.draw_allowance(edit self, temperature: F64) -> F64 {
  -temperature * (1.0 - @rng.float()).ln()
}

// Favors the stacks that have defects, and then those that have restows.
fn Annealer.pick_stack(edit self) -> Size {
  start = @rng.below(@lanes.size)
  if @defects > 0 and @happens(@style.defective_stack_chance) {
    return @next_defective_stack(start)
  }

  if @lanes[start].score.restows > 0 { start } else { @rng.below(@lanes.size) }
}

// Looks from this stack on, and then from the first.
fn Annealer.next_defective_stack(self, start: Size) -> Size {
  for offset in 0..@lanes.size {
    s = (start + offset) % @lanes.size
    if not @lanes[s].score.defects.is_empty() { return s }
  }

  panic("some stack has a defect")
}

// Favors the stacks that have plugs, if they're wanted.
fn Annealer.pick_target(edit self, wants_plugs: Bool) -> Size {
  for _ in 0..4 {
    s = @rng.below(@lanes.size)
    if not wants_plugs or not @frames[s].plugs.is_empty() { return s }
  }

  @rng.below(@lanes.size)
}

// Favors the stacks that have the most room on this leg.
fn Annealer.pick_roomy(edit self, leg: Size) -> Size {
  start = @rng.below(@lanes.size)
  var most = Int.min_value(), chosen = start
  for offset in 0..@rng.between(1, @lanes.size) {
    s = (start + offset) % @lanes.size
    _ = @budget.spend(2 + @lanes[s].rides.size / 4)
    room = 2 * @frames[s].height - @lanes[s].cells_used(leg)
    if room > most { (most, chosen) = (room, s) }
  }

  chosen
}

// Favors the other stacks where the ride would cross none.
fn Annealer.aim(edit self, ride: Ride, from: Size) -> Size {
  for _ in 0..10 {
    s = @pick_target(ride.is_reefer)
    _ = @budget.spend(2 + @lanes[s].rides.size / 8)
    if s != from and not @lanes[s].rides.any(other => other.crosses(ride)) { return s }
  }

  @pick_target(ride.is_reefer)
}

// Scores one side of the trial, and returns how much more it costs than stack s does now.
fn Annealer.rescore(edit self, side: Size, s: Size) -> F64 {
  edit lane = @trial.lanes[side]
  @stacker.play(@frames[s], lane.rides, edit lane.score, (_, _, _) => {})
  _ = @budget.spend(10 + 3 * (lane.rides.size + lane.score.restows))
  @prices.cost_of(s, lane.score) - @prices.cost_of(s, @lanes[s].score)
}

fn Annealer.adjust_prices(edit self) {
  _ = @budget.spend(@lanes.size * @leg_count / 4)
  if @defects == 0 and @restows < (@attempt.fewest_restows else Int.max_value()) {
    @attempt = Attempt { ..@attempt, fewest_restows: @restows, idle_cycles: 0 }
  }

  if @prices.adjust(@lanes) == :cycle_ended { @end_cycle() }
}

fn Annealer.end_cycle(edit self) {
  @attempt.idle_cycles += 1
  if @attempt.idle_cycles <= most_idle_cycles { return }
  @attempt = Attempt { is_first: false }
  @reset_prices()
  @unload()
}

fn Annealer.keep(edit self, side: Size, s: Size) {
  @restows += @trial.lanes[side].score.restows - @lanes[s].score.restows
  @defects += @trial.lanes[side].score.defects.size - @lanes[s].score.defects.size
  swap(edit @lanes[s], edit @trial.lanes[side])
}

fn Annealer.keep_both(edit self, a: Size, b: Size) {
  @keep(0, a)
  @keep(1, b)
  @note_if_best()
}

fn Annealer.note_if_best(edit self) {
  if @defects > 0 or not @unplaced.is_empty() or @has_reached(@restows) { return }
  @best = @lanes
  @best_restows = @restows
  _ = @budget.spend(@cargo_count)
}

// Returns the best plan so far, if any has kept the rules.
pub fn Annealer.best_draft(self) -> Draft? {
  if @best_restows is none { none } else { @draft_of(@best)[@legs_sailed..] }
}

// A stowage that keeps the rules in all but these stacks.
pub data RoughLeg { stowage: Stowage, defective_stacks: List<Size> = [] }

// Returns the present state of each leg ahead, or nothing if some cargo isn't placed yet.
pub fn Annealer.rough_legs(self) -> List<RoughLeg> {
  if not @unplaced.is_empty() { return [] }
  var legs = @draft_of(@lanes).map(stowage => RoughLeg { stowage })
  for s, lane in @lanes {
    for defect in lane.score.defects {
      for edit leg in legs[defect.first..defect.end] { leg.defective_stacks.push_unique(s) }
    }
  }

  legs[@legs_sailed..]
}

fn Annealer.draft_of(self, lanes: [Lane]) -> Draft {
  empty: Stowage = List.filled(@container_count, none)
  var draft = List.filled(@leg_count, empty), stacker = Stacker.new(), score = Score {}
  for s, lane in lanes {
    stacker.play(@frames[s], lane.rides, edit score, (first, end, piles) => {
      for span in Span.all {
        floor = if span == :both { piles[pile_of(:fore)].size } else { 0 }
        for at, entry in piles[pile_of(span)] {
          slot = Slot { stack: s, tier: floor + at, span }
          for leg in first..end { draft[leg][lane.rides[entry.ride].container] = slot }
        }
      }
    })
  }

  draft
}

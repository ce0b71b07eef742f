// What the annealer pays for a defect, in restows. One that lasts grows dearer, until it's worth
// mending or passing on to another stack. style.stet has the tariffs. The numbers here were tuned
// on generated voyages, and only affect quality.
import ./lane { Lane }
import ./stacker { Defect, Score }

pub data Tariff {
  first_price: F64,        // of a defect of one container, on one leg
  plug_factor: F64 = 1.0,  // how many times over an unplugged reefer counts

  // An odd twenty needs a stack with no forties. Each one that's left adds this much to the defect,
  // so that the search can tell that it's getting closer.
  forty_amount: F64 = 0.0,

  growth: Growth,
}

// How much a defect's price rises at each adjustment that it outlasts.
pub type Growth = steady(rise: F64) | in_cycles(Cycle)

// Under steady growth, every price also sinks by this fraction of the way to the lowest.
const price_decay = 0.001
const lowest_price = 0.5

// In a cycle, defects grow dearer ever faster until there are none. Then all the prices start
// again, with a slower cycle. `rise` grows by the fraction `pace` at each adjustment.
pub data Cycle { pace: F64, rise: F64 = 0.008, last_rise: F64? = none }

pub const first_cycle = Cycle { pace: 0.015 }

const highest_rise = 6.0
const slowing = 0.8
const lingering = 3.7  // A cycle ends when its rise is this many times what first left no defects.
const restow_rise = 0.05
const restow_decay = 0.002

pub type Prices {
  tariff: Tariff,               // with the cycle that's under way, if it has cycles
  of_defects: List<List<F64>>,  // in each stack on each leg
  of_restows: List<F64>,        // in each stack
}

pub fn Prices.new(tariff: Tariff, stack_count: Size, leg_count: Size) -> Prices {
  Prices {
    tariff,
    of_defects: List.filled(stack_count, List.filled(leg_count, tariff.first_price)),
    of_restows: List.filled(stack_count, 1.0),
  }
}

pub fn Prices.cost_of(self, s: Size, score: Score) -> F64 {
  var cost = @of_restows[s] * F64(score.restows)
  prices = @of_defects[s]
  for defect in score.defects {
    amount = @tariff.amount_of(defect)
    for leg in defect.first..defect.end { cost += amount * prices[leg] }
  }

  cost
}

fn Tariff.amount_of(self, defect: Defect) -> F64 {
  factor = if defect.suspect is :ride(_) { @plug_factor } else { 1.0 }
  factor * defect.amount + @forty_amount * F64(defect.forties)
}

// Says whether a cycle is under way, and can still make defects dearer faster.
pub fn Prices.are_climbing(self) -> Bool {
  @tariff.growth is :in_cycles(cycle) and cycle.rise < highest_rise
}

pub type Adjustment = raised | cycle_ended

pub fn Prices.adjust(edit self, lanes: [Lane]) -> Adjustment {
  match @tariff.growth {
    :steady(rise) => {
      @raise_defects(lanes, rise, price_decay)
      :raised
    }
    :in_cycles(cycle) => @advance(cycle, lanes)
  }
}

fn Prices.advance(edit self, cycle: Cycle, lanes: [Lane]) -> Adjustment {
  @raise_defects(lanes, min(cycle.rise, highest_rise), 0.0)
  @raise_restows(lanes)

  var next = cycle
  if next.last_rise is none and lanes.all(lane => lane.score.defects.is_empty()) {
    next.last_rise = cycle.rise * lingering
  }

  next.rise = min(cycle.rise * (1.0 + cycle.pace), next.last_rise else highest_rise)
  if next.last_rise is some(last) and next.rise >= last {
    slower = Tariff { ..@tariff, growth: :in_cycles(Cycle { pace: cycle.pace * slowing }) }
    self = Prices.new(slower, lanes.size, @of_defects[0].size)
    return :cycle_ended
  }

  @tariff.growth = :in_cycles(next)
  :raised
}

fn Prices.raise_defects(edit self, lanes: [Lane], rise: F64, decay: F64) {
  for s, lane in lanes {
    for edit price in @of_defects[s] { price -= (price - lowest_price) * decay }
    for defect in lane.score.defects {
      for leg in defect.first..defect.end { @of_defects[s][leg] += rise }
    }
  }
}

// In a cycle, a restow that lasts grows dearer too, or each defect would end up as one.
fn Prices.raise_restows(edit self, lanes: [Lane]) {
  for s, lane in lanes {
    @of_restows[s] -= (@of_restows[s] - 1.0) * restow_decay
    if lane.score.restows > 0 { @of_restows[s] += restow_rise }
  }
}

// What the annealer pays for a broken rule, in restows. A defect that lasts grows dearer, until
// it's worth mending or passing on to another stack.
//
// After an arrival, dear defects would be mended by digging into the cargo that's aboard, which is
// seldom undone. So there the prices go in cycles. Defects start almost free, which lets cargo flow
// between full stacks, and grow dearer ever faster until there are none. Each cycle is slower than
// the last. The numbers were tuned on generated voyages, and only affect quality.
import ./lane { Lane }
import ./stacker { Score }

const first_price = 4.0
const lowest_price = 0.5
const price_rise = 0.3
const price_decay = 0.001

const hurried_first_price = 30.0
const hurried_price_rise = 3.0

// An odd twenty needs a stack with no forties. In a hurry, each one that's left adds this much to
// the defect, so that the search can tell that it's getting closer.
const hurried_forty_amount = 0.3

const cycle_first_price = 0.04
const cycle_first_rise = 0.008
const cycle_highest_rise = 6.0
const cycle_plug_factor = 20.0  // Plugs are settled first, since the rest has to fit around them.
const first_pace = 0.015
const slowing = 0.8
const lingering = 3.7  // A cycle ends when its rise is this many times what first left no defects.
const restow_rise = 0.05
const restow_decay = 0.002

// `rise` grows by the fraction `pace` at each adjustment.
data Cycle { pace: F64, rise: F64 = cycle_first_rise, last_rise: F64? = none }

pub type Prices {
  of_defects: List<List<F64>>,  // in each stack on each leg
  of_restows: List<F64>,        // in each stack
  cycle: Cycle?,
  is_hurried: Bool = false,
}

pub fn Prices.new(stack_count: Size, leg_count: Size, has_cycles: Bool) -> Prices {
  starting(stack_count, leg_count, if has_cycles { Cycle { pace: first_pace } } else { none })
}

// Defects are dear in every stack from the start. Otherwise one would be mended by making several
// where they're still cheap.
pub fn Prices.hurried(stack_count: Size, leg_count: Size) -> Prices {
  of_defects = List.filled(stack_count, List.filled(leg_count, hurried_first_price))
  Prices { ..starting(stack_count, leg_count, none), of_defects, is_hurried: true }
}

fn starting(stack_count: Size, leg_count: Size, cycle: Cycle?) -> Prices {
  price = if cycle is none { first_price } else { cycle_first_price }
  Prices {
    of_defects: List.filled(stack_count, List.filled(leg_count, price)),
    of_restows: List.filled(stack_count, 1.0),
    cycle,
  }
}

pub fn Prices.cost_of(self, s: Size, score: Score) -> F64 {
  var cost = @of_restows[s] * F64(score.restows)
  prices = @of_defects[s]
  for defect in score.defects {
    is_dearer = @cycle is not none and defect.suspect is :ride(_)
    var amount = if is_dearer { cycle_plug_factor * defect.amount } else { defect.amount }
    if @is_hurried { amount += hurried_forty_amount * F64(defect.forties) }
    for leg in defect.first..defect.end { cost += amount * prices[leg] }
  }

  cost
}

// Says whether a cycle is under way, and can still make defects dearer faster.
pub fn Prices.are_climbing(self) -> Bool {
  @cycle is some(cycle) and cycle.rise < cycle_highest_rise
}

pub type Adjustment = raised | cycle_ended

pub fn Prices.adjust(edit self, lanes: [Lane]) -> Adjustment {
  var cycle = @cycle else {
    @raise(lanes, if @is_hurried { hurried_price_rise } else { price_rise }, price_decay)
    return :raised
  }

  @raise(lanes, min(cycle.rise, cycle_highest_rise), 0.0)

  // A restow that lasts grows dearer too, or each defect would end up as one.
  for s, lane in lanes {
    @of_restows[s] -= (@of_restows[s] - 1.0) * restow_decay
    if lane.score.restows > 0 { @of_restows[s] += restow_rise }
  }

  if cycle.last_rise is none and lanes.all(lane => lane.score.defects.is_empty()) {
    cycle.last_rise = cycle.rise * lingering
  }

  cycle.rise = min(cycle.rise * (1.0 + cycle.pace), cycle.last_rise else cycle_highest_rise)
  @cycle = cycle
  if cycle.last_rise is some(last) and cycle.rise >= last {
    self = starting(lanes.size, @of_defects[0].size, Cycle { pace: cycle.pace * slowing })
    return :cycle_ended
  }

  :raised
}

fn Prices.raise(edit self, lanes: [Lane], rise: F64, decay: F64) {
  for s, lane in lanes {
    for edit price in @of_defects[s] { price -= (price - lowest_price) * decay }
    for defect in lane.score.defects {
      for leg in defect.first..defect.end { @of_defects[s][leg] += rise }
    }
  }
}

// Gets some draft, however poor, when the annealer has none. It tries three things in order, and
// each is likely to cost more restows than the last:
//
// 1. A hurried copy of the annealer goes for the defects.
// 2. On each leg that still has one, a few stacks are rearranged.
// 3. Each leg that has never had a stowage is stowed from scratch.
//
// The last two take a leg at a time. With enough restows any stowage can follow any other, so a
// voyage has a plan if each of its legs has one.
import ../core/rules { Stowage }
import ../core/voyage { Arrival, Voyage }
import ./anneal { Annealer, RoughLeg }
import ./crane { Draft }
import ./excerpt
import ./one_leg

pub type Fallback {
  pub readonly first_leg: Size,
  stowages: List<Stowage?>,  // the latest that was found for each leg from that one on
}

// No stowage for this leg keeps the rules.
pub data Unstowable { leg: Size }

pub fn Fallback.new(voyage: Voyage, arrival: Arrival) -> Fallback {
  claim result.first_leg == arrival.port

  stowages: List<Stowage?> = List.filled(voyage.leg_count() - arrival.port, none)
  Fallback { first_leg: arrival.port, stowages }
}

// Each of the three has steps of its own, so that one which fails doesn't starve the next. The
// legs that get a stowage keep it for a later call.
pub fn Fallback.find_draft(edit self, voyage: Voyage, annealer: Annealer, steps: Int) -> Draft? {
  claim @stowages.size == old @stowages.size
  claim if fails e {
    @first_leg <= e.leg < voyage.leg_count() and rules.is_stuck(voyage, e.leg)
  }

  hurried = annealer.hurried(steps)
  if hurried.best_draft() is some(draft) { return draft }

  // A repair searches only a part of the bay, so it gets half as many.
  @repair_legs(voyage, hurried.rough_legs(), steps / 2)
  @fill_gaps(voyage, steps)
  @draft()
}

// The first leg that has never had a stowage.
pub fn Fallback.first_gap(self) -> Size? { @first_leg + try @stowages.find(none) }

fn Fallback.draft(self) -> Draft? {
  if @stowages.has(none) { none } else { @stowages.filter_map(stowage => stowage) }
}

// The legs that have defects share the steps evenly.
fn Fallback.repair_legs(edit self, voyage: Voyage, rough_legs: [RoughLeg], steps: Int) {
  claim @stowages.size == old @stowages.size

  share = steps / max(rough_legs.count(rough => not rough.defective_stacks.is_empty()), 1)
  for n, rough in rough_legs {
    if one_leg.repair(voyage, rough, share) is some(stowage) { @stowages[n] = stowage }
  }
}

// The legs that have no stowage share the steps evenly.
fn Fallback.fill_gaps(edit self, voyage: Voyage, steps: Int) {
  claim @stowages.size == old @stowages.size
  claim if fails e {
    @first_leg <= e.leg < voyage.leg_count() and rules.is_stuck(voyage, e.leg)
  }

  gaps = @stowages.count(stowage => stowage is none)
  for n in 0..@stowages.size {
    if @stowages[n] is not none { continue }
    leg = @first_leg + n
    match one_leg.solve(excerpt.of(voyage, leg, leg), steps / gaps) {
      :found(draft) => @stowages[n] = excerpt.widen(voyage, leg, leg, draft[0])
      :refuted => fail Unstowable { leg }
      :gave_up => {}
    }
  }
}

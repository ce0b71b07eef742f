// Runs the searches, and decides what may be said of the result.
import ../core/replay { Plan }
import ../core/routes
import ../core/rules { Stowage }
import ../core/voyage { Arrival, Container, Slot, Voyage }
import ./anneal { Annealer, RoughLeg }
import ./blockers
import ./bounds { Bounds }
import ./budget { Budget }
import ./crane { Draft }
import ./direct
import ./exact { Verdict }
import ./excerpt { Strictness }
import ./outcomes { Outcome, Solution }
import ./reefers
import ./shortage

// The searches take turns, so that a voyage that suits either of them is settled early.
pub fn plan(voyage: Voyage, arrival: Arrival, steps: Int) -> Outcome {
  require arrival.port <= voyage.leg_count()
  proved require rules.may_bring(voyage, arrival.port, arrival.stowage)
  claim result is :planned(_) | :impossible(_, _) | :undecided(_)
  claim if result is :planned(solution) { replay.is_sound(voyage, arrival, solution.plan) }

  claim outcomes.is_true(voyage, arrival, result)
  claim if result is :planned(solution) {
    solution.lower_bound >= rules.blocker_count(voyage, arrival.stowage)
  }

  claim if rules.has_unbearable_reefer(voyage, arrival.port) { result is :impossible(_, _) }
  claim if result is :impossible(port, :shortage(found)) { shortage.is_true(voyage, port, found) }

  for leg in arrival.port..voyage.leg_count() {
    if shortage.find(voyage, leg) is some(found) { return :impossible(leg, :shortage(found)) }
  }

  if reefers.first_stuck_port(voyage, arrival.port) is some(port) {
    return :impossible(port, :no_arrangement)
  }

  var annealer = Annealer.new(voyage, arrival), bounds = Bounds.new()
  var spares: List<Stowage?> = List.filled(voyage.leg_count() - arrival.port, none)
  var best: Plan? = none, lower_bound = blockers.count(voyage, arrival)
  if direct.draft(voyage, arrival) is some(draft) { best = crane.make_plan(voyage, arrival, draft) }

  // A step takes about as long after an arrival, so fewer keep a replan quicker than a whole plan.
  for turn in turn_sizes(if arrival.port > 0 { steps - steps / 5 } else { steps }) {
    invariant bounds.are_true(voyage, arrival) and routes.needs(voyage, arrival, lower_bound)

    annealer.run(turn - turn / 4, lower_bound)
    draft = get_draft(voyage, arrival, annealer, edit spares, turn / 4) catch e {
      return :impossible(e.leg, :no_arrangement)
    }

    var plan = crane.make_plan(voyage, arrival, draft else continue)
    if best is some(earlier) and earlier.restows <= plan.restows { plan = earlier }
    if plan.restows > lower_bound
        and bounds.tighten(voyage, arrival, plan, turn / 4) is some(better) {
      plan = crane.make_plan(voyage, arrival, better)
    }

    lower_bound = max(lower_bound, bounds.total(voyage, arrival))
    best = plan
    if plan.restows == lower_bound { break }
  }

  prove every rival: Plan {
    if routes.needs(voyage, arrival, lower_bound) and replay.is_sound(voyage, arrival, rival) {
      lower_bound <= rival.restows
    }
  } by {
    routes.no_plan_beats_a_bound(voyage, arrival, lower_bound, rival)
  }

  if best is some(plan) { return :planned(Solution.new(plan, lower_bound)) }
  :undecided(arrival.port + (spares.find(none) else panic("some leg has no stowage")))
}

// Splits the steps into turns that grow fourfold, so that the last has most of them.
fn turn_sizes(steps: Int) -> List<Int> {
  var sizes = List<Int>(), left = steps
  while left > 100_000 {
    sizes.push(left - left / 4)
    left /= 4
  }

  sizes.push(left)
  sizes.reversed()
}

data Unstowable { leg: Size }

// Returns the annealer's best draft. If it has none yet, this settles for a worse one.
fn get_draft(
  voyage: Voyage,
  arrival: Arrival,
  annealer: Annealer,
  edit spares: List<Stowage?>,
  steps: Int,
) -> Draft? {
  claim spares.size == old spares.size
  claim if fails e {
    arrival.port <= e.leg < voyage.leg_count() and rules.is_stuck(voyage, e.leg)
  }

  if annealer.best_draft() is some(draft) { return draft }
  hurried = annealer.hurried(steps)
  hurried.best_draft() else patch(voyage, arrival, hurried.rough_legs(), edit spares, steps)
}

// Makes a draft from the annealer's legs, and stows any that it can't repair by itself. With enough
// restows any stowage can follow any other, so a voyage has a plan if each of its legs has one.
// `spares` keeps a stowage for each leg that has ever had one. Both lists begin at the arrival's
// port.
fn patch(
  voyage: Voyage,
  arrival: Arrival,
  rough_legs: [RoughLeg],
  edit spares: List<Stowage?>,
  steps: Int,
) -> Draft? {
  claim spares.size == old spares.size
  claim if fails e {
    arrival.port <= e.leg < voyage.leg_count() and rules.is_stuck(voyage, e.leg)
  }

  share = steps / 2 / max(rough_legs.count(rough => not rough.defective_stacks.is_empty()), 1)
  for n, rough in rough_legs {
    if repair(voyage, rough, share) is some(stowage) { spares[n] = stowage }
  }

  missing = spares.count(spare => spare is none)
  for n in 0..spares.size {
    if spares[n] is not none { continue }
    leg = arrival.port + n
    match stow(excerpt.of(voyage, leg, leg), steps / missing) {
      :found(draft) => spares[n] = excerpt.widen(voyage, leg, leg, draft[0])
      :refuted => fail Unstowable { leg }
      :gave_up => {}
    }
  }

  if spares.has(none) { none } else { spares.filter_map(spare => spare) }
}

// Stows the defective stacks again, along with as few others as it can. All of their cargo may be
// lifted at both ends of the leg, but the rest of the bay is left alone.
fn repair(voyage: Voyage, rough: RoughLeg, steps: Int) -> Stowage? {
  if rough.defective_stacks.is_empty() { return rough.stowage }
  stacks = List
    .filled_by(voyage.stacks.size, s => Size(s))
    .sorted_by(s => not rough.defective_stacks.has(s))
  var count = 2 * rough.defective_stacks.size, share = steps / 2
  while count < stacks.size {
    if stow_again(voyage, rough.stowage, stacks[..count], share) is some(stowage) { return stowage }
    count *= 2
    share /= 2
  }

  none
}

// Looks for a way to share out what's in these stacks among them, as if they were a bay.
fn stow_again(voyage: Voyage, stowage: Stowage, stacks: [Size], steps: Int) -> Stowage? {
  var picks = List<Size>()
  for i, entry in stowage {
    if entry is some(slot) and stacks.has(slot.stack) { picks.push(i) }
  }

  part = Voyage {
    ports: voyage.ports[..2],
    stacks: stacks.map(s => voyage.stacks[s]),
    containers: picks.map(i => Container { ..voyage.containers[i], origin: 0, destination: 1 }),
  }

  :found(draft) = stow(part, steps) else return none
  var whole = copy stowage
  for at, i in picks {
    whole[i] = draft[0][at].map(slot => Slot { ..slot, stack: stacks[slot.stack] })
  }

  whole
}

// Looks for a stowage for a voyage of one leg.
fn stow(leg: Voyage, steps: Int) -> Verdict {
  require leg.leg_count() == 1
  claim if result is :refuted { rules.is_stuck(leg, 0) }

  if direct.stow(leg, 0) is some(stowage) { return :found([stowage]) }

  empty = Arrival.empty(leg)
  var annealer = Annealer.new(leg, empty)
  annealer.run(steps / 2, 0)
  if annealer.best_draft() is some(draft) { return :found(draft) }

  for strictness in Strictness.all {
    easier = excerpt.relax(leg, strictness)
    proof if routes.needs(easier, empty, 1) { routes.one_leg_needs_no_restow(easier, empty) }

    var search = exact.Search.new(easier, empty)
    var budget = Budget { steps: steps / 6 }
    verdict = search.decide(0, edit budget)
    if verdict == :refuted or strictness == :all_rules { return verdict }
  }

  panic("the search under all the rules gives the verdict")
}

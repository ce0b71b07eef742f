// Runs the searches, and decides what may be said of the result.
import ../core/replay { Plan }
import ../core/rules { Stowage }
import ../core/voyage { Voyage }
import ./anneal { Annealer }
import ./bounds { Bounds }
import ./crane { Draft }
import ./exact { Verdict }
import ./excerpt { Rules }
import ./frame { Budget }
import ./shortage { Shortage }

// No plan has fewer restows than `lower_bound`.
pub type Solution { pub readonly plan: Plan, pub readonly lower_bound: Size }
  where lower_bound <= plan.restows

pub fn Solution.is_optimal(self) -> Bool { @plan.restows == @lower_bound }

// Why the cargo can't be stowed: a count that shows it, or a search of every arrangement.
pub type Obstacle = shortage(Shortage) | no_arrangement

// `port` is a port that the ship can't leave, or the first that no stowage was found for.
pub type Outcome = planned(Solution) | impossible(port: Size, Obstacle) | undecided(port: Size)

// The searches take turns in rounds, so that an easy voyage is settled early whichever one suits
// it.
pub fn plan(voyage: Voyage, steps: Int) -> Outcome {
  claim if result is :planned(solution) { replay.is_sound(voyage, solution.plan) }

  for leg in 0..voyage.leg_count() {
    if shortage.find(voyage, leg) is some(found) { return :impossible(leg, :shortage(found)) }
  }

  var annealer = Annealer.new(voyage), bounds = Bounds.new()
  var spares: List<Stowage?> = List.filled(voyage.leg_count(), none)
  var best: Plan? = none, lower_bound: Size = 0
  for round in rounds(steps) {
    annealer.run(round - round / 4, lower_bound)
    draft = get_draft(voyage, annealer, edit spares, round / 4) catch e {
      return :impossible(e.leg, :no_arrangement)
    }

    var plan = crane.plan_from(voyage, draft else continue)
    if best is some(earlier) and earlier.restows <= plan.restows { plan = earlier }
    if plan.restows > lower_bound and bounds.tighten(voyage, plan, round / 4) is some(better) {
      plan = crane.plan_from(voyage, better)
    }

    lower_bound = bounds.total(voyage)
    best = plan
    if plan.restows == lower_bound { break }
  }

  if best is some(plan) { return :planned(Solution { plan, lower_bound }) }
  :undecided(spares.find(none) else panic("some leg has no stowage"))
}

// Splits the steps into rounds that grow fourfold, so that the last has most of them.
fn rounds(steps: Int) -> List<Int> {
  var sizes = List<Int>(), left = steps
  while left > 100_000 {
    sizes.push(left - left / 4)
    left /= 4
  }

  sizes.push(left)
  sizes.reversed()
}

data Unstowable { leg: Size }

// Returns the annealer's best draft. If it has none yet, this settles for a worse one.
fn get_draft(
  voyage: Voyage,
  annealer: Annealer,
  edit spares: List<Stowage?>,
  steps: Int,
) -> Draft? {
  if annealer.best_draft() is some(draft) { return draft }
  hurried = annealer.hurried(steps)
  hurried.best_draft() else patch(voyage, hurried.sound_legs(), edit spares, steps)
}

// Makes a draft from the annealer's sound legs, and stows each other leg by itself. With enough
// restows any stowage can follow any other, so a voyage has a plan if each of its legs has one.
// `spares` keeps a stowage for each leg that has ever had one.
fn patch(
  voyage: Voyage,
  sound_legs: [Stowage?],
  edit spares: List<Stowage?>,
  steps: Int,
) -> Draft? {
  for leg, stowage in sound_legs {
    if stowage is not none { spares[leg] = stowage }
  }

  missing = spares.count(spare => spare is none)
  for leg in 0..spares.size {
    if spares[leg] is not none { continue }
    match stow(excerpt.of(voyage, leg, leg), steps / missing) {
      :found(draft) => spares[leg] = excerpt.widen(voyage, leg, draft[0])
      :refuted => fail Unstowable { leg }
      :gave_up => {}
    }
  }

  if spares.has(none) { none } else { spares.filter_map(spare => spare) }
}

// Looks for a stowage for a voyage of one leg.
fn stow(leg: Voyage, steps: Int) -> Verdict {
  var annealer = Annealer.new(leg)
  annealer.run(steps / 2, 0)
  if annealer.best_draft() is some(draft) { return :found(draft) }

  for rules in Rules.all {
    var search = exact.Search.new(excerpt.relax(leg, rules)), budget = Budget { steps: steps / 6 }
    verdict = search.decide(0, edit budget)
    if verdict == :refuted or rules == :all_rules { return verdict }
  }

  :gave_up
}

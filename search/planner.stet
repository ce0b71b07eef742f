// Runs the searches, and decides what may be said of the result.
import ../core/replay { Plan }
import ../core/routes
import ../core/rules
import ../core/voyage { Arrival, Voyage }
import ./anneal { Annealer }
import ./blockers
import ./bounds { Bounds }
import ./crane
import ./direct
import ./fallback { Fallback }
import ./outcomes { Outcome, Solution }
import ./reefers
import ./shortage

const longest_first_turn = 100_000  // in steps, which is about a millisecond

// The annealer looks for better plans and the exact search for higher bounds. They take turns, so
// that a voyage that suits either of them is settled early.
pub fn plan(voyage: Voyage, arrival: Arrival, steps: Int) -> Outcome {
  require arrival.port <= voyage.leg_count()
  proved require rules.may_bring(voyage, arrival.port, arrival.stowage)
  claim result is :planned(_) | :impossible(_, _) | :undecided(_)
  claim if result is :planned(solution) { replay.is_sound(voyage, arrival, solution.plan) }

  claim outcomes.is_true(voyage, arrival, result)
  claim if result is :planned(solution) {
    solution.lower_bound >= rules.blocker_count(voyage, arrival.stowage)
  }

  claim if rules.has_unbearable_reefer(voyage, arrival.port) { result is :impossible(_, _) }
  claim if result is :impossible(port, :shortage(found)) { shortage.is_true(voyage, port, found) }

  for leg in arrival.port..voyage.leg_count() {
    if shortage.find(voyage, leg) is some(found) { return :impossible(leg, :shortage(found)) }
  }

  if reefers.first_stuck_port(voyage, arrival.port) is some(port) {
    return :impossible(port, :no_arrangement)
  }

  var annealer = Annealer.new(voyage, arrival), bounds = Bounds.new()
  var fallback = Fallback.new(voyage, arrival)
  var best: Plan? = none, lower_bound = blockers.count(voyage, arrival)
  if direct.draft(voyage, arrival) is some(draft) { best = crane.make_plan(voyage, arrival, draft) }

  // A step takes about as long after an arrival, so fewer keep a replan quicker than a whole plan.
  for turn in turn_sizes(if arrival.port > 0 { steps - steps / 5 } else { steps }) {
    invariant bounds.are_true(voyage, arrival) and routes.needs(voyage, arrival, lower_bound)

    // The annealer has most of a turn, since in a large bay the exact search seldom finishes. The
    // fallback's steps come on top, as it's only needed until the annealer has a plan.
    quarter = turn / 4
    annealer.run(turn - quarter, lower_bound)
    draft = (annealer.best_draft() else fallback.find_draft(voyage, annealer, quarter)) catch e {
      return :impossible(e.leg, :no_arrangement)
    }

    var plan = crane.make_plan(voyage, arrival, draft else continue)
    if best is some(earlier) and earlier.restows <= plan.restows { plan = earlier }
    if plan.restows > lower_bound
        and bounds.tighten(voyage, arrival, plan, quarter) is some(better) {
      plan = crane.make_plan(voyage, arrival, better)
    }

    lower_bound = max(lower_bound, bounds.total(voyage, arrival))
    best = plan
    if plan.restows == lower_bound { break }
  }

  prove every rival: Plan {
    if routes.needs(voyage, arrival, lower_bound) and replay.is_sound(voyage, arrival, rival) {
      lower_bound <= rival.restows
    }
  } by {
    routes.no_plan_beats_a_bound(voyage, arrival, lower_bound, rival)
  }

  if best is some(plan) { return :planned(Solution.new(plan, lower_bound)) }
  :undecided(fallback.first_gap() else panic("some leg has no stowage"))
}

// Splits the steps into turns that grow fourfold. Each turn heats the annealer's state again, so a
// hard voyage needs the last one to have most of the steps.
fn turn_sizes(steps: Int) -> List<Int> {
  var sizes = List<Int>(), left = steps
  while left > longest_first_turn {
    sizes.push(left - left / 4)
    left /= 4
  }

  sizes.push(left)
  sizes.reversed()
}

// Runs the searches, and decides what may be said of the result.
import /core/replay { Plan }
import /core/rules { Stowage }
import /core/voyage { Voyage }
import ./crane
import ./exact
import ./excerpt
import ./frame { Budget }
import ./shortage { Shortage }

// No plan has fewer restows than `lower_bound`.
pub type Solution { pub readonly plan: Plan, pub readonly lower_bound: Size }
  where lower_bound <= plan.restows

pub fn Solution.is_optimal(self) -> Bool { @plan.restows == @lower_bound }

// Why the cargo can't be stowed: a count that shows it, or a search of every arrangement.
pub type Obstacle = shortage(Shortage) | no_arrangement

// `port` is a port that the ship can't leave, or the first that no stowage was found for.
pub type Outcome = planned(Solution) | impossible(port: Size, Obstacle) | undecided(port: Size)

pub fn plan(voyage: Voyage, steps: Int) -> Outcome {
  claim if result is :planned(solution) { replay.is_sound(voyage, solution.plan) }

  for leg in 0..voyage.leg_count() {
    if shortage.find(voyage, leg) is some(found) { return :impossible(leg, :shortage(found)) }
  }

  // With enough restows any stowage can follow any other, so each leg can be stowed by itself.
  var budget = Budget { steps }, draft = List<Stowage>()
  for leg in 0..voyage.leg_count() {
    var search = exact.Search.new(excerpt.of(voyage, leg, leg))
    match search.decide(0, edit budget) {
      :found(stowages) => draft.push(excerpt.widen(voyage, leg, stowages[0]))
      :refuted => return :impossible(leg, :no_arrangement)
      :gave_up => return :undecided(leg)
    }
  }

  var plan = crane.plan_from(voyage, draft), lower_bound: Size = 0
  var search = exact.Search.new(voyage)
  while lower_bound < plan.restows {
    invariant replay.is_sound(voyage, plan)

    match search.decide(lower_bound, edit budget) {
      :found(better) => plan = crane.plan_from(voyage, better)
      :refuted => lower_bound += 1
      :gave_up => break
    }
  }

  :planned(Solution { plan, lower_bound })
}

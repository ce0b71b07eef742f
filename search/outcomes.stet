// The answers that planning can give, what each one promises, and how a cap changes them.
import ../core/replay { Plan }
import ../core/rules
import ../core/voyage { Arrival, Voyage }
import ./shortage { Shortage }

// No plan has fewer restows than `lower_bound`.
pub type Solution { pub readonly plan: Plan, pub readonly lower_bound: Size }
  where lower_bound <= plan.restows

// Only the search can make one, since a caller's bound would be unproved.
internal fn Solution.new(take plan: Plan, lower_bound: Size) -> Solution {
  require lower_bound <= plan.restows
  claim result.plan == plan and result.lower_bound == lower_bound

  Solution { plan, lower_bound }
}

pub fn Solution.is_optimal(self) -> Bool {
  claim result == (@plan.restows <= @lower_bound)

  @plan.restows == @lower_bound
}

// Why the cargo can't be stowed: a count that shows it, or that each arrangement breaks some rule.
pub type Obstacle = shortage(Shortage) | no_arrangement

// The most restows that a plan may have in all.
pub type Cap = Int where it >= 0

// The last two only come with a cap, in place of a plan that's over it.
pub type Outcome =
  | planned(Solution)
  | impossible(port: Size, Obstacle)  // the ship can't leave this port
  | undecided(port: Size)             // the first port that no stowage was found for
  | needs_more_than(Cap)              // no plan is within the cap
  | undecided_within(Cap)             // none was found within the cap, but there may be one

// What the outcome says about plans that weren't found is true.
pub spec fn is_true(voyage: Voyage, arrival: Arrival, outcome: Outcome) -> Bool {
  match outcome {
    :planned(solution) => every rival: Plan {
      if replay.is_sound(voyage, arrival, rival) { solution.lower_bound <= rival.restows }
    }
    :impossible(port, _) =>
      arrival.port <= port < voyage.leg_count() and rules.is_stuck(voyage, port)
    :undecided(_) | :undecided_within(_) => true
    :needs_more_than(cap) => every rival: Plan {
      if replay.is_sound(voyage, arrival, rival) { rival.restows > cap }
    }
  }
}

// Withholds a plan that's over the cap. The search may have missed a better one, so only the lower
// bound can show that the voyage needs more.
pub fn hold_to(take outcome: Outcome, max_restows: Cap?) -> Outcome {
  cap = max_restows else return outcome
  if outcome is :planned(solution) and solution.plan.restows > cap {
    return if solution.lower_bound > cap { :needs_more_than(cap) } else { :undecided_within(cap) }
  }

  outcome
}

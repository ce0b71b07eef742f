// Plans where containers go in one bay of a ship, over a voyage, with as few restows as it can.
//
// Describe the voyage, and call `plan`. Ports, stacks, tiers and containers are numbered from 0, in
// the order of the voyage's lists.

pub module

import ./core/arrivals
import ./core/bay
import ./core/faults
import ./core/replay
import ./core/rules
import ./core/voyage
import ./search/outcomes
import ./search/planner
import ./search/shortage

pub type Voyage = voyage.Voyage
pub type Stack = voyage.Stack
pub type Plug = voyage.Plug
pub type Container = voyage.Container
pub type Length = voyage.Length
pub type Weight = voyage.Weight
pub type Slot = voyage.Slot
pub type Span = voyage.Span
pub type Arrival = voyage.Arrival
pub type Move = voyage.Move
pub type Action = voyage.Action

pub type Cap = outcomes.Cap
pub type Outcome = outcomes.Outcome
pub type Solution = outcomes.Solution
pub type Plan = replay.Plan
pub type Call = replay.Call
pub type Stowage = rules.Stowage
pub type Obstacle = outcomes.Obstacle
pub type Shortage = shortage.Shortage

pub type Violation = faults.Violation
pub type Fault = faults.Fault
pub type Refusal = bay.Refusal
pub type BadArrival = arrivals.BadArrival
pub type Flaw = arrivals.Flaw

// How long to search, in millions of steps. 100 is very roughly a second.
pub type Effort = Int where 1 <= it <= Int.max_value() / 1_000_000

pub const default_effort: Effort = 1000

// Returns the best plan that it finds, or why there's none. It stops early once it has proved a
// plan optimal or the voyage impossible. The same arguments always give the same outcome.
// `max_restows` doesn't change the search, but a plan with more restows isn't returned.
pub fn plan(voyage: Voyage, effort: Effort = default_effort, max_restows: Cap? = none) -> Outcome {
  claim if result is :planned(solution) {
    replay.is_sound(voyage, Arrival.empty(voyage), solution.plan)
  }

  // No plan beats the lower bound, or a plan that's called optimal.
  claim if result is :planned(solution) {
    every rival: Plan {
      if replay.is_sound(voyage, Arrival.empty(voyage), rival) {
        solution.lower_bound <= rival.restows
          and (not solution.is_optimal() or solution.plan.restows <= rival.restows)
      }
    }
  }

  // A voyage is impossible only if it has no plan, and no stowage could leave the port that's
  // named.
  claim if result is :impossible(port, _) {
    port < voyage.leg_count()
      and rules.is_stuck(voyage, port)
      and every rival: Plan { not replay.is_sound(voyage, Arrival.empty(voyage), rival) }
  }

  // Nobody is sent to try a higher effort for a reefer that no plugged stack can bear.
  claim if rules.has_unbearable_reefer(voyage, 0) { result is :impossible(_, _) }

  // A shortage's numbers are true.
  claim if result is :impossible(port, :shortage(found)) { shortage.is_true(voyage, port, found) }

  // No plan that's returned is over the cap.
  claim if result is :planned(solution) and max_restows is some(cap) {
    solution.plan.restows <= cap
  }

  // Nobody is told to turn cargo away while some plan is within the cap.
  claim if result is :needs_more_than(cap) {
    every rival: Plan {
      if replay.is_sound(voyage, Arrival.empty(voyage), rival) { rival.restows > cap }
    }
  }

  // An answer about a cap is about the one that was given.
  claim if result is :needs_more_than(cap) | :undecided_within(cap) { max_restows == cap }

  outcomes.hold_to(planner.plan(voyage, Arrival.empty(voyage), effort * 1_000_000), max_restows)
}

// Does what `plan` does, from the cargo that's aboard on reaching a port. A plan has a call for
// that port and each later one, and any port that's named keeps its number in the whole voyage.
pub fn plan_from(
  voyage: Voyage,
  arrival: Arrival,
  effort: Effort = default_effort,
  max_restows: Cap? = none,
) -> Outcome fails BadArrival {
  claim succeeds == rules.may_arrive(voyage, arrival)
  claim if fails complaint { arrivals.is_true(voyage, arrival, complaint) }
  claim if succeeds and result is :planned(solution) {
    replay.is_sound(voyage, arrival, solution.plan)
  }

  // No plan from this arrival beats the lower bound, or a plan that's called optimal.
  claim if succeeds and result is :planned(solution) {
    every rival: Plan {
      if replay.is_sound(voyage, arrival, rival) {
        solution.lower_bound <= rival.restows
          and (not solution.is_optimal() or solution.plan.restows <= rival.restows)
      }
    }
  }

  // The bound covers each container that arrives above one with an earlier destination.
  claim if succeeds and result is :planned(solution) {
    solution.lower_bound >= rules.blocker_count(voyage, arrival.stowage)
  }

  // Only a port that's still ahead can make it impossible.
  claim if succeeds and result is :impossible(port, _) {
    arrival.port <= port < voyage.leg_count()
      and rules.is_stuck(voyage, port)
      and every rival: Plan { not replay.is_sound(voyage, arrival, rival) }
  }

  claim if succeeds and rules.has_unbearable_reefer(voyage, arrival.port) {
    result is :impossible(_, _)
  }

  claim if succeeds and result is :impossible(port, :shortage(found)) {
    shortage.is_true(voyage, port, found)
  }

  // The cap covers this port and the later ones.
  claim if succeeds and result is :planned(solution) and max_restows is some(cap) {
    solution.plan.restows <= cap
  }

  claim if succeeds and result is :needs_more_than(cap) {
    every rival: Plan {
      if replay.is_sound(voyage, arrival, rival) { rival.restows > cap }
    }
  }

  claim if succeeds and result is :needs_more_than(cap) | :undecided_within(cap) {
    max_restows == cap
  }

  arrivals.check(voyage, arrival)
  outcomes.hold_to(planner.plan(voyage, arrival, effort * 1_000_000), max_restows)
}

// A cap changes only a plan that's over it. Then the voyage needs more if the lower bound is over
// it too, and otherwise that's undecided.
spec fn is_held_to(cap: Cap, uncapped: Outcome, capped: Outcome) -> Bool {
  match uncapped {
    :planned(solution) if solution.lower_bound > cap => capped == :needs_more_than(cap)
    :planned(solution) if solution.plan.restows > cap => capped == :undecided_within(cap)
    else => capped == uncapped
  }
}

pub proof fn a_cap_only_withholds_a_plan(voyage: Voyage, effort: Effort, cap: Cap) {
  claim if plan(voyage, effort) returns uncapped and plan(voyage, effort, cap) returns capped {
    is_held_to(cap, uncapped, capped)
  }
}

pub proof fn a_cap_only_withholds_a_replan(
  voyage: Voyage,
  arrival: Arrival,
  effort: Effort,
  cap: Cap,
) {
  claim if plan_from(voyage, arrival, effort) returns uncapped
      and plan_from(voyage, arrival, effort, cap) returns capped {
    is_held_to(cap, uncapped, capped)
  }
}

// Replays a list of moves for each port, such as a plan that was edited by hand. Returns the plan
// that they make, with its restow count, or fails with the first rule that they break.
pub fn check(voyage: Voyage, moves: [List<Move>]) -> Plan fails Violation {
  claim succeeds == rules.is_lawful(voyage, Arrival.empty(voyage), moves)
  claim if fails violation {
    faults.is_true(voyage, Arrival.empty(voyage), moves, violation)
  }

  claim if succeeds { replay.is_sound(voyage, Arrival.empty(voyage), result) }
  claim if succeeds {
    every port, call in result.calls { call.moves == moves[port] }
  }

  replay.replay(voyage, Arrival.empty(voyage), moves)
}

// Does what `check` does, from an arrival. There's a list of moves for that port and each later
// one, and a violation's port keeps its number in the whole voyage.
pub fn check_from(voyage: Voyage, arrival: Arrival, moves: [List<Move>]) -> Plan
    fails BadArrival | Violation {
  claim (fails BadArrival(_)) == not rules.may_arrive(voyage, arrival)
  claim succeeds == (rules.may_arrive(voyage, arrival) and rules.is_lawful(voyage, arrival, moves))
  claim if fails BadArrival(complaint) { arrivals.is_true(voyage, arrival, complaint) }
  claim if fails Violation(violation) { faults.is_true(voyage, arrival, moves, violation) }
  claim if succeeds { replay.is_sound(voyage, arrival, result) }
  claim if succeeds {
    every n, call in result.calls { call.moves == moves[n] }
  }

  arrivals.check(voyage, arrival)
  replay.replay(voyage, arrival, moves)
}

// Proves lower bounds on a voyage's restows, by searching easier voyages in full.
//
// An easier voyage covers only a run of ports, and may leave out weights and plugs. Every real plan
// is also a plan for it, so the real voyage needs at least as many restows at those ports. Bounds
// for runs that share no port add up.
import ../core/replay { Plan }
import ../core/routes
import ../core/rules
import ../core/voyage { Arrival, Voyage }
import ./budget { Budget }
import ./crane { Draft }
import ./exact
import ./excerpt { Strictness }

// The ports from `first` up to, but not including, `end`. Nothing is restowed at a voyage's first
// or last port, so those are in no run.
data Run { first: Size, end: Size } where 1 <= first < end

pub type Bounds {
  proved: Map<Run, Size> = Map(),  // the restows that every plan has at these ports
  // the searches that found a plan, and so can prove no more
  spent: Set<(Run, Strictness)> = Set(),
}

// Every route has at least the restows that are recorded for each run.
pub spec fn Bounds.are_true(self, voyage: Voyage, arrival: Arrival) -> Bool {
  every run, restows in @proved {
    routes.needs_within(voyage, arrival, run.first, run.end, restows)
  }
}

pub fn Bounds.new() -> Bounds {
  claim every voyage: Voyage, arrival: Arrival { result.are_true(voyage, arrival) }

  Bounds {}
}

// No plan for the voyage has fewer restows than this.
pub fn Bounds.total(self, voyage: Voyage, arrival: Arrival) -> Size {
  claim if @are_true(voyage, arrival) { routes.needs(voyage, arrival, result) }

  if whole_run(voyage, arrival) is some(run) { @within(run) } else { 0 }
}

// All the ports where a plan could have a restow, if there are any.
fn whole_run(voyage: Voyage, arrival: Arrival) -> Run? {
  first = max(arrival.port, 1)
  if first < voyage.leg_count() { Run { first, end: voyage.leg_count() } } else { none }
}

// Returns the largest sum of bounds that share no port and lie within this run.
fn Bounds.within(self, run: Run) -> Size {
  claim every voyage: Voyage, arrival: Arrival {
    if @are_true(voyage, arrival) {
      routes.needs_within(voyage, arrival, run.first, run.end, result)
    }
  }

  var parts = @proved.keys().filter(part => run.first <= part.first and part.end <= run.end)
  parts.sort_by(part => part.end)

  // `before[n]` is the best sum for the first n ports of the run.
  var before: List<Size> = [0]
  for part in parts {
    invariant every voyage: Voyage, arrival: Arrival {
      if @are_true(voyage, arrival) {
        every n, sum in before {
          routes.needs_within(voyage, arrival, run.first, run.first + n, sum)
        }
      }
    }

    before.grow_to(part.end - run.first + 1, before[before.size - 1])
    with_part = before[part.first - run.first] + @proved[part]
    before[before.size - 1] = max(before[before.size - 1], with_part)
  }

  before[before.size - 1]
}

// Tries to raise the bounds to meet this plan, from the shortest runs to the whole voyage. If it
// comes upon an optimal plan that's better, it returns that.
pub fn Bounds.tighten(
  edit self,
  voyage: Voyage,
  arrival: Arrival,
  plan: Plan,
  steps: Int,
) -> Draft? {
  proved require rules.may_bring(voyage, arrival.port, arrival.stowage)
  claim if (old self).are_true(voyage, arrival) { @are_true(voyage, arrival) }

  whole = try whole_run(voyage, arrival)
  ports = whole.end - whole.first

  // A third of the steps is kept for the whole voyage, and so is any that a run doesn't need.
  var left = steps - steps / 3, runs_left = ports * (ports + 1) / 2 - 1
  for width in 1..ports {
    invariant if (old self).are_true(voyage, arrival) { @are_true(voyage, arrival) }

    for first in whole.first..=whole.end - width {
      if left <= 0 { break }
      share = max(left / runs_left, min(left, smallest_share))
      var budget = Budget { steps: share }
      _ = @tighten_run(voyage, arrival, plan, Run { first, end: first + width }, edit budget)
      left -= share - budget.steps
      runs_left -= 1
    }
  }

  var budget = Budget { steps: left + steps / 3 }
  @tighten_run(voyage, arrival, plan, whole, edit budget)
}

// A search with fewer steps than this would seldom finish.
const smallest_share = 20_000

// Returns a draft for the run's own legs, if it finds one that beats the plan under all the
// rules.
fn Bounds.tighten_run(
  edit self,
  voyage: Voyage,
  arrival: Arrival,
  plan: Plan,
  run: Run,
  edit budget: Budget,
) -> Draft? {
  proved require rules.may_bring(voyage, arrival.port, arrival.stowage)
  claim if (old self).are_true(voyage, arrival) { @are_true(voyage, arrival) }

  _ = budget.spend(run.end - run.first + 4 * @proved.size)
  planned = plan.calls[run.first - arrival.port..run.end - arrival.port].sum(call => call.restows)
  var bound = @within(run)
  for strictness in Strictness.all {
    invariant if (old self).are_true(voyage, arrival) {
      @are_true(voyage, arrival) and routes.needs_within(voyage, arrival, run.first, run.end, bound)
    }

    if bound == planned { break }
    if @spent.has((run, strictness)) { continue }
    if not budget.spend(30 * (voyage.containers.size + voyage.stacks.size)) { break }

    (short, short_arrival) = excerpt.with_arrival(voyage, arrival, run.first - 1, run.end - 1)
    easier = excerpt.relax(short, strictness)
    var search = exact.Search.new(easier, short_arrival)
    while bound < planned {
      invariant if (old self).are_true(voyage, arrival) {
        @are_true(voyage, arrival)
          and routes.needs_within(voyage, arrival, run.first, run.end, bound)
      }

      match search.decide(bound, edit budget) {
        :refuted => {
          bound += 1
          @proved[run] = bound
        }
        :found(draft) => {
          @spent.add((run, strictness))
          if strictness != :all_rules { break }
          return draft.map(stowage => excerpt.widen(voyage, run.first - 1, run.end - 1, stowage))
        }
        :gave_up => return none
      }
    }
  }

  none
}

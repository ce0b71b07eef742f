// Decides whether a voyage has a plan within a number of restows, by trying every plan.
//
// At each port it discharges, then chooses what else to lift, and then fills the stacks one at a
// time. A restow is paid for as soon as it's certain, which is when a container is placed above one
// that leaves before it. Lifting any other container is paid for when it's lifted.
//
// "Optimal" and "impossible" rest on this search skipping no plan that matters. So each short cut
// here has to say why it's safe.
import ../core/routes
import ../core/rules { Stowage }
import ../core/voyage { Slot, Span, Voyage }
import ./berth { Berth }
import ./column { Column, Entry }
import ./crane { Draft }
import ./fit
import ./frame { Budget, pile_of }
import ./problem { Problem }
import ./round { Round }

pub type Verdict = found(Draft) | refuted | gave_up

data OutOfSteps {}

pub type Search {
  pub readonly voyage: ProofOnly<Voyage>,
  problem: Problem,
  budget: Budget = Budget { steps: 0 },
  berth: Berth = Berth {},
  dead_ends: Map<List<u32>, Int> = Map(),  // the most restows that were too few, for each state
  words_remembered: Int = 0,
  layouts: List<List<Column>> = [],  // a plan that was found, from its last leg to its first
}

// The search recurses for each container that it moves. It gives up before it could overflow the
// call stack, on voyages far larger than it could finish.
const max_recursion = 30_000

// Past this size, about 100 MB, the dead ends are forgotten. That costs only time.
const max_words_remembered = 16_000_000

// Each search that has answered `refuted` so far was right. This isn't proved, so it's the
// condition of each claim that relies on it.
pub spec fn has_been_right() -> Bool {
  every Search.decide(search, restows, _) returned verdict {
    verdict is not :refuted or routes.needs(search.voyage, restows + 1)
  }
}

pub fn Search.new(voyage: Voyage) -> Search {
  claim identical(result.voyage, voyage)

  Search { voyage: proof_only(voyage), problem: Problem.of(voyage) }
}

// Looks for a plan with at most this many restows. A later call reuses what this one ruled out.
pub fn Search.decide(edit self, restows: Size, edit budget: Budget) -> Verdict {
  claim identical(@voyage, old @voyage)

  @berth.columns = @problem.shapes.map(shape => Column.empty(@problem, shape))
  @berth.quay = List.filled(@problem.kinds.size, 0)
  @layouts.clear()
  @budget = budget
  verdict = (if @arrive(0, restows, 0) {
    Verdict.found(@draft())
  } else {
    Verdict.refuted
  }) catch OutOfSteps(_) {
    Verdict.gave_up
  }

  budget = @budget
  verdict
}

fn Search.spend(edit self, steps: Int, depth: Int) {
  if not @budget.spend(steps) or depth > max_recursion { fail OutOfSteps {} }
}

// This and the steps that it calls each return true if the voyage can be finished with `allowed`
// more restows. When a step returns false, it leaves the columns and the quay as it found them,
// except that this one leaves the columns for its caller to restore.
// allow(may-not-terminate): every cycle of calls goes through `spend`, which limits steps and depth.
fn Search.arrive(edit self, port: Size, allowed: Size, depth: Int) -> Bool fails OutOfSteps {
  if port == @problem.loads.size { return true }

  @berth.call_at(@problem, port)
  state = @berth.key(@problem, :lifting, port, 0)
  @spend(@berth.quay.size + 8 * state.size, depth)
  if not @is_dead_end(state, allowed) {
    if @lift(port, 0, :both, allowed, depth + 1) { return true }
    @remember(state, allowed)
  }

  @berth.quay.fill(0)
  false
}

// Tries each choice of further containers to lift, from this pile on. Lifting none comes first.
fn Search.lift(edit self, port: Size, s: Size, span: Span, allowed: Size, depth: Int) -> Bool
    fails OutOfSteps {
  @spend(1, depth)
  if s == @berth.columns.size {
    round = Round.of(@problem, @berth, port, edit @budget)
    return @start_stack(round, 0, allowed, depth + 1)
  }

  is_covered = not @berth.columns[s].piles[pile_of(:both)].is_empty()
  is_found = match span {
    :both if not is_covered => @lift(port, s, :fore, allowed, depth + 1)
    :fore => @lift(port, s, :aft, allowed, depth + 1)
    :both | :aft => @lift(port, s + 1, :both, allowed, depth + 1)
  }

  if is_found { return true }
  top = copy (@berth.columns[s].piles[pile_of(span)].last() else return false)
  cost = Int(top.soonest == @problem.kinds[top.kind].destination)
  if cost > allowed { return false }
  _ = @berth.pop(@problem, s, span)
  if @lift(port, s, span, allowed - cost, depth + 1) { return true }
  @berth.push(@problem, s, span, top)
  false
}

// Fills stack s and those after it with all that's on the quay.
fn Search.start_stack(edit self, round: Round, s: Size, allowed: Size, depth: Int) -> Bool
    fails OutOfSteps {
  @spend(round.kinds.size + 4 * (@berth.columns.size - s), depth)
  if not fit.may_fit(@problem, @berth, round, s, allowed) { return false }
  if s == @berth.columns.size {
    departure = copy @berth.columns
    if @arrive(round.port + 1, allowed, depth + 1) {
      @layouts.push(departure)
      return true
    }

    @berth.columns = departure
    return false
  }

  if round.port + 1 < @problem.loads.size { return @fill(round, s, :fore, allowed, depth + 1) }

  // Nothing blocks on the last leg, so the filled stacks and the restows left no longer matter.
  state = @berth.key(@problem, :filling, round.port, s)
  @spend(@berth.quay.size + 8 * state.size, depth)
  if @is_dead_end(state, 0) { return false }
  if @fill(round, s, :fore, allowed, depth + 1) { return true }
  @remember(state, 0)
  false
}

// Tries each way to go on from this pile. The free ones come first: a container that blocks
// nothing, or leaving the pile as it is.
fn Search.fill(edit self, round: Round, s: Size, span: Span, allowed: Size, depth: Int) -> Bool
    fails OutOfSteps {
  @spend(4 + round.kinds.size, depth)
  can_grow =
    @berth.columns[s].can_take(span) and @berth.columns[s].level(span) < @problem.frames[s].height
  soonest = @berth.columns[s].soonest(span)
  blocking = round.kinds.partition_point(kind => @problem.kinds[kind].destination > soonest)
  if can_grow and @add_one(round, s, span, round.kinds[blocking..], allowed, depth) { return true }

  is_found = match span {
    :fore => @fill(round, s, :aft, allowed, depth + 1)
    :aft => round.is_first_mirror_image(@berth, s) and @fill(round, s, :both, allowed, depth + 1)
    :both => round.follows_its_twin(@berth, s) and @start_stack(round, s + 1, allowed, depth + 1)
  }

  if is_found { return true }
  can_grow and allowed > 0 and @add_one(round, s, span, round.kinds[..blocking], allowed - 1, depth)
}

// Tries each of these kinds as the pile's next container.
fn Search.add_one(
  edit self,
  round: Round,
  s: Size,
  span: Span,
  kinds: [Size],
  allowed: Size,
  depth: Int,
) -> Bool fails OutOfSteps {
  has_plug = @problem.frames[s].has_plug(@berth.columns[s].level(span), span)
  for index in kinds {
    kind = copy @problem.kinds[index]
    if @berth.quay[index] == 0 or kind.is_forty != (span == :both) { continue }
    if kind.weight > @berth.columns[s].spare_weight or (kind.is_reefer and not has_plug) {
      continue
    }

    if round.is_needless_order(@problem, @berth, s, span, index) { continue }

    soonest = min(kind.destination, @berth.columns[s].soonest(span))
    @berth.push(@problem, s, span, Entry { kind: index, soonest, since: round.port })
    if @fill(round, s, span, allowed, depth + 1) { return true }
    _ = @berth.pop(@problem, s, span)
  }

  false
}

fn Search.remember(edit self, take state: List<u32>, too_few: Int) {
  if @words_remembered > max_words_remembered {
    @dead_ends.clear()
    @words_remembered = 0
  }

  @words_remembered += state.size + 16
  @dead_ends[state] = too_few
}

fn Search.is_dead_end(self, state: [u32], allowed: Size) -> Bool {
  @dead_ends.get(state) is some(too_few) and allowed <= too_few
}

// Gives each entry of the plan that was found a real container of its kind.
fn Search.draft(self) -> Draft {
  var draft = List<Stowage>(), stowage: Stowage = List.filled(@problem.kind_of.size, none)
  var ashore = List.filled(@problem.kinds.size, List<Size>())
  for port, columns in @layouts.reversed() {
    var untouched = Set<Slot>(), placed = List<(Slot, Size)>()
    for s, column in columns {
      for span in Span.all {
        floor = if span == :both { column.piles[pile_of(:fore)].size } else { 0 }
        for at, entry in column.piles[pile_of(span)] {
          slot = Slot { stack: s, tier: floor + at, span }
          if entry.since < port { untouched.add(slot) } else { placed.push((slot, entry.kind)) }
        }
      }
    }

    for container, kind in @problem.kind_of {
      if stowage[container] is some(slot) and not untouched.has(slot) {
        stowage[container] = none
        ashore[kind].push(container)
      }
    }

    for container in reverse @problem.loads[port] {
      ashore[@problem.kind_of[container]].push(container)
    }

    for (slot, kind) in placed {
      stowage[ashore[kind].pop() else panic("each entry came from the quay")] = slot
    }

    draft.push(stowage)
  }

  draft
}

// Decides whether a voyage has a plan within a number of restows, by trying every plan.
//
// At each port it discharges, then chooses what else to lift, and then fills the stacks one at a
// time. A restow is paid for as soon as it's certain, which is when a container is placed above one
// that leaves before it. Lifting any other container is paid for when it's lifted.
//
// "Optimal" and "impossible" rest on this search skipping no plan that matters. So each step claims
// that it only turns back where no schedule works, in the terms of theory/schedule.stet.
part proofs/exact

import ../core/routes
import ../core/rules { Stowage }
import ../core/voyage { Arrival, Slot, Span, Voyage }
import ./berth { Berth }
import ./budget { Budget }
import ./column { Column, Entry }
import ./crane { Draft }
import ./dead_ends { DeadEnds }
import ./fit
import ./frame { pile_of }
import ./problem { Problem }
import ./round { Round, a_cleared_quay_ends_it, a_push_is_a_placing }
import ./theory/coverage
import ./theory/filling
import ./theory/lifting
import ./theory/piles { Piles }
import ./theory/room
import ./theory/schedule
import ./theory/stowages

pub type Verdict = found(Draft) | refuted | gave_up

data OutOfSteps {}

pub type Search {
  pub readonly voyage: ProofOnly<Voyage>,
  pub readonly arrival: Arrival,
  problem: Problem,
  first_berth: Berth,
  blockers: Int,  // in the first berth
  budget: Budget = Budget { steps: 0 },
  berth: Berth = Berth {},
  dead_ends: DeadEnds,
  layouts: List<List<Column>> = [],  // a plan that was found, from its last leg to its first
}
  claim @problem.is_for(@voyage)
  claim @arrival.port <= @problem.loads.size
    and rules.may_bring(@voyage, @arrival.port, @arrival.stowage)
  claim @first_berth.has_arrived(@problem, @arrival.port)
  claim @first_berth.bins() == stowages.bins_of(@problem, @voyage, @arrival.stowage)
  claim @blockers == @first_berth.bins().sum(bin => bin.piles.blockers(@problem))
  claim @dead_ends.are_true(@problem)

// The search recurses for each container that it moves. It gives up before it could overflow the
// call stack, on voyages far larger than it could finish.
const max_recursion = 30_000

pub fn Search.new(voyage: Voyage, arrival: Arrival) -> Search {
  require arrival.port <= voyage.leg_count()
  proved require rules.may_bring(voyage, arrival.port, arrival.stowage)
  claim identical(result.voyage, voyage) and result.arrival == arrival

  problem = Problem.of(voyage)
  first_berth = Berth.of(problem, voyage, arrival)
  Search {
    voyage: proof_only(voyage),
    arrival,
    blockers: first_berth.blockers(problem),
    problem,
    first_berth,
    dead_ends: DeadEnds.new(),
  }
}

// Looks for a plan with at most this many restows. A later call reuses what this one ruled out.
pub fn Search.decide(edit self, restows: Size, edit budget: Budget) -> Verdict {
  claim identical(@voyage, old @voyage) and @arrival == old @arrival
  claim if result is :refuted { routes.needs(@voyage, @arrival, restows + 1) }

  if @arrival.port == @problem.loads.size { return :found([]) }

  // What arrives above an earlier container is paid for already.
  proof coverage.a_dead_start_needs_more(@problem, @voyage, @arrival, restows)
  allowed = Size.of(restows - @blockers) else return :refuted

  @berth = @first_berth
  @layouts.clear()
  @budget = budget
  is_found = @arrive(@arrival.port, allowed, 0) catch OutOfSteps(_) {
    budget = @budget
    return :gave_up
  }

  budget = @budget
  if is_found { return :found(@draft()) }
  :refuted
}

fn Search.spend(edit self, steps: Int, depth: Int) {
  if not @budget.spend(steps) or depth > max_recursion { fail OutOfSteps {} }
}

// This and the steps that it calls each return true if the voyage can be finished with `allowed`
// more restows. When a step returns false, it leaves the berth as it found it, except that this one
// leaves the columns for its caller to restore.
// allow(may-not-terminate): every cycle of calls goes through `spend`, which limits steps and depth.
fn Search.arrive(edit self, port: Size, allowed: Size, depth: Int) -> Bool fails OutOfSteps {
  proved require @berth.has_arrived(@problem, port)
  claim if succeeds and not result {
    port < @problem.loads.size
      and @berth.quay == old @berth.quay
      and schedule.on_reaching(@problem, port, (old @berth).bins()).is_dead(@problem, allowed)
  }

  if port == @problem.loads.size { return true }

  @berth.call_at(@problem, port)
  spec state = @berth.state(:lifting, port)
  key = @berth.key(@problem, :lifting, port, 0)
  @spend(@berth.quay.size + 8 * key.size, depth)
  if not @dead_ends.rule_out(key, allowed) {
    if @lift(port, 0, :both, allowed, depth + 1) { return true }
    proof lifting.all_piles_are_tried(@problem, state, allowed)
    @dead_ends.remember(key, allowed)
  }

  @berth.quay.fill(0)
  false
}

// Tries each choice of further containers to lift, from this pile on. Lifting none comes first.
// Adding to a stack can't mend it, so one that breaks a rule has to be lifted until it doesn't.
fn Search.lift(edit self, port: Size, s: Size, span: Span, allowed: Size, depth: Int) -> Bool
    fails OutOfSteps {
  proved require @berth.is_lifting(@problem, port), s <= @berth.columns.size
  proved require @berth.is_lawful_before(@problem, s)
  proved require span == :both
    or (s < @berth.columns.size and @berth.columns[s].piles[2].is_empty())
  claim if succeeds and not result {
    @berth == old @berth and no_lift_helps(@problem, old @berth, port, s, span, allowed)
  }

  spec before = @berth
  spec state = @berth.state(:lifting, port)
  @spend(1, depth)
  if s == @berth.columns.size {
    round = Round.of(@problem, @berth, port, edit @budget)
    if @start_stack(round, 0, allowed, depth + 1) { return true }
    proof filling.all_piles_are_tried(@problem, round.state(before), allowed)
    proof lifting.filling_comes_next(@problem, state, span, allowed)
    return false
  }

  is_covered = not @berth.columns[s].piles[pile_of(:both)].is_empty()
  is_found = match span {
    :both if not is_covered => @lift(port, s, :fore, allowed, depth + 1)
    :fore => @lift(port, s, :aft, allowed, depth + 1)
    :both | :aft =>
      @berth.may_sail(@problem, port, s) and @lift(port, s + 1, :both, allowed, depth + 1)
  }

  if is_found { return true }
  if @berth.columns[s].piles[pile_of(span)].last() is some(top) {
    proof berth.the_top_shows_if_it_blocks(@problem, port, before, s, span)
    cost = Int(top.soonest == @problem.kinds[top.kind].destination)
    if cost <= allowed {
      entry = @berth.pop(@problem, s, span)
      spec popped = @berth
      proof berth.a_pop_is_a_lift(@problem, port, before, popped, s, span, entry)
      if @lift(port, s, span, allowed - cost, depth + 1) { return true }
      @berth.push(@problem, s, span, entry)
      proof berth.a_push_undoes_a_pop(@problem, before, popped, @berth, s, span, entry)
    }
  }

  proof lifting.a_pile_is_kept_or_lifted(@problem, state, s, span, allowed)
  false
}

// Fills stack s and those after it with all that's on the quay.
fn Search.start_stack(edit self, round: Round, s: Size, allowed: Size, depth: Int) -> Bool
    fails OutOfSteps {
  proved require round.has_reached(@problem, @berth, s)
  claim if succeeds and not result {
    @berth == old @berth and no_fill_helps(@problem, old @berth, round, s, :fore, allowed)
  }

  spec state = round.state(@berth)
  @spend(round.kinds.size + 4 * (@berth.columns.size - s), depth)
  if not fit.may_fit(@problem, @berth, round, s, allowed) {
    // What rules out every schedule rules out the tidy ones.
    proof room.too_full_is_dead(@problem, state, round.bases, s, allowed)
    return false
  }

  if s == @berth.columns.size {
    // With no stack left, `may_fit` only passes an empty quay.
    proof a_cleared_quay_ends_it(@problem, round, @berth)
    departure = copy @berth.columns
    if @arrive(round.port + 1, allowed, depth + 1) {
      @layouts.push(departure)
      return true
    }

    proof filling.sailing_comes_next(@problem, state, round.bases, allowed)
    @berth.columns = departure
    return false
  }

  if round.port + 1 < @problem.loads.size { return @fill(round, s, :fore, allowed, depth + 1) }

  // Nothing blocks on the last leg, so the filled stacks and the restows left no longer matter.
  key = @berth.key(@problem, :filling, round.port, s)
  @spend(@berth.quay.size + 8 * key.size, depth)
  if @dead_ends.rule_out(key, 0) {
    proof filling.a_dead_rest_is_enough(@problem, state, round.bases, s, allowed)
    return false
  }

  if @fill(round, s, :fore, allowed, depth + 1) { return true }
  proof filling.the_rest_is_dead(@problem, state, round.bases, s, allowed)
  @dead_ends.remember(key, 0)
  false
}

// Tries each way to go on from this pile. The free ones come first: a container that blocks
// nothing, or leaving the pile as it is.
fn Search.fill(edit self, round: Round, s: Size, span: Span, allowed: Size, depth: Int) -> Bool
    fails OutOfSteps {
  proved require round.has_reached(@problem, @berth, s + 1)
  claim if succeeds and not result {
    @berth == old @berth and no_fill_helps(@problem, old @berth, round, s, span, allowed)
  }

  @spend(4 + round.kinds.size, depth)
  column = @berth.columns[s]
  can_grow = column.can_take(span) and column.level(span) < @problem.frames[column.shape].height
  soonest = column.soonest(span)
  blocking = round.kinds.partition_point(kind => @problem.kinds[kind].destination > soonest)

  if can_grow and @add_one(round, s, span, round.kinds[blocking..], allowed, depth) { return true }

  is_found = match span {
    :fore => @fill(round, s, :aft, allowed, depth + 1)
    :aft => round.is_first_mirror_image(@berth, s) and @fill(round, s, :both, allowed, depth + 1)
    :both => round.follows_its_twin(@berth, s) and @start_stack(round, s + 1, allowed, depth + 1)
  }

  if is_found { return true }
  if can_grow
      and allowed > 0
      and @add_one(round, s, span, round.kinds[..blocking], allowed - 1, depth) {
    return true
  }

  proof every_kind_was_tried(@problem, old @berth, round, s, span, blocking, allowed)
  false
}

// Tries each of these kinds as the pile's next container.
fn Search.add_one(
  edit self,
  round: Round,
  s: Size,
  span: Span,
  kinds: [Size],
  allowed: Size,
  depth: Int,
) -> Bool fails OutOfSteps {
  proved require round.has_reached(@problem, @berth, s + 1), has_room(@problem, @berth, s, span)
  claim if succeeds and not result {
    @berth == old @berth and no_kind_helps(@problem, old @berth, round, s, span, kinds, allowed)
  }

  spec before = @berth
  spec state = round.state(@berth)
  prove @berth.columns[s].is_valid(@problem) and state.bins[s] == @berth.columns[s].bin()
  column = @berth.columns[s]
  has_plug = @problem.frames[column.shape].has_plug(column.level(span), span)
  for at, index in kinds {
    invariant @berth == before
      and no_kind_helps(@problem, before, round, s, span, kinds[..at], allowed)

    kind = copy @problem.kinds[index]
    suits = @berth.quay[index] > 0
      and kind.is_forty == (span == :both)
      and kind.weight <= @berth.columns[s].spare_weight
      and (has_plug or not kind.is_reefer)
    prove suits == filling.can_place(@problem, state, s, span, index)
    if suits and not round.is_needless_order(@problem, @berth, s, span, index) {
      soonest = min(kind.destination, @berth.columns[s].soonest(span))
      entry = Entry { kind: index, soonest, since: round.port }
      @berth.push(@problem, s, span, entry)
      spec pushed = @berth
      proof a_push_is_a_placing(@problem, round, before, pushed, s, span, entry)
      if @fill(round, s, span, allowed, depth + 1) { return true }
      _popped = @berth.pop(@problem, s, span)
      proof berth.a_pop_undoes_a_push(@problem, before, pushed, @berth, s, span, entry, _popped)
    }
  }

  false
}

// Gives each entry of the plan that was found a real container of its kind.
fn Search.draft(self) -> Draft {
  var draft = List<Stowage>(), stowage = copy @arrival.stowage
  var ashore = List.filled(@problem.kinds.size, List<Size>())
  for n, columns in @layouts.reversed() {
    port = @arrival.port + n
    var untouched = Set<Slot>(), placed = List<(Slot, Size)>()
    for s, column in columns {
      for span in Span.all {
        floor = if span == :both { column.piles[pile_of(:fore)].size } else { 0 }
        for at, entry in column.piles[pile_of(span)] {
          slot = Slot { stack: s, tier: floor + at, span }
          if entry.since < port { untouched.add(slot) } else { placed.push((slot, entry.kind)) }
        }
      }
    }

    for container, kind in @problem.kind_of {
      if stowage[container] is some(slot) and not untouched.has(slot) {
        stowage[container] = none
        ashore[kind].push(container)
      }
    }

    for container in reverse @problem.loads[port] {
      ashore[@problem.kind_of[container]].push(container)
    }

    for (slot, kind) in placed {
      stowage[ashore[kind].pop() else panic("each entry came from the quay")] = slot
    }

    draft.push(stowage)
  }

  draft
}

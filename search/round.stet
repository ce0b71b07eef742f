// What stays fixed while the exact search fills the stacks at one port, and the short cuts that it
// takes there. theory/tidying.stet proves that they're safe together.
import ../core/voyage { Span }
import ./berth { Berth }
import ./budget { Budget }
import ./column { Entry }
import ./frame { pile_of }
import ./problem { Problem }
import ./theory/filling
import ./theory/keys
import ./theory/room
import ./theory/schedule { Bin, State }
import ./theory/tidying

// `kinds` are those on the quay, with the farthest bound first. A stack's twin is an earlier one
// that's just like it, contents included. `bases` are the stacks as the round found them.
pub data Round {
  port: Size,
  kinds: List<Size>,
  twins: List<Size?>,
  is_symmetric: List<Bool>,
  bases: ProofOnly<List<Bin>>,
}

pub spec fn Round.listed(self) -> [Int] { @kinds.map(kind => Int(kind)) }
pub spec fn Round.state(self, berth: Berth) -> State { berth.state(:filling, @port) }

spec fn Round.is_valid(self, problem: Problem) -> Bool {
  room.are_listed(problem, @port, @listed())
    and are_twins(problem, @port, @bases, @twins)
    and @twins.size == @bases.size
    and @is_symmetric.size == @bases.size
    and every s, base in @bases { @is_symmetric[s] == tidying.is_symmetric(problem, base) }
}

spec fn are_twins(problem: Problem, port: Int, bases: [Bin], twins: [Size?]) -> Bool {
  every s, entry in twins {
    if entry is some(twin) {
      twin < s < bases.size and bases[twin] == bases[s] and not problem.is_last_leg(port)
    }
  }
}

// The berth is partway through this round, and nothing has been added to stack s or those after it.
pub spec fn Round.has_reached(self, problem: Problem, berth: Berth, s: Int) -> Bool {
  opaque

  @is_valid(problem)
    and berth.is_valid(problem)
    and @state(berth).is_sound(problem)
    and 0 <= s <= berth.columns.size
    and @bases.size == berth.columns.size
    and (every t, column in berth.columns {
      column.has_grown_from(@port, @bases[t].piles)
        and column.shape == @bases[t].shape
        and (t < s or column.bin() == @bases[t])
    })
    and every kind, count in berth.quay { count == 0 or @listed().has(kind) }
}

pub fn Round.of(problem: Problem, berth: Berth, port: Size, edit budget: Budget) -> Round {
  proved require berth.is_lifting(problem, port),
    berth.is_lawful_before(problem, berth.columns.size)
  claim result.port == port and result.bases == berth.bins()
  claim result.has_reached(problem, berth, 0)

  _ = budget.spend(berth.quay.size)
  is_symmetric = berth.columns.map(column => {
    problem.frames[column.shape].has_even_plugs() and column.compare_ends() == 0
  })

  round = Round {
    port,
    kinds: kinds_on(berth.quay),
    twins: find_twins(problem, berth, port, edit budget),
    is_symmetric,
    bases: proof_only(berth.bins()),
  }

  prove room.are_listed(problem, port, round.listed())
  round
}

fn kinds_on(quay: [Size]) -> List<Size> {
  claim every kind in result { kind < quay.size and quay[kind] > 0 }
  claim every kind, count in quay { count == 0 or result.has(kind) }
  claim every j in 0..result.size {
    every i in 0..j { result[i] > result[j] }
  }

  var kinds = List<Size>()
  for kind in reverse 0..quay.size {
    if quay[kind] > 0 { kinds.push(kind) }
  }

  kinds
}

fn find_twins(problem: Problem, berth: Berth, port: Size, edit budget: Budget) -> List<Size?> {
  claim result.size == berth.columns.size and are_twins(problem, port, berth.bins(), result)

  var twins = List<Size?>(), latest = Map<List<u32>, Size>()
  for s, column in berth.columns {
    invariant twins.size == s and are_twins(problem, port, berth.bins(), twins)
    invariant every words, t in latest { t < s and keys.bin_of(words) == berth.bins()[t] }

    contents = column.describe(false)
    _ = budget.spend(8 * contents.size)

    // On the last leg, the search remembers dead ends instead. The two don't mix, since a twin
    // makes a stack's choices depend on the stacks that are already filled.
    twins.push(if port + 1 == problem.loads.size { none } else { latest.get(contents) })
    latest[contents] = s
  }

  twins
}

// Two containers that are placed one on the other for a single leg could trade places, unless only
// one needs a plug. So we try just one order.
pub fn Round.is_needless_order(
  self,
  problem: Problem,
  berth: Berth,
  s: Size,
  span: Span,
  kind: Size,
) -> Bool {
  spec state = @state(berth)

  proved require @has_reached(problem, berth, s + 1),
    filling.can_place(problem, state, s, span, kind)

  claim if result {
    s < @bases.size
      and filling.is_needless_on(problem, @port, @bases[s].piles, state.piles(s), span, kind)
  }

  top = berth.columns[s].piles[pile_of(span)].last() else return false
  prove schedule.may_sail(
    problem,
    schedule.frame_of(problem, state.bins[s].shape),
    @port,
    state.piles(s),
  )
  top.since == @port
    and kind > top.kind
    and problem.kinds[kind].destination == @port + 1
    and problem.kinds[top.kind].destination == @port + 1
    and problem.kinds[kind].is_reefer == problem.kinds[top.kind].is_reefer
}

// If a stack's ends began alike, they could trade all that's added to them, so we try one order.
pub fn Round.is_first_mirror_image(self, berth: Berth, s: Size) -> Bool {
  claim every problem: Problem {
    if @has_reached(problem, berth, s + 1) and not result {
      filling.is_second_mirror_image(problem, @state(berth), @bases, s)
    }
  }

  not @is_symmetric[s] or berth.columns[s].compare_ends() >= 0
}

// The same goes for two stacks that began alike.
pub fn Round.follows_its_twin(self, berth: Berth, s: Size) -> Bool {
  claim every problem: Problem {
    if @has_reached(problem, berth, s + 1) and not result {
      filling.passes_a_twin(problem, @state(berth), @bases, s)
    }
  }

  twin = @twins[s] else return true
  berth.columns[twin].is_at_least(berth.columns[s])
}

pub proof fn a_push_is_a_placing(
  problem: Problem,
  round: Round,
  before: Berth,
  after: Berth,
  s: Int,
  span: Span,
  entry: Entry,
) {
  spec state = round.state(before)

  require after.is_one_above(problem, before, s, span, entry),
    round.has_reached(problem, before, s + 1)
  require filling.can_place(problem, state, s, span, entry.kind), entry.since == round.port
  require entry.soonest
    == min(state.piles(s).soonest(problem, span), problem.destination(entry.kind))

  claim round.has_reached(problem, after, s + 1)
  claim round.state(after) == filling.placed(state, s, span, entry.kind)

  column.one_more_entry(problem, before.columns[s], after.columns[s], span, entry)
  filling.placing_keeps_it_sound(problem, state, s, span, entry.kind)
  prove round.state(after) == filling.placed(state, s, span, entry.kind)
  prove after.is_valid(problem)
  prove before.columns[s].has_grown_from(round.port, round.bases[s].piles)
}

pub proof fn a_cleared_quay_ends_it(problem: Problem, round: Round, berth: Berth) {
  require round.has_reached(problem, berth, berth.columns.size)
  require every count in berth.quay { count == 0 }
  claim berth.has_arrived(problem, round.port + 1)
}

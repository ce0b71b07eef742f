// The ship's stacks and the quay beside them, as the exact search moves containers between the two.
import ../core/bay { Bay }
import ../core/rules
import ../core/voyage { Arrival, Span, Voyage }
import ./column { Column, Entry }
import ./frame { pile_of }
import ./problem { Problem }
import ./theory/filling
import ./theory/keys
import ./theory/lifting
import ./theory/schedule { Bin, Stage, State }
import ./theory/stowages
import ./theory/symmetry

// `quay` has the number of each kind that are waiting to be placed.
pub data Berth { columns: List<Column> = [], quay: List<Size> = [] }

pub spec fn Berth.bins(self) -> [Bin] { @columns.map(column => column.bin()) }

pub spec fn Berth.state(self, stage: Stage, port: Int) -> State {
  State { stage, port, bins: @bins(), quay: @quay.map(count => Int(count)) }
}

pub spec fn Berth.is_valid(self, problem: Problem) -> Bool {
  @quay.size == problem.kinds.size and every column in @columns { column.is_valid(problem) }
}

pub spec fn Berth.predates(self, port: Int) -> Bool {
  every column in @columns { column.predates(port) }
}

// The ship has just reached this port, and the quay is empty.
pub spec fn Berth.has_arrived(self, problem: Problem, port: Int) -> Bool {
  opaque

  0 <= port <= problem.loads.size
    and @is_valid(problem)
    and @predates(port)
    and schedule.all_stand(problem, port - 1, @bins())
    and every count in @quay { count == 0 }
}

// All that's bound for this port has been discharged, and nothing has been placed yet.
pub spec fn Berth.is_lifting(self, problem: Problem, port: Int) -> Bool {
  opaque

  @is_valid(problem) and @predates(port) and @state(:lifting, port).stands_after(problem, port)
}

// The stacks before s keep the rules for a departure.
pub spec fn Berth.is_lawful_before(self, problem: Problem, s: Int) -> Bool {
  every t, column in @columns { t >= s or column.is_lawful(problem) }
}

// This berth is the other, with one container moved from the quay to the top of a pile.
pub spec fn Berth.is_one_above(
  self,
  problem: Problem,
  other: Berth,
  s: Int,
  span: Span,
  entry: Entry,
) -> Bool {
  opaque

  0 <= s < other.columns.size
    and @columns.size == other.columns.size
    and @columns == other.columns.with_item_at(s, @columns[s])
    and @columns[s].is_one_above(problem, other.columns[s], span, entry)
    and entry.kind < other.quay.size
    and @quay.size == other.quay.size
    and every kind, count in @quay { count == other.quay[kind] - Int(kind == entry.kind) }
}

// The berth on arrival, before any move.
pub fn Berth.of(problem: Problem, voyage: Voyage, arrival: Arrival) -> Berth {
  proved require problem.is_for(voyage), arrival.port <= problem.loads.size
  proved require rules.may_bring(voyage, arrival.port, arrival.stowage)
  claim result.has_arrived(problem, arrival.port)
  claim result.bins() == stowages.bins_of(problem, voyage, arrival.stowage)

  prove schedule.all_stand(
    problem,
    arrival.port - 1,
    stowages.bins_of(problem, voyage, arrival.stowage),
  ) by {
    stowages.bins_stand(problem, voyage, arrival.port, arrival.stowage)
  }

  bay = Bay.of(arrival.stowage) catch _ { panic("the arrival has been checked") }
  Berth {
    columns: List.filled_by(
      voyage.stacks.size,
      s => Column.of(problem, bay, s, voyage.stacks[s].height),
    ),
    quay: List.filled(problem.kinds.size, 0),
  }
}

// Counts the containers that are above one that leaves before them.
pub fn Berth.blockers(self, problem: Problem) -> Int {
  proved require @is_valid(problem)
  claim result == @bins().sum(bin => bin.piles.blockers(problem))

  var count = 0
  for column in @columns { count += column.blockers(problem) }

  count
}

// Moves a container from the quay to the top of a pile.
pub fn Berth.push(edit self, problem: Problem, s: Size, span: Span, entry: Entry) {
  claim @is_one_above(problem, old self, s, span, entry)

  @columns[s].piles[pile_of(span)].push(entry)
  @columns[s].spare_weight -= problem.kinds[entry.kind].weight
  @quay[entry.kind] -= 1
}

// Moves a container from the top of a pile to the quay.
pub fn Berth.pop(edit self, problem: Problem, s: Size, span: Span) -> Entry {
  claim (old self).is_one_above(problem, self, s, span, result)

  entry = @columns[s].piles[pile_of(span)].pop() else panic("the pile isn't empty")
  @columns[s].spare_weight += problem.kinds[entry.kind].weight
  @quay[entry.kind] += 1
  entry
}

pub proof fn a_push_undoes_a_pop(
  problem: Problem,
  before: Berth,
  popped: Berth,
  after: Berth,
  s: Int,
  span: Span,
  entry: Entry,
) {
  require before.is_one_above(problem, popped, s, span, entry)
  require after.is_one_above(problem, popped, s, span, entry)
  claim after == before
}

pub proof fn a_pop_undoes_a_push(
  problem: Problem,
  before: Berth,
  pushed: Berth,
  after: Berth,
  s: Int,
  span: Span,
  entry: Entry,
  popped: Entry,
) {
  require pushed.is_one_above(problem, before, s, span, entry)
  require pushed.is_one_above(problem, after, s, span, popped)
  claim after == before
}

// Says whether stack s could sail as it is. Only one that arrived overweight or unplugged can't.
pub fn Berth.may_sail(self, problem: Problem, port: Size, s: Size) -> Bool {
  proved require @is_lifting(problem, port)
  claim s < @columns.size and result == @columns[s].is_lawful(problem)

  @columns[s].spare_weight >= 0 and @columns[s].is_powered(problem)
}

// What a pop does to the state, apart from the quay.
proof fn popping(
  problem: Problem,
  port: Int,
  before: Berth,
  after: Berth,
  s: Int,
  span: Span,
  entry: Entry,
) {
  require before.is_one_above(problem, after, s, span, entry)
  require before.is_valid(problem), before.predates(port)

  spec stack = before.state(:lifting, port).piles(s)

  require lifting.can_lift(stack, span)

  claim after.is_valid(problem) and after.predates(port) and entry.kind == stack.top(span)
  claim after.bins()
    == before.bins().with_item_at(s, Bin { ..before.bins()[s], piles: stack.popped(span) })
  claim lifting.top_blocks(problem, stack, span)
    == (entry.soonest != problem.destination(entry.kind))

  column.one_more_entry(problem, after.columns[s], before.columns[s], span, entry)
  prove after.columns[s].predates(port)
}

pub proof fn a_pop_is_a_lift(
  problem: Problem,
  port: Int,
  before: Berth,
  after: Berth,
  s: Int,
  span: Span,
  entry: Entry,
) {
  spec state = before.state(:lifting, port)

  require before.is_one_above(problem, after, s, span, entry), before.is_lifting(problem, port)
  require lifting.can_lift(state.piles(s), span)

  claim after.is_lifting(problem, port)
  claim after.state(:lifting, port) == lifting.lifted(problem, state, s, span)

  popping(problem, port, before, after, s, span, entry)
  lifting.a_lift_keeps_it_standing(problem, state, port, s, span)
}

// A pile's top container blocks unless it's the first to leave of all that's at or beneath it.
pub proof fn the_top_shows_if_it_blocks(
  problem: Problem,
  port: Int,
  berth: Berth,
  s: Int,
  span: Span,
) {
  spec stack = berth.state(:lifting, port).piles(s)

  require berth.is_lifting(problem, port),
    0 <= s < berth.columns.size,
    lifting.can_lift(stack, span)

  claim berth.columns[s].piles[pile_of(span)].last() is some(top)
    and lifting.top_blocks(problem, stack, span) == (top.soonest != problem.destination(top.kind))

  column.a_top_is_marked(problem, berth.columns[s], span)
}

// Puts the port's new cargo on the quay, and discharges what's bound for it. Whatever is in the way
// goes to the quay too.
pub fn Berth.call_at(edit self, problem: Problem, port: Size) {
  proved require @has_arrived(problem, port)
  claim @is_lifting(problem, port)
  claim schedule.on_reaching(problem, port, (old self).bins())
    .leads_to(problem, @state(:lifting, port))

  spec reached = schedule.on_reaching(problem, port, @bins())
  @receive(problem, port)
  prove @state(:lifting, port) == reached and reached.stands_after(problem, port - 1)
  for s in 0..@columns.size {
    // Each lift here is forced, so it rules out no schedule.
    invariant reached.leads_to(problem, @state(:lifting, port))

    while @columns[s].pile_to_discharge(port) is some(span) {
      invariant @columns.size == reached.bins.size and @is_discharging(problem, port, s)

      @discharge(problem, port, s, span)
    }
  }
}

fn Berth.receive(edit self, problem: Problem, port: Size) {
  claim port < problem.loads.size and @columns == old @columns and @quay.size == old @quay.size
  claim every kind, count in @quay { count == old @quay[kind] + problem.loaded(port, kind) }

  for container in problem.loads[port] { @quay[problem.kind_of[container]] += 1 }
}

// The stacks before s have nothing more for this port.
spec fn Berth.is_discharging(self, problem: Problem, port: Int, s: Int) -> Bool {
  @is_valid(problem)
    and @predates(port)
    and @state(:lifting, port).stands_after(problem, port - 1)
    and every t, bin in @bins() { t >= s or bin.piles.is_beyond(problem, port) }
}

fn Berth.discharge(edit self, problem: Problem, port: Size, s: Size, span: Span) {
  proved require @is_discharging(problem, port, s), s < @columns.size
  proved require lifting.can_lift(@columns[s].contents(), span)
  proved require @columns[s].contents().soonest(problem, span) == port
  claim @columns.size == old @columns.size and @is_discharging(problem, port, s)
  claim (old self).state(:lifting, port).leads_to(problem, @state(:lifting, port))

  spec state = @state(:lifting, port)
  entry = @pop(problem, s, span)
  proof {
    popping(problem, port, old self, self, s, span, entry)
    lifting.a_lift_keeps_it_standing(problem, state, port - 1, s, span)
    lifting.a_discharge_is_forced(problem, state, s, span)
  }

  if problem.kinds[entry.kind].destination == port { @quay[entry.kind] -= 1 }
  prove @state(:lifting, port) == lifting.lifted(problem, state, s, span)
}

// Describes the quay and the stacks from `first` on. Two states get the same key only if they
// differ by trading stacks of the same shape, or ends that have the same plugs. It's the whole
// state and not a hash, since a collision would cut off a plan.
pub fn Berth.key(self, problem: Problem, stage: Stage, port: Size, first: Size) -> List<u32> {
  spec state = filling.rest(@state(stage, port), first)

  proved require port < problem.loads.size, first <= @columns.size, @quay.size == problem.kinds.size

  claim keys.stands_for(problem, result, state)

  var stacks = List<List<u32>>()
  for s in first..@columns.size {
    invariant stacks.size == s - first and every at, words in stacks {
      keys.describes_a_bin(words)
        and symmetry.is_image_of(problem, keys.bin_of(words), state.bins[at])
    }

    column = @columns[s]
    stacks.push(
      column.describe(column.compare_ends() < 0 and problem.frames[column.shape].has_even_plugs())
    )
  }

  spec unsorted = stacks
  stacks.sort()
  var key: List<u32> = [u32(Int(stage == :filling)), u32(port), u32(@columns.size - first)]
  add_stacks(edit key, stacks)
  add_quay(edit key, @quay)
  proof {
    permutation_map(stacks, unsorted, words => keys.bin_of(words))
    keys.a_key_stands_for_its_state(
      problem,
      key,
      state,
      keys.bins_of(unsorted),
      keys.bins_of(stacks),
    )
  }

  key
}

fn add_stacks(edit key: List<u32>, stacks: [List<u32>]) {
  proved require every words in stacks { keys.describes_a_bin(words) }
  claim keys.numbers(key) == keys.numbers(old key) + keys.of_bins(keys.bins_of(stacks))

  for words in stacks { key.extend(words) }
}

fn add_quay(edit key: List<u32>, quay: [Size]) {
  spec counts = quay.map(count => Int(count))
  claim keys.numbers(key) == keys.numbers(old key) + keys.of_quay(counts)

  for kind, count in quay {
    invariant keys.numbers(key) == keys.numbers(old key) + keys.of_quay(counts[..kind])

    if count > 0 { key.extend([u32(kind), u32(count)]) }
  }
}

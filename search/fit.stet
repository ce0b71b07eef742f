// Counts whether the quay could still be cleared, so that the exact search can turn back early.
// Space is counted in cells. A twenty takes one and a forty two.
import ../core/voyage { Span }
import ./berth { Berth }
import ./column { Column }
import ./problem { Problem }
import ./round { Round }
import ./theory/room { Need }
import ./theory/schedule { State }

// How much of each thing is still needed.
data Needs {
  cells: Int = 0,
  twenties: Int = 0,
  reefers: Int = 0,
  reefer_forties: Int = 0,
  weight: i128 = 0,
}

spec fn Needs.of(self, need: Need) -> Int {
  match need {
    :cells | :far_cells => @cells
    :twenties | :far_twenties => @twenties
    :reefers => @reefers
    :reefer_forties => @reefer_forties
    :weight => @weight
  }
}

spec fn is_far(need: Need) -> Bool { need == :far_cells or need == :far_twenties }

fn Needs.add(edit self, problem: Problem, index: Size, count: Size) {
  claim every need: Need {
    @of(need) == (old self).of(need) + count * room.amount(problem, need, index)
  }

  kind = problem.kinds[index]
  @cells += if kind.is_forty { 2 * count } else { count }
  if not kind.is_forty { @twenties += count }
  if kind.is_reefer { @reefers += count }
  if kind.is_reefer and kind.is_forty { @reefer_forties += count }
  @weight += i128(kind.weight) * i128(count)
}

// Takes off what this stack has room for. A need that's already met may be left as it is.
fn Needs.meet(edit self, problem: Problem, column: Column) {
  proved require column.is_valid(problem)
  claim every need: Need {
    is_far(need)
      or @of(need) == (old self).of(need) - room.room(problem, column.bin(), need, 0)
      or ((need == :reefers or need == :reefer_forties) and @of(need) <= 0)
  }

  claim old @reefers > 0 or @reefers <= 0
  claim old @reefer_forties > 0 or @reefer_forties <= 0

  frame = problem.frames[column.shape]
  var has_room = false
  for end in [Span.fore, Span.aft] {
    free = frame.height - column.level(end)
    @cells -= free
    has_room = has_room or free > 0
    if column.can_take(end) { @twenties -= free }
    if @reefers > 0 {
      @reefers -= frame.plugs_between(column.level(end), frame.height, end)
    }
  }

  if has_room { @weight -= column.spare_weight }
  if @reefer_forties > 0 {
    @reefer_forties -= frame.plugs_between(column.level(:both), frame.height, :both)
  }
}

fn Needs.are_met(self) -> Bool {
  @cells <= 0 and @twenties <= 0 and @reefers <= 0 and @reefer_forties <= 0 and @weight <= 0
}

// Returns false if counting shows that the quay can't be cleared into the stacks from `first` on.
pub fn may_fit(problem: Problem, berth: Berth, round: Round, first: Size, allowed: Size) -> Bool {
  spec state = round.state(berth)

  proved require round.has_reached(problem, berth, first)

  claim result or room.is_too_full(problem, state, first, allowed)
  claim if result and first == berth.columns.size {
    every count in berth.quay { count == 0 }
  }

  spec kinds = round.listed()
  var needs = Needs {}
  for at, index in round.kinds {
    // `needs` adds up the kinds so far.
    invariant every need: Need {
      needs.of(need) == room.waiting(problem, state.quay, kinds[..at], need)
    }

    needs.add(problem, index, berth.quay[index])

    // `needs` now covers all that go at least this far. Those that don't find a cell above
    // containers going as far will block, and each restow accounts for two cells at most.
    far = problem.kinds[index].destination
    if round.kinds.get(at + 1) is some(later) and problem.kinds[later].destination == far {
      continue
    }

    blocked_cells = needs.cells - free_cells(problem, berth, first, far)
    if blocked_cells > allowed * if needs.twenties == needs.cells { 1 } else { 2 } {
      proof too_many_would_block(problem, state, first, allowed, kinds, at, needs)
      return false
    }
  }

  spec all = needs
  for s in first..berth.columns.size {
    invariant is_left(problem, state, first, s, all, needs)

    needs.meet(problem, berth.columns[s])
  }

  proof {
    a_need_is_final(problem, state, first, allowed, kinds, all, needs)
    if first == berth.columns.size and needs.cells <= 0 {
      room.no_cells_means_no_cargo(problem, state.quay, kinds)
    }
  }

  needs.are_met()
}

// `left` is what remains of `all` once the stacks from `first` up to `end` have taken their share.
spec fn is_left(
  problem: Problem,
  state: State,
  first: Int,
  end: Int,
  all: Needs,
  left: Needs,
) -> Bool {
  every need: Need {
    is_far(need)
      or left.of(need) == all.of(need) - room.room_in(problem, state.bins, first, end, need, 0)
      or ((need == :reefers or need == :reefer_forties) and left.of(need) <= 0)
  }
}

proof fn a_need_is_final(
  problem: Problem,
  state: State,
  first: Int,
  allowed: Int,
  kinds: [Int],
  all: Needs,
  left: Needs,
) {
  require state.stage == :filling, room.are_listed(problem, state.port, kinds)
  require every need: Need {
    all.of(need) == room.waiting(problem, state.quay, kinds, need)
  }

  require is_left(problem, state, first, state.bins.size, all, left)
  claim left.are_met() or room.is_too_full(problem, state, first, allowed)

  room.a_lack_of_room_is_final(problem, state, first, allowed, kinds, :cells, 0)
  room.a_lack_of_room_is_final(problem, state, first, allowed, kinds, :twenties, 0)
  room.a_lack_of_room_is_final(problem, state, first, allowed, kinds, :reefers, 0)
  room.a_lack_of_room_is_final(problem, state, first, allowed, kinds, :reefer_forties, 0)
  room.a_lack_of_room_is_final(problem, state, first, allowed, kinds, :weight, 0)
}

proof fn too_many_would_block(
  problem: Problem,
  state: State,
  first: Int,
  allowed: Int,
  kinds: [Int],
  at: Int,
  needs: Needs,
) {
  require state.stage == :filling, room.are_listed(problem, state.port, kinds), 0 <= at < kinds.size
  require every need: Need {
    needs.of(need) == room.waiting(problem, state.quay, kinds[..at + 1], need)
  }

  spec far = problem.destination(kinds[at])
  spec far_need = if needs.twenties == needs.cells { Need.far_twenties } else { Need.far_cells }

  require needs.cells - room.room_in(problem, state.bins, first, state.bins.size, far_need, far)
    > room.worth(far_need, allowed)

  claim room.is_too_full(problem, state, first, allowed)

  room.a_lack_of_room_is_final(problem, state, first, allowed, kinds[..at + 1], far_need, far)
}

// Counts the free cells from stack `first` on that have nothing beneath them bound for a port
// before this one.
fn free_cells(problem: Problem, berth: Berth, first: Size, port: Size) -> Int {
  proved require berth.is_valid(problem), first <= berth.columns.size
  claim result == room.room_in(problem, berth.bins(), first, berth.columns.size, :far_cells, port)
  claim result
    == room.room_in(problem, berth.bins(), first, berth.columns.size, :far_twenties, port)

  var cells = 0
  for s in first..berth.columns.size {
    column = berth.columns[s]
    for end in [Span.fore, Span.aft] {
      if column.soonest(end) >= port {
        cells += problem.frames[column.shape].height - column.level(end)
      }
    }
  }

  cells
}

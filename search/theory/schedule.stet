// Describes a way to finish the voyage from a state of the exact search. The search is proved to
// give up on a state only if no schedule works from there.
import ../frame { Frame }
import ../problem { Problem }
import ./piles { Piles }

// A stack and what's in it now. `shape` is the index of its frame.
pub spec data Bin { shape: Int, piles: Piles }

// At a port, containers are first lifted and then placed.
pub type Stage = lifting | filling

// `quay` has a count for each kind.
pub spec data State { stage: Stage, port: Int, bins: List<Bin>, quay: List<Int> }

// What's left in a stack after a port's lifts, and what it then sails with.
pub spec data Stay { kept: Piles = Piles {}, sails: Piles = Piles {} }

// One stack's stay at each port.
pub spec data History { stays: List<Stay> }

// A history for each stack. What they say of ports that are past doesn't matter.
pub spec data Schedule { histories: List<History> }

pub spec fn History.at(self, port: Int) -> Stay {
  if 0 <= port < @stays.size { @stays[port] } else { Stay {} }
}

pub spec fn Schedule.stay(self, s: Int, port: Int) -> Stay {
  if 0 <= s < @histories.size { @histories[s].at(port) } else { Stay {} }
}

pub spec fn State.piles(self, s: Int) -> Piles {
  if 0 <= s < @bins.size { @bins[s].piles } else { Piles {} }
}

// Gives stack s new contents, and adds some containers of one kind to the quay.
pub spec fn State.changed(self, s: Int, stack: Piles, kind: Int, added: Int) -> State {
  if not (0 <= s < @bins.size and 0 <= kind < @quay.size) { return self }
  State {
    ..self,
    bins: @bins.with_item_at(s, Bin { ..@bins[s], piles: stack }),
    quay: @quay.with_item_at(kind, @quay[kind] + added),
  }
}

pub spec fn frame_of(problem: Problem, shape: Int) -> Frame {
  if 0 <= shape < problem.frames.size {
    problem.frames[shape]
  } else {
    Frame { height: 0, max_weight: 0, plugs: [] }
  }
}

pub spec fn may_sail(problem: Problem, frame: Frame, port: Int, stack: Piles) -> Bool {
  stack.is_lawful(problem, frame) and stack.is_beyond(problem, port)
}

// The stack keeps the rules from this departure on.
pub spec fn History.is_lawful(self, problem: Problem, frame: Frame, port: Int) -> Bool {
  may_sail(problem, frame, port, @at(port).sails) and every later in port + 1..problem.loads.size {
    may_sail(problem, frame, later, @at(later).sails)
      and @at(later).kept.is_base_of(@at(later - 1).sails)
      and @at(later).kept.is_base_of(@at(later).sails)
  }
}

// The stack's restows at the ports after this one.
pub spec fn History.restows_after(self, problem: Problem, port: Int) -> Int {
  decreases problem.loads.size - port

  next = port + 1
  if next >= problem.loads.size { return 0 }
  @at(port).sails.staying(problem, next)
    - @at(next).kept.staying(problem, next)
    + @restows_after(problem, next)
}

// The history can follow from what's in the bin now.
pub spec fn History.follows(self, problem: Problem, stage: Stage, port: Int, bin: Bin) -> Bool {
  stay = @at(port)
  @is_lawful(problem, frame_of(problem, bin.shape), port) and match stage {
    :lifting => stay.kept.is_base_of(bin.piles) and stay.kept.is_base_of(stay.sails)
    :filling => bin.piles.is_base_of(stay.sails)
  }
}

// A stack's restows from here on, less its blockers, which the search has already paid for, are
// what its history owes less what its bin has in credit.
pub spec fn History.debt(self, problem: Problem, stage: Stage, port: Int) -> Int {
  @restows_after(problem, port)
    - if stage == :lifting { @at(port).kept.staying(problem, port) } else { 0 }
}

pub spec fn Bin.credit(self, problem: Problem, stage: Stage, port: Int) -> Int {
  @piles.blockers(problem) - if stage == :lifting { @piles.staying(problem, port) } else { 0 }
}

pub spec fn Schedule.cost(self, problem: Problem, state: State) -> Int {
  @histories.sum(history => history.debt(problem, state.stage, state.port))
    - state.bins.sum(bin => bin.credit(problem, state.stage, state.port))
}

pub spec fn Schedule.aboard(self, leg: Int, kind: Int) -> Int {
  @histories.sum(history => history.at(leg).sails.count(kind))
}

// The number of containers of this kind that are in the bay or on the quay.
pub spec fn State.stock(self, kind: Int) -> Int {
  @bins.sum(bin => bin.piles.count(kind)) + if 0 <= kind < @quay.size { @quay[kind] } else { 0 }
}

// The ship leaves each later port with what it brought for the ports beyond, and what's loaded.
pub spec fn Schedule.carries_all_after(self, problem: Problem, port: Int) -> Bool {
  every leg in port + 1..problem.loads.size {
    every kind in 0..problem.kinds.size {
      problem.destination(kind) <= leg
        or @aboard(leg, kind) == @aboard(leg - 1, kind) + problem.loaded(leg, kind)
    }
  }
}

// The schedule finishes the voyage from this state, with at most `allowed` more restows to pay for.
pub spec fn Schedule.works(self, problem: Problem, state: State, allowed: Int) -> Bool {
  @histories.size == state.bins.size
    and (every s, bin in state.bins {
      @histories[s].follows(problem, state.stage, state.port, bin)
    })
    and (every kind in 0..problem.kinds.size {
      problem.destination(kind) <= state.port or @aboard(state.port, kind) == state.stock(kind)
    })
    and @carries_all_after(problem, state.port)
    and @cost(problem, state) <= allowed
}

pub spec fn State.is_dead(self, problem: Problem, allowed: Int) -> Bool {
  opaque

  every schedule: Schedule { not schedule.works(problem, self, allowed) }
}

// Nothing is lost by going on from the other state in place of this one.
pub spec fn State.leads_to(self, problem: Problem, other: State) -> Bool {
  every allowed: Int {
    if other.is_dead(problem, allowed) { @is_dead(problem, allowed) }
  }
}

// Every stack keeps the rules, and has nothing for this port or an earlier one.
pub spec fn are_sound(problem: Problem, port: Int, bins: [Bin]) -> Bool {
  every bin in bins {
    may_sail(problem, frame_of(problem, bin.shape), port, bin.piles)
  }
}

// Every stack stands, and has nothing for this port or an earlier one. It may be overweight, or
// have a reefer without a plug.
pub spec fn all_stand(problem: Problem, port: Int, bins: [Bin]) -> Bool {
  every bin in bins {
    bin.piles.stands(problem, frame_of(problem, bin.shape)) and bin.piles.is_beyond(problem, port)
  }
}

// The stacks could have come from `port`, and all that's on the quay has yet to arrive.
pub spec fn State.stands_after(self, problem: Problem, port: Int) -> Bool {
  opaque

  0 <= @port < problem.loads.size
    and all_stand(problem, port, @bins)
    and @quay.size == problem.kinds.size
    and every kind, count in @quay {
      count == 0 or (count > 0 and problem.destination(kind) > @port)
    }
}

pub spec fn State.is_sound(self, problem: Problem) -> Bool {
  opaque

  @stands_after(problem, @port) and are_sound(problem, @port, @bins)
}

// Moving a container between a stack and the quay changes only that stack's credit.
pub proof fn changing_a_bin(
  problem: Problem,
  state: State,
  allowed: Int,
  schedule: Schedule,
  s: Int,
  stack: Piles,
  moved: Int,
  added: Int,
) {
  require schedule.works(problem, state, allowed), 0 <= s < state.bins.size
  require 0 <= moved < state.quay.size

  spec before = state.bins[s]
  spec after = Bin { ..before, piles: stack }

  require schedule.histories[s].follows(problem, state.stage, state.port, after)
  require every kind in 0..problem.kinds.size {
    problem.destination(kind) <= state.port
      or before.piles.count(kind) == stack.count(kind) + if kind == moved { added } else { 0 }
  }

  spec paid =
    after.credit(problem, state.stage, state.port) - before.credit(problem, state.stage, state.port)
  claim schedule.works(problem, state.changed(s, stack, moved, added), allowed - paid)
}

// Each blocker has to be restowed at some later port.
pub proof fn blockers_are_restowed(problem: Problem, frame: Frame, port: Int, history: History) {
  require history.is_lawful(problem, frame, port)
  claim history.at(port).sails.blockers(problem) <= history.restows_after(problem, port)
  decreases problem.loads.size - port

  next = port + 1
  if next < problem.loads.size {
    blockers_are_restowed(problem, frame, next, history)
    piles.blockers_stay_aboard(problem, frame, next, history.at(next).kept, history.at(port).sails)
    piles.blockers_stay_aboard(
      problem,
      frame,
      next + 1,
      history.at(next).kept,
      history.at(next).sails,
    )
  } else {
    piles.blockers_stay_aboard(problem, frame, next, Piles {}, history.at(port).sails)
    prove history.at(port).sails.staying(problem, next) == 0
  }
}

// Compares two sums, term by term.
pub proof fn pairwise<A: Exact, B: Exact>(xs: [A], ys: [B], f: fn(A) -> Int, g: fn(B) -> Int) {
  require xs.size == ys.size, every i, x in xs { f(x) <= g(ys[i]) }
  claim xs.sum(f) <= ys.sum(g)

  if xs.size > 0 { pairwise(xs[..xs.size - 1], ys[..ys.size - 1], f, g) }
}

// So a search can't earn back what it has paid.
pub proof fn no_cost_is_negative(problem: Problem, state: State, allowed: Int, schedule: Schedule) {
  require schedule.works(problem, state, allowed), all_stand(problem, state.port - 1, state.bins)
  claim allowed >= 0

  port = state.port
  prove every s, bin in state.bins {
    bin.credit(problem, state.stage, port) <= schedule.histories[s].debt(problem, state.stage, port)
  } by {
    frame = frame_of(problem, bin.shape)
    stay = schedule.histories[s].at(port)
    blockers_are_restowed(problem, frame, port, schedule.histories[s])
    if state.stage == :lifting {
      piles.blockers_stay_aboard(problem, frame, port, stay.kept, bin.piles)

      // The blockers that are kept also sail.
      piles.blockers_stay_aboard(problem, frame, port, stay.kept, stay.sails)
    } else {
      // Filling can only add blockers.
      piles.blockers_stay_aboard(problem, frame, port, bin.piles, stay.sails)
    }
  }
}

// The ship has reached this port, and what starts its journey there is on the quay.
pub spec fn on_reaching(problem: Problem, port: Int, bins: [Bin]) -> State {
  quay = range_list(0, problem.kinds.size).map(kind => problem.loaded(port, kind))
  State { stage: :lifting, port, bins, quay }
}

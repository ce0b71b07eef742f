// A voyage as the exact search sees it, with the containers and stacks that are alike grouped.
import ../core/voyage { Container, Voyage, Weight }
import ./frame { Frame }

// Containers of one kind can trade places in any plan, so the search doesn't tell them apart.
pub data Kind { destination: Size, is_forty: Bool, is_reefer: Bool, weight: Weight }

pub Kind is Ordered

pub type Problem {
  pub readonly kinds: List<Kind>,
  pub readonly kind_of: List<Size>,  // for each container
  // for each leg, the containers that start their journey on it
  pub readonly loads: List<List<Size>>,
  pub readonly frames: List<Frame>,
  pub readonly shapes: List<Size>,  // for each stack, the first one that has the same frame
}
  claim every k in 0..@kinds.size {
    every j in 0..k { @kinds[j].destination <= @kinds[k].destination }
  }
  claim every kind in @kinds { kind.destination <= @loads.size }
  claim every kind in @kind_of { kind < @kinds.size }
  claim every leg, containers in @loads {
    every i in containers { i < @kind_of.size and @kinds[@kind_of[i]].destination > leg }
  }
  claim every stack in @frames { stack.is_valid() }
  claim @shapes.size == @frames.size
    and every s, shape in @shapes { shape < @frames.size and @frames[shape] == @frames[s] }

// Proofs name a kind by any number, so these have an answer for one that's out of range too.
pub spec fn Problem.has_kind(self, kind: Int) -> Bool { 0 <= kind < @kinds.size }

pub spec fn Problem.destination(self, kind: Int) -> Int {
  if @has_kind(kind) { @kinds[kind].destination } else { 0 }
}

pub spec fn Problem.weight(self, kind: Int) -> Int {
  if @has_kind(kind) { @kinds[kind].weight } else { 0 }
}

pub spec fn Problem.is_forty(self, kind: Int) -> Bool { @has_kind(kind) and @kinds[kind].is_forty }

pub spec fn Problem.is_reefer(self, kind: Int) -> Bool {
  @has_kind(kind) and @kinds[kind].is_reefer
}

pub spec fn Problem.is_last_leg(self, port: Int) -> Bool { port + 1 == @loads.size }

// The number of containers of this kind that start their journey at this port.
pub spec fn Problem.loaded(self, port: Int, kind: Int) -> Int {
  if 0 <= port < @loads.size {
    @loads[port].count(i => i < @kind_of.size and @kind_of[i] == kind)
  } else {
    0
  }
}

pub spec fn Problem.is_for(self, voyage: Voyage) -> Bool {
  @loads.size == voyage.leg_count()
    and @kind_of.size == voyage.containers.size
    and @frames.size == voyage.stacks.size
    and (every s, stack in voyage.stacks { @frames[s].is_for(stack, voyage.containers.size) })
    and (every i, container in voyage.containers { @kinds[@kind_of[i]] == kind_of(container) })
    and every leg, containers in @loads {
      containers == starting(voyage, leg, voyage.containers.size)
    }
}

// Those of the first n containers that start their journey at this port.
pub spec fn starting(voyage: Voyage, port: Int, n: Int) -> [Int] {
  claim every i in result {
    0 <= i < voyage.containers.size and voyage.containers[i].origin == port
  }

  decreases n

  if n <= 0 { return [] }
  earlier = starting(voyage, port, n - 1)
  if n <= voyage.containers.size and voyage.containers[n - 1].origin == port {
    earlier + [n - 1]
  } else {
    earlier
  }
}

fn kind_of(container: Container) -> Kind {
  Kind {
    destination: container.destination,
    is_forty: container.length == :forty,
    is_reefer: container.is_reefer,
    weight: container.weight,
  }
}

pub fn Problem.of(voyage: Voyage) -> Problem {
  claim result.is_for(voyage)

  var kinds = voyage.containers.map(kind_of).sorted()
  kinds.dedup()
  var loads = List.filled(voyage.leg_count(), List<Size>())
  for i, container in voyage.containers {
    invariant loads.size == voyage.leg_count()
    invariant every leg, containers in loads { containers == starting(voyage, leg, i) }

    loads[container.origin].push(i)
  }

  frames = frame.frames_of(voyage)
  Problem {
    kind_of: voyage.containers.map(container => position(kinds, kind_of(container))),
    shapes: shapes_of(frames),
    kinds,
    loads,
    frames,
  }
}

fn position(kinds: [Kind], kind: Kind) -> Size {
  claim if kinds.has(kind)
      and (every k in 0..kinds.size {
        every j in 0..k { kinds[j] < kinds[k] }
      }) {
    result < kinds.size and kinds[result] == kind
  }

  kinds.partition_point(other => other < kind)
}

fn shapes_of(frames: [Frame]) -> List<Size> {
  claim result.size == frames.size
    and every s, shape in result { shape < frames.size and frames[shape] == frames[s] }

  var shapes = List<Size>(), first_stacks = Map<Frame, Size>()
  for s, stack in frames {
    invariant every known, first in first_stacks { first < frames.size and frames[first] == known }

    shapes.push(first_stacks.get_or_insert(stack, s))
  }

  shapes
}

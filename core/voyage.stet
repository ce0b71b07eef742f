// Describes a voyage: the ports in order, the stacks of the bay, and the cargo.
//
// Ports, stacks, tiers and containers are all numbered from 0. Leg n is the passage from port n to
// the next port.

// A weight, in any unit that the whole voyage uses.
pub type Weight = Int where it >= 0, "can't be negative"

pub type Length = twenty | forty

// A part of a level. A twenty takes one end of it, and a forty takes both.
pub type Span = fore | aft | both

// Tier 0 is the bottom of the stack.
pub data Slot { stack: Size, tier: Size, span: Span }

// With `both`, each end of the level has a plug.
pub data Plug { tier: Size, span: Span = :both }

// `height` counts levels, and `max_weight` limits all that's in the stack, at both ends together.
pub data Stack { height: Size, max_weight: Weight, plugs: List<Plug> = [] }

pub data Container {
  id: Text,
  length: Length,
  weight: Weight,
  origin: Size,
  destination: Size,
  is_reefer: Bool = false,
} where origin < destination

pub data Voyage { ports: List<Text>, stacks: List<Stack>, containers: List<Container> }
  where every container in containers { container.destination < ports.size }

// Where a plan starts: a port, and the slot of each of the voyage's containers on reaching it,
// before any move there. One that's ashore has none. Such slots without their port are `inbound`.
pub data Arrival { port: Size, stowage: List<Slot?> }

// A whole voyage starts with an empty bay at its first port.
pub fn Arrival.empty(voyage: Voyage) -> Arrival {
  claim result.port == 0 and result.stowage.size == voyage.containers.size
  claim every entry in result.stowage { entry is none }

  Arrival { port: 0, stowage: List.filled(voyage.containers.size, none) }
}

// A crane lifts a container from its slot to the quay, or places one from the quay in a slot.
pub type Action = lift | place

pub data Move { action: Action, container: Size, slot: Slot }

pub fn Span.overlaps(self, other: Span) -> Bool { self == other or self == :both or other == :both }

// Says whether a container in this part of the tier can reach a plug.
pub fn Stack.has_plug(self, tier: Int, span: Span) -> Bool {
  @plugs.any(plug => plug.tier == tier and plug.span.overlaps(span))
}

pub fn Container.is_aboard(self, leg: Int) -> Bool { @origin <= leg < @destination }

pub fn Voyage.leg_count(self) -> Size { max(@ports.size - 1, 0) }

// Shorthand for writing voyages in tests.
import ./voyage { Container, Plug, Slot, Span, Stack, Voyage }

pub fn twenty(origin: Size, destination: Size, weight: Size = 1) -> Container {
  Container { id: "", length: :twenty, weight, origin, destination }
}

pub fn forty(origin: Size, destination: Size, weight: Size = 1) -> Container {
  Container { id: "", length: :forty, weight, origin, destination }
}

pub fn reefer(container: Container) -> Container { Container { ..container, is_reefer: true } }

pub fn stack(height: Size, max_weight: Size = 1000, plugs: [Plug] = []) -> Stack {
  Stack { height, max_weight, plugs }
}

pub fn slot_at(stack: Size, tier: Size, span: Span = :both) -> Slot { Slot { stack, tier, span } }

// The voyage ends at the last destination.
pub fn voyage_of(stacks: [Stack], containers: [Container]) -> Voyage {
  last = containers.map(container => container.destination).max() else 0
  Voyage { ports: List.filled_by(last + 1, port => "P{port}"), stacks, containers }
}

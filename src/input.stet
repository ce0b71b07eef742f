// Reads a voyage from JSON. The file names its ports, and counts tiers from 1.
import json { Json }
import /restow { Container, Length, Plug, Span, Stack, Voyage, Weight }

type Name = Text where not it.is_empty(), "can't be empty"
type Feet = Int where it == 20 or it == 40, "must be 20 or 40"
type Tier = Int where it >= 1, "must be at least 1"

data VoyageFile { ports: List<Name>, stacks: List<StackEntry>, containers: List<ContainerEntry> }
data StackEntry { height: Size, max_weight: Weight, plugs: List<PlugEntry> = [] }
data PlugEntry { tier: Tier, end: End = :both }
type End = fore | aft | both

data ContainerEntry {
  id: Name,
  length: Feet,
  weight: Weight,
  origin: Name,
  destination: Name,
  reefer: Bool = false,
}

VoyageFile is Json

pub data Invalid { message: Text }

// An unknown field is refused, since a misspelled "reefer" would leave cargo without power.
pub fn parse(bytes: [u8]) -> Voyage fails Invalid {
  file = json.decode_strict<VoyageFile>(bytes) catch e { fail Invalid { message: "{e}" } }

  var ports = Map<Text, Size>()
  for index, name in file.ports {
    if ports.has(name) {
      fail Invalid { message: "port {json.quote(name)} is listed twice" }
    }

    ports[name] = index
  }

  var stacks = List<Stack>(), containers = List<Container>(), ids = Set<Text>()
  for index, entry in file.stacks { stacks.push(to_stack(entry, index + 1)) }
  for entry in file.containers {
    if ids.has(entry.id) { fail entry.invalid("is listed twice") }
    ids.add(entry.id)
    containers.push(to_container(entry, ports))
  }

  Voyage { ports: file.ports.map(name => name), stacks, containers }
}

fn to_stack(entry: StackEntry, number: Int) -> Stack fails Invalid {
  var plugs = List<Plug>()
  for plug in entry.plugs {
    if plug.tier > entry.height {
      fail Invalid { message: "stack {number} has a plug at tier {plug.tier}, above its height" }
    }

    span: Span = match plug.end {
      :fore => :fore
      :aft => :aft
      :both => :both
    }

    plugs.push(Plug { tier: plug.tier - 1, span })
  }

  Stack { height: entry.height, max_weight: entry.max_weight, plugs }
}

fn to_container(entry: ContainerEntry, ports: Map<Text, Size>) -> Container fails Invalid {
  origin = entry.find_port(ports, entry.origin)
  destination = entry.find_port(ports, entry.destination)
  if destination <= origin {
    fail entry.invalid("has a destination that isn't after its origin")
  }

  length: Length = if entry.length == 20 { :twenty } else { :forty }
  Container {
    id: entry.id,
    length,
    weight: entry.weight,
    origin,
    destination,
    is_reefer: entry.reefer,
  }
}

fn ContainerEntry.find_port(self, ports: Map<Text, Size>, name: Str) -> Size fails Invalid {
  ports.get(name) else fail @invalid("names an unknown port, {json.quote(name)}")
}

fn ContainerEntry.invalid(self, problem: Str) -> Invalid {
  Invalid { message: "container {json.quote(@id)} {problem}" }
}

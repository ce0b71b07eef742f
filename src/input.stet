// Reads a voyage from JSON. The file names its ports, and counts tiers from 1.
import json { Json }
import /restow {
  Arrival, BadArrival, Container, Flaw, Length, Plug, Slot, Span, Stack, Voyage, Weight,
}

type Name = Text where not it.is_empty(), "can't be empty"
type Feet = Int where it == 20 or it == 40, "must be 20 or 40"
type Tier = Int where it >= 1, "must be at least 1"

data VoyageFile {
  ports: List<Name>,
  stacks: List<StackEntry>,
  containers: List<ContainerEntry>,
  arrival: ArrivalEntry? = none,
}

data StackEntry { height: Size, max_weight: Weight, plugs: List<PlugEntry> = [] }
data PlugEntry { tier: Tier, end: End = :both }
type End = fore | aft | both

data ContainerEntry {
  id: Name,
  length: Feet,
  weight: Weight,
  origin: Name,
  destination: Name,
  reefer: Bool = false,
}

data ArrivalEntry { port: Text, stowage: List<SlotEntry> }

// Any number and any end are read, so that a wrong one is reported with its container's name.
data SlotEntry { container: Text, stack: Int, tier: Int, end: Text? = none }

VoyageFile is Json

pub data Request { voyage: Voyage, arrival: Arrival? }

pub data Invalid { message: Text }

// An unknown field is refused, since a misspelled "reefer" would leave cargo without power.
// An arrival's slots are left for the library to check.
pub fn parse(bytes: [u8]) -> Request fails Invalid {
  file = json.decode_strict<VoyageFile>(bytes) catch e { fail Invalid { message: "{e}" } }

  var ports = Map<Text, Size>()
  for index, name in file.ports {
    if ports.has(name) {
      fail Invalid { message: "port {json.quote(name)} is listed twice" }
    }

    ports[name] = index
  }

  var stacks = List<Stack>(), containers = List<Container>(), ids = Map<Text, Size>()
  for index, entry in file.stacks { stacks.push(to_stack(entry, index + 1)) }
  for index, entry in file.containers {
    if ids.has(entry.id) { fail invalid(entry.id, "is listed twice") }
    ids[entry.id] = index
    containers.push(to_container(entry, ports))
  }

  voyage = Voyage { ports: file.ports.map(name => name), stacks, containers }
  Request {
    voyage,
    arrival: if file.arrival is some(entry) { to_arrival(entry, ports, ids) } else { none },
  }
}

fn to_stack(entry: StackEntry, number: Int) -> Stack fails Invalid {
  var plugs = List<Plug>()
  for plug in entry.plugs {
    if plug.tier > entry.height {
      fail Invalid { message: "stack {number} has a plug at tier {plug.tier}, above its height" }
    }

    span: Span = match plug.end {
      :fore => :fore
      :aft => :aft
      :both => :both
    }

    plugs.push(Plug { tier: plug.tier - 1, span })
  }

  Stack { height: entry.height, max_weight: entry.max_weight, plugs }
}

fn to_container(entry: ContainerEntry, ports: Map<Text, Size>) -> Container fails Invalid {
  origin = entry.find_port(ports, entry.origin)
  destination = entry.find_port(ports, entry.destination)
  if destination <= origin {
    fail invalid(entry.id, "has a destination that isn't after its origin")
  }

  length: Length = if entry.length == 20 { :twenty } else { :forty }
  Container {
    id: entry.id,
    length,
    weight: entry.weight,
    origin,
    destination,
    is_reefer: entry.reefer,
  }
}

fn ContainerEntry.find_port(self, ports: Map<Text, Size>, name: Str) -> Size fails Invalid {
  ports.get(name) else fail invalid(@id, "names an unknown port, {json.quote(name)}")
}

fn to_arrival(entry: ArrivalEntry, ports: Map<Text, Size>, ids: Map<Text, Size>) -> Arrival
    fails Invalid {
  port = ports.get(entry.port)
    else fail Invalid { message: "the arrival names an unknown port, {json.quote(entry.port)}" }

  var stowage: List<Slot?> = List.filled(ids.size, none)
  for listed in entry.stowage {
    i = ids.get(listed.container) else fail misplaced(listed.container, "isn't in the voyage")
    if stowage[i] is not none { fail misplaced(listed.container, "is listed twice") }
    stowage[i] = to_slot(listed) catch flaw { fail misplaced(listed.container, flaw.message) }
  }

  Arrival { port, stowage }
}

fn to_slot(entry: SlotEntry) -> Slot fails Flaw {
  span: Span = match entry.end {
    none => :both
    some("fore") => :fore
    some("aft") => :aft
    else => fail :wrong_length
  }

  Slot { stack: to_index(entry.stack), tier: to_index(entry.tier), span }
}

fn to_index(number: Int) -> Size fails Flaw {
  if number < 1 { fail :outside_the_bay }
  Size.of(number - 1) else fail :outside_the_bay
}

// Puts the library's complaint in the file's terms.
pub fn explain(voyage: Voyage, complaint: BadArrival) -> Invalid {
  match complaint {
    :misplaced(i, flaw) => misplaced(voyage.containers[i].id, flaw.message)
    :unknown_port(_) | :wrong_container_count => panic("`parse` matches an arrival to its voyage")
  }
}

fn misplaced(id: Str, problem: Str) -> Invalid {
  Invalid { message: "on arrival, {invalid(id, problem).message}" }
}

fn invalid(id: Str, problem: Str) -> Invalid {
  Invalid { message: "container {json.quote(id)} {problem}" }
}

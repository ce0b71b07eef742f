import /search/model

const sample = """
  \{"ports": ["A", "B"],
   "stacks": [\{"height": 2, "max_weight": 9, "plugs": [\{"tier": 1}, \{"tier": 2, "end": "aft"}]}],
   "containers": [
     \{"id": "X", "length": 20, "weight": 3, "origin": "A", "destination": "B", "reefer": true},
     \{"id": "Y", "length": 40, "weight": 4, "origin": "A", "destination": "B"}]}
  """

fn problem_with(from: Str, to: Str) -> Text {
  _ = parse(sample.replace(from, to)) catch e { return e.message }
  "accepted"
}

test "a file becomes a voyage, with ports and tiers counted from 0" {
  x = Container { id: "X", length: :twenty, weight: 3, origin: 0, destination: 1, is_reefer: true }
  y = Container { id: "Y", length: :forty, weight: 4, origin: 0, destination: 1 }
  stack = Stack {
    height: 2,
    max_weight: 9,
    plugs: [Plug { tier: 0 }, Plug { tier: 1, span: :aft }],
  }

  voyage = Voyage { ports: ["A", "B"], stacks: [stack], containers: [x, y] }
  expect parse(sample) == Request { voyage, arrival: none }
}

// Writes a voyage as the README describes it.
fn file_for(voyage: Voyage) -> Text {
  ports = voyage.ports.map(port => json.quote(port))
  stacks = voyage.stacks.map(stack => {
    plugs = stack.plugs.map(plug => "\{\"tier\": {plug.tier + 1}, \"end\": \"{plug.span.name}\"}")
    "\{\"height\": {stack.height}, \"max_weight\": {stack.max_weight}, \"plugs\": [{plugs.join(", ")}]}"
  })

  containers = voyage.containers.map(container => {
    """
      \{"id": "{container.id}", "length": {if container.length == :forty { 40 } else { 20 }},
        "weight": {container.weight}, "reefer": {container.is_reefer},
        "origin": {ports[container.origin]}, "destination": {ports[container.destination]}}
      """
  })

  """
    \{"ports": [{ports.join(", ")}], "stacks": [{stacks.join(", ")}],
      "containers": [{containers.join(", ")}]}
    """
}

// The proofs are about the voyage that's read, so a slip here would make them about another ship.
test "a voyage that's written out reads back the same" (seed: Int) {
  var voyage = model.small_voyage(seed)
  voyage.ports.reverse()  // Their order is the file's, and not the alphabet's.
  for i in 0..voyage.containers.size { voyage.containers[i].id = "C{i}" }

  // A library's caller may have a plug above its stack, but a file may not.
  if voyage.stacks.any(stack => stack.plugs.any(plug => plug.tier >= stack.height)) {
    expect parse(file_for(voyage)) fails Invalid { .. }
    for edit stack in voyage.stacks {
      height = stack.height
      stack.plugs.retain(plug => plug.tier < height)
    }
  }

  expect parse(file_for(voyage)) == Request { voyage, arrival: none }
}

test "a mistake is refused, and the message says where it is" {
  expect problem_with(`["A", "B"]`, `["A", "B", "A"]`) == `port "A" is listed twice`
  expect problem_with(`"Y"`, `"X"`) == `container "X" is listed twice`
  expect problem_with(`["A", "B"]`, `["A", "C"]`) == `container "X" names an unknown port, "B"`
  expect problem_with(`"destination": "B"`, `"destination": "A"`)
    == `container "X" has a destination that isn't after its origin`
  expect problem_with(`"tier": 2`, `"tier": 3`) == "stack 1 has a plug at tier 3, above its height"
  expect problem_with(`"tier": 2`, `"tier": 0`) == `"stacks[0].plugs[1].tier": must be at least 1`
  expect problem_with("40", "45") == `"containers[1].length": must be 20 or 40`
  expect problem_with(`"weight": 4`, `"weight": -4`) == `"containers[1].weight": can't be negative`
  expect problem_with("reefer", "refer").contains("refer")
}

test "damaged input is refused or read, and never panics" (position: u16, new_byte: u8?) {
  var bytes = copy sample.bytes
  index = Int(position) % bytes.size
  if new_byte is some(byte) { bytes[index] = byte } else { bytes.truncate(index) }
  _ = parse(bytes) catch _ { return }
}

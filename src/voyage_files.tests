// Voyage files for the command's tests. Each port's name is one letter.

pub const feeder: Str = embed "../examples/feeder.json"

// The journey "AC" is from port A to port C.
pub fn container(
  id: Str,
  journey: Str = "AC",
  length: Int = 40,
  weight: Int = 10,
  is_reefer: Bool = false,
) -> Text {
  """
    \{"id": "{id}", "length": {length}, "weight": {weight}, "reefer": {is_reefer},
      "origin": "{journey[..1]}", "destination": "{journey[1..]}"}
    """
}

pub fn stack(height: Int = 2, max_weight: Int = 100, plugs: Str = "") -> Text {
  "\{\"height\": {height}, \"max_weight\": {max_weight}, \"plugs\": [{plugs}]}"
}

// Turns "X 1/2 aft" into an entry of a stowage.
fn slot_entry(short: Str) -> Text {
  words = short.replace("/", " ").words().list()
  end = if words.get(3) is some(name) { ", \"end\": \"{name}\"" } else { "" }
  "\{\"container\": \"{words[0]}\", \"stack\": {words[1]}, \"tier\": {words[2]}{end}}"
}

// With a stowage, such as "X 1/1 fore, Y 2/1", the ship arrives at `port` with it.
pub fn voyage_file(
  cargo: [Text],
  stowage: Str? = none,
  port: Str = "B",
  stacks: [Text] = [stack(), stack()],
  ports: Str = "ABC",
) -> Text {
  names = ports.char_list().map(letter => "\"{letter}\"")
  var file = "\{\"ports\": [{names.join(",")}], \"stacks\": [{stacks.join(",")}], "
  if stowage is some(slots) {
    entries = slots.split(',').filter(slot => not slot.is_blank()).map(slot_entry)
    file.add("\"arrival\": \{\"port\": \"{port}\", \"stowage\": [{entries.join(",")}]}, ")
  }

  file + "\"containers\": [{cargo.join(",")}]}"
}

// R arrives under X in the stack that has no plug, and Y is on the plug in the other.
pub fn misplaced_reefer(stowage: Str? = "R 1/1, X 1/2, Y 2/1") -> Text {
  cargo = [container("R", is_reefer: true), container("X"), container("Y")]
  voyage_file(cargo, stowage, stacks: [stack(), stack(plugs: `{"tier": 1}`)])
}

// C1 can only reach the plug by standing on other cargo, and that cargo changes at B.
pub fn raised_reefer() -> Text {
  cargo = [
    container("C1", is_reefer: true),
    container("C2", "AB", 20),
    container("C3", "AB", 20),
    container("C4", "BC"),
  ]

  voyage_file(cargo, stacks: [stack(plugs: `{"tier": 2, "end": "aft"}`)])
}

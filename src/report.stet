// Writes an outcome for people to read. Stacks and tiers are counted from 1, as in the input.
import printf
import unicode
import /restow { Arrival, Call, Cap, Move, Obstacle, Outcome, Slot, Solution, Voyage }

pub table Step | words: Str {
  discharge    | "discharge"
  lift_off     | "lift off"
  put_back     | "put back"
  load         | "load"
}

// A restow is a `lift_off`, and then a `put_back` at the same port.
pub fn step_of(voyage: Voyage, port: Size, move: Move) -> Step {
  container = voyage.containers[move.container]
  match move.action {
    :lift => if container.destination == port { :discharge } else { :lift_off }
    :place => if container.origin == port { :load } else { :put_back }
  }
}

pub fn reason_for(obstacle: Obstacle) -> Text {
  match obstacle {
    :no_arrangement => "no arrangement of the cargo keeps the rules"
    :shortage(:levels(needed, available)) =>
      "the cargo needs more levels than the bay has ({needed} against {available})"
    :shortage(:weight(needed, available)) =>
      "the cargo weighs more than the stacks can bear ({needed} against {available})"
    :shortage(:plugs(needed, available)) =>
      "there are more refrigerated containers than usable plugs ({needed} against {available})"
    :shortage(:heavy_slots(weight, needed, available)) => "more containers weigh {weight} or more than the stacks can bear ({needed} against {available})"
  }
}

pub fn needs_more_than(cap: Cap) -> Text { "the voyage needs more than {cap_in_words(cap)}" }

pub fn undecided_within(cap: Cap) -> Text {
  "no plan with at most {cap_in_words(cap)} was found, and none was ruled out"
}

// It has no commas, so that a script finds the number that it passed.
fn cap_in_words(cap: Cap) -> Text {
  if cap == 1 { "1 restow" } else { "{cap} restows" }
}

// A stack that arrives overweight may weigh more than an Int can hold.
fn stack_weights(voyage: Voyage, stowage: [Slot?]) -> List<i128> {
  var weights = List.filled(voyage.stacks.size, i128(0))
  for i, container in voyage.containers {
    if stowage[i] is some(slot) { weights[slot.stack] += container.weight }
  }

  weights
}

pub data Overweight { stack: Size, weight: i128 }

pub fn overweight_stacks(voyage: Voyage, arrival: Arrival) -> List<Overweight> {
  var found = List<Overweight>()
  for stack, weight in stack_weights(voyage, arrival.stowage) {
    if weight > voyage.stacks[stack].max_weight { found.push(Overweight { stack, weight }) }
  }

  found
}

pub fn unplugged_ids(voyage: Voyage, arrival: Arrival) -> List<Text> {
  var ids = List<Text>()
  for i, container in voyage.containers {
    slot = arrival.stowage[i] else continue
    if container.is_reefer and not voyage.stacks[slot.stack].has_plug(slot.tier, slot.span) {
      ids.push(container.id)
    }
  }

  ids
}

pub fn text(voyage: Voyage, outcome: Outcome, arrival: Arrival? = none) -> Text {
  match outcome {
    :planned(solution) => {
      var out = "{summary(solution)}\n"
      if arrival is some(given) { out.add("\n{describe_arrival(voyage, given)}") }
      for n, call in solution.plan.calls {
        out.add("\n{describe_call(voyage, solution.plan.first_port + n, call)}")
      }

      out
    }
    :impossible(port, obstacle) =>
      "Impossible: leaving {port_name(voyage, port)}, {reason_for(obstacle)}.\n"
    :undecided(port) =>
      "Undecided: no stowage was found for leaving {port_name(voyage, port)}, and none was ruled "
        + "out. A higher --effort may settle it.\n"
    :needs_more_than(cap) => "Impossible: {needs_more_than(cap)}.\n"
    :undecided_within(cap) =>
      "Undecided: {undecided_within(cap)}. A higher --effort may settle it.\n"
  }
}

fn port_name(voyage: Voyage, port: Size) -> Text {
  printf.replace_control_chars(voyage.ports[port])
}

fn restows(count: Int) -> Text { count.with_noun("restow", "restows") }

fn summary(solution: Solution) -> Text {
  count = restows(solution.plan.restows)
  if solution.is_optimal() { return "Optimal plan: {count}." }
  "Best plan found: {count}. It isn't proved optimal, and the lower bound is {solution.lower_bound}."
}

fn describe_arrival(voyage: Voyage, arrival: Arrival) -> Text {
  var out = "On arrival at {port_name(voyage, arrival.port)}:\n"
  for heavy in overweight_stacks(voyage, arrival) {
    limit = voyage.stacks[heavy.stack].max_weight
    out.add("  stack {heavy.stack + 1} is overweight ({heavy.weight} against {limit})\n")
  }

  for id in unplugged_ids(voyage, arrival) {
    out.add("  {printf.replace_control_chars(id)} has no plug\n")
  }

  if is_empty(arrival.stowage) { out } else { out + draw(voyage, arrival.stowage) }
}

fn is_empty(stowage: [Slot?]) -> Bool { stowage.all(entry => entry is none) }

fn describe_call(voyage: Voyage, port: Size, call: Call) -> Text {
  rows = call.moves.map(move => {
    slot = move.slot
    var row: List<Text> = [
      "",
      step_of(voyage, port, move).words,
      voyage.containers[move.container].id,
    ]
    row.push("stack {slot.stack + 1}")
    row.push("tier {slot.tier + 1}")
    if slot.span != :both { row.push(slot.span.name) }
    row
  })

  out = "{port_name(voyage, port)}: {restows(call.restows)}\n{unicode.format_table(rows, [])}"
  if is_empty(call.departure) { return out }
  "{out}\n{draw(voyage, call.departure)}"
}

// Draws the bay's cross section. Two twenties are shown as fore/aft, and a dot is an empty slot.
fn draw(voyage: Voyage, stowage: [Slot?]) -> Text {
  weights = stack_weights(voyage, stowage)
  var ids = Map<Slot, Str>(), tiers = 0
  for i, container in voyage.containers {
    slot = stowage[i] else continue
    ids[slot] = container.id
    tiers = max(tiers, slot.tier + 1)
  }

  var rows = List<List<Text>>()
  for tier in reverse 0..tiers {
    rows.push(labeled("tier {tier + 1}", List.filled_by(weights.size, stack => {
      if tier < voyage.stacks[stack].height { draw_level(ids, stack, tier) } else { "" }
    })))
  }

  rows.push(labeled("stack", List.filled_by(weights.size, stack => "{stack + 1}")))
  rows.push(labeled("weight", weights.map(weight => "{weight}")))
  unicode.format_table(rows, [])
}

fn draw_level(ids: Map<Slot, Str>, stack: Size, tier: Size) -> Text {
  if ids.get(Slot { stack, tier, span: :both }) is some(id) { return id }
  fore = ids.get(Slot { stack, tier, span: :fore })
  aft = ids.get(Slot { stack, tier, span: :aft })
  if fore is none and aft is none { "." } else { "{fore else "."}/{aft else "."}" }
}

// The empty first cell indents the row.
fn labeled(label: Str, take cells: List<Text>) -> List<Text> {
  var row: List<Text> = ["", label]
  row.append(cells)
  row
}

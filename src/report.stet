// Writes an outcome for people to read. Stacks and tiers are counted from 1, as in the input.
import printf
import unicode
import /restow { Call, Move, Obstacle, Outcome, Slot, Solution, Voyage }

pub table Step | words: Str {
  discharge    | "discharge"
  lift_off     | "lift off"
  put_back     | "put back"
  load         | "load"
}

// A restow is a `lift_off`, and then a `put_back` at the same port.
pub fn step_of(voyage: Voyage, port: Size, move: Move) -> Step {
  container = voyage.containers[move.container]
  match move.action {
    :lift => if container.destination == port { :discharge } else { :lift_off }
    :place => if container.origin == port { :load } else { :put_back }
  }
}

pub fn reason_for(obstacle: Obstacle) -> Text {
  match obstacle {
    :no_arrangement => "no arrangement of the cargo keeps the rules"
    :shortage(:levels(needed, available)) =>
      "the cargo needs more levels than the bay has ({needed} against {available})"
    :shortage(:weight(needed, available)) =>
      "the cargo weighs more than the stacks can bear ({needed} against {available})"
    :shortage(:plugs(needed, available)) =>
      "there are more refrigerated containers than usable plugs ({needed} against {available})"
    :shortage(:heavy_slots(weight, needed, available)) => "more containers weigh {weight} or more than the stacks can bear ({needed} against {available})"
  }
}

pub fn text(voyage: Voyage, outcome: Outcome) -> Text {
  match outcome {
    :planned(solution) => {
      var out = "{summary(solution)}\n"
      for n, call in solution.plan.calls {
        out.add("\n{describe_call(voyage, solution.plan.first_port + n, call)}")
      }

      out
    }
    :impossible(port, obstacle) =>
      "Impossible: leaving {port_name(voyage, port)}, {reason_for(obstacle)}.\n"
    :undecided(port) =>
      "Undecided: no stowage was found for leaving {port_name(voyage, port)}, and none was ruled "
        + "out. A higher --effort may settle it.\n"
  }
}

fn port_name(voyage: Voyage, port: Size) -> Text {
  printf.replace_control_chars(voyage.ports[port])
}

fn restows(count: Int) -> Text { count.with_noun("restow", "restows") }

fn summary(solution: Solution) -> Text {
  count = restows(solution.plan.restows)
  if solution.is_optimal() { return "Optimal plan: {count}." }
  "Best plan found: {count}. It isn't proved optimal, and the lower bound is {solution.lower_bound}."
}

fn describe_call(voyage: Voyage, port: Size, call: Call) -> Text {
  rows = call.moves.map(move => {
    slot = move.slot
    var row: List<Text> = [
      "",
      step_of(voyage, port, move).words,
      voyage.containers[move.container].id,
    ]
    row.push("stack {slot.stack + 1}")
    row.push("tier {slot.tier + 1}")
    if slot.span != :both { row.push(slot.span.name) }
    row
  })

  out = "{port_name(voyage, port)}: {restows(call.restows)}\n{unicode.format_table(rows, [])}"
  if call.departure.all(entry => entry is none) { return out }
  "{out}\n{draw(voyage, call.departure)}"
}

// Draws the bay's cross section. Two twenties are shown as fore/aft, and a dot is an empty slot.
fn draw(voyage: Voyage, stowage: [Slot?]) -> Text {
  var ids = Map<Slot, Str>(), weights = List.filled(voyage.stacks.size, 0), tiers = 0
  for i, container in voyage.containers {
    slot = stowage[i] else continue
    ids[slot] = container.id
    weights[slot.stack] += container.weight
    tiers = max(tiers, slot.tier + 1)
  }

  var rows = List<List<Text>>()
  for tier in reverse 0..tiers {
    rows.push(labeled("tier {tier + 1}", List.filled_by(weights.size, stack => {
      if tier < voyage.stacks[stack].height { draw_level(ids, stack, tier) } else { "" }
    })))
  }

  rows.push(labeled("stack", List.filled_by(weights.size, stack => "{stack + 1}")))
  rows.push(labeled("weight", weights.map(weight => "{weight}")))
  unicode.format_table(rows, [])
}

fn draw_level(ids: Map<Slot, Str>, stack: Size, tier: Size) -> Text {
  if ids.get(Slot { stack, tier, span: :both }) is some(id) { return id }
  fore = ids.get(Slot { stack, tier, span: :fore })
  aft = ids.get(Slot { stack, tier, span: :aft })
  if fore is none and aft is none { "." } else { "{fore else "."}/{aft else "."}" }
}

// The empty first cell indents the row.
fn labeled(label: Str, take cells: List<Text>) -> List<Text> {
  var row: List<Text> = ["", label]
  row.append(cells)
  row
}

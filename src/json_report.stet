// Writes an outcome as JSON, for other programs. Stacks and tiers are counted from 1.
import json { Json }
import /restow { Arrival, Call, Outcome, Slot, Span, Voyage }
import ./report { Step }

type Export = planned(Planned) | impossible(Impossible) | undecided(Undecided)

data Planned {
  restows: Int,
  lower_bound: Int,
  optimal: Bool,
  arrival: OnArrival?,
  ports: List<Port>,
}

// An answer about the cap has no `port`.
data Impossible { port: Text? = none, reason: Text }
data Undecided { port: Text? = none, reason: Text? = none }

data OnArrival { port: Text, overweight: List<Int>, unplugged: List<Text> }
data Port { name: Text, restows: Int, moves: List<Entry>, departure: List<Entry> }

// A forty has no `end`, and an entry of a departure has no `action`.
data Entry { action: Step?, container: Text, stack: Int, tier: Int, end: Span? }

Export is Json { tag = :member("status") }

pub fn encode(voyage: Voyage, outcome: Outcome, arrival: Arrival? = none) -> Text {
  exported: Export = match outcome {
    :planned(solution) => :planned(Planned {
      restows: solution.plan.restows,
      lower_bound: solution.lower_bound,
      optimal: solution.is_optimal(),
      arrival: arrival.map(given => on_arrival(voyage, given)),
      ports: List.filled_by(
        solution.plan.calls.size,
        n => to_port(voyage, solution.plan.first_port + n, solution.plan.calls[n]),
      ),
    })
    :impossible(port, obstacle) =>
      :impossible(Impossible { port: voyage.ports[port], reason: report.reason_for(obstacle) })
    :undecided(port) => :undecided(Undecided { port: voyage.ports[port] })
    :needs_more_than(cap) => :impossible(Impossible { reason: report.needs_more_than(cap) })
    :undecided_within(cap) => :undecided(Undecided { reason: report.undecided_within(cap) })
  }

  "{json.encode(exported)}\n"
}

fn on_arrival(voyage: Voyage, arrival: Arrival) -> OnArrival {
  OnArrival {
    port: voyage.ports[arrival.port],
    overweight: report.overweight_stacks(voyage, arrival).map(heavy => heavy.stack + 1),
    unplugged: report.unplugged_ids(voyage, arrival),
  }
}

fn to_port(voyage: Voyage, port: Size, call: Call) -> Port {
  moves = call.moves.map(move => {
    to_entry(report.step_of(voyage, port, move), voyage.containers[move.container].id, move.slot)
  })

  var departure = List<Entry>()
  for i, container in voyage.containers {
    if call.departure[i] is some(slot) { departure.push(to_entry(none, container.id, slot)) }
  }

  Port { name: voyage.ports[port], restows: call.restows, moves, departure }
}

fn to_entry(action: Step?, container: Str, slot: Slot) -> Entry {
  end: Span? = if slot.span == :both { none } else { slot.span }
  Entry { action, container, stack: slot.stack + 1, tier: slot.tier + 1, end }
}

// The command: reads a voyage, plans it with the library, and prints the outcome.
import big
import cli
import io
import system
import /restow { Cap, Effort, Outcome }
import ./json_report
import ./input { Invalid, Request }
import ./report

// Plans container positions in one bay over a voyage, with as few restows as it can.
data Options {
  voyage: cli.FileOrDash,                  // a JSON file, or - for standard input
  effort: Effort = restow.default_effort,  // how long to search; 100 is roughly a second
  max_restows: big.Nat?,                   // print no plan that has more restows than this
  json: Bool,                              // print JSON
}

Options is cli.Cli { voyage as "VOYAGE", max_restows as "--max-restows N" }

const bad_input: u8 = 2
const lost_output: u8 = 4

fn exit_code(outcome: Outcome) -> u8 {
  match outcome {
    :planned(_) => 0
    :impossible(_, _) | :needs_more_than(_) => 1
    :undecided(_) | :undecided_within(_) => 3
  }
}

// A number that's too large for a Cap is more than any plan's restows, and so holds nothing back.
fn to_cap(number: big.Nat) -> Cap? { Cap.of(try number.to_u64()) }

fn refuse(problem: Invalid) -> u8 {
  io.report(bad_input, "restow: {system.unquoted_line(problem.message)}")
}

fn main() -> u8 {
  options = cli.read<Options>("restow", reject_repeats: true) catch e { return cli.report(e) }
  bytes = io.reader_or_stdin(options.voyage.path()).read_all() catch e {
    return io.report(bad_input, "restow: {e}")
  }

  Request { voyage, arrival } = input.parse(bytes) catch e { return refuse(e) }
  cap = if options.max_restows is some(number) { to_cap(number) } else { none }
  outcome = if arrival is some(given) {
    restow.plan_from(voyage, given, options.effort, cap) catch e {
      return refuse(input.explain(voyage, e))
    }
  } else {
    restow.plan(voyage, options.effort, cap)
  }

  output = if options.json {
    json_report.encode(voyage, outcome, arrival)
  } else {
    report.text(voyage, outcome, arrival)
  }

  io.with_stdout(add => add(output)) catch e {
    return io.report(lost_output, "restow: the output is incomplete: {e}")
  }

  exit_code(outcome)
}

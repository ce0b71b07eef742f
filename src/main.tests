// These tests run the real main on a simulated machine.
import server/scenarios { CommandResult, run_command }

const feeder: Str = embed "../examples/feeder.json"
const feeder_plan: Str = embed "../examples/feeder.txt"

fn with_tool(scene: fn()) {
  scenarios.run(main, autostart: false, files: [("feeder.json", feeder)], scene)
}

test "the example is planned from a file or from standard input" with scenarios {
  with_tool(() => {
    expect run_command("feeder.json") == CommandResult { stdout: feeder_plan }
    expect run_command("-", input: feeder) == CommandResult { stdout: feeder_plan }
    expect run_command("feeder.json --json").stdout.starts_with(`{"status":"planned","restows":1,`)
  })
}

test "an impossible voyage exits with 1, and says why" with scenarios {
  with_tool(() => {
    expect run_command("-", input: feeder.replace("31000", "50000")) == CommandResult {
      exit_code: 1,
      stdout: "Impossible: leaving Hamburg, the cargo weighs more than the stacks can bear "
        + "(123000 against 120000).\n",
    }
  })
}

// No plan exists, since the weights are even and each limit is odd. But no count shows that, and
// there are far too many arrangements to try.
test "a voyage that's neither planned nor ruled out exits with 3, and isn't called impossible"
    with scenarios {
  stacks = List.filled(4, `{"height": 20, "max_weight": 411}`)
  weights = List.filled_by(39, i => 2 * (i + 1)) + [84]
  containers = weights.map(weight => {
    "\{\"id\": \"C{weight}\", \"weight\": {weight}, "
      + `"length": 40, "origin": "A", "destination": "B"}`
  })

  file = `{"ports": ["A", "B"], `
    + "\"stacks\": [{stacks.join(",")}], \"containers\": [{containers.join(",")}]}"
  with_tool(() => {
    expect run_command("- --json --effort 1", input: file)
      == CommandResult { exit_code: 3, stdout: `{"status":"undecided","port":"A"}` + "\n" }
  })
}

test "bad input exits with 2" with scenarios {
  with_tool(() => {
    expect run_command("x")
      == CommandResult { exit_code: 2, stderr: "restow: \"x\": no such file or folder\n" }
    expect run_command("-", input: feeder.replace("TOYS", "FISH"))
      == CommandResult { exit_code: 2, stderr: "restow: container \"FISH\" is listed twice\n" }
    expect run_command("feeder.json --effort 0").exit_code == 2
  })
}

test "a name can't send control characters to the terminal" with scenarios {
  with_tool(() => {
    printed = run_command("-", input: feeder.replace("O", `\u001b`)).stdout
    expect printed.starts_with("Optimal") and not printed.bytes.has(27)
  })
}

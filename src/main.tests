// These tests run the real main on a simulated machine. So do those in arrivals.tests, caps.tests
// and reefers.tests, which share the helpers here.
import server/scenarios { CommandResult, run_command }
import ./voyage_files { container, feeder, raised_reefer, stack, voyage_file }

const feeder_plan: Str = embed "../examples/feeder.txt"

pub fn with_tool(scene: fn()) {
  scenarios.run(main, autostart: false, files: [("feeder.json", feeder)], scene)
}

pub fn json_for(file: Str) -> Text { run_command("- --json", input: file).stdout }

// How the JSON for an optimal plan begins.
pub fn optimal(restows: Int) -> Text {
  "\{\"status\":\"planned\",\"restows\":{restows},\"lower_bound\":{restows},\"optimal\":true,"
}

pub fn impossible(port: Str, reason: Str) -> CommandResult {
  CommandResult { exit_code: 1, stdout: "Impossible: leaving {port}, {reason}.\n" }
}

pub fn run_capped(cap: Str, file: Str, options: Str = "") -> CommandResult {
  run_command("- --max-restows {cap} {options}", input: file)
}

pub fn expect_same_with_cap(cap: Str, file: Str, options: Str = "") {
  for all_options in [options, "{options} --json"] {
    expect run_capped(cap, file, all_options) == run_command("- {all_options}", input: file)
  }
}

test "the example is planned from a file or from standard input" with scenarios {
  with_tool(() => {
    expect run_command("feeder.json") == CommandResult { stdout: feeder_plan }
    expect run_command("-", input: feeder) == CommandResult { stdout: feeder_plan }
    expect run_command("feeder.json --json").stdout.starts_with(`{"status":"planned","restows":1,`)
  })
}

test "an impossible voyage exits with 1, and says why" with scenarios {
  with_tool(() => {
    expect run_command("-", input: feeder.replace("31000", "50000")) == CommandResult {
      exit_code: 1,
      stdout: "Impossible: leaving Hamburg, the cargo weighs more than the stacks can bear "
        + "(123000 against 120000).\n",
    }
  })
}

test "levels are the reason before weight, and weight before plugs" with scenarios {
  cargo = ["C1", "C2"].map(id => container(id, "AB", is_reefer: true))
  with_tool(() => {
    expect run_command("-", input: voyage_file(cargo, stacks: [stack(1, 5)], ports: "AB"))
      == impossible("A", "the cargo needs more levels than the bay has (2 against 1)")
    expect run_command("-", input: voyage_file(cargo, stacks: [stack(2, 5)], ports: "AB"))
      == impossible("A", "the cargo weighs more than the stacks can bear (20 against 5)")
  })
}

// No plan exists, since the weights are even and each limit is odd. But no count shows that, and
// there are far too many arrangements to try.
test "a voyage that's neither planned nor ruled out exits with 3, and isn't called impossible"
    with scenarios {
  weights = List.filled_by(39, i => 2 * (i + 1)) + [84]
  cargo = List.filled_by(weights.size, i => container("C{i}", "AB", weight: weights[i]))
  file = voyage_file(cargo, stacks: List.filled(4, stack(20, 411)), ports: "AB")
  with_tool(() => {
    expect run_command("- --json --effort 1", input: file)
      == CommandResult { exit_code: 3, stdout: `{"status":"undecided","port":"A"}` + "\n" }
    expect_same_with_cap("0", file, "--effort 1")
  })
}

test "bad input exits with 2" with scenarios {
  with_tool(() => {
    expect run_command("x")
      == CommandResult { exit_code: 2, stderr: "restow: \"x\": no such file or folder\n" }
    expect run_command("-", input: feeder.replace("TOYS", "FISH"))
      == CommandResult { exit_code: 2, stderr: "restow: container \"FISH\" is listed twice\n" }
    expect run_command("feeder.json --effort 0").exit_code == 2
  })
}

test "a name can't send control characters to the terminal" with scenarios {
  with_tool(() => {
    printed = run_command("-", input: feeder.replace("O", `\u001b`)).stdout
    expect printed.starts_with("Optimal") and not printed.bytes.has(27)

    file = voyage_file([container("Q", "AB", is_reefer: true)], "Q 1/1")
    arrived = run_command("-", input: file.replace("Q", `\u001b`).replace("B", `\u001b`)).stdout
    expect arrived.contains("has no plug") and not arrived.bytes.has(27)
  })
}

test "a cap or an effort that's given twice is refused, even with the same value" with scenarios {
  with_tool(() => {
    for (options, name) in [
      ("--max-restows 0 --max-restows 5", "--max-restows"),
      ("--max-restows 5 --max-restows 5", "--max-restows"),
      ("--max-restows=0 --json --max-restows 5", "--max-restows"),
      ("--effort 10 --effort 20", "--effort"),
    ] {
      refused = run_command("feeder.json {options}")
      expect (refused.exit_code, refused.stdout) == (2, "")
      expect refused.stderr.lines()[0].contains(name)
    }

    expect run_command("feeder.json --effort 1000 --max-restows 5")
      == CommandResult { stdout: feeder_plan }
  })
}

test "--json may be given twice" with scenarios {
  with_tool(() => {
    expect run_command("- --json --json", input: raised_reefer())
      == CommandResult { stdout: json_for(raised_reefer()) }
    expect run_capped("000", raised_reefer(), "--json --json")
      == run_capped("000", raised_reefer(), "--json")
  })
}

// Runs the command with --max-restows.
import server/scenarios { CommandResult, run_command }
import ./main { expect_same_with_cap, impossible, optimal, run_capped, with_tool }
import ./voyage_files { container, feeder, misplaced_reefer, raised_reefer, stack, voyage_file }

fn expect_needs_more(cap: Str, file: Str, restows: Str) {
  reason = "the voyage needs more than {restows}"
  expect run_capped(cap, file) == CommandResult { exit_code: 1, stdout: "Impossible: {reason}.\n" }
  expect run_capped(cap, file, "--json") == CommandResult {
    exit_code: 1,
    stdout: "\{\"status\":\"impossible\",\"reason\":\"{reason}\"}\n",
  }
}

test "the example is printed as usual within a cap, however large, and not at all over one"
    with scenarios {
  with_tool(() => {
    for cap in ["1", "1000000", "{Int.max_value()}", "9223372036854775808", "9".repeat(40)] {
      expect_same_with_cap(cap, feeder)
    }

    expect_needs_more("0", feeder, "0 restows")
  })
}

test "a cap counts the restows from an arrival, which isn't reported without a plan"
    with scenarios {
  with_tool(() => {
    expect run_capped("3", misplaced_reefer(), "--json").stdout.starts_with(optimal(3))
    expect_same_with_cap("3", misplaced_reefer())
    expect_needs_more("2", misplaced_reefer(), "2 restows")
    expect_needs_more("1", misplaced_reefer(), "1 restow")
    expect run_capped("0", misplaced_reefer(none), "--json").stdout.starts_with(optimal(0))
  })
}

test "a voyage that's impossible anyway keeps its port and reason under a cap" with scenarios {
  file = voyage_file([container("P", "AB"), container("Q", "AB")], stacks: [stack(1)])
  with_tool(() => {
    for cap in ["0", "5"] {
      expect_same_with_cap(cap, file)
      expect run_capped(cap, file, "--json").stdout.contains(`"port":"A"`)
      expect run_capped(cap, file)
        == impossible("A", "the cargo needs more levels than the bay has (2 against 1)")
    }
  })
}

test "a full-size bay meets a cap of 140, and is proved to need more than 139" with scenarios {
  aboard = List.filled_by(160, i => container("C{i}", if i % 8 == 0 { "AC" } else { "AD" }))
  cargo = aboard + List.filled_by(20, i => container("N{i}", "BC"))
  stowage = List.filled_by(160, i => "C{i} {i / 8 + 1}/{i % 8 + 1}").join(",")
  file = voyage_file(cargo, stowage, "B", List.filled(20, stack(9)), "ABCD")
  with_tool(() => {
    expect run_capped("140", file, "--json").stdout.starts_with(optimal(140))
    expect_needs_more("139", file, "139 restows")
  })
}

test "a cap may have leading zeros, which the answer leaves out" with scenarios {
  with_tool(() => expect_needs_more("000", raised_reefer(), "0 restows"))
}

test "a bad cap exits with 2, and a good one doesn't hide bad input" with scenarios {
  with_tool(() => {
    for cap in ["-1", "1.5", "many", "1e3", "1,000"] {
      refused = run_capped(cap, feeder)
      expect (refused.exit_code, refused.stdout) == (2, "")
      expect refused.stderr.starts_with("restow: --max-restows ")
    }

    expect run_capped("0", misplaced_reefer("R 1/1, X 1/2")) == CommandResult {
      exit_code: 2,
      stderr: "restow: on arrival, container \"Y\" is aboard, but isn't listed\n",
    }
  })
}

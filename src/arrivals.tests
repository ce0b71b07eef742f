// Runs the command on voyages that start from cargo that's already aboard.
import server/scenarios { CommandResult, run_command }
import ./main { json_for, optimal, with_tool }
import ./voyage_files { container, misplaced_reefer, stack, voyage_file }

const replan: Str = embed "../examples/replan.json"

const mixed_stowage = "S 1/1 fore, T 1/1 aft, U 1/2 aft, F 2/1"

fn mixed_cargo() -> List<Text> {
  [
    container("S", "AB", 20),
    container("T", "AC", 20),
    container("U", "AC", 20),
    container("F"),
    container("N", "BC"),
  ]
}

fn expect_refusal(from: Str, to: Str, problem: Str) {
  file = voyage_file(mixed_cargo(), mixed_stowage.replace(from, to))
  expect run_command("-", input: file)
    == CommandResult { exit_code: 2, stderr: "restow: on arrival, container {problem}\n" }
}

test "a plan starts from the slots that are given, in any order" with scenarios {
  cargo = [container("X", "AB"), container("Y")]
  with_tool(() => {
    planned = json_for(voyage_file(cargo, "Y 1/2, X 1/1"))
    expect planned.starts_with(optimal(1))
    expect planned.contains(
      `"ports":[{"name":"B","restows":1,"moves":[`
        + `{"action":"lift_off","container":"Y","stack":1,"tier":2},`
        + `{"action":"discharge","container":"X","stack":1,"tier":1},`
        + `{"action":"put_back","container":"Y",`
    )

    whole = json_for(voyage_file(cargo))
    expect whole.starts_with(optimal(0)) and not whole.contains("arrival")
  })
}

test "an arrival may be at any port, and earlier ones can't make it impossible" with scenarios {
  cargo = [container("P", "AB"), container("Q", "AB"), container("X", "BD")]
  ports = "ABCD"
  x = `"container":"X","stack":1,"tier":1}]`
  last = `{"name":"D","restows":0,"moves":[{"action":"discharge",` + x + `,"departure":[]}]}`
  with_tool(() => {
    from_c = json_for(voyage_file(cargo, "X 1/1", "C", [stack(1)], ports))
    expect from_c.starts_with(optimal(0))
    expect from_c.contains(
      `"ports":[{"name":"C","restows":0,"moves":[],"departure":[{` + x + "}," + last
    )

    from_d = json_for(voyage_file(cargo, "X 1/1", "D", [stack(1)], ports))
    expect from_d.starts_with(optimal(0)) and from_d.contains(`"ports":[` + last)

    from_a = run_command("-", input: voyage_file(cargo, "", "A", [stack(1)], ports))
    expect from_a.exit_code == 1 and from_a.stdout.starts_with("Impossible: leaving A,")
  })
}

test "a twenty isn't in the way of one at the other end" with scenarios {
  with_tool(() => {
    expect json_for(voyage_file(mixed_cargo(), mixed_stowage)).starts_with(optimal(0))
  })
}

test "cargo that arrives well stowed in uneven stacks is left alone, at the least effort"
    with scenarios {
  cargo = [container("C1"), container("C2", length: 20)]
  file = voyage_file(cargo, "C1 3/1, C2 1/1 aft", stacks: [stack(3), stack(0), stack(1)])
  with_tool(() => {
    planned = run_command("- --json --effort 1", input: file).stdout
    expect planned.starts_with(optimal(0))
    expect planned.contains(`{"name":"B","restows":0,"moves":[],`)
  })
}

test "a bad arrival exits with 2, and says what's wrong and with which container" with scenarios {
  wrong_end = "has the wrong end: a twenty needs fore or aft, and a forty has none"
  with_tool(() => {
    expect_refusal("F 2/1", "", `"F" is aboard, but isn't listed`)
    expect_refusal("2/1", "2/1, F 2/2", `"F" is listed twice`)
    expect_refusal("2/1", "2/1, N 2/2", `"N" is listed, but isn't aboard on reaching that port`)
    expect_refusal("2/1", "2/1, Z 2/2", `"Z" isn't in the voyage`)
    for slot in ["3/1", "2/3", "0/1", "2/0", "{Int.min_value()}/1", "2/{Int.max_value()}"] {
      expect_refusal("2/1", slot, `"F" is in a slot that the bay doesn't have`)
    }

    expect_refusal("2/1", "2/2", `"F" isn't properly supported`)
    for end in ["fore", "both", "port"] { expect_refusal("2/1", "2/1 {end}", "\"F\" {wrong_end}") }
    expect_refusal("1/2 aft", "1/2", "\"U\" {wrong_end}")
    expect_refusal("1/2 aft", "1/1 aft", `"U" shares its slot with another`)
    expect_refusal("1/2 aft", "2/2 aft", `"U" isn't properly supported`)
    expect run_command("-", input: voyage_file(mixed_cargo(), mixed_stowage, "Oslo"))
      == CommandResult {
        exit_code: 2,
        stderr: "restow: the arrival names an unknown port, \"Oslo\"\n",
      }
  })
}

test "the example is replanned from Aarhus" with scenarios {
  with_tool(() => {
    printed = run_command("-", input: replan).stdout
    expect printed.lines()[..9] == [
      "Optimal plan: 1 restow.",
      "",
      "On arrival at Aarhus:",
      "  tier 2  PAPER       STEEL",
      "  tier 1  FISH/TILES  TOYS",
      "  stack   1           2",
      "  weight  64000       40000",
      "",
      "Aarhus: 1 restow",
    ]

    expect printed.lines()[9..].filter(line => line.contains(":")) == ["Oslo: 0 restows"]
    expect not printed.contains("load")
  })
}

test "a stack that arrives overweight is reported, and relieved if it can be" with scenarios {
  cargo = [container("X", weight: 20), container("Y", weight: 20)]
  file = voyage_file(cargo, "X 1/1, Y 1/2", stacks: [stack(2, 30), stack(2, 30)])
  weak = voyage_file(cargo, "X 1/1, Y 1/2", stacks: [stack(2, 30), stack(2, 10)])
  with_tool(() => {
    expect json_for(file).starts_with(
      optimal(1)
        + `"arrival":{"port":"B","overweight":[1],"unplugged":[]},"ports":[{"name":"B","restows":1,`
    )

    expect run_command("-", input: file).stdout.lines()[2..8] == [
      "On arrival at B:",
      "  stack 1 is overweight (40 against 30)",
      "  tier 2  Y   .",
      "  tier 1  X   .",
      "  stack   1   2",
      "  weight  40  0",
    ]

    stuck = run_command("-", input: weak)
    expect stuck.exit_code == 1 and stuck.stdout.starts_with("Impossible: leaving B,")
    expect stuck.stdout.lines().size == 1 and not json_for(weak).contains("arrival")
  })
}

test "a reefer that arrives without a plug is reported, and moved to one" with scenarios {
  file = misplaced_reefer()
  with_tool(() => {
    expect run_command("-", input: file).stdout.lines()[3] == "  R has no plug"
    expect json_for(file).starts_with(
      optimal(3)
        + `"arrival":{"port":"B","overweight":[],"unplugged":["R"]},`
        + `"ports":[{"name":"B","restows":3,`
    )
  })
}

test "stacks and then reefers are reported in order, even if discharging cures them"
    with scenarios {
  cargo = ["Z", "M", "L"].map(id => container(id, "AB", is_reefer: true))
  file = voyage_file(cargo, "L 3/1, M 1/1, Z 2/1", stacks: [
    stack(1, 9),
    stack(1, 10),
    stack(1, 8, `{"tier": 1, "end": "aft"}`),
  ])
  with_tool(() => {
    expect run_command("-", input: file).stdout.lines()[..8] == [
      "Optimal plan: 0 restows.",
      "",
      "On arrival at B:",
      "  stack 1 is overweight (10 against 9)",
      "  stack 3 is overweight (10 against 8)",
      "  Z has no plug",
      "  M has no plug",
      "  tier 1  M   Z   L",
    ]
  })
}

test "a bay that arrives empty isn't drawn" with scenarios {
  with_tool(() => {
    for port in ["A", "B"] {
      printed = run_command("-", input: voyage_file([container("X", "BC")], "", port)).stdout
      expect printed.lines()[2..5] == ["On arrival at {port}:", "", "{port}: 0 restows"]
    }
  })
}

test "a stack may arrive heavier than the largest weight" with scenarios {
  most = Int.max_value()
  cargo = ["X", "Y", "Z"].map(id => container(id, weight: most))
  file = voyage_file(cargo, "X 1/1, Y 1/2, Z 1/3", stacks: List.filled(3, stack(3, most)))
  with_tool(() => {
    lines = run_command("-", input: file).stdout.lines()
    expect lines[0] == "Optimal plan: 2 restows."
    expect lines[3] == "  stack 1 is overweight (27670116110564327421 against {most})"
  })
}

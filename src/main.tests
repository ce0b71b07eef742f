// These tests run the real main on a simulated machine.
import server/scenarios { CommandResult, run_command }

const feeder: Str = embed "../examples/feeder.json"
const feeder_plan: Str = embed "../examples/feeder.txt"
const replan: Str = embed "../examples/replan.json"

fn with_tool(scene: fn()) {
  scenarios.run(main, autostart: false, files: [("feeder.json", feeder)], scene)
}

test "the example is planned from a file or from standard input" with scenarios {
  with_tool(() => {
    expect run_command("feeder.json") == CommandResult { stdout: feeder_plan }
    expect run_command("-", input: feeder) == CommandResult { stdout: feeder_plan }
    expect run_command("feeder.json --json").stdout.starts_with(`{"status":"planned","restows":1,`)
  })
}

test "an impossible voyage exits with 1, and says why" with scenarios {
  with_tool(() => {
    expect run_command("-", input: feeder.replace("31000", "50000")) == CommandResult {
      exit_code: 1,
      stdout: "Impossible: leaving Hamburg, the cargo weighs more than the stacks can bear "
        + "(123000 against 120000).\n",
    }
  })
}

// No plan exists, since the weights are even and each limit is odd. But no count shows that, and
// there are far too many arrangements to try.
test "a voyage that's neither planned nor ruled out exits with 3, and isn't called impossible"
    with scenarios {
  stacks = List.filled(4, `{"height": 20, "max_weight": 411}`)
  weights = List.filled_by(39, i => 2 * (i + 1)) + [84]
  containers = weights.map(weight => {
    "\{\"id\": \"C{weight}\", \"weight\": {weight}, "
      + `"length": 40, "origin": "A", "destination": "B"}`
  })

  file = `{"ports": ["A", "B"], `
    + "\"stacks\": [{stacks.join(",")}], \"containers\": [{containers.join(",")}]}"
  with_tool(() => {
    expect run_command("- --json --effort 1", input: file)
      == CommandResult { exit_code: 3, stdout: `{"status":"undecided","port":"A"}` + "\n" }
    expect_same_with_cap("0", file, "--effort 1")
  })
}

test "bad input exits with 2" with scenarios {
  with_tool(() => {
    expect run_command("x")
      == CommandResult { exit_code: 2, stderr: "restow: \"x\": no such file or folder\n" }
    expect run_command("-", input: feeder.replace("TOYS", "FISH"))
      == CommandResult { exit_code: 2, stderr: "restow: container \"FISH\" is listed twice\n" }
    expect run_command("feeder.json --effort 0").exit_code == 2
  })
}

test "a name can't send control characters to the terminal" with scenarios {
  with_tool(() => {
    printed = run_command("-", input: feeder.replace("O", `\u001b`)).stdout
    expect printed.starts_with("Optimal") and not printed.bytes.has(27)

    file = voyage_file([container("Q", "AB", is_reefer: true)], "Q 1/1")
    arrived = run_command("-", input: file.replace("Q", `\u001b`).replace("B", `\u001b`)).stdout
    expect arrived.contains("has no plug") and not arrived.bytes.has(27)
  })
}

fn container(
  id: Str,
  journey: Str = "AC",
  length: Int = 40,
  weight: Int = 10,
  is_reefer: Bool = false,
) -> Text {
  """
    \{"id": "{id}", "length": {length}, "weight": {weight}, "reefer": {is_reefer},
      "origin": "{journey[..1]}", "destination": "{journey[1..]}"}
    """
}

fn stack(height: Int = 2, max_weight: Int = 100, plugs: Str = "") -> Text {
  "\{\"height\": {height}, \"max_weight\": {max_weight}, \"plugs\": [{plugs}]}"
}

// Turns "X 1/2 aft" into an entry of a stowage.
fn slot_entry(short: Str) -> Text {
  words = short.replace("/", " ").words().list()
  end = if words.get(3) is some(name) { ", \"end\": \"{name}\"" } else { "" }
  "\{\"container\": \"{words[0]}\", \"stack\": {words[1]}, \"tier\": {words[2]}{end}}"
}

fn voyage_file(
  cargo: [Text],
  stowage: Str?,
  port: Str = "B",
  stacks: [Text] = [stack(), stack()],
  ports: Str = `"A", "B", "C"`,
) -> Text {
  var file = "\{\"ports\": [{ports}], \"stacks\": [{stacks.join(",")}], "
  if stowage is some(slots) {
    entries = slots.split(',').filter(slot => not slot.is_blank()).map(slot_entry)
    file.add("\"arrival\": \{\"port\": \"{port}\", \"stowage\": [{entries.join(",")}]}, ")
  }

  file + "\"containers\": [{cargo.join(",")}]}"
}

fn json_for(file: Str) -> Text { run_command("- --json", input: file).stdout }

fn optimal(restows: Int) -> Text {
  "\{\"status\":\"planned\",\"restows\":{restows},\"lower_bound\":{restows},\"optimal\":true,"
}

test "a plan starts from the slots that are given, in any order" with scenarios {
  cargo = [container("X", "AB"), container("Y")]
  with_tool(() => {
    planned = json_for(voyage_file(cargo, "Y 1/2, X 1/1"))
    expect planned.starts_with(optimal(1))
    expect planned.contains(
      `"ports":[{"name":"B","restows":1,"moves":[`
        + `{"action":"lift_off","container":"Y","stack":1,"tier":2},`
        + `{"action":"discharge","container":"X","stack":1,"tier":1},`
        + `{"action":"put_back","container":"Y",`
    )

    whole = json_for(voyage_file(cargo, none))
    expect whole.starts_with(optimal(0)) and not whole.contains("arrival")
  })
}

test "an arrival may be at any port, and earlier ones can't make it impossible" with scenarios {
  cargo = [container("P", "AB"), container("Q", "AB"), container("X", "BD")]
  ports = `"A", "B", "C", "D"`
  x = `"container":"X","stack":1,"tier":1}]`
  last = `{"name":"D","restows":0,"moves":[{"action":"discharge",` + x + `,"departure":[]}]}`
  with_tool(() => {
    from_c = json_for(voyage_file(cargo, "X 1/1", "C", [stack(1)], ports))
    expect from_c.starts_with(optimal(0))
    expect from_c.contains(
      `"ports":[{"name":"C","restows":0,"moves":[],"departure":[{` + x + "}," + last
    )

    from_d = json_for(voyage_file(cargo, "X 1/1", "D", [stack(1)], ports))
    expect from_d.starts_with(optimal(0)) and from_d.contains(`"ports":[` + last)

    from_a = run_command("-", input: voyage_file(cargo, "", "A", [stack(1)], ports))
    expect from_a.exit_code == 1 and from_a.stdout.starts_with("Impossible: leaving A,")
  })
}

fn mixed_cargo() -> List<Text> {
  [
    container("S", "AB", 20),
    container("T", "AC", 20),
    container("U", "AC", 20),
    container("F"),
    container("N", "BC"),
  ]
}

const mixed_stowage = "S 1/1 fore, T 1/1 aft, U 1/2 aft, F 2/1"

test "a twenty isn't in the way of one at the other end" with scenarios {
  with_tool(() => {
    expect json_for(voyage_file(mixed_cargo(), mixed_stowage)).starts_with(optimal(0))
  })
}

fn expect_refusal(from: Str, to: Str, problem: Str) {
  file = voyage_file(mixed_cargo(), mixed_stowage.replace(from, to))
  expect run_command("-", input: file)
    == CommandResult { exit_code: 2, stderr: "restow: on arrival, container {problem}\n" }
}

test "a bad arrival exits with 2, and says what's wrong and with which container" with scenarios {
  wrong_end = "has the wrong end: a twenty needs fore or aft, and a forty has none"
  with_tool(() => {
    expect_refusal("F 2/1", "", `"F" is aboard, but isn't listed`)
    expect_refusal("2/1", "2/1, F 2/2", `"F" is listed twice`)
    expect_refusal("2/1", "2/1, N 2/2", `"N" is listed, but isn't aboard on reaching that port`)
    expect_refusal("2/1", "2/1, Z 2/2", `"Z" isn't in the voyage`)
    for slot in ["3/1", "2/3", "0/1", "2/0", "{Int.min_value()}/1", "2/{Int.max_value()}"] {
      expect_refusal("2/1", slot, `"F" is in a slot that the bay doesn't have`)
    }

    expect_refusal("2/1", "2/2", `"F" isn't properly supported`)
    for end in ["fore", "both", "port"] { expect_refusal("2/1", "2/1 {end}", "\"F\" {wrong_end}") }
    expect_refusal("1/2 aft", "1/2", "\"U\" {wrong_end}")
    expect_refusal("1/2 aft", "1/1 aft", `"U" shares its slot with another`)
    expect_refusal("1/2 aft", "2/2 aft", `"U" isn't properly supported`)
    expect run_command("-", input: voyage_file(mixed_cargo(), mixed_stowage, "Oslo"))
      == CommandResult {
        exit_code: 2,
        stderr: "restow: the arrival names an unknown port, \"Oslo\"\n",
      }
  })
}

test "the example is replanned from Aarhus" with scenarios {
  with_tool(() => {
    printed = run_command("-", input: replan).stdout
    expect printed.lines()[..9] == [
      "Optimal plan: 1 restow.",
      "",
      "On arrival at Aarhus:",
      "  tier 2  PAPER       STEEL",
      "  tier 1  FISH/TILES  TOYS",
      "  stack   1           2",
      "  weight  64000       40000",
      "",
      "Aarhus: 1 restow",
    ]

    expect printed.lines()[9..].filter(line => line.contains(":")) == ["Oslo: 0 restows"]
    expect not printed.contains("load")
  })
}

test "a stack that arrives overweight is reported, and relieved if it can be" with scenarios {
  cargo = [container("X", weight: 20), container("Y", weight: 20)]
  file = voyage_file(cargo, "X 1/1, Y 1/2", stacks: [stack(2, 30), stack(2, 30)])
  weak = voyage_file(cargo, "X 1/1, Y 1/2", stacks: [stack(2, 30), stack(2, 10)])
  with_tool(() => {
    expect json_for(file).starts_with(
      optimal(1)
        + `"arrival":{"port":"B","overweight":[1],"unplugged":[]},"ports":[{"name":"B","restows":1,`
    )

    expect run_command("-", input: file).stdout.lines()[2..8] == [
      "On arrival at B:",
      "  stack 1 is overweight (40 against 30)",
      "  tier 2  Y   .",
      "  tier 1  X   .",
      "  stack   1   2",
      "  weight  40  0",
    ]

    stuck = run_command("-", input: weak)
    expect stuck.exit_code == 1 and stuck.stdout.starts_with("Impossible: leaving B,")
    expect stuck.stdout.lines().size == 1 and not json_for(weak).contains("arrival")
  })
}

test "a reefer that arrives without a plug is reported, and moved to one" with scenarios {
  cargo = [container("R", is_reefer: true), container("X"), container("Y")]
  file = voyage_file(cargo, "R 1/1, X 1/2, Y 2/1", stacks: [stack(), stack(plugs: `{"tier": 1}`)])
  with_tool(() => {
    expect run_command("-", input: file).stdout.lines()[3] == "  R has no plug"
    expect json_for(file).starts_with(
      optimal(3)
        + `"arrival":{"port":"B","overweight":[],"unplugged":["R"]},`
        + `"ports":[{"name":"B","restows":3,`
    )
  })
}

test "stacks and then reefers are reported in order, even if discharging cures them"
    with scenarios {
  cargo = ["Z", "M", "L"].map(id => container(id, "AB", is_reefer: true))
  file = voyage_file(cargo, "L 3/1, M 1/1, Z 2/1", stacks: [
    stack(1, 9),
    stack(1, 10),
    stack(1, 8, `{"tier": 1, "end": "aft"}`),
  ])
  with_tool(() => {
    expect run_command("-", input: file).stdout.lines()[..8] == [
      "Optimal plan: 0 restows.",
      "",
      "On arrival at B:",
      "  stack 1 is overweight (10 against 9)",
      "  stack 3 is overweight (10 against 8)",
      "  Z has no plug",
      "  M has no plug",
      "  tier 1  M   Z   L",
    ]
  })
}

test "a bay that arrives empty isn't drawn" with scenarios {
  with_tool(() => {
    for port in ["A", "B"] {
      printed = run_command("-", input: voyage_file([container("X", "BC")], "", port)).stdout
      expect printed.lines()[2..5] == ["On arrival at {port}:", "", "{port}: 0 restows"]
    }
  })
}

test "a stack may arrive heavier than the largest weight" with scenarios {
  most = Int.max_value()
  cargo = ["X", "Y", "Z"].map(id => container(id, weight: most))
  file = voyage_file(cargo, "X 1/1, Y 1/2, Z 1/3", stacks: List.filled(3, stack(3, most)))
  with_tool(() => {
    lines = run_command("-", input: file).stdout.lines()
    expect lines[0] == "Optimal plan: 2 restows."
    expect lines[3] == "  stack 1 is overweight (27670116110564327421 against {most})"
  })
}

// C1 is a reefer, and the bay's only plugs are in its last stack, which bears this much.
fn heavy_reefer(
  bears: Int,
  reefer_journey: Str = "AB",
  journey: Str = "AB",
  stowage: Str? = none,
) -> Text {
  cargo = [container("C1", reefer_journey, weight: 30_000, is_reefer: true)]
    + List.filled_by(100, i => container("C{i + 2}", journey, weight: 10_002 + i))
  stacks = List.filled(19, stack(10, 10_000_000)) + [stack(10, bears, `{"tier": 1}`)]
  voyage_file(
    cargo,
    stowage,
    stacks: stacks,
    ports: if journey == "AB" { `"A", "B"` } else { `"A", "B", "C"` },
  )
}

fn no_arrangement(port: Str) -> CommandResult {
  CommandResult {
    exit_code: 1,
    stdout: "Impossible: leaving {port}, no arrangement of the cargo keeps the rules.\n",
  }
}

test "a reefer that no plugged stack can bear is impossible at any effort" with scenarios {
  with_tool(() => {
    for bears in [25_000, 29_999] {
      expect run_command("- --effort 1", input: heavy_reefer(bears)) == no_arrangement("A")
      expect run_command("-", input: heavy_reefer(bears)) == no_arrangement("A")
      expect json_for(heavy_reefer(bears)).starts_with(`{"status":"impossible","port":"A",`)
    }

    planned = json_for(heavy_reefer(30_000))
    expect planned.starts_with(optimal(0))
    expect planned.count(`"stack":20,`) == planned.count(`"container":"C1","stack":20,`) > 0
  })
}

test "such a reefer only stops a ship that it has still to sail on" with scenarios {
  with_tool(() => {
    staying = heavy_reefer(25_000, "AC", "BC", "C1 20/1")
    expect run_command("- --effort 1", input: staying) == no_arrangement("B")
    expect run_command("-", input: staying) == no_arrangement("B")
    expect json_for(heavy_reefer(25_000, "AB", "BC", "C1 20/1"))
      .starts_with(optimal(0) + `"arrival":{"port":"B","overweight":[20],"unplugged":[]},`)
  })
}

fn run_capped(cap: Str, file: Str, options: Str = "") -> CommandResult {
  run_command("- --max-restows {cap} {options}", input: file)
}

fn expect_same_with_cap(cap: Str, file: Str, options: Str = "") {
  for all_options in [options, "{options} --json"] {
    expect run_capped(cap, file, all_options) == run_command("- {all_options}", input: file)
  }
}

fn expect_needs_more(cap: Str, file: Str, restows: Str) {
  reason = "the voyage needs more than {restows}"
  expect run_capped(cap, file) == CommandResult { exit_code: 1, stdout: "Impossible: {reason}.\n" }
  expect run_capped(cap, file, "--json") == CommandResult {
    exit_code: 1,
    stdout: "\{\"status\":\"impossible\",\"reason\":\"{reason}\"}\n",
  }
}

test "the example is printed as usual within a cap, however large, and not at all over one"
    with scenarios {
  with_tool(() => {
    for cap in ["1", "1000000", "{Int.max_value()}", "9223372036854775808", "9".repeat(40)] {
      expect_same_with_cap(cap, feeder)
    }

    expect_needs_more("0", feeder, "0 restows")
  })
}

fn misplaced_reefer(stowage: Str? = "R 1/1, X 1/2, Y 2/1") -> Text {
  cargo = [container("R", is_reefer: true), container("X"), container("Y")]
  voyage_file(cargo, stowage, stacks: [stack(), stack(plugs: `{"tier": 1}`)])
}

test "a cap counts the restows from an arrival, which isn't reported without a plan"
    with scenarios {
  with_tool(() => {
    expect run_capped("3", misplaced_reefer(), "--json").stdout.starts_with(optimal(3))
    expect_same_with_cap("3", misplaced_reefer())
    expect_needs_more("2", misplaced_reefer(), "2 restows")
    expect_needs_more("1", misplaced_reefer(), "1 restow")
    expect run_capped("0", misplaced_reefer(none), "--json").stdout.starts_with(optimal(0))
  })
}

test "a voyage that's impossible anyway keeps its port and reason under a cap" with scenarios {
  file = voyage_file([container("P", "AB"), container("Q", "AB")], none, stacks: [stack(1)])
  with_tool(() => {
    for cap in ["0", "5"] {
      expect_same_with_cap(cap, file)
      expect run_capped(cap, file, "--json").stdout.contains(`"port":"A"`)
      expect run_capped(cap, file) == CommandResult {
        exit_code: 1,
        stdout: "Impossible: leaving A, the cargo needs more levels than the bay has (2 against 1).\n",
      }
    }
  })
}

test "a full-size bay meets a cap of 140, and is proved to need more than 139" with scenarios {
  aboard = List.filled_by(160, i => container("C{i}", if i % 8 == 0 { "AC" } else { "AD" }))
  cargo = aboard + List.filled_by(20, i => container("N{i}", "BC"))
  stowage = List.filled_by(160, i => "C{i} {i / 8 + 1}/{i % 8 + 1}").join(",")
  file = voyage_file(cargo, stowage, "B", List.filled(20, stack(9)), `"A", "B", "C", "D"`)
  with_tool(() => {
    expect run_capped("140", file, "--json").stdout.starts_with(optimal(140))
    expect_needs_more("139", file, "139 restows")
  })
}

test "a bad cap exits with 2, and a good one doesn't hide bad input" with scenarios {
  with_tool(() => {
    for cap in ["-1", "1.5", "many", "1e3", "1,000"] {
      refused = run_capped(cap, feeder)
      expect (refused.exit_code, refused.stdout) == (2, "")
      expect refused.stderr.starts_with("restow: --max-restows ")
    }

    expect run_capped("0", misplaced_reefer("R 1/1, X 1/2")) == CommandResult {
      exit_code: 2,
      stderr: "restow: on arrival, container \"Y\" is aboard, but isn't listed\n",
    }
  })
}

test "a cap or an effort that's given twice is refused, even with the same value" with scenarios {
  with_tool(() => {
    for (options, name) in [
      ("--max-restows 0 --max-restows 5", "--max-restows"),
      ("--max-restows 5 --max-restows 5", "--max-restows"),
      ("--max-restows=0 --json --max-restows 5", "--max-restows"),
      ("--effort 10 --effort 20", "--effort"),
    ] {
      refused = run_command("feeder.json {options}")
      expect (refused.exit_code, refused.stdout) == (2, "")
      expect refused.stderr.lines()[0].contains(name)
    }

    expect run_command("feeder.json --effort 1000 --max-restows 5")
      == CommandResult { stdout: feeder_plan }
  })
}

// Runs the command on voyages that turn on where the plugs are.
import server/scenarios { CommandResult, run_command }
import ./main { impossible, json_for, optimal, run_capped, with_tool }
import ./voyage_files { container, raised_reefer, stack, voyage_file }

// C1 is a reefer, and the bay's only plugs are in its last stack, which bears this much.
fn heavy_reefer(
  bears: Int,
  ports: Str = "AB",
  reefer_journey: Str = "AB",
  dry_journey: Str = "AB",
  stowage: Str? = none,
) -> Text {
  cargo = [container("C1", reefer_journey, weight: 30_000, is_reefer: true)]
    + List.filled_by(100, i => container("C{i + 2}", dry_journey, weight: 10_002 + i))
  stacks = List.filled(19, stack(10, 10_000_000)) + [stack(10, bears, `{"tier": 1}`)]
  voyage_file(cargo, stowage, stacks: stacks, ports: ports)
}

fn no_arrangement(port: Str) -> CommandResult {
  impossible(port, "no arrangement of the cargo keeps the rules")
}

// The bay's only plugs are in a stack that bears nothing.
fn weak_plugged_stack(reefer_weight: Int) -> Text {
  cargo = [container("C1", "AB", weight: reefer_weight, is_reefer: true)]
  voyage_file(cargo, stacks: [stack(1), stack(1, 0, `{"tier": 1}`)], ports: "AB")
}

test "a reefer that no plugged stack can bear is impossible at any effort" with scenarios {
  with_tool(() => {
    for bears in [25_000, 29_999] {
      expect run_command("- --effort 1", input: heavy_reefer(bears)) == no_arrangement("A")
      expect run_command("-", input: heavy_reefer(bears)) == no_arrangement("A")
      expect json_for(heavy_reefer(bears)).starts_with(`{"status":"impossible","port":"A",`)
    }

    planned = json_for(heavy_reefer(30_000))
    expect planned.starts_with(optimal(0))
    expect planned.count(`"stack":20,`) == planned.count(`"container":"C1","stack":20,`) > 0
  })
}

test "such a reefer only stops a ship that it has still to sail on" with scenarios {
  with_tool(() => {
    staying = heavy_reefer(25_000, "ABC", "AC", "BC", "C1 20/1")
    expect run_command("- --effort 1", input: staying) == no_arrangement("B")
    expect run_command("-", input: staying) == no_arrangement("B")
    expect json_for(heavy_reefer(25_000, "ABC", "AB", "BC", "C1 20/1"))
      .starts_with(optimal(0) + `"arrival":{"port":"B","overweight":[20],"unplugged":[]},`)
  })
}

test "a stack that bears nothing takes only a reefer that weighs nothing" with scenarios {
  with_tool(() => {
    planned = json_for(weak_plugged_stack(0))
    expect planned.starts_with(optimal(0))
    expect planned.contains(`"departure":[{"container":"C1","stack":2,"tier":1}]`)
    expect run_command("-", input: weak_plugged_stack(1)) == no_arrangement("A")
    expect run_capped("0", weak_plugged_stack(1)) == no_arrangement("A")
  })
}

test "a plug that's listed twice counts once" with scenarios {
  plug = `{"tier": 1, "end": "aft"}`
  cargo = ["C1", "C2"].map(id => container(id, "AB", 20, is_reefer: true))
  file = voyage_file(cargo, stacks: [stack(plugs: "{plug}, {plug}")], ports: "AB")
  with_tool(() => {
    expect run_command("-", input: file)
      == impossible("A", "there are more refrigerated containers than usable plugs (2 against 1)")
  })
}

test "a forty stays at a high plug on two twenties, and then on another forty" with scenarios {
  with_tool(() => {
    lines = run_command("-", input: raised_reefer()).stdout.lines()
    expect lines[0] == "Optimal plan: 1 restow."

    // Either twenty may take either end.
    drawn =
      lines.filter(line => line.starts_with("  tier")).map(line => line.replace("C3/C2", "C2/C3"))
    expect drawn == ["  tier 2  C1", "  tier 1  C2/C3", "  tier 2  C1", "  tier 1  C4"]
  })
}

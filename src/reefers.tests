// Runs the command on voyages that turn on where the plugs are.
import server/scenarios { CommandResult, run_command }
import ./main { json_for, optimal, with_tool }
import ./voyage_files { container, stack, voyage_file }

// C1 is a reefer, and the bay's only plugs are in its last stack, which bears this much.
fn heavy_reefer(
  bears: Int,
  ports: Str = "AB",
  reefer_journey: Str = "AB",
  dry_journey: Str = "AB",
  stowage: Str? = none,
) -> Text {
  cargo = [container("C1", reefer_journey, weight: 30_000, is_reefer: true)]
    + List.filled_by(100, i => container("C{i + 2}", dry_journey, weight: 10_002 + i))
  stacks = List.filled(19, stack(10, 10_000_000)) + [stack(10, bears, `{"tier": 1}`)]
  voyage_file(cargo, stowage, stacks: stacks, ports: ports)
}

fn no_arrangement(port: Str) -> CommandResult {
  CommandResult {
    exit_code: 1,
    stdout: "Impossible: leaving {port}, no arrangement of the cargo keeps the rules.\n",
  }
}

test "a reefer that no plugged stack can bear is impossible at any effort" with scenarios {
  with_tool(() => {
    for bears in [25_000, 29_999] {
      expect run_command("- --effort 1", input: heavy_reefer(bears)) == no_arrangement("A")
      expect run_command("-", input: heavy_reefer(bears)) == no_arrangement("A")
      expect json_for(heavy_reefer(bears)).starts_with(`{"status":"impossible","port":"A",`)
    }

    planned = json_for(heavy_reefer(30_000))
    expect planned.starts_with(optimal(0))
    expect planned.count(`"stack":20,`) == planned.count(`"container":"C1","stack":20,`) > 0
  })
}

test "such a reefer only stops a ship that it has still to sail on" with scenarios {
  with_tool(() => {
    staying = heavy_reefer(25_000, "ABC", "AC", "BC", "C1 20/1")
    expect run_command("- --effort 1", input: staying) == no_arrangement("B")
    expect run_command("-", input: staying) == no_arrangement("B")
    expect json_for(heavy_reefer(25_000, "ABC", "AB", "BC", "C1 20/1"))
      .starts_with(optimal(0) + `"arrival":{"port":"B","overweight":[20],"unplugged":[]},`)
  })
}

#!/usr/bin/env python3
# Replans full-size bays from their own departures.
from support.checks import check_plan, check_replan
from support.voyages import from_departure, make_voyage


def check_damaged(voyage, plan, port):
    """Stack 2 turns out to bear half of its load, and a reefer's plugs have moved to stack 3."""
    arrived = from_departure(voyage, plan, port)
    stowage = arrived["arrival"]["stowage"]
    cargo = {container["id"]: container for container in voyage["containers"]}
    reefers = [entry for entry in stowage if cargo[entry["container"]]["reefer"]]
    failed = reefers[0]["stack"]
    stacks = arrived["stacks"] = [dict(stack) for stack in voyage["stacks"]]
    stacks[1]["max_weight"] = sum(cargo[e["container"]]["weight"] for e in stowage if e["stack"] == 2) // 2
    stacks[2]["plugs"] = stacks[failed - 1].pop("plugs")
    assert check_plan(arrived, effort=100, most_restows=30)["arrival"] == {
        "port": voyage["ports"][port],
        "overweight": [2],
        "unplugged": [entry["container"] for entry in reefers if entry["stack"] == failed],
    }


for seed, fill in [(1, 0.8), (2, 1.0)]:
    voyage = make_voyage(seed, stack_count=20, height=10, port_count=10, fill=fill)
    plan = check_plan(voyage, effort=500, most_restows=120)
    for port in (1, 4, 8, 9):
        check_replan(voyage, plan, port)
    if fill < 1:
        check_damaged(voyage, plan, 3)

# The old plan has no restows, and a search that never starts again is stuck at 4.
voyage = make_voyage(43, stack_count=20, height=10, port_count=10, fill=0.85)
check_replan(voyage, check_plan(voyage, effort=1000, most_restows=0), 1, effort=1000)

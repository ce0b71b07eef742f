#!/usr/bin/env python3
# Plans bays that are so full that the annealer's own search ends with faults, and checks that the
# plans are still ones that a terminal would work. slow/crowded_seeds.py tries more of them.
import json

from full_size import make_voyage, replay, run


def plugged(voyage):
    for stack in voyage["stacks"]:
        stack["plugs"] = [{"tier": 1}, {"tier": 2}]
    return voyage


def full_bay(seed):
    return plugged(make_voyage(seed, stack_count=24, height=20, port_count=20, fill=1.0))


def check_workable(voyage, effort, most_restows):
    """No port lifts off more than two thirds of the containers that arrive bound for a later one."""
    plan = json.loads(run(voyage, effort, "--json"))
    restows = [call["restows"] for call in plan["ports"]]
    print(len(voyage["containers"]), "containers at effort", effort, "get", plan["restows"], restows)
    assert plan["restows"] == replay(voyage, plan) <= most_restows
    number = voyage["ports"].index
    journeys = [(number(c["origin"]), number(c["destination"])) for c in voyage["containers"]]
    for port, lifted in enumerate(restows):
        assert 3 * lifted <= 2 * sum(origin < port < destination for origin, destination in journeys)


if __name__ == "__main__":
    check_workable(full_bay(2), effort=1000, most_restows=3000)

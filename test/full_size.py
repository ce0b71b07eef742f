#!/usr/bin/env python3
# Plans full-size bays with the built program, $PROGRAM, and replays the JSON that it prints. The
# replay here knows only the spec and the README, so it also covers reading and writing the files.
# The report for people then has to show the same plan.
import json
import os
import random
import subprocess
from concurrent.futures import ThreadPoolExecutor


def make_voyage(seed, stack_count, height, port_count, fill):
    """Tops the bay up to `fill` at each port, with cargo for random later ports."""
    rng = random.Random(seed)
    stacks = [{"height": height, "max_weight": 26000 * height} for _ in range(stack_count)]
    for stack in stacks[::3]:
        stack["plugs"] = [{"tier": 1}, {"tier": 2, "end": "aft"}]
    containers, destinations = [], []
    for port in range(port_count - 1):
        destinations = [destination for destination in destinations if destination > port]
        while len(destinations) < fill * stack_count * height:
            destinations.append(rng.randint(port + 1, port_count - 1))
            for length in rng.choice([[40], [40], [20, 20]]):
                containers.append({
                    "id": f"C{len(containers)}",
                    "length": length,
                    "weight": rng.randint(3000, 25000),
                    "origin": f"P{port}",
                    "destination": f"P{destinations[-1]}",
                    "reefer": rng.random() < 0.03,
                })
    ports = [f"P{port}" for port in range(port_count)]
    return {"ports": ports, "stacks": stacks, "containers": containers}


def ends_of(entry):
    return [entry["end"]] if "end" in entry else ["fore", "aft"]


def replay(voyage, plan):
    """Checks every rule, and returns the number of restows."""
    containers = {container["id"]: container for container in voyage["containers"]}
    number = voyage["ports"].index
    columns = [{"fore": [], "aft": []} for _ in voyage["stacks"]]
    restows = 0
    arrival = voyage.get("arrival", {"port": voyage["ports"][0], "stowage": []})
    for entry in sorted(arrival["stowage"], key=lambda entry: entry["tier"]):
        for end in ends_of(entry):
            columns[entry["stack"] - 1][end].append(containers[entry["container"]])
    first = number(arrival["port"])
    assert [call["name"] for call in plan["ports"]] == voyage["ports"][first:]
    for port, call in enumerate(plan["ports"], first):
        for move in call["moves"]:
            container = containers[move["container"]]
            assert len(ends_of(move)) == container["length"] // 20
            for end in ends_of(move):
                column = columns[move["stack"] - 1][end]
                if move["action"] in ("load", "put_back"):
                    assert not column or column[-1]["length"] <= container["length"]
                    column.append(container)
                    assert len(column) == move["tier"]
                else:
                    assert len(column) == move["tier"] and column.pop() is container
            assert (move["action"] == "load") == (container["origin"] == call["name"])
            assert (move["action"] == "discharge") == (container["destination"] == call["name"])
        assert call["restows"] == sum(move["action"] == "lift_off" for move in call["moves"])
        restows += call["restows"]

        cells = set()
        for s, stack in enumerate(voyage["stacks"]):
            weights = {}
            for end, column in columns[s].items():
                assert len(column) <= stack["height"]
                for tier, container in enumerate(column, 1):
                    cells.add((container["id"], s + 1, tier, end))
                    weights[container["id"]] = container["weight"]
                    assert not container["reefer"] or any(
                        plug["tier"] == tier and (container["length"] == 40 or end in ends_of(plug))
                        for plug in stack.get("plugs", []))
            assert sum(weights.values()) <= stack["max_weight"]

        shown = call["departure"]
        assert cells == {(e["container"], e["stack"], e["tier"], end) for e in shown for end in ends_of(e)}
        assert sorted(entry["container"] for entry in shown) == sorted(
            id for id, c in containers.items() if number(c["origin"]) <= port < number(c["destination"]))
    return restows


def restows_in_words(count):
    return "1 restow" if count == 1 else f"{count:,} restows"


def drawing_of(voyage, departure):
    stacks = range(1, len(voyage["stacks"]) + 1)
    ids = {(e["stack"], e["tier"], e.get("end")): e["container"] for e in departure}
    weights = {container["id"]: container["weight"] for container in voyage["containers"]}

    def level(s, tier):
        twenties = "/".join(ids.get((s, tier, end), ".") for end in ("fore", "aft"))
        return ids.get((s, tier, None), ".") if twenties == "./." else twenties

    for tier in range(max(entry["tier"] for entry in departure), 0, -1):
        yield f"tier {tier} " + " ".join(level(s, tier) for s in stacks)
    yield "stack " + " ".join(map(str, stacks))
    yield "weight " + " ".join(
        str(sum(weights[e["container"]] for e in departure if e["stack"] == s)) for s in stacks)


def arrival_of(voyage, found):
    stowage = voyage["arrival"]["stowage"]
    weights = {container["id"]: container["weight"] for container in voyage["containers"]}
    yield f"On arrival at {found['port']}:"
    for s in found["overweight"]:
        weight = sum(weights[entry["container"]] for entry in stowage if entry["stack"] == s)
        yield f"stack {s} is overweight ({weight} against {voyage['stacks'][s - 1]['max_weight']})"
    for id in found["unplugged"]:
        yield f"{id} has no plug"
    yield from drawing_of(voyage, stowage)


def report_of(voyage, plan):
    """Yields the report's lines, with single spaces and no blank ones."""
    total = restows_in_words(plan["restows"])
    if plan["optimal"]:
        yield f"Optimal plan: {total}."
    else:
        yield f"Best plan found: {total}. It isn't proved optimal, and the lower bound is {plan['lower_bound']}."
    if "arrival" in voyage:
        yield from arrival_of(voyage, plan["arrival"])
    for call in plan["ports"]:
        yield f"{call['name']}: {restows_in_words(call['restows'])}"
        for move in call["moves"]:
            slot = f"stack {move['stack']} tier {move['tier']} {move.get('end', '')}".strip()
            yield f"{move['action'].replace('_', ' ')} {move['container']} {slot}"
        if call["departure"]:
            yield from drawing_of(voyage, call["departure"])


def run(voyage, effort, *options):
    command = [os.environ["PROGRAM"], "-", "--effort", str(effort), *options]
    return subprocess.run(command, input=json.dumps(voyage), stdout=subprocess.PIPE, text=True, check=True).stdout


def check(voyage, effort, most_restows):
    with ThreadPoolExecutor() as pool:
        report = pool.submit(run, voyage, effort)
        plan = json.loads(run(voyage, effort, "--json"))
    print(len(voyage["containers"]), "containers:", plan["restows"], "restows")
    assert plan["lower_bound"] <= plan["restows"] == replay(voyage, plan) <= most_restows
    assert plan["optimal"] == (plan["lower_bound"] == plan["restows"])
    printed = [" ".join(line.split()) for line in report.result().splitlines() if line]
    assert printed == list(report_of(voyage, plan))
    return plan


if __name__ == "__main__":
    # Nobody knows the best plans for the last two. Their limits are a little above what's found today.
    check(make_voyage(1, stack_count=20, height=10, port_count=10, fill=0.8), effort=500, most_restows=0)
    check(make_voyage(2, stack_count=20, height=10, port_count=10, fill=1.0), effort=500, most_restows=120)
    check(make_voyage(3, stack_count=24, height=20, port_count=20, fill=0.9), effort=500, most_restows=1800)

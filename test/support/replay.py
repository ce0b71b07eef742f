"""Replays the JSON that the program prints. This knows only the spec and the README, and shares
nothing with the program, so it also covers reading and writing the files."""


def ends_of(entry):
    return [entry["end"]] if "end" in entry else ["fore", "aft"]


def replay(voyage, plan):
    """Checks every rule, and returns the number of restows."""
    containers = {container["id"]: container for container in voyage["containers"]}
    number = voyage["ports"].index
    columns = [{"fore": [], "aft": []} for _ in voyage["stacks"]]
    restows = 0
    arrival = voyage.get("arrival", {"port": voyage["ports"][0], "stowage": []})
    for entry in sorted(arrival["stowage"], key=lambda entry: entry["tier"]):
        for end in ends_of(entry):
            columns[entry["stack"] - 1][end].append(containers[entry["container"]])
    first = number(arrival["port"])
    assert [call["name"] for call in plan["ports"]] == voyage["ports"][first:]
    for port, call in enumerate(plan["ports"], first):
        for move in call["moves"]:
            container = containers[move["container"]]
            assert len(ends_of(move)) == container["length"] // 20
            for end in ends_of(move):
                column = columns[move["stack"] - 1][end]
                if move["action"] in ("load", "put_back"):
                    assert not column or column[-1]["length"] <= container["length"]
                    column.append(container)
                    assert len(column) == move["tier"]
                else:
                    assert len(column) == move["tier"] and column.pop() is container
            assert (move["action"] == "load") == (container["origin"] == call["name"])
            assert (move["action"] == "discharge") == (container["destination"] == call["name"])
        assert call["restows"] == sum(move["action"] == "lift_off" for move in call["moves"])
        restows += call["restows"]

        cells = set()
        for s, stack in enumerate(voyage["stacks"]):
            weights = {}
            for end, column in columns[s].items():
                assert len(column) <= stack["height"]
                for tier, container in enumerate(column, 1):
                    cells.add((container["id"], s + 1, tier, end))
                    weights[container["id"]] = container["weight"]
                    assert not container["reefer"] or any(
                        plug["tier"] == tier and (container["length"] == 40 or end in ends_of(plug))
                        for plug in stack.get("plugs", []))
            assert sum(weights.values()) <= stack["max_weight"]

        shown = call["departure"]
        assert cells == {(e["container"], e["stack"], e["tier"], end) for e in shown for end in ends_of(e)}
        assert sorted(entry["container"] for entry in shown) == sorted(
            id for id, c in containers.items() if number(c["origin"]) <= port < number(c["destination"]))
    return restows


def blockers(voyage):
    bound_for = {c["id"]: voyage["ports"].index(c["destination"]) for c in voyage["containers"]}
    stowage = voyage["arrival"]["stowage"]
    return sum(any(
        lower["stack"] == upper["stack"] and lower["tier"] < upper["tier"]
        and set(ends_of(lower)) & set(ends_of(upper))
        and bound_for[lower["container"]] < bound_for[upper["container"]]
        for lower in stowage) for upper in stowage)

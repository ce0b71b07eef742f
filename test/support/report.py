"""Works out the report for people that has to go with a plan's JSON."""


def restows_in_words(count):
    return "1 restow" if count == 1 else f"{count:,} restows"


def drawing_of(voyage, departure):
    stacks = range(1, len(voyage["stacks"]) + 1)
    ids = {(e["stack"], e["tier"], e.get("end")): e["container"] for e in departure}
    weights = {container["id"]: container["weight"] for container in voyage["containers"]}

    def level(s, tier):
        twenties = "/".join(ids.get((s, tier, end), ".") for end in ("fore", "aft"))
        return ids.get((s, tier, None), ".") if twenties == "./." else twenties

    for tier in range(max(entry["tier"] for entry in departure), 0, -1):
        yield f"tier {tier} " + " ".join(level(s, tier) for s in stacks)
    yield "stack " + " ".join(map(str, stacks))
    yield "weight " + " ".join(
        str(sum(weights[e["container"]] for e in departure if e["stack"] == s)) for s in stacks)


def arrival_of(voyage, found):
    stowage = voyage["arrival"]["stowage"]
    weights = {container["id"]: container["weight"] for container in voyage["containers"]}
    yield f"On arrival at {found['port']}:"
    for s in found["overweight"]:
        weight = sum(weights[entry["container"]] for entry in stowage if entry["stack"] == s)
        yield f"stack {s} is overweight ({weight} against {voyage['stacks'][s - 1]['max_weight']})"
    for id in found["unplugged"]:
        yield f"{id} has no plug"
    yield from drawing_of(voyage, stowage)


def report_of(voyage, plan):
    """Yields the report's lines, with single spaces and no blank ones."""
    total = restows_in_words(plan["restows"])
    if plan["optimal"]:
        yield f"Optimal plan: {total}."
    else:
        yield f"Best plan found: {total}. It isn't proved optimal, and the lower bound is {plan['lower_bound']}."
    if "arrival" in voyage:
        yield from arrival_of(voyage, plan["arrival"])
    for call in plan["ports"]:
        yield f"{call['name']}: {restows_in_words(call['restows'])}"
        for move in call["moves"]:
            slot = f"stack {move['stack']} tier {move['tier']} {move.get('end', '')}".strip()
            yield f"{move['action'].replace('_', ' ')} {move['container']} {slot}"
        if call["departure"]:
            yield from drawing_of(voyage, call["departure"])

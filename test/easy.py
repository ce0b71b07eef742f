#!/usr/bin/env python3
# Plans easy voyages that a search alone gets stuck on, up to bays far larger than any ship's.
from support.checks import check_plan


def one_journey(stack_count, height, plugged_tiers, reefers, forties, twenties):
    cargo = [(40, True)] * reefers + [(40, False)] * forties + [(20, False)] * twenties
    stack = {"height": height, "max_weight": 10**9, "plugs": [{"tier": tier} for tier in plugged_tiers]}
    containers = [
        {"id": f"C{n}", "length": length, "weight": 10000 + n, "origin": "A", "destination": "C", "reefer": reefer}
        for n, (length, reefer) in enumerate(cargo, 1)]
    return {"ports": ["A", "B", "C"], "stacks": [stack] * stack_count, "containers": containers}


for voyage in [
    one_journey(20, 10, [], reefers=0, forties=181, twenties=21),
    one_journey(20, 10, [7], reefers=10, forties=60, twenties=0),
    one_journey(200, 20, [], reefers=0, forties=3900, twenties=199),
    # 150 stacks of nine and 50 of three reach just enough plugs, with no dry forty to spare.
    one_journey(200, 20, [3, 7, 8, 9, 20], reefers=650, forties=850, twenties=0),
]:
    for effort in (1, 1000):
        check_plan(voyage, effort, most_restows=0)

#!/usr/bin/env python3
# Plans bays that are so full that the annealer's own search ends with defects, and checks that the
# plans are still ones that a terminal would work. slow/crowded_seeds.py tries more of them.
import random

from support.checks import check_workable
from support.voyages import full_bay, make_voyage, plugged


def heavy_bay(seed):
    """Its cargo weighs nearly all that the stacks can bear."""
    voyage = plugged(make_voyage(seed, stack_count=20, height=10, port_count=10, fill=1.0))
    number = voyage["ports"].index
    heaviest = max(
        sum(c["weight"] for c in voyage["containers"] if number(c["origin"]) <= leg < number(c["destination"]))
        for leg in range(9))
    for stack in voyage["stacks"]:
        stack["max_weight"] = int(1.02 * heaviest / 20)
    return voyage


def odd_bay(seed):
    """One twenty is taken from a pair at every third port, so some legs need a stack with no forties."""
    voyage = make_voyage(seed, stack_count=24, height=20, port_count=10, fill=1.0)
    rng = random.Random(seed)
    for stack in voyage["stacks"]:
        stack["max_weight"] = 10_000_000
    for container in voyage["containers"]:
        container["reefer"] = False
    for port in voyage["ports"][:-1:3]:
        twenties = [c for c in voyage["containers"] if c["length"] == 20 and c["origin"] == port]
        voyage["containers"].remove(rng.choice(twenties))
    return voyage


check_workable(full_bay(2), effort=1000, most_restows=3000)

# Here even a hurried annealer is left with a defect.
check_workable(full_bay(51), effort=300, most_restows=3000)

# Whichever rule the defects are about, and even with far less effort than the default.
for make in (full_bay, heavy_bay, odd_bay):
    for seed, effort in [(11, 50), (12, 50), (13, 100), (14, 100), (15, 250)]:
        voyage = make(seed)
        check_workable(voyage, effort, most_restows=1.5 * len(voyage["containers"]))

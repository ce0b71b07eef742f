#!/usr/bin/env python3
# Caps the restows in the large bay, at each side of the plan's total and of its lower bound.
import json
from concurrent.futures import ThreadPoolExecutor

from support.program import printed_plan, run
from support.voyages import from_departure, large_bay

effort = 500


def answer(status, reason):
    return f'{{"status":"{status}","reason":"{reason}"}}\n'


def check_caps(voyage):
    printed = printed_plan(voyage, effort, "--json")
    plan = json.loads(printed)
    restows, bound = plan["restows"], plan["lower_bound"]
    print(restows, "restows, with a lower bound of", bound)
    assert bound < restows
    expected = {restows: (0, printed)}
    for cap in (restows - 1, bound):
        reason = f"no plan with at most {cap} restows was found, and none was ruled out"
        expected[cap] = 3, answer("undecided", reason)
    if bound > 0:
        expected[bound - 1] = 1, answer("impossible", f"the voyage needs more than {bound - 1} restows")
    with ThreadPoolExecutor() as pool:
        capped = pool.map(lambda cap: run(voyage, effort, "--json", "--max-restows", str(cap)), expected)
        assert list(capped) == list(expected.values())
    return plan


voyage = large_bay()
arrived = from_departure(voyage, check_caps(voyage), 10)
assert check_caps(arrived)["lower_bound"] > 0

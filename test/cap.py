#!/usr/bin/env python3
# Caps the restows in the largest bay of full_size.py, whose plans aren't proved optimal, at each
# side of the plan's total and of its lower bound.
import json
import os
import subprocess
from concurrent.futures import ThreadPoolExecutor

from full_size import make_voyage, run
from replan import from_departure

effort = 500


def run_capped(voyage, cap):
    command = [os.environ["PROGRAM"], "-", "--effort", str(effort), "--json", "--max-restows", str(cap)]
    done = subprocess.run(command, input=json.dumps(voyage), stdout=subprocess.PIPE, text=True)
    return done.returncode, done.stdout


def answer(status, reason):
    return f'{{"status":"{status}","reason":"{reason}"}}\n'


def check_caps(voyage):
    printed = run(voyage, effort, "--json")
    plan = json.loads(printed)
    restows, bound = plan["restows"], plan["lower_bound"]
    print(restows, "restows, with a lower bound of", bound)
    assert bound < restows
    expected = {restows: (0, printed)}
    for cap in (restows - 1, bound):
        reason = f"no plan with at most {cap} restows was found, and none was ruled out"
        expected[cap] = 3, answer("undecided", reason)
    if bound > 0:
        expected[bound - 1] = 1, answer("impossible", f"the voyage needs more than {bound - 1} restows")
    with ThreadPoolExecutor() as pool:
        assert list(pool.map(lambda cap: run_capped(voyage, cap), expected)) == list(expected.values())
    return plan


voyage = make_voyage(3, stack_count=24, height=20, port_count=20, fill=0.9)
arrived = from_departure(voyage, check_caps(voyage), 10)
assert check_caps(arrived)["lower_bound"] > 0

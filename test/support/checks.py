"""Plans a voyage with the built program, and checks the plan."""
import json
from concurrent.futures import ThreadPoolExecutor

from .program import printed_plan
from .replay import blockers, replay
from .report import report_of
from .voyages import from_departure


def check_plan(voyage, effort, most_restows):
    """The JSON keeps every rule, and the report for people shows the same plan."""
    with ThreadPoolExecutor() as pool:
        report = pool.submit(printed_plan, voyage, effort)
        plan = json.loads(printed_plan(voyage, effort, "--json"))
    print(len(voyage["containers"]), "containers:", plan["restows"], "restows")
    assert plan["lower_bound"] <= plan["restows"] == replay(voyage, plan) <= most_restows
    assert plan["optimal"] == (plan["lower_bound"] == plan["restows"])
    printed = [" ".join(line.split()) for line in report.result().splitlines() if line]
    assert printed == list(report_of(voyage, plan))
    return plan


def check_replan(voyage, plan, port, effort=300):
    """With no more effort than the whole plan had, the replan is about as good as the rest of it."""
    rest = sum(call["restows"] for call in plan["ports"][port:])
    arrived = from_departure(voyage, plan, port)
    assert check_plan(arrived, effort, most_restows=1.1 * rest + 2)["lower_bound"] >= blockers(arrived)


def check_workable(voyage, effort, most_restows):
    """No port lifts off more than two thirds of the containers that arrive bound for a later one."""
    plan = json.loads(printed_plan(voyage, effort, "--json"))
    restows = [call["restows"] for call in plan["ports"]]
    print(len(voyage["containers"]), "containers at effort", effort, "get", plan["restows"], restows)
    assert plan["restows"] == replay(voyage, plan) <= most_restows
    number = voyage["ports"].index
    journeys = [(number(c["origin"]), number(c["destination"])) for c in voyage["containers"]]
    for port, lifted in enumerate(restows):
        assert 3 * lifted <= 2 * sum(origin < port < destination for origin, destination in journeys)

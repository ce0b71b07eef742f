#!/usr/bin/env python3
# Replans the large bay, where one unplugged reefer can stall the search. It's apart from replan.py
# because scripts run side by side, and the two in a row would take about a minute.
from support.checks import check_plan, check_replan
from support.voyages import large_bay

voyage = large_bay()
plan = check_plan(voyage, effort=1000, most_restows=1800)
check_replan(voyage, plan, 10, effort=1000)

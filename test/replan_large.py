#!/usr/bin/env python3
# Replans the largest bay of full_size.py, whose reefers need nearly all of its plugs.
from full_size import check, make_voyage
from replan import check_unchanged

voyage = make_voyage(3, stack_count=24, height=20, port_count=20, fill=0.9)
plan = check(voyage, effort=1000, most_restows=1800)
check_unchanged(voyage, plan, 10, effort=1000)

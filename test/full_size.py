#!/usr/bin/env python3
# Plans full-size bays from their first port.
from support.checks import check_plan
from support.voyages import large_bay, make_voyage

# Nobody knows the best plans for the last two. Their limits are a little above what's found today.
check_plan(make_voyage(1, stack_count=20, height=10, port_count=10, fill=0.8), effort=500, most_restows=0)
check_plan(make_voyage(2, stack_count=20, height=10, port_count=10, fill=1.0), effort=500, most_restows=120)
check_plan(large_bay(), effort=500, most_restows=1800)

#!/usr/bin/env python3
# Plans ten full bays of 24 stacks, 20 tiers and 20 ports at the default effort. It takes some
# minutes, so run it by hand:  stet build -o tmp/restow && PROGRAM=tmp/restow slow/crowded_seeds.py
import sys
from pathlib import Path

sys.path.insert(0, str(Path(__file__).parent.parent / "test"))
from support.checks import check_workable
from support.voyages import full_bay

for seed in range(1, 11):
    check_workable(full_bay(seed), effort=1000, most_restows=1400 if seed in (1, 3) else 3000)

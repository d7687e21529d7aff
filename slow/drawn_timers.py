#!/usr/bin/env python3
"""Times a year each of three drawn timers. To draw others, set SEED.

The gate doesn't run this. Start it in an empty folder, with PROGRAM, PORT and URL set as for test/.
"""
import os
import random
import sys
from datetime import date
from pathlib import Path

sys.path.insert(0, str(Path(__file__).resolve().parent.parent / "test"))
from telescope import Server, post_all
from timer_sky import Sky

# A turn that's a whole hour after another fits both clock time and steady time, which is the most work.
rng = random.Random(int(os.environ.get("SEED", 1)))
for year, periods in [(2019, [20]), (2020, [30, 60]), (2021, [24, 40, 45])]:
    period, first_star = rng.choice(periods), rng.uniform(0, 8)
    sky = Sky(
        star_hours=[first_star + 8 * number for number in range(rng.randint(1, 3))],
        period=period,
        on=round(period * rng.uniform(0.25, 0.35)),
        offset=rng.randrange(period),
        is_reset=rng.random() < 0.5,
    )
    with Server():
        post_all(sky.readings(date(year, 1, 1), 365))
        sky.expect_verdicts(date(year, 1, 1), 365, within_seconds=10)

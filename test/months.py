#!/usr/bin/env python3
"""Posts months of readings to the built server in the largest batches, kills it, and reads the stack.
Then it fills the equipment log, and reads again.

For a larger run, set DAYS, and GAP, which is the seconds between readings.
"""
import itertools
import os
import random
from datetime import datetime, timedelta, timezone

from made_up import minute_of_day, readings, stars
from telescope import MAX_BATCH, MEMBER_TOKEN, Server, call, post_all, post_batch, read, timed_read

DAYS = int(os.environ.get("DAYS", 120))
GAP = int(os.environ.get("GAP", 10))
MAX_CHANGES = 10_000

END = datetime(2024, 5, 1, 4, tzinfo=timezone.utc)


def months():
    """A star at 20:00, interference from 11:40 up to 12:20 on school days, spikes and a changing baseline."""
    rng = random.Random(2)

    def signal(at):
        is_lunch = at.weekday() < 5 and 700 <= minute_of_day(at) < 740
        return at.day % 5 + 0.4 * stars(at, 20) + 3 * is_lunch + 40 * (rng.random() < 0.002)

    return readings((END - timedelta(DAYS)).isoformat(), DAYS, signal, gap_seconds=GAP, noise=0.3)


with Server():
    assert post_batch(itertools.islice(months(), MAX_BATCH + 1))[0] == 400
    post_all(months())

with Server():
    total = DAYS * 86_400 // GAP
    stack = timed_read(f"{total} samples", "/stacks/0/90")
    assert read("/stacks")["stacks"][0]["samples"] == total
    for timescale in ["star", "clock"]:
        assert sum(each["samples"] for each in stack[timescale]) == total
    found = [(bump["verdict"], bump["time"]) for bump in stack["bumps"]]
    assert found == [("local", "12:00"), ("sky", "20:00")], found

    # The antenna nods every ten minutes, until the log is full.
    for number in range(MAX_CHANGES + 1):
        change = {
            "at": (END - timedelta(minutes=10 * (number + 1))).isoformat(),
            "note": "x" * 2000,
            "moved_to": {"azimuth": 0, "elevation": 89 + number % 2},
        }
        status, body = call("POST", "/changes", change, MEMBER_TOKEN)
        assert status == (201 if number < MAX_CHANGES else 409), (status, body)

    stacks = timed_read("the stacks of a full log", "/stacks")["stacks"]
    assert len(stacks) == 2 and sum(each["samples"] for each in stacks) == total, stacks

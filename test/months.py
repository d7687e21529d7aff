#!/usr/bin/env python3
"""Posts months of readings to the built server in the largest batches, kills it, and reads the stack.
Then it fills the equipment log, and reads again.

For a larger run, set DAYS, and GAP, which is the seconds between readings.
"""
import itertools
import json
import os
import random
import time
from datetime import datetime, timedelta, timezone

from telescope import MAX_BATCH, MEMBER_TOKEN, Server, call, local_time, post_all, star_hour

DAYS = int(os.environ.get("DAYS", 120))
GAP = int(os.environ.get("GAP", 10))
MAX_CHANGES = 10_000

END = datetime(2024, 5, 1, 4, tzinfo=timezone.utc)


def readings():
    """A source at 20:00 star time, and interference from 11:40 to 12:20 on school days."""
    rng = random.Random(1)
    for seconds in range(-DAYS * 86_400, 0, GAP):
        at = END + timedelta(seconds=seconds)
        local = local_time(at)

        strength = -70 + local.day % 5 + rng.gauss(0, 0.3)
        strength += 0.4 * 0.5 ** (4 * (star_hour(at) - 20) ** 2)
        if local.weekday() < 5 and 700 <= local.hour * 60 + local.minute < 740:
            strength += 3
        if rng.random() < 0.002:
            strength += 40
        yield {"at": local.isoformat(), "strength": strength}


with Server():
    assert call("/samples", {"samples": list(itertools.islice(readings(), MAX_BATCH + 1))})[0] == 400
    post_all(readings())

with Server():
    began = time.monotonic()
    status, body = call("/stacks/0/90")
    assert status == 200, body
    stack = json.loads(body)
    print(f"stacked {stack['samples']} samples in {time.monotonic() - began:.1f} s:", stack["bumps"])

    total = DAYS * 86_400 // GAP
    assert json.loads(call("/stacks")[1])["stacks"][0]["samples"] == total
    for timescale in ["star", "clock"]:
        assert sum(each["samples"] for each in stack[timescale]) == total
    found = [(bump["verdict"], bump["time"]) for bump in stack["bumps"]]
    assert found == [("local", "12:00"), ("sky", "20:00")], found

    # The antenna nods every ten minutes, until the log is full.
    for number in range(MAX_CHANGES + 1):
        change = {
            "at": (END - timedelta(minutes=10 * (number + 1))).isoformat(),
            "note": "x" * 2000,
            "moved_to": {"azimuth": 0, "elevation": 89 + number % 2},
        }
        status, body = call("/changes", change, MEMBER_TOKEN)
        assert status == (201 if number < MAX_CHANGES else 409), (status, body)

    began = time.monotonic()
    stacks = json.loads(call("/stacks")[1])["stacks"]
    print(f"listed the stacks of a full log in {time.monotonic() - began:.1f} s")
    assert len(stacks) == 2 and sum(each["samples"] for each in stacks) == total, stacks

#!/usr/bin/env python3
"""Posts a year with two neighboring stars, a slow timer, a calibration and a new amplifier."""
from datetime import datetime

from made_up import minutes_from, readings, stars
from telescope import MEMBER_TOKEN, SUMMER, Server, call, post_all, timed_read

AMPLIFIER = datetime(2024, 8, 29, tzinfo=SUMMER)
STAR_HOURS = [5, 6.5]


def signal(at):
    gain = 2 if at >= AMPLIFIER else 1
    timer_is_on = at.timestamp() % 1200.06 < 360
    is_calibrating = at.hour == 3 and at.minute < 15
    return gain * stars(at, *STAR_HOURS) + 2 * timer_is_on - 10 * is_calibrating


with Server():
    post_all(readings("2024-05-01T00:00-04:00", 365, signal))
    assert call("POST", "/changes", {"at": AMPLIFIER.isoformat(), "note": "New amplifier"}, MEMBER_TOKEN)[0] == 201

    stack = timed_read("a year", "/stacks/0/90", within_seconds=10)
    found = sorted((bump for bump in stack["bumps"] if bump["verdict"] == "sky"), key=lambda bump: bump["time"])
    assert len(found) == 2, found
    for hour, bump in zip(STAR_HOURS, found):
        assert minutes_from(bump, hour * 60) <= 8 and abs(bump["height"] / 1.67 - 1) <= 0.15, found

    # The curves still have the calibration.
    assert stack["samples"] == sum(bin["samples"] for bin in stack["clock"]) == 365 * 1440
    assert stack["clock"][46]["level"] < -8

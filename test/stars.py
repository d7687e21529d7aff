#!/usr/bin/env python3
"""Posts a year with two neighboring stars, a slow timer, a calibration and a new amplifier.

The limit on time is for the optimized build, which `--thorough` uses. A development build is about
four times as slow, and comes close to it.
"""
import json
import random
import time
from datetime import datetime, timedelta, timezone

from telescope import MEMBER_TOKEN, SUMMER, Server, call, local_time, post_all, star_hour
from timer_sky import minutes_apart

START = datetime(2024, 5, 1, tzinfo=SUMMER).astimezone(timezone.utc)
AMPLIFIER = datetime(2024, 8, 29, tzinfo=SUMMER)
STAR_MINUTES = [300, 390]


def readings():
    rng = random.Random(1)
    for minutes in range(365 * 1440):
        at = START + timedelta(minutes=minutes)
        clock, star_minute = local_time(at), star_hour(at) * 60
        stars = sum(0.5 ** (4 * (minutes_apart(star_minute, star) / 60) ** 2) for star in STAR_MINUTES)
        strength = -70 + rng.gauss(0, 0.1) + stars * (2 if at >= AMPLIFIER else 1)
        if at.timestamp() % 1200.06 < 360:
            strength += 2
        if clock.hour == 3 and clock.minute < 15:
            strength -= 10
        yield {"at": at.isoformat(), "strength": strength}


with Server():
    post_all(readings())
    assert call("/changes", {"at": AMPLIFIER.isoformat(), "note": "New amplifier"}, MEMBER_TOKEN)[0] == 201

    began = time.monotonic()
    status, body = call("/stacks/0/90")
    seconds = time.monotonic() - began
    print(f"{status} in {seconds:.1f} s")
    assert status == 200 and seconds <= 10

    stack = json.loads(body)
    found = sorted((bump["time"], bump["height"]) for bump in stack["bumps"] if bump["verdict"] == "sky")
    assert len(found) == 2, found
    for star, (at, height) in zip(STAR_MINUTES, found):
        assert minutes_apart(int(at[:2]) * 60 + int(at[3:]), star) <= 8 and abs(height / 1.67 - 1) <= 0.15, found

    # The curves still have the calibration.
    assert stack["samples"] == sum(bin["samples"] for bin in stack["clock"]) == 365 * 1440
    assert stack["clock"][46]["level"] < -8

#!/usr/bin/env python3
"""Posts years of readings with a cycling timer in them, and times the built server's stacks.

To draw other timers, set SEED.
"""
import json
import os
import random
import time
from concurrent.futures import ThreadPoolExecutor
from dataclasses import dataclass
from datetime import date, datetime, timedelta, timezone

from telescope import MEMBER_TOKEN, WINTER, Server, call, local_time, one_minute, post_all, star_hour


def minutes_apart(a, b):
    return abs((a - b + 720) % 1440 - 720)


@dataclass
class Sky:
    """Stars an hour wide, and a timer that's on for `on` minutes in every `period`."""

    star_hours: list
    period: int
    on: int
    offset: int = 0  # the minute at which its first turn starts
    is_reset: bool = True  # when the clocks change

    def readings(self, first_day, days):
        rng = random.Random(1)
        start = datetime(first_day.year, first_day.month, first_day.day, tzinfo=WINTER).astimezone(timezone.utc)
        for minutes in range(days * 1440):
            at = start + timedelta(minutes=minutes)
            clock = local_time(at) if self.is_reset else at.astimezone(WINTER)
            star_minute = star_hour(at) * 60
            strength = -70 + rng.gauss(0, 0.1)
            for hour in self.star_hours:
                strength += 0.5 ** (4 * (minutes_apart(star_minute, hour * 60) / 60) ** 2)
            if (clock.hour * 60 + clock.minute - self.offset) % self.period < self.on:
                strength += 1
            yield {"at": at.isoformat(), "strength": strength}

    def expect_verdicts(self, first_day, days, within_seconds):
        began = time.monotonic()
        status, body = call(f"/stacks/0/90?from={first_day}&to={first_day + timedelta(days - 1)}")
        seconds = time.monotonic() - began
        print(f"{days} days of {self}: {status} in {seconds:.1f} s", flush=True)
        assert status == 200 and seconds <= within_seconds

        stack = json.loads(body)
        assert stack["days"] == days

        def near(verdict, minute, within):
            return [
                bump
                for bump in stack["bumps"]
                if bump["verdict"] == verdict
                and minutes_apart(int(bump["time"][:2]) * 60 + int(bump["time"][3:]), minute) <= within
            ]

        assert sum(bump["verdict"] == "sky" for bump in stack["bumps"]) == len(self.star_hours)
        for hour in self.star_hours:
            assert any(0.9 <= bump["height"] <= 1.1 for bump in near("sky", hour * 60, 8)), hour
        for start in range(self.offset, 1440, self.period):
            assert near("local", start + self.on / 2, 4), start


with Server():
    compressor = Sky(star_hours=[5], period=20, on=6)
    post_all(compressor.readings(date(2023, 1, 9), 730))
    compressor.expect_verdicts(date(2024, 1, 8), 120, within_seconds=3)
    compressor.expect_verdicts(date(2024, 1, 8), 365, within_seconds=10)

    # The receiver isn't held up by a long read, and the next read has what it posted.
    with ThreadPoolExecutor() as readers:
        long_read = readers.submit(compressor.expect_verdicts, date(2023, 1, 9), 730, within_seconds=30)
        posted = 0
        for reading in compressor.readings(date(2025, 1, 8), 1):
            began = time.monotonic()
            post_all(iter([reading]))
            assert time.monotonic() - began < 2
            posted += 1
            time.sleep(0.05)
            if long_read.done():
                break
        long_read.result()
    assert json.loads(call("/stacks/0/90?from=2025-01-07")[1])["samples"] == 1440 + posted

    # The limit still holds with as many flags as there may be, each for one minute of the week.
    for number in range(1000):
        flag = {"note": "bad", "start": "2023-01-01T00:00:00Z", "weekly": one_minute(number)}
        assert call("/flags", flag, MEMBER_TOKEN)[0] == 201
    compressor.expect_verdicts(date(2024, 1, 8), 365, within_seconds=10)

# A turn that's a whole hour after another fits both clock time and steady time, which is the most work.
rng = random.Random(int(os.environ.get("SEED", 1)))
for year, periods in [(2019, [20]), (2020, [30, 60]), (2021, [24, 40, 45])]:
    period, first_star = rng.choice(periods), rng.uniform(0, 8)
    sky = Sky(
        star_hours=[first_star + 8 * number for number in range(rng.randint(1, 3))],
        period=period,
        on=round(period * rng.uniform(0.25, 0.35)),
        offset=rng.randrange(period),
        is_reset=rng.random() < 0.5,
    )
    with Server():
        post_all(sky.readings(date(year, 1, 1), 365))
        sky.expect_verdicts(date(year, 1, 1), 365, within_seconds=10)

"""A sky with a cycling timer in it, and the verdicts that the built server has to give for it."""
import json
import random
import time
from dataclasses import dataclass
from datetime import datetime, timedelta, timezone

from telescope import WINTER, call, local_time, star_hour


def minutes_apart(a, b):
    return abs((a - b + 720) % 1440 - 720)


@dataclass
class Sky:
    """Stars an hour wide, and a timer that's on for `on` minutes in every `period`."""

    star_hours: list
    period: int
    on: int
    offset: int = 0  # the minute at which its first turn starts
    is_reset: bool = True  # when the clocks change

    def readings(self, first_day, days):
        rng = random.Random(1)
        start = datetime(first_day.year, first_day.month, first_day.day, tzinfo=WINTER).astimezone(timezone.utc)
        for minutes in range(days * 1440):
            at = start + timedelta(minutes=minutes)
            clock = local_time(at) if self.is_reset else at.astimezone(WINTER)
            star_minute = star_hour(at) * 60
            strength = -70 + rng.gauss(0, 0.1)
            for hour in self.star_hours:
                strength += 0.5 ** (4 * (minutes_apart(star_minute, hour * 60) / 60) ** 2)
            if (clock.hour * 60 + clock.minute - self.offset) % self.period < self.on:
                strength += 1
            yield {"at": at.isoformat(), "strength": strength}

    def expect_verdicts(self, first_day, days, within_seconds, token=None):
        began = time.monotonic()
        path = f"/stacks/0/90?from={first_day}&to={first_day + timedelta(days - 1)}"
        status, body = call(path, token=token, method="GET" if token else None)
        seconds = time.monotonic() - began
        print(f"{days} days of {self}: {status} in {seconds:.1f} s", flush=True)
        assert status == 200 and seconds <= within_seconds

        stack = json.loads(body)
        assert stack["days"] == days

        def near(verdict, minute, within):
            return [
                bump
                for bump in stack["bumps"]
                if bump["verdict"] == verdict
                and minutes_apart(int(bump["time"][:2]) * 60 + int(bump["time"][3:]), minute) <= within
            ]

        assert sum(bump["verdict"] == "sky" for bump in stack["bumps"]) == len(self.star_hours)
        for hour in self.star_hours:
            assert any(0.9 <= bump["height"] <= 1.1 for bump in near("sky", hour * 60, 8)), hour
        for start in range(self.offset, 1440, self.period):
            assert near("local", start + self.on / 2, 4), start
        return stack

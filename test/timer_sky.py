"""A sky with a cycling timer in it, and the verdicts that the built server has to give for it."""
from dataclasses import dataclass
from datetime import timedelta

from made_up import minute_of_day, minutes_from, readings, stars
from telescope import WINTER, timed_read


@dataclass
class Sky:
    """Stars an hour wide, and a timer that's on for `on` minutes in every `period`."""

    star_hours: list
    period: int
    on: int
    offset: int = 0  # the minute at which its first turn starts
    is_reset: bool = True  # when the clocks change

    def signal(self, at):
        clock = at if self.is_reset else at.astimezone(WINTER)
        timer_is_on = (minute_of_day(clock) - self.offset) % self.period < self.on
        return stars(at, *self.star_hours) + timer_is_on

    def readings(self, first_day, days):
        """The first day is in winter."""
        return readings(f"{first_day}T00:00-05:00", days, self.signal)

    def expect_verdicts(self, first_day, days, within_seconds, token=None):
        path = f"/stacks/0/90?from={first_day}&to={first_day + timedelta(days - 1)}"
        stack = timed_read(f"{days} days of {self}", path, token, within_seconds)
        assert stack["days"] == days

        def near(verdict, minute, within):
            bumps = stack["bumps"]
            return [bump for bump in bumps if bump["verdict"] == verdict and minutes_from(bump, minute) <= within]

        assert sum(bump["verdict"] == "sky" for bump in stack["bumps"]) == len(self.star_hours)
        for hour in self.star_hours:
            assert any(0.9 <= bump["height"] <= 1.1 for bump in near("sky", hour * 60, 8)), hour
        for start in range(self.offset, 1440, self.period):
            assert near("local", start + self.on / 2, 4), start
        return stack

"""Makes up what the receiver would hear, and says how far a served bump is from its source."""
import random
from datetime import datetime, timedelta, timezone

from telescope import local_time, star_hour


def minutes_apart(a, b):
    """Both are minutes into a day, which wraps around at midnight."""
    return abs((a - b + 720) % 1440 - 720)


def minutes_from(bump, minute):
    return minutes_apart(int(bump["time"][:2]) * 60 + int(bump["time"][3:]), minute)


def minute_of_day(at):
    return at.hour * 60 + at.minute


def bell(hour, center):
    """It's 1 high, and an hour wide at half of that."""
    return 0.5 ** (4 * (minutes_apart(hour * 60, center * 60) / 60) ** 2)


def stars(at, *centers):
    """What a bell at each of those hours of star time adds to a reading."""
    hour = star_hour(at)
    return sum(bell(hour, center) for center in centers)


def readings(start, days, signal, gap_seconds=60, noise=0.1):
    """Yields each reading's local time and strength. `signal` says what the sources add at that time."""
    rng, first = random.Random(1), datetime.fromisoformat(start).astimezone(timezone.utc)
    for seconds in range(0, days * 86_400, gap_seconds):
        at = local_time(first + timedelta(seconds=seconds))
        yield at, -70 + rng.gauss(0, noise) + signal(at)

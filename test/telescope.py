"""What the scripts share: the built server at a school in New York, and the two timescales there.

Star time is worked out here, from the Naval Observatory's formula for sidereal time.
"""
import functools
import itertools
import json
import math
import os
import subprocess
import time
import urllib.error
import urllib.request
from datetime import datetime, timedelta, timezone

LONGITUDE = -74
MAX_BATCH = 10_000
RECEIVER_TOKEN = "roof-0123456789abcdef"
MEMBER_TOKEN = "ann-0123456789abcdef"
OTHER_MEMBER_TOKEN = "bo-0123456789abcdef"
SETTINGS = {
    "LONGITUDE": str(LONGITUDE),
    "TIME_ZONE": "America/New_York",
    "RECEIVER_TOKENS": f"roof:{RECEIVER_TOKEN}",
    "MEMBER_TOKENS": f"ann:{MEMBER_TOKEN},bo:{OTHER_MEMBER_TOKEN}",
}

WEEKDAYS = ["mon", "tue", "wed", "thu", "fri", "sat", "sun"]
J2000 = datetime(2000, 1, 1, 12, tzinfo=timezone.utc)
SUMMER = timezone(timedelta(hours=-4))
WINTER = timezone(timedelta(hours=-5))


def star_hour(at):
    return (18.697374558 + 24.06570982441908 * ((at - J2000) / timedelta(1)) + LONGITUDE / 15) % 24


@functools.cache
def summer_of(year):
    """From the second Sunday of March to the first of November."""
    earliest = [datetime(year, 3, 8, 2, tzinfo=WINTER), datetime(year, 11, 1, 2, tzinfo=SUMMER)]
    return [(day + timedelta(6 - day.weekday())).astimezone(timezone.utc) for day in earliest]


def local_time(at):
    start, end = summer_of(at.year)
    return at.astimezone(SUMMER if start <= at < end else WINTER)


def one_minute(number):
    """A flag's weekly hours: that many days after Monday, and that many minutes after midnight."""
    start, end = (f"{minute // 60:02}:{minute % 60:02}" for minute in [number, number + 1])
    return {"days": [WEEKDAYS[number % 7]], "from": start, "to": end}


def call(method, path, body=None, token=None):
    """Returns the reply's status and body. It signs in just when it's given a token."""
    request = urllib.request.Request(os.environ["URL"] + path, method=method)
    if body is not None:
        request.data = json.dumps(body).encode()
        request.add_header("content-type", "application/json")
    if token is not None:
        request.add_header("authorization", f"Bearer {token}")
    try:
        with urllib.request.urlopen(request, timeout=60) as reply:
            return reply.status, reply.read()
    except urllib.error.HTTPError as refusal:
        return refusal.code, refusal.read()


def read(path, token=None):
    status, body = call("GET", path, token=token)
    assert status == 200, (status, body)
    return json.loads(body)


def time_limit(optimized_seconds):
    """A development build, which `stet test --scripts` uses without `--thorough`, is about four times
    as slow. It's the only kind that Stet writes no .needs file beside.
    """
    is_optimized = os.path.exists(os.environ["PROGRAM"] + ".needs")
    return optimized_seconds if is_optimized else 4 * optimized_seconds


def timed_read(what, path, token=None, within_seconds=math.inf):
    began = time.monotonic()
    served = read(path, token)
    seconds = time.monotonic() - began
    print(f"read {what} in {seconds:.1f} s", flush=True)
    limit = time_limit(within_seconds)
    assert seconds <= limit, f"this build's limit is {limit} s"
    return served


def post_batch(readings):
    """Each reading is a time and a strength."""
    samples = [{"at": at.isoformat(), "strength": strength} for at, strength in readings]
    return call("POST", "/samples", {"samples": samples}, RECEIVER_TOKEN)


def post_all(readings):
    left = iter(readings)
    while batch := list(itertools.islice(left, MAX_BATCH)):
        status, body = post_batch(batch)
        assert (status, json.loads(body)) == (200, {"added": len(batch), "repeated": 0}), body


class Server:
    def __init__(self, data="data"):
        self.data = data

    def __enter__(self):
        self.process = subprocess.Popen([os.environ["PROGRAM"]], env=os.environ | SETTINGS | {"DATA": self.data})
        for _ in range(600):
            try:
                if call("GET", "/healthz")[0] == 200:
                    return
            except OSError:
                pass
            time.sleep(0.1)
        self.__exit__()
        raise SystemExit("the server didn't start")

    def __exit__(self, *_):
        self.process.kill()
        self.process.wait()

#!/usr/bin/env python3
"""Posts months of readings to the built server in the largest batches, kills it, and reads the stack.
Then it fills the equipment log, and reads again.

The sky is worked out here, from the Naval Observatory's formula for sidereal time.
For a larger run, set DAYS, and GAP, which is the seconds between readings.
"""
import itertools
import json
import os
import random
import subprocess
import time
import urllib.error
import urllib.request
from datetime import datetime, timedelta, timezone

DAYS = int(os.environ.get("DAYS", 120))
GAP = int(os.environ.get("GAP", 10))
LONGITUDE = -74
MAX_BATCH = 10_000
MAX_CHANGES = 10_000
TOKEN = "roof-0123456789abcdef"
MEMBER_TOKEN = "ann-0123456789abcdef"

END = datetime(2024, 5, 1, 4, tzinfo=timezone.utc)
J2000 = datetime(2000, 1, 1, 12, tzinfo=timezone.utc)
WINTER_START = datetime(2023, 11, 5, 6, tzinfo=timezone.utc)
WINTER_END = datetime(2024, 3, 10, 7, tzinfo=timezone.utc)


def readings():
    """A source at 20:00 star time, and interference from 11:40 to 12:20 on school days."""
    rng = random.Random(1)
    for seconds in range(-DAYS * 86_400, 0, GAP):
        at = END + timedelta(seconds=seconds)
        local = at.astimezone(timezone(timedelta(hours=-5 if WINTER_START <= at < WINTER_END else -4)))
        star_hour = (18.697374558 + 24.06570982441908 * ((at - J2000) / timedelta(1)) + LONGITUDE / 15) % 24

        strength = -70 + local.day % 5 + rng.gauss(0, 0.3)
        strength += 0.4 * 0.5 ** (4 * (star_hour - 20) ** 2)
        if local.weekday() < 5 and 700 <= local.hour * 60 + local.minute < 740:
            strength += 3
        if rng.random() < 0.002:
            strength += 40
        yield {"at": local.isoformat(), "strength": strength}


def call(path, body=None, token=TOKEN):
    request = urllib.request.Request(os.environ["URL"] + path)
    if body is not None:
        request.data = json.dumps(body).encode()
        request.add_header("content-type", "application/json")
        request.add_header("authorization", f"Bearer {token}")
    try:
        with urllib.request.urlopen(request, timeout=60) as reply:
            return reply.status, reply.read()
    except urllib.error.HTTPError as refusal:
        return refusal.code, refusal.read()


class Server:
    def __enter__(self):
        settings = {
            "LONGITUDE": str(LONGITUDE),
            "TIME_ZONE": "America/New_York",
            "RECEIVER_TOKENS": f"roof:{TOKEN}",
            "MEMBER_TOKENS": f"ann:{MEMBER_TOKEN}",
        }
        self.process = subprocess.Popen([os.environ["PROGRAM"]], env=os.environ | settings)
        for _ in range(600):
            try:
                if call("/healthz")[0] == 200:
                    return
            except OSError:
                pass
            time.sleep(0.1)
        self.__exit__()
        raise SystemExit("the server didn't start")

    def __exit__(self, *_):
        self.process.kill()
        self.process.wait()


with Server():
    assert call("/samples", {"samples": list(itertools.islice(readings(), MAX_BATCH + 1))})[0] == 400
    unsent = readings()
    while batch := list(itertools.islice(unsent, MAX_BATCH)):
        status, body = call("/samples", {"samples": batch})
        assert (status, json.loads(body)) == (200, {"added": len(batch), "repeated": 0}), body

with Server():
    began = time.monotonic()
    status, body = call("/stacks/0/90")
    assert status == 200, body
    stack = json.loads(body)
    print(f"stacked {stack['samples']} samples in {time.monotonic() - began:.1f} s:", stack["bumps"])

    total = DAYS * 86_400 // GAP
    assert json.loads(call("/stacks")[1])["stacks"][0]["samples"] == total
    for timescale in ["star", "clock"]:
        assert sum(each["samples"] for each in stack[timescale]) == total
    found = [(bump["verdict"], bump["time"]) for bump in stack["bumps"]]
    assert found == [("local", "12:00"), ("sky", "20:00")], found

    # The antenna nods every ten minutes, until the log is full.
    for number in range(MAX_CHANGES + 1):
        change = {
            "at": (END - timedelta(minutes=10 * (number + 1))).isoformat(),
            "note": "x" * 2000,
            "moved_to": {"azimuth": 0, "elevation": 89 + number % 2},
        }
        status, body = call("/changes", change, MEMBER_TOKEN)
        assert status == (201 if number < MAX_CHANGES else 409), (status, body)

    began = time.monotonic()
    stacks = json.loads(call("/stacks")[1])["stacks"]
    print(f"listed the stacks of a full log in {time.monotonic() - began:.1f} s")
    assert len(stacks) == 2 and sum(each["samples"] for each in stacks) == total, stacks

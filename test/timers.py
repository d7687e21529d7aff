#!/usr/bin/env python3
"""Posts years of readings with a cycling timer in them, and times the built server's stacks."""
import time
from concurrent.futures import ThreadPoolExecutor
from datetime import date

from telescope import MEMBER_TOKEN, Server, call, one_minute, post_all, read
from timer_sky import Sky

with Server():
    compressor = Sky(star_hours=[5], period=20, on=6)
    post_all(compressor.readings(date(2023, 1, 9), 730))
    compressor.expect_verdicts(date(2024, 1, 8), 120, within_seconds=3)
    compressor.expect_verdicts(date(2024, 1, 8), 365, within_seconds=10)

    # The receiver isn't held up by a long read, and the next read has what it posted.
    with ThreadPoolExecutor() as readers:
        long_read = readers.submit(compressor.expect_verdicts, date(2023, 1, 9), 730, within_seconds=30)
        posted = 0
        for reading in compressor.readings(date(2025, 1, 8), 1):
            began = time.monotonic()
            post_all([reading])
            assert time.monotonic() - began < 2
            posted += 1
            time.sleep(0.05)
            if long_read.done():
                break
        long_read.result()
    assert read("/stacks/0/90?from=2025-01-07")["samples"] == 1440 + posted

    # The limit still holds with as many flags as there may be, each for one minute of the week.
    # A member's read is the most work, since it also lists them.
    for number in range(1000):
        flag = {"note": "bad", "start": "2023-01-01T00:00:00Z", "weekly": one_minute(number)}
        assert call("POST", "/flags", flag, MEMBER_TOKEN)[0] == 201
    stack = compressor.expect_verdicts(date(2024, 1, 8), 365, within_seconds=10, token=MEMBER_TOKEN)
    assert len(stack["flags"]) == 1000

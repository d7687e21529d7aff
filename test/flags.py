#!/usr/bin/env python3
"""Flags the school's hours, a storm, a broken receiver and a thousand single minutes, on the built
server. Each stack is read by a member, and compared with its twin, from a server that only had the
unflagged samples.
"""
import json
import tempfile
from collections import Counter

from made_up import bell, minute_of_day, readings, stars
from telescope import MEMBER_TOKEN, OTHER_MEMBER_TOKEN, WEEKDAYS, Server
from telescope import call, one_minute, post_all, read, timed_read

STAR_HOUR = 5
SCHOOL_HOURS = {"days": WEEKDAYS[:5], "from": "07:30", "to": "15:30"}


def star_readings(start, days, extra=lambda _: 0):
    return list(readings(start, days, lambda at: stars(at, STAR_HOUR) + extra(at)))


def flag(expected=201, note="bad", **fields):
    status, body = call("POST", "/flags", {"note": note, **fields}, MEMBER_TOKEN)
    assert status == expected, body
    return json.loads(body)


def withdraw(posted):
    return call("DELETE", f"/flags/{posted['id']}", token=OTHER_MEMBER_TOKEN)[0]


def expect_bins_add_up(served):
    for timescale in ["star", "clock"]:
        for count in ["samples", "flagged"]:
            assert sum(each[count] for each in served[timescale]) == served[count]


def stack(query=""):
    served = read("/stacks/0/90" + query, MEMBER_TOKEN)
    expect_bins_add_up(served)
    return served


def counts(served):
    return served["samples"], served["flagged"]


def listed(*figures):
    """Each is a flag and its count of samples."""
    return [posted | {"samples": samples} for posted, samples in figures]


def worst_bin(served):
    return max(abs(each["level"] - bell((index + 0.5) / 15, STAR_HOUR)) for index, each in enumerate(served["star"]))


def expect_clean_star(served):
    [bump] = served["bumps"]
    assert bump["verdict"] == "sky" and "04:52" <= bump["time"] <= "05:08", bump
    assert 0.9 <= bump["height"] <= 1.1 and worst_bin(served) <= 0.1, bump


def without_flagged(counted):
    return counted | {"samples": counted["samples"] - counted["flagged"], "flagged": 0}


def expect_twin(served, samples, is_flagged):
    with Server(tempfile.mkdtemp(dir=".")):
        post_all((at, strength) for at, strength in samples if not is_flagged(at))
        curves = {timescale: list(map(without_flagged, served[timescale])) for timescale in ["star", "clock"]}
        assert without_flagged(served) | curves | {"flags": []} == stack()


def school():
    def in_school(at):
        return at.weekday() < 5 and 450 <= minute_of_day(at) < 930

    samples = star_readings("2024-09-02T00:00-04:00", 60, lambda at: 2 * in_school(at))
    with Server("school"):
        post_all(samples)
        before = call("GET", "/stacks/0/90")
        assert round(worst_bin(stack()), 1) == 1.4

        posted = flag(start="2024-09-01T00:00:00-04:00", weekly=SCHOOL_HOURS)
        served = stack()
        assert counts(served) == (86_400, 21_120)
        edges = [counts(each) for each in served["clock"] if each["time"] in ["07:28", "07:32", "15:28"]]
        assert edges == [(240, 88), (240, 176), (240, 88)]
        expect_clean_star(served)
        assert call("GET", "/stacks/0/90?flags=ignore") == before

    with Server("school"):
        assert read("/flags", MEMBER_TOKEN) == {"flags": [posted]}
        assert stack() == served
        assert withdraw(posted) == 204
        assert call("GET", "/stacks/0/90") == before
        assert withdraw(posted) == 404

    expect_twin(served, samples, in_school)


def storm():
    def in_storm(at):
        return (at.month, at.day) == (5, 21) and 12 <= at.hour < 16

    samples = star_readings("2024-05-01T00:00-04:00", 60, lambda at: 30 * in_storm(at))
    with Server("storm"):
        flag(start="2024-05-21T12:00:00-04:00", end="2024-05-21T15:00:00-04:00")
        flag(start="2024-05-21T14:00:00-04:00", end="2024-05-21T16:00:00-04:00")
        post_all(samples)
        served = stack()
        assert (served["flagged"], served["days"]) == (240, 60)
        expect_clean_star(served)
        bumps = stack("?flags=ignore")["bumps"]
        stars = [bump for bump in bumps if bump["timescale"] == "star" and "04:52" <= bump["time"] <= "05:08"]
        assert [bump["verdict"] for bump in stars] == ["undecided"], bumps

    expect_twin(served, samples, in_storm)


def school_and_storm():
    with Server("both"):
        post_all(star_readings("2024-09-02T00:00-04:00", 60))
        rain = flag(note="Storm", start="2024-09-20T14:00:00-04:00", end="2024-09-20T18:00:00-04:00")
        days = flag(note="School day", start="2024-09-01T00:00:00-04:00", weekly=SCHOOL_HOURS)
        assert read("/flags", MEMBER_TOKEN) == {"flags": [days, rain]}
        served = stack()
        assert (served["flagged"], served["flags"]) == (21_270, listed((days, 21_120), (rain, 240)))
        del served["flags"]
        assert read("/stacks/0/90") == served

        friday = stack("?from=2024-09-20&to=2024-09-20")
        assert (friday["flagged"], friday["flags"]) == (630, listed((days, 480), (rain, 240)))
        assert stack("?from=2024-09-21&to=2024-09-22")["flags"] == []
        assert stack("?flags=ignore")["flags"] == []

        assert withdraw(days) == 204
        served = stack()
        assert (served["flagged"], served["flags"]) == (240, listed((rain, 240)))

    with Server("both"):
        assert stack() == served


def broken_for_good():
    samples = star_readings("2024-05-01T00:00-04:00", 60)
    with Server("broken"):
        post_all(samples)
        flag(start="2024-05-11T00:00:00-04:00")
        served = stack()
        assert counts(served) == (86_400, 72_000) and served["days"] == 10
        assert [(bump["verdict"], bump["reason"]) for bump in served["bumps"]] == [("undecided", "too_little_drift")]

        rest = stack("?from=2024-05-11")
        assert counts(rest) == (72_000, 72_000) and (rest["days"], rest["bumps"]) == (0, [])
        assert all(each["level"] is None for each in rest["star"] + rest["clock"])
        ignoring = stack("?from=2024-05-11&flags=ignore")
        assert counts(ignoring) == (72_000, 0)
        expect_clean_star(ignoring)

    expect_twin(served, samples, lambda at: (at.month, at.day) >= (5, 11))


def thousand_flags():
    def is_flagged(at):
        minute = minute_of_day(at)
        return minute < 1000 and minute % 7 == at.weekday()

    samples, start = star_readings("2024-01-08T00:00-05:00", 365), "2024-01-01T00:00:00-05:00"
    with Server("thousand"):
        post_all(samples)
        posted = [flag(start=start, weekly=one_minute(number), note="x" * 2000) for number in range(1000)]

        served = timed_read("a year with 1,000 flags", "/stacks/0/90", MEMBER_TOKEN, within_seconds=3)
        expect_bins_add_up(served)
        assert counts(served) == (525_600, 52_144)
        assert counts(read("/stacks")["stacks"][0]) == counts(served)
        expect_clean_star(served)

        assert [each["samples"] for each in served["flags"]] == [53] * 152 + [52] * 840 + [51] * 8
        by_minute = Counter(minute_of_day(at) for at, _ in samples if is_flagged(at))
        entries = listed(*((each, by_minute[number]) for number, each in enumerate(posted)))
        assert served["flags"] == sorted(entries, key=lambda entry: -entry["samples"])

        flag(start=start, expected=409)
        assert withdraw(posted[-1]) == 204
        flag(start=start)

    expect_twin(served, samples, is_flagged)


school()
storm()
school_and_storm()
broken_for_good()
thousand_flags()

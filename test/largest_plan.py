#!/usr/bin/env python3
"""Runs the largest plans through the built server, until they've used up all but the kept room."""
import time
from harness import (
    IDS, SLOWEST, all_rollouts, call, expect_nights_at, night_after, nights_at, put_profile,
    put_segments, running, send, set_minimum, wait_until,
)

NIGHTS = [night_after(0), night_after(1)]  # These stay near if midnight comes during the test.


def put_plan(name, nights, ids=IDS):
    plan = {"profile": "saver", "segments": ids, "first_night": nights[0], "last_night": nights[-1]}
    return send("PUT", f"/plans/{name}", plan)[0]


def counts(field):
    return [night[field] for night in call("GET", "/plans/town")["nights"]]


with running(SLOWEST, "512M"):
    set_minimum("arterial", 50)
    put_profile()
    put_segments(IDS, latitude=10)
    assert put_plan("town", NIGHTS, IDS + ["one-too-many"]) == 400
    assert put_plan("town", NIGHTS[:1]) == 200
    assert put_plan("city", NIGHTS, IDS[-1:]) == 409
    wait_until(lambda: counts("scheduled") == [len(IDS)], 60)

# A restart repeats nothing. The pole has no dusk, so the second night can't begin yet.
with running(SLOWEST, "512M"):
    put_segments(IDS, latitude=90)
    assert put_plan("town", NIGHTS) == 200
    assert counts("no_dusk") == [0, len(IDS)]

    # Plans for later nights take no more room than rollouts could.
    days = 10
    while (status := put_plan(f"later-{days}", [night_after(days)])) == 200:
        days += 1
    assert status == 507 and days > 100, (status, days)
    listed = call("GET", "/plans?limit=1000")["plans"]
    assert len(listed) == days - 10 + 1 and listed[-1]["name"] == "town"

    # The corrections use the kept room, so there's none to spare even once memory has settled.
    for level in [60, 70]:
        set_minimum("arterial", level)
        expect_nights_at(level, NIGHTS[:1])
    put_segments(IDS, latitude=10)
    time.sleep(7)
    assert counts("waiting") == [0, len(IDS)]

    for plan in listed[:-1]:
        call("DELETE", f"/plans/{plan['name']}", status=204)
    wait_until(lambda: counts("scheduled") == [len(IDS)] * 2, 60)
    assert nights_at(70, NIGHTS) == set(NIGHTS)
    made = [(it["night"], it["plan"], it["planned"]) for it in reversed(all_rollouts())]
    assert made == [(night, "town", len(IDS)) for night in [NIGHTS[0]] * 3 + [NIGHTS[1]]]

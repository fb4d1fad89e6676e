#!/usr/bin/env python3
"""Runs the largest plans through the built server, until they've used up all but the kept room."""
import time
from harness import STEPS, all_rollouts, call, night_after, nights_at, send, start, wait_until

IDS = [f"{n:064}" for n in range(10_000)]
NIGHTS = [night_after(0), night_after(1)]  # These stay near if midnight comes during the test.


def put_plan(name, nights, ids=IDS):
    plan = {"profile": "saver", "segments": ids, "first_night": nights[0], "last_night": nights[-1]}
    return send("PUT", f"/plans/{name}", plan)[0]


def counts(field):
    return [night[field] for night in call("GET", "/plans/town")["nights"]]


def put_segments(latitude):
    place = {"latitude": latitude, "longitude": 0, "class": "arterial", "has_crossing": True}
    call("POST", "/segments", {"segments": [{"id": name, **place} for name in IDS]}, 204)


# At one request a minute, hardly a job finishes to make room.
server = start(1, STET_MEMORY="512M")
try:
    call("PUT", "/classes/arterial", {"safety_minimum": 50})
    call("PUT", "/profiles/saver", {"steps": STEPS})
    put_segments(10)
    assert put_plan("town", NIGHTS, IDS + ["one-too-many"]) == 400
    assert put_plan("town", NIGHTS[:1]) == 200
    assert put_plan("city", NIGHTS, IDS[-1:]) == 409
    wait_until(lambda: counts("scheduled") == [len(IDS)], 60)

    # A restart repeats nothing. The pole has no dusk, so the second night can't begin yet.
    server.kill()
    server.wait()
    server = start(1, STET_MEMORY="512M")
    put_segments(90)
    assert put_plan("town", NIGHTS) == 200
    assert counts("no_dusk") == [0, len(IDS)]

    # Plans for later nights take no more room than rollouts could.
    days = 10
    while (status := put_plan(f"later-{days}", [night_after(days)])) == 200:
        days += 1
    assert status == 507 and days > 100, (status, days)
    listed = call("GET", "/plans?limit=1000")["plans"]
    assert len(listed) == days - 10 + 1 and listed[-1]["name"] == "town"

    # The corrections use the kept room, so there's none to spare even once memory has settled.
    for level in [60, 70]:
        call("PUT", "/classes/arterial", {"safety_minimum": level})
        wait_until(lambda: nights_at(level, NIGHTS[:1]), 60)
    put_segments(10)
    time.sleep(7)
    assert counts("waiting") == [0, len(IDS)]

    for plan in listed[:-1]:
        call("DELETE", f"/plans/{plan['name']}", status=204)
    wait_until(lambda: counts("scheduled") == [len(IDS)] * 2, 60)
    assert nights_at(70, NIGHTS) == set(NIGHTS)
    made = [(it["night"], it["plan"], it["planned"]) for it in reversed(all_rollouts())]
    assert made == [(night, "town", len(IDS)) for night in [NIGHTS[0]] * 3 + [NIGHTS[1]]]
finally:
    server.kill()
    server.wait()

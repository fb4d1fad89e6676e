#!/usr/bin/env python3
"""Fills the built server with a year of nights, and then keeps raising their crossings' minimum."""
from harness import (
    call, check_corrected_or_shown, count_awaiting, night_after, nights_at, send, start, wait_until
)

IDS = [f"s{n}" for n in range(2000)]
STEPS = [{"minutes_after_dusk": 60 * n, "level": 40} for n in range(4)]

server = start(600, STET_MEMORY="512M")
try:
    call("PUT", "/classes/arterial", {"safety_minimum": 50})
    call("PUT", "/profiles/saver", {"steps": STEPS})
    place = {"latitude": 51.5, "longitude": 0, "class": "arterial", "has_crossing": True}
    call("POST", "/segments", {"segments": [{"id": name, **place} for name in IDS]}, 204)

    nights = []
    while True:
        rollout = {"profile": "saver", "night": night_after(len(nights)), "segments": IDS}
        if (status := send("POST", "/rollouts", rollout)[0]) != 201:
            break
        nights.append(rollout["night"])
    assert status == 507 and len(nights) > 300, (status, len(nights))

    for level in [60, 70, 80, 90]:
        call("PUT", "/classes/arterial", {"safety_minimum": level})
        wait_until(lambda: len(nights_at(level, nights[:2])) == 2, seconds=60)
        check_corrected_or_shown(level, nights)
    assert count_awaiting() > 0
    server.terminate()
    assert server.wait(30) == 0

    server = start(600, STET_MEMORY="2G")
    wait_until(lambda: count_awaiting() == 0)
    assert nights_at(90, nights) == set(nights)
finally:
    server.kill()
    server.wait()

#!/usr/bin/env python3
"""Runs the largest rollout through the built server, with a kill and a SIGTERM on the way."""
from harness import NIGHT, STEPS, call, pushes, start, wait_until

IDS = [f"{n:064}" for n in range(10_000)]
CROSSINGS = set(IDS[::10])


def confirmed():
    ids, cursor = set(), ""
    while cursor is not None:
        page = call("GET", f"/rollouts/1/segments?status=confirmed&limit=1000&from={cursor}")
        ids |= {segment["id"] for segment in page["segments"]}
        cursor = page.get("next")
    return ids


def segment(n, name):
    place = {"latitude": 51.4 + n / 50_000, "longitude": -0.3 + n / 25_000}
    return {"id": name, **place, "class": "arterial", "has_crossing": name in CROSSINGS}


server = start(60_000)
try:
    call("PUT", "/classes/arterial", {"safety_minimum": 50})
    call("PUT", "/profiles/saver", {"steps": STEPS})
    call("POST", "/segments", {"segments": [segment(n, name) for n, name in enumerate(IDS)]}, 204)
    rollout = {"profile": "saver", "night": NIGHT, "segments": IDS}
    call("POST", "/rollouts", rollout | {"segments": IDS + ["one-too-many"]}, 400)
    assert call("POST", "/rollouts", rollout, 201)["planned"] == len(IDS)

    wait_until(lambda: len(pushes) >= 3000)
    server.kill()
    server.wait()

    # At one request a minute nothing is pushed yet, so this shows what outlasted the kill.
    server = start(1)
    unconfirmed = set(IDS) - confirmed()
    assert 0 < len(unconfirmed) < len(IDS)
    server.terminate()
    assert server.wait(30) == 0

    pushes.clear()
    server = start(60_000)
    wait_until(lambda: len(pushes) >= 2000)
    server.terminate()
    assert server.wait(30) == 0

    server = start(60_000)
    wait_until(lambda: call("GET", "/rollouts/1")["confirmed"] == len(IDS))
    assert sorted(name for _, name, _ in pushes) == sorted(unconfirmed)
    assert all(lowest == (50 if name in CROSSINGS else 6) for _, name, lowest in pushes)

    pushes.clear()
    call("PUT", "/classes/arterial", {"safety_minimum": 70})
    wait_until(lambda: len(pushes) >= len(CROSSINGS))
    assert sorted(pushes) == [(2, name, 70) for name in sorted(CROSSINGS)]

    call("POST", "/rollouts", rollout | {"night": "2001-01-01"}, 201)
    call("DELETE", "/rollouts/3", status=204)
finally:
    server.kill()
    server.wait()

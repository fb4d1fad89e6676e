#!/usr/bin/env python3
"""Fills the built server's memory with rollouts, and then makes a confirmed schedule too dark."""
from harness import NIGHT, STEPS, call, pushes, send, start, wait_until

MEMORY = "128M"
IDS = [f"{n:064}" for n in range(2000)]
CROSSINGS = IDS[:10]


def put_segments(ids, has_crossing):
    place = {"latitude": 51.5, "longitude": 0, "class": "arterial", "has_crossing": has_crossing}
    call("POST", "/segments", {"segments": [{"id": name, **place} for name in ids]}, 204)


def fill():
    """Starts ever smaller rollouts for a past night, until there's no room for even one segment."""
    for size in [2000, 200, 20, 1]:
        rollout = {"profile": "saver", "night": "2001-01-01", "segments": IDS[-size:]}
        while (status := send("POST", "/rollouts", rollout)[0]) == 201:
            pass
    assert status == 507, status


def corrections():
    return [it for it in call("GET", "/rollouts")["rollouts"] if "corrects" in it]


server = start(60_000, STET_MEMORY=MEMORY)
try:
    call("PUT", "/classes/arterial", {"safety_minimum": 50})
    call("PUT", "/profiles/saver", {"steps": STEPS})
    put_segments(IDS, False)
    call("POST", "/rollouts", {"profile": "saver", "night": NIGHT, "segments": CROSSINGS}, 201)
    wait_until(lambda: call("GET", "/rollouts/1")["confirmed"] == len(CROSSINGS))
    server.terminate()
    assert server.wait(30) == 0

    # At one request a minute, no finished job makes room.
    server = start(1, STET_MEMORY=MEMORY)
    fill()
    put_segments(CROSSINGS, True)
    wait_until(lambda: len(corrections()) == 1, seconds=20)
    fill()
    call("PUT", "/classes/arterial", {"safety_minimum": 70})
    wait_until(lambda: len(corrections()) == 2, seconds=20)
    latest = corrections()[0]["id"]
    server.terminate()
    assert server.wait(30) == 0

    pushes.clear()
    server = start(60_000, STET_MEMORY=MEMORY)
    wait_until(lambda: call("GET", f"/rollouts/{latest}")["confirmed"] == len(CROSSINGS))
    sent = sorted(push for push in pushes if push[1] in CROSSINGS)
    assert sent == [(latest, name, 70) for name in CROSSINGS]
finally:
    server.kill()
    server.wait()

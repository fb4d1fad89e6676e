#!/usr/bin/env python3
"""Cancels the largest rollouts in the built server, as they're pushed and when memory is full."""
import time
from harness import NIGHT, STEPS, call, night_after, pushes, send, start, wait_until

IDS = [f"{n:064}" for n in range(10_000)]


def roll_out(night, ids=IDS):
    return send("POST", "/rollouts", {"profile": "saver", "night": night, "segments": ids})[0]


def cancel(rollout):
    progress = call("POST", f"/rollouts/{rollout}/cancel")
    assert progress["pending"] == 0, progress
    assert progress["confirmed"] + progress["canceled"] == len(IDS), progress


def sent(rollout):
    return sorted(name for of, name, _ in pushes if of == rollout)


def listed(rollout, status):
    ids, cursor = [], ""
    while cursor is not None:
        page = call("GET", f"/rollouts/{rollout}/segments?status={status}&limit=1000&from={cursor}")
        ids += [segment["id"] for segment in page["segments"]]
        cursor = page.get("next")
    return ids


server = start(600, STET_MEMORY="512M")
try:
    call("PUT", "/classes/arterial", {"safety_minimum": 50})
    call("PUT", "/profiles/saver", {"steps": STEPS})
    place = {"latitude": 51.5, "longitude": 0, "class": "arterial"}
    segments = [{"id": name, **place, "has_crossing": name == IDS[-1]} for name in IDS]
    call("POST", "/segments", {"segments": segments}, 204)

    assert roll_out(night_after(365)) == 201
    wait_until(lambda: len(pushes) >= 30)
    cancel(1)
    time.sleep(1)  # Those on their way arrive in this time. Those in line would take seven.
    arrived = sent(1)

    # This one is in line behind what's left of the first.
    assert roll_out(night_after(365), IDS[:1]) == 201
    wait_until(lambda: call("GET", "/rollouts/2")["confirmed"] == 1, 60)
    assert sent(1) == arrived == listed(1, "confirmed")
    assert sorted(listed(1, "canceled") + sent(1)) == IDS
    server.terminate()
    assert server.wait(30) == 0

    # At one request a minute, hardly a job finishes to make room.
    server = start(1, STET_MEMORY="512M")
    for night in [night_after(-7), NIGHT, NIGHT]:
        assert roll_out(night) == 201
    last = 5
    while roll_out(night_after(30)) == 201:
        last += 1
    server.terminate()
    assert server.wait(30) == 0

    # With this much, the kept room is used up, and so is the store's reserve for small changes.
    server = start(1, STET_MEMORY="220M")
    more = [segment | {"id": f"more-{n}"} for n, segment in enumerate(segments[:100])]
    call("POST", "/segments", {"segments": more}, 507)
    for rollout in reversed(range(3, last + 1)):
        cancel(rollout)
    server.kill()
    server.wait()

    pushes.clear()
    server = start(60_000, STET_MEMORY="1G")
    assert roll_out(night_after(30), IDS[:1]) == 201
    wait_until(lambda: pushes, 60)
    time.sleep(3)
    assert pushes == [(last + 1, IDS[0], 6)], pushes[:5]
finally:
    server.kill()
    server.wait()

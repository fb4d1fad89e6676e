#!/usr/bin/env python3
"""Fills the built server with rollouts, and checks that it can still keep every crossing safe."""
from harness import NIGHT, STEPS, call, lowest_level, pushes, send, start, wait_until

MEMORY = "512M"
IDS = [f"{n:064}" for n in range(10_000)]
FEW = IDS[:10]


def put_segments(ids, has_crossing, road_class="arterial"):
    place = {"latitude": 51.5, "longitude": 0, "class": road_class, "has_crossing": has_crossing}
    call("POST", "/segments", {"segments": [{"id": name, **place} for name in ids]}, 204)


def rollout(ids, night=NIGHT):
    return {"profile": "saver", "night": night, "segments": ids}


def fill():
    """Starts ever smaller rollouts for a past night, until there's no room for even one segment."""
    for size in [9000, 1000, 100, 10, 1]:
        while (status := send("POST", "/rollouts", rollout(IDS[-size:], "2001-01-01"))[0]) == 201:
            pass
    assert status == 507, status


def expect_correction(count, level):
    """Waits for the newest rollout to raise that many segments to that level, and returns its id."""

    def newest():
        return call("GET", "/rollouts?limit=1")["rollouts"][0]

    wait_until(lambda: (it := newest())["planned"] == count and lowest_level(it) == level, 60)
    assert "corrects" in newest()
    return newest()["id"]


server = start(60_000, STET_MEMORY=MEMORY)
try:
    call("PUT", "/classes/arterial", {"safety_minimum": 50})
    call("PUT", "/classes/express", {"safety_minimum": 80})
    call("PUT", "/classes/school", {"safety_minimum": 90})
    call("PUT", "/profiles/saver", {"steps": STEPS})
    put_segments(IDS, False)
    call("POST", "/rollouts", rollout(FEW), 201)
    wait_until(lambda: call("GET", "/rollouts/1")["confirmed"] == len(FEW))
    server.terminate()
    assert server.wait(30) == 0

    # At one request a minute, hardly a job finishes to make room.
    server = start(1, STET_MEMORY=MEMORY)
    rest = IDS[len(FEW) :]
    call("POST", "/rollouts", rollout(rest), 201)
    fill()
    put_segments(FEW, True, "school")
    first_correction = expect_correction(len(FEW), 90)

    # Each way to raise a floor, for about as many segments as a rollout can have.
    fill()
    put_segments(rest, True)
    expect_correction(len(rest), 50)
    fill()
    call("PUT", "/classes/arterial", {"safety_minimum": 70})
    expect_correction(len(rest), 70)
    fill()
    put_segments(rest, True, "express")
    expect_correction(len(rest), 80)
    server.terminate()
    assert server.wait(30) == 0

    pushes.clear()
    server = start(60_000, STET_MEMORY=MEMORY)
    wait_until(lambda: call("GET", f"/rollouts/{first_correction}")["confirmed"] == len(FEW))
    sent = sorted(push for push in pushes if push[1] in FEW)
    assert sent == [(first_correction, name, 90) for name in FEW]

    # Deleting past rollouts makes room for new ones.
    for past in range(3, 11):
        call("DELETE", f"/rollouts/{past}", status=204)
    wait_until(lambda: send("POST", "/rollouts", rollout(IDS))[0] == 201, seconds=20)
finally:
    server.kill()
    server.wait()

#!/usr/bin/env python3
"""However later nights take up memory, the room that's kept for tonight holds what README.md says."""
import time
from concurrent.futures import ThreadPoolExecutor
from harness import (
    NIGHT, STEPS, all_rollouts, call, check_corrected_or_shown, night_after, nights_at, send, start,
    wait_until,
)

IDS = [f"{n:064}" for n in range(10_000)]
nights = []


def put_segments(road_class, has_crossing=True):
    place = {"latitude": 51.5, "longitude": 0, "class": road_class, "has_crossing": has_crossing}
    call("POST", "/segments", {"segments": [{"id": name, **place} for name in IDS]}, 204)


def set_minimum(road_class, level):
    call("PUT", f"/classes/{road_class}", {"safety_minimum": level})


def roll_out(days, size=len(IDS)):
    rollout = {"profile": "saver", "night": night_after(days), "segments": IDS[:size]}
    status, _ = send("POST", "/rollouts", rollout)
    assert status in (201, 507), status
    if status == 201 and days >= 0:
        nights.append(rollout["night"])
    return status == 201


def expect_tonight_at(level):
    wait_until(lambda: nights_at(level, [NIGHT]), seconds=90)
    check_corrected_or_shown(level, nights)


# At one request a minute, hardly a job finishes to make room.
server = start(1, STET_MEMORY="512M")
try:
    set_minimum("arterial", 10)
    set_minimum("express", 20)
    call("PUT", "/profiles/saver", {"steps": STEPS})
    put_segments("arterial", has_crossing=False)

    # Tonight's rollout is neither the first nor the last. Those sent together all find room at first.
    days = iter(range(3, 1000))
    for past in range(6):
        assert roll_out(-10 - past)
        assert roll_out(next(days))
    assert roll_out(0)
    list(ThreadPoolExecutor(16).map(roll_out, [next(days) for _ in range(16)]))
    for size in [1000, 100]:
        while roll_out(next(days), size):
            pass

    # Each way to raise a floor, and seven of the largest corrections in all.
    put_segments("arterial")
    expect_tonight_at(10)
    put_segments("express")
    expect_tonight_at(20)
    for level in range(30, 80, 10):
        set_minimum("express", level)
        expect_tonight_at(level)

    # Once it's used up, tonight is shown, and deleting past rollouts is all that it takes.
    while nights_at(level, [NIGHT]):
        level += 1
        set_minimum("express", level)
        deadline = time.monotonic() + 10
        wait_until(lambda: nights_at(level, [NIGHT]) or time.monotonic() > deadline)
    check_corrected_or_shown(level, nights)
    for rollout in all_rollouts():
        if rollout["night"] < NIGHT:
            call("DELETE", f"/rollouts/{rollout['id']}", status=204)
    expect_tonight_at(level)
finally:
    server.kill()
    server.wait()

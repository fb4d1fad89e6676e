#!/usr/bin/env python3
"""Cancels the largest rollouts in the built server, as they're pushed and when memory is full."""
import time
from signal import SIGTERM
from harness import (
    FASTEST, IDS, NIGHT, SLOWEST, USUAL, call, night_after, post_segments, progress, pushes,
    put_profile, roll_out, roll_out_if_room, running, segment, segments_with, set_minimum,
    wait_until,
)


def cancel(rollout):
    reply = call("POST", f"/rollouts/{rollout}/cancel")
    assert reply["pending"] == 0, reply
    assert reply["confirmed"] + reply["canceled"] == len(IDS), reply


def sent(rollout):
    return sorted(name for of, name, _ in pushes if of == rollout)


with running(USUAL, "512M", ends_with=SIGTERM):
    set_minimum("arterial", 50)
    put_profile()
    post_segments([segment(name, has_crossing=name == IDS[-1]) for name in IDS])

    roll_out(IDS, night_after(365))
    wait_until(lambda: len(pushes) >= 30)
    cancel(1)
    time.sleep(1)  # Those on their way arrive in this time. Those in line would take seven.
    arrived = sent(1)

    # This one is in line behind what's left of the first.
    roll_out(IDS[:1], night_after(365))
    wait_until(lambda: progress(2)["confirmed"] == 1, 60)
    assert sent(1) == arrived == segments_with(1, "confirmed")
    assert sorted(segments_with(1, "canceled") + sent(1)) == IDS

with running(SLOWEST, "512M", ends_with=SIGTERM):
    for night in [night_after(-7), NIGHT, NIGHT]:
        roll_out(IDS, night)
    last = 5
    while roll_out_if_room(IDS, night_after(30)):
        last += 1

# With this much, the kept room is used up, and so is the store's reserve for small changes.
with running(SLOWEST, "220M"):
    post_segments([segment(f"more-{n}", has_crossing=False) for n in range(100)], status=507)
    for rollout in reversed(range(3, last + 1)):
        cancel(rollout)

pushes.clear()
with running(FASTEST, "1G"):
    roll_out(IDS[:1], night_after(30))
    wait_until(lambda: pushes, 60)
    time.sleep(3)
    assert pushes == [(last + 1, IDS[0], 6)], pushes[:5]

#!/usr/bin/env python3
"""Runs the largest rollout through the built server, with a kill and a SIGTERM on the way."""
from signal import SIGTERM
from harness import (
    FASTEST, IDS, SLOWEST, delete_rollouts, post_segments, progress, pushes, put_profile, roll_out,
    running, segment, segments_with, set_minimum, wait_until,
)

CROSSINGS = set(IDS[::10])


def across_london(n, name):
    place = {"latitude": 51.4 + n / 50_000, "longitude": -0.3 + n / 25_000}
    return segment(name, has_crossing=name in CROSSINGS, **place)


with running(FASTEST):
    set_minimum("arterial", 50)
    put_profile()
    post_segments([across_london(n, name) for n, name in enumerate(IDS)])
    roll_out(IDS + ["one-too-many"], status=400)
    assert roll_out(IDS)["planned"] == len(IDS)
    wait_until(lambda: len(pushes) >= 3000)

# At one request a minute nothing is pushed yet, so this shows what outlasted the kill.
with running(SLOWEST, ends_with=SIGTERM):
    unconfirmed = set(IDS) - set(segments_with(1, "confirmed"))
    assert 0 < len(unconfirmed) < len(IDS)

pushes.clear()
with running(FASTEST, ends_with=SIGTERM):
    wait_until(lambda: len(pushes) >= 2000)

with running(FASTEST):
    wait_until(lambda: progress(1)["confirmed"] == len(IDS))
    assert sorted(name for _, name, _ in pushes) == sorted(unconfirmed)
    assert all(lowest == (50 if name in CROSSINGS else 6) for _, name, lowest in pushes)

    pushes.clear()
    set_minimum("arterial", 70)
    wait_until(lambda: len(pushes) >= len(CROSSINGS))
    assert sorted(pushes) == [(2, name, 70) for name in sorted(CROSSINGS)]

    roll_out(IDS, "2001-01-01")
    delete_rollouts([3])

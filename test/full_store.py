#!/usr/bin/env python3
"""Fills the built server with rollouts, and checks that it can still keep every crossing safe."""
from signal import SIGTERM
from harness import (
    FASTEST, IDS, SLOWEST, delete_rollouts, lowest_level, newest_rollout, progress, pushes,
    put_profile, put_segments, roll_out, roll_out_if_room, running, set_minimum, wait_until,
)

MEMORY = "512M"
FEW, REST = IDS[:10], IDS[10:]


def fill():
    """Starts ever smaller rollouts for a past night, until there's no room for even one segment."""
    for size in [9000, 1000, 100, 10, 1]:
        while roll_out_if_room(IDS[-size:], "2001-01-01"):
            pass


def expect_correction(count, level):
    """Waits for the newest rollout to raise that many segments to that level. Returns its id."""
    wait_until(
        lambda: (it := newest_rollout())["planned"] == count and lowest_level(it) == level, 60
    )
    assert "corrects" in newest_rollout()
    return newest_rollout()["id"]


with running(FASTEST, MEMORY, ends_with=SIGTERM):
    set_minimum("arterial", 50)
    set_minimum("express", 80)
    set_minimum("school", 90)
    put_profile()
    put_segments(IDS, has_crossing=False)
    roll_out(FEW)
    wait_until(lambda: progress(1)["confirmed"] == len(FEW))

with running(SLOWEST, MEMORY, ends_with=SIGTERM):
    roll_out(REST)
    fill()
    put_segments(FEW, road_class="school")
    first_correction = expect_correction(len(FEW), 90)

    # Each way to raise a floor, for about as many segments as a rollout can have.
    fill()
    put_segments(REST)
    expect_correction(len(REST), 50)
    fill()
    set_minimum("arterial", 70)
    expect_correction(len(REST), 70)
    fill()
    put_segments(REST, road_class="express")
    expect_correction(len(REST), 80)

pushes.clear()
with running(FASTEST, MEMORY):
    wait_until(lambda: progress(first_correction)["confirmed"] == len(FEW))
    sent = sorted(push for push in pushes if push[1] in FEW)
    assert sent == [(first_correction, name, 90) for name in FEW]

    # Deleting past rollouts makes room for new ones.
    delete_rollouts(range(3, 11))
    wait_until(lambda: roll_out_if_room(IDS), seconds=20)

#!/usr/bin/env python3
"""However later nights take up memory, the room that's kept for tonight holds what README.md says."""
from concurrent.futures import ThreadPoolExecutor
from harness import (
    IDS, NIGHT, SLOWEST, all_rollouts, check_corrected_or_shown, delete_rollouts, expect_nights_at,
    night_after, put_profile, put_segments, roll_out_if_room, running, set_minimum,
    use_up_kept_room,
)

nights = []  # those that have been rolled out, and aren't over


def add_night(days, size=len(IDS)):
    rollout = roll_out_if_room(IDS[:size], night_after(days))
    if rollout and days >= 0:
        nights.append(rollout["night"])
    return rollout


def expect_tonight_first(level):
    expect_nights_at(level, [NIGHT], seconds=90)
    check_corrected_or_shown(level, nights)


with running(SLOWEST, "512M"):
    set_minimum("arterial", 10)
    set_minimum("express", 20)
    put_profile()
    put_segments(IDS, has_crossing=False)

    # Tonight's rollout is neither the first nor the last. Those sent together all find room at first.
    days = iter(range(3, 1000))
    for past in range(6):
        assert add_night(-10 - past)
        assert add_night(next(days))
    assert add_night(0)
    list(ThreadPoolExecutor(16).map(add_night, [next(days) for _ in range(16)]))
    for size in [1000, 100]:
        while add_night(next(days), size):
            pass

    # Each way to raise a floor, and seven of the largest corrections in all.
    put_segments(IDS)
    expect_tonight_first(10)
    put_segments(IDS, road_class="express")
    expect_tonight_first(20)
    for level in range(30, 80, 10):
        set_minimum("express", level)
        expect_tonight_first(level)

    # Once it's used up, tonight is shown, and deleting past rollouts is all that it takes.
    level = use_up_kept_room("express", level)
    check_corrected_or_shown(level, nights)
    delete_rollouts(it["id"] for it in all_rollouts() if it["night"] < NIGHT)
    expect_tonight_first(level)

#!/usr/bin/env python3
"""Fills the built server with a year of nights, and then keeps raising their crossings' minimum."""
from signal import SIGTERM
from harness import (
    USUAL, check_corrected_or_shown, count_awaiting, expect_nights_at, night_after, nights_at,
    put_profile, put_segments, roll_out_if_room, running, set_minimum, wait_until,
)

CROSSINGS = [f"s{n}" for n in range(2000)]

with running(USUAL, "512M", ends_with=SIGTERM):
    set_minimum("arterial", 50)
    put_profile([{"minutes_after_dusk": 60 * n, "level": 40} for n in range(4)])
    put_segments(CROSSINGS)

    nights = []
    while rollout := roll_out_if_room(CROSSINGS, night_after(len(nights))):
        nights.append(rollout["night"])
    assert len(nights) > 300, len(nights)

    for level in [60, 70, 80, 90]:
        set_minimum("arterial", level)
        expect_nights_at(level, nights[:2])
        check_corrected_or_shown(level, nights)
    assert count_awaiting() > 0

with running(USUAL, "2G"):
    wait_until(lambda: count_awaiting() == 0)
    assert nights_at(90, nights) == set(nights)

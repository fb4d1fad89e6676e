#!/usr/bin/env python3
"""Restarts the built server with too little memory, and does what README.md says will help."""
from signal import SIGTERM
from harness import (
    IDS, NIGHT, SLOWEST, call, delete_rollouts, expect_nights_at, fill_with_past_nights,
    night_after, put_segments, roll_out_dim_crossings, running, set_minimum,
)

with running(SLOWEST, "512M", ends_with=SIGTERM):
    roll_out_dim_crossings(IDS, "arterial")
    set_minimum("school", 90)
    plan = {"profile": "saver", "segments": IDS[:1], "first_night": night_after(9)}
    call("PUT", "/plans/town", plan)
    past = fill_with_past_nights()
    delete_rollouts(past[:2], with_keys=True)

with running(SLOWEST, "220M"):
    for level in range(50, 60):
        set_minimum("arterial", level, key=f"rise-{level}")
    put_segments(IDS[-1:], road_class="school", key="move")
    call("DELETE", "/plans/town", status=204, key="end-town")
    delete_rollouts(past[2:], with_keys=True)
    expect_nights_at(level, [NIGHT])

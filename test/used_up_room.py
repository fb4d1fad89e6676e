#!/usr/bin/env python3
"""Uses up the kept room, and then deletes past rollouts whose pushes are all still pending."""
from harness import (
    IDS, NIGHT, SLOWEST, delete_rollouts, expect_nights_at, fill_with_past_nights,
    roll_out_dim_crossings, running, use_up_kept_room,
)

with running(SLOWEST, "512M"):
    roll_out_dim_crossings(IDS, "arterial")
    roll_out_dim_crossings([f"other-{n}" for n in range(10_000)], "express")
    past = fill_with_past_nights()
    level = use_up_kept_room("express", 40, with_keys=True)
    delete_rollouts(past, with_keys=True)
    expect_nights_at(level, [NIGHT])

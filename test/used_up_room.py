#!/usr/bin/env python3
"""Uses up the kept room, and then deletes past rollouts whose pushes are all still pending."""
import time
from harness import NIGHT, nights_at, start, wait_until
from past_rollouts import IDS, delete, expect_tonight_at, fill, set_up_tonight, set_minimum

# At one request a minute, hardly a job finishes to make room.
server = start(1, STET_MEMORY="512M")
try:
    set_up_tonight(IDS, "arterial")
    set_up_tonight([f"other-{n}" for n in range(10_000)], "express")
    past = fill()

    level = 40
    while nights_at(level, [NIGHT]):
        level += 1
        set_minimum("express", level, key=f"rise-{level}")
        deadline = time.monotonic() + 10
        wait_until(lambda: nights_at(level, [NIGHT]) or time.monotonic() > deadline)

    delete(past)
    expect_tonight_at(level)
finally:
    server.kill()
    server.wait()

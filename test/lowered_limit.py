#!/usr/bin/env python3
"""Restarts the built server with too little memory, and does what README.md says will help."""
from harness import call, night_after, start
from past_rollouts import (
    IDS, delete, expect_tonight_at, fill, set_up_tonight, put_crossings, set_minimum
)

# At one request a minute, hardly a job finishes to make room.
server = start(1, STET_MEMORY="512M")
try:
    set_up_tonight(IDS, "arterial")
    set_minimum("school", 90)
    call("PUT", "/plans/town", {"profile": "dim", "segments": IDS[:1], "first_night": night_after(9)})
    past = fill()
    delete(past[:2])
    server.terminate()
    assert server.wait(30) == 0

    server = start(1, STET_MEMORY="220M")
    for level in range(50, 60):
        set_minimum("arterial", level, key=f"rise-{level}")
    put_crossings(IDS[-1:], "school", key="move")
    call("DELETE", "/plans/town", status=204, key="end-town")
    delete(past[2:])
    expect_tonight_at(level)
finally:
    server.kill()
    server.wait()

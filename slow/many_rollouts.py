#!/usr/bin/env python3
"""Plans 300 streets for a year, a rollout at a time, and then raises their floors in each way.

It takes a few minutes, so the gate leaves it out. Run it by hand after `stet build`."""
import http.client
import json
import os
import pathlib
import sys
import tempfile
import time
from concurrent.futures import ThreadPoolExecutor

PROJECT = pathlib.Path(__file__).resolve().parents[1]
sys.path.append(str(PROJECT / "test"))
from harness import (
    NIGHT, TOKEN, USUAL, call, count_awaiting, newest_rollout, night_after, progress, put_profile,
    put_segments, rollout_of, running, send, set_minimum, wait_until,
)

PORT = os.environ.setdefault("PORT", "8099")
os.environ.setdefault("URL", f"http://127.0.0.1:{PORT}")
os.environ.setdefault("PROGRAM", str(PROJECT / "tmp/main"))
folder = tempfile.TemporaryDirectory()
os.chdir(folder.name)

STREETS = [[f"s{street}-{n}" for n in range(4)] for street in range(300)]
CROSSINGS = sum(STREETS, [])
SAVER = [{"minutes_after_dusk": 120, "level": 70}, {"minutes_after_dusk": 300, "level": 40}]


def roll_out_year(ids):
    """It keeps one connection, since there are too many requests to open one for each."""
    connection = http.client.HTTPConnection("127.0.0.1", int(PORT))
    headers = {"authorization": f"Bearer {TOKEN}", "content-type": "application/json"}
    for days in range(365):
        rollout = rollout_of(ids, night_after(days))
        connection.request("POST", "/rollouts", json.dumps(rollout).encode(), headers)
        reply = connection.getresponse()
        text = reply.read()
        assert reply.status == 201, text


def expect_tonight_corrected(ids, levels, raise_floor):
    """Checks that those segments have a correction with those levels within a minute."""
    rollout = newest_rollout()["id"]
    began = time.monotonic()
    raise_floor()
    left = set(ids)
    while left:
        rollout += 1
        wait_until(lambda: send("GET", f"/rollouts/{rollout}")[0] == 200, 60)
        if progress(rollout)["night"] == NIGHT:
            for push in call("GET", f"/rollouts/{rollout}/segments")["segments"]:
                assert [switch["level"] for switch in push["switches"]] == levels, push
                left.remove(push["id"])
        assert time.monotonic() - began < 60, len(left)
    print(f"{len(ids)} corrected in {time.monotonic() - began:.1f} s")


with running(USUAL, "2G"):
    set_minimum("arterial", 30)
    set_minimum("unused", 30)
    put_profile(SAVER)
    put_segments(CROSSINGS)
    put_segments(["lane"], has_crossing=False)
    list(ThreadPoolExecutor(8).map(roll_out_year, STREETS + [["lane"]]))

    expect_tonight_corrected(CROSSINGS, [70, 45], lambda: set_minimum("arterial", 45))
    wait_until(lambda: count_awaiting() == 0, 600)
    expect_tonight_corrected(CROSSINGS, [70, 60], lambda: set_minimum("arterial", 60))

    # These come while the later nights are still being corrected.
    set_minimum("unused", 60)
    expect_tonight_corrected(["lane"], [70, 60], lambda: put_segments(["lane"]))
    wait_until(lambda: count_awaiting() == 0, 600)
    assert newest_rollout()["id"] == (3 * len(STREETS) + 2) * 365

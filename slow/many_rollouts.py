#!/usr/bin/env python3
"""Plans 300 streets for a year, a rollout at a time, and then raises their floors in each way.

It takes a few minutes, so the gate leaves it out. Run it by hand after `stet build`."""
import http.client
import json
import os
import pathlib
import sys
import tempfile
import time
from concurrent.futures import ThreadPoolExecutor

PROJECT = pathlib.Path(__file__).resolve().parents[1]
sys.path.append(str(PROJECT / "test"))
from harness import NIGHT, TOKEN, call, count_awaiting, night_after, send, start, wait_until

PORT = os.environ.setdefault("PORT", "8099")
os.environ.setdefault("URL", f"http://127.0.0.1:{PORT}")
os.environ.setdefault("PROGRAM", str(PROJECT / "tmp/main"))
folder = tempfile.TemporaryDirectory()
os.chdir(folder.name)

STREETS = [[f"s{street}-{n}" for n in range(4)] for street in range(300)]
CROSSINGS = sum(STREETS, [])
SAVER = [{"minutes_after_dusk": 120, "level": 70}, {"minutes_after_dusk": 300, "level": 40}]


def put_segments(ids, has_crossing):
    place = {"latitude": 51.5, "longitude": 0, "class": "arterial", "has_crossing": has_crossing}
    call("POST", "/segments", {"segments": [{"id": name, **place} for name in ids]}, 204)


def set_minimum(road_class, level):
    call("PUT", f"/classes/{road_class}", {"safety_minimum": level})


def roll_out_year(ids):
    connection = http.client.HTTPConnection("127.0.0.1", int(PORT))
    headers = {"authorization": f"Bearer {TOKEN}", "content-type": "application/json"}
    for days in range(365):
        rollout = {"profile": "saver", "night": night_after(days), "segments": ids}
        connection.request("POST", "/rollouts", json.dumps(rollout).encode(), headers)
        reply = connection.getresponse()
        text = reply.read()
        assert reply.status == 201, text


def expect_tonight_corrected(ids, levels, raise_floor):
    """Checks that those segments have a correction with those levels within a minute."""
    rollout = call("GET", "/rollouts?limit=1")["rollouts"][0]["id"]
    began = time.monotonic()
    raise_floor()
    left = set(ids)
    while left:
        rollout += 1
        wait_until(lambda: send("GET", f"/rollouts/{rollout}")[0] == 200, 60)
        if call("GET", f"/rollouts/{rollout}")["night"] == NIGHT:
            for push in call("GET", f"/rollouts/{rollout}/segments")["segments"]:
                assert [switch["level"] for switch in push["switches"]] == levels, push
                left.remove(push["id"])
        assert time.monotonic() - began < 60, len(left)
    print(f"{len(ids)} corrected in {time.monotonic() - began:.1f} s")


server = start(600, STET_MEMORY="2G")
try:
    set_minimum("arterial", 30)
    set_minimum("unused", 30)
    call("PUT", "/profiles/saver", {"steps": SAVER})
    put_segments(CROSSINGS, True)
    put_segments(["lane"], False)
    list(ThreadPoolExecutor(8).map(roll_out_year, STREETS + [["lane"]]))

    expect_tonight_corrected(CROSSINGS, [70, 45], lambda: set_minimum("arterial", 45))
    wait_until(lambda: count_awaiting() == 0, 600)
    expect_tonight_corrected(CROSSINGS, [70, 60], lambda: set_minimum("arterial", 60))

    # These come while the later nights are still being corrected.
    set_minimum("unused", 60)
    expect_tonight_corrected(["lane"], [70, 60], lambda: put_segments(["lane"], True))
    wait_until(lambda: count_awaiting() == 0, 600)
    assert call("GET", "/rollouts?limit=1")["rollouts"][0]["id"] == (3 * len(STREETS) + 2) * 365
finally:
    server.kill()
    server.wait()

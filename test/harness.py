"""What the scripts in test/ and slow/ share: a gateway that confirms every push, the built server,
and the calls to it."""
import contextlib
import datetime
import http.server
import json
import os
import signal
import subprocess
import threading
import time
import urllib.error
import urllib.request
from urllib.parse import urlencode

TOKEN = "ann-0123456789abcdef"
NIGHT = time.strftime("%Y-%m-%d", time.gmtime())

# The most segments that a request may name, with the longest ids.
IDS = [f"{n:064}" for n in range(10_000)]

# The longest profile. Its last level is 6.
STEPS = [{"minutes_after_dusk": 30 * n, "level": 100 - 2 * n} for n in range(48)]

# The gateway's limit, in requests a minute. At the slowest, hardly a job finishes to make room.
SLOWEST, USUAL, FASTEST = 1, 600, 60_000

pushes = []  # (rollout, segment, lowest level), in order of arrival


class Gateway(http.server.BaseHTTPRequestHandler):
    protocol_version = "HTTP/1.1"
    disable_nagle_algorithm = True

    def do_PUT(self):
        body = self.rfile.read(int(self.headers["content-length"]))
        message = json.loads(body)
        assert self.headers["authorization"] == "Bearer [REDACTED]"
        lowest = min(switch["level"] for switch in message["switches"])
        pushes.append((message["rollout"], message["segment"], lowest))
        self.send_response(200)
        self.send_header("content-length", str(len(body)))
        self.end_headers()
        self.wfile.write(body)

    def log_message(self, *_):
        pass


class GatewayServer(http.server.ThreadingHTTPServer):
    request_queue_size = 512

    def handle_error(self, *_):
        pass  # A kill resets connections. Any other error leaves a push unconfirmed.


@contextlib.contextmanager
def running(per_minute, memory=None, ends_with=signal.SIGKILL):
    """Runs the server for a `with` block. After a SIGTERM, it has to exit cleanly."""
    settings = {
        "ENGINEER_TOKENS": f"ann:{TOKEN}",
        "GATEWAY_URL": f"http://127.0.0.1:{gateway.server_port}",
        "GATEWAY_TOKEN": "[REDACTED]",
        "GATEWAY_REQUESTS_PER_MINUTE": str(per_minute),
    }
    if memory:
        settings["STET_MEMORY"] = memory
    with open("server.log", "a") as log:
        process = subprocess.Popen(
            [os.environ["PROGRAM"]], env=os.environ | settings, stdout=subprocess.PIPE, stderr=log
        )
    try:
        assert process.stdout.readline().startswith(b"ready"), open("server.log").read()[-2000:]
        yield
        if ends_with == signal.SIGTERM:
            process.terminate()
            assert process.wait(30) == 0
    finally:
        process.kill()
        process.wait()


def send(method, path, body=None, key=None):
    headers = {"authorization": f"Bearer {TOKEN}", "content-type": "application/json"}
    if key:
        headers["idempotency-key"] = key
    request = urllib.request.Request(
        os.environ["URL"] + path,
        method=method,
        data=body and json.dumps(body).encode(),
        headers=headers,
    )
    try:
        reply = urllib.request.urlopen(request, timeout=60)
    except urllib.error.HTTPError as refusal:
        reply = refusal
    text = reply.read()
    return reply.status, json.loads(text) if text else None


def call(method, path, body=None, status=200, key=None):
    got, reply = send(method, path, body, key)
    assert got == status, (method, path, got, str(reply)[:200])
    return reply


def night_after(days):
    return str(datetime.date.fromisoformat(NIGHT) + datetime.timedelta(days))


def set_minimum(road_class, level, key=None):
    call("PUT", f"/classes/{road_class}", {"safety_minimum": level}, key=key)


def put_profile(steps=STEPS):
    call("PUT", "/profiles/saver", {"steps": steps})


def segment(name, road_class="arterial", has_crossing=True, latitude=51.5, longitude=0):
    place = {"latitude": latitude, "longitude": longitude}
    return {"id": name, **place, "class": road_class, "has_crossing": has_crossing}


def post_segments(segments, status=204, key=None):
    call("POST", "/segments", {"segments": segments}, status, key)


def put_segments(ids, key=None, **fields):
    """Saves segments that differ only in their ids. `fields` are as for `segment`."""
    post_segments([segment(name, **fields) for name in ids], key=key)


def rollout_of(ids, night=NIGHT):
    return {"profile": "saver", "night": night, "segments": ids}


def roll_out(ids, night=NIGHT, status=201):
    return call("POST", "/rollouts", rollout_of(ids, night), status)


def roll_out_if_room(ids, night=NIGHT):
    """Returns the rollout's progress, or None if there's no room for it."""
    status, reply = send("POST", "/rollouts", rollout_of(ids, night))
    assert status == 201 or (status, reply["error"]) == (507, "no_room"), (status, reply)
    return reply if status == 201 else None


def progress(rollout):
    return call("GET", f"/rollouts/{rollout}")


def newest_rollout():
    return call("GET", "/rollouts?limit=1")["rollouts"][0]


def all_pages(path, field, **query):
    items, cursor = [], ""
    while cursor is not None:
        page = call("GET", f"{path}?{urlencode(query | {'limit': 1000, 'from': cursor})}")
        items += page[field]
        cursor = page.get("next")
    return items


def all_rollouts():
    """Returns every rollout's progress, newest first."""
    return all_pages("/rollouts", "rollouts")


def segments_with(rollout, status):
    listed = all_pages(f"/rollouts/{rollout}/segments", "segments", status=status)
    return [it["id"] for it in listed]


def lowest_level(rollout):
    """Returns the lowest level that a rollout plans for its first segment."""
    [first] = call("GET", f"/rollouts/{rollout['id']}/segments?limit=1")["segments"]
    return min(switch["level"] for switch in first["switches"])


def nights_at(level, among):
    """Returns which of those nights have a latest rollout that dims just as far as that level."""
    latest = {it["night"]: it for it in reversed(all_rollouts())}
    return {night for night in among if lowest_level(latest[night]) == level}


def expect_nights_at(level, nights, seconds=60):
    wait_until(lambda: nights_at(level, nights) == set(nights), seconds)


def check_corrected_or_shown(level, nights):
    """Checks that each night is either at that level, or shown as awaiting correction."""

    def awaiting():
        return [it["night"] for it in all_rollouts() if it["awaits_correction"]]

    def settled():
        shown = awaiting()
        corrected = nights_at(level, nights)
        count = count_awaiting()
        assert corrected | set(shown) >= set(nights)
        if awaiting() != shown:
            return False
        assert count == len(shown)
        return set(shown) == set(nights) - corrected  # Others are shown until they're looked at.

    wait_until(settled)


def count_awaiting():
    return call("GET", "/rollouts?limit=1")["awaiting_correction"]


def roll_out_dim_crossings(ids, road_class):
    """Rolls out 48 steps of 40% for tonight, to new crossings whose minimum is 30."""
    put_profile([step | {"level": 40} for step in STEPS])
    set_minimum(road_class, 30)
    put_segments(ids, road_class=road_class)
    roll_out(ids)


def fill_with_past_nights():
    """Rolls out past nights until there's no room, and returns those rollouts' ids."""
    past = []
    while rollout := roll_out_if_room(IDS, night_after(-5 - len(past))):
        past.append(rollout["id"])
    return past


def use_up_kept_room(road_class, level, with_keys=False):
    """Raises a minimum from `level` until tonight isn't corrected, and returns its last level."""
    while nights_at(level, [NIGHT]):
        level += 1
        set_minimum(road_class, level, key=f"rise-{level}" if with_keys else None)
        deadline = time.monotonic() + 10
        wait_until(lambda: nights_at(level, [NIGHT]) or time.monotonic() > deadline)
    return level


def delete_rollouts(ids, with_keys=False):
    """With `with_keys`, every other request has an idempotency key."""
    for n, rollout in enumerate(ids):
        key = f"end-{rollout}" if with_keys and n % 2 == 0 else None
        call("DELETE", f"/rollouts/{rollout}", status=204, key=key)
        call("GET", f"/rollouts/{rollout}", status=404)


def wait_until(condition, seconds=180):
    deadline = time.monotonic() + seconds
    while not condition():
        assert time.monotonic() < deadline, "timed out"
        time.sleep(0.05)


gateway = GatewayServer(("127.0.0.1", 0), Gateway)
threading.Thread(target=gateway.serve_forever, daemon=True).start()

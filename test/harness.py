"""For the scripts in this folder: a gateway that confirms every push, and the built server."""
import datetime
import http.server
import json
import os
import subprocess
import threading
import time
import urllib.error
import urllib.request

TOKEN = "ann-0123456789abcdef"
NIGHT = time.strftime("%Y-%m-%d", time.gmtime())

# The longest profile. Its last level is 6.
STEPS = [{"minutes_after_dusk": 30 * n, "level": 100 - 2 * n} for n in range(48)]

pushes = []  # (rollout, segment, lowest level), in order of arrival


class Gateway(http.server.BaseHTTPRequestHandler):
    protocol_version = "HTTP/1.1"
    disable_nagle_algorithm = True

    def do_PUT(self):
        body = self.rfile.read(int(self.headers["content-length"]))
        message = json.loads(body)
        assert self.headers["authorization"] == "Bearer [REDACTED]"
        lowest = min(switch["level"] for switch in message["switches"])
        pushes.append((message["rollout"], message["segment"], lowest))
        self.send_response(200)
        self.send_header("content-length", str(len(body)))
        self.end_headers()
        self.wfile.write(body)

    def log_message(self, *_):
        pass


class GatewayServer(http.server.ThreadingHTTPServer):
    request_queue_size = 512

    def handle_error(self, *_):
        pass  # A kill resets connections. Any other error leaves a push unconfirmed.


def start(per_minute, **more_settings):
    settings = {
        "ENGINEER_TOKENS": f"ann:{TOKEN}",
        "GATEWAY_URL": f"http://127.0.0.1:{gateway.server_port}",
        "GATEWAY_TOKEN": "[REDACTED]",
        "GATEWAY_REQUESTS_PER_MINUTE": str(per_minute),
        **more_settings,
    }
    with open("server.log", "a") as log:
        process = subprocess.Popen(
            [os.environ["PROGRAM"]], env=os.environ | settings, stdout=subprocess.PIPE, stderr=log
        )
    assert process.stdout.readline().startswith(b"ready"), open("server.log").read()[-2000:]
    return process


def send(method, path, body=None, key=None):
    headers = {"authorization": f"Bearer {TOKEN}", "content-type": "application/json"}
    if key:
        headers["idempotency-key"] = key
    request = urllib.request.Request(
        os.environ["URL"] + path,
        method=method,
        data=body and json.dumps(body).encode(),
        headers=headers,
    )
    try:
        reply = urllib.request.urlopen(request, timeout=60)
    except urllib.error.HTTPError as refusal:
        reply = refusal
    text = reply.read()
    return reply.status, json.loads(text) if text else None


def call(method, path, body=None, status=200, key=None):
    got, reply = send(method, path, body, key)
    assert got == status, (method, path, got, str(reply)[:200])
    return reply


def night_after(days):
    return str(datetime.date.fromisoformat(NIGHT) + datetime.timedelta(days))


def all_rollouts():
    """Returns every rollout's progress, newest first."""
    found, cursor = [], ""
    while cursor is not None:
        page = call("GET", f"/rollouts?limit=1000&from={cursor}")
        found += page["rollouts"]
        cursor = page.get("next")
    return found


def lowest_level(rollout):
    """Returns the lowest level that a rollout plans for its first segment."""
    [first] = call("GET", f"/rollouts/{rollout['id']}/segments?limit=1")["segments"]
    return min(switch["level"] for switch in first["switches"])


def nights_at(level, among):
    """Returns which of those nights have a latest rollout that dims just as far as that level."""
    latest = {it["night"]: it for it in reversed(all_rollouts())}
    return {night for night in among if lowest_level(latest[night]) == level}


def check_corrected_or_shown(level, nights):
    """Checks that each night is either at that level, or shown as awaiting correction."""

    def awaiting():
        return [it["night"] for it in all_rollouts() if it["awaits_correction"]]

    def settled():
        shown = awaiting()
        corrected = nights_at(level, nights)
        count = count_awaiting()
        assert corrected | set(shown) >= set(nights)
        if awaiting() != shown:
            return False
        assert count == len(shown)
        return set(shown) == set(nights) - corrected  # Others are shown until they're looked at.

    wait_until(settled)


def count_awaiting():
    return call("GET", "/rollouts?limit=1")["awaiting_correction"]


def wait_until(condition, seconds=180):
    deadline = time.monotonic() + seconds
    while not condition():
        assert time.monotonic() < deadline, "timed out"
        time.sleep(0.05)


gateway = GatewayServer(("127.0.0.1", 0), Gateway)
threading.Thread(target=gateway.serve_forever, daemon=True).start()

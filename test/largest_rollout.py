#!/usr/bin/env python3
"""Runs the largest rollout through the built server, with a kill and a SIGTERM on the way."""
import http.server
import json
import os
import subprocess
import threading
import time
import urllib.error
import urllib.request

TOKEN = "ann-0123456789abcdef"
IDS = [f"{n:064}" for n in range(10_000)]
STEPS = [{"minutes_after_dusk": 30 * n, "level": 100 - 2 * n} for n in range(48)]
CROSSINGS = set(IDS[::10])
NIGHT = time.strftime("%Y-%m-%d", time.gmtime())

pushes = []  # (rollout, segment, lowest level), in order of arrival


class Gateway(http.server.BaseHTTPRequestHandler):
    protocol_version = "HTTP/1.1"
    disable_nagle_algorithm = True

    def do_PUT(self):
        body = self.rfile.read(int(self.headers["content-length"]))
        message = json.loads(body)
        assert self.headers["authorization"] == "Bearer [REDACTED]"
        lowest = min(switch["level"] for switch in message["switches"])
        pushes.append((message["rollout"], message["segment"], lowest))
        self.send_response(200)
        self.send_header("content-length", str(len(body)))
        self.end_headers()
        self.wfile.write(body)

    def log_message(self, *_):
        pass


class GatewayServer(http.server.ThreadingHTTPServer):
    request_queue_size = 512

    def handle_error(self, *_):
        pass  # A kill resets connections. Any other error leaves a push unconfirmed.


def start(per_minute):
    settings = {
        "ENGINEER_TOKENS": f"ann:{TOKEN}",
        "GATEWAY_URL": f"http://127.0.0.1:{gateway.server_port}",
        "GATEWAY_TOKEN": "[REDACTED]",
        "GATEWAY_REQUESTS_PER_MINUTE": str(per_minute),
    }
    with open("server.log", "a") as log:
        process = subprocess.Popen(
            [os.environ["PROGRAM"]], env=os.environ | settings, stdout=subprocess.PIPE, stderr=log
        )
    assert process.stdout.readline().startswith(b"ready"), open("server.log").read()[-2000:]
    return process


def call(method, path, body=None, status=200):
    request = urllib.request.Request(
        os.environ["URL"] + path,
        method=method,
        data=body and json.dumps(body).encode(),
        headers={"authorization": f"Bearer {TOKEN}", "content-type": "application/json"},
    )
    try:
        reply = urllib.request.urlopen(request, timeout=60)
    except urllib.error.HTTPError as refusal:
        reply = refusal
    text = reply.read()
    assert reply.status == status, (method, path, reply.status, text[:200])
    return json.loads(text) if text else None


def wait_until(condition):
    deadline = time.monotonic() + 180
    while not condition():
        assert time.monotonic() < deadline, "timed out"
        time.sleep(0.05)


def confirmed():
    ids, cursor = set(), ""
    while cursor is not None:
        page = call("GET", f"/rollouts/1/segments?status=confirmed&limit=1000&from={cursor}")
        ids |= {segment["id"] for segment in page["segments"]}
        cursor = page.get("next")
    return ids


def segment(n, name):
    place = {"latitude": 51.4 + n / 50_000, "longitude": -0.3 + n / 25_000}
    return {"id": name, **place, "class": "arterial", "has_crossing": name in CROSSINGS}


gateway = GatewayServer(("127.0.0.1", 0), Gateway)
threading.Thread(target=gateway.serve_forever, daemon=True).start()
server = start(60_000)
try:
    call("PUT", "/classes/arterial", {"safety_minimum": 50})
    call("PUT", "/profiles/saver", {"steps": STEPS})
    call("POST", "/segments", {"segments": [segment(n, name) for n, name in enumerate(IDS)]}, 204)
    rollout = {"profile": "saver", "night": NIGHT, "segments": IDS}
    call("POST", "/rollouts", rollout | {"segments": IDS + ["one-too-many"]}, 400)
    assert call("POST", "/rollouts", rollout, 201)["planned"] == len(IDS)

    wait_until(lambda: len(pushes) >= 3000)
    server.kill()
    server.wait()

    # At one request a minute nothing is pushed yet, so this shows what outlasted the kill.
    server = start(1)
    unconfirmed = set(IDS) - confirmed()
    assert 0 < len(unconfirmed) < len(IDS)
    server.terminate()
    assert server.wait(30) == 0

    pushes.clear()
    server = start(60_000)
    wait_until(lambda: len(pushes) >= 2000)
    server.terminate()
    assert server.wait(30) == 0

    server = start(60_000)
    wait_until(lambda: call("GET", "/rollouts/1")["confirmed"] == len(IDS))
    assert sorted(name for _, name, _ in pushes) == sorted(unconfirmed)
    assert all(lowest == (50 if name in CROSSINGS else 6) for _, name, lowest in pushes)

    pushes.clear()
    call("PUT", "/classes/arterial", {"safety_minimum": 70})
    wait_until(lambda: len(pushes) >= len(CROSSINGS))
    assert sorted(pushes) == [(2, name, 70) for name in sorted(CROSSINGS)]

    call("POST", "/rollouts", rollout | {"night": "2001-01-01"}, 201)
    call("DELETE", "/rollouts/3", status=204)
finally:
    server.kill()
    server.wait()

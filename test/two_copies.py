#!/usr/bin/env python3
# Runs two copies of the built server on one database, and kills one while it's replaying. The other
# has to report every run that either had accepted, once and whole.
import json
import os
import subprocess
import time
import urllib.request

POSTINGS = 20_000
WINDOWS = [10 * size - 5 for size in (1, 2, 4, 5, 8, 10)]
PORTS = [int(os.environ["PORT"]) + offset for offset in (0, 1)]


def call(port, path, token=None, body=None):
    headers = {"content-type": "application/json"}
    if token:
        headers["authorization"] = f"Bearer {token}"
    data = None if body is None else json.dumps(body).encode()
    request = urllib.request.Request(f"http://127.0.0.1:{port}{path}", data, headers)
    text = urllib.request.urlopen(request, timeout=120).read()
    return json.loads(text) if text.startswith(b"{") else None


def wait_until(condition, seconds):
    deadline = time.monotonic() + seconds
    while not condition():
        assert time.monotonic() < deadline, "timed out"
        time.sleep(0.02)


def is_up(port):
    try:
        call(port, "/healthz")
        return True
    except OSError:
        return False


def start(port):
    with open(f"server-{port}.log", "w") as log:
        environment = {**os.environ, "PORT": str(port)}
        return subprocess.Popen([os.environ["PROGRAM"]], stderr=log, env=environment)


def queued(port, token):
    return len(call(port, "/runs?filter=status='queued'", token)["items"])


def flagged_names(port, token, run_id):
    page = call(port, f"/runs/{run_id}/flagged", token)
    items = page["items"]
    while page.get("next"):
        page = call(port, f"/runs/{run_id}/flagged?after={page['next']}", token)
        items += page["items"]
    return [one["name"] for one in items]


servers = [start(port) for port in PORTS]
try:
    doomed, survivor = PORTS
    wait_until(lambda: all(is_up(port) for port in PORTS), 60)
    token = call(doomed, "/signup", body={"name": "ann", "password": "a test's password"})["token"]
    postings = [{"name": f"p{n}", "vector": n % 8, "at_ns": 10 * n} for n in range(POSTINGS)]
    trace = call(survivor, "/traces", token, {"name": "t", "device": "net", "postings": postings})
    policy_ids = [
        call(doomed, "/policies", token, {"name": f"{window}", "window_ns": window})["id"]
        for window in WINDOWS
    ]

    comparison = {"trace_ids": [trace["id"]], "policy_ids": policy_ids, "latency_bound_ns": 4}
    accepted = [run for port in PORTS for run in call(port, "/runs", token, comparison)["items"]]
    wait_until(lambda: queued(survivor, token) < len(accepted), 120)
    servers[0].kill()
    print(f"killed a copy with {queued(survivor, token)} of {len(accepted)} runs still queued")
    wait_until(lambda: queued(survivor, token) == 0, 240)

    # Each window takes in a whole number of postings, of which the last waits 5, so all are late.
    assert len(call(survivor, "/runs", token)["items"]) == len(accepted) == 2 * len(WINDOWS)
    for started in accepted:
        run = call(survivor, f"/runs/{started['id']}", token)
        window = run["window_ns"]
        assert (run["verdict"], run["worst_wait_ns"]) == ("late", window), run
        assert run["notification_count"] == POSTINGS * 10 // (window + 5), run
        assert flagged_names(survivor, token, run["id"]) == [one["name"] for one in postings]
finally:
    for server in servers:
        server.terminate()
    for server in servers:
        server.wait(60)

#!/usr/bin/env python3
# Starts small runs while other engineers' largest ones are queued, and then kills the built server.
# The small ones don't wait, and every run gets its report.
import json
import os
import subprocess
import time
import urllib.request

MAX_POSTINGS = 200_000
LARGE_RUNS, SMALL_RUNS = 6, 20


def call(path, token=None, body=None):
    headers = {"content-type": "application/json"}
    if token:
        headers["authorization"] = f"Bearer {token}"
    data = None if body is None else json.dumps(body).encode()
    request = urllib.request.Request(os.environ["URL"] + path, data, headers)
    text = urllib.request.urlopen(request, timeout=120).read()
    return json.loads(text) if text.startswith(b"{") else None


def wait_until(condition, seconds):
    deadline = time.monotonic() + seconds
    while not condition():
        assert time.monotonic() < deadline, "timed out"
        time.sleep(0.05)


def is_up():
    try:
        call("/healthz")
        return True
    except OSError:
        return False


def start():
    with open("server.log", "a") as log:
        return subprocess.Popen([os.environ["PROGRAM"]], stderr=log)


# Returns a new engineer's token, and a comparison in which each of their postings is late.
def prepare(name, posting_count, run_count):
    token = call("/signup", body={"name": name, "password": "a test's password"})["token"]
    postings = [{"name": f"p{n}", "vector": 33, "at_ns": 100 * n} for n in range(posting_count)]
    trace = call("/traces", token, {"name": "t", "device": "net", "postings": postings})
    policy_ids = [
        call("/policies", token, {"name": f"{window}", "window_ns": window})["id"]
        for window in range(1, run_count + 1)
    ]
    return token, {"trace_ids": [trace["id"]], "policy_ids": policy_ids, "latency_bound_ns": 0}


def queued(engineers):
    return sum(len(call("/runs?filter=status='queued'", token)["items"]) for token, _ in engineers)


def expect_reports(token, run_count):
    runs = call("/runs", token)["items"]
    assert len(runs) == run_count, runs
    for run in runs:
        size = run["posting_count"]
        totals = run["verdict"], run["notification_count"], run["late_count"], run["worst_wait_ns"]
        assert totals == ("late", size, size, run["window_ns"]), run


server = start()
try:
    wait_until(is_up, 60)
    large = [prepare(name, MAX_POSTINGS, LARGE_RUNS) for name in ["ann", "bo", "cy"]]
    small = prepare("dee", 2, SMALL_RUNS)
    for engineer in large:
        call("/runs", *engineer)
    wait_until(lambda: queued(large) < 3 * LARGE_RUNS, 120)

    began = time.monotonic()
    call("/runs", *small)
    wait_until(lambda: queued([small]) == 0, 5)
    print(f"the small runs took {time.monotonic() - began:.1f} s")
    assert queued(large) > 0

    call("/runs", *small)
    server.kill()
    server.wait(60)
    server = start()
    wait_until(is_up, 60)
    wait_until(lambda: queued(large + [small]) == 0, 400)
    for token, _ in large:
        expect_reports(token, LARGE_RUNS)
    expect_reports(small[0], 2 * SMALL_RUNS)
finally:
    server.terminate()
    server.wait(60)

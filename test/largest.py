#!/usr/bin/env python3
# Sends the largest trace and the largest comparison through the built server, and checks the
# reports against numbers that are worked out here.
import json
import os
import subprocess
import time
import urllib.error
import urllib.request

MAX_POSTINGS = 200_000
ORIGIN_NS = 1_800_000_000_000_000_000
DAY_NS = 86_400_000_000_000
PASSWORD = "a password for this test"


def call(method, path, token=None, body=None, status=200):
    headers = {"content-type": "application/json"}
    if token:
        headers["authorization"] = f"Bearer {token}"
    data = None if body is None else json.dumps(body).encode()
    request = urllib.request.Request(os.environ["URL"] + path, data, headers, method=method)
    try:
        reply = urllib.request.urlopen(request, timeout=120)
    except urllib.error.HTTPError as refusal:
        reply = refusal
    text = reply.read()
    assert reply.status == status, (method, path, reply.status, text[:300])
    return json.loads(text) if text.startswith(b"{") else None


def all_items(path, token):
    page = call("GET", path, token)
    items = page["items"]
    while page.get("next"):
        page = call("GET", f"{path}?after={page['next']}", token)
        items += page["items"]
    return items


def wait_until(condition, seconds):
    deadline = time.monotonic() + seconds
    while not condition():
        assert time.monotonic() < deadline, "timed out"
        time.sleep(0.1)


def is_up():
    try:
        call("GET", "/healthz")
        return True
    except OSError:
        return False


def compare(token, trace_ids, policy_ids, bound_ns, **more):
    body = {"trace_ids": trace_ids, "policy_ids": policy_ids, "latency_bound_ns": bound_ns, **more}
    started = call("POST", "/runs", token, body, 202)["items"]
    wait_until(lambda: not call("GET", "/runs?filter=status='queued'", token)["items"], 240)
    return started


def add_policy(token, name, window_ns, **more):
    body = {"name": name, "window_ns": window_ns, **more}
    return call("POST", "/policies", token, body, 201)["id"]


# Returns the finished run and its vectors' lines.
def replay(token, trace_id, policy_id, bound_ns, **more):
    began = time.monotonic()
    [run] = compare(token, [trace_id], [policy_id], bound_ns, **more)
    seconds = time.monotonic() - began
    print(f"  {run['policy']}: {seconds:.1f} s")
    assert seconds < 30, seconds
    path = f"/runs/{run['id']}"
    return call("GET", path, token), all_items(f"{path}/vectors", token)


def largest_trace(token):
    key = call("POST", "/keys", token, {"label": "nightly", "password": PASSWORD}, 201)["key"]
    postings = [
        {"name": f"{n:0100}", "vector": n % 65_536, "at_ns": ORIGIN_NS + 10 * n}
        for n in range(MAX_POSTINGS + 1)
    ]
    call("POST", "/traces", key, {"name": "big", "device": "net", "postings": postings}, 400)
    postings.pop()
    upload = {"name": "big", "device": "net", "postings": postings[::-1]}
    assert call("POST", "/traces?replace=true", key, upload, 400)["field"] == "replace"
    trace_id = call("POST", "/traces", key, upload, 201)["id"]

    # Each window takes in ten postings, which wait 95, 85, … 5, so every one of them is late.
    [run] = compare(token, [trace_id], [add_policy(token, "tens", 95)], 4)
    path = f"/runs/{run['id']}"
    run = call("GET", path, token)
    assert (run["verdict"], run["worst_wait_ns"]) == ("late", 95), run
    assert (run["notification_count"], run["late_count"]) == (20_000, MAX_POSTINGS), run

    waits = [95 - 10 * (n % 10) for n in range(MAX_POSTINGS)]
    flagged = [(one["name"], one["wait_ns"]) for one in all_items(f"{path}/flagged", token)]
    assert flagged == [(posting["name"], wait) for posting, wait in zip(postings, waits)]
    vectors = [(one["vector"], one["worst_wait_ns"]) for one in all_items(f"{path}/vectors", token)]
    assert vectors == [(vector, max(waits[vector::65_536])) for vector in range(65_536)]
    call("DELETE", f"/traces/{trace_id}", token, status=204)


def largest_tuned_trace(token):
    postings = [{"name": f"{n}", "vector": n % 65_536, "at_ns": n} for n in range(MAX_POSTINGS)]
    upload = {"name": "wide", "device": "net", "postings": postings}
    trace_id = call("POST", "/traces", token, upload, 201)["id"]

    run, lines = replay(token, trace_id, add_policy(token, "pairs", 10**6, max_pending=2), 10**6)
    assert (run["verdict"], run["notification_count"], run["headroom_ns"]) == ("pass", 4, 0), run
    sent = [65_536, 131_073, 196_610, 1_196_611]
    waits = [next(at for at in sent if at >= n) - n for n in range(MAX_POSTINGS)]
    worst = [max(waits[vector::65_536]) for vector in range(65_536)]
    assert [line["worst_wait_ns"] for line in lines] == worst

    # The longest lists, of vectors that few postings have. The rest ask at once.
    listed = range(65_535, 0, -256)
    entries = [{"vector": vector, "window_ns": 5, "max_pending": 0} for vector in listed]
    bounds = [{"vector": vector, "latency_bound_ns": 0} for vector in listed]
    policy_id = add_policy(token, "at once", 10**6, max_pending=1, vectors=entries)
    run, lines = replay(token, trace_id, policy_id, 7, vector_bounds=bounds)

    # A listed vector's posting goes with the next one, which comes 1 later.
    late = sum(posting["vector"] in listed for posting in postings)
    assert (run["notification_count"], run["late_count"]) == (MAX_POSTINGS - late, late), run
    assert (run["verdict"], run["worst_wait_ns"], run["headroom_ns"]) == ("late", 1, -1), run
    fields = ["window_ns", "max_pending", "latency_bound_ns", "worst_wait_ns"]
    assert [[line[field] for field in fields] for line in lines] == [
        [5, 0, 0, 1] if vector in listed else [10**6, 1, 7, 0] for vector in range(65_536)
    ]
    call("DELETE", f"/traces/{trace_id}", token, status=204)


def largest_watched_trace(token):
    def outcome(trace_id, name, watchdog_ns, bound_ns):
        policy_id = add_policy(token, name, 10**6, watchdog_ns=watchdog_ns)
        run, _ = replay(token, trace_id, policy_id, bound_ns)
        return run["verdict"], run["notification_count"], run["headroom_ns"]

    postings = [
        {"name": f"{n}", "vector": 33, "at_ns": ORIGIN_NS + 7 + 10 * n} for n in range(MAX_POSTINGS)
    ]
    upload = {"name": "steady", "device": "net", "postings": postings}
    steady = call("POST", "/traces", token, upload, 201)["id"]
    assert outcome(steady, "hundreds", 1_000, 1_000) == ("pass", 2_000, 0)

    # The first tick carries two postings, and each of the others carries one.
    assert outcome(steady, "ones", 10, 10) == ("pass", MAX_POSTINGS - 1, 0)

    # All but the last posting come at once, and their window ends before the first tick. The idle
    # ticks send nothing, whether there are fewer of them than postings, as many, or far more.
    span_ns = 10**13 * MAX_POSTINGS
    for posting in postings:
        posting["at_ns"] = ORIGIN_NS
    postings[-1]["at_ns"] += span_ns
    quiet = call("POST", "/traces", token, {**upload, "name": "quiet"}, 201)["id"]
    assert outcome(quiet, "fewer", 10**13 + 6 * 10**7, 10**6) == ("pass", 2, 0)
    assert outcome(quiet, "as many", 10**13, 10**6) == ("pass", 2, 0)
    assert outcome(quiet, "shortest", 1, 1) == ("pass", 2, 0)
    for trace_id in [steady, quiet]:
        call("DELETE", f"/traces/{trace_id}", token, status=204)


def largest_comparison(token):
    upload = {"name": "one", "device": "block", "postings": [{"name": "a", "vector": 1, "at_ns": 0}]}
    trace_ids = [call("POST", "/traces", token, upload, 201)["id"] for _ in range(50)]
    policy_ids = [add_policy(token, f"window {n}", n) for n in range(20)]
    assert len(compare(token, trace_ids, policy_ids, 9)) == 1_000

    runs = all_items("/runs", token)
    assert len({(run["trace_id"], run["policy_id"]) for run in runs}) == len(runs) == 1_000
    assert all(run["verdict"] == ("late" if run["window_ns"] > 9 else "pass") for run in runs)


def largest_tuned_comparison(token):
    upload = {"name": "one", "device": "gpu", "postings": [{"name": "a", "vector": 65_535, "at_ns": 0}]}
    trace_ids = [call("POST", "/traces", token, upload, 201)["id"] for _ in range(50)]
    listed = range(65_536 - 256, 65_536)
    entries = [{"vector": vector, "window_ns": DAY_NS, "max_pending": 200_000} for vector in listed]
    policy_ids = [add_policy(token, f"tuned {n}", 0, vectors=entries) for n in range(100)]
    page = call("GET", "/policies", token)["items"]
    assert [policy["vectors"] for policy in page] == [entries] * 100

    bounds = [{"vector": vector, "latency_bound_ns": DAY_NS - 1} for vector in listed]
    assert len(compare(token, trace_ids, policy_ids[:20], 0, vector_bounds=bounds)) == 1_000
    runs = [run for run in all_items("/runs", token) if run["device"] == "gpu"]
    assert [(run["verdict"], run["headroom_ns"]) for run in runs] == [("late", -1)] * 1_000


with open("server.log", "w") as log:
    server = subprocess.Popen([os.environ["PROGRAM"]], stderr=log)
try:
    wait_until(is_up, 60)
    session = call("POST", "/signup", body={"name": "ann", "password": PASSWORD})["token"]
    traces = [largest_trace, largest_tuned_trace, largest_watched_trace]
    for scene in traces + [largest_comparison, largest_tuned_comparison]:
        began = time.monotonic()
        scene(session)
        print(f"{scene.__name__}: {time.monotonic() - began:.1f} s")
finally:
    server.terminate()
    server.wait(60)

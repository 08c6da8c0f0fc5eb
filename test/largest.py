#!/usr/bin/env python3
# Sends the largest trace and the largest comparison through the built server, and checks the
# reports against numbers that are worked out here.
import time

from harness import (
    MAX_POSTINGS, add_key, add_policy, add_trace, all_items, call, queued, serving, sign_up,
    start_runs, wait_until,
)

ORIGIN_NS = 1_800_000_000_000_000_000
DAY_NS = 86_400_000_000_000


# Starts runs, and waits for their reports.
def compare(token, trace_ids, policy_ids, bound_ns, **more):
    started = start_runs(token, trace_ids, policy_ids, bound_ns, **more)
    wait_until(lambda: queued(token) == 0, 240)
    return started


# Returns the finished run and its vectors' lines.
def replay(token, trace_id, policy_id, bound_ns, **more):
    began = time.monotonic()
    [run] = compare(token, [trace_id], [policy_id], bound_ns, **more)
    seconds = time.monotonic() - began
    print(f"  {run['policy']}: {seconds:.1f} s")
    assert seconds < 30, seconds
    path = f"/runs/{run['id']}"
    return call("GET", path, token), all_items(f"{path}/vectors", token)


def largest_trace(token):
    key = add_key(token)["key"]
    postings = [
        {"name": f"{n:0100}", "vector": n % 65_536, "at_ns": ORIGIN_NS + 10 * n}
        for n in range(MAX_POSTINGS + 1)
    ]
    call("POST", "/traces", key, {"name": "big", "device": "net", "postings": postings}, 400)
    postings.pop()
    upload = {"name": "big", "device": "net", "postings": postings[::-1]}
    assert call("POST", "/traces?replace=true", key, upload, 400)["field"] == "replace"
    trace_id = add_trace(key, upload)

    # Each window takes in ten postings, which wait 95, 85, … 5, so every one of them is late.
    [run] = compare(token, [trace_id], [add_policy(token, "tens", 95)], 4)
    path = f"/runs/{run['id']}"
    run = call("GET", path, token)
    assert (run["verdict"], run["worst_wait_ns"]) == ("late", 95), run
    assert (run["notification_count"], run["late_count"]) == (20_000, MAX_POSTINGS), run

    waits = [95 - 10 * (n % 10) for n in range(MAX_POSTINGS)]
    flagged = [(one["name"], one["wait_ns"]) for one in all_items(f"{path}/flagged", token)]
    assert flagged == [(posting["name"], wait) for posting, wait in zip(postings, waits)]
    vectors = [(one["vector"], one["worst_wait_ns"]) for one in all_items(f"{path}/vectors", token)]
    assert vectors == [(vector, max(waits[vector::65_536])) for vector in range(65_536)]
    call("DELETE", f"/traces/{trace_id}", token, status=204)


def largest_tuned_trace(token):
    postings = [{"name": f"{n}", "vector": n % 65_536, "at_ns": n} for n in range(MAX_POSTINGS)]
    upload = {"name": "wide", "device": "net", "postings": postings}
    trace_id = add_trace(token, upload)

    run, lines = replay(token, trace_id, add_policy(token, "pairs", 10**6, max_pending=2), 10**6)
    assert (run["verdict"], run["notification_count"], run["headroom_ns"]) == ("pass", 4, 0), run
    sent = [65_536, 131_073, 196_610, 1_196_611]
    waits = [next(at for at in sent if at >= n) - n for n in range(MAX_POSTINGS)]
    worst = [max(waits[vector::65_536]) for vector in range(65_536)]
    assert [line["worst_wait_ns"] for line in lines] == worst

    # The longest lists, of vectors that few postings have. The rest ask at once.
    listed = range(65_535, 0, -256)
    entries = [{"vector": vector, "window_ns": 5, "max_pending": 0} for vector in listed]
    bounds = [{"vector": vector, "latency_bound_ns": 0} for vector in listed]
    policy_id = add_policy(token, "at once", 10**6, max_pending=1, vectors=entries)
    run, lines = replay(token, trace_id, policy_id, 7, vector_bounds=bounds)

    # A listed vector's posting goes with the next one, which comes 1 later.
    late = sum(posting["vector"] in listed for posting in postings)
    assert (run["notification_count"], run["late_count"]) == (MAX_POSTINGS - late, late), run
    assert (run["verdict"], run["worst_wait_ns"], run["headroom_ns"]) == ("late", 1, -1), run
    fields = ["window_ns", "max_pending", "latency_bound_ns", "worst_wait_ns"]
    assert [[line[field] for field in fields] for line in lines] == [
        [5, 0, 0, 1] if vector in listed else [10**6, 1, 7, 0] for vector in range(65_536)
    ]
    call("DELETE", f"/traces/{trace_id}", token, status=204)


def largest_watched_trace(token):
    def outcome(trace_id, name, watchdog_ns, bound_ns):
        policy_id = add_policy(token, name, 10**6, watchdog_ns=watchdog_ns)
        run, _ = replay(token, trace_id, policy_id, bound_ns)
        return run["verdict"], run["notification_count"], run["headroom_ns"]

    postings = [
        {"name": f"{n}", "vector": 33, "at_ns": ORIGIN_NS + 7 + 10 * n} for n in range(MAX_POSTINGS)
    ]
    upload = {"name": "steady", "device": "net", "postings": postings}
    steady = add_trace(token, upload)
    assert outcome(steady, "hundreds", 1_000, 1_000) == ("pass", 2_000, 0)

    # The first tick carries two postings, and each of the others carries one.
    assert outcome(steady, "ones", 10, 10) == ("pass", MAX_POSTINGS - 1, 0)

    # All but the last posting come at once, and their window ends before the first tick. The idle
    # ticks send nothing, whether there are fewer of them than postings, as many, or far more.
    span_ns = 10**13 * MAX_POSTINGS
    for posting in postings:
        posting["at_ns"] = ORIGIN_NS
    postings[-1]["at_ns"] += span_ns
    quiet = add_trace(token, {**upload, "name": "quiet"})
    assert outcome(quiet, "fewer", 10**13 + 6 * 10**7, 10**6) == ("pass", 2, 0)
    assert outcome(quiet, "as many", 10**13, 10**6) == ("pass", 2, 0)
    assert outcome(quiet, "shortest", 1, 1) == ("pass", 2, 0)
    for trace_id in [steady, quiet]:
        call("DELETE", f"/traces/{trace_id}", token, status=204)


def largest_comparison(token):
    upload = {"name": "one", "device": "block", "postings": [{"name": "a", "vector": 1, "at_ns": 0}]}
    trace_ids = [add_trace(token, upload) for _ in range(50)]
    policy_ids = [add_policy(token, f"window {n}", n) for n in range(20)]
    assert len(compare(token, trace_ids, policy_ids, 9)) == 1_000

    runs = all_items("/runs", token)
    assert len({(run["trace_id"], run["policy_id"]) for run in runs}) == len(runs) == 1_000
    assert all(run["verdict"] == ("late" if run["window_ns"] > 9 else "pass") for run in runs)


def largest_tuned_comparison(token):
    upload = {"name": "one", "device": "gpu", "postings": [{"name": "a", "vector": 65_535, "at_ns": 0}]}
    trace_ids = [add_trace(token, upload) for _ in range(50)]
    listed = range(65_536 - 256, 65_536)
    entries = [{"vector": vector, "window_ns": DAY_NS, "max_pending": 200_000} for vector in listed]
    policy_ids = [add_policy(token, f"tuned {n}", 0, vectors=entries) for n in range(100)]
    page = call("GET", "/policies", token)["items"]
    assert [policy["vectors"] for policy in page] == [entries] * 100

    bounds = [{"vector": vector, "latency_bound_ns": DAY_NS - 1} for vector in listed]
    assert len(compare(token, trace_ids, policy_ids[:20], 0, vector_bounds=bounds)) == 1_000
    runs = [run for run in all_items("/runs", token) if run["device"] == "gpu"]
    assert [(run["verdict"], run["headroom_ns"]) for run in runs] == [("late", -1)] * 1_000


with serving():
    session = sign_up("ann")
    traces = [largest_trace, largest_tuned_trace, largest_watched_trace]
    for scene in traces + [largest_comparison, largest_tuned_comparison]:
        began = time.monotonic()
        scene(session)
        print(f"{scene.__name__}: {time.monotonic() - began:.1f} s")

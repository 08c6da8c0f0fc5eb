#!/usr/bin/env python3
# Starts small runs while other engineers' largest ones are queued, and then kills the built server.
# The small ones don't wait, and every run gets its report.
import time

from harness import (
    MAX_POSTINGS, add_policy, add_trace, call, queued, serving, sign_up, start_runs, wait_until,
)

LARGE_RUNS, SMALL_RUNS = 6, 20


# Returns a new engineer's token, the id of their trace in a list, and the ids of their policies.
# Under a bound of 0, each of their postings is late.
def prepare(name, posting_count, run_count):
    token = sign_up(name)
    postings = [{"name": f"p{n}", "vector": 33, "at_ns": 100 * n} for n in range(posting_count)]
    trace_id = add_trace(token, {"name": "t", "device": "net", "postings": postings})
    policy_ids = [add_policy(token, f"{window}", window) for window in range(1, run_count + 1)]
    return token, [trace_id], policy_ids


def queued_among(engineers):
    return sum(queued(token) for token, _, _ in engineers)


def expect_reports(token, run_count):
    runs = call("GET", "/runs", token)["items"]
    assert len(runs) == run_count, runs
    for run in runs:
        size = run["posting_count"]
        totals = run["verdict"], run["notification_count"], run["late_count"], run["worst_wait_ns"]
        assert totals == ("late", size, size, run["window_ns"]), run


with serving() as [server]:
    large = [prepare(name, MAX_POSTINGS, LARGE_RUNS) for name in ["ann", "bo", "cy"]]
    small = prepare("dee", 2, SMALL_RUNS)
    for engineer in large:
        start_runs(*engineer, bound_ns=0)
    wait_until(lambda: queued_among(large) < 3 * LARGE_RUNS, 120)

    began = time.monotonic()
    start_runs(*small, bound_ns=0)
    wait_until(lambda: queued_among([small]) == 0, 5)
    print(f"the small runs took {time.monotonic() - began:.1f} s")
    assert queued_among(large) > 0

    start_runs(*small, bound_ns=0)
    server.kill()

with serving():
    wait_until(lambda: queued_among(large + [small]) == 0, 400)
    for token, _, _ in large:
        expect_reports(token, LARGE_RUNS)
    expect_reports(small[0], 2 * SMALL_RUNS)

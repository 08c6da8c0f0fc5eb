#!/usr/bin/env python3
# Runs two copies of the built server on one database, and kills one while it's replaying. The other
# has to report every run that either had accepted, once and whole.
from harness import (
    TWO_PORTS, add_policy, add_trace, all_items, call, queued, serving, sign_up, start_runs,
    wait_until,
)

POSTINGS = 20_000
WINDOWS = [10 * size - 5 for size in (1, 2, 4, 5, 8, 10)]

# A call that names no port goes to the other copy, which is killed.
SURVIVOR = TWO_PORTS[1]

with serving(TWO_PORTS) as (doomed, _):
    token = sign_up("ann")
    postings = [{"name": f"p{n}", "vector": n % 8, "at_ns": 10 * n} for n in range(POSTINGS)]
    trace_id = add_trace(token, {"name": "t", "device": "net", "postings": postings}, SURVIVOR)
    policy_ids = [add_policy(token, f"{window}", window) for window in WINDOWS]

    accepted = [
        run for port in TWO_PORTS for run in start_runs(token, [trace_id], policy_ids, 4, port)
    ]
    wait_until(lambda: queued(token, SURVIVOR) < len(accepted), 120)
    doomed.kill()
    print(f"killed a copy with {queued(token, SURVIVOR)} of {len(accepted)} runs still queued")
    wait_until(lambda: queued(token, SURVIVOR) == 0, 240)

    # Each window takes in a whole number of postings, of which the last waits 5, so all are late.
    listed = call("GET", "/runs", token, port=SURVIVOR)["items"]
    assert len(listed) == len(accepted) == 2 * len(WINDOWS)
    for started in accepted:
        run = call("GET", f"/runs/{started['id']}", token, port=SURVIVOR)
        window = run["window_ns"]
        assert (run["verdict"], run["worst_wait_ns"]) == ("late", window), run
        assert run["notification_count"] == POSTINGS * 10 // (window + 5), run
        flagged = all_items(f"/runs/{run['id']}/flagged", token, SURVIVOR)
        assert [one["name"] for one in flagged] == [one["name"] for one in postings]

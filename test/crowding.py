#!/usr/bin/env python3
# Has one engineer's requests pile up behind a slow one, and checks that others are still served.
import functools
import json
import time
from http.client import HTTPConnection

from harness import (
    PORT, add_key, add_trace, begin, call, serving, sign_up, slow_delete, statuses, wait_until,
)

TRACE = {"name": "t", "device": "net", "postings": [{"name": "a", "vector": 1, "at_ns": 0}]}

# This is more than the server's connections to Postgres.
CROWD = 20

# A request that's stuck behind a crowd gets no answer in this time.
call_soon = functools.partial(call, timeout=15)


def crowd(method, path, token, body=None):
    return [begin(method, path, token, body) for _ in range(CROWD)]


# Holds up the engineer's changes behind a delete, and all that reaches a policy or a run.
def held_up(token):
    return slow_delete(token, add_trace(token, TRACE), also_locking=["policy"])


def expect_served(token):
    time.sleep(1)  # for the crowd to arrive
    trace = call_soon("POST", "/traces", token, TRACE, 201)
    assert call_soon("GET", f"/traces/{trace['id']}", token) == trace
    assert call_soon("GET", "/traces", token)["items"][0] == trace


def uploads_behind_a_delete(other):
    ann = sign_up("ann")
    key = add_key(ann)["key"]
    with held_up(ann):
        uploads = crowd("POST", "/traces", key, TRACE)
        expect_served(other)
    assert statuses(uploads) == [201] * CROWD


def every_route_at_once(other):
    cy = sign_up("cy")
    trace_id = add_trace(cy, TRACE)
    policy = {"name": "p", "window_ns": 1}
    policy_id = call_soon("POST", "/policies", cy, policy, 201)["id"]
    comparison = {"trace_ids": [trace_id], "policy_ids": [policy_id], "latency_bound_ns": 0}
    run = f"/runs/{call('POST', '/runs', cy, comparison, 202)['items'][0]['id']}"
    wait_until(lambda: call_soon("GET", run, cy)["status"] == "done", 60)

    reads = ["/traces", f"/traces/{trace_id}", "/policies", f"/policies/{policy_id}", "/keys"]
    reads += ["/runs", run, f"{run}/vectors", f"{run}/flagged"]
    requests = [(200, "GET", path, None) for path in reads] + [
        (201, "POST", "/traces", TRACE),
        (409, "POST", "/policies", policy),
        (202, "POST", "/runs", comparison),
        *[(404, "DELETE", f"/{kind}/0", None) for kind in ["traces", "policies", "runs", "keys"]],
    ]
    with held_up(cy):
        sent = [crowd(method, path, cy, body) for _, method, path, body in requests]
        expect_served(other)
    for request, replies in zip(requests, sent):
        assert statuses(replies) == [request[0]] * CROWD, (request, statuses(replies))


# A session can't end while it has a write under way, so these wait too.
def logouts_behind_a_delete(other):
    dee = sign_up("dee")
    with held_up(dee):
        logouts = crowd("POST", "/logout", dee)
        expect_served(other)
    assert 204 in statuses(logouts) and set(statuses(logouts)) <= {204, 401}, statuses(logouts)


# An engineer whose changes are held up can still look at their traces, and revoke a key.
def own_reads_and_keys(_):
    eve = sign_up("eve")
    busy, leaked = add_key(eve), add_key(eve)
    with held_up(eve):
        uploads = crowd("POST", "/traces", busy["key"], TRACE)
        time.sleep(1)
        trace = call_soon("GET", "/traces", eve)["items"][0]
        assert call_soon("GET", f"/traces/{trace['id']}", eve) == trace
        call_soon("DELETE", f"/keys/{leaked['id']}", eve, status=204)
    assert statuses(uploads) == [201] * CROWD


def busy_key(_):
    gus = sign_up("gus")
    leaked, kept = add_key(gus), add_key(gus)
    with held_up(gus):
        uploads = []
        for name, key in [("leaked", leaked), ("kept", kept)]:
            uploads.append(begin("POST", "/traces", key["key"], {**TRACE, "name": name}))
            time.sleep(1)
        assert not any(upload.done() for upload in uploads)
        call("DELETE", f"/keys/{leaked['id']}", gus, status=204, timeout=5)
    assert statuses(uploads) == [401, 201]
    assert [trace["name"] for trace in call_soon("GET", "/traces", gus)["items"]] == ["kept"]


# Scripts on slow links hold up nobody, not even the same engineer's other scripts.
def slow_senders(_):
    key = add_key(sign_up("flo"))["key"]
    body = json.dumps(TRACE).encode().ljust(1_000_000)
    senders = [HTTPConnection("127.0.0.1", PORT) for _ in range(CROWD)]
    headers = {"authorization": f"Bearer {key}", "content-type": "application/json"}
    for sender in senders:
        sender.request("POST", "/traces", body[:-1], {**headers, "content-length": len(body)})
    time.sleep(1)
    call_soon("POST", "/traces", key, TRACE, 201)
    for sender in senders:
        sender.send(body[-1:])
    assert [sender.getresponse().status for sender in senders] == [201] * CROWD


SCENES = [
    uploads_behind_a_delete,
    every_route_at_once,
    logouts_behind_a_delete,
    own_reads_and_keys,
    busy_key,
    slow_senders,
]

with serving():
    bystander = sign_up("bo")
    for scene in SCENES:
        scene(bystander)

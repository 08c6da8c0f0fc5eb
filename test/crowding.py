#!/usr/bin/env python3
# Has one engineer's requests pile up behind a slow one, and checks that others are still served.
import contextlib
import json
import os
import subprocess
import time
import urllib.error
import urllib.request
from concurrent.futures import ThreadPoolExecutor
from http.client import HTTPConnection

PASSWORD = "a test's password"
TRACE = {"name": "t", "device": "net", "postings": [{"name": "a", "vector": 1, "at_ns": 0}]}

# This is more than the server's connections to Postgres.
CROWD = 20

threads = ThreadPoolExecutor(500)


def send(method, path, token=None, body=None, timeout=120):
    headers = {"content-type": "application/json"}
    if token:
        headers["authorization"] = f"Bearer {token}"
    data = None if body is None else json.dumps(body).encode()
    request = urllib.request.Request(os.environ["URL"] + path, data, headers, method=method)
    try:
        reply = urllib.request.urlopen(request, timeout=timeout)
    except urllib.error.HTTPError as refusal:
        reply = refusal
    text = reply.read()
    return reply.status, json.loads(text) if text.startswith(b"{") else None


def call(method, path, token=None, body=None):
    status, reply = send(method, path, token, body, timeout=15)
    assert status < 300, (method, path, status, reply)
    return reply


def wait_until(condition, seconds):
    deadline = time.monotonic() + seconds
    while not condition():
        assert time.monotonic() < deadline, "timed out"
        time.sleep(0.05)


def is_up():
    try:
        return send("GET", "/healthz")[0] == 200
    except OSError:
        return False


def sign_up(name):
    return call("POST", "/signup", body={"name": name, "password": PASSWORD})["token"]


def add_key(token):
    return call("POST", "/keys", token, {"label": "nightly", "password": PASSWORD})


def crowd(method, path, token, body=None):
    return [threads.submit(send, method, path, token, body) for _ in range(CROWD)]


def statuses(sent):
    return sorted(one.result()[0] for one in sent)


# Until the block ends, a delete of the engineer's goes on, as that of a large trace would. All that
# reaches a policy or a run is held up too, as if it were slow.
@contextlib.contextmanager
def slow_delete(token):
    trace_id = call("POST", "/traces", token, TRACE)["id"]
    command = ["psql", "-XAtq", "-d", os.environ["DATABASE_URL"]]
    pipes = {"stdin": subprocess.PIPE, "stdout": subprocess.PIPE}
    with subprocess.Popen(command, text=True, **pipes) as psql:

        def ask(statements):
            print(statements, file=psql.stdin, flush=True)
            return psql.stdout.readline().strip()

        ask("begin; lock table policy, run; select 1;")
        deleted = threads.submit(send, "DELETE", f"/traces/{trace_id}", token)
        waiting = "select count(*) from pg_locks where relation = 'run'::regclass and not granted;"
        wait_until(lambda: ask(waiting) != "0", 15)
        yield
    assert deleted.result()[0] == 204


def expect_served(token):
    time.sleep(1)  # for the crowd to arrive
    trace = call("POST", "/traces", token, TRACE)
    assert call("GET", f"/traces/{trace['id']}", token) == trace
    assert call("GET", "/traces", token)["items"][0] == trace


def uploads_behind_a_delete(other):
    ann = sign_up("ann")
    key = add_key(ann)["key"]
    with slow_delete(ann):
        uploads = crowd("POST", "/traces", key, TRACE)
        expect_served(other)
    assert statuses(uploads) == [201] * CROWD


def every_route_at_once(other):
    cy = sign_up("cy")
    trace_id = call("POST", "/traces", cy, TRACE)["id"]
    policy = {"name": "p", "window_ns": 1}
    policy_id = call("POST", "/policies", cy, policy)["id"]
    comparison = {"trace_ids": [trace_id], "policy_ids": [policy_id], "latency_bound_ns": 0}
    run = f"/runs/{call('POST', '/runs', cy, comparison)['items'][0]['id']}"
    wait_until(lambda: call("GET", run, cy)["status"] == "done", 60)

    reads = ["/traces", f"/traces/{trace_id}", "/policies", f"/policies/{policy_id}", "/keys"]
    reads += ["/runs", run, f"{run}/vectors", f"{run}/flagged"]
    requests = [(200, "GET", path, None) for path in reads] + [
        (201, "POST", "/traces", TRACE),
        (409, "POST", "/policies", policy),
        (202, "POST", "/runs", comparison),
        *[(404, "DELETE", f"/{kind}/0", None) for kind in ["traces", "policies", "runs", "keys"]],
    ]
    with slow_delete(cy):
        sent = [crowd(method, path, cy, body) for _, method, path, body in requests]
        expect_served(other)
    for request, replies in zip(requests, sent):
        assert statuses(replies) == [request[0]] * CROWD, (request, statuses(replies))


# A session can't end while it has a write under way, so these wait too.
def logouts_behind_a_delete(other):
    dee = sign_up("dee")
    with slow_delete(dee):
        logouts = crowd("POST", "/logout", dee)
        expect_served(other)
    assert 204 in statuses(logouts) and set(statuses(logouts)) <= {204, 401}, statuses(logouts)


# An engineer whose changes are held up can still look at their traces, and revoke a key.
def own_reads_and_keys(_):
    eve = sign_up("eve")
    busy, leaked = add_key(eve), add_key(eve)
    with slow_delete(eve):
        uploads = crowd("POST", "/traces", busy["key"], TRACE)
        time.sleep(1)
        trace = call("GET", "/traces", eve)["items"][0]
        assert call("GET", f"/traces/{trace['id']}", eve) == trace
        call("DELETE", f"/keys/{leaked['id']}", eve)
    assert statuses(uploads) == [201] * CROWD


def expect_revoked_soon(token, key):
    assert send("DELETE", f"/keys/{key['id']}", token, timeout=5)[0] == 204


def busy_key(_):
    gus = sign_up("gus")
    leaked, kept = add_key(gus), add_key(gus)
    with slow_delete(gus):
        uploads = []
        for name, key in [("leaked", leaked), ("kept", kept)]:
            uploads.append(threads.submit(send, "POST", "/traces", key["key"], {**TRACE, "name": name}))
            time.sleep(1)
        assert not any(upload.done() for upload in uploads)
        expect_revoked_soon(gus, leaked)
    assert [upload.result()[0] for upload in uploads] == [401, 201]
    assert [trace["name"] for trace in call("GET", "/traces", gus)["items"]] == ["kept"]


# Scripts on slow links hold up nobody, not even the same engineer's other scripts.
def slow_senders(_):
    key = add_key(sign_up("flo"))["key"]
    body = json.dumps(TRACE).encode().ljust(1_000_000)
    senders = [HTTPConnection("127.0.0.1", int(os.environ["PORT"])) for _ in range(CROWD)]
    headers = {"authorization": f"Bearer {key}", "content-type": "application/json"}
    for sender in senders:
        sender.request("POST", "/traces", body[:-1], {**headers, "content-length": len(body)})
    time.sleep(1)
    call("POST", "/traces", key, TRACE)
    for sender in senders:
        sender.send(body[-1:])
    assert [sender.getresponse().status for sender in senders] == [201] * CROWD


SCENES = [
    uploads_behind_a_delete,
    every_route_at_once,
    logouts_behind_a_delete,
    own_reads_and_keys,
    busy_key,
    slow_senders,
]

with open("server.log", "w") as log:
    server = subprocess.Popen([os.environ["PROGRAM"]], stderr=log)
try:
    wait_until(is_up, 60)
    bystander = sign_up("bo")
    for scene in SCENES:
        scene(bystander)
finally:
    server.terminate()
    server.wait(60)

#!/usr/bin/env python3
# Has one engineer's requests pile up behind a slow one, and checks that others are still served.
import contextlib
import json
import os
import subprocess
import time
import urllib.error
import urllib.request
from concurrent.futures import ThreadPoolExecutor

PASSWORD = "a test's password"
TRACE = {"name": "t", "device": "net", "postings": [{"name": "a", "vector": 1, "at_ns": 0}]}

# This is more than the server's connections to Postgres.
CROWD = 20

threads = ThreadPoolExecutor(500)


def send(method, path, token=None, body=None, timeout=120):
    headers = {"content-type": "application/json"}
    if token:
        headers["authorization"] = f"Bearer {token}"
    data = None if body is None else json.dumps(body).encode()
    request = urllib.request.Request(os.environ["URL"] + path, data, headers, method=method)
    try:
        reply = urllib.request.urlopen(request, timeout=timeout)
    except urllib.error.HTTPError as refusal:
        reply = refusal
    text = reply.read()
    return reply.status, json.loads(text) if text.startswith(b"{") else None


def call(method, path, token=None, body=None):
    status, reply = send(method, path, token, body, timeout=15)
    assert status < 300, (method, path, status, reply)
    return reply


def wait_until(condition, seconds):
    deadline = time.monotonic() + seconds
    while not condition():
        assert time.monotonic() < deadline, "timed out"
        time.sleep(0.05)


def is_up():
    try:
        return send("GET", "/healthz")[0] == 200
    except OSError:
        return False


def sign_up(name):
    return call("POST", "/signup", body={"name": name, "password": PASSWORD})["token"]


def add_key(token):
    return call("POST", "/keys", token, {"label": "nightly", "password": PASSWORD})


def crowd(method, path, token, body=None):
    return [threads.submit(send, method, path, token, body) for _ in range(CROWD)]


def statuses(sent):
    return sorted(one.result()[0] for one in sent)


# Until the block ends, a delete of the engineer's goes on, as that of a large trace would. All that
# reaches a policy or a run is held up too, as if it were slow.
@contextlib.contextmanager
def slow_delete(token):
    trace_id = call("POST", "/traces", token, TRACE)["id"]
    command = ["psql", "-XAtq", "-d", os.environ["DATABASE_URL"]]
    pipes = {"stdin": subprocess.PIPE, "stdout": subprocess.PIPE}
    with subprocess.Popen(command, text=True, **pipes) as psql:

        def ask(statements):
            print(statements, file=psql.stdin, flush=True)
            return psql.stdout.readline().strip()

        ask("begin; lock table policy, run; select 1;")
        deleted = threads.submit(send, "DELETE", f"/traces/{trace_id}", token)
        waiting = "select count(*) from pg_locks where relation = 'run'::regclass and not granted;"
        wait_until(lambda: ask(waiting) != "0", 15)
        yield
    assert deleted.result()[0] == 204


def expect_served(token):
    time.sleep(1)  # for the crowd to arrive
    trace = call("POST", "/traces", token, TRACE)
    assert call("GET", f"/traces/{trace['id']}", token) == trace
    assert call("GET", "/traces", token)["items"][0] == trace


def uploads_behind_a_delete(other):
    ann = sign_up("ann")
    key = add_key(ann)["key"]
    with slow_delete(ann):
        uploads = crowd("POST", "/traces", key, TRACE)
        expect_served(other)
    assert statuses(uploads) == [201] * CROWD


with open("server.log", "w") as log:
    server = subprocess.Popen([os.environ["PROGRAM"]], stderr=log)
try:
    wait_until(is_up, 60)
    bystander = sign_up("bo")
    for scene in [uploads_behind_a_delete]:
        scene(bystander)
finally:
    server.terminate()
    server.wait(60)

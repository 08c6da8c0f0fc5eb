#!/usr/bin/env python3
# Revokes a key while each kind of request of its engineer's is piled up, on two copies of the built
# server. Whatever they wait for, it takes under 5 s, and nothing more is saved with the key.
import contextlib
import itertools
import json
import os
import subprocess
import time
import urllib.error
import urllib.request
from concurrent.futures import ThreadPoolExecutor

PASSWORD = "a test's password"
PORTS = [int(os.environ["PORT"]) + offset for offset in (0, 1)]

# This is more than a copy serves of one engineer's at once.
CROWD = 6

threads = ThreadPoolExecutor(200)
numbers = itertools.count()


def send(method, path, token=None, body=None, port=PORTS[0], timeout=120):
    headers = {"content-type": "application/json"}
    number = next(numbers)
    if path == "/traces" and number % 4 < 2:
        headers["idempotency-key"] = f"build {number}"
    if token:
        headers["authorization"] = f"Bearer {token}"
    data = body if body is None or isinstance(body, bytes) else json.dumps(body).encode()
    request = urllib.request.Request(f"http://127.0.0.1:{port}{path}", data, headers, method=method)
    try:
        reply = urllib.request.urlopen(request, timeout=timeout)
    except urllib.error.HTTPError as refusal:
        reply = refusal
    text = reply.read()
    return reply.status, json.loads(text) if text.startswith(b"{") else None


def call(method, path, token=None, body=None):
    status, reply = send(method, path, token, body)
    assert status < 300, (method, path, status, reply)
    return reply


def crowd(method, path, token, body=None):
    return [threads.submit(send, method, path, token, body, PORTS[n % 2]) for n in range(CROWD)]


def statuses(sent):
    return [one.result()[0] for one in sent]


def wait_until(condition, seconds):
    deadline = time.monotonic() + seconds
    while not condition():
        assert time.monotonic() < deadline, "timed out"
        time.sleep(0.05)


def is_up(port):
    try:
        return send("GET", "/healthz", port=port)[0] == 200
    except OSError:
        return False


PSQL = ["psql", "-XAtq", "-d", os.environ["DATABASE_URL"]]


@contextlib.contextmanager
def locked(table):
    with subprocess.Popen(PSQL, text=True, stdin=subprocess.PIPE, stdout=subprocess.PIPE) as psql:
        print(f"begin; lock table {table}; select 1;", file=psql.stdin, flush=True)
        psql.stdout.readline()
        yield


def count(rows):
    return int(subprocess.check_output([*PSQL, "-c", f"select count(*) from {rows}"]))


def saved(name):
    return count(f"trace where name = '{name}'")


def trace(name, postings=()):
    return {"name": name, "device": "net", "postings": postings}


def new_engineer():
    name = f"engineer{next(numbers)}"
    credentials = {"name": name, "password": PASSWORD}
    token = call("POST", "/signup", body=credentials)["token"]
    keys = [call("POST", "/keys", token, {"label": "ci", "password": PASSWORD}) for _ in range(2)]
    return credentials, token, *keys


def revoke(token, key):
    began = time.monotonic()
    assert send("DELETE", f"/keys/{key['id']}", token, timeout=5)[0] == 204
    return time.monotonic() - began


# A lock on `run` holds up a delete, which the rest wait for. One on `trace` holds up the key's own
# upload, once it has had its turn.
def revoke_behind(table, others):
    credentials, token, leaked, kept = new_engineer()
    spare = call("POST", "/login", body=credentials)["token"]
    doomed = call("POST", "/traces", token, trace("doomed"))["id"]
    name = credentials["name"]
    with locked(table):
        if table == "run":
            deleted = threads.submit(send, "DELETE", f"/traces/{doomed}", token)
            wait_until(lambda: count("pg_locks where relation = 'run'::regclass and not granted"), 15)
        refused = crowd("POST", "/traces", leaked["key"], trace(name))
        time.sleep(0.5)
        accepted = crowd("POST", "/traces", kept["key"], trace(f"{name} kept"))
        waiting = [one for method, path, body in others for one in crowd(method, path, spare, body)]
        time.sleep(1)
        assert not any(upload.done() for upload in refused + accepted)
        seconds = revoke(token, leaked)
    print(f"{table}, {[path for _, path, _ in others]}: {seconds:.1f} s")

    assert statuses(refused) == [401] * CROWD and saved(name) == 0, statuses(refused)
    assert table != "run" or deleted.result()[0] == 204
    assert max(statuses(waiting), default=0) < 500, statuses(waiting)

    # A new password ends the other key too, so its uploads race with that.
    assert statuses(accepted).count(201) == saved(f"{name} kept")
    allowed = {201, 401} if NEW_PASSWORD in others else {201}
    assert set(statuses(accepted)) <= allowed, statuses(accepted)


# Nothing is locked here, but the key is never idle.
def revoke_amid_largest_uploads():
    credentials, token, leaked, _ = new_engineer()
    name = credentials["name"]
    postings = [{"name": f"{n:0100}", "vector": n % 65_536, "at_ns": n} for n in range(200_000)]
    uploads = crowd("POST", "/traces", leaked["key"], json.dumps(trace(name, postings)).encode())
    wait_until(lambda: saved(name) > 0, 60)
    print(f"the largest uploads: {revoke(token, leaked):.1f} s")
    before = saved(name)
    assert sorted(statuses(uploads)) == [201] * before + [401] * (CROWD - before), statuses(uploads)
    assert saved(name) == before


READS = [("GET", path, None) for path in ["/traces", "/runs", "/keys"]]
CHANGES = [
    ("POST", "/traces", trace("by hand")),
    ("POST", "/policies", {"name": "p", "window_ns": 1}),
    ("POST", "/runs", {"trace_ids": [0], "policy_ids": [0], "latency_bound_ns": 0}),
    *[("DELETE", f"/{kind}/0", None) for kind in ["traces", "policies", "runs", "keys"]],
]
NEW_KEY = ("POST", "/keys", {"label": "new", "password": PASSWORD})
LOGOUT = ("POST", "/logout", None)
NEW_PASSWORD = ("POST", "/password", {"password": PASSWORD, "new_password": "a newer password"})

servers = []
for port in PORTS:
    with open(f"server-{port}.log", "w") as log:
        environment = {**os.environ, "PORT": str(port)}
        servers.append(subprocess.Popen([os.environ["PROGRAM"]], stderr=log, env=environment))
try:
    wait_until(lambda: all(is_up(port) for port in PORTS), 60)
    for table in ["run", "trace"]:
        for others in [[], READS + CHANGES + [NEW_KEY]]:
            revoke_behind(table, others)

    # These wait for the delete, and then the engineer's other writes wait for them.
    for ending in [LOGOUT, NEW_PASSWORD]:
        for others in [[ending], [ending, NEW_KEY] + READS + CHANGES]:
            revoke_behind("run", others)
    revoke_amid_largest_uploads()
finally:
    for server in servers:
        server.terminate()
    for server in servers:
        server.wait(60)

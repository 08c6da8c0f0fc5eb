# What the scripts here share: running the built server, calling it, and reaching into its database.
# This file isn't run as a script, since its first line names no interpreter.
import contextlib
import json
import os
import subprocess
import time
import urllib.error
import urllib.request
from concurrent.futures import ThreadPoolExecutor

PORT = int(os.environ["PORT"])
TWO_PORTS = [PORT, PORT + 1]
PASSWORD = "a test's password"
MAX_POSTINGS = 200_000
PSQL = ["psql", "-XAtq", "-d", os.environ["DATABASE_URL"]]

threads = ThreadPoolExecutor(500)


def wait_until(condition, seconds):
    deadline = time.monotonic() + seconds
    while not condition():
        assert time.monotonic() < deadline, "timed out"
        time.sleep(0.02)


# Returns the reply's status and its JSON. A body of bytes is sent as it is.
def send(method, path, token=None, body=None, *, port=PORT, timeout=120, idempotency_key=None):
    headers = {"content-type": "application/json"}
    if token:
        headers["authorization"] = f"Bearer {token}"
    if idempotency_key:
        headers["idempotency-key"] = idempotency_key
    data = body if body is None or isinstance(body, bytes) else json.dumps(body).encode()
    request = urllib.request.Request(f"http://127.0.0.1:{port}{path}", data, headers, method=method)
    try:
        reply = urllib.request.urlopen(request, timeout=timeout)
    except urllib.error.HTTPError as refusal:
        reply = refusal
    text = reply.read()
    return reply.status, json.loads(text) if text.startswith(b"{") else None


# Like `send`, but it expects that status, and returns just the JSON.
def call(method, path, token=None, body=None, status=200, **options):
    got, reply = send(method, path, token, body, **options)
    assert got == status, (method, path, got, str(reply)[:300])
    return reply


# Like `send`, but it doesn't wait. `statuses` waits for the replies.
def begin(*request, **options):
    return threads.submit(send, *request, **options)


def statuses(begun):
    return [one.result()[0] for one in begun]


def is_up(port):
    try:
        return send("GET", "/healthz", port=port)[0] == 200
    except OSError:
        return False


# Runs a copy of the server on each port until the block ends, and gives the block their processes.
@contextlib.contextmanager
def serving(ports=(PORT,)):
    servers = []
    try:
        for port in ports:
            with open(f"server-{port}.log", "a") as log:
                command, environment = [os.environ["PROGRAM"]], {**os.environ, "PORT": str(port)}
                servers.append(subprocess.Popen(command, stdout=log, stderr=log, env=environment))
        wait_until(lambda: all(is_up(port) for port in ports), 60)
        yield servers
    finally:
        for server in servers:
            server.terminate()
        for server in servers:
            server.wait(60)


def sign_up(name):
    return call("POST", "/signup", body={"name": name, "password": PASSWORD})["token"]


def add_key(token):
    return call("POST", "/keys", token, {"label": "nightly", "password": PASSWORD}, 201)


def add_trace(token, body, port=PORT):
    return call("POST", "/traces", token, body, 201, port=port)["id"]


def add_policy(token, name, window_ns, **more):
    body = {"name": name, "window_ns": window_ns, **more}
    return call("POST", "/policies", token, body, 201)["id"]


def start_runs(token, trace_ids, policy_ids, bound_ns, port=PORT, **more):
    body = {"trace_ids": trace_ids, "policy_ids": policy_ids, "latency_bound_ns": bound_ns, **more}
    return call("POST", "/runs", token, body, 202, port=port)["items"]


# Counts the engineer's queued runs, up to a page of them.
def queued(token, port=PORT):
    return len(call("GET", "/runs?filter=status='queued'", token, port=port)["items"])


def all_items(path, token, port=PORT):
    page = call("GET", path, token, port=port)
    items = page["items"]
    while page.get("next"):
        page = call("GET", f"{path}?after={page['next']}", token, port=port)
        items += page["items"]
    return items


def sql(statement):
    return subprocess.check_output([*PSQL, "-c", statement], text=True).strip()


# Until the block ends, all that reaches those tables is held up, as if it were slow.
@contextlib.contextmanager
def locked(*tables):
    with subprocess.Popen(PSQL, text=True, stdin=subprocess.PIPE, stdout=subprocess.PIPE) as psql:
        print(f"begin; lock table {', '.join(tables)}; select 1;", file=psql.stdin, flush=True)
        psql.stdout.readline()
        yield


# Until the block ends, the trace's delete goes on, as that of a large one would. It's held up by a
# lock on the runs, which can cover other tables too.
@contextlib.contextmanager
def slow_delete(token, trace_id, also_locking=()):
    with locked(*also_locking, "run"):
        deleted = begin("DELETE", f"/traces/{trace_id}", token)
        waiting = "select pid from pg_locks where relation = 'run'::regclass and not granted"
        wait_until(lambda: sql(waiting), 15)
        yield
    assert statuses([deleted]) == [204]

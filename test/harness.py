# What the scripts here share: running the built server, calling it, and reaching into its database.
# This file isn't run as a script, since its first line names no interpreter.
import contextlib
import json
import os
import subprocess
import time
import urllib.error
import urllib.request

PORT = int(os.environ["PORT"])
TWO_PORTS = [PORT, PORT + 1]
PASSWORD = "a test's password"
MAX_POSTINGS = 200_000
PSQL = ["psql", "-XAtq", "-d", os.environ["DATABASE_URL"]]


def wait_until(condition, seconds):
    deadline = time.monotonic() + seconds
    while not condition():
        assert time.monotonic() < deadline, "timed out"
        time.sleep(0.02)


# Returns the reply's status and its JSON. A body of bytes is sent as it is.
def send(method, path, token=None, body=None, *, port=PORT, timeout=120):
    headers = {"content-type": "application/json"}
    if token:
        headers["authorization"] = f"Bearer {token}"
    data = body if body is None or isinstance(body, bytes) else json.dumps(body).encode()
    request = urllib.request.Request(f"http://127.0.0.1:{port}{path}", data, headers, method=method)
    try:
        reply = urllib.request.urlopen(request, timeout=timeout)
    except urllib.error.HTTPError as refusal:
        reply = refusal
    text = reply.read()
    return reply.status, json.loads(text) if text.startswith(b"{") else None


# Like `send`, but it expects that status, and returns just the JSON.
def call(method, path, token=None, body=None, status=200, **options):
    got, reply = send(method, path, token, body, **options)
    assert got == status, (method, path, got, str(reply)[:300])
    return reply


def is_up(port):
    try:
        return send("GET", "/healthz", port=port)[0] == 200
    except OSError:
        return False


# Runs a copy of the server on each port until the block ends, and gives the block their processes.
@contextlib.contextmanager
def serving(ports=(PORT,)):
    servers = []
    try:
        for port in ports:
            with open(f"server-{port}.log", "a") as log:
                command, environment = [os.environ["PROGRAM"]], {**os.environ, "PORT": str(port)}
                servers.append(subprocess.Popen(command, stdout=log, stderr=log, env=environment))
        wait_until(lambda: all(is_up(port) for port in ports), 60)
        yield servers
    finally:
        for server in servers:
            server.terminate()
        for server in servers:
            server.wait(60)


def sign_up(name):
    return call("POST", "/signup", body={"name": name, "password": PASSWORD})["token"]


def add_key(token):
    return call("POST", "/keys", token, {"label": "nightly", "password": PASSWORD}, 201)


def add_trace(token, body, port=PORT):
    return call("POST", "/traces", token, body, 201, port=port)["id"]


def add_policy(token, name, window_ns, **more):
    body = {"name": name, "window_ns": window_ns, **more}
    return call("POST", "/policies", token, body, 201)["id"]


def start_runs(token, trace_ids, policy_ids, bound_ns, port=PORT, **more):
    body = {"trace_ids": trace_ids, "policy_ids": policy_ids, "latency_bound_ns": bound_ns, **more}
    return call("POST", "/runs", token, body, 202, port=port)["items"]


# Counts the engineer's queued runs, up to a page of them.
def queued(token, port=PORT):
    return len(call("GET", "/runs?filter=status='queued'", token, port=port)["items"])


def all_items(path, token, port=PORT):
    page = call("GET", path, token, port=port)
    items = page["items"]
    while page.get("next"):
        page = call("GET", f"{path}?after={page['next']}", token, port=port)
        items += page["items"]
    return items


def sql(statement):
    return subprocess.check_output([*PSQL, "-c", statement], text=True).strip()

#!/usr/bin/env python3
# Counts the rows that Postgres reads for an engineer's work, in a database that others have filled.
# Its choice of a plan goes by their rows, and a bad one gives the same answers, so no scene sees it.
import contextlib
import json
import os
import subprocess
import time
import urllib.request

TABLES = ["trace", "policy", "run", "run_vector", "flagged_posting"]

# Postgres may change a statement's plan once it has run five times.
REPEATS = 10


def call(method, path, token=None, body=None):
    headers = {"content-type": "application/json"}
    if token:
        headers["authorization"] = f"Bearer {token}"
    data = None if body is None else json.dumps(body).encode()
    request = urllib.request.Request(os.environ["URL"] + path, data, headers, method=method)
    text = urllib.request.urlopen(request, timeout=120).read()
    return json.loads(text) if text.startswith(b"{") else None


def sql(statement):
    command = ["psql", "-XAtq", "-d", os.environ["DATABASE_URL"], "-c", statement]
    return subprocess.check_output(command, text=True).strip()


def wait_until(condition, seconds):
    deadline = time.monotonic() + seconds
    while not condition():
        assert time.monotonic() < deadline, "timed out"
        time.sleep(0.02)


def is_up():
    try:
        call("GET", "/healthz")
        return True
    except OSError:
        return False


# A connection's counts are only sure to be recorded once it has closed, so this waits for that.
@contextlib.contextmanager
def serving():
    with open("server.log", "a") as log:
        server = subprocess.Popen([os.environ["PROGRAM"]], stdout=log, stderr=log)
    try:
        wait_until(is_up, 60)
        yield
        wait_until(lambda: sql("select count(*) from st_jobs") == "0", 240)
    finally:
        server.terminate()
        server.wait(60)

    others = "select pid from pg_stat_activity where datname = current_database()"
    wait_until(lambda: not sql(f"{others} and pid <> pg_backend_pid()"), 60)


def rows_read():
    ours = f"relname = any('{{{','.join(TABLES)}}}')"
    scanned = sql(f"select sum(seq_tup_read) from pg_stat_user_tables where {ours}")
    return int(scanned) + int(sql(f"select sum(idx_tup_read) from pg_stat_user_indexes where {ours}"))


def sign_up(name):
    return call("POST", "/signup", body={"name": name, "password": "a test's password"})["token"]


def upload(token, size):
    postings = [{"name": f"p{n}", "vector": n, "at_ns": 10 * n} for n in range(size)]
    return call("POST", "/traces", token, {"name": "t", "device": "net", "postings": postings})["id"]


def add_policy(token, name):
    return call("POST", "/policies", token, {"name": name, "window_ns": 5})["id"]


# Every posting is late.
def compare(token, trace_ids, policy_ids):
    body = {"trace_ids": trace_ids, "policy_ids": policy_ids, "latency_bound_ns": 0}
    return [run["id"] for run in call("POST", "/runs", token, body)["items"]]


with serving():
    # The statistics are taken here, and not whenever Postgres gets around to it.
    for table in TABLES:
        sql(f"alter table {table} set (autovacuum_enabled = false)")
    ann, bo = sign_up("ann"), sign_up("bo")
    compare(ann, [upload(ann, 10_000)], [add_policy(ann, f"{n}") for n in range(4)])
sql(f"analyze {', '.join(TABLES)}")

before = rows_read()
with serving():
    compare(bo, [upload(bo, 1)], [add_policy(bo, f"{n}") for n in range(REPEATS)])
read = rows_read() - before
assert read <= 1_000, f"{REPEATS} runs of one posting read {read} rows"

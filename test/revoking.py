#!/usr/bin/env python3
# Revokes a key while each kind of request of its engineer's is piled up, on two copies of the built
# server. Whatever they wait for, it takes under 5 s, and nothing more is saved with the key.
import itertools
import json
import time

from harness import (
    MAX_POSTINGS, PASSWORD, TWO_PORTS, add_key, add_trace, begin, call, locked, serving, sign_up,
    slow_delete, sql, statuses, wait_until,
)

# This is more than a copy serves of one engineer's at once.
CROWD = 6

numbers = itertools.count()


# The requests go to each copy in turn. Each copy gets uploads with and without an idempotency key,
# since claiming one resets how long an upload may wait for a lock.
def crowd(method, path, token, body=None):
    begun = []
    for n in range(CROWD):
        key = f"build {next(numbers)}" if path == "/traces" and n % 4 < 2 else None
        begun.append(begin(method, path, token, body, port=TWO_PORTS[n % 2], idempotency_key=key))
    return begun


def saved(name):
    return int(sql(f"select count(*) from trace where name = '{name}'"))


def trace(name, postings=()):
    return {"name": name, "device": "net", "postings": postings}


def new_engineer():
    name = f"engineer{next(numbers)}"
    token = sign_up(name)
    return name, token, add_key(token), add_key(token)


def revoke(token, key):
    began = time.monotonic()
    call("DELETE", f"/keys/{key['id']}", token, status=204, timeout=5)
    return time.monotonic() - began


# A lock on `run` holds up a delete, which the rest wait for. One on `trace` holds up the key's own
# upload, once it has had its turn.
def revoke_behind(table, others):
    name, token, leaked, kept = new_engineer()
    spare = call("POST", "/login", body={"name": name, "password": PASSWORD})["token"]
    doomed = add_trace(token, trace("doomed"))
    with slow_delete(token, doomed) if table == "run" else locked(table):
        refused = crowd("POST", "/traces", leaked["key"], trace(name))
        time.sleep(0.5)
        accepted = crowd("POST", "/traces", kept["key"], trace(f"{name} kept"))
        waiting = [one for method, path, body in others for one in crowd(method, path, spare, body)]
        time.sleep(1)
        assert not any(upload.done() for upload in refused + accepted)
        seconds = revoke(token, leaked)
    print(f"{table}, {[path for _, path, _ in others]}: {seconds:.1f} s")

    assert statuses(refused) == [401] * CROWD and saved(name) == 0, statuses(refused)
    assert max(statuses(waiting), default=0) < 500, statuses(waiting)

    # A new password ends the other key too, so its uploads race with that.
    assert statuses(accepted).count(201) == saved(f"{name} kept")
    allowed = {201, 401} if NEW_PASSWORD in others else {201}
    assert set(statuses(accepted)) <= allowed, statuses(accepted)


# Nothing is locked here, but the key is never idle.
def revoke_amid_largest_uploads():
    name, token, leaked, _ = new_engineer()
    postings = [
        {"name": f"{n:0100}", "vector": n % 65_536, "at_ns": n} for n in range(MAX_POSTINGS)
    ]
    uploads = crowd("POST", "/traces", leaked["key"], json.dumps(trace(name, postings)).encode())
    wait_until(lambda: saved(name) > 0, 60)
    print(f"the largest uploads: {revoke(token, leaked):.1f} s")
    before = saved(name)
    assert sorted(statuses(uploads)) == [201] * before + [401] * (CROWD - before), statuses(uploads)
    assert saved(name) == before


READS = [("GET", path, None) for path in ["/traces", "/runs", "/keys"]]
CHANGES = [
    ("POST", "/traces", trace("by hand")),
    ("POST", "/policies", {"name": "p", "window_ns": 1}),
    ("POST", "/runs", {"trace_ids": [0], "policy_ids": [0], "latency_bound_ns": 0}),
    *[("DELETE", f"/{kind}/0", None) for kind in ["traces", "policies", "runs", "keys"]],
]
NEW_KEY = ("POST", "/keys", {"label": "new", "password": PASSWORD})
LOGOUT = ("POST", "/logout", None)
NEW_PASSWORD = ("POST", "/password", {"password": PASSWORD, "new_password": "a newer password"})

with serving(TWO_PORTS):
    for table in ["run", "trace"]:
        for others in [[], READS + CHANGES + [NEW_KEY]]:
            revoke_behind(table, others)

    # These wait for the delete, and then the engineer's other writes wait for them.
    for ending in [LOGOUT, NEW_PASSWORD]:
        for others in [[ending], [ending, NEW_KEY] + READS + CHANGES]:
            revoke_behind("run", others)
    revoke_amid_largest_uploads()

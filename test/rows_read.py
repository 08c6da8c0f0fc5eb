#!/usr/bin/env python3
# Counts the rows that Postgres reads for an engineer's work, in a database that others have filled.
# Its choice of a plan goes by their rows, and a bad one gives the same answers, so no scene sees it.
import contextlib

from harness import add_policy, add_trace, call, serving, sign_up, sql, start_runs, wait_until

TABLES = ["trace", "policy", "run", "run_vector", "flagged_posting"]

# Postgres may change a statement's plan once it has run five times.
REPEATS = 10

# The engineers whose work is counted have this many traces, and ten times as many runs.
OWN_TRACES = 200

WINDOW_NS = 5


# Serves until the block and its jobs have ended. A connection's counts are only sure to be recorded
# once it has closed, so this waits for that too.
@contextlib.contextmanager
def serving_until_counted():
    with serving():
        yield
        wait_until(lambda: sql("select count(*) from st_jobs") == "0", 240)

    others = "select pid from pg_stat_activity where datname = current_database()"
    wait_until(lambda: not sql(f"{others} and pid <> pg_backend_pid()"), 60)


def rows_read():
    ours = f"relname = any('{{{','.join(TABLES)}}}')"
    return int(sql(f"""
        select (select sum(seq_tup_read) from pg_stat_user_tables where {ours})
          + (select sum(idx_tup_read) from pg_stat_user_indexes where {ours})
        """))


def upload(token, size):
    postings = [{"name": f"p{n}", "vector": n, "at_ns": 10 * n} for n in range(size)]
    return add_trace(token, {"name": "t", "device": "net", "postings": postings})


# Every posting is late.
def compare(token, trace_ids, policy_ids):
    return [run["id"] for run in start_runs(token, trace_ids, policy_ids, bound_ns=0)]


# Gives whoever owns the policy that many empty traces, each with a run under ten new policies.
def fill(policy_id, trace_count):
    sql(f"""
        with owner as (select owner_id from policy where id = {policy_id}),
        traces as (
          insert into trace (owner_id, name, device, posting_count, recording)
          select owner_id, 'filler', 'block', 0, '{{"postings":[]}}'
          from owner, generate_series(1, {trace_count}) returning owner_id, id),
        policies as (
          insert into policy (owner_id, name, window_ns, suppress_ns, while_suppressed)
          select owner_id, 'filler ' || n, 0, 0, 'defer'
          from owner, generate_series(1, 10) as n returning id)
        insert into run (owner_id, trace_id, policy_id, latency_bound_ns,
          verdict, notification_count, late_count, lost_count)
        select owner_id, traces.id, policies.id, 0, 'pass', 0, 0, 0 from traces, policies
        """)


# Returns a line for each kind of work that reads too much. Work on one thing may read a few rows.
# A search, a quota or a foreign key may also go through the engineer's own, but only a few times.
def overruns(name, is_in_statistics):
    with serving_until_counted():
        token = sign_up(name)
        trace_ids = [upload(token, 1) for _ in range(REPEATS)]
        policy_ids = [add_policy(token, f"{n}", WINDOW_NS) for n in range(REPEATS)]
        run_ids = compare(token, trace_ids, policy_ids[:1])
    fill(policy_ids[0], OWN_TRACES)
    if is_in_statistics:
        sql(f"analyze {', '.join(TABLES)}")

    def get(path, ids=run_ids):
        return lambda n: call("GET", path.format(ids[n]), token)

    def delete(path, ids):
        return lambda n: call("DELETE", path.format(ids[n]), token, status=204)

    few, own = 200, 10 * OWN_TRACES * 10
    searches = ["", "device=net", "policy=0", "verdict=late", "sort=-worst_wait_ns", "sort=trace"]
    searches += ["filter=max_pending%3D3", "sort=headroom_ns"]
    works = [
        ("upload", own, lambda n: upload(token, 1)),
        ("add a policy", own, lambda n: add_policy(token, f"new {n}", WINDOW_NS)),
        ("30 replays", own, lambda n: compare(token, trace_ids, policy_ids[:3])),
        ("a wide report", own, lambda n: compare(token, [upload(token, 500)], policy_ids[:1])),
        ("list traces", own, get("/traces")),
        ("list policies", own, get("/policies")),
        *[(f"search {query}", own, get(f"/runs?{query}")) for query in searches],
        ("show a trace", few, get("/traces/{}", trace_ids)),
        ("show a policy", few, get("/policies/{}", policy_ids)),
        ("show a run", few, get("/runs/{}")),
        ("list vectors", few, get("/runs/{}/vectors")),
        ("list flagged", few, get("/runs/{}/flagged")),
        ("delete a run", few, delete("/runs/{}", run_ids)),
        ("delete a trace", own, delete("/traces/{}", trace_ids)),
    ]

    lines, total = [], rows_read()
    for label, most, work in works:
        with serving_until_counted():
            for n in range(REPEATS):
                work(n)
        before, total = total, rows_read()
        each = (total - before) // REPEATS
        print(f"{name}, {label}: {each}")
        if each > most:
            lines.append(f"{name}, {label}: read {each} rows, where {most} would do")
    return lines


with serving_until_counted():
    # The statistics are taken here, and not whenever Postgres gets around to it. No table has over
    # 30,000 rows, so they're of every row and not of a random sample.
    for table in TABLES:
        sql(f"alter table {table} set (autovacuum_enabled = false)")
    ann, bo = sign_up("ann"), sign_up("bo")

    # Postgres rightly scans a table of a page or two, so each table needs more rows than that.
    policies = [add_policy(ann, f"{n}", WINDOW_NS) for n in range(900)]
    compare(ann, [upload(ann, 5_000)], policies[:4])
fill(policies[0], 2_000)
sql(f"analyze {', '.join(TABLES)}")

before = rows_read()
with serving_until_counted():
    compare(bo, [upload(bo, 1)], [add_policy(bo, f"{n}", WINDOW_NS) for n in range(REPEATS)])
read = rows_read() - before
failures = [f"{REPEATS} runs of one posting read {read} rows"] if read > 1_000 else []

# Postgres takes an engineer who isn't in its statistics yet to have one row in each table.
failures += overruns("newcomer", is_in_statistics=False)
failures += overruns("regular", is_in_statistics=True)
assert not failures, "\n".join(["", *failures])

// Upgrades: the rows that older builds saved, and the reports of older copies that still run.
import keys { KeyChecks }
import sql
import server/db { Schema }
import server/scenarios { TestClient, anonymous, as_user }
import /src/database
import /src/main { with_saved_rows, with_server }
import ./helpers {
  PolicyBody, Totals, add_policy, add_trace, all_items, credentials, database_keys, execute,
  filtered, finished, flagged_in, masked, outcome_of, password_of, policies_in, refusal_of,
  run_under, sample_policy, settings_in, sign_up, start_runs, watched,
}

with scenarios
with Keys, KeyChecks = database_keys()

// Returns the migrations of the last build that had no such column.
fn migrations_before(column: Str) -> [db.Step] {
  steps = database.Migrations.steps
  adding =
    steps.find_where(step => step.statement().with_placeholders().contains("add column {column} "))
  steps[..adding else panic("a migration adds it")]
}

// README.md's example as it was saved before vectors could be tuned, with a run that's still queued
// and one of an empty trace.
const rows_before_tuning: Sql = """
  insert into st_member (id, name, login_name, stamp) values ('m1', 'ann', 'ann', '');
  insert into trace (owner_id, name, device, posting_count, recording) values
    ('m1', 'boot', 'virtio-net', 4, '\{"postings":[
      \{"name":"rx-1","vector":33,"at_ns":0}, \{"name":"rx-2","vector":33,"at_ns":20000},
      \{"name":"tx-1","vector":34,"at_ns":100000}, \{"name":"tx-2","vector":34,"at_ns":120000}]}'),
    ('m1', 'idle', 'virtio-net', 0, '\{"postings":[]}');
  insert into policy (owner_id, name, window_ns, suppress_ns, while_suppressed) values
    ('m1', 'short', 10000, 0, 'defer'), ('m1', 'masked', 10000, 50000, 'ignore');
  with lines as (insert into run_vector values
    ('m1', 1, 33, 2, 0, 0, 10000), ('m1', 1, 34, 2, 0, 0, 10000),
    ('m1', 2, 33, 2, 1, 0, 90000), ('m1', 2, 34, 2, 0, 1, 10000)),
  flagged as (insert into flagged_posting values
    ('m1', 2, 1, 'rx-2', 33, 20000, 'late', 90000), ('m1', 2, 3, 'tx-2', 34, 120000, 'lost', null))
  insert into run (owner_id, trace_id, policy_id, latency_bound_ns,
    verdict, notification_count, late_count, lost_count, worst_wait_ns) values
    ('m1', 1, 1, 25000, 'pass', 4, 0, 0, 10000),
    ('m1', 1, 2, 25000, 'lost', 2, 1, 1, 90000),
    ('m1', 1, 2, 25000, null, null, null, null, null),
    ('m1', 2, 1, 25000, 'pass', 0, 0, 0, null);
  insert into st_call (queue, key, owner, body, added, next)
    values ('replays/members', 'queued', 'm1', '\{"run_id":3}', 0, 0)
  """

// Two runs under README.md's `watched`, as they were saved while idle ticks sent notifications. The
// second is still queued.
const rows_with_idle_ticks: Sql = """
  insert into st_member (id, name, login_name, stamp) values ('m1', 'ann', 'ann', '');
  insert into trace (owner_id, name, device, posting_count, recording) values
    ('m1', 'quiet', 'virtio-net', 5, '\{"postings":[
      \{"name":"a","vector":33,"at_ns":0}, \{"name":"b","vector":33,"at_ns":1},
      \{"name":"c","vector":33,"at_ns":2}, \{"name":"d","vector":33,"at_ns":3},
      \{"name":"e","vector":33,"at_ns":61000}]}');
  insert into policy (owner_id, name, window_ns, suppress_ns, while_suppressed, watchdog_ns)
    values ('m1', 'watched', 10000, 50000, 'ignore', 60000);
  with lines as (insert into run_vector values ('m1', 1, 33, 5, 1, 0, 59000, 10000, 0, 25000)),
  flagged as (insert into flagged_posting values ('m1', 1, 4, 'e', 33, 61000, 'late', 59000))
  insert into run (owner_id, trace_id, policy_id, latency_bound_ns, verdict,
    notification_count, late_count, lost_count, worst_wait_ns, headroom_ns, knows_watchdog) values
    ('m1', 1, 1, 25000, 'late', 3, 1, 0, 59000, -34000, true),
    ('m1', 1, 1, 25000, null, null, null, null, null, null, false);
  insert into st_call (queue, key, owner, body, added, next)
    values ('replays/members', 'queued', 'm1', '\{"run_id":2}', 0, 0)
  """

// A run of 1,000 postings and one of 1,001, as they were left in the two queues. The postings are
// 100 apart, and only ticks deliver them.
const rows_in_both_queues: Sql = """
  insert into st_member (id, name, login_name, stamp) values ('m1', 'ann', 'ann', '');
  insert into trace (owner_id, name, device, posting_count, recording)
    select 'm1', 'steady', 'virtio-net', size, json_build_object('postings',
      json_agg(json_build_object('name', 'p' || n, 'vector', 33, 'at_ns', 100 * n) order by n))
    from generate_series(1000, 1001) as size, generate_series(0, size - 1) as n
    group by size order by size;
  insert into policy (owner_id, name, window_ns, suppress_ns, while_suppressed, watchdog_ns)
    values ('m1', 'watched', 1000000, 0, 'defer', 33300);
  insert into run (owner_id, trace_id, policy_id, latency_bound_ns)
    values ('m1', 1, 1, 33199), ('m1', 2, 1, 33199);
  insert into st_call (queue, key, owner, body, added, next) values
    ('small_replays/members', 'small', 'm1', '\{"run_id":1}', 0, 0),
    ('replays/members', 'large', 'm1', '\{"run_id":2}', 0, 0)
  """

// Signs in the Ann of those rows, who borrows the hash of Bo's password.
fn saved_ann() -> TestClient {
  _ = sign_up("bo")
  execute("update st_member set stamp = (select stamp from st_member where name = 'bo')")
  as_user("ann").with_login(anonymous().post("/login", credentials("ann", password_of("bo"))))
}

test "policies and runs from before vectors could be tuned show the new fields" {
  with_saved_rows(migrations_before("max_pending"), rows_before_tuning, () => {
    ann = saved_ann()
    expect all_items(ann, "/policies", ["name", "max_pending", "vectors"])
      == [`"masked" 0 []`, `"short" 0 []`]

    _ = finished(ann, 3)
    expect all_items(ann, "/runs", ["verdict", "max_pending", "headroom_ns"], "sort=id")
      == [`"pass" 0 15000`, `"lost" 0 -65000`, `"lost" 0 -65000`, `"pass" 0 null`]
    expect policies_in(filtered(ann, "headroom_ns < 0")) == ["masked", "masked"]
    expect all_items(ann, "/runs", ["id"], "sort=-headroom_ns,id") == ["1", "2", "3", "4"]
    expect all_items(ann, "/runs", ["id"], "sort=headroom_ns,id") == ["2", "3", "1", "4"]
    expect settings_in(ann, 1) == "33 10000 0 25000 10000, 34 10000 0 25000 10000"
    expect settings_in(ann, 2) == "33 10000 0 25000 90000, 34 10000 0 25000 10000"
    for part in ["vectors", "flagged"] {
      expect ann.get("/runs/3/{part}").body == ann.get("/runs/2/{part}").body
    }
  })
}

test "runs from before the watchdog show none, and one delivers what their policy lost" {
  with_saved_rows(migrations_before("max_pending"), rows_before_tuning, () => {
    ann = saved_ann()
    expect all_items(ann, "/policies", ["watchdog_ns"]) == ["0", "0"]
    expect all_items(ann, "/runs", ["watchdog_ns"]) == ["0", "0", "0", "0"]
    for id in [2, 3] {
      expect outcome_of(finished(ann, id)) == `"lost" 2 1 90000 -65000`
    }

    sooner = run_under(ann, 1, watched(60_000), 25_000)
    expect outcome_of(sooner) == `"late" 3 0 40000 -15000`
    expect flagged_in(ann, sooner) == `"rx-2" 40000`
    expect ann.get("/runs/{sooner.int_at("id")}/vectors").json_at("items.1")
      == `{"vector":34,"posting_count":2,"late_count":0,"lost_count":0,"worst_wait_ns":20000,"window_ns":10000,"max_pending":0,"latency_bound_ns":25000}`

    later = run_under(ann, 1, watched(65_000), 25_000)
    expect outcome_of(later) == `"late" 3 0 45000 -20000`
    expect flagged_in(ann, later) == `"rx-2" 45000, "tx-1" 30000`

    expect policies_in(filtered(ann, "watchdog_ns > 0")) == ["ignore 65000", "ignore 60000"]
    expect all_items(ann, "/runs", ["watchdog_ns"], "sort=-watchdog_ns")
      == ["65000", "60000", "0", "0", "0", "0"]
  })
}

test "a report that counted idle ticks stays as it is, and a queued run gets the new answer" {
  with_saved_rows(migrations_before("skips_idle_ticks"), rows_with_idle_ticks, () => {
    ann = saved_ann()
    expect outcome_of(finished(ann, 2)) == `"pass" 2 0 10000 15000`
    expect outcome_of(finished(ann, 1)) == `"late" 3 0 59000 -34000`
    expect flagged_in(ann, finished(ann, 1)) == `"e" 59000`
  })
}

test "runs that an earlier build left in either queue get their reports" {
  with_saved_rows(database.Migrations.steps, rows_in_both_queues, () => {
    ann = saved_ann()
    (small, large) = (finished(ann, 1), finished(ann, 2))
    expect outcome_of(small) == `"late" 3 0 33300 -101`
    expect outcome_of(large) == `"late" 4 0 33300 -101`

    in_both = `"p0" 33300, "p1" 33200, "p334" 33200, "p667" 33200`
    expect flagged_in(ann, small) == in_both
    expect flagged_in(ann, large) == "{in_both}, \"p1000\" 33200"
  })
}

test "the database refuses an older build's report of a run that tunes any vector" {
  // None of these changes the sample's report.
  ignoring = sample_policy("p", :ignore)
  (policy, bounded) = each(
    (PolicyBody { ..ignoring, max_pending: 9 }, "[]"),
    (PolicyBody { ..ignoring, vectors: `[{"vector":7}]` }, "[]"),
    (PolicyBody { ..ignoring, vectors: "[]" }, `[{"vector":7,"latency_bound_ns":0}]`),
  )

  with_server(() => {
    ann = sign_up("ann")
    policy_id = add_policy(ann, policy).int_at("id")
    started = start_runs(ann, [add_trace(ann)], [policy_id], 10, bounded)
    _ = finished(ann, started.int_at("items.0.id"))

    right: sql.Fragment<Totals> = "'lost', 2, 1, 1, 90"
    expect refusal_of(right).contains("tuning_was_replayed")
    expect refusal_of(right, headroom_ns: -80) == "accepted"
  })
}

test "the database refuses an older build's report of a run with a watchdog" {
  with_server(() => {
    ann = sign_up("ann")
    policy = PolicyBody { ..sample_policy("p", :ignore), watchdog_ns: 200 }
    _ = run_under(ann, add_trace(ann), policy, 10)

    right: sql.Fragment<Totals> = "'late', 3, 2, 0, 90"
    expect refusal_of(right, headroom_ns: -80).contains("watchdog_was_replayed")
    expect refusal_of(right, headroom_ns: -80, knows_watchdog: true)
      .contains("idle_ticks_were_skipped")
    expect refusal_of(right, headroom_ns: -80, knows_watchdog: true, skips_idle_ticks: true)
      == "accepted"
  })
}

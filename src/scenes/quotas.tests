// Each limit on what an engineer may keep or queue.
import keys { KeyChecks }
import tasks
import server/scenarios { Reply, TestClient, becomes_true }
import server/test_db
import /src/main { with_server }
import /src/samples { on_vector_33 }
import ./helpers {
  PolicyBody, add_key, add_policy, add_sample_policy, add_trace, database_keys, execute, finished,
  password_of, sample_policy, script_with, sign_up, start_runs, start_sample, upload,
}

with scenarios
with Keys, KeyChecks = database_keys()

fn expect_over_quota(reply: Reply) {
  expect reply.status() == 409 and reply.contains("over_quota")
}

// Starts a run whose job can't end, and gives the engineer `more` like it that aren't due yet.
fn hold_up_jobs(client: TestClient, more: Int) -> Reply {
  execute("alter table flagged_posting add constraint refused check (false)")
  started = start_sample(client)
  execute("""
    insert into st_call (queue, key, owner, body, added, next, is_later)
    select queue, key || n, owner, body, added, next * 2, true
    from st_call, generate_series(1, {more}) as n
    """)
  started
}

test "of two uploads at once, only one gets the last of the room" {
  with_server(() => {
    ann = sign_up("ann")
    full = add_trace(ann)
    execute("update trace set posting_count = 20000000 - 5")
    statuses = simulate(only: [], () => tasks.map_index(2, _ => upload(ann, "net").status()))
    expect statuses.sorted() == [201, 409]
    expect upload(sign_up("bo"), "net").status() == 201

    expect ann.delete("/traces/{full}").status() == 204
    expect upload(ann, "net").status() == 201
  })
}

test "runs that would pass the quota are all refused" {
  with_server(() => {
    ann = sign_up("ann")
    trace_id = add_trace(ann)
    policy_ids = ["a", "b", "c"].map(name => add_sample_policy(ann, name))
    execute("update trace set posting_count = 25000000")
    expect start_runs(ann, [trace_id], policy_ids, 10).status() == 409
    expect ann.get("/runs").int_at("items.size") == 0
    expect start_runs(ann, [trace_id], policy_ids[..2], 10).status() == 202
  })
}

test "an engineer can have 10,000 traces, whether they or their script upload them" {
  with_server(() => {
    ann = sign_up("ann")
    script = script_with(add_key(ann, password_of("ann")))
    first = upload(ann, "net", []).int_at("id")
    execute("""
      insert into trace (owner_id, name, device, posting_count, recording)
      select owner_id, name, device, posting_count, recording from trace, generate_series(1, 9998)
      """)
    expect upload(script, "last", []).status() == 201
    expect_over_quota(upload(script, "one more", []))
    expect_over_quota(upload(ann, "one more", []))
    expect test_db.rows("select count(*) from trace") == [[some("10000")]]
    expect upload(sign_up("bo"), "net").status() == 201

    expect ann.delete("/traces/{first}").status() == 204
    expect upload(ann, "one more", []).status() == 201
  })
}

test "an engineer can have 100,000 runs" {
  set_time_limit(2m)
  with_server(() => {
    ann = sign_up("ann")
    trace_id = upload(ann, "idle", []).int_at("id")
    policy_ids = ["a", "b", "c"].map(name => add_sample_policy(ann, name))
    first = start_runs(ann, [trace_id], policy_ids[..1], 10).int_at("items.0.id")
    execute("""
      insert into run (owner_id, trace_id, policy_id, latency_bound_ns)
      select owner_id, trace_id, policy_id, 10 from run, generate_series(1, 99997)
      """)
    expect_over_quota(start_runs(ann, [trace_id], policy_ids, 10))
    expect start_runs(ann, [trace_id], policy_ids[..2], 10).status() == 202
    expect_over_quota(start_runs(ann, [trace_id], policy_ids[..1], 10))
    expect test_db.rows("select count(*) from run") == [[some("100000")]]
    expect start_sample(sign_up("bo")).status() == 202

    expect ann.delete("/runs/{first}").status() == 204
    expect start_runs(ann, [trace_id], policy_ids[..1], 10).status() == 202
  })
}

test "of two comparisons at once, only one gets the last of the room" {
  with_server(() => {
    ann = sign_up("ann")
    trace_id = add_trace(ann)
    policy_id = add_sample_policy(ann, "deferring")
    execute("update trace set posting_count = 50000000")
    statuses = simulate(only: [], () => {
      tasks.map_index(2, _ => start_runs(ann, [trace_id], [policy_id], 10).status())
    })

    expect statuses.sorted() == [202, 409]
    expect ann.get("/runs").int_at("items.size") == 1
  })
}

test "the jobs of deleted runs can't pile up without end" {
  set_time_limit(2m)
  with_server(() => {
    ann = sign_up("ann")
    first = hold_up_jobs(ann, 200_000 - 1)
    expect ann.delete("/traces/{first.int_at("items.0.trace_id")}").status() == 204
    expect becomes_true(1m, () => {
      test_db.rows("select count(*) from st_call") == [[some("199999")]]
    })

    trace_ids = [add_trace(ann)]
    policy_ids = [first.int_at("items.0.policy_id"), add_sample_policy(ann, "other")]
    expect start_runs(ann, trace_ids, policy_ids, 10).status() == 429
    expect ann.get("/runs").int_at("items.size") == 0
    expect start_runs(ann, trace_ids, policy_ids[..1], 10).status() == 202
    expect start_runs(ann, trace_ids, policy_ids[..1], 10).status() == 429
    expect start_sample(sign_up("bo")).status() == 202

    execute("delete from st_call")
    expect start_runs(ann, trace_ids, policy_ids, 10).status() == 202
  })
}

test "small and large runs share an engineer's places" {
  set_time_limit(2m)
  with_server(() => {
    ann = sign_up("ann")
    policy_ids = [hold_up_jobs(ann, 200_000 - 2).int_at("items.0.policy_id")]
    (small, large) = (add_trace(ann), add_trace(ann, on_vector_33(List.filled(1_001, 0))))

    // A bound of 0 makes its postings late, so this run keeps the last place.
    expect start_runs(ann, [large], policy_ids, 0).status() == 202
    for trace_id in [small, large] {
      expect start_runs(ann, [trace_id], policy_ids, 0).status() == 429
    }
  })
}

test "a comparison past 50 traces, 20 policies or a day's bound is refused" {
  with_server(() => {
    (ann, day) = (sign_up("ann"), 86_400_000_000_000)
    trace_id = add_trace(ann)
    policy_id =
      add_policy(ann, PolicyBody { ..sample_policy("longest"), window_ns: day }).int_at("id")
    expect add_policy(ann, PolicyBody { name: "too long", window_ns: day + 1 }).status() == 400
    expect start_runs(ann, List.filled(51, trace_id), [policy_id], 10).status() == 400
    expect start_runs(ann, [trace_id], List.filled(21, policy_id), 10).status() == 400
    expect start_runs(ann, [trace_id], [policy_id], day + 1).status() == 400

    started = start_runs(ann, List.filled(50, trace_id), List.filled(20, policy_id), day)
    expect started.int_at("items.size") == 1
    expect finished(ann, started.int_at("items.0.id")).text_at("verdict") == "pass"
  })
}

test "an engineer can have a thousand policies" {
  with_server(() => {
    ann = sign_up("ann")
    execute("""
      insert into policy (owner_id, name, window_ns, suppress_ns, while_suppressed)
      select id, n::text, 0, 0, 'defer' from st_member, generate_series(1, 999) as n
      """)
    expect add_policy(ann, sample_policy("last")).status() == 201
    expect add_policy(ann, sample_policy("one more")).status() == 409
  })
}

// The background jobs: failures, races, and the queues for small and large runs.
import keys { KeyChecks }
import tasks
import server/scenarios { TestClient, becomes_true, kill, start, wait }
import server/test_db
import /src/main { with_server }
import /src/samples { steady }
import ./helpers {
  add_sample_policy, add_trace, database_keys, execute, expect_sample_report, finished, hold_lock,
  log_in, sign_up, start_runs, start_sample,
}

with scenarios
with Keys, KeyChecks = database_keys()

// Starts two runs of a new trace of that size, whose postings each wait 10. Returns their ids.
fn start_sized(client: TestClient, size: Size, bound_ns: Int) -> List<Int> {
  trace_id = add_trace(client, steady(size))
  policy_ids = List.filled_by(2, n => add_sample_policy(client, "{trace_id} {n}"))
  started = start_runs(client, [trace_id], policy_ids, bound_ns)
  List.filled_by(2, index => started.int_at("items.{index}.id"))
}

fn is_done(client: TestClient, run_id: Int) -> Bool {
  client.get("/runs/{run_id}").text_at("status") == "done"
}

test "whatever fails, a run that was accepted is reported once and whole" {
  set_time_limit(5m)
  with_server(() => {
    ann = sign_up("ann")
    trace_id = add_trace(ann)
    policy_id = add_sample_policy(ann, "ignoring", :ignore)
    retrying = ann.with_header("idempotency-key", "k")
    simulate(() => {
      _ = start_runs(retrying, [trace_id], [policy_id], 10)
      wait(1s)
    })

    expect_sample_report(
      ann,
      start_runs(retrying, [trace_id], [policy_id], 10).int_at("items.0.id"),
    )
    expect ann.get("/runs").int_at("items.size") == 1
  })
}

test "a run whose report is refused for days keeps its job, and shows none of the report" {
  with_server(() => {
    ann = sign_up("ann")
    execute("alter table flagged_posting add constraint refused check (false)")
    id = start_sample(ann).int_at("items.0.id")
    wait(5s)
    kill()
    wait(1000h)
    start([])
    wait(30s)

    back = log_in("ann")
    expect back.get("/runs/{id}").text_at("status") == "queued"
    expect test_db.rows("select run_id from run_vector").is_empty()
    expect test_db.rows("select count(*) from st_jobs where status <> 'given_up' and tries > 1")
      == [[some("1")]]

    execute("alter table flagged_posting drop constraint refused")
    expect_sample_report(back, id)
  })
}

test "runs that start as their trace is deleted leave nothing behind" {
  set_time_limit(5m)
  with_server(() => {
    ann = sign_up("ann")
    trace_id = add_trace(ann)
    policy_id = add_sample_policy(ann, "ignoring", :ignore)
    expect start_runs(ann, [trace_id], [policy_id], 10).status() == 202

    statuses = simulate(only: [], () => tasks.map_index(2, index => {
      if index == 0 { return ann.delete("/traces/{trace_id}").status() }
      start_runs(ann, [trace_id], [policy_id], 10).status()
    }))

    // The runs either came first, or found no trace.
    expect statuses is [204, 202 | 404]
    expect becomes_true(10s, () => test_db.rows("select id from st_jobs").is_empty())
    expect test_db.rows("select id from run union select run_id from flagged_posting").is_empty()
  })
}

test "however long runs on one side of 1,000 postings take, those on the other don't wait" {
  set_time_limit(2m)
  (slow_size, quick_size) = each((1_001, 0), (1_001, 2), (1_001, 1_000), (1, 1_001), (1_000, 1_001))
  with_server(() => {
    (others, dee) = (["ann", "bo", "cy"].map(name => sign_up(name)), sign_up("dee"))

    // The lock holds up just the runs that have late postings.
    (_, held) = tasks.all(
      () => hold_lock("lock table flagged_posting in share mode", 15s),
      () => {
        wait(1s)
        slow = others.map(other => start_sized(other, slow_size, 9))
        quick = start_sized(dee, quick_size, 10)
        expect becomes_true(5s, () => quick.all(id => is_done(dee, id)))
        for index, other in others { expect not slow[index].any(id => is_done(other, id)) }
        slow
      },
    )

    for index, other in others {
      for id in held[index] { expect finished(other, id).int_at("late_count") == slow_size }
    }
  })
}

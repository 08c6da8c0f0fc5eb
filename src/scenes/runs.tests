// Starting runs, reading their reports, and deleting them.
import json
import keys { KeyChecks }
import server/scenarios
import server/test_db
import /src/main { with_server }
import /src/samples { steady }
import ./helpers {
  PolicyBody, add_sample_policy, add_trace, database_keys, entries, execute, expect_refusal,
  expect_sample_report, finished, run_under, sign_up, start_runs, start_sample, upload,
}

with scenarios
with Keys, KeyChecks = database_keys()

test "each trace is replayed under each policy, in the background" {
  with_server(() => {
    ann = sign_up("ann")
    trace_ids = [upload(ann, "net").int_at("id"), upload(ann, "idle", []).int_at("id")]
    deferring = add_sample_policy(ann, "deferring")
    ignoring = add_sample_policy(ann, "ignoring", :ignore)
    started = start_runs(ann, trace_ids, [deferring, ignoring, deferring], 39)
    expect started.status() == 202 and started.int_at("items.size") == 4
    expect started.text_at("items.0.status") == "queued"
    expect started.json_at("items.0.verdict") == "null"
    expect started.json_at("items.0.headroom_ns") == "null"

    columns = [
      "device", "policy", "verdict", "notification_count", "late_count", "lost_count",
      "worst_wait_ns", "headroom_ns",
    ]
    lines = List.filled_by(4, index => {
      run = finished(ann, started.int_at("items.{index}.id"))
      columns.map(column => run.json_at(column)).join(" ")
    })

    expect lines == [
      `"net" "deferring" "late" 4 2 0 40 -1`,
      `"net" "ignoring" "lost" 2 1 1 90 -51`,
      `"idle" "deferring" "pass" 0 0 0 null null`,
      `"idle" "ignoring" "pass" 0 0 0 null null`,
    ]
  })
}

test "a report has each vector's worst wait, and names each late or lost posting" {
  with_server(() => {
    ann = sign_up("ann")
    id = start_sample(ann).int_at("items.0.id")
    expect_sample_report(ann, id)

    next = ann.get("/runs/{id}/flagged?limit=1").text_at("next")
    expect ann.get("/runs/{id}/flagged?after={next}").text_at("items.0.name") == "tail"

    expect sign_up("bo").get("/runs/{id}/vectors").status() == 404

    expect ann.delete("/runs/{id}").status() == 204
    expect ann.get("/runs/{id}/flagged").status() == 404
    expect test_db.rows("select run_id from flagged_posting union select run_id from run_vector")
      .is_empty()
  })
}

test "a repeated comparison gets its first reply, a changed one gets 409, and neither adds a run" {
  with_server(() => {
    ann = sign_up("ann")
    trace_ids = [add_trace(ann)]
    policy_ids = [add_sample_policy(ann, "deferring")]
    retrying = ann.with_header("idempotency-key", "comparison 7")
    first = start_runs(retrying, trace_ids, policy_ids, 10)
    _ = finished(ann, first.int_at("items.0.id"))

    repeat = start_runs(retrying, trace_ids, policy_ids, 10)
    expect repeat.status() == 202 and repeat.body == first.body
    expect repeat.text_at("items.0.status") == "queued"

    changed = start_runs(retrying, trace_ids, policy_ids, 11)
    expect changed.status() == 409 and changed.text_at("code") == "key_reused"
    expect ann.get("/runs").int_at("items.size") == 1
  })
}

test "a queued run doesn't look as if nothing was flagged" {
  with_server(() => {
    ann = sign_up("ann")
    run = finished(ann, start_sample(ann).int_at("items.0.id"))

    // This copy has no job, so it stays queued.
    execute("""
      insert into run (id, owner_id, trace_id, policy_id, latency_bound_ns)
      select 99, owner_id, trace_id, policy_id, 0 from run where id = {run.int_at("id")}
      """)

    expect ann.get("/runs/99/flagged").status() == 409
    expect ann.get("/runs/99/vectors").status() == 409
  })
}

test "a page has at most 1,000 flagged postings, or 100 runs" {
  with_server(() => {
    ann = sign_up("ann")
    trace_id = add_trace(ann, steady(1_001))
    run = run_under(ann, trace_id, PolicyBody { window_ns: 10 }, 9)
    expect run.int_at("late_count") == 1_001

    flagged = "/runs/{run.int_at("id")}/flagged"
    first = ann.get(flagged)
    expect first.int_at("items.size") == 1_000
    last = ann.get("{flagged}?after={first.text_at("next")}")
    expect last.int_at("items.size") == 1 and last.int_at("items.0.position") == 1_000
    expect json.parse(last.body).at("next").opt_text() is none

    expect ann.get("{flagged}?limit=1000").status() == 200
    expect ann.get("{flagged}?limit=1001").status() == 400
    expect ann.get("/runs?limit=100").status() == 200
    expect ann.get("/runs?limit=101").status() == 400
  })
}

test "no run starts if a trace or a policy is missing, or is someone else's" {
  with_server(() => {
    (ann, bo) = (sign_up("ann"), sign_up("bo"))
    (own, other) = (add_trace(ann), add_trace(bo))
    policy_id = add_sample_policy(ann, "deferring")
    expect start_runs(ann, [own, other], [policy_id], 10).status() == 404
    expect start_runs(ann, [own], [policy_id, 99], 10).status() == 404
    expect start_runs(ann, [own], [], 10).status() == 400
    expect start_runs(ann, [own], [policy_id], -1).status() == 400
    expect test_db.rows("select id from run").is_empty()
  })
}

test "a policy can't be deleted while a run uses it, and a trace takes its runs with it" {
  with_server(() => {
    ann = sign_up("ann")
    run = finished(ann, start_sample(ann).int_at("items.0.id"))
    expect ann.delete("/policies/{run.int_at("policy_id")}").status() == 409
    expect ann.delete("/traces/{run.int_at("trace_id")}").status() == 204
    expect ann.get("/runs/{run.int_at("id")}").status() == 404
    expect ann.delete("/policies/{run.int_at("policy_id")}").status() == 204
  })
}

test "no run starts if a vector's bound is bad or repeated" {
  with_server(() => {
    ann = sign_up("ann")
    (trace_ids, policy_ids) = ([add_trace(ann)], [add_sample_policy(ann, "p")])
    bound = `,"latency_bound_ns":86400000000000`
    for listed in [
      "null",
      `[{"vector":33}]`,
      `[{"latency_bound_ns":1}]`,
      `[{"vector":65536,"latency_bound_ns":1}]`,
      `[{"vector":33,"latency_bound_ns":-1}]`,
      `[{"vector":33,"latency_bound_ns":86400000000001}]`,
      `[{"vector":33,"latency_bound_ns":1,"window_ns":1}]`,
      "{entries(257, bound)}",
    ] {
      expect start_runs(ann, trace_ids, policy_ids, 10, listed).status() == 400
    }

    twice = `[{"vector":33,"latency_bound_ns":1},{"vector":33,"latency_bound_ns":1}]`
    expect_refusal(start_runs(ann, trace_ids, policy_ids, 10, twice), ["vector_bounds", "33"])
    expect test_db.rows("select id::text from run union select key from st_call").is_empty()

    none_listed = start_runs(ann, trace_ids, policy_ids, 10, "[]").int_at("items.0.id")
    all_listed =
      start_runs(ann, trace_ids, policy_ids, 10, entries(256, bound)).int_at("items.0.id")
    expect finished(ann, none_listed).text_at("verdict") == "late"
    expect finished(ann, all_listed).text_at("verdict") == "pass"
  })
}

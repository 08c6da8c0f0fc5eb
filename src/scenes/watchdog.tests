// Runs under a policy that has a watchdog.
import keys { KeyChecks }
import server/scenarios
import /src/main { with_server }
import /src/recording { Time }
import /src/replay { Suppressed }
import /src/samples { on_vector_33, posting }
import ./helpers {
  PolicyBody, add_policy, add_trace, all_items, database_keys, finished, flagged_in, outcome_of,
  run_under, settings_in, sign_up, start_runs, watched,
}

with scenarios
with Keys, KeyChecks = database_keys()

test "the watchdog starts at the earliest posting, and ticks through any suppression" {
  with_server(() => {
    ann = sign_up("ann")
    trace_id =
      add_trace(ann, [posting("c", 33, 55_000), posting("a", 33, 1_000), posting("b", 33, 15_000)])
    for mode in Suppressed.all {
      run = run_under(ann, trace_id, watched(30_000, mode), 25_000)
      expect outcome_of(run) == `"pass" 3 0 16000 9000`
    }

    unwatched = run_under(ann, trace_id, watched(0), 25_000)
    expect outcome_of(unwatched) == `"lost" 1 2 10000 15000`
    expect flagged_in(ann, unwatched) == `"b" null, "c" null`
  })
}

test "a tick empties the count that a limit goes by" {
  with_server(() => {
    ann = sign_up("ann")
    trace_id = add_trace(ann, [
      posting("a", 33, 0),
      posting("b", 33, 8_000),
      posting("c", 33, 12_000),
      posting("d", 33, 19_000),
    ])
    policy = PolicyBody { window_ns: 100_000, max_pending: 3, watchdog_ns: 10_000 }
    expect outcome_of(run_under(ann, trace_id, policy, 10_000)) == `"pass" 2 0 10000 0`
  })
}

test "a watchdog, a suppression, and a vector's own limit and bound all work together" {
  with_server(() => {
    ann = sign_up("ann")
    trace_id = add_trace(ann, [
      posting("tx-1", 34, 0),
      posting("tx-2", 34, 5_000),
      posting("tx-3", 34, 130_000),
      posting("rx-1", 33, 20_000),
      posting("rx-2", 33, 50_000),
    ])

    policy = PolicyBody {
      window_ns: 10_000,
      suppress_ns: 30_000,
      while_suppressed: :ignore,
      vectors: `[{"vector":34,"window_ns":100000,"max_pending":2}]`,
      watchdog_ns: 40_000,
    }

    policy_id = add_policy(ann, policy).int_at("id")
    looser = `[{"vector":34,"latency_bound_ns":30000}]`
    id = start_runs(ann, [trace_id], [policy_id], 25_000, looser).int_at("items.0.id")
    expect outcome_of(finished(ann, id)) == `"late" 4 0 30000 -5000`
    expect settings_in(ann, id) == "33 10000 0 25000 30000, 34 100000 2 30000 30000"
    expect all_items(ann, "/runs/{id}/flagged", ["name", "position"]) == [`"rx-2" 3`]
  })
}

test "an idle tick makes no posting late, however many others the trace has" {
  with_server(() => {
    ann = sign_up("ann")
    policy_id = add_policy(ann, watched(60_000, each(Suppressed.all))).int_at("id")
    traces: List<(List<Time>, Int)> = [
      ([0, 1, 2, 3, 61_000], 2),
      ([0, 1, 2, 3, 61_000, 1_000_000_000], 3),
      ([0, 70_000], 2),
      ([0, 0, 70_000], 2),
    ]

    for (times, notification_count) in traces {
      id = start_runs(ann, [add_trace(ann, on_vector_33(times))], [policy_id], 25_000)
        .int_at("items.0.id")
      expect outcome_of(finished(ann, id)) == "\"pass\" {notification_count} 0 10000 15000"
    }
  })
}

test "a posting that comes just after an idle tick isn't suppressed" {
  with_server(() => {
    ann = sign_up("ann")
    trace_id = add_trace(ann, on_vector_33([0, 0, 110_000]))
    for watchdog_ns in [100_000, 50_000] {
      expect outcome_of(run_under(ann, trace_id, watched(watchdog_ns), 25_000))
        == `"pass" 2 0 10000 15000`
    }
  })
}

test "watchdogs whose ticks all find nothing pending cost the same" {
  with_server(() => {
    ann = sign_up("ann")
    bursts = add_trace(ann, on_vector_33(List.filled_by(100, n => Time(n / 10 * 1_000_000))))
    for watchdog_ns in [500_000, 100_000, 50_000] {
      policy = PolicyBody { name: "{watchdog_ns}", window_ns: 10_000, watchdog_ns }
      expect outcome_of(run_under(ann, bursts, policy, 25_000)) == `"pass" 10 0 10000 15000`
    }
  })
}

test "a tick that carries a posting starts a suppression, even after an idle one" {
  with_server(() => {
    ann = sign_up("ann")
    trace_id = add_trace(ann, on_vector_33([0, 1, 2, 3, 115_000, 130_000]))
    run = run_under(ann, trace_id, watched(60_000), 25_000)
    expect outcome_of(run) == `"late" 3 0 50000 -25000`
    expect flagged_in(ann, run) == `"p5" 50000`
  })
}

// Runs that limit how many postings are pending, or give vectors their own settings and bounds.
import keys { KeyChecks }
import server/scenarios { Reply, TestClient }
import /src/main { with_server }
import /src/recording { Time, Vector }
import /src/replay { Suppressed }
import /src/samples { numbered, posting }
import ./helpers {
  PolicyBody, add_policy, add_trace, all_items, database_keys, filtered, finished, flagged_in,
  policies_in, run_under, settings_in, sign_up, start_runs,
}

with scenarios
with Keys, KeyChecks = database_keys()

// Runs a storm on vector 33, and then any `last` posting, under a limit of 2 and a suppression.
fn run_storm(client: TestClient, mode: Suppressed, last: [(Vector, Time)]) -> Reply {
  storm: List<(Vector, Time)> = [(33, 0), (33, 1_000), (33, 2_000), (33, 3_000)]
  trace_id = add_trace(client, numbered(storm + last))
  policy = PolicyBody {
    name: "for {trace_id}",
    window_ns: 50_000,
    suppress_ns: 10_000,
    while_suppressed: mode,
    max_pending: 2,
  }

  run_under(client, trace_id, policy, 5_000)
}

test "a limit cuts a burst short, unless the vector's entry lifts it" {
  with_server(() => {
    ann = sign_up("ann")
    burst = add_trace(ann, [
      posting("a", 33, 0),
      posting("b", 33, 1_000),
      posting("c", 33, 2_000),
      posting("d", 33, 2_000),
      posting("e", 33, 5_000),
      posting("x", 34, 500),
    ])

    limited = run_under(
      ann,
      burst,
      PolicyBody { name: "limited", window_ns: 50_000, max_pending: 3 },
      1_000,
    )
    expect limited.int_at("notification_count") == 2 and limited.int_at("max_pending") == 3
    expect flagged_in(ann, limited) == `"a" 2000, "x" 1500, "e" 50000`
    expect limited.int_at("headroom_ns") == -49_000

    policy = PolicyBody {
      name: "lifted",
      window_ns: 50_000,
      max_pending: 3,
      vectors: `[{"vector":33,"max_pending":0}]`,
    }

    lifted = run_under(ann, burst, policy, 1_000)
    expect lifted.int_at("notification_count") == 1 and lifted.int_at("worst_wait_ns") == 50_000

    _ = run_under(ann, burst, PolicyBody { name: "plain", window_ns: 50_000 }, 1_000)
    expect policies_in(filtered(ann, "max_pending = 3")) == ["lifted", "limited"]
    expect all_items(ann, "/runs", ["max_pending"], "sort=-max_pending") == ["3", "3", "0"]
  })
}

test "a storm waits out a suppression, or else depends on a later posting" {
  with_server(() => {
    ann = sign_up("ann")
    deferred = run_storm(ann, :defer, [(33, 20_000)])
    expect deferred.int_at("notification_count") == 3
    expect flagged_in(ann, deferred) == `"p2" 9000, "p3" 8000, "p4" 50000`

    ignored = run_storm(ann, :ignore, [(33, 20_000)])
    expect ignored.int_at("notification_count") == 2
    expect flagged_in(ann, ignored) == `"p2" 18000, "p3" 17000`

    by_another = run_storm(ann, :ignore, [(34, 20_000)])
    expect by_another.int_at("notification_count") == 2
    expect flagged_in(ann, by_another) == `"p2" 68000, "p3" 67000, "p4" 50000`

    stranded = run_storm(ann, :ignore, [])
    expect stranded.int_at("notification_count") == 1 and stranded.text_at("verdict") == "lost"
    expect flagged_in(ann, stranded) == `"p2" null, "p3" null`
    expect stranded.int_at("headroom_ns") == 4_000
  })
}

test "each vector is held to its own bound, and the headroom finds the run that broke one" {
  with_server(() => {
    ann = sign_up("ann")
    mixed = add_trace(ann, [
      posting("tx-1", 34, 0),
      posting("rx-1", 33, 30_000),
      posting("tx-2", 34, 50_000),
      posting("tx-3", 34, 60_000),
    ])

    policy = PolicyBody {
      name: "split",
      window_ns: 100_000,
      vectors: `[{"vector":33,"window_ns":10000}]`,
    }

    split = add_policy(ann, policy)
    expect split.int_at("max_pending") == 0 and split.int_at("vectors.0.max_pending") == 0

    looser = `[{"vector":34,"latency_bound_ns":120000}]`
    passed = start_runs(ann, [mixed], [split.int_at("id")], 10_000, looser).int_at("items.0.id")
    tighter = `[{"vector":33,"latency_bound_ns":9999},{"vector":7,"latency_bound_ns":0}]`
    late = start_runs(ann, [mixed], [split.int_at("id")], 95_000, tighter).int_at("items.0.id")

    expect flagged_in(ann, finished(ann, passed)) == ""
    expect settings_in(ann, passed) == "33 10000 0 10000 10000, 34 100000 0 120000 100000"
    expect flagged_in(ann, finished(ann, late)) == `"rx-1" 10000, "tx-2" 100000`
    expect settings_in(ann, late) == "33 10000 0 9999 10000, 34 100000 0 95000 100000"

    fields = [
      "verdict", "window_ns", "latency_bound_ns", "notification_count", "worst_wait_ns",
      "headroom_ns",
    ]
    expect all_items(ann, "/runs", fields, "sort=headroom_ns")
      == [`"late" 100000 95000 2 100000 -5000`, `"pass" 100000 10000 2 100000 0`]
    expect all_items(ann, "/runs", ["id"], "filter=headroom_ns%3C0") == ["{late}"]
  })
}

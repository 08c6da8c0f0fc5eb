// Engineers are kept apart.
import keys { KeyChecks }
import server/access_test { Customer }
import server/scenarios { Reply, TestClient, anonymous }
import server/two_worlds
import /src/main { with_server }
import /src/recording { Posting }
import /src/samples { sample_postings }
import ./helpers {
  PolicyBody, add_key, add_policy, add_sample_policy, change_password, database_keys, entries,
  finished, log_in, password_of, sample_policy, script_with, sign_up, start_runs, upload,
}

with scenarios
with Keys, KeyChecks = database_keys()

fn set_up_engineer(name: Str) -> Customer {
  engineer = sign_up(name)
  script = script_with(add_key(engineer, password_of(name)), name)
  _ = add_key(engineer, password_of(name))

  // A list of vectors is all numbers, so each engineer has vectors and a long wait of their own.
  own = access_test.names.find_where(other => other == name) else panic("a listed name")
  postings = List.filled_by(2, i => {
    Posting { name: "{name} {i}", vector: u16(51_234 + 1_000 * own + i), at_ns: 0 }
  })

  var lists: List<Text> = ["/keys", "/traces", "/policies", "/runs"]
  for number in 0..2 {
    trace_id = upload(engineer, name, postings).int_at("id")
    policy = PolicyBody { ..sample_policy("{name} {number}"), window_ns: 71_234_567_890_123 + own }
    policy_id = add_policy(engineer, policy).int_at("id")
    listed = entries(2, `,"latency_bound_ns":1`)
    run_id = start_runs(engineer, [trace_id], [policy_id], 0, listed).int_at("items.0.id")
    _ = finished(engineer, run_id)
    lists.append(["/runs/{run_id}/vectors", "/runs/{run_id}/flagged"])
  }

  tuned = PolicyBody {
    name: "{name} unused",
    window_ns: 500,
    max_pending: 3,
    vectors: entries(2, `,"window_ns":1,"max_pending":2`),
    watchdog_ns: 9,
  }

  _ = add_policy(engineer, tuned)
  _ = engineer.get("/runs?filter=late_count%3E0&sort=-late_count")
  for list in lists {
    _ = engineer.get("{list}?after={engineer.get("{list}?limit=1").text_at("next")}")
  }

  Customer {
    people: [engineer, log_in(name), script],
    refused: [(script, "/* except /traces /signup /login /healthz")],
  }
}

// Uploads the postings, and replays them under a new policy.
fn upload_and_run(client: TestClient, label: Str, postings: [Posting]) -> Reply {
  trace_id = upload(client, label, postings).int_at("id")
  started = start_runs(client, [trace_id], [add_sample_policy(client, label, :ignore)], 10)
  finished(client, started.int_at("items.0.id"))
}

const searches: List<Text> = ["/runs?verdict=lost", "/runs?sort=-worst_wait_ns&limit=1"]

// This finds each route by itself, and fails if one engineer can see or change another's data. If
// it can't make a request work, send that route one in the set-up.
test "each route keeps engineers apart" {
  set_time_limit(5m)
  access_test.run(with_server, set_up_engineer)
}

test "nothing that others are sent depends on what an engineer's trace and report hold" {
  set_time_limit(5m)
  two_worlds.run(with_server, worlds => {
    (ann, bo) = (sign_up("ann"), sign_up("bo"))
    _ = upload_and_run(bo, "block", sample_postings[..2])
    _ = worlds.secretly_either(
      owner: ann,
      outsiders: [bo, script_with(add_key(bo, password_of("bo")), "bo"), anonymous()],
      () => upload_and_run(ann, "net", sample_postings),
      () => upload_and_run(ann, "gpu", []),
    )
    worlds.also_get(searches)
  })
}

// Ids are counted across all engineers, so a new row's id does show that others have added some.
test "others can't tell an engineer's trace, policy or run from one that doesn't exist" {
  set_time_limit(5m)
  two_worlds.run(
    with_server,
    worlds => {
      (ann, bo) = (sign_up("ann"), sign_up("bo"))
      own = upload_and_run(bo, "block", sample_postings[..2])
      hidden = worlds.secretly(owner: ann, outsiders: [bo, anonymous()], () => {
        upload_and_run(ann, "net", sample_postings)
      })

      _ = start_runs(bo, [hidden.int_at("trace_id")], [own.int_at("policy_id")], 10)
      _ = start_runs(bo, [own.int_at("trace_id")], [hidden.int_at("policy_id")], 10)
      _ = change_password(bo, password_of("ann"), "a newer password")
      worlds.also_get(searches)
    },
    except: ["POST /traces", "POST /policies", "POST /runs"],
  )
}

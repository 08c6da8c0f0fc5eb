// Saving policies, and refusing bad ones.
import keys { KeyChecks }
import server/scenarios { Reply, TestClient }
import server/test_db
import /src/main { with_server }
import ./helpers {
  PolicyBody, add_policy, database_keys, entries, expect_refusal, sample_policy, sign_up,
}

with scenarios
with Keys, KeyChecks = database_keys()

// Sends a policy that's good but for one field, whose value is JSON.
fn add_policy_with(client: TestClient, field: Str, value: Str) -> Reply {
  client.post("/policies", PolicyBody { window_ns: 500 }.object().raw(field, value).finish())
}

test "an engineer saves, lists and deletes policies, each under its own name" {
  with_server(() => {
    (ann, bo) = (sign_up("ann"), sign_up("bo"))
    plain = add_policy(ann, PolicyBody { name: "plain", window_ns: 500 })
    expect plain.int_at("suppress_ns") == 0 and plain.text_at("while_suppressed") == "defer"
    expect add_policy(ann, sample_policy("plain")).status() == 409
    expect add_policy(bo, sample_policy("plain")).status() == 201
    expect add_policy(ann, PolicyBody { name: "early", window_ns: -1 }).status() == 400

    path = "/policies/{plain.int_at("id")}"
    expect ann.get(path).body == plain.body
    expect ann.get("/policies").int_at("items.size") == 1
    expect ann.delete(path).status() == 204
    expect ann.get(path).status() == 404
  })
}

test "a policy shows its entries lowest first, and fills them in from its own settings" {
  with_server(() => {
    ann = sign_up("ann")
    listed =
      `[{"vector":34},{"vector":33},{"vector":65535,"window_ns":0},{"vector":0,"max_pending":0}]`
    added = add_policy(ann, PolicyBody { window_ns: 500, max_pending: 200_000, vectors: listed })
    expect added.status() == 201 and added.int_at("max_pending") == 200_000
    expect List.filled_by(added.int_at("vectors.size"), n => added.json_at("vectors.{n}")) == [
      `{"vector":0,"window_ns":500,"max_pending":0}`,
      `{"vector":33,"window_ns":500,"max_pending":200000}`,
      `{"vector":34,"window_ns":500,"max_pending":200000}`,
      `{"vector":65535,"window_ns":0,"max_pending":200000}`,
    ]

    expect ann.get("/policies/{added.int_at("id")}").body == added.body
    expect ann.get("/policies").json_at("items.0") == added.body

    for plain in [
      add_policy(ann, sample_policy("plain")),
      add_policy(ann, PolicyBody { name: "0", window_ns: 500, vectors: "[]" }),
    ] {
      expect plain.int_at("max_pending") == 0 and plain.json_at("vectors") == "[]"
    }

    longest = PolicyBody { name: "256", window_ns: 500, vectors: entries(256) }
    expect add_policy(ann, longest).int_at("vectors.size") == 256
  })
}

test "a policy with a bad limit, a bad entry or a repeated vector isn't saved" {
  with_server(() => {
    ann = sign_up("ann")
    for (field, value) in [
      ("max_pending", "-1"),
      ("max_pending", "200001"),
      ("max_pending", "null"),
      ("vectors", "null"),
      ("vectors", `[{}]`),
      ("vectors", `[{"vector":-1}]`),
      ("vectors", `[{"vector":65536}]`),
      ("vectors", `[{"vector":33,"suppress_ns":0}]`),
      ("vectors", `[{"vector":33,"window_ns":-1}]`),
      ("vectors", `[{"vector":33,"window_ns":86400000000001}]`),
      ("vectors", `[{"vector":33,"window_ns":null}]`),
      ("vectors", `[{"vector":33,"max_pending":-1}]`),
      ("vectors", `[{"vector":33,"max_pending":200001}]`),
      ("vectors", "{entries(257)}"),
    ] {
      expect add_policy_with(ann, field, value).status() == 400
    }

    twice = `[{"vector":33},{"vector":7},{"vector":33}]`
    expect_refusal(add_policy_with(ann, "vectors", twice), ["vectors", "33"])
    expect test_db.rows("select id from policy").is_empty()
  })
}

test "a policy that repeats several vectors is refused for the lowest" {
  with_server(() => {
    listed = `[{"vector":34},{"vector":33},{"vector":34},{"vector":33}]`
    refusal = add_policy_with(sign_up("ann"), "vectors", listed)
    expect_refusal(refusal, ["33"])
    expect refusal.text_at("code") == "repeated_vector"
    expect not refusal.text_at("error").contains("34")
  })
}

test "a policy's watchdog is from 0 to a day, and a vector can't have its own" {
  with_server(() => {
    ann = sign_up("ann")
    for (field, value) in [
      ("watchdog_ns", "-1"),
      ("watchdog_ns", "86400000000001"),
      ("watchdog_ns", "null"),
      ("watchdog_ns", "1.5"),
      ("watchdog_ns", `"1"`),
      ("vectors", `[{"vector":33,"watchdog_ns":0}]`),
    ] {
      expect add_policy_with(ann, field, value).status() == 400
    }

    expect test_db.rows("select id from policy").is_empty()

    longest = add_policy(ann, PolicyBody { window_ns: 500, watchdog_ns: 86_400_000_000_000 })
    expect longest.status() == 201 and longest.int_at("watchdog_ns") == 86_400_000_000_000
    expect ann.get("/policies/{longest.int_at("id")}").body == longest.body
    expect add_policy(ann, sample_policy("plain")).int_at("watchdog_ns") == 0
  })
}

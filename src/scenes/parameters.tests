// Query parameters that a route doesn't take.
import json
import keys { KeyChecks }
import server/scenarios { Reply, anonymous, served_routes }
import server/test_db
import /src/main { with_server }
import ./helpers {
  add_key, ann_with_three_runs, credentials, database_keys, expect_refusal, log_in, password_of,
  policies_in, script_with, sign_up,
}

with scenarios
with Keys, KeyChecks = database_keys()

// Returns a request that would work for Ann on each route but the health check. A route that's
// added later is among them, with no body.
fn request_for_each_route(key: Reply) -> List<(Text, Text, Text)> {
  password = json.quote(password_of("ann"))
  served_routes().filter(route => route.1 != "/healthz").map(((method, pattern)) => {
    id = if pattern == "/keys/:id" { key.text_at("id") } else { "1" }
    body: Text = match "{method} {pattern}" {
      "POST /signup" => credentials("cy", password_of("cy"))
      "POST /login" => credentials("ann", password_of("ann"))
      "POST /password" => "\{\"password\":{password},\"new_password\":\"a newer password\"}"
      "POST /keys" => "\{\"label\":\"weekly\",\"password\":{password}}"
      "POST /traces" => `{"name":"t","device":"d","postings":[]}`
      "POST /policies" => `{"name":"new","window_ns":1}`
      "POST /runs" => `{"trace_ids":[1],"policy_ids":[1],"latency_bound_ns":1}`
      else => ""
    }

    (method, pattern.replace(":id", id), body)
  })
}

const parameter_names: [Str] = [
  "after", "limit", "device", "policy", "verdict", "filter", "sort", "id", "name", "Limit",
  "limit ", "limit[]", "device.name", "a&b=c", "é",
]

test "a list refuses a parameter that it doesn't take, and reads those that it does" {
  with_server(() => {
    ann = ann_with_three_runs()
    expect_refusal(ann.get("/runs?status=queued"), ["status"])
    expect_refusal(ann.get("/runs?Verdict=lost"), ["Verdict"])
    expect_refusal(ann.get("/runs?verdict=lost&devise="), ["devise"])
    expect_refusal(ann.get("/traces?device=zz"), ["device"])

    found = ann.get("/runs?device=virtio-net&verdict=lost&limit=1&sort=-worst_wait_ns")
    expect policies_in(found) == ["masked"]
    expect policies_in(ann.get("/runs?device=")) == ["long", "masked", "short"]

    flagged = "/runs/{found.int_at("items.0.id")}/flagged"
    expect_refusal(ann.get("{flagged}?page=2"), ["page"])
    first = ann.get("{flagged}?limit=1")
    expect first.int_at("items.size") == 1 and first.text_at("items.0.name") == "rx-2"
    expect ann.get("{flagged}?after={first.text_at("next")}").text_at("items.0.name") == "tx-2"
  })
}

test "a refusal names just the first unknown parameter, and comes before a password is tried" {
  with_server(() => {
    refusal = sign_up("ann").get("/runs?zeta=1&alpha=2")
    expect_refusal(refusal, ["zeta"])
    expect not refusal.body.contains("alpha")

    wrong = credentials("ann", "not her password")
    expect_refusal(anonymous().post("/login?zeta=1", wrong), ["zeta"])
  })
}

test "a delete with an unknown parameter deletes nothing, and doesn't show whose run it is" {
  with_server(() => {
    (ann, bo) = (ann_with_three_runs(), sign_up("bo"))
    run = "/runs/{ann.get("/runs?policy=short").int_at("items.0.id")}"
    expect_refusal(ann.delete("{run}?dry_run=true"), ["dry_run"])
    expect ann.get(run).status() == 200

    (hidden, missing) = (bo.delete("{run}?dry_run=true"), bo.delete("/runs/99?dry_run=true"))
    expect hidden.status() == missing.status() and hidden.body == missing.body
    expect anonymous().delete("{run}?dry_run=true").status() == 401
  })
}

test "an upload with an unknown parameter isn't saved, and the health check takes any" {
  with_server(() => {
    ann = ann_with_three_runs()
    script = script_with(add_key(ann, password_of("ann"))).with_header("idempotency-key", "build 7")
    body = `{"name":"boot","device":"virtio-net","postings":[]}`
    expect_refusal(script.post("/traces?replace=true", body), ["replace"])
    expect ann.get("/traces").int_at("items.size") == 1
    expect script.get("/runs?status=queued").status() == 401
    expect anonymous().get("/healthz?probe=1").status() == 200

    // The refusal didn't use up the idempotency key, and a repeat is refused as the first was.
    expect script.post("/traces", body).status() == 201
    expect_refusal(script.post("/traces?replace=true", body), ["replace"])
  })
}

// This has no list of what each route takes. One that reads a parameter refuses to get it twice, so
// any other answer means that the parameter was ignored.
test "no route ignores a parameter, and a refusal changes nothing and is the same for everyone" {
  with_server(() => {
    (ann, bo) = (ann_with_three_runs(), sign_up("bo"))
    requests = request_for_each_route(add_key(ann, password_of("ann")))
    expect requests.size >= 21

    (rows, sessions) = (test_db.read_rows(), test_db.rows("select s::text from st_session s"))
    for (method, path, body) in requests {
      for name in parameter_names {
        sent = "{name.percent_encode()}=1"
        expect_refusal(ann.call(method, "{path}?{sent}&{sent}", body), [name])
      }

      for query in ["extra=1", "extra=", "extra", "&%65xtra=%zz"] {
        refusal = ann.call(method, "{path}?{query}", body)
        expect_refusal(refusal, ["extra"])
        expect bo.call(method, "{path}?{query}", body).body == refusal.body
      }
    }

    expect test_db.read_rows() == rows
    expect test_db.rows("select s::text from st_session s") == sessions
  })
}

test "whoever gets 401 from a route still does with an unknown parameter, and nobody else does" {
  with_server(() => {
    (ann, logged_out) = (ann_with_three_runs(), log_in("ann"))
    expect logged_out.post("/logout", "").status() == 204
    key = add_key(ann, password_of("ann"))
    for (method, path, body) in request_for_each_route(key) {
      for client in [anonymous(), logged_out, script_with(key)] {
        status = client.call(method, "{path}?extra=1", body).status()
        expect status == if client.call(method, path, body).status() == 401 { 401 } else { 400 }
      }
    }
  })
}

test "each list takes its parameters however they're written, and by HEAD too" {
  with_server(() => {
    ann = ann_with_three_runs()
    _ = add_key(ann, password_of("ann"))
    for list in ["/keys", "/traces", "/policies", "/runs", "/runs/2/vectors", "/runs/2/flagged"] {
      for query in ["limit=1", "after=&limit=1", "&%6Cimit=1&&"] {
        expect ann.get("{list}?{query}").int_at("items.size") == 1
        expect ann.call("HEAD", "{list}?{query}", "").status() == 200
      }

      expect ann.call("HEAD", "{list}?extra=1", "").status() == 400
    }

    expect ann.get("/runs?device=&policy=&verdict=&filter=&sort=&after=").body
      == ann.get("/runs").body
    expect ann.get("/runs/1?").status() == 200
  })
}

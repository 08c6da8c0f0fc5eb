// Steps that the tests of the server share.
import json
import server/scenarios { Reply, TestClient, anonymous, as_user, becomes_true }
import ./recording { Posting }
import ./replay { Suppressed }
import ./samples { sample_postings }

pub fn password_of(name: Str) -> Text { "the password of {name}" }

pub fn credentials(name: Str, password: Str) -> Text {
  json.object().put("name", name).put("password", password).finish()
}

pub fn sign_up(name: Str) -> TestClient {
  as_user(name).with_login(anonymous().post("/signup", credentials(name, password_of(name))))
}

pub fn log_in(name: Str) -> TestClient {
  as_user(name).with_login(anonymous().post("/login", credentials(name, password_of(name))))
}

pub fn change_password(client: TestClient, password: Str, new_password: Str) -> Reply {
  body = json.object().put("password", password).put("new_password", new_password).finish()
  client.post("/password", body)
}

pub fn upload(client: TestClient, device: Str, postings: [Posting] = sample_postings) -> Reply {
  body = json.object().put("name", "boot").put("device", device).put("postings", postings)
  client.post("/traces", body.finish())
}

// Returns the new trace's id.
pub fn add_trace(client: TestClient, postings: [Posting] = sample_postings) -> Int {
  upload(client, "net", postings).int_at("id")
}

pub fn add_key(client: TestClient, password: Str) -> Reply {
  client.post("/keys", json.object().put("label", "nightly").put("password", password).finish())
}

pub fn script_with(added: Reply, owner: Str = "ann") -> TestClient {
  as_user("{owner}'s script").with_header("authorization", "Bearer {added.text_at("key")}")
}

pub fn add_policy(
  client: TestClient,
  name: Str,
  while_suppressed: Suppressed = :defer,
  window_ns: Int = 10,
  suppress_ns: Int = 50,
) -> Reply {
  times =
    json.object().put("name", name).put("window_ns", window_ns).put("suppress_ns", suppress_ns)
  client.post("/policies", times.put("while_suppressed", while_suppressed).finish())
}

// `vector_bounds` is JSON.
pub fn start_runs(
  client: TestClient,
  trace_ids: [Int],
  policy_ids: [Int],
  bound_ns: Int,
  vector_bounds: Str? = none,
) -> Reply {
  ids = json.object().put("trace_ids", trace_ids).put("policy_ids", policy_ids)
  var body = ids.put("latency_bound_ns", bound_ns)
  if vector_bounds is some(listed) {
    body = body.put("vector_bounds", json.try_decode<json.RawJson>(listed) else panic("it's JSON"))
  }

  client.post("/runs", body.finish())
}

// Waits for a run to be replayed.
pub fn finished(client: TestClient, run_id: Int) -> Reply {
  expect becomes_true(5m, () => client.get("/runs/{run_id}").text_at("status") == "done")
  client.get("/runs/{run_id}")
}

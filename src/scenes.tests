// Steps that the tests of the server share.
import json
import server/scenarios { Reply, TestClient, anonymous, as_user, becomes_true }
import ./recording { Posting }
import ./replay { Suppressed }
import ./samples { sample_postings }

pub fn password_of(name: Str) -> Text { "the password of {name}" }

pub fn credentials(name: Str, password: Str) -> Text {
  json.object().put("name", name).put("password", password).finish()
}

pub fn sign_up(name: Str) -> TestClient {
  as_user(name).with_login(anonymous().post("/signup", credentials(name, password_of(name))))
}

pub fn log_in(name: Str) -> TestClient {
  as_user(name).with_login(anonymous().post("/login", credentials(name, password_of(name))))
}

pub fn change_password(client: TestClient, password: Str, new_password: Str) -> Reply {
  body = json.object().put("password", password).put("new_password", new_password).finish()
  client.post("/password", body)
}

pub fn upload(client: TestClient, device: Str, postings: [Posting] = sample_postings) -> Reply {
  body = json.object().put("name", "boot").put("device", device).put("postings", postings)
  client.post("/traces", body.finish())
}

// Returns the new trace's id.
pub fn add_trace(client: TestClient, postings: [Posting] = sample_postings) -> Int {
  upload(client, "net", postings).int_at("id")
}

pub fn add_key(client: TestClient, password: Str) -> Reply {
  client.post("/keys", json.object().put("label", "nightly").put("password", password).finish())
}

pub fn script_with(added: Reply, owner: Str = "ann") -> TestClient {
  as_user("{owner}'s script").with_header("authorization", "Bearer {added.text_at("key")}")
}

// The body of `POST /policies`. A setting that's none is left out, and `vectors` is JSON.
pub data PolicyBody {
  name: Text = "p",
  window_ns: Int,
  suppress_ns: Int? = none,
  while_suppressed: Suppressed? = none,
  max_pending: Int? = none,
  vectors: Text? = none,
  watchdog_ns: Int? = none,
}

pub fn PolicyBody.object(self) -> json.Writer {
  var body = json.object().put("name", @name).put("window_ns", @window_ns)
  if @suppress_ns is some(span) { body = body.put("suppress_ns", span) }
  if @while_suppressed is some(mode) { body = body.put("while_suppressed", mode) }
  if @max_pending is some(limit) { body = body.put("max_pending", limit) }
  if @vectors is some(listed) { body = body.raw("vectors", listed) }
  if @watchdog_ns is some(period) { body = body.put("watchdog_ns", period) }
  body
}

pub fn add_policy(client: TestClient, policy: PolicyBody) -> Reply {
  client.post("/policies", policy.object().finish())
}

// It has the window and the suppression that `sample_postings` were chosen for.
pub fn sample_policy(name: Str, while_suppressed: Suppressed = :defer) -> PolicyBody {
  PolicyBody { name, window_ns: 10, suppress_ns: 50, while_suppressed }
}

// Returns the new policy's id.
pub fn add_sample_policy(client: TestClient, name: Str, mode: Suppressed = :defer) -> Int {
  add_policy(client, sample_policy(name, mode)).int_at("id")
}

// README.md's policy of that name.
pub const masked = PolicyBody {
  name: "masked",
  window_ns: 10_000,
  suppress_ns: 50_000,
  while_suppressed: :ignore,
}

pub fn watched(watchdog_ns: Int, mode: Suppressed = :ignore) -> PolicyBody {
  PolicyBody { ..masked, name: "{mode.name} {watchdog_ns}", while_suppressed: mode, watchdog_ns }
}

// `vector_bounds` is JSON.
pub fn start_runs(
  client: TestClient,
  trace_ids: [Int],
  policy_ids: [Int],
  bound_ns: Int,
  vector_bounds: Str? = none,
) -> Reply {
  ids = json.object().put("trace_ids", trace_ids).put("policy_ids", policy_ids)
  var body = ids.put("latency_bound_ns", bound_ns)
  if vector_bounds is some(listed) {
    body = body.put("vector_bounds", json.try_decode<json.RawJson>(listed) else panic("it's JSON"))
  }

  client.post("/runs", body.finish())
}

// Waits for a run to be replayed.
pub fn finished(client: TestClient, run_id: Int) -> Reply {
  expect becomes_true(5m, () => client.get("/runs/{run_id}").text_at("status") == "done")
  client.get("/runs/{run_id}")
}

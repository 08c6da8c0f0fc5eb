// The helpers that several files of scenes use. One that a single file uses is at the top of that.
import json
import keys { FakeKeys }
import sql
import tasks
import server/db
import server/scenarios { Reply, TestClient, anonymous, as_user, becomes_true }
import server/test_db
import /src/recording { Posting }
import /src/replay { Suppressed }
import /src/samples { posting, sample_postings }

// ## Accounts and keys

pub fn password_of(name: Str) -> Text { "the password of {name}" }

pub fn credentials(name: Str, password: Str) -> Text {
  json.object().put("name", name).put("password", password).finish()
}

pub fn sign_up(name: Str) -> TestClient {
  as_user(name).with_login(anonymous().post("/signup", credentials(name, password_of(name))))
}

pub fn log_in(name: Str) -> TestClient {
  as_user(name).with_login(anonymous().post("/login", credentials(name, password_of(name))))
}

pub fn change_password(client: TestClient, password: Str, new_password: Str) -> Reply {
  body = json.object().put("password", password).put("new_password", new_password).finish()
  client.post("/password", body)
}

pub fn add_key(client: TestClient, password: Str) -> Reply {
  client.post("/keys", json.object().put("label", "nightly").put("password", password).finish())
}

pub fn script_with(added: Reply, owner: Str = "ann") -> TestClient {
  as_user("{owner}'s script").with_header("authorization", "Bearer {added.text_at("key")}")
}

// ## Traces

pub fn upload(client: TestClient, device: Str, postings: [Posting] = sample_postings) -> Reply {
  body = json.object().put("name", "boot").put("device", device).put("postings", postings)
  client.post("/traces", body.finish())
}

// Returns the new trace's id.
pub fn add_trace(client: TestClient, postings: [Posting] = sample_postings) -> Int {
  upload(client, "net", postings).int_at("id")
}

// ## Policies

// The body of `POST /policies`. A setting that's none is left out, and `vectors` is JSON.
pub data PolicyBody {
  name: Text = "p",
  window_ns: Int,
  suppress_ns: Int? = none,
  while_suppressed: Suppressed? = none,
  max_pending: Int? = none,
  vectors: Text? = none,
  watchdog_ns: Int? = none,
}

pub fn PolicyBody.object(self) -> json.Writer {
  var body = json.object().put("name", @name).put("window_ns", @window_ns)
  if @suppress_ns is some(span) { body = body.put("suppress_ns", span) }
  if @while_suppressed is some(mode) { body = body.put("while_suppressed", mode) }
  if @max_pending is some(limit) { body = body.put("max_pending", limit) }
  if @vectors is some(listed) { body = body.raw("vectors", listed) }
  if @watchdog_ns is some(period) { body = body.put("watchdog_ns", period) }
  body
}

pub fn add_policy(client: TestClient, policy: PolicyBody) -> Reply {
  client.post("/policies", policy.object().finish())
}

// It has the window and the suppression that `sample_postings` were chosen for.
pub fn sample_policy(name: Str, while_suppressed: Suppressed = :defer) -> PolicyBody {
  PolicyBody { name, window_ns: 10, suppress_ns: 50, while_suppressed }
}

// Returns the new policy's id.
pub fn add_sample_policy(client: TestClient, name: Str, mode: Suppressed = :defer) -> Int {
  add_policy(client, sample_policy(name, mode)).int_at("id")
}

// README.md's policy of that name.
pub const masked = PolicyBody {
  name: "masked",
  window_ns: 10_000,
  suppress_ns: 50_000,
  while_suppressed: :ignore,
}

pub fn watched(watchdog_ns: Int, mode: Suppressed = :ignore) -> PolicyBody {
  PolicyBody { ..masked, name: "{mode.name} {watchdog_ns}", while_suppressed: mode, watchdog_ns }
}

// Returns a JSON list of entries for the vectors below `count`, each followed by `rest`.
pub fn entries(count: Size, rest: Str = "") -> Text {
  "[{List.filled_by(count, vector => "\{\"vector\":{vector}{rest}}").join(",")}]"
}

// ## Runs

// `vector_bounds` is JSON.
pub fn start_runs(
  client: TestClient,
  trace_ids: [Int],
  policy_ids: [Int],
  bound_ns: Int,
  vector_bounds: Str? = none,
) -> Reply {
  ids = json.object().put("trace_ids", trace_ids).put("policy_ids", policy_ids)
  var body = ids.put("latency_bound_ns", bound_ns)
  if vector_bounds is some(listed) {
    body = body.put("vector_bounds", json.try_decode<json.RawJson>(listed) else panic("it's JSON"))
  }

  client.post("/runs", body.finish())
}

// Waits for a run to be replayed.
pub fn finished(client: TestClient, run_id: Int) -> Reply {
  expect becomes_true(5m, () => client.get("/runs/{run_id}").text_at("status") == "done")
  client.get("/runs/{run_id}")
}

// Uploads the sample trace, and starts it under a policy that ignores suppressed postings.
pub fn start_sample(client: TestClient, bound_ns: Int = 10) -> Reply {
  policy_id = add_sample_policy(client, "ignoring", :ignore)
  start_runs(client, [add_trace(client)], [policy_id], bound_ns)
}

pub fn expect_sample_report(client: TestClient, id: Int) {
  expect finished(client, id).text_at("verdict") == "lost"

  vectors = client.get("/runs/{id}/vectors")
  expect List.filled_by(vectors.int_at("items.size"), index => vectors.json_at("items.{index}"))
    == [
      `{"vector":32,"posting_count":2,"late_count":1,"lost_count":0,"worst_wait_ns":90,"window_ns":10,"max_pending":0,"latency_bound_ns":10}`,
      `{"vector":33,"posting_count":2,"late_count":0,"lost_count":0,"worst_wait_ns":10,"window_ns":10,"max_pending":0,"latency_bound_ns":10}`,
      `{"vector":34,"posting_count":1,"late_count":0,"lost_count":1,"worst_wait_ns":null,"window_ns":10,"max_pending":0,"latency_bound_ns":10}`,
    ]

  flagged = client.get("/runs/{id}/flagged")
  expect List.filled_by(flagged.int_at("items.size"), index => flagged.json_at("items.{index}"))
    == [
      `{"position":2,"name":"stranded","vector":32,"at_ns":20,"problem":"late","wait_ns":90}`,
      `{"position":4,"name":"tail","vector":34,"at_ns":120,"problem":"lost","wait_ns":null}`,
    ]
}

// Replays a trace under a new policy, and returns the finished run.
pub fn run_under(client: TestClient, trace_id: Int, policy: PolicyBody, bound_ns: Int) -> Reply {
  policy_id = add_policy(client, policy).int_at("id")
  finished(client, start_runs(client, [trace_id], [policy_id], bound_ns).int_at("items.0.id"))
}

// Gives Ann README.md's trace, and a run of it that passed, one that's lost and one that's late.
pub fn ann_with_three_runs() -> TestClient {
  ann = sign_up("ann")
  postings: List<Posting> = [
    posting("rx-1", 33, 0),
    posting("rx-2", 33, 20_000),
    posting("tx-1", 34, 100_000),
    posting("tx-2", 34, 120_000),
  ]

  trace_id = upload(ann, "virtio-net", postings).int_at("id")
  policy_ids = [
    add_policy(ann, PolicyBody { name: "short", window_ns: 10_000 }).int_at("id"),
    add_policy(ann, masked).int_at("id"),
    add_policy(ann, PolicyBody { name: "long", window_ns: 30_000 }).int_at("id"),
  ]

  started = start_runs(ann, [trace_id], policy_ids, 25_000)
  for index in 0..3 { _ = finished(ann, started.int_at("items.{index}.id")) }
  ann
}

// ## Reading replies

// Returns each item of a list, as the JSON of the given fields. It asks for small pages.
pub fn all_items(client: TestClient, path: Str, fields: [Str], query: Str = "") -> List<Text> {
  var items = List<Text>(), after = ""
  loop {
    page = client.get("{path}?limit=3&{query}&after={after}")
    for index in 0..page.int_at("items.size") {
      items.push(fields.map(field => page.json_at("items.{index}.{field}")).join(" "))
    }

    after = json.parse(page.body).at("next").opt_text() else return items
  }
}

pub fn outcome_of(run: Reply) -> Text {
  fields = ["verdict", "notification_count", "lost_count", "worst_wait_ns", "headroom_ns"]
  fields.map(field => run.json_at(field)).join(" ")
}

pub fn flagged_in(client: TestClient, run: Reply) -> Text {
  all_items(client, "/runs/{run.int_at("id")}/flagged", ["name", "wait_ns"]).join(", ")
}

pub fn settings_in(client: TestClient, run_id: Int) -> Text {
  fields = ["vector", "window_ns", "max_pending", "latency_bound_ns", "worst_wait_ns"]
  all_items(client, "/runs/{run_id}/vectors", fields).join(", ")
}

pub fn filtered(client: TestClient, filter: Str) -> Reply {
  client.get("/runs?filter={filter.percent_encode()}")
}

pub fn policies_in(page: Reply) -> List<Text> {
  List.filled_by(page.int_at("items.size"), index => page.text_at("items.{index}.policy"))
}

pub fn expect_refusal(reply: Reply, naming: [Str]) {
  expect reply.status() == 400
  for word in naming { expect reply.text_at("error").contains(word) }
}

// ## The database

// The test database accepts any client, so its password is empty.
pub fn database_keys() -> FakeKeys { FakeKeys.with_keys([("DATABASE_URL", "".bytes)]) }

// Changes the scene's database behind the server's back.
pub fn execute(statement: sql.Statement) {
  with db.Pool = db.new_pool(), db.Db = test_db.of_scene() { _ = db.execute(statement) }
}

// Takes a lock in the scene's database, and keeps it for that long.
pub fn hold_lock(statement: sql.Statement, time: Duration) {
  var holder = test_db.of_scene()
  holder.idle_transaction_timeout = none
  with db.Pool = db.new_pool(), db.Db = holder {
    db.transaction_no_retry(tx => {
      _ = tx.execute_and_count(statement)
      _ = tasks.sleep(time)
    })
  }
}

pub type Totals {}

// Saves the sample's report by hand for a new run, with these totals, after a statement that may
// spoil its details. Returns the database's refusal.
pub fn refusal_of(
  totals: sql.Fragment<Totals>,
  spoil: sql.Statement? = none,
  headroom_ns: Int? = none,
  knows_watchdog: Bool = false,
  skips_idle_ticks: Bool = false,
) -> Text {
  with db.Pool = db.new_pool(), db.Db = test_db.of_scene() {
    db.transaction(tx => {
      tx.execute("""
        insert into run (id, owner_id, trace_id, policy_id, latency_bound_ns, vector_bounds)
        select 99, owner_id, trace_id, policy_id, latency_bound_ns, vector_bounds from run
        """)
      tx.execute("update run_vector set run_id = 99")
      tx.execute("update flagged_posting set run_id = 99")
      if spoil is some(statement) { tx.execute(statement) }
      tx.execute("""
        update run
        set (verdict, notification_count, late_count, lost_count, worst_wait_ns) = ({totals}),
          headroom_ns = {headroom_ns}, knows_watchdog = {knows_watchdog},
          skips_idle_ticks = {skips_idle_ticks}
        where id = 99
        """)
    }) catch e {
      return "{e.detail()}"
    }
  }

  "accepted"
}

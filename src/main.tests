// These tests run the real server beside an empty database, on a simulated network and clock.
import filters
import json
import keys { KeyChecks }
import sql
import tasks
import server/access_test { Customer }
import server/db { Schema }
import server/scenarios { Reply, TestClient, anonymous, becomes_true, served_routes }
import server/test_db
import server/two_worlds
import ./recording { Posting }
import ./replay { Suppressed }
import ./samples { on_vector_33, sample_postings }
import ./scenes/helpers {
  PolicyBody, add_key, add_policy, add_sample_policy, add_trace, all_items, ann_with_three_runs,
  change_password, credentials, database_keys, entries, execute, expect_refusal, filtered, finished,
  log_in, password_of, policies_in, sample_policy, script_with, sign_up, start_runs, start_sample,
  upload,
}

with scenarios
with Keys, KeyChecks = database_keys()

pub fn with_server(scene: fn()) { test_db.run(main, database.Migrations.steps, scene) }

// The server starts on a database that has run only those migrations, and has those rows.
pub fn with_saved_rows(migrations: [db.Step], rows: Sql, scene: fn()) {
  test_db.run(main, migrations, inserts: [rows], scene)
}

// ## Search

fn found_runs(client: TestClient, query: Str) -> List<Text> {
  page = client.get("/runs?{query}")
  List.filled_by(page.int_at("items.size"), index => {
    "{page.text_at("items.{index}.device")} {page.text_at("items.{index}.policy")}"
  })
}

test "past runs are found by device, policy or verdict, newest first" {
  with_server(() => {
    (ann, bo) = (sign_up("ann"), sign_up("bo"))
    trace_ids = [upload(ann, "net").int_at("id"), upload(ann, "idle", []).int_at("id")]
    policy_ids = Suppressed.all.map(mode => add_sample_policy(ann, mode.name, mode))
    started = start_runs(ann, trace_ids, policy_ids, 39)
    for index in 0..4 { _ = finished(ann, started.int_at("items.{index}.id")) }

    expect found_runs(ann, "") == ["idle ignore", "idle defer", "net ignore", "net defer"]
    expect found_runs(ann, "device=net") == ["net ignore", "net defer"]
    expect found_runs(ann, "policy=defer") == ["idle defer", "net defer"]
    expect found_runs(ann, "verdict=lost") == ["net ignore"]
    expect found_runs(ann, "policy=defer&verdict=pass") == ["idle defer"]
    expect found_runs(ann, "device=net&sort=worst_wait_ns") == ["net defer", "net ignore"]
    expect found_runs(ann, "device=gpu").is_empty()

    either = `verdict = "late" or device starts_with "id"`.percent_encode()
    expect found_runs(ann, "filter={either}") == ["idle ignore", "idle defer", "net defer"]
    expect found_runs(ann, "filter={either}&device=net") == ["net defer"]
    expect found_runs(bo, "filter=true").is_empty()

    next = ann.get("/runs?device=net&limit=1").text_at("next")
    expect found_runs(ann, "device=net&after={next}") == ["net defer"]
  })
}

test "paging by worst wait lists each run once, despite ties and runs that have none" {
  with_server(() => {
    ann = sign_up("ann")
    trace_ids = [upload(ann, "idle", []).int_at("id"), add_trace(ann)]
    policy_ids = List.filled_by(4, n => add_sample_policy(ann, "{n}", Suppressed.all[n % 2]))
    started = start_runs(ann, trace_ids, policy_ids, 39)
    for index in 0..8 { _ = finished(ann, started.int_at("items.{index}.id")) }

    for sort in ["sort=worst_wait_ns", "sort=-worst_wait_ns"] {
      expect all_items(ann, "/runs", ["id"], sort).sorted() == List.filled_by(8, n => "{n + 1}")
    }

    rising: List<Text> = ["40", "40", "90", "90", "null", "null", "null", "null"]
    expect all_items(ann, "/runs", ["worst_wait_ns"], "sort=worst_wait_ns") == rising
    falling: List<Text> = ["90", "90", "40", "40", "null", "null", "null", "null"]
    expect all_items(ann, "/runs", ["worst_wait_ns"], "sort=-worst_wait_ns") == falling
    expect all_items(ann, "/runs", ["worst_wait_ns"], "filter=worst_wait_ns%3E40") == ["90", "90"]
  })
}

test "a queued run comes last, whichever of a report's fields is sorted and either way" {
  with_server(() => {
    ann = sign_up("ann")
    run = finished(ann, start_sample(ann).int_at("items.0.id"))
    execute("""
      insert into run (id, owner_id, trace_id, policy_id, latency_bound_ns)
      select 0, owner_id, trace_id, policy_id, 0 from run where id = {run.int_at("id")}
      """)

    for field in [
      "verdict", "notification_count", "late_count", "lost_count", "worst_wait_ns", "headroom_ns",
    ] {
      for sort in ["{field}", "-{field}", "device,-{field}"] {
        expect all_items(ann, "/runs", ["status"], "sort={sort}") == [`"done"`, `"queued"`]
      }
    }
  })
}

test "a search that makes no sense is refused" {
  with_server(() => {
    ann = sign_up("ann")
    for query in [
      "verdict=fine", "filter=owner_id%3D1", "filter=(", "sort=recording", "device=%00",
    ] {
      expect ann.get("/runs?{query}").status() == 400
    }
  })
}

// ## Requests that would be misread

test "a filter with a misspelled word is refused, whether or not there are runs" {
  with_server(() => {
    ann = ann_with_three_runs()
    refusal = filtered(ann, `verdict = "Lost"`)
    expect_refusal(refusal, ["verdict", "Lost", "pass", "late", "lost"])
    expect filtered(sign_up("bo"), `verdict = "Lost"`).body == refusal.body

    for filter in [
      `verdict != "passed"`,
      `"Lost" = verdict`,
      `verdict in ("late", "loss")`,
      `verdict = ""`,
      `status = "pass"`,
      `not (while_suppressed = "drop")`,
      `device = "virtio-net" and (late_count > 99 or status = "Queued")`,
    ] {
      expect filtered(ann, filter).status() == 400
    }
  })
}

test "a filter may have a field's own words, null, other fields, other operators and free text" {
  with_server(() => {
    ann = ann_with_three_runs()
    expect policies_in(filtered(ann, `verdict = "lost"`)) == ["masked"]
    expect policies_in(filtered(ann, `verdict in ("late", "lost")`)) == ["long", "masked"]
    expect policies_in(filtered(ann, `verdict starts_with "l"`)) == ["long", "masked"]
    expect policies_in(filtered(ann, "verdict != null")) == ["long", "masked", "short"]
    for filter in ["verdict = status", `policy = "Lost"`, `device = "Virtio-Net"`] {
      expect policies_in(filtered(ann, filter)).is_empty()
    }
  })
}

table TextField    | words: [Str] {
  verdict          | ["pass", "late", "lost"]
  status           | ["queued", "done"]
  while_suppressed | ["defer", "ignore"]
  policy           | []
  device           | []
}

const spellings: [Str] = [
  "pass",
  "late",
  "lost",
  "queued",
  "done",
  "defer",
  "ignore",
  "masked",
  "Lost",
  "DONE",
  "los",
  "passed",
  "late ",
  "",
  "null",
  "status",
  `{word}`,
  "l'é",
]

type Spelling = Size where it < spellings.size

// Ways to compare FIELD with WORD. GOOD is a word that the field may have.
table Term         | pattern: Str                      | needs_own_word: Bool {
  equal            | "FIELD = WORD"                    | true
  mirrored         | "WORD = FIELD"                    | true
  unequal          | "FIELD != WORD"                   | true
  mirrored_unequal | "WORD != FIELD"                   | true
  listed_first     | "FIELD in (WORD, GOOD)"           | true
  listed_last      | "FIELD not in (GOOD, GOOD, WORD)" | true
  less             | "FIELD < WORD"                    | false
  at_least         | "FIELD >= WORD"                   | false
  contains         | "WORD contains FIELD"             | false
  starts_with      | "FIELD starts_with WORD"          | false
  like             | "FIELD not like WORD"             | false
}

// Ways to put a filter inside a larger one, including those in which it can't affect the answer.
table Layer | pattern: Str {
  negated   | "not (INNER)"
  first     | `(INNER) and status = "done"`
  last      | `verdict = "late" or (INNER)`
  between   | "verdict != null and (INNER) and verdict != status"
  unreached | "true or (INNER)"
}

type Layers = List<Layer> where it.size <= 12
data DrawnFilter { field: TextField, term: Term, spelling: Spelling, layers: Layers }

fn DrawnFilter.text(self) -> Text {
  var text = @term.pattern
    .replace("FIELD", @field.name)
    .replace("GOOD", json.quote(@field.words.first() else "short"))
    .replace("WORD", json.quote(spellings[@spelling]))
  for layer in @layers { text = layer.pattern.replace("INNER", text) }
  text
}

// Tests each of the listed runs against the filter in memory.
fn policies_matching(listed: Reply, filter: Str) -> List<Text> {
  var found = List<Text>()
  for index, name in policies_in(listed) {
    var run = filters.Record()
    for field in TextField.all {
      run[field.name] = :text(listed.text_at("items.{index}.{field.name}"))
    }

    if filters.parse(filter).matches(run) else panic("it has only these fields") {
      found.push(name)
    }
  }

  found
}

test "a filter is refused just if it has a wrong word, and else finds the runs that match" (
  drawn: List<DrawnFilter>,
) {
  set_time_limit(2m)
  with_server(() => {
    ann = ann_with_three_runs()
    listed = ann.get("/runs")
    for one in drawn {
      (word, allowed) = (spellings[one.spelling], one.field.words)
      reply = filtered(ann, one.text())
      if one.term.needs_own_word and not allowed.is_empty() and not allowed.has(word) {
        expect_refusal(reply, [one.field.name, word])
        expect_refusal(reply, allowed)
      } else {
        expect policies_in(reply) == policies_matching(listed, one.text())
      }
    }
  })
}

test "a list refuses a parameter that it doesn't take, and reads those that it does" {
  with_server(() => {
    ann = ann_with_three_runs()
    expect_refusal(ann.get("/runs?status=queued"), ["status"])
    expect_refusal(ann.get("/runs?Verdict=lost"), ["Verdict"])
    expect_refusal(ann.get("/runs?verdict=lost&devise="), ["devise"])
    expect_refusal(ann.get("/traces?device=zz"), ["device"])

    found = ann.get("/runs?device=virtio-net&verdict=lost&limit=1&sort=-worst_wait_ns")
    expect policies_in(found) == ["masked"]
    expect policies_in(ann.get("/runs?device=")) == ["long", "masked", "short"]

    flagged = "/runs/{found.int_at("items.0.id")}/flagged"
    expect_refusal(ann.get("{flagged}?page=2"), ["page"])
    first = ann.get("{flagged}?limit=1")
    expect first.int_at("items.size") == 1 and first.text_at("items.0.name") == "rx-2"
    expect ann.get("{flagged}?after={first.text_at("next")}").text_at("items.0.name") == "tx-2"
  })
}

test "a refusal names just the first unknown parameter, and comes before a password is tried" {
  with_server(() => {
    refusal = sign_up("ann").get("/runs?zeta=1&alpha=2")
    expect_refusal(refusal, ["zeta"])
    expect not refusal.body.contains("alpha")

    wrong = credentials("ann", "not her password")
    expect_refusal(anonymous().post("/login?zeta=1", wrong), ["zeta"])
  })
}

test "a delete with an unknown parameter deletes nothing, and doesn't show whose run it is" {
  with_server(() => {
    (ann, bo) = (ann_with_three_runs(), sign_up("bo"))
    run = "/runs/{ann.get("/runs?policy=short").int_at("items.0.id")}"
    expect_refusal(ann.delete("{run}?dry_run=true"), ["dry_run"])
    expect ann.get(run).status() == 200

    (hidden, missing) = (bo.delete("{run}?dry_run=true"), bo.delete("/runs/99?dry_run=true"))
    expect hidden.status() == missing.status() and hidden.body == missing.body
    expect anonymous().delete("{run}?dry_run=true").status() == 401
  })
}

test "an upload with an unknown parameter isn't saved, and the health check takes any" {
  with_server(() => {
    ann = ann_with_three_runs()
    script = script_with(add_key(ann, password_of("ann"))).with_header("idempotency-key", "build 7")
    body = `{"name":"boot","device":"virtio-net","postings":[]}`
    expect_refusal(script.post("/traces?replace=true", body), ["replace"])
    expect ann.get("/traces").int_at("items.size") == 1
    expect script.get("/runs?status=queued").status() == 401
    expect anonymous().get("/healthz?probe=1").status() == 200

    // The refusal didn't use up the idempotency key, and a repeat is refused as the first was.
    expect script.post("/traces", body).status() == 201
    expect_refusal(script.post("/traces?replace=true", body), ["replace"])
  })
}

// Returns a request that would work for Ann on each route but the health check. A route that's
// added later is among them, with no body.
fn request_for_each_route(key: Reply) -> List<(Text, Text, Text)> {
  password = json.quote(password_of("ann"))
  served_routes().filter(route => route.1 != "/healthz").map(((method, pattern)) => {
    id = if pattern == "/keys/:id" { key.text_at("id") } else { "1" }
    body: Text = match "{method} {pattern}" {
      "POST /signup" => credentials("cy", password_of("cy"))
      "POST /login" => credentials("ann", password_of("ann"))
      "POST /password" => "\{\"password\":{password},\"new_password\":\"a newer password\"}"
      "POST /keys" => "\{\"label\":\"weekly\",\"password\":{password}}"
      "POST /traces" => `{"name":"t","device":"d","postings":[]}`
      "POST /policies" => `{"name":"new","window_ns":1}`
      "POST /runs" => `{"trace_ids":[1],"policy_ids":[1],"latency_bound_ns":1}`
      else => ""
    }

    (method, pattern.replace(":id", id), body)
  })
}

const parameter_names: [Str] = [
  "after", "limit", "device", "policy", "verdict", "filter", "sort", "id", "name", "Limit",
  "limit ", "limit[]", "device.name", "a&b=c", "é",
]

// This has no list of what each route takes. One that reads a parameter refuses to get it twice, so
// any other answer means that the parameter was ignored.
test "no route ignores a parameter, and a refusal changes nothing and is the same for everyone" {
  with_server(() => {
    (ann, bo) = (ann_with_three_runs(), sign_up("bo"))
    requests = request_for_each_route(add_key(ann, password_of("ann")))
    expect requests.size >= 21

    (rows, sessions) = (test_db.read_rows(), test_db.rows("select s::text from st_session s"))
    for (method, path, body) in requests {
      for name in parameter_names {
        sent = "{name.percent_encode()}=1"
        expect_refusal(ann.call(method, "{path}?{sent}&{sent}", body), [name])
      }

      for query in ["extra=1", "extra=", "extra", "&%65xtra=%zz"] {
        refusal = ann.call(method, "{path}?{query}", body)
        expect_refusal(refusal, ["extra"])
        expect bo.call(method, "{path}?{query}", body).body == refusal.body
      }
    }

    expect test_db.read_rows() == rows
    expect test_db.rows("select s::text from st_session s") == sessions
  })
}

test "whoever gets 401 from a route still does with an unknown parameter, and nobody else does" {
  with_server(() => {
    (ann, logged_out) = (ann_with_three_runs(), log_in("ann"))
    expect logged_out.post("/logout", "").status() == 204
    key = add_key(ann, password_of("ann"))
    for (method, path, body) in request_for_each_route(key) {
      for client in [anonymous(), logged_out, script_with(key)] {
        status = client.call(method, "{path}?extra=1", body).status()
        expect status == if client.call(method, path, body).status() == 401 { 401 } else { 400 }
      }
    }
  })
}

test "each list takes its parameters however they're written, and by HEAD too" {
  with_server(() => {
    ann = ann_with_three_runs()
    _ = add_key(ann, password_of("ann"))
    for list in ["/keys", "/traces", "/policies", "/runs", "/runs/2/vectors", "/runs/2/flagged"] {
      for query in ["limit=1", "after=&limit=1", "&%6Cimit=1&&"] {
        expect ann.get("{list}?{query}").int_at("items.size") == 1
        expect ann.call("HEAD", "{list}?{query}", "").status() == 200
      }

      expect ann.call("HEAD", "{list}?extra=1", "").status() == 400
    }

    expect ann.get("/runs?device=&policy=&verdict=&filter=&sort=&after=").body
      == ann.get("/runs").body
    expect ann.get("/runs/1?").status() == 200
  })
}

// ## Quotas

fn expect_over_quota(reply: Reply) {
  expect reply.status() == 409 and reply.contains("over_quota")
}

test "of two uploads at once, only one gets the last of the room" {
  with_server(() => {
    ann = sign_up("ann")
    full = add_trace(ann)
    execute("update trace set posting_count = 20000000 - 5")
    statuses = simulate(only: [], () => tasks.map_index(2, _ => upload(ann, "net").status()))
    expect statuses.sorted() == [201, 409]
    expect upload(sign_up("bo"), "net").status() == 201

    expect ann.delete("/traces/{full}").status() == 204
    expect upload(ann, "net").status() == 201
  })
}

test "runs that would pass the quota are all refused" {
  with_server(() => {
    ann = sign_up("ann")
    trace_id = add_trace(ann)
    policy_ids = ["a", "b", "c"].map(name => add_sample_policy(ann, name))
    execute("update trace set posting_count = 25000000")
    expect start_runs(ann, [trace_id], policy_ids, 10).status() == 409
    expect ann.get("/runs").int_at("items.size") == 0
    expect start_runs(ann, [trace_id], policy_ids[..2], 10).status() == 202
  })
}

test "an engineer can have 10,000 traces, whether they or their script upload them" {
  with_server(() => {
    ann = sign_up("ann")
    script = script_with(add_key(ann, password_of("ann")))
    first = upload(ann, "net", []).int_at("id")
    execute("""
      insert into trace (owner_id, name, device, posting_count, recording)
      select owner_id, name, device, posting_count, recording from trace, generate_series(1, 9998)
      """)
    expect upload(script, "last", []).status() == 201
    expect_over_quota(upload(script, "one more", []))
    expect_over_quota(upload(ann, "one more", []))
    expect test_db.rows("select count(*) from trace") == [[some("10000")]]
    expect upload(sign_up("bo"), "net").status() == 201

    expect ann.delete("/traces/{first}").status() == 204
    expect upload(ann, "one more", []).status() == 201
  })
}

test "an engineer can have 100,000 runs" {
  set_time_limit(2m)
  with_server(() => {
    ann = sign_up("ann")
    trace_id = upload(ann, "idle", []).int_at("id")
    policy_ids = ["a", "b", "c"].map(name => add_sample_policy(ann, name))
    first = start_runs(ann, [trace_id], policy_ids[..1], 10).int_at("items.0.id")
    execute("""
      insert into run (owner_id, trace_id, policy_id, latency_bound_ns)
      select owner_id, trace_id, policy_id, 10 from run, generate_series(1, 99997)
      """)
    expect_over_quota(start_runs(ann, [trace_id], policy_ids, 10))
    expect start_runs(ann, [trace_id], policy_ids[..2], 10).status() == 202
    expect_over_quota(start_runs(ann, [trace_id], policy_ids[..1], 10))
    expect test_db.rows("select count(*) from run") == [[some("100000")]]
    expect start_sample(sign_up("bo")).status() == 202

    expect ann.delete("/runs/{first}").status() == 204
    expect start_runs(ann, [trace_id], policy_ids[..1], 10).status() == 202
  })
}

test "of two comparisons at once, only one gets the last of the room" {
  with_server(() => {
    ann = sign_up("ann")
    trace_id = add_trace(ann)
    policy_id = add_sample_policy(ann, "deferring")
    execute("update trace set posting_count = 50000000")
    statuses = simulate(only: [], () => {
      tasks.map_index(2, _ => start_runs(ann, [trace_id], [policy_id], 10).status())
    })

    expect statuses.sorted() == [202, 409]
    expect ann.get("/runs").int_at("items.size") == 1
  })
}

// Starts a run whose job can't end, and gives the engineer `more` like it that aren't due yet.
fn hold_up_jobs(client: TestClient, more: Int) -> Reply {
  execute("alter table flagged_posting add constraint refused check (false)")
  started = start_sample(client)
  execute("""
    insert into st_call (queue, key, owner, body, added, next, is_later)
    select queue, key || n, owner, body, added, next * 2, true
    from st_call, generate_series(1, {more}) as n
    """)
  started
}

test "the jobs of deleted runs can't pile up without end" {
  set_time_limit(2m)
  with_server(() => {
    ann = sign_up("ann")
    first = hold_up_jobs(ann, 200_000 - 1)
    expect ann.delete("/traces/{first.int_at("items.0.trace_id")}").status() == 204
    expect becomes_true(1m, () => {
      test_db.rows("select count(*) from st_call") == [[some("199999")]]
    })

    trace_ids = [add_trace(ann)]
    policy_ids = [first.int_at("items.0.policy_id"), add_sample_policy(ann, "other")]
    expect start_runs(ann, trace_ids, policy_ids, 10).status() == 429
    expect ann.get("/runs").int_at("items.size") == 0
    expect start_runs(ann, trace_ids, policy_ids[..1], 10).status() == 202
    expect start_runs(ann, trace_ids, policy_ids[..1], 10).status() == 429
    expect start_sample(sign_up("bo")).status() == 202

    execute("delete from st_call")
    expect start_runs(ann, trace_ids, policy_ids, 10).status() == 202
  })
}

test "small and large runs share an engineer's places" {
  set_time_limit(2m)
  with_server(() => {
    ann = sign_up("ann")
    policy_ids = [hold_up_jobs(ann, 200_000 - 2).int_at("items.0.policy_id")]
    (small, large) = (add_trace(ann), add_trace(ann, on_vector_33(List.filled(1_001, 0))))

    // A bound of 0 makes its postings late, so this run keeps the last place.
    expect start_runs(ann, [large], policy_ids, 0).status() == 202
    for trace_id in [small, large] {
      expect start_runs(ann, [trace_id], policy_ids, 0).status() == 429
    }
  })
}

test "a comparison past 50 traces, 20 policies or a day's bound is refused" {
  with_server(() => {
    (ann, day) = (sign_up("ann"), 86_400_000_000_000)
    trace_id = add_trace(ann)
    policy_id =
      add_policy(ann, PolicyBody { ..sample_policy("longest"), window_ns: day }).int_at("id")
    expect add_policy(ann, PolicyBody { name: "too long", window_ns: day + 1 }).status() == 400
    expect start_runs(ann, List.filled(51, trace_id), [policy_id], 10).status() == 400
    expect start_runs(ann, [trace_id], List.filled(21, policy_id), 10).status() == 400
    expect start_runs(ann, [trace_id], [policy_id], day + 1).status() == 400

    started = start_runs(ann, List.filled(50, trace_id), List.filled(20, policy_id), day)
    expect started.int_at("items.size") == 1
    expect finished(ann, started.int_at("items.0.id")).text_at("verdict") == "pass"
  })
}

test "an engineer can have a thousand policies" {
  with_server(() => {
    ann = sign_up("ann")
    execute("""
      insert into policy (owner_id, name, window_ns, suppress_ns, while_suppressed)
      select id, n::text, 0, 0, 'defer' from st_member, generate_series(1, 999) as n
      """)
    expect add_policy(ann, sample_policy("last")).status() == 201
    expect add_policy(ann, sample_policy("one more")).status() == 409
  })
}

// ## Access

fn set_up_engineer(name: Str) -> Customer {
  engineer = sign_up(name)
  script = script_with(add_key(engineer, password_of(name)), name)
  _ = add_key(engineer, password_of(name))

  // A list of vectors is all numbers, so each engineer has vectors and a long wait of their own.
  own = access_test.names.find_where(other => other == name) else panic("a listed name")
  postings = List.filled_by(2, i => {
    Posting { name: "{name} {i}", vector: u16(51_234 + 1_000 * own + i), at_ns: 0 }
  })

  var lists: List<Text> = ["/keys", "/traces", "/policies", "/runs"]
  for number in 0..2 {
    trace_id = upload(engineer, name, postings).int_at("id")
    policy = PolicyBody { ..sample_policy("{name} {number}"), window_ns: 71_234_567_890_123 + own }
    policy_id = add_policy(engineer, policy).int_at("id")
    listed = entries(2, `,"latency_bound_ns":1`)
    run_id = start_runs(engineer, [trace_id], [policy_id], 0, listed).int_at("items.0.id")
    _ = finished(engineer, run_id)
    lists.append(["/runs/{run_id}/vectors", "/runs/{run_id}/flagged"])
  }

  tuned = PolicyBody {
    name: "{name} unused",
    window_ns: 500,
    max_pending: 3,
    vectors: entries(2, `,"window_ns":1,"max_pending":2`),
    watchdog_ns: 9,
  }

  _ = add_policy(engineer, tuned)
  _ = engineer.get("/runs?filter=late_count%3E0&sort=-late_count")
  for list in lists {
    _ = engineer.get("{list}?after={engineer.get("{list}?limit=1").text_at("next")}")
  }

  Customer {
    people: [engineer, log_in(name), script],
    refused: [(script, "/* except /traces /signup /login /healthz")],
  }
}

// This finds each route by itself, and fails if one engineer can see or change another's data. If
// it can't make a request work, send that route one in the set-up.
test "each route keeps engineers apart" {
  set_time_limit(5m)
  access_test.run(with_server, set_up_engineer)
}

// Uploads the postings, and replays them under a new policy.
fn upload_and_run(client: TestClient, label: Str, postings: [Posting]) -> Reply {
  trace_id = upload(client, label, postings).int_at("id")
  started = start_runs(client, [trace_id], [add_sample_policy(client, label, :ignore)], 10)
  finished(client, started.int_at("items.0.id"))
}

const searches: List<Text> = ["/runs?verdict=lost", "/runs?sort=-worst_wait_ns&limit=1"]

test "nothing that others are sent depends on what an engineer's trace and report hold" {
  set_time_limit(5m)
  two_worlds.run(with_server, worlds => {
    (ann, bo) = (sign_up("ann"), sign_up("bo"))
    _ = upload_and_run(bo, "block", sample_postings[..2])
    _ = worlds.secretly_either(
      owner: ann,
      outsiders: [bo, script_with(add_key(bo, password_of("bo")), "bo"), anonymous()],
      () => upload_and_run(ann, "net", sample_postings),
      () => upload_and_run(ann, "gpu", []),
    )
    worlds.also_get(searches)
  })
}

// Ids are counted across all engineers, so a new row's id does show that others have added some.
test "others can't tell an engineer's trace, policy or run from one that doesn't exist" {
  set_time_limit(5m)
  two_worlds.run(
    with_server,
    worlds => {
      (ann, bo) = (sign_up("ann"), sign_up("bo"))
      own = upload_and_run(bo, "block", sample_postings[..2])
      hidden = worlds.secretly(owner: ann, outsiders: [bo, anonymous()], () => {
        upload_and_run(ann, "net", sample_postings)
      })

      _ = start_runs(bo, [hidden.int_at("trace_id")], [own.int_at("policy_id")], 10)
      _ = start_runs(bo, [own.int_at("trace_id")], [hidden.int_at("policy_id")], 10)
      _ = change_password(bo, password_of("ann"), "a newer password")
      worlds.also_get(searches)
    },
    except: ["POST /traces", "POST /policies", "POST /runs"],
  )
}

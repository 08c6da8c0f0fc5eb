// Searching and sorting past runs.
import keys { KeyChecks }
import server/scenarios { TestClient }
import /src/main { with_server }
import /src/replay { Suppressed }
import ./helpers {
  add_sample_policy, add_trace, all_items, database_keys, execute, finished, sign_up, start_runs,
  start_sample, upload,
}

with scenarios
with Keys, KeyChecks = database_keys()

fn found_runs(client: TestClient, query: Str) -> List<Text> {
  page = client.get("/runs?{query}")
  List.filled_by(page.int_at("items.size"), index => {
    "{page.text_at("items.{index}.device")} {page.text_at("items.{index}.policy")}"
  })
}

test "past runs are found by device, policy or verdict, newest first" {
  with_server(() => {
    (ann, bo) = (sign_up("ann"), sign_up("bo"))
    trace_ids = [upload(ann, "net").int_at("id"), upload(ann, "idle", []).int_at("id")]
    policy_ids = Suppressed.all.map(mode => add_sample_policy(ann, mode.name, mode))
    started = start_runs(ann, trace_ids, policy_ids, 39)
    for index in 0..4 { _ = finished(ann, started.int_at("items.{index}.id")) }

    expect found_runs(ann, "") == ["idle ignore", "idle defer", "net ignore", "net defer"]
    expect found_runs(ann, "device=net") == ["net ignore", "net defer"]
    expect found_runs(ann, "policy=defer") == ["idle defer", "net defer"]
    expect found_runs(ann, "verdict=lost") == ["net ignore"]
    expect found_runs(ann, "policy=defer&verdict=pass") == ["idle defer"]
    expect found_runs(ann, "device=net&sort=worst_wait_ns") == ["net defer", "net ignore"]
    expect found_runs(ann, "device=gpu").is_empty()

    either = `verdict = "late" or device starts_with "id"`.percent_encode()
    expect found_runs(ann, "filter={either}") == ["idle ignore", "idle defer", "net defer"]
    expect found_runs(ann, "filter={either}&device=net") == ["net defer"]
    expect found_runs(bo, "filter=true").is_empty()

    next = ann.get("/runs?device=net&limit=1").text_at("next")
    expect found_runs(ann, "device=net&after={next}") == ["net defer"]
  })
}

test "paging by worst wait lists each run once, despite ties and runs that have none" {
  with_server(() => {
    ann = sign_up("ann")
    trace_ids = [upload(ann, "idle", []).int_at("id"), add_trace(ann)]
    policy_ids = List.filled_by(4, n => add_sample_policy(ann, "{n}", Suppressed.all[n % 2]))
    started = start_runs(ann, trace_ids, policy_ids, 39)
    for index in 0..8 { _ = finished(ann, started.int_at("items.{index}.id")) }

    for sort in ["sort=worst_wait_ns", "sort=-worst_wait_ns"] {
      expect all_items(ann, "/runs", ["id"], sort).sorted() == List.filled_by(8, n => "{n + 1}")
    }

    rising: List<Text> = ["40", "40", "90", "90", "null", "null", "null", "null"]
    expect all_items(ann, "/runs", ["worst_wait_ns"], "sort=worst_wait_ns") == rising
    falling: List<Text> = ["90", "90", "40", "40", "null", "null", "null", "null"]
    expect all_items(ann, "/runs", ["worst_wait_ns"], "sort=-worst_wait_ns") == falling
    expect all_items(ann, "/runs", ["worst_wait_ns"], "filter=worst_wait_ns%3E40") == ["90", "90"]
  })
}

test "a queued run comes last, whichever of a report's fields is sorted and either way" {
  with_server(() => {
    ann = sign_up("ann")
    run = finished(ann, start_sample(ann).int_at("items.0.id"))
    execute("""
      insert into run (id, owner_id, trace_id, policy_id, latency_bound_ns)
      select 0, owner_id, trace_id, policy_id, 0 from run where id = {run.int_at("id")}
      """)

    for field in [
      "verdict", "notification_count", "late_count", "lost_count", "worst_wait_ns", "headroom_ns",
    ] {
      for sort in ["{field}", "-{field}", "device,-{field}"] {
        expect all_items(ann, "/runs", ["status"], "sort={sort}") == [`"done"`, `"queued"`]
      }
    }
  })
}

test "a search that makes no sense is refused" {
  with_server(() => {
    ann = sign_up("ann")
    for query in [
      "verdict=fine", "filter=owner_id%3D1", "filter=(", "sort=recording", "device=%00",
    ] {
      expect ann.get("/runs?{query}").status() == 400
    }
  })
}

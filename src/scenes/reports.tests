// The routes show the report that's proved, and the database refuses one that doesn't add up.
import json
import keys { KeyChecks }
import sql
import server/scenarios { TestClient }
import /src/bounds { Bounds, VectorBound }
import /src/main { with_server }
import /src/recording { Name, Posting, Recording, Time }
import /src/replay { Policy, Suppressed, Tuning }
import /src/report { Report, report }
import /src/samples { Early, Few, FewVectors, Period, Short, numbered }
import ./helpers {
  PolicyBody, Totals, add_policy, all_items, database_keys, execute, finished, refusal_of, sign_up,
  start_runs, start_sample, upload,
}

with scenarios
with Keys, KeyChecks = database_keys()

fn or_null(number: Int?) -> Text {
  if number is some(n) { "{n}" } else { "null" }
}

// Compares all that an engineer reads of a run's report with the one that's proved.
fn expect_proved_report(client: TestClient, id: Int, proved: Report) {
  run = finished(client, id)
  expect run.text_at("verdict") == proved.verdict.name
  expect run.int_at("notification_count") == proved.notification_count
  expect run.int_at("late_count") == proved.late_count
  expect run.int_at("lost_count") == proved.lost_count
  expect run.json_at("worst_wait_ns") == or_null(proved.worst_wait_ns)
  expect run.json_at("headroom_ns") == or_null(proved.headroom_ns)

  of_line = [
    "vector", "posting_count", "late_count", "lost_count", "worst_wait_ns", "window_ns",
    "max_pending", "latency_bound_ns",
  ]
  expect all_items(client, "/runs/{id}/vectors", of_line) == proved.vectors.map(line => {
    counts = "{line.posting_count} {line.late_count} {line.lost_count}"
    applied = "{line.window_ns} {line.max_pending} {line.latency_bound_ns}"
    "{line.vector} {counts} {or_null(line.worst_wait_ns)} {applied}"
  })

  of_flagged = ["position", "name", "vector", "at_ns", "problem", "wait_ns"]
  expect all_items(client, "/runs/{id}/flagged", of_flagged) == proved.flagged.map(one => {
    Posting { name, vector, at_ns } = one.posting
    outcome = if one.wait_ns is some(wait) { "\"late\" {wait}" } else { `"lost" null` }
    "{one.position} {json.quote(name)} {vector} {at_ns} {outcome}"
  })
}

// Replays each trace under each policy, in one comparison.
fn expect_proved_reports(uploads: [List<Posting>], compared: [Policy], bounds: Bounds) {
  with_server(() => {
    ann = sign_up("ann")
    trace_ids = uploads.map(postings => upload(ann, "net", postings).int_at("id"))
    policy_ids = List.filled_by(compared.size, index => {
      policy = compared[index]
      body = PolicyBody {
        name: "policy {index}",
        window_ns: policy.window_ns,
        suppress_ns: policy.suppress_ns,
        while_suppressed: policy.while_suppressed,
        max_pending: policy.max_pending,
        vectors: json.encode(policy.vectors.value),
        watchdog_ns: policy.watchdog_ns,
      }

      add_policy(ann, body).int_at("id")
    })

    listed = json.encode(bounds.vector_bounds.value)
    started = start_runs(ann, trace_ids, policy_ids, bounds.latency_bound_ns, listed)
    for row, postings in uploads {
      for column, policy in compared {
        item = "items.{row * compared.size + column}"
        expect started.int_at("{item}.trace_id") == trace_ids[row]
        expect started.int_at("{item}.policy_id") == policy_ids[column]
        proved = report(Recording(postings), policy, bounds)
        expect_proved_report(ann, started.int_at("{item}.id"), proved)
      }
    }
  })
}

type Burst = List<(FewVectors, Early)> where it.size <= 16

fn expect_proved_bursts(bursts: [Burst], compared: [Policy], bounds: Bounds) {
  uploads = bursts.map(burst => numbered(burst.map(one => (one.0, one.1))))
  expect_proved_reports(uploads, compared, bounds)
}

test "the report that an engineer reads is the proved one" (
  first: Burst,
  second: Burst,
  window_ns: Short,
  suppress_ns: Short,
  bound_ns: Short,
) {
  set_time_limit(2m)
  compared =
    Suppressed.all.map(while_suppressed => Policy { window_ns, suppress_ns, while_suppressed })
  expect_proved_bursts([first, second], compared, Bounds(bound_ns))
}

test "an engineer reads the proved report of a run that tunes and bounds each vector" (
  burst: Burst,
  general: (Short, Few),
  tuned: Map<FewVectors, (Short, Few)>,
  suppress_ns: Short,
  bound_ns: Short,
  bounded: Map<FewVectors, Short>,
) {
  set_time_limit(2m)
  vectors = tuned.map((vector, own) => Tuning { vector, window_ns: own.0, max_pending: own.1 })
  compared = Suppressed.all.map(while_suppressed => Policy {
    window_ns: general.0,
    suppress_ns,
    while_suppressed,
    max_pending: general.1,
    vectors: json.AsText(vectors),
  })

  listed = bounded.map((vector, latency_bound_ns) => VectorBound { vector, latency_bound_ns })
  expect_proved_bursts([burst], compared, Bounds(bound_ns, listed))
}

test "an engineer reads the proved report of a run with a watchdog" (
  burst: Burst,
  window_ns: Short,
  suppress_ns: Short,
  max_pending: Few,
  watchdog_ns: Period,
  bound_ns: Short,
) {
  set_time_limit(2m)
  compared = Suppressed.all.map(while_suppressed => {
    Policy { window_ns, suppress_ns, while_suppressed, max_pending, watchdog_ns }
  })

  expect_proved_bursts([burst], compared, Bounds(bound_ns))
}

test "odd names and the largest numbers come through a report unchanged" {
  (last, day) = (4_000_000_000_000_000_000, 86_400_000_000_000)
  names: List<Name> = ["NULL", `{"a",\b}`, " it's\t\n", `\u0000`, `\N`, "割込🙂", "é".repeat(50)]

  // Under `ignore`, the second waits for nearly the whole range of times, and the last two are
  // lost.
  times: List<Time> = [0, day + 1, last - day - 2, last - day - 2, last - 2, last - 1, last]
  postings = List.filled_by(names.size, n => {
    Posting { name: names[n], vector: u16(65_535 - n % 2), at_ns: times[n] }
  })

  compared = Suppressed.all.map(while_suppressed => {
    Policy { window_ns: day, suppress_ns: day, while_suppressed }
  })

  expect_proved_reports([postings], compared, Bounds(each(0, day)))
}

test "the database refuses a report that disagrees with itself" {
  with_server(() => {
    ann = sign_up("ann")
    _ = finished(ann, start_sample(ann).int_at("items.0.id"))

    expect refusal_of("'pass', 2, 1, 1, 90").contains("verdict_fits_totals")
    expect refusal_of("'late', 2, 1, 1, 90").contains("verdict_fits_totals")
    expect refusal_of("'lost', null, 1, 1, 90").contains("verdict_fits_totals")
    expect refusal_of("'lost', 0, 1, 1, 90").contains("verdict_fits_totals")
    expect refusal_of("'lost', 2, 2, 1, 90").contains("totals_fit_vectors")
    expect refusal_of("'lost', 2, 1, 2, 90").contains("totals_fit_vectors")
    expect refusal_of("'lost', 2, 1, 1, 91").contains("totals_fit_vectors")
    expect refusal_of("'lost', 5, 1, 1, 90").contains("totals_fit_vectors")

    right: sql.Fragment<Totals> = "'lost', 2, 1, 1, 90"
    expect refusal_of(right, "delete from run_vector where vector = 33")
      .contains("totals_fit_vectors")
    expect refusal_of(right, "delete from flagged_posting where name = 'tail'")
      .contains("vectors_fit_flagged")
    expect refusal_of(right, "update flagged_posting set vector = 33 where name = 'stranded'")
      .contains("vectors_fit_flagged")
    expect refusal_of(right, "update flagged_posting set wait_ns = 10 where name = 'stranded'")
      .contains("flagged_are_late_or_lost")
    expect refusal_of(right, "update flagged_posting set wait_ns = 91 where name = 'stranded'")
      .contains("flagged_are_late_or_lost")
    expect refusal_of(right, "update flagged_posting set wait_ns = 50 where name = 'tail'")
      .contains("flagged_are_late_or_lost")
    expect refusal_of(right) == "accepted"
  })
}

test "the database holds the headroom and each flagged posting to their own lines' bounds" {
  with_server(() => {
    ann = sign_up("ann")
    _ = finished(ann, start_sample(ann).int_at("items.0.id"))

    right: sql.Fragment<Totals> = "'lost', 2, 1, 1, 90"
    expect refusal_of(right, headroom_ns: 0).contains("verdict_fits_totals")
    expect refusal_of(right, headroom_ns: -79).contains("totals_fit_vectors")

    // Vector 33's worst wait of 10 is now over its bound, but nothing of it is flagged.
    expect refusal_of(right, "update run_vector set latency_bound_ns = 9 where vector = 33", -80)
      .contains("flagged_are_late_or_lost")

    // Vector 32's worst wait of 90 is flagged, but is now within its bound.
    swapped: sql.Statement = """
      update run_vector set latency_bound_ns = case vector when 32 then 90 else 9 end
      """
    expect refusal_of(right, swapped, -1).contains("flagged_are_late_or_lost")

    looser: sql.Statement = "update run_vector set latency_bound_ns = 89 where vector = 32"
    expect refusal_of(right, looser, -80).contains("totals_fit_vectors")
    expect refusal_of(right, looser, -1) == "accepted"
  })
}

test "the database refuses to change a report once it's saved" {
  with_server(() => {
    ann = sign_up("ann")
    id = finished(ann, start_sample(ann).int_at("items.0.id")).int_at("id")
    expect execute("update run set notification_count = 3") fails
    expect ann.get("/runs/{id}").int_at("notification_count") == 2
  })
}

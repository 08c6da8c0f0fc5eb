// Searches an engineer's past runs.
import filters { Filter }
import server/auth { Owner }
import server/db { Page }
import server/db_query { column }
import server/http { SignedIn }
import server/owned
import server/verbs { Verbs }
import ./fixed_words
import ./report { Verdict }
import ./runs { Run }

pub fn add_routes(edit router: http.Router<Text>) {
  router.with_errors(fixed_words.json_errors, group => group.read("GET /runs", search))
}

// A run has to match all that's given. `filter` is an expression over a run's fields.
data Search is http.Query {
  device: Text?,
  policy: Text?,
  verdict: Verdict?,
  filter: Text?,
  sort: Text?,
}

fn Search.to_filter(self) -> Filter {
  var all = List<Filter>()
  if @device is some(name) { all.push(filters.compare("device", :equal, :text(name))) }
  if @policy is some(name) { all.push(filters.compare("policy", :equal, :text(name))) }
  if @verdict is some(verdict) {
    all.push(filters.compare("verdict", :equal, :text(verdict.name)))
  }

  if @filter is some(text) { all.push(filters.parse(text)) }
  :all_of(all)
}

fn search(caller: SignedIn<Text>, wanted: Search, paging: owned.Wanted<100>) -> Page<Run> {
  // No search is run until its words have been checked.
  claim before db_query.build(_, searched, _, _, _) { fixed_words.check(searched) returned _ }

  // A run that's queued or empty is neither the best nor the worst, so nulls always come last.
  var sort = filters.parse_sort(wanted.sort else "-id")
  for edit key in sort { key.null_is_smallest = key.descending }

  filter = wanted.to_filter()
  fixed_words.check(filter)
  query = db_query.build("runs", filter, sort, _ => searchable_runs(caller.owner()))
  query.page<Run>(paging.page())
}

// The rows are already the owner's alone, so they need no other rule. A text column that has fixed
// words also belongs in fixed_words.stet.
fn searchable_runs(owner: Owner) -> db_query.Table {
  db_query.table(
    runs.runs_of(owner),
    fields: [
      column("id", :int),
      column("created_at", :time),
      column("trace_id", :int),
      column("trace", :text),
      column("device", :text),
      column("posting_count", :int),
      column("policy_id", :int),
      column("policy", :text),
      column("window_ns", :int),
      column("suppress_ns", :int),
      column("while_suppressed", :text),
      column("max_pending", :int),
      column("watchdog_ns", :int),
      column("latency_bound_ns", :int),
      column("status", :text),
      column("verdict", :text),
      column("notification_count", :int),
      column("late_count", :int),
      column("lost_count", :int),
      column("worst_wait_ns", :int),
      column("headroom_ns", :int),
    ],
    rule: filters.everything(),
  )
}

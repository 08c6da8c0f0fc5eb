// The long parts of a run's report: a line for each vector, and each posting that was flagged.
import error
import json { Json }
import sql { Row }
import server/auth { Owner }
import server/db { Page, Tx }
import server/http { SignedIn }
import server/owned
import server/row_ids { Id }
import server/verbs { Verbs }
import ./access { Runs }
import ./recording { Posting }
import ./report { Report, VectorReport }
import ./runs { Run }

pub fn add_routes(edit router: http.Router<Text>) {
  router.query("GET /runs/:id/vectors", list_vectors)
  router.query("GET /runs/:id/flagged", list_flagged)
}

type Problem = late | lost
Problem is Json
Problem is Row

data FlaggedPosting is Row {
  position: Int,
  name: Text,
  vector: Int,
  at_ns: Int,
  problem: Problem,
  wait_ns: Int?,
}

FlaggedPosting is Json { writes_null = true }

data VectorRow is Row { run_id: Int, line: VectorReport }
data FlaggedRow is Row { run_id: Int, posting: FlaggedPosting }

pub fn save(edit tx: Tx, owner: Owner, run_id: Int, found: Report) {
  _ = tx.insert_all(
    access.writable_vectors(owner),
    found.vectors.map(line => VectorRow { run_id, line }),
  )
  _ = tx.insert_all(
    access.writable_flagged(owner),
    found.flagged.map(one => {
      Posting { name, vector, at_ns } = one.posting
      problem: Problem = if one.wait_ns is none { :lost } else { :late }
      FlaggedRow {
        run_id,
        posting: FlaggedPosting {
          position: one.position,
          name,
          vector,
          at_ns,
          problem,
          wait_ns: one.wait_ns,
        },
      }
    }),
  )
}

type Paging = owned.Wanted<1000>

fn list_vectors(
  caller: SignedIn<Text>,
  edit tx: Tx,
  id: Id<Runs>,
  paging: Paging,
) -> Page<VectorReport> {
  run = replayed_run(edit tx, caller.owner(), id)

  // A line that was saved before vectors could be tuned has no settings of its own.
  lines: sql.Rows<VectorReport> = """
    select vector, posting_count, late_count, lost_count, worst_wait_ns,
      coalesce(window_ns, {run.window_ns}) as window_ns,
      coalesce(max_pending, {run.max_pending}) as max_pending,
      coalesce(latency_bound_ns, {run.latency_bound_ns}) as latency_bound_ns
    from {access.vectors(caller.owner())} where run_id = {id}
    """
  tx.page<VectorReport>(lines, "vector", paging.page())
}

fn list_flagged(
  caller: SignedIn<Text>,
  edit tx: Tx,
  id: Id<Runs>,
  paging: Paging,
) -> Page<FlaggedPosting> {
  _ = replayed_run(edit tx, caller.owner(), id)
  rows = access.flagged(caller.owner()).where("run_id = {id}")
  tx.page<FlaggedPosting>(rows, "position", paging.page())
}

// A queued run has no rows yet, and an empty list would read as if nothing was late or lost.
fn replayed_run(edit tx: Tx, owner: Owner, id: Id<Runs>) -> Run {
  run = error.found(tx.find<Run>(runs.runs_of(owner), id))
  if run.status is :queued {
    fail error.conflict("That run hasn't been replayed yet.", code: "still_queued")
  }

  run
}

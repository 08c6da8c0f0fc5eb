// The routes for runs. A run is one trace, replayed under one policy and held to its bounds.
import error
import json { Json }
import sql { Row }
import server/auth { Owner }
import server/db { Tx }
import server/http { Accepted, SignedIn }
import server/row_ids { Id }
import server/verbs { Verbs }
import ./access { Policies, Runs, Traces, Writer }
import ./bounds { VectorBound }
import ./quotas
import ./replay { PendingLimit, Span, Suppressed }
import ./replay_jobs
import ./report { Verdict }
import ./vector_lists

pub fn add_routes(edit router: http.Router<Text>) {
  router.change("POST /runs", start)
  router.query("GET /runs/:id", show)
  router.change("DELETE /runs/:id", delete)
}

pub type Status = queued | done
pub Status is Json
pub Status is Row

// The fields from `verdict` on are null while it's queued. Its settings and its bound are the
// general ones, and each vector's line has its own.
pub data Run {
  id: Id<Runs>,
  created_at: Moment,
  trace_id: Int,
  trace: Text,
  device: Text,
  posting_count: Int,
  policy_id: Int,
  policy: Text,
  window_ns: Span,
  suppress_ns: Span,
  while_suppressed: Suppressed,
  max_pending: PendingLimit,
  watchdog_ns: Span,
  latency_bound_ns: Span,
  status: Status,
  verdict: Verdict?,
  notification_count: Int?,
  late_count: Int?,
  lost_count: Int?,
  worst_wait_ns: Int?,
  headroom_ns: Int?,
}

pub Run is Json { writes_null = true }
pub Run is Row

// The engineer's runs as they're shown, with their traces' and policies' fields.
pub fn runs_of(owner: Owner) -> sql.Rows<Run> {
  // An older build saved no headroom. It had one bound for all vectors, so the worst wait gives it.
  headroom: sql.Fragment<Runs> =
    "coalesce(run.headroom_ns, run.latency_bound_ns - run.worst_wait_ns)"

  // Each `limit` makes Postgres look the row up by its id. With a plain join, it may go through all
  // of a new engineer's traces for each of their runs. test/rows_read.py would catch that.
  """
    select run.id, run.created_at,
      run.trace_id, trace.name as trace, trace.device, trace.posting_count,
      run.policy_id, policy.name as policy,
      policy.window_ns, policy.suppress_ns, policy.while_suppressed, policy.max_pending,
      policy.watchdog_ns, run.latency_bound_ns,
      case when run.verdict is null then 'queued' else 'done' end as status,
      run.verdict, run.notification_count, run.late_count, run.lost_count, run.worst_wait_ns,
      {headroom} as headroom_ns
    from {access.runs(owner)},
      lateral (select * from {access.traces(owner)} where id = run.trace_id limit 1) as trace,
      lateral (select * from {access.policies(owner)} where id = run.policy_id limit 1) as policy
    """
}

type TraceIds = List<Id<Traces>> where 1 <= it.size <= 50
type PolicyIds = List<Id<Policies>> where 1 <= it.size <= 20
type VectorBounds = List<VectorBound> where it.size <= vector_lists.max_entries

data Comparison is Json {
  trace_ids: TraceIds,
  policy_ids: PolicyIds,
  latency_bound_ns: Span,
  vector_bounds: VectorBounds = [],
}

data Added is Row { id: Int, posting_count: Int }
data Started is Json { items: List<Run> }

// Queues a run of each trace under each policy. An id that's listed twice counts once.
fn start(writer: Writer, edit tx: Tx, wanted: Comparison) -> Accepted<Started> {
  // Each run that it adds gets a job, in the same transaction.
  claim if succeeds { Tx.execute_all<Added>(_, _) returned _ }
  claim if succeeds {
    after Tx.execute_all<Added>(_, _) returned added {
      every run in added {
        replay_jobs.add(_, writer.owner, run.id, run.posting_count) called
      }
    }
  }

  // It's rolled back if that leaves the engineer with too many jobs.
  claim if succeeds {
    after replay_jobs.add(_, whose, _, _) returned _ {
      any replay_jobs.count(_, counted) returned jobs {
        counted == whose and jobs <= replay_jobs.max_per_engineer
      }
    }
  }

  vector_lists.refuse_repeats("vector_bounds", wanted.vector_bounds.map(entry => entry.vector))
  owner = writer.owner
  vector_bounds = json.AsText<List<VectorBound>>(wanted.vector_bounds)
  new_runs = tx.execute_all<Added>("""
    insert into {access.writable_runs(owner)} (trace_id, policy_id, latency_bound_ns, vector_bounds)
    select trace.id, policy.id, {wanted.latency_bound_ns}, {vector_bounds}
    from {access.traces(owner)} cross join {access.policies(owner)}
    where trace.id = any({wanted.trace_ids}) and policy.id = any({wanted.policy_ids})
    order by trace.id, policy.id
    returning id,
      (select posting_count from {access.traces(owner)} where trace.id = run.trace_id)
    """)
  if new_runs.size != Set.of(wanted.trace_ids).size * Set.of(wanted.policy_ids).size {
    fail error.new(404, "One of those traces or policies doesn't exist.")
  }

  quotas.check(edit tx, writer, :runs)
  for at, run in new_runs {
    invariant every done in 0..at {
      replay_jobs.add(_, owner, new_runs[done].id, new_runs[done].posting_count) called
    }

    replay_jobs.add(edit tx, owner, run.id, run.posting_count)
  }

  if replay_jobs.count(edit tx, owner) > replay_jobs.max_per_engineer {
    fail error.new(429, "Your deleted runs are still leaving the queue.", code: "queue_full")
  }

  ids = new_runs.map(run => run.id)
  items = tx.all<Run>("select * from {runs_of(owner)} where id = any({ids}) order by id")
  Accepted(Started { items })
}

fn show(caller: SignedIn<Text>, edit tx: Tx, id: Id<Runs>) -> Run {
  error.found(tx.find<Run>(runs_of(caller.owner()), id))
}

fn delete(writer: Writer, edit tx: Tx, id: Id<Runs>) {
  tx.must_change("delete from {access.writable_runs(writer.owner)} where id = {id}")
}

// Replays runs in the background. A job is saved in the transaction that adds its run, and ends in
// the one that saves the report, so a crash can neither lose a run nor report it twice.
import json { Json }
import sql { Row }
import server/auth { Owner }
import server/db { Tx }
import server/jobs
import server/jobs_sql
import ./access
import ./bounds { Bounds }
import ./recording { Recording }
import ./replay { Policy }
import ./report { Report, report }
import ./run_details

// What a job holds.
data QueuedRun { run_id: Int }
QueuedRun is Json { is_saved = true }

// Small runs have their own queue and workers, so neither size ever waits for the other.
const max_small_postings = 1_000

data SmallReplays {}

SmallReplays is jobs_sql.Queue<Owner> {
  name = "small_replays"
  Value = QueuedRun
}

// Saved jobs are found by their queue's `name`, so that can't change. Builds that had only this
// queue put small runs in it too.
data LargeReplays {}

LargeReplays is jobs_sql.Queue<Owner> {
  name = "replays"
  Value = QueuedRun
}

pub fn add(edit tx: Tx, owner: Owner, run_id: Int, posting_count: Int) {
  claim if posting_count <= 1_000 {
    jobs_sql.Queue.add<SmallReplays, Owner>(_, _, owner, _, _, _) called
  } else {
    jobs_sql.Queue.add<LargeReplays, Owner>(_, _, owner, _, _, _) called
  }

  if posting_count <= max_small_postings {
    SmallReplays {}.add(edit tx, owner, QueuedRun { run_id })
  } else {
    LargeReplays {}.add(edit tx, owner, QueuedRun { run_id })
  }
}

// A deleted run keeps its job until that's reached, so the quota of runs doesn't limit them. This
// leaves room to delete a whole quota of queued runs, and start them again.
pub const max_per_engineer = 200_000

pub fn count(edit tx: Tx, owner: Owner) -> Int {
  SmallReplays {}.count_for(edit tx, owner) + LargeReplays {}.count_for(edit tx, owner)
}

// A job is never given up, since its run would stay queued for good. Each holds a whole trace in
// memory and then a database connection, so only a few of each queue's go at once.
const options = jobs.Options { give_up: :not_ever, max_concurrent: 2, max_concurrent_per_owner: 1 }

pub fn run_small() { SmallReplays {}.run(:exact, replay_run, save, options) }
pub fn run_large() { LargeReplays {}.run(:exact, replay_run, save, options) }

data Inputs is Row { recording: json.AsText<Recording>, policy: Policy, bounds: Bounds }

// Returns none if the run has been deleted.
fn replay_run(owner: Owner, job: jobs.Job<QueuedRun>) -> Report? {
  claim if succeeds {
    any db.one<Inputs>(_) returned found {
      result == found.map(one => report(one.recording.value, one.policy, one.bounds))
    }
  }

  inputs = try db.one<Inputs>("""
    select trace.recording, policy.window_ns, policy.suppress_ns, policy.while_suppressed,
      policy.max_pending, policy.vectors, policy.watchdog_ns,
      run.latency_bound_ns, run.vector_bounds
    from {access.runs(owner)},
      lateral (select * from {access.traces(owner)} where id = run.trace_id limit 1) as trace,
      lateral (select * from {access.policies(owner)} where id = run.policy_id limit 1) as policy
    where run.id = {job.value.run_id}
    """)
  report(inputs.recording.value, inputs.policy, inputs.bounds)
}

fn save(owner: Owner, edit tx: Tx, queued: QueuedRun, answer: Report?) {
  // The job ends here, so it saves the report unless the update finds that its run has gone.
  claim if succeeds and answer is some(whole) {
    Tx.execute_one<Int>(_, _) returned none or run_details.save(_, owner, _, whole) returned _
  }

  found = answer else return

  // This locks the run, unless it was deleted during the replay.
  //
  // The database refuses a report of a run with a watchdog unless it sets `knows_watchdog` and
  // `skips_idle_ticks`. An older copy that would ignore the watchdog, or send its idle ticks,
  // doesn't set both, so its job is left for a copy that gives the right answer.
  updated = tx.execute_one<Int>("""
    update {access.writable_runs(owner)}
    set verdict = {found.verdict}, notification_count = {found.notification_count},
      late_count = {found.late_count}, lost_count = {found.lost_count},
      worst_wait_ns = {found.worst_wait_ns}, headroom_ns = {found.headroom_ns},
      knows_watchdog = true, skips_idle_ticks = true
    where id = {queued.run_id}
    returning id
    """)
  if updated is some(run_id) { run_details.save(edit tx, owner, run_id, found) }
}

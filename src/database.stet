// The tables.
import server/api_keys_sql
import server/db
import server/db_rules
import server/idempotency_sql
import server/jobs_sql
import server/members_sql
import server/session_sql

pub type Migrations {}

// At startup the server runs any of these that it hasn't run before. To change a table, add a step
// at the end, and never edit one that has run.
pub Migrations is db.Schema {
  steps = [
    // Another app has another id, so neither starts on the other's database.
    db.app_id("e5248793d8b61bae"),
    idempotency_sql.create_table,
    members_sql.create_table,
    session_sql.create_table,
    db.step(
      "create_trace",
      """
        create table trace (
          id bigserial primary key,
          owner_id text not null references st_member,
          name text not null,
          device text not null,
          posting_count bigint not null,
          recording text not null,
          created_at timestamptz not null default now(),
          unique (owner_id, id))
        """,
    ),
    api_keys_sql.create_table,
    db.step(
      "create_policy",
      """
        create table policy (
          id bigserial primary key,
          owner_id text not null references st_member,
          name text not null,
          window_ns bigint not null,
          suppress_ns bigint not null,
          while_suppressed text not null,
          unique (owner_id, name),
          unique (owner_id, id))
        """,
    ),
    jobs_sql.create_calls_table,
    // The columns from `verdict` on are null until the run has been replayed.
    db.step(
      "create_run",
      """
        create table run (
          id bigserial primary key,
          owner_id text not null,
          trace_id bigint not null,
          policy_id bigint not null,
          latency_bound_ns bigint not null,
          created_at timestamptz not null default now(),
          verdict text,
          notification_count bigint,
          late_count bigint,
          lost_count bigint,
          worst_wait_ns bigint,
          unique (owner_id, id),
          foreign key (owner_id, trace_id) references trace (owner_id, id) on delete cascade,
          foreign key (owner_id, policy_id) references policy (owner_id, id));
        create index run_by_trace on run (owner_id, trace_id);
        create index run_by_policy on run (owner_id, policy_id)
        """,
    ),
    db.step(
      "create_run_details",
      """
        create table run_vector (
          owner_id text not null,
          run_id bigint not null,
          vector integer not null,
          posting_count bigint not null,
          late_count bigint not null,
          lost_count bigint not null,
          worst_wait_ns bigint,
          primary key (owner_id, run_id, vector),
          foreign key (owner_id, run_id) references run (owner_id, id) on delete cascade);
        create table flagged_posting (
          owner_id text not null,
          run_id bigint not null,
          position bigint not null,
          name text not null,
          vector integer not null,
          at_ns bigint not null,
          problem text not null,
          wait_ns bigint,
          primary key (owner_id, run_id, position),
          foreign key (owner_id, run_id) references run (owner_id, id) on delete cascade)
        """,
    ),
    // Older builds keep the next four steps' rules too, so it's safe to go back past them.
    // A run's only update is the one that saves its report.
    db_rules.on_update("reported_once", "run", "old.verdict is null and new.verdict is not null")
      .ignorable(),
    db.step(
      "check_verdict",
      """
        alter table run add constraint verdict_fits_totals check (
          case when verdict is null
            then num_nonnulls(notification_count, late_count, lost_count, worst_wait_ns) = 0
            else num_nulls(notification_count, late_count, lost_count) = 0
              and verdict = case when lost_count > 0 then 'lost'
                when late_count > 0 then 'late' else 'pass' end
              and (late_count > 0) = (coalesce(worst_wait_ns, 0) > latency_bound_ns)
              and (notification_count > 0) = (worst_wait_ns is not null)
          end) not valid
        """,
    ).ignorable(),
    db.step("validate_verdict", "alter table run validate constraint verdict_fits_totals")
      .ignorable(),
    // This checks a report against its details once, as it's committed. A step of db_rules would
    // watch each flagged posting, which made deleting a large trace ten times as slow.
    db.step(
      "check_report",
      """
        create function check_report() returns trigger language plpgsql as $$
        begin
          if (
            select coalesce(sum(late_count), 0) = new.late_count
              and coalesce(sum(lost_count), 0) = new.lost_count
              and max(worst_wait_ns) is not distinct from new.worst_wait_ns
              and coalesce(sum(posting_count - lost_count), 0) >= new.notification_count
              and coalesce(sum(posting_count), 0) = (
                select posting_count from trace where owner_id = new.owner_id and id = new.trace_id)
            from run_vector where owner_id = new.owner_id and run_id = new.id
          ) is not true then
            raise check_violation using constraint = 'totals_fit_vectors';
          end if;

          if exists (
            select from (
              select vector, late_count as late, lost_count as lost
              from run_vector where owner_id = new.owner_id and run_id = new.id
              union all
              select vector, -(problem = 'late')::int, -(problem = 'lost')::int
              from flagged_posting where owner_id = new.owner_id and run_id = new.id
            ) as counted
            group by vector having sum(late) <> 0 or sum(lost) <> 0
          ) then
            raise check_violation using constraint = 'vectors_fit_flagged';
          end if;

          if exists (
            select from flagged_posting where owner_id = new.owner_id and run_id = new.id
              and problem is distinct from case when wait_ns is null then 'lost'
                when wait_ns > new.latency_bound_ns and wait_ns <= new.worst_wait_ns then 'late' end
          ) then
            raise check_violation using constraint = 'flagged_are_late_or_lost';
          end if;

          return null;
        end $$;
        create constraint trigger report_is_whole after insert or update on run
          deferrable initially deferred
          for each row when (new.verdict is not null) execute function check_report()
        """,
    ).ignorable(),
    // Where most rows are of a few large runs, Postgres expects a scan to find a run's soon enough.
    db.step("check_report_by_index", "alter function check_report() set enable_seqscan = off")
      .ignorable(),
    // Postgres takes an engineer who isn't in its statistics to have one row, so any index that
    // begins with owner_id looks perfect, even to find a row by its id. Only a table's key may.
    db.step(
      "index_run_by_trace_id",
      "create index concurrently if not exists run_by_trace_id on run (trace_id, owner_id)",
    ),
    db.step(
      "index_run_by_policy_id",
      "create index concurrently if not exists run_by_policy_id on run (policy_id, owner_id)",
    ),
    db.step(
      "index_policy_by_name",
      "create unique index concurrently if not exists policy_by_name on policy (name, owner_id)",
    ),
    db.step("drop_run_by_trace", "drop index concurrently if exists run_by_trace").ignorable(),
    db.step("drop_run_by_policy", "drop index concurrently if exists run_by_policy").ignorable(),
    db.step("drop_policy_name_key", "alter table policy drop constraint policy_owner_id_name_key")
      .ignorable(),
    db.step(
      "add_policy_tuning",
      """
        alter table policy
          add column max_pending bigint not null default 0,
          add column vectors text not null default '[]'
        """,
    ),
    // These are null in a line that was saved before them, to which its run's own values applied.
    db.step(
      "add_run_vector_settings",
      """
        alter table run_vector
          add column window_ns bigint,
          add column max_pending bigint,
          add column latency_bound_ns bigint
        """,
    ),
    // This is null in a report that was saved before it, too. `runs.runs_of` works that one's out.
    db.step("add_run_headroom", "alter table run add column headroom_ns bigint"),
    // The next three steps hold each vector to its line's bound, in place of the run's.
    db.step(
      "check_verdict_by_headroom",
      """
        alter table run drop constraint verdict_fits_totals, add constraint verdict_fits_totals check (
          case when verdict is null
            then num_nonnulls(notification_count, late_count, lost_count, worst_wait_ns, headroom_ns) = 0
            else num_nulls(notification_count, late_count, lost_count) = 0
              and verdict = case when lost_count > 0 then 'lost'
                when late_count > 0 then 'late' else 'pass' end
              and (late_count > 0) = (coalesce(headroom_ns, latency_bound_ns - worst_wait_ns, 0) < 0)
              and (notification_count > 0) = (worst_wait_ns is not null)
          end) not valid
        """,
    ),
    db.step(
      "validate_verdict_by_headroom",
      "alter table run validate constraint verdict_fits_totals",
    ),
    // It groups where it might join, since Postgres has no statistics on a new report's rows.
    db.step(
      "check_report_by_vector",
      """
        create or replace function check_report() returns trigger language plpgsql
        set enable_seqscan = off as $$
        begin
          if (
            select coalesce(sum(late_count), 0) = new.late_count
              and coalesce(sum(lost_count), 0) = new.lost_count
              and max(worst_wait_ns) is not distinct from new.worst_wait_ns
              and min(coalesce(latency_bound_ns, new.latency_bound_ns) - worst_wait_ns)
                is not distinct from coalesce(new.headroom_ns, new.latency_bound_ns - new.worst_wait_ns)
              and coalesce(sum(posting_count - lost_count), 0) >= new.notification_count
              and coalesce(sum(posting_count), 0) = (
                select posting_count from trace where owner_id = new.owner_id and id = new.trace_id)
            from run_vector where owner_id = new.owner_id and run_id = new.id
          ) is not true then
            raise check_violation using constraint = 'totals_fit_vectors';
          end if;

          if exists (
            select from (
              select vector, late_count as late, lost_count as lost
              from run_vector where owner_id = new.owner_id and run_id = new.id
              union all
              select vector, -(problem = 'late')::int, -(problem = 'lost')::int
              from flagged_posting where owner_id = new.owner_id and run_id = new.id
            ) as counted
            group by vector having sum(late) <> 0 or sum(lost) <> 0
          ) then
            raise check_violation using constraint = 'vectors_fit_flagged';
          end if;

          -- A vector's flagged waits are all over its bound, and include its worst if that is.
          if exists (
            select from (
              select vector, coalesce(latency_bound_ns, new.latency_bound_ns) as bound,
                worst_wait_ns as worst, null as wait, false as is_mislabeled
              from run_vector where owner_id = new.owner_id and run_id = new.id
              union all
              select vector, null, null, wait_ns,
                problem <> case when wait_ns is null then 'lost' else 'late' end
              from flagged_posting where owner_id = new.owner_id and run_id = new.id
            ) as judged
            group by vector having bool_or(is_mislabeled) or min(wait) <= max(bound)
              or max(wait) is distinct from max(worst) filter (where worst > bound)
          ) then
            raise check_violation using constraint = 'flagged_are_late_or_lost';
          end if;

          return null;
        end $$
        """,
    ),
    db.step(
      "add_run_vector_bounds",
      "alter table run add column vector_bounds text not null default '[]'",
    ),
    // An older copy that's still serving may take a job, and would replay it with no vector tuned.
    // It saves no headroom, so its report is refused, and the job is left for a newer copy.
    db_rules.on_update(
      "tuning_was_replayed",
      "run",
      """
        new.headroom_ns is not null or new.worst_wait_ns is null or new.vector_bounds = '[]' and (
          select max_pending = 0 and vectors = '[]' from policy
          where policy.owner_id = new.owner_id and policy.id = new.policy_id)
        """,
    ),
    db.step(
      "add_policy_watchdog",
      "alter table policy add column watchdog_ns bigint not null default 0",
    ),
    // An older copy would replay a job with no watchdog, too. It doesn't set this column, so its
    // report is refused if the policy has one.
    db.step(
      "add_run_knows_watchdog",
      "alter table run add column knows_watchdog boolean not null default false",
    ),
    db_rules.on_update(
      "watchdog_was_replayed",
      "run",
      """
        new.knows_watchdog or (
          select watchdog_ns = 0 from policy
          where policy.owner_id = new.owner_id and policy.id = new.policy_id)
        """,
    ),
    // The same goes for a copy whose idle ticks send notifications.
    db.step(
      "add_run_skips_idle_ticks",
      "alter table run add column skips_idle_ticks boolean not null default false",
    ),
    db_rules.on_update(
      "idle_ticks_were_skipped",
      "run",
      """
        new.skips_idle_ticks or (
          select watchdog_ns = 0 from policy
          where policy.owner_id = new.owner_id and policy.id = new.policy_id)
        """,
    ),
  ]
}

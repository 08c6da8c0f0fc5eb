// The tables.
import server/api_keys_sql
import server/db
import server/idempotency_sql
import server/jobs_sql
import server/members_sql
import server/session_sql

pub type Migrations {}

// At startup the server runs any of these that it hasn't run before. To change a table, add a step
// at the end, and never edit one that has run.
pub Migrations is db.Schema {
  steps = [
    // Another app has another id, so neither starts on the other's database.
    db.app_id("e5248793d8b61bae"),
    idempotency_sql.create_table,
    members_sql.create_table,
    session_sql.create_table,
    db.step(
      "create_trace",
      """
        create table trace (
          id bigserial primary key,
          owner_id text not null references st_member,
          name text not null,
          device text not null,
          posting_count bigint not null,
          recording text not null,
          created_at timestamptz not null default now(),
          unique (owner_id, id))
        """,
    ),
    api_keys_sql.create_table,
    db.step(
      "create_policy",
      """
        create table policy (
          id bigserial primary key,
          owner_id text not null references st_member,
          name text not null,
          window_ns bigint not null,
          suppress_ns bigint not null,
          while_suppressed text not null,
          unique (owner_id, name),
          unique (owner_id, id))
        """,
    ),
    jobs_sql.create_calls_table,
    // The columns from `verdict` on are null until the run has been replayed.
    db.step(
      "create_run",
      """
        create table run (
          id bigserial primary key,
          owner_id text not null,
          trace_id bigint not null,
          policy_id bigint not null,
          latency_bound_ns bigint not null,
          created_at timestamptz not null default now(),
          verdict text,
          notification_count bigint,
          late_count bigint,
          lost_count bigint,
          worst_wait_ns bigint,
          unique (owner_id, id),
          foreign key (owner_id, trace_id) references trace (owner_id, id) on delete cascade,
          foreign key (owner_id, policy_id) references policy (owner_id, id));
        create index run_by_trace on run (owner_id, trace_id);
        create index run_by_policy on run (owner_id, policy_id)
        """,
    ),
    db.step(
      "create_run_details",
      """
        create table run_vector (
          owner_id text not null,
          run_id bigint not null,
          vector integer not null,
          posting_count bigint not null,
          late_count bigint not null,
          lost_count bigint not null,
          worst_wait_ns bigint,
          primary key (owner_id, run_id, vector),
          foreign key (owner_id, run_id) references run (owner_id, id) on delete cascade);
        create table flagged_posting (
          owner_id text not null,
          run_id bigint not null,
          position bigint not null,
          name text not null,
          vector integer not null,
          at_ns bigint not null,
          problem text not null,
          wait_ns bigint,
          primary key (owner_id, run_id, position),
          foreign key (owner_id, run_id) references run (owner_id, id) on delete cascade)
        """,
    ),
  ]
}

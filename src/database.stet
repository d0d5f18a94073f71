// The tables.
import server/cached
import server/db
import server/db_rules
import server/idempotency_sql
import server/jobs_sql

pub type Migrations {}

// At startup the server runs any of these that it hasn't run before. To change a table, add a step
// at the end, and never edit one that has run.
pub Migrations is db.Schema {
  steps = [
    // Another app has another id, so neither starts on the other's database. Only change it if you
    // copy this project to begin a new app.
    db.app_id("2e99f31d395e8ff8"),
    idempotency_sql.create_table,
    db.step(
      "create_account",
      """
        create table account (
          id bigserial primary key,
          name text not null,
          role text not null,
          token_hash bytea unique);
        insert into account (name, role) values ('admin', 'admin')
        """,
    ),
    db.step(
      "create_series",
      """
        create table series (
          id bigserial primary key,
          code text not null unique,
          title text not null)
        """,
    ),
    db.step(
      "create_schedule",
      """
        create table schedule (
          id bigserial primary key,
          series_id bigint not null references series,
          trigger text not null,
          years int not null,
          months int not null,
          action text not null,
          effective date);
        create index schedule_by_series on schedule (series_id, id)
        """,
    ),
    db.step(
      "create_file",
      """
        create table file (
          id bigserial primary key,
          reference text not null unique,
          series_id bigint not null references series,
          agency text not null,
          dates jsonb not null);
        create index file_by_series on file (series_id, id)
        """,
    ),
    db.step(
      "create_hold",
      """
        create table hold (
          id bigserial primary key,
          series_id bigint references series,
          file_id bigint references file,
          reason text not null,
          placed_at timestamptz not null default now(),
          constraint holds_one_thing check ((series_id is null) <> (file_id is null)));
        create index hold_by_series on hold (series_id);
        create index hold_by_file on hold (file_id)
        """,
    ),
    db_rules.on_delete(
      "held_file_is_kept",
      "file",
      "not exists (select 1 from hold where file_id = old.id or series_id = old.series_id)",
    ),
    db_rules.on_update(
      "held_file_stays_in_its_series",
      "file",
      """
        new.series_id = old.series_id
          or not exists (select 1 from hold where file_id = old.id or series_id = old.series_id)
        """,
      message: "A file under a hold can't move to another series.",
    ),
    cached.create_table,
    db.step(
      "create_saved_filter",
      """
        create table saved_filter (
          id bigserial primary key,
          account_id bigint not null references account,
          name text not null,
          filter text not null,
          unique (account_id, name))
        """,
    ),
    jobs_sql.create_calls_table,
    db.step(
      "add_rebuild_at",
      """
        alter table series add rebuild_at timestamptz;
        create index series_by_rebuild on series (rebuild_at, id) where rebuild_at is not null
        """,
    ),
    db.step(
      "add_rebuild_number",
      "alter table series add rebuild_number bigint not null default 0",
    ),
    // An entry outlasts its file, so `file_id` isn't a foreign key.
    db.step(
      "create_outcome",
      """
        create table outcome (
          id bigserial primary key,
          outcome text not null,
          until date,
          note text not null,
          account_id bigint not null references account,
          recorded_at timestamptz not null,
          file_id bigint not null,
          reference text not null,
          series text not null,
          agency text not null,
          dates jsonb not null,
          schedule jsonb not null,
          due_on date);
        create index outcome_by_reference on outcome (reference, id)
        """,
    ),
    db_rules.on_update("entry_is_never_changed", "outcome", "false"),
    db_rules.on_delete("entry_is_never_removed", "outcome", "false"),
    db.step("add_kept_until", "alter table file add kept_until date"),
    db.step("add_done_on", "alter table outcome add done_on date"),
    db.step(
      "index_outcome_by_series",
      """
        create index concurrently if not exists outcome_by_series on outcome (series, recorded_at)
        where outcome in ('destroyed', 'transferred')
        """,
    ),
    // A hold moves here when it's lifted. It outlasts its file, so `file_id` isn't a foreign key.
    db.step(
      "create_lifted_hold",
      """
        create table lifted_hold (
          id bigint primary key,
          series_id bigint references series,
          file_id bigint,
          reason text not null,
          placed_at timestamptz not null,
          lifted_at timestamptz not null);
        create index lifted_hold_by_series on lifted_hold (series_id);
        create index lifted_hold_by_file on lifted_hold (file_id)
        """,
    ),
  ]
}

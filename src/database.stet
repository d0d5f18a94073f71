// The tables.
import server/db
import server/idempotency_sql

pub type Migrations {}

// At startup the server runs any of these that it hasn't run before. To change a table, add a step
// at the end, and never edit one that has run.
pub Migrations is db.Schema {
  steps = [
    // Another app has another id, so neither starts on the other's database. Only change it if you
    // copy this project to begin a new app.
    db.app_id("2e99f31d395e8ff8"),
    idempotency_sql.create_table,
    db.step(
      "create_account",
      """
        create table account (
          id bigserial primary key,
          name text not null,
          role text not null,
          token_hash bytea unique);
        insert into account (name, role) values ('admin', 'admin')
        """,
    ),
    db.step(
      "create_series",
      """
        create table series (
          id bigserial primary key,
          code text not null unique,
          title text not null)
        """,
    ),
    db.step(
      "create_schedule",
      """
        create table schedule (
          id bigserial primary key,
          series_id bigint not null references series,
          trigger text not null,
          years int not null,
          months int not null,
          action text not null,
          effective date);
        create index schedule_by_series on schedule (series_id, id)
        """,
    ),
    db.step(
      "create_file",
      """
        create table file (
          id bigserial primary key,
          reference text not null unique,
          series_id bigint not null references series,
          agency text not null,
          dates jsonb not null);
        create index file_by_series on file (series_id, id)
        """,
    ),
  ]
}

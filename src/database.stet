// The tables, and the rules that the database itself enforces.
import server/db
import server/idempotency_sql

pub type Migrations {}

// At startup the server runs any of these that it hasn't run before. To change a table, add a step
// at the end, and never edit one that has run.
pub Migrations is db.Schema {
  steps = [
    db.app_id("c704ed26a5bc9088"),
    idempotency_sql.create_table,
    db.step(
      "create_account",
      """
        create table account (
          id bigserial primary key,
          name text not null,
          role text not null check (role in ('learner', 'instructor', 'admin')),
          token_hash bytea unique,
          unique (role, id));
        insert into account (name, role) values ('Administrator', 'admin')
        """,
    ),
    db.step(
      "create_location",
      """
        create table location (
          id bigserial primary key,
          name text not null unique,
          time_zone text not null);
        create table sun_time (
          location_id bigint not null references location,
          date date not null,
          sunrise time not null,
          sunset time not null,
          primary key (location_id, date))
        """,
    ),
  ]
}

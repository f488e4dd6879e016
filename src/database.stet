// The tables, and the rules that the database itself keeps about their rows.
import server/db
import server/idempotency_sql

pub type Migrations {}

// At startup the server runs any of these that it hasn't run before. To change a table, add a step
// at the end, and never edit one that has run.
pub Migrations is db.Schema {
  steps = [
    // Another app has another id, so neither starts on the other's database.
    db.app_id("0a3ec3afb8bf3b80"),
    idempotency_sql.create_table,
    db.step(
      "create_account",
      """
        create table account (
          id bigserial primary key,
          name text not null,
          role text not null check (role in ('crew', 'clerk', 'surveyor')),
          token_hash bytea unique)
        """,
    ),
    db.step(
      "create_datum",
      """
        create table datum (
          id bigserial primary key,
          name text not null,
          name_key text not null unique)
        """,
    ),
    // A name isn't unique, since two entries for one marker may well share it.
    db.step(
      "create_marker",
      """
        create table marker (
          id bigserial primary key,
          name text not null,
          datum_id bigint not null references datum,
          height_mm integer not null,
          unique (datum_id, id))
        """,
    ),
    db.step(
      "create_building",
      """
        create table building (
          id bigserial primary key,
          address text not null,
          datum_id bigint not null references datum,
          flood_mm integer not null,
          unique (datum_id, id))
        """,
    ),
    // Both keys have the datum, so a floor and its flood level are always measured from one zero.
    db.step(
      "create_reading",
      """
        create table reading (
          id bigserial primary key,
          building_id bigint not null,
          marker_id bigint not null,
          datum_id bigint not null,
          rise_mm integer not null,
          entered_by bigint not null references account,
          entered_at timestamptz not null default now(),
          foreign key (datum_id, building_id) references building (datum_id, id),
          foreign key (datum_id, marker_id) references marker (datum_id, id),
          unique (building_id, id));
        create index reading_by_marker on reading (marker_id, id)
        """,
    ),
  ]
}

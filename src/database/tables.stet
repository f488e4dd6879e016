// The steps that make and alter each table, with its keys and constraints. All of them are in
// force.
part of database

// ## Accounts and datums

const create_account = db.step(
  "create_account",
  """
    create table account (
      id bigserial primary key,
      name text not null,
      role text not null check (role in ('crew', 'clerk', 'surveyor')),
      token_hash bytea unique)
    """,
)

const create_datum = db.step(
  "create_datum",
  """
    create table datum (
      id bigserial primary key,
      name text not null,
      name_key text not null unique)
    """,
)

// ## Markers

// A name isn't unique, since two entries for one marker may well share it.
const create_marker = db.step(
  "create_marker",
  """
    create table marker (
      id bigserial primary key,
      name text not null,
      datum_id bigint not null references datum,
      height_mm integer not null,
      unique (datum_id, id))
    """,
)

// A merged entry stays, so that readings and signed reports needn't change. All of a marker's
// entries have the same survivor_id.
const merge_markers = db.step(
  "merge_markers",
  """
    alter table marker
      add merged_into bigint check (merged_into <> id),
      add survivor_id bigint not null generated always as (coalesce(merged_into, id)) stored,
      add constraint merged_within_datum foreign key (datum_id, merged_into)
        references marker (datum_id, id);
    create index marker_by_survivor on marker (survivor_id);
    create index marker_by_merged_into on marker (merged_into);
    alter table marker_change add merged_into bigint
    """,
)

const retire_markers =
  db.step("retire_markers", "alter table marker add is_retired boolean not null default false")

// A stored entry that broke merged_entry_retires_with_survivor would stop the server from starting.
// The survivor is the one that's right, since it can't change without a line of history.
const align_merged_entries = db.step(
  "align_merged_entries",
  """
    update marker set is_retired = survivor.is_retired from marker survivor
    where survivor.id = marker.merged_into and survivor.is_retired <> marker.is_retired
    """,
)

// ## Markers' histories

const create_marker_change = db.step(
  "create_marker_change",
  """
    create table marker_change (
      id bigserial primary key,
      marker_id bigint not null references marker on delete cascade,
      kind text not null,
      from_mm integer not null,
      to_mm integer not null,
      reason text not null,
      made_by bigint not null references account,
      made_at timestamptz not null default now());
    create index marker_change_by_marker on marker_change (marker_id, id)
    """,
)

const name_releveling_in_history = db.step(
  "name_releveling_in_history",
  """
    alter table marker_change add releveling_id bigint references releveling;
    create unique index releveled_once on marker_change (releveling_id, marker_id)
      where releveling_id is not null
    """,
)

// ## Buildings and readings

const create_building = db.step(
  "create_building",
  """
    create table building (
      id bigserial primary key,
      address text not null,
      datum_id bigint not null references datum,
      flood_mm integer not null,
      unique (datum_id, id))
    """,
)

// This column is only for stamps (stamps.stet). It's null until the building's first correction.
const keep_first_address =
  db.step("keep_first_address", "alter table building add first_address text")

// Both keys have the datum, so a floor and its flood level are always measured from one zero.
const create_reading = db.step(
  "create_reading",
  """
    create table reading (
      id bigserial primary key,
      building_id bigint not null,
      marker_id bigint not null,
      datum_id bigint not null,
      rise_mm integer not null,
      entered_by bigint not null references account,
      entered_at timestamptz not null default now(),
      foreign key (datum_id, building_id) references building (datum_id, id),
      foreign key (datum_id, marker_id) references marker (datum_id, id),
      unique (building_id, id));
    create index reading_by_marker on reading (marker_id, id)
    """,
)

// ## Reports

// A building's reports form one chain: it has one first report, and each is replaced at most once.
// A report with no signature is a draft.
const create_report = db.step(
  "create_report",
  """
    create table report (
      id bigserial primary key,
      revision bigint not null default 1,
      building_id bigint not null references building,
      reading_id bigint not null,
      marker_id bigint not null references marker,
      marker_mm integer not null,
      rise_mm integer not null,
      floor_mm integer not null,
      flood_mm integer not null,
      side text not null,
      replaces bigint,
      signed_by bigint references account,
      signed_at timestamptz,
      constraint floor_is_exact check (floor_mm = marker_mm + rise_mm),
      constraint side_is_right
        check (side = case when floor_mm < flood_mm then 'below' else 'at_or_above' end),
      constraint signature_is_whole check ((signed_by is null) = (signed_at is null)),
      constraint replaced_once unique (replaces),
      unique (building_id, id),
      foreign key (building_id, replaces) references report (building_id, id),
      foreign key (building_id, reading_id) references reading (building_id, id));
    create unique index one_first_report on report (building_id) where replaces is null;
    create unique index one_draft on report (building_id) where signed_at is null;
    create index report_by_marker on report (marker_id, id);
    create index report_by_reading on report (reading_id)
    """,
)

// A reading is deleted before the draft that rests on it is recomputed.
const check_report_reading_at_commit = db.step(
  "check_report_reading_at_commit",
  """
    alter table report alter constraint report_building_id_reading_id_fkey
      deferrable initially deferred
    """,
)

// So a chain has no loop, and its newest report is the one with the highest id.
const order_replacements = db.step(
  "order_replacements",
  "alter table report add constraint replaces_an_older_report check (replaces < id)",
)

// A report keeps its own copy of the address. No address could change before this step, so each
// report gets the one that it has always shown. The rules would refuse that for a signed one, so
// they're off for this transaction, which has the table to itself. An older build would show the
// building's address on a signed report, so it mustn't start.
const copy_address_to_reports = db.step(
  "copy_address_to_reports",
  """
    alter table report add address text, disable trigger user;
    update report set address = building.address from building where building.id = report.building_id;
    alter table report alter address set not null, enable trigger user
    """,
).block_rollback()

// ## Re-levelings

// The arrays have an item for each marker, in the order sent. No key ties them to the markers,
// since a re-leveling prevents no deletion.
const create_releveling = db.step(
  "create_releveling",
  """
    create table releveling (
      id bigserial primary key,
      reason text not null,
      marker_ids bigint[] not null,
      to_mm integer[] not null check (cardinality(to_mm) = cardinality(marker_ids)))
    """,
)

// A record keeps its own copy of all that it shows, so it outlasts markers and buildings.
const record_relevelings = db.step(
  "record_relevelings",
  """
    alter table releveling
      add from_mm integer[] not null default '\{}',
      add building_count bigint,
      add applied_by bigint references account,
      add applied_at timestamptz,
      add constraint application_is_whole check (
        num_nulls(building_count, applied_by, applied_at) in (0, 3)
        and cardinality(from_mm) = case when applied_at is null then 0 else cardinality(to_mm) end);
    create table moved_floor (
      releveling_id bigint not null references releveling,
      building_id bigint not null,
      address text not null,
      marker_id bigint not null,
      old_floor_mm integer not null,
      floor_mm integer not null,
      flood_mm integer not null,
      side text not null,
      draft text not null,
      signed_report_id bigint,
      crosses boolean not null,
      primary key (releveling_id, building_id))
    """,
)

// This column is only for stamps (stamps.stet).
const mark_corrected_addresses = db.step(
  "mark_corrected_addresses",
  "alter table moved_floor add is_readdressed boolean not null default false",
)

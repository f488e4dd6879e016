// The tables, and the rules that the database itself keeps about their rows.
import server/db
import server/db_rules
import server/idempotency_sql

pub type Migrations {}

// At startup the server runs any of these that it hasn't run before. To change a table, add a step
// at the end, and never edit one that has run.
pub Migrations is db.Schema {
  steps = [
    // Another app has another id, so neither starts on the other's database.
    db.app_id("0a3ec3afb8bf3b80"),
    idempotency_sql.create_table,
    db.step(
      "create_account",
      """
        create table account (
          id bigserial primary key,
          name text not null,
          role text not null check (role in ('crew', 'clerk', 'surveyor')),
          token_hash bytea unique)
        """,
    ),
    db.step(
      "create_datum",
      """
        create table datum (
          id bigserial primary key,
          name text not null,
          name_key text not null unique)
        """,
    ),
    // A name isn't unique, since two entries for one marker may well share it.
    db.step(
      "create_marker",
      """
        create table marker (
          id bigserial primary key,
          name text not null,
          datum_id bigint not null references datum,
          height_mm integer not null,
          unique (datum_id, id))
        """,
    ),
    db.step(
      "create_building",
      """
        create table building (
          id bigserial primary key,
          address text not null,
          datum_id bigint not null references datum,
          flood_mm integer not null,
          unique (datum_id, id))
        """,
    ),
    // Both keys have the datum, so a floor and its flood level are always measured from one zero.
    db.step(
      "create_reading",
      """
        create table reading (
          id bigserial primary key,
          building_id bigint not null,
          marker_id bigint not null,
          datum_id bigint not null,
          rise_mm integer not null,
          entered_by bigint not null references account,
          entered_at timestamptz not null default now(),
          foreign key (datum_id, building_id) references building (datum_id, id),
          foreign key (datum_id, marker_id) references marker (datum_id, id),
          unique (building_id, id));
        create index reading_by_marker on reading (marker_id, id)
        """,
    ),
    // A building's reports form one chain: it has one first report, and each is replaced at most
    // once. A report with no signature is a draft.
    db.step(
      "create_report",
      """
        create table report (
          id bigserial primary key,
          revision bigint not null default 1,
          building_id bigint not null references building,
          reading_id bigint not null,
          marker_id bigint not null references marker,
          marker_mm integer not null,
          rise_mm integer not null,
          floor_mm integer not null,
          flood_mm integer not null,
          side text not null,
          replaces bigint,
          signed_by bigint references account,
          signed_at timestamptz,
          constraint floor_is_exact check (floor_mm = marker_mm + rise_mm),
          constraint side_is_right
            check (side = case when floor_mm < flood_mm then 'below' else 'at_or_above' end),
          constraint signature_is_whole check ((signed_by is null) = (signed_at is null)),
          constraint replaced_once unique (replaces),
          unique (building_id, id),
          foreign key (building_id, replaces) references report (building_id, id),
          foreign key (building_id, reading_id) references reading (building_id, id));
        create unique index one_first_report on report (building_id) where replaces is null;
        create unique index one_draft on report (building_id) where signed_at is null;
        create index report_by_marker on report (marker_id, id);
        create index report_by_reading on report (reading_id)
        """,
    ),
    db_rules.on_update("signed_report_is_final", "report", "old.signed_at is null"),
    db_rules.on_delete("signed_report_is_kept", "report", "old.signed_at is null"),
    db_rules.on_insert(
      "only_signed_reports_are_replaced",
      "report",
      """
        new.replaces is null
        or exists (select 1 from report earlier where earlier.id = new.replaces and earlier.signed_at is not null)
        """,
    ),
    db.step(
      "create_marker_change",
      """
        create table marker_change (
          id bigserial primary key,
          marker_id bigint not null references marker on delete cascade,
          kind text not null,
          from_mm integer not null,
          to_mm integer not null,
          reason text not null,
          made_by bigint not null references account,
          made_at timestamptz not null default now());
        create index marker_change_by_marker on marker_change (marker_id, id)
        """,
    ),
    // A merged entry stays, so that readings and signed reports needn't change. All of a marker's
    // entries have the same survivor_id.
    db.step(
      "merge_markers",
      """
        alter table marker
          add merged_into bigint check (merged_into <> id),
          add survivor_id bigint not null generated always as (coalesce(merged_into, id)) stored,
          add constraint merged_within_datum foreign key (datum_id, merged_into)
            references marker (datum_id, id);
        create index marker_by_survivor on marker (survivor_id);
        create index marker_by_merged_into on marker (merged_into);
        alter table marker_change add merged_into bigint
        """,
    ),
    db_rules.always(
      "merged_entry_follows_survivor",
      "marker",
      """
        merged_into is null or exists (
          select 1 from marker survivor
          where survivor.id = marker.merged_into and survivor.merged_into is null
            and survivor.height_mm = marker.height_mm)
        """,
    ),
    db.step("retire_markers", "alter table marker add is_retired boolean not null default false"),
    // A reading is deleted before the draft that rests on it is recomputed.
    db.step(
      "check_report_reading_at_commit",
      """
        alter table report alter constraint report_building_id_reading_id_fkey
          deferrable initially deferred
        """,
    ),
    // This refuses a change that leaves out its call of drafts.refresh.
    db_rules.always(
      "newest_report_is_up_to_date",
      "building",
      """
        not exists (select 1 from reading where reading.building_id = building.id)
        or exists (
          select 1 from report
          join reading on reading.id = report.reading_id
          join marker on marker.id = reading.marker_id
          where report.building_id = building.id and reading.building_id = building.id
            and report.marker_mm = marker.height_mm
            and report.rise_mm = reading.rise_mm
            and report.flood_mm = building.flood_mm
            and not exists (
              select 1 from report later
              where later.building_id = building.id and later.replaces = report.id)
            and not exists (
              select 1 from reading newer
              where newer.building_id = building.id and newer.id > reading.id))
        """,
    ),
    // A report shows these without keeping a copy.
    db_rules.on_update("address_is_final", "building", "new.address = old.address"),
    db_rules.on_update("datum_name_is_final", "datum", "new.name = old.name"),
    db_rules.on_update("account_name_is_final", "account", "new.name = old.name"),
    db_rules.on_update("reading_is_final", "reading", "false"),
    // The surveyor signs a draft by its id and revision, so that pair has one set of figures.
    db_rules.on_update(
      "new_figures_get_a_new_revision",
      "report",
      """
        new.revision > old.revision
        or (new.revision, new.reading_id, new.marker_id, new.marker_mm, new.rise_mm, new.flood_mm)
          = (old.revision, old.reading_id, old.marker_id, old.marker_mm, old.rise_mm, old.flood_mm)
        """,
    ),
    db_rules.on_update(
      "report_keeps_its_place",
      "report",
      """
        new.id = old.id and new.building_id = old.building_id
        and new.replaces is not distinct from old.replaces
        """,
    ),
    // A signature goes on a draft that's already there, and leaves its figures as they were.
    db_rules.on_insert("report_begins_as_a_draft", "report", "new.signed_at is null"),
    db_rules.on_update(
      "signing_keeps_the_revision",
      "report",
      "new.signed_at is null or new.revision = old.revision",
    ),
    db_rules.on_update(
      "signer_is_a_surveyor",
      "report",
      """
        new.signed_by is null
        or exists (select 1 from account where account.id = new.signed_by and account.role = 'surveyor')
        """,
    ),
    db_rules.on_update("account_role_is_final", "account", "new.role = old.role"),
    // A report names an entry of its reading's marker, and so has the reading's datum. To ask that
    // a draft names the surviving entry, this would have to read signed_at, which slows signing.
    db_rules.always(
      "report_names_its_marker",
      "report",
      """
        exists (
          select 1 from reading
          join marker measured on measured.id = reading.marker_id
          join marker named on named.id = report.marker_id
          where reading.id = report.reading_id and named.survivor_id = measured.survivor_id)
        """,
    ),
    // A report's key to its reading is only checked at the commit, so without this, a reading could
    // be deleted and another put in its place.
    db_rules.on_delete(
      "signed_report_keeps_its_reading",
      "reading",
      """
        not exists (
          select 1 from report where report.reading_id = old.id and report.signed_at is not null)
        """,
    ),
    // A marker's history says why its reports were reissued. It's deleted only with the marker, and
    // so is a merged entry, which would take its part of the history with it.
    db_rules.on_update("history_is_final", "marker_change", "false"),
    db_rules.on_delete(
      "history_is_kept",
      "marker_change",
      "not exists (select 1 from marker where marker.id = old.marker_id)",
    ),
    db_rules.on_delete(
      "merged_entry_is_kept",
      "marker",
      "not exists (select 1 from marker survivor where survivor.id = old.merged_into)",
    ),
    // This refuses a change that leaves out its line of history. That has to be the marker's last
    // line, so a transaction changes a marker once. A merged entry just follows its survivor.
    db_rules.on_update(
      "marker_change_is_recorded",
      "marker",
      """
        old.merged_into is not null
        or (new.height_mm = old.height_mm and new.is_retired = old.is_retired and new.merged_into is null)
        or exists (
          select 1 from marker_change line
          where line.marker_id = new.id
            and line.from_mm = old.height_mm and line.to_mm = new.height_mm
            and line.merged_into is not distinct from new.merged_into
            and (line.kind = 'merged' or new.is_retired = (old.is_retired or line.kind = 'retired'))
            and not exists (
              select 1 from marker_change later where later.marker_id = new.id and later.id > line.id))
        """,
    ),
    // A new line goes at the end, begins where the last one ended, and leaves the marker as it is.
    db_rules.on_insert(
      "history_matches_its_marker",
      "marker_change",
      """
        exists (
          select 1 from marker
          where marker.id = new.marker_id and marker.height_mm = new.to_mm
            and marker.merged_into is not distinct from new.merged_into
            and case new.kind
              when 'corrected' then new.merged_into is null
              when 'merged' then new.merged_into is not null
              when 'retired' then marker.is_retired and new.from_mm = new.to_mm
              else false
            end)
        and not exists (
          select 1 from marker_change last
          where last.marker_id = new.marker_id and last.id <> new.id
            and (last.id > new.id or last.to_mm <> new.from_mm)
            and not exists (
              select 1 from marker_change later
              where later.marker_id = new.marker_id and later.id > last.id and later.id <> new.id))
        """,
    ),
    db_rules.on_update(
      "merge_is_final",
      "marker",
      """
        old.merged_into is null
        or exists (
          select 1 from marker earlier
          where earlier.id = old.merged_into and earlier.survivor_id = new.merged_into)
        """,
    ),
    // A foreign key is content with any row that has the id when the statement ends. So without
    // these, a signed report's address, zero level, marker or surveyor could be swapped for
    // another.
    db_rules.on_update("account_id_is_final", "account", "new.id = old.id"),
    db_rules.on_delete(
      "account_id_is_not_reused",
      "account",
      "not exists (select 1 from account where account.id = old.id)",
    ),
    db_rules.on_update("building_id_is_final", "building", "new.id = old.id"),
    db_rules.on_delete(
      "building_id_is_not_reused",
      "building",
      "not exists (select 1 from building where building.id = old.id)",
    ),
    db_rules.on_update("datum_id_is_final", "datum", "new.id = old.id"),
    db_rules.on_delete(
      "datum_id_is_not_reused",
      "datum",
      "not exists (select 1 from datum where datum.id = old.id)",
    ),
    db_rules.on_update("marker_id_is_final", "marker", "new.id = old.id"),
    db_rules.on_delete(
      "marker_id_is_not_reused",
      "marker",
      "not exists (select 1 from marker where marker.id = old.id)",
    ),
    // So a chain has no loop, and its newest report is the one with the highest id.
    db.step(
      "order_replacements",
      "alter table report add constraint replaces_an_older_report check (replaces < id)",
    ),
    // The arrays have an item for each marker, in the order sent. No key ties them to the markers,
    // since a re-leveling prevents no deletion.
    db.step(
      "create_releveling",
      """
        create table releveling (
          id bigserial primary key,
          reason text not null,
          marker_ids bigint[] not null,
          to_mm integer[] not null check (cardinality(to_mm) = cardinality(marker_ids)))
        """,
    ),
    db_rules.on_update("releveling_id_is_final", "releveling", "new.id = old.id"),
    db_rules.on_delete(
      "releveling_id_is_not_reused",
      "releveling",
      "not exists (select 1 from releveling where releveling.id = old.id)",
    ),
    // A record keeps its own copy of all that it shows, so it outlasts markers and buildings.
    db.step(
      "record_relevelings",
      """
        alter table releveling
          add from_mm integer[] not null default '\{}',
          add building_count bigint,
          add applied_by bigint references account,
          add applied_at timestamptz,
          add constraint application_is_whole check (
            num_nulls(building_count, applied_by, applied_at) in (0, 3)
            and cardinality(from_mm) = case when applied_at is null then 0 else cardinality(to_mm) end);
        create table moved_floor (
          releveling_id bigint not null references releveling,
          building_id bigint not null,
          address text not null,
          marker_id bigint not null,
          old_floor_mm integer not null,
          floor_mm integer not null,
          flood_mm integer not null,
          side text not null,
          draft text not null,
          signed_report_id bigint,
          crosses boolean not null,
          primary key (releveling_id, building_id))
        """,
    ),
    db.step(
      "name_releveling_in_history",
      """
        alter table marker_change add releveling_id bigint references releveling;
        create unique index releveled_once on marker_change (releveling_id, marker_id)
          where releveling_id is not null
        """,
    ),
    db_rules.on_update("applied_releveling_is_final", "releveling", "old.applied_at is null"),
    db_rules.on_delete("applied_releveling_is_kept", "releveling", "old.applied_at is null"),
    db_rules.on_update("moved_floor_is_final", "moved_floor", "false"),
    db_rules.on_delete("moved_floor_is_kept", "moved_floor", "false"),
    // So a record gets no row later, and a proposal has none.
    db_rules.always(
      "record_is_whole",
      "releveling",
      """
        coalesce(building_count, 0)
          = (select count(*) from moved_floor where moved_floor.releveling_id = releveling.id)
        """,
    ),
    // A line has to fit its marker, so applying gives every marker its height.
    db_rules.on_update(
      "releveling_corrects_every_marker",
      "releveling",
      """
        new.applied_at is null
        or cardinality(new.marker_ids) = (select count(*) from marker_change line where line.releveling_id = new.id)
        """,
    ),
    db_rules.on_insert(
      "line_matches_its_releveling",
      "marker_change",
      """
        new.releveling_id is null
        or exists (
          select 1 from releveling
          where releveling.id = new.releveling_id and new.kind = 'corrected'
            and new.from_mm = releveling.from_mm[array_position(releveling.marker_ids, new.marker_id)]
            and new.to_mm = releveling.to_mm[array_position(releveling.marker_ids, new.marker_id)])
        """,
    ),
    // A report keeps its own copy of the address. No address has changed yet, so each report gets
    // the one that it has always shown. The rules would refuse that for a signed one, so they're
    // off for this transaction, which has the table to itself. An older build would show the
    // building's address on a signed report, so it mustn't start.
    db.step(
      "copy_address_to_reports",
      """
        alter table report add address text, disable trigger user;
        update report set address = building.address from building where building.id = report.building_id;
        alter table report alter address set not null, enable trigger user
        """,
    ).block_rollback(),
    db_rules.on_update(
      "new_address_gets_a_new_revision",
      "report",
      "new.revision > old.revision or new.address = old.address",
    ),
    // This is the earlier rule with the address added. A second rule would slow every correction.
    db_rules.always(
      "newest_report_is_up_to_date_2",
      "building",
      """
        not exists (select 1 from reading where reading.building_id = building.id)
        or exists (
          select 1 from report
          join reading on reading.id = report.reading_id
          join marker on marker.id = reading.marker_id
          where report.building_id = building.id and reading.building_id = building.id
            and report.address = building.address
            and report.marker_mm = marker.height_mm
            and report.rise_mm = reading.rise_mm
            and report.flood_mm = building.flood_mm
            and not exists (
              select 1 from report later
              where later.building_id = building.id and later.replaces = report.id)
            and not exists (
              select 1 from reading newer
              where newer.building_id = building.id and newer.id > reading.id))
        """,
    ),
    db_rules.drop("newest_report_is_up_to_date"),
    db_rules.drop("address_is_final"),
    // A stamp only has an address that differs from its building's first (floors.stet). That's null
    // until the building's first correction.
    db.step("keep_first_address", "alter table building add first_address text"),
    db_rules.on_update(
      "first_address_is_final",
      "building",
      "coalesce(new.first_address, new.address) = coalesce(old.first_address, old.address)",
    ),
    db.step(
      "mark_corrected_addresses",
      "alter table moved_floor add is_readdressed boolean not null default false",
    ),
    // This is releveling_corrects_every_marker, for one that's applied from the start. It can't be
    // an `always`, since a marker's lines are deleted with it.
    db_rules.on_insert(
      "new_releveling_corrects_every_marker",
      "releveling",
      """
        new.applied_at is null
        or cardinality(new.marker_ids) = (select count(*) from marker_change line where line.releveling_id = new.id)
        """,
    ),
    // A stored entry that broke the next rule would stop the server from starting. The survivor is
    // the one that's right, since it can't change without a line of history.
    db.step(
      "align_merged_entries",
      """
        update marker set is_retired = survivor.is_retired from marker survivor
        where survivor.id = marker.merged_into and survivor.is_retired <> marker.is_retired
        """,
    ),
    db_rules.always(
      "merged_entry_retires_with_survivor",
      "marker",
      """
        merged_into is null or exists (
          select 1 from marker survivor
          where survivor.id = marker.merged_into and survivor.is_retired = marker.is_retired)
        """,
    ),
  ]
}

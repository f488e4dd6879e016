// The rules that the database checks at each commit. All of them are in force.
part of database

// ## Signed reports

const signed_report_is_final =
  db_rules.on_update("signed_report_is_final", "report", "old.signed_at is null")

const signed_report_is_kept =
  db_rules.on_delete("signed_report_is_kept", "report", "old.signed_at is null")

// A report shows these two names without keeping a copy.
const datum_name_is_final =
  db_rules.on_update("datum_name_is_final", "datum", "new.name = old.name")

const account_name_is_final =
  db_rules.on_update("account_name_is_final", "account", "new.name = old.name")

// A report names its reading by its id.
const reading_is_final = db_rules.on_update("reading_is_final", "reading", "false")

// A report's key to its reading is only checked at the commit, so without this, a reading could be
// deleted and another put in its place.
const signed_report_keeps_its_reading = db_rules.on_delete(
  "signed_report_keeps_its_reading",
  "reading",
  """
    not exists (
      select 1 from report where report.reading_id = old.id and report.signed_at is not null)
    """,
)

// ## A building's chain of reports

const only_signed_reports_are_replaced = db_rules.on_insert(
  "only_signed_reports_are_replaced",
  "report",
  """
    new.replaces is null
    or exists (select 1 from report earlier where earlier.id = new.replaces and earlier.signed_at is not null)
    """,
)

const report_keeps_its_place = db_rules.on_update(
  "report_keeps_its_place",
  "report",
  """
    new.id = old.id and new.building_id = old.building_id
    and new.replaces is not distinct from old.replaces
    """,
)

// This refuses a change that leaves out its call of drafts.refresh. It's one rule for all that a
// report rests on, since a second would slow every correction.
const newest_report_is_up_to_date_2 = db_rules.always(
  "newest_report_is_up_to_date_2",
  "building",
  """
    not exists (select 1 from reading where reading.building_id = building.id)
    or exists (
      select 1 from report
      join reading on reading.id = report.reading_id
      join marker on marker.id = reading.marker_id
      where report.building_id = building.id and reading.building_id = building.id
        and report.address = building.address
        and report.marker_mm = marker.height_mm
        and report.rise_mm = reading.rise_mm
        and report.flood_mm = building.flood_mm
        and not exists (
          select 1 from report later
          where later.building_id = building.id and later.replaces = report.id)
        and not exists (
          select 1 from reading newer
          where newer.building_id = building.id and newer.id > reading.id))
    """,
)

// A report names an entry of its reading's marker, and so has the reading's datum. To ask that a
// draft names the surviving entry, this would have to read signed_at, which slows signing.
const report_names_its_marker = db_rules.always(
  "report_names_its_marker",
  "report",
  """
    exists (
      select 1 from reading
      join marker measured on measured.id = reading.marker_id
      join marker named on named.id = report.marker_id
      where reading.id = report.reading_id and named.survivor_id = measured.survivor_id)
    """,
)

// ## Signing

// The surveyor signs a draft by its id and revision, so that pair has one set of figures.
const new_figures_get_a_new_revision = db_rules.on_update(
  "new_figures_get_a_new_revision",
  "report",
  """
    new.revision > old.revision
    or (new.revision, new.reading_id, new.marker_id, new.marker_mm, new.rise_mm, new.flood_mm)
      = (old.revision, old.reading_id, old.marker_id, old.marker_mm, old.rise_mm, old.flood_mm)
    """,
)

const new_address_gets_a_new_revision = db_rules.on_update(
  "new_address_gets_a_new_revision",
  "report",
  "new.revision > old.revision or new.address = old.address",
)

// A signature goes on a draft that's already there, and leaves its figures as they were.
const report_begins_as_a_draft =
  db_rules.on_insert("report_begins_as_a_draft", "report", "new.signed_at is null")

const signing_keeps_the_revision = db_rules.on_update(
  "signing_keeps_the_revision",
  "report",
  "new.signed_at is null or new.revision = old.revision",
)

const signer_is_a_surveyor = db_rules.on_update(
  "signer_is_a_surveyor",
  "report",
  """
    new.signed_by is null
    or exists (select 1 from account where account.id = new.signed_by and account.role = 'surveyor')
    """,
)

const account_role_is_final =
  db_rules.on_update("account_role_is_final", "account", "new.role = old.role")

// ## Merged entries

const merged_entry_follows_survivor = db_rules.always(
  "merged_entry_follows_survivor",
  "marker",
  """
    merged_into is null or exists (
      select 1 from marker survivor
      where survivor.id = marker.merged_into and survivor.merged_into is null
        and survivor.height_mm = marker.height_mm)
    """,
)

const merged_entry_retires_with_survivor = db_rules.always(
  "merged_entry_retires_with_survivor",
  "marker",
  """
    merged_into is null or exists (
      select 1 from marker survivor
      where survivor.id = marker.merged_into and survivor.is_retired = marker.is_retired)
    """,
)

const merge_is_final = db_rules.on_update(
  "merge_is_final",
  "marker",
  """
    old.merged_into is null
    or exists (
      select 1 from marker earlier
      where earlier.id = old.merged_into and earlier.survivor_id = new.merged_into)
    """,
)

// ## Markers' histories

// A marker's history says why its reports were reissued. It's deleted only with the marker, and so
// is a merged entry, which would take its part of the history with it.
const history_is_final = db_rules.on_update("history_is_final", "marker_change", "false")

const history_is_kept = db_rules.on_delete(
  "history_is_kept",
  "marker_change",
  "not exists (select 1 from marker where marker.id = old.marker_id)",
)

const merged_entry_is_kept = db_rules.on_delete(
  "merged_entry_is_kept",
  "marker",
  "not exists (select 1 from marker survivor where survivor.id = old.merged_into)",
)

// This refuses a change that leaves out its line of history. That has to be the marker's last line,
// so a transaction changes a marker once. A merged entry just follows its survivor.
const marker_change_is_recorded = db_rules.on_update(
  "marker_change_is_recorded",
  "marker",
  """
    old.merged_into is not null
    or (new.height_mm = old.height_mm and new.is_retired = old.is_retired and new.merged_into is null)
    or exists (
      select 1 from marker_change line
      where line.marker_id = new.id
        and line.from_mm = old.height_mm and line.to_mm = new.height_mm
        and line.merged_into is not distinct from new.merged_into
        and (line.kind = 'merged' or new.is_retired = (old.is_retired or line.kind = 'retired'))
        and not exists (
          select 1 from marker_change later where later.marker_id = new.id and later.id > line.id))
    """,
)

// A new line goes at the end, begins where the last one ended, and leaves the marker as it is.
const history_matches_its_marker = db_rules.on_insert(
  "history_matches_its_marker",
  "marker_change",
  """
    exists (
      select 1 from marker
      where marker.id = new.marker_id and marker.height_mm = new.to_mm
        and marker.merged_into is not distinct from new.merged_into
        and case new.kind
          when 'corrected' then new.merged_into is null
          when 'merged' then new.merged_into is not null
          when 'retired' then marker.is_retired and new.from_mm = new.to_mm
          else false
        end)
    and not exists (
      select 1 from marker_change last
      where last.marker_id = new.marker_id and last.id <> new.id
        and (last.id > new.id or last.to_mm <> new.from_mm)
        and not exists (
          select 1 from marker_change later
          where later.marker_id = new.marker_id and later.id > last.id and later.id <> new.id))
    """,
)

// ## Re-levelings

const applied_releveling_is_final =
  db_rules.on_update("applied_releveling_is_final", "releveling", "old.applied_at is null")

const applied_releveling_is_kept =
  db_rules.on_delete("applied_releveling_is_kept", "releveling", "old.applied_at is null")

const moved_floor_is_final = db_rules.on_update("moved_floor_is_final", "moved_floor", "false")

const moved_floor_is_kept = db_rules.on_delete("moved_floor_is_kept", "moved_floor", "false")

// So a record gets no row later, and a proposal has none.
const record_is_whole = db_rules.always(
  "record_is_whole",
  "releveling",
  """
    coalesce(building_count, 0)
      = (select count(*) from moved_floor where moved_floor.releveling_id = releveling.id)
    """,
)

// A line has to fit its marker, so applying gives every marker its height.
const releveling_corrects_every_marker = db_rules.on_update(
  "releveling_corrects_every_marker",
  "releveling",
  """
    new.applied_at is null
    or cardinality(new.marker_ids) = (select count(*) from marker_change line where line.releveling_id = new.id)
    """,
)

// This is the rule above, for one that's applied from the start. They can't be one `always`, since
// a marker's lines are deleted with it.
const new_releveling_corrects_every_marker = db_rules.on_insert(
  "new_releveling_corrects_every_marker",
  "releveling",
  """
    new.applied_at is null
    or cardinality(new.marker_ids) = (select count(*) from marker_change line where line.releveling_id = new.id)
    """,
)

const line_matches_its_releveling = db_rules.on_insert(
  "line_matches_its_releveling",
  "marker_change",
  """
    new.releveling_id is null
    or exists (
      select 1 from releveling
      where releveling.id = new.releveling_id and new.kind = 'corrected'
        and new.from_mm = releveling.from_mm[array_position(releveling.marker_ids, new.marker_id)]
        and new.to_mm = releveling.to_mm[array_position(releveling.marker_ids, new.marker_id)])
    """,
)

// A stamp goes by whether a building still has its first address (stamps.stet).
const first_address_is_final = db_rules.on_update(
  "first_address_is_final",
  "building",
  "coalesce(new.first_address, new.address) = coalesce(old.first_address, old.address)",
)

// ## Ids

// A foreign key is content with any row that has the id when the statement ends. So without these,
// a signed report's building, zero level, marker or surveyor could be swapped for another, and so
// could a line of history's re-leveling.
fn id_rules(
  table_name: Literal,
  is_final: Literal,
  is_not_reused: Literal,
  is_gone: Literal,
) -> List<db.Step> {
  [
    db_rules.on_update(is_final, table_name, "new.id = old.id"),
    db_rules.on_delete(is_not_reused, table_name, is_gone),
  ]
}

// A rule's name and its SQL have to be literals, so they can't be made from the table's name.
const account_id_rules = id_rules(
  "account",
  "account_id_is_final",
  "account_id_is_not_reused",
  "not exists (select 1 from account where account.id = old.id)",
)

const building_id_rules = id_rules(
  "building",
  "building_id_is_final",
  "building_id_is_not_reused",
  "not exists (select 1 from building where building.id = old.id)",
)

const datum_id_rules = id_rules(
  "datum",
  "datum_id_is_final",
  "datum_id_is_not_reused",
  "not exists (select 1 from datum where datum.id = old.id)",
)

const marker_id_rules = id_rules(
  "marker",
  "marker_id_is_final",
  "marker_id_is_not_reused",
  "not exists (select 1 from marker where marker.id = old.id)",
)

const releveling_id_rules = id_rules(
  "releveling",
  "releveling_id_is_final",
  "releveling_id_is_not_reused",
  "not exists (select 1 from releveling where releveling.id = old.id)",
)

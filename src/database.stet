// The order in which the database was built up. Its steps are written out by subject:
// - database/tables.stet has the tables.
// - database/rules.stet has the rules that the database itself keeps about their rows.
// - database/dropped.stet has the rules that it no longer keeps.
part database/tables, database/rules, database/dropped

import server/db
import server/db_rules
import server/idempotency_sql

pub type Migrations {}

// At startup the server runs any of these that it hasn't run before. To change a table or a rule,
// add a step at the end. One that has run has to keep its name, its SQL and its place.
pub Migrations is db.Schema { steps = up_to_import_checks }

// Each of these lists is a whole database, as it stood at one time, so a test can upgrade from it.
pub const first_release: List<db.Step> = [
  // Another app has another id, so neither starts on the other's database.
  db.app_id("0a3ec3afb8bf3b80"),
  idempotency_sql.create_table,
  create_account,
  create_datum,
  create_marker,
  create_building,
  create_reading,
  create_report,
  signed_report_is_final,
  signed_report_is_kept,
  only_signed_reports_are_replaced,
  create_marker_change,
  merge_markers,
  merged_entry_follows_survivor,
  retire_markers,
  check_report_reading_at_commit,
  dropped_newest_report_is_up_to_date,
  dropped_address_is_final,
  datum_name_is_final,
  account_name_is_final,
  reading_is_final,
]

const up_to_signature_and_history_checks: List<db.Step> = first_release
  + [
    new_figures_get_a_new_revision,
    report_keeps_its_place,
    report_begins_as_a_draft,
    signing_keeps_the_revision,
    signer_is_a_surveyor,
    account_role_is_final,
    report_names_its_marker,
    signed_report_keeps_its_reading,
    history_is_final,
    history_is_kept,
    merged_entry_is_kept,
    marker_change_is_recorded,
    history_matches_its_marker,
    merge_is_final,
  ]
  + account_id_rules
  + building_id_rules
  + datum_id_rules
  + marker_id_rules
  + [order_replacements]

pub const up_to_relevelings: List<db.Step> = up_to_signature_and_history_checks
  + [create_releveling]
  + releveling_id_rules
  + [
    record_relevelings,
    name_releveling_in_history,
    applied_releveling_is_final,
    applied_releveling_is_kept,
    moved_floor_is_final,
    moved_floor_is_kept,
    record_is_whole,
    releveling_corrects_every_marker,
    line_matches_its_releveling,
  ]

pub const up_to_corrected_addresses: List<db.Step> = up_to_relevelings + [
  copy_address_to_reports,
  new_address_gets_a_new_revision,
  newest_report_is_up_to_date_2,
  drop_newest_report_is_up_to_date,
  drop_address_is_final,
  keep_first_address,
  first_address_is_final,
  mark_corrected_addresses,
]

const up_to_import_checks: List<db.Step> = up_to_corrected_addresses
  + [new_releveling_corrects_every_marker, align_merged_entries, merged_entry_retires_with_survivor]

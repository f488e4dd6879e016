// The floors that a re-leveling moves, and what that does to each building's reports.
import format
import json { Json }
import sql { Row }
import server/db { Tx }
import ./access { Office, Surveyor }
import ./heights { Millimeters, Side }
import ./reports
import ./stamps

// How a re-leveling moves one of its markers. A void proposal has no `from_mm`.
pub data Shift is Row { marker_id: Int, from_mm: Millimeters?, to_mm: Millimeters }
pub Shift is Json { writes_null = true }

type DraftStep = prepared | recomputed | withdrawn
DraftStep is Json
DraftStep is Row

pub data Floor is Row {
  building_id: Int,
  address: Text,
  marker_id: Int,
  old_floor_mm: Int,
  floor_mm: Int,
  flood_mm: Int,
  side: Side,
  draft: DraftStep,
  signed_report_id: Int?,
  crosses: Bool,
  is_readdressed: Bool = false,  // This is only for the stamp (stamps.stet).
}

pub Floor is Json {
  writes_null = true
  skip is_readdressed
}

// Returns the floors that would move if these markers got these heights. It's in SQL so that it can
// be filtered, paged and counted without loading a town.
//
// A building's newest report has today's height, so a new height never leaves its draft as it is.
pub fn preview(office: Office, marker_ids: [Int], to_mm: [Millimeters]) -> sql.Rows<Floor> {
  all_reports = access.reports(office)

  // `offset 0` has Postgres find the markers' readings first. Without it, one that hopes to fill a
  // page early compares every reading in the register with every marker in the list.
  """
    select moved.building_id, building.address, moved.marker_id, moved.old_floor_mm, moved.floor_mm,
      building.flood_mm, finding.side, {stamps.is_readdressed_sql} as is_readdressed,
      case
        when not exists (
          select 1 from {all_reports}
          where report.building_id = moved.building_id and report.signed_at is null) then 'prepared'
        when (signed.reading_id, signed.floor_mm, signed.flood_mm, signed.address)
          = (moved.reading_id, moved.floor_mm, building.flood_mm, building.address) then 'withdrawn'
        else 'recomputed'
      end as draft,
      signed.id as signed_report_id, coalesce(signed.side <> finding.side, false) as crosses
    from (
      select reading.building_id, reading.id as reading_id, item.marker_id,
        marker.height_mm + reading.rise_mm as old_floor_mm, item.to_mm + reading.rise_mm as floor_mm
      from unnest({marker_ids}::bigint[], {to_mm}::integer[]) item (marker_id, to_mm)
      join {access.markers()} on marker.survivor_id = item.marker_id
      join {access.readings()} on reading.marker_id = marker.id
      where marker.height_mm <> item.to_mm
      offset 0) moved
    join {access.buildings()} on building.id = moved.building_id
    left join lateral (
      select * from {all_reports}
      where report.building_id = moved.building_id and report.signed_at is not null
      order by report.id desc limit 1) signed on true
    cross join lateral (
      select case when moved.floor_mm < building.flood_mm then 'below' else 'at_or_above' end as side
    ) finding
    where not exists (
      select 1 from {access.readings()} newer
      where newer.building_id = moved.building_id and newer.id > moved.reading_id)
    """
}

// Saves the floors as the re-leveling's record, and returns their buildings' ids, in order.
pub fn record(
  surveyor: Surveyor,
  edit tx: Tx,
  releveling_id: Int,
  floors: sql.Rows<Floor>,
) -> List<Int> {
  building_ids = tx.execute_all<Int>("""
    insert into {access.edit_moved_floors(surveyor)} (releveling_id, building_id, address, marker_id,
      old_floor_mm, floor_mm, flood_mm, side, draft, signed_report_id, crosses, is_readdressed)
    select {releveling_id}, building_id, address, marker_id,
      old_floor_mm, floor_mm, flood_mm, side, draft, signed_report_id, crosses, is_readdressed
    from {floors} moved
    returning building_id
    """)
  building_ids.sorted()
}

pub fn recorded(office: Office, releveling_id: Int) -> sql.Rows<Floor> {
  "select * from {access.moved_floors(office)} where releveling_id = {releveling_id}"
}

pub data Listed is Row { floor: format.Flat<Floor>, report_status: reports.Status? }
pub Listed is Json { writes_null = true }

// Adds the status that each floor's signed report has today.
pub fn with_statuses(office: Office, floors: sql.Rows<Floor>) -> sql.Rows<Listed> {
  all_reports = access.reports(office)
  """
    select moved.*, case when report.id is not null then {reports.status_sql} end as report_status
    from {floors} moved
    left join {all_reports} on report.id = moved.signed_report_id
    left join {all_reports} replacement on replacement.replaces = report.id
    """
}

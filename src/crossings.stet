// A building has crossed the flood level when a replacement, signed or not, puts its floor on the
// other side from the report that it replaces.
import json { Json }
import sql { Row }
import server/db { Page }
import server/http
import server/verbs { Verbs }
import ./access { Office, Who }
import ./heights { Side }
import ./paging { Paging }

pub fn add_routes(edit router: http.Router<Who>) { router.read("GET /crossings", list_crossings) }

// `report_id` is the replacement, and the fields that begin with `old` are from what it replaces.
// Those that begin with `today` are from the building's newest report, signed or not.
data Crossing is Json, Row {
  building_id: Int,
  address: Text,
  side: Side,
  is_signed: Bool,
  report_id: Int,
  floor_mm: Int,
  flood_mm: Int,
  old_report_id: Int,
  old_floor_mm: Int,
  old_flood_mm: Int,
  today_floor_mm: Int,
  today_flood_mm: Int,
}

// A building is listed once, with its latest crossing, so `side` is the one that it's on now.
fn latest_crossings(office: Office) -> sql.Rows<Crossing> {
  reports = access.reports(office)
  """
    select crossing.*, newest.floor_mm as today_floor_mm, newest.flood_mm as today_flood_mm
    from (
      select distinct on (report.building_id) report.building_id, building.address, report.side,
        report.signed_at is not null as is_signed,
        report.id as report_id, report.floor_mm, report.flood_mm,
        earlier.id as old_report_id, earlier.floor_mm as old_floor_mm, earlier.flood_mm as old_flood_mm
      from {reports}
      join {reports} earlier on earlier.id = report.replaces and earlier.side <> report.side
      join {access.buildings()} on building.id = report.building_id
      order by report.building_id, report.id desc) crossing
    cross join lateral (
      select * from {reports} where report.building_id = crossing.building_id
      order by report.id desc limit 1) newest
    """
}

data Filter is http.Query { side: Side? = none, is_signed: Bool? = none }

fn list_crossings(office: Office, filter: Filter, paging: Paging<Filter>) -> Page<Crossing> {
  var rows = latest_crossings(office)
  if filter.side is some(side) { rows = rows.where("side = {side}") }
  if filter.is_signed is some(is_signed) { rows = rows.where("is_signed = {is_signed}") }
  db.page<Crossing>(rows, "building_id", paging.page())
}

// Elevation reports, which compare a building's floor with its flood level.
import error
import json { Json }
import sql { Row }
import server/db { Page, Tx }
import server/http
import server/row_ids { Id }
import server/verbs { Verbs }
import ./access { Office, Reports }
import ./heights { Side }
import ./paging { Paging }

pub fn add_routes(edit router: http.Router<Text>) {
  router.read("GET /reports", list_reports)
  router.query("GET /reports/:id", show_report)
}

data Report is Row {
  id: Id<Reports>,
  revision: Int,
  building_id: Int,
  address: Text,
  datum: Text,
  reading_id: Int,
  marker_id: Int,
  marker_mm: Int,
  rise_mm: Int,
  floor_mm: Int,
  flood_mm: Int,
  side: Side,
}

Report is Json { writes_null = true }

// An address and a datum's name never change, so a report needs no copy of them.
fn all_reports(office: Office) -> sql.Rows<Report> {
  """
    select report.*, building.address, datum.name as datum
    from {access.reports(office)}
    join {access.buildings()} on building.id = report.building_id
    join {access.datums()} on datum.id = building.datum_id
    """
}

data Filter is http.Query { building_id: Int? = none, marker_id: Int? = none }

fn list_reports(office: Office, filter: Filter, paging: Paging) -> Page<Report> {
  var rows = all_reports(office)
  if filter.building_id is some(id) { rows = rows.where("building_id = {id}") }
  if filter.marker_id is some(id) { rows = rows.where("marker_id = {id}") }
  db.page<Report>(rows, "id", paging.page())
}

fn show_report(office: Office, edit tx: Tx, id: Id<Reports>) -> Report {
  tx.find<Report>(all_reports(office), id) else fail error.new(404, code: "no_such_report")
}

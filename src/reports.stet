// Elevation reports, which compare a building's floor with its flood level.
import error
import json { Json }
import sql { Row }
import server/db { Page, Tx }
import server/http
import server/row_ids { Id }
import server/verbs { Verbs }
import ./access { Office, Reports, Surveyor, Who }
import ./heights { Side }
import ./markers
import ./paging { Paging }

pub fn add_routes(edit router: http.Router<Who>) {
  router.query("GET /reports", list_reports)
  router.query("GET /reports/:id", show_report)
  router.change("POST /reports/:id/sign", sign)
}

// A signed report is `current` until it has a replacement, `must_reissue` while that's a draft, and
// `superseded` once that's signed.
pub type Status = draft | current | must_reissue | superseded
pub Status is Json
pub Status is Row

// The status of `report`, in a statement that joins it to any `replacement`.
pub const status_sql: Sql = """
  case
    when report.signed_at is null then 'draft'
    when replacement.id is null then 'current'
    when replacement.signed_at is null then 'must_reissue'
    else 'superseded'
  end
  """

data Report is Row {
  id: Id<Reports>,
  revision: Int,
  building_id: Int,
  address: Text,
  datum: Text,
  reading_id: Int,
  marker_id: Int,
  marker_mm: Int,
  rise_mm: Int,
  floor_mm: Int,
  flood_mm: Int,
  side: Side,
  replaces: Int?,
  signed_by: Int?,
  surveyor: Text?,
  signed_at: Moment?,

  // These two come from the report's replacement, so they aren't part of what's signed.
  status: Status,
  replacement_id: Int?,
}

Report is Json { writes_null = true }

// The names never change, so a report needs no copy of them.
fn all_reports(office: Office) -> sql.Rows<Report> {
  reports = access.reports(office)
  """
    select report.*, datum.name as datum, account.name as surveyor,
      replacement.id as replacement_id, {status_sql} as status
    from {reports}
    join {access.buildings()} on building.id = report.building_id
    join {access.datums()} on datum.id = building.datum_id
    left join {access.account_names()} account on account.id = report.signed_by
    left join {reports} replacement on replacement.replaces = report.id
    """
}

fn find(edit tx: Tx, office: Office, id: Id<Reports>) -> Report {
  tx.find<Report>(all_reports(office), id) else fail error.new(404, code: "no_such_report")
}

data Filter is http.Query {
  building_id: Int? = none,
  marker_id: Int? = none,
  status: Status? = none,
}

fn list_reports(
  office: Office,
  edit tx: Tx,
  filter: Filter,
  paging: Paging<Filter>,
) -> Page<Report> {
  var rows = all_reports(office)
  if filter.building_id is some(id) { rows = rows.where("building_id = {id}") }
  if filter.marker_id is some(id) { rows = rows.where("{markers.on_marker(edit tx, id)}") }
  if filter.status is some(status) {
    // Postgres guesses that a bare `=` keeps 1 row in 200, and then sorts a whole marker's reports
    // for each page. It guesses that a `case` keeps half, so it stops once the page is full.
    rows = rows.where("case when status = {status} then true else false end")
  }

  tx.page<Report>(rows, "id", paging.page())
}

fn show_report(office: Office, edit tx: Tx, id: Id<Reports>) -> Report { find(edit tx, office, id) }

// A draft can be recomputed while the surveyor reads it, so they say which revision they read.
data Signature is Json { revision: Int }

fn sign(surveyor: Surveyor, edit tx: Tx, id: Id<Reports>, signature: Signature) -> Report {
  // Only the report and the revision that the surveyor named can be signed, and only once this
  // transaction has found that to be the draft as it stands.
  claim before access.draft_to_sign(_, draft_id, revision) {
    draft_id == id.value
      and revision == signature.revision
      and any find(_, _, found_id) returned found {
        found_id == id and found.status is :draft and found.revision == revision
      }
  }

  office = surveyor.in_office()
  report = find(edit tx, office, id)
  if report.status != :draft { fail error.conflict(code: "already_signed") }
  if report.revision != signature.revision {
    fail error.conflict(
      "That isn't the draft's latest revision. Read it again.",
      code: "draft_changed",
    )
  }

  draft = access.draft_to_sign(surveyor, id.value, signature.revision)
  tx.must_change("update {draft} set signed_by = {surveyor.account_id}, signed_at = now()")
  find(edit tx, office, id)
}

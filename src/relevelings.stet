// A re-leveling corrects many markers at once. It begins as a proposal, which changes nothing.
import error
import format
import json { Json }
import sql { Row }
import server/db { Page, Tx }
import server/http { Created }
import server/row
import server/row_ids { Id }
import server/verbs { Verbs }
import ./access { Markers, Office, Relevelings, Surveyor, Who }
import ./corrections
import ./drafts { Redrafted }
import ./floors { Floor, Listed, Shift }
import ./heights { Millimeters }
import ./markers
import ./paging { NoFilter, Paging }
import ./reports
import ./stamps
import ./words { Line }

pub fn add_routes(edit router: http.Router<Who>) {
  router.read("GET /relevelings", list_relevelings)
  router.query("GET /relevelings/:id", show_releveling)
  router.query("GET /relevelings/:id/buildings", list_buildings)
  router.change("POST /relevelings", propose)
  router.change("POST /relevelings/:id/apply", apply)
  router.change("DELETE /relevelings/:id", discard)
}

// A proposal is void once one of its markers is deleted or merged, and neither can be undone.
type Status = proposed | applied | void
Status is Json
Status is Row

// The lists have an item for each marker, in the order that they were sent. But `from_mm` is empty
// until the re-leveling is applied.
data Stored is Row {
  id: Id<Relevelings>,
  reason: Text,
  status: Status,
  marker_ids: List<Int>,
  from_mm: List<Millimeters>,
  to_mm: List<Millimeters>,
  applied_by: Int?,
  applied_at: Moment?,
}

fn all_relevelings(office: Office) -> sql.Rows<Stored> {
  """
    select releveling.*,
      case
        when applied_at is not null then 'applied'
        when cardinality(marker_ids) = (
          select count(*) from {access.markers()}
          where marker.id = any(releveling.marker_ids) and marker.merged_into is null)
        then 'proposed'
        else 'void'
      end as status
    from {access.relevelings(office)}
    """
}

fn find(edit tx: Tx, office: Office, id: Id<Relevelings>) -> Stored {
  tx.find<Stored>(all_relevelings(office), id) else fail error.new(404, code: "no_such_releveling")
}

// ## Reading

data Heading is Json, Row { id: Id<Relevelings>, reason: Text, status: Status }

fn list_relevelings(office: Office, paging: Paging<NoFilter>) -> Page<Heading> {
  db.page<Heading>(all_relevelings(office), "id", paging.page())
}

fn shifts_of(edit tx: Tx, stored: Stored) -> List<Shift> {
  tx.all<Shift>("""
    select item.marker_id, coalesce(item.from_mm, marker.height_mm) as from_mm, item.to_mm
    from unnest({stored.marker_ids}::bigint[], {stored.from_mm}::integer[], {stored.to_mm}::integer[])
      with ordinality item (marker_id, from_mm, to_mm, place)
    left join {access.markers()} on marker.id = item.marker_id and {stored.status is :proposed}
    order by item.place
    """)
}

fn floors_of(office: Office, stored: Stored) -> sql.Rows<Floor> {
  match stored.status {
    :proposed => floors.preview(office, stored.marker_ids, stored.to_mm)
    :applied => floors.recorded(office, stored.id.value)
    // A void proposal can't be applied, so it moves no floor, even on the markers that are left.
    :void => floors.preview(office, [], [])
  }
}

data Releveling {
  id: Id<Relevelings>,
  reason: Text,
  status: Status,
  markers: List<Shift>,
  drafts: Redrafted,
  crossed: Int,
  stamp: Text,
  applied_by: Int?,
  applied_at: Moment?,
}

Releveling is Json { writes_null = true }

// Works out what a proposal would do now, or what an applied re-leveling did.
fn describe(edit tx: Tx, office: Office, stored: Stored) -> Releveling {
  shifts = shifts_of(edit tx, stored)
  summary = stamps.summarize(edit tx, stored.id.value, shifts, floors_of(office, stored))
  Releveling {
    id: stored.id,
    reason: stored.reason,
    status: stored.status,
    markers: shifts,
    drafts: summary.drafts,
    crossed: summary.crossed,
    stamp: summary.stamp,
    applied_by: stored.applied_by,
    applied_at: stored.applied_at,
  }
}

fn show_releveling(office: Office, edit tx: Tx, id: Id<Relevelings>) -> Releveling {
  stored = find(edit tx, office, id)
  describe(edit tx, office, stored)
}

data Filter is http.Query { crosses: Bool? = none, report_status: reports.Status? = none }

// The stamp is the whole re-leveling's. A `query` reads one snapshot, so it belongs to these rows.
data StampedPage is Json { page: format.Flat<Page<Listed>>, stamp: Text }

fn list_buildings(
  office: Office,
  edit tx: Tx,
  id: Id<Relevelings>,
  filter: Filter,
  paging: Paging<Filter>,
) -> StampedPage {
  stored = find(edit tx, office, id)
  var rows = floors.with_statuses(office, floors_of(office, stored))
  if filter.crosses is some(crosses) { rows = rows.where("crosses = {crosses}") }
  if filter.report_status is some(status) { rows = rows.where("report_status = {status}") }
  page = tx.page<Listed>(rows, "building_id", paging.page())
  StampedPage { page: format.Flat(page), stamp: describe(edit tx, office, stored).stamp }
}

// ## Proposing

data NewHeight is Json { marker_id: Id<Markers>, height_mm: Millimeters }

type NewHeights = List<NewHeight> where 1 <= it.size <= 500, "must have 1 to 500 markers"

data Proposal is Json { reason: Line, markers: NewHeights }

fn propose(surveyor: Surveyor, edit tx: Tx, proposal: Proposal) -> Created<Releveling> {
  // Proposing opens no marker, history or draft for writing.
  claim access.edit_markers never called and access.edit_history never called
  claim drafts.refresh never called

  marker_ids = proposal.markers.map(item => item.marker_id.value)
  if Set.of(marker_ids).size < marker_ids.size {
    fail error.bad_request("A marker can only be named once.")
  }

  var datum_ids = Set<Int>()
  for item in proposal.markers {
    datum_ids.add(markers.find_unmerged(edit tx, item.marker_id).datum_id.value)
  }

  if datum_ids.size > 1 {
    fail error.conflict("Those are measured from different zero levels.", code: "different_datums")
  }

  to_mm = proposal.markers.map(item => item.height_mm)
  id = row.required(tx.execute_one<Id<Relevelings>>("""
    insert into {access.edit_relevelings(surveyor)} (reason, marker_ids, to_mm)
    values ({proposal.reason}, {marker_ids}::bigint[], {to_mm}::integer[]) returning id
    """))
  office = surveyor.in_office()
  stored = find(edit tx, office, id)
  Created(describe(edit tx, office, stored))
}

fn discard(surveyor: Surveyor, edit tx: Tx, id: Id<Relevelings>) {
  stored = find(edit tx, surveyor.in_office(), id)
  if stored.status is :applied { fail error.conflict(code: "already_applied") }
  tx.must_change("delete from {access.edit_relevelings(surveyor)} where id = {id}")
}

// ## Applying

// The register can change while the surveyor reads a proposal, so they say which stamp they read.
data Approval is Json { stamp: Text }

fn apply(surveyor: Surveyor, edit tx: Tx, id: Id<Relevelings>, approval: Approval) -> Releveling {
  // Only what this transaction has found to be a proposal with the surveyor's stamp is carried out.
  claim before carry_out(_, _, proposal, approved) {
    any find(_, _, found_id) returned found {
      any describe(_, _, described) returned description {
        found_id == id
          and found == proposal
          and described == proposal
          and description == approved
          and approved.status is :proposed
          and approved.stamp == approval.stamp
      }
    }
  }

  // Nothing else that it does changes a marker or a draft.
  claim never uses access.edit_markers except [carry_out]
  claim never uses drafts.refresh except [carry_out]

  office = surveyor.in_office()
  stored = find(edit tx, office, id)
  shown = describe(edit tx, office, stored)
  if shown.status is :applied { fail error.conflict(code: "already_applied") }
  if shown.status is :void {
    fail error.conflict("One of its markers has been deleted or merged.", code: "releveling_void")
  }

  if shown.stamp != approval.stamp {
    fail error.conflict("That isn't what it would do now. Read it again.", code: "preview_changed")
  }

  carry_out(surveyor, edit tx, stored, shown)
  applied = find(edit tx, office, id)
  describe(edit tx, office, applied)
}

fn carry_out(surveyor: Surveyor, edit tx: Tx, proposal: Stored, shown: Releveling) {
  // The record comes first, since the preview is of the heights as they are before.
  preview = floors_of(surveyor.in_office(), proposal)
  building_ids = floors.record(surveyor, edit tx, shown.id.value, preview)
  from_mm = shown.markers.map(shift => shift.from_mm)
  tx.must_change("""
    update {access.edit_relevelings(surveyor)}
    set from_mm = {from_mm}::integer[], building_count = {building_ids.size},
      applied_by = {surveyor.account_id}, applied_at = now()
    where id = {shown.id}
    """)

  for shift in shown.markers {
    marker = Id<Markers>(shift.marker_id)
    corrections.set_height(surveyor, edit tx, marker, shift.to_mm, shown.reason, shown.id.value)
  }

  // The preview foretells in SQL what reissue.stet decides. If they differ, nothing is saved.
  if drafts.refresh(edit tx, building_ids) != shown.drafts {
    panic("a re-leveling's drafts aren't what its preview showed")
  }
}

// A reading is a crew's measurement of how far a building's floor is above a marker. It's never
// edited. A building's newest reading is the one that counts.
import error
import json { Json }
import sql { Row }
import server/db { Page, Tx }
import server/http { Created, SignedIn }
import server/row
import server/row_ids { Id }
import server/verbs { Verbs }
import ./access { Buildings, FieldWorker, Markers, Readings, Surveyor, Who }
import ./buildings
import ./drafts
import ./heights { Millimeters }
import ./markers
import ./paging { Paging }

pub fn add_routes(edit router: http.Router<Who>) {
  router.query("GET /readings", list_readings)
  router.query("GET /readings/:id", show_reading)
  router.change("POST /readings", add_reading)
  router.change("DELETE /readings/:id", delete_reading)
}

data Reading is Json, Row {
  id: Id<Readings>,
  building_id: Id<Buildings>,
  marker_id: Id<Markers>,
  rise_mm: Millimeters,
  entered_by: Int,
  entered_at: Moment,
}

fn find(edit tx: Tx, id: Id<Readings>) -> Reading {
  tx.find<Reading>(access.readings(), id) else fail error.new(404, code: "no_such_reading")
}

data Filter is http.Query { building_id: Int? = none, marker_id: Int? = none }

fn list_readings(
  _: SignedIn<Who>,
  edit tx: Tx,
  filter: Filter,
  paging: Paging<Filter>,
) -> Page<Reading> {
  var rows = access.readings()
  if filter.building_id is some(id) { rows = rows.where("building_id = {id}") }
  if filter.marker_id is some(id) { rows = rows.where("{markers.on_marker(edit tx, id)}") }
  tx.page<Reading>(rows, "id", paging.page())
}

fn show_reading(_: SignedIn<Who>, edit tx: Tx, id: Id<Readings>) -> Reading { find(edit tx, id) }

data NewReading is Json { building_id: Id<Buildings>, marker_id: Id<Markers>, rise_mm: Millimeters }

fn add_reading(worker: FieldWorker, edit tx: Tx, new: NewReading) -> Created<Reading> {
  // No reading is taken from a marker that's retired, or from an entry that's merged.
  claim before access.edit_readings(_) {
    any markers.find(_, id) returned found {
      id == new.marker_id and not found.is_retired and found.merged_into is none
    }
  }

  building = buildings.find(edit tx, new.building_id)
  marker = markers.find_unmerged(edit tx, new.marker_id)
  if marker.is_retired { fail error.conflict(code: "marker_retired") }
  if marker.datum_id != building.datum_id {
    fail error.conflict(
      "That marker and the building's flood level are measured from different zero levels.",
      code: "different_datums",
    )
  }

  reading = row.required(tx.execute_one<Reading>("""
    insert into {access.edit_readings(worker)} (building_id, marker_id, datum_id, rise_mm, entered_by)
    values ({building.id}, {marker.id}, {marker.datum_id}, {new.rise_mm}, {worker.account_id})
    returning *
    """))
  _ = drafts.refresh(edit tx, [building.id.value])
  Created(reading)
}

// This is for a reading that was entered by mistake. The one before it counts again.
fn delete_reading(surveyor: Surveyor, edit tx: Tx, id: Id<Readings>) {
  reading = find(edit tx, id)
  report = tx.one<Int>("""
    select id from {access.reports(surveyor.in_office())}
    where reading_id = {id} and signed_at is not null limit 1
    """)
  if report is not none {
    fail error.conflict("A signed report rests on that reading.", code: "reading_in_use")
  }

  tx.must_change(access.delete_reading(surveyor, id.value))
  _ = drafts.refresh(edit tx, [reading.building_id.value])
}

// The register of markers, which are fixed points whose height above a datum is known.
import error
import json { Json }
import sql { Row }
import server/db { Page, Tx }
import server/http { Created, SignedIn }
import server/row
import server/row_ids { Id }
import server/verbs { Verbs }
import ./access { Datums, Markers, Surveyor, Who }
import ./datums
import ./heights { Millimeters }
import ./paging { Paging }
import ./words { Name }

pub fn add_routes(edit router: http.Router<Who>) {
  router.read("GET /markers", list_markers)
  router.query("GET /markers/:id", show_marker)
  router.change("POST /markers", add_marker)
  router.change("DELETE /markers/:id", delete_marker)
}

// An entry in the register. One that has been merged points straight at the marker's surviving
// entry, and has that one's height and is_retired.
pub data Marker is Row {
  id: Id<Markers>,
  name: Text,
  datum_id: Id<Datums>,
  height_mm: Millimeters,
  is_retired: Bool,
  merged_into: Int?,
}

pub Marker is Json { writes_null = true }

pub fn find(edit tx: Tx, id: Id<Markers>) -> Marker {
  tx.find<Marker>(access.markers(), id) else fail error.new(404, code: "no_such_marker")
}

// Like `find`, but refuses an entry that has been merged, since its height is no longer its own.
pub fn find_unmerged(edit tx: Tx, id: Id<Markers>) -> Marker {
  marker = find(edit tx, id)
  if marker.merged_into is some(survivor) {
    fail error.conflict("That entry was merged into marker {survivor}.", code: "marker_merged")
  }

  marker
}

// Returns the ids of all of a marker's entries, given any one of them. An unknown id has none.
pub fn entries_of(edit tx: Tx, id: Int) -> List<Int> {
  tx.all<Int>("""
    select entry.id from {access.markers()} named
    join {access.markers()} entry on entry.survivor_id = named.survivor_id
    where named.id = {id}
    """)
}

pub type OnMarker {}

// Returns the condition that a row's `marker_id` is any entry of the marker. The ids are looked up
// first, because a subquery has Postgres sort all of a large marker's rows for every page.
pub fn on_marker(edit tx: Tx, id: Int) -> sql.Fragment<OnMarker> {
  entries = entries_of(edit tx, id)

  // Only with `=` does the index give a marker's rows in order.
  if entries is [only] { "marker_id = {only}" } else { "marker_id = any({entries})" }
}

data Filter is http.Query { datum_id: Int? = none }

fn list_markers(_: SignedIn<Who>, filter: Filter, paging: Paging<Filter>) -> Page<Marker> {
  var rows = access.markers()
  if filter.datum_id is some(id) { rows = rows.where("datum_id = {id}") }
  db.page<Marker>(rows, "id", paging.page())
}

fn show_marker(_: SignedIn<Who>, edit tx: Tx, id: Id<Markers>) -> Marker { find(edit tx, id) }

data NewMarker is Json { name: Name, datum_id: Id<Datums>, height_mm: Millimeters }

fn add_marker(surveyor: Surveyor, edit tx: Tx, new: NewMarker) -> Created<Marker> {
  datum = datums.find(edit tx, new.datum_id)
  Created(row.required(tx.execute_one<Marker>("""
    insert into {access.edit_markers(surveyor)} (name, datum_id, height_mm)
    values ({new.name}, {datum.id}, {new.height_mm}) returning *
    """)))
}

// The entries that were merged into the marker go with it, so their readings hold it too.
fn delete_marker(surveyor: Surveyor, edit tx: Tx, id: Id<Markers>) {
  marker = find_unmerged(edit tx, id)
  entries = entries_of(edit tx, marker.id.value)
  reading =
    tx.one<Int>("select id from {access.readings()} where marker_id = any({entries}) limit 1")
  if reading is not none {
    fail error.conflict("Readings depend on that marker. Retire it instead.", code: "marker_in_use")
  }

  tx.execute("delete from {access.edit_markers(surveyor)} where id = any({entries})")
}

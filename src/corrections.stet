// The surveyor's changes to markers that are already in the register, and the history of those.
import error
import format
import json { Json }
import sql { Row }
import server/db { Page, Tx }
import server/http { SignedIn }
import server/row_ids { Id }
import server/verbs { Verbs }
import ./access { Markers, Surveyor, Who }
import ./drafts { Redrafted }
import ./heights { Millimeters }
import ./markers { Marker }
import ./paging { NoFilter, Paging }
import ./words { Line }

pub fn add_routes(edit router: http.Router<Who>) {
  router.query("GET /markers/:id/history", list_history)
  router.change("POST /markers/:id/correct", correct)
  router.change("POST /markers/:id/merge", merge)
  router.change("POST /markers/:id/retire", retire)
}

type Kind = corrected | merged | retired
Kind is Json
Kind is Row

data Change is Json, Row {
  marker_id: Id<Markers>,
  kind: Kind,
  from_mm: Millimeters,
  to_mm: Millimeters,
  merged_into: Int? = none,
  releveling_id: Int? = none,
  reason: Text,
  made_by: Int,
}

data HistoryLine is Json, Row { id: Int, change: format.Flat<Change>, made_at: Moment }

// Changes take turns, so ids are in the order that they were made. `made_at` is from before the
// wait.
fn list_history(
  _: SignedIn<Who>,
  edit tx: Tx,
  id: Id<Markers>,
  paging: Paging<NoFilter>,
) -> Page<HistoryLine> {
  marker = markers.find(edit tx, id)
  lines = access.history().where("{markers.on_marker(edit tx, marker.id.value)}")
  tx.page<HistoryLine>(lines, "id", paging.page())
}

// Sets these columns on all of a marker's entries, and adds the line of history that says so.
// `change` has to name an entry that isn't merged yet.
fn change_marker(
  surveyor: Surveyor,
  edit tx: Tx,
  columns: sql.Assign<Markers, sql.Everyone>,
  change: Change,
) {
  tx.execute("""
    update {access.edit_markers(surveyor)} set {columns} where survivor_id = {change.marker_id}
    """)
  tx.insert(access.edit_history(surveyor), change)
}

// The marker as it now is, and what that did to the drafts.
data Outcome is Json { marker: Marker, drafts: Redrafted }

data Correction is Json { height_mm: Millimeters, reason: Line }

fn correct(surveyor: Surveyor, edit tx: Tx, id: Id<Markers>, correction: Correction) -> Outcome {
  set_height(surveyor, edit tx, id, correction.height_mm, correction.reason)
  entries = markers.entries_of(edit tx, id.value)
  Outcome { marker: markers.find(edit tx, id), drafts: redraft(edit tx, entries) }
}

// Corrects a marker and adds its line of history. The caller has to refresh its buildings' drafts.
pub fn set_height(
  surveyor: Surveyor,
  edit tx: Tx,
  id: Id<Markers>,
  height_mm: Millimeters,
  reason: Str,
  releveling_id: Int? = none,
) {
  marker = markers.find_unmerged(edit tx, id)
  change_marker(surveyor, edit tx, "height_mm = {height_mm}", Change {
    marker_id: id,
    kind: :corrected,
    from_mm: marker.height_mm,
    to_mm: height_mm,
    releveling_id,
    reason,
    made_by: surveyor.account_id,
  })
}

data Merge is Json { into: Id<Markers>, reason: Line, reinstate: Bool = false }

// The path names the duplicate. The survivor is left as it is, so its height is the one that
// counts, and so is whether it's retired.
fn merge(surveyor: Surveyor, edit tx: Tx, id: Id<Markers>, request: Merge) -> Outcome {
  // No retired marker comes back into use unless the surveyor has asked for that.
  claim before access.edit_markers(_) {
    any markers.find(_, duplicate_id) returned merged {
      any markers.find(_, survivor_id) returned surviving {
        duplicate_id == id
          and survivor_id == request.into
          and (if merged.is_retired { surviving.is_retired or request.reinstate })
      }
    }
  }

  duplicate = markers.find_unmerged(edit tx, id)
  survivor = markers.find_unmerged(edit tx, request.into)
  require_mergeable(duplicate, survivor, request.reinstate)

  // Only the duplicate's buildings need refreshing, so its entries are listed while they're apart.
  entries = markers.entries_of(edit tx, id.value)
  columns: sql.Assign<Markers, sql.Everyone> = """
    merged_into = {survivor.id}, height_mm = {survivor.height_mm}, is_retired = {survivor.is_retired}
    """
  change_marker(surveyor, edit tx, columns, Change {
    marker_id: id,
    kind: :merged,
    from_mm: duplicate.height_mm,
    to_mm: survivor.height_mm,
    merged_into: survivor.id.value,
    reason: request.reason,
    made_by: surveyor.account_id,
  })

  Outcome { marker: markers.find(edit tx, id), drafts: redraft(edit tx, entries) }
}

fn require_mergeable(duplicate: Marker, survivor: Marker, may_reinstate: Bool) {
  if duplicate.id == survivor.id {
    fail error.conflict("A marker can't be merged into itself.", code: "same_marker")
  }

  if duplicate.datum_id != survivor.datum_id {
    fail error.conflict("Those are measured from different zero levels.", code: "different_datums")
  }

  if duplicate.is_retired and not survivor.is_retired and not may_reinstate {
    fail error.conflict(
      `That entry is retired. Either retire the survivor first, or send the merge with "reinstate": true.`,
      code: "marker_retired",
    )
  }
}

data Retirement is Json { reason: Line }

// A retired marker takes no new readings. Its height is still what it was, so no report changes.
fn retire(surveyor: Surveyor, edit tx: Tx, id: Id<Markers>, retirement: Retirement) -> Outcome {
  marker = markers.find_unmerged(edit tx, id)
  if marker.is_retired { fail error.conflict(code: "marker_retired") }

  change_marker(surveyor, edit tx, "is_retired = true", Change {
    marker_id: id,
    kind: :retired,
    from_mm: marker.height_mm,
    to_mm: marker.height_mm,
    reason: retirement.reason,
    made_by: surveyor.account_id,
  })

  Outcome { marker: markers.find(edit tx, id), drafts: Redrafted {} }
}

// Refreshes the draft of every building that has been measured from one of these entries.
fn redraft(edit tx: Tx, entries: [Int]) -> Redrafted {
  building_ids = tx.all<Int>("""
    select distinct building_id from {access.readings()} where marker_id = any({entries})
    order by building_id
    """)
  drafts.refresh(edit tx, building_ids)
}

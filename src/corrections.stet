// The surveyor's changes to markers that are already in the register, and the history of those.
import format
import json { Json }
import sql { Row }
import server/db { Page, Tx }
import server/http { SignedIn }
import server/row_ids { Id }
import server/verbs { Verbs }
import ./access { Markers, Surveyor }
import ./drafts { Redrafted }
import ./heights { Millimeters }
import ./markers { Marker }
import ./paging { Paging }
import ./words { Line }

pub fn add_routes(edit router: http.Router<Text>) {
  router.query("GET /markers/:id/history", list_history)
  router.change("POST /markers/:id/correct", correct)
}

type Kind = corrected
Kind is Json
Kind is Row

data Change is Json, Row {
  marker_id: Id<Markers>,
  kind: Kind,
  from_mm: Millimeters,
  to_mm: Millimeters,
  reason: Text,
  made_by: Int,
}

data Entry is Json, Row { id: Int, change: format.Flat<Change>, made_at: Moment }

fn list_history(_: SignedIn<Text>, edit tx: Tx, id: Id<Markers>, paging: Paging) -> Page<Entry> {
  marker = markers.find(edit tx, id)
  tx.page<Entry>(access.history().where("marker_id = {marker.id}"), "id", paging.page())
}

// The marker as it now is, and what that did to the drafts.
data Outcome is Json { marker: Marker, drafts: Redrafted }

data Correction is Json { height_mm: Millimeters, reason: Line }

fn correct(surveyor: Surveyor, edit tx: Tx, id: Id<Markers>, correction: Correction) -> Outcome {
  marker = markers.find(edit tx, id)
  corrected = Marker { ..copy marker, height_mm: correction.height_mm }
  tx.save(access.edit_markers(surveyor), marker, corrected)
  tx.insert(access.edit_history(surveyor), Change {
    marker_id: id,
    kind: :corrected,
    from_mm: marker.height_mm,
    to_mm: corrected.height_mm,
    reason: correction.reason,
    made_by: surveyor.account_id,
  })

  Outcome {
    marker: corrected,
    drafts: drafts.refresh(edit tx, buildings_measured_from(edit tx, id)),
  }
}

fn buildings_measured_from(edit tx: Tx, id: Id<Markers>) -> List<Int> {
  tx.all<Int>("""
    select distinct building_id from {access.readings()} where marker_id = {id} order by building_id
    """)
}

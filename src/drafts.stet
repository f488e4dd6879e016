// Keeps each building's draft in step with the register. Whatever changes a fact behind a report
// calls this module in the same transaction, and nothing else writes a draft's figures.
import json { Json }
import sql { Row }
import server/db { Tx }
import ./access
import ./heights { Finding }
import ./reissue { Basis }

// How many drafts a change has affected.
pub data Redrafted is Json, Row { prepared: Int = 0, recomputed: Int = 0, withdrawn: Int = 0 }

// A marker can have any number of buildings, so they're loaded a batch at a time.
const batch_size = 500

pub fn refresh(edit tx: Tx, building_ids: [Int]) -> Redrafted {
  var counts = Redrafted {}
  for batch in building_ids.chunks(batch_size) { refresh_batch(edit tx, batch, edit counts) }
  counts
}

data Draft is Row { building_id: Int, replaces: Int?, basis: Basis, finding: Finding }

fn Draft.new(building_id: Int, replaces: Int?, basis: Basis) -> Draft {
  finding = heights.assess(basis.marker_mm, basis.rise_mm, basis.flood_mm)
  Draft { building_id, replaces, basis, finding }
}

fn refresh_batch(edit tx: Tx, building_ids: [Int], edit counts: Redrafted) {
  facts = load_facts(edit tx, building_ids)
  signed = load_newest_reports(edit tx, building_ids, is_signed: true)
  drafts = load_newest_reports(edit tx, building_ids, is_signed: false)

  var to_save = List<Draft>(), to_withdraw = List<Int>()
  for id in building_ids {
    replaces = signed.get(id)?.id
    match reissue.next_step(facts.get(id), signed.get(id)?.basis, drafts.get(id)?.basis) {
      :keep => {}
      :prepare(basis) => {
        to_save.push(Draft(id, replaces, basis))
        counts.prepared += 1
      }
      :recompute(basis) => {
        to_save.push(Draft(id, replaces, basis))
        counts.recomputed += 1
      }
      :withdraw => {
        to_withdraw.push(id)
        counts.withdrawn += 1
      }
    }
  }

  save(edit tx, to_save)
  tx.execute("delete from {access.edit_drafts()} where building_id = any({to_withdraw})")
}

// A draft that's recomputed keeps its id, and gets a new revision.
fn save(edit tx: Tx, drafts: [Draft]) {
  _ = tx.insert_all(access.edit_drafts(), drafts, on_conflict: """
    (building_id) where signed_at is null do update set
      address = excluded.address, reading_id = excluded.reading_id, marker_id = excluded.marker_id,
      marker_mm = excluded.marker_mm, rise_mm = excluded.rise_mm, flood_mm = excluded.flood_mm,
      floor_mm = excluded.floor_mm, side = excluded.side, revision = report.revision + 1
    """)
}

data Facts is Row { building_id: Int, basis: Basis }

// Returns what each building's newest reading gives today. One with no reading is left out.
fn load_facts(edit tx: Tx, building_ids: [Int]) -> Map<Int, Basis> {
  rows = tx.all<Facts>("""
    select distinct on (reading.building_id) reading.building_id, reading.id as reading_id,
      marker.survivor_id as marker_id, marker.height_mm as marker_mm, reading.rise_mm,
      building.flood_mm, building.address
    from {access.readings()}
    join {access.buildings()} on building.id = reading.building_id
    join {access.markers()} on marker.id = reading.marker_id
    where reading.building_id = any({building_ids})
    order by reading.building_id, reading.id desc
    """)
  Map.of(rows, row => (row.building_id, row.basis))
}

data Stored is Row { id: Int, building_id: Int, basis: Basis }

fn load_newest_reports(edit tx: Tx, building_ids: [Int], is_signed: Bool) -> Map<Int, Stored> {
  rows = tx.all<Stored>("""
    select distinct on (building_id) * from {access.reports_to_compare()}
    where building_id = any({building_ids}) and (signed_at is not null) = {is_signed}
    order by building_id, id desc
    """)
  Map.of(rows, row => (row.building_id, row))
}

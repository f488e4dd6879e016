// Buildings, each with the flood level that the town has supplied for it.
import error
import json { Json }
import sql { Row }
import server/db { Page, Tx }
import server/http { Created, SignedIn }
import server/row
import server/row_ids { Id }
import server/verbs { Verbs }
import ./access { BuildingKeeper, Buildings, Datums, Who }
import ./datums
import ./drafts { Redrafted }
import ./heights { Millimeters }
import ./paging { NoFilter, Paging }
import ./stamps
import ./words { Line }

pub fn add_routes(edit router: http.Router<Who>) {
  router.read("GET /buildings", list_buildings)
  router.query("GET /buildings/:id", show_building)
  router.change("POST /buildings", add_building)
  router.change("PUT /buildings/:id/address", correct_address)
  router.change("PUT /buildings/:id/flood-level", set_flood_level)
  router.change("DELETE /buildings/:id", delete_building)
}

// The flood level is a height above the datum.
pub data Building is Json, Row {
  id: Id<Buildings>,
  address: Text,
  datum_id: Id<Datums>,
  flood_mm: Millimeters,
}

pub fn find(edit tx: Tx, id: Id<Buildings>) -> Building {
  tx.find<Building>(access.buildings(), id) else fail error.new(404, code: "no_such_building")
}

fn list_buildings(_: SignedIn<Who>, paging: Paging<NoFilter>) -> Page<Building> {
  db.page<Building>(access.buildings(), "id", paging.page())
}

fn show_building(_: SignedIn<Who>, edit tx: Tx, id: Id<Buildings>) -> Building { find(edit tx, id) }

data NewBuilding is Json { address: Line, datum_id: Id<Datums>, flood_mm: Millimeters }

fn add_building(keeper: BuildingKeeper, edit tx: Tx, new: NewBuilding) -> Created<Building> {
  datum = datums.find(edit tx, new.datum_id)
  Created(row.required(tx.execute_one<Building>("""
    insert into {access.edit_buildings(keeper)} (address, datum_id, flood_mm)
    values ({new.address}, {datum.id}, {new.flood_mm}) returning *
    """)))
}

data FloodLevel is Json { flood_mm: Millimeters }
data Outcome is Json { building: Building, drafts: Redrafted }

fn set_flood_level(
  keeper: BuildingKeeper,
  edit tx: Tx,
  id: Id<Buildings>,
  level: FloodLevel,
) -> Outcome {
  before = find(edit tx, id)
  building = Building { ..copy before, flood_mm: level.flood_mm }
  tx.save(access.edit_buildings(keeper), before, building)
  Outcome { building, drafts: drafts.refresh(edit tx, [id.value]) }
}

data Address is Json { address: Line }

// A signed report keeps the address that it was signed with, and gets a replacement.
fn correct_address(
  keeper: BuildingKeeper,
  edit tx: Tx,
  id: Id<Buildings>,
  new: Address,
) -> Outcome {
  // It refreshes this building's draft, and no other's.
  claim if succeeds { drafts.refresh returned _ }
  claim before drafts.refresh(_, building_ids) {
    building_ids.size == 1 and building_ids[0] == id.value
  }

  // Stamps leave out a building's first address, so that has to be remembered.
  tx.execute("""
    update {access.edit_buildings(keeper)}
    set address = {new.address}, {stamps.keep_first_address_sql}
    where id = {id} and address <> {new.address}
    """)
  Outcome { building: find(edit tx, id), drafts: drafts.refresh(edit tx, [id.value]) }
}

// This is for a building that was entered by mistake.
fn delete_building(keeper: BuildingKeeper, edit tx: Tx, id: Id<Buildings>) {
  building = find(edit tx, id)
  if tx.one<Int>("select id from {access.readings()} where building_id = {id} limit 1")
      is not none {
    fail error.conflict("That building has readings.", code: "building_in_use")
  }

  tx.delete(access.edit_buildings(keeper), building)
}

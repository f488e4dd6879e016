// Which tables each kind of caller may read and change. A statement takes each table from one of
// these functions, so a handler can't write to one that its caller has no right to. The whole
// register belongs to one practice, so rows have no owners.
part of access

// A table that a caller may change.
pub type Editable<T> = sql.Writable<T, sql.Everyone>

pub type Accounts {}

Accounts is tables.Shared {
  name = "account"
  fixed = ["name", "role"]
}

pub fn edit_accounts(_: Staff<Who>) -> Editable<Accounts> { Accounts.rows() }

pub data AccountName is Row { id: Int, name: Text }

pub fn account_names() -> sql.Rows<AccountName> { "select id, name from {Accounts.rows()}" }

pub type Datums {}

Datums is tables.Shared {
  name = "datum"
  fixed = ["name", "name_key"]
}

pub Datums is row_ids.Table {
  Key = Int
  fn column() -> row_ids.Column { Datums.whole().ids_in("id") }
}

pub fn datums() -> sql.Rows<Datums> { Datums.rows().read_only() }
pub fn edit_datums(_: Surveyor) -> Editable<Datums> { Datums.rows() }

pub type Markers {}

Markers is tables.Shared {
  name = "marker"
  fixed = ["name", "datum_id"]
}

pub Markers is row_ids.Table {
  Key = Int
  fn column() -> row_ids.Column { Markers.whole().ids_in("id") }
}

pub fn markers() -> sql.Rows<Markers> { Markers.rows().read_only() }
pub fn edit_markers(_: Surveyor) -> Editable<Markers> { Markers.rows() }

pub type History {}
History is tables.Shared { name = "marker_change" }

pub fn history() -> sql.Rows<History> { History.rows().read_only() }
pub fn edit_history(_: Surveyor) -> Editable<History> { History.rows() }

pub type Buildings {}

Buildings is tables.Shared {
  name = "building"
  fixed = ["datum_id"]
}

pub Buildings is row_ids.Table {
  Key = Int
  fn column() -> row_ids.Column { Buildings.whole().ids_in("id") }
}

pub fn buildings() -> sql.Rows<Buildings> { Buildings.rows().read_only() }
pub fn edit_buildings(_: BuildingKeeper) -> Editable<Buildings> { Buildings.rows() }

pub type Readings {}

Readings is tables.Shared {
  name = "reading"
  fixed = ["building_id", "marker_id", "datum_id", "rise_mm"]
}

pub Readings is row_ids.Table {
  Key = Int
  fn column() -> row_ids.Column { Readings.whole().ids_in("id") }
}

pub fn readings() -> sql.Rows<Readings> { Readings.rows().read_only() }
pub fn edit_readings(_: FieldWorker) -> Editable<Readings> { Readings.rows() }

// This returns the statement and not the rows, so that it can't be used to add a reading.
pub fn delete_reading(_: Surveyor, id: Int) -> sql.Statement {
  "delete from {Readings.rows()} where id = {id}"
}

pub type Reports {}

Reports is tables.Shared {
  name = "report"
  fixed = ["building_id", "replaces"]
}

pub Reports is row_ids.Table {
  Key = Int
  fn column() -> row_ids.Column { Reports.whole().ids_in("id") }
}

pub fn reports(_: Office) -> sql.Rows<Reports> { Reports.rows().read_only() }

pub fn draft_to_sign(_: Surveyor, id: Int, revision: Int) -> Editable<Reports> {
  Reports.rows().where("id = {id} and revision = {revision} and signed_at is null")
}

// A crew's reading changes a draft too, so these ask for no role. package.stet lets only
// drafts.stet call them, and what it writes can't have a signature.
pub fn reports_to_compare() -> sql.Rows<Reports> { Reports.rows().read_only() }
pub fn edit_drafts() -> Editable<Reports> { Reports.rows().restrict_to("signed_at is null") }

pub type Relevelings {}

Relevelings is tables.Shared {
  name = "releveling"
  fixed = ["reason", "marker_ids", "to_mm"]
}

pub Relevelings is row_ids.Table {
  Key = Int
  fn column() -> row_ids.Column { Relevelings.whole().ids_in("id") }
}

pub fn relevelings(_: Office) -> sql.Rows<Relevelings> { Relevelings.rows().read_only() }
pub fn edit_relevelings(_: Surveyor) -> Editable<Relevelings> { Relevelings.rows() }

pub type MovedFloors {}
MovedFloors is tables.Shared { name = "moved_floor" }

pub fn moved_floors(_: Office) -> sql.Rows<MovedFloors> { MovedFloors.rows().read_only() }
pub fn edit_moved_floors(_: Surveyor) -> Editable<MovedFloors> { MovedFloors.rows() }

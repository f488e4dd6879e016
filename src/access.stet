// Who is calling, and which tables they may change. A statement takes each table from one of these
// functions, so a handler can't write to one that its caller has no right to.

import error
import json { Json }
import keys
import sql { Row }
import server/auth
import server/db { Tx }
import server/http { SignedIn, Staff }
import server/row_ids
import server/tables
import server/verbs { NoDatabase }

// ## Callers

// No role includes another, so each kind of caller below lists the roles that it admits.
pub type Role = crew | clerk | surveyor
pub Role is Json
pub Role is Row

// The library knows a role by its number. The admin's is above every account's, so the admin is the
// only `Staff`, and has none of the roles.
pub const admin_rank = Role.all.size

claim every role: Role { Int(role) < admin_rank }

data TokenOwner is Row { id: Int, role: Role }

// The admin's token is a setting. Every other is stored, as its hash.
pub fn sign_in(request: http.SignInRequest, admin_token: keys.Key) -> auth.SignIn<Text> {
  proof = auth.verify_key("ADMIN_TOKEN", request.bearer(), admin_token) catch e {
    return auth.key_unavailable(e)
  }

  if proof is not none { return auth.by_proof(proof, admin_rank) }

  auth.by_hash(request.bearer(), hash => {
    owner = Accounts.whole().find_by_token<TokenOwner>("token_hash", hash) else return :unknown
    :found("{owner.id}", Int(owner.role))
  })
}

fn require_role(caller: SignedIn<Text>, allowed: [Role]) {
  if not allowed.any(role => Int(role) == caller.role) { fail error.forbidden() }
}

// Returns the names of the roles that aren't allowed, so that a review notices when one is let in.
fn roles_except(allowed: [Role]) -> List<Str> {
  Role.all.filter(role => not allowed.has(role)).map(role => role.name)
}

fn account_id_of(caller: SignedIn<Text>) -> Int {
  caller.id.to_int() else panic("only the admin has no account, and the admin has no role")
}

// Changes to the register take turns, across all copies of the server. So what a handler has
// checked is still true when it commits, and a long correction can't lose to a stream of readings.
// Each kind of caller that can change the register waits here as it's admitted.
fn wait_for_turn(edit tx: Tx) {
  _ = tx.one<Int>("select 1 from pg_advisory_xact_lock(hashtext('register'))")
}

const surveyor_roles: List<Role> = [:surveyor]

// Keeps the markers, and signs reports.
pub check Surveyor { pub readonly account_id: Int }

pub Surveyor is verbs.Caller<Text> {
  checks = roles_except(surveyor_roles)
  fn admit(take by: SignedIn<Text>, _: (), edit tx: Tx) -> Surveyor {
    claim (wait_for_turn called) == (by.role == Int(Role.surveyor))
    claim succeeds == (wait_for_turn returned _)
    claim if succeeds { by.id.to_int() == some(result.account_id) }

    require_role(by, surveyor_roles)
    wait_for_turn(edit tx)
    Surveyor { account_id: account_id_of(by) }
  }
}

const field_roles: List<Role> = [:crew, :surveyor]

// Enters readings.
pub check FieldWorker { pub readonly account_id: Int }

pub FieldWorker is verbs.Caller<Text> {
  checks = roles_except(field_roles)
  fn admit(take by: SignedIn<Text>, _: (), edit tx: Tx) -> FieldWorker {
    claim (wait_for_turn called) == (by.role == Int(Role.crew) or by.role == Int(Role.surveyor))
    claim succeeds == (wait_for_turn returned _)
    claim if succeeds { by.id.to_int() == some(result.account_id) }

    require_role(by, field_roles)
    wait_for_turn(edit tx)
    FieldWorker { account_id: account_id_of(by) }
  }
}

const office_roles: List<Role> = [:clerk, :surveyor]

// Keeps the buildings.
pub check BuildingKeeper {}

pub BuildingKeeper is verbs.Caller<Text> {
  checks = roles_except(office_roles)
  fn admit(take by: SignedIn<Text>, _: (), edit tx: Tx) -> BuildingKeeper {
    claim (wait_for_turn called) == (by.role == Int(Role.clerk) or by.role == Int(Role.surveyor))
    claim succeeds == (wait_for_turn returned _)

    require_role(by, office_roles)
    wait_for_turn(edit tx)
    BuildingKeeper {}
  }
}

// Reads reports. It changes nothing, so it needn't wait for a turn.
pub check Office {}

pub Office is verbs.Caller<Text> {
  checks = roles_except(office_roles)
  fn admit(take by: SignedIn<Text>, _: (), edit _tx: NoDatabase) -> Office {
    claim succeeds == (by.role == Int(Role.clerk) or by.role == Int(Role.surveyor))

    require_role(by, office_roles)
    Office {}
  }
}

pub fn Surveyor.in_office(self) -> Office { Office {} }

// ## Tables
// The whole register belongs to one practice, so rows have no owners.

// A table that a caller may change.
pub type Editable<T> = sql.Writable<T, sql.Everyone>

pub type Accounts {}

Accounts is tables.Shared {
  name = "account"
  fixed = ["name", "role"]
}

pub fn edit_accounts(_: Staff<Text>) -> Editable<Accounts> { Accounts.rows() }

pub data AccountName is Row { id: Int, name: Text }

pub fn account_names() -> sql.Rows<AccountName> { "select id, name from {Accounts.rows()}" }

pub type Datums {}

Datums is tables.Shared {
  name = "datum"
  fixed = ["name", "name_key"]
}

pub Datums is row_ids.Table {
  Key = Int
  fn column() -> row_ids.Column { Datums.whole().ids_in("id") }
}

pub fn datums() -> sql.Rows<Datums> { Datums.rows().read_only() }
pub fn edit_datums(_: Surveyor) -> Editable<Datums> { Datums.rows() }

pub type Markers {}

Markers is tables.Shared {
  name = "marker"
  fixed = ["name", "datum_id"]
}

pub Markers is row_ids.Table {
  Key = Int
  fn column() -> row_ids.Column { Markers.whole().ids_in("id") }
}

pub fn markers() -> sql.Rows<Markers> { Markers.rows().read_only() }
pub fn edit_markers(_: Surveyor) -> Editable<Markers> { Markers.rows() }

pub type History {}
History is tables.Shared { name = "marker_change" }

pub fn history() -> sql.Rows<History> { History.rows().read_only() }
pub fn edit_history(_: Surveyor) -> Editable<History> { History.rows() }

pub type Buildings {}

Buildings is tables.Shared {
  name = "building"
  fixed = ["address", "datum_id"]
}

pub Buildings is row_ids.Table {
  Key = Int
  fn column() -> row_ids.Column { Buildings.whole().ids_in("id") }
}

pub fn buildings() -> sql.Rows<Buildings> { Buildings.rows().read_only() }
pub fn edit_buildings(_: BuildingKeeper) -> Editable<Buildings> { Buildings.rows() }

pub type Readings {}

Readings is tables.Shared {
  name = "reading"
  fixed = ["building_id", "marker_id", "datum_id", "rise_mm"]
}

pub Readings is row_ids.Table {
  Key = Int
  fn column() -> row_ids.Column { Readings.whole().ids_in("id") }
}

pub fn readings() -> sql.Rows<Readings> { Readings.rows().read_only() }
pub fn edit_readings(_: FieldWorker) -> Editable<Readings> { Readings.rows() }
pub fn readings_to_delete(_: Surveyor) -> Editable<Readings> { Readings.rows() }

pub type Reports {}

Reports is tables.Shared {
  name = "report"
  fixed = ["building_id", "replaces"]
}

pub Reports is row_ids.Table {
  Key = Int
  fn column() -> row_ids.Column { Reports.whole().ids_in("id") }
}

pub fn reports(_: Office) -> sql.Rows<Reports> { Reports.rows().read_only() }

pub fn draft_to_sign(_: Surveyor, id: Int, revision: Int) -> Editable<Reports> {
  Reports.rows().where("id = {id} and revision = {revision} and signed_at is null")
}

// A crew's reading changes a draft too, so these ask for no role. package.stet lets only
// drafts.stet call them, and what it writes can't have a signature.
pub fn reports_to_compare() -> sql.Rows<Reports> { Reports.rows().read_only() }
pub fn edit_drafts() -> Editable<Reports> { Reports.rows().restrict_to("signed_at is null") }

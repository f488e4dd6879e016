// Who is calling, and which tables they may change. A statement takes each table from one of these
// functions, so a handler can't write to one that its caller has no right to.

import error
import json { Json }
import keys
import sql { Row }
import server/auth
import server/db { Tx }
import server/http { SignedIn, Staff }
import server/row_ids
import server/tables
import server/verbs { NoDatabase }

// ## Callers

// No role includes another, so each kind of caller below lists the roles that it admits.
pub type Role = crew | clerk | surveyor
pub Role is Json
pub Role is Row

// The library knows a role by its number. The admin's is above every account's, so the admin is the
// only `Staff`, and has none of the roles.
pub const admin_rank = Role.all.size

claim every role: Role { Int(role) < admin_rank }

// The admin has no account.
pub type Who = admin | holder(Holder)

// An account, and the token that it was signed in by.
pub type Holder { account_id: Int, token_hash: [u8; 32] }

// The library keeps each caller's idempotency keys under this, so it outlasts a token.
fn Who.library_id(self) -> Text {
  match self {
    :admin => "ADMIN_TOKEN"
    :holder(holder) => "{holder.account_id}"
  }
}

data TokenOwner is Row { id: Int, role: Role }

// The admin's token is a setting. Every other is stored, as its hash.
pub fn sign_in(request: http.SignInRequest, admin_token: keys.Key) -> auth.SignIn<Who> {
  proof = auth.verify_key("ADMIN_TOKEN", request.bearer(), admin_token) catch e {
    return auth.key_unavailable(e)
  }

  if proof is not none {
    return auth.by_proof_lookup_with_id(
      proof,
      _ => :found(Who.admin, admin_rank),
      who => who.library_id(),
    )
  }

  auth.by_hash_with_id(request.bearer(), find_holder, who => who.library_id())
}

fn find_holder(take token_hash: [u8; 32]) -> auth.LookupResult<Who> {
  owner = Accounts.whole().find_by_token<TokenOwner>("token_hash", token_hash) else return :unknown
  :found(:holder(Holder { account_id: owner.id, token_hash }), Int(owner.role))
}

fn require_role(caller: SignedIn<Who>, allowed: [Role]) {
  if not allowed.any(role => Int(role) == caller.role) { fail error.forbidden() }
}

// Returns the names of the roles that aren't allowed, so that a review notices when one is let in.
fn roles_except(allowed: [Role]) -> List<Str> {
  Role.all.filter(role => not allowed.has(role)).map(role => role.name)
}

fn holder_of(caller: SignedIn<Who>) -> Holder {
  :holder(holder) = caller.id else panic("only the admin has no account, and the admin has no role")
  holder
}

// Changes to the register take turns, across all copies of the server. So what a handler has
// checked is still true when it commits, and a long correction can't lose to a stream of readings.
// Each kind of caller that can change the register waits here as it's admitted.
fn wait_for_turn(edit tx: Tx, holder: Holder) {
  // The library also admits the sender of a body that's too large, to choose between 403 and 413.
  // It does that in a read-only transaction, which needs no turn and can't lock a row.
  turn = tx.one<Int>("""
    select 1 from pg_advisory_xact_lock(hashtext(current_schema() || '.register'))
    where current_setting('transaction_read_only') = 'off'
    """)
  if turn is none { return }

  // The token may have ended during the wait. If it hasn't, this lock keeps it until the commit.
  account = tx.one<Int>("""
    select id from {Accounts.rows()} where token_hash = {holder.token_hash} for share
    """)
  if account is none { fail error.new(401, code: "token_ended") }
}

const surveyor_roles: List<Role> = [:surveyor]

// Keeps the markers, and signs reports.
pub check Surveyor { pub readonly account_id: Int }

pub Surveyor is verbs.Caller<Who> {
  checks = roles_except(surveyor_roles)
  fn admit(take by: SignedIn<Who>, _: (), edit tx: Tx) -> Surveyor {
    claim (wait_for_turn called) == (by.role == Int(Role.surveyor))
    claim succeeds == (wait_for_turn returned _)
    claim if succeeds {
      by.id is :holder(holder) and result.account_id == holder.account_id
    }

    require_role(by, surveyor_roles)
    wait_for_turn(edit tx, holder_of(by))
    Surveyor { account_id: holder_of(by).account_id }
  }
}

const field_roles: List<Role> = [:crew, :surveyor]

// Enters readings.
pub check FieldWorker { pub readonly account_id: Int }

pub FieldWorker is verbs.Caller<Who> {
  checks = roles_except(field_roles)
  fn admit(take by: SignedIn<Who>, _: (), edit tx: Tx) -> FieldWorker {
    claim (wait_for_turn called) == (by.role == Int(Role.crew) or by.role == Int(Role.surveyor))
    claim succeeds == (wait_for_turn returned _)
    claim if succeeds {
      by.id is :holder(holder) and result.account_id == holder.account_id
    }

    require_role(by, field_roles)
    wait_for_turn(edit tx, holder_of(by))
    FieldWorker { account_id: holder_of(by).account_id }
  }
}

const office_roles: List<Role> = [:clerk, :surveyor]

// Keeps the buildings.
pub check BuildingKeeper {}

pub BuildingKeeper is verbs.Caller<Who> {
  checks = roles_except(office_roles)
  fn admit(take by: SignedIn<Who>, _: (), edit tx: Tx) -> BuildingKeeper {
    claim (wait_for_turn called) == (by.role == Int(Role.clerk) or by.role == Int(Role.surveyor))
    claim succeeds == (wait_for_turn returned _)

    require_role(by, office_roles)
    wait_for_turn(edit tx, holder_of(by))
    BuildingKeeper {}
  }
}

// Reads reports. It changes nothing, so it needn't wait for a turn.
pub check Office {}

pub Office is verbs.Caller<Who> {
  checks = roles_except(office_roles)
  fn admit(take by: SignedIn<Who>, _: (), edit _tx: NoDatabase) -> Office {
    claim succeeds == (by.role == Int(Role.clerk) or by.role == Int(Role.surveyor))

    require_role(by, office_roles)
    Office {}
  }
}

pub fn Surveyor.in_office(self) -> Office { Office {} }

// ## Tables
// The whole register belongs to one practice, so rows have no owners.

// A table that a caller may change.
pub type Editable<T> = sql.Writable<T, sql.Everyone>

pub type Accounts {}

Accounts is tables.Shared {
  name = "account"
  fixed = ["name", "role"]
}

pub fn edit_accounts(_: Staff<Who>) -> Editable<Accounts> { Accounts.rows() }

pub data AccountName is Row { id: Int, name: Text }

pub fn account_names() -> sql.Rows<AccountName> { "select id, name from {Accounts.rows()}" }

pub type Datums {}

Datums is tables.Shared {
  name = "datum"
  fixed = ["name", "name_key"]
}

pub Datums is row_ids.Table {
  Key = Int
  fn column() -> row_ids.Column { Datums.whole().ids_in("id") }
}

pub fn datums() -> sql.Rows<Datums> { Datums.rows().read_only() }
pub fn edit_datums(_: Surveyor) -> Editable<Datums> { Datums.rows() }

pub type Markers {}

Markers is tables.Shared {
  name = "marker"
  fixed = ["name", "datum_id"]
}

pub Markers is row_ids.Table {
  Key = Int
  fn column() -> row_ids.Column { Markers.whole().ids_in("id") }
}

pub fn markers() -> sql.Rows<Markers> { Markers.rows().read_only() }
pub fn edit_markers(_: Surveyor) -> Editable<Markers> { Markers.rows() }

pub type History {}
History is tables.Shared { name = "marker_change" }

pub fn history() -> sql.Rows<History> { History.rows().read_only() }
pub fn edit_history(_: Surveyor) -> Editable<History> { History.rows() }

pub type Buildings {}

Buildings is tables.Shared {
  name = "building"
  fixed = ["datum_id"]
}

pub Buildings is row_ids.Table {
  Key = Int
  fn column() -> row_ids.Column { Buildings.whole().ids_in("id") }
}

pub fn buildings() -> sql.Rows<Buildings> { Buildings.rows().read_only() }
pub fn edit_buildings(_: BuildingKeeper) -> Editable<Buildings> { Buildings.rows() }

pub type Readings {}

Readings is tables.Shared {
  name = "reading"
  fixed = ["building_id", "marker_id", "datum_id", "rise_mm"]
}

pub Readings is row_ids.Table {
  Key = Int
  fn column() -> row_ids.Column { Readings.whole().ids_in("id") }
}

pub fn readings() -> sql.Rows<Readings> { Readings.rows().read_only() }
pub fn edit_readings(_: FieldWorker) -> Editable<Readings> { Readings.rows() }

// This returns the statement and not the rows, so that it can't be used to add a reading.
pub fn delete_reading(_: Surveyor, id: Int) -> sql.Statement {
  "delete from {Readings.rows()} where id = {id}"
}

pub type Reports {}

Reports is tables.Shared {
  name = "report"
  fixed = ["building_id", "replaces"]
}

pub Reports is row_ids.Table {
  Key = Int
  fn column() -> row_ids.Column { Reports.whole().ids_in("id") }
}

pub fn reports(_: Office) -> sql.Rows<Reports> { Reports.rows().read_only() }

pub fn draft_to_sign(_: Surveyor, id: Int, revision: Int) -> Editable<Reports> {
  Reports.rows().where("id = {id} and revision = {revision} and signed_at is null")
}

// A crew's reading changes a draft too, so these ask for no role. package.stet lets only
// drafts.stet call them, and what it writes can't have a signature.
pub fn reports_to_compare() -> sql.Rows<Reports> { Reports.rows().read_only() }
pub fn edit_drafts() -> Editable<Reports> { Reports.rows().restrict_to("signed_at is null") }

pub type Relevelings {}

Relevelings is tables.Shared {
  name = "releveling"
  fixed = ["reason", "marker_ids", "to_mm"]
}

pub Relevelings is row_ids.Table {
  Key = Int
  fn column() -> row_ids.Column { Relevelings.whole().ids_in("id") }
}

pub fn relevelings(_: Office) -> sql.Rows<Relevelings> { Relevelings.rows().read_only() }
pub fn edit_relevelings(_: Surveyor) -> Editable<Relevelings> { Relevelings.rows() }

pub type MovedFloors {}
MovedFloors is tables.Shared { name = "moved_floor" }

pub fn moved_floors(_: Office) -> sql.Rows<MovedFloors> { MovedFloors.rows().read_only() }
pub fn edit_moved_floors(_: Surveyor) -> Editable<MovedFloors> { MovedFloors.rows() }

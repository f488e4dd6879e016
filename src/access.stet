// Who is calling, and which tables they may change. A statement takes each table from one of these
// functions, so a handler can't write to one that its caller has no right to.

import json { Json }
import keys
import sql { Row }
import server/auth
import server/http { Staff }
import server/tables

// ## Callers

// No role includes another, so each kind of caller below lists the roles that it admits.
pub type Role = crew | clerk | surveyor
pub Role is Json
pub Role is Row

// The library knows a role by its number. The admin's is above every account's, so the admin is the
// only `Staff`, and has none of the roles.
pub const admin_rank = Role.all.size

data TokenOwner is Row { id: Int, role: Role }

// The admin's token is a setting. Every other is stored, as its hash.
pub fn sign_in(request: http.SignInRequest, admin_token: keys.Key) -> auth.SignIn<Text> {
  proof = auth.verify_key("ADMIN_TOKEN", request.bearer(), admin_token) catch e {
    return auth.key_unavailable(e)
  }

  if proof is not none { return auth.by_proof(proof, admin_rank) }

  auth.by_hash(request.bearer(), hash => {
    owner = Accounts.whole().find_by_token<TokenOwner>("token_hash", hash) else return :unknown
    :found("{owner.id}", Int(owner.role))
  })
}

// ## Tables
// The whole register belongs to one practice, so rows have no owners.

// A table that a caller may change.
pub type Editable<T> = sql.Writable<T, sql.Everyone>

pub type Accounts {}

Accounts is tables.Shared {
  name = "account"
  fixed = ["name", "role"]
}

pub fn edit_accounts(_: Staff<Text>) -> Editable<Accounts> { Accounts.rows() }

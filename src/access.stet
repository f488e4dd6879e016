// The roles, and the kinds of caller that a route can ask for. The rest is in parts, and not in
// modules of their own, so that tokens' hashes and whole tables can stay private:
// - access/sign_in.stet finds out whose token a request has.
// - access/turns.stet has changes take turns.
// - access/tables.stet hands each kind of caller its tables.
part access/sign_in, access/turns, access/tables

import error
import json { Json }
import keys
import sql { Row }
import server/auth
import server/db { Tx }
import server/http { SignedIn, Staff }
import server/row_ids
import server/tables
import server/verbs { NoDatabase }

// ## Roles

// No role includes another, so each kind of caller below lists the roles that it admits.
pub type Role = crew | clerk | surveyor
pub Role is Json
pub Role is Row

// The library knows a role by its number. The admin's is above every account's, so the admin is the
// only `Staff`, and has none of the roles.
pub const admin_rank = Role.all.size

claim every role: Role { Int(role) < admin_rank }

fn require_role(caller: SignedIn<Who>, allowed: [Role]) {
  if not allowed.any(role => Int(role) == caller.role) { fail error.forbidden() }
}

// Returns the names of the roles that aren't allowed, so that a review notices when one is let in.
fn roles_except(allowed: [Role]) -> List<Str> {
  Role.all.filter(role => not allowed.has(role)).map(role => role.name)
}

// ## Kinds of caller

// This admits each kind of caller that can change the register, and returns their account's id.
fn admit_to_change(edit tx: Tx, caller: SignedIn<Who>, allowed: [Role]) -> Int {
  // The token is checked again once the wait is over, and not before.
  claim before recheck_and_lock_token(_, _) { wait_for_turn_unless_read_only returned :taken }

  require_role(caller, allowed)
  holder = holder_of(caller)
  if wait_for_turn_unless_read_only(edit tx) is :taken { recheck_and_lock_token(edit tx, holder) }
  holder.account_id
}

// The caller has the turn and a token that still works, or else is in a read-only transaction.
spec fn is_cleared_to_change() -> Bool {
  (wait_for_turn_unless_read_only returned :taken and recheck_and_lock_token returned _)
    or wait_for_turn_unless_read_only returned :read_only
}

const surveyor_roles: List<Role> = [:surveyor]

// Keeps the markers, and signs reports.
pub check Surveyor { pub readonly account_id: Int }

pub Surveyor is verbs.Caller<Who> {
  checks = roles_except(surveyor_roles)
  fn admit(take by: SignedIn<Who>, _: (), edit tx: Tx) -> Surveyor {
    claim (wait_for_turn_unless_read_only called) == (by.role == Int(Role.surveyor))
    claim succeeds == is_cleared_to_change()
    claim if succeeds {
      by.id is :holder(holder) and result.account_id == holder.account_id
    }

    Surveyor { account_id: admit_to_change(edit tx, by, surveyor_roles) }
  }
}

const field_roles: List<Role> = [:crew, :surveyor]

// Enters readings.
pub check FieldWorker { pub readonly account_id: Int }

pub FieldWorker is verbs.Caller<Who> {
  checks = roles_except(field_roles)
  fn admit(take by: SignedIn<Who>, _: (), edit tx: Tx) -> FieldWorker {
    claim (wait_for_turn_unless_read_only called)
      == (by.role == Int(Role.crew) or by.role == Int(Role.surveyor))
    claim succeeds == is_cleared_to_change()
    claim if succeeds {
      by.id is :holder(holder) and result.account_id == holder.account_id
    }

    FieldWorker { account_id: admit_to_change(edit tx, by, field_roles) }
  }
}

const office_roles: List<Role> = [:clerk, :surveyor]

// Keeps the buildings.
pub check BuildingKeeper {}

pub BuildingKeeper is verbs.Caller<Who> {
  checks = roles_except(office_roles)
  fn admit(take by: SignedIn<Who>, _: (), edit tx: Tx) -> BuildingKeeper {
    claim (wait_for_turn_unless_read_only called)
      == (by.role == Int(Role.clerk) or by.role == Int(Role.surveyor))
    claim succeeds == is_cleared_to_change()

    _ = admit_to_change(edit tx, by, office_roles)
    BuildingKeeper {}
  }
}

// Reads reports. It changes nothing, so it needn't wait for a turn.
pub check Office {}

pub Office is verbs.Caller<Who> {
  checks = roles_except(office_roles)
  fn admit(take by: SignedIn<Who>, _: (), edit _tx: NoDatabase) -> Office {
    claim succeeds == (by.role == Int(Role.clerk) or by.role == Int(Role.surveyor))

    require_role(by, office_roles)
    Office {}
  }
}

pub fn Surveyor.in_office(self) -> Office { Office {} }

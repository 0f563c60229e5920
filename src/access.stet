// Who is calling, and which rows they may reach. A statement takes each table from one of these
// functions. The server is for one studio, so everyone who is signed in may read every shot.

import error
import json { Json }
import keys
import sql { Row }
import server/auth
import server/db { Tx }
import server/http { MaybeStaff, Staff }
import server/tables
import ./elements { Element }
import ./names { Name }
import ./shots { Shot }

// ## Callers
// A coordinator is what the library calls staff.

// In order of rank, since the library knows a role by its number.
pub type Role = artist | coordinator
pub Role is Json
pub Role is Row

// The first migration adds this account, which is a coordinator.
pub const admin_id = 1

data TokenOwner is Row { id: Int, role: Role }

// The admin's token is a setting. Every other is stored, as its hash.
pub fn sign_in(request: http.SignInRequest, admin_token: keys.Key) -> auth.SignIn<Text> {
  proof = auth.verify_key("ADMIN_TOKEN", request.bearer(), admin_token) catch e {
    return auth.key_unavailable(e)
  }

  if proof is not none {
    return auth.by_proof_lookup(proof, _ => :found("{admin_id}", Int(Role.coordinator)))
  }

  auth.by_hash(request.bearer(), hash => {
    owner = Accounts.whole().find_by_token<TokenOwner>("token_hash", hash) else return :unknown
    :found("{owner.id}", Int(owner.role))
  })
}

// Whose work a caller may deliver or withdraw.
pub type Remit = every_department | only(Name)

pub fn remit(user: MaybeStaff<Text>, edit tx: Tx) -> Remit {
  claim if succeeds { (result is :every_department) == (user.staff is not none) }

  if user.staff is not none { return :every_department }
  department = tx.one<Name>(
    "select department from {Accounts.readable(user.caller.owner())} where department is not null"
  )
  :only(department else fail error.forbidden("you aren't in a department"))
}

pub fn Remit.covers(self, department: Name?) -> Bool {
  match self {
    :every_department => true
    :only(own) => department == own
  }
}

pub spec fn Remit.allows(self, shot: Shot, element: Element) -> Bool {
  shot.definition.elements.has(element)
    and (self is :every_department or (self is :only(own) and element.department() == own))
}

// ## Tables

pub type Accounts {}

Accounts is tables.OfMember {
  name = "account"
  member_column = "id"
}

pub type Shots {}
Shots is tables.Shared { name = "shot" }

pub type Elements {}
Elements is tables.Shared { name = "element" }

pub fn accounts_for_staff(staff: Staff<Text>) -> sql.Writable<Accounts, sql.Everyone> {
  Accounts.whole().for_staff(staff)
}

// package.stet lets only store.stet call these two.
pub fn shots() -> sql.Writable<Shots, sql.Everyone> { Shots.rows() }

pub fn elements() -> sql.Writable<Elements, sql.Everyone> { Elements.rows() }

// Who is calling, and which tables they may read or write. A statement can only take a table from
// one of these functions, so a handler can't write to one without the right caller in hand.

import error
import json { Json }
import keys
import sql { Row }
import server/auth
import server/http { SignedIn, Staff }
import server/tables
import server/verbs

// ## Callers

// In order of rank, since the library knows a role by its number.
pub type Role = housekeeper | front_desk | manager
pub Role is Json
pub Role is Row

pub type Manager = Staff<Text>

// A housekeeper or a manager. The front desk is left out, so that it can't release a suite by
// reporting work that nobody has done.
pub check Housekeeping {}

pub Housekeeping is verbs.Caller<Text> {
  checks = ["not front_desk"]
  fn admit(take by: SignedIn<Text>, _given: (), edit _tx: verbs.NoDatabase) -> Housekeeping {
    if by.role == Int(Role.front_desk) { fail error.forbidden() }
    Housekeeping {}
  }
}

// The first migration adds this account, which is a manager.
const admin_id: Str = "1"

data TokenOwner is Row { id: Int, role: Role }

// The admin's token is a setting. Every other is stored, as its hash.
pub fn sign_in(request: http.SignInRequest, admin_token: keys.Key) -> auth.SignIn<Text> {
  proof = auth.verify_key("ADMIN_TOKEN", request.bearer(), admin_token) catch e {
    return auth.key_unavailable(e)
  }

  if proof is not none {
    return auth.by_proof_lookup(proof, _ => :found(copy admin_id, Int(Role.manager)))
  }

  auth.by_hash(request.bearer(), hash => {
    owner = Accounts.whole().find_by_token<TokenOwner>("token_hash", hash) else return :unknown
    :found("{owner.id}", Int(owner.role))
  })
}

// ## Tables

pub type Accounts {}

Accounts is tables.OfMember {
  name = "account"
  member_column = "id"
}

pub fn accounts(manager: Manager) -> sql.Writable<Accounts, sql.Everyone> {
  Accounts.whole().for_staff(manager)
}

pub type Rooms {}
Rooms is tables.Shared { name = "room" }

pub fn rooms() -> sql.Rows<Rooms> { Rooms.rows().read_only() }
pub fn rooms_to_set_up(_: Manager) -> sql.Writable<Rooms, sql.Everyone> { Rooms.rows() }
pub fn rooms_to_report(_: Housekeeping) -> sql.Writable<Rooms, sql.Everyone> { Rooms.rows() }

pub type Sides {}
Sides is tables.Shared { name = "door_side" }

pub fn sides() -> sql.Rows<Sides> { Sides.rows().read_only() }
pub fn sides_to_set_up(_: Manager) -> sql.Writable<Sides, sql.Everyone> { Sides.rows() }
pub fn sides_to_report(_: Housekeeping) -> sql.Writable<Sides, sql.Everyone> { Sides.rows() }

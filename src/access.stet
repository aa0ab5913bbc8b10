// Who is calling, and which tables they may read or write. A statement can only take a table from
// one of these functions, so a handler can't write to one without the right caller in hand.

import error
import json { Json }
import keys
import sql { Row }
import server/auth
import server/db { Tx }
import server/http { SignedIn, Staff }
import server/tables
import server/verbs
import ./hotel { Turn }

// ## Callers

// In order of rank, since the library knows a role by its number.
pub type Role = housekeeper | front_desk | manager
pub Role is Json
pub Role is Row

// Who signed in, and with which stored token. ADMIN_TOKEN isn't stored, so it has no hash.
pub type Login { pub readonly account: Int, token_hash: [u8; 32]? }

fn Login.id(self) -> Text { "{@account}" }

pub check Manager { staff: Staff<Login> }

pub Manager is verbs.Caller<Login> {
  checks = ["current token"]
  fn admit(take by: Staff<Login>, _given: (), edit tx: Tx) -> Manager {
    confirm_token(edit tx, http.caller_of_staff(by))
    Manager { staff: by }
  }
}

// The front desk or a manager.
pub check Desk {}

pub Desk is verbs.Caller<Login> {
  checks = ["current token"]
  role = Int(Role.front_desk)
  fn admit(take by: SignedIn<Login>, _given: (), edit tx: Tx) -> Desk {
    confirm_token(edit tx, by)
    Desk {}
  }
}

// A housekeeper or a manager. The front desk is left out, so that it can't release a suite by
// reporting work that nobody has done.
pub check Housekeeping { pub readonly account: Int, is_manager: Bool }

pub Housekeeping is verbs.Caller<Login> {
  checks = ["current token", "not front_desk"]
  fn admit(take by: SignedIn<Login>, _given: (), edit tx: Tx) -> Housekeeping {
    if by.role == Int(Role.front_desk) { fail error.forbidden() }
    confirm_token(edit tx, by)
    Housekeeping { account: by.id.account, is_manager: by.role == Int(Role.manager) }
  }
}

// The first migration adds this account, which is a manager.
const admin_login = Login { account: 1, token_hash: none }

data TokenOwner is Row { id: Int, role: Role }

// The admin's token is a setting. Every other is stored, as its hash.
pub fn sign_in(request: http.SignInRequest, admin_token: keys.Key) -> auth.SignIn<Login> {
  proof = auth.verify_key("ADMIN_TOKEN", request.bearer(), admin_token) catch e {
    return auth.key_unavailable(e)
  }

  if proof is not none {
    return auth.by_proof_lookup_with_id(
      proof,
      _ => :found(admin_login, Int(Role.manager)),
      Login.id,
    )
  }

  auth.by_hash_with_id(request.bearer(), hash => {
    owner = Accounts.whole().find_by_token<TokenOwner>("token_hash", hash) else return :unknown
    :found(Login { account: owner.id, token_hash: hash }, Int(owner.role))
  }, Login.id)
}

// Signing in comes before a request's body and its transaction, so the token may have been revoked
// or replaced since.
fn confirm_token(edit tx: Tx, caller: SignedIn<Login>) {
  hash = caller.id.token_hash else return
  own = Accounts.readable(caller.owner())
  if tx.one<Int>("select id from {own} where token_hash = {hash}") is none {
    fail error.new(401, "that token has been revoked or replaced", code: "token_revoked")
  }
}

// ## Tables

pub type Accounts {}

Accounts is tables.OfMember {
  name = "account"
  member_column = "id"
}

pub fn accounts(manager: Manager) -> sql.Writable<Accounts, sql.Everyone> {
  Accounts.whole().for_staff(manager.staff)
}

pub data Claimant is Row { id: Int, name: Text }

// The desk has to find whoever has claimed a door. This is all that it may see of the accounts.
pub fn claimants(_: Desk) -> sql.Rows<Claimant> {
  Accounts.whole().any_owner_read<Claimant>("id in (select claimant from {claims()})")
}

pub type Rooms {}
Rooms is tables.Shared { name = "room" }

pub fn rooms() -> sql.Rows<Rooms> { Rooms.rows().read_only() }
pub fn rooms_to_set_up(_: Manager) -> sql.Writable<Rooms, sql.Everyone> { Rooms.rows() }
pub fn rooms_to_report(_: Housekeeping) -> sql.Writable<Rooms, sql.Everyone> { Rooms.rows() }

// This is the only change that the desk may make to a room.
pub fn mark_dirty(_: Desk, edit tx: Tx, numbers: Set<Text>) {
  tx.execute("update {Rooms.rows()} set is_clean = false where number = any({numbers})")
}

pub type Sides {}
Sides is tables.Shared { name = "door_side" }

pub fn sides() -> sql.Rows<Sides> { Sides.rows().read_only() }
pub fn sides_to_set_up(_: Manager) -> sql.Writable<Sides, sql.Everyone> { Sides.rows() }
pub fn sides_to_report(_: Housekeeping) -> sql.Writable<Sides, sql.Everyone> { Sides.rows() }

// Records what follows when guests who `had` some rooms go to having others, or none. Each room
// that they take or leave is dirty, even if it was cleaned during the stay. Nobody knows how they
// left the doors between their rooms, so each that leads from a room that they've left is taken to
// be open. This is the only change that the desk may make to a door.
pub fn mark_move(desk: Desk, edit tx: Tx, had: Set<Text>, have: Set<Text>) {
  (taken, left) = (have.difference(had), had.difference(have))
  mark_dirty(desk, edit tx, taken.union(left))
  tx.execute("""
    update {Sides.rows()} set position = 'open'
    where room = any({had}) and neighbor = any({had})
      and (room = any({left}) or neighbor = any({left}))
    """)
}

pub type Claims {}
Claims is tables.Shared { name = "door_claim" }

pub fn claims() -> sql.Rows<Claims> { Claims.rows().read_only() }

// A housekeeper can only make or end their own claims. A manager can end anyone's.
pub fn claims_to_change(caller: Housekeeping) -> sql.Writable<Claims, sql.Everyone> {
  Claims.rows().restrict_to("claimant = {caller.account} or {caller.is_manager}")
}

pub type Parties {}
Parties is tables.Shared { name = "party" }

pub type Bookings {}
Bookings is tables.Shared { name = "booking" }

pub fn parties(_: Desk) -> sql.Rows<Parties> { Parties.rows().read_only() }
pub fn parties_to_change(_: Desk) -> sql.Writable<Parties, sql.Everyone> { Parties.rows() }
pub fn bookings(_: Desk) -> sql.Writable<Bookings, sql.Everyone> { Bookings.rows() }

// What all staff may know of a party, which leaves out its name.
pub data Stay is Row {
  id: Int,
  arrives_at: Moment,
  departs_at: Moment?,
  is_checked_in: Bool,
  rooms: Set<Text>,
}

pub fn stays() -> sql.Rows<Stay> {
  """
    select id, arrives_at, departs_at, is_checked_in,
      array(select room from {Bookings.rows()} where booking.party = party.id order by room) as rooms
    from {Parties.rows()}
    """
}

pub fn turns() -> sql.Rows<Turn> {
  """
    select booking.room, booking.party, party.arrives_at, party.departs_at, party.is_checked_in
    from {Bookings.rows()} join {Parties.rows()} on party.id = booking.party
    """
}

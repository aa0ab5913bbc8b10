// Managers set up the rooms and assign them to housekeepers, who report their cleaning.
import error
import json { Json }
import sql { Row }
import server/db { Page, Tx }
import server/http { SignedIn }
import server/owned
import server/verbs { Verbs }
import ./access { Housekeeping, Login, Manager, Role }

pub fn add_routes(edit router: http.Router<Login>) {
  router.read("GET /rooms", list_rooms)
  router.change("PUT /rooms/:room", put_room)
  router.change("DELETE /rooms/:room", remove_room)
  router.change("PUT /rooms/:room/cleaning", report_cleaning)
}

// A room's number goes in paths, and has only one spelling.
pub type RoomNumber = Text where is_room_number(it), "must be 1 to 20 digits, capitals or hyphens"

fn is_room_number(text: Str) -> Bool {
  1 <= text.size <= 20 and text.bytes.all(byte => byte is '0'..='9' | 'A'..='Z' | '-')
}

pub data RoomRow is Json, Row { number: Text, is_clean: Bool, housekeeper: Int? }

fn list_rooms(_: SignedIn<Login>, paging: owned.Wanted<500>) -> Page<RoomRow> {
  db.page<RoomRow>(access.rooms(), "number", paging.page())
}

data Assignment is Json { housekeeper: Int? = none }

// Adds the room if it's new. Reassigning one leaves it as clean or dirty as it was.
fn put_room(manager: Manager, edit tx: Tx, room: RoomNumber, assignment: Assignment) {
  if assignment.housekeeper is some(id) {
    role = tx.one<Role>("select role from {access.accounts(manager)} where id = {id}")
    error.check(
      role == :housekeeper,
      "that account isn't a housekeeper's",
      code: "not_a_housekeeper",
    )
  }

  tx.execute("""
    insert into {access.rooms_to_set_up(manager)} (number, housekeeper)
    values ({room}, {assignment.housekeeper})
    on conflict (number) do update set housekeeper = excluded.housekeeper
    """)
}

// A foreign key refuses this while anything refers to the room.
fn remove_room(manager: Manager, edit tx: Tx, room: RoomNumber) {
  tx.must_change("delete from {access.rooms_to_set_up(manager)} where number = {room}")
}

data Cleaning is Json { is_clean: Bool }

fn report_cleaning(reporter: Housekeeping, edit tx: Tx, room: RoomNumber, cleaning: Cleaning) {
  rooms = access.rooms_to_report(reporter)
  tx.must_change("update {rooms} set is_clean = {cleaning.is_clean} where number = {room}")
}

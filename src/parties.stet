// The front desk enters parties, with their rooms and arrival times.
import error
import json { Json }
import sql { Row }
import server/db { Page, Tx }
import server/http { Created }
import server/owned
import server/row
import server/verbs { Verbs }
import ./access { Desk }
import ./accounts { Added, Name }
import ./rooms { RoomNumber }
import ./snapshot
import ./suite

pub fn add_routes(edit router: http.Router<Text>) {
  router.read("GET /parties", list_parties)
  router.query("GET /parties/:id", show_party)
  router.change("POST /parties", add_party)
  router.change("DELETE /parties/:id", cancel)
}

data Party is Json, Row {
  id: Int,
  name: Text,
  arrives_at: Moment,
  is_checked_in: Bool,
  rooms: Set<Text>,
}

fn with_names(desk: Desk) -> sql.Rows<Party> {
  """
    select stay.*, party.name from {access.stays()} stay
    join {access.parties(desk)} on party.id = stay.id
    """
}

fn list_parties(desk: Desk, paging: owned.Wanted<100>) -> Page<Party> {
  db.page<Party>(with_names(desk), "arrives_at, id", paging.page())
}

fn show_party(desk: Desk, edit tx: Tx, id: Int) -> Party {
  error.found(tx.find<Party>(with_names(desk), id))
}

type RoomNumbers = List<RoomNumber> where it.size > 0, "can't be empty"
data Entry is Json { name: Name, arrives_at: Moment, rooms: RoomNumbers }

fn add_party(desk: Desk, edit tx: Tx, entry: Entry) -> Created<Added> {
  rooms = as_suite(edit tx, entry.rooms)
  added = row.required(tx.execute_one<Added>("""
    insert into {access.parties(desk)} (name, arrives_at) values ({entry.name}, {entry.arrives_at})
    returning id
    """))

  book(desk, edit tx, added.id, rooms)
  Created(added)
}

// Refuses rooms that could never be released together.
fn as_suite(edit tx: Tx, numbers: RoomNumbers) -> Set<Text> {
  var rooms = Set<Text>()
  for number in numbers {
    error.check(rooms.add(number), "a room is listed twice", code: "repeated_room")
  }

  hotel = snapshot.around(edit tx, rooms)
  error.check(
    rooms.all(room => hotel.rooms.has(room)),
    "there's no such room",
    code: "unknown_room",
  )
  error.check(suite.can_be_joined(hotel, rooms), "those rooms don't connect", code: "not_connected")
  rooms
}

data Booking is Row { party: Int, room: Text }

fn book(desk: Desk, edit tx: Tx, party: Int, rooms: Set<Text>) {
  _ = tx.insert_all(access.bookings(desk), rooms.map(room => Booking { party, room }))
}

fn cancel(desk: Desk, edit tx: Tx, id: Int) {
  tx.must_change("delete from {access.parties(desk)} where id = {id}")
}

// Checks the rooms that a party asks for, and saves which ones it has.
import error
import sql { Row }
import server/db { Tx }
import ./access { Desk }
import ./claim_guard { keeping_claims }
import ./period { Period }
import ./rooms { RoomNumber }
import ./snapshot
import ./suite

pub type RoomNumbers = List<RoomNumber> where it.size > 0, "can't be empty"

// Refuses rooms that could never be released together.
pub fn as_suite(edit tx: Tx, numbers: RoomNumbers) -> Set<Text> {
  claim if succeeds {
    every number in numbers { result.has(number) }
  }

  claim if succeeds {
    every room in result {
      any number in numbers { number == room }
    }
  }

  claim if succeeds {
    last snapshot.around(_, asked) returned loaded
      and asked == result
      and suite.can_be_joined(loaded, result)
  }

  var rooms = Set<Text>()
  for number in numbers {
    error.check(rooms.add(number), "a room is listed twice", code: "repeated_room")
  }

  hotel = snapshot.around(edit tx, rooms)
  error.check(
    rooms.all(room => hotel.rooms.has(room)),
    "there's no such room",
    code: "unknown_room",
  )
  error.check(suite.can_be_joined(hotel, rooms), "those rooms don't connect", code: "not_connected")
  rooms
}

pub fn refuse_overlap(edit tx: Tx, party: Int?, rooms: Set<Text>, asked: Period) {
  claim if succeeds { snapshot.turns_in(numbers: rooms) returned _ }
  claim if last snapshot.turns_in returned turns { succeeds == asked.is_clear_of(party, turns) }

  turn = asked.first_in_the_way(party, snapshot.turns_in(edit tx, rooms)) else return
  fail error.with_sentence(
    error.conflict(code: "room_booked"),
    `room {room} is booked by party {party} for some of that time`,
    [("room", turn.room), ("party", "{turn.booker.party}")],
  )
}

data Booking is Row { party: Int, room: Text }

pub fn book(desk: Desk, edit tx: Tx, party: Int, rooms: Set<Text>) {
  _ = tx.insert_all(access.bookings(desk), rooms.map(room => Booking { party, room }))
}

pub fn unbook(desk: Desk, edit tx: Tx, party: Int, rooms: Set<Text>) {
  tx.execute("delete from {access.bookings(desk)} where party = {party} and room = any({rooms})")
}

pub fn remove_party(desk: Desk, edit tx: Tx, id: Int) {
  keeping_claims(desk, edit tx, same => {
    same.must_change("delete from {access.parties_to_change(desk)} where id = {id}")
  })
}

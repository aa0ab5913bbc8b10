// Reads the tables into a Hotel.
import sql { Row }
import server/db { Tx }
import ./access
import ./hotel { Hotel, Position, Room }
import ./rooms { RoomRow }

pub fn whole(edit tx: Tx) -> Hotel { load(edit tx, access.rooms()) }

// Returns these rooms and their neighbors, which is all that the rules for one suite look at.
pub fn around(edit tx: Tx, numbers: Set<Text>) -> Hotel {
  neighbors = tx.all<Text>("select neighbor from {access.sides()} where room = any({numbers})")
  load(edit tx, access.rooms().where("number = any({numbers.keys() + neighbors})"))
}

pub data SideRow is Row { room: Text, neighbor: Text, position: Position }

fn load(edit tx: Tx, wanted: sql.Rows<access.Rooms>) -> Hotel {
  var hotel = Hotel {}
  for room in tx.all<RoomRow>("select * from {wanted} order by number") {
    hotel.rooms[room.number] = Room { is_clean: room.is_clean, housekeeper: room.housekeeper }
  }

  sides = tx.all<SideRow>("""
    select * from {access.sides()} where room in (select room.number from {wanted})
    order by room, neighbor
    """)

  for side in sides {
    edit room = hotel.rooms.get(side.room) else panic("a side's room was loaded")
    room.doors[side.neighbor] = side.position
  }

  hotel
}

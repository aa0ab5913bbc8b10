// Reads the tables into the plain values that the rules are worked out from.
import error
import sql { Row }
import server/db { Tx }
import ./access { Stay }
import ./departures { Next }
import ./hotel { Hotel, Position, Room, Turn }
import ./rooms { RoomRow }

pub fn whole(edit tx: Tx) -> Hotel { load(edit tx, access.rooms()) }

// Returns these rooms and their neighbors. See `suite.the_neighbors_are_enough`.
pub fn around(edit tx: Tx, numbers: Set<Text>) -> Hotel {
  neighbors = tx.all<Text>("select neighbor from {access.sides()} where room = any({numbers})")
  load(edit tx, access.rooms().where("number = any({numbers.keys() + neighbors})"))
}

// Like `around`, for these rooms and the rest of each suite that has one of them.
pub fn around_suites(edit tx: Tx, numbers: Set<Text>) -> Hotel {
  booked = tx.all<Text>("""
    select distinct room from {access.turns()} turn
    where party in (
      select sharing.party from {access.turns()} sharing where sharing.room = any({numbers}))
    """)

  around(edit tx, numbers.union(Set.of(booked)))
}

pub fn find_stay(edit tx: Tx, id: Int) -> Stay { error.found(tx.find<Stay>(access.stays(), id)) }

// Returns every booking of these rooms.
pub fn turns_in(edit tx: Tx, numbers: Set<Text>) -> List<Turn> {
  tx.all<Turn>("select * from {access.turns()} turn where room = any({numbers})")
}

// Returns who would hold each occupied room once its guests had checked out, by the room.
pub fn next_in_line(edit tx: Tx) -> Map<Text, Frozen<Next>> {
  turns = tx.all<Turn>("""
    select distinct on (room) * from {access.turns()} turn
    where not is_checked_in
      and room in (select staying.room from {access.turns()} staying where staying.is_checked_in)
    order by room, arrives_at, party
    """)

  ids = Set.of(turns.map(turn => turn.booker.party))
  stays = tx.all<Stay>("select * from {access.stays()} stay where id = any({ids})")
  by_id = Map.of(stays, stay => {
    next = Next { party: stay.id, arrives_at: stay.arrives_at, rooms: stay.rooms.keys() }
    (stay.id, Frozen.of(next))
  })

  Map.of(turns, turn => (turn.room, by_id.get(turn.booker.party) else panic("it was loaded")))
}

pub data SideRow is Row { room: Text, neighbor: Text, position: Position }

fn load(edit tx: Tx, wanted: sql.Rows<access.Rooms>) -> Hotel {
  var hotel = Hotel {}
  for room in tx.all<RoomRow>("select * from {wanted} order by number") {
    hotel.rooms[room.number] = Room { is_clean: room.is_clean, housekeeper: room.housekeeper }
  }

  sides = tx.all<SideRow>("""
    select * from {access.sides()} where room in (select room.number from {wanted})
    order by room, neighbor
    """)

  for side in sides {
    edit room = hotel.rooms.get(side.room) else panic("a side's room was loaded")
    room.doors[side.neighbor] = side.position
  }

  // A room is held by the party that's in it, or else by the first that's due.
  first_turns = tx.all<Turn>("""
    select distinct on (room) * from {access.turns()} turn
    where room in (select room.number from {wanted})
    order by room, is_checked_in desc, arrives_at, party
    """)

  for turn in first_turns {
    edit room = hotel.rooms.get(turn.room) else panic("a booking's room was loaded")
    room.holder = turn.booker
  }

  hotel
}

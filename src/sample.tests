// Small hotels for tests, and a slow model of which rooms are joined.
import ./hotel { Booker, Hotel, Position, Room }

pub fn connect(edit hotel: Hotel, room: Str, neighbor: Str, near: Position, far: Position) {
  hotel.rooms.get_or_insert(room, Room {}).doors[neighbor] = near
  hotel.rooms.get_or_insert(neighbor, Room {}).doors[room] = far
}

// Returns a row of dirty rooms, numbered from 1. Each character is a door: `=` is open, `|` is
// locked, and `<` and `>` are open only on the side that they point to.
pub fn corridor(doors: Str) -> Hotel {
  var hotel = Hotel {}
  for index, door in doors.bytes {
    left: Position = if door is '=' | '<' { :open } else { :locked }
    right: Position = if door is '=' | '>' { :open } else { :locked }
    connect(edit hotel, "{index + 1}", "{index + 2}", left, right)
  }

  hotel
}

// Gives the rooms to a party that's due at `hour`, and stays for a day.
pub fn hold(
  edit hotel: Hotel,
  party: Int,
  rooms: [Str],
  hour: Int = 15,
  is_checked_in: Bool = false,
) {
  arrives_at = Moment.epoch() + 1h * hour
  holder = Booker { party, arrives_at, departs_at: arrives_at + 24h, is_checked_in }
  for room in rooms { hotel.rooms.get_or_insert(room, Room {}).holder = holder }
}

pub fn clean_all(edit hotel: Hotel) {
  for _, edit room in hotel.rooms { room.is_clean = true }
}

pub type Door = wall | open | sides(Position, Position)

// Returns five rooms, with a door or a wall between each pair.
pub fn five_rooms(doors: [Door; 10]) -> Hotel {
  var hotel = Hotel {}, next = 0
  for room in 1..=5 {
    hotel.rooms["{room}"] = Room {}
    for neighbor in 1..room {
      match doors[next] {
        :wall => {}
        :open => connect(edit hotel, "{room}", "{neighbor}", :open, :open)
        :sides(near, far) => connect(edit hotel, "{room}", "{neighbor}", near, far)
      }

      next += 1
    }
  }

  hotel
}

// Returns each pair of rooms that a guest could walk between. It calls none of the program's code.
pub fn joined_pairs(hotel: Hotel) -> Set<(Text, Text)> {
  var open_sides = Set<(Text, Text)>()
  for number, room in hotel.rooms {
    open_sides.put((number, number))
    for neighbor, position in room.doors {
      if position == :open { open_sides.put((number, neighbor)) }
    }
  }

  var pairs = open_sides.filter(((from, to)) => open_sides.has((to, from)))
  for middle, _ in hotel.rooms {
    for from, _ in hotel.rooms {
      for to, _ in hotel.rooms {
        if pairs.has((from, middle)) and pairs.has((middle, to)) { pairs.put((from, to)) }
      }
    }
  }

  pairs
}

// The hotel at one moment, as a plain value that the rules are worked out from.
import json { Json }
import sql { Row }

// A side that's shut but unlocked counts as open.
pub type Position = open | locked
pub Position is Json
pub Position is Row

// Any party that has booked a room, with the times of its stay.
pub data Booker is Row { party: Int, arrives_at: Moment, departs_at: Moment?, is_checked_in: Bool }

// A party's place in the line for one of its rooms.
pub data Turn is Row { room: Text, booker: Booker }

pub data Room {
  is_clean: Bool = false,
  housekeeper: Int? = none,
  holder: Booker? = none,  // The party that's in the room, or else the first that's due in it.
  doors: Map<Text, Position> = Map(),  // This room's side of each door, by the room behind it.
}

pub data Hotel { rooms: Map<Text, Room> = Map() }

// Returns the position of `room`'s side of its door to `neighbor`, if there is such a door.
pub fn Hotel.side(self, room: Str, neighbor: Str) -> Position? {
  (try @rooms.get(room)).doors.get(neighbor)
}

pub fn Hotel.has_door(self, room: Str, neighbor: Str) -> Bool { @side(room, neighbor) is not none }

pub fn Hotel.is_passable(self, room: Str, neighbor: Str) -> Bool {
  // Either room can shut the other out by itself.
  claim if @side(room, neighbor) == :locked or @side(neighbor, room) == :locked { not result }

  @side(room, neighbor) == :open and @side(neighbor, room) == :open
}

// Returns the rooms that are one open door away.
pub fn Hotel.open_neighbors(self, room: Str) -> List<Text> {
  claim every neighbor: Text { result.has(neighbor) == @is_passable(room, neighbor) }

  found = @rooms.get(room) else return []
  found.doors.keys().filter(neighbor => @is_passable(room, neighbor))
}

// A guest can unlock their own side, so a door only keeps them out once both sides are locked.
pub fn Hotel.is_unlocked(self, room: Str, neighbor: Str) -> Bool {
  @has_door(room, neighbor) and (@side(room, neighbor) == :open or @side(neighbor, room) == :open)
}

// Returns the rooms behind the doors that have either side open.
pub fn Hotel.unlocked_neighbors(self, room: Str) -> List<Text> {
  claim every neighbor: Text { result.has(neighbor) == @is_unlocked(room, neighbor) }

  found = @rooms.get(room) else return []
  found.doors.keys().filter(neighbor => @is_unlocked(room, neighbor))
}

pub fn Hotel.holder(self, room: Str) -> Booker? { (try @rooms.get(room)).holder }

// Returns the id of the party that holds the room.
pub fn Hotel.party(self, room: Str) -> Int? { @holder(room)?.party }

pub spec fn Hotel.is_occupied(self, room: Str) -> Bool { @holder(room)?.is_checked_in == true }
pub spec fn Hotel.is_dirty(self, room: Str) -> Bool { @rooms.get(room)?.is_clean == false }

// The database sees to this, for any rooms that were loaded together.
pub spec fn Hotel.has_two_sided_doors(self, among: Set<Text>) -> Bool {
  every room in among {
    every neighbor in among { @has_door(room, neighbor) == @has_door(neighbor, room) }
  }
}

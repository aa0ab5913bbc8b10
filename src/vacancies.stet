// Finds connecting rooms that are free for a whole stay.
import json { Json }
import ./hotel { Hotel, Turn }
import ./period { Period }
import ./spaces

// `among` is a whole group of free rooms that connect, and `rooms` is as many as were asked for.
pub data Offer is Json { rooms: List<Text>, among: List<Text> }

// Returns the rooms in which no stay overlaps the one that's asked for.
pub fn free_rooms(hotel: Hotel, turns: [Turn], asked: Period) -> Set<Text> {
  claim every room: Text {
    result.has(room)
      == (hotel.rooms.has(room) and every turn in turns {
        if turn.room == room { not asked.overlaps(period.of(turn.holder)) }
      })
  }

  in_the_way = turns.filter(turn => asked.overlaps(period.of(turn.holder)))
  Set.of(hotel.rooms.keys()).difference(Set.of(in_the_way.map(turn => turn.room)))
}

// Returns an offer from each group of free rooms that's large enough. The smallest comes first,
// which saves long suites for large parties.
pub fn offers(hotel: Hotel, free: Set<Text>, size: Int) -> List<Offer> {
  require size >= 1

  var groups = spaces.groups(hotel, free.keys(), (from, to) => is_free_way(hotel, free, from, to))
  groups.retain(group => group.size >= size)
  groups.sort_by(group => (group.size, group[0][..]))
  groups.map(among => Offer { rooms: choose(hotel, free, among[0], size).sorted(), among })
}

fn is_free_way(hotel: Hotel, free: Set<Text>, from: Str, to: Str) -> Bool {
  free.has(from) and free.has(to) and hotel.has_door(from, to) and hotel.has_door(to, from)
}

// Starts with one room, and keeps adding the lowest that has a door to one already chosen.
fn choose(hotel: Hotel, free: Set<Text>, start: Text, size: Int) -> List<Text> {
  var chosen = Set<Text>(), next_door = Set<Text>.of([start])
  while chosen.size < size {
    lowest = next_door.keys().min() else panic("the group has enough rooms")
    next_door.swap_remove(lowest)
    chosen.put(lowest)
    room = hotel.rooms.get(lowest) else panic("a free room exists")
    next_door.extend(room.doors.keys().filter(neighbor => {
      is_free_way(hotel, free, lowest, neighbor) and not chosen.has(neighbor)
    }))
  }

  chosen.keys()
}

// Follows doors from room to room, to find which rooms are joined.
import ./hotel { Hotel }

// Returns the rooms that can be reached from `start` by the doors that `may_pass` allows.
pub fn reachable(hotel: Hotel, start: Str, may_pass: pure fn(Str, Str) -> Bool) -> List<Text> {
  // There's a way to each room that's found, since it's one door from an earlier one.
  claim result.size > 0 and result[0] == start
  claim every i in 1..result.size {
    any j in 0..i {
      hotel.has_door(result[j], result[i]) and may_pass(result[j], result[i])
    }
  }

  // There's no way to any other room.
  claim every room in result {
    every neighbor: Text {
      if hotel.has_door(room, neighbor) and may_pass(room, neighbor) { result.has(neighbor) }
    }
  }

  var found: List<Text> = [start], seen = Set.of(found), visited = 0
  while visited < found.size {
    invariant every room in seen { found.has(room) }
    invariant every i in 0..visited {
      every neighbor: Text {
        if hotel.has_door(found[i], neighbor) and may_pass(found[i], neighbor) {
          seen.has(neighbor)
        }
      }
    }

    number = copy found[visited]
    if hotel.rooms.get(number) is some(room) {
      spec seen_before = seen
      spec found_before = found
      for neighbor, _ in room.doors {
        invariant every other in seen_before { seen.has(other) }
        invariant found.size >= found_before.size
        invariant every i in 0..found_before.size { found[i] == found_before[i] }
        invariant every other, _ in room.doors {
          if not _rest.has(other) and may_pass(number, other) { seen.has(other) }
        }

        if may_pass(number, neighbor) and seen.add(neighbor) { found.push(neighbor) }
      }
    }

    visited += 1
  }

  found
}

// Returns true if all of `rooms` can be reached from the first.
pub fn are_connected(hotel: Hotel, rooms: Set<Text>, may_pass: pure fn(Str, Str) -> Bool) -> Bool {
  rooms.is_empty() or Set.of(reachable(hotel, rooms.key_at(0), may_pass)).has_all(rooms)
}

// Splits `rooms` into the groups that can reach each other. `may_pass` has to give the same answer
// from both sides of a door.
pub fn groups(
  hotel: Hotel,
  rooms: [Text],
  may_pass: pure fn(Str, Str) -> Bool,
) -> List<List<Text>> {
  var found = List<List<Text>>(), seen = Set<Text>()
  for room in rooms {
    if seen.has(room) { continue }
    group = reachable(hotel, room, may_pass)
    seen.extend(group)
    found.push(group.sorted())
  }

  found
}

// Returns the spaces that open doors make. A room with no open door is a space by itself.
pub fn spaces_of(hotel: Hotel) -> List<List<Text>> {
  groups(hotel, hotel.rooms.keys(), (room, neighbor) => hotel.is_passable(room, neighbor))
}

// Returns the position of each room's space in `spaces_of`.
pub fn index_by_room(hotel: Hotel) -> Map<Text, Int> {
  var indexes = Map<Text, Int>()
  for index, space in spaces_of(hotel) {
    for room in space { indexes[room] = index }
  }

  indexes
}

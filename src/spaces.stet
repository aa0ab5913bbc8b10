// Follows doors from room to room, to find which rooms are joined.
import ./hotel { Hotel }

// No door that `may_pass` allows leads into or out of `area`.
pub spec fn is_sealed(hotel: Hotel, area: [Text], may_pass: pure fn(Str, Str) -> Bool) -> Bool {
  every room: Text, neighbor: Text {
    if hotel.has_door(room, neighbor) and may_pass(room, neighbor) {
      area.has(room) == area.has(neighbor)
    }
  }
}

// A chain of doors links two rooms just when no sealed area has one without the other.
pub spec fn are_linked(
  hotel: Hotel,
  one: Text,
  other: Text,
  may_pass: pure fn(Str, Str) -> Bool,
) -> Bool {
  every area: List<Text> {
    if is_sealed(hotel, area, may_pass) { area.has(one) == area.has(other) }
  }
}

pub spec fn are_all_linked(
  hotel: Hotel,
  rooms: [Text],
  may_pass: pure fn(Str, Str) -> Bool,
) -> Bool {
  every one in rooms {
    every other in rooms { are_linked(hotel, one, other, may_pass) }
  }
}

// These rooms are linked to each other, and to no others.
pub spec fn is_group(hotel: Hotel, rooms: [Text], may_pass: pure fn(Str, Str) -> Bool) -> Bool {
  are_all_linked(hotel, rooms, may_pass) and is_sealed(hotel, rooms, may_pass)
}

spec fn is_two_way(hotel: Hotel, may_pass: pure fn(Str, Str) -> Bool) -> Bool {
  every room: Text, neighbor: Text {
    if hotel.has_door(room, neighbor) and may_pass(room, neighbor) {
      hotel.has_door(neighbor, room) and may_pass(neighbor, room)
    }
  }
}

// Returns the rooms that can be reached from `start` by the doors that `may_pass` allows.
pub fn reachable(hotel: Hotel, start: Str, may_pass: pure fn(Str, Str) -> Bool) -> List<Text> {
  // There's a way to each room that's found, since it's one door from an earlier one.
  claim result.size > 0 and result[0] == start
  claim every i in 1..result.size {
    any j in 0..i {
      hotel.has_door(result[j], result[i]) and may_pass(result[j], result[i])
    }
  }

  claim every room in result { are_linked(hotel, start, room, may_pass) }
  claim result.all_distinct(room => room)

  // There's no way to any other room.
  claim every room in result {
    every neighbor: Text {
      if hotel.has_door(room, neighbor) and may_pass(room, neighbor) { result.has(neighbor) }
    }
  }

  var found: List<Text> = [start], seen = Set.of(found), visited = 0
  while visited < found.size {
    invariant every room in seen { found.has(room) }
    invariant found.all_distinct(room => room) and every room in found { seen.has(room) }
    invariant every i in 0..visited {
      every neighbor: Text {
        if hotel.has_door(found[i], neighbor) and may_pass(found[i], neighbor) {
          seen.has(neighbor)
        }
      }
    }

    number = copy found[visited]
    if hotel.rooms.get(number) is some(room) {
      spec seen_before = seen
      spec found_before = found
      for neighbor, _ in room.doors {
        invariant every other in seen_before { seen.has(other) }
        invariant found.all_distinct(other => other) and every other in found { seen.has(other) }
        invariant found.size >= found_before.size
        invariant every i in 0..found_before.size { found[i] == found_before[i] }
        invariant every other, _ in room.doors {
          if not _rest.has(other) and may_pass(number, other) { seen.has(other) }
        }

        if may_pass(number, neighbor) and seen.add(neighbor) { found.push(neighbor) }
      }
    }

    visited += 1
  }

  found
}

// Returns true if all of `rooms` can be reached from the first.
pub fn are_connected(hotel: Hotel, rooms: Set<Text>, may_pass: pure fn(Str, Str) -> Bool) -> Bool {
  claim if is_two_way(hotel, may_pass) { result == are_all_linked(hotel, rooms.keys(), may_pass) }

  rooms.is_empty() or Set.of(reachable(hotel, rooms.key_at(0), may_pass)).has_all(rooms)
}

// Splits `rooms` into the groups that can reach each other.
pub fn groups(
  hotel: Hotel,
  rooms: [Text],
  may_pass: pure fn(Str, Str) -> Bool,
) -> List<List<Text>> {
  proved require is_two_way(hotel, may_pass)
  claim every group in result { is_group(hotel, group, may_pass) }
  claim every group in result {
    any room in rooms { group.has(room) }
  }

  // Each room is in just one group.
  claim every room in rooms {
    any group in result { group.has(room) }
  }

  claim are_apart(result)
  claim every group in result { group.all_distinct(room => room) }

  var found = List<List<Text>>(), seen = Set<Text>()
  for room in rooms {
    invariant every other in seen {
      any group in found { group.has(other) }
    }

    invariant every group in found {
      every other in group { seen.has(other) }
    }

    invariant every group in found { is_group(hotel, group, may_pass) }

    if seen.has(room) { continue }
    group = group_of(hotel, room, may_pass)
    prove every earlier in found {
      every other in group { not earlier.has(other) }
    } by {
      groups_never_overlap(hotel, earlier, group, room, may_pass)
    }

    seen.extend(group)
    found.push(group)
  }

  found
}

fn group_of(hotel: Hotel, room: Text, may_pass: pure fn(Str, Str) -> Bool) -> List<Text> {
  proved require is_two_way(hotel, may_pass)
  claim result.has(room) and is_group(hotel, result, may_pass)
  claim result.all_distinct(other => other)

  found = reachable(hotel, room, may_pass)
  prove is_sealed(hotel, found, may_pass)
  spec unsorted = found
  group = found.sorted()
  prove every other: Text { group.has(other) == unsorted.has(other) }
  group
}

proof fn groups_never_overlap(
  hotel: Hotel,
  earlier: List<Text>,
  group: List<Text>,
  room: Text,
  may_pass: pure fn(Str, Str) -> Bool,
) {
  require is_group(hotel, earlier, may_pass), is_group(hotel, group, may_pass)
  require group.has(room), not earlier.has(room)
  claim every other in group { not earlier.has(other) }
}

pub spec fn are_apart(groups: [List<Text>]) -> Bool {
  every later in 0..groups.size {
    every earlier in 0..later {
      every room in groups[later] { not groups[earlier].has(room) }
    }
  }
}

// Returns the spaces that open doors make. A room with no open door is a space by itself.
pub fn spaces_of(hotel: Hotel) -> List<List<Text>> {
  claim every space in result { is_space(hotel, space) }
  claim every room, _ in hotel.rooms {
    any space in result { space.has(room) }
  }

  claim are_apart(result)

  groups(hotel, hotel.rooms.keys(), (room, neighbor) => hotel.is_passable(room, neighbor))
}

pub spec fn is_space(hotel: Hotel, rooms: [Text]) -> Bool {
  is_group(hotel, rooms, (room, neighbor) => hotel.is_passable(room, neighbor))
}

// A guest could walk from one room to the other.
pub spec fn are_joined(hotel: Hotel, one: Text, other: Text) -> Bool {
  are_linked(hotel, one, other, (room, neighbor) => hotel.is_passable(room, neighbor))
}

// Returns the position of each room's space in `spaces_of`.
pub fn index_by_room(hotel: Hotel) -> Map<Text, Int> {
  claim every one: Text, other: Text {
    if hotel.rooms.has(one) and hotel.rooms.has(other) {
      (result.get(one) == result.get(other)) == are_joined(hotel, one, other)
    }
  }

  positions_in(spaces_of(hotel))
}

fn positions_in(spaces: [List<Text>]) -> Map<Text, Int> {
  claim every room, index in result { 0 <= index < spaces.size and spaces[index].has(room) }
  claim every space in spaces {
    every room in space { result.has(room) }
  }

  var indexes = Map<Text, Int>()
  for index, space in spaces {
    for room in space { indexes[room] = index }
  }

  indexes
}

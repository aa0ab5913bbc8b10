// What a release means for the guests, and how much of the hotel it depends on.
part of suite

// ## A released suite is private

// Whoever can walk into a released suite started in one of its party's rooms.
pub proof fn no_stranger_can_walk_in(booked: Suite, hotel: Hotel, inside: Text, start: Text) {
  require booked.is_ready(hotel), booked.rooms.has(inside), spaces.are_joined(hotel, start, inside)
  claim booked.rooms.has(start) and hotel.party(start) == booked.party

  prove spaces.is_sealed(hotel, booked.rooms.keys(), (from, to) => hotel.is_passable(from, to))
}

// A guest can unlock their own side of a door, so it takes both sides to keep two rooms apart.
pub proof fn every_door_out_is_locked_twice(booked: Suite, hotel: Hotel, room: Text, other: Text) {
  require booked.is_ready(hotel), booked.rooms.has(room), not booked.rooms.has(other)
  require hotel.has_door(room, other)
  claim hotel.side(room, other) == :locked and hotel.side(other, room) != :open
}

pub proof fn no_room_is_released_twice(one: Suite, other: Suite, hotel: Hotel) {
  require one.is_ready(hotel), other.is_ready(hotel), one.party != other.party
  claim every room in one.rooms { not other.rooms.has(room) }
}

// ## An added room gives strangers no new way in

// If the rooms that guests keep were private, then so is the whole of their new suite.
pub proof fn no_stranger_comes_with_a_room(
  wanted: Suite,
  hotel: Hotel,
  added: Set<Text>,
  inside: Text,
  start: Text,
) {
  require wanted.can_add(hotel, added)
  require every kept in wanted.rooms {
    added.has(kept) or every neighbor: Text {
      if hotel.is_passable(kept, neighbor) { wanted.rooms.has(neighbor) }
    }
  }

  require wanted.rooms.has(inside), spaces.are_joined(hotel, start, inside)
  claim wanted.rooms.has(start)

  prove spaces.is_sealed(hotel, wanted.rooms.keys(), (from, to) => hotel.is_passable(from, to))
}

// ## Only a suite's rooms and their neighbors matter

// So a handler needn't load any more than `snapshot.around` does.
pub proof fn the_neighbors_are_enough(booked: Suite, whole: Hotel, near: Hotel) {
  require agree_around(whole, near, booked.rooms)
  claim booked.is_ready(near) == booked.is_ready(whole)
  claim every holdup: Holdup {
    booked.is_held_up_by(near, holdup) == booked.is_held_up_by(whole, holdup)
  }

  prove every room: Text, neighbor: Text {
    if booked.rooms.has(room) {
      near.is_passable(room, neighbor) == whole.is_passable(room, neighbor)
        and near.is_unlocked(room, neighbor) == whole.is_unlocked(room, neighbor)
    }
  }

  same_ways_make_same_parts(booked, near, whole)
  same_ways_make_same_parts(booked, whole, near)
}

spec fn agree_around(whole: Hotel, near: Hotel, rooms: Set<Text>) -> Bool {
  every room in rooms {
    near.rooms.get(room) == whole.rooms.get(room) and every neighbor: Text {
      if whole.has_door(room, neighbor) { near.rooms.get(neighbor) == whole.rooms.get(neighbor) }
    }
  }
}

proof fn same_ways_make_same_parts(booked: Suite, one: Hotel, other: Hotel) {
  require every from: Text, to: Text {
    booked.is_way_within(one, from, to) == booked.is_way_within(other, from, to)
  }

  claim if booked.is_one_space(one) { booked.is_one_space(other) }
  claim every parts: List<List<Text>> {
    if booked.falls_into(one, parts) { booked.falls_into(other, parts) }
  }

  prove every area: List<Text> {
    spaces.is_sealed(one, area, (from, to) => booked.is_way_within(one, from, to))
      == spaces.is_sealed(other, area, (from, to) => booked.is_way_within(other, from, to))
  }
}

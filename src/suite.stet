// When a party's suite is released, and what holds it up until then.
import json { Json }
import ./hotel { Hotel }
import ./spaces

part proofs/suite

pub data Suite { party: Int, rooms: Set<Text> }

pub type Holdup =
  | occupied(TakenRoom)
  | reserved(TakenRoom)
  | dirty(DirtyRoom)
  | open_door(WayOut)      // Both sides are open.
  | unlocked_door(WayOut)  // Just one side is.
  | not_joined(Parts)

pub Holdup is Json { tag = :member("reason") }

pub data TakenRoom { room: Text, party: Int, departs_at: Moment? }
pub data DirtyRoom { room: Text }
pub data WayOut { room: Text, leads_to: Text }
pub data Parts { parts: List<List<Text>> }

// Returns everything that holds up the suite. It's released when there's nothing.
pub fn Suite.holdups(self, hotel: Hotel) -> List<Holdup> {
  claim result.is_empty() == @is_ready(hotel)
  claim @is_explained_by(hotel, result)

  var holdups = @room_holdups(hotel) + @door_holdups(hotel)
  if not @is_joined(hotel) { holdups.push(:not_joined(Parts { parts: @parts(hotel) })) }
  holdups
}

// The rule for releasing a suite.
pub spec fn Suite.is_ready(self, hotel: Hotel) -> Bool {
  @is_own_and_clean(hotel) and @is_locked_off(hotel) and @is_one_space(hotel)
}

// Each holdup is true of the room, the door or the party that it names, and none is left out.
pub spec fn Suite.is_explained_by(self, hotel: Hotel, holdups: [Holdup]) -> Bool {
  (every holdup in holdups { @is_held_up_by(hotel, holdup) })
    and (every room in @rooms { @names_state_of(hotel, room, holdups) })
    and (every room in @rooms { @names_ways_out_of(hotel, room, holdups) })
    and (@is_one_space(hotel) or any holdup in holdups { holdup is :not_joined(_) })
}

spec fn Suite.is_held_up_by(self, hotel: Hotel, holdup: Holdup) -> Bool {
  match holdup {
    :occupied(taken) => @waits_for(hotel, taken) and hotel.is_occupied(taken.room)
    :reserved(taken) => @waits_for(hotel, taken) and not hotel.is_occupied(taken.room)
    :dirty(dirty) => @rooms.has(dirty.room) and hotel.is_dirty(dirty.room)
    :open_door(way) =>
      @is_way_out(hotel, way.room, way.leads_to) and hotel.is_passable(way.room, way.leads_to)
    :unlocked_door(way) =>
      @is_way_out(hotel, way.room, way.leads_to) and not hotel.is_passable(way.room, way.leads_to)
    :not_joined(split) => split.parts.size > 1 and @falls_into(hotel, split.parts)
  }
}

spec fn Suite.waits_for(self, hotel: Hotel, taken: TakenRoom) -> Bool {
  holder = hotel.holder(taken.room) else return false
  @rooms.has(taken.room)
    and taken.party != @party
    and taken.party == holder.party
    and taken.departs_at == holder.departs_at
}

pub spec fn Suite.is_way_out(self, hotel: Hotel, room: Str, neighbor: Str) -> Bool {
  @rooms.has(room) and @leads_out(hotel, room, neighbor)
}

spec fn Suite.leads_out(self, hotel: Hotel, room: Str, neighbor: Str) -> Bool {
  not @rooms.has(neighbor) and hotel.is_unlocked(room, neighbor)
}

// Each of the suite's rooms is in one part, along with just those that it's joined to.
spec fn Suite.falls_into(self, hotel: Hotel, parts: [List<Text>]) -> Bool {
  spaces.are_apart(parts)
    and (every room in @rooms {
      any part in parts { part.has(room) }
    })
    and (every part in parts {
      part.size > 0 and every room in part { @rooms.has(room) }
    })
    and every part in parts {
      spaces.is_group(hotel, part, (from, to) => @is_way_within(hotel, from, to))
    }
}

spec fn Suite.names_state_of(self, hotel: Hotel, room: Text, holdups: [Holdup]) -> Bool {
  if hotel.is_dirty(room) and not holdups.has(:dirty(DirtyRoom { room })) { return false }
  holder = hotel.holder(room) else return false
  taken = TakenRoom { room, party: holder.party, departs_at: holder.departs_at }
  holder.party == @party or holdups.has(:occupied(taken)) or holdups.has(:reserved(taken))
}

spec fn Suite.names_ways_out_of(self, hotel: Hotel, room: Text, holdups: [Holdup]) -> Bool {
  every leads_to: Text {
    way = WayOut { room, leads_to }
    if @is_way_out(hotel, room, leads_to) {
      holdups.has(:open_door(way)) or holdups.has(:unlocked_door(way))
    }
  }
}

pub spec fn Suite.is_own_and_clean(self, hotel: Hotel) -> Bool {
  every number in @rooms {
    hotel.rooms.get(number) is some(room) and room.is_clean and room.holder?.party == @party
  }
}

fn Suite.room_holdups(self, hotel: Hotel) -> List<Holdup> {
  claim result.is_empty() == @is_own_and_clean(hotel)
  claim every holdup in result { @is_held_up_by(hotel, holdup) }
  claim every room in @rooms { @names_state_of(hotel, room, result) }

  var holdups = List<Holdup>()
  for number in @rooms {
    room = hotel.rooms.get(number) else panic("a booked room exists")
    holder = room.holder else panic("a booked room has a holder")
    if holder.party != @party {
      taken = TakenRoom { room: number, party: holder.party, departs_at: holder.departs_at }
      holdups.push(if holder.is_checked_in { :occupied(taken) } else { :reserved(taken) })
    }

    if not room.is_clean { holdups.push(:dirty(DirtyRoom { room: number })) }
  }

  holdups
}

// Each door out of the suite is locked on both sides.
pub spec fn Suite.is_locked_off(self, hotel: Hotel) -> Bool {
  every room in @rooms {
    every neighbor: Text {
      if hotel.is_unlocked(room, neighbor) { @rooms.has(neighbor) }
    }
  }
}

fn Suite.door_holdups(self, hotel: Hotel) -> List<Holdup> {
  claim result.is_empty() == @is_locked_off(hotel)
  claim every holdup in result { @is_held_up_by(hotel, holdup) }
  claim every room in @rooms { @names_ways_out_of(hotel, room, result) }

  var holdups = List<Holdup>()
  for room in @rooms {
    holdups += @ways_out_of(hotel, room).map(way => door_holdup(hotel, way))
  }

  holdups
}

// Returns the doors from this room to any outside the suite that aren't locked on both sides.
fn Suite.ways_out_of(self, hotel: Hotel, room: Text) -> List<WayOut> {
  claim every way: WayOut {
    result.has(way) == (way.room == room and @leads_out(hotel, room, way.leads_to))
  }

  outside = hotel.unlocked_neighbors(room).filter(neighbor => not @rooms.has(neighbor))
  outside.map(leads_to => WayOut { room, leads_to })
}

fn door_holdup(hotel: Hotel, way: WayOut) -> Holdup {
  if hotel.is_passable(way.room, way.leads_to) { :open_door(way) } else { :unlocked_door(way) }
}

pub fn Suite.is_way_within(self, hotel: Hotel, from: Str, to: Str) -> Bool {
  @rooms.has(from) and @rooms.has(to) and hotel.is_passable(from, to)
}

pub spec fn Suite.is_one_space(self, hotel: Hotel) -> Bool {
  spaces.are_all_linked(hotel, @rooms.keys(), (from, to) => @is_way_within(hotel, from, to))
}

fn Suite.is_joined(self, hotel: Hotel) -> Bool {
  claim result == @is_one_space(hotel)

  // A guest can tour the whole suite, entering each room by an open door from one already seen.
  claim if result {
    any tour: List<Text> {
      (every room in @rooms { tour.has(room) }) and every i in 1..tour.size {
        any j in 0..i { hotel.is_passable(tour[j], tour[i]) }
      }
    }
  }

  spaces.are_connected(hotel, @rooms, (from, to) => @is_way_within(hotel, from, to))
}

fn Suite.parts(self, hotel: Hotel) -> List<List<Text>> {
  claim @falls_into(hotel, result)
  claim result.size > 1 or @is_one_space(hotel)

  parts = spaces.groups(hotel, @rooms.keys(), (from, to) => @is_way_within(hotel, from, to))
  prove spaces.is_sealed(hotel, @rooms.keys(), (from, to) => @is_way_within(hotel, from, to))

  parts
}

// Returns true if opening the doors among `rooms` would join them all.
pub fn can_be_joined(hotel: Hotel, rooms: Set<Text>) -> Bool {
  claim if hotel.has_two_sided_doors(rooms) { result == are_connecting(hotel, rooms) }

  spaces.are_connected(hotel, rooms, (from, to) => rooms.has(from) and rooms.has(to))
}

pub spec fn are_connecting(hotel: Hotel, rooms: Set<Text>) -> Bool {
  spaces.are_all_linked(hotel, rooms.keys(), (from, to) => rooms.has(from) and rooms.has(to))
}

// ## Adding rooms after check-in

// This isn't a `Holdup`, since the others can't apply. Another party's stay has already been
// refused as an overlap, and guests join their own rooms. So the refusal has just these two to put
// into words, and it says the same of a door whether one side is open or both.
pub type Obstacle = dirty(DirtyRoom) | unlocked(WayOut)

// Returns what keeps guests out of the lowest of these rooms that isn't ready, if there is one.
pub fn Suite.first_obstacle(self, hotel: Hotel, added: Set<Text>) -> Obstacle? {
  claim (result is none) == @can_add(hotel, added)
  claim if result is some(obstacle) { @is_stopped_by(hotel, added, obstacle) }

  rooms = added.keys().sorted()
  for at, room in rooms {
    invariant every passed in rooms[..at] { @is_fit_to_add(hotel, passed) }

    found = hotel.rooms.get(room) else panic("an added room exists")
    if not found.is_clean { return :dirty(DirtyRoom { room }) }
    if @ways_out_of(hotel, room).first() is some(way) { return :unlocked(way) }
  }

  none
}

// The rule for releasing a suite, for just these of its rooms. The guests join them up themselves.
pub spec fn Suite.can_add(self, hotel: Hotel, added: Set<Text>) -> Bool {
  every room in added { @is_fit_to_add(hotel, room) }
}

spec fn Suite.is_fit_to_add(self, hotel: Hotel, room: Text) -> Bool {
  hotel.rooms.get(room)?.is_clean == true and every neighbor: Text {
    if hotel.is_unlocked(room, neighbor) { @rooms.has(neighbor) }
  }
}

spec fn Suite.is_stopped_by(self, hotel: Hotel, added: Set<Text>, obstacle: Obstacle) -> Bool {
  match obstacle {
    :dirty(dirty) => added.has(dirty.room) and hotel.is_dirty(dirty.room)
    :unlocked(way) => added.has(way.room) and @leads_out(hotel, way.room, way.leads_to)
  }
}

// Finds connecting rooms that are free for a whole stay.
import json { Json }
import ./hotel { Hotel, Turn }
import ./period { Period }
import ./spaces
import ./suite

part proofs/vacancies

// `among` is a whole group of free rooms that connect, and `rooms` is as many as were asked for.
pub data Offer is Json { rooms: List<Text>, among: List<Text> }

// Returns the rooms in which no stay overlaps the one that's asked for.
pub fn free_rooms(hotel: Hotel, turns: [Turn], asked: Period) -> Set<Text> {
  claim every room: Text {
    result.has(room)
      == (hotel.rooms.has(room) and every turn in turns {
        if turn.room == room { not asked.overlaps(period.of(turn.booker)) }
      })
  }

  in_the_way = turns.filter(turn => asked.overlaps(period.of(turn.booker)))
  Set.of(hotel.rooms.keys()).difference(Set.of(in_the_way.map(turn => turn.room)))
}

// Returns an offer from each group of free rooms that's large enough. The smallest comes first,
// which saves long suites for large parties.
pub fn offers(hotel: Hotel, free: Set<Text>, size: Int) -> List<Offer> {
  require size >= 1
  claim every offer in result { offer.is_valid(hotel, free, size) }
  claim every later in 0..result.size {
    every earlier in 0..later { result[earlier].among.size <= result[later].among.size }
  }

  claim every room in free {
    any group: List<Text> {
      group.has(room)
        and is_free_group(hotel, free, group)
        and (group.size < size or any offer in result { offer.among == group })
    }
  }

  large = free_groups(hotel, free).filter(group => group.size >= size)
  var offered = large.map(group => offer_from(hotel, free, group, size))
  offered.sort_by(offer => (offer.among.size, offer.among[0][..]))
  offered
}

spec fn Offer.is_valid(self, hotel: Hotel, free: Set<Text>, size: Int) -> Bool {
  is_free_group(hotel, free, @among)
    and @rooms.size == size
    and @rooms.all_distinct(room => room)
    and (every room in @rooms { free.has(room) and @among.has(room) })
    and spaces.are_all_linked(hotel, @rooms, (from, to) => @rooms.has(from) and @rooms.has(to))
}

fn is_free_way(hotel: Hotel, free: Set<Text>, from: Str, to: Str) -> Bool {
  free.has(from) and free.has(to) and hotel.has_door(from, to) and hotel.has_door(to, from)
}

spec fn is_free_group(hotel: Hotel, free: Set<Text>, group: [Text]) -> Bool {
  spaces.is_group(hotel, group, (from, to) => is_free_way(hotel, free, from, to))
    and group.all_distinct(room => room)
    and every room in group { free.has(room) }
}

fn free_groups(hotel: Hotel, free: Set<Text>) -> List<List<Text>> {
  claim every group in result { is_free_group(hotel, free, group) }
  claim every room in free {
    any group in result { group.has(room) }
  }

  prove spaces.is_sealed(hotel, free.keys(), (from, to) => is_free_way(hotel, free, from, to))
  spaces.groups(hotel, free.keys(), (from, to) => is_free_way(hotel, free, from, to))
}

fn offer_from(hotel: Hotel, free: Set<Text>, among: List<Text>, size: Int) -> Offer {
  proved require 1 <= size <= among.size, is_free_group(hotel, free, among)
  claim result.among == among and result.is_valid(hotel, free, size)

  tour = choose(hotel, free, among, size)
  spec unsorted = tour
  rooms = tour.sorted()
  proof a_tour_connects(hotel, free, unsorted, rooms)
  Offer { rooms, among }
}

// Starts with the group's lowest room, and keeps adding the lowest that has a door to one already
// chosen.
fn choose(hotel: Hotel, free: Set<Text>, group: List<Text>, size: Int) -> List<Text> {
  proved require 1 <= size <= group.size, is_free_group(hotel, free, group)
  claim result.size == size and result.all_distinct(room => room) and is_tour(hotel, free, result)
  claim every room in result { group.has(room) }

  var chosen = List<Text>(), seen = Set<Text>.of([group[0]]), next_door = copy seen
  while chosen.size < size {
    invariant chosen.size <= size and chosen.all_distinct(room => room)
    invariant is_tour(hotel, free, chosen)
    invariant seen.has(group[0]) and every room in seen { group.has(room) }
    invariant every room: Text { seen.has(room) == (chosen.has(room) or next_door.has(room)) }
    invariant every room in next_door {
      not chosen.has(room)
        and if chosen.is_empty() {
          room == group[0]
        } else {
          any from in chosen { is_free_way(hotel, free, from, room) }
        }
    }

    invariant every from in chosen {
      every to: Text {
        if is_free_way(hotel, free, from, to) { seen.has(to) }
      }
    }

    prove not next_door.is_empty() by { a_group_has_more(hotel, free, group, chosen) }
    lowest = next_door.keys().min() else panic("the group has enough rooms")
    next_door.swap_remove(lowest)
    found = free_neighbors(hotel, free, lowest).filter(neighbor => not seen.has(neighbor))
    seen.extend(found)
    next_door.extend(found)
    chosen.push(lowest)
  }

  chosen
}

fn free_neighbors(hotel: Hotel, free: Set<Text>, room: Str) -> List<Text> {
  claim every neighbor: Text {
    result.has(neighbor) == is_free_way(hotel, free, room, neighbor)
  }

  found = hotel.rooms.get(room) else return []
  found.doors.keys().filter(neighbor => is_free_way(hotel, free, room, neighbor))
}

// What an offer means for the desk.
part of vacancies

// ## An offer's rooms connect

// Each room is entered by a door from one that's been seen.
spec fn is_tour(hotel: Hotel, free: Set<Text>, tour: [Text]) -> Bool {
  every i in 1..tour.size {
    any j in 0..i { is_free_way(hotel, free, tour[j], tour[i]) }
  }
}

proof fn a_tour_connects(hotel: Hotel, free: Set<Text>, tour: List<Text>, rooms: List<Text>) {
  require is_tour(hotel, free, tour), every room: Text { rooms.has(room) == tour.has(room) }
  claim spaces.are_all_linked(hotel, rooms, (from, to) => rooms.has(from) and rooms.has(to))

  prove every area: List<Text> {
    if spaces.is_sealed(hotel, area, (from, to) => rooms.has(from) and rooms.has(to)) {
      every i in 0..tour.size { area.has(tour[i]) == area.has(tour[0]) }
    }
  } by {
    a_tour_stays_on_one_side(hotel, free, tour, rooms, area, tour.size)
  }
}

proof fn a_tour_stays_on_one_side(
  hotel: Hotel,
  free: Set<Text>,
  tour: List<Text>,
  rooms: List<Text>,
  area: List<Text>,
  seen: Int,
) {
  require is_tour(hotel, free, tour), every room in tour { rooms.has(room) }
  require spaces.is_sealed(hotel, area, (from, to) => rooms.has(from) and rooms.has(to))
  require 0 <= seen <= tour.size
  claim every i in 0..seen { area.has(tour[i]) == area.has(tour[0]) }

  if seen > 0 {
    a_tour_stays_on_one_side(hotel, free, tour, rooms, area, seen - 1)
  }
}

// ## No suite is missed

// If any free rooms connect, there's an offer of that many from among their group.
pub proof fn any_free_suite_gives_an_offer(
  hotel: Hotel,
  free: Set<Text>,
  rooms: Set<Text>,
  offered: List<Offer>,
) {
  require rooms.size >= 1, free.has_all(rooms), suite.are_connecting(hotel, rooms)
  require hotel.has_two_sided_doors(rooms), offered == offers(hotel, free, rooms.size)
  claim any offer in offered {
    every room in rooms { offer.among.has(room) }
  }

  prove every group: List<Text> {
    if is_free_group(hotel, free, group) and group.has(rooms.key_at(0)) {
      group.size >= rooms.size and every room in rooms { group.has(room) }
    }
  } by {
    a_suite_is_in_one_group(hotel, free, rooms, group)
  }
}

proof fn a_suite_is_in_one_group(
  hotel: Hotel,
  free: Set<Text>,
  rooms: Set<Text>,
  group: List<Text>,
) {
  require rooms.size >= 1, free.has_all(rooms), suite.are_connecting(hotel, rooms)
  require hotel.has_two_sided_doors(rooms)
  require is_free_group(hotel, free, group), group.has(rooms.key_at(0))
  claim group.size >= rooms.size and every room in rooms { group.has(room) }

  prove spaces.is_sealed(hotel, group, (from, to) => rooms.has(from) and rooms.has(to))

  pigeonhole(rooms.keys(), room => room, group)
}

// So choosing never runs out of rooms that are next door.
proof fn a_group_has_more(hotel: Hotel, free: Set<Text>, group: List<Text>, chosen: List<Text>) {
  require is_free_group(hotel, free, group), chosen.size < group.size
  claim not chosen.has(group[0]) or any from in chosen {
    any to: Text { is_free_way(hotel, free, from, to) and not chosen.has(to) }
  }

  if chosen.has(group[0])
      and spaces.is_sealed(hotel, chosen, (from, to) => is_free_way(hotel, free, from, to)) {
    pigeonhole(group, room => room, chosen)
  }
}

// Which rooms are due out, so that housekeepers can see a turnover coming.
import json { Json }
import ./hotel { Hotel }

// The party that would hold a room after its check-out, and the rooms that must be ready together.
pub data Next { party: Int, arrives_at: Moment, rooms: List<Text> }

// All of a suite's rooms may have the same `next`, so they share it.
pub data Departure is Json {
  room: Text,
  party: Int,
  departs_at: Moment,
  housekeeper: Int?,
  next: Frozen<Next>?,
}

// Returns each room whose guests are due to leave by `until`, in the order that they're needed.
pub fn due_out(hotel: Hotel, next_in: Map<Text, Frozen<Next>>, until: Moment) -> List<Departure> {
  claim every listed in result { listed.is_due(hotel, next_in, until) }
  claim every room: Text {
    if hotel.is_occupied(room) and hotel.holder(room)?.departs_at is some(end) and end <= until {
      any listed in result { listed.room == room }
    }
  }

  claim every later in 0..result.size {
    every earlier in 0..later { may_precede(result[earlier], result[later]) }
  }

  var departures = hotel.rooms.keys().filter_map(room => {
    holder = try hotel.holder(room)
    departs_at = try holder.departs_at
    if not holder.is_checked_in or departs_at > until { return none }
    housekeeper = hotel.rooms.get(room)?.housekeeper
    Departure { room, party: holder.party, departs_at, housekeeper, next: next_in.get(room) }
  })

  departures.sort_by(departure => departure.rank())
  departures
}

fn Departure.rank(self) -> (Int, Moment, Moment, Str) {
  match @next {
    some(next) => (0, next.arrives_at, @departs_at, @room)
    none => (1, Moment.epoch(), @departs_at, @room)
  }
}

spec fn Departure.is_due(
  self,
  hotel: Hotel,
  next_in: Map<Text, Frozen<Next>>,
  until: Moment,
) -> Bool {
  room = hotel.rooms.get(@room) else return false
  holder = room.holder else return false
  holder.is_checked_in
    and @party == holder.party
    and holder.departs_at == @departs_at
    and @departs_at <= until
    and @housekeeper == room.housekeeper
    and @next == next_in.get(@room)
}

spec fn may_precede(earlier: Departure, later: Departure) -> Bool {
  if earlier.next?.arrives_at != later.next?.arrives_at {
    first = earlier.next else return false
    return if later.next is some(second) { first.arrives_at < second.arrives_at }
  }

  earlier.departs_at < later.departs_at
    or (earlier.departs_at == later.departs_at and earlier.room <= later.room)
}

// A slow, plain model of what the service should say and do, written from SPEC.md, README.md and
// NOTES.md. It calls none of the program's code, and sends no request.
import json

// The times are hours of one day.
pub data Guests { id: Int, rooms: Set<Text>, hour: Int, end: Int?, is_in: Bool = false }

pub fn time_at(hour: Int) -> Text { "2027-03-01T{hour}:00:00.000Z" }

pub const admin_id = 1

pub data Model {
  housekeepers: Map<Text, Int?> = Map(),  // This has every room.
  clean_rooms: Set<Text> = Set(),
  open_sides: Map<(Text, Text), Bool> = Map(),  // This has both sides of every door.
  parties: List<Guests> = [],
  claimants: Map<(Text, Text), Int> = Map(),  // The account that has claimed a side.

  // The sides that guests could have moved since they were last reported, whatever is recorded.
  doubtful_sides: Set<(Text, Text)> = Set(),
}

pub fn Model.rooms(self) -> List<Text> { @housekeepers.keys().sorted() }

pub fn Model.has_door(self, room: Text, neighbor: Text) -> Bool {
  @open_sides.has((room, neighbor))
}

fn Model.is_open(self, room: Text, neighbor: Text) -> Bool {
  @open_sides.get((room, neighbor)) == true and @open_sides.get((neighbor, room)) == true
}

// Splits the rooms into sorted parts, by merging the parts on both sides of each link.
fn split(rooms: [Text], is_link: fn(Text, Text) -> Bool) -> List<List<Text>> {
  var parts = List<List<Text>>()
  for room in rooms {
    var merged: List<Text> = [room]
    for part in parts {
      if part.any(other => is_link(room, other)) { merged.extend(part) }
    }

    parts.retain(part => not merged.has(part[0]))
    parts.push(merged.sorted())
  }

  parts.sorted()
}

pub fn Model.spaces_among(self, rooms: [Text]) -> List<List<Text>> {
  split(rooms, (room, neighbor) => @is_open(room, neighbor))
}

pub fn Model.is_suite(self, rooms: Set<Text>) -> Bool {
  rooms.all(room => @housekeepers.has(room))
    and split(rooms.keys(), (room, neighbor) => @has_door(room, neighbor)).size == 1
}

pub fn Model.by_arrival(self) -> List<Guests> {
  @parties.sorted_by(party => (party.hour, party.id))
}

fn Model.without(self, party: Guests) -> List<Guests> {
  @parties.filter(other => other.id != party.id)
}

pub fn Model.holder(self, room: Text) -> Guests? {
  line = @by_arrival().filter(party => party.rooms.has(room))
  line.first_where(party => party.is_in) else line.first()
}

fn Model.is_occupied(self, room: Text) -> Bool { @holder(room)?.is_in == true }

fn Guests.stays_at(self, hour: Int) -> Bool { (@is_in or @hour <= hour) and hour < (@end else 24) }

// Returns the other parties whose stays in the room share an hour with this one, earliest first.
pub fn Model.in_the_way(self, party: Guests, room: Text) -> List<Guests> {
  hours = List.filled_by(24, hour => hour).filter(hour => party.stays_at(hour))
  others = @by_arrival().filter(other => {
    other.id != party.id and other.rooms.has(room) and hours.any(hour => other.stays_at(hour))
  })

  others.filter(other => other.is_in) + others.filter(other => not other.is_in)
}

// Returns true if guests may have left either side open, of a door from `room` out of the suite.
pub fn Model.has_doubtful_way_out(self, room: Text, suite: Set<Text>) -> Bool {
  @doubtful_sides.any(((near, far)) => {
    (near == room and not suite.has(far)) or (far == room and not suite.has(near))
  })
}

// Returns each holdup as JSON.
pub fn Model.holdups(self, party: Guests) -> List<Text> {
  var holdups = List<Text>()
  if party.is_in { return holdups }
  for room in party.rooms {
    if @holder(room) is some(holder) and holder.id != party.id {
      reason = if holder.is_in { "occupied" } else { "reserved" }
      var taken = json.object().put("reason", reason).put("room", room).put("party", holder.id)
      if holder.end is some(end) { taken = taken.put("departs_at", time_at(end)) }
      holdups.push(taken.finish())
    }

    if not @clean_rooms.has(room) {
      holdups.push(json.object().put("reason", "dirty").put("room", room).finish())
    }

    for neighbor in @rooms() {
      sides = [(room, neighbor), (neighbor, room)]
      open_count = sides.count(side => @open_sides.get(side) == true)
      if party.rooms.has(neighbor) or open_count == 0 { continue }
      holdups.push(
        json.object()
          .put("reason", if open_count == 2 { "open_door" } else { "unlocked_door" })
          .put("room", room)
          .put("leads_to", neighbor)
          .finish()
      )
    }
  }

  parts = @spaces_among(party.rooms.keys())
  if parts.size > 1 {
    holdups.push(json.object().put("reason", "not_joined").put("parts", parts).finish())
  }

  holdups
}

pub fn Model.status(self, party: Guests) -> Text {
  if party.is_in { return "checked_in" }
  if @holdups(party).is_empty() { "released" } else { "held_up" }
}

// ## Finding rooms

pub data Offer is json.Json { rooms: List<Text>, among: List<Text> }

pub fn Model.offers(self, size: Int, hour: Int, end: Int) -> List<Offer> {
  asking = Guests { id: 0, rooms: Set(), hour, end }
  @offers_among(@rooms().filter(room => @in_the_way(asking, room).is_empty()), size)
}

pub fn Model.offers_among(self, free: [Text], size: Int) -> List<Offer> {
  var offers = List<Offer>()
  for among in split(free, (room, neighbor) => @has_door(room, neighbor)) {
    if among.size < size { continue }
    var rooms: List<Text> = [among[0]]
    while rooms.size < size {
      next_door = among.filter(room => rooms.any(chosen => @has_door(room, chosen)))
      rooms.push(next_door.filter(room => not rooms.has(room))[0])
    }

    offers.push(Offer { rooms: rooms.sorted(), among })
  }

  offers.sorted_by(offer => offer.among.size)
}

// ## Rooms due out

pub data Next { party: Int, arrives_at: Text, rooms: List<Text> }
pub data Departure { room: Text, party: Int, departs_at: Text, housekeeper: Int?, next: Next? }
pub Departure is json.Json

pub fn Model.departures(self, until: Int) -> List<Departure> {
  var departures = List<Departure>()
  for party in @parties {
    end = party.end else continue
    if not party.is_in or end > until { continue }
    afterward = Model { ..self, parties: @without(party) }
    for room in party.rooms {
      next = afterward.holder(room).map(due => {
        Next { party: due.id, arrives_at: time_at(due.hour), rooms: due.rooms.keys().sorted() }
      })

      housekeeper = @housekeepers.get(room) else panic("a booked room exists")
      departures.push(Departure {
        room,
        party: party.id,
        departs_at: time_at(end),
        housekeeper,
        next,
      })
    }
  }

  departures.sorted_by(due => (due.next?.arrives_at else "never", due.departs_at, due.room))
}

// ## Jobs

// The cases of these two are in the order that they're listed in.
pub type Kind = urgent | arrival | routine
pub type Action = lock | clean | open

pub data Purpose { kind: Kind, arrives_at: Text = "", party: Int = 0 }
pub data Job { action: Action, room: Text, door_to: Text?, housekeeper: Int?, purpose: Purpose }
pub Job is json.Json

pub fn Job.place(self) -> (Int, Text, Int, Int) {
  (Int(@purpose.kind), @purpose.arrives_at, @purpose.party, Int(@action))
}

// This looks through all of the bookings, where the program only looks at each room's holder.
fn Model.first_to_wait(self, is_waiting: fn(Set<Text>) -> Bool) -> Purpose {
  line = @by_arrival()
  party = line.first_where(guests => is_waiting(guests.rooms))
    else return Purpose { kind: :routine }
  Purpose { kind: :arrival, arrives_at: time_at(party.hour), party: party.id }
}

fn Model.is_exposed(self, id: Int) -> Bool {
  @open_sides.keys().any(((room, neighbor)) => {
    @is_open(room, neighbor) and @holder(room)?.id == id and @holder(neighbor)?.id != id
  })
}

fn Model.door_job(self, room: Text, neighbor: Text) -> (Action, Purpose)? {
  is_side_open = try @open_sides.get((room, neighbor))
  if @holder(room) == @holder(neighbor) {
    party = try @holder(room)
    if is_side_open or party.is_in or @is_exposed(party.id) { return none }
    if @spaces_among(@rooms()).any(space => space.has(room) and space.has(neighbor)) { return none }
    return (:open, @first_to_wait(rooms => rooms.has(room) and rooms.has(neighbor)))
  }

  if not is_side_open { return none }
  if @is_occupied(room) or @is_occupied(neighbor) { return (:lock, Purpose { kind: :urgent }) }
  (:lock, @first_to_wait(rooms => rooms.has(room) != rooms.has(neighbor)))
}

// Returns the jobs in no particular order.
pub fn Model.jobs(self) -> List<Job> {
  var jobs = List<Job>()
  for room, housekeeper in @housekeepers {
    if not @clean_rooms.has(room) and not @is_occupied(room) {
      purpose = @first_to_wait(rooms => rooms.has(room))
      jobs.push(Job { action: :clean, room, door_to: none, housekeeper, purpose })
    }

    for door_to in @rooms() {
      (action, purpose) = @door_job(room, door_to) else continue
      jobs.push(Job { action, room, door_to, housekeeper, purpose })
    }
  }

  jobs
}

pub fn sides_to_open(jobs: [Job]) -> List<(Text, Text)> {
  jobs.filter(job => job.action == :open).filter_map(job => (job.room, try job.door_to))
}

pub fn Model.own_jobs(self, account: Int) -> List<Job> {
  unassigned = @jobs().filter(job => job.housekeeper is none)
  unassigned.filter(job => job.purpose.kind == :urgent)
    + @jobs().filter(job => job.housekeeper == account)
}

// ## Changes
// Each of these returns what the service should answer, and makes the change unless it's refused.

// A refusal's code, and the start of its message, are only compared if they're given.
pub data Answer { status: Int, code: Text? = none, message_start: Text? = none }

const done = Answer { status: 204 }
const bad_request = Answer { status: 400 }
const not_found = Answer { status: 404 }

fn conflict(code: Text? = none, message_start: Text? = none) -> Answer {
  Answer { status: 409, code, message_start }
}

pub fn Model.put_room(edit self, room: Text, housekeeper: Int?) -> Answer {
  @housekeepers[room] = housekeeper
  done
}

pub fn Model.remove_room(edit self, room: Text) -> Answer {
  if not @housekeepers.has(room) { return not_found }
  if @rooms().any(other => @has_door(room, other)) { return conflict() }
  if @parties.any(party => party.rooms.has(room)) { return conflict() }
  @housekeepers.swap_remove(room)
  @clean_rooms.swap_remove(room)
  done
}

pub fn Model.report_cleaning(edit self, room: Text, is_clean: Bool) -> Answer {
  if not @housekeepers.has(room) { return not_found }
  @clean_rooms.swap_remove(room)
  if is_clean { @clean_rooms.put(room) }
  done
}

pub fn Model.add_door(edit self, room: Text, neighbor: Text, is_open: Bool) -> Answer {
  if not @housekeepers.has(room) { return not_found }
  if room == neighbor or not @housekeepers.has(neighbor) { return bad_request }
  if @has_door(room, neighbor) { return conflict() }
  @open_sides[(room, neighbor)] = is_open
  @open_sides[(neighbor, room)] = is_open
  @let_guests_use_their_doors()
  done
}

pub fn Model.remove_door(edit self, room: Text, neighbor: Text) -> Answer {
  if not @has_door(room, neighbor) { return not_found }
  if @parties.any(party => party.rooms.has(room) and party.rooms.has(neighbor)) {
    return conflict()
  }

  @open_sides.retain((side, _) => side != (room, neighbor) and side != (neighbor, room))
  @doubtful_sides.retain(side => side != (room, neighbor) and side != (neighbor, room))
  done
}

pub fn Model.report_side(
  edit self,
  room: Text,
  neighbor: Text,
  is_open: Bool,
  account: Int,
) -> Answer {
  if not @has_door(room, neighbor) { return not_found }
  @open_sides[(room, neighbor)] = is_open
  @doubtful_sides.swap_remove((room, neighbor))
  @let_guests_use_their_doors()
  if account == admin_id or @claimants.get((room, neighbor)) == account {
    _ = @claimants.swap_remove((room, neighbor))
  }

  done
}

pub fn Model.claim_side(edit self, room: Text, neighbor: Text, account: Int) -> Answer {
  if not @has_door(room, neighbor) { return not_found }
  if not sides_to_open(@jobs()).has((room, neighbor)) { return conflict("job_withdrawn") }
  if @claimants.get((room, neighbor)) is some(claimant) and claimant != account {
    return conflict("door_claimed")
  }

  @claimants[(room, neighbor)] = account
  done
}

// Only the service can say which id a new party gets. It's judged as the last to be entered.
pub fn Model.book(edit self, id: Int, rooms: Set<Text>, hour: Int, end: Int) -> Answer {
  party = Guests { id: Int.max_value(), rooms, hour, end }
  if not @is_suite(rooms) { return bad_request }
  if @clash(party) is some(clash) { return room_booked(clash) }
  if @breaks_a_claim(@parties + [party]) { return conflict("door_claimed") }
  @parties.push(Guests { ..party, id })
  Answer { status: 201 }
}

pub fn Model.rebook(edit self, party: Guests, changed: Guests, gives_up: [Text]) -> Answer {
  rebooked = @without(party) + [changed]
  (added, left) = (changed.rooms.difference(party.rooms), party.rooms.difference(changed.rooms))
  if not @is_suite(changed.rooms) { return bad_request }
  if party.is_in and added == changed.rooms { return conflict("checked_in") }
  if party.is_in and left.difference(Set.of(gives_up)).keys().min() is some(lowest) {
    return conflict("room_in_use", "guests are in room {lowest},")
  }

  if @clash(changed) is some(clash) { return room_booked(clash) }
  if party.is_in and not added.all(room => @is_fit_to_add(room, changed.rooms)) {
    return conflict("not_released")
  }

  if @breaks_a_claim(rebooked) { return conflict("door_claimed") }
  @parties = rebooked
  if party.is_in {
    @clean_rooms = @clean_rooms.difference(added).difference(left)
    for room in left { @leave(party, room) }
    @let_guests_use_their_doors()
  }

  done
}

pub fn Model.cancel(edit self, party: Guests) -> Answer {
  if party.is_in { return conflict("checked_in") }
  if @breaks_a_claim(@without(party)) { return conflict("door_claimed") }
  @parties = @without(party)
  done
}

pub fn Model.check_in(edit self, party: Guests) -> Answer {
  if @status(party) != "released" { return conflict() }
  @clean_rooms = @clean_rooms.difference(party.rooms)
  @parties = @without(party) + [Guests { ..party, is_in: true }]
  @let_guests_use_their_doors()
  done
}

pub fn Model.check_out(edit self, party: Guests) -> Answer {
  if not party.is_in { return conflict("not_checked_in") }
  if @breaks_a_claim(@without(party)) { return conflict("door_claimed") }
  @clean_rooms = @clean_rooms.difference(party.rooms)
  for room in party.rooms { @leave(party, room) }
  @parties = @without(party)
  done
}

// Returns the lowest room that the party can't have, and the id of the earliest that's in its way.
fn Model.clash(self, party: Guests) -> (Text, Int)? {
  rooms = @rooms().filter(room => party.rooms.has(room))
  rooms.filter_map(room => (room, (try @in_the_way(party, room).first()).id)).first()
}

fn room_booked(clash: (Text, Int)) -> Answer {
  conflict("room_booked", "room {clash.0} is booked by party {clash.1} ")
}

// Returns true if these bookings would cost a party a room while one of its doors is claimed.
fn Model.breaks_a_claim(self, parties: List<Guests>) -> Bool {
  changed = Model { ..self, parties }
  @claimants.keys().any(((claimed, _)) => {
    id = @holder(claimed)?.id
    @rooms().any(room => @holder(room)?.id == id and changed.holder(room)?.id != id)
  })
}

// Returns true if guests who want these rooms can be let into that one.
fn Model.is_fit_to_add(self, room: Text, wanted: Set<Text>) -> Bool {
  @clean_rooms.has(room) and not @open_sides.any((side, is_open) => {
    is_open and [side, (side.1, side.0)].any(((near, far)) => near == room and not wanted.has(far))
  })
}

// Records both sides of each door between the room and another of these guests' as open.
fn Model.leave(edit self, party: Guests, room: Text) {
  for other in party.rooms {
    if not @has_door(room, other) { continue }
    @open_sides[(room, other)] = true
    @open_sides[(other, room)] = true
  }
}

// Guests can open any door between their own rooms, at any moment, and tell nobody.
fn Model.let_guests_use_their_doors(edit self) {
  for party in @parties.filter(party => party.is_in) {
    for side in @open_sides.keys() {
      if party.rooms.has(side.0) and party.rooms.has(side.1) { @doubtful_sides.put(side) }
    }
  }
}

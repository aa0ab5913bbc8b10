// Which rooms to clean and which doors to lock or open, and in what order. Jobs aren't stored.
// They're worked out from the hotel as it is, so a report or a rebooking can't leave one behind.
import json { Json }
import ./hotel { Booker, Hotel, Room }
import ./spaces
import ./suite { Suite }

part proofs/jobs

// One arrival's jobs are listed in this order.
pub type Action = lock | clean | open

pub type Purpose =
  | urgent            // A door out of a suite that has guests in it is open, on either side.
  | arrival(Arrival)  // This party's suite is waiting for the job.
  | routine           // No suite is waiting for it.

pub Purpose is Json { tag = :member("kind") }

pub data Arrival { party: Int, arrives_at: Moment }

// A job is done inside one room, so each side of a door has a job of its own.
pub data Job { action: Action, room: Text, door_to: Text?, housekeeper: Int?, purpose: Purpose }
pub Job is Json

// Returns every job that can be done now, in the order to do them.
pub fn plan(hotel: Hotel) -> List<Job> {
  claim every job: Job { result.has(job) == job.is_due(hotel) }
  claim every job in result { job.is_safe(hotel) }
  claim is_in_order(result)

  var jobs = locking_jobs(hotel) + cleaning_jobs(hotel) + opening_jobs(hotel)
  jobs.sort_by(job => job.rank())
  jobs
}

// Returns the jobs in one account's rooms, and the urgent ones in rooms that have no housekeeper.
pub fn plan_for(hotel: Hotel, account: Int) -> List<Job> {
  claim every job: Job {
    result.has(job)
      == (job.is_due(hotel) and match job.housekeeper {
        some(housekeeper) => housekeeper == account
        none => job.purpose == :urgent
      })
  }

  claim is_in_order(result)

  plan(hotel).filter(job => {
    job.housekeeper == account or (job.housekeeper is none and job.purpose == :urgent)
  })
}

// Returns true if the job to open this side is listed.
pub fn says_to_open(hotel: Hotel, room: Text, neighbor: Text) -> Bool {
  claim result
    == (hotel.holder(room) is some(holder)
      and needs_opening(hotel, room, neighbor, arrival_of(holder)))

  jobs = plan(hotel)
  proof when_to_open(hotel, jobs, room, neighbor)
  jobs.any(job => job.action == :open and job.room == room and job.door_to == neighbor)
}

spec fn Job.is_due(self, hotel: Hotel) -> Bool {
  room = hotel.rooms.get(@room) else return false
  @housekeeper == room.housekeeper and match (@action, @door_to) {
    (:clean, none) => needs_cleaning(room, @purpose)
    (:lock, some(neighbor)) => needs_locking(hotel, @room, neighbor, @purpose)
    (:open, some(neighbor)) => needs_opening(hotel, @room, neighbor, @purpose)
    else => false
  }
}

spec fn is_in_order(jobs: [Job]) -> Bool {
  every later in 0..jobs.size {
    every earlier in 0..later { may_precede(jobs[earlier], jobs[later]) }
  }
}

spec fn may_precede(earlier: Job, later: Job) -> Bool {
  if earlier.purpose == later.purpose {
    return (earlier.action, later.action) is (:lock, _) | (:clean, :clean) | (_, :open)
  }

  match later.purpose {
    :urgent => false
    :arrival(arrival) => earlier.purpose.is_in_time_for(arrival.party, arrival.arrives_at)
    :routine => true
  }
}

fn Job.rank(self) -> (Int, Moment, Int, Int) {
  match @purpose {
    :urgent => (0, Moment.epoch(), 0, Int(@action))
    :arrival(arrival) => (1, arrival.arrives_at, arrival.party, Int(@action))
    :routine => (2, Moment.epoch(), 0, Int(@action))
  }
}

fn arrival_of(holder: Booker) -> Purpose {
  :arrival(Arrival { party: holder.party, arrives_at: holder.arrives_at })
}

spec fn Purpose.names(self, holder: Booker?) -> Bool {
  self is :arrival(arrival)
    and holder?.party == arrival.party
    and holder?.arrives_at == arrival.arrives_at
}

// A job with this purpose is listed no later than that arrival's own.
spec fn Purpose.is_in_time_for(self, party: Int, arrives_at: Moment) -> Bool {
  match self {
    :urgent => true
    :arrival(arrival) => arrival.arrives_at < arrives_at
      or (arrival.arrives_at == arrives_at and arrival.party <= party)
    :routine => false
  }
}

// ## Cleaning

spec fn needs_cleaning(room: Room, purpose: Purpose) -> Bool {
  not room.is_clean and match room.holder {
    some(holder) => not holder.is_checked_in and purpose.names(holder)
    none => purpose == :routine
  }
}

// A room is turned over once its guests have left.
fn cleaning_jobs(hotel: Hotel) -> List<Job> {
  claim every job in result { job.is_due(hotel) }
  claim every job: Job {
    if job.action == :clean and job.is_due(hotel) { result.has(job) }
  }

  var jobs = List<Job>()
  for number, room in hotel.rooms {
    invariant every job: Job {
      if job.action == :clean and job.is_due(hotel) and not _rest.has(job.room) { jobs.has(job) }
    }

    if room.is_clean or room.holder?.is_checked_in == true { continue }
    purpose = room.holder.map(holder => arrival_of(holder)) else :routine
    jobs.push(Job {
      action: :clean,
      room: number,
      door_to: none,
      housekeeper: room.housekeeper,
      purpose,
    })
  }

  jobs
}

// ## Locking

spec fn needs_locking(hotel: Hotel, room: Text, neighbor: Text, purpose: Purpose) -> Bool {
  hotel.side(room, neighbor) == :open
    and hotel.party(room) != hotel.party(neighbor)
    and is_purpose_of_locking(hotel, room, neighbor, purpose)
}

spec fn is_purpose_of_locking(hotel: Hotel, room: Str, neighbor: Str, purpose: Purpose) -> Bool {
  if hotel.is_occupied(room) or hotel.is_occupied(neighbor) { return purpose == :urgent }
  (near, far) = (hotel.holder(room), hotel.holder(neighbor))
  (purpose.names(near) or purpose.names(far))
    and (if near is some(holder) { purpose.is_in_time_for(holder.party, holder.arrives_at) })
    and (if far is some(holder) { purpose.is_in_time_for(holder.party, holder.arrives_at) })
}

// A door that leads out of a party's rooms is locked on both sides.
fn locking_jobs(hotel: Hotel) -> List<Job> {
  claim every job in result { job.is_due(hotel) }
  claim every job: Job {
    if job.action == :lock and job.is_due(hotel) { result.has(job) }
  }

  var jobs = List<Job>()
  for number, room in hotel.rooms {
    invariant every job: Job {
      if job.action == :lock and job.is_due(hotel) and not _rest.has(job.room) { jobs.has(job) }
    }

    for door_to, position in room.doors {
      invariant every job: Job {
        if job.action == :lock and job.is_due(hotel) and job.room == number {
          jobs.has(job) or (job.door_to is some(neighbor) and _rest.has(neighbor))
        }
      }

      if position == :locked or hotel.party(number) == hotel.party(door_to) { continue }
      purpose = purpose_of_locking(hotel, number, door_to)
      jobs.push(Job {
        action: :lock,
        room: number,
        door_to,
        housekeeper: room.housekeeper,
        purpose,
      })
    }
  }

  jobs
}

fn purpose_of_locking(hotel: Hotel, room: Str, neighbor: Str) -> Purpose {
  claim if hotel.party(room) != hotel.party(neighbor) {
    is_purpose_of_locking(hotel, room, neighbor, result)
  }

  holders = [room, neighbor].filter_map(number => hotel.holder(number))
  if holders.any(holder => holder.is_checked_in) { return :urgent }
  arrival_of(holders.min_by(holder => (holder.arrives_at, holder.party)) else return :routine)
}

// ## Opening

spec fn needs_opening(hotel: Hotel, room: Text, neighbor: Text, purpose: Purpose) -> Bool {
  party = hotel.party(room) else return false
  hotel.side(room, neighbor) == :locked
    and hotel.party(neighbor) == party
    and not hotel.is_occupied(room)
    and has_no_open_door_out(hotel, party)
    and not spaces.are_joined(hotel, room, neighbor)
    and purpose.names(hotel.holder(room))
}

// A party's doors aren't opened while any open door leads out of its rooms, since there may be a
// stranger's room at the end of that. Listing the lock first wouldn't be enough, as it may be
// another housekeeper's job.
fn opening_jobs(hotel: Hotel) -> List<Job> {
  claim every job in result { job.is_due(hotel) }
  claim every job: Job {
    if job.action == :open and job.is_due(hotel) { result.has(job) }
  }

  exposed = exposed_parties(hotel)
  space_of = spaces.index_by_room(hotel)
  var jobs = List<Job>()
  for number, room in hotel.rooms {
    invariant every job: Job {
      if job.action == :open and job.is_due(hotel) and not _rest.has(job.room) { jobs.has(job) }
    }

    holder = room.holder else continue
    if holder.is_checked_in or exposed.has(holder.party) { continue }
    spec earlier = jobs
    for door_to, position in room.doors {
      invariant every job in earlier { jobs.has(job) }
      invariant every job: Job {
        if job.action == :open and job.is_due(hotel) and job.room == number {
          jobs.has(job) or (job.door_to is some(neighbor) and _rest.has(neighbor))
        }
      }

      if position == :open or hotel.party(door_to) != holder.party { continue }
      if space_of.get(number) == space_of.get(door_to) { continue }
      purpose = arrival_of(holder)
      jobs.push(Job {
        action: :open,
        room: number,
        door_to,
        housekeeper: room.housekeeper,
        purpose,
      })
    }
  }

  jobs
}

// Returns the parties that have an open door to a room that isn't theirs.
fn exposed_parties(hotel: Hotel) -> Set<Int> {
  claim every party: Int { result.has(party) == not has_no_open_door_out(hotel, party) }

  Set.of(hotel.rooms.keys().filter_map(room => {
    party = try hotel.party(room)
    if hotel.open_neighbors(room).all(neighbor => hotel.party(neighbor) == party) { return none }
    party
  }))
}

// One locked side is enough for this, where a release needs both (`Suite.is_locked_off`).
spec fn has_no_open_door_out(hotel: Hotel, party: Int) -> Bool {
  every room: Text {
    every neighbor: Text {
      if hotel.party(room) == party and hotel.is_passable(room, neighbor) {
        hotel.party(neighbor) == party
      }
    }
  }
}

spec fn Job.is_safe(self, hotel: Hotel) -> Bool {
  if @action == :open and @door_to is some(neighbor) {
    hotel.party(@room) is some(party)
      and hotel.party(neighbor) == party
      and has_no_open_door_out(hotel, party)
  } else {
    true
  }
}

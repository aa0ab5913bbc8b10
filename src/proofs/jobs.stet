// What the listed jobs mean for the guests. These would catch a mistake in the rules for a job.
part of jobs

// ## No job joins two parties

// Housekeepers work at their own pace, so `after` is the hotel once any of the listed jobs are
// done. If a guest can then walk from one party's room to another's, they already could.
pub proof fn no_job_joins_two_parties(before: Hotel, jobs: List<Job>, after: Hotel, walk: [Text]) {
  require jobs == plan(before), opens_only_as_told(before, jobs, after)
  require walk.size > 0, before.party(walk[0]) != before.party(walk[walk.size - 1])
  require can_walk(after, walk)
  claim can_walk(before, walk)

  new_walks_stay_in_one_suite(before, jobs, after, walk)
}

spec fn opens_only_as_told(before: Hotel, jobs: [Job], after: Hotel) -> Bool {
  every room: Text, neighbor: Text {
    if after.side(room, neighbor) == :open and before.side(room, neighbor) != :open {
      any job in jobs {
        job.action == :open and job.room == room and job.door_to == neighbor
      }
    }
  }
}

spec fn can_walk(hotel: Hotel, walk: [Text]) -> Bool {
  every i in 1..walk.size { hotel.is_passable(walk[i - 1], walk[i]) }
}

proof fn new_walks_stay_in_one_suite(before: Hotel, jobs: [Job], after: Hotel, walk: [Text]) {
  require every job in jobs { job.is_safe(before) }
  require opens_only_as_told(before, jobs, after), walk.size > 0, can_walk(after, walk)
  claim if before.party(walk[walk.size - 1]) is some(party)
      and has_no_open_door_out(before, party) {
    before.party(walk[0]) == party
  } else {
    can_walk(before, walk)
  }

  if walk.size > 1 {
    new_walks_stay_in_one_suite(before, jobs, after, walk[..walk.size - 1])
  }
}

// A guest, or a job that wasn't claimed, may still open a side of a door between two parties. The
// next list has it locked ahead of any routine work, whatever the other side's position.
pub proof fn a_door_between_parties_is_locked_again(hotel: Hotel, room: Text, neighbor: Text) {
  require hotel.side(room, neighbor) == :open, hotel.party(room) != hotel.party(neighbor)
  claim any job in plan(hotel) {
    job.action == :lock
      and job.room == room
      and job.door_to == neighbor
      and job.purpose != :routine
      and (job.purpose == :urgent) == (hotel.is_occupied(room) or hotel.is_occupied(neighbor))
  }

  when_to_lock(hotel, plan(hotel), room, neighbor)
}

// ## No urgent job goes unseen

// Staff may only ever look at their own lists.
pub proof fn every_urgent_job_is_on_an_own_list(hotel: Hotel, staff: [Int], job: Job) {
  // The database sees to this.
  require staff.size > 0,
    every _, room in hotel.rooms {
      if room.housekeeper is some(account) { staff.has(account) }
    }

  require plan(hotel).has(job), job.purpose == :urgent
  claim any account in staff { plan_for(hotel, account).has(job) }
}

// ## Earlier arrivals come first

// If a suite is waiting for a job, then all the jobs up to that one are urgent, or are for arrivals
// that are no later. That goes for any party with a booking, even one whose turn hasn't come.
pub proof fn no_arrival_waits_behind_a_later_one(
  hotel: Hotel,
  jobs: List<Job>,
  booked: Suite,
  arrives_at: Moment,
  index: Int,
) {
  require jobs == plan(hotel), is_in_line(hotel, booked, arrives_at)
  require 0 <= index < jobs.size, jobs[index].helps(hotel, booked)
  claim every earlier in 0..=index {
    jobs[earlier].purpose.is_in_time_for(booked.party, arrives_at)
  }
}

// Each of the party's rooms is held by itself, by guests, or by a party that's due before it.
spec fn is_in_line(hotel: Hotel, booked: Suite, arrives_at: Moment) -> Bool {
  every room in booked.rooms {
    hotel.holder(room) is some(holder)
      and (holder.is_checked_in
        or holder.arrives_at < arrives_at
        or (holder.arrives_at == arrives_at and holder.party <= booked.party))
  }
}

spec fn Job.helps(self, hotel: Hotel, booked: Suite) -> Bool {
  neighbor = @door_to else return booked.rooms.has(@room)
  if @action == :open {
    return booked.rooms.has(@room) and booked.rooms.has(neighbor)
  }

  booked.is_way_out(hotel, @room, neighbor) or booked.is_way_out(hotel, neighbor, @room)
}

// A job never gets its place from a party that has nothing to wait for.
pub proof fn no_job_names_a_ready_suite(hotel: Hotel, booked: Suite) {
  require has_its_turn(hotel, booked), booked.is_ready(hotel)
  require every room: Text, neighbor: Text {  // The database sees to this.
    hotel.has_door(room, neighbor) == hotel.has_door(neighbor, room)
  }

  claim every job in plan(hotel) {
    not (job.purpose is :arrival(arrival) and arrival.party == booked.party)
  }

  prove every area: List<Text> {
    if spaces.is_sealed(hotel, area, (from, to) => hotel.is_passable(from, to)) {
      spaces.is_sealed(hotel, area, (from, to) => booked.is_way_within(hotel, from, to))
    }
  }

  prove every one in booked.rooms {
    every other in booked.rooms { spaces.are_joined(hotel, one, other) }
  }
}

// ## Doing the jobs releases the suite

// However the rooms and doors were left, two lists of jobs release a suite whose turn has come.
pub proof fn two_lists_release_a_suite(booked: Suite, first: Hotel, second: Hotel, last: Hotel) {
  require has_its_turn(first, booked),
    first.has_two_sided_doors(booked.rooms),
    suite.can_be_joined(first, booked.rooms)
  require are_done(first, plan(first), second), are_done(second, plan(second), last)
  claim booked.is_ready(last)

  one_list_cleans_and_locks_off(booked, first, plan(first), second)
  one_list_cleans_and_locks_off(booked, second, plan(second), last)
  jobs_keep_the_doors(booked, first, plan(first), second)
  next_list_joins(booked, second, plan(second), last)
}

// The party holds just these rooms, and hasn't checked in.
spec fn has_its_turn(hotel: Hotel, booked: Suite) -> Bool {
  (every room: Text {
    booked.rooms.has(room) == (hotel.party(room) == booked.party)
  }) and every room in booked.rooms { not hotel.is_occupied(room) }
}

// `after` is the hotel once all of `jobs` are done, if nothing else has happened.
spec fn are_done(before: Hotel, jobs: [Job], after: Hotel) -> Bool {
  (every room: Text { after.holder(room) == before.holder(room) })
    and (every room: Text {
      after.is_dirty(room) == (before.is_dirty(room) and not tells_to(jobs, :clean, room, none))
    })
    and every room: Text, neighbor: Text {
      if tells_to(jobs, :lock, room, neighbor) {
        after.side(room, neighbor) == :locked
      } else if tells_to(jobs, :open, room, neighbor) {
        after.side(room, neighbor) == :open
      } else {
        after.side(room, neighbor) == before.side(room, neighbor)
      }
    }
}

spec fn tells_to(jobs: [Job], action: Action, room: Text, door_to: Text?) -> Bool {
  any job in jobs {
    job.action == action and job.room == room and job.door_to == door_to
  }
}

spec fn are_all_due(hotel: Hotel, jobs: [Job]) -> Bool {
  every job: Job { jobs.has(job) == job.is_due(hotel) }
}

spec fn job_in(hotel: Hotel, action: Action, room: Text, door_to: Text?, purpose: Purpose) -> Job {
  housekeeper = if hotel.rooms.get(room) is some(found) { found.housekeeper } else { none }
  Job { action, room, door_to, housekeeper, purpose }
}

proof fn when_to_clean(hotel: Hotel, jobs: [Job], room: Text) {
  require are_all_due(hotel, jobs)
  claim tells_to(jobs, :clean, room, none) == (hotel.is_dirty(room) and not hotel.is_occupied(room))

  purpose = if hotel.holder(room) is some(holder) { arrival_of(holder) } else { Purpose.routine }
  job = job_in(hotel, :clean, room, none, purpose)
  prove jobs.has(job) == job.is_due(hotel)
}

proof fn when_to_lock(hotel: Hotel, jobs: [Job], room: Text, neighbor: Text) {
  require are_all_due(hotel, jobs)
  claim tells_to(jobs, :lock, room, neighbor)
    == (hotel.side(room, neighbor) == :open and hotel.party(room) != hotel.party(neighbor))

  job = job_in(hotel, :lock, room, neighbor, purpose_of_locking(hotel, room, neighbor))
  prove jobs.has(job) == job.is_due(hotel)
}

proof fn when_to_open(hotel: Hotel, jobs: [Job], room: Text, neighbor: Text) {
  require are_all_due(hotel, jobs)
  claim tells_to(jobs, :open, room, neighbor)
    == (hotel.holder(room) is some(holder)
      and needs_opening(hotel, room, neighbor, arrival_of(holder)))

  if hotel.holder(room) is some(holder) {
    job = job_in(hotel, :open, room, neighbor, arrival_of(holder))
    prove jobs.has(job) == job.is_due(hotel)
  }
}

proof fn one_list_cleans_and_locks_off(booked: Suite, before: Hotel, jobs: [Job], after: Hotel) {
  require has_its_turn(before, booked), are_all_due(before, jobs), are_done(before, jobs, after)
  claim has_its_turn(after, booked)
  claim booked.is_own_and_clean(after)
  claim booked.is_locked_off(after)

  prove every room in booked.rooms { not after.is_dirty(room) } by {
    when_to_clean(before, jobs, room)
  }

  prove every room: Text, neighbor: Text {
    if booked.rooms.has(room) and not booked.rooms.has(neighbor) {
      after.side(room, neighbor) != :open and after.side(neighbor, room) != :open
    }
  } by {
    when_to_lock(before, jobs, room, neighbor)
    when_to_lock(before, jobs, neighbor, room)
  }
}

proof fn jobs_keep_the_doors(booked: Suite, before: Hotel, jobs: [Job], after: Hotel) {
  require are_all_due(before, jobs), are_done(before, jobs, after)
  require before.has_two_sided_doors(booked.rooms), suite.are_connecting(before, booked.rooms)
  claim after.has_two_sided_doors(booked.rooms)
  claim suite.are_connecting(after, booked.rooms)

  prove every room: Text, neighbor: Text {
    after.has_door(room, neighbor) == before.has_door(room, neighbor)
  }
}

proof fn next_list_joins(booked: Suite, before: Hotel, jobs: [Job], after: Hotel) {
  require has_its_turn(before, booked), booked.is_locked_off(before)
  require before.has_two_sided_doors(booked.rooms), suite.are_connecting(before, booked.rooms)
  require are_all_due(before, jobs), are_done(before, jobs, after)
  claim booked.is_one_space(after)

  prove has_no_open_door_out(before, booked.party)
  prove every room: Text, neighbor: Text { is_seen_to(booked, before, after, room, neighbor) } by {
    when_to_lock(before, jobs, room, neighbor)
    when_to_open(before, jobs, room, neighbor)
  }

  prove every area: List<Text> {
    if spaces.is_sealed(after, area, (from, to) => booked.is_way_within(after, from, to)) {
      spaces.is_sealed(before, area, (from, to) => booked.rooms.has(from) and booked.rooms.has(to))
    }
  } by {
    no_door_splits(booked, before, after, area)
  }
}

// A side of a door within the suite ends up open, unless it was locked and had a way around it.
spec fn is_seen_to(booked: Suite, before: Hotel, after: Hotel, room: Text, neighbor: Text) -> Bool {
  if booked.rooms.has(room) and booked.rooms.has(neighbor) and before.has_door(room, neighbor) {
    after.side(room, neighbor) == :open
      or (before.side(room, neighbor) == :locked and spaces.are_joined(before, room, neighbor))
  } else {
    true
  }
}

proof fn no_door_splits(booked: Suite, before: Hotel, after: Hotel, area: List<Text>) {
  require booked.is_locked_off(before), before.has_two_sided_doors(booked.rooms)
  require every room: Text, neighbor: Text { is_seen_to(booked, before, after, room, neighbor) }
  require spaces.is_sealed(after, area, (from, to) => booked.is_way_within(after, from, to))
  claim spaces.is_sealed(
    before,
    area,
    (from, to) => booked.rooms.has(from) and booked.rooms.has(to),
  )

  inside = area.filter(room => booked.rooms.has(room))
  prove every room: Text {
    inside.has(room) == (area.has(room) and booked.rooms.has(room))
  }

  prove spaces.is_sealed(before, inside, (from, to) => before.is_passable(from, to))
  prove every room: Text, neighbor: Text {
    if spaces.are_joined(before, room, neighbor) { inside.has(room) == inside.has(neighbor) }
  }
}

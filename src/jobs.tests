import ./sample { Door, clean_all, corridor, hold }
import ./suite { Suite }

// Returns the jobs in words. "lock 1>2" locks room 1's side of its door to room 2.
fn listed(hotel: Hotel) -> Text {
  plan(hotel)
    .map(job => match job.door_to {
      some(neighbor) => "{job.action.name} {job.room}>{neighbor}"
      none => "{job.action.name} {job.room}"
    })
    .join(", ")
}

expect listed(Hotel {}) == ""

test "yesterday's suite is split for three parties, in the order that they arrive" {
  var hotel = corridor("==")
  hold(edit hotel, 1, ["1"], hour: 16)
  hold(edit hotel, 2, ["2"], hour: 15)
  hold(edit hotel, 3, ["3"], hour: 14)
  expect listed(hotel) == "lock 2>3, lock 3>2, clean 3, lock 1>2, lock 2>1, clean 2, clean 1"
}

test "parties that arrive together are served one at a time, as they were entered" {
  var hotel = corridor("||")
  hold(edit hotel, 2, ["1"])
  hold(edit hotel, 1, ["2", "3"])
  expect listed(hotel) == "clean 2, clean 3, open 2>3, open 3>2, clean 1"
}

test "a door isn't opened while there's a way on to a stranger, even through an empty room" {
  var hotel = corridor("|==")
  clean_all(edit hotel)
  hold(edit hotel, 1, ["1", "2"], hour: 14)
  hold(edit hotel, 2, ["4"], hour: 15)
  expect listed(hotel) == "lock 2>3, lock 3>2, lock 3>4, lock 4>3"

  sample.connect(edit hotel, "2", "3", :locked, :open)
  expect listed(hotel) == "lock 3>2, open 1>2, open 2>1, lock 3>4, lock 4>3"
}

test "an open door out of an occupied room comes before any arrival" {
  var hotel = corridor("|=")
  hold(edit hotel, 1, ["1"], hour: 1)
  hold(edit hotel, 2, ["3"], hour: 1_000_000, is_checked_in: true)
  expect listed(hotel) == "lock 2>3, lock 3>2, clean 1, clean 2"
}

test "guests' own rooms and doors are left alone, and so is a door between empty rooms" {
  var hotel = corridor("||=")
  hold(edit hotel, 1, ["1", "2"], is_checked_in: true)
  expect listed(hotel) == "clean 3, clean 4"
}

test "a door isn't opened between rooms that are joined another way" {
  var hotel = corridor("==")
  sample.connect(edit hotel, "1", "3", :locked, :locked)
  clean_all(edit hotel)
  hold(edit hotel, 1, ["1", "2", "3"])
  expect listed(hotel) == ""
}

// ## Generated hotels

type Guests = nobody | staying | early | late

fn occupied_by(guests: [Guests; 5], doors: [Door; 10]) -> Hotel {
  var hotel = sample.five_rooms(doors)
  for index, party in guests {
    if party == :nobody { continue }
    hold(
      edit hotel,
      Int(party),
      ["{index + 1}"],
      hour: Int(party),
      is_checked_in: party == :staying,
    )
  }

  hotel
}

fn do_job(edit hotel: Hotel, job: Job) {
  edit room = hotel.rooms.get(job.room) else panic("a job's room exists")
  match job.door_to {
    some(neighbor) => room.doors[neighbor] = if job.action == :open { :open } else { :locked }
    none => room.is_clean = true
  }
}

test "working from one list in any order never joins two parties" (
  guests: [Guests; 5],
  doors: [Door; 10],
  picks: List<u8>,
) {
  var hotel = occupied_by(guests, doors), jobs = plan(hotel)
  for pick in picks {
    if jobs.is_empty() { return }
    joined = sample.joined_pairs(hotel)
    do_job(edit hotel, jobs.remove(pick % jobs.size))
    for (from, to) in sample.joined_pairs(hotel).difference(joined) {
      expect hotel.party(from) == hotel.party(to)
    }
  }
}

test "the jobs run out, and then every suite that can be joined is released" (
  guests: [Guests; 5],
  doors: [Door; 10],
  picks: [u8; 25],
) {
  // There's a pick for each of the 5 rooms and 20 sides, so no job has to be done twice.
  var hotel = occupied_by(guests, doors)
  for pick in picks {
    jobs = plan(hotel)
    if not jobs.is_empty() { do_job(edit hotel, jobs[pick % jobs.size]) }
  }

  expect plan(hotel) == []
  for party in [Int(Guests.early), Int(Guests.late)] {
    rooms = Set.of(hotel.rooms.keys()).filter(room => hotel.party(room) == party)
    expect Suite { party, rooms }.holdups(hotel).is_empty() == suite.can_be_joined(hotel, rooms)
  }
}

import ./sample { clean_all, corridor, hold }

// Returns the jobs in words. "lock 1>2" locks room 1's side of its door to room 2.
fn listed(hotel: Hotel) -> Text {
  plan(hotel)
    .map(job => match job.door_to {
      some(neighbor) => "{job.action.name} {job.room}>{neighbor}"
      none => "{job.action.name} {job.room}"
    })
    .join(", ")
}

expect listed(Hotel {}) == ""

test "yesterday's suite is split for three parties, in the order that they arrive" {
  var hotel = corridor("==")
  hold(edit hotel, 1, ["1"], hour: 16)
  hold(edit hotel, 2, ["2"], hour: 15)
  hold(edit hotel, 3, ["3"], hour: 14)
  expect listed(hotel) == "lock 2>3, lock 3>2, clean 3, lock 1>2, lock 2>1, clean 2, clean 1"
}

test "parties that arrive together are served one at a time, as they were entered" {
  var hotel = corridor("||")
  hold(edit hotel, 2, ["1"])
  hold(edit hotel, 1, ["2", "3"])
  expect listed(hotel) == "clean 2, clean 3, open 2>3, open 3>2, clean 1"
}

test "a door isn't opened while there's a way on to a stranger, even through an empty room" {
  var hotel = corridor("|==")
  clean_all(edit hotel)
  hold(edit hotel, 1, ["1", "2"], hour: 14)
  hold(edit hotel, 2, ["4"], hour: 15)
  expect listed(hotel) == "lock 2>3, lock 3>2, lock 3>4, lock 4>3"

  sample.connect(edit hotel, "2", "3", :locked, :open)
  expect listed(hotel) == "open 1>2, open 2>1, lock 3>4, lock 4>3, lock 3>2"
}

test "an open door out of an occupied room comes before any arrival" {
  var hotel = corridor("|=")
  hold(edit hotel, 1, ["1"], hour: 1)
  hold(edit hotel, 2, ["3"], hour: 1_000_000, is_checked_in: true)
  expect listed(hotel) == "lock 2>3, lock 3>2, clean 1, clean 2"
}

test "guests' own rooms and doors are left alone, and so is a door between empty rooms" {
  var hotel = corridor("||=")
  hold(edit hotel, 1, ["1", "2"], is_checked_in: true)
  expect listed(hotel) == "clean 3, clean 4"
}

test "a door isn't opened between rooms that are joined another way" {
  var hotel = corridor("==")
  sample.connect(edit hotel, "1", "3", :locked, :locked)
  clean_all(edit hotel)
  hold(edit hotel, 1, ["1", "2", "3"])
  expect listed(hotel) == ""
}

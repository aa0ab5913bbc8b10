import ./sample { Door, clean_all, corridor, hold }

// Returns what holds up a suite of clean rooms in a corridor with these doors.
fn holdups_in(doors: Str, rooms: [Str]) -> List<Holdup> {
  var hotel = corridor(doors)
  clean_all(edit hotel)
  hold(edit hotel, 1, rooms)
  suite_of(rooms).holdups(hotel)
}

fn suite_of(rooms: [Str]) -> Suite {
  Suite { party: 1, rooms: Set.of(rooms.map(room => "{room}")) }
}

expect holdups_in("|==|", ["2", "3", "4"]) == []
expect holdups_in("||", ["2"]) == []
expect holdups_in("==", ["1", "2"]) == [:open_door(WayOut { room: "2", leads_to: "3" })]

test "a door with one side open doesn't join a suite, and holds up one that it leads out of" {
  door = each("<", ">")
  expect holdups_in("={door}", ["1", "2", "3"])
    == [:not_joined(Parts { parts: [["1", "2"], ["3"]] })]
  expect holdups_in("={door}", ["1", "2"]) == [:unlocked_door(WayOut { room: "2", leads_to: "3" })]
}

test "a ring of rooms is joined with one of its doors locked" {
  var hotel = corridor("==")
  sample.connect(edit hotel, "1", "3", :locked, :locked)
  clean_all(edit hotel)
  hold(edit hotel, 1, ["1", "2", "3"])
  expect suite_of(["1", "2", "3"]).holdups(hotel) == []
}

test "each room that's dirty, or is another party's, is named" {
  var hotel = corridor("=")
  hold(edit hotel, 7, ["1"], is_checked_in: true)
  hold(edit hotel, 8, ["2"], hour: 16)
  expect suite_of(["1", "2"]).holdups(hotel) == [
    :occupied(TakenRoom { room: "1", party: 7, departs_at: Moment.epoch() + 39h }),
    :dirty(DirtyRoom { room: "1" }),
    :reserved(TakenRoom { room: "2", party: 8, departs_at: Moment.epoch() + 40h }),
    :dirty(DirtyRoom { room: "2" }),
  ]
}

test "rooms can't be joined through a room that isn't one of them" {
  expect can_be_joined(corridor("||"), suite_of(["3", "1", "2"]).rooms)
  expect not can_be_joined(corridor("=="), suite_of(["1", "3"]).rooms)
}

test "a clean suite is released just when its rooms are one space, and are locked off" (
  doors: [Door; 10],
) {
  var hotel = sample.five_rooms(doors)
  clean_all(edit hotel)
  joined = sample.joined_pairs(hotel)
  numbers = ["1", "2", "3", "4", "5"]
  for size in 1..=5 {
    rooms = numbers[..size]
    hold(edit hotel, 1, rooms)
    is_one_space = numbers.all(room => joined.has(("1", room)) == rooms.has(room))
    is_locked_off = hotel.rooms.all((number, room) => room.doors.all((neighbor, position) => {
      position == :locked or rooms.has(number) == rooms.has(neighbor)
    }))

    expect suite_of(rooms).holdups(hotel).is_empty() == (is_one_space and is_locked_off)
  }
}

// Returns what stops the guests in room 2 of a clean corridor from adding rooms 3 and 4.
fn obstacle_in(doors: Str, dirty: [Str] = []) -> Obstacle? {
  var hotel = corridor(doors)
  for number, edit room in hotel.rooms { room.is_clean = not dirty.has(number) }
  suite_of(["2", "3", "4"]).first_obstacle(hotel, suite_of(["4", "3"]).rooms)
}

test "an added room needn't be joined, but is locked off from the outside on both sides" {
  (inner, unlocked) = (each("|", "<", ">", "="), each("<", ">", "="))
  expect obstacle_in("|{inner}{inner}|") is none
  expect obstacle_in("|{inner}{inner}{unlocked}") == :unlocked(WayOut { room: "4", leads_to: "5" })
}

test "the lowest added room that isn't ready is named, and those that guests keep don't matter" {
  expect obstacle_in("=|||", dirty: ["1", "2", "5"]) is none
  expect obstacle_in("|||=", dirty: ["4"]) == :dirty(DirtyRoom { room: "4" })
  expect obstacle_in("|||=", dirty: ["3", "4"]) == :dirty(DirtyRoom { room: "3" })
}

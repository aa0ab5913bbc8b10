import keys { KeyChecks }
import server/scenarios
import server/test_db
import ./scene {
  add_corridor, admin, arrive, clean, connect, enter, enter_without_end, set_side, with_server,
}

with scenarios
with Keys, KeyChecks = scene.fake_keys()

// A closure from a test couldn't reach the database that's opened here, so this names the call.
type Read = whole | around(Set<Text>) | around_suites(Set<Text>)

fn loaded(wanted: Read) -> Hotel {
  with db.Pool = db.new_pool(), db.Db = test_db.of_scene() {
    db.snapshot(tx => match wanted {
      :whole => whole(edit tx)
      :around(numbers) => around(edit tx, numbers)
      :around_suites(numbers) => around_suites(edit tx, numbers)
    })
  }
}

// This is what `suite.the_neighbors_are_enough` requires.
test "any set of rooms is loaded with its neighbors, just as they are in the whole hotel" {
  with_server(() => {
    add_corridor(6, :open)
    expect connect("2", "4", :locked).status() == 204
    for (room, neighbor) in [("5", "4"), ("5", "6"), ("6", "5")] {
      expect set_side(admin(), room, neighbor, :locked).status() == 204
    }

    for room in ["2", "6"] { expect clean(admin(), room).status() == 204 }
    expect arrive(enter(admin(), "Okafor", ["6"]).int_at("id")).status() == 204
    _ = enter_without_end("Silva", ["4", "5", "6"], hour: 14)
    expect enter(admin(), "Tanaka", ["2", "4"], hour: 13).status() == 201

    hotel = loaded(:whole)
    numbers = hotel.rooms.keys()
    expect numbers.map(room => hotel.party(room)) == [none, 3, none, 3, 2, 1]

    for choice in 0..1 << numbers.size {
      var asked = Set<Text>()
      for index, room in numbers {
        if ((choice >> index) & 1) == 1 { asked.put(room) }
      }

      var wanted = copy hotel
      wanted.rooms.retain(
        (number, _) => asked.any(room => room == number or hotel.has_door(room, number))
      )
      expect loaded(:around(asked)) == wanted
    }
  })
}

test "a room is loaded with every suite that has it, whoever holds it, and with their neighbors" {
  with_server(() => {
    add_corridor(7, :locked)
    for index, rooms in [["2", "3"], ["3", "4"], ["4", "5"]] {
      expect enter(admin(), "Okafor", rooms, hour: 15 + index).status() == 201
    }

    near = loaded(:around_suites(Set<Text>.of(["3"])))
    expect near.rooms.keys() == ["1", "2", "3", "4", "5"]
    unbooked = loaded(:around_suites(Set<Text>.of(["7"])))
    expect unbooked.rooms.keys() == ["6", "7"]
  })
}

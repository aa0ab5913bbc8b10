// Tests of the whole server, with callers who race.
import keys { KeyChecks }
import tasks
import server/scenarios
import ./scene { add_corridor, admin, arrive, clean, enter, entry, set_side, with_server }

with scenarios
with Keys, KeyChecks = scene.fake_keys()

test "a check-in that races a rebooking never gets the dirty room" {
  set_time_limit(120s)
  with_server(() => {
    add_corridor(2, :locked)
    _ = clean(admin(), "1")
    id = enter(admin(), "Okafor", ["1"]).int_at("id")
    (checked_in, rebooked) = simulate(
      only: [],
      () => tasks.all(
        () => arrive(id).status(),
        () => admin().put("/parties/{id}", entry("Okafor", ["2"])).status(),
      ),
    )

    room = admin().get("/parties/{id}").text_at("rooms.0")
    expect (checked_in, rebooked) == if room == "1" { (204, 409) } else { (409, 204) }
  })
}

test "when a walk-in races a booked party for a room, just one of them gets it" {
  set_time_limit(120s)
  with_server(() => {
    add_corridor(1, :locked)
    _ = clean(admin(), "1")
    booked = enter(admin(), "Okafor", ["1"], hour: 16).int_at("id")
    statuses = simulate(
      only: [],
      () => tasks.all(
        () => arrive(booked).status(),
        () => arrive(enter(admin(), "Silva", ["1"], hour: 9).int_at("id")).status(),
      ),
    )

    expect statuses is (204, 409) | (409, 204)
  })
}

test "housekeepers who report at once all count" {
  set_time_limit(120s)
  with_server(() => {
    add_corridor(2, :locked)
    id = enter(admin(), "Okafor", ["1", "2"]).int_at("id")
    statuses = simulate(only: [], () => tasks.map_index(2, index => {
      (room, neighbor) = ("{1 + index}", "{2 - index}")
      (set_side(admin(), room, neighbor, :open).status(), clean(admin(), room).status())
    }))

    expect statuses == [(204, 204), (204, 204)]
    expect admin().get("/suites/{id}").text_at("status") == "released"
  })
}

import keys { KeyChecks }
import server/scenarios { move_clock }
import ./scene { add_corridor, connect, admin, enter, hire, set_side, with_server }

with scenarios
with Keys, KeyChecks = scene.fake_keys()

test "the spaces follow the reports of each side" {
  with_server(() => {
    (_, ana) = hire("ana", :housekeeper)
    add_corridor(3, :open)
    expect ana.get("/spaces").json_at("spaces") == `[["1","2","3"]]`

    expect set_side(ana, "3", "2", :locked).status() == 204
    expect ana.get("/spaces").json_at("spaces") == `[["1","2"],["3"]]`
    expect ana.get("/rooms/2/doors").json_at("doors.1")
      == `{"to":"3","this_side":"open","other_side":"locked"}`
    expect set_side(ana, "3", "1", :open).status() == 404
  })
}

test "a door is between two rooms that exist, and is only added once" {
  with_server(() => {
    add_corridor(2, :locked)
    expect connect("2", "1", :open).text_at("code") == "door_exists"
    expect connect("1", "1", :open).text_at("code") == "same_room"
    expect connect("1", "9", :open).text_at("code") == "unknown_room"
    expect connect("9", "1", :open).status() == 404
    expect admin().delete("/rooms/1").status() == 409
    expect admin().get("/spaces").json_at("spaces") == `[["1"],["2"]]`
  })
}

test "a door can be removed once no suite depends on it" {
  with_server(() => {
    add_corridor(2, :open)
    party = enter(admin(), "Okafor", ["1", "2"]).int_at("id")
    expect admin().delete("/rooms/1/doors/2").text_at("code") == "door_in_suite"

    _ = admin().delete("/parties/{party}")
    expect admin().delete("/rooms/1/doors/2").status() == 204
    expect admin().get("/rooms/2/doors").int_at("doors.size") == 0
    expect admin().delete("/rooms/2/doors/1").status() == 404
  })
}

test "there's no door to remove between the two ends of a suite" {
  with_server(() => {
    add_corridor(3, :open)
    expect enter(admin(), "Okafor", ["1", "2", "3"]).status() == 201
    expect admin().delete("/rooms/1/doors/3").status() == 404
  })
}

// README.md gives this limit, which is the server library's.
test "a report that's repeated with its key is ignored for a day, and is then saved again" {
  (delay, position) = each((23h + 59m, "open"), (24h + 1m, "locked"))
  with_server(() => {
    (_, ana) = hire("Ana", :housekeeper)
    add_corridor(2, :open)
    phone = ana.with_header("idempotency-key", "k")
    expect set_side(phone, "1", "2", :locked).status() == 204
    expect set_side(ana, "1", "2", :open).status() == 204

    move_clock(delay)
    expect set_side(phone, "1", "2", :locked).status() == 204
    expect ana.get("/rooms/1/doors").text_at("doors.0.this_side") == position
  })
}

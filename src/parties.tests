import keys { KeyChecks }
import server/scenarios
import ./scene {
  add_corridor, admin, arrive, clean, depart, enter, enter_without_end, entry, entry_between,
  execute, giving_up, hire, hotel_rows, march, set_side, with_server,
}

with scenarios
with Keys, KeyChecks = scene.fake_keys()

test "the desk enters parties, sees them in order of arrival, and cancels one" {
  with_server(() => {
    (_, dee) = hire("dee", :front_desk)
    add_corridor(3, :locked)
    late = enter(dee, "Okafor", ["2", "1"], hour: 16).int_at("id")
    early = enter(dee, "Silva", ["3"], hour: 14).int_at("id")
    expect dee.get("/parties").int_at("items.0.id") == early
    expect dee.get("/parties/{late}").json_at("rooms") == `["1","2"]`

    expect dee.delete("/parties/{early}").status() == 204
    expect dee.get("/parties/{early}").status() == 404
    expect dee.get("/parties").text_at("items.0.name") == "Okafor"
  })
}

test "a party's rooms have to make a suite" {
  with_server(() => {
    add_corridor(3, :open)
    expect enter(admin(), "Okafor", ["1", "3"]).text_at("code") == "not_connected"
    expect enter(admin(), "Okafor", ["9"]).text_at("code") == "unknown_room"
    expect enter(admin(), "Okafor", ["1", "1"]).text_at("code") == "repeated_room"
    expect enter(admin(), "Okafor", []).text_at("field") == "rooms"
    expect admin().get("/parties").int_at("items.size") == 0
  })
}

test "a party and its suite show the departure that was last given" {
  with_server(() => {
    add_corridor(1, :locked)
    id = enter(admin(), "Okafor", ["1"], hour: 15).int_at("id")
    expect admin().get("/parties/{id}").text_at("departs_at") == march(1, 16)

    longer = entry_between("Okafor", ["1"], march(1, 15), "2027-03-03T12:00:00+01:00")
    expect admin().put("/parties/{id}", longer).status() == 204
    for path in ["/parties", "/suites"] {
      expect admin().get(path).text_at("items.0.departs_at") == march(3, 11)
      expect admin().get("{path}/{id}").text_at("departs_at") == march(3, 11)
    }
  })
}

test "an entry or a rebooking needs a departure that's later than its arrival" {
  with_server(() => {
    add_corridor(2, :locked)
    id = enter(admin(), "Okafor", ["1"]).int_at("id")
    before = hotel_rows()
    for body in [
      `{"name":"Silva","rooms":["2"],"arrives_at":"2027-03-01T15:00:00Z"}`,
      `{"name":"Silva","rooms":["2"],"arrives_at":"2027-03-01T15:00:00Z","departs_at":null}`,
      entry_between("Silva", ["2"], march(1, 15), "soon"),
      entry_between("Silva", ["2"], march(1, 15), march(1, 15)),
      entry_between("Silva", ["2"], march(1, 15), "2027-03-01T16:00:00+02:00"),
      entry_between("Silva", ["2"], march(1, 15), "2027-03-01T15:00:00.0000009Z"),
    ] {
      for reply in [admin().post("/parties", body), admin().put("/parties/{id}", body)] {
        expect reply.status() == 400 and reply.text_at("field") == "departs_at"
      }
    }

    expect hotel_rows() == before
  })
}

test "a retry doesn't enter a party twice, even if a reply is lost" {
  with_server(() => {
    add_corridor(1, :locked)
    desk = admin().with_header("idempotency-key", "k")
    _ = simulate(only: [:lost_reply], () => enter(desk, "Okafor", ["1"]))
    expect enter(desk, "Okafor", ["1"]).status() == 201
    expect admin().get("/parties").int_at("items.size") == 1
  })
}

test "a party only checks in to a released suite" {
  with_server(() => {
    add_corridor(2, :open)
    id = enter(admin(), "Okafor", ["1"]).int_at("id")
    _ = clean(admin(), "1")
    expect arrive(id).text_at("code") == "not_released"
    expect depart(id).text_at("code") == "not_checked_in"

    _ = set_side(admin(), "2", "1", :locked)
    expect arrive(id).text_at("code") == "not_released"

    _ = set_side(admin(), "1", "2", :locked)
    expect arrive(id).status() == 204
    expect arrive(id).text_at("code") == "checked_in"
    expect admin().delete("/parties/{id}").text_at("code") == "checked_in"
  })
}

test "a room that's cleaned during a stay is still occupied, and is dirty afterward" {
  with_server(() => {
    add_corridor(1, :locked)
    _ = clean(admin(), "1")
    staying = enter(admin(), "Okafor", ["1"], hour: 16).int_at("id")
    expect arrive(staying).status() == 204

    next = enter(admin(), "Silva", ["1"], hour: 17).int_at("id")
    _ = clean(admin(), "1")
    expect admin().get("/suites/{next}").text_at("holdups.0.reason") == "occupied"
    expect arrive(next).text_at("code") == "not_released"

    expect depart(staying).status() == 204
    expect admin().get("/suites/{next}").json_at("holdups") == `[{"reason":"dirty","room":"1"}]`
  })
}

test "the database refuses two parties in one room" {
  with_server(() => {
    add_corridor(1, :locked)
    for name in ["Okafor", "Silva"] { _ = enter_without_end(name, ["1"]) }
    expect execute("update party set is_checked_in = true where id = 1") == 1
    expect execute("update party set is_checked_in = true where id = 2") fails error.Error {
      status: 500,
      ..,
    }
  })
}

test "the jobs follow a change of rooms or of arrival time" {
  with_server(() => {
    add_corridor(3, :locked)
    _ = enter(admin(), "Okafor", ["1"], hour: 14)
    silva = enter(admin(), "Silva", ["2"], hour: 16).int_at("id")
    expect admin().get("/jobs").text_at("jobs.0.room") == "1"

    expect admin().put("/parties/{silva}", entry("Silva", ["3"], hour: 12)).status() == 204
    jobs = admin().get("/jobs")
    expect jobs.text_at("jobs.0.room") == "3"
    expect jobs.text_at("jobs.2.room") == "2" and jobs.text_at("jobs.2.purpose.kind") == "routine"
  })
}

test "a room that guests give up is locked off, and is cleaned before they can have it again" {
  with_server(() => {
    add_corridor(2, :open)
    id = enter(admin(), "Okafor", ["1", "2"]).int_at("id")
    for room in ["1", "2"] { _ = clean(admin(), room) }
    expect arrive(id).status() == 204
    _ = clean(admin(), "2")

    expect admin().put("/parties/{id}", giving_up(["2"], entry("Okafor", ["1"]))).status() == 204
    jobs = admin().get("/jobs")
    expect jobs.text_at("jobs.0.purpose.kind") == "urgent"
    expect jobs.text_at("jobs.2.action") == "clean" and jobs.text_at("jobs.2.room") == "2"

    both = entry("Okafor", ["1", "2"])
    expect admin().put("/parties/{id}", both).text_at("code") == "not_released"
    _ = clean(admin(), "2")
    expect admin().put("/parties/{id}", both).status() == 204
    expect admin().get("/jobs").json_at("jobs") == "[]"
  })
}

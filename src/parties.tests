import keys { KeyChecks }
import server/scenarios
import ./scene { add_corridor, admin, enter, entry, entry_between, hire, march, with_server }

with scenarios
with Keys, KeyChecks = scene.fake_keys()

test "the desk enters parties, sees them in order of arrival, and cancels one" {
  with_server(() => {
    (_, dee) = hire("dee", :front_desk)
    add_corridor(3, :locked)
    late = enter(dee, "Okafor", ["2", "1"], hour: 16).int_at("id")
    early = enter(dee, "Silva", ["3"], hour: 14).int_at("id")
    expect dee.get("/parties").int_at("items.0.id") == early
    expect dee.get("/parties/{late}").json_at("rooms") == `["1","2"]`

    expect dee.delete("/parties/{early}").status() == 204
    expect dee.get("/parties/{early}").status() == 404
    expect dee.get("/parties").text_at("items.0.name") == "Okafor"
  })
}

test "a party's rooms have to make a suite" {
  with_server(() => {
    add_corridor(3, :open)
    expect enter(admin(), "Okafor", ["1", "3"]).text_at("code") == "not_connected"
    expect enter(admin(), "Okafor", ["9"]).text_at("code") == "unknown_room"
    expect enter(admin(), "Okafor", ["1", "1"]).text_at("code") == "repeated_room"
    expect enter(admin(), "Okafor", []).text_at("field") == "rooms"
    expect admin().get("/parties").int_at("items.size") == 0
  })
}

test "a party and its suite show the departure that was last given" {
  with_server(() => {
    add_corridor(1, :locked)
    id = enter(admin(), "Okafor", ["1"], hour: 15).int_at("id")
    expect admin().get("/parties/{id}").text_at("departs_at") == march(1, 16)

    longer = entry_between("Okafor", ["1"], march(1, 15), "2027-03-03T12:00:00+01:00")
    expect admin().put("/parties/{id}", longer).status() == 204
    for path in ["/parties", "/suites"] {
      expect admin().get(path).text_at("items.0.departs_at") == march(3, 11)
      expect admin().get("{path}/{id}").text_at("departs_at") == march(3, 11)
    }
  })
}

test "a retry doesn't enter a party twice, even if a reply is lost" {
  with_server(() => {
    add_corridor(1, :locked)
    desk = admin().with_header("idempotency-key", "k")
    _ = simulate(only: [:lost_reply], () => enter(desk, "Okafor", ["1"]))
    expect enter(desk, "Okafor", ["1"]).status() == 201
    expect admin().get("/parties").int_at("items.size") == 1
  })
}

test "the jobs follow a change of rooms or of arrival time" {
  with_server(() => {
    add_corridor(3, :locked)
    _ = enter(admin(), "Okafor", ["1"], hour: 14)
    silva = enter(admin(), "Silva", ["2"], hour: 16).int_at("id")
    expect admin().get("/jobs").text_at("jobs.0.room") == "1"

    expect admin().put("/parties/{silva}", entry("Silva", ["3"], hour: 12)).status() == 204
    jobs = admin().get("/jobs")
    expect jobs.text_at("jobs.0.room") == "3"
    expect jobs.text_at("jobs.2.room") == "2" and jobs.text_at("jobs.2.purpose.kind") == "routine"
  })
}

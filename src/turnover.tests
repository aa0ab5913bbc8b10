import keys { KeyChecks }
import server/scenarios
import ./scene {
  add_clean_corridor, add_corridor, add_room, admin, all_jobs, arrive, clean, dirty, enter,
  enter_without_end, entry, entry_between, hire, in_words, jobs_at, nights, set_side, with_guests,
  with_server,
}

with scenarios
with Keys, KeyChecks = scene.fake_keys()

test "each housekeeper gets the jobs inside their own rooms, earliest arrival first" {
  with_server(() => {
    (ana_id, ana) = hire("ana", :housekeeper)
    add_corridor(3, :open)
    for room in ["1", "3"] { _ = add_room(room, ana_id) }
    okafor = enter(admin(), "Okafor", ["1", "2"], hour: 16).int_at("id")
    silva = enter(admin(), "Silva", ["3"], hour: 14).int_at("id")

    expect in_words(jobs_at(ana, "/jobs/mine"))
      == ["party {silva}: lock 3>2", "party {silva}: clean 3", "party {okafor}: clean 1"]

    // Room 2 has no housekeeper, so its two jobs are only on the whole list.
    expect ana.get("/jobs").int_at("jobs.size") == 5
  })
}

test "an urgent job in a room with no housekeeper is on everyone's own list" {
  with_guests((ana, dee, a) => {
    (_, bo) = hire("Bo", :housekeeper)
    expect dee.put("/parties/{a}", nights(["101", "102"], 1, 3)).status() == 204
    for room in ["103", "105"] { expect add_room(room).status() == 204 }
    expect set_side(ana, "103", "102", :open).status() == 204
    expect dirty(ana, "105").status() == 204

    expect jobs_at(ana, "/jobs").map(job => job.room) == ["103", "105"]
    for client in [copy ana, copy bo, copy dee, admin()] {
      expect client.get("/jobs/mine").json_at("jobs")
        == `[{"action":"lock","room":"103","door_to":"102","purpose":{"kind":"urgent"}}]`
    }

    // It keeps its place among a housekeeper's own.
    expect set_side(ana, "102", "103", :open).status() == 204
    expect dirty(ana, "104").status() == 204
    expect jobs_at(ana, "/jobs/mine") == jobs_at(ana, "/jobs")[..3]

    expect add_room("103", housekeeper: 2).status() == 204
    expect jobs_at(ana, "/jobs/mine").map(job => job.room) == ["102", "103", "104"]
    for client in [copy bo, copy dee] { expect jobs_at(client, "/jobs/mine") == [] }
  })
}

test "an urgent job stays with a housekeeper whose token is revoked, until the room is reassigned" {
  with_guests((ana, _, _) => {
    (bo_id, bo) = hire("Bo", :housekeeper)
    expect set_side(ana, "102", "101", :open).status() == 204
    expect admin().delete("/accounts/2/token").status() == 204
    expect bo.get("/jobs").json_at("jobs")
      == `[{"action":"lock","room":"102","door_to":"101","housekeeper":2,`
        + `"purpose":{"kind":"urgent"}}]`
    expect jobs_at(bo, "/jobs/mine") == [] and ana.get("/jobs/mine").status() == 401

    expect add_room("102", bo_id).status() == 204
    expect all_jobs() == ["urgent: lock 102>101"]
    expect jobs_at(bo, "/jobs/mine") == jobs_at(bo, "/jobs")
  })
}

test "a suite says what holds it up, and is released only for as long as nothing does" {
  with_server(() => {
    (_, ana) = hire("ana", :housekeeper)
    add_corridor(3, :open)
    _ = set_side(ana, "1", "2", :locked)
    _ = clean(ana, "2")
    path = "/suites/{enter(admin(), "Okafor", ["1", "2"]).int_at("id")}"

    held = ana.get(path)
    expect held.text_at("status") == "held_up" and held.int_at("holdups.size") == 3
    expect held.json_at("holdups.0") == `{"reason":"dirty","room":"1"}`
    expect held.json_at("holdups.1") == `{"reason":"open_door","room":"2","leads_to":"3"}`
    expect held.json_at("holdups.2") == `{"reason":"not_joined","parts":[["1"],["2"]]}`

    _ = clean(ana, "1")
    _ = set_side(ana, "2", "3", :locked)
    _ = set_side(ana, "3", "2", :locked)
    _ = set_side(ana, "1", "2", :open)
    expect ana.get(path).text_at("status") == "released"

    _ = set_side(ana, "2", "3", :open)
    expect ana.get(path).text_at("status") == "held_up"
  })
}

test "a room goes to the earliest arrival, and in a tie to the party that was entered first" {
  with_server(() => {
    add_corridor(1, :locked)
    _ = clean(admin(), "1")
    ids = [16, 14, 14].map(hour => enter_without_end("Okafor", ["1"], hour))

    suites = admin().get("/suites")
    expect suites.int_at("items.0.party") == ids[1]
    expect suites.text_at("items.0.status") == "released"
    for later in 1..=2 {
      expect suites.text_at("items.{later}.holdups.0.reason") == "reserved"
      expect suites.int_at("items.{later}.holdups.0.party") == ids[1]
    }
  })
}

test "strangers aren't released until both sides of the door between them are locked" {
  with_server(() => {
    add_clean_corridor(3)
    _ = set_side(admin(), "1", "2", :open)
    later = enter(admin(), "Okafor", ["1"], hour: 16).int_at("id")
    earlier = enter(admin(), "Silva", ["2"], hour: 15).int_at("id")
    for party in [later, earlier] { expect arrive(party).status() == 409 }
    expect admin().get("/suites/{later}").json_at("holdups")
      == `[{"reason":"unlocked_door","room":"1","leads_to":"2"}]`
    expect admin().get("/suites/{earlier}").json_at("holdups")
      == `[{"reason":"unlocked_door","room":"2","leads_to":"1"}]`
    expect all_jobs() == ["party {earlier}: lock 1>2"]
    expect admin().get("/spaces").json_at("spaces") == `[["1"],["2"],["3"]]`

    _ = set_side(admin(), "1", "2", :locked)
    for party in [later, earlier] {
      expect admin().get("/suites/{party}").text_at("status") == "released"
    }
  })
}

test "one open side of a door to an occupied room is locked before any arrival's job" {
  with_server(() => {
    add_clean_corridor(3)
    staying = enter(admin(), "Okafor", ["1"]).int_at("id")
    expect arrive(staying).status() == 204
    due = enter(admin(), "Silva", ["3"], hour: 13).int_at("id")
    _ = dirty(admin(), "3")
    _ = set_side(admin(), "2", "1", :open)

    expect all_jobs() == ["urgent: lock 2>1", "party {due}: clean 3"]
    suite = admin().get("/suites/{staying}")
    expect suite.text_at("status") == "checked_in" and suite.json_at("holdups") == "[]"
  })
}

test "a suite waits for the far side of a door to a room that nobody has booked" {
  with_server(() => {
    add_clean_corridor(3)
    family = enter(admin(), "Okafor", ["1", "2"]).int_at("id")
    for (room, neighbor) in [("1", "2"), ("2", "1"), ("3", "2")] {
      _ = set_side(admin(), room, neighbor, :open)
    }

    expect admin().get("/suites/{family}").json_at("holdups")
      == `[{"reason":"unlocked_door","room":"2","leads_to":"3"}]`
    expect all_jobs() == ["party {family}: lock 3>2"]
  })
}

// A report needs no claim, so this is what the service does if a door is opened without one.
test "an old job that joins the halves of a split party gets the door locked again" {
  guests_inside = each(0..=2)
  with_server(() => {
    add_corridor(2, :locked)
    for room in ["1", "2"] { _ = clean(admin(), room) }
    okafor = enter(admin(), "Okafor", ["1", "2"]).int_at("id")
    expect all_jobs() == ["party {okafor}: open 1>2", "party {okafor}: open 2>1"]

    expect admin().put("/parties/{okafor}", entry("Okafor", ["1"])).status() == 204
    parties = [okafor, enter(admin(), "Silva", ["2"]).int_at("id")]
    expect all_jobs() == []
    for party in parties[..guests_inside] { expect arrive(party).status() == 204 }

    // The first of the old jobs joins nothing by itself.
    expect set_side(admin(), "1", "2", :open).status() == 204
    expect admin().get("/spaces").json_at("spaces") == `[["1"],["2"]]`
    purpose = if guests_inside > 0 { "urgent" } else { "party {okafor}" }
    expect all_jobs() == ["{purpose}: lock 1>2"]

    expect set_side(admin(), "2", "1", :open).status() == 204
    expect admin().get("/spaces").json_at("spaces") == `[["1","2"]]`
    expect all_jobs() == ["{purpose}: lock 1>2", "{purpose}: lock 2>1"]
    for party in parties[guests_inside..] {
      expect admin().get("/suites/{party}").text_at("holdups.0.reason") == "open_door"
      expect arrive(party).text_at("code") == "not_released"
    }

    expect set_side(admin(), "1", "2", :locked).status() == 204
    expect all_jobs() == ["{purpose}: lock 2>1"]
    expect set_side(admin(), "2", "1", :locked).status() == 204
    for party in parties[guests_inside..] { expect arrive(party).status() == 204 }
  })
}

// The database picks each room's holder and the program sorts the jobs, so their orders must agree.
test "arrivals keep their order in any century or time zone, however close they are" {
  (earlier, later, end) = each(
    ("0001-01-01T00:00:00Z", "1969-12-31T23:59:59Z", "1970-01-01T00:00:00Z"),
    ("2027-03-01T15:00:00Z", "9999-12-31T23:59:59Z", "9999-12-31T23:59:59.999999Z"),
    ("2027-03-02T01:00:00+14:00", "2027-03-01T01:00:00-12:00", "2027-03-01T13:00:01Z"),
    ("2027-03-01T15:00:00.001Z", "2027-03-01T15:00:00.002Z", "2027-03-01T15:00:00.002001Z"),
  )

  with_server(() => {
    add_corridor(2, :open)
    _ = enter_between(later, end, ["1", "2"])
    first = enter_between(earlier, later, ["2"])
    expect jobs_at(admin(), "/jobs").map(job => job.purpose.party == first)
      == [true, true, true, false]

    suites = admin().get("/suites")
    expect suites.int_at("items.0.party") == first
    expect suites.int_at("items.1.holdups.1.party") == first
  })
}

fn enter_between(arrives_at: Str, departs_at: Str, rooms: [Str]) -> Int {
  admin().post("/parties", entry_between("Okafor", rooms, arrives_at, departs_at)).int_at("id")
}

test "a suite is held up by a party on another page" {
  with_server(() => {
    add_corridor(1, :locked)
    _ = clean(admin(), "1")
    ids = [15, 15].map(hour => enter_without_end("Okafor", ["1"], hour))

    page = admin().get("/suites?limit=1&after={admin().get("/suites?limit=1").text_at("next")}")
    expect page.int_at("items.0.party") == ids[1]
    expect page.int_at("items.0.holdups.0.party") == ids[0]
  })
}

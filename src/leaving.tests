// Guests who have checked in leave rooms, by checking out or giving them up.
import keys { KeyChecks }
import server/scenarios { TestClient }
import server/test_db
import ./scene {
  add_corridor, admin, all_jobs, arrive, book, clean, connect, depart, enter, entry, giving_up,
  march, nights, refusal, set_side, with_guests, with_server,
}

with scenarios
with Keys, KeyChecks = scene.fake_keys()

// Like `with_guests`, once they've added 102.
fn with_guests_in_two_rooms(play: fn(TestClient, TestClient, Int)) {
  with_guests((ana, dee, a) => {
    expect dee.put("/parties/{a}", nights(["101", "102"], 1, 3)).status() == 204
    play(ana, dee, a)
  })
}

// ## Giving up a room

test "a rebooking only takes a room from guests if it says that they give it up" {
  with_guests_in_two_rooms((_, dee, a) => {
    longer = nights(["101"], 1, 4)
    for body in [longer, giving_up([], longer), giving_up(["101", "103"], longer)] {
      expect refusal(409, "room_in_use", () => dee.put("/parties/{a}", body))
        == "guests are in room 102, and gives_up doesn't list it"
    }

    expect dee.put("/parties/{a}", giving_up(["102", "105"], longer)).status() == 204
    party = dee.get("/parties/{a}")
    expect party.json_at("rooms") == `["101"]` and party.text_at("departs_at") == march(4, 11)
  })
}

test "room_in_use names the lowest room that isn't listed, and other listed rooms don't matter" {
  with_guests_in_two_rooms((_, dee, a) => {
    expect dee.put("/parties/{a}", nights(["104", "103", "102", "101"], 1, 3)).status() == 204
    kept = nights(["102"], 1, 3)
    for (body, lowest) in [(copy kept, 101), (giving_up(["101"], kept), 103)] {
      expect refusal(409, "room_in_use", () => dee.put("/parties/{a}", body))
        .contains("room {lowest},")
    }

    listed = giving_up(["104", "999", "102", "101", "103", "101"], kept)
    expect dee.put("/parties/{a}", listed).status() == 204
    expect dee.get("/parties/{a}").json_at("rooms") == `["102"]`
  })
}

test "room_in_use comes after checked_in, but before room_booked" {
  with_guests_in_two_rooms((_, dee, a) => {
    elsewhere = nights(["103"], 1, 3)
    for body in [copy elsewhere, giving_up(["101", "102"], elsewhere)] {
      _ = refusal(409, "checked_in", () => dee.put("/parties/{a}", body))
    }

    _ = book(nights(["101"], 3, 5))
    longer = nights(["101"], 1, 4)
    _ = refusal(409, "room_in_use", () => dee.put("/parties/{a}", longer))
    _ = refusal(409, "room_booked", () => dee.put("/parties/{a}", giving_up(["102"], longer)))
  })
}

test "a room that guests give up is locked off, and is cleaned before they can have it again" {
  with_server(() => {
    add_corridor(2, :open)
    id = enter(admin(), "Okafor", ["1", "2"]).int_at("id")
    for room in ["1", "2"] { _ = clean(admin(), room) }
    expect arrive(id).status() == 204
    _ = clean(admin(), "2")

    expect admin().put("/parties/{id}", giving_up(["2"], entry("Okafor", ["1"]))).status() == 204
    jobs = admin().get("/jobs")
    expect jobs.text_at("jobs.0.purpose.kind") == "urgent"
    expect jobs.text_at("jobs.2.action") == "clean" and jobs.text_at("jobs.2.room") == "2"

    both = entry("Okafor", ["1", "2"])
    expect admin().put("/parties/{id}", both).text_at("code") == "not_released"
    _ = clean(admin(), "2")
    expect admin().put("/parties/{id}", both).status() == 204
    expect admin().get("/jobs").json_at("jobs") == "[]"
  })
}

test "an entry doesn't take gives_up, and a rebooking's has to list rooms" {
  with_guests((_, dee, a) => {
    for reply in [
      dee.post("/parties", giving_up([], nights(["105"], 1, 3))),
      dee.put("/parties/{a}", giving_up(["next door"], nights(["101"], 1, 3))),
    ] {
      expect reply.status() == 400 and reply.text_at("field").starts_with("gives_up")
    }
  })
}

// ## The doors that guests leave behind

// "101>102" is room 101's side of its door to 102.
fn open_sides() -> List<Text> {
  test_db.rows("select room || '>' || neighbor from door_side where position = 'open'")
    .filter_map(row => row[0])
    .sorted()
}

test "strangers aren't let in on both sides of a door that the last guests may have opened" {
  (first, second) = each(("101", "102"), ("102", "101"))
  with_guests_in_two_rooms((ana, _, a) => {
    expect all_jobs() == [] and open_sides() == []
    expect depart(a).status() == 204
    expect open_sides() == ["101>102", "102>101"]
    expect ana.get("/spaces").json_at("spaces.0") == `["101","102"]`
    expect all_jobs() == ["routine: clean 101", "routine: clean 102"]

    b = book(nights(["101"], 3, 5))
    c = book(nights(["102"], 3, 5))
    expect all_jobs() == [
      "party {b}: lock 101>102",
      "party {b}: lock 102>101",
      "party {b}: clean 101",
      "party {c}: clean 102",
    ]

    for room in ["101", "102"] { expect clean(ana, room).status() == 204 }
    for (room, neighbor) in [(first, second), (second, first)] {
      for party in [b, c] { _ = refusal(409, "not_released", () => arrive(party)) }
      expect set_side(ana, room, neighbor, :locked).status() == 204
    }

    for party in [b, c] { expect arrive(party).status() == 204 }
  })
}

test "a door that guests left between empty rooms has no job, but stops others from adding one" {
  with_guests((ana, dee, a) => {
    b = book(nights(["102"], 1, 3))
    expect arrive(b).status() == 204
    expect dee.put("/parties/{b}", nights(["102", "103"], 1, 3)).status() == 204
    expect depart(b).status() == 204
    for room in ["102", "103"] { expect clean(ana, room).status() == 204 }
    expect all_jobs() == []

    larger = nights(["101", "102"], 1, 3)
    for (room, neighbor) in [("102", "103"), ("103", "102")] {
      expect refusal(409, "not_released", () => dee.put("/parties/{a}", larger))
        == "the door from room 102 to room 103 isn't locked on both sides"
      expect set_side(ana, room, neighbor, :locked).status() == 204
    }

    expect dee.put("/parties/{a}", larger).status() == 204
  })
}

test "a room that guests give up is locked off from the one that they keep, just once" {
  with_guests_in_two_rooms((ana, dee, a) => {
    moved = giving_up(["101"], nights(["102", "103"], 1, 3))
    expect dee.put("/parties/{a}", moved).status() == 204
    expect open_sides() == ["101>102", "102>101"]
    expect all_jobs() == ["urgent: lock 101>102", "urgent: lock 102>101", "routine: clean 101"]

    for (room, neighbor) in [("101", "102"), ("102", "101")] {
      expect set_side(ana, room, neighbor, :locked).status() == 204
    }

    expect dee.put("/parties/{a}", moved).status() == 204
    expect open_sides() == []
  })
}

test "a door between two rooms that are given up is open, but not one between two that are kept" {
  with_guests((_, dee, a) => {
    expect dee.put("/parties/{a}", nights(["101", "102", "103", "104"], 1, 3)).status() == 204
    fewer = giving_up(["101", "102", "103", "104"], nights(["101", "102"], 1, 3))
    expect dee.put("/parties/{a}", fewer).status() == 204
    expect open_sides() == ["102>103", "103>102", "103>104", "104>103"]
  })
}

test "a door from a room that's given up to one that's added at the same time stays locked" {
  with_guests_in_two_rooms((_, dee, a) => {
    expect connect("101", "103", :locked).status() == 204
    expect dee.put("/parties/{a}", giving_up(["101"], nights(["102", "103"], 1, 3))).status() == 204
    expect open_sides() == ["101>102", "102>101"]
  })
}

test "a party that never checked in leaves every door as it was" {
  with_guests_in_two_rooms((_, dee, _) => {
    b = book(nights(["103", "104", "105"], 1, 3))
    expect dee.put("/parties/{b}", nights(["103", "104"], 1, 3)).status() == 204
    expect dee.delete("/parties/{b}").status() == 204
    expect open_sides() == []
  })
}

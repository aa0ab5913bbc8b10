// Callers who race. Each test runs many times, with the server's tasks in different orders.
import keys { KeyChecks }
import tasks
import server/scenarios
import ./scene {
  add_corridor, admin, all_jobs, arrive, book, claim_side, clean, depart, enter, entry, hire,
  nights, open_hotel, set_side, with_guests, with_server, with_token,
}

with scenarios
with Keys, KeyChecks = scene.fake_keys()

test "a check-in that races a rebooking never gets the dirty room" {
  set_time_limit(120s)
  with_server(() => {
    add_corridor(2, :locked)
    _ = clean(admin(), "1")
    id = enter(admin(), "Okafor", ["1"]).int_at("id")
    (checked_in, rebooked) = simulate(
      only: [],
      () => tasks.all(
        () => arrive(id).status(),
        () => admin().put("/parties/{id}", entry("Okafor", ["2"])).status(),
      ),
    )

    room = admin().get("/parties/{id}").text_at("rooms.0")
    expect (checked_in, rebooked) == if room == "1" { (204, 409) } else { (409, 204) }
  })
}

test "when a walk-in races a booked party for a room, just one of them gets it" {
  set_time_limit(120s)
  with_server(() => {
    add_corridor(1, :locked)
    _ = clean(admin(), "1")
    booked = enter(admin(), "Okafor", ["1"], hour: 16).int_at("id")
    (checked_in, walked_in) = simulate(
      only: [],
      () => tasks.all(
        () => arrive(booked),
        () => {
          entered = enter(admin(), "Silva", ["1"], hour: 9)
          if entered.status() == 201 { arrive(entered.int_at("id")) } else { entered }
        },
      ),
    )

    if checked_in.status() == 204 {
      expect walked_in.text_at("code") == "room_booked"
    } else {
      expect checked_in.text_at("code") == "not_released" and walked_in.status() == 204
    }
  })
}

test "when a longer stay races an entry for the extra night, just one of them succeeds" {
  set_time_limit(120s)
  with_guests((_, dee, staying) => {
    (lengthened, entered) = simulate(
      only: [],
      () => tasks.all(
        () => dee.put("/parties/{staying}", nights(["101"], 1, 5)),
        () => dee.post("/parties", nights(["101"], 4, 6)),
      ),
    )

    if dee.get("/parties").int_at("items.size") == 1 {
      expect lengthened.status() == 204 and entered.text_at("code") == "room_booked"
    } else {
      expect lengthened.text_at("code") == "room_booked" and entered.status() == 201
    }
  })
}

test "when two parties that have checked in race for the room between them, just one gets it" {
  set_time_limit(120s)
  with_server(() => {
    (_, dee) = open_hotel()
    parties = ["101", "103"].map(room => book(nights([room], 1, 3)))
    for party in parties { expect arrive(party).status() == 204 }
    replies = simulate(only: [], () => tasks.map_index(2, at => {
      dee.put("/parties/{parties[at]}", nights(["{101 + at}", "{102 + at}"], 1, 3))
    }))

    winner = if replies[0].status() == 204 { 0 } else { 1 }
    expect replies[winner].status() == 204 and replies[1 - winner].text_at("code") == "room_booked"
    expect dee.get("/parties/{parties[winner]}").int_at("rooms.size") == 2
    expect dee.get("/parties/{parties[1 - winner]}").int_at("rooms.size") == 1
  })
}

test "when one clerk adds a room as another lengthens the stay without it, the guests keep it" {
  set_time_limit(120s)
  with_guests((_, dee, a) => {
    (added, lengthened) = simulate(
      only: [],
      () => tasks.all(
        () => dee.put("/parties/{a}", nights(["101", "102"], 1, 3)),
        () => admin().put("/parties/{a}", nights(["101"], 1, 4)),
      ),
    )

    expect added.status() == 204 and dee.get("/parties/{a}").json_at("rooms") == `["101","102"]`
    expect lengthened.status() == 204 or lengthened.text_at("code") == "room_in_use"
  })
}

// If the rebooking comes second, there's no party left to add a room.
test "when guests add a room as they're checked out, its door is open just if they had it" {
  set_time_limit(120s)
  with_guests((ana, dee, a) => {
    (added, departed) = simulate(
      only: [],
      () => tasks.all(
        () => dee.put("/parties/{a}", nights(["101", "102"], 1, 3)).status(),
        () => depart(a).status(),
      ),
    )

    is_open = ana.get("/spaces").json_at("spaces.0") == `["101","102"]`
    expect (added, departed) == (if is_open { 204 } else { 404 }, 204)
  })
}

test "when guests race a later party's check-in for the room next door, just one gets it" {
  set_time_limit(120s)
  with_guests((_, dee, staying) => {
    early = book(nights(["102"], 4, 6))
    (added, checked_in) = simulate(
      only: [],
      () => tasks.all(
        () => dee.put("/parties/{staying}", nights(["101", "102"], 1, 3)),
        () => arrive(early),
      ),
    )

    if dee.get("/suites/{early}").text_at("status") == "checked_in" {
      expect added.text_at("code") == "room_booked" and checked_in.status() == 204
    } else {
      expect added.status() == 204 and checked_in.text_at("code") == "not_released"
    }
  })
}

test "when guests race a claim for the room next door, just one of them succeeds" {
  set_time_limit(120s)
  with_guests((ana, dee, staying) => {
    _ = book(nights(["102", "103"], 5, 7))
    (added, claimed) = simulate(
      only: [],
      () => tasks.all(
        () => dee.put("/parties/{staying}", nights(["101", "102"], 1, 3)),
        () => claim_side(ana, "102", "103"),
      ),
    )

    if ana.get("/rooms/102/doors").contains("claimed_by") {
      expect added.text_at("code") == "door_claimed" and claimed.status() == 204
    } else {
      expect added.status() == 204 and claimed.text_at("code") == "job_withdrawn"
    }
  })
}

test "when two entries race for one night in a room, just one of them succeeds" {
  set_time_limit(120s)
  with_server(() => {
    (_, dee) = open_hotel()
    replies =
      simulate(only: [], () => tasks.map_index(2, _ => dee.post("/parties", nights(["301"], 1, 2))))

    winner = if replies[0].status() == 201 { 0 } else { 1 }
    expect replies[winner].status() == 201 and replies[1 - winner].text_at("code") == "room_booked"
    expect dee.get("/parties").int_at("items.size") == 1
  })
}

test "housekeepers who report at once all count" {
  set_time_limit(120s)
  with_server(() => {
    add_corridor(2, :locked)
    id = enter(admin(), "Okafor", ["1", "2"]).int_at("id")
    statuses = simulate(only: [], () => tasks.map_index(2, index => {
      (room, neighbor) = ("{1 + index}", "{2 - index}")
      (set_side(admin(), room, neighbor, :open).status(), clean(admin(), room).status())
    }))

    expect statuses == [(204, 204), (204, 204)]
    expect admin().get("/suites/{id}").text_at("status") == "released"
  })
}

test "when a booking races the removal of a door between its rooms, just one of them succeeds" {
  set_time_limit(120s)
  is_rebooking = each(false, true)
  with_server(() => {
    add_corridor(2, :locked)
    if is_rebooking { expect enter(admin(), "Okafor", ["1"]).int_at("id") == 1 }
    body = entry("Okafor", ["1", "2"])
    (booked, removed) = simulate(
      only: [],
      () => tasks.all(
        () => if is_rebooking {
          admin().put("/parties/1", body)
        } else {
          admin().post("/parties", body)
        },
        () => admin().delete("/rooms/2/doors/1"),
      ),
    )

    has_door = admin().get("/rooms/1/doors").int_at("doors.size") == 1
    expect admin().get("/parties").contains(`["1","2"]`) == has_door
    if has_door {
      expect booked.status() == if is_rebooking { 204 } else { 201 }
      expect removed.text_at("code") == "door_in_suite"
    } else {
      expect booked.text_at("code") == "not_connected" and removed.status() == 204
    }
  })
}

test "a door that opens during a check-in either stops it, or gets an urgent job to lock it" {
  set_time_limit(120s)
  with_server(() => {
    add_corridor(2, :locked)
    _ = clean(admin(), "1")
    id = enter(admin(), "Okafor", ["1"]).int_at("id")
    (checked_in, reported) = simulate(
      only: [],
      () => tasks.all(() => arrive(id), () => set_side(admin(), "2", "1", :open)),
    )

    expect reported.status() == 204
    suite = admin().get("/suites/{id}")
    if suite.text_at("status") == "checked_in" {
      expect checked_in.status() == 204
      expect all_jobs() == ["urgent: lock 2>1", "routine: clean 2"]
    } else {
      expect checked_in.text_at("code") == "not_released"
      expect suite.json_at("holdups") == `[{"reason":"unlocked_door","room":"1","leads_to":"2"}]`
      expect all_jobs() == ["party {id}: lock 2>1", "routine: clean 2"]
    }
  })
}

// The room is clean until the check-out and free after it, so a check-in could only succeed by
// reading those at different moments.
test "a check-in that races the last guests' check-out never gets their room" {
  set_time_limit(120s)
  with_server(() => {
    add_corridor(1, :locked)
    _ = clean(admin(), "1")
    leaving = enter(admin(), "Okafor", ["1"]).int_at("id")
    expect arrive(leaving).status() == 204
    _ = clean(admin(), "1")
    next = enter(admin(), "Silva", ["1"], hour: 16).int_at("id")
    statuses = simulate(
      only: [],
      () => tasks.all(() => arrive(next).status(), () => depart(leaving).status()),
    )
    expect statuses == (409, 204)
  })
}

test "when two housekeepers claim one job at once, just one of them gets it" {
  set_time_limit(120s)
  with_server(() => {
    staff = [hire("ana", :housekeeper), hire("ben", :housekeeper)]
    add_corridor(2, :locked)
    _ = enter(admin(), "Okafor", ["1", "2"])
    replies = simulate(only: [], () => tasks.map_index(2, at => claim_side(staff[at].1, "1", "2")))

    winner = if replies[0].status() == 204 { 0 } else { 1 }
    expect replies[winner].status() == 204 and replies[1 - winner].text_at("code") == "door_claimed"
    expect admin().get("/rooms/1/doors").int_at("doors.0.claimed_by") == staff[winner].0
  })
}

test "when a claim races a change that takes one of its rooms, just one of them succeeds" {
  set_time_limit(120s)
  (method, path, body, success) = each(
    ("POST", "/parties", entry("Silva", ["2"], hour: 13), 201),
    ("PUT", "/parties/1", entry("Okafor", ["1"]), 204),
    ("DELETE", "/parties/1", "", 204),
  )

  with_server(() => {
    (_, ana) = hire("ana", :housekeeper)
    add_corridor(2, :locked)
    expect enter(admin(), "Okafor", ["1", "2"]).int_at("id") == 1
    (claimed, changed) = simulate(
      only: [],
      () => tasks.all(() => claim_side(ana, "1", "2"), () => admin().call(method, path, body)),
    )

    if ana.get("/rooms/1/doors").contains("claimed_by") {
      expect claimed.status() == 204 and changed.text_at("code") == "door_claimed"
    } else {
      expect claimed.text_at("code") == "job_withdrawn" and changed.status() == success
    }
  })
}

test "a manager who renews their token as it's revoked is left without one" {
  set_time_limit(120s)
  with_server(() => {
    (id, mo) = hire("mo", :manager)
    path = "/accounts/{id}/token"
    (renewed, revoked) =
      simulate(only: [], () => tasks.all(() => mo.post(path, ""), () => admin().delete(path)))

    expect revoked.status() == 204 and mo.get("/jobs").status() == 401
    if renewed.status() != 401 {
      expect with_token("mo", renewed.text_at("token")).get("/jobs").status() == 401
    }
  })
}

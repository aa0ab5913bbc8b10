import keys { KeyChecks }
import server/scenarios { move_clock }
import ./scene {
  admin, arrive, book, claim_side, clean, depart, enter, enter_without_end, entry, entry_between,
  expect_booked, march, nights, open_hotel, with_server,
}

with scenarios
with Keys, KeyChecks = scene.fake_keys()

test "a room can be booked from the moment that the last stay ends, and no sooner" {
  with_server(() => {
    (_, dee) = open_hotel()
    a = book(nights(["101", "102"], 1, 3))
    expect_booked("102", a, () => dee.post("/parties", nights(["102", "103"], 2, 4)))
    too_soon = entry_between("B", ["102", "103"], "2027-03-03T10:59:59.999999Z", march(4, 11))
    expect_booked("102", a, () => dee.post("/parties", too_soon))

    b = book(entry_between("B", ["102", "103"], march(3, 11), march(4, 11)))
    expect dee.get("/suites/{b}").json_at("holdups.0")
      == `{"reason":"reserved","room":"102","party":1,"departs_at":"2027-03-03T11:00:00.000Z"}`
  })
}

test "guests can stay on until the next party is due, or leave sooner" {
  with_server(() => {
    (_, dee) = open_hotel()
    a = book(nights(["101"], 1, 3))
    expect arrive(a).status() == 204
    b = book(nights(["101"], 4, 6))
    expect dee.put("/parties/{a}", nights(["101"], 1, 4)).status() == 204
    expect_booked("101", b, () => dee.put("/parties/{a}", nights(["101"], 1, 5)))
    expect dee.get("/parties/{a}").text_at("departs_at") == march(4, 11)
    expect arrive(b).text_at("code") == "not_released"

    // They're in the room now, so they can't skip over the next party.
    expect_booked("101", b, () => dee.put("/parties/{a}", nights(["101"], 7, 8)))

    expect dee.put("/parties/{b}", nights(["103"], 4, 6)).status() == 204
    expect dee.put("/parties/{a}", nights(["101"], 1, 5)).status() == 204
    expect dee.put("/parties/{a}", nights(["101"], 1, 2)).status() == 204
    expect dee.post("/parties", nights(["101"], 2, 3)).status() == 201
  })
}

test "guests who check in early have their room from then on" {
  with_server(() => {
    (_, dee) = open_hotel()
    a = book(nights(["101"], 10, 12))
    expect arrive(a).status() == 204
    expect_booked("101", a, () => dee.post("/parties", nights(["101"], 1, 2)))

    expect depart(a).status() == 204
    expect dee.post("/parties", nights(["101"], 1, 2)).status() == 201
  })
}

test "a departure time that has passed frees no room" {
  has_come = each(false, true)
  with_server(() => {
    (ana, dee) = open_hotel()
    a = book(nights(["101"], 1, 3))
    if has_come { expect arrive(a).status() == 204 }
    b = book(nights(["101"], 4, 6))
    _ = clean(ana, "101")
    (suites, jobs) = (ana.get("/suites").body, ana.get("/jobs").body)

    move_clock(24h * 4)
    expect (ana.get("/suites").body, ana.get("/jobs").body) == (suites, jobs)
    expect dee.get("/suites/{b}").text_at("holdups.0.departs_at") == march(3, 11)
    expect arrive(b).text_at("code") == "not_released"
  })
}

test "a refusal names the lowest room, and the earliest party there" {
  with_server(() => {
    (_, dee) = open_hotel()
    _ = book(nights(["103"], 1, 3))
    _ = book(nights(["102"], 6, 8))
    earliest = book(nights(["102"], 4, 6))
    _ = book(nights(["102"], 1, 2))
    expect_booked("102", earliest, () => dee.post("/parties", nights(["103", "102", "101"], 2, 9)))
  })
}

test "room_booked comes after the other refusals, but before door_claimed" {
  with_server(() => {
    (ana, dee) = open_hotel()
    f = book(nights(["101", "102"], 5, 7))
    expect claim_side(ana, "101", "102").status() == 204
    expect_booked("102", f, () => dee.post("/parties", nights(["102"], 4, 6)))
    sooner = dee.post("/parties", nights(["102"], 1, 2))
    expect sooner.text_at("code") == "door_claimed" and sooner.text_at("error").contains("Ana")
    w = book(nights(["102"], 7, 8))
    expect_booked("102", f, () => dee.put("/parties/{w}", nights(["102"], 4, 6)))

    staying = book(nights(["103"], 5, 7))
    expect arrive(staying).status() == 204
    expect dee.put("/parties/{staying}", nights(["102"], 5, 7)).text_at("code") == "checked_in"
    expect_booked("102", f, () => dee.put("/parties/{staying}", nights(["102", "103"], 5, 7)))
    expect dee.post("/parties", nights(["102", "104"], 5, 7)).text_at("code") == "not_connected"
    expect dee.put("/parties/99", nights(["102"], 5, 7)).status() == 404
  })
}

test "parties from before stays had an end take turns, and are given ends from the first on" {
  with_server(() => {
    _ = open_hotel()
    staying = enter_without_end("Okafor", ["301"], hour: 16)
    expect arrive(staying).status() == 204
    waiting = enter_without_end("Silva", ["301"], hour: 14)
    expect admin().get("/suites/{waiting}").json_at("holdups.0")
      == `{"reason":"occupied","room":"301","party":1}`
    expect_booked("301", staying, () => enter(admin(), "Tanaka", ["301"], hour: 18))

    expect_booked("301", staying, () => admin().put("/parties/{waiting}", nights(["301"], 2, 3)))
    expect_booked("301", waiting, () => admin().put("/parties/{staying}", nights(["301"], 1, 2)))
    expect admin().put("/parties/{staying}", entry("Okafor", ["301"], hour: 13)).status() == 204
    expect admin().put("/parties/{waiting}", nights(["301"], 2, 3)).status() == 204
  })
}

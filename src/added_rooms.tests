// Guests who have checked in take the room next door.
import json
import keys { KeyChecks }
import server/scenarios
import ./model { Departure, Offer }
import ./scene {
  admin, all_jobs, arrive, book, claim_side, clean, depart, dirty, expect_booked, giving_up, march,
  nights, refusal, set_side, with_guests,
}

with scenarios
with Keys, KeyChecks = scene.fake_keys()

fn dirty_rooms() -> List<Text> {
  rooms = json.parse(admin().get("/rooms").body)
  rooms.at("items")
    .items()
    .filter(room => not room.at("is_clean").bool())
    .map(room => room.at("number").text())
}

test "guests take the room next door, open the door themselves, and leave both to be cleaned" {
  with_guests((ana, dee, a) => {
    expect dee.put("/parties/{a}", nights(["101", "102"], 1, 3)).status() == 204
    suite = ana.get("/suites/{a}")
    expect suite.text_at("status") == "checked_in" and suite.json_at("rooms") == `["101","102"]`
    expect dirty_rooms() == ["101", "102"] and all_jobs() == []

    for (room, neighbor) in [("101", "102"), ("102", "101")] {
      expect set_side(ana, room, neighbor, :open).status() == 204 and all_jobs() == []
    }

    expect ana.get("/spaces").json_at("spaces.0") == `["101","102"]`
    expect depart(a).status() == 204
    expect all_jobs() == ["routine: clean 101", "routine: clean 102"]
  })
}

test "guests' rooms have to connect, and to include one that they have" {
  with_guests((_, dee, a) => {
    _ = refusal(400, "not_connected", () => dee.put("/parties/{a}", nights(["101", "103"], 1, 3)))
    _ = refusal(409, "checked_in", () => dee.put("/parties/{a}", nights(["102"], 1, 3)))
    _ = refusal(409, "checked_in", () => dee.put("/parties/{a}", nights(["201", "202"], 1, 3)))
    expect dee.put("/parties/{a}", nights(["101", "102", "103"], 1, 3)).status() == 204
  })
}

test "a party that has booked an added room for later keeps its booking, and waits" {
  with_guests((ana, dee, a) => {
    b = book(nights(["102"], 2, 4))
    expect_booked("102", b, () => dee.put("/parties/{a}", nights(["101", "102"], 1, 3)))

    expect dee.put("/parties/{b}", nights(["102"], 3, 4)).status() == 204
    expect dee.put("/parties/{a}", nights(["101", "102"], 1, 3)).status() == 204
    expect ana.get("/suites/{b}").json_at("holdups")
      == `[{"reason":"occupied","room":"102","party":1,"departs_at":"2027-03-03T11:00:00.000Z"},`
        + `{"reason":"dirty","room":"102"}]`

    listed = ana.get("/departures?until={march(3, 11)}").json_at("departures")
    expect json.decode<List<Departure>>(listed).map(due => (due.room, due.party, due.next?.party))
      == [("102", a, some(b)), ("101", a, none)]
  })
}

test "an added room is booked until the new departure, and for all earlier time" {
  with_guests((_, dee, a) => {
    _ = book(nights(["102"], 4, 6))
    _ = refusal(409, "room_booked", () => dee.put("/parties/{a}", nights(["101", "102"], 1, 5)))
    expect dee.get("/parties/{a}").text_at("departs_at") == march(3, 11)
    _ = refusal(409, "room_booked", () => dee.put("/parties/{a}", nights(["101", "102"], 7, 8)))
    expect dee.put("/parties/{a}", nights(["101", "102"], 1, 4)).status() == 204
  })
}

test "guests can't take a room from a party whose door is claimed" {
  with_guests((ana, dee, a) => {
    _ = book(nights(["102", "103"], 5, 7))
    expect claim_side(ana, "102", "103").status() == 204
    _ = refusal(409, "door_claimed", () => dee.put("/parties/{a}", nights(["101", "102"], 1, 3)))

    expect set_side(ana, "102", "103", :locked).status() == 204
    expect dee.put("/parties/{a}", nights(["101", "102"], 1, 3)).status() == 204
    expect all_jobs() == []
    expect claim_side(ana, "103", "102").text_at("code") == "job_withdrawn"
  })
}

test "guests can add one room and give up another, which is then cleaned and offered" {
  with_guests((_, dee, a) => {
    expect dee.put("/parties/{a}", nights(["101", "102"], 1, 3)).status() == 204
    expect dee.put("/parties/{a}", giving_up(["101"], nights(["102", "103"], 1, 3))).status() == 204
    expect all_jobs() == ["urgent: lock 101>102", "urgent: lock 102>101", "routine: clean 101"]

    reply = dee.get("/vacancies?size=1&arrives_at={march(1, 15)}&departs_at={march(2, 11)}")
    expect json.decode<List<Offer>>(reply.json_at("vacancies")) == [
      Offer { rooms: ["101"], among: ["101"] },
      Offer { rooms: ["301"], among: ["301"] },
      Offer { rooms: ["104"], among: ["104", "105"] },
      Offer { rooms: ["201"], among: ["201", "202"] },
    ]
  })
}

test "guests can stay on by giving up a room that's booked, with its door open, for another" {
  with_guests((ana, dee, a) => {
    expect dee.put("/parties/{a}", nights(["101", "102"], 1, 3)).status() == 204
    for (room, neighbor) in [("101", "102"), ("102", "101")] {
      _ = set_side(ana, room, neighbor, :open)
    }

    next = book(nights(["101"], 3, 4))
    expect dee.put("/parties/{a}", giving_up(["101"], nights(["102", "103"], 1, 5))).status() == 204
    expect all_jobs() == ["urgent: lock 101>102", "urgent: lock 102>101", "party {next}: clean 101"]
  })
}

test "guests aren't let into a dirty room" {
  with_guests((ana, dee, a) => {
    expect dirty(ana, "102").status() == 204
    expect refusal(409, "not_released", () => dee.put("/parties/{a}", nights(["101", "102"], 1, 3)))
      == "room 102 is dirty"

    expect clean(ana, "102").status() == 204
    expect dee.put("/parties/{a}", nights(["101", "102"], 1, 3)).status() == 204
  })
}

test "guests aren't let into a room until its door to strangers is locked on both sides" {
  (room, neighbor) = each(("102", "103"), ("103", "102"))
  with_guests((ana, dee, a) => {
    expect arrive(book(nights(["103"], 1, 3))).status() == 204
    _ = set_side(ana, room, neighbor, :open)
    expect refusal(409, "not_released", () => dee.put("/parties/{a}", nights(["101", "102"], 1, 3)))
      == "the door from room 102 to room 103 isn't locked on both sides"

    expect all_jobs() == ["urgent: lock {room}>{neighbor}"]
    _ = set_side(ana, room, neighbor, :locked)
    expect dee.put("/parties/{a}", nights(["101", "102"], 1, 3)).status() == 204
  })
}

test "an added room's not_released comes after room_booked, but before door_claimed" {
  with_guests((ana, dee, a) => {
    _ = book(nights(["102", "103"], 5, 7))
    expect claim_side(ana, "102", "103").status() == 204
    _ = dirty(ana, "102")
    _ = refusal(409, "room_booked", () => dee.put("/parties/{a}", nights(["101", "102"], 1, 6)))
    _ = refusal(409, "not_released", () => dee.put("/parties/{a}", nights(["101", "102"], 1, 3)))
  })
}

// Guests who have checked in leave rooms, by checking out or giving them up.
import keys { KeyChecks }
import server/scenarios { TestClient }
import ./scene { admin, book, giving_up, march, nights, refusal, with_guests }

with scenarios
with Keys, KeyChecks = scene.fake_keys()

// Like `with_guests`, once they've added 102.
fn with_guests_in_two_rooms(play: fn(TestClient, TestClient, Int)) {
  with_guests((ana, dee, a) => {
    expect dee.put("/parties/{a}", nights(["101", "102"], 1, 3)).status() == 204
    play(ana, dee, a)
  })
}

test "a rebooking only takes a room from guests if it says that they give it up" {
  with_guests_in_two_rooms((_, dee, a) => {
    longer = nights(["101"], 1, 4)
    for body in [longer, giving_up([], longer), giving_up(["101", "103"], longer)] {
      expect refusal(409, "room_in_use", () => dee.put("/parties/{a}", body))
        == "guests are in room 102, and gives_up doesn't list it"
    }

    expect dee.put("/parties/{a}", giving_up(["102", "105"], longer)).status() == 204
    party = dee.get("/parties/{a}")
    expect party.json_at("rooms") == `["101"]` and party.text_at("departs_at") == march(4, 11)
  })
}

test "room_in_use names the lowest room that isn't listed, and other listed rooms don't matter" {
  with_guests_in_two_rooms((_, dee, a) => {
    expect dee.put("/parties/{a}", nights(["104", "103", "102", "101"], 1, 3)).status() == 204
    kept = nights(["102"], 1, 3)
    for (body, lowest) in [(copy kept, 101), (giving_up(["101"], kept), 103)] {
      expect refusal(409, "room_in_use", () => dee.put("/parties/{a}", body))
        .contains("room {lowest},")
    }

    listed = giving_up(["104", "999", "102", "101", "103", "101"], kept)
    expect dee.put("/parties/{a}", listed).status() == 204
    expect dee.get("/parties/{a}").json_at("rooms") == `["102"]`
  })
}

test "room_in_use comes after checked_in, but before room_booked" {
  with_guests_in_two_rooms((_, dee, a) => {
    elsewhere = nights(["103"], 1, 3)
    for body in [copy elsewhere, giving_up(["101", "102"], elsewhere)] {
      _ = refusal(409, "checked_in", () => dee.put("/parties/{a}", body))
    }

    _ = book(nights(["101"], 3, 5))
    longer = nights(["101"], 1, 4)
    _ = refusal(409, "room_in_use", () => dee.put("/parties/{a}", longer))
    _ = refusal(409, "room_booked", () => dee.put("/parties/{a}", giving_up(["102"], longer)))
  })
}

test "an entry doesn't take gives_up, and a rebooking's has to list rooms" {
  with_guests((_, dee, a) => {
    for reply in [
      dee.post("/parties", giving_up([], nights(["105"], 1, 3))),
      dee.put("/parties/{a}", giving_up(["next door"], nights(["101"], 1, 3))),
    ] {
      expect reply.status() == 400 and reply.text_at("field").starts_with("gives_up")
    }
  })
}

// What holds for all of the routes. Tests of who may call them are in access.tests.
import keys { KeyChecks }
import server/scenarios
import ./scene {
  add_corridor, admin, arrive, claim_side, clean, connect, depart, enter, entry, set_side,
  with_server,
}

with scenarios
with Keys, KeyChecks = scene.fake_keys()

test "a path to something that isn't there gets 404, whoever has the rooms around it" {
  (booked, is_checked_in) = (each(1..=3), each(false, true))
  with_server(() => {
    add_corridor(3, :locked)
    rooms = ["1", "2", "3"][..booked]
    for room in 1..booked {
      _ = set_side(admin(), "{room}", "{room + 1}", :open)
      _ = set_side(admin(), "{room + 1}", "{room}", :open)
    }

    for room in rooms { _ = clean(admin(), room) }
    party = enter(admin(), "Okafor", rooms).int_at("id")
    if is_checked_in { expect arrive(party).status() == 204 }

    // There's no room 4, and only rooms that are side by side have a door.
    for room in 1..=4 {
      for neighbor in 1..=4 {
        if (room - neighbor).abs() == 1 and max(room, neighbor) < 4 { continue }
        expect admin().delete("/rooms/{room}/doors/{neighbor}").status() == 404
        expect set_side(admin(), "{room}", "{neighbor}", :open).status() == 404
        expect claim_side(admin(), "{room}", "{neighbor}").status() == 404
      }
    }

    nobody = party + 1
    for reply in [
      admin().delete("/rooms/4"),
      admin().get("/rooms/4/doors"),
      clean(admin(), "4"),
      connect("4", "1", :open),
      admin().get("/suites/{nobody}"),
      admin().get("/parties/{nobody}"),
      admin().put("/parties/{nobody}", entry("Silva", ["1", "3"])),
      admin().delete("/parties/{nobody}"),
      arrive(nobody),
      depart(nobody),
      admin().post("/accounts/2/token", ""),
      admin().delete("/accounts/2/token"),
    ] {
      expect reply.status() == 404
    }
  })
}

import json
import keys { KeyChecks }
import tasks
import server/access_test { Customer }
import server/request_search
import server/scenarios { anonymous, wait }
import server/test_db
import server/two_worlds
import ./scene {
  add_corridor, add_room, admin, claim_side, clean, connect, enter, entry, hire, hotel_rows,
  set_side, with_server,
}

with scenarios
with Keys, KeyChecks = scene.fake_keys()

fn set_up_staff(name: Str) -> Customer {
  (_, manager) = hire("{name} manager", :manager)
  (_, desk) = hire("{name} desk", :front_desk)
  (housekeeper_id, housekeeper) = hire("{name} housekeeper", :housekeeper)
  (leaver_id, leaver) = hire("{name} leaver", :manager)
  expect manager.delete("/accounts/{leaver_id}/token").status() == 204
  expect leaver.get("/jobs").status() == 401

  (first, second) = ("{housekeeper_id}01", "{housekeeper_id}02")
  for room in [first, second] {
    _ = add_room(room, housekeeper_id)
    _ = clean(housekeeper, room)
  }

  spare = "{housekeeper_id}03"
  _ = add_room(spare)
  door = json.object().put("to", first).put("this_side", "open").put("other_side", "locked")
  expect manager.post("/rooms/{spare}/doors", door.finish()).status() == 204
  expect manager.delete("/rooms/{spare}/doors/{first}").status() == 204
  expect manager.delete("/rooms/{spare}").status() == 204
  _ = add_room(spare)  // So that the test can send that request again.

  _ = connect(first, second, :open)
  _ = set_side(housekeeper, first, second, :locked)
  _ = set_side(housekeeper, second, first, :locked)
  _ = housekeeper.get("/rooms/{first}/doors")
  staying = enter(desk, "{name} staying", [first]).int_at("id")
  expect desk.post("/parties/{staying}/check-in", "").status() == 204
  expected = enter(desk, "{name} expected", [second]).int_at("id")
  _ = desk.put("/parties/{expected}", entry("{name} expected", [second], hour: 16))

  (third, fourth) = ("{housekeeper_id}04", "{housekeeper_id}05")
  for room in [third, fourth] { _ = add_room(room) }
  _ = connect(third, fourth, :locked)
  _ = enter(desk, "{name} family", [third, fourth])
  expect claim_side(housekeeper, third, fourth).status() == 204

  Customer {
    people: [manager, desk, housekeeper],
    refused: [
      (housekeeper, "/parties/*"),
      (housekeeper, "/accounts/*"),
      (desk, "/accounts/*"),
      (desk, "POST PUT DELETE /rooms/*"),
    ],
    never_changes: [
      ([housekeeper], "select * from party"),
      ([housekeeper], "select number, housekeeper from room"),
      ([housekeeper], "select room, neighbor from door_side"),
      ([desk], "select * from door_side"),  // No guests here have two rooms to leave.
      ([desk], "select * from door_claim"),
    ],
    never_sees: [([housekeeper], "select name from party")],
  }
}

// This finds each route by itself, including any that's added later.
test "each role keeps to its own work, and housekeepers never see a guest's name" {
  set_time_limit(10m)
  access_test.run(with_server, set_up_staff, [:shared("/*")], read_rows: test_db.rows)
}

test "only a manager can remove a room, and a refusal changes nothing and names no guest" {
  with_server(() => {
    (_, ana) = hire("ana", :housekeeper)
    (_, dee) = hire("dee", :front_desk)
    (_, mo) = hire("mo", :manager)
    add_corridor(2, :open)
    for room in ["BOOKED", "SPARE"] { _ = add_room(room) }
    expect enter(dee, "Okafor", ["BOOKED"]).status() == 201

    before = hotel_rows()
    for room in ["1", "BOOKED", "SPARE", "UNKNOWN"] {
      for (client, status) in [(ana, 403), (dee, 403), (anonymous(), 401)] {
        reply = client.delete("/rooms/{room}")
        expect reply.status() == status and not reply.contains("Okafor")
      }
    }

    for room in ["1", "BOOKED"] { expect mo.delete("/rooms/{room}").status() == 409 }
    expect hotel_rows() == before

    expect mo.delete("/rooms/SPARE").status() == 204
    expect hotel_rows() == before.filter(row => row[0] != "SPARE")
  })
}

// An entry only works once, so the test of every route can't check these.
test "only the desk can enter a party, and that changes no room, door or claim" {
  with_server(() => {
    (_, ana) = hire("ana", :housekeeper)
    (_, dee) = hire("dee", :front_desk)
    add_corridor(3, :locked)
    expect enter(dee, "Okafor", ["1", "2"]).status() == 201
    expect claim_side(ana, "1", "2").status() == 204

    before = hotel_rows()
    for room in ["2", "3"] {
      for (client, status) in [(ana, 403), (anonymous(), 401)] {
        reply = enter(client, "Silva", [room])
        expect reply.status() == status and not reply.contains("Okafor")
      }
    }

    expect hotel_rows() == before
    id = enter(dee, "Silva", ["2", "3"], hour: 16).int_at("id")
    expect dee.delete("/parties/{id}").status() == 204
    expect hotel_rows() == before
  })
}

test "a write is refused if its token is revoked or replaced while it's on its way" {
  ending = each("DELETE", "POST")
  (role, method, path, body) = each(
    (Role.manager, "POST", "/rooms/1/doors", `{"to":"2","this_side":"open","other_side":"open"}`),
    (Role.front_desk, "POST", "/parties", entry("Okafor", ["1"])),
    (Role.housekeeper, "PUT", "/rooms/1/cleaning", `{"is_clean":true}`),
  )

  with_server(() => {
    (id, leaver) = hire("leaver", role)
    for room in ["1", "2"] { _ = add_room(room) }
    before = hotel_rows()
    (written, ended) = tasks.all(
      () => leaver.with_slow_body(1s).call(method, path, body).status(),
      () => {
        wait(500ms)
        admin().call(ending, "/accounts/{id}/token", "").status()
      },
    )

    expect (written, ended) == (401, if ending == "DELETE" { 204 } else { 201 })
    expect hotel_rows() == before

    // A slow caller who still has their token is served.
    (_, colleague) = hire("colleague", role)
    expect colleague.with_slow_body(1s).call(method, path, body).status() is 201 | 204
    expect hotel_rows() != before
  })
}

test "nothing that a housekeeper is sent depends on a guest's name" {
  set_time_limit(5m)
  two_worlds.run(with_server, worlds => {
    (ana_id, ana) = hire("ana", :housekeeper)
    (_, dee) = hire("dee", :front_desk)
    add_corridor(3, :open)
    _ = add_room("1", ana_id)

    // The parties tie, and the secret names sort on either side of this one.
    _ = enter(dee, "Okafor", ["3"])
    entered = worlds.secretly_either(
      owner: dee,
      outsiders: [ana, anonymous()],
      () => enter(dee, "Abara", ["1", "2"]),
      () => enter(dee, "Zimmermann", ["1", "2"]),
    )

    for outsider in [ana, anonymous()] {
      _ = claim_side(outsider, "1", "2")
      for action in ["check-in", "check-out"] {
        _ = outsider.post("/parties/{entered.int_at("id")}/{action}", "")
      }
    }
  })
}

test "no request makes the server panic, or break a rule of the database" (
  seed: request_search.Seed,
) {
  set_time_limit(5m)
  request_search.run(with_server, seed, set_up_staff, requests: 150)
}

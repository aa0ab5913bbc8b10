import keys { KeyChecks }
import server/access_test { Customer }
import server/scenarios
import server/test_db
import ./scene { add_room, admin, clean, connect, enter, entry, hire, set_side, with_server }

with scenarios
with Keys, KeyChecks = scene.fake_keys()

fn set_up_staff(name: Str) -> Customer {
  (_, manager) = hire("{name} manager", :manager)
  (_, desk) = hire("{name} desk", :front_desk)
  (housekeeper_id, housekeeper) = hire("{name} housekeeper", :housekeeper)
  (leaver_id, leaver) = hire("{name} leaver", :manager)
  expect manager.delete("/accounts/{leaver_id}/token").status() == 204
  expect leaver.get("/jobs").status() == 401

  (first, second) = ("{housekeeper_id}01", "{housekeeper_id}02")
  for room in [first, second] {
    _ = add_room(room, housekeeper_id)
    _ = clean(housekeeper, room)
  }

  spare = "{housekeeper_id}03"
  _ = add_room(spare)
  expect manager.delete("/rooms/{spare}").status() == 204

  _ = connect(first, second, :open)
  _ = set_side(housekeeper, first, second, :locked)
  _ = housekeeper.get("/rooms/{first}/doors")
  staying = enter(desk, "{name} staying", [first]).int_at("id")
  expect desk.post("/parties/{staying}/check-in", "").status() == 204
  expected = enter(desk, "{name} expected", [second]).int_at("id")
  _ = desk.put("/parties/{expected}", entry("{name} expected", [second], hour: 16))

  Customer {
    people: [manager, desk, housekeeper],
    refused: [
      (housekeeper, "/parties/*"),
      (housekeeper, "/accounts/*"),
      (desk, "/accounts/*"),
      (desk, "POST PUT DELETE /rooms/*"),
    ],
    never_changes: [
      ([housekeeper], "select * from party"),
      ([housekeeper], "select number, housekeeper from room"),
      ([housekeeper], "select room, neighbor from door_side"),
      ([desk], "select * from door_side"),
    ],
    never_sees: [([housekeeper], "select name from party")],
  }
}

// This finds each route by itself, including any that's added later.
test "each role keeps to its own work, and housekeepers never see a guest's name" {
  set_time_limit(10m)
  access_test.run(with_server, set_up_staff, [:shared("/*")], read_rows: test_db.rows)
}

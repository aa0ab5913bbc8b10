import keys { KeyChecks }
import server/scenarios
import ./scene { add_room, admin, clean, hire, with_server }

with scenarios
with Keys, KeyChecks = scene.fake_keys()

test "a room is dirty until it's reported clean, and stays clean when it's reassigned" {
  with_server(() => {
    (ana_id, ana) = hire("ana", :housekeeper)
    expect add_room("1").status() == 204
    expect ana.get("/rooms").json_at("items") == `[{"number":"1","is_clean":false}]`
    expect clean(ana, "1").status() == 204
    expect add_room("1", ana_id).status() == 204
    expect ana.get("/rooms").json_at("items") == `[{"number":"1","is_clean":true,"housekeeper":2}]`
    expect admin().delete("/rooms/1").status() == 204
    expect clean(ana, "1").status() == 404
  })
}

test "the front desk can't be assigned a room, or call one clean" {
  with_server(() => {
    (dee_id, dee) = hire("dee", :front_desk)
    expect add_room("1", dee_id).text_at("code") == "not_a_housekeeper"
    expect add_room("1", 99).text_at("code") == "not_a_housekeeper"
    expect add_room("1").status() == 204
    expect clean(dee, "1").status() == 403
  })
}

expect is_room_number("B-12A")

test "a room's number has one spelling, which fits in a path" {
  expect not is_room_number(each("", "12a", "1/2", "..", "1 ", "123456789012345678901"))
}

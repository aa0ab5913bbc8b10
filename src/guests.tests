import keys { KeyChecks }
import server/scenarios
import ./scene { add_corridor, admin, arrive, clean, depart, enter, set_side, with_server }

with scenarios
with Keys, KeyChecks = scene.fake_keys()

test "a party only checks in to a released suite" {
  with_server(() => {
    add_corridor(2, :open)
    id = enter(admin(), "Okafor", ["1"]).int_at("id")
    _ = clean(admin(), "1")
    expect arrive(id).text_at("code") == "not_released"
    expect depart(id).text_at("code") == "not_checked_in"

    _ = set_side(admin(), "2", "1", :locked)
    expect arrive(id).text_at("code") == "not_released"

    _ = set_side(admin(), "1", "2", :locked)
    expect arrive(id).status() == 204
    expect arrive(id).text_at("code") == "checked_in"
    expect admin().delete("/parties/{id}").text_at("code") == "checked_in"
  })
}

test "a room that's cleaned during a stay is still occupied, and is dirty afterward" {
  with_server(() => {
    add_corridor(1, :locked)
    _ = clean(admin(), "1")
    staying = enter(admin(), "Okafor", ["1"], hour: 16).int_at("id")
    expect arrive(staying).status() == 204

    next = enter(admin(), "Silva", ["1"], hour: 17).int_at("id")
    _ = clean(admin(), "1")
    expect admin().get("/suites/{next}").text_at("holdups.0.reason") == "occupied"
    expect arrive(next).text_at("code") == "not_released"

    expect depart(staying).status() == 204
    expect admin().get("/suites/{next}").json_at("holdups") == `[{"reason":"dirty","room":"1"}]`
  })
}

import keys { KeyChecks }
import server/scenarios
import ./scene { add_corridor, admin, enter, hire, with_server }

with scenarios
with Keys, KeyChecks = scene.fake_keys()

test "the desk enters parties, sees them in order of arrival, and cancels one" {
  with_server(() => {
    (_, dee) = hire("dee", :front_desk)
    add_corridor(3, :locked)
    late = enter(dee, "Okafor", ["2", "1"], hour: 16).int_at("id")
    early = enter(dee, "Silva", ["3"], hour: 14).int_at("id")
    expect dee.get("/parties").int_at("items.0.id") == early
    expect dee.get("/parties/{late}").json_at("rooms") == `["1","2"]`

    expect dee.delete("/parties/{early}").status() == 204
    expect dee.get("/parties/{early}").status() == 404
    expect dee.get("/parties").text_at("items.0.name") == "Okafor"
  })
}

test "a party's rooms have to make a suite" {
  with_server(() => {
    add_corridor(3, :open)
    expect enter(admin(), "Okafor", ["1", "3"]).text_at("code") == "not_connected"
    expect enter(admin(), "Okafor", ["9"]).text_at("code") == "unknown_room"
    expect enter(admin(), "Okafor", ["1", "1"]).text_at("code") == "repeated_room"
    expect enter(admin(), "Okafor", []).text_at("field") == "rooms"
    expect admin().get("/parties").int_at("items.size") == 0
  })
}

test "a retry doesn't enter a party twice, even if a reply is lost" {
  with_server(() => {
    add_corridor(1, :locked)
    desk = admin().with_header("idempotency-key", "k")
    _ = simulate(only: [:lost_reply], () => enter(desk, "Okafor", ["1"]))
    expect enter(desk, "Okafor", ["1"]).status() == 201
    expect admin().get("/parties").int_at("items.size") == 1
  })
}

import keys { KeyChecks }
import server/scenarios { Reply, kill, move_clock, start }
import ./scene {
  add_clean_corridor, add_room, admin, all_jobs, arrive, book, claim_side, clean, depart, enter,
  entry, giving_up, hire, jobs_at, nights, refusal, set_side, with_guests, with_server,
}

with scenarios
with Keys, KeyChecks = scene.fake_keys()

test "a job from an old list can't open the door to a walk-in's room" {
  with_server(() => {
    (_, ana) = hire("ana", :housekeeper)
    add_clean_corridor(3)
    _ = enter(admin(), "Okafor", ["1", "2"])
    old_list = jobs_at(ana, "/jobs")
    expect arrive(enter(admin(), "Silva", ["2"], hour: 13).int_at("id")).status() == 204

    // Ana unlocks each side unless she's told not to.
    replies = old_list.map(job => {
      neighbor = job.door_to else panic("the rooms are clean")
      reply = claim_side(ana, job.room, neighbor)
      if reply.status() != 409 { _ = set_side(ana, job.room, neighbor, :open) }
      reply
    })

    expect ana.get("/spaces").json_at("spaces") == `[["1"],["2"],["3"]]`
    expect replies.map(reply => reply.text_at("code")) == ["job_withdrawn", "job_withdrawn"]
    for room in 1..=3 {
      expect not ana.get("/rooms/{room}/doors").contains("claimed_by")
    }
  })
}

test "a job has one claimant, until they report that side" {
  with_server(() => {
    (ana_id, ana) = hire("ana", :housekeeper)
    (_, ben) = hire("ben", :housekeeper)
    (_, dee) = hire("dee", :front_desk)
    add_clean_corridor(3)
    family = enter(dee, "Okafor", ["1", "2"]).int_at("id")
    for _ in 0..2 { expect claim_side(ana, "1", "2").status() == 204 }
    expect claim_side(ben, "1", "2").text_at("code") == "door_claimed"
    expect claim_side(dee, "1", "2").status() == 403
    expect claim_side(ana, "1", "3").status() == 404
    expect ana.get("/rooms/1/doors").int_at("doors.0.claimed_by") == ana_id
    expect not ana.get("/rooms/2/doors").contains("claimed_by")

    expect set_side(ana, "1", "2", :open).status() == 204
    expect claim_side(ana, "2", "1").status() == 204
    expect set_side(ana, "2", "1", :open).status() == 204
    for room in 1..=3 {
      expect not ana.get("/rooms/{room}/doors").contains("claimed_by")
    }

    expect ana.get("/suites/{family}").text_at("status") == "released"
  })
}

test "a housekeeper can claim a job that isn't on their own list" {
  with_guests((_, _, _) => {
    (_, bo) = hire("Bo", :housekeeper)
    for room in ["103", "104"] { expect add_room(room).status() == 204 }
    b = book(nights(["103", "104"], 1, 3))
    expect all_jobs() == ["party {b}: open 103>104", "party {b}: open 104>103"]
    expect jobs_at(bo, "/jobs/mine") == []
    expect claim_side(bo, "103", "104").status() == 204
  })
}

test "a job that's withdrawn by a door far down the suite is refused even to its claimant" {
  with_server(() => {
    (ana_id, ana) = hire("ana", :housekeeper)
    add_clean_corridor(5)
    _ = enter(admin(), "Okafor", ["1", "2", "3", "4"])
    retrying = ana.with_header("idempotency-key", "k")
    expect claim_side(retrying, "1", "2").status() == 204

    for (room, neighbor) in [("4", "5"), ("5", "4")] { _ = set_side(ana, room, neighbor, :open) }
    for client in [ana, retrying, admin()] {
      expect claim_side(client, "1", "2").text_at("code") == "job_withdrawn"
    }

    expect ana.get("/rooms/1/doors").int_at("doors.0.claimed_by") == ana_id
  })
}

// Expects the desk's request to be refused for Ana's claim in room 1, and to change nothing.
fn expect_claimed(request: fn() -> Reply) {
  expect refusal(409, "door_claimed", request)
    .starts_with("account 2 (ana) has claimed a door in room 1,")
}

test "the desk can do anything but take a room from a party whose door is claimed" {
  with_server(() => {
    (_, ana) = hire("ana", :housekeeper)
    add_clean_corridor(3)
    family = enter(admin(), "Okafor", ["1", "2", "3"]).int_at("id")
    expect claim_side(ana, "1", "2").status() == 204
    expect_claimed(() => enter(admin(), "Silva", ["3"], hour: 13))
    expect_claimed(() => admin().put("/parties/{family}", entry("Okafor", ["1", "2"])))
    expect_claimed(() => admin().delete("/parties/{family}"))

    late = enter(admin(), "Tanaka", ["2"], hour: 18).int_at("id")
    expect_claimed(() => admin().put("/parties/{late}", entry("Okafor", ["2"], hour: 14)))
    rooms = ["1", "2", "3"]
    expect_claimed(() => admin().put("/parties/{family}", entry("Okafor", rooms, hour: 19)))
    expect admin().put("/parties/{family}", entry("Okafor", rooms, hour: 16)).status() == 204
    expect admin().delete("/parties/{late}").status() == 204
  })
}

test "the desk is told a claimant's name as it was written, and a housekeeper only their id" {
  name = each("Ana", `"Ana" {room} {id} {name}`, "é".repeat(200))
  with_server(() => {
    (_, ben) = hire("ben", :housekeeper)
    (_, ana) = hire(name, :housekeeper)
    (_, dee) = hire("dee", :front_desk)
    add_clean_corridor(2)
    family = enter(dee, "Okafor", ["1", "2"]).int_at("id")
    expect claim_side(ana, "1", "2").status() == 204
    expect claim_side(ben, "2", "1").status() == 204

    expect dee.delete("/parties/{family}").text_at("error")
      == "account 3 ({name}) has claimed a door in room 1, so that party keeps its rooms"
    expect claim_side(ben, "1", "2").text_at("error") == "account 3 has claimed that job"
    expect dee.get("/accounts").status() == 403
  })
}

test "a party keeps the rooms that it holds now, which needn't be those that it booked" {
  with_server(() => {
    (_, ana) = hire("ana", :housekeeper)
    add_clean_corridor(4)
    early = enter(admin(), "Silva", ["3", "4"], hour: 13).int_at("id")
    family = enter(admin(), "Okafor", ["1", "2", "3", "4"]).int_at("id")
    expect claim_side(ana, "1", "2").status() == 204
    expect admin().put("/parties/{family}", entry("Okafor", ["1", "2", "3"])).status() == 204

    expect admin().delete("/parties/{early}").status() == 204
    expect_claimed(() => admin().put("/parties/{family}", entry("Okafor", ["1", "2"])))
  })
}

test "guests can check in under a claim, but can't check out or give up a room until it ends" {
  with_server(() => {
    (_, ana) = hire("ana", :housekeeper)
    (_, ben) = hire("ben", :housekeeper)
    add_clean_corridor(2)
    family = enter(admin(), "Okafor", ["1", "2"]).int_at("id")
    expect claim_side(ana, "1", "2").status() == 204
    for (room, neighbor) in [("1", "2"), ("2", "1")] { _ = set_side(ben, room, neighbor, :open) }
    expect arrive(family).status() == 204

    _ = clean(ben, "2")
    expect_claimed(() => depart(family))
    expect_claimed(() => admin().put("/parties/{family}", giving_up(["2"], entry("Okafor", ["1"]))))
    _ = set_side(ana, "1", "2", :open)
    expect depart(family).status() == 204
  })
}

test "a claim outlasts others' reports, its token, a restart and a year, until a manager ends it" {
  with_server(() => {
    (ana_id, ana) = hire("ana", :housekeeper)
    (_, ben) = hire("ben", :housekeeper)
    (_, mo) = hire("mo", :manager)
    add_clean_corridor(3)
    _ = enter(admin(), "Okafor", ["1", "2"])
    expect claim_side(ana, "1", "2").status() == 204
    expect set_side(ben, "1", "2", :locked).status() == 204
    expect set_side(ana, "2", "1", :locked).status() == 204
    expect mo.delete("/accounts/{ana_id}/token").status() == 204
    kill()
    move_clock(24h * 365)
    start([])
    expect_claimed(() => enter(admin(), "Silva", ["2"], hour: 13))

    expect set_side(mo, "1", "2", :locked).status() == 204
    expect enter(admin(), "Silva", ["2"], hour: 13).status() == 201
  })
}

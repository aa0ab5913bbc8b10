import keys { KeyChecks }
import server/scenarios
import ./scene {
  add_clean_corridor, admin, arrive, claim_side, enter, hire, jobs_at, set_side, with_server,
}

with scenarios
with Keys, KeyChecks = scene.fake_keys()

test "a job from an old list can't open the door to a walk-in's room" {
  with_server(() => {
    (_, ana) = hire("ana", :housekeeper)
    add_clean_corridor(3)
    _ = enter(admin(), "Okafor", ["1", "2"])
    old_list = jobs_at(ana, "/jobs")
    expect arrive(enter(admin(), "Silva", ["2"], hour: 13).int_at("id")).status() == 204

    // Ana unlocks each side unless she's told not to.
    replies = old_list.map(job => {
      neighbor = job.door_to else panic("the rooms are clean")
      reply = claim_side(ana, job.room, neighbor)
      if reply.status() != 409 { _ = set_side(ana, job.room, neighbor, :open) }
      reply
    })

    expect ana.get("/spaces").json_at("spaces") == `[["1"],["2"],["3"]]`
    expect replies.map(reply => reply.text_at("code")) == ["job_withdrawn", "job_withdrawn"]
    for room in 1..=3 {
      expect not ana.get("/rooms/{room}/doors").contains("claimed_by")
    }
  })
}

test "a job has one claimant, until they report that side" {
  with_server(() => {
    (ana_id, ana) = hire("ana", :housekeeper)
    (_, ben) = hire("ben", :housekeeper)
    (_, dee) = hire("dee", :front_desk)
    add_clean_corridor(3)
    family = enter(dee, "Okafor", ["1", "2"]).int_at("id")
    for _ in 0..2 { expect claim_side(ana, "1", "2").status() == 204 }
    expect claim_side(ben, "1", "2").text_at("code") == "door_claimed"
    expect claim_side(dee, "1", "2").status() == 403
    expect claim_side(ana, "1", "3").status() == 404
    expect ana.get("/rooms/1/doors").int_at("doors.0.claimed_by") == ana_id
    expect not ana.get("/rooms/2/doors").contains("claimed_by")

    expect set_side(ana, "1", "2", :open).status() == 204
    expect claim_side(ana, "2", "1").status() == 204
    expect set_side(ana, "2", "1", :open).status() == 204
    for room in 1..=3 {
      expect not ana.get("/rooms/{room}/doors").contains("claimed_by")
    }

    expect ana.get("/suites/{family}").text_at("status") == "released"
  })
}

test "a job that's withdrawn by a door far down the suite is refused even to its claimant" {
  with_server(() => {
    (ana_id, ana) = hire("ana", :housekeeper)
    add_clean_corridor(5)
    _ = enter(admin(), "Okafor", ["1", "2", "3", "4"])
    retrying = ana.with_header("idempotency-key", "k")
    expect claim_side(retrying, "1", "2").status() == 204

    for (room, neighbor) in [("4", "5"), ("5", "4")] { _ = set_side(ana, room, neighbor, :open) }
    for client in [ana, retrying, admin()] {
      expect claim_side(client, "1", "2").text_at("code") == "job_withdrawn"
    }

    expect ana.get("/rooms/1/doors").int_at("doors.0.claimed_by") == ana_id
  })
}

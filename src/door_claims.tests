import keys { KeyChecks }
import server/scenarios
import ./scene {
  add_clean_corridor, admin, arrive, claim_side, enter, hire, jobs_at, set_side, with_server,
}

with scenarios
with Keys, KeyChecks = scene.fake_keys()

test "a job from an old list can't open the door to a walk-in's room" {
  with_server(() => {
    (_, ana) = hire("ana", :housekeeper)
    add_clean_corridor(3)
    _ = enter(admin(), "Okafor", ["1", "2"])
    old_list = jobs_at(ana, "/jobs")
    expect arrive(enter(admin(), "Silva", ["2"], hour: 13).int_at("id")).status() == 204

    // Ana unlocks each side unless she's told not to.
    replies = old_list.map(job => {
      neighbor = job.door_to else panic("the rooms are clean")
      reply = claim_side(ana, job.room, neighbor)
      if reply.status() != 409 { _ = set_side(ana, job.room, neighbor, :open) }
      reply
    })

    expect ana.get("/spaces").json_at("spaces") == `[["1"],["2"],["3"]]`
    expect replies.map(reply => reply.text_at("code")) == ["job_withdrawn", "job_withdrawn"]
    for room in 1..=3 {
      expect not ana.get("/rooms/{room}/doors").contains("claimed_by")
    }
  })
}

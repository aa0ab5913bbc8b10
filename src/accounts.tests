import keys { KeyChecks }
import tasks
import server/scenarios { anonymous, wait }
import ./scene { admin, hire, with_server, with_token }

with scenarios
with Keys, KeyChecks = scene.fake_keys()

test "only managers list accounts and hand out tokens, and a new token ends the last one" {
  with_server(() => {
    (id, dee) = hire("dee", :front_desk)
    expect admin().get("/accounts").text_at("items.1.role") == "front_desk"
    expect anonymous().get("/accounts").status() == 401
    expect dee.get("/accounts").status() == 403
    expect dee.post("/accounts/{id}/token", "").status() == 403
    expect admin().post("/accounts/{id}/token", "").status() == 201
    expect dee.get("/accounts").status() == 401
  })
}

test "a manager can't undo a revocation by asking for a new token just before it" {
  with_server(() => {
    (id, mo) = hire("mo", :manager)
    (replaced, revoked) = tasks.all(
      () => mo.with_slow_body(1s).post("/accounts/{id}/token", `{}`).status(),
      () => {
        wait(500ms)
        admin().delete("/accounts/{id}/token").status()
      },
    )

    expect (replaced, revoked) == (401, 204)
  })
}

test "revoking the admin's token ends one that was issued for it, but not ADMIN_TOKEN" {
  with_server(() => {
    issued = with_token("issued", admin().post("/accounts/1/token", "").text_at("token"))
    expect issued.get("/accounts").status() == 200 and admin().get("/accounts").status() == 200

    expect admin().delete("/accounts/1/token").status() == 204
    expect issued.get("/accounts").status() == 401 and admin().get("/accounts").status() == 200
  })
}

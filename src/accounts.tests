import keys
import server/scenarios { anonymous }
import ./scenes { admin, hire, test_keys, with_server }

with scenarios
with Keys, keys.KeyChecks = test_keys()

test "only the admin adds accounts, and can't add another admin" {
  with_server(() => {
    new = `{"name":"bo","role":"surveyor"}`
    expect anonymous().post("/accounts", new).status() == 401
    for role in ["crew", "clerk", "surveyor"] {
      expect hire("ann", role).post("/accounts", new).status() == 403
    }

    expect admin().post("/accounts", new).status() == 201
    expect admin().post("/accounts", `{"name":"bo","role":"admin"}`).status() == 400
  })
}

test "a token stops working once it's replaced or revoked" {
  with_server(() => {
    // A token that works gets 403 here, and one that doesn't gets 401.
    ann = hire("ann", "surveyor")
    expect ann.post("/accounts/1/token", "").status() == 403

    renewed = scenes.with_token("ann", admin().post("/accounts/1/token", "").text_at("token"))
    expect ann.get("/accounts").status() == 401
    expect renewed.get("/accounts").status() == 403

    expect admin().delete("/accounts/1/token").status() == 204
    expect renewed.get("/accounts").status() == 401
    expect admin().get("/accounts").json_at("items")
      == `[{"id":1,"name":"ann","role":"surveyor","has_token":false}]`
    expect admin().post("/accounts/2/token", "").status() == 404
  })
}

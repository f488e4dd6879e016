import keys
import server/scenarios { anonymous }
import ./scenes { admin, hire, test_keys, with_server }

with scenarios
with Keys, keys.KeyChecks = test_keys()

test "only the admin adds accounts, and can't add another admin" {
  with_server(() => {
    new = `{"name":"bo","role":"surveyor"}`
    expect anonymous().post("/accounts", new).status() == 401
    for role in ["crew", "clerk", "surveyor"] {
      expect hire("ann", role).post("/accounts", new).status() == 403
    }

    expect admin().post("/accounts", new).status() == 201
    expect admin().post("/accounts", `{"name":"bo","role":"admin"}`).status() == 400
  })
}

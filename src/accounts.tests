import codec
import keys
import server/scenarios { anonymous }
import server/test_db
import ./scenes { admin, hire, refusal, test_keys, with_server }

with scenarios
with Keys, keys.KeyChecks = test_keys()

test "only the admin adds accounts, and can't add another admin" {
  with_server(() => {
    new = `{"name":"bo","role":"surveyor"}`
    expect anonymous().post("/accounts", new).status() == 401
    for role in ["crew", "clerk", "surveyor"] {
      expect hire("ann", role).post("/accounts", new).status() == 403
    }

    expect admin().post("/accounts", new).status() == 201
    expect admin().post("/accounts", `{"name":"bo","role":"admin"}`).status() == 400
  })
}

test "a token stops working once it's replaced or revoked" {
  with_server(() => {
    // A token that works gets 403 here, and one that doesn't gets 401.
    ann = hire("ann", "surveyor")
    expect ann.post("/accounts/1/token", "").status() == 403

    renewed = scenes.with_token("ann", admin().post("/accounts/1/token", "").text_at("token"))
    expect ann.get("/accounts").status() == 401
    expect renewed.get("/accounts").status() == 403

    expect admin().delete("/accounts/1/token").status() == 204
    expect renewed.get("/accounts").status() == 401
    expect admin().get("/accounts").json_at("items")
      == `[{"id":1,"name":"ann","role":"surveyor","has_token":false}]`
    expect admin().post("/accounts/2/token", "").status() == 404
  })
}

test "a token isn't stored, even in a reply that's kept for a retry" {
  with_server(() => {
    retrying = admin().with_header("idempotency-key", "k")
    first = retrying.post("/accounts", `{"name":"bo","role":"surveyor"}`).text_at("token")
    second = retrying.post("/accounts/1/token", "").text_at("token")
    tables = test_db.rows("""
      select query_to_xml(format('select t::text from %I t', tablename), true, false, '')::text
      from pg_tables where schemaname = 'public'
      """)
    stored = tables.filter_map(row => row[0]).join("")
    expect stored.contains("surveyor")
    for token in [first, second] {
      expect not stored.contains(token) and not stored.contains(codec.hex(token))
    }
  })
}

test "a repeat doesn't add an account twice, but it does replace a token again" {
  with_server(() => {
    adding = admin().with_header("idempotency-key", "a")
    new = `{"name":"bo","role":"crew"}`
    expect adding.post("/accounts", new).status() == 201
    expect refusal(adding.post("/accounts", new)) == "409 already_done"
    expect admin().get("/accounts").int_at("items.size") == 1

    replacing = admin().with_header("idempotency-key", "b")
    replies = List.filled_by(2, _ => replacing.post("/accounts/1/token", ""))
    expect replies.map(reply => reply.status()) == [201, 201]
    holders = replies.map(reply => scenes.with_token("bo", reply.text_at("token")))
    expect holders.map(holder => holder.get("/markers").status()) == [401, 200]
  })
}

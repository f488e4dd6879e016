import keys
import server/scenarios
import ./scenes { refusal, test_keys, with_practice }

with scenarios
with Keys, keys.KeyChecks = test_keys()

test "a datum can't be entered twice" {
  with_practice(practice => {
    expect refusal(practice.surveyor.post("/datums", `{"name":" navd88"}`)) == "409 name_taken"
    expect practice.crew.get("/datums").json_at("items") == `[{"id":1,"name":"NAVD88"}]`
  })
}

test "a space inside a name makes it another datum's" {
  with_practice(practice => {
    expect practice.surveyor.post("/datums", `{"name":"NAVD 88"}`).status() == 201
  })
}

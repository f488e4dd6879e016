import keys
import server/scenarios
import ./scenes { redrafted, refusal, test_keys, with_practice }

with scenarios
with Keys, keys.KeyChecks = test_keys()

test "a new flood level prepares a replacement" {
  with_practice(practice => {
    building = practice.survey(practice.add_marker(3000), 250)
    signed = practice.issue(building)
    expect redrafted(practice.set_flood_level(building, 3251)) == [1, 0, 0]
    expect practice.newest_report(building).text_at("side") == "below"
    expect practice.clerk.get("/reports/{signed}").int_at("flood_mm") == 3200
    expect practice.crew.get("/buildings").int_at("items.0.flood_mm") == 3251
  })
}

test "a building is deleted only if it has no readings" {
  with_practice(practice => {
    (measured, spare) = (practice.survey(practice.add_marker(3000), 250), practice.add_building(0))
    expect refusal(practice.clerk.delete("/buildings/{measured}")) == "409 building_in_use"
    expect practice.clerk.delete("/buildings/{spare}").status() == 204
    expect refusal(practice.clerk.get("/buildings/{spare}")) == "404 no_such_building"
  })
}

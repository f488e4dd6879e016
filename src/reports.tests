import keys
import server/scenarios
import ./scenes { refusal, test_keys, with_practice }

with scenarios
with Keys, keys.KeyChecks = test_keys()

test "a reading makes a draft, and a newer one recomputes it" {
  with_practice(practice => {
    marker = practice.add_marker(3000)
    building = practice.survey(marker, 199)
    draft = practice.newest_report(building)
    expect (draft.int_at("floor_mm"), draft.text_at("side")) == (3199, "below")
    expect (draft.text_at("address"), draft.text_at("datum")) == ("1 Shore Road", "NAVD88")

    expect practice.measure(building, marker, 200).status() == 201
    again = practice.newest_report(building)
    expect (again.int_at("id"), again.int_at("revision")) == (draft.int_at("id"), 2)
    expect (again.int_at("floor_mm"), again.text_at("side")) == (3200, "at_or_above")
    expect practice.clerk.get("/reports?marker_id={marker}").int_at("items.size") == 1
    expect refusal(practice.clerk.get("/reports/9")) == "404 no_such_report"
  })
}

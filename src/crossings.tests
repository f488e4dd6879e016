import keys
import server/scenarios { Reply }
import ./scenes { Practice, fields, redrafted, test_keys, with_practice }

with scenarios
with Keys, keys.KeyChecks = test_keys()

fn Practice.crossings(self, query: Str = "") -> Reply { @clerk.get("/crossings{query}") }

test "a correction lists just the buildings that it takes across the flood level" {
  with_practice(practice => {
    marker = practice.add_marker(3000)

    // The flood level is 3200, so 50 mm less takes the second and third floors below it.
    buildings = [199, 200, 249, 250].map(rise => practice.survey(marker, rise))
    for building in buildings { _ = practice.issue(building) }
    _never_signed = practice.survey(marker, 200)
    expect fields(practice.crossings(), "building_id").is_empty()

    _ = practice.correct(marker, 2950)
    expect fields(practice.crossings(), "building_id") == ["2", "3"]
    first = practice.crossings("?limit=1")
    expect (first.int_at("items.0.old_floor_mm"), first.int_at("items.0.floor_mm")) == (3200, 3150)
    expect fields(practice.crossings("?after={first.text_at("next")}"), "building_id") == ["3"]

    _ = practice.issue(buildings[1])
    expect fields(practice.crossings("?is_signed=true"), "building_id") == ["2"]
    expect fields(practice.crossings("?is_signed=false"), "building_id") == ["3"]

    // The crossing that wasn't signed is withdrawn, and the signed one is crossed back.
    _ = practice.correct(marker, 3000)
    expect fields(practice.crossings("?side=at_or_above"), "building_id") == ["2"]
    expect fields(practice.crossings("?side=below"), "building_id").is_empty()
  })
}

test "a building stays listed after a later replacement on the same side" {
  with_practice(practice => {
    marker = practice.add_marker(3000)
    building = practice.survey(marker, 200)
    for height in [2990, 2980] {
      _ = practice.issue(building)
      _ = practice.correct(marker, height)
    }

    expect fields(practice.crossings("?side=below"), "building_id") == ["{building}"]
  })
}

test "a crossing takes a corrected address, and is otherwise as it was" {
  is_signed = each(false, true)
  with_practice(practice => {
    marker = practice.add_marker(3000)
    building = practice.survey(marker, 200)
    _ = practice.issue(building)
    _ = practice.correct(marker, 2990)
    if is_signed { _ = practice.issue(building) }
    before = practice.crossings().body
    _ = practice.correct_address(building, "2 Hill Street")
    expect fields(practice.crossings(), "building_id") == ["{building}"]
    expect practice.crossings().body == before.replace("1 Shore Road", "2 Hill Street")
  })
}

test "a crossing shows how far under its floor is today" {
  with_practice(practice => {
    marker = practice.add_marker(3000)
    building = practice.survey(marker, 250)
    _ = practice.issue(building)
    _ = practice.correct(marker, 2900)
    expect fields(practice.crossings(), "is_signed floor_mm today_floor_mm today_flood_mm")
      == ["false 3150 3150 3200"]

    replacement = practice.issue(building)
    _ = practice.correct(marker, 2400)
    expect fields(practice.crossings(), "report_id is_signed old_floor_mm floor_mm today_floor_mm")
      == ["{replacement} true 3250 3150 2650"]
    before = practice.crossings().body
    _ = practice.issue(building)
    expect practice.crossings().body == before

    _ = practice.set_flood_level(building, 3300)
    expect fields(practice.crossings(), "flood_mm today_flood_mm today_floor_mm")
      == ["3200 3300 2650"]
    expect redrafted(practice.set_flood_level(building, 3200)) == [0, 0, 1]
    expect practice.crossings().body == before

    _ = practice.correct_address(building, "2 Hill Street")
    expect practice.crossings().body == before.replace("1 Shore Road", "2 Hill Street")
  })
}

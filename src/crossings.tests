import keys
import server/scenarios
import ./scenes { Practice, redrafted, test_keys, with_practice }

with scenarios
with Keys, keys.KeyChecks = test_keys()

fn crossed(practice: Practice, query: Str = "") -> List<Int> {
  page = practice.clerk.get("/crossings?{query}")
  List.filled_by(page.int_at("items.size"), i => page.int_at("items.{i}.building_id"))
}

test "a correction lists just the buildings that it takes across the flood level" {
  with_practice(practice => {
    marker = practice.add_marker(3000)

    // The flood level is 3200, so 50 mm less takes the second and third floors below it.
    buildings = [199, 200, 249, 250].map(rise => practice.survey(marker, rise))
    for building in buildings { _ = practice.issue(building) }
    _never_signed = practice.survey(marker, 200)
    expect crossed(practice).is_empty()

    _ = practice.correct(marker, 2950)
    expect crossed(practice) == [buildings[1], buildings[2]]
    first = practice.clerk.get("/crossings?limit=1")
    expect (first.int_at("items.0.old_floor_mm"), first.int_at("items.0.floor_mm")) == (3200, 3150)
    expect crossed(practice, "after={first.text_at("next")}") == [buildings[2]]

    _ = practice.issue(buildings[1])
    expect crossed(practice, "is_signed=true") == [buildings[1]]
    expect crossed(practice, "is_signed=false") == [buildings[2]]

    // The crossing that wasn't signed is withdrawn, and the signed one is crossed back.
    _ = practice.correct(marker, 3000)
    expect crossed(practice, "side=at_or_above") == [buildings[1]]
    expect crossed(practice, "side=below").is_empty()
  })
}

test "a building stays listed after a later replacement on the same side" {
  with_practice(practice => {
    marker = practice.add_marker(3000)
    building = practice.survey(marker, 200)
    for height in [2990, 2980] {
      _ = practice.issue(building)
      _ = practice.correct(marker, height)
    }

    expect crossed(practice, "side=below") == [building]
  })
}

test "a crossing takes a corrected address, and is otherwise as it was" {
  is_signed = each(false, true)
  with_practice(practice => {
    marker = practice.add_marker(3000)
    building = practice.survey(marker, 200)
    _ = practice.issue(building)
    _ = practice.correct(marker, 2990)
    if is_signed { _ = practice.issue(building) }
    before = practice.clerk.get("/crossings").body
    _ = practice.correct_address(building, "2 Hill Street")
    expect crossed(practice) == [building]
    expect practice.clerk.get("/crossings").body == before.replace("1 Shore Road", "2 Hill Street")
  })
}

test "a crossing shows how far under its floor is today" {
  with_practice(practice => {
    marker = practice.add_marker(3000)
    building = practice.survey(marker, 250)
    _ = practice.issue(building)
    _ = practice.correct(marker, 2900)
    expect figures(practice, "is_signed floor_mm today_floor_mm today_flood_mm")
      == "false 3150 3150 3200"

    replacement = practice.issue(building)
    _ = practice.correct(marker, 2400)
    expect figures(practice, "report_id is_signed old_floor_mm floor_mm today_floor_mm")
      == "{replacement} true 3250 3150 2650"
    before = practice.clerk.get("/crossings").body
    _ = practice.issue(building)
    expect practice.clerk.get("/crossings").body == before

    _ = practice.set_flood_level(building, 3300)
    expect figures(practice, "flood_mm today_flood_mm today_floor_mm") == "3200 3300 2650"
    expect redrafted(practice.set_flood_level(building, 3200)) == [0, 0, 1]
    expect practice.clerk.get("/crossings").body == before

    _ = practice.correct_address(building, "2 Hill Street")
    expect practice.clerk.get("/crossings").body == before.replace("1 Shore Road", "2 Hill Street")
  })
}

// Returns these fields of the first crossing, with spaces between them.
fn figures(practice: Practice, names: Str) -> Text {
  page = practice.clerk.get("/crossings")
  names.words().map(name => page.json_at("items.0.{name}")).join(" ")
}

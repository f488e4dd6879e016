import json
import keys
import server/scenarios
import ./scenes { test_keys, with_practice }

with scenarios
with Keys, keys.KeyChecks = test_keys()

test "a name has up to 200 characters, however many bytes they take" {
  with_practice(practice => {
    for (size, status) in [(200, 201), (201, 400)] {
      body = json.object().put("name", "é".repeat(size)).put("datum_id", 1).put("height_mm", 0)
      expect practice.surveyor.post("/markers", body.finish()).status() == status
    }
  })
}

test "a reason has up to 500 characters, however many bytes they take" {
  with_practice(practice => {
    marker = practice.add_marker(2000)
    for (size, status) in [(500, 200), (501, 400)] {
      body = json.object().put("height_mm", 2010).put("reason", "é".repeat(size))
      expect practice.surveyor.post("/markers/{marker}/correct", body.finish()).status() == status
    }
  })
}

test "a zero-width space isn't blank" {
  with_practice(practice => {
    expect practice.correct_address(practice.add_building(0), "\u{200b}").status() == 200
  })
}

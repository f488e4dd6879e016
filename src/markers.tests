import keys
import tasks
import server/scenarios
import ./scenes { refusal, test_keys, with_practice }

with scenarios
with Keys, keys.KeyChecks = test_keys()

fn new_marker(height: Str, datum: Int = 1) -> Text {
  "\{\"name\":\"BM 7\",\"datum_id\":{datum},\"height_mm\":{height}}"
}

test "the surveyor registers markers, and a crew can look them up" {
  with_practice(practice => {
    id = practice.add_marker(-412)
    other = practice.on_other_datum()
    other_id = other.add_marker(3000)
    expect practice.crew.get("/markers/{id}").int_at("height_mm") == -412
    expect practice.crew.get("/markers").int_at("items.size") == 2
    expect practice.crew.get("/markers?datum_id={other.datum}").int_at("items.0.id") == other_id

    expect practice.crew.post("/markers", new_marker("5")).status() == 403
    expect refusal(practice.surveyor.post("/markers", new_marker("5", 9))) == "404 no_such_datum"
    expect refusal(practice.crew.get("/markers/9")) == "404 no_such_marker"
  })
}

test "a height is a whole number of millimeters, and is never rounded" {
  with_practice(practice => {
    for height in ["3000.5", "1e-3", "10000001", "-10000001", "\"3000\"", "null"] {
      expect practice.surveyor.post("/markers", new_marker(height)).status() == 400
    }

    for height in ["10000000", "-10000000"] {
      expect practice.surveyor.post("/markers", new_marker(height)).json_at("height_mm") == height
    }
  })
}

test "a marker is deleted only if none of its entries has a reading" {
  with_practice(practice => {
    ids = List.filled_by(4, _ => practice.add_marker(3000))
    _ = practice.survey(ids[0], 250)
    expect refusal(practice.surveyor.delete("/markers/{ids[0]}")) == "409 marker_in_use"
    _ = practice.merge(ids[0], into: ids[1])
    expect refusal(practice.surveyor.delete("/markers/{ids[0]}")) == "409 marker_merged"
    expect refusal(practice.surveyor.delete("/markers/{ids[1]}")) == "409 marker_in_use"

    _ = practice.merge(ids[2], into: ids[3])
    expect practice.surveyor.delete("/markers/{ids[3]}").status() == 204
    expect ids.map(id => practice.crew.get("/markers/{id}").status()) == [200, 200, 404, 404]
  })
}

test "when a marker is measured from and deleted at once, only one of those happens" {
  with_practice(practice => {
    (marker, building) = (practice.add_marker(3000), practice.add_building(3200))
    statuses = simulate(only: [], () => tasks.map_index(2, i => {
      if i == 0 { return practice.measure(building, marker, 250).status() }
      practice.surveyor.delete("/markers/{marker}").status()
    }))

    expect statuses == [201, 409] or statuses == [404, 204]
  })
}

test "every other height that's sent is held to the same rule" {
  with_practice(practice => {
    building = practice.survey(practice.add_marker(3000), 250)
    before = practice.newest_report(building).body
    for (method, path, body) in [
      ("POST", "/markers/1/correct", `{"height_mm":MM,"reason":"x"}`),
      ("POST", "/buildings", `{"address":"x","datum_id":1,"flood_mm":MM}`),
      ("PUT", "/buildings/1/flood-level", `{"flood_mm":MM}`),
      ("POST", "/readings", `{"building_id":1,"marker_id":1,"rise_mm":MM}`),
    ] {
      for height in ["0.5", "3000.0000000000000000001", "10000001", "-10000001", "null"] {
        reply = practice.surveyor.call(method, path, body.replace("MM", height))
        expect reply.status() == 400 and reply.text_at("field").ends_with("_mm")
      }
    }

    expect practice.newest_report(building).body == before
  })
}

test "the highest and lowest floors are exact, through a signature and a correction" {
  limit = each(10_000_000, -10_000_000)
  with_practice(practice => {
    (marker, building) = (practice.add_marker(limit), practice.add_building(limit))
    expect practice.measure(building, marker, limit).status() == 201
    expect practice.sign(practice.newest_report(building)).int_at("floor_mm") == 2 * limit

    expect practice.correct(marker, -limit).status() == 200
    crossing = practice.clerk.get("/crossings")
    expect crossing.int_at("items.0.old_floor_mm") == 2 * limit
    expect crossing.int_at("items.0.floor_mm") == 0
  })
}

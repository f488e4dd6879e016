import keys
import tasks
import server/scenarios
import ./scenes { Practice, refusal, test_keys, with_practice }

with scenarios
with Keys, keys.KeyChecks = test_keys()

test "a crew's reading ties a building to a marker" {
  with_practice(practice => {
    (marker, building) = (practice.add_marker(3000), practice.add_building(3200))
    id = practice.measure(building, marker, -150).int_at("id")
    expect practice.clerk.get("/readings/{id}").int_at("rise_mm") == -150
    expect practice.clerk.get("/readings?marker_id={marker}").int_at("items.0.id") == id
    expect practice.clerk.get("/readings?building_id=9").int_at("items.size") == 0

    expect refusal(practice.measure(9, marker, 0)) == "404 no_such_building"
    expect refusal(practice.measure(building, 9, 0)) == "404 no_such_marker"
  })
}

test "a floor can't be measured from another zero level than its flood level" {
  with_practice(practice => {
    (marker, building) = (practice.on_other_datum().add_marker(3000), practice.add_building(3200))
    expect refusal(practice.measure(building, marker, 500)) == "409 different_datums"
    expect practice.clerk.get("/readings").int_at("items.size") == 0
  })
}

test "deleting a reading brings back the one before it, and deleting the last frees the marker" {
  with_practice(practice => {
    (marker, building) = (practice.add_marker(3000), practice.add_building(3200))
    ids = [250, 2500].map(rise => practice.measure(building, marker, rise).int_at("id"))
    expect practice.surveyor.delete("/readings/{ids[1]}").status() == 204
    expect practice.newest_report(building).int_at("floor_mm") == 3250

    expect practice.surveyor.delete("/readings/{ids[0]}").status() == 204
    expect practice.clerk.get("/reports").int_at("items.size") == 0
    expect practice.surveyor.delete("/markers/{marker}").status() == 204
  })
}

test "a reading under a signed report is kept, even once that's superseded" {
  with_practice(practice => {
    (marker, building) = (practice.add_marker(3000), practice.add_building(3200))
    id = practice.measure(building, marker, 250).int_at("id")
    _ = practice.issue(building)
    _ = practice.measure(building, marker, 260)
    _ = practice.issue(building)
    expect refusal(practice.surveyor.delete("/readings/{id}")) == "409 reading_in_use"
  })
}

test "when a reading is deleted as its draft is signed, only one of those happens" {
  set_time_limit(2m)
  delay = each(0ms, 200ms)
  with_practice(practice => {
    seen = practice.newest_report(practice.survey(practice.add_marker(3000), 250))
    statuses = simulate(only: [], () => tasks.map_index(2, i => {
      if i == 0 { return practice.surveyor.delete("/readings/1").status() }
      scenarios.wait(delay)
      practice.sign(seen).status()
    }))

    left = ["/readings", "/reports?status=current"].map(
      path => practice.clerk.get(path).int_at("items.size")
    )
    expect (statuses, left) is ([204, 404], [0, 0]) | ([409, 200], [1, 1])
  })
}

test "an idempotency key stands for one reading, from one account" {
  with_practice(practice => {
    marker = practice.add_marker(3000)
    building = practice.survey(marker, 250)
    _ = practice.issue(building)
    [crew, surveyor] = [practice.crew, practice.surveyor].map(client => Practice {
      ..copy practice,
      crew: client.with_header("idempotency-key", "k"),
    }) else panic("there are two")

    (first, repeat) = (crew.measure(building, marker, 260), crew.measure(building, marker, 260))
    expect (first.status(), repeat.status()) == (201, 201) and repeat.body == first.body
    expect refusal(crew.measure(building, marker, 270)) == "409 key_reused"

    another = surveyor.measure(building, marker, 260)
    expect another.status() == 201 and another.int_at("id") != first.int_at("id")
    expect practice.clerk.get("/readings?building_id={building}").int_at("items.size") == 3
  })
}

import json
import keys
import tasks
import server/scenarios
import ./scenes { Practice, admin, fields, redrafted, refusal, test_keys, with_practice }

with scenarios
with Keys, keys.KeyChecks = test_keys()

test "a new flood level prepares a replacement" {
  with_practice(practice => {
    building = practice.survey(practice.add_marker(3000), 250)
    signed = practice.issue(building)
    expect redrafted(practice.set_flood_level(building, 3251)) == [1, 0, 0]
    expect practice.newest_report(building).text_at("side") == "below"
    expect practice.clerk.get("/reports/{signed}").int_at("flood_mm") == 3200
    expect practice.crew.get("/buildings").int_at("items.0.flood_mm") == 3251
  })
}

test "a building is deleted only if it has no readings" {
  with_practice(practice => {
    (measured, spare) = (practice.survey(practice.add_marker(3000), 250), practice.add_building(0))
    expect refusal(practice.clerk.delete("/buildings/{measured}")) == "409 building_in_use"
    expect practice.clerk.delete("/buildings/{spare}").status() == 204
    expect refusal(practice.clerk.get("/buildings/{spare}")) == "404 no_such_building"
  })
}

// ## Correcting an address

fn address_of(practice: Practice, building: Int) -> Text {
  practice.crew.get("/buildings/{building}").text_at("address")
}

// Building 1 has a mistyped address, and a draft from marker 1. Building 2 hasn't been measured.
fn with_shore_road(scene: fn(Practice)) {
  with_practice(practice => {
    marker = practice.add_marker(3000)
    for address in ["12 Shore Raod", "14 Shore Road"] { _ = practice.add_building(3200, address) }
    expect practice.measure(1, marker, 250).status() == 201
    scene(practice)
  })
}

test "correcting an unmeasured building's address changes that building, and makes no draft" {
  with_shore_road(practice => {
    reply = practice.correct_address(2, "14A Shore Road")
    expect reply.status() == 200 and redrafted(reply) == [0, 0, 0]
    expect reply.json_at("building")
      == `{"id":2,"address":"14A Shore Road","datum_id":1,"flood_mm":3200}`
    expect address_of(practice, 2) == "14A Shore Road"
    expect practice.clerk.get("/buildings").json_at("items.1") == reply.json_at("building")
    expect practice.clerk.get("/reports?building_id=2").json_at("items") == "[]"
  })
}

test "correcting an address leaves another building and its draft alone" {
  with_shore_road(practice => {
    (building, draft) = (practice.clerk.get("/buildings/1"), practice.newest_report(1))
    expect practice.correct_address(2, "14A Shore Road").status() == 200
    expect practice.clerk.get("/buildings/1").body == building.body
    expect practice.newest_report(1).body == draft.body
  })
}

test "a draft takes a corrected address and a new revision, and no height changes" {
  with_shore_road(practice => {
    clerk = practice.clerk
    (reading, mistyped) = (clerk.get("/readings/1"), practice.newest_report(1))
    reply = practice.surveyor.put("/buildings/1/address", `{"address":"12 Shore Road"}`)
    expect reply.status() == 200 and redrafted(reply) == [0, 1, 0]
    expect clerk.get("/reports?building_id=1").int_at("items.size") == 1
    draft = practice.newest_report(1)
    expect draft.body
      == mistyped.body.replace("Raod", "Road").replace(`"revision":1`, `"revision":2`)
    expect (draft.int_at("floor_mm"), draft.text_at("side")) == (3250, "at_or_above")
    expect clerk.get("/readings/1").body == reading.body
    for path in ["/crossings", "/markers/1/history"] {
      expect clerk.get(path).json_at("items") == "[]"
    }
  })
}

test "sending the same address again corrects nothing, but other capitals do" {
  with_shore_road(practice => {
    _ = practice.correct_address(1, "12 Shore Road")
    draft = practice.newest_report(1)
    expect redrafted(practice.correct_address(1, "12 Shore Road")) == [0, 0, 0]
    expect practice.newest_report(1).body == draft.body

    capitals = "12 SHORE ROAD"
    expect redrafted(practice.correct_address(1, capitals)) == [0, 1, 0]
    expect address_of(practice, 1) == capitals
    expect practice.newest_report(1).text_at("address") == capitals
  })
}

test "two buildings may have the same address" {
  with_shore_road(practice => {
    expect practice.correct_address(2, address_of(practice, 1)).status() == 200
    expect address_of(practice, 2) == "12 Shore Raod"
  })
}

test "a corrected address has 1 to 500 characters, isn't blank, and comes with no other field" {
  with_shore_road(practice => {
    for address in ["", "   ", "a".repeat(501)] {
      expect practice.correct_address(2, address).status() == 400
    }

    for body in [`{"address":null}`, `{}`, `{"address":"14A Shore Road","flood_mm":3300}`] {
      expect practice.clerk.put("/buildings/2/address", body).status() == 400
    }

    expect address_of(practice, 2) == "14 Shore Road"
    expect practice.correct_address(2, "é".repeat(500)).status() == 200
    expect address_of(practice, 2) == "é".repeat(500)
  })
}

test "a crew member and the admin can't correct an address" {
  with_shore_road(practice => {
    for outsider in [practice.crew, admin()] {
      expect outsider.put("/buildings/1/address", `{"address":"x"}`).status() == 403
    }

    expect address_of(practice, 1) == "12 Shore Raod"
  })
}

test "an unknown building's address can't be corrected" {
  with_shore_road(practice => {
    expect refusal(practice.correct_address(9, "x")) == "404 no_such_building"
  })
}

test "a later proposal and a later signature both have the corrected address" {
  with_shore_road(practice => {
    _ = practice.correct_address(1, "12 Shore Road")
    proposal = practice.propose([(1, 2920)])
    expect fields(practice.floors_of(proposal), "address old_floor_mm floor_mm")
      == ["12 Shore Road 3250 3170"]
    expect practice.discard(proposal).status() == 204

    signed = practice.sign(practice.newest_report(1))
    expect (signed.text_at("status"), signed.text_at("address"), signed.int_at("floor_mm"))
      == ("current", "12 Shore Road", 3250)
  })
}

test "an address is kept exactly as sent, or refused as a new building's is" {
  address =
    each("1 Shore Road ", "1  Shore Road", "NULL", "'a', \"b\" \\ \{c}\n", "\u{a0}", "a\u{0}")
  with_practice(practice => {
    building = practice.survey(practice.add_marker(3000), 250)
    body = json.object().put("address", address).put("datum_id", 1).put("flood_mm", 0)
    is_valid = practice.clerk.post("/buildings", body.finish()).status() == 201
    expect practice.correct_address(building, address).status() == if is_valid { 200 } else { 400 }
    expect practice.newest_report(building).text_at("address")
      == if is_valid { address } else { "1 Shore Road" }
  })
}

test "a signed report keeps its address, and its replacement needs no new reading" {
  with_practice(practice => {
    marker = practice.add_marker(3000)
    building = practice.survey(marker, 250)
    signed = practice.sign(practice.newest_report(building))
    _ = practice.retire(marker)
    expect redrafted(practice.correct_address(building, "1 Shore Road")) == [0, 0, 0]
    expect redrafted(practice.correct_address(building, "2 Shore Road")) == [1, 0, 0]
    expect practice.status_of(1) == "must_reissue"
    expect redrafted(practice.correct_address(building, "1 Shore Road")) == [0, 0, 1]
    expect practice.clerk.get("/reports/1").body == signed.body

    _ = practice.correct_address(building, "3 Shore Road")
    reissued = practice.sign(practice.newest_report(building))
    expect reissued.text_at("address") == "3 Shore Road"
    expect ["replaces", "reading_id", "floor_mm"].map(name => reissued.int_at(name)) == [1, 1, 3250]
    expect practice.clerk.get("/reports/1").body == signed.body.replace(
      `"status":"current","replacement_id":null`,
      "\"status\":\"superseded\",\"replacement_id\":{reissued.int_at("id")}",
    )
    expect practice.clerk.get("/crossings").json_at("items") == "[]"
  })
}

test "a draft whose address has changed since the surveyor read it isn't signed" {
  with_practice(practice => {
    building = practice.survey(practice.add_marker(3000), 250)
    seen = practice.newest_report(building)
    _ = practice.correct_address(building, "2 Shore Road")
    expect refusal(practice.sign(seen)) == "409 draft_changed"
  })
}

test "a corrected address that races a signature and a correction misses neither" {
  set_time_limit(5m)

  // A signature is the shortest request, so it always wins unless it starts late.
  delay = each(0ms, 20ms, 200ms)
  with_practice(practice => {
    marker = practice.add_marker(3000)
    building = practice.survey(marker, 250)
    seen = practice.newest_report(building)
    replies = simulate(only: [], () => tasks.map_index(3, i => match i {
      0 => {
        scenarios.wait(delay)
        practice.sign(seen)
      }
      1 => practice.correct_address(building, "2 Shore Road")
      else => practice.correct(marker, 2900)
    }))

    expect (replies[1].status(), replies[2].status()) == (200, 200)
    if replies[0].status() == 200 {
      signed = practice.clerk.get("/reports/1")
      expect (signed.text_at("address"), signed.text_at("status"))
        == ("1 Shore Road", "must_reissue")
    } else {
      expect refusal(replies[0]) == "409 draft_changed"
    }

    draft = practice.newest_report(building)
    expect (draft.text_at("address"), draft.int_at("floor_mm")) == ("2 Shore Road", 3150)
  })
}

test "whatever fails, an address is saved with its replacement, and a retry doesn't repeat it" {
  set_time_limit(5m)
  with_practice(practice => {
    building = practice.survey(practice.add_marker(3000), 250)
    _ = practice.issue(building)
    retrying = Practice {
      ..copy practice,
      clerk: practice.clerk.with_header("idempotency-key", "k"),
    }

    _ = simulate(() => retrying.correct_address(building, "2 Shore Road"))
    expect practice.newest_report(building).text_at("address") == address_of(practice, building)

    expect redrafted(retrying.correct_address(building, "2 Shore Road")) == [1, 0, 0]
    expect practice.newest_report(building).int_at("revision") == 1
  })
}

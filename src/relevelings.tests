import keys
import tasks
import server/scenarios { Reply }
import server/test_db
import ./scenes { Practice, fields, redrafted, refusal, test_keys, with_practice }

with scenarios
with Keys, keys.KeyChecks = test_keys()

test "a proposal shows its markers in the order sent, from their heights today" {
  with_practice(practice => {
    (a, b) = (practice.add_marker(3000), practice.add_marker(2000))
    proposal = practice.propose([(b, 2050), (a, -20)])
    expect (proposal.status(), proposal.text_at("status")) == (201, "proposed")
    expect proposal.text_at("reason") == "the town was leveled again"
    expect proposal.json_at("markers")
      == `[{"marker_id":2,"from_mm":2000,"to_mm":2050},{"marker_id":1,"from_mm":3000,"to_mm":-20}]`
    expect practice.reread(proposal).body == proposal.body

    _ = practice.correct(a, 2990)
    expect practice.reread(proposal).int_at("markers.1.from_mm") == 2990
  })
}

test "a proposal that breaks a rule is refused, and saves nothing" {
  with_practice(practice => {
    (marker, merged) = (practice.add_marker(3000), practice.add_marker(3000))
    foreign = practice.on_other_datum().add_marker(3000)
    _ = practice.merge(merged, into: marker)

    expect practice.propose([]).status() == 400
    expect practice.propose(List.filled_by(501, i => (i + 1, 0))).status() == 400
    expect practice.propose([(marker, 1), (99, 1), (marker, 1)]).status() == 400
    for (reason, height) in [("x", "2920.5"), ("x", "10000001"), ("x", "null"), (" ", "2920")] {
      body = "\{\"reason\":\"{reason}\",\"markers\":[\{\"marker_id\":1,\"height_mm\":{height}}]}"
      expect practice.surveyor.post("/relevelings", body).status() == 400
    }

    expect refusal(practice.propose([(marker, 1), (foreign, 1), (99, 1)])) == "404 no_such_marker"
    expect refusal(practice.propose([(marker, 1), (merged, 1), (99, 1)])) == "409 marker_merged"
    expect refusal(practice.propose([(marker, 1), (foreign, 1)])) == "409 different_datums"
    expect test_db.rows("select id from releveling").is_empty()
  })
}

test "a proposal is void once one of its markers is deleted or merged, and can be discarded" {
  is_deleted = each(false, true)
  with_practice(practice => {
    (a, b, c) = (practice.add_marker(3000), practice.add_marker(2000), practice.add_marker(0))
    proposal = practice.propose([(a, 2920), (b, 2050)])
    _ = practice.merge(c, into: b)
    expect practice.reread(proposal).text_at("status") == "proposed"

    ended = if is_deleted { practice.surveyor.delete("/markers/{b}") } else { practice.merge(b, a) }
    expect ended.status() is 200 | 204
    voided = practice.reread(proposal)
    expect voided.text_at("status") == "void"
    expect voided.json_at("markers")
      == `[{"marker_id":1,"from_mm":null,"to_mm":2920},{"marker_id":2,"from_mm":null,"to_mm":2050}]`

    expect practice.discard(proposal).status() == 204
    expect refusal(practice.reread(proposal)) == "404 no_such_releveling"
    expect refusal(practice.discard(proposal)) == "404 no_such_releveling"
  })
}

test "re-levelings are listed a page at a time, oldest first" {
  with_practice(practice => {
    (a, b) = (practice.add_marker(3000), practice.add_marker(2000))
    for marker in [b, a] { _ = practice.propose([(marker, 0)]) }
    _ = practice.surveyor.delete("/markers/{a}")

    first = practice.clerk.get("/relevelings?limit=1")
    expect first.json_at("items")
      == `[{"id":1,"reason":"the town was leveled again","status":"proposed"}]`
    expect practice.clerk.get("/relevelings?after={first.text_at("next")}").json_at("items")
      == `[{"id":2,"reason":"the town was leveled again","status":"void"}]`
  })
}

// ## The preview

// The town's markers. Nothing is measured from the last.
const marker_a = 1
const marker_b = 2
const marker_c = 3
const marker_d = 4

// Sets up a town of five buildings, whose reports have the same ids, and are signed but for the
// fourth. It proposes to lower marker A, raise B and leave D as it is.
fn propose_for_town(practice: Practice) -> Reply {
  for height in [3000, 2000, 3010, 500] { _ = practice.add_marker(height) }
  for (marker, rise) in [
    (marker_a, 250),
    (marker_a, 500),
    (marker_b, 1150),
    (marker_b, 1180),
    (marker_c, 290),
  ] {
    building = practice.survey(marker, rise)
    if building != 4 { _ = practice.issue(building) }
  }

  practice.propose([(marker_a, 2920), (marker_b, 2050), (marker_d, 500)])
}

const figures: Str =
  "building_id marker_id old_floor_mm floor_mm side draft signed_report_id report_status crosses"

fn counts(releveling: Reply) -> List<Int> { redrafted(releveling) + [releveling.int_at("crossed")] }

fn heights_of(practice: Practice) -> List<Text> {
  fields(practice.clerk.get("/markers"), "height_mm")
}

test "a proposal shows each floor that would move, and changes nothing" {
  with_practice(practice => {
    proposal = propose_for_town(practice)
    expect (proposal.status(), proposal.text_at("status")) == (201, "proposed")
    expect counts(proposal) == [3, 1, 0, 2]
    expect fields(practice.floors_of(proposal), figures) == [
      "1 1 3250 3170 below prepared 1 current true",
      "2 1 3500 3420 at_or_above prepared 2 current false",
      "3 2 3150 3200 at_or_above prepared 3 current true",
      "4 2 3180 3230 at_or_above recomputed null null false",
    ]
    expect fields(practice.floors_of(proposal), "address flood_mm")[0] == "1 Shore Road 3200"

    expect heights_of(practice) == ["3000", "2000", "3010", "500"]
    expect fields(practice.clerk.get("/reports"), "status")
      == ["current", "current", "current", "draft", "current"]
    expect practice.clerk.get("/crossings").json_at("items") == "[]"
    for id in 1..=4 {
      expect practice.clerk.get("/markers/{id}/history").json_at("items") == "[]"
    }
  })
}

test "a proposal's buildings are filtered, and listed a page at a time" {
  with_practice(practice => {
    proposal = propose_for_town(practice)
    _ = practice.set_flood_level(2, 3450)
    filters: List<(Str, List<Text>)> = [
      ("crosses=true", ["1", "2", "3"]),
      ("crosses=false", ["4"]),
      ("report_status=must_reissue", ["2"]),
      ("report_status=current&crosses=true", ["1", "3"]),
      ("report_status=draft", []),
    ]
    for (filter, ids) in filters {
      expect fields(practice.floors_of(proposal, "?{filter}"), "building_id") == ids
    }

    first = practice.floors_of(proposal, "?crosses=true&limit=2")
    rest = practice.floors_of(proposal, "?crosses=true&after={first.text_at("next")}")
    expect fields(first, "building_id") == ["1", "2"] and fields(rest, "building_id") == ["3"]
    expect practice.floors_of(proposal, "?report_status=lost").status() == 400
    expect refusal(practice.clerk.get("/relevelings/9/buildings")) == "404 no_such_releveling"
  })
}

test "a stamp changes when anything that the proposal shows does" {
  change = each(0..9)
  with_practice(practice => {
    proposal = propose_for_town(practice)
    reply = match change {
      0 => practice.sign(practice.newest_report(4))
      1 => practice.correct(marker_d, 501)  // It has no buildings.
      2 => practice.set_flood_level(4, 3199)
      3 => practice.measure(4, marker_b, 1181)
      4 => practice.measure(2, marker_a, 500)  // Only `draft` and `report_status` differ.
      5 => practice.measure(4, marker_c, 0)
      6 => practice.merge(marker_c, into: marker_a)
      7 => practice.correct_address(4, "1 SHORE ROAD")  // Only `address` differs.
      else => practice.surveyor.delete("/readings/4")
    }

    expect reply.status() < 300
    expect practice.reread(proposal).text_at("stamp") != proposal.text_at("stamp")
  })
}

test "a stamp outlasts work that leaves the proposal and its rows alone, and fits no other" {
  with_practice(practice => {
    proposal = propose_for_town(practice)
    _ = practice.measure(5, marker_c, 300)
    _ = practice.issue(5)
    _ = practice.correct(marker_c, 0)
    _ = practice.survey(marker_d, 0)
    _ = practice.measure(4, marker_b, 1180)
    _ = practice.retire(marker_b)
    _ = practice.correct_address(5, "5 Shore Road")
    for address in ["4 Shore Road", "1 Shore Road"] { _ = practice.correct_address(4, address) }
    _ = practice.merge(practice.add_marker(7), into: marker_a)
    for height in [2920, 3000] { _ = practice.correct(marker_a, height) }
    expect practice.reread(proposal).body == proposal.body

    twin = practice.propose([(marker_a, 2920), (marker_b, 2050), (marker_d, 500)])
    expect twin.text_at("stamp") != proposal.text_at("stamp")
  })
}

test "a void proposal has no rows, even for the markers that are left" {
  with_practice(practice => {
    proposal = propose_for_town(practice)
    expect practice.surveyor.delete("/markers/{marker_d}").status() == 204
    expect counts(practice.reread(proposal)) == [0, 0, 0, 0]
    expect practice.floors_of(proposal).json_at("items") == "[]"
  })
}

// ## Applying

test "a proposal that has changed since it was read isn't applied" {
  with_practice(practice => {
    first_read = propose_for_town(practice)
    expect (first_read.json_at("applied_by"), first_read.json_at("applied_at")) == ("null", "null")
    _ = practice.issue(4)
    expect refusal(practice.apply(first_read)) == "409 preview_changed"
    expect heights_of(practice) == ["3000", "2000", "3010", "500"]

    proposal = practice.reread(first_read)
    expect proposal.text_at("stamp") != first_read.text_at("stamp")
    expect counts(proposal) == [4, 0, 0, 3]
    expect practice.apply(proposal).status() == 200
  })
}

// Applies the town's proposal once all five reports are signed. Building 5, whose floor it doesn't
// move, is measured again between the reading and the applying.
fn apply_for_town(practice: Practice, first_read: Reply) -> Reply {
  _ = practice.issue(4)
  proposal = practice.reread(first_read)
  _ = practice.measure(5, marker_c, 300)
  practice.apply(proposal)
}

test "applying a re-leveling replies with what it did, who applied it and when" {
  with_practice(practice => {
    applied = apply_for_town(practice, propose_for_town(practice))
    expect (applied.status(), applied.text_at("status")) == (200, "applied")
    expect counts(applied) == [4, 0, 0, 3] and applied.int_at("applied_by") == 1
    expect applied.text_at("applied_at").starts_with("2027-03-01T")
    expect applied.json_at("markers.1") == `{"marker_id":2,"from_mm":2000,"to_mm":2050}`
    expect applied.json_at("markers.2") == `{"marker_id":4,"from_mm":500,"to_mm":500}`
  })
}

test "applying gives each marker its height and a line of history, even if it doesn't move" {
  with_practice(practice => {
    _ = apply_for_town(practice, propose_for_town(practice))
    expect heights_of(practice) == ["2920", "2050", "3010", "500"]
    for (marker, shift) in [
      (marker_a, "3000 2920"),
      (marker_b, "2000 2050"),
      (marker_d, "500 500"),
    ] {
      expect fields(practice.history(marker), "kind from_mm to_mm releveling_id made_by reason")
        == ["corrected {shift} 1 1 the town was leveled again"]
    }
  })
}

test "the buildings that a re-leveling takes across the flood level are listed as crossings" {
  with_practice(practice => {
    _ = apply_for_town(practice, propose_for_town(practice))
    expect fields(practice.clerk.get("/crossings"), "building_id") == ["1", "3", "4"]
  })
}

test "an applied re-leveling isn't applied again, whatever the stamp, and isn't discarded" {
  with_practice(practice => {
    first_read = propose_for_town(practice)
    applied = apply_for_town(practice, first_read)
    for read in [applied, first_read] {
      expect refusal(practice.apply(read)) == "409 already_applied"
    }

    expect refusal(practice.discard(applied)) == "409 already_applied"
  })
}

test "an applied re-leveling lists what's left to reissue" {
  with_practice(practice => {
    applied = apply_for_town(practice, propose_for_town(practice))
    _ = practice.issue(1)
    left = "?report_status=must_reissue"
    expect fields(practice.floors_of(applied, left), "building_id") == ["2", "3", "4"]
    expect fields(practice.floors_of(applied, "{left}&crosses=true"), "building_id") == ["3", "4"]
  })
}

// After the town's re-leveling, this signs building 1's replacement, puts marker B back and deletes
// marker D. Returns that replacement's id.
fn work_on_after_applying(practice: Practice) -> Int {
  replacement = practice.issue(1)
  expect redrafted(practice.correct(marker_b, 2000)) == [0, 0, 2]
  expect practice.surveyor.delete("/markers/{marker_d}").status() == 204
  replacement
}

test "after later work, a record differs only in its reports' statuses" {
  with_practice(practice => {
    applied = apply_for_town(practice, propose_for_town(practice))
    _ = work_on_after_applying(practice)
    expect practice.reread(applied).body == applied.body
    expect fields(practice.floors_of(applied), figures) == [
      "1 1 3250 3170 below prepared 1 superseded true",
      "2 1 3500 3420 at_or_above prepared 2 must_reissue false",
      "3 2 3150 3200 at_or_above prepared 3 current true",
      "4 2 3180 3230 at_or_above prepared 4 current true",
    ]
  })
}

test "a proposal foretells each kind of step for a draft, and takes in a merged entry's buildings" {
  with_practice(practice => {
    _ = apply_for_town(practice, propose_for_town(practice))
    replacement = work_on_after_applying(practice)
    undoing = practice.propose([(marker_a, 3000)])
    rows: List<Text> = [
      "1 1 3170 3250 at_or_above prepared {replacement} current true",
      "2 1 3420 3500 at_or_above withdrawn 2 must_reissue false",
      "5 1 3220 3300 at_or_above recomputed 5 must_reissue false",
    ]
    expect fields(practice.floors_of(undoing), figures) == rows[..2]

    _ = practice.merge(marker_c, into: marker_a)
    expect fields(practice.floors_of(undoing), figures) == rows
    expect counts(practice.reread(undoing)) == [1, 1, 1, 1]
  })
}

test "merging a marker into another voids its proposal, and leaves its record alone" {
  with_practice(practice => {
    applied = apply_for_town(practice, propose_for_town(practice))
    _ = work_on_after_applying(practice)
    _ = practice.merge(marker_c, into: marker_a)
    undoing = practice.propose([(marker_a, 3000)])

    _ = practice.merge(marker_a, into: practice.add_marker(2920))
    expect fields(practice.clerk.get("/relevelings"), "status") == ["applied", "void"]
    expect practice.floors_of(undoing).json_at("items") == "[]"
    expect refusal(practice.apply(undoing)) == "409 releveling_void"
    expect practice.discard(undoing).status() == 204
    expect practice.reread(undoing).status() == 404
    expect fields(practice.floors_of(applied), "building_id marker_id")[..2] == ["1 1", "2 1"]
  })
}

test "each page of buildings comes with the stamp of the moment that it was read" {
  with_practice(practice => {
    (b, c) = (practice.add_marker(3000), practice.add_marker(3000))
    for rise in [250, 400] { _ = practice.issue(practice.survey(b, rise)) }
    moves = "building_id old_floor_mm floor_mm crosses"

    proposal = practice.propose([(b, 2970)])
    first = practice.floors_of(proposal, "?limit=1")
    old_stamp = proposal.text_at("stamp")
    expect fields(first, moves) == ["1 3250 3220 false"] and first.text_at("stamp") == old_stamp
    expect practice.floors_of(proposal, "?crosses=true").body
      == "\{\"items\":[],\"stamp\":\"{old_stamp}\"}"

    _ = practice.set_flood_level(2, 3380)
    second = practice.floors_of(proposal, "?limit=1&after={first.text_at("next")}")
    new_stamp = second.text_at("stamp")
    expect fields(second, moves) == ["2 3400 3370 true"] and new_stamp != old_stamp
    expect practice.reread(proposal).text_at("stamp") == new_stamp
    expect practice.floors_of(proposal, "?limit=1").body == first.body.replace(old_stamp, new_stamp)

    expect refusal(practice.apply_stamp(1, old_stamp)) == "409 preview_changed"
    applied = practice.apply_stamp(1, new_stamp)
    expect (applied.status(), applied.int_at("crossed")) == (200, 1)
    for query in ["?limit=1", "?limit=1&after={first.text_at("next")}", "?report_status=draft"] {
      expect practice.floors_of(applied, query).text_at("stamp") == new_stamp
    }

    record = practice.apply(practice.propose([(c, 2900)]))
    voided = practice.propose([(c, 2800)])
    expect practice.surveyor.delete("/markers/{c}").status() == 204
    expect [record, voided].map(read => practice.reread(read).text_at("status"))
      == ["applied", "void"]
    expect practice.floors_of(voided).json_at("items") == "[]"
    expect practice.floors_of(voided).text_at("stamp") == practice.reread(voided).text_at("stamp")
  })
}

test "a retired marker is re-leveled with all its entries, and stays retired" {
  with_practice(practice => {
    (marker, entry) = (practice.add_marker(3000), practice.add_marker(3000))
    building = practice.survey(entry, 250)
    _ = practice.merge(entry, into: marker)
    _ = practice.retire(marker)
    expect counts(practice.apply(practice.propose([(marker, 2920)]))) == [0, 1, 0, 0]
    expect fields(practice.clerk.get("/markers"), "height_mm is_retired")
      == ["2920 true", "2920 true"]
    expect practice.newest_report(building).int_at("floor_mm") == 3170
  })
}

test "restoring a signed height doesn't withdraw a draft that has a corrected address" {
  with_practice(practice => {
    marker = practice.add_marker(3000)
    building = practice.survey(marker, 250)
    _ = practice.issue(building)
    _ = practice.correct(marker, 2900)
    _ = practice.correct_address(building, "2 Shore Road")
    expect counts(practice.apply(practice.propose([(marker, 3000)]))) == [0, 1, 0, 0]
    expect practice.newest_report(building).text_at("address") == "2 Shore Road"
  })
}

test "a re-leveling is applied with the address that was read, and its record keeps that" {
  later = each("1 Shore Road", "4 Shore Road")
  with_practice(practice => {
    marker = practice.add_marker(3000)
    building = practice.survey(marker, 250)
    _ = practice.correct_address(building, "2 Shore Road")
    stale = practice.propose([(marker, 2900)])
    _ = practice.correct_address(building, "3 Shore Road")
    expect refusal(practice.apply(stale)) == "409 preview_changed"

    proposal = practice.reread(stale)
    applied = practice.apply(proposal)
    expect applied.text_at("stamp") == proposal.text_at("stamp")
    _ = practice.correct_address(building, later)
    expect practice.reread(applied).body == applied.body
    expect fields(practice.floors_of(applied), "address") == ["3 Shore Road"]
    expect not practice.floors_of(applied).contains("is_readdressed")
  })
}

test "a record outlasts its building and its marker" {
  with_practice(practice => {
    marker = practice.add_marker(-10_000_000)
    building = practice.survey(marker, 10_000_000)
    proposal = practice.propose([(marker, 10_000_000)])
    rows = practice.floors_of(proposal)
    expect fields(rows, "address old_floor_mm floor_mm") == ["1 Shore Road 0 20000000"]
    applied = practice.apply(proposal)
    expect applied.text_at("stamp") == proposal.text_at("stamp")

    // A stamp is worked out at each read, so a release that does that another way changes records.
    expect applied.text_at("stamp")
      == "af3c5253c456fea8c9066bed5aaad2b5e04b0641b155d6831775e970096ccd26"

    for path in ["/readings/1", "/buildings/{building}", "/markers/{marker}"] {
      expect practice.surveyor.delete(path).status() == 204
    }

    expect practice.reread(applied).body == applied.body
    expect practice.floors_of(applied).body == rows.body
    expect refusal(practice.apply(proposal)) == "409 already_applied"
  })
}

test "a line of history that no re-leveling made has no releveling_id" {
  with_practice(practice => {
    _ = practice.correct(practice.add_marker(3000), 2900)
    expect not practice.crew.get("/markers/1/history").contains("releveling_id")
  })
}

// ## Races and failures

test "a re-leveling that races other work does what its preview showed, or nothing" {
  set_time_limit(5m)
  (rival, delay) = (each(0..4), each(0ms, 200ms))
  with_practice(practice => {
    proposal = propose_for_town(practice)
    previewed = fields(practice.floors_of(proposal), "building_id floor_mm draft signed_report_id")
    replies = simulate(only: [], () => tasks.map_index(2, i => {
      if i == 0 { return practice.apply(proposal) }
      scenarios.wait(delay)
      match rival {
        0 => practice.sign_revision(4, 1)
        1 => practice.measure(5, marker_a, 0)
        2 => practice.surveyor.delete("/markers/{marker_d}")
        else => practice.discard(proposal)
      }
    }))

    if replies[0].status() == 200 {
      expect replies[1].status() == [409, 201, 204, 409][rival]
      expect heights_of(practice)[..2] == ["2920", "2050"]
      expect fields(practice.floors_of(proposal), "building_id floor_mm draft signed_report_id")
        == previewed
    } else {
      expect replies[1].status() == [200, 201, 204, 204][rival]
      expect refusal(replies[0])
        == [
          "409 preview_changed",
          "409 preview_changed",
          "409 releveling_void",
          "404 no_such_releveling",
        ][rival]
      expect heights_of(practice)[..2] == ["3000", "2000"]
    }
  })
}

test "of two surveyors who apply the same proposal at once, or overlapping ones, one succeeds" {
  set_time_limit(5m)
  is_same = each(true, false)
  with_practice(practice => {
    first = propose_for_town(practice)
    second = if is_same { first } else { practice.propose([(marker_b, 1900)]) }
    colleague = Practice { ..copy practice, surveyor: scenes.hire("sam", "surveyor") }
    replies = simulate(only: [], () => tasks.map_index(2, i => {
      if i == 0 { practice.apply(first) } else { colleague.apply(second) }
    }))

    expect replies.filter(reply => reply.status() != 200).map(reply => refusal(reply))
      == [if is_same { "409 already_applied" } else { "409 preview_changed" }]
    expect practice.history(marker_b).int_at("items.size") == 1
  })
}

test "whatever fails, a re-leveling is saved whole or not at all, and a retry doesn't repeat it" {
  set_time_limit(10m)
  with_practice(practice => {
    proposal = propose_for_town(practice)
    surveyor = practice.surveyor.with_header("idempotency-key", "k")
    retrying = Practice { ..copy practice, surveyor }

    _ = simulate(() => retrying.apply(proposal))
    state = (
      practice.reread(proposal).text_at("status"),
      heights_of(practice).join(" "),
      practice.clerk.get("/reports?status=must_reissue").int_at("items.size"),
    )
    expect state is ("proposed", "3000 2000 3010 500", 0) | ("applied", "2920 2050 3010 500", 3)

    expect counts(retrying.apply(proposal)) == [3, 1, 0, 2]
    expect practice.history(marker_d).int_at("items.size") == 1
  })
}

test "a read that races the applying sees the proposal or its record, and never a mix" {
  set_time_limit(5m)
  delay = 200ms * each(0..16)
  with_practice(practice => {
    proposal = propose_for_town(practice)
    scenarios.set_peer("sql", :slow(100ms))
    replies = tasks.map_index(3, i => {
      if i == 0 { return practice.apply(proposal) }
      scenarios.wait(delay)
      if i == 1 { practice.reread(proposal) } else { practice.floors_of(proposal) }
    })

    expect replies[1].body == proposal.body or replies[1].body == replies[0].body
    expect fields(replies[2], "floor_mm") == ["3170", "3420", "3200", "3230"]
  })
}

// The change lands before, between or after each of the statements that read the page.
test "the stamp of a page that races a change applies just what the page showed, or nothing" {
  set_time_limit(5m)
  delay = 100ms * each(0..30)
  with_practice(practice => {
    proposal = propose_for_town(practice)
    scenarios.set_peer("sql", :slow(100ms))
    replies = tasks.map_index(2, i => {
      scenarios.wait(if i == 0 { delay } else { 2s })
      if i == 0 { practice.set_flood_level(2, 3450) } else { practice.floors_of(proposal) }
    })

    scenarios.set_peer("sql", :ok)
    shown = fields(replies[1], "building_id crosses")
    applied = practice.apply_stamp(1, replies[1].text_at("stamp"))
    if shown.has("2 true") {
      expect applied.status() == 200
      expect fields(practice.floors_of(applied), "building_id crosses") == shown
    } else {
      expect refusal(applied) == "409 preview_changed"
    }
  })
}

// A read that waited for a turn would have crews wait for it in theirs.
test "a read takes no turn" {
  path = each("/relevelings", "/relevelings/1", "/relevelings/1/buildings")
  with_practice(practice => {
    proposal = propose_for_town(practice)
    scenarios.set_peer("sql", :slow(100ms))
    ends = tasks.map_index(2, i => {
      scenarios.wait(800ms * i)
      reply = if i == 0 { practice.apply(proposal) } else { practice.surveyor.get(path) }
      expect reply.status() == 200
      Clock.now()
    })

    expect ends[1] < ends[0]
  })
}

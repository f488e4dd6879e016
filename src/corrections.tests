import keys
import tasks
import server/scenarios
import ./scenes { Practice, fields, redrafted, refusal, test_keys, with_practice }

with scenarios
with Keys, keys.KeyChecks = test_keys()

test "a correction recomputes drafts and prepares replacements, for that marker only" {
  with_practice(practice => {
    (marker, other) = (practice.add_marker(3000), practice.add_marker(3000))
    (drafted, issued) = (practice.survey(marker, 400), practice.survey(marker, 250))
    signed = practice.issue(issued)
    untouched = practice.issue(practice.survey(other, 250))

    reply = practice.correct(marker, 2949)
    expect reply.int_at("marker.height_mm") == 2949 and redrafted(reply) == [1, 1, 0]
    expect practice.newest_report(drafted).int_at("floor_mm") == 3349
    replacement = practice.newest_report(issued)
    expect (replacement.int_at("replaces"), replacement.int_at("floor_mm")) == (signed, 3199)
    expect practice.clerk.get("/reports/{signed}").int_at("floor_mm") == 3250
    expect [signed, untouched].map(id => practice.status_of(id)) == ["must_reissue", "current"]

    history = practice.history(marker)
    expect (history.int_at("items.0.from_mm"), history.int_at("items.0.to_mm")) == (3000, 2949)
    expect history.text_at("items.0.reason") == "leveled again"
    expect refusal(practice.correct(9, 0)) == "404 no_such_marker"
  })
}

test "a second correction reuses the replacement, and undoing both withdraws it" {
  with_practice(practice => {
    marker = practice.add_marker(3000)
    signed = practice.issue(practice.survey(marker, 250))
    expect redrafted(practice.correct(marker, 3000)) == [0, 0, 0]
    expect redrafted(practice.correct(marker, 3001)) == [1, 0, 0]
    expect redrafted(practice.correct(marker, 3002)) == [0, 1, 0]
    expect redrafted(practice.correct(marker, 3000)) == [0, 0, 1]
    expect practice.status_of(signed) == "current"
  })
}

test "a correction leaves a building alone that has since been measured from another marker" {
  with_practice(practice => {
    (first, second) = (practice.add_marker(3000), practice.add_marker(2000))
    building = practice.survey(first, 250)
    _ = practice.issue(building)
    _ = practice.measure(building, second, 1250)
    _ = practice.issue(building)
    expect redrafted(practice.correct(first, 2900)) == [0, 0, 0]
  })
}

test "a correction that races a signature and a reading misses neither building" {
  set_time_limit(5m)

  // A signature is the shortest request, so it always wins unless it starts late.
  delay = each(0ms, 20ms, 200ms)
  with_practice(practice => {
    marker = practice.add_marker(3000)
    (drafted, new) = (practice.survey(marker, 250), practice.add_building(3200))
    seen = practice.newest_report(drafted)
    replies = simulate(only: [], () => tasks.map_index(3, i => match i {
      0 => {
        scenarios.wait(delay)
        practice.sign(seen)
      }
      1 => practice.correct(marker, 2900)
      else => practice.measure(new, marker, 250)
    }))

    expect (replies[1].status(), replies[2].status()) == (200, 201)
    if replies[0].status() == 200 {
      expect replies[0].int_at("floor_mm") == 3250
      expect practice.status_of(seen.int_at("id")) == "must_reissue"
    } else {
      expect refusal(replies[0]) == "409 draft_changed"
    }

    expect [drafted, new].all(
      building => practice.newest_report(building).int_at("floor_mm") == 3150
    )
  })
}

test "whatever fails, a correction is saved with its replacement, and a retry doesn't repeat it" {
  set_time_limit(5m)
  with_practice(practice => {
    marker = practice.add_marker(3000)
    building = practice.survey(marker, 250)
    _ = practice.issue(building)
    surveyor = practice.surveyor.with_header("idempotency-key", "k")
    retrying = Practice { ..copy practice, surveyor }

    _ = simulate(() => retrying.correct(marker, 2900))
    height = practice.crew.get("/markers/{marker}").int_at("height_mm")
    expect practice.newest_report(building).int_at("marker_mm") == height

    expect redrafted(retrying.correct(marker, 2900)) == [1, 0, 0]
    expect practice.history(marker).int_at("items.size") == 1
  })
}

test "a merged entry's buildings follow the survivor, through later merges and corrections" {
  with_practice(practice => {
    (a, b, c) = (practice.add_marker(3000), practice.add_marker(3010), practice.add_marker(3020))
    building = practice.survey(a, 250)
    _ = practice.issue(building)
    on_survivor = practice.issue(practice.survey(c, 250))

    expect redrafted(practice.merge(a, into: b)) == [1, 0, 0]
    expect practice.newest_report(building).int_at("floor_mm") == 3260
    expect redrafted(practice.merge(b, into: c)) == [0, 1, 0]
    expect practice.status_of(on_survivor) == "current"
    expect redrafted(practice.correct(c, 3030)) == [1, 1, 0]

    draft = practice.newest_report(building)
    expect (draft.int_at("marker_id"), draft.int_at("floor_mm")) == (c, 3280)
    entry = practice.crew.get("/markers/{a}")
    expect (entry.int_at("merged_into"), entry.int_at("height_mm")) == (c, 3030)
    expect practice.history(a).int_at("items.0.from_mm") == 3000
  })
}

test "a merge of equal heights reissues nothing, but a later correction does" {
  with_practice(practice => {
    (duplicate, survivor) = (practice.add_marker(3000), practice.add_marker(3000))
    _ = practice.issue(practice.survey(duplicate, 250))
    expect redrafted(practice.merge(duplicate, into: survivor)) == [0, 0, 0]
    expect redrafted(practice.correct(survivor, 3001)) == [1, 0, 0]
  })
}

test "a merge needs two unmerged entries with the same zero level" {
  with_practice(practice => {
    (a, b) = (practice.add_marker(3000), practice.add_marker(3000))
    foreign = practice.on_other_datum().add_marker(3000)
    expect refusal(practice.merge(a, into: foreign)) == "409 different_datums"
    expect refusal(practice.merge(a, into: a)) == "409 same_marker"
    expect refusal(practice.merge(a, into: 9)) == "404 no_such_marker"

    expect practice.merge(a, into: b).status() == 200
    expect refusal(practice.merge(a, into: b)) == "409 marker_merged"
    expect refusal(practice.merge(b, into: a)) == "409 marker_merged"
    expect refusal(practice.correct(a, 1)) == "409 marker_merged"
    expect refusal(practice.measure(practice.add_building(0), a, 1)) == "409 marker_merged"
  })
}

test "when two entries are merged into each other at once, one survives" {
  with_practice(practice => {
    ids = [practice.add_marker(3000), practice.add_marker(3010)]
    statuses = simulate(only: [], () => {
      tasks.map_index(2, i => practice.merge(ids[i], into: ids[1 - i]).status())
    })

    expect statuses.sorted() == [200, 409]
  })
}

test "a merge that races a correction and a reading leaves true reports and a true history" {
  set_time_limit(5m)
  with_practice(practice => {
    (duplicate, survivor) = (practice.add_marker(3000), practice.add_marker(3010))
    (issued, new) = (practice.survey(duplicate, 250), practice.add_building(3200))
    _ = practice.issue(issued)
    replies = simulate(only: [], () => tasks.map_index(3, i => match i {
      0 => practice.merge(duplicate, into: survivor)
      1 => practice.correct(survivor, 2900)
      else => practice.measure(new, duplicate, 250)
    }))

    expect (replies[0].status(), replies[1].status()) == (200, 200)
    is_measured = replies[2].status() == 201
    expect is_measured or refusal(replies[2]) == "409 marker_merged"
    drafts = practice.clerk.get("/reports?status=draft&marker_id={survivor}")
    expect drafts.int_at("items.size") == if is_measured { 2 } else { 1 }
    for i in 0..drafts.int_at("items.size") { expect drafts.int_at("items.{i}.floor_mm") == 3150 }

    merged = practice.history(duplicate)
    expect merged.int_at("items.0.to_mm") == replies[0].int_at("marker.height_mm")
  })
}

test "corrections that race each other leave one replacement, and a history with no gaps" {
  set_time_limit(5m)
  with_practice(practice => {
    marker = practice.add_marker(3000)
    building = practice.survey(marker, 250)
    _ = practice.issue(building)
    counts = simulate(only: [], () => {
      tasks.map_index(3, i => redrafted(practice.correct(marker, 2900 + i)))
    })

    expect counts.sorted() == [[0, 1, 0], [0, 1, 0], [1, 0, 0]]
    history = practice.history(marker)
    var height = 3000
    for i in 0..3 {
      expect history.int_at("items.{i}.from_mm") == height
      height = history.int_at("items.{i}.to_mm")
    }

    draft = practice.newest_report(building)
    expect (draft.int_at("marker_mm"), draft.int_at("revision")) == (height, 3)
  })
}

test "a retired marker takes no readings, but its reports stand and can be corrected" {
  with_practice(practice => {
    marker = practice.add_marker(3000)
    building = practice.survey(marker, 250)
    signed = practice.issue(building)

    expect practice.retire(marker).json_at("marker.is_retired") == "true"
    expect refusal(practice.retire(marker)) == "409 marker_retired"
    expect refusal(practice.measure(building, marker, 1)) == "409 marker_retired"
    expect practice.status_of(signed) == "current"
    expect redrafted(practice.correct(marker, 2900)) == [1, 0, 0]
    expect practice.sign(practice.newest_report(building)).status() == 200
  })
}

// Markers 1, 2 and 3 each have a signed report, on the building with the same id. Then 1 is merged
// into 2, which is corrected.
fn with_corrected_merge(scene: fn(Practice)) {
  with_practice(practice => {
    for _ in 0..3 {
      _ = practice.issue(practice.survey(practice.add_marker(3000), 250))
    }

    expect redrafted(practice.merge(1, into: 2)) == [0, 0, 0]
    expect redrafted(practice.correct(2, 2920)) == [2, 0, 0]
    scene(practice)
  })
}

test "a search by either of a marker's entries finds every report to reissue" {
  with_corrected_merge(practice => {
    for entry in [2, 1] {
      to_reissue = practice.clerk.get("/reports?status=must_reissue&marker_id={entry}")
      expect fields(to_reissue, "building_id") == ["1", "2"]
      expect fields(to_reissue, "marker_id") == ["1", "2"]

      drafts = practice.clerk.get("/reports?status=draft&marker_id={entry}")
      expect fields(drafts, "marker_id") == ["2", "2"]
      expect fields(drafts, "floor_mm") == ["3170", "3170"]
      expect fields(drafts, "side") == ["below", "below"]
    }

    expect fields(practice.clerk.get("/reports?marker_id=3"), "building_id") == ["3"]
    expect fields(practice.clerk.get("/reports?marker_id=3"), "status") == ["current"]
    expect fields(practice.clerk.get("/reports?marker_id=9"), "id") == []

    expect redrafted(practice.merge(2, into: 3)) == [0, 0, 2]
    for entry in 1..=3 {
      reports = practice.clerk.get("/reports?marker_id={entry}")
      expect fields(reports, "marker_id") == ["1", "2", "3"]
      expect fields(reports, "status") == ["current", "current", "current"]
    }
  })
}

test "a search by either of a marker's entries finds the readings from both" {
  with_corrected_merge(practice => {
    for entry in [2, 1] {
      readings = "/readings?marker_id={entry}"
      expect fields(practice.clerk.get(readings), "marker_id") == ["1", "2"]
      expect fields(practice.clerk.get("{readings}&building_id=1"), "id") == ["1"]

      first = practice.clerk.get("{readings}&limit=1")
      expect (first.int_at("items.size"), first.int_at("items.0.id")) == (1, 1)
      second = practice.clerk.get("{readings}&limit=1&after={first.text_at("next")}")
      expect (second.int_at("items.size"), second.int_at("items.0.id")) == (1, 2)
      expect not second.body.contains(`"next":"`)
    }

    unknown = practice.clerk.get("/readings?marker_id=9")
    expect (unknown.status(), unknown.int_at("items.size")) == (200, 0)
  })
}

const line_fields: Str = "marker_id kind from_mm to_mm"

test "a marker's history has the lines of all its entries, whichever is named" {
  with_corrected_merge(practice => {
    lines: List<Text> = ["1 merged 3000 3000", "2 corrected 3000 2920"]
    for entry in [2, 1] { expect fields(practice.history(entry), line_fields) == lines }
    expect fields(practice.history(3), line_fields) == []

    expect practice.merge(2, into: 3).status() == 200
    for entry in 1..=3 {
      expect fields(practice.history(entry), line_fields) == lines + ["2 merged 2920 3000"]

      path = "/markers/{entry}/history?limit=2"
      expect fields(practice.clerk.get(path), "id") == ["1", "2"]
      next = practice.clerk.get(path).text_at("next")
      expect fields(practice.clerk.get("{path}&after={next}"), "merged_into") == ["3"]
    }

    expect refusal(practice.crew.get("/markers/9/history")) == "404 no_such_marker"
  })
}

fn Practice.is_retired(self, marker: Int) -> Bool {
  @crew.get("/markers/{marker}").json_at("is_retired") == "true"
}

test "a retired entry is merged into a live one only if the surveyor asks to reinstate it" {
  with_practice(practice => {
    (retired, live) = (practice.add_marker(3000), practice.add_marker(2900))
    building = practice.survey(retired, 250)
    signed = practice.issue(building)
    before = practice.retire(retired).json_at("marker")

    for reply in [practice.merge(retired, live), practice.merge(retired, live, reinstate: false)] {
      expect reply.status() == 409 and reply.text_at("code") == "marker_retired"
      expect reply.contains("retire the survivor first") and reply.contains(`"reinstate": true`)
    }

    expect practice.crew.get("/markers/{retired}").body == before
    expect practice.status_of(signed) == "current"
    expect fields(practice.history(live), line_fields) == []

    expect redrafted(practice.merge(retired, into: live, reinstate: true)) == [1, 0, 0]
    draft = practice.newest_report(building)
    expect (draft.int_at("floor_mm"), draft.text_at("side")) == (3150, "below")
    expect not practice.is_retired(retired) and not practice.is_retired(live)
    expect practice.measure(building, live, 250).status() == 201
    expect fields(practice.history(live), line_fields)
      == ["1 retired 3000 3000", "1 merged 3000 2900"]
  })
}

test "a merge into a retired entry leaves both retired, whatever it asks" {
  with_practice(practice => {
    (live, retired) = (practice.add_marker(3000), practice.add_marker(3000))
    _ = practice.retire(retired)
    expect practice.merge(live, into: retired, reinstate: true).status() == 200
    expect practice.is_retired(live) and practice.is_retired(retired)
    expect refusal(practice.measure(practice.add_building(0), retired, 1)) == "409 marker_retired"

    other = practice.add_marker(3000)
    _ = practice.retire(other)
    expect practice.merge(retired, into: other).status() == 200
    expect [live, retired, other].all(entry => practice.is_retired(entry))
  })
}

test "a retired entry on another zero level is refused for that" {
  with_practice(practice => {
    (retired, foreign) = (practice.add_marker(3000), practice.on_other_datum().add_marker(3000))
    _ = practice.retire(retired)
    expect refusal(practice.merge(retired, foreign)) == "409 different_datums"
    expect refusal(practice.merge(retired, foreign, reinstate: true)) == "409 different_datums"
  })
}

test "when an entry is retired and merged into a live one at once, only one of those happens" {
  set_time_limit(2m)
  delay = each(0ms, 200ms)
  with_practice(practice => {
    (duplicate, survivor) = (practice.add_marker(3000), practice.add_marker(3000))
    replies = simulate(only: [], () => tasks.map_index(2, i => {
      if i == 0 { return practice.merge(duplicate, into: survivor) }
      scenarios.wait(delay)
      practice.retire(duplicate)
    }))

    if practice.is_retired(duplicate) {
      expect refusal(replies[0]) == "409 marker_retired" and replies[1].status() == 200
    } else {
      expect replies[0].status() == 200 and refusal(replies[1]) == "409 marker_merged"
    }
  })
}

// The merge moves the draft to the survivor, which wasn't one of the entries when the search began.
test "a search that races a merge still finds the marker's draft" {
  set_time_limit(5m)
  delay = 100ms * each(0..20)
  with_practice(practice => {
    (duplicate, survivor) = (practice.add_marker(3000), practice.add_marker(3010))
    _ = practice.survey(duplicate, 250)
    scenarios.set_peer("sql", :slow(100ms))
    replies = tasks.map_index(2, i => {
      if i == 0 { return practice.merge(duplicate, into: survivor) }
      scenarios.wait(delay)
      practice.clerk.get("/reports?marker_id={duplicate}")
    })

    expect replies[0].status() == 200 and replies[1].int_at("items.size") == 1
  })
}

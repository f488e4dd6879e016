import keys
import tasks
import server/scenarios
import ./scenes { Practice, hire, refusal, test_keys, with_practice }

with scenarios
with Keys, keys.KeyChecks = test_keys()

test "a reading makes a draft, and a newer one recomputes it" {
  with_practice(practice => {
    marker = practice.add_marker(3000)
    building = practice.survey(marker, 199)
    draft = practice.newest_report(building)
    expect (draft.int_at("floor_mm"), draft.text_at("side")) == (3199, "below")
    expect (draft.text_at("address"), draft.text_at("datum")) == ("1 Shore Road", "NAVD88")

    expect practice.measure(building, marker, 200).status() == 201
    again = practice.newest_report(building)
    expect (again.int_at("id"), again.int_at("revision")) == (draft.int_at("id"), 2)
    expect (again.int_at("floor_mm"), again.text_at("side")) == (3200, "at_or_above")
    expect practice.clerk.get("/reports?marker_id={marker}").int_at("items.size") == 1
    expect refusal(practice.clerk.get("/reports/9")) == "404 no_such_report"
  })
}

test "a signed report stays as it was, while its replacement is prepared and signed" {
  with_practice(practice => {
    marker = practice.add_marker(3000)
    building = practice.survey(marker, 250)
    signed = practice.sign(practice.newest_report(building))
    id = signed.int_at("id")
    expect (signed.text_at("status"), signed.text_at("surveyor")) == ("current", "sue")
    expect refusal(practice.sign(signed)) == "409 already_signed"

    _ = practice.measure(building, marker, 100)
    replacement = practice.newest_report(building)
    expect (replacement.int_at("replaces"), replacement.int_at("floor_mm")) == (id, 3100)
    expect practice.clerk.get("/reports?status=must_reissue").int_at("items.0.id") == id

    replacement_id = practice.issue(building)
    expect practice.clerk.get("/reports?status=must_reissue").int_at("items.size") == 0
    expect practice.clerk.get("/reports/{id}").body == signed.body.replace(
      `"status":"current","replacement_id":null`,
      "\"status\":\"superseded\",\"replacement_id\":{replacement_id}",
    )
  })
}

test "a draft that has changed since the surveyor read it isn't signed" {
  with_practice(practice => {
    marker = practice.add_marker(3000)
    building = practice.survey(marker, 250)
    seen = practice.newest_report(building)
    _ = practice.measure(building, marker, 100)
    expect refusal(practice.sign(seen)) == "409 draft_changed"
    expect practice.status_of(seen.int_at("id")) == "draft"
  })
}

test "a revision that a draft hasn't had isn't signed" {
  with_practice(practice => {
    id = practice.newest_report(practice.survey(practice.add_marker(3000), 250)).int_at("id")
    for revision in [-1, 0, 2] {
      expect refusal(practice.sign_revision(id, revision)) == "409 draft_changed"
    }

    expect practice.surveyor.post("/reports/{id}/sign", `{}`).status() == 400
    expect practice.status_of(id) == "draft"
  })
}

test "a signature, a line of history and a reading each name the account that made them" {
  with_practice(first => {
    // These are accounts 4 and 5.
    second = Practice { ..copy first, surveyor: hire("sam", "surveyor"), crew: hire("cy", "crew") }
    marker = first.add_marker(3000)
    building = second.survey(marker, 250)
    expect first.clerk.get("/readings/1").int_at("entered_by") == 5

    signed = second.sign(first.newest_report(building))
    expect (signed.int_at("signed_by"), signed.text_at("surveyor")) == (4, "sam")
    expect signed.is_time_near("signed_at", 0s)

    _ = second.correct(marker, 2900)
    _ = second.retire(marker)
    _ = second.merge(marker, into: first.add_marker(2900), reinstate: true)
    history = first.clerk.get("/markers/{marker}/history")
    for i, reason in ["leveled again", "lost to a storm", "one brass disk"] {
      expect (history.int_at("items.{i}.made_by"), history.text_at("items.{i}.reason"))
        == (4, reason)
    }
  })
}

test "of two signatures at once, one is taken" {
  with_practice(practice => {
    draft = practice.newest_report(practice.survey(practice.add_marker(3000), 250))
    statuses = simulate(only: [], () => tasks.map_index(2, _ => practice.sign(draft).status()))
    expect statuses.sorted() == [200, 409]
  })
}

test "no route deletes a report, or changes the reading or the datum under it" {
  with_practice(practice => {
    _ = practice.issue(practice.survey(practice.add_marker(3000), 250))
    (surveyor, paths) = (practice.surveyor, ["/reports/1", "/readings/1", "/datums"])
    before = paths.map(path => surveyor.get(path).body)
    expect surveyor.delete("/reports/1").status() == 405
    expect surveyor.put("/readings/1", `{"rise_mm":260}`).status() == 405
    expect surveyor.delete("/datums/1").status() == 404
    expect paths.map(path => surveyor.get(path).body) == before
  })
}

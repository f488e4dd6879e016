import keys
import server/scenarios
import server/test_db
import ./scenes { Practice, refusal, test_keys, with_practice }

with scenarios
with Keys, keys.KeyChecks = test_keys()

test "a proposal shows its markers in the order sent, from their heights today" {
  with_practice(practice => {
    (a, b) = (practice.add_marker(3000), practice.add_marker(2000))
    proposal = practice.propose([(b, 2050), (a, -20)])
    expect (proposal.status(), proposal.text_at("status")) == (201, "proposed")
    expect proposal.text_at("reason") == "the town was leveled again"
    expect proposal.json_at("markers")
      == `[{"marker_id":2,"from_mm":2000,"to_mm":2050},{"marker_id":1,"from_mm":3000,"to_mm":-20}]`
    expect practice.reread(proposal).body == proposal.body

    _ = practice.correct(a, 2990)
    expect practice.reread(proposal).int_at("markers.1.from_mm") == 2990
  })
}

test "a proposal that breaks a rule is refused, and saves nothing" {
  with_practice(practice => {
    (marker, merged) = (practice.add_marker(3000), practice.add_marker(3000))
    foreign = practice.on_other_datum().add_marker(3000)
    _ = practice.merge(merged, into: marker)

    expect practice.propose([]).status() == 400
    expect practice.propose(List.filled_by(501, i => (i + 1, 0))).status() == 400
    expect practice.propose([(marker, 1), (99, 1), (marker, 1)]).status() == 400
    for (reason, height) in [("x", "2920.5"), ("x", "10000001"), ("x", "null"), (" ", "2920")] {
      body = "\{\"reason\":\"{reason}\",\"markers\":[\{\"marker_id\":1,\"height_mm\":{height}}]}"
      expect practice.surveyor.post("/relevelings", body).status() == 400
    }

    expect refusal(practice.propose([(marker, 1), (foreign, 1), (99, 1)])) == "404 no_such_marker"
    expect refusal(practice.propose([(marker, 1), (merged, 1), (99, 1)])) == "409 marker_merged"
    expect refusal(practice.propose([(marker, 1), (foreign, 1)])) == "409 different_datums"
    expect test_db.rows("select id from releveling").is_empty()
  })
}

test "a proposal is void once one of its markers is deleted or merged, and can be discarded" {
  is_deleted = each(false, true)
  with_practice(practice => {
    (a, b, c) = (practice.add_marker(3000), practice.add_marker(2000), practice.add_marker(0))
    proposal = practice.propose([(a, 2920), (b, 2050)])
    _ = practice.merge(c, into: b)
    expect practice.reread(proposal).text_at("status") == "proposed"

    ended = if is_deleted { practice.surveyor.delete("/markers/{b}") } else { practice.merge(b, a) }
    expect ended.status() is 200 | 204
    voided = practice.reread(proposal)
    expect voided.text_at("status") == "void"
    expect voided.json_at("markers")
      == `[{"marker_id":1,"from_mm":null,"to_mm":2920},{"marker_id":2,"from_mm":null,"to_mm":2050}]`

    expect practice.discard(proposal).status() == 204
    expect refusal(practice.reread(proposal)) == "404 no_such_releveling"
    expect refusal(practice.discard(proposal)) == "404 no_such_releveling"
  })
}

test "re-levelings are listed a page at a time, oldest first" {
  with_practice(practice => {
    (a, b) = (practice.add_marker(3000), practice.add_marker(2000))
    for marker in [b, a] { _ = practice.propose([(marker, 0)]) }
    _ = practice.surveyor.delete("/markers/{a}")

    first = practice.clerk.get("/relevelings?limit=1")
    expect first.json_at("items")
      == `[{"id":1,"reason":"the town was leveled again","status":"proposed"}]`
    expect practice.clerk.get("/relevelings?after={first.text_at("next")}").json_at("items")
      == `[{"id":2,"reason":"the town was leveled again","status":"void"}]`
  })
}

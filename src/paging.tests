import keys
import server/scenarios { Reply }
import ./scenes { Practice, admin, test_keys, with_practice }

with scenarios
with Keys, keys.KeyChecks = test_keys()

// Gives every list a row. Nothing is measured from marker 2.
fn fill_lists(practice: Practice) {
  marker = practice.add_marker(3000)
  _ = practice.add_marker(3000)
  _ = practice.issue(practice.survey(marker, 250))
  _ = practice.apply(practice.propose([(marker, 2900)]))
}

fn refused_name(reply: Reply) -> Text { "{reply.status()} {reply.text_at("field")}" }

test "a list refuses a mistyped filter, and one with no value" {
  with_practice(practice => {
    fill_lists(practice)
    for (path, name) in [
      ("/reports?marker=2", "marker"),
      ("/reports?marker_id=", "marker_id"),
      ("/reports?marker_id", "marker_id"),
      ("/reports?Status=draft", "Status"),
      ("/reports?status=draft&marker=2", "marker"),
      ("/crossings?marker_id=2", "marker_id"),
      ("/crossings?side=", "side"),
      ("/buildings?datum_id=1", "datum_id"),
      ("/relevelings?status=void", "status"),
      ("/markers/1/history?kind=merged", "kind"),
      ("/relevelings/1/buildings?crosses=", "crosses"),
    ] {
      expect refused_name(practice.clerk.get(path)) == "400 {name}"
    }

    expect refused_name(admin().get("/accounts?role=crew")) == "400 role"
    expect practice.crew.get("/reports?marker=2").status() == 403
  })
}

test "a stray mark in a list's query is harmless, and other routes ignore their query" {
  with_practice(practice => {
    fill_lists(practice)
    clerk = practice.clerk
    for query in ["?", "?after=", "?after", "?&limit=200&"] {
      expect clerk.get("/reports{query}").body == clerk.get("/reports").body
    }

    expect refused_name(clerk.get("/reports?limit=")) == "400 limit"
    expect clerk.get("/reports?marker%5Fid=1").int_at("items.size") == 2
    expect clerk.get("/reports?marker_id=999").json_at("items") == "[]"
    for path in ["/markers/1?x=1", "/healthz?x=1"] { expect clerk.get(path).status() == 200 }
  })
}

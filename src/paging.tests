import keys
import server/scenarios { Reply }
import ./scenes { Practice, admin, test_keys, with_practice }

with scenarios
with Keys, keys.KeyChecks = test_keys()

// Gives every list a row. Nothing is measured from marker 2.
fn fill_lists(practice: Practice) {
  marker = practice.add_marker(3000)
  _ = practice.add_marker(3000)
  _ = practice.issue(practice.survey(marker, 250))
  _ = practice.apply(practice.propose([(marker, 2900)]))
}

fn refused_name(reply: Reply) -> Text { "{reply.status()} {reply.text_at("field")}" }

test "a list refuses a mistyped filter, and one with no value" {
  with_practice(practice => {
    fill_lists(practice)
    for (path, name) in [
      ("/reports?marker=2", "marker"),
      ("/reports?marker_id=", "marker_id"),
      ("/reports?marker_id", "marker_id"),
      ("/reports?Status=draft", "Status"),
      ("/reports?status=draft&marker=2", "marker"),
      ("/crossings?marker_id=2", "marker_id"),
      ("/crossings?side=", "side"),
      ("/buildings?datum_id=1", "datum_id"),
      ("/relevelings?status=void", "status"),
      ("/markers/1/history?kind=merged", "kind"),
      ("/relevelings/1/buildings?crosses=", "crosses"),
    ] {
      expect refused_name(practice.clerk.get(path)) == "400 {name}"
    }

    expect refused_name(admin().get("/accounts?role=crew")) == "400 role"
    expect practice.clerk.get("/reports?=2").body == `{"error":"this list has no such filter"}`
    expect practice.crew.get("/reports?marker=2").status() == 403
  })
}

test "a stray mark in a list's query is harmless, and other routes ignore their query" {
  with_practice(practice => {
    fill_lists(practice)
    clerk = practice.clerk
    for query in ["?", "?after=", "?after", "?&limit=200&"] {
      expect clerk.get("/reports{query}").body == clerk.get("/reports").body
    }

    expect refused_name(clerk.get("/reports?limit=")) == "400 limit"
    expect clerk.get("/reports?marker%5Fid=1").int_at("items.size") == 2
    expect clerk.get("/reports?marker_id=999").json_at("items") == "[]"
    for path in ["/markers/1?x=1", "/healthz?x=1"] { expect clerk.get(path).status() == 200 }
  })
}

// Each list, and the filters that README.md gives it.
const lists: List<(Text, Text)> = [
  ("/accounts", ""),
  ("/datums", ""),
  ("/markers", "datum_id"),
  ("/markers/1/history", ""),
  ("/buildings", ""),
  ("/readings", "building_id marker_id"),
  ("/reports", "building_id marker_id status"),
  ("/crossings", "side is_signed"),
  ("/relevelings", ""),
  ("/relevelings/1/buildings", "crosses report_status"),
]

// Each filter of any list, with a value that no row has.
const misses: List<(Text, Text)> = [
  ("datum_id", "9"),
  ("building_id", "9"),
  ("marker_id", "2"),
  ("status", "superseded"),
  ("side", "at_or_above"),
  ("is_signed", "true"),
  ("crosses", "false"),
  ("report_status", "current"),
]

fn read_list(practice: Practice, path: Str, query: Str) -> Reply {
  (if path == "/accounts" { admin() } else { practice.clerk }).get("{path}?{query}")
}

test "every list obeys or refuses every filter, however it's sent" {
  (before, after) = each(("", ""), ("limit=200&", "&after="))
  with_practice(practice => {
    fill_lists(practice)
    for (path, filters) in lists {
      expect read_list(practice, path, "").int_at("items.size") > 0
      for (name, value) in misses {
        var refused: List<(Text, Text)> = [(name, ""), (name, "="), (name, "=+"), (name, "=x")]
        refused.push((name, "={value}&{name}={value}"))
        for typo in [name.upper_ascii(), "{name}s", "_{name}", "{name}[]"] {
          refused.push((typo, "={value}"))
        }

        if filters.words().has(name) {
          expect read_list(practice, path, "{before}{name}={value}{after}").json_at("items") == "[]"
        } else {
          refused.push((name, "={value}"))
        }

        for (sent, rest) in refused {
          expect refused_name(read_list(practice, path, "{before}{sent}{rest}{after}"))
            == "400 {sent}"
        }
      }
    }
  })
}

test "no list takes a name that isn't its own" (name: Text, value: Text) {
  with_practice(practice => {
    fill_lists(practice)
    for (path, filters) in lists {
      if filters.words().has(name) or name is "after" | "limit" { continue }
      reply = read_list(practice, path, "{name.percent_encode()}={value.percent_encode()}")
      expect reply.status() == 400
      if not name.is_empty() { expect reply.text_at("field") == name }
    }
  })
}

test "a page's limit is a whole number from 1 to 200, and its `after` has to be a page's `next`" {
  with_practice(practice => {
    for height in [3000, 2000] { _ = practice.add_marker(height) }
    whole = practice.clerk.get("/markers?limit=200")
    expect whole.int_at("items.size") == 2 and not whole.body.contains(`"next"`)
    for limit in ["0", "201", "1.5", "1&limit=1"] {
      expect refused_name(practice.clerk.get("/markers?limit={limit}")) == "400 limit"
    }

    expect practice.clerk.get("/markers?after=x").status() == 400
  })
}

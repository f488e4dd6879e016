// Helpers for the tests that run the real server beside an empty database, on a simulated network
// and clock.
import json
import keys { FakeKeys }
import sql
import server/db { Schema }
import server/scenarios { Reply, TestClient, as_user }
import server/test_db
import ./database
import ./main

const admin_token: Str = "the admin's token for tests"

// The test database accepts any client, so its password is empty.
pub fn test_keys() -> FakeKeys {
  FakeKeys.with_keys([("DATABASE_URL", "".bytes), ("ADMIN_TOKEN", admin_token.bytes)])
}

pub fn with_server(scene: fn()) { test_db.run(main.main, database.Migrations.steps, scene) }

// Sends a statement behind the server's back. Returns what the database says against it, or
// "saved".
pub fn attempt(statement: sql.Statement) -> Text {
  with db.Pool = db.new_pool(), db.Db = test_db.of_scene() {
    _ = db.execute(statement) catch e { return "{e.detail()}" }
  }

  "saved"
}

pub fn with_token(name: Str, token: Str) -> TestClient {
  as_user(name).with_header("authorization", "Bearer {token}")
}

pub fn admin() -> TestClient { with_token("admin", admin_token) }

pub fn hire(name: Str, role: Str) -> TestClient {
  body = json.object().put("name", name).put("role", role).finish()
  with_token(name, admin().post("/accounts", body).text_at("token"))
}

// A practice with one person in each role, and one datum.
pub data Practice { surveyor: TestClient, crew: TestClient, clerk: TestClient, datum: Int }

pub fn with_practice(scene: fn(Practice)) { with_server(() => scene(open_practice())) }

pub fn open_practice() -> Practice {
  surveyor = hire("sue", "surveyor")
  datum = surveyor.post("/datums", `{"name":"NAVD88"}`).int_at("id")
  Practice { surveyor, crew: hire("cal", "crew"), clerk: hire("kim", "clerk"), datum }
}

// Returns the same practice, working from a new datum.
pub fn Practice.on_other_datum(self) -> Practice {
  Practice { ..copy self, datum: @surveyor.post("/datums", `{"name":"NGVD29"}`).int_at("id") }
}

pub fn Practice.add_marker(self, height_mm: Int) -> Int {
  body = json.object().put("name", "BM").put("datum_id", @datum).put("height_mm", height_mm)
  @surveyor.post("/markers", body.finish()).int_at("id")
}

pub fn Practice.add_building(self, flood_mm: Int, address: Str = "1 Shore Road") -> Int {
  body = json.object().put("address", address).put("datum_id", @datum)
  @clerk.post("/buildings", body.put("flood_mm", flood_mm).finish()).int_at("id")
}

pub fn Practice.measure(self, building: Int, marker: Int, rise_mm: Int) -> Reply {
  body = json.object().put("building_id", building).put("marker_id", marker).put("rise_mm", rise_mm)
  @crew.post("/readings", body.finish())
}

// Adds a building whose flood level is 3200 mm, with one reading.
pub fn Practice.survey(self, marker: Int, rise_mm: Int) -> Int {
  building = @add_building(3200)
  expect @measure(building, marker, rise_mm).status() == 201
  building
}

pub fn Practice.newest_report(self, building: Int) -> Reply {
  reports = @clerk.get("/reports?building_id={building}")
  @clerk.get("/reports/{reports.int_at("items.{reports.int_at("items.size") - 1}.id")}")
}

// Signs a report as it was when it was read.
pub fn Practice.sign(self, report: Reply) -> Reply {
  @sign_revision(report.int_at("id"), report.int_at("revision"))
}

pub fn Practice.sign_revision(self, report: Int, revision: Int) -> Reply {
  @surveyor.post("/reports/{report}/sign", json.object().put("revision", revision).finish())
}

// Signs the building's draft, and returns its id.
pub fn Practice.issue(self, building: Int) -> Int { @sign(@newest_report(building)).int_at("id") }

pub fn Practice.status_of(self, report: Int) -> Text {
  @clerk.get("/reports/{report}").text_at("status")
}

pub fn Practice.correct(self, marker: Int, height_mm: Int) -> Reply {
  body = json.object().put("height_mm", height_mm).put("reason", "leveled again").finish()
  @surveyor.post("/markers/{marker}/correct", body)
}

// The request has no `reinstate` unless one is given.
pub fn Practice.merge(self, duplicate: Int, into: Int, reinstate: Bool? = none) -> Reply {
  var body = json.object().put("into", into).put("reason", "one brass disk")
  if reinstate is some(is_asked) { body = body.put("reinstate", is_asked) }
  @surveyor.post("/markers/{duplicate}/merge", body.finish())
}

pub fn Practice.retire(self, marker: Int) -> Reply {
  @surveyor.post("/markers/{marker}/retire", `{"reason":"lost to a storm"}`)
}

pub fn Practice.history(self, marker: Int) -> Reply { @crew.get("/markers/{marker}/history") }

pub fn Practice.set_flood_level(self, building: Int, flood_mm: Int) -> Reply {
  @clerk.put("/buildings/{building}/flood-level", json.object().put("flood_mm", flood_mm).finish())
}

pub fn Practice.correct_address(self, building: Int, address: Str) -> Reply {
  @clerk.put("/buildings/{building}/address", json.object().put("address", address).finish())
}

data NewHeight is json.Json { marker_id: Int, height_mm: Int }

// Each pair is a marker and its new height.
pub fn Practice.propose(self, heights: [(Int, Int)]) -> Reply {
  items = heights.map(((marker_id, height_mm)) => NewHeight { marker_id, height_mm })
  body = json.object().put("reason", "the town was leveled again").put("markers", items)
  @surveyor.post("/relevelings", body.finish())
}

pub fn Practice.reread(self, releveling: Reply) -> Reply {
  @clerk.get("/relevelings/{releveling.int_at("id")}")
}

pub fn Practice.floors_of(self, releveling: Reply, query: Str = "") -> Reply {
  @clerk.get("/relevelings/{releveling.int_at("id")}/buildings{query}")
}

// Applies a proposal as it was when it was read.
pub fn Practice.apply(self, proposal: Reply) -> Reply {
  @apply_stamp(proposal.int_at("id"), proposal.text_at("stamp"))
}

pub fn Practice.apply_stamp(self, releveling: Int, stamp: Str) -> Reply {
  @surveyor.post("/relevelings/{releveling}/apply", json.object().put("stamp", stamp).finish())
}

pub fn Practice.discard(self, releveling: Reply) -> Reply {
  @surveyor.delete("/relevelings/{releveling.int_at("id")}")
}

pub fn items<T: json.Json + Owned>(list: Reply) -> List<T> {
  json.decode<List<T>>(list.json_at("items"))
}

// Returns these fields of each of a list's items, with spaces between them.
pub fn fields(list: Reply, names: Str) -> List<Text> {
  List.filled_by(list.int_at("items.size"), i => {
    names.words().map(name => list.json_at("items.{i}.{name}").replace(`"`, "")).join(" ")
  })
}

// Returns how many drafts a change has prepared, recomputed and withdrawn.
pub fn redrafted(reply: Reply) -> List<Int> {
  ["prepared", "recomputed", "withdrawn"].map(count => reply.int_at("drafts.{count}"))
}

// Returns a refusal's status and code, as in "409 name_taken".
pub fn refusal(reply: Reply) -> Text { "{reply.status()} {reply.text_at("code")}" }

import keys
import tasks
import server/access_test { Customer }
import server/request_search
import server/scenarios { Reply, TestClient, anonymous }
import server/test_db
import server/two_worlds
import ./routes { everyone, register_rows, routes }
import ./scenes { Practice, admin, hire, open_practice, test_keys, with_practice, with_server }

with scenarios
with Keys, keys.KeyChecks = test_keys()

test "each route admits just its roles" {
  with_practice(practice => {
    clients = [admin(), practice.surveyor, practice.crew, practice.clerk]
    for (route, allowed) in routes {
      [method, path] = route.words().list() else panic("a route is a method and a path")
      expect anonymous().call(method, path, "").status() == 401
      for i, role in everyone.words().list() {
        // The body is empty and no row has that id, so an admitted caller changes nothing.
        status = clients[i].call(method, path, "").status()
        expect if allowed.contains(role) { status is 200 | 400 | 404 } else { status == 403 }
      }
    }
  })
}

// Sends one request that works to each route that writes, so that the search needn't look for one.
// It leaves a signed report, its replacement, a merged entry, an applied re-leveling, a proposal,
// drafts that can be signed, and spare rows that can be deleted.
fn set_up(name: Str) -> Customer {
  surveyor = hire(name, "surveyor")
  datum = surveyor.post("/datums", "\{\"name\":\"{name}\"}").int_at("id")
  practice = Practice { surveyor, crew: surveyor, clerk: surveyor, datum }
  markers = [3000, 2900, 10, 20, 30].map(height => practice.add_marker(height))
  building = practice.survey(markers[0], 250)
  _ = practice.issue(building)
  _ = practice.correct_address(building, "2 Shore Road")
  _ = practice.issue(building)
  _ = practice.merge(markers[0], into: markers[1])
  _ = practice.correct(markers[1], 2800)
  _ = practice.apply(practice.propose([(markers[1], 2750)]))
  _ = practice.set_flood_level(building, 3100)
  _ = practice.retire(markers[2])

  // The search picks its requests at random, and only a draft's own id and revision sign it.
  // Without these spare drafts to hit, it got no signature saved. Three is just a number that has
  // worked.
  for _ in 0..3 { _ = practice.newest_report(practice.survey(markers[4], 0)) }
  _ = practice.survey(markers[1], 0)
  _ = practice.add_building(0)
  _ = surveyor.delete("/markers/{markers[3]}")
  _ = surveyor.delete("/readings/{practice.measure(building, markers[1], 0).int_at("id")}")
  _ = surveyor.delete("/buildings/{practice.add_building(0)}")
  _ = practice.propose([(markers[1], 2700), (markers[4], 30)])
  _ = practice.discard(practice.propose([(markers[1], 0)]))

  // The surveyor may call every route but the admin's.
  Customer { people: [surveyor] }
}

fn set_up_with_roles(name: Str) -> Customer {
  surveyor = set_up(name).people[0]
  (clerk, crew) = (hire("{name} clerk", "clerk"), hire("{name} crew", "crew"))
  Customer {
    people: [surveyor, clerk, crew],
    staff: [admin()],
    staff_only: ["/accounts/*"],
    refused: [
      (clerk, "POST PUT PATCH DELETE /* except /buildings/*"),
      (crew, "POST PUT PATCH DELETE /* except /readings"),
      (crew, "/* except /datums /markers/* /buildings/* /readings/*"),
      (admin(), "POST PUT PATCH DELETE /* except /accounts/*"),
      (admin(), "/* except /accounts/* /datums /markers/* /buildings/* /readings/*"),
    ],
    never_changes: [
      ([clerk, crew, admin()], "select * from report where signed_at is not null"),
      ([clerk, crew, admin()], "select * from marker"),
      ([clerk, crew, admin()], "select * from marker_change"),
      ([clerk, crew, admin()], "select * from releveling"),
      ([clerk, crew, admin()], "select * from moved_floor"),
    ],
  }
}

// Unlike the list of routes above, this covers one that's added later.
test "nobody but a surveyor signs or changes a marker, by any route" {
  set_time_limit(10m)
  access_test.run(with_server, set_up_with_roles, [:shared("/*")], read_rows: test_db.rows)
}

// The test above leaves these out, since each only works once.
test "a request that can't be repeated changes nothing when the wrong role sends it" {
  with_practice(practice => {
    (duplicate, survivor) = (practice.add_marker(3000), practice.add_marker(3010))
    draft = practice.newest_report(practice.survey(survivor, 250))
    empty = practice.add_building(0)
    stamp = practice.propose([(practice.add_marker(0), 1)]).json_at("stamp")
    outside_office: List<TestClient> = [admin(), practice.crew]
    not_surveyors = outside_office + [practice.clerk]
    for (method, path, body, refused) in [
      ("POST", "/reports/{draft.int_at("id")}/sign", `{"revision":1}`, not_surveyors),
      ("POST", "/markers/{survivor}/retire", `{"reason":"x"}`, not_surveyors),
      ("POST", "/markers/{duplicate}/merge", `{"into":2,"reason":"x"}`, not_surveyors),
      ("DELETE", "/buildings/{empty}", "", outside_office),
      ("POST", "/relevelings/1/apply", "\{\"stamp\":{stamp}}", not_surveyors),
    ] {
      before = register_rows()
      for client in refused { expect client.call(method, path, body).status() == 403 }
      expect register_rows() == before

      expect practice.surveyor.call(method, path, body).status() is 200 | 204
      expect register_rows() != before
    }
  })
}

test "a crew member and the admin can't tell whether a report has been signed" {
  set_time_limit(5m)
  two_worlds.run(with_server, worlds => {
    practice = open_practice()
    marker = practice.add_marker(3000)
    draft = practice.newest_report(practice.survey(marker, 250))
    _ = worlds.secretly(
      owner: practice.clerk,
      outsiders: [practice.crew, admin()],
      () => practice.sign(draft),
    )
    expect practice.measure(1, marker, 100).status() == 201
  })
}

// Sends a request during a slow correction, and returns its status. While it waits for its turn,
// the admin revokes or replaces the surveyor's token.
fn send_and_end_token(practice: Practice, method: Str, send: fn() -> Reply) -> Int {
  colleague = Practice { ..copy practice, surveyor: hire("sam", "surveyor") }
  marker = colleague.add_marker(3000)
  _ = colleague.survey(marker, 250)

  scenarios.set_peer("sql", :slow(100ms))
  replies = tasks.map_index(3, i => {
    scenarios.wait(400ms * i)
    match i {
      0 => colleague.correct(marker, 2900)
      1 => send()
      else => admin().call(method, "/accounts/1/token", "")
    }
  })

  scenarios.set_peer("sql", :ok)
  expect (replies[0].status(), replies[2].status()) is (200, 201 | 204)
  replies[1].status()
}

test "a signature that's waiting its turn isn't saved once its token is revoked" {
  with_practice(practice => {
    draft = practice.newest_report(practice.survey(practice.add_marker(3000), 250))
    expect send_and_end_token(practice, "DELETE", () => practice.sign(draft)) == 401
    expect practice.status_of(draft.int_at("id")) == "draft"
  })
}

const surveyor_changes: List<Text> = routes
  .filter(((route, allowed)) => allowed.contains("surveyor") and not route.starts_with("GET"))
  .map(((route, _)) => route)

test "no change is admitted with a token that was revoked or replaced while it waited" {
  set_time_limit(5m)
  [method, path] = each(surveyor_changes).words().list() else panic("a method and a path")
  ending = each("DELETE", "POST")
  with_practice(practice => {
    expect send_and_end_token(practice, ending, () => practice.surveyor.call(method, path, ""))
      == 401
  })
}

test "a change that has begun is saved before the revoking of its token is answered, or never" {
  set_time_limit(5m)
  delay = 200ms * each(0..5)
  with_practice(practice => {
    building = practice.survey(practice.add_marker(3000), 250)
    scenarios.set_peer("sql", :slow(100ms))
    seen = tasks.map_index(2, i => {
      if i == 0 {
        expect practice.set_flood_level(building, 3300).status() is 200 | 401
      } else {
        scenarios.wait(delay)
        expect admin().delete("/accounts/3/token").status() == 204  // the clerk's
      }

      register_rows()
    })

    expect seen[0] == seen[1]
  })
}

// A search starts many servers, and migrates a database for each, so all 128 seeds take too long.
type Seed = u8 where it < 2

test "no sequence of requests breaks a rule of the database, panics or gets a 500" (seed: Seed) {
  set_time_limit(30m)
  request_search.run(
    with_server,
    seed,
    set_up,
    except: ["POST /accounts", "POST /accounts/:id/token", "DELETE /accounts/:id/token"],
    requests: 150,
  )
}

// main.stet limits a request's body to 65,536 bytes.
import keys
import tasks
import server/scenarios { anonymous }
import ./routes { everyone, register_rows, routes }
import ./scenes { Practice, admin, test_keys, with_practice }

with scenarios
with Keys, keys.KeyChecks = test_keys()

test "a request that's too large is told so, and changes nothing" {
  with_practice(practice => {
    building = practice.survey(practice.add_marker(3000), 250)
    before = register_rows()
    expect practice.correct_address(building, "x".repeat(66_000)).status() == 413
    expect practice.correct_address(building, "x".repeat(65_000)).status() == 400

    heights = List.filled_by(2000, i => (i + 1, 2900))
    for (surveyor, status) in [
      (practice.surveyor, 413),
      (practice.surveyor.with_header("idempotency-key", "k"), 413),
      (practice.crew, 403),
      (scenes.with_token("eve", "a token that nobody was given"), 401),
    ] {
      expect Practice { ..copy practice, surveyor }.propose(heights).status() == status
    }

    proposal = `{"reason":"x","markers":[{"marker_id":1,"height_mm":2900}]}`
    expect practice.surveyor.post("/relevelings", proposal.pad_end(65_537)).status() == 413
    expect register_rows() == before
    expect practice.surveyor.post("/relevelings", proposal.pad_end(65_536)).status() == 201
  })
}

// Each path names a row that's there, and a DELETE would otherwise work whatever its body.
test "on every route, a body that's too large is refused once the caller is known and allowed" {
  (size, has_key) = (each(65_537, 300_000), each(false, true))
  with_practice(practice => {
    _ = practice.survey(practice.add_marker(3000), 250)
    _ = practice.propose([(1, 2900)])
    clients = [admin(), practice.surveyor, practice.crew, practice.clerk]
    (body, before) = ("\{}".pad_end(size), register_rows())
    for (route, allowed) in routes {
      [method, path] = route.replace("9", "1").words().list() else panic("a method and a path")
      expect anonymous().call(method, path, body).status() == 401
      for i, role in everyone.words().list() {
        client = if has_key { clients[i].with_header("idempotency-key", "k") } else { clients[i] }
        status = client.call(method, path, body).status()
        expect status == if allowed.contains(role) { 413 } else { 403 }
      }
    }

    expect register_rows() == before
  })
}

test "a request that's too large doesn't wait for a turn" {
  with_practice(practice => {
    marker = practice.add_marker(3000)
    building = practice.survey(marker, 250)
    scenarios.set_peer("sql", :slow(100ms))
    ends = tasks.map_index(2, i => {
      if i == 0 {
        expect practice.correct(marker, 2900).status() == 200
      } else {
        scenarios.wait(800ms)
        expect practice.correct_address(building, "x".repeat(66_000)).status() == 413
      }

      Clock.now()
    })

    expect ends[1] < ends[0]
  })
}

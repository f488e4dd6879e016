// Compares the whole server with the model in model.tests, after each of a list of actions.
import json
import keys
import server/scenarios { Reply }
import ./model { Action, ListedCrossing, ListedReport, Model }
import ./scenes { Practice, redrafted, refusal, test_keys, with_practice }

with scenarios
with Keys, keys.KeyChecks = test_keys()

// Returns none for an action that changes nothing.
fn send(practice: Practice, register: Model, action: Action) -> Reply? {
  match action {
    :measure(house, entry, rise) => practice.measure(house + 1, entry + 1, rise)
    :look(_) => none
    :sign(house) | :look_and_sign(house) => {
      seen = register.seen(house)
      practice.sign_revision(seen?.id else 0, seen?.revision else 1)
    }
    :correct(entry, height) => practice.correct(entry + 1, height)
    :merge(a, b) => practice.merge(a + 1, into: b + 1)
    :retire(entry) => practice.retire(entry + 1)
    :delete_marker(entry) => practice.surveyor.delete("/markers/{entry + 1}")
    :set_flood_level(house, flood) => practice.set_flood_level(house + 1, flood)
  }
}

// Takes the action on the server and in the model, and compares the reply.
fn take_step(practice: Practice, edit register: Model, action: Action) {
  if action is :look(house) | :look_and_sign(house) { register.look(house) }
  reply = send(practice, register, action) else return
  if register.refusal(action) is some(expected) {
    expect refusal(reply) == expected
    return
  }

  expect reply.status() == match action {
    :measure(_, _, _) => 201
    :delete_marker(_) => 204
    else => 200
  }

  register.apply(action)
  counts = register.redraft(house => practice.newest_report(house + 1).int_at("id"))
  if action is :correct(_, _) | :merge(_, _) | :retire(_) | :set_flood_level(_, _) {
    expect redrafted(reply) == counts
  }
}

fn listed<T: json.Json + Owned>(practice: Practice, path: Str) -> List<T> {
  json.decode<List<T>>(practice.clerk.get(path).json_at("items"))
}

fn compare_lists(practice: Practice, register: Model) {
  expect listed<ListedReport>(practice, "/reports") == register.reports()
  expect listed<ListedCrossing>(practice, "/crossings") == register.crossings()
}

fn compare_with_model(actions: [Action]) {
  with_practice(practice => {
    for height in model.first_heights[..3] { _ = practice.add_marker(height) }
    _ = practice.on_other_datum().add_marker(model.first_heights[3])
    for _ in 0..model.house_count { _ = practice.add_building(0) }

    // Each run begins with a signed report, and a draft that the surveyor has seen.
    opening: List<Action> = [:measure(0, 0, 1), :measure(1, 1, -1), :look_and_sign(0), :look(1)]
    var register = Model()
    for action in opening + actions {
      take_step(practice, edit register, action)
      compare_lists(practice, register)
    }
  })
}

type Actions = List<Action> where it.size <= 24

test "the server agrees with a plain model of the register" (actions: Actions) {
  set_time_limit(5m)
  compare_with_model(actions)
}

test "the server agrees with the model when the surveyor signs what they saw a while ago" {
  compare_with_model([
    // The draft changes, and then changes back.
    :correct(1, 1),
    :sign(1),
    :correct(1, 0),
    :sign(1),
    // Only the marker that it names changes.
    :look(1),
    :correct(2, 0),
    :merge(1, 2),
    :sign(1),
    // A change to another building doesn't matter, but a second signature does.
    :look(1),
    :set_flood_level(0, 1),
    :sign(1),
    :sign(1),
    // The draft is withdrawn, and another is prepared with the same figures.
    :look(0),
    :set_flood_level(0, 0),
    :sign(0),
    :set_flood_level(0, 1),
    :sign(0),
    :look_and_sign(0),
  ])
}

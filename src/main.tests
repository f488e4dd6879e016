// Compares the whole server with the model in model.tests, after each of a list of actions.
import json
import keys
import random
import server/scenarios { Reply }
import ./model {
  Action, ListedBuilding, ListedCrossing, ListedFloor, ListedMarker, ListedReading, ListedReport,
  Model, ShownPlan, foreign_entry,
}
import ./scenes { Practice, fields, items, redrafted, refusal, test_keys, with_practice }

with scenarios
with Keys, keys.KeyChecks = test_keys()

// Returns none for an action that changes nothing.
fn send(practice: Practice, register: Model, action: Action) -> Reply? {
  match action {
    :measure(house, entry, rise) => practice.measure(house + 1, entry + 1, rise)
    :look(_) => none
    :sign(house) | :look_and_sign(house) => {
      seen = register.seen(house)
      practice.sign_revision(seen?.id else 0, seen?.revision else 1)
    }
    :correct(entry, height) => practice.correct(entry + 1, height)
    :merge(a, b) => practice.merge(a + 1, into: b + 1)
    :merge_and_reinstate(a, b) => practice.merge(a + 1, into: b + 1, reinstate: true)
    :retire(entry) => practice.retire(entry + 1)
    :delete_marker(entry) => practice.surveyor.delete("/markers/{entry + 1}")
    :set_flood_level(house, flood) => practice.set_flood_level(house + 1, flood)
    :correct_address(house, spelling) =>
      practice.correct_address(house + 1, model.addresses[spelling])
    :delete_reading(age) => practice.surveyor.delete("/readings/{register.reading_aged(age) + 1}")
    :delete_building(house) => practice.clerk.delete("/buildings/{house + 1}")
    :propose(heights) =>
      practice.propose(heights.map(((entry, height)) => (entry + 1, Int(height))))
    :apply(age) | :look_and_apply(age) => {
      plan = register.plan_aged(age)
      practice.apply_stamp(plan + 1, register.stamp_seen(plan))
    }
    :discard(age) => practice.surveyor.delete("/relevelings/{register.plan_aged(age) + 1}")
  }
}

fn look_at_plan(practice: Practice, edit register: Model, plan: Int) {
  if not register.has_plan(plan) { return }
  page = practice.surveyor.get("/relevelings/{plan + 1}/buildings")
  register.look_at_plan(plan, page.text_at("stamp"))
}

// Takes the action on the server and in the model, and compares the reply.
fn take_step(practice: Practice, edit register: Model, action: Action) {
  if action is :look(house) | :look_and_sign(house) { register.look(house) }
  if action is :look_and_apply(age) {
    look_at_plan(practice, edit register, register.plan_aged(age))
  }

  reply = send(practice, register, action) else return
  if register.refusal(action) is some(expected) {
    expect (if reply.status() == 400 { "400" } else { refusal(reply) }) == expected
    return
  }

  expect reply.status() == match action {
    :measure(_, _, _) | :propose(_) => 201
    :delete_marker(_) | :delete_reading(_) | :delete_building(_) | :discard(_) => 204
    else => 200
  }

  register.apply(action)
  counts = register.redraft(house => practice.newest_report(house + 1).int_at("id"))
  if action is :correct(_, _)
      | :merge(_, _)
      | :merge_and_reinstate(_, _)
      | :retire(_)
      | :set_flood_level(_, _)
      | :correct_address(_, _)
      | :apply(_)
      | :look_and_apply(_) {
    expect redrafted(reply) == counts
  }

  if action is :propose(_) {
    register.look_at_plan(register.plan_aged(0), reply.text_at("stamp"))
  }
}

fn expect_list<T: json.Json + Owned + Equal>(practice: Practice, path: Str, expected: List<T>) {
  expect items<T>(practice.clerk.get(path)) == expected
}

fn compare_lists(practice: Practice, register: Model) {
  expect_list(practice, "/reports", register.reports())
  expect_list(practice, "/crossings", register.crossings())
  expect_list(practice, "/markers", register.listed_markers())
  expect_list(practice, "/buildings", register.listed_buildings())
  expect_list(practice, "/readings", register.listed_readings())
  for plan in [register.plan_aged(0), register.plan_aged(1)] {
    if register.has_plan(plan) { compare_plan(practice, register, plan) }
  }
}

fn compare_plan(practice: Practice, register: Model, plan: Int) {
  path = "/relevelings/{plan + 1}"
  (shown, page) = (practice.clerk.get(path), practice.clerk.get("{path}/buildings"))
  expect json.decode<ShownPlan>(shown.body) == register.shown_plan(plan)
  expect items<ListedFloor>(page) == register.listed_floors(plan)
  expect page.text_at("stamp") == shown.text_at("stamp")
}

// A run is checked for these once, at its end, since they'd double its requests.
fn compare_histories_and_filters(practice: Practice, register: Model) {
  (reports, readings) = (register.reports(), register.listed_readings())
  for marker in register.listed_markers() {
    id = marker.id
    ids = register.entry_ids(id)
    history = register.listed_changes().filter(line => ids.has(line.marker_id))
    expect_list(practice, "/markers/{id}/history", history)
    expect_list(practice, "/reports?marker_id={id}", reports.filter(row => ids.has(row.marker_id)))
    expect_list(
      practice,
      "/readings?marker_id={id}",
      readings.filter(row => ids.has(row.marker_id)),
    )
  }

  for status in ["draft", "current", "must_reissue", "superseded"] {
    expect_list(practice, "/reports?status={status}", reports.filter(row => row.status == status))
  }

  expect_list(practice, "/relevelings", register.listed_plans())
  for plan in register.listed_plans() { compare_plan(practice, register, plan.id - 1) }
}

// Returns each measured building's floor and side, as its newest report has them.
fn reported_floors(practice: Practice) -> Map<Int, (Int, Text)> {
  reports = items<ListedReport>(practice.clerk.get("/reports"))
  newest = reports.filter(report => report.replacement_id is none)
  Map.of(newest, report => (report.building_id, (report.floor_mm, report.side)))
}

// Applying moves just the floors that the proposal listed, to where it said, or else moves none.
fn expect_as_previewed(practice: Practice, id: Int, take_action: fn()) {
  path = "/relevelings/{id}"
  proposal = practice.clerk.get(path)
  if proposal.status() == 404 or proposal.text_at("status") != "proposed" { return take_action() }
  rows = items<ListedFloor>(practice.clerk.get("{path}/buildings"))
  var floors = reported_floors(practice)
  take_action()
  if practice.clerk.get(path).text_at("status") == "applied" {
    for row in rows { floors[row.building_id] = (row.floor_mm, row.side) }
  }

  expect reported_floors(practice) == floors
}

// Returns all that correcting this building's address has to leave alone.
fn apart_from_address(practice: Practice, building: Int) -> List<Text> {
  clerk = practice.clerk
  var kept: List<Text> = [clerk.get("/markers").body, clerk.get("/readings").body]
  for row in items<ListedBuilding>(clerk.get("/buildings")) {
    kept.push(
      json.encode(if row.id == building { ListedBuilding { ..copy row, address: "" } } else { row })
    )
  }

  for row in items<ListedReport>(clerk.get("/reports")) {
    if row.building_id != building {
      kept.push(json.encode(row))
    } else if row.status != "draft" {
      kept.push(json.encode(ListedReport { ..copy row, status: "", replacement_id: none }))
    }
  }

  for row in items<ListedCrossing>(clerk.get("/crossings")) {
    kept.push(json.encode(ListedCrossing { ..copy row, address: "" }))
  }

  kept
}

// A crossing has the floor and the flood level that the register gives today, whatever any report
// says.
fn expect_crossings_of_today(practice: Practice) {
  clerk = practice.clerk
  for row in items<ListedCrossing>(clerk.get("/crossings")) {
    readings = clerk.get("/readings?building_id={row.building_id}")
    [.., newest] = items<ListedReading>(readings) else panic("it has been measured")
    marker_mm = clerk.get("/markers/{newest.marker_id}").int_at("height_mm")
    expect row.today_floor_mm == marker_mm + newest.rise_mm
    expect row.today_flood_mm == clerk.get("/buildings/{row.building_id}").int_at("flood_mm")
    expect (row.side == "below") == (row.today_floor_mm < row.today_flood_mm)
  }
}

// The model could share a mistake with the server, so this goes by the server's replies alone.
fn expect_no_harm(practice: Practice, action: Action, newest_plan_id: Int, take_action: fn()) {
  retired = items<ListedMarker>(practice.clerk.get("/markers")).filter(entry => entry.is_retired)
  match action {
    // A search for the corrected marker finds each report that the correction made untrue.
    :correct(entry, _) => {
      to_reissue = "/reports?status=must_reissue"
      before = fields(practice.clerk.get(to_reissue), "id")
      take_action()
      found = fields(practice.clerk.get("{to_reissue}&marker_id={entry + 1}"), "id")
      expect fields(practice.clerk.get(to_reissue), "id").all(id => before.has(id) or found.has(id))
    }
    :apply(age) | :look_and_apply(age) =>
      expect_as_previewed(practice, newest_plan_id - age, take_action)
    :correct_address(house, _) => {
      before = (apart_from_address(practice, house + 1), reported_floors(practice))
      take_action()
      expect (apart_from_address(practice, house + 1), reported_floors(practice)) == before
    }
    else => take_action()
  }

  expect_crossings_of_today(practice)

  // An entry only comes back into use when the surveyor asks to reinstate its marker.
  entries = items<ListedMarker>(practice.clerk.get("/markers"))
  for entry in entries.filter(entry => not entry.is_retired) {
    was = retired.first_where(earlier => earlier.id == entry.id) else continue
    expect action is :merge_and_reinstate(duplicate, _)
      and duplicate + 1 == (was.merged_into else was.id)
  }
}

fn compare_with_model(actions: [Action]) {
  with_practice(practice => {
    for height in model.first_heights[..3] { _ = practice.add_marker(height) }
    _ = practice.on_other_datum().add_marker(model.first_heights[3])
    for _ in 0..model.house_count { _ = practice.add_building(0) }

    // Each run begins with a signed report, and a draft that the surveyor has seen.
    opening: List<Action> = [:measure(0, 0, 1), :measure(1, 1, -1), :look_and_sign(0), :look(1)]
    var register = Model()
    for action in opening + actions {
      newest_plan_id = register.plan_aged(0) + 1
      expect_no_harm(
        practice,
        action,
        newest_plan_id,
        () => take_step(practice, edit register, action),
      )
      compare_lists(practice, register)
    }

    compare_histories_and_filters(practice, register)
  })
}

type Actions = List<Action> where it.size <= 24

test "the server agrees with a plain model of the register" (actions: Actions) {
  set_time_limit(5m)
  compare_with_model(actions)
}

test "the server agrees with the model when the surveyor signs what they saw a while ago" {
  compare_with_model([
    // The draft changes, and then changes back.
    :correct(1, 1),
    :sign(1),
    :correct(1, 0),
    :sign(1),
    // Only the marker that it names changes.
    :look(1),
    :correct(2, 0),
    :merge(1, 2),
    :sign(1),
    // A change to another building doesn't matter, but a second signature does.
    :look(1),
    :set_flood_level(0, 1),
    :sign(1),
    :sign(1),
    // The draft is withdrawn, and another is prepared with the same figures.
    :look(0),
    :set_flood_level(0, 0),
    :sign(0),
    :set_flood_level(0, 1),
    :sign(0),
    :look_and_sign(0),
  ])
}

test "the server agrees with the model when readings and buildings are deleted" {
  compare_with_model([
    // The earlier reading counts again, at its marker's new height, and then at the signed one.
    :measure(0, 1, -1),
    :correct(0, 0),
    :delete_reading(0),
    :measure(0, 1, -1),
    :correct(0, -1),
    :delete_reading(0),
    :delete_reading(0),
    // The earlier reading's entry has since been merged.
    :measure(2, 0, 0),
    :measure(2, 1, 0),
    :merge(0, 2),
    :delete_reading(0),
    // A building goes once its last reading has, and so does a marker.
    :look(2),
    :delete_building(2),
    :delete_reading(1),
    :sign(2),
    :delete_building(2),
    :measure(2, 1, 0),
    :set_flood_level(2, 1),
    :delete_building(2),
    :delete_marker(1),
    :delete_reading(4),
    :delete_marker(1),
  ])
}

test "the server agrees with the model when only one of two merged entries is retired" {
  (duplicate, survivor) = each((0, 1), (1, 0))
  compare_with_model([
    :retire(0),
    :merge(duplicate, survivor),
    :merge_and_reinstate(duplicate, survivor),
    :measure(2, survivor, 0),
    :retire(survivor),
    :merge(survivor, 2),
    :measure(2, survivor, 0),
    :merge_and_reinstate(survivor, 2),
    :measure(2, 2, 0),
  ])
}

test "the server agrees with the model through two merges, in any order" {
  (a, b, c) = each((0, 1, 2), (1, 0, 2), (2, 1, 0))
  (duplicate, survivor) = each((b, c), (c, b))
  compare_with_model([
    // Each entry has a current report at the same height, so the first merge reissues nothing.
    :measure(2, 2, 0),
    :correct(0, 0),
    :correct(2, 0),
    :look_and_sign(0),
    :look_and_sign(1),
    :look_and_sign(2),
    :merge(a, b),
    :correct(b, 1),
    :look_and_sign(a),
    :correct(foreign_entry, 1),
    :merge(duplicate, survivor),
    :correct(survivor, -1),
  ])
}

test "the server agrees with the model on three entries, whichever are retired or reinstated" {
  set_time_limit(5m)
  var actions = List<Action>()
  for entry in 0..3 {
    if each(false, true) { actions.push(:retire(entry)) }
  }

  for entry in 0..2 {
    actions.push(each(:merge(entry, entry + 1), :merge_and_reinstate(entry, entry + 1)))
  }

  for entry in 0..3 { actions.push(:measure(2, entry, 0)) }
  compare_with_model(actions)
}

// Seldom picks what can't be undone, so that a long run isn't all refusals.
fn pick_action(edit rng: random.Rng) -> Action {
  (house, entry, height) = (rng.below(3), rng.below(4), rng.between(-1, 1))
  match rng.below(40) {
    0..=7 => :measure(house, entry, height)
    8..=9 => :look(house)
    10..=13 => :sign(house)
    14..=19 => :look_and_sign(house)
    20..=26 => :correct(entry, height)
    27..=29 => :set_flood_level(house, height)
    30..=34 => :delete_reading(rng.below(5))
    35 => :merge(entry, rng.below(4))
    36 => :merge_and_reinstate(entry, rng.below(4))
    37 => :retire(entry)
    38 => :delete_marker(entry)
    else => :delete_building(house)
  }
}

type Seed = u8 where it < 16

// Generated lists are mostly too short to build a chain of replacements.
test "the server agrees with the model over a long run" (seed: Seed) {
  set_time_limit(5m)
  var rng = random.new(seed), actions = List<Action>()
  for _ in 0..80 { actions.push(pick_action(edit rng)) }
  compare_with_model(actions)
}

test "the server agrees with the model on which drafts a re-leveling withdraws" {
  // The proposal restores the signed height. A new reading, flood level or address still needs a
  // draft.
  other_change: List<Action> = each(
    [],
    [:measure(0, 0, 1)],
    [:set_flood_level(0, 1)],
    [:correct_address(0, 1)],
    [:correct_address(0, 1), :correct_address(0, 0)],
    [:merge(0, 2)],
    [:measure(0, 1, 0), :delete_reading(0)],
  )
  survivor = if other_change.has(:merge(0, 2)) { 2 } else { 0 }
  opening: List<Action> = [:correct(0, 0)]
  closing: List<Action> = [:propose([(1, 1), (survivor, -1)]), :apply(0), :apply(0), :discard(0)]
  compare_with_model(opening + other_change + closing)
}

// Most of its proposals name different entries on one zero level, so that they're accepted.
fn pick_releveling_action(edit rng: random.Rng) -> Action {
  age = rng.below(3) / 2
  match rng.below(10) {
    0..=3 => {
      first = rng.below(3)
      var heights = List<(model.Entry, model.Height)>()
      for i in 0..=rng.below(3) { heights.push(((first + i) % 3, rng.between(-1, 1))) }
      :propose(heights)
    }
    4..=6 => :apply(age)
    7..=8 => :look_and_apply(age)
    else => :discard(age)
  }
}

test "the server agrees with the model over a long run with re-levelings" (seed: Seed) {
  set_time_limit(10m)
  var rng = random.new(seed), actions = List<Action>()
  for i in 0..60 {
    actions.push(if i % 3 == 0 { pick_releveling_action(edit rng) } else { pick_action(edit rng) })
  }

  compare_with_model(actions)
}

test "the server agrees with the model over a long run with corrected addresses" (seed: Seed) {
  set_time_limit(10m)
  var rng = random.new(seed), actions = List<Action>()
  for i in 0..60 {
    actions.push(match i % 4 {
      0 => pick_releveling_action(edit rng)
      2 => :correct_address(rng.below(3), rng.below(3))
      else => pick_action(edit rng)
    })
  }

  compare_with_model(actions)
}

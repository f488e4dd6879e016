// A plain model of the register, written from SPEC.md and NOTES.md. It shares no code with the
// server, and works out every building's draft again after each action. Its rows are numbered from
// 0, and the server's ids from 1.
import json { Json }

// There are few of each, so that actions often meet. The last entry has another zero level.
pub type Entry = Int where 0 <= it <= 3
pub type House = Int where 0 <= it <= 2
pub type Height = Int where -1 <= it <= 1
pub const foreign_entry = 3

// Each building begins with the first of these.
pub const addresses: List<Text> = ["1 Shore Road", "1 SHORE ROAD", "1 Shore Road "]
pub type Spelling = Int where 0 <= it <= 2

// How many readings have been entered since this one.
pub type Age = Int where 0 <= it <= 4

// How many re-levelings have been proposed since this one.
pub type PlanAge = Int where 0 <= it <= 1
pub type NewHeights = List<(Entry, Height)> where it.size <= 3

// The surveyor signs the report that they last looked at, however long ago that was. They apply a
// re-leveling in the same way.
pub type Action =
  | measure(House, Entry, Height)
  | look(House)
  | sign(House)
  | look_and_sign(House)
  | correct(Entry, Height)
  | merge(Entry, Entry)
  | merge_and_reinstate(Entry, Entry)
  | retire(Entry)
  | delete_marker(Entry)
  | set_flood_level(House, Height)
  | correct_address(House, Spelling)
  | delete_reading(Age)
  | delete_building(House)
  | propose(NewHeights)
  | apply(PlanAge)
  | look_and_apply(PlanAge)
  | discard(PlanAge)

data Marker { height: Int, into: Int? = none, is_retired: Bool = false, is_deleted: Bool = false }

data Reading { house: Int, entry: Int, rise: Int, is_deleted: Bool = false }
data Figures { reading: Int, entry: Int, height: Int, rise: Int, flood: Int, spelling: Int }
pub data Report { id: Int, revision: Int, figures: Figures }

data Building {
  spelling: Int = 0,
  flood: Int = 0,
  signed: List<Report> = [],
  draft: Report? = none,
  seen: Report? = none,
  is_deleted: Bool = false,
}

// `seen` is what it showed when the surveyor read `stamp`, and `record` is what applying it did.
data Plan {
  heights: NewHeights,
  seen: Effect = Effect {},
  stamp: Text = "",
  record: Effect? = none,
  is_discarded: Bool = false,
}

pub type Model {
  markers: List<Marker>,
  buildings: List<Building>,
  readings: List<Reading> = [],
  changes: List<ListedChange> = [],
  plans: List<Plan> = [],
  report_ids: Set<Int> = Set(),
}

pub const first_heights: List<Int> = [-1, 0, 1, 0]
pub const house_count = 3

pub fn Model.new() -> Model {
  Model {
    markers: first_heights.map(height => Marker { height }),
    buildings: List.filled(house_count, Building {}),
  }
}

fn Model.survivor(self, entry: Int) -> Int { @survivor(@markers[entry].into else return entry) }

// It's negative if there haven't been that many readings.
pub fn Model.reading_aged(self, age: Age) -> Int { @readings.size - 1 - age }

fn Model.has_reading(self, matches: fn(Reading) -> Bool) -> Bool {
  @readings.any(reading => not reading.is_deleted and matches(reading))
}

// ## What's refused

// Returns the status and code that the action is refused with, if it is.
pub fn Model.refusal(self, action: Action) -> Str? {
  match action {
    :measure(house, entry, _) => @unless_standing(house)
      else @unless_listed(entry)
      else refuse_if(@markers[entry].is_retired, "409 marker_retired")
      else refuse_if(entry == foreign_entry, "409 different_datums")
    :sign(house) | :look_and_sign(house) => @unless_signable(house)
    :correct(entry, _) => @unless_listed(entry)
    :merge(a, b) => @unless_mergeable(a, b)
      else refuse_if(@markers[a].is_retired and not @markers[b].is_retired, "409 marker_retired")
    :merge_and_reinstate(a, b) => @unless_mergeable(a, b)
    :retire(entry) =>
      @unless_listed(entry) else refuse_if(@markers[entry].is_retired, "409 marker_retired")
    :delete_marker(entry) => @unless_listed(entry) else refuse_if(
      @has_reading(reading => @survivor(reading.entry) == entry),
      "409 marker_in_use",
    )
    :set_flood_level(house, _) | :correct_address(house, _) => @unless_standing(house)
    :delete_reading(age) => @unless_deletable(@reading_aged(age))
    :delete_building(house) => @unless_standing(house)
      else refuse_if(@has_reading(reading => reading.house == house), "409 building_in_use")
    :look(_) => none
    :propose(heights) => @unless_proposable(heights)
    :apply(age) | :look_and_apply(age) => @unless_applicable(@plan_aged(age))
    :discard(age) => @unless_unapplied(@plan_aged(age))
  }
}

fn refuse_if(is_refused: Bool, refusal: Str) -> Str? {
  if is_refused { refusal } else { none }
}

fn Model.unless_listed(self, entry: Int) -> Str? {
  refuse_if(@markers[@survivor(entry)].is_deleted, "404 no_such_marker")
    else refuse_if(@markers[entry].into is not none, "409 marker_merged")
}

fn Model.unless_mergeable(self, a: Int, b: Int) -> Str? {
  @unless_listed(a)
    else @unless_listed(b)
    else refuse_if(a == b, "409 same_marker")
    else refuse_if([a, b].has(foreign_entry), "409 different_datums")
}

fn Model.unless_standing(self, house: Int) -> Str? {
  refuse_if(@buildings[house].is_deleted, "404 no_such_building")
}

fn Model.unless_deletable(self, reading: Int) -> Str? {
  if reading < 0 or @readings[reading].is_deleted { return "404 no_such_reading" }
  signed = @buildings[@readings[reading].house].signed
  refuse_if(signed.any(report => report.figures.reading == reading), "409 reading_in_use")
}

fn Model.unless_signable(self, house: Int) -> Str? {
  building = @buildings[house]
  seen = building.seen else return "404 no_such_report"
  if building.signed.any(report => report.id == seen.id) { return "409 already_signed" }
  refuse_if(building.draft?.id != some(seen.id), "404 no_such_report")
    else refuse_if(building.draft != some(seen), "409 draft_changed")
}

fn Model.unless_proposable(self, heights: NewHeights) -> Str? {
  entries = heights.map(((entry, _)) => entry)
  is_repeated = entries.any(entry => entries.count(other => other == entry) > 1)
  if entries.is_empty() or is_repeated { return "400" }
  for entry in entries {
    if @unless_listed(entry) is some(refusal) { return refusal }
  }

  refuse_if(entries.size > 1 and entries.has(foreign_entry), "409 different_datums")
}

fn Model.unless_unapplied(self, plan: Int) -> Str? {
  if not @has_plan(plan) { return "404 no_such_releveling" }
  refuse_if(@plans[plan].record is not none, "409 already_applied")
}

fn Model.unless_applicable(self, plan: Int) -> Str? {
  @unless_unapplied(plan)
    else refuse_if(@is_void(plan), "409 releveling_void")
    else refuse_if(@effect(plan) != @plans[plan].seen, "409 preview_changed")
}

// ## What an action does

pub fn Model.look(edit self, house: Int) {
  edit building = @buildings[house]
  building.seen = building.draft else building.signed.last()
}

pub fn Model.seen(self, house: Int) -> Report? { @buildings[house].seen }

pub fn Model.apply(edit self, action: Action) {
  match action {
    :measure(house, entry, rise) => @readings.push(Reading { house, entry, rise })
    :look(_) => {}
    :sign(house) | :look_and_sign(house) => {
      // What's signed is what the surveyor saw.
      edit building = @buildings[house]
      building.signed.push(building.seen else panic("signing nothing is refused"))
      building.draft = none
    }
    :correct(entry, height) => @correct(entry, height)
    :merge(a, b) | :merge_and_reinstate(a, b) => {
      @record(a, "merged", @markers[b].height, merged_into: b + 1)
      @markers[a].into = b
    }
    :retire(entry) => {
      @record(entry, "retired", @markers[entry].height)
      @markers[entry].is_retired = true
    }
    :delete_marker(entry) => @markers[entry].is_deleted = true
    :set_flood_level(house, flood) => @buildings[house].flood = flood
    :correct_address(house, spelling) => @buildings[house].spelling = spelling
    :delete_reading(age) => @readings[@reading_aged(age)].is_deleted = true
    :delete_building(house) => @buildings[house].is_deleted = true
    :propose(heights) => @plans.push(Plan { heights })
    :apply(age) | :look_and_apply(age) => {
      plan = @plan_aged(age)
      @plans[plan].record = @plans[plan].seen
      for (entry, height) in copy @plans[plan].heights { @correct(entry, height, plan + 1) }
    }
    :discard(age) => @plans[@plan_aged(age)].is_discarded = true
  }
}

fn Model.correct(edit self, entry: Int, height: Int, releveling_id: Int? = none) {
  @record(entry, "corrected", height, releveling_id: releveling_id)
  @markers[entry].height = height
}

fn Model.record(
  edit self,
  entry: Int,
  kind: Str,
  to_mm: Int,
  merged_into: Int? = none,
  releveling_id: Int? = none,
) {
  (marker_id, from_mm) = (entry + 1, @markers[entry].height)
  @changes.push(ListedChange { marker_id, kind, from_mm, to_mm, merged_into, releveling_id })
}

// Returns the figures of the building's newest reading, unless a signed report already has them.
fn Model.unreported(self, house: Int) -> Figures? {
  reading =
    try @readings.find_last_where(reading => reading.house == house and not reading.is_deleted)
  entry = @survivor(@readings[reading].entry)
  building = @buildings[house]
  figures = Figures {
    reading,
    entry,
    height: @markers[entry].height,
    rise: @readings[reading].rise,
    flood: building.flood,
    spelling: building.spelling,
  }

  signed = building.signed.last() else return figures
  if (Figures { ..signed.figures, entry }) == figures { none } else { figures }
}

// Returns how many drafts are prepared, recomputed and withdrawn. The server chooses a new draft's
// id, which can be any that no report has had.
pub fn Model.redraft(edit self, id_of_draft: fn(Int) -> Int) -> List<Int> {
  var prepared = 0, recomputed = 0, withdrawn = 0
  for house in 0..house_count {
    wanted = @unreported(house)
    edit building = @buildings[house]
    match (building.draft, wanted) {
      (none, none) => {}
      (none, some(figures)) => {
        id = id_of_draft(house)
        expect not @report_ids.has(id)
        @report_ids.add(id)
        building.draft = Report { id, revision: 1, figures }
        prepared += 1
      }
      (some(draft), some(figures)) => if draft.figures != figures {
        building.draft = Report { id: draft.id, revision: draft.revision + 1, figures }
        recomputed += 1
      }
      (some(_), none) => {
        building.draft = none
        withdrawn += 1
      }
    }
  }

  [prepared, recomputed, withdrawn]
}

// ## What the server should list

fn rows(count: Size) -> List<Int> { List.filled_by(count, row => row) }

pub data ListedMarker is Json { id: Int, height_mm: Int, is_retired: Bool, merged_into: Int? }

pub fn Model.listed_markers(self) -> List<ListedMarker> {
  rows(@markers.size).filter_map(entry => {
    survivor = @survivor(entry)
    marker = @markers[survivor]
    if marker.is_deleted { return none }
    ListedMarker {
      id: entry + 1,
      height_mm: marker.height,
      is_retired: marker.is_retired,
      merged_into: if survivor == entry { none } else { survivor + 1 },
    }
  })
}

// Returns the ids of all the entries of the marker that has this id.
pub fn Model.entry_ids(self, id: Int) -> List<Int> {
  rows(@markers.size).filter(entry => @survivor(entry) == @survivor(id - 1)).map(entry => entry + 1)
}

pub data ListedChange is Json {
  marker_id: Int,
  kind: Text,
  from_mm: Int,
  to_mm: Int,
  merged_into: Int?,
  releveling_id: Int?,
}

pub fn Model.listed_changes(self) -> List<ListedChange> { @changes }

pub data ListedBuilding is Json { id: Int, address: Text, flood_mm: Int }

fn Model.address(self, house: Int) -> Text { addresses[@buildings[house].spelling] }

pub fn Model.listed_buildings(self) -> List<ListedBuilding> {
  rows(house_count).filter(house => not @buildings[house].is_deleted).map(house => ListedBuilding {
    id: house + 1,
    address: @address(house),
    flood_mm: @buildings[house].flood,
  })
}

pub data ListedReading is Json { id: Int, building_id: Int, marker_id: Int, rise_mm: Int }

pub fn Model.listed_readings(self) -> List<ListedReading> {
  rows(@readings.size).filter_map(row => {
    Reading { house, entry, rise, is_deleted } = @readings[row]
    if is_deleted { return none }
    ListedReading { id: row + 1, building_id: house + 1, marker_id: entry + 1, rise_mm: rise }
  })
}

pub data ListedReport is Json {
  id: Int,
  revision: Int,
  building_id: Int,
  address: Text,
  reading_id: Int,
  marker_id: Int,
  marker_mm: Int,
  rise_mm: Int,
  floor_mm: Int,
  flood_mm: Int,
  side: Text,
  replaces: Int?,
  surveyor: Text?,
  status: Text,
  replacement_id: Int?,
}

fn Model.reports_on(self, house: Int) -> List<ListedReport> {
  signed = @buildings[house].signed
  var chain = copy signed
  if @buildings[house].draft is some(draft) { chain.push(draft) }
  List.filled_by(chain.size, i => {
    figures = chain[i].figures
    floor_mm = figures.height + figures.rise
    ListedReport {
      id: chain[i].id,
      revision: chain[i].revision,
      building_id: house + 1,
      address: addresses[figures.spelling],
      reading_id: figures.reading + 1,
      marker_id: figures.entry + 1,
      marker_mm: figures.height,
      rise_mm: figures.rise,
      floor_mm,
      flood_mm: figures.flood,
      side: if floor_mm < figures.flood { "below" } else { "at_or_above" },
      replaces: chain.get(i - 1)?.id,
      surveyor: if i < signed.size { "sue" } else { none },
      status: if i == signed.size {
        "draft"
      } else if i + 1 < signed.size {
        "superseded"
      } else if i + 1 < chain.size {
        "must_reissue"
      } else {
        "current"
      },
      replacement_id: chain.get(i + 1)?.id,
    }
  })
}

pub fn Model.reports(self) -> List<ListedReport> {
  var reports = List<ListedReport>()
  for house in 0..house_count { reports.append(@reports_on(house)) }
  reports.sorted_by(report => report.id)
}

pub data ListedCrossing is Json {
  building_id: Int,
  address: Text,
  side: Text,
  is_signed: Bool,
  report_id: Int,
  floor_mm: Int,
  flood_mm: Int,
  old_report_id: Int,
  old_floor_mm: Int,
  old_flood_mm: Int,
  today_floor_mm: Int,
  today_flood_mm: Int,
}

// The latest crossing follows the last report that's on the other side from the newest.
fn Model.crossing(self, house: Int) -> ListedCrossing? {
  reports = @reports_on(house)
  newest = try reports.last()
  at = try reports.find_last_where(report => report.side != newest.side)
  (before, after) = (reports[at], reports[at + 1])
  ListedCrossing {
    building_id: house + 1,
    address: @address(house),
    side: newest.side,
    is_signed: after.status != "draft",
    report_id: after.id,
    floor_mm: after.floor_mm,
    flood_mm: after.flood_mm,
    old_report_id: before.id,
    old_floor_mm: before.floor_mm,
    old_flood_mm: before.flood_mm,
    today_floor_mm: newest.floor_mm,
    today_flood_mm: newest.flood_mm,
  }
}

pub fn Model.crossings(self) -> List<ListedCrossing> {
  rows(house_count).filter_map(house => @crossing(house))
}

// ## Re-levelings

// It's negative if there haven't been that many proposals.
pub fn Model.plan_aged(self, age: PlanAge) -> Int { @plans.size - 1 - age }

pub fn Model.has_plan(self, plan: Int) -> Bool { plan >= 0 and not @plans[plan].is_discarded }

pub fn Model.look_at_plan(edit self, plan: Int, stamp: Str) {
  @plans[plan].seen = @effect(plan)
  @plans[plan].stamp = stamp
}

pub fn Model.stamp_seen(self, plan: Int) -> Text {
  if plan < 0 { "" } else { @plans[plan].stamp }
}

fn Model.is_void(self, plan: Int) -> Bool {
  @plans[plan].heights.any(((entry, _)) => @unless_listed(entry) is not none)
}

pub data ListedShift is Json { marker_id: Int, from_mm: Int?, to_mm: Int }

pub data ListedFloor is Json {
  building_id: Int,
  address: Text,
  marker_id: Int,
  old_floor_mm: Int,
  floor_mm: Int,
  flood_mm: Int,
  side: Text,
  draft: Text,
  signed_report_id: Int?,
  report_status: Text?,
  crosses: Bool,
}

data Effect { shifts: List<ListedShift> = [], floors: List<ListedFloor> = [] }

// Makes the corrections one by one in a copy of the register, and sees which floors have moved.
fn Model.effect(self, plan: Int) -> Effect {
  if @plans[plan].record is some(record) { return record }
  is_void = @is_void(plan)
  shifts = @plans[plan].heights.map(((entry, to_mm)) => ListedShift {
    marker_id: entry + 1,
    from_mm: if is_void { none } else { @markers[entry].height },
    to_mm,
  })

  if is_void { return Effect { shifts } }

  var after = copy self
  for (entry, height) in @plans[plan].heights {
    after.apply(:correct(entry, height))
    _ = after.redraft(house => -1 - house)
  }

  Effect { shifts, floors: rows(house_count).filter_map(house => @moved_floor(after, house)) }
}

fn Model.moved_floor(self, after: Model, house: Int) -> ListedFloor? {
  (reports, later_reports) = (@reports_on(house), after.reports_on(house))
  (was, now) = (try reports.last(), try later_reports.last())
  if was.floor_mm == now.floor_mm { return none }
  signed = reports.filter(report => report.status != "draft")
  ListedFloor {
    building_id: house + 1,
    address: @address(house),
    marker_id: @survivor(now.marker_id - 1) + 1,
    old_floor_mm: was.floor_mm,
    floor_mm: now.floor_mm,
    flood_mm: now.flood_mm,
    side: now.side,
    draft: match (was.status == "draft", now.status == "draft") {
      (false, _) => "prepared"
      (true, true) => "recomputed"
      (true, false) => "withdrawn"
    },
    signed_report_id: signed.last()?.id,
    report_status: signed.last()?.status,
    crosses: signed.last() is some(report) and report.side != now.side,
  }
}

pub fn Model.listed_floors(self, plan: Int) -> List<ListedFloor> {
  reports = @reports()
  @effect(plan).floors.map(floor => {
    signed = reports.first_where(report => some(report.id) == floor.signed_report_id)
    ListedFloor { ..copy floor, report_status: signed?.status }
  })
}

pub data Counts is Json { prepared: Int, recomputed: Int, withdrawn: Int }

pub data ShownPlan is Json { markers: List<ListedShift>, drafts: Counts, crossed: Int }

pub fn Model.shown_plan(self, plan: Int) -> ShownPlan {
  effect = @effect(plan)
  [prepared, recomputed, withdrawn] = ["prepared", "recomputed", "withdrawn"].map(
    step => effect.floors.count(floor => floor.draft == step)
  ) else panic("there are three")
  ShownPlan {
    markers: effect.shifts,
    drafts: Counts { prepared, recomputed, withdrawn },
    crossed: effect.floors.count(floor => floor.crosses),
  }
}

pub data ListedPlan is Json { id: Int, status: Text }

pub fn Model.listed_plans(self) -> List<ListedPlan> {
  rows(@plans.size).filter(plan => @has_plan(plan)).map(plan => ListedPlan {
    id: plan + 1,
    status: if @plans[plan].record is not none {
      "applied"
    } else if @is_void(plan) {
      "void"
    } else {
      "proposed"
    },
  })
}

// A plain model of the register, written from SPEC.md and NOTES.md. It shares no code with the
// server, and works out every building's draft again after each action. Its rows are numbered from
// 0, and the server's ids from 1.
import json { Json }

// There are few of each, so that actions often meet. The last entry has another zero level.
pub type Entry = Int where 0 <= it <= 3
pub type House = Int where 0 <= it <= 2
pub type Height = Int where -1 <= it <= 1
pub const foreign_entry = 3

// How many readings have been entered since this one.
pub type Age = Int where 0 <= it <= 4

// The surveyor signs the report that they last looked at, however long ago that was.
pub type Action =
  | measure(House, Entry, Height)
  | look(House)
  | sign(House)
  | look_and_sign(House)
  | correct(Entry, Height)
  | merge(Entry, Entry)
  | merge_and_reinstate(Entry, Entry)
  | retire(Entry)
  | delete_marker(Entry)
  | set_flood_level(House, Height)
  | delete_reading(Age)
  | delete_building(House)

data Marker { height: Int, into: Int? = none, is_retired: Bool = false, is_deleted: Bool = false }

data Reading { house: Int, entry: Int, rise: Int, is_deleted: Bool = false }
data Figures { reading: Int, entry: Int, height: Int, rise: Int, flood: Int }
pub data Report { id: Int, revision: Int, figures: Figures }

data Building {
  flood: Int = 0,
  signed: List<Report> = [],
  draft: Report? = none,
  seen: Report? = none,
  is_deleted: Bool = false,
}

pub type Model {
  markers: List<Marker>,
  buildings: List<Building>,
  readings: List<Reading> = [],
  changes: List<ListedChange> = [],
  report_ids: Set<Int> = Set(),
}

pub const first_heights: List<Int> = [-1, 0, 1, 0]
pub const house_count = 3

pub fn Model.new() -> Model {
  Model {
    markers: first_heights.map(height => Marker { height }),
    buildings: List.filled(house_count, Building {}),
  }
}

fn Model.survivor(self, entry: Int) -> Int { @survivor(@markers[entry].into else return entry) }

// It's negative if there haven't been that many readings.
pub fn Model.reading_aged(self, age: Age) -> Int { @readings.size - 1 - age }

fn Model.has_reading(self, matches: fn(Reading) -> Bool) -> Bool {
  @readings.any(reading => not reading.is_deleted and matches(reading))
}

// ## What's refused

// Returns the status and code that the action is refused with, if it is.
pub fn Model.refusal(self, action: Action) -> Str? {
  match action {
    :measure(house, entry, _) => @unless_standing(house)
      else @unless_listed(entry)
      else refuse_if(@markers[entry].is_retired, "409 marker_retired")
      else refuse_if(entry == foreign_entry, "409 different_datums")
    :sign(house) | :look_and_sign(house) => @unless_signable(house)
    :correct(entry, _) => @unless_listed(entry)
    :merge(a, b) => @unless_mergeable(a, b)
      else refuse_if(@markers[a].is_retired and not @markers[b].is_retired, "409 marker_retired")
    :merge_and_reinstate(a, b) => @unless_mergeable(a, b)
    :retire(entry) =>
      @unless_listed(entry) else refuse_if(@markers[entry].is_retired, "409 marker_retired")
    :delete_marker(entry) => @unless_listed(entry) else refuse_if(
      @has_reading(reading => @survivor(reading.entry) == entry),
      "409 marker_in_use",
    )
    :set_flood_level(house, _) => @unless_standing(house)
    :delete_reading(age) => @unless_deletable(@reading_aged(age))
    :delete_building(house) => @unless_standing(house)
      else refuse_if(@has_reading(reading => reading.house == house), "409 building_in_use")
    :look(_) => none
  }
}

fn refuse_if(is_refused: Bool, refusal: Str) -> Str? {
  if is_refused { refusal } else { none }
}

fn Model.unless_listed(self, entry: Int) -> Str? {
  refuse_if(@markers[@survivor(entry)].is_deleted, "404 no_such_marker")
    else refuse_if(@markers[entry].into is not none, "409 marker_merged")
}

fn Model.unless_mergeable(self, a: Int, b: Int) -> Str? {
  @unless_listed(a)
    else @unless_listed(b)
    else refuse_if(a == b, "409 same_marker")
    else refuse_if([a, b].has(foreign_entry), "409 different_datums")
}

fn Model.unless_standing(self, house: Int) -> Str? {
  refuse_if(@buildings[house].is_deleted, "404 no_such_building")
}

fn Model.unless_deletable(self, reading: Int) -> Str? {
  if reading < 0 or @readings[reading].is_deleted { return "404 no_such_reading" }
  signed = @buildings[@readings[reading].house].signed
  refuse_if(signed.any(report => report.figures.reading == reading), "409 reading_in_use")
}

fn Model.unless_signable(self, house: Int) -> Str? {
  building = @buildings[house]
  seen = building.seen else return "404 no_such_report"
  if building.signed.any(report => report.id == seen.id) { return "409 already_signed" }
  refuse_if(building.draft?.id != some(seen.id), "404 no_such_report")
    else refuse_if(building.draft != some(seen), "409 draft_changed")
}

// ## What an action does

pub fn Model.look(edit self, house: Int) {
  edit building = @buildings[house]
  building.seen = building.draft else building.signed.last()
}

pub fn Model.seen(self, house: Int) -> Report? { @buildings[house].seen }

pub fn Model.apply(edit self, action: Action) {
  match action {
    :measure(house, entry, rise) => @readings.push(Reading { house, entry, rise })
    :look(_) => {}
    :sign(house) | :look_and_sign(house) => {
      // What's signed is what the surveyor saw.
      edit building = @buildings[house]
      building.signed.push(building.seen else panic("signing nothing is refused"))
      building.draft = none
    }
    :correct(entry, height) => {
      @record(entry, "corrected", height)
      @markers[entry].height = height
    }
    :merge(a, b) | :merge_and_reinstate(a, b) => {
      @record(a, "merged", @markers[b].height, merged_into: b + 1)
      @markers[a].into = b
    }
    :retire(entry) => {
      @record(entry, "retired", @markers[entry].height)
      @markers[entry].is_retired = true
    }
    :delete_marker(entry) => @markers[entry].is_deleted = true
    :set_flood_level(house, flood) => @buildings[house].flood = flood
    :delete_reading(age) => @readings[@reading_aged(age)].is_deleted = true
    :delete_building(house) => @buildings[house].is_deleted = true
  }
}

fn Model.record(edit self, entry: Int, kind: Str, to_mm: Int, merged_into: Int? = none) {
  from_mm = @markers[entry].height
  @changes.push(ListedChange { marker_id: entry + 1, kind, from_mm, to_mm, merged_into })
}

// Returns the figures of the building's newest reading, unless a signed report already has them.
fn Model.unreported(self, house: Int) -> Figures? {
  reading =
    try @readings.find_last_where(reading => reading.house == house and not reading.is_deleted)
  entry = @survivor(@readings[reading].entry)
  building = @buildings[house]
  figures = Figures {
    reading,
    entry,
    height: @markers[entry].height,
    rise: @readings[reading].rise,
    flood: building.flood,
  }

  signed = building.signed.last() else return figures
  if (Figures { ..signed.figures, entry }) == figures { none } else { figures }
}

// Returns how many drafts are prepared, recomputed and withdrawn. The server chooses a new draft's
// id, which can be any that no report has had.
pub fn Model.redraft(edit self, id_of_draft: fn(Int) -> Int) -> List<Int> {
  var prepared = 0, recomputed = 0, withdrawn = 0
  for house in 0..house_count {
    wanted = @unreported(house)
    edit building = @buildings[house]
    match (building.draft, wanted) {
      (none, none) => {}
      (none, some(figures)) => {
        id = id_of_draft(house)
        expect not @report_ids.has(id)
        @report_ids.add(id)
        building.draft = Report { id, revision: 1, figures }
        prepared += 1
      }
      (some(draft), some(figures)) => if draft.figures != figures {
        building.draft = Report { id: draft.id, revision: draft.revision + 1, figures }
        recomputed += 1
      }
      (some(_), none) => {
        building.draft = none
        withdrawn += 1
      }
    }
  }

  [prepared, recomputed, withdrawn]
}

// ## What the server should list

fn rows(count: Size) -> List<Int> { List.filled_by(count, row => row) }

pub data ListedMarker is Json { id: Int, height_mm: Int, is_retired: Bool, merged_into: Int? }

pub fn Model.listed_markers(self) -> List<ListedMarker> {
  rows(@markers.size).filter_map(entry => {
    survivor = @survivor(entry)
    marker = @markers[survivor]
    if marker.is_deleted { return none }
    ListedMarker {
      id: entry + 1,
      height_mm: marker.height,
      is_retired: marker.is_retired,
      merged_into: if survivor == entry { none } else { survivor + 1 },
    }
  })
}

// Returns the ids of all the entries of the marker that has this id.
pub fn Model.entry_ids(self, id: Int) -> List<Int> {
  rows(@markers.size).filter(entry => @survivor(entry) == @survivor(id - 1)).map(entry => entry + 1)
}

pub data ListedChange is Json {
  marker_id: Int,
  kind: Text,
  from_mm: Int,
  to_mm: Int,
  merged_into: Int?,
}

pub fn Model.listed_changes(self) -> List<ListedChange> { @changes }

pub data ListedBuilding is Json { id: Int, flood_mm: Int }

pub fn Model.listed_buildings(self) -> List<ListedBuilding> {
  rows(house_count)
    .filter(house => not @buildings[house].is_deleted)
    .map(house => ListedBuilding { id: house + 1, flood_mm: @buildings[house].flood })
}

pub data ListedReading is Json { id: Int, building_id: Int, marker_id: Int, rise_mm: Int }

pub fn Model.listed_readings(self) -> List<ListedReading> {
  rows(@readings.size).filter_map(row => {
    Reading { house, entry, rise, is_deleted } = @readings[row]
    if is_deleted { return none }
    ListedReading { id: row + 1, building_id: house + 1, marker_id: entry + 1, rise_mm: rise }
  })
}

pub data ListedReport is Json {
  id: Int,
  revision: Int,
  building_id: Int,
  reading_id: Int,
  marker_id: Int,
  marker_mm: Int,
  rise_mm: Int,
  floor_mm: Int,
  flood_mm: Int,
  side: Text,
  replaces: Int?,
  surveyor: Text?,
  status: Text,
  replacement_id: Int?,
}

fn Model.reports_on(self, house: Int) -> List<ListedReport> {
  signed = @buildings[house].signed
  var chain = copy signed
  if @buildings[house].draft is some(draft) { chain.push(draft) }
  List.filled_by(chain.size, i => {
    figures = chain[i].figures
    floor_mm = figures.height + figures.rise
    ListedReport {
      id: chain[i].id,
      revision: chain[i].revision,
      building_id: house + 1,
      reading_id: figures.reading + 1,
      marker_id: figures.entry + 1,
      marker_mm: figures.height,
      rise_mm: figures.rise,
      floor_mm,
      flood_mm: figures.flood,
      side: if floor_mm < figures.flood { "below" } else { "at_or_above" },
      replaces: chain.get(i - 1)?.id,
      surveyor: if i < signed.size { "sue" } else { none },
      status: if i == signed.size {
        "draft"
      } else if i + 1 < signed.size {
        "superseded"
      } else if i + 1 < chain.size {
        "must_reissue"
      } else {
        "current"
      },
      replacement_id: chain.get(i + 1)?.id,
    }
  })
}

pub fn Model.reports(self) -> List<ListedReport> {
  var reports = List<ListedReport>()
  for house in 0..house_count { reports.append(@reports_on(house)) }
  reports.sorted_by(report => report.id)
}

pub data ListedCrossing is Json {
  building_id: Int,
  side: Text,
  is_signed: Bool,
  report_id: Int,
  floor_mm: Int,
  flood_mm: Int,
  old_report_id: Int,
  old_floor_mm: Int,
  old_flood_mm: Int,
}

// The latest crossing follows the last report that's on the other side from the newest.
fn Model.crossing(self, house: Int) -> ListedCrossing? {
  reports = @reports_on(house)
  newest = try reports.last()
  at = try reports.find_last_where(report => report.side != newest.side)
  (before, after) = (reports[at], reports[at + 1])
  ListedCrossing {
    building_id: house + 1,
    side: newest.side,
    is_signed: after.status != "draft",
    report_id: after.id,
    floor_mm: after.floor_mm,
    flood_mm: after.flood_mm,
    old_report_id: before.id,
    old_floor_mm: before.floor_mm,
    old_flood_mm: before.flood_mm,
  }
}

pub fn Model.crossings(self) -> List<ListedCrossing> {
  rows(house_count).filter_map(house => @crossing(house))
}

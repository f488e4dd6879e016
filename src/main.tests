// Compares the whole server with a plain model of the register, after each of a list of actions.
import json { Json }
import keys
import server/scenarios { Reply }
import ./scenes { Practice, test_keys, with_practice }

with scenarios
with Keys, keys.KeyChecks = test_keys()

// There are few of each, so that actions often meet. The last entry has another zero level.
type Entry = Int where 0 <= it <= 3
type House = Int where 0 <= it <= 1
type Height = Int where -1 <= it <= 1
const foreign_entry = 3

type Action =
  | measure(House, Entry, Height)
  | sign(House)
  | correct(Entry, Height)
  | merge(Entry, Entry)
  | retire(Entry)
  | delete(Entry)
  | set_flood_level(House, Height)

type Actions = List<Action> where it.size <= 24

data Marker { height: Int, into: Int? = none, is_retired: Bool = false, is_deleted: Bool = false }
data Reading { entry: Int, rise: Int }

// `reading` counts the building's readings up to the one that it rests on.
data Paper { reading: Int, floor: Int, flood: Int }
data Building { flood: Int = 0, readings: List<Reading> = [], signed: List<Paper> = [] }
data Model { markers: List<Marker>, buildings: List<Building> }

fn Model.survivor(self, entry: Int) -> Int { @survivor(@markers[entry].into else return entry) }

fn Model.is_listed(self, entry: Int) -> Bool {
  @markers[entry].into is none and not @markers[entry].is_deleted
}

fn Model.draft(self, house: Int) -> Paper? {
  building = @buildings[house]
  reading = try building.readings.last()
  floor = @markers[@survivor(reading.entry)].height + reading.rise
  paper = Paper { reading: building.readings.size, floor, flood: building.flood }
  if building.signed.last() == some(paper) { none } else { paper }
}

fn Model.allows(self, action: Action) -> Bool {
  match action {
    :measure(_, entry, _) =>
      @is_listed(entry) and not @markers[entry].is_retired and entry != foreign_entry
    :sign(house) => @draft(house) is not none
    :correct(entry, _) => @is_listed(entry)
    :merge(a, b) => @is_listed(a) and @is_listed(b) and a != b and not [a, b].has(foreign_entry)
    :retire(entry) => @is_listed(entry) and not @markers[entry].is_retired
    :delete(entry) => @is_listed(entry) and @buildings.all(building => {
      building.readings.all(reading => @survivor(reading.entry) != entry)
    })
    :set_flood_level(_, _) => true
  }
}

fn Model.apply(edit self, action: Action) {
  match action {
    :measure(house, entry, rise) => @buildings[house].readings.push(Reading { entry, rise })
    :sign(house) => if @draft(house) is some(paper) { @buildings[house].signed.push(paper) }
    :correct(entry, height) => @markers[entry].height = height
    :merge(a, b) => @markers[a].into = b
    :retire(entry) => @markers[entry].is_retired = true
    :delete(entry) => @markers[entry].is_deleted = true
    :set_flood_level(house, flood) => @buildings[house].flood = flood
  }
}

data Listed is Json { floor_mm: Int, flood_mm: Int, side: Text, status: Text }

fn Model.reports(self, house: Int) -> List<Listed> {
  signed = @buildings[house].signed
  var papers = copy signed
  if @draft(house) is some(draft) { papers.push(draft) }
  List.filled_by(papers.size, i => Listed {
    floor_mm: papers[i].floor,
    flood_mm: papers[i].flood,
    side: if papers[i].floor < papers[i].flood { "below" } else { "at_or_above" },
    status: if i == signed.size {
      "draft"
    } else if i + 1 < signed.size {
      "superseded"
    } else if i + 1 < papers.size {
      "must_reissue"
    } else {
      "current"
    },
  })
}

data Crossed is Json { building_id: Int, side: Text }

fn Model.crossings(self) -> List<Crossed> {
  [0, 1].filter_map(house => {
    reports = @reports(house)
    last = try reports.last()
    if reports.all(report => report.side == last.side) { return none }
    Crossed { building_id: house + 1, side: last.side }
  })
}

// The server's ids start at 1.
fn send(practice: Practice, action: Action) -> Reply {
  match action {
    :measure(house, entry, rise) => practice.measure(house + 1, entry + 1, rise)
    :sign(house) => practice.sign(practice.newest_report(house + 1))
    :correct(entry, height) => practice.correct(entry + 1, height)
    :merge(a, b) => practice.merge(a + 1, into: b + 1)
    :retire(entry) => practice.retire(entry + 1)
    :delete(entry) => practice.surveyor.delete("/markers/{entry + 1}")
    :set_flood_level(house, flood) => practice.set_flood_level(house + 1, flood)
  }
}

test "the server agrees with a plain model of the register" (actions: Actions) {
  set_time_limit(5m)
  with_practice(practice => {
    for height in [-1, 0, 1] { _ = practice.add_marker(height) }
    _ = practice.on_other_datum().add_marker(0)
    for _ in 0..2 { _ = practice.add_building(0) }
    var model = Model {
      markers: [-1, 0, 1, 0].map(height => Marker { height }),
      buildings: [Building {}, Building {}],
    }

    // Each run begins with a signed report and a draft.
    opening: List<Action> = [:measure(0, 0, 1), :measure(1, 1, -1), :sign(0)]
    for action in opening + actions {
      status = send(practice, action).status()
      if model.allows(action) {
        expect status is 200 | 201 | 204
        model.apply(action)
      } else {
        expect status is 404 | 409
      }

      for house in [0, 1] {
        reports = practice.clerk.get("/reports?building_id={house + 1}").json_at("items")
        expect json.decode<List<Listed>>(reports) == model.reports(house)
      }

      crossings = practice.clerk.get("/crossings").json_at("items")
      expect json.decode<List<Crossed>>(crossings) == model.crossings()
    }
  })
}

// Rules that are no longer in force. A step that has run has to stay, so a new database still adds
// each of these, and then drops it.
part of database

// A report once showed its building's address without keeping a copy.
const dropped_address_is_final =
  db_rules.on_update("address_is_final", "building", "new.address = old.address")

const drop_address_is_final = db_rules.drop("address_is_final")

// newest_report_is_up_to_date_2 took this one's place, and asks for the address as well.
const dropped_newest_report_is_up_to_date = db_rules.always(
  "newest_report_is_up_to_date",
  "building",
  """
    not exists (select 1 from reading where reading.building_id = building.id)
    or exists (
      select 1 from report
      join reading on reading.id = report.reading_id
      join marker on marker.id = reading.marker_id
      where report.building_id = building.id and reading.building_id = building.id
        and report.marker_mm = marker.height_mm
        and report.rise_mm = reading.rise_mm
        and report.flood_mm = building.flood_mm
        and not exists (
          select 1 from report later
          where later.building_id = building.id and later.replaces = report.id)
        and not exists (
          select 1 from reading newer
          where newer.building_id = building.id and newer.id > reading.id))
    """,
)

const drop_newest_report_is_up_to_date = db_rules.drop("newest_report_is_up_to_date")

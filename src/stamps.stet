// A stamp is a hash of what a re-leveling shows. The surveyor applies a proposal by its stamp, so
// it's only carried out as it was read. A stamp covers:
// - the re-leveling's id
// - each of its markers, with the old height and the new one
// - each moved floor's building, marker, figures, side, draft, signed report and whether it crosses
// - each moved floor's address, unless that's its building's first.
//
// It needs no report's status, which follows from `draft` until the floors are moved.
//
// Careful: no stamp is stored. A record's is worked out again at each read, and must never change,
// so the text that's hashed has to stay the same to the byte.
import sql { Row }
import server/db { Tx }
import server/row
import ./drafts { Redrafted }
import ./floors { Floor, Shift }

pub data Summary is Row { drafts: Redrafted, crossed: Int, stamp: Text }

// The counts come with the stamp, so that a large preview is only worked out once.
pub fn summarize(
  edit tx: Tx,
  releveling_id: Int,
  shifts: [Shift],
  floors: sql.Rows<Floor>,
) -> Summary {
  row.required(tx.one<Summary>("""
    select count(*) filter (where draft = 'prepared') as prepared,
      count(*) filter (where draft = 'recomputed') as recomputed,
      count(*) filter (where draft = 'withdrawn') as withdrawn,
      count(*) filter (where crosses) as crossed,
      encode(sha256(convert_to(concat(
        {heading(releveling_id, shifts)}::text, string_agg({floor_text_sql}, '' order by building_id)
      ), 'UTF8')), 'hex') as stamp
    from {floors} moved
    """))
}

// This looks like a reply's `markers`, but is written out so that a change to the reply changes no
// stamp.
fn heading(releveling_id: Int, shifts: [Shift]) -> Text {
  items = shifts.map(shift => {
    from_mm = shift.from_mm.map(height => "{height}") else "null"
    "\{\"marker_id\":{shift.marker_id},\"from_mm\":{from_mm},\"to_mm\":{shift.to_mm}}"
  })

  "{releveling_id} [{items.join(",")}]"
}

const floor_text_sql: Sql = """
  (building_id, marker_id, old_floor_mm, floor_mm, flood_mm, side, draft, signed_report_id, crosses)::text
    || case when is_readdressed then quote_literal(address) else '' end
  """

// ## First addresses
// Stamps had no addresses until those could be corrected. So that the older stamps stay as they
// were, a building's first address is still left out. That's all that a building's `first_address`
// and a moved floor's `is_readdressed` are for.

// An update that changes a building's address has to set this too.
pub const keep_first_address_sql: Sql = "first_address = coalesce(first_address, address)"

// Whether `building` has another address than its first.
pub const is_readdressed_sql: Sql = "coalesce(building.address <> building.first_address, false)"

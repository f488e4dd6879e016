// Heights, in whole millimeters, and how a floor compares with a flood level.
must not panic

import json { Json }
import sql { Row }

// A height above a datum, or a floor's rise above a marker. It's negative for one that's lower. The
// limit of 10 km is past any place on land.
pub type Millimeters = Int where -10_000_000 <= it <= 10_000_000

// Which side of the flood level a floor is on.
pub type Side = at_or_above | below
pub Side is Json
pub Side is Row

// What a report concludes.
pub data Finding is Json, Row { floor_mm: Int, side: Side }

pub fn assess(marker_mm: Millimeters, rise_mm: Millimeters, flood_mm: Millimeters) -> Finding {
  claim result.floor_mm == marker_mm + rise_mm

  // No floor that the flood would cover is passed, and no other floor is failed.
  claim (result.side is :below) == (flood_mm - marker_mm > rise_mm)

  floor_mm = marker_mm + rise_mm
  Finding { floor_mm, side: if floor_mm >= flood_mm { :at_or_above } else { :below } }
}

test assess {
  3000, 201, 3200           => Finding { floor_mm: 3201, side: :at_or_above }
  3000, 200, 3200           => Finding { floor_mm: 3200, side: :at_or_above }
  3000, 199, 3200           => Finding { floor_mm: 3199, side: :below }
  -400, -100, -499          => Finding { floor_mm: -500, side: :below }
  10_000_000, 10_000_000, 0 => Finding { floor_mm: 20_000_000, side: :at_or_above }
}

// Heights, in whole millimeters.

// A height above a datum, or a floor's rise above a marker. It's negative for one that's lower. The
// limit of 10 km is past any place on land.
pub type Millimeters = Int where -10_000_000 <= it <= 10_000_000

const first = Basis {
  address: "12 Shore Raod",
  reading_id: 1,
  marker_id: 1,
  marker_mm: 3000,
  rise_mm: 250,
  flood_mm: 3200,
}

const corrected = Basis { ..first, marker_mm: 2900 }
const renumbered = Basis { ..first, marker_id: 2 }
const measured_again = Basis { ..first, reading_id: 2 }
const readdressed = Basis { ..first, address: "12 Shore Road" }

test next_step {
  none, none, none            => :keep
  none, none, first           => :withdraw
  first, none, none           => :prepare(first)
  first, none, first          => :keep
  first, first, none          => :keep
  corrected, none, first      => :recompute(corrected)
  corrected, first, none      => :prepare(corrected)
  first, first, corrected     => :withdraw
  renumbered, first, none     => :keep
  renumbered, none, first     => :recompute(renumbered)
  measured_again, first, none => :prepare(measured_again)
  readdressed, none, first    => :recompute(readdressed)
  readdressed, first, none    => :prepare(readdressed)
  first, first, readdressed   => :withdraw
}

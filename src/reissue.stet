// Decides what has to happen to a building's draft, so that its newest report is true.
must not panic

import sql { Row }
import ./heights { Millimeters }

// The facts that a report rests on.
pub data Basis is Row {
  address: Text,
  reading_id: Int,
  marker_id: Int,
  marker_mm: Millimeters,
  rise_mm: Millimeters,
  flood_mm: Millimeters,
}

pub type Step = keep | prepare(Basis) | recompute(Basis) | withdraw

// `facts` is what the register says now, or none if the building has no reading. `signed` is from
// its newest signed report, and `draft` from its draft.
pub fn next_step(facts: Basis?, signed: Basis?, draft: Basis?) -> Step {
  // A draft is left exactly when there's something to report that no signed report already says.
  claim draft_after(result, draft) == if says_the_same(signed, facts) { none } else { facts }

  // The newest report never has the wrong address, floor or flood level.
  claim if facts is some(now) {
    (draft_after(result, draft) else signed) is some(newest)
      and newest.address == now.address
      and newest.marker_mm + newest.rise_mm == now.marker_mm + now.rise_mm
      and newest.flood_mm == now.flood_mm
  }

  // A second draft is never prepared, and one that's right is left alone.
  claim (result is :prepare(_)) == (draft is none and draft_after(result, draft) is not none)
  claim (result is :keep) == (draft_after(result, draft) == draft)

  is_reported = signed is some(report) and facts is some(now) and report.still_holds(now)
  wanted = if is_reported { none } else { facts }
  if wanted == draft { return :keep }
  basis = wanted else return :withdraw
  if draft is none { :prepare(basis) } else { :recompute(basis) }
}

// A merge can give a marker another id and leave its height alone, which makes no report untrue.
fn Basis.still_holds(self, now: Basis) -> Bool { Basis { ..self, marker_id: now.marker_id } == now }

spec fn draft_after(step: Step, draft: Basis?) -> Basis? {
  match step {
    :keep => draft
    :prepare(basis) | :recompute(basis) => some(basis)
    :withdraw => none
  }
}

spec fn says_the_same(signed: Basis?, facts: Basis?) -> Bool {
  signed is some(report)
    and facts is some(now)
    and report.address == now.address
    and report.reading_id == now.reading_id
    and report.marker_mm == now.marker_mm
    and report.rise_mm == now.rise_mm
    and report.flood_mm == now.flood_mm
}

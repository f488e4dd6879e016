# Notes

## Open questions about the spec
Each has the answer that the program gives today.
- **Is a floor exactly at the flood level below it?** No. Only a lower floor is `below`.
- **Can a building have several floors?** No, it has one, and its newest reading gives that floor's
  height. A wing with a floor of its own is entered as another building.
- **Does retiring a marker cast doubt on the readings already taken from it?** No. It only stops new
  readings. Its reports stand, and its height can still be corrected.
- **Is a report reissued after a merge of two entries with the same height?** No, since every height
  in it is still true. It goes on naming the old entry, which points to the surviving one.
- **Has a building crossed the flood level if no report on it was ever signed?** No. A crossing is a
  replacement, signed or not, that puts the floor on the other side from the report that it replaces.
- **What if the town moves to another zero level?** A building keeps the one that it was entered
  with, and nothing converts between them, so it has to be entered and measured again.

## Rules that must always hold
1. A signed report never changes, and is never deleted.
2. A signed report is superseded by at most one replacement.
3. No report goes out of date unnoticed: when a height behind it changes, a draft is recomputed, and
   a signed report gets a replacement, at the same moment.
4. The surveyor signs only the figures that they saw, and nobody else signs.
5. Heights are exact in whole millimeters: a floor is its marker's height plus the reading.
6. Heights from different zero levels are never mixed, by a merge or in a report.
7. A marker can't be deleted while any reading depends on it.

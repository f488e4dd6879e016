# Notes

## Open questions about the spec
- Should the database refuse a marker that an import adds as already retired or merged, with no line
  of history for that? It takes one today, as it takes a first height, so long as rule 19 holds.

## Rules that must always hold
1. A signed report never changes, and is never deleted.
2. A signed report is superseded by at most one replacement.
3. No report goes out of date unnoticed: when its address or a height behind it changes, a draft is
   recomputed, and a signed report gets a replacement, at the same moment.
4. Only a surveyor's token signs, and it signs only the address and figures that the surveyor saw.
5. Heights are exact in whole millimeters: a floor is its marker's height plus the reading.
6. Heights from different zero levels are never mixed, by a merge, by a re-leveling or in a report.
7. A marker can't be deleted while any reading depends on it.
8. A marker's history has every correction, merge and retirement of each of its entries. It's never
   rewritten, and is deleted only with the marker.
9. Every report that a correction makes untrue is found by searching for the corrected marker. A
   search never finds another marker's reports, readings or history.
10. A retired marker never takes a new reading unless the surveyor has asked to reinstate it.
11. Applying a re-leveling does exactly what its preview showed, to every marker and building, or
    does nothing at all.
12. A proposal changes no marker, report, crossing or history until it's applied, and it's applied at
    most once.
13. The record of an applied re-leveling never changes.
14. Correcting an address changes no height, reading or flood level, and nothing about any other
    building. It never makes a building cross the flood level.
15. A building that has been measured can get a report with its corrected address without being
    measured again.
16. A crossing always shows its building's floor and flood level as they are today.
17. Applying with the stamp that came with a page does just what that page showed, or nothing.
18. A list never silently drops a filter that was sent.
19. A merged entry is retired exactly when its survivor is.
20. However it's written, a re-leveling only becomes applied with a line of history for each marker.

## Other rules
- A height or a reading is within 10 km of zero, and one with a fraction of a millimeter is refused.
- Names have up to 200 characters, and addresses and reasons 500. Only an address can be edited.
- An address is kept exactly as sent, so a difference of capitals or spaces alone is a correction.
- A crossing shows its building's address as it is today, whatever its two reports show.
- Datums' names are unique, ignoring case and the spaces around them. "NAVD 88" and "NAVD88" are two
  datums, and a datum can't be deleted. Markers' names and buildings' addresses needn't be unique.
- A floor that's exactly at the flood level isn't `below` it.
- A building has one floor, and its newest reading gives that floor's height. A wing with a floor of
  its own is entered as another building.
- A building keeps the zero level that it was entered with, and nothing converts between them. If
  the town moves to another, the building has to be entered and measured again.
- The newest reading is the one that was entered last. It replaces a signed report even if it gives
  the same floor.
- A building has at most one draft. A draft replacement is withdrawn if its signed report becomes
  true again, and one that's prepared after that has a new id.
- In a merge, the survivor keeps its height and whether it's retired, and the duplicate takes both.
  The duplicate's old height stays in the history.
- A merge of two entries with the same height reissues no report. A signed report goes on naming the
  old entry, which points to the surviving one.
- Retiring a marker only stops new readings. Its readings and reports stand, and its height can
  still be corrected.
- A merged entry can be read, but not measured from, corrected, merged, retired or deleted.
- A merge can't be undone. A mistaken retirement is undone by merging the marker into a live entry,
  with `"reinstate": true`.
- Deleting a marker deletes its history and the entries that were merged into it. Their readings
  prevent that, as its own do.
- A reading can be deleted unless a signed report rests on it, and a building unless it has readings.
- A crossing is a replacement, signed or not, that puts the floor on the other side from the report
  that it replaces. So a building with no signed report hasn't crossed the flood level.
- A building is in the list of crossings once, with its latest crossing.
- A proposal's first unknown or merged marker refuses it, before its zero levels are compared.
- A proposal can't be edited. Any surveyor may apply or discard it, and several may name one marker.
- A stamp goes by what the proposal and its rows show. So correcting a row's address spoils it, it's
  good again if a change is undone, and a new reading that leaves a building's row as it was doesn't
  spoil it. It fits no other proposal.
- No re-leveling prevents a deletion. An applied one keeps its stamp, and each address as it was
  then, even if the building is later corrected or deleted.
- Once a token has been revoked or replaced, nothing more is saved with it. A change that was still
  waiting for its turn gets 401.
- An account's role never changes. Someone who takes on another role gets another account.
- The admin's token manages accounts and reads markers, buildings and readings. It can't sign or see
  reports. But the admin is trusted, since whoever hands out tokens can use a surveyor's.

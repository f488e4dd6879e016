# Notes

## Rules that must always hold
1. A signed report never changes, and is never deleted.
2. A signed report is superseded by at most one replacement.
3. No report goes out of date unnoticed: when its address or a height behind it changes, a draft is
   recomputed, and a signed report gets a replacement, at the same moment.
4. Only a surveyor's token signs, and it signs only the address and figures that the surveyor saw.
5. Heights are exact in whole millimeters: a floor is its marker's height plus the reading.
6. Heights from different zero levels are never mixed, by a merge, by a re-leveling or in a report.
7. A marker can't be deleted while any reading depends on it.
8. A marker's history has every correction, merge and retirement of each of its entries, including
   a line from each applied re-leveling that names it, however that was written. It's never
   rewritten, and is deleted only with the marker.
9. Every report that a correction makes untrue is found by searching for the corrected marker. A
   search never finds another marker's reports, readings or history.
10. A marker's entries are all retired or none are, and a retired marker never takes a new reading
    unless the surveyor has asked to reinstate it.
11. Applying a re-leveling does exactly what the preview or the page with that stamp showed, to
    every marker and building, or does nothing at all.
12. A proposal changes no marker, report, crossing or history until it's applied, and it's applied at
    most once.
13. The record of an applied re-leveling never changes, and nor does its stamp.
14. A building can get a report with its corrected address without being measured again. Correcting
    it changes no height, reading or flood level, and nothing about any other building, so it never
    makes a building cross the flood level.
15. A crossing always shows its building's floor and flood level as they are today.
16. A list never silently drops a filter that was sent.

## Other rules
- An address is kept exactly as sent, so a difference of capitals or spaces alone is a correction.
- Datums' names are unique, ignoring case and the spaces around them, so "NAVD 88" and "NAVD88" are
  two datums. Markers' names and buildings' addresses needn't be unique.
- A building has one floor, whose height comes from the reading that was entered last. That replaces
  a signed report even if it gives the same floor. A wing with a floor of its own is entered as
  another building.
- A building keeps the zero level that it was entered with, and nothing converts between them. If
  the town moves to another, the building has to be entered and measured again.
- A building has at most one draft. A draft replacement is withdrawn if its signed report becomes
  true again, and one that's prepared after that has a new id.
- In a merge, the duplicate takes the survivor's height and whether it's retired. If their heights
  were the same, no report is reissued, and a signed one goes on naming the old entry.
- A merged entry can be read, but not measured from, corrected, merged, retired or deleted.
- Retiring a marker only stops new readings. Its readings and reports stand, and its height can
  still be corrected.
- Deleting a marker deletes the entries that were merged into it. Their readings prevent that, as
  its own do.
- A reading can be deleted unless a signed report rests on it, and a building unless it has readings.
  A marker or a building can be deleted even if a re-leveling lists it.
- A crossing is a replacement, signed or not, that puts the floor on the other side from the report
  that it replaces, so a building with no signed report has none. A building is listed once, with
  its latest.
- A proposal's first unknown or merged marker refuses it, before its zero levels are compared.
- Any surveyor may apply or discard a proposal, and several proposals may name one marker.
- A stamp goes by what the proposal and its rows show. So correcting a row's address spoils it, it's
  good again if a change is undone, and a new reading that leaves a building's row as it was doesn't
  spoil it. It fits no other proposal.
- Once a token has been revoked or replaced, nothing more is saved with it. A change that was still
  waiting for its turn gets 401.
- An account's role never changes. Someone who takes on another role gets another account.

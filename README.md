# Survey Benchmark Corrections

A surveyor's register of benchmarks and building elevation reports, as an HTTP service on Postgres.
Crews enter how far each floor is above a marker, and the surveyor signs a report that compares the
floor with the town's flood level. When a marker is corrected or merged, drafts are recomputed and
signed reports get replacements, in the same transaction. Clerks list the reports to reissue, and
the buildings that crossed the flood level. A re-leveling corrects many markers at once, after the
surveyor has read what it would do. NOTES.md has the rules.

## Running it
It needs Postgres 14 or later. `stet build` writes the program to tmp/main.

    export ADMIN_TOKEN=$(openssl rand -hex 16)
    kit/bin/with-database tmp/main &

That serves http://127.0.0.1:8080 on a development database. For your own, set DATABASE_URL and run
the program by itself. HOST and PORT say where it listens, and HOSTS lists the names it answers to.

To upgrade from a build that couldn't correct addresses, stop all of its copies first. It can't work
with reports that have their own address, and won't start again once they do. Copying the addresses
to 40,000 reports took 2 to 4 seconds.

In a register that an older build let SQL write to, a merged entry may be retired when its survivor
isn't, or the other way round. Upgrading gives it its survivor's state. A re-leveling that was stored
as applied with no history stays, since a record never changes.

This signs a report on a floor that's 50 mm above the flood level, and then finds that its marker
is 80 mm lower than was thought:

    api() { curl -s "127.0.0.1:8080$1" -H "Authorization: Bearer $TOKEN" ${2:+--json} ${2:+"$2"}; echo; }
    TOKEN=$ADMIN_TOKEN
    TOKEN=$(api /accounts '{"name": "Sue", "role": "surveyor"}' | sed 's/.*"token":"\([^"]*\)".*/\1/')

    api /datums '{"name": "NAVD88"}'
    api /markers '{"name": "BM 7", "datum_id": 1, "height_mm": 3000}'
    api /buildings '{"address": "1 Shore Road", "datum_id": 1, "flood_mm": 3200}'
    api /readings '{"building_id": 1, "marker_id": 1, "rise_mm": 250}'
    api '/reports?status=draft'
    api /reports/1/sign '{"revision": 1}'
    api /markers/1/correct '{"height_mm": 2920, "reason": "Leveled again"}'
    api '/reports?status=must_reissue'
    api /crossings

## Routes
Every caller sends a bearer token. The admin's is ADMIN_TOKEN, and the admin gives each `surveyor`,
`crew` member and `clerk` their own. Only a surveyor's token signs. Whoever hands out tokens can use
a surveyor's, so the admin has to be someone you trust. Direct write access to the database needs
the same trust.

A *datum* is a zero level, such as NAVD88.

| Route | Who | Body, or filters |
|-|-|-|
| `POST /accounts` | admin | `name`, `role`. The reply has the token |
| `GET /accounts` | admin | |
| `POST`, `DELETE /accounts/:id/token` | admin | Replaces or revokes the token |
| `POST /datums` | surveyor | `name` |
| `GET /datums` | all | |
| `POST /markers` | surveyor | `name`, `datum_id`, `height_mm` |
| `GET /markers` | all | `?datum_id` |
| `GET /markers/:id`, `/markers/:id/history` | all | |
| `POST /markers/:id/correct` | surveyor | `height_mm`, `reason` |
| `POST /markers/:id/merge` | surveyor | `into` (the entry that survives), `reason`, and optionally `reinstate` |
| `POST /markers/:id/retire` | surveyor | `reason` |
| `DELETE /markers/:id` | surveyor | |
| `POST /buildings` | surveyor, clerk | `address`, `datum_id`, `flood_mm` |
| `GET /buildings`, `/buildings/:id` | all | |
| `PUT /buildings/:id/address` | surveyor, clerk | `address` |
| `PUT /buildings/:id/flood-level` | surveyor, clerk | `flood_mm` |
| `DELETE /buildings/:id` | surveyor, clerk | |
| `POST /readings` | surveyor, crew | `building_id`, `marker_id`, `rise_mm` (negative below the marker) |
| `GET /readings` | all | `?building_id`, `?marker_id` |
| `GET /readings/:id` | all | |
| `DELETE /readings/:id` | surveyor | |
| `GET /reports` | surveyor, clerk | `?building_id`, `?marker_id`, `?status` |
| `GET /reports/:id` | surveyor, clerk | |
| `POST /reports/:id/sign` | surveyor | `revision`, from the draft that was read |
| `GET /crossings` | surveyor, clerk | `?side` (`below` or `at_or_above`), `?is_signed` |
| `POST /relevelings` | surveyor | `reason`, and `markers`, a list of 1 to 500 `{marker_id, height_mm}` |
| `GET /relevelings`, `/relevelings/:id` | surveyor, clerk | |
| `GET /relevelings/:id/buildings` | surveyor, clerk | `?crosses`, `?report_status` |
| `POST /relevelings/:id/apply` | surveyor | `stamp`, from the rows that were read |
| `DELETE /relevelings/:id` | surveyor | |

- A reading makes or recomputes its building's draft. A correction, a merge, a new flood level and a
  corrected address reply with how many drafts they `prepared`, `recomputed` and `withdrawn`.
- A corrected address shows on its building, its draft, its crossing and its rows in proposals. A
  signed report keeps the address that it was signed with, and gets a replacement from the same
  reading. An applied re-leveling keeps the addresses that it had.
- A report's `status` is `draft`, and once it's signed, `current`, `must_reissue` (its replacement
  is a draft) or `superseded` (its replacement is signed). Only `status` and `replacement_id`, which
  come from the replacement, differ when a signed report is read again.
- A crossing's `floor_mm` and `flood_mm` are from the report that crossed, which may have been
  replaced since. Its `today_floor_mm` and `today_flood_mm` are from the building's newest report,
  signed or not.
- Merged entries are one marker. `?marker_id` takes any of them, and finds the readings or reports
  of them all. Each still shows the entry that it names. An unknown id finds nothing.
- A history has the lines of all the marker's entries, oldest first, whichever entry is named. A
  line's `marker_id` is the entry that it was made on.
- Merging a retired entry into a live one gets a 409 with `marker_retired`, if nothing else refuses
  it. Retire the survivor first, or send `"reinstate": true` to put the marker back into use. That
  field does nothing in any other merge.
- A re-leveling's `status` is `proposed`, `applied` or `void`. Reading one gives its `markers`, each
  with `from_mm` and `to_mm`, the counts of `drafts`, how many buildings `crossed`, a `stamp`,
  `applied_by` and `applied_at`. A proposal shows what applying it now would do. It's `void`, with
  no rows and no `from_mm`, once one of its markers is deleted or merged into another.
- Its `buildings` are those whose floor moves. A row has `building_id`, `address`, `marker_id`,
  `old_floor_mm`, `floor_mm`, `flood_mm`, the new `side`, what happens to the `draft`, and the newest
  signed report's `signed_report_id` and `report_status`. It `crosses` if that report has the other
  side. Once the re-leveling is applied, only `report_status` changes, so
  `?report_status=must_reissue` lists what's left to reissue.
- Each page of its `buildings` has a `stamp` beside `items`, even if it's empty. That's the whole
  re-leveling's stamp at the moment that those rows were read, whatever the filters. **Apply with the
  stamp that came with the rows, and start again if two pages' stamps differ.** A stamp that's
  fetched afterward may cover a change that you haven't read.
- Applying gets a 409 with `already_applied`, `releveling_void` or `preview_changed`, in that order.
  After the last, read the rows again, which come with the new stamp. Each marker gets a `corrected`
  line of history with a `releveling_id`, which other lines leave out. An applied one can't be
  deleted.
- A list is `{"items": […], "next": …}`, with up to 200 items. Pass `next` as `?after` for more.
- A list refuses a query name that it doesn't have, and a filter with no value, with a 400 that has
  the name in `field`. Capitals count. An empty `after` gives the first page, and a bare `?` or a
  stray `&` is harmless. Routes that don't give a list ignore their query.
- A request's body can have up to 65,536 bytes. A larger one gets 413 and changes nothing, though a
  stranger still gets 401, and a wrong role 403.
- A refusal is `{"error": …}`. One that the register makes also has a `code`, such as a 409 with
  `different_datums` or `draft_changed`.
- To retry a write safely, send it with an `idempotency-key` header. A token is only sent once, so a
  repeat of `POST /accounts` gets a 409, and a repeat of `POST /accounts/:id/token` makes another.
- `GET /healthz` needs no token, and doesn't ask the database.

Changes to the register take turns, so others wait while a correction runs. Reads don't, unless
waiting changes have used up the server's connections (SQL_POOL). A change has to finish within
a request's 30 seconds, or it's rolled back. A correction that replaced 20,000 signed reports took
6 seconds on four cores, with crews at work. Applying a re-leveling of that size, on 500 markers,
took about a third longer. Proposing it, which also takes a turn, and each read took under a second.
A page of its buildings works out the whole stamp, which added up to 0.4 seconds at that size.
Each report has a copy of its address, so with 500 four-byte characters in every address, a
correction of that size took 9 to 13 seconds. Correcting one address took about 20 ms.

## How it's checked
The numbers are those of the rules in NOTES.md.

### Proved
These hold for all inputs, but no proof sees what a SQL statement does. So the proofs cover what the
server decides from the rows that it has found. Finding the right rows and saving the result are only
tested, and so is that a valid signature, reading, merge or stamp is accepted.
- **Floors.** A report's floor is worked out as exactly the marker's height plus the reading. It's
  `below` exactly when it's lower than the flood level (5, src/heights.stet).
- **Drafts.** Refreshing a building leaves a draft with today's address, reading, marker height and
  flood level. It leaves none if the newest signed report already has those, or there's no reading
  (3 and 14, src/reissue.stet). That each change refreshes every building that it affects isn't
  proved, but the database refuses a change that leaves a report out of date.
- **Addresses.** Correcting an address refreshes that building, and no other (3 and 14,
  src/buildings.stet). That the draft gets the new address, and that nothing else changes, aren't
  part of this proof.
- **Signing.** The signing route only signs the report that the request names, and only if that's a
  draft with the request's revision (4, src/reports.stet). It's the database that checks that a
  draft can't change without a new revision.
- **Roles.** A route that asks for certain roles admits no others, and never the admin. Whoever
  changes the register first waits for a turn (4, src/access.stet). That the wait keeps other
  changes out, that each route asks for the right roles, and that only the admin manages accounts,
  are only tested.
- **Readings.** `POST /readings` takes no reading from a retired marker or a merged entry (10,
  src/readings.stet).
- **Merges.** A retired entry isn't merged into a live one unless the request has
  `"reinstate": true` (10, src/corrections.stet). That no other route reinstates a marker is only
  tested.
- **Re-levelings.** One is only applied if it's still `proposed`, and has the stamp that the request
  gives. Proposing one changes no marker or history, and refreshes no draft (11 and 12,
  src/relevelings.stet). The preview's floors, sides and stamp are worked out in SQL, so it's only
  tested that applying does what was shown. Its counts of drafts are checked on every call.

Signing a report, adding a reading and recording a re-leveling's buildings each have a function in
src/access.stet, and it's proved that only the one route uses each (src/main.stet). That doesn't rule
out a second such function, as there is for deleting a reading.

### Checked by the database
These are checked at each commit, whoever makes it (src/database.stet), and src/database.tests tries
to break them by plain SQL.
- A signed report isn't changed or deleted, and nor is its reading. It has its own copy of the address.
  The zero level and surveyor's name that it shows don't change, and its marker isn't swapped for
  another (1).
- A building's reports form one chain, in the order of their ids, so each has at most one replacement (2).
- A building's newest report has its address, its newest reading, its marker's height and its flood
  level (3), and every report's arithmetic is right (5).
- A draft's address and figures don't change without a higher revision. A report begins as a draft,
  signing it changes none of those, and the account that signs is a surveyor's (4).
- Merged entries share a datum, and so do a reading's marker and building. A report names its
  reading's marker, or another entry of that marker (6).
- A marker that a reading depends on isn't deleted (7).
- A marker isn't corrected, merged or retired without a line of history, and a new line has to fit
  the marker and the line before it. A line is never changed, and is deleted only with the marker.
  A merge isn't undone (8).
- A merged entry has its survivor's height, and is retired exactly when its survivor is (10).
- A re-leveling isn't marked as applied, or added as applied, without one line of history for each of
  its markers, with its heights, and no line names a proposal (8, 11, 12).
- A building's first address, which stamps go by, isn't lost or changed (11).
- An applied re-leveling and its rows aren't changed, added to or deleted (13).

The database can't tell who is at the keyboard, or what they saw. Someone who can write to it
directly can still sign in a surveyor's name, delete a draft and reuse its id, or add a line of
history with a made-up reason, author or first height. They can also merge a retired entry into a
live one, since `reinstate` isn't stored, add a marker that's retired or merged from the start, with
no line for that, or apply a re-leveling with made-up rows. Whoever owns the tables can drop the rules.

### Only tested
- **Against a plain model** (src/model.tests), on generated and hand-written runs of readings,
  signatures of fresh and stale drafts, corrections, merges, retirements, flood levels and
  deletions. It compares each refusal, the counts of drafts, the reports, crossings, markers,
  buildings and readings, and the markers' histories. This is also what shows that valid requests
  are accepted, that a draft names the surviving entry, and that a search or a history has the rows
  of all of a marker's entries and no others (8, 9). Apart from the model, each run checks that a
  search finds every report that a correction made untrue (9), that an entry stays retired
  until it's reinstated (10), and that each crossing has today's floor and flood level (15).
- **Re-levelings,** in the same runs, with fresh and stale stamps. The model works out a preview by
  making separate corrections in a copy of the register, and refuses a stamp exactly when the preview
  differs. Apart from the model, each run checks that applying moves just the floors that were
  listed, to where they were listed, or else moves none (11). A page that races a change has the
  stamp of the rows that it shows (11).
- **Corrected addresses,** in the same runs. Apart from the model, each run checks that correcting
  one changes no marker, reading, floor, flood level, signed report, other building or its reports,
  and nothing in a crossing but its address (14). A register from before addresses could be
  corrected keeps its reports' addresses and its stamps (1, 13).
- **Access:** who may call each route, including routes that are added later, that a crew member's
  token and the admin's can't tell whether a report has been signed, that no token is stored, and
  that nothing is saved with a token once it has been revoked or replaced.
- **Input:** a fraction of a millimeter, or a height beyond 10 km, is refused wherever it's sent.
  So is a body that's too large, on each route and from each kind of caller.
- **Filters:** every list is sent every list's filters, with and without a value, misspelled ones and
  generated names, and has to obey each or refuse it (16).
- **Races,** in a few orders each, and crashes and retries while correcting a marker or an address,
  or applying a re-leveling. test/largest.py runs the built server with 600 signed reports on one
  marker, and then corrects one with 20,000 while crews enter readings. It merges that one, and
  checks that searching it is about as quick as listing every row. test/releveling.py times the
  reads and the applying of a re-leveling with 500 markers and 20,000 signed reports.
  test/addresses.py gives 100 buildings with signed reports the longest address. test/backup.py
  restores a backup from pg_dump. All need psql.

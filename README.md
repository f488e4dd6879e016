# Survey Benchmark Corrections

This is a surveyor's register of benchmarks and building elevation reports. Its job is to say which
signed reports have to be reissued when a benchmark turns out to be wrong. It's an HTTP service, and
keeps its data in Postgres.

A benchmark, or *marker*, is a fixed point whose height is known above a zero level, or *datum*, such
as NAVD88. A crew enters a *reading* of how far a building's floor is above a marker. That makes a
draft *report*, which compares the floor with the town's flood level, and the surveyor signs it.

When a marker is corrected, or two entries for one marker are merged, drafts are recomputed and
signed reports get replacements, at the same moment. Clerks then list the reports to reissue, and the
buildings that crossed the flood level. A *re-leveling* corrects many markers at once, after the
surveyor has read what it would do. NOTES.md has the rules.

## Trying it
You need Stet, Postgres 14 or later, openssl, and curl 7.82 or later. Run these commands from the
project's folder. They build the server, start it on a new, temporary database, and wait until it
answers at http://127.0.0.1:8080.

    stet build
    export ADMIN_TOKEN=$(openssl rand -hex 16)
    DATA=$(mktemp -d) kit/bin/with-database tmp/main &
    SERVER=$!
    curl -s --retry 60 --retry-delay 1 --retry-connrefused 127.0.0.1:8080/healthz; echo

Next, the admin gives a surveyor a token, and the surveyor signs a report on a floor that's 50 mm
above the flood level. Each call prints the row that it added or signed, as JSON.

    api() { curl -s "127.0.0.1:8080$1" -H "Authorization: Bearer $TOKEN" ${2:+--json} ${2:+"$2"}; echo; }
    TOKEN=$ADMIN_TOKEN
    TOKEN=$(api /accounts '{"name": "Sue", "role": "surveyor"}' | sed 's/.*"token":"\([^"]*\)".*/\1/')

    api /datums '{"name": "NAVD88"}'
    api /markers '{"name": "BM 7", "datum_id": 1, "height_mm": 3000}'
    api /buildings '{"address": "1 Shore Road", "datum_id": 1, "flood_mm": 3200}'
    api /readings '{"building_id": 1, "marker_id": 1, "rise_mm": 250}'
    api /reports/1/sign '{"revision": 1}'

The signed report has `"floor_mm":3250`, `"side":"at_or_above"` and `"status":"current"`. Now the
surveyor finds that the marker is 80 mm lower than was thought.

    api /markers/1/correct '{"height_mm": 2920, "reason": "Leveled again"}'
    api '/reports?status=must_reissue'
    api /crossings
    kill $SERVER

- The correction replies with `"drafts":{"prepared":1,"recomputed":0,"withdrawn":0}`, since it has
  prepared one replacement.
- The list of reports to reissue has report 1, with the figures that were signed, and with
  `"status":"must_reissue"` and `"replacement_id":2`. Signing report 2 would reissue it.
- The list of crossings has building 1, with `"side":"below"`, `"old_floor_mm":3250` and
  `"floor_mm":3170`. Its floor is 30 mm under the flood level.

## Routes
Every caller sends a bearer token. The admin's is ADMIN_TOKEN, and the admin gives each `surveyor`,
`crew` member and `clerk` their own. Only a surveyor's token signs. Whoever hands out tokens can use
a surveyor's, so the admin has to be someone you trust. Direct write access to the database needs
the same trust. `GET /healthz` needs no token, and doesn't ask the database.

| Route | Who | Body, or filters |
|-|-|-|
| `POST /accounts` | admin | `name`, `role`. The reply has the token |
| `GET /accounts` | admin | |
| `POST`, `DELETE /accounts/:id/token` | admin | Replaces or revokes the token |
| `POST /datums` | surveyor | `name` |
| `GET /datums` | all | |
| `POST /markers` | surveyor | `name`, `datum_id`, `height_mm` |
| `GET /markers` | all | `?datum_id` |
| `GET /markers/:id`, `/markers/:id/history` | all | |
| `POST /markers/:id/correct` | surveyor | `height_mm`, `reason` |
| `POST /markers/:id/merge` | surveyor | `into` (the entry that survives), `reason`, and optionally `reinstate` |
| `POST /markers/:id/retire` | surveyor | `reason` |
| `DELETE /markers/:id` | surveyor | |
| `POST /buildings` | surveyor, clerk | `address`, `datum_id`, `flood_mm` |
| `GET /buildings`, `/buildings/:id` | all | |
| `PUT /buildings/:id/address` | surveyor, clerk | `address` |
| `PUT /buildings/:id/flood-level` | surveyor, clerk | `flood_mm` |
| `DELETE /buildings/:id` | surveyor, clerk | |
| `POST /readings` | surveyor, crew | `building_id`, `marker_id`, `rise_mm` (negative below the marker) |
| `GET /readings` | all | `?building_id`, `?marker_id` |
| `GET /readings/:id` | all | |
| `DELETE /readings/:id` | surveyor | |
| `GET /reports` | surveyor, clerk | `?building_id`, `?marker_id`, `?status` |
| `GET /reports/:id` | surveyor, clerk | |
| `POST /reports/:id/sign` | surveyor | `revision`, from the draft that was read |
| `GET /crossings` | surveyor, clerk | `?side` (`below` or `at_or_above`), `?is_signed` |
| `POST /relevelings` | surveyor | `reason`, and `markers`, a list of 1 to 500 `{marker_id, height_mm}` |
| `GET /relevelings`, `/relevelings/:id` | surveyor, clerk | |
| `GET /relevelings/:id/buildings` | surveyor, clerk | `?crosses`, `?report_status` |
| `POST /relevelings/:id/apply` | surveyor | `stamp`, from the rows that were read |
| `DELETE /relevelings/:id` | surveyor | |

### Reports and crossings
- A reading makes or recomputes its building's draft. A correction, a merge, a new flood level and a
  corrected address reply with how many drafts they `prepared`, `recomputed` and `withdrawn`.
- A report's `status` is `draft`, and once it's signed, `current`, `must_reissue` (its replacement
  is a draft) or `superseded` (its replacement is signed). Only `status` and `replacement_id`, which
  come from the replacement, differ when a signed report is read again.
- A corrected address shows on its building, its draft, its crossing and its rows in proposals. A
  signed report keeps the address that it was signed with, and gets a replacement from the same
  reading. An applied re-leveling keeps the addresses that it had.
- A crossing's `floor_mm` and `flood_mm` are from the report that crossed, which may have been
  replaced since. Its `today_floor_mm` and `today_flood_mm` are from the building's newest report,
  signed or not.

### Merged markers
- Merged entries are one marker, and a merge can't be undone. `?marker_id` takes any of them, and
  finds the readings or reports of them all. Each still shows the entry that it names. An unknown id
  finds nothing.
- A history has the lines of all the marker's entries, oldest first, whichever entry is named. A
  line's `marker_id` is the entry that it was made on.
- Merging a retired entry into a live one gets a 409 with `marker_retired`, if nothing else refuses
  it. Retire the survivor first, or send `"reinstate": true` to put the marker back into use, which
  is how a mistaken retirement is undone. That field does nothing in any other merge.

### Re-levelings
The surveyor proposes new heights, reads which buildings they would move, and then applies the
proposal with its *stamp*, which is a hash of what it showed.
- A re-leveling's `status` is `proposed`, `applied` or `void`. Reading one gives its `markers`, each
  with `from_mm` and `to_mm`, the counts of `drafts`, how many buildings `crossed`, a `stamp`,
  `applied_by` and `applied_at`. A proposal shows what applying it now would do. It's `void`, with
  no rows and no `from_mm`, once one of its markers is deleted or merged into another.
- Its `buildings` are those whose floor moves. A row has `building_id`, `address`, `marker_id`,
  `old_floor_mm`, `floor_mm`, `flood_mm`, the new `side`, what happens to the `draft`, and the newest
  signed report's `signed_report_id` and `report_status`. It `crosses` if that report has the other
  side. Once the re-leveling is applied, only `report_status` changes, so
  `?report_status=must_reissue` lists what's left to reissue.
- Each page of its `buildings` has a `stamp` beside `items`, even if it's empty. That's the whole
  re-leveling's stamp at the moment that those rows were read, whatever the filters. **Apply with the
  stamp that came with the rows, and start again if two pages' stamps differ.** A stamp that's
  fetched afterward may cover a change that you haven't read.
- Applying gets a 409 with `already_applied`, `releveling_void` or `preview_changed`, in that order.
  After the last, read the rows again, which come with the new stamp. Each marker gets a `corrected`
  line of history with a `releveling_id`, which other lines leave out. An applied one can't be
  deleted.

### Lists
- A list is `{"items": […], "next": …}`. `?limit` says how many items a page may have, from 1 to 200.
  Pass `next` as `?after` to get the next page. The last page has no `next`.
- A list refuses a query name that it doesn't have, and a filter with no value, with a 400 that has
  the name in `field`. Capitals count. An empty `after` gives the first page, and a bare `?` or a
  stray `&` is harmless. Routes that don't give a list ignore their query.

### Limits, refusals and retries
- A height or a reading has to be a whole number of millimeters, within 10 km of zero.
- A name can have up to 200 characters, and an address or a reason up to 500. None may be blank. Text
  that can't be seen, such as a zero-width space, doesn't count as blank, so it's accepted.
- A request's body can have up to 65,536 bytes. A larger one gets 413 and changes nothing, though a
  stranger still gets 401, and a wrong role 403.
- A refusal is `{"error": …}`. One that the register makes also has a `code`, such as a 409 with
  `different_datums` or `draft_changed`.
- To retry a write safely, send it with an `idempotency-key` header. Each account has its own keys,
  and using one for a different request gets a 409 with `key_reused`. A token is only sent once, so
  a repeat of `POST /accounts` gets a 409, and a repeat of `POST /accounts/:id/token` makes another.

## Running it on your own database
Set DATABASE_URL and ADMIN_TOKEN, and run the program by itself. It won't start unless ADMIN_TOKEN has
at least 16 bytes. HOST and PORT say where it listens, and HOSTS lists the names it answers to.

### How long changes take
Changes to the register take turns, so others wait while a correction runs. Reads don't, unless
waiting changes have used up the server's connections (SQL_POOL). A change has to finish within
a request's 30 seconds, or it's rolled back.

On four cores, allow about 6 seconds for a correction that replaces 20,000 signed reports, or twice
that if every address is as long as it can be. Allow about 8 seconds to apply a re-leveling of that
size on 500 markers. Proposing one, or reading a page of it, takes under a second.

### Upgrading
The server brings its database up to date as it starts.
- To upgrade from a build that couldn't correct addresses, stop all of its copies first. It can't
  work with reports that have their own address, and won't start again once they do.
- In a register that an older build let SQL write to, a merged entry may be retired when its survivor
  isn't, or the other way round. Upgrading gives it its survivor's state. A re-leveling that was
  stored as applied with no history stays, since a record never changes.

## How it's checked
`stet prove` checks the proofs, and `stet test --scripts` runs the tests. The numbers below are those
of the rules in NOTES.md.

### Proved
These hold for all inputs, but no proof sees what a SQL statement does. So the proofs cover what the
server decides from the rows that it has found. Finding the right rows and saving the result are only
tested, and so is that a valid signature, reading, merge or stamp is accepted.
- **Floors.** A report's floor is worked out as exactly the marker's height plus the reading. It's
  `below` exactly when it's lower than the flood level (5, src/heights.stet).
- **Drafts.** Refreshing a building leaves a draft with today's address, reading, marker height and
  flood level. It leaves none if the newest signed report already has those, or there's no reading
  (3 and 14, src/reissue.stet). That each change refreshes every building that it affects isn't
  proved, but the database refuses a change that leaves a report out of date.
- **Addresses.** Correcting an address refreshes that building, and no other (3 and 14,
  src/buildings.stet). That the draft gets the new address, and that nothing else changes, aren't
  part of this proof.
- **Signing.** The signing route only signs the report that the request names, and only if that's a
  draft with the request's revision (4, src/reports.stet). It's the database that checks that a
  draft can't change without a new revision.
- **Roles.** A route that asks for certain roles admits no others, and never the admin. Whoever
  changes the register first waits for a turn, and then has their token checked again, unless the
  database says that their transaction is read-only (4, src/access.stet). That the wait keeps other
  changes out, that the check refuses a token that has ended, that each route asks for the right
  roles, and that only the admin manages accounts, are only tested.
- **Readings.** `POST /readings` takes no reading from a retired marker or a merged entry (10,
  src/readings.stet).
- **Merges.** A retired entry isn't merged into a live one unless the request has
  `"reinstate": true` (10, src/corrections.stet). That no other route reinstates a marker is only
  tested.
- **Re-levelings.** One is only applied if it's still `proposed`, and has the stamp that the request
  gives. Proposing one changes no marker or history, and refreshes no draft (11 and 12,
  src/relevelings.stet). The preview's floors, sides and stamp are worked out in SQL, so it's only
  tested that applying does what was shown. Its counts of drafts are checked on every call.

Signing a report, adding a reading and recording a re-leveling's buildings each have a function in
src/access/tables.stet, and it's proved that only the one route uses each (src/main.stet). That
doesn't rule out a second such function, as there is for deleting a reading.

### Checked by the database
These are checked at each commit, whoever makes it. They're in src/database/rules.stet and
src/database/tables.stet, and src/database.tests tries to break them by plain SQL.
- A signed report isn't changed or deleted, and nor is its reading. It has its own copy of the address.
  The zero level and surveyor's name that it shows don't change, and its marker isn't swapped for
  another (1).
- A building's reports form one chain, in the order of their ids, so each has at most one replacement (2).
- A building's newest report has its address, its newest reading, its marker's height and its flood
  level (3), and every report's arithmetic is right (5).
- A draft's address and figures don't change without a higher revision. A report begins as a draft,
  signing it changes none of those, and the account that signs is a surveyor's (4).
- Merged entries share a datum, and so do a reading's marker and building. A report names its
  reading's marker, or another entry of that marker (6).
- A marker that a reading depends on isn't deleted (7).
- A marker isn't corrected, merged or retired without a line of history, and a new line has to fit
  the marker and the line before it. A line is never changed, and is deleted only with the marker.
  A merge isn't undone (8).
- A merged entry has its survivor's height, and is retired exactly when its survivor is (10).
- A re-leveling isn't marked as applied, or added as applied, without one line of history for each of
  its markers, with its heights, and no line names a proposal (8, 11, 12).
- A building's first address, which stamps go by, isn't lost or changed (11).
- An applied re-leveling and its rows aren't changed, added to or deleted (13).

The database can't tell who is at the keyboard, or what they saw. Someone who can write to it
directly can still sign in a surveyor's name, delete a draft and reuse its id, or add a line of
history with a made-up reason, author or first height. They can also merge a retired entry into a
live one, since `reinstate` isn't stored, add a marker that's retired or merged from the start, with
no line for that, or apply a re-leveling with made-up rows. Whoever owns the tables can drop the rules.

### Only tested
- **The server is compared with a plain model** (src/model.tests), on generated and hand-written runs
  of readings, signatures of fresh and stale drafts, corrections, merges, retirements, flood levels
  and deletions. The runs compare each refusal, the counts of drafts, the reports, crossings, markers,
  buildings and readings, and the markers' histories. This is also what shows that valid requests
  are accepted, that a draft names the surviving entry, and that a search or a history has the rows
  of all of a marker's entries and no others (8, 9). Apart from the model, each run checks that a
  search finds every report that a correction made untrue (9), that an entry stays retired
  until it's reinstated (10), and that each crossing has today's floor and flood level (15).
- **Re-levelings** are in the same runs, with fresh and stale stamps. The model works out a preview by
  making separate corrections in a copy of the register, and refuses a stamp exactly when the preview
  differs. Apart from the model, each run checks that applying moves just the floors that were
  listed, to where they were listed, or else moves none. A page that races a change has the stamp of
  the rows that it shows (11).
- **Corrected addresses** are in those runs too. Apart from the model, each run checks that correcting
  one changes no marker, reading, floor, flood level, signed report, other building or its reports,
  and nothing in a crossing but its address (14).
- **Upgrades** are tried on registers from three earlier releases. Reports keep their addresses, and
  re-levelings keep their stamps (1, 13).
- **Access** is tested on each route, including routes that are added later. Tests also show that a
  crew member's token and the admin's can't tell whether a report has been signed, that no token is
  stored, and that nothing is saved with a token once it has been revoked or replaced.
- **Bad input** is refused. A fraction of a millimeter and a height beyond 10 km are tried wherever
  they can be sent, and a body that's too large is tried on each route, from each kind of caller.
- **Filters** are never dropped. Every list is sent every list's filters, with and without a value,
  misspelled ones and generated names, and has to obey each or refuse it (16).
- **Races** are tried in a few orders each. Crashes and retries are tried while correcting a marker or
  an address, and while applying a re-leveling.
- **Large registers and backups** are tried on the built server, by the scripts in test/, which need
  psql. They correct, merge, search and re-level markers with 20,000 signed reports while crews enter
  readings, give 100 buildings the longest address, and restore a backup from pg_dump.

# Reviews

## 2027-01-07, of adbc12f
One bug, which loses no data. Everything below was run on the built server, on Postgres 15.

### Bug: a request over 64 KiB gets a 500, and not a refusal
**Input.** Enter a building, and as a clerk send `PUT /buildings/1/address` with an address of 66,000
times "x". Or, as a surveyor, send `POST /relevelings` with 2,000 markers (79 KB), as someone might
who didn't know of the limit of 500.

**The right answer** is a refusal that tells the caller that the request is at fault. The ticket gives
400 for any address that isn't 1 to 500 characters. An address of 65,000 characters gets that, and so
does a proposal of 501 markers. A 413 would do too, which is what `POST /accounts` gives at this size.

**What it did.** Both got `500 {"error": "it failed"}`, and the log had a database error for each. The
building kept its address. The caller is told that the server is broken, with no hint to send less.
All 16 routes that change the register do this, whenever the caller has the right role. A valid
proposal padded with spaces is accepted at 65,536 bytes, and gets the 500 at 65,537.

### For the owner to decide
These aren't counted as bugs, but each could hurt a user.
- **Should a filter that a route doesn't have be refused?** README.md says that it's ignored.
  `/crossings?marker_id=6` listed every crossing, though nothing had been measured from marker 6, and
  `/reports?marker=6` listed every report. A clerk could take either for that marker's list.
- **Should a mistaken merge be reversible, or have a preview?** NOTES.md says that it can't be undone.
  A merge of entries with different heights goes through at once. If `into` was mistyped, the
  duplicate can't be corrected or merged again, and its buildings follow the wrong marker until each
  has a new reading.
- **Is 30 seconds enough for the largest change?** Correcting a marker with 120,000 signed reports got
  a 503 after 31 s, on both tries, and the marker kept its height. The reply said "it may have been
  done". A crew's reading on another marker waited 30 s each time, and got a 503 too.
- **May reads wait behind a correction?** With 30 readings queued behind a correction of 20,000
  reports, `GET /buildings/1` took 3.5 s. README.md names this limit. All 30 were saved.
- **Is text that can't be seen blank?** An address of one zero-width space (U+200B) was accepted, and
  prepared a replacement report with no visible address. "NAVD88" with one pasted after it became a
  second datum, which looks the same as the first and can't be deleted.
- **The open question in NOTES.md stands.** After an address is corrected, a signed report and an
  applied re-leveling show the old one, as SPEC.md and rule 13 ask, and a crossing shows the new one.

### What was tried, and held
- About 20,000 random changes, compared after each with a model written for this review: addresses,
  flood levels, readings, corrections, merges, retirements, deletions, and fresh and stale signatures
  and stamps. Reports, counts, crossings, searches, histories, previews and records all agreed.
- Twelve callers on two copies of the server for 40 s, signing and applying while others corrected
  addresses and markers. Each signature and re-leveling had just what had been read.
- Killing a copy during a correction of 20,000 reports, which saved nothing. Its retry was saved once.
  So was one idempotency key that eight callers sent at once.
- Strangers and wrong roles, a stalled upload, odd numbers, ids, filters and page cursors, and
  addresses with quotes, control characters, NUL, half a surrogate pair and 500 four-byte characters.
- 10,000 buildings entered and signed over HTTP, and then four re-levelings of their 500 markers.
  Each took 4 to 6 s to apply, and reading a whole list took about 2 s at most.

An upgrade from an older build wasn't tried.

## 2027-01-07, of 8a5ef89
The code is the same as in the review above, so this one looked elsewhere: at upgrades, backups, a
failing database, lopsided registers and the database's own checks. It found no new wrong answer from
a route, and one small bug that takes direct access to the database. The 500 above is still there.
Everything was run on the built server, on Postgres 15.

### Bug: the database takes an applied re-leveling that corrected nothing
**Input.** Add a surveyor, a datum and marker 1 at 3000. Then, in psql, as an import might:

    insert into releveling (reason, marker_ids, to_mm, from_mm, building_count, applied_by, applied_at)
    values ('x', '{1}', '{2900}', '{3000}', 0, 1, now());

**The right answer** is a refusal. README.md says that a re-leveling "isn't marked as applied without
one line of history for each of its markers", and that this is checked at each commit, "whoever makes
it". Marking a proposal as applied by `update` is refused. README.md admits that a re-leveling's rows
can be made up, but not that its history can be left out.

**What it did.** It committed. `GET /relevelings/1` shows it as `applied`, taking marker 1 from 3000 to
2900, while the marker is still at 3000 and has no line for it. Neither the route nor SQL can then
delete the record.

Likewise, README.md says that a marker isn't retired without a line of history. But after merging
entry 2 into 1, `update marker set is_retired = true where id = 2` commits. The entry then reads as
retired and its survivor as live, with no line for that.

### For the owner to decide
These aren't counted as bugs, but each could hurt a user.
- **Does a re-leveling have to be quick when one marker has all of the readings?** README.md's 8 s or
  so is for 20,000 reports spread over 500 markers. With them all on one of the 500, it took 15 to
  21 s. If they also all have the same rise, far fewer are too many. Enter 500 markers, and 5,000
  signed buildings that are each 250 above marker 1. Wait 90 s, and re-level all 500. Applying got a
  503 after 31 s and saved nothing, and a new building that waited behind it got a 503 too. A second
  try took 6 s in one run, but in another all five failed. It isn't counted because a real town is
  unlikely to be so uniform: with 1% of the rises different, it took under 3 s.
- **Should a proposal's rows come with their stamp?** Only the proposal has it, so nothing ties it to
  the rows that were read. A row showed `"crosses": false`, the flood level then changed, and the stamp
  that was fetched next applied the re-leveling with `"crosses": true`. It's safe to fetch the stamp
  before the rows, but README.md doesn't say to.
- **Should a crossing show today's floor?** It shows today's address, but the floor of the report
  that crossed. A building went from 3250 to 3150 and then to 2650, with each report signed.
  `/crossings` still gave 3150 against a flood level of 3200, from a report that's superseded. A
  clerk could read that as 50 mm under, when it's 550.
- **Should an empty filter be refused?** `/reports?marker_id=` and `/crossings?side=` list everything,
  as an unknown filter does. A script with an unset variable would get the whole register.
- **Should an old copy that's left running in an upgrade fail its health check?** README.md says to
  stop it first. One that wasn't stopped gave a 500 for reading or signing a report and for correcting
  a marker, while `/healthz` said "ok". It never showed a wrong address.

### What was tried, and held
- Eight upgrades, from ef4b97c, 9bed437 and ce1c3dd, directly and through each in turn, with 500 random
  steps on each build. Every list, history, preview, stamp and idempotency key read the same
  afterward, and no request got a 5xx. The old builds then refused to start.
- Upgrading 40,000 reports from ef4b97c, with the server killed partway, several times. Nothing changed
  in what it showed, and the database's checks were back on.
- `pg_dump` and `pg_restore` of two registers, which read the same, took more changes, and still
  refused an edit to a signed report. So did plain SQL that tried to unsign one, or to `truncate`.
- A correction of 10,000 reports while its database connection was cut, its caller hung up, its server
  was told to stop, or its server was frozen. Each was saved whole or not at all, and a retry was saved
  once. A frozen copy held up another's writes for 3 s.
- Revoking a token while 60 callers wrote with it, which took 50 ms, and nothing was saved afterward.
- One idempotency key from two accounts, and repeats after a deletion or a new token. Repeated JSON
  fields and filters, heights such as `3e3` and `3.000`, datums that differ only in how they're
  encoded, HOSTS, and a pool of one connection. No token was in the log.
- A building measured and signed 1,000 times, 40 re-levelings of 499 markers, a chain of 400 merges,
  and registers with fresh, stale and no statistics. The slowest list was a preview of 20,000 rows just
  after a restore, at 11 s for all of its pages.

A connection pooler, a failover and other versions of Postgres weren't tried.

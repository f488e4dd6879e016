# Reviews

## 2027-01-07, of adbc12f
One bug, which loses no data. Everything below was run on the built server, on Postgres 15.

### Bug: a request over 64 KiB gets a 500, and not a refusal
**Input.** Enter a building, and as a clerk send `PUT /buildings/1/address` with an address of 66,000
times "x". Or, as a surveyor, send `POST /relevelings` with 2,000 markers (79 KB), as someone might
who didn't know of the limit of 500.

**The right answer** is a refusal that tells the caller that the request is at fault. The ticket gives
400 for any address that isn't 1 to 500 characters. An address of 65,000 characters gets that, and so
does a proposal of 501 markers. A 413 would do too, which is what `POST /accounts` gives at this size.

**What it did.** Both got `500 {"error": "it failed"}`, and the log had a database error for each. The
building kept its address. The caller is told that the server is broken, with no hint to send less.
All 16 routes that change the register do this, whenever the caller has the right role. A valid
proposal padded with spaces is accepted at 65,536 bytes, and gets the 500 at 65,537.

### For the owner to decide
These aren't counted as bugs, but each could hurt a user.
- **Should a filter that a route doesn't have be refused?** README.md says that it's ignored.
  `/crossings?marker_id=6` listed every crossing, though nothing had been measured from marker 6, and
  `/reports?marker=6` listed every report. A clerk could take either for that marker's list.
- **Should a mistaken merge be reversible, or have a preview?** NOTES.md says that it can't be undone.
  A merge of entries with different heights goes through at once. If `into` was mistyped, the
  duplicate can't be corrected or merged again, and its buildings follow the wrong marker until each
  has a new reading.
- **Is 30 seconds enough for the largest change?** Correcting a marker with 120,000 signed reports got
  a 503 after 31 s, on both tries, and the marker kept its height. The reply said "it may have been
  done". A crew's reading on another marker waited 30 s each time, and got a 503 too.
- **May reads wait behind a correction?** With 30 readings queued behind a correction of 20,000
  reports, `GET /buildings/1` took 3.5 s. README.md names this limit. All 30 were saved.
- **Is text that can't be seen blank?** An address of one zero-width space (U+200B) was accepted, and
  prepared a replacement report with no visible address. "NAVD88" with one pasted after it became a
  second datum, which looks the same as the first and can't be deleted.
- **The open question in NOTES.md stands.** After an address is corrected, a signed report and an
  applied re-leveling show the old one, as SPEC.md and rule 13 ask, and a crossing shows the new one.

### What was tried, and held
- About 20,000 random changes, compared after each with a model written for this review: addresses,
  flood levels, readings, corrections, merges, retirements, deletions, and fresh and stale signatures
  and stamps. Reports, counts, crossings, searches, histories, previews and records all agreed.
- Twelve callers on two copies of the server for 40 s, signing and applying while others corrected
  addresses and markers. Each signature and re-leveling had just what had been read.
- Killing a copy during a correction of 20,000 reports, which saved nothing. Its retry was saved once.
  So was one idempotency key that eight callers sent at once.
- Strangers and wrong roles, a stalled upload, odd numbers, ids, filters and page cursors, and
  addresses with quotes, control characters, NUL, half a surrogate pair and 500 four-byte characters.
- 10,000 buildings entered and signed over HTTP, and then four re-levelings of their 500 markers.
  Each took 4 to 6 s to apply, and reading a whole list took about 2 s at most.

An upgrade from an older build wasn't tried.

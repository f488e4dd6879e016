// These go behind the server's back, to show that the database keeps the rules by itself.
import keys
import sql
import server/scenarios
import server/test_db
import ./scenes { attempt, test_keys, with_practice }

with scenarios
with Keys, keys.KeyChecks = test_keys()

// The accounts that a practice opens with.
const surveyor_id = 1
const crew_id = 2
const clerk_id = 3

// ## Reports, and what they rest on

fn copy_first_report(replaces: Int?, is_signed: Bool = true) -> Text {
  attempt("""
    insert into report (building_id, reading_id, marker_id, marker_mm, rise_mm, floor_mm, flood_mm,
      side, address, signed_by, signed_at, replaces)
    select building_id, reading_id, marker_id, marker_mm, rise_mm, floor_mm, flood_mm,
      side, address, case when {is_signed} then 1 end, case when {is_signed} then now() end, {replaces}
    from report where id = 1
    """)
}

test "the database won't change or delete a signed report" {
  with_practice(practice => {
    _ = practice.issue(practice.survey(practice.add_marker(3000), 250))
    expect attempt("update report set revision = 2").contains("signed_report_is_final")
    expect attempt("update report set signed_at = null, signed_by = null")
      .contains("signed_report_is_final")
    expect attempt("delete from report").contains("signed_report_is_kept")
    expect attempt("truncate report, reading") != "saved"
  })
}

test "the database keeps a building's reports in one chain" {
  with_practice(practice => {
    building = practice.survey(practice.add_marker(3000), 250)
    expect copy_first_report(replaces: 1).contains("only_signed_reports_are_replaced")
    _ = practice.issue(building)
    expect copy_first_report(replaces: none).contains("one_first_report")
    expect copy_first_report(replaces: 1, is_signed: false) == "saved"
    expect copy_first_report(replaces: 1).contains("replaced_once")

    expect attempt("update report set replaces = id where signed_at is null")
      .contains("replaces_an_older_report")
    expect attempt("update report set id = 99 where signed_at is null")
      .contains("report_keeps_its_place")
  })
}

// Adds a report that replaces itself, and signs it, in one transaction.
const signed_loop: Sql = """
  do $$ begin
    insert into report (id, replaces, building_id, reading_id, marker_id, marker_mm, rise_mm,
      floor_mm, flood_mm, side, address)
    select 50, 50, building_id, reading_id, marker_id, marker_mm, rise_mm, floor_mm, flood_mm, side,
      address
    from report where id = 1;
    update report set signed_by = 1, signed_at = now() where id = 50;
  end $$
  """

test "the database refuses a report that replaces itself" {
  with_practice(practice => {
    marker = practice.add_marker(3000)
    _ = practice.issue(practice.survey(marker, 250))
    outcome = attempt("{signed_loop}")
    expect practice.correct(marker, 2900).status() == 200
    expect outcome.contains("replaces_an_older_report")
  })
}

// The server takes the highest id for the end of a chain, and ids that only rise can't form a loop.
test "the database takes a replacement exactly when its id is higher" {
  id = each(-1, 0, 2, 50)
  with_practice(practice => {
    _ = practice.issue(practice.survey(practice.add_marker(3000), 250))
    outcome = attempt("""
      insert into report (id, replaces, building_id, reading_id, marker_id, marker_mm, rise_mm,
        floor_mm, flood_mm, side, address)
      select {id}, id, building_id, reading_id, marker_id, marker_mm, rise_mm, floor_mm, flood_mm, side,
        address
      from report
      """)
    expect if id > 1 { outcome == "saved" } else { outcome.contains("replaces_an_older_report") }
  })
}

test "the database won't change a draft's figures without a new revision" {
  with_practice(practice => {
    _ = practice.survey(practice.add_marker(3000), 250)
    rule = "new_figures_get_a_new_revision"

    // Each of these keeps the draft up to date, so only its revision is wrong.
    expect attempt("""
      with corrected as (update marker set height_mm = 3001)
      update report set marker_mm = 3001, floor_mm = 3251
      """)
      .contains(rule)
    expect attempt("""
      with raised as (update building set flood_mm = 3201) update report set flood_mm = 3201
      """)
      .contains(rule)
    expect attempt("""
      with again as (
        insert into reading (building_id, marker_id, datum_id, rise_mm, entered_by)
        values (1, 1, 1, 250, 1) returning id)
      update report set reading_id = (select id from again)
      """)
      .contains(rule)

    expect attempt("""
      with raised as (update building set flood_mm = 3201)
      update report set flood_mm = 3201, revision = 2
      """)
      == "saved"
    expect attempt("update report set revision = 1").contains(rule)
  })
}

test "the database won't change a draft's address without a new revision" {
  with_practice(practice => {
    _ = practice.survey(practice.add_marker(3000), 250)
    expect readdress_by_hand(revision: 1).contains("new_address_gets_a_new_revision")
    expect readdress_by_hand(revision: 2) == "saved"
  })
}

fn readdress_by_hand(revision: Int) -> Text {
  attempt("""
    with corrected as (update building set address = 'x', first_address = address)
    update report set address = 'x', revision = {revision}
    """)
}

test "the database won't forget a building's first address, which stamps go by" {
  with_practice(practice => {
    building = practice.add_building(0)
    expect attempt("update building set address = 'x'").contains("first_address_is_final")
    _ = practice.correct_address(building, "2 Shore Road")
    expect attempt("update building set first_address = null").contains("first_address_is_final")
  })
}

test "the database won't give a report any address but its building's" {
  with_practice(practice => {
    building = practice.survey(practice.add_marker(3000), 250)
    expect attempt("update report set address = 'x', revision = 2")
      .contains("newest_report_is_up_to_date")

    // This one is superseded, so only its signature holds its address.
    _ = practice.issue(building)
    _ = practice.set_flood_level(building, 3300)
    _ = practice.issue(building)
    expect attempt("update report set address = 'x' where id = 1")
      .contains("signed_report_is_final")
  })
}

fn sign_drafts_as(account_id: Int) -> Text {
  attempt("update report set signed_by = {account_id}, signed_at = now() where signed_at is null")
}

test "the database takes a signature only from a surveyor" {
  with_practice(practice => {
    _ = practice.survey(practice.add_marker(3000), 250)
    for id in [crew_id, clerk_id] { expect sign_drafts_as(id).contains("signer_is_a_surveyor") }
    expect attempt("update account set role = 'surveyor' where id = {crew_id}")
      .contains("account_role_is_final")
    expect attempt("update report set signed_at = now()").contains("signature_is_whole")
    expect sign_drafts_as(surveyor_id) == "saved"
  })
}

test "the database takes a signature only on a draft as it stands" {
  with_practice(practice => {
    _ = practice.survey(practice.add_marker(3000), 250)
    expect attempt("""
      with raised as (update building set flood_mm = 3201)
      update report set flood_mm = 3201, revision = 2, signed_by = {surveyor_id}, signed_at = now()
      """)
      .contains("signing_keeps_the_revision")

    expect sign_drafts_as(surveyor_id) == "saved"
    expect copy_first_report(replaces: 1).contains("report_begins_as_a_draft")
  })
}

test "the database refuses a wrong floor, a wrong side, and a mix of zero levels" {
  with_practice(practice => {
    _ = practice.survey(practice.add_marker(3000), 250)
    other = practice.on_other_datum()
    expect attempt("update report set floor_mm = 3251").contains("floor_is_exact")
    expect attempt("update report set side = 'below'").contains("side_is_right")
    expect attempt("update marker set datum_id = {other.datum}")
      .contains("reading_datum_id_marker_id_fkey")
    expect attempt("update building set datum_id = {other.datum}")
      .contains("reading_datum_id_building_id_fkey")
  })
}

test "the database won't merge across zero levels, or let a merged entry stray" {
  with_practice(practice => {
    (first, second) = (practice.add_marker(3000), practice.add_marker(3000))
    foreign = practice.on_other_datum().add_marker(3000)
    expect attempt("update marker set merged_into = {first} where id = {foreign}")
      .contains("merged_within_datum")

    expect practice.merge(first, into: second).status() == 200
    expect attempt("update marker set height_mm = 1 where id = {second}")
      .contains("merged_entry_follows_survivor")
    expect attempt("update marker set merged_into = {first} where id = {second}")
      .contains("merged_entry_follows_survivor")
  })
}

test "the database won't delete a marker that a reading depends on" {
  with_practice(practice => {
    (duplicate, survivor) = (practice.add_marker(3000), practice.add_marker(3000))

    // The report is signed first, so that no draft names the survivor and holds it that way.
    _ = practice.issue(practice.survey(duplicate, 250))
    _ = practice.merge(duplicate, into: survivor)
    expect attempt("delete from marker where id = {duplicate}")
      .contains("reading_datum_id_marker_id_fkey")
    expect attempt("delete from marker where id = {survivor}").contains("merged_within_datum")
  })
}

test "the database refuses a change that leaves a report out of date" {
  with_practice(practice => {
    marker = practice.add_marker(3000)
    _ = practice.issue(practice.survey(marker, 250))
    rule = "newest_report_is_up_to_date"
    expect attempt("""
      with corrected as (update marker set height_mm = 3001)
      insert into marker_change (marker_id, kind, from_mm, to_mm, reason, made_by)
      values (1, 'corrected', 3000, 3001, 'x', {surveyor_id})
      """)
      .contains(rule)
    expect attempt("update building set flood_mm = 3201").contains(rule)
    expect attempt("update building set address = 'x', first_address = address").contains(rule)
    expect attempt("""
      insert into reading (building_id, marker_id, datum_id, rise_mm, entered_by)
      values (1, 1, 1, 250, 1)
      """)
      .contains(rule)

    _ = practice.correct(marker, 2900)
    expect attempt("delete from report where signed_at is null").contains(rule)
  })
}

test "the database won't change what a signed report refers to" {
  with_practice(practice => {
    _ = practice.issue(practice.survey(practice.add_marker(3000), 250))
    expect attempt("update datum set name = 'x'").contains("datum_name_is_final")
    expect attempt("update account set name = 'x'").contains("account_name_is_final")
    expect attempt("update reading set entered_by = 1").contains("reading_is_final")
  })
}

test "the database won't put another building in the place of a signed report's" {
  with_practice(practice => {
    _ = practice.issue(practice.survey(practice.add_marker(3000), 250))
    expect attempt("""
      with gone as (delete from building returning *)
      insert into building select id, '2 Hill Street', datum_id, flood_mm from gone
      """)
      .contains("building_id_is_not_reused")
    expect practice.clerk.get("/reports/1").text_at("address") == "1 Shore Road"
  })
}

// Tries to put a copy in the place of each table's first row, by deleting that or by renumbering
// it. It lists the tables that allow that in a new one, `swappable`.
const swap_every_table: Sql = """
  do $$
  declare name text; columns text; way text; allowed text[] := array[]::text[];
  begin
    for name, columns in
      select table_name, string_agg(column_name, ', ') from information_schema.columns
      where table_schema = 'public' and table_name !~ '^st_' and is_generated = 'NEVER'
      group by 1 having bool_or(column_name = 'id')
    loop
      foreach way in array array['delete from %1$I', 'update %1$I set id = 99'] loop
        begin
          execute format(
            'with before as (select * from %1$I where id = 1), gone as (' || way ||
            ' where id = 1 returning 1) insert into %1$I (%2$s) select %2$s from before, gone',
            name, columns);
          set constraints all immediate;
          raise sqlstate 'UNDO0';
        exception
          when sqlstate 'UNDO0' then allowed := allowed || name;
          when integrity_constraint_violation then null;
        end;
      end loop;
    end loop;
    create table swappable as select distinct unnest(allowed) as name;
  end $$
  """

test "no row that a signed report rests on can be swapped for another with its id" {
  with_practice(practice => {
    // Marker 1 has no history to hold it, and marker 2 gives that table a row.
    _ = practice.issue(practice.survey(practice.add_marker(3000), 250))
    _ = practice.retire(practice.add_marker(3000))
    _ = practice.propose([(1, 2900)])
    expect attempt("{swap_every_table}") == "saved"
    expect test_db.rows("select name from swappable order by 1").filter_map(row => row[0]) == []
  })
}

fn name_in_draft(marker: Int) -> Text {
  attempt("update report set marker_id = {marker}, revision = revision + 1 where signed_at is null")
}

test "the database won't let a draft name any marker but its reading's" {
  with_practice(practice => {
    // The heights are equal, so that nothing but the marker is wrong.
    (measured, survivor) = (practice.add_marker(3000), practice.add_marker(3000))
    unrelated = practice.add_marker(3000)
    foreign = practice.on_other_datum().add_marker(3000)
    _ = practice.survey(measured, 250)
    rule = "report_names_its_marker"
    for marker in [unrelated, foreign] { expect name_in_draft(marker).contains(rule) }
    expect attempt("""
      update report set marker_id = {foreign}, signed_by = {surveyor_id}, signed_at = now()
      """)
      != "saved"

    expect practice.merge(measured, into: survivor).status() == 200
    expect name_in_draft(unrelated).contains(rule)
    expect name_in_draft(survivor) == "saved"
    expect attempt("update report set marker_id = {measured}")
      .contains("new_figures_get_a_new_revision")
  })
}

test "the database won't part a signed report's marker from its reading's" {
  with_practice(practice => {
    (measured, survivor) = (practice.add_marker(3000), practice.add_marker(3000))
    building = practice.survey(measured, 250)
    _ = practice.merge(measured, into: survivor)
    _ = practice.issue(building)
    expect attempt("update marker set merged_into = null").contains("report_names_its_marker")
  })
}

test "the database won't swap the reading under a superseded report" {
  with_practice(practice => {
    marker = practice.add_marker(3000)
    building = practice.survey(marker, 250)
    _ = practice.issue(building)
    _ = practice.measure(building, marker, 260)
    _ = practice.issue(building)
    expect attempt("""
      with gone as (delete from reading where id = 1 returning *)
      insert into reading (id, building_id, marker_id, datum_id, rise_mm, entered_by)
      select id, building_id, marker_id, datum_id, 999, entered_by from gone
      """)
      .contains("signed_report_keeps_its_reading")
  })
}

// ## Markers' histories, merges and retirements

test "the database won't rewrite a marker's history, or delete it before the marker" {
  with_practice(practice => {
    (duplicate, survivor) = (practice.add_marker(3000), practice.add_marker(3000))
    _ = practice.correct(duplicate, 2900)
    _ = practice.merge(duplicate, into: survivor)
    expect attempt("update marker_change set reason = 'x'").contains("history_is_final")
    expect attempt("delete from marker_change").contains("history_is_kept")
    expect attempt("delete from marker where id = {duplicate}").contains("merged_entry_is_kept")
    expect attempt("truncate marker_change") != "saved"
    expect practice.history(duplicate).int_at("items.size") == 2

    expect practice.surveyor.delete("/markers/{survivor}").status() == 204
    expect test_db.rows("select id from marker_change").is_empty()
  })
}

test "the database refuses a change to a marker that its history leaves out" {
  with_practice(practice => {
    (marker, other) = (practice.add_marker(3000), practice.add_marker(3000))
    rule = "marker_change_is_recorded"
    expect attempt("update marker set height_mm = 1 where id = {marker}").contains(rule)
    expect attempt("update marker set is_retired = true where id = {marker}").contains(rule)
    expect attempt("update marker set merged_into = {other} where id = {marker}").contains(rule)

    // An older line that says the same won't do.
    for height in [2900, 3000] { _ = practice.correct(marker, height) }
    expect attempt("update marker set height_mm = 2900 where id = {marker}").contains(rule)

    _ = practice.retire(marker)
    expect attempt("update marker set is_retired = false").contains(rule)
  })
}

fn add_history(id: Int, kind: Str, from_mm: Int, to_mm: Int, merged_into: Int? = none) -> Text {
  attempt("""
    insert into marker_change (id, marker_id, kind, from_mm, to_mm, merged_into, reason, made_by)
    values ({id}, 1, {kind}, {from_mm}, {to_mm}, {merged_into}, 'x', {surveyor_id})
    """)
}

test "the database refuses a line of history that doesn't fit the marker or the line before it" {
  with_practice(practice => {
    _ = practice.correct(practice.add_marker(3000), 2900)
    other = practice.add_marker(2900)
    rule = "history_matches_its_marker"
    expect add_history(2, "corrected", 2900, 2800).contains(rule)
    expect add_history(2, "corrected", 2800, 2900).contains(rule)
    expect add_history(0, "corrected", 2900, 2900).contains(rule)
    expect add_history(2, "merged", 2900, 2900, merged_into: other).contains(rule)
    for kind in ["merged", "retired", "moved"] {
      expect add_history(2, kind, 2900, 2900).contains(rule)
    }

    expect add_history(2, "corrected", 2900, 2900) == "saved"
  })
}

test "the database won't undo a merge, or move the entry to another marker" {
  with_practice(practice => {
    (duplicate, survivor) = (practice.add_marker(3000), practice.add_marker(3000))
    other = practice.add_marker(3000)
    _ = practice.merge(duplicate, into: survivor)
    for into in [none, some(other)] {
      expect attempt("update marker set merged_into = {into} where id = {duplicate}")
        .contains("merge_is_final")
    }
  })
}

// Returns the merged entries that are retired when their survivor isn't, or the other way round.
fn strays() -> List<List<Text?>> {
  test_db.rows("""
    select entry.id from marker entry join marker survivor on survivor.id = entry.merged_into
    where entry.is_retired <> survivor.is_retired
    """)
}

test "the database retires all of a marker's entries, or none" {
  retired = [1, 2, 3].filter(_ => each(false, true))
  with_practice(practice => {
    survivor = practice.add_marker(3000)
    for _ in 0..2 {
      _ = practice.merge(practice.add_marker(3000), into: survivor)
    }

    outcome = attempt("""
      with changed as (update marker set is_retired = true where id = any({retired}) returning id)
      insert into marker_change (marker_id, kind, from_mm, to_mm, reason, made_by)
      select id, 'retired', 3000, 3000, 'x', {surveyor_id} from changed where id = {survivor}
      """)
    expect strays().is_empty()
    expect (outcome == "saved") == (retired.size is 0 | 3)
  })
}

test "the database takes a new or a merging entry just when it's as retired as its survivor" {
  (is_new, is_retired, is_survivor_retired) =
    (each(false, true), each(false, true), each(false, true))
  with_practice(practice => {
    (survivor, other) = (practice.add_marker(3000), practice.add_marker(3000))
    if is_survivor_retired { _ = practice.retire(survivor) }
    outcome = attempt("""
      with merged as (
        insert into marker (id, name, datum_id, height_mm, merged_into, is_retired)
        values ({if is_new { 3 } else { other }}, 'x', 1, 3000, {survivor}, {is_retired})
        on conflict (id) do update set merged_into = excluded.merged_into, is_retired = excluded.is_retired
        returning id)
      insert into marker_change (marker_id, kind, from_mm, to_mm, merged_into, reason, made_by)
      select id, 'merged', 3000, 3000, {survivor}, 'x', {surveyor_id} from merged
      """)
    expect strays().is_empty()
    expect (outcome == "saved") == (is_retired == is_survivor_retired)
  })
}

test "the database won't retire or reinstate a merged entry by itself" {
  with_practice(practice => {
    (survivor, entry) = (practice.add_marker(3000), practice.add_marker(3000))
    _ = practice.merge(entry, into: survivor)
    rule = "merged_entry_retires_with_survivor"
    expect attempt("update marker set is_retired = true where id = {entry}").contains(rule)

    expect practice.retire(survivor).status() == 200
    for id in [survivor, entry] {
      expect practice.crew.get("/markers/{id}").json_at("is_retired") == "true"
    }

    expect attempt("update marker set is_retired = false where id = {entry}").contains(rule)
  })
}

// ## Re-levelings

fn add_moved_floor(releveling: Int) -> Text {
  attempt("""
    insert into moved_floor
    select {releveling}, 99, address, marker_id, old_floor_mm, floor_mm, flood_mm, side, draft,
      signed_report_id, crosses, is_readdressed
    from moved_floor
    """)
}

test "the database won't change, add to or delete the record of a re-leveling" {
  with_practice(practice => {
    (marker, unused) = (practice.add_marker(3000), practice.add_marker(3000))
    _ = practice.survey(marker, 250)
    _ = practice.apply(practice.propose([(marker, 2900)]))
    expect attempt("update releveling set reason = 'x'").contains("applied_releveling_is_final")
    expect attempt("update moved_floor set crosses = true").contains("moved_floor_is_final")
    expect attempt("delete from moved_floor").contains("moved_floor_is_kept")
    expect add_moved_floor(1).contains("record_is_whole")
    expect attempt("truncate moved_floor") != "saved"

    // This one has no floors and no history to hold it.
    _ = practice.apply(practice.propose([(unused, 0)]))
    expect practice.surveyor.delete("/markers/{unused}").status() == 204
    expect attempt("delete from releveling where id = 2").contains("applied_releveling_is_kept")
  })
}

type Way = insert | update | upsert

// Writes a re-leveling of markers 1 and 2 as applied, but corrects only `lined`, from 3000 to
// `to_mm`. An insert adds re-leveling 2, and the other ways change re-leveling 1.
fn write_as_applied(way: Way, lined: [Int], to_mm: Int) -> Text {
  id = if way is :insert { 2 } else { 1 }
  attempt("""
    with corrected as (update marker set height_mm = {to_mm} where id = any({lined}) returning id),
    recorded as (
      insert into marker_change (marker_id, kind, from_mm, to_mm, reason, made_by, releveling_id)
      select id, 'corrected', 3000, {to_mm}, 'x', {surveyor_id}, {id} from corrected),
    updated as (
      update releveling set from_mm = array[3000, 3000], building_count = 0,
        applied_by = {surveyor_id}, applied_at = now()
      where id = {id} and {way is :update})
    insert into releveling (id, reason, marker_ids, from_mm, to_mm, building_count, applied_by, applied_at)
    select {id}, 'x', array[1, 2], array[3000, 3000], array[{to_mm}, {to_mm}], 0, {surveyor_id}, now()
    where {way is not :update}
    on conflict (id) do update set from_mm = excluded.from_mm, building_count = 0,
      applied_by = excluded.applied_by, applied_at = excluded.applied_at
    """)
}

fn add_releveled_line() -> Text {
  attempt("""
    insert into marker_change (marker_id, kind, from_mm, to_mm, reason, made_by, releveling_id)
    values (2, 'corrected', 3000, 3000, 'x', {surveyor_id}, 1)
    """)
}

test "the database takes a re-leveling whole, and only once" {
  with_practice(practice => {
    _ = practice.propose([(practice.add_marker(3000), 3000), (practice.add_marker(3000), 3000)])
    expect add_releveled_line().contains("line_matches_its_releveling")
    expect write_as_applied(:update, [1], 3000).contains("releveling_corrects_every_marker")
    expect write_as_applied(:update, [1, 2], 2900).contains("line_matches_its_releveling")
    expect write_as_applied(:update, [1, 2], 3000) == "saved"
    expect add_releveled_line().contains("releveled_once")
  })
}

test "the database refuses an imported re-leveling that corrected nothing" {
  with_practice(practice => {
    _ = practice.correct(practice.add_marker(3000), 2400)
    expect attempt("""
      insert into releveling (reason, marker_ids, to_mm, from_mm, building_count, applied_by, applied_at)
      values ('x', '\{1}', '\{2900}', '\{2400}', 0, 1, now())
      """)
      .contains("corrects_every_marker")
  })
}

test "however it's written, a re-leveling becomes applied just when each marker has its line" {
  way = each(Way.all)
  lined = [1, 2, 3].filter(_ => each(false, true))
  with_practice(practice => {
    for _ in 0..3 { _ = practice.add_marker(3000) }
    _ = practice.propose([(1, 2900), (2, 2900)])
    expect (write_as_applied(way, lined, 2900) == "saved") == (lined == [1, 2])

    // The lines go with their markers, and the record stays.
    for marker in 1..=3 {
      expect practice.surveyor.delete("/markers/{marker}").status() == 204
    }

    expect practice.clerk.get("/relevelings").contains("applied") == (lined == [1, 2])
  })
}

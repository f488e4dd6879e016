// Each of these starts the server on a register that an earlier release wrote.
import keys
import sql
import server/scenarios
import server/test_db
import ./database
import ./main
import ./scenes { attempt, open_practice, redrafted, test_keys }

with scenarios
with Keys, keys.KeyChecks = test_keys()

// Building 1 has a signed report that names a merged entry, and a draft that names its survivor.
const rows_of_first_release: Sql = """
  insert into account (name, role) values ('ann', 'surveyor');
  insert into datum (name, name_key) values ('NGVD29', 'ngvd29');
  insert into marker (name, datum_id, height_mm, merged_into)
    values ('a', 1, 3010, null), ('b', 1, 3010, 1);
  insert into marker_change (marker_id, kind, from_mm, to_mm, merged_into, reason, made_by)
    values (1, 'corrected', 3020, 3010, null, 'x', 1), (2, 'merged', 3000, 3010, 1, 'x', 1);
  insert into building (address, datum_id, flood_mm) values ('x', 1, 3200);
  with measured as (
    insert into reading (building_id, marker_id, datum_id, rise_mm, entered_by) values (1, 2, 1, 250, 1))
  insert into report (building_id, reading_id, marker_id, marker_mm, rise_mm, floor_mm, flood_mm,
      side, replaces, signed_by, signed_at)
    values (1, 1, 2, 3000, 250, 3250, 3200, 'at_or_above', null, 1, now()),
      (1, 1, 1, 3010, 250, 3260, 3200, 'at_or_above', 1, null, null)
  """

test "a register from before the rules on signatures and history goes on working" {
  test_db.run(main.main, database.first_release, inserts: [rows_of_first_release], () => {
    practice = open_practice()
    expect attempt("delete from marker_change").contains("history_is_kept")
    expect [1, 2].map(id => practice.clerk.get("/reports/{id}").text_at("address")) == ["x", "x"]
    expect redrafted(practice.correct(1, 2900)) == [0, 1, 0]
    expect practice.sign(practice.newest_report(1)).int_at("floor_mm") == 3150
    expect practice.status_of(1) == "superseded"

    // Either entry of its merge finds what belongs to both.
    for entry in [1, 2] {
      paths = [
        "/reports?marker_id={entry}",
        "/readings?marker_id={entry}",
        "/markers/{entry}/history",
      ]
      expect paths.map(path => practice.clerk.get(path).int_at("items.size")) == [2, 1, 3]
    }

    applied = practice.apply(practice.propose([(1, 3010)]))
    expect redrafted(applied) == [1, 0, 0] and applied.int_at("crossed") == 1
    expect practice.newest_report(1).int_at("floor_mm") == 3260
  })
}

// Building 1 has a signed report, and the replacement that re-leveling 1 prepared. Re-leveling 2 is
// a proposal to undo that.
const rows_before_addresses: Sql = """
  do $$ begin
    insert into account (name, role) values ('ann', 'surveyor');
    insert into datum (name, name_key) values ('NGVD29', 'ngvd29');
    insert into marker (name, datum_id, height_mm) values ('a', 1, 2900);
    insert into building (address, datum_id, flood_mm) values ('12 Shore Raod', 1, 3200), ('x', 1, 0);
    insert into reading (building_id, marker_id, datum_id, rise_mm, entered_by) values (1, 1, 1, 250, 1);
    insert into report (building_id, reading_id, marker_id, marker_mm, rise_mm, floor_mm, flood_mm,
        side, replaces)
      values (1, 1, 1, 3000, 250, 3250, 3200, 'at_or_above', null);
    update report set signed_by = 1, signed_at = now();
    insert into report (building_id, reading_id, marker_id, marker_mm, rise_mm, floor_mm, flood_mm,
        side, replaces)
      values (1, 1, 1, 2900, 250, 3150, 3200, 'below', 1);
    insert into releveling (reason, marker_ids, from_mm, to_mm, building_count, applied_by, applied_at)
      values ('x', array[1], array[3000], array[2900], 1, 1, now());
    insert into moved_floor
      values (1, 1, '12 Shore Raod', 1, 3250, 3150, 3200, 'below', 'prepared', 1, true);
    insert into marker_change (marker_id, kind, from_mm, to_mm, reason, made_by, releveling_id)
      values (1, 'corrected', 3000, 2900, 'x', 1, 1);
    insert into releveling (reason, marker_ids, to_mm) values ('x', array[1], array[3000]);
  end $$
  """

test "a register from before addresses could be corrected keeps its reports and its stamps" {
  test_db.run(main.main, database.up_to_relevelings, inserts: [rows_before_addresses], () => {
    practice = open_practice()
    expect attempt("update report set address = 'x' where id = 1")
      .contains("signed_report_is_final")

    // That release gave these stamps for those rows.
    record = practice.clerk.get("/relevelings/1")
    proposal = practice.clerk.get("/relevelings/2")
    expect record.text_at("stamp")
      == "743cd8af87d91f413753fb5a2076a31e81a1a5c7581c067c971c473a77b30297"
    expect proposal.text_at("stamp")
      == "0e3ca1035acce6e87d72448a678f548dd7d30147620d35de2eb325d336fa4bc1"

    expect redrafted(practice.correct_address(1, "12 Shore Road")) == [0, 1, 0]
    expect [1, 2].map(id => practice.clerk.get("/reports/{id}").text_at("address"))
      == ["12 Shore Raod", "12 Shore Road"]
    expect practice.reread(record).body == record.body
    expect practice.apply(proposal).text_at("code") == "preview_changed"
    expect redrafted(practice.apply(practice.reread(proposal))) == [0, 1, 0]
  })
}

// Entries 2 and 4 differ from their survivors, and the re-leveling has no line of history.
const rows_that_were_let_in: Sql = """
  insert into account (name, role) values ('ann', 'surveyor');
  insert into datum (name, name_key) values ('NGVD29', 'ngvd29');
  insert into marker (name, datum_id, height_mm, merged_into, is_retired)
    values ('a', 1, 3000, null, false), ('b', 1, 3000, 1, true),
      ('c', 1, 3000, null, true), ('d', 1, 3000, 3, false);
  insert into releveling (reason, marker_ids, to_mm, from_mm, building_count, applied_by, applied_at)
    values ('x', array[1], array[2900], array[3000], 0, 1, now())
  """

test "a register with rows that are now refused still opens, and its entries follow their survivors" {
  test_db.run(
    main.main,
    database.up_to_corrected_addresses,
    inserts: [rows_that_were_let_in],
    () => {
      practice = open_practice()
      expect [1, 2, 3, 4].map(id => practice.clerk.get("/markers/{id}").json_at("is_retired"))
        == ["false", "false", "true", "true"]
      expect practice.clerk.get("/relevelings/1").text_at("status") == "applied"
      expect practice.retire(1).status() == 200
    },
  )
}

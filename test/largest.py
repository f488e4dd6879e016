#!/usr/bin/env python3
"""Runs the built server on a marker with many signed reports, with several callers at once.

The number of buildings is the first argument, if there's one. The last part, which has many more,
enters them by psql.
"""
import sys
import threading
from concurrent.futures import ThreadPoolExecutor

from served import FLOOD_MM, MOST_BUILDINGS, issue_by_sql, run_sql, serving, timed

BUILDINGS = int(sys.argv[1]) if len(sys.argv) > 1 else 600


def run(surveyor):
    datum = surveyor.post("/datums", name="🌊" * 200)["id"]
    marker = surveyor.post("/markers", name="BM 1", datum_id=datum, height_mm=3000)["id"]
    survivor = surveyor.post("/markers", name="BM 1", datum_id=datum, height_mm=2900)["id"]

    def issue(rise):
        building = surveyor.post("/buildings", address="🏠" * 500, datum_id=datum, flood_mm=FLOOD_MM)["id"]
        surveyor.post("/readings", building_id=building, marker_id=marker, rise_mm=rise)
        [draft] = surveyor.every_item(f"/reports?building_id={building}")
        return surveyor.post(f"/reports/{draft['id']}/sign", revision=draft["revision"])

    with ThreadPoolExecutor(4) as pool, timed(f"issuing {BUILDINGS} reports"):
        signed = list(pool.map(issue, [i % 400 for i in range(BUILDINGS)]))

    with timed("correcting"):
        corrected = surveyor.post(f"/markers/{marker}/correct", height_mm=2950, reason="x" * 500)
    assert corrected["drafts"] == {"prepared": BUILDINGS, "recomputed": 0, "withdrawn": 0}
    with timed("merging"):
        merged = surveyor.post(f"/markers/{marker}/merge", into=survivor, reason="x")
    assert merged["drafts"] == {"prepared": 0, "recomputed": BUILDINGS, "withdrawn": 0}

    with timed("listing reissues"):
        assert len(surveyor.every_item("/reports?status=must_reissue")) == BUILDINGS
    with timed("listing crossings"):
        crossed = surveyor.every_item("/crossings?side=below")
    expected = [report["building_id"] for report in signed if 200 <= report["rise_mm"] < 300]
    assert [crossing["building_id"] for crossing in crossed] == sorted(expected)

    with timed("undoing"):
        undone = surveyor.post(f"/markers/{survivor}/correct", height_mm=3000, reason="x")
    assert undone["drafts"] == {"prepared": 0, "recomputed": 0, "withdrawn": BUILDINGS}
    with timed("listing reports"):
        assert surveyor.every_item("/reports?limit=200") == sorted(signed, key=lambda r: r["id"])

    # Sixteen callers measure again, and the marker is corrected several times meanwhile.
    def measure_or_correct(i):
        if i % 40 == 20:
            return surveyor.post(f"/markers/{survivor}/correct", height_mm=3000 + i, reason="x")
        return surveyor.post("/readings", building_id=signed[i]["building_id"], marker_id=survivor, rise_mm=7)

    with ThreadPoolExecutor(16) as pool, timed("racing"):
        list(pool.map(measure_or_correct, range(120)))

    height = surveyor.get(f"/markers/{survivor}")["height_mm"]
    drafts = surveyor.every_item("/reports?status=draft")
    assert [draft["marker_mm"] for draft in drafts] == [height] * BUILDINGS


def correct_while_crews_work(surveyor):
    """A correction that takes seconds succeeds, and so does each reading that's sent meanwhile."""
    datum = surveyor.post("/datums", name="NAVD88")["id"]
    marker, other = [
        surveyor.post("/markers", name="BM 2", datum_id=datum, height_mm=3000) for _ in range(2)]
    with timed(f"entering {MOST_BUILDINGS} reports"):
        issue_by_sql(marker, MOST_BUILDINGS)
    is_over = threading.Event()

    def keep_measuring(marker_id):
        while not is_over.wait(0.1):
            building = surveyor.post("/buildings", address="x", datum_id=datum, flood_mm=FLOOD_MM)["id"]
            surveyor.post("/readings", building_id=building, marker_id=marker_id, rise_mm=7)

    with ThreadPoolExecutor(4) as pool:
        crews = pool.map(keep_measuring, [marker["id"], other["id"]] * 2)
        try:
            with timed("correcting while crews work"):
                corrected = surveyor.post(f"/markers/{marker['id']}/correct", height_mm=2900, reason="x")
        finally:
            is_over.set()
        list(crews)

    assert corrected["drafts"]["prepared"] == MOST_BUILDINGS
    drafts = surveyor.every_item(f"/reports?status=draft&marker_id={marker['id']}")
    assert {draft["marker_mm"] for draft in drafts} == {2900}
    return marker


def search_after_merging(surveyor, marker):
    """A search by a merged marker finds all of its rows, about as quickly as a list of every row."""
    survivor, *others = [
        surveyor.post("/markers", name="BM 2", datum_id=marker["datum_id"], height_mm=3000)
        for _ in range(20)]
    issue_by_sql(survivor, 1000)
    for entry in others:
        surveyor.post(f"/markers/{entry['id']}/merge", into=marker["id"], reason="x")
    with timed("merging"):
        surveyor.post(f"/markers/{marker['id']}/merge", into=survivor["id"], reason="x")
    corrected = surveyor.post(f"/markers/{survivor['id']}/correct", height_mm=2900, reason="x")
    assert corrected["drafts"]["prepared"] == MOST_BUILDINGS + 1000

    for path in ["/reports?status=must_reissue", "/reports?limit=200", "/readings?limit=200"]:
        with timed(path) as listing:
            everything = surveyor.every_item(path)
        with timed(f"{path} by marker") as searching:
            found = surveyor.every_item(f"{path}&marker_id={others[0]['id']}")
        assert found == [row for row in everything if row["marker_id"] in (marker["id"], survivor["id"])]
        assert len(found) >= MOST_BUILDINGS + 1000
        assert searching.seconds < 3 * listing.seconds + 2

    history = surveyor.get(f"/markers/{others[0]['id']}/history")["items"]
    assert [line["kind"] for line in history] == ["corrected"] + ["merged"] * 20 + ["corrected"]

    # That's more entries than a statement can have values. The rules would take 40 s to check them.
    with timed("entering 70000 entries"):
        run_sql(f"""
            alter table marker disable trigger user;
            insert into marker (name, datum_id, height_mm, merged_into)
            select 'x', {marker["datum_id"]}, 2900, {survivor["id"]} from generate_series(1, 70000);
            alter table marker enable trigger user;
            analyze marker;
            """)
    assert surveyor.get(f"/markers/{marker['id']}/history")["items"] == history
    for path in ["/reports", "/readings"]:
        assert len(surveyor.get(f"{path}?marker_id={marker['id']}")["items"]) == 200


with serving() as client:
    run(client)
    search_after_merging(client, correct_while_crews_work(client))

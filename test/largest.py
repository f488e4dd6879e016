#!/usr/bin/env python3
"""Runs the built server on a marker with many signed reports, with several callers at once.

The number of buildings is the first argument, if there's one. The last part, which has many more,
enters them by psql.
"""
import sys
import threading
import time
from concurrent.futures import ThreadPoolExecutor

from served import (
    FLOOD_MM, MOST_BUILDINGS, call, every_item, issue_by_sql, local, run_sql, serving, timed)

BUILDINGS = int(sys.argv[1]) if len(sys.argv) > 1 else 600


def run(surveyor):
    def post(path, **body):
        return call(surveyor, "POST", path, body)

    def listed(label, path):
        return timed(label, lambda: every_item(surveyor, path))

    datum = post("/datums", name="🌊" * 200)["id"]
    marker = post("/markers", name="BM 1", datum_id=datum, height_mm=3000)["id"]
    survivor = post("/markers", name="BM 1", datum_id=datum, height_mm=2900)["id"]

    def issue(rise):
        building = post("/buildings", address="🏠" * 500, datum_id=datum, flood_mm=FLOOD_MM)["id"]
        post("/readings", building_id=building, marker_id=marker, rise_mm=rise)
        [draft] = every_item(surveyor, f"/reports?building_id={building}")
        return post(f"/reports/{draft['id']}/sign", revision=draft["revision"])

    with ThreadPoolExecutor(4) as pool:
        rises = [i % 400 for i in range(BUILDINGS)]
        signed = timed(f"issuing {BUILDINGS} reports", lambda: list(pool.map(issue, rises)))

    # The server may have closed this thread's connection while it was idle.
    local.connection.close()
    corrected = timed(
        "correcting", lambda: post(f"/markers/{marker}/correct", height_mm=2950, reason="x" * 500))
    assert corrected["drafts"] == {"prepared": BUILDINGS, "recomputed": 0, "withdrawn": 0}
    merged = timed("merging", lambda: post(f"/markers/{marker}/merge", into=survivor, reason="x"))
    assert merged["drafts"] == {"prepared": 0, "recomputed": BUILDINGS, "withdrawn": 0}

    assert len(listed("listing reissues", "/reports?status=must_reissue")) == BUILDINGS
    crossed = listed("listing crossings", "/crossings?side=below")
    expected = [report["building_id"] for report in signed if 200 <= report["rise_mm"] < 300]
    assert [crossing["building_id"] for crossing in crossed] == sorted(expected)

    undone = timed(
        "undoing", lambda: post(f"/markers/{survivor}/correct", height_mm=3000, reason="x"))
    assert undone["drafts"] == {"prepared": 0, "recomputed": 0, "withdrawn": BUILDINGS}
    assert listed("listing reports", "/reports?limit=200") == sorted(signed, key=lambda r: r["id"])

    # Sixteen callers measure again, and the marker is corrected several times meanwhile.
    def measure_or_correct(i):
        if i % 40 == 20:
            return post(f"/markers/{survivor}/correct", height_mm=3000 + i, reason="x")
        return post("/readings", building_id=signed[i]["building_id"], marker_id=survivor, rise_mm=7)

    with ThreadPoolExecutor(16) as pool:
        timed("racing", lambda: list(pool.map(measure_or_correct, range(120))))

    local.connection.close()
    height = call(surveyor, "GET", f"/markers/{survivor}")["height_mm"]
    drafts = every_item(surveyor, "/reports?status=draft")
    assert [draft["marker_mm"] for draft in drafts] == [height] * BUILDINGS


def correct_while_crews_work(surveyor):
    """A correction that takes seconds succeeds, and so does each reading that's sent meanwhile."""
    def post(path, **body):
        return call(surveyor, "POST", path, body)

    datum = post("/datums", name="NAVD88")["id"]
    marker, other = [post("/markers", name="BM 2", datum_id=datum, height_mm=3000) for _ in range(2)]
    timed(f"entering {MOST_BUILDINGS} reports", lambda: issue_by_sql(marker, MOST_BUILDINGS))
    is_over = threading.Event()

    def keep_measuring(marker_id):
        while not is_over.wait(0.1):
            building = post("/buildings", address="x", datum_id=datum, flood_mm=FLOOD_MM)["id"]
            post("/readings", building_id=building, marker_id=marker_id, rise_mm=7)

    local.connection.close()
    with ThreadPoolExecutor(4) as pool:
        crews = pool.map(keep_measuring, [marker["id"], other["id"]] * 2)
        try:
            corrected = timed(
                "correcting while crews work",
                lambda: post(f"/markers/{marker['id']}/correct", height_mm=2900, reason="x"))
        finally:
            is_over.set()
        list(crews)

    assert corrected["drafts"]["prepared"] == MOST_BUILDINGS
    drafts = every_item(surveyor, f"/reports?status=draft&marker_id={marker['id']}")
    assert {draft["marker_mm"] for draft in drafts} == {2900}
    return marker


def search_after_merging(surveyor, marker):
    """A search by a merged marker finds all of its rows, about as quickly as a list of every row."""
    def post(path, **body):
        return call(surveyor, "POST", path, body)

    def list_and_time(path):
        began = time.monotonic()
        return every_item(surveyor, path), time.monotonic() - began

    survivor, *others = [
        post("/markers", name="BM 2", datum_id=marker["datum_id"], height_mm=3000) for _ in range(20)]
    issue_by_sql(survivor, 1000)
    for entry in others:
        post(f"/markers/{entry['id']}/merge", into=marker["id"], reason="x")
    timed("merging", lambda: post(f"/markers/{marker['id']}/merge", into=survivor["id"], reason="x"))
    corrected = post(f"/markers/{survivor['id']}/correct", height_mm=2900, reason="x")
    assert corrected["drafts"]["prepared"] == MOST_BUILDINGS + 1000

    for path in ["/reports?status=must_reissue", "/reports?limit=200", "/readings?limit=200"]:
        everything, usual = list_and_time(path)
        found, took = list_and_time(f"{path}&marker_id={others[0]['id']}")
        print(f"{path}: {usual:.2f} s, and by marker {took:.2f} s", flush=True)
        assert found == [row for row in everything if row["marker_id"] in (marker["id"], survivor["id"])]
        assert len(found) >= MOST_BUILDINGS + 1000
        assert took < 3 * usual + 2

    history = call(surveyor, "GET", f"/markers/{others[0]['id']}/history")["items"]
    assert [line["kind"] for line in history] == ["corrected"] + ["merged"] * 20 + ["corrected"]

    # That's more entries than a statement can have values. The rules would take 40 s to check them.
    timed("entering 70000 entries", lambda: run_sql(f"""
        alter table marker disable trigger user;
        insert into marker (name, datum_id, height_mm, merged_into)
        select 'x', {marker["datum_id"]}, 2900, {survivor["id"]} from generate_series(1, 70000);
        alter table marker enable trigger user;
        analyze marker;
        """))
    local.connection.close()
    assert call(surveyor, "GET", f"/markers/{marker['id']}/history")["items"] == history
    for path in ["/reports", "/readings"]:
        assert len(call(surveyor, "GET", f"{path}?marker_id={marker['id']}")["items"]) == 200


with serving() as token:
    run(token)
    search_after_merging(token, correct_while_crews_work(token))

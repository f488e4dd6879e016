#!/usr/bin/env python3
"""Re-levels 500 markers with 20,000 signed reports on the built server, while others work."""
import threading
import time
from concurrent.futures import ThreadPoolExecutor

from served import FLOOD_MM, MOST_BUILDINGS, issue_by_sql, serving, timed

MOST_MARKERS = 500
READS = ["", "/buildings", "/buildings?crosses=false", "/buildings?report_status=superseded"]


def run(surveyor):
    datum = surveyor.post("/datums", name="NAVD88")["id"]
    lone, *town = [
        surveyor.post("/markers", name="BM", datum_id=datum, height_mm=3000) for _ in range(1 + MOST_MARKERS)]
    issue_by_sql(lone, MOST_BUILDINGS)
    issue_by_sql(town[0], MOST_BUILDINGS, spread=MOST_MARKERS)
    with timed("one correction") as correcting:
        surveyor.post(f"/markers/{lone['id']}/correct", height_mm=2900, reason="x")

    # The floors on every other marker cross, and the rest land exactly on the flood level.
    heights = [{"marker_id": m["id"], "height_mm": 2949 + m["id"] % 2} for m in town]
    proposal = surveyor.post("/relevelings", reason="🌊" * 500, markers=heights)
    assert proposal["drafts"] == {"prepared": MOST_BUILDINGS, "recomputed": 0, "withdrawn": 0}
    assert proposal["crossed"] == MOST_BUILDINGS // 2
    path = f"/relevelings/{proposal['id']}"

    def time_read(read):
        with timed(f"GET {path}{read}") as reading:
            surveyor.get(path + read)
        return reading.seconds

    # Other scripts run beside this one, so each read gets three tries.
    def check_reads():
        for read in READS:
            assert min(time_read(read) for _ in range(3)) < 2

    check_reads()
    crossing = surveyor.every_item(f"{path}/buildings?crosses=true")
    assert len(crossing) == proposal["crossed"]
    is_over = threading.Event()

    def keep_measuring():
        while not is_over.wait(0.1):
            building = surveyor.post("/buildings", address="x", datum_id=datum, flood_mm=FLOOD_MM)["id"]
            surveyor.post("/readings", building_id=building, marker_id=lone["id"], rise_mm=7)

    # A reader sees the proposal or the record, and never a mix of the two.
    def keep_reading():
        while not is_over.wait(0.5):
            read = surveyor.get(path)
            assert all(read[field] == proposal[field] for field in ["markers", "drafts", "stamp"])

    with ThreadPoolExecutor(3) as pool:
        others = [pool.submit(work) for work in [keep_measuring, keep_measuring, keep_reading]]
        try:
            time.sleep(1)
            with timed("applying") as applying:
                applied = surveyor.post(f"{path}/apply", stamp=proposal["stamp"])
        finally:
            is_over.set()
        for other in others:
            other.result()

    assert applied["status"] == "applied" and applied["drafts"] == proposal["drafts"]
    assert applying.seconds < 3 * correcting.seconds + 2

    check_reads()
    left = surveyor.every_item(f"{path}/buildings?crosses=true&report_status=must_reissue")
    assert left == [{**row, "report_status": "must_reissue"} for row in crossing]
    markers = surveyor.every_item("/markers?limit=200")[1:]
    assert [{"marker_id": m["id"], "height_mm": m["height_mm"]} for m in markers] == heights


with serving() as client:
    run(client)

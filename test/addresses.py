#!/usr/bin/env python3
"""Renumbers a street of signed reports on the built server, with the longest addresses."""
from concurrent.futures import ThreadPoolExecutor

from served import issue_by_sql, serving, timed

STREET = 100
LONGEST = "🏡" * 500


def run(surveyor):
    datum = surveyor.post("/datums", name="NAVD88")["id"]
    marker = surveyor.post("/markers", name="BM", datum_id=datum, height_mm=3000)
    issue_by_sql(marker, 1000)

    def renumber(address):
        def put(building):
            return surveyor.put(f"/buildings/{building}/address", address=address)["drafts"]

        with ThreadPoolExecutor(4) as pool, timed(f"correcting {STREET} addresses"):
            return list(pool.map(put, range(1, STREET + 1)))

    assert renumber(LONGEST) == [{"prepared": 1, "recomputed": 0, "withdrawn": 0}] * STREET
    for status, address in [("must_reissue", "x"), ("draft", LONGEST)]:
        reports = surveyor.every_item(f"/reports?status={status}")
        assert [report["address"] for report in reports] == [address] * STREET
    assert renumber("x") == [{"prepared": 0, "recomputed": 0, "withdrawn": 1}] * STREET


with serving() as client:
    run(client)

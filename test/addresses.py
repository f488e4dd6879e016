#!/usr/bin/env python3
"""Renumbers a street of signed reports on the built server, with the longest addresses."""
from concurrent.futures import ThreadPoolExecutor

from served import call, every_item, issue_by_sql, local, serving, timed

STREET = 100
LONGEST = "🏡" * 500


def run(surveyor):
    datum = call(surveyor, "POST", "/datums", {"name": "NAVD88"})["id"]
    marker = call(surveyor, "POST", "/markers", {"name": "BM", "datum_id": datum, "height_mm": 3000})
    issue_by_sql(marker, 1000)

    def renumber(address):
        def put(building):
            return call(surveyor, "PUT", f"/buildings/{building}/address", {"address": address})["drafts"]

        local.connection.close()
        with ThreadPoolExecutor(4) as pool:
            return timed(f"correcting {STREET} addresses", lambda: list(pool.map(put, range(1, STREET + 1))))

    assert renumber(LONGEST) == [{"prepared": 1, "recomputed": 0, "withdrawn": 0}] * STREET
    for status, address in [("must_reissue", "x"), ("draft", LONGEST)]:
        reports = every_item(surveyor, f"/reports?status={status}")
        assert [report["address"] for report in reports] == [address] * STREET
    assert renumber("x") == [{"prepared": 0, "recomputed": 0, "withdrawn": 1}] * STREET


with serving() as token:
    run(token)

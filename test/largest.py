#!/usr/bin/env python3
"""Runs the built server on a marker with many signed reports, with several callers at once.

The number of buildings is the first argument, if there's one.
"""
import http.client
import json
import os
import subprocess
import sys
import threading
import time
from concurrent.futures import ThreadPoolExecutor

BUILDINGS = int(sys.argv[1]) if len(sys.argv) > 1 else 600
ADMIN = "the-admin-token-for-this-script"
FLOOD_MM = 3200
local = threading.local()


def call(token, method, path, body=None):
    if not hasattr(local, "connection"):
        local.connection = http.client.HTTPConnection("127.0.0.1", int(os.environ["PORT"]))
    headers = {"authorization": f"Bearer {token}", "content-type": "application/json"}
    local.connection.request(method, path, body and json.dumps(body), headers)
    reply = local.connection.getresponse()
    text = reply.read()
    assert reply.status < 300, (method, path, reply.status, text)
    return json.loads(text)


def every_item(token, path):
    page = call(token, "GET", path)
    items = page["items"]
    while page.get("next"):
        page = call(token, "GET", f"{path}&after={page['next']}")
        items += page["items"]
    return items


def timed(label, work):
    began = time.monotonic()
    result = work()
    print(f"{label}: {time.monotonic() - began:.2f} s", flush=True)
    return result


def wait_until_up():
    for _ in range(300):
        try:
            return call(ADMIN, "GET", "/accounts")
        except ConnectionError:
            local.connection.close()
            time.sleep(0.1)
    sys.exit("the server didn't start")


def run():
    surveyor = call(ADMIN, "POST", "/accounts", {"name": "Sue", "role": "surveyor"})["token"]

    def post(path, **body):
        return call(surveyor, "POST", path, body)

    def listed(label, path):
        return timed(label, lambda: every_item(surveyor, path))

    datum = post("/datums", name="🌊" * 200)["id"]
    marker = post("/markers", name="BM 1", datum_id=datum, height_mm=3000)["id"]
    survivor = post("/markers", name="BM 1", datum_id=datum, height_mm=2900)["id"]

    def issue(rise):
        building = post("/buildings", address="🏠" * 500, datum_id=datum, flood_mm=FLOOD_MM)["id"]
        post("/readings", building_id=building, marker_id=marker, rise_mm=rise)
        [draft] = every_item(surveyor, f"/reports?building_id={building}")
        return post(f"/reports/{draft['id']}/sign", revision=draft["revision"])

    with ThreadPoolExecutor(4) as pool:
        rises = [i % 400 for i in range(BUILDINGS)]
        signed = timed(f"issuing {BUILDINGS} reports", lambda: list(pool.map(issue, rises)))

    # The server may have closed this thread's connection while it was idle.
    local.connection.close()
    corrected = timed(
        "correcting", lambda: post(f"/markers/{marker}/correct", height_mm=2950, reason="x" * 500))
    assert corrected["drafts"] == {"prepared": BUILDINGS, "recomputed": 0, "withdrawn": 0}
    merged = timed("merging", lambda: post(f"/markers/{marker}/merge", into=survivor, reason="x"))
    assert merged["drafts"] == {"prepared": 0, "recomputed": BUILDINGS, "withdrawn": 0}

    assert len(listed("listing reissues", "/reports?status=must_reissue")) == BUILDINGS
    crossed = listed("listing crossings", "/crossings?side=below")
    expected = [report["building_id"] for report in signed if 200 <= report["rise_mm"] < 300]
    assert [crossing["building_id"] for crossing in crossed] == sorted(expected)

    undone = timed(
        "undoing", lambda: post(f"/markers/{survivor}/correct", height_mm=3000, reason="x"))
    assert undone["drafts"] == {"prepared": 0, "recomputed": 0, "withdrawn": BUILDINGS}
    assert listed("listing reports", "/reports?limit=200") == sorted(signed, key=lambda r: r["id"])

    # Sixteen callers measure again, and the marker is corrected several times meanwhile.
    def measure_or_correct(i):
        if i % 40 == 20:
            return post(f"/markers/{survivor}/correct", height_mm=3000 + i, reason="x")
        return post("/readings", building_id=signed[i]["building_id"], marker_id=survivor, rise_mm=7)

    with ThreadPoolExecutor(16) as pool:
        timed("racing", lambda: list(pool.map(measure_or_correct, range(120))))

    local.connection.close()
    height = call(surveyor, "GET", f"/markers/{survivor}")["height_mm"]
    drafts = every_item(surveyor, "/reports?status=draft")
    assert [draft["marker_mm"] for draft in drafts] == [height] * BUILDINGS


with open("server.log", "w") as log:
    server = subprocess.Popen(
        [os.environ["PROGRAM"]], env={**os.environ, "ADMIN_TOKEN": ADMIN}, stdout=log, stderr=log)
    try:
        wait_until_up()
        run()
    finally:
        server.terminate()
        server.wait()

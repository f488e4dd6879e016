#!/usr/bin/env python3
"""Restores a backup of a register whose re-leveling has outlasted its marker and its history."""
import os
import subprocess

from served import run_sql, serving

READS = ["/markers", "/markers/1/history", "/relevelings/1", "/relevelings/1/buildings"]


def fill(surveyor):
    surveyor.post("/datums", name="NAVD88")
    for _ in range(3):
        surveyor.post("/markers", name="BM", datum_id=1, height_mm=3000)
    surveyor.post("/markers/2/merge", into=1, reason="x")
    surveyor.post("/markers/1/retire", reason="x")
    heights = [{"marker_id": marker, "height_mm": 2900} for marker in [1, 3]]
    proposal = surveyor.post("/relevelings", reason="x", markers=heights)
    surveyor.post("/relevelings/1/apply", stamp=proposal["stamp"])
    run_sql("delete from marker where id = 3")


def read_all(surveyor):
    return [surveyor.get(path) for path in READS]


def refusal_of(statement):
    return subprocess.run(
        ["psql", "--command", statement, os.environ["DATABASE_URL"]], capture_output=True, text=True).stderr


with serving() as client:
    fill(client)
    before = read_all(client)

# The backup drops each table before it makes it again.
run_sql(subprocess.check_output(["pg_dump", "--clean", os.environ["DATABASE_URL"]], text=True))

with serving() as client:
    assert read_all(client) == before

assert "merged_entry_retires_with_survivor" in refusal_of("update marker set is_retired = false where id = 2")
assert "new_releveling_corrects_every_marker" in refusal_of("""
    insert into releveling (reason, marker_ids, to_mm, from_mm, building_count, applied_by, applied_at)
    values ('x', '{1}', '{2800}', '{2900}', 0, 1, now())""")

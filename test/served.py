"""What the scripts share to run the built server, call it and fill its database."""
import contextlib
import http.client
import json
import os
import subprocess
import sys
import threading
import time
import types

MOST_BUILDINGS = 20_000
ADMIN = "the-admin-token-for-this-script"
FLOOD_MM = 3200
LONGEST_IDLE_S = 1
local = threading.local()


def connection():
    """Returns this thread's connection, which opens again by itself once it's closed."""
    if not hasattr(local, "connection"):
        local.connection = http.client.HTTPConnection("127.0.0.1", int(os.environ["PORT"]))
    elif time.monotonic() - local.last_used > LONGEST_IDLE_S:
        # The server may have closed its end while this one was idle.
        local.connection.close()
    local.last_used = time.monotonic()
    return local.connection


class Client:
    """Calls the server with one token, from any thread. Each call has to succeed."""

    def __init__(self, token):
        self.headers = {"authorization": f"Bearer {token}", "content-type": "application/json"}

    def call(self, method, path, body=None):
        line = connection()
        try:
            line.request(method, path, body and json.dumps(body), self.headers)
            reply = line.getresponse()
            text = reply.read()
        except ConnectionError:
            line.close()
            raise
        assert reply.status < 300, (method, path, reply.status, text)
        return json.loads(text)

    def get(self, path):
        return self.call("GET", path)

    def post(self, path, **body):
        return self.call("POST", path, body)

    def put(self, path, **body):
        return self.call("PUT", path, body)

    def every_item(self, path):
        page = self.get(path)
        items = page["items"]
        while page.get("next"):
            page = self.get(f"{path}&after={page['next']}")
            items += page["items"]
        return items


@contextlib.contextmanager
def timed(label):
    """Prints how long its block took, and leaves that in the `seconds` of what it gives."""
    timing = types.SimpleNamespace()
    began = time.monotonic()
    yield timing
    timing.seconds = time.monotonic() - began
    print(f"{label}: {timing.seconds:.2f} s", flush=True)


def wait_until_up():
    for _ in range(300):
        try:
            return Client(ADMIN).get("/accounts")
        except ConnectionError:
            time.sleep(0.1)
    sys.exit("the server didn't start")


def run_sql(statements):
    subprocess.run(
        ["psql", "--quiet", "--set=ON_ERROR_STOP=1", os.environ["DATABASE_URL"]],
        input=statements, text=True, check=True)


def issue_by_sql(marker, count, spread=1):
    """Adds buildings with a signed report each, which would take minutes over HTTP.

    They're spread over that many markers, whose ids follow this one's.
    """
    batch = f"""
        with built as (
          insert into building (address, datum_id, flood_mm)
          select 'x', {marker["datum_id"]}, {FLOOD_MM} from generate_series(1, 1000) returning *),
        measured as (
          insert into reading (building_id, marker_id, datum_id, rise_mm, entered_by)
          select id, {marker["id"]} + id % {spread}, datum_id, 250, 1 from built returning *)
        insert into report (building_id, reading_id, marker_id, marker_mm, rise_mm, floor_mm, flood_mm, side,
          address)
        select building_id, id, marker_id, 3000, 250, 3250, {FLOOD_MM}, 'at_or_above', 'x' from measured;
        analyze building, reading, report;
        """
    sign = f"""
        update report set signed_by = 1, signed_at = now()
        where marker_id between {marker["id"]} and {marker["id"] + spread - 1};
        """
    run_sql(batch * (count // 1000) + sign)


@contextlib.contextmanager
def serving():
    """Runs the server, and gives a surveyor's client."""
    with open("server.log", "w") as log:
        server = subprocess.Popen(
            [os.environ["PROGRAM"]], env={**os.environ, "ADMIN_TOKEN": ADMIN}, stdout=log, stderr=log)
        try:
            wait_until_up()
            yield Client(Client(ADMIN).post("/accounts", name="Sue", role="surveyor")["token"])
        finally:
            server.terminate()
            server.wait()

#!/usr/bin/env python3
"""Checks that holds on 100,000 of a million files at most double the time of a list or a recount.

It takes some minutes, so the gate doesn't run it. After `stet build`:

    DATA=$(mktemp -d) kit/bin/with-database slow/many_holds.py tmp/main
"""
import datetime
import json
import os
import subprocess
import sys
import time
import urllib.request
from concurrent.futures import ThreadPoolExecutor

TOKEN = "the-admin-token-of-this-script"
PORT = os.environ.get("PORT", "8080")
SERIES = 50
AGENCIES = 10
FILES_PER_AGENCY = 100_000
SCHEDULE = {"trigger": "closure", "years": 7, "months": 0, "action": "destroy"}
TODAY = datetime.date.today()


def call(path, body=None):
    data = json.dumps(body) if isinstance(body, dict) else body
    request = urllib.request.Request(
        f"http://127.0.0.1:{PORT}{path}",
        data=data and data.encode(),
        headers={"Authorization": f"Bearer {TOKEN}"},
    )
    with urllib.request.urlopen(request, timeout=300) as reply:
        text = reply.read().decode("utf-8-sig")
        return json.loads(text) if "json" in reply.headers.get("content-type", "") else text


def fill():
    for series in range(SERIES):
        call("/series", {"code": f"S{series}", "title": "Invoices", "schedule": SCHEDULE})

    first_day = datetime.date(TODAY.year - 8, 1, 1)
    for agency in range(AGENCIES):
        rows = "".join(
            f"F{n},S{n % SERIES},A{agency},{first_day + datetime.timedelta(n % 2900)}\n"
            for n in range(agency * FILES_PER_AGENCY, (agency + 1) * FILES_PER_AGENCY)
        )
        call("/imports", f"reference,series,agency,closure\n{rows}")


def hold_files(ids):
    with ThreadPoolExecutor(4) as pool:
        list(pool.map(lambda id: call("/holds", {"file_id": id, "reason": "Suit"}), ids))


def forget_counts():
    for series_id in range(1, SERIES + 1):
        call(f"/series/{series_id}/revisions", {"schedule": SCHEDULE, "retroactive": True})


def seconds_for(path):
    forget_counts()
    began = time.monotonic()
    call(path)
    return time.monotonic() - began


def measure():
    time.sleep(60)  # Postgres updates its statistics meanwhile.
    month = (TODAY + datetime.timedelta(60)).isoformat()[:7]
    paths = [f"/due.csv?month={month}", "/due?agency=A9", "/forecast?months=3"]
    return {path: min(seconds_for(path) for _ in range(2)) for path in paths}


def check():
    fill()
    unheld = measure()

    # Postgres plans for a few holds in another way than for many.
    held = 0
    for wanted in (200, FILES_PER_AGENCY):
        hold_files(range(held + 1, wanted + 1))
        held = wanted
        times = measure()
        for path, took in times.items():
            print(f"{path}: {unheld[path]:.1f} s, and {took:.1f} s with {held} holds", flush=True)
        assert all(took <= 2 * unheld[path] for path, took in times.items())

        total = call("/forecast?months=3")["total"]
        assert (total["held"], total["files"]) == (held, AGENCIES * FILES_PER_AGENCY)
    assert call("/due?agency=A0") == {"items": []}


def wait_until_up():
    for _ in range(600):
        try:
            return call("/healthz")
        except OSError:
            time.sleep(0.1)
    raise SystemExit("the server didn't start")


def main():
    server = subprocess.Popen([sys.argv[1]], env={**os.environ, "PORT": PORT, "ADMIN_TOKEN": TOKEN})
    try:
        wait_until_up()
        check()
    finally:
        server.terminate()
        server.wait()


main()

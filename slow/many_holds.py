#!/usr/bin/env python3
"""Checks that holds on 100,000 of a million files at most double the time of a list or a recount.

It takes some minutes, so the gate doesn't run it. After `stet build`:

    DATA=$(mktemp -d) kit/bin/with-database slow/many_holds.py tmp/main
"""
import datetime
import pathlib
import sys
import time
from concurrent.futures import ThreadPoolExecutor

sys.path.append(str(pathlib.Path(__file__).resolve().parents[1] / "test"))
from harness import running

SERIES = 50
AGENCIES = 10
FILES_PER_AGENCY = 100_000
SCHEDULE = {"trigger": "closure", "years": 7, "months": 0, "action": "destroy"}
TODAY = datetime.date.today()


def fill(server):
    for series in range(SERIES):
        server.post("/series", {"code": f"S{series}", "title": "Invoices", "schedule": SCHEDULE})

    first_day = datetime.date(TODAY.year - 8, 1, 1)
    for agency in range(AGENCIES):
        rows = "".join(
            f"F{n},S{n % SERIES},A{agency},{first_day + datetime.timedelta(n % 2900)}\n"
            for n in range(agency * FILES_PER_AGENCY, (agency + 1) * FILES_PER_AGENCY)
        )
        server.post("/imports", f"reference,series,agency,closure\n{rows}")


def hold_files(server, ids):
    with ThreadPoolExecutor(4) as pool:
        list(pool.map(lambda id: server.post("/holds", {"file_id": id, "reason": "Suit"}), ids))


def forget_counts(server):
    for series_id in range(1, SERIES + 1):
        server.post(f"/series/{series_id}/revisions", {"schedule": SCHEDULE, "retroactive": True})


def seconds_for(server, path):
    forget_counts(server)
    began = time.monotonic()
    server.get(path)
    return time.monotonic() - began


def measure(server):
    time.sleep(60)  # Postgres updates its statistics meanwhile.
    month = (TODAY + datetime.timedelta(60)).isoformat()[:7]
    paths = [f"/due.csv?month={month}", "/due?agency=A9", "/forecast?months=3"]
    return {path: min(seconds_for(server, path) for _ in range(2)) for path in paths}


def check(server):
    fill(server)
    unheld = measure(server)

    # Postgres plans for a few holds in another way than for many.
    held = 0
    for wanted in (200, FILES_PER_AGENCY):
        hold_files(server, range(held + 1, wanted + 1))
        held = wanted
        times = measure(server)
        for path, took in times.items():
            print(f"{path}: {unheld[path]:.1f} s, and {took:.1f} s with {held} holds", flush=True)
        assert all(took <= 2 * unheld[path] for path, took in times.items())

        total = server.get("/forecast?months=3")["total"]
        assert (total["held"], total["files"]) == (held, AGENCIES * FILES_PER_AGENCY)
    assert server.get("/due?agency=A0") == {"items": []}


def main():
    with running(program=sys.argv[1]) as server:
        check(server)


main()

#!/usr/bin/env python3
"""Checks that the built server goes on answering others while it works through a costly filter."""
import time
import urllib.parse
from concurrent.futures import ThreadPoolExecutor

from harness import running

SERIES = 50
AGENCIES = 50

# This is false, and takes about 15 ms each time that it's tried.
COSTLY = f"'{'a' * 6000}' like '%{'a' * 3000}b'"


def seconds_for(server, path):
    began = time.monotonic()
    server.get(path)
    return time.monotonic() - began


def expect_others_answered(server, path):
    with ThreadPoolExecutor(1) as pool:
        costly = pool.submit(seconds_for, server, path)
        longest = 0
        while not costly.done():
            longest = max(longest, seconds_for(server, "/healthz"))
            time.sleep(0.01)

    # The limit is a share of the request's own time, so that it suits a machine of any speed.
    took = costly.result()
    assert longest < took / 3, f"a request waited for {longest:.2f} s of another's {took:.2f} s"


def check(server):
    schedule = {"trigger": "closure", "years": 1, "months": 0, "action": "review"}
    for series in range(SERIES):
        server.post("/series", {"code": f"S{series}", "title": "Papers", "schedule": schedule})

    rows = "".join(f"F{n},S0,Agency {n},2001-01-01\n" for n in range(AGENCIES))
    server.post("/imports", f"reference,series,agency,closure\n{rows}")

    # Each series is ruled out, is ruled in, or depends on its files.
    for name in ("forecast", "forecast.csv", "due", "due.csv"):
        for condition in (COSTLY, f"not {COSTLY}", f"{COSTLY} or agency = 'Agency 1'"):
            expect_others_answered(server, f"/{name}?filter={urllib.parse.quote(condition)}")


def main():
    # With more cores, another could answer while the costly request kept its own.
    with running(one_core=True) as server:
        check(server)


main()

#!/usr/bin/env python3
"""Checks that the built server goes on answering others while it works through a costly filter."""
import json
import os
import subprocess
import time
import urllib.parse
import urllib.request
from concurrent.futures import ThreadPoolExecutor

TOKEN = "the-admin-token-of-this-script"
SERIES = 50
AGENCIES = 50

# This is false, and takes about 15 ms each time that it's tried.
COSTLY = f"'{'a' * 6000}' like '%{'a' * 3000}b'"


def call(path, body=None):
    request = urllib.request.Request(
        os.environ["URL"] + path,
        data=body and body.encode(),
        headers={"Authorization": f"Bearer {TOKEN}"},
    )
    with urllib.request.urlopen(request, timeout=300) as reply:
        return reply.read()


def seconds_for(path):
    began = time.monotonic()
    call(path)
    return time.monotonic() - began


def expect_others_answered(path):
    with ThreadPoolExecutor(1) as pool:
        costly = pool.submit(seconds_for, path)
        longest = 0
        while not costly.done():
            longest = max(longest, seconds_for("/healthz"))
            time.sleep(0.01)

    # The limit is a share of the request's own time, so that it suits a machine of any speed.
    took = costly.result()
    assert longest < took / 3, f"a request waited for {longest:.2f} s of another's {took:.2f} s"


def check():
    schedule = {"trigger": "closure", "years": 1, "months": 0, "action": "review"}
    for series in range(SERIES):
        call("/series", json.dumps({"code": f"S{series}", "title": "Papers", "schedule": schedule}))

    rows = "".join(f"F{n},S0,Agency {n},2001-01-01\n" for n in range(AGENCIES))
    call("/imports", f"reference,series,agency,closure\n{rows}")

    # Each series is ruled out, is ruled in, or depends on its files.
    for name in ("forecast", "forecast.csv", "due", "due.csv"):
        for condition in (COSTLY, f"not {COSTLY}", f"{COSTLY} or agency = 'Agency 1'"):
            expect_others_answered(f"/{name}?filter={urllib.parse.quote(condition)}")


def wait_until_up():
    for _ in range(600):
        try:
            return call("/healthz")
        except OSError:
            time.sleep(0.1)
    raise SystemExit("the server didn't start")


def use_one_core():
    os.sched_setaffinity(0, [min(os.sched_getaffinity(0))])


def main():
    settings = {**os.environ, "ADMIN_TOKEN": TOKEN}
    server = subprocess.Popen([os.environ["PROGRAM"]], env=settings, preexec_fn=use_one_core)
    try:
        wait_until_up()
        check()
    finally:
        server.terminate()
        server.wait()


main()

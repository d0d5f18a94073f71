#!/usr/bin/env python3
"""Runs two copies of the built server on one database, with the largest import that's allowed.

While imports, revisions, holds and forecasts race, every forecast has to add up. Afterward both
copies have to agree with a recount that's made here. SHEETS and SERIES make the archive larger.
"""
import calendar
import csv
import datetime
import io
import json
import os
import random
import subprocess
import time
import urllib.error
import urllib.request
from concurrent.futures import ThreadPoolExecutor

TOKEN = "the-admin-token-of-this-script"
PORTS = [int(os.environ["PORT"]), int(os.environ["PORT"]) + 1]
SHEETS = int(os.environ.get("SHEETS", 1))
SERIES = int(os.environ.get("SERIES", 50))
MAX_ROWS = 100_000
MAX_MONTHS = 600


def call(copy, method, path, body=None):
    is_json = isinstance(body, dict)
    request = urllib.request.Request(
        f"http://127.0.0.1:{PORTS[copy]}{path}",
        data=(json.dumps(body) if is_json else body or "").encode() or None,
        method=method,
        headers={
            "Authorization": f"Bearer {TOKEN}",
            "Content-Type": "application/json" if is_json else "text/csv",
        },
    )
    with urllib.request.urlopen(request, timeout=300) as reply:
        text = reply.read().decode("utf-8-sig")
        return json.loads(text) if "json" in reply.headers.get("content-type", "") else text


def timed(what, action):
    began = time.monotonic()
    result = action()
    print(f"{what}: {time.monotonic() - began:.2f} s", flush=True)
    return result


def wait_until_up(copy):
    for _ in range(600):
        try:
            return call(copy, "GET", "/healthz")
        except OSError:
            time.sleep(0.1)
    raise SystemExit("the server didn't start")


def schedule(months):
    return {"trigger": "closure", "years": months // 12, "months": months % 12, "action": "review"}


def sheet_of(files):
    rows = (f"{ref},S{series},{agency},{closed or ''}\n" for ref, series, agency, closed in files)
    return "reference,series,agency,closure\n" + "".join(rows)


def due_date(closed, months):
    year, month = divmod(closed.year * 12 + closed.month - 1 + months, 12)
    return datetime.date(year, month + 1, min(closed.day, calendar.monthrange(year, month + 1)[1]))


def recount(files, periods, held, months):
    """Returns each series' counts: one for each month, then held, beyond the horizon and all."""
    places = {month: at for at, month in enumerate(months)}
    lines = {f"S{series}": [0] * (len(months) + 3) for series in periods}
    for _, series, _, closed in files:
        month = closed and due_date(closed, periods[series]).isoformat()[:7]
        place = places.get(max(month, months[0]), -2) if month else -2
        lines[f"S{series}"][-3 if series in held else place] += 1
        lines[f"S{series}"][-1] += 1
    return lines


def forecast(copy, months=36):
    reply = call(copy, "GET", f"/forecast?months={months}")
    lines = {
        line["series"]["code"]: line["due"] + [line["held"], line["beyond_horizon"], line["files"]]
        for line in reply["lines"]
    }
    assert all(sum(line[:-1]) == line[-1] for line in lines.values())
    return reply["months"], lines


def check():
    rng = random.Random(1)
    periods, held = {}, set()
    for series in range(1, SERIES + 1):
        periods[series] = rng.randrange(480)
        body = {"code": f"S{series}", "title": "Papers", "schedule": schedule(periods[series])}
        assert call(0, "POST", "/series", body)["id"] == series

    def random_file(n):
        closed = datetime.date.today() - datetime.timedelta(rng.randrange(15_000))
        series = rng.choice([1, rng.randint(1, SERIES)])
        return f"F{n}", series, f"Agency {n % 20}", closed if n % 9 else None

    files = [random_file(n) for n in range(SHEETS * MAX_ROWS)]
    sheets = [sheet_of(files[at:at + MAX_ROWS]) for at in range(0, len(files), MAX_ROWS)]
    try:
        call(0, "POST", "/imports", sheets[0] + "one too many,S1,Water,\n")
        raise SystemExit("a sheet over the limit was accepted")
    except urllib.error.HTTPError as refusal:
        assert refusal.code == 413

    def import_all():
        for sheet in sheets:
            assert timed("import", lambda: call(0, "POST", "/imports", sheet))["added"] == MAX_ROWS

    # Each manager changes a series of their own, so the outcome doesn't depend on the order.
    def manage(series, importing):
        turn = 0
        while turn < 3 or not importing.done():
            turn += 1
            hold = call(turn % 2, "POST", "/holds", {"series_id": series, "reason": "Suit"})
            line = forecast(1 - turn % 2)[1][f"S{series}"]
            assert line[-3] == line[-1], "the other copy counted a held file as due"
            periods[series] = turn % 480
            body = {"schedule": schedule(periods[series]), "retroactive": True}
            call(turn % 2, "POST", f"/series/{series}/revisions", body)
            call(1 - turn % 2, "DELETE", f"/holds/{hold['id']}")

    with ThreadPoolExecutor(4) as pool:
        importing = pool.submit(import_all)
        for work in [importing] + [pool.submit(manage, series, importing) for series in (1, 2, 3)]:
            work.result()

    assert timed("import again", lambda: call(1, "POST", "/imports", sheets[0]))["added"] == 0
    call(0, "POST", "/holds", {"series_id": 2, "reason": "Suit"})
    held.add(2)
    for copy in (0, 1):
        timed("forecast, recounted", lambda: forecast(copy))
        timed("forecast, stored", lambda: forecast(copy))
        months, lines = forecast(copy, MAX_MONTHS)
        assert lines == recount(files, periods, held, months)

    text = timed("spreadsheet", lambda: call(0, "GET", f"/forecast.csv?months={MAX_MONTHS}"))
    rows = list(csv.reader(io.StringIO(text)))[1:-1]
    assert {row[0]: [int(cell) for cell in row[2:-2]] for row in rows} == lines


def main():
    servers = []
    try:
        for copy, port in enumerate(PORTS):
            settings = {**os.environ, "PORT": str(port), "ADMIN_TOKEN": TOKEN}
            servers.append(subprocess.Popen([os.environ["PROGRAM"]], env=settings))
            wait_until_up(copy)
        check()
    finally:
        for server in servers:
            server.terminate()
            server.wait()


main()

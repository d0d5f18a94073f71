#!/usr/bin/env python3
"""Runs two copies of the built server on one database, with the largest import that's allowed.

While imports, revisions, holds and forecasts race, every forecast has to add up. Afterward both
copies have to agree with a recount that's made here, and so do the due lists. SHEETS and SERIES
make the archive larger.
"""
import calendar
import csv
import datetime
import io
import os
import random
import time
import urllib.error
from collections import Counter
from concurrent.futures import ThreadPoolExecutor

from harness import MAX_ROWS, running, timed

SHEETS = int(os.environ.get("SHEETS", 1))
SERIES = int(os.environ.get("SERIES", 50))
MAX_MONTHS = 600
FIGURES = ["held", "beyond_horizon", "files", "overdue", "awaiting_trigger"]


def schedule(months):
    return {"trigger": "closure", "years": months // 12, "months": months % 12, "action": "review"}


def sheet_of(files):
    rows = (f"{ref},S{series},{agency},{closed or ''}\n" for ref, series, agency, closed in files)
    return "reference,series,agency,closure\n" + "".join(rows)


def due_date(closed, months):
    year, month = divmod(closed.year * 12 + closed.month - 1 + months, 12)
    return datetime.date(year, month + 1, min(closed.day, calendar.monthrange(year, month + 1)[1]))


def recount(files, periods, held_series, held_files, months):
    """Returns each series' counts: one for each month, and then one for each of FIGURES."""
    lines = {f"S{series}": Counter() for series in periods}
    for reference, series, _, closed in files:
        line = lines[f"S{series}"]
        line["files"] += 1
        if series in held_series or reference in held_files:
            line["held"] += 1
        elif not closed:
            line.update(["awaiting_trigger", "beyond_horizon"])
        elif (month := due_date(closed, periods[series]).isoformat()[:7]) < months[0]:
            line.update(["overdue", months[0]])
        else:
            line[month if month <= months[-1] else "beyond_horizon"] += 1
    return {code: [line[column] for column in months + FIGURES] for code, line in lines.items()}


def figures_of(line):
    return line["due"] + [line[figure] for figure in FIGURES]


def forecast(server, months=36, query=""):
    """Returns the forecast's months, and each series' line."""
    reply = server.get(f"/forecast?months={months}&{query}")
    lines = reply["lines"]
    for line in lines:
        assert sum(line["due"]) + line["held"] + line["beyond_horizon"] == line["files"]
    assert figures_of(reply["total"]) == [sum(column) for column in zip(*map(figures_of, lines))]
    assert reply["total"]["files"] % MAX_ROWS == 0 or query, "a forecast saw part of an import"
    return reply["months"], {line["series"]["code"]: line for line in lines}


def check(copies):
    rng = random.Random(1)
    periods = {}
    for series in range(1, SERIES + 1):
        periods[series] = rng.randrange(480)
        body = {"code": f"S{series}", "title": "Papers", "schedule": schedule(periods[series])}
        assert copies[0].post("/series", body)["id"] == series

    def random_file(n):
        closed = datetime.date.today() - datetime.timedelta(rng.randrange(15_000))
        series = rng.choice([1, rng.randint(1, SERIES)])
        return f"F{n}", series, f"Agency {n % 20}", closed if n % 9 else None

    files = [random_file(n) for n in range(SHEETS * MAX_ROWS)]
    sheets = [sheet_of(files[at:at + MAX_ROWS]) for at in range(0, len(files), MAX_ROWS)]
    try:
        copies[0].post("/imports", sheets[0] + "one too many,S1,Water,\n")
        raise SystemExit("a sheet over the limit was accepted")
    except urllib.error.HTTPError as refusal:
        assert refusal.code == 413

    def import_all():
        for sheet in sheets:
            assert timed("import", lambda: copies[0].post("/imports", sheet))["added"] == MAX_ROWS

    # Each manager changes a series of their own, so the outcome doesn't depend on the order.
    def manage(series, importing):
        turn = 0
        while turn < 3 or not importing.done():
            turn += 1
            hold = copies[turn % 2].post("/holds", {"series_id": series, "reason": "Suit"})
            line = forecast(copies[1 - turn % 2])[1][f"S{series}"]
            assert line["held"] == line["files"], "the other copy counted a held file as due"
            periods[series] = turn % 480
            body = {"schedule": schedule(periods[series]), "retroactive": True}
            copies[turn % 2].post(f"/series/{series}/revisions", body)
            copies[1 - turn % 2].delete(f"/holds/{hold['id']}")

    with ThreadPoolExecutor(4) as pool:
        importing = pool.submit(import_all)
        for work in [importing] + [pool.submit(manage, series, importing) for series in (1, 2, 3)]:
            work.result()

    assert timed("import again", lambda: copies[1].post("/imports", sheets[0]))["added"] == 0
    copies[0].post("/holds", {"series_id": 2, "reason": "Suit"})
    held_files = {f"F{n}" for n in rng.sample(range(len(files)), 20)}
    for reference in held_files:
        file_id = copies[0].get(f"/files?reference={reference}")["items"][0]["id"]
        copies[1].post("/holds", {"file_id": file_id, "reason": "Suit"})

    of_one_agency = [file for file in files if file[2] == "Agency 7"]
    for server in copies:
        timed("forecast, recounted", lambda: forecast(server))
        timed("forecast, stored", lambda: forecast(server))
        for query, chosen in (("agency=Agency+7", of_one_agency), ("", files)):
            months, lines = forecast(server, MAX_MONTHS, query)
            expected = recount(chosen, periods, {2}, held_files, months)
            expected = {code: line for code, line in expected.items() if any(line) or not query}
            assert {code: figures_of(line) for code, line in lines.items()} == expected

    text = timed("spreadsheet", lambda: copies[0].get(f"/forecast.csv?months={MAX_MONTHS}"))
    rows = list(csv.reader(io.StringIO(text)))[1:-1]
    assert {row[0]: [int(cell) for cell in row[2:]] for row in rows} == expected

    for at in (0, 1, MAX_MONTHS // 4):
        text = timed("due list", lambda: copies[1].get(f"/due.csv?month={months[at]}"))
        listed = Counter(row["Series"] for row in csv.DictReader(io.StringIO(text)))
        assert listed == {code: line[at] for code, line in expected.items() if line[at]}

    hold_while_destroying(copies)
    hold_series_while_destroying(copies, sheets[0])


def status(server, path, body):
    try:
        server.post(path, body)
        return 201
    except urllib.error.HTTPError as refusal:
        return refusal.code


def destroy(server, file):
    body = {"file_ids": [file["id"]], "outcome": "destroyed", "note": "Done"}
    return status(server, "/outcomes", body)


def overdue_files(server):
    today = datetime.date.today().isoformat()
    items = server.get("/due?limit=100")["items"]
    files = [item["file"] for item in items if item["due_on"] < today]
    assert files
    return files


def hold_while_destroying(copies):
    """Sends a hold to one copy as the other is told to destroy its file, and only one may win."""
    with ThreadPoolExecutor(2) as pool:
        for file in overdue_files(copies[0]):
            hold = {"file_id": file["id"], "reason": "Suit"}
            destroyed = pool.submit(destroy, copies[0], file)
            held = pool.submit(status, copies[1], "/holds", hold)
            assert (destroyed.result(), held.result()) in [(201, 404), (409, 201)]


def hold_series_while_destroying(copies, sheet):
    """A hold on the series either stops the destruction, or isn't dated before it."""
    with ThreadPoolExecutor(2) as pool:
        def race(file, head_start):
            destroyed = pool.submit(destroy, copies[0], file)
            time.sleep(head_start)
            hold = copies[1].post("/holds", {"series_id": file["series_id"], "reason": "Suit"})
            if destroyed.result() != 409:
                [entry] = copies[0].get(f"/outcomes?reference={file['reference']}")["items"]
                moment = datetime.datetime.fromisoformat
                assert moment(hold["placed_at"]) >= moment(entry["recorded_at"])
            copies[1].delete(f"/holds/{hold['id']}")

        first, *others = overdue_files(copies[0])
        importing = pool.submit(copies[0].post, "/imports", sheet)
        time.sleep(0.2)
        race(first, head_start=0.1)
        importing.result()
        for file in others:
            race(file, head_start=0)


def main():
    with running(copy=0) as first, running(copy=1) as second:
        check([first, second])


main()

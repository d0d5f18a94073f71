#!/usr/bin/env python3
"""Works through 100,000 overdue files on the built server, and then sends the largest outcome."""
import csv
import io
import os

from harness import MAX_ROWS, running, timed

FILES = int(os.environ.get("FILES", 100_000))
MAX_IDS = 1000
SCHEDULE = {"trigger": "closure", "years": 7, "months": 0, "action": "destroy"}


def pages(server, path):
    page = server.get(path)
    yield page["items"]
    while page.get("next"):
        page = server.get(f"{path}&after={page['next']}")
        yield page["items"]


def due_rows(server):
    text = timed("spreadsheet", lambda: server.get("/due.csv"))
    return list(csv.reader(io.StringIO(text)))[1:]


def destroy_page_by_page(server):
    """Returns the ids in the order in which they were sent."""
    sent = []
    for items in pages(server, f"/due?limit={MAX_IDS}"):
        ids = [item["file"]["id"] for item in reversed(items)]
        body = {"file_ids": ids, "outcome": "destroyed", "note": "Certificate 12"}
        body["done_on"] = "2008-01-31"
        assert server.post("/outcomes", body) == {"recorded": MAX_IDS}
        sent += ids
    return sent


def check_many_files(server):
    server.post("/series", {"code": "FIN", "title": "Invoices", "schedule": SCHEDULE})
    rows = [f"F{n},FIN,Agency {n % 20},2001-01-31\n" for n in range(FILES)]
    sheets = [
        "reference,series,agency,closure\n" + "".join(rows[at:at + MAX_ROWS])
        for at in range(0, FILES, MAX_ROWS)
    ]
    for sheet in sheets:
        timed("import", lambda: server.post("/imports", sheet))

    listed = due_rows(server)
    assert [row[1:] for row in listed] == [
        [f"F{n}", "FIN", f"Agency {n % 20}", "2008-01-31", "destroy"] for n in range(FILES)
    ]
    assert timed("empty list", lambda: server.get("/due?action=review")) == {"items": []}

    sent = timed("destroy them all", lambda: destroy_page_by_page(server))
    assert sorted(sent) == [int(row[0]) for row in listed]
    entries = (entry for items in pages(server, "/outcomes?limit=1000") for entry in items)
    shown = timed("register", lambda: [(entry["file_id"], entry["done_on"]) for entry in entries])
    assert shown == [(file_id, "2008-01-31") for file_id in sent]
    assert timed("import again", lambda: server.post("/imports", sheets[0]))["skipped"] == MAX_ROWS
    assert server.get("/forecast")["total"]["files"] == 0


def check_largest_outcome(server):
    """Each file has a series of its own, and every text is as long as it may be."""
    names = [f"N{n}".ljust(200, "\U0001f4a7") for n in range(MAX_IDS)]
    for name in names:
        server.post("/series", {"code": name, "title": "Papers", "schedule": SCHEDULE})
    triggers = ["closure"] + [f"event_{n}".ljust(50, "x") for n in range(31)]
    rows = "".join(f"{name},{name},{name}{',2001-01-31' * 32}\n" for name in names)
    server.post("/imports", f"reference,series,agency,{','.join(triggers)}\n{rows}")

    assert [row[1] for row in due_rows(server)] == names
    page = timed("largest page", lambda: server.get("/due"))
    ids = [item["file"]["id"] for item in page["items"]]
    note = "\U0001f4a7" * 2000
    body = {"file_ids": ids, "outcome": "kept", "note": note, "until": "8999-12-31"}
    body["done_on"] = "0001-01-01"
    assert timed("largest outcome", lambda: server.post("/outcomes", body)) == {"recorded": MAX_IDS}
    assert server.get("/due") == {"items": []}

    *_, last = timed("register", lambda: list(pages(server, "/outcomes?limit=1000")))
    assert [(entry["series"], entry["note"]) for entry in last] == [(name, note) for name in names]
    assert {entry["done_on"] for entry in last} == {"0001-01-01"}


def main():
    with running() as server:
        check_many_files(server)
        check_largest_outcome(server)


main()

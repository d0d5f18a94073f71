#!/usr/bin/env python3
"""Works through 100,000 overdue files on the built server, and then sends the largest outcome."""
import csv
import io
import json
import os
import subprocess
import time
import urllib.request

TOKEN = "the-admin-token-of-this-script"
FILES = int(os.environ.get("FILES", 100_000))
MAX_ROWS = 100_000
MAX_IDS = 1000
SCHEDULE = {"trigger": "closure", "years": 7, "months": 0, "action": "destroy"}


def call(path, body=None):
    data = json.dumps(body) if isinstance(body, dict) else body
    request = urllib.request.Request(
        os.environ["URL"] + path,
        data=data and data.encode(),
        headers={"Authorization": f"Bearer {TOKEN}"},
    )
    with urllib.request.urlopen(request, timeout=300) as reply:
        text = reply.read().decode("utf-8-sig")
        return json.loads(text) if "json" in reply.headers.get("content-type", "") else text


def timed(what, action):
    began = time.monotonic()
    result = action()
    print(f"{what}: {time.monotonic() - began:.2f} s", flush=True)
    return result


def pages(path):
    page = call(path)
    yield page["items"]
    while page.get("next"):
        page = call(f"{path}&after={page['next']}")
        yield page["items"]


def due_rows():
    return list(csv.reader(io.StringIO(timed("spreadsheet", lambda: call("/due.csv")))))[1:]


def destroy_page_by_page():
    """Returns the ids in the order in which they were sent."""
    sent = []
    for items in pages(f"/due?limit={MAX_IDS}"):
        ids = [item["file"]["id"] for item in reversed(items)]
        body = {"file_ids": ids, "outcome": "destroyed", "note": "Certificate 12"}
        body["done_on"] = "2008-01-31"
        assert call("/outcomes", body) == {"recorded": MAX_IDS}
        sent += ids
    return sent


def check_many_files():
    call("/series", {"code": "FIN", "title": "Invoices", "schedule": SCHEDULE})
    rows = [f"F{n},FIN,Agency {n % 20},2001-01-31\n" for n in range(FILES)]
    sheets = [
        "reference,series,agency,closure\n" + "".join(rows[at:at + MAX_ROWS])
        for at in range(0, FILES, MAX_ROWS)
    ]
    for sheet in sheets:
        timed("import", lambda: call("/imports", sheet))

    listed = due_rows()
    assert [row[1:] for row in listed] == [
        [f"F{n}", "FIN", f"Agency {n % 20}", "2008-01-31", "destroy"] for n in range(FILES)
    ]
    assert timed("empty list", lambda: call("/due?action=review")) == {"items": []}

    sent = timed("destroy them all", destroy_page_by_page)
    assert sorted(sent) == [int(row[0]) for row in listed]
    entries = (entry for items in pages("/outcomes?limit=1000") for entry in items)
    shown = timed("register", lambda: [(entry["file_id"], entry["done_on"]) for entry in entries])
    assert shown == [(file_id, "2008-01-31") for file_id in sent]
    assert timed("import again", lambda: call("/imports", sheets[0]))["skipped"] == MAX_ROWS
    assert call("/forecast")["total"]["files"] == 0


def check_largest_outcome():
    """Each file has a series of its own, and every text is as long as it may be."""
    names = [f"N{n}".ljust(200, "\U0001f4a7") for n in range(MAX_IDS)]
    for name in names:
        call("/series", {"code": name, "title": "Papers", "schedule": SCHEDULE})
    triggers = ["closure"] + [f"event_{n}".ljust(50, "x") for n in range(31)]
    rows = "".join(f"{name},{name},{name}{',2001-01-31' * 32}\n" for name in names)
    call("/imports", f"reference,series,agency,{','.join(triggers)}\n{rows}")

    assert [row[1] for row in due_rows()] == names
    ids = [item["file"]["id"] for item in timed("largest page", lambda: call("/due"))["items"]]
    note = "\U0001f4a7" * 2000
    body = {"file_ids": ids, "outcome": "kept", "note": note, "until": "8999-12-31"}
    body["done_on"] = "0001-01-01"
    assert timed("largest outcome", lambda: call("/outcomes", body)) == {"recorded": MAX_IDS}
    assert call("/due") == {"items": []}

    *_, last = timed("register", lambda: list(pages("/outcomes?limit=1000")))
    assert [(entry["series"], entry["note"]) for entry in last] == [(name, note) for name in names]
    assert {entry["done_on"] for entry in last} == {"0001-01-01"}


def wait_until_up():
    for _ in range(600):
        try:
            return call("/healthz")
        except OSError:
            time.sleep(0.1)
    raise SystemExit("the server didn't start")


def main():
    server = subprocess.Popen([os.environ["PROGRAM"]], env={**os.environ, "ADMIN_TOKEN": TOKEN})
    try:
        wait_until_up()
        check_many_files()
        check_largest_outcome()
    finally:
        server.terminate()
        server.wait()


main()

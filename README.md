# Series Due Forecast

An HTTP service on Postgres that forecasts how many of an archive's files fall due each month, for each retention series. Its counts are stored, and still match a full recount after a retroactive revision, a hold or an import. NOTES.md has the rules, and the choices made where SPEC.md is silent.

## Running it
Postgres 14 or later has to be installed.

    export ADMIN_TOKEN=$(openssl rand -hex 16)
    stet run        # serves http://127.0.0.1:8080, on a development database
    stet release    # writes a build to out/, which runs on the Postgres that DATABASE_URL names

`HOST` and `PORT` say where it listens, `HOSTS` lists the names that it answers to, and `TZ` is the archive's time zone. Any number of copies can share the database.

In another shell that has the same `ADMIN_TOKEN`:

    api() { route=$1; shift; curl -sS "127.0.0.1:8080$route" -H "Authorization: Bearer $ADMIN_TOKEN" "$@"; echo; }
    api /series --json '{"code": "FIN", "title": "Invoices",
      "schedule": {"trigger": "closure", "years": 7, "months": 0, "action": "destroy"}}'
    printf '%s\n' reference,series,agency,closure F-1,FIN,Water,2021-01-31 F-2,FIN,Roads,2022-06-30 |
      api /imports -H 'Content-Type: text/csv' --data-binary @-
    api /series/1/revisions --json '{"retroactive": true,
      "schedule": {"trigger": "closure", "years": 6, "months": 1, "action": "review"}}'
    api /holds --json '{"file_id": 2, "reason": "Smith v. County"}'
    api /files/1
    api '/forecast?months=12'
    api /forecast.csv --get --data-urlencode 'filter=agency = "Water" and trigger = "closure"'

## Routes
Each takes a bearer token, apart from `GET /healthz`. A list is paged by `limit` and `after`, which takes the last page's `next`. A change that's sent again with the same `Idempotency-Key` header is made once.

| Route | What it does |
|-|-|
| `POST /accounts`, `POST /accounts/:id/token` | An admin adds an account, as `{name, role}` with the role `manager` or `admin`, and replaces its token |
| `POST /series`, `GET /series` | Adds a series, as `{code, title, schedule}`, or lists them. A schedule's `action` is `review` or `destroy` |
| `POST /series/:id/revisions` | Revises its schedule, as `{schedule, effective}` with a date, or `{schedule, retroactive: true}` |
| `GET /series/:id/schedule` | Shows the original schedule and each revision |
| `POST /files`, `PUT /files/:id` | Adds or replaces a file, as `{reference, series_id, agency, dates}`. `dates` is like `{"closure": "2027-01-31"}` |
| `GET /files` | Lists files, and takes `series_id` and `reference` |
| `GET /files/:id`, `DELETE /files/:id` | Shows a file with its schedule, status and due date, or removes one that has been disposed of |
| `POST /holds`, `GET /holds`, `DELETE /holds/:id` | Places a hold, as `{reason}` with a `series_id` or a `file_id`, lists the holds, or lifts one |
| `POST /imports` | Adds or updates files from a CSV. Its columns are `reference`, `series` (the code) and `agency`, and then one of dates for each trigger. Its series are rebuilt at the next 02:00 |
| `POST /filters`, `GET /filters`, `DELETE /filters/:id` | The caller's own saved filters, as `{name, filter}` |
| `GET /forecast`, `GET /forecast.csv` | The forecast from this month on, with a line for each series and a total |

The forecast takes `months` (36 unless given), and is narrowed by all of these that are given: `agency`, `series` and `trigger`, each of which may be repeated, a `filter`, and the id of a `saved_filter`. A filter compares those three fields with quoted texts by `=`, `!=`, `<`, `>`, `in (…)`, `contains`, `starts_with` or `like`, and joins comparisons with `and`, `or` and `not`.

## What's proved, and what's tested
Proved, for all inputs:
- A due date is the same day of the target month, or that month's last day, and is never before the trigger.
- A retroactive revision governs every file of its series. Any other leaves a file's schedule alone if its period had already begun.
- Counting a file adds exactly one to its series. A held file counts as held and in no month, and any other whose trigger has a date counts in its due month alone. Finding its holds and revisions in the database is only tested.
- In every line of a forecast, the months plus held plus beyond the horizon equal its files. Adding a series' counts to a line puts each in its own month, or in the first if it's overdue.

Checked at run time:
- A write to schedules, files or holds can only reach the series whose stored counts it forgets in the same transaction.
- The database refuses to delete a held file, or to move it to another series.

Only tested:
- That stored counts equal a full recount. Generated changes are compared with a plain model, changes race with forecasts, and test/two_copies.py recounts 100,000 files behind two copies of the server.
- Reading each file once, the `overdue` and `awaiting_trigger` figures, filters, the JSON and the spreadsheet, the overnight rebuild, who may reach what, and that an import is whole or absent through crashes.

With a million files in 2,000 series on four cores, an import of 100,000 took 4 s, and a forecast took 4 s to recount and 0.3 s from stored counts.

# Series Due Forecast

An HTTP service on Postgres that forecasts how many of an archive's files fall due each month, for each retention series. Its counts are stored, and still match a full recount after a retroactive revision, a hold or an import. It also lists the files that are due, and keeps a register of what became of them. NOTES.md has the rules, and the choices made where SPEC.md is silent.

## Running it
Postgres 14 or later has to be installed.

    export ADMIN_TOKEN=$(openssl rand -hex 16)
    stet run        # serves http://127.0.0.1:8080, on a development database
    stet release    # writes a build to out/, which runs on the Postgres that DATABASE_URL names

`HOST` and `PORT` say where it listens, `HOSTS` lists the names that it answers to, and `TZ` is the archive's time zone. Any number of copies can share the database.

In another shell that has the same `ADMIN_TOKEN`:

    api() { route=$1; shift; curl -sS "127.0.0.1:8080$route" -H "Authorization: Bearer $ADMIN_TOKEN" "$@"; echo; }
    api /series --json '{"code": "FIN", "title": "Invoices",
      "schedule": {"trigger": "closure", "years": 7, "months": 0, "action": "destroy"}}'
    printf '%s\n' reference,series,agency,closure F-1,FIN,Water,2021-01-31 F-2,FIN,Roads,2022-06-30 |
      api /imports -H 'Content-Type: text/csv' --data-binary @-
    api /series/1/revisions --json '{"retroactive": true,
      "schedule": {"trigger": "closure", "years": 6, "months": 1, "action": "review"}}'
    api /holds --json '{"file_id": 2, "reason": "Smith v. County"}'
    api /files/1
    api '/forecast?months=12'
    api /forecast.csv --get --data-urlencode 'filter=agency = "Water" and trigger = "closure"'
    api '/due?action=review'
    api /outcomes --json '{"file_ids": [1], "outcome": "kept", "until": "2040-01-01", "note": "In use"}'
    api '/outcomes?reference=F-1'

## Routes
Each takes a bearer token, apart from `GET /healthz`. A list is paged by `limit` and `after`, which takes the last page's `next`. A change that's sent again with the same `Idempotency-Key` header is made once.

| Route | What it does |
|-|-|
| `POST /accounts`, `POST /accounts/:id/token` | An admin adds an account, as `{name, role}` with the role `manager` or `admin`, and replaces its token |
| `POST /series`, `GET /series` | Adds a series, as `{code, title, schedule}`, or lists them. A schedule's `action` is `review` or `destroy` |
| `POST /series/:id/revisions` | Revises its schedule, as `{schedule, effective}` with a date, or `{schedule, retroactive: true}` |
| `GET /series/:id/schedule` | Shows the original schedule and each revision |
| `POST /files`, `PUT /files/:id` | Adds or replaces a file, as `{reference, series_id, agency, dates}`. `dates` is like `{"closure": "2027-01-31"}` |
| `GET /files` | Lists files, and takes `series_id` and `reference` |
| `GET /files/:id`, `DELETE /files/:id` | Shows a file with its schedule, status, due date, `action` and any `kept_until`, or removes one that was entered by mistake |
| `POST /holds`, `GET /holds`, `DELETE /holds/:id` | Places a hold, as `{reason}` with a `series_id` or a `file_id`, lists the holds, or lifts one |
| `POST /imports` | Adds or updates files from a CSV. Its columns are `reference`, `series` (the code) and `agency`, and then one of dates for each trigger. It counts the rows as `added`, `updated` or `skipped`, and its series are rebuilt at the next 02:00 |
| `POST /filters`, `GET /filters`, `DELETE /filters/:id` | The caller's own saved filters, as `{name, filter}` |
| `GET /forecast`, `GET /forecast.csv` | The forecast from this month on, with a line for each series and a total |
| `GET /due`, `GET /due.csv` | The files that the forecast counts in one `month`, such as 2027-03, in order of id. It's this month unless given, which includes overdue files |
| `POST /outcomes` | Records what became of up to 1,000 files, as `{file_ids, outcome, note}`. The outcome is `destroyed` or `transferred`, for files that are due and unheld, or `kept` with an `until` date. `done_on` is the day on which that was done or decided, which is today unless given. It can't be later, or before the due date of a file that goes |
| `GET /outcomes` | The register, in order of recording, with each file as it stood just before that. An entry has its `recorded_at` and its `done_on`, which is null if it's older than that field. It takes `reference` |

The forecast takes `months` (36 unless given). It and the due list are narrowed by all of these that are given: `agency`, `series` and `trigger`, each of which may be repeated, an `action`, a `filter`, and the id of a `saved_filter`. A filter compares `agency`, `series` and `trigger` with quoted texts by `=`, `!=`, `<`, `>`, `in (…)`, `contains`, `starts_with` or `like`, and joins comparisons with `and`, `or` and `not`.

In the spreadsheets, a code or a reference such as 1100-01 is written with a ' before it. One such as MAR12 is written as it is, and a spreadsheet program may show it as a date.

## What's proved, and what's tested
A proof can't see what a SQL statement does, or inside the cache. So each stops there, and says what's only tested beyond it.

Proved, for all inputs:
- **Due dates.** A schedule's date is the same day of the target month, or that month's last day, and is never before the trigger. A file is due then, or on the date that it's kept until if that's later. Its action is `review` if it's kept until its schedule's date or later, and is otherwise its schedule's. That a file keeps its `until` through other changes is only tested.
- **Outcomes.** Files are recorded as destroyed or transferred only if each, as it was read in that change's turn, is unheld and has reached both its schedule's date and any date that it's kept until, by its `done_on`. The function that checks a file passes every such file. The register is given one entry for each file, in the order in which they were read. Each has the `done_on` that was sent, or else the day of its `recorded_at`, and never a later one. If its file has gone, that isn't before its `due_on`. Reading the files and their holds, finding the day in the archive's time zone, taking every `done_on` that's allowed, what else an entry says, saving it and removing the files are only tested.
- **A due list.** Of each batch of files that it reads, it lists just those that a forecast with the same filters counts in that month, in their order, and never a held one. That the batches have every file of the matching series, with its schedule, is only tested. So are cutting the list into pages, and writing its items and its spreadsheet.
- **Revisions.** A retroactive revision governs every file of its series. Any other leaves a file's schedule alone if its date for that schedule's trigger, or for the revision's, is before the effective date, and takes over every other file. It never gives a file a new due date that's before the effective date. Saving revisions, and reading them back in order, is only tested.
- **A recount** counts each of its series' files once, wherever its batches end. That assumes that each batch has the series' next files in order of id, which is tested on Postgres. So is finding a file's holds.
- **A series' line** equals a count, one by one, of the matching files that its stored counts were made from. That holds for any filter and horizon, and for every figure, including `overdue` and `awaiting_trigger`. So it has as many files as match, and with no filter all of them do. A held file counts as held, and in no month. Which files a given filter matches is only tested.
- **The sums.** In every line, the months plus held plus beyond the horizon equal its files, and no figure is negative. The total is the sum of the lines.
- **The list of lines.** Each series that the database lists has one line, unless the filter rules out its code or each of its files. That no file matches once its series' code is ruled out is only tested.
- **Stored counts.** What's given to the cache for a series is a recount of that series. It's looked up and forgotten under that series' key, and comes back from the cache's JSON unchanged. That a forecast is then given what the cache returned is only tested.
- **Changes.** A route or job that writes to schedules, files or holds through a `Change` has taken the archive's lock in the same transaction, and forgotten there the stored counts of each series that the `Change` names. Only src/access.stet can hand out those tables, and today it has no other way to write them.
- **An import's dates.** Merging a row into a file's dates sets or clears each that has a column, and keeps the others. Reading the sheet and saving the result are only tested.

Checked at run time:
- A write through a `Change` can only reach the series that it names.
- The database refuses to delete a held file, or to move it to another series. Destroying or transferring a file deletes it, so that's refused too.
- The database refuses to change or remove an entry of the register.

Only tested:
- The last link in "stored counts equal a full recount": that the cache never gives out counts from before a change that forgot them, on any copy, and that a forecast reads one moment of the archive.
  - Generated changes, and four runs of 240, are compared with a plain model after each step, figure by figure and with a month's due list. They cover imports, revisions, holds, outcomes, moves, restarts, nights and new months, with generated filters and horizons.
  - Changes race with forecasts, and land in the middle of one.
  - test/two_copies.py recounts 100,000 files behind two copies of the server.
- The overnight rebuild, including an import or a crash in the middle of one, an import that's under way at 02:00, and one whose clock is wrong.
- That an import or an outcome is whole or absent through crashes.
- That a hold, a revision or a correction which races with an outcome either stops it or comes after it. test/two_copies.py races holds with outcomes on two copies.
- That an entry from before `done_on` shows null there, and all else as it was.
- That the reference of a file that was destroyed or transferred can't be added, renamed to or imported.
- test/work_through.py lists and destroys 100,000 files, a page at a time, and sends the largest outcome.
- That each change waits for an import, while reads and changes to accounts and filters don't. test/costly_filter.py checks that a slow filter doesn't hold up other requests on its core.
- Which months a forecast lists, reading its parameters, and writing its JSON and its spreadsheet.
- Who may reach what, that a waiting change isn't made once its token has been replaced, and that no reply tells anyone else what a manager's saved filter says.

With a million files in 2,000 series on four cores, an import of 100,000 took 4 s, and a forecast took 4 s to recount and 0.3 s from stored counts. A due list's spreadsheet of all of them took 6 s, and a page of 1,000 from 0.05 s to 5 s, depending on how far apart its files were. Destroying 1,000 took 0.15 s.

# Series Due Forecast

An HTTP service on Postgres that forecasts how many of an archive's files fall due each month, for each retention series. Its counts are stored, and still match a full recount after a retroactive revision, a hold or an import. It also lists the files that are due, and keeps a register of what became of them. NOTES.md has the rules, and the choices made where SPEC.md is silent.

## Running it
Postgres 14 or later has to be installed.

    export ADMIN_TOKEN=$(openssl rand -hex 16)
    stet run        # serves http://127.0.0.1:8080, on a development database
    stet release    # writes a build to out/, which runs on the Postgres that DATABASE_URL names

`HOST` and `PORT` say where it listens, `HOSTS` lists the names that it answers to, and `TZ` is the archive's time zone. Any number of copies can share the database.

In another shell that has the same `ADMIN_TOKEN`:

    api() { route=$1; shift; curl -sS "127.0.0.1:8080$route" -H "Authorization: Bearer $ADMIN_TOKEN" "$@"; echo; }
    api /series --json '{"code": "FIN", "title": "Invoices",
      "schedule": {"trigger": "closure", "years": 7, "months": 0, "action": "destroy"}}'
    printf '%s\n' reference,series,agency,closure F-1,FIN,Water,2021-01-31 F-2,FIN,Roads,2022-06-30 |
      api /imports -H 'Content-Type: text/csv' --data-binary @-
    api /series/1/revisions --json '{"retroactive": true,
      "schedule": {"trigger": "closure", "years": 6, "months": 1, "action": "review"}}'
    api /holds --json '{"file_id": 2, "reason": "Smith v. County"}'
    api /files/1
    api '/forecast?months=12'
    api /forecast.csv --get --data-urlencode 'filter=agency = "Water" and trigger = "closure"'
    api '/due?action=review'
    api /outcomes --json '{"file_ids": [1], "outcome": "kept", "until": "2040-01-01", "note": "In use"}'
    api '/outcomes?reference=F-1'

## Routes
Each takes a bearer token, apart from `GET /healthz`. Each of those answers a query parameter that it doesn't take with 400, naming it, and changes nothing. A list is paged by `limit` and `after`, which takes the last page's `next`, but a spreadsheet isn't. A change that's sent again with the same `Idempotency-Key` header is made once.

| Route | What it does |
|-|-|
| `POST /accounts`, `POST /accounts/:id/token` | An admin adds an account, as `{name, role}` with the role `manager` or `admin`, and replaces its token |
| `POST /series`, `GET /series` | Adds a series, as `{code, title, schedule}`, or lists them. A schedule's `action` is `review` or `destroy` |
| `POST /series/:id/revisions` | Revises its schedule, as `{schedule, effective}` with a date, or `{schedule, retroactive: true}` |
| `GET /series/:id/schedule` | Shows the original schedule and each revision |
| `POST /files`, `PUT /files/:id` | Adds or replaces a file, as `{reference, series_id, agency, dates}`. `dates` is like `{"closure": "2027-01-31"}`. Renaming a file that's held, or kept past today, gets 409 |
| `GET /files` | Lists files, and takes `series_id` and `reference` |
| `GET /files/:id`, `DELETE /files/:id` | Shows a file with its schedule, status, due date, `action` and any `kept_until`, or removes one that was entered by mistake, unless it's held or kept past today |
| `POST /holds`, `GET /holds`, `DELETE /holds/:id` | Places a hold, as `{reason}` with a `series_id` or a `file_id`, lists the holds, or lifts one |
| `POST /imports` | Adds or updates files from a CSV. Its columns are `reference`, `series` (the code) and `agency`, and then one of dates for each trigger. It counts the rows as `added`, `updated` or `skipped`, and its series are rebuilt at the next 02:00. It takes `change_agency` |
| `POST /filters`, `GET /filters`, `DELETE /filters/:id` | The caller's own saved filters, as `{name, filter}` |
| `GET /forecast`, `GET /forecast.csv` | The forecast from this month on, with a line for each series and a total |
| `GET /due`, `GET /due.csv` | The files that the forecast counts in one `month`, such as 2027-03, in order of id. It's this month unless given, which includes overdue files |
| `POST /outcomes` | Records what became of up to 1,000 files, as `{file_ids, outcome, note}`. The outcome is `destroyed` or `transferred`, for files that are due and unheld, or `kept` with an `until` date. `done_on` is the day on which that was done or decided, which is today unless given. It can't be later. For a file that goes, it can't be before the due date, or between the days on which a hold on it was placed and lifted |
| `GET /outcomes` | The register, in order of recording, with each file as it stood just before that. An entry has its `recorded_at` and its `done_on`, which is null if it's older than that field. It takes `reference` |

The forecast takes `months` (36 unless given). It and the due list are narrowed by all of these that are given: `agency`, `series` and `trigger`, each of which may be repeated, an `action`, a `filter`, and the id of a `saved_filter`. A filter compares `agency`, `series` and `trigger` with quoted texts by `=`, `!=`, `<`, `>`, `in (…)`, `contains`, `starts_with` or `like`, and joins comparisons with `and`, `or` and `not`.

**References must be unique across agencies.** An import gets 409, naming the row, if a row's agency isn't that of the file with its reference, even one that was destroyed or transferred. `POST /imports?change_agency=true` takes such rows as corrections, and so overwrites the other agency's files.

**Enter revisions oldest law first.** The last one that's entered wins for every file that it covers, whatever the effective dates. So an older law that's entered late overrides a newer one, and can make files due early.

**Holds that were lifted before the program began to record liftings can't be checked** against a `done_on`, since nothing is left of them. That includes any that an older copy lifts during the upgrade.

In the spreadsheets, a code or a reference such as 1100-01 is written with a ' before it. One such as MAR12 is written as it is, and a spreadsheet program may show it as a date.

## What's proved, and what's tested
The proofs cover the calculations, but not what goes into them or comes out. So for every rule below, these are only tested:
- Reading a request, and using the month, the filters and the dates that it gives.
- Reading the clock, and finding the day and the month in the archive's time zone.
- Reading the right series, files, holds and revisions from the database, in order, and saving changes to it.
- Writing the reply, whether that's a file's page, a list or a spreadsheet.
- That a good request is answered, and isn't refused.

Proved, for all inputs:
- **Due dates.** A schedule's date is the same day of the target month, or that month's last day, and is never before the trigger. Unless a file is held or awaiting its trigger, it's due then, or on the date that it's kept until if that's later. Its action is its schedule's, or `review` if it's kept until its schedule's date or later. That a file stays kept through other changes is only tested.
- **Revisions.** A retroactive revision takes over every file of its series. Any other leaves a file alone if the file's date for the old trigger, or for the new one, is before the effective date, and takes over the rest. Such a revision never gives a file a new due date that's before the effective date.
- **Outcomes.** A file is recorded as destroyed or transferred only if it's unheld at the recording, and was due by its `done_on`. That covers both its schedule's date and any date that it's kept until. Nor is it recorded so if its `done_on` or its `recorded_at` is inside one of the lifted holds that were found for it or its series. Saving and finding those, and the days on which each began and ended, is only tested.
- **The register's entries.** An outcome makes one entry for each file. Its `done_on` is the date that was sent, or else the day of its `recorded_at`, and is never after that day. For a destruction or a transfer, it's never before the entry's `due_on`. The rest of what an entry says is only tested.
- **A recount** counts each of its series' files once.
- **A series' line.** Every figure equals a count, one by one, of the matching files in the series' stored counts. That holds for any filter and horizon. A held file counts as held, and in no month. Which files match is only tested, even when no filter is given.
- **The sums.** In every line, the months plus held plus beyond the horizon equal its files, and no figure is negative. The total is the sum of the lines.
- **The list of lines.** Each series has one line, unless the filter rules out its code or each of its files. That a series which is ruled out by its code has no matching file is only tested.
- **A due list.** Of the files that it reads, it picks just those that a forecast with the same filters counts in that month, and never a held one. That it reads them all, and that its pages skip and repeat none, is only tested.
- **Stored counts, in part.** They must always equal a full recount, and two steps of that are proved. First, what's stored for a series is a recount of that series. Second, a change to schedules, files or holds waits for its turn, and tells the cache to forget its series' counts. That relies on src/access.stet offering no other way to write them, which is so today. That the cache then never gives out old counts, and that a forecast uses what it gives, is only tested.
- **An import's dates.** A row sets or clears each date that has a column, and keeps the file's other dates.

Checked at run time:
- A change can only write to the series whose stored counts it has forgotten.
- The database refuses to delete a held file, or to move it to another series. Destroying or transferring a file deletes it, so that's refused too.
- The database refuses to change or remove an entry of the register.

Also only tested:
- That no copy's forecast uses counts from before a change, and that each reads one moment of the archive.
  - Generated changes, and four runs of 240, are compared with a plain model after each step, figure by figure and with a month's due list. They cover imports, revisions, holds, outcomes, moves, restarts, nights and new months, with generated filters and horizons.
  - Changes race with forecasts, and land in the middle of one.
  - test/two_copies.py recounts 100,000 files behind two copies of the server.
- The overnight rebuild, including an import or a crash in the middle of one, an import that's under way at 02:00, and one whose clock is wrong.
- That an import or an outcome is whole or absent through crashes.
- That a hold, a revision or a correction which races with an outcome either stops it or comes after it. test/two_copies.py races holds with outcomes on two copies.
- That a hold isn't dated before a destruction or a transfer that it came after. Random holds, lifts and backdated outcomes race while the clock jumps, and no entry may then be inside a hold.
- That an import changes no file's agency unless it's told to, and that a file which is held, or kept past today, keeps its reference and isn't deleted. The generated changes check both.
- That no route ignores a query parameter. The test asks the server for its routes.
- That a batch of files reads only a few holds for each file, with up to 40,000 holds. slow/many_holds.py times 100,000 on a million files, and is run by hand.
- That an entry from before `done_on` shows null there, and all else as it was.
- That the reference of a file that was destroyed or transferred can't be added, renamed to or imported.
- test/work_through.py lists and destroys 100,000 files, a page at a time, and sends the largest outcome.
- That each change waits for an import, while reads and changes to accounts and filters don't. test/costly_filter.py checks that a slow filter doesn't hold up other requests on its core.
- Which months a forecast lists.
- Who may reach what, that a waiting change isn't made once its token has been replaced, and that no reply tells anyone else what a manager's saved filter says.

With a million files in 2,000 series on four cores, an import of 100,000 took 4 s, and a forecast took 4 s to recount and 0.3 s from stored counts. A due list's spreadsheet of all of them took 6 s, and a page of 1,000 from 0.05 s to 5 s, depending on how far apart its files were. Destroying 1,000 took 0.15 s. With a million files in 50 series, holds on 100,000 of them took a month's spreadsheet from 1.7 s to 2.5 s, and a recount from 6.8 s to 7.7 s.

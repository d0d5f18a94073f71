# Series Due Forecast

This is an HTTP service, on Postgres, for the records managers of a public archive. It forecasts how many files fall due for review or destruction each month, so that they can plan staff. It also lists the files that are due, and keeps a register of what became of them. The forecast's counts are stored, and still match a full recount after any change.

SPEC.md is the owner's brief. NOTES.md has the rules that must always hold, and the finer points that this page leaves out.

## The words it uses
- A **file** is one record in the archive. It has a unique **reference**, such as F-1, and belongs to one agency and one series.
- A **series** is a kind of file, such as invoices. It's known by a short code, and several agencies can share it.
- A **trigger** is an event in a file's life, such as `closure` or `final_payment`. A file has a date for each trigger that it has had.
- A series' **schedule** says to keep a file for so many years and months after one trigger, and then to take an **action**, which is `review` or `destroy`. The file falls **due** when that time is up. Until it has a date for that trigger, it's **awaiting its trigger**.
- A **revision** changes a series' schedule. A retroactive one covers every file, and any other spares the files whose time began to run before its effective date.
- A **hold** is a legal order that freezes one file or a whole series until it's **lifted**. A held file is never counted as due.
- An **outcome** is what became of a file: it was `destroyed`, `transferred` elsewhere, or `kept` until a later date. Each is an **entry** in the **register**, which can never be changed.

## Running it
Postgres 14 or later has to be installed.

    export ADMIN_TOKEN=$(openssl rand -hex 16)
    stet run        # serves http://127.0.0.1:8080, on a development database

`stet release` writes a build to out/, which runs on the Postgres that `DATABASE_URL` names. `HOST` and `PORT` say where it listens, `HOSTS` lists the names that it answers to, and `TZ` is the archive's time zone. Any number of copies can share the database.

## From a sheet to a destruction
Run these on an empty archive, in another shell that has the same `ADMIN_TOKEN`. The lines that begin with # show the answers on 2027-01-07, with … for what's left out.

First add a series, whose files are destroyed seven years after they're closed, and import a sheet of three files. They get the ids 1, 2 and 3.

    api() { route=$1; shift; curl -sS "127.0.0.1:8080$route" -H "Authorization: Bearer $ADMIN_TOKEN" "$@"; echo; }
    api /series --json '{"code": "FIN", "title": "Invoices",
      "schedule": {"trigger": "closure", "years": 7, "months": 0, "action": "destroy"}}'
    # {"id":1,"code":"FIN","title":"Invoices"}
    printf '%s\n' reference,series,agency,closure F-1,FIN,Water,2018-01-31 F-2,FIN,Roads,2019-06-30 F-3,FIN,Water, |
      api /imports -H 'Content-Type: text/csv' --data-binary @-
    # {"added":3,"updated":0,"skipped":0,…}

A lawsuit needs F-2, so place a hold on it. Then ask for a forecast of three months.

    api /holds --json '{"file_id": 2, "reason": "Smith v. County"}'
    # {"id":1,"file_id":2,"reason":"Smith v. County",…}
    api '/forecast?months=3'
    # {"months":["2027-01","2027-02","2027-03"],"lines":[…],
    #  "total":{"due":[1,0,0],"held":1,"beyond_horizon":1,"files":3,"overdue":1,"awaiting_trigger":1}}

Every file counts once: in a month, as held, or as beyond the horizon, which is the forecast's last month. F-1 fell due in 2025 and its disposal still has to be staffed, so it counts in the first month, and `overdue` says how many such files there are. F-3 hasn't been closed, so it counts as beyond the horizon, and `awaiting_trigger` says how many of those there are.

This month's due list has the one file that the forecast counts there.

    api /due
    # {"items":[{"file":{"id":1,"reference":"F-1",…},…,"due_on":"2025-01-31","action":"destroy"}]}

Recording both old files as destroyed is refused, and changes nothing. F-1 alone can go. It then has an entry in the register, and has left the forecast, which is shown here as a spreadsheet.

    api /outcomes --json '{"file_ids": [1, 2], "outcome": "destroyed", "note": "Certificate 12"}'
    # {"error":"File 2 is under a hold.","code":"held"}
    api /outcomes --json '{"file_ids": [1], "outcome": "destroyed", "note": "Certificate 12"}'
    # {"recorded":1}
    api /outcomes
    # {"items":[{"id":1,"outcome":"destroyed",…,"done_on":"2027-01-07","file_id":1,"reference":"F-1",…}]}
    api '/forecast.csv?months=3'
    # Series,Title,2027-01,2027-02,2027-03,Held,Beyond horizon,Files,…
    # FIN,Invoices,0,0,0,1,1,2,…

## Three warnings
**References must be unique across agencies.** An import gets 409, naming the row, if a row's agency isn't that of the file with its reference, even one that was destroyed or transferred. `POST /imports?change_agency=true` takes such rows as corrections, and so overwrites the other agency's files.

**Enter revisions oldest law first.** The last one that's entered wins for every file that it covers, whatever the effective dates. So an older law that's entered late overrides a newer one, and can make files due early.

**Holds that were lifted before the program began to record liftings can't be checked** against a `done_on`, since nothing is left of them. That includes any that an older copy lifts during the upgrade.

## Routes
Every route but `GET /healthz` needs a bearer token, and answers a query parameter that it doesn't take with 400, naming it and changing nothing. A list is paged by `limit` and `after`, which takes the last page's `next`, but a spreadsheet isn't. A change that's sent again with the same `Idempotency-Key` header is made once.

| Route | What it does |
|-|-|
| `POST /accounts`, `POST /accounts/:id/token` | An admin adds an account, as `{name, role}` with the role `manager` or `admin`, and replaces its token |
| `POST /series`, `GET /series` | Adds a series, as `{code, title, schedule}`, or lists them. A schedule's `action` is `review` or `destroy` |
| `POST /series/:id/revisions` | Revises its schedule, as `{schedule, effective}` with a date, or `{schedule, retroactive: true}` |
| `GET /series/:id/schedule` | Shows the original schedule and each revision |
| `POST /files`, `PUT /files/:id` | Adds or replaces a file, as `{reference, series_id, agency, dates}`. `dates` is like `{"closure": "2027-01-31"}`. Renaming a file that's held, or kept past today, gets 409 |
| `GET /files` | Lists files, and takes `series_id` and `reference` |
| `GET /files/:id`, `DELETE /files/:id` | Shows a file with its schedule, status, due date, `action` and any `kept_until`, or removes one that was entered by mistake, unless it's held or kept past today |
| `POST /holds`, `GET /holds`, `DELETE /holds/:id` | Places a hold, as `{reason}` with a `series_id` or a `file_id`, lists the holds, or lifts one |
| `POST /imports` | Adds or updates files from a CSV. Its columns are `reference`, `series` (the code) and `agency`, and then one of dates for each trigger. It counts the rows as `added`, `updated` or `skipped`, and its series are rebuilt at the next 02:00. It takes `change_agency` |
| `POST /filters`, `GET /filters`, `DELETE /filters/:id` | The caller's own saved filters, as `{name, filter}` |
| `GET /forecast`, `GET /forecast.csv` | The forecast from this month on, with a line for each series and a total |
| `GET /due`, `GET /due.csv` | The files that the forecast counts in one `month`, such as 2027-03, in order of id. It's this month unless given, which includes overdue files |
| `POST /outcomes` | Records an outcome for up to 1,000 files, as the section on outcomes explains |
| `GET /outcomes` | Lists the register, and takes `reference` |

### Filters and spreadsheets
The forecast takes `months` (36 unless given). It and the due list are narrowed by all of these that are given: `agency`, `series` and `trigger`, each of which may be repeated, an `action`, a `filter`, and the id of a `saved_filter`. A filter compares `agency`, `series` and `trigger` with quoted texts by `=`, `!=`, `<`, `>`, `in (…)`, `contains`, `starts_with` or `like`, and joins comparisons with `and`, `or` and `not`.

In the spreadsheets, a code or a reference such as 1100-01 is written with a ' before it. One such as MAR12 is written as it is, and a spreadsheet program may show it as a date.

### Outcomes
Send `{file_ids, outcome, note}` to `POST /outcomes`. Any outcome may follow either action. Add `done_on` to give the day on which it was done or decided, which is otherwise today. A `done_on` after today gets 400.

Any file can be `kept`, with any `done_on` up to today. That outcome alone takes an `until` date, which has to be today or later. The file stays in the archive, and isn't due before that date.

A file that's `destroyed` or `transferred` leaves the archive for good. If any of the files can't go, nothing is recorded, and the answer is a 409 that names the first of them. Its `code` is the first of these that applies:
1. `held`, if the file is under a hold now, even one that was placed after `done_on`.
2. `awaiting_trigger`, if it has no due date yet.
3. `not_due`, if its due date as it now stands is after `done_on`, even if the file really was shredded early.
4. `held`, if `done_on` is after the day on which a hold on it was placed, and before the day on which that was lifted.

The register is in order of recording, whatever each `done_on`. An entry shows the file as it stood just before, and has both its `recorded_at` and its `done_on`, which is null if the entry is older than that field.

## What's proved, and what's tested
The proofs cover the calculations, but not what goes into them or comes out. So for every rule below, these are only tested:
- Reading a request, and using the month, the filters and the dates that it gives.
- Reading the clock, and finding the day and the month in the archive's time zone.
- Reading the right series, files, holds and revisions from the database, in order, and saving changes to it.
- Writing the reply, whether that's a file's page, a list or a spreadsheet.
- That a good request is answered, and isn't refused.

### Proved, for all inputs
- **Due dates.** A schedule's date is the same day of the target month, or that month's last day, and is never before the trigger. Unless a file is held or awaiting its trigger, it's due then, or on the date that it's kept until if that's later. Its action is its schedule's, or `review` if it's kept until its schedule's date or later. That a file stays kept through other changes is only tested.
- **Revisions.** A retroactive revision takes over every file of its series. Any other leaves a file alone if the file's date for the old trigger, or for the new one, is before the effective date, and takes over the rest. Such a revision never gives a file a new due date that's before the effective date.
- **Outcomes.** A file is recorded as destroyed or transferred only if it's unheld at the recording, and was due by its `done_on`. That covers both its schedule's date and any date that it's kept until. Nor is it recorded so if its `done_on` or its `recorded_at` is inside one of the lifted holds that were found for it or its series. Saving and finding those, and the days on which each began and ended, is only tested.
- **The register's entries.** An outcome makes one entry for each file. Its `done_on` is the date that was sent, or else the day of its `recorded_at`, and is never after that day. For a destruction or a transfer, it's never before the entry's `due_on`. The rest of what an entry says is only tested.
- **A recount** counts each of its series' files once.
- **A series' line.** Every figure equals a count, one by one, of the matching files in the series' stored counts. That holds for any filter and horizon. A held file counts as held, and in no month. Which files match is only tested, even when no filter is given.
- **The sums.** In every line, the months plus held plus beyond the horizon equal its files, and no figure is negative. The total is the sum of the lines.
- **The list of lines.** Each series has one line, unless the filter rules out its code or each of its files. That a series which is ruled out by its code has no matching file is only tested.
- **A due list.** Of the files that it reads, it picks just those that a forecast with the same filters counts in that month, and never a held one. That it reads them all, and that its pages skip and repeat none, is only tested.
- **Stored counts, in part.** They must always equal a full recount, and two steps of that are proved. First, what's stored for a series is a recount of that series. Second, a change to schedules, files or holds waits for its turn, and tells the cache to forget its series' counts. That relies on src/access.stet offering no other way to write them, which is so today. That the cache then never gives out old counts, and that a forecast uses what it gives, is only tested.
- **An import's dates.** A row sets or clears each date that has a column, and keeps the file's other dates.

### Checked at run time
- A change can only write to the series whose stored counts it has forgotten.
- The database refuses to delete a held file, or to move it to another series. Destroying or transferring a file deletes it, so that's refused too.
- The database refuses to change or remove an entry of the register.

### Only tested
**That forecasts and due lists are right from end to end.** Generated changes of every kind, along with restarts, nights and new months, are compared with a plain model after each step, under generated filters and horizons. Other tests check which months a forecast lists, and that a forecast reads one moment of the archive and never uses counts from before a change. test/two_copies.py checks the counts against its own recount of 100,000 files, behind two copies of the server.

**That files are protected.** An import changes no file's agency unless it's told to. A file that's held, or kept past today, keeps its reference and isn't deleted. The reference of a file that has gone can't be used again, and an entry from before `done_on` still shows all that it did.

**That races and crashes do no harm.** An import or an outcome is whole or absent through crashes. A hold, a revision or a correction that races with an outcome either stops it or comes after it, and no hold is dated before a destruction or a transfer that it came after, even when the clock jumps. The overnight rebuild is still made if it meets an import, a crash or a wrong clock.

**That callers get only what they may.** Tests try each route as each kind of caller, and check that none ignores a query parameter. No reply tells anyone else what a manager's saved filter says, and a waiting change isn't made once its token has been replaced.

**That it copes with a large archive.** Changes to the archive wait for an import, but reads and changes to accounts and filters don't. A slow filter doesn't hold up other requests, and a batch of files reads only a few holds for each file. test/work_through.py lists and destroys 100,000 files, and sends the largest outcome. slow/many_holds.py times 100,000 holds on a million files, and is run by hand.

`stet prove --thorough` runs the proofs, and `stet test --thorough --scripts` the tests.

## How fast it is
With a million files in 2,000 series on four cores, an import of 100,000 took 4 s, and a forecast took 4 s to recount and 0.3 s from stored counts. A due list's spreadsheet of all of them took 6 s, and a page of 1,000 from 0.05 s to 5 s, depending on how far apart its files were. Destroying 1,000 took 0.15 s. With a million files in 50 series, holds on 100,000 of them took a month's spreadsheet from 1.7 s to 2.5 s, and a recount from 6.8 s to 7.7 s.

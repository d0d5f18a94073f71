# Notes

## Rules that must always hold
1. A file's schedule makes it due on the same day of the target month, or on that month's last day when that day doesn't exist. A kept file is due on the later of that date and its `until`, whatever revisions follow.
2. A held file is never counted as due, and can't be moved to another series. A file that's held, or kept past today, keeps its reference and can't be deleted.
3. No file is lost or counted twice: for each series, the monthly counts plus held files plus files beyond the horizon equal its file count. A month's due list has exactly the files that the forecast counts there, under the same filters.
4. Stored counts always equal a full recount, including after a retroactive revision, or a hold that is placed or lifted.
5. A retroactive revision reaches every file of its series. Any other never gives a file a new due date that's before its effective date, and never moves the due date of a file whose retention period began before that date.
6. An import is saved whole or not at all, and never changes a file's agency unless it's told to.
7. Once a token is replaced, no change that was sent with it begins, even if its request had already arrived.
8. No file is recorded as destroyed or transferred while it's held or before its due date, even if a hold or a revision arrives at the same moment. Nor does a new entry show a file gone between the placing and the lifting of a recorded hold on it, by `recorded_at` or by `done_on`.
9. A new entry's `done_on` is the date that was sent, or else the day on which it was recorded. It's never after that day, and for a destruction or a transfer it's never before the entry's `due_on`.
10. An outcome is recorded for all of its files or none, with an entry in the register for each. Nothing ever changes or removes an entry, and each goes on showing all that it showed.
11. The reference of a file that was destroyed or transferred is never used again.

## Other rules

### Accounts
- Any manager may change any series, file or hold. An admin may do all that a manager may, and each sees only their own saved filters. Their ids count up across all accounts, so they show how many others have been saved.
- An account can't be removed, so shut one out by replacing its token. A change that already has its turn still finishes. ADMIN_TOKEN ends only when that setting is changed, which leaves any token that was handed out for its account, number 1. No route lists the accounts, or says whose an entry's `account_id` is.

### Schedules
- A trigger is any name of lower-case letters, digits and underscores. A date starts a file's retention period only while the file's schedule names its trigger, and it may be in the future.
- A period's years and months are added in one go, so 29 February 2024 plus a year and a month is 29 March 2025.
- A revision with an effective date takes over the files that it covers at once, even if that date is still to come. A file whose date is on that very day is covered.
- Revisions apply to a file's dates as they now stand, so adding or correcting a date can change its schedule. A revision can't be removed, so correct it with another.

### Forecasts and due lists
- A parameter of a forecast or a due list that's left blank is as good as left out, except that a blank `limit` gets 400. On any route, so does a blank parameter that it doesn't take, once the caller has signed in.
- A filter's `trigger` is that of the schedule that governs each file. `=` and `in` match case, and `contains`, `starts_with` and `like` ignore it in ASCII.
- `action` takes one value, and isn't a field that a filter can compare. It picks held files and those awaiting their trigger too, by the action that their pages show.
- In a filtered forecast, each line counts only the matching files. A series with none is left out, unless its code alone satisfies the filter and no `action` is given.
- This month's due list has the files that are due later in the month, which can't be destroyed or transferred yet. Each page shows the archive as it is when that page is asked for.
- The spreadsheets mark only the codes, references and agencies that look like numbers or formulas with a ', and not every code that has a digit.

### Holds
- A hold on a series covers files that join it later. A held file's dates and agency can still be corrected. Its retention period keeps running, so it may be overdue as soon as the hold is lifted.
- A hold's `placed_at` is when it gets its turn. If the copies' clocks disagree, a series' hold is dated no earlier than the last destruction or transfer in that series.
- A lifted hold is no longer listed, and only stops a destruction or a transfer that would be dated inside it, as by a slow clock. One on a series covers the files that are in it at the recording. One on a file follows it through renames and moves, but not to a new file that takes its reference.

### Outcomes
- An outcome's `recorded_at` is when it gets its turn, and "today" is that moment's date in the archive's time zone. Its `until` and then its `done_on` are checked before any file is looked for.
- The `until` that was recorded last replaces the one before, even if it or its `done_on` is earlier. It stays with the file through corrections, imports, moves and holds, and after it has passed. A kept file that's held or awaiting its trigger stays so, and a hold doesn't change its action.
- Deleting a file records nothing and frees the reference. A kept file can be deleted or renamed from the day of its `until`, so to undo a mistaken keep, keep the file until today. No outcome can otherwise be corrected, or marked as a mistake.
- An entry's `until` is null unless its file was kept, and its `due_on` is null if the file was held or awaiting its trigger. The register's `reference` finds entries by the reference that the file had then.

### Imports and stored counts
- An import matches files by reference. Agencies have to match exactly, even in case, unless `change_agency` is true, and a blank one isn't. An empty cell clears that date. A reference may appear only once in a sheet, and its series has to exist. A misspelt column is taken for another trigger, and a sheet that was cut off after a row's last comma clears that date, both with no warning.
- An import checks a row whose file was destroyed or transferred like any other, and then passes over it and counts it in `skipped`.
- An import shows in the counts at once, and the overnight rebuild counts its series again, ready for the morning. One that's under way at 02:00 has its series rebuilt as soon as it's saved. One that begins during a rebuild gets another the next night, or at once if its copy's clock hasn't reached 02:00.
- Stored counts are kept in each copy's memory for up to a day. The overnight rebuild leaves them ready in the copy that ran it, and any other recounts when it's first asked. A change made directly in the database isn't noticed until they're recounted, so restart the server after one.

### Waits and limits
- Changes to the archive take turns. One that isn't done in five minutes gets 503, and one whose client has hung up may still be made.
- Managers are trusted, so there are no quotas. Four slow forecasts or due lists make a copy's others wait, and nothing limits how many filters, revisions or agencies are saved. A recount slows with each revision, and a forecast gets 507 if one series has over about 500,000 agencies. A due list goes through every file until its page is full, and its spreadsheet gets 507 past about 128 MB, or two million ordinary files.
- Limits: a sheet has up to 100,000 files and 16 MiB, a file 32 dates in the years 1 to 8999, a period 500 years plus 6,000 months, a forecast 600 months, and a filter 10,000 bytes. A `done_on` is in the year 1 or later. Codes, references, agencies and names have up to 200 characters, with no space at either end, and titles, reasons and notes 2,000.

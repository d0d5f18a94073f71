# Reviews

## 2027-01-07, at 36f5f53
I found one slowdown and one small wrong answer. I saw no wrong count, lost data or panic.

### Bugs
**1. Holds on many single files make a due list take about a minute.**
- Input: 50 series, each 7 years after `closure`. Ten imports add a million files, where file `n` (from 0) is in series `n % 50` and agency `A{n / 100000}`, and was closed `n % 2900` days after 2019-01-01. Then a lawsuit covers agency A0. There's no hold on an agency, so each of its 100,000 files gets a `POST /holds`. Wait a minute, for Postgres to update its statistics.
- Right answer: about the same times as before the holds, since there are no more files to go through. README.md gives 6 s for a million files' spreadsheet and up to 5 s for a page, and NOTES.md names no limit or cost for holds.
- What it did: it took these times, on four cores.

  | Request | No holds | 100,000 holds |
  |-|-|-|
  | `GET /due.csv?month=2027-03` | 3.1 s | 55 s |
  | `GET /due?agency=A9`, first page | 2.7 s | 45 s |
  | `GET /due`, first page | under 0.1 s | 5.4 s |
  | `GET /forecast?months=3`, recounted | 13 s | 37 s |

  While four of those spreadsheets were being made, a forecast from stored counts took 38 s. In another archive of a million files, whose holds I inserted by SQL, `GET /due?month=2070-01` took 6 s with none, 13 s with 20,000, 27 s with 50,000, 63 s with 100,000 and 115 s with 200,000.

**2. A due list refuses a blank `limit` (minor).**
- Input: `GET /due?limit=`
- Right answer: the first page, as for `GET /due`. NOTES.md says that a due list's parameter that's left blank is as good as left out, and a blank `month` or `after` is.
- What it did: 400, "limit: it has to be an integer".

### For the owner to decide
I saw each of these. They follow NOTES.md, or it's silent, but each could hurt someone.
1. **Should a held file's reference be changeable?** NOTES.md only says that its dates and agency can be corrected. I renamed held file B, added B again, and recorded that as destroyed, all while the hold stood. An agency's next import would add B back by itself, unheld. Renaming a file and then destroying it also lets an import bring back its old reference.
2. **Should a kept file be deletable?** I kept K until 2040, deleted it, and imported its row again. It was then on this month's list, to be destroyed. The register still says that it's kept until 2040.
3. **Should an older decision replace a newer one?** A file was kept until 2040 with `done_on` 2027-01-06, and then until 2027-01-07 with `done_on` 2026-11-01. It became due at once. The ticket asks for this, but late paperwork can undo a keep with no warning.
4. **How should a destruction be recorded once the program refuses its true date?** This goes further than the first question in NOTES.md.
   - A file that was due on 2027-01-05 gets 409 with `done_on` 2026-12-18, and 201 with no `done_on`. So the register only takes an early shredding under a false date.
   - A file that was due on 2026-06-30 was rightly shredded on 2026-12-18. A retroactive revision lengthened its period before the certificate came. It now gets 409, and stays in the counts until 2029. A hold that's placed in those weeks stops the entry too.
5. **Should a lifted hold be remembered?** This is the second question in NOTES.md. I placed a hold, had another manager lift it, and recorded the file as destroyed on that same day. No route shows that it was ever held.
6. **Should a misspelled name be refused?** `GET /forecast?agncy=W` answers for every agency. A sheet with the column `clousre` is imported, and its files wait for their trigger for ever. A misspelled field in JSON does get 400.
7. **Should an import be able to clear dates with no warning?** A sheet that was cut off just after a row's last comma is taken, and clears that file's date. Its answer is just `updated` 1.

### What I tried
All of it was on the built server and Postgres 15.
- About 2,700 random imports, corrections, revisions, holds, deletions and outcomes, on two copies, one of which was killed now and then. After each, a filtered forecast and a paged due list matched a model that I wrote, and so did the register at the end.
- The edges of `done_on`, `until`, `month` and `months`, dates in the years 1, 1582 and 8999, and time zones on each side of midnight. A misspelled `TZ` stops the server from starting.
- Odd text in sheets, names, filters and page keys: a byte-order mark, quotes, line breaks, NUL, `NULL`, formulas and 200 emoji.
- Each route with no token or a wrong one, others' saved filters, and a token that's replaced while its change waits.
- Repeats of an `Idempotency-Key`, the same outcome sent 20 times at once, and 2,000 requests from up to 1,000 callers.
- An import whose server is killed, whose database connection is ended, or whose upload is cut short. None saved anything.
- 100,000 files with 32 dates each, a million files in 5,000 series, and the rebuild, which I brought forward by SQL.

## 2027-01-07, second review, at bf982b0
I looked where the first review didn't, and found one bug. I saw no wrong count or panic. The code hasn't changed since that review, so its two bugs are still open.

### Bugs
**1. The records can show a file destroyed after a hold was placed on its series.**
- Input: two copies share a database. FIN keeps files for 7 years after `closure`, and its file F1 was closed on 2018-01-01. Send these without waiting for the answers:
  1. To the first copy, an import of 100,000 files in another series.
  2. To the first copy, 0.2 s later, `POST /outcomes` with F1 as `destroyed`.
  3. To the second copy, 0.1 s after that, `POST /holds` with FIN's `series_id`.
- Right answer: either the outcome gets 409, or the hold's `placed_at` isn't before the entry's `recorded_at`. README.md says that a hold which races with an outcome either stops it or comes after it, and rule 8 in NOTES.md that no file is recorded as destroyed while it's held. Those two times are all that an auditor has to go by.
- What it did: both got 201. `GET /holds` shows `placed_at` 17:48:35.009, and `GET /outcomes` shows F1 destroyed with `recorded_at` 17:48:36.429. The hold really took effect after the outcome, and the counts are right. But the records say that F1 went 1.4 s into a legal hold, and the entry can never be changed.
- It happened in all four tries. One copy with no import does it too, by up to 2 ms: I sent an outcome and a series' hold together 300 times, and 91 ended that way.

### For the owner to decide
I saw each of these. They follow NOTES.md, or it's silent, but each could hurt someone.
1. **Can two agencies use the same reference?** If so, one's import overwrites the other's files. Water's 2018-001 was in HR, and due in 2093. Roads imported its own 2018-001, in FIN. That left one file, which was Roads' and overdue for destruction, and no trace of Water's. Roads' 2018-003 overwrote a file that was held, and its 2018-002 was left out because Water had destroyed one. The answer was just `updated` 2 and `skipped` 1.
2. **Should a revision override one that has a later effective date?** I entered 10 years from 2018-01-01, and then an older law, of 6 years from 2012-01-01. A file that was closed on 2019-06-01 went from being due in 2029 to 2025, with no warning, and I could record it as destroyed.
3. **How is a mistaken outcome put right?** After the wrong id is recorded as destroyed, the file is out of every forecast. Adding it again gets 409, an import skips it, and nothing can mark its entry as a mistake.
4. **Should there be a list of accounts?** An entry has only an `account_id`, and no route says whose that is. An admin who didn't note a leaver's id can't look it up to replace their token.

### What I tried
All of it was on the built server and Postgres 15.
- Filters' syntax and nesting, agencies with commas, quotes and backslashes, and parameters that are repeated, up to 2,001 of them.
- Sheets with blank, short or empty rows, stray quotes, a second header or CR line endings, and codes that a spreadsheet would take for numbers.
- One `Idempotency-Key` from two accounts, for another id or sheet, and after a refusal.
- A recount that several callers share, when the first hangs up, and when a hold is placed and lifted during it.
- The rebuild at a real 02:00, set by `TZ`, on two copies, during about 9,500 requests.
- A restart of Postgres during an import, a copy that freezes during one, a stalled upload, and twelve imports of 15 MB at once.
- An upgrade from the build before `done_on`, with both builds running. The old entry was unchanged, and a repeat across the upgrade was made once. Until the old copy stops, its new entries get a null `done_on`.
- Three million files of 5,000 agencies in one series, 20,000 series, a huge series beside 2,000 small ones, 300 revisions in each of 1,000 series, and a register of 400,000 entries. No forecast or list took over 10 s. A due list's spreadsheet of about 200 MB got 507, as NOTES.md says.

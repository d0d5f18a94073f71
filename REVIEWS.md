# Reviews

## 2027-01-07, at 36f5f53
I found one slowdown and one small wrong answer. I saw no wrong count, lost data or panic.

### Bugs
**1. Holds on many single files make a due list take about a minute.**
- Input: 50 series, each 7 years after `closure`. Ten imports add a million files, where file `n` (from 0) is in series `n % 50` and agency `A{n / 100000}`, and was closed `n % 2900` days after 2019-01-01. Then a lawsuit covers agency A0. There's no hold on an agency, so each of its 100,000 files gets a `POST /holds`. Wait a minute, for Postgres to update its statistics.
- Right answer: about the same times as before the holds, since there are no more files to go through. README.md gives 6 s for a million files' spreadsheet and up to 5 s for a page, and NOTES.md names no limit or cost for holds.
- What it did: it took these times, on four cores.

  | Request | No holds | 100,000 holds |
  |-|-|-|
  | `GET /due.csv?month=2027-03` | 3.1 s | 55 s |
  | `GET /due?agency=A9`, first page | 2.7 s | 45 s |
  | `GET /due`, first page | under 0.1 s | 5.4 s |
  | `GET /forecast?months=3`, recounted | 13 s | 37 s |

  While four of those spreadsheets were being made, a forecast from stored counts took 38 s. In another archive of a million files, whose holds I inserted by SQL, `GET /due?month=2070-01` took 6 s with none, 13 s with 20,000, 27 s with 50,000, 63 s with 100,000 and 115 s with 200,000.

**2. A due list refuses a blank `limit` (minor).**
- Input: `GET /due?limit=`
- Right answer: the first page, as for `GET /due`. NOTES.md says that a due list's parameter that's left blank is as good as left out, and a blank `month` or `after` is.
- What it did: 400, "limit: it has to be an integer".

### For the owner to decide
I saw each of these. They follow NOTES.md, or it's silent, but each could hurt someone.
1. **Should a held file's reference be changeable?** NOTES.md only says that its dates and agency can be corrected. I renamed held file B, added B again, and recorded that as destroyed, all while the hold stood. An agency's next import would add B back by itself, unheld. Renaming a file and then destroying it also lets an import bring back its old reference.
2. **Should a kept file be deletable?** I kept K until 2040, deleted it, and imported its row again. It was then on this month's list, to be destroyed. The register still says that it's kept until 2040.
3. **Should an older decision replace a newer one?** A file was kept until 2040 with `done_on` 2027-01-06, and then until 2027-01-07 with `done_on` 2026-11-01. It became due at once. The ticket asks for this, but late paperwork can undo a keep with no warning.
4. **How should a destruction be recorded once the program refuses its true date?** This goes further than the first question in NOTES.md.
   - A file that was due on 2027-01-05 gets 409 with `done_on` 2026-12-18, and 201 with no `done_on`. So the register only takes an early shredding under a false date.
   - A file that was due on 2026-06-30 was rightly shredded on 2026-12-18. A retroactive revision lengthened its period before the certificate came. It now gets 409, and stays in the counts until 2029. A hold that's placed in those weeks stops the entry too.
5. **Should a lifted hold be remembered?** This is the second question in NOTES.md. I placed a hold, had another manager lift it, and recorded the file as destroyed on that same day. No route shows that it was ever held.
6. **Should a misspelled name be refused?** `GET /forecast?agncy=W` answers for every agency. A sheet with the column `clousre` is imported, and its files wait for their trigger for ever. A misspelled field in JSON does get 400.
7. **Should an import be able to clear dates with no warning?** A sheet that was cut off just after a row's last comma is taken, and clears that file's date. Its answer is just `updated` 1.

### What I tried
All of it was on the built server and Postgres 15.
- About 2,700 random imports, corrections, revisions, holds, deletions and outcomes, on two copies, one of which was killed now and then. After each, a filtered forecast and a paged due list matched a model that I wrote, and so did the register at the end.
- The edges of `done_on`, `until`, `month` and `months`, dates in the years 1, 1582 and 8999, and time zones on each side of midnight. A misspelled `TZ` stops the server from starting.
- Odd text in sheets, names, filters and page keys: a byte-order mark, quotes, line breaks, NUL, `NULL`, formulas and 200 emoji.
- Each route with no token or a wrong one, others' saved filters, and a token that's replaced while its change waits.
- Repeats of an `Idempotency-Key`, the same outcome sent 20 times at once, and 2,000 requests from up to 1,000 callers.
- An import whose server is killed, whose database connection is ended, or whose upload is cut short. None saved anything.
- 100,000 files with 32 dates each, a million files in 5,000 series, and the rebuild, which I brought forward by SQL.

// The due list: the files that the forecast counts in one month.
import csv
import error
import time { Date, YearMonth }
import server/db { Page, Tx }
import server/http { SignedIn }
import server/owned
import server/sheets
import server/verbs { Verbs }
import ./access { User }
import ./counts { Group, group_of, standing_of }
import ./days { this_month }
import ./files { FileStatus, Found }
import ./long_reads { let_others_run }
import ./parameters
import ./retention { History }
import ./schedules
import ./selection { Filters, Selection }
import ./series
import ./tally { Horizon, Window }

pub fn add_routes(edit router: http.Router<User>) {
  // Due dates aren't stored, so a list may have to go through every file in the archive.
  router.with(long_reads.limits, group => {
    group.read("GET /due", list_due)
    group.read("GET /due.csv", download)
  })
}

// A route refuses any query parameter that isn't a field of a type that's listed for it here.
pub const queries: List<parameters.Taken> = [
  parameters.of<DueQuery>("GET /due").plus<Filters>().plus<owned.Wanted<1000>>(),
  parameters.of<DueQuery>("GET /due.csv").plus<Filters>(),
]

const batch_size = 1000
const max_remembered = 100_000

data DueQuery is http.Query { month: YearMonth? }

// One of the months of a forecast that begins with `first`.
data Month { first: YearMonth, wanted: YearMonth }

fn DueQuery.in_forecast(self) -> Month {
  first = this_month()
  wanted = @month else first
  if Horizon.of(first.months_until(wanted) + 1) is none {
    fail error.bad_request("The month has to be in the longest forecast, from this month on.")
  }

  Month { first, wanted }
}

// The forecast's first month has the overdue files too.
fn Month.includes(self, due_on: Date) -> Bool { max(due_on.year_month(), @first) == @wanted }

spec fn Month.offset(self) -> Int {
  (@wanted.year - @first.year) * 12 + @wanted.month - @first.month
}

spec fn Month.is_in(self, window: Window) -> Bool {
  window.first == @first and @offset() < window.months
}

// A filter can be slow, so this remembers its answer for each kind of file.
type Matcher { chosen: Selection, answers: Map<(Text, Group), Bool> = Map() }
  claim every key, answer in @answers { answer == @chosen.passes(key.0, key.1) }

fn Matcher.covers(edit self, code: Str, group: Group) -> Bool {
  claim identical(@chosen, old @chosen)
  claim if succeeds { result == @chosen.passes(code, group) }

  key = (copy code, copy group)
  if @answers.get(key) is some(answer) { return answer }

  let_others_run()
  answer = @chosen.covers(code, group)
  if @answers.size == max_remembered { @answers.clear() }
  @answers[key] = answer
  answer
}

// A due list under way. `codes` and `histories` have each series that the filters don't rule out,
// by its id.
type Scan { month: Month, matcher: Matcher, codes: Map<Int, Text>, histories: Map<Int, History> }

fn begin_scan(edit tx: Tx, take chosen: Selection, month: Month) -> Scan {
  var codes = Map<Int, Text>()
  for one in series.all_by_code(edit tx) {
    let_others_run()
    if chosen.covers_series(one.code) != some(false) { codes[one.id.value] = one.code }
  }

  histories = schedules.histories(edit tx, codes.keys())
  Scan { month, matcher: Matcher { chosen }, codes, histories }
}

// Whether a forecast with the same filters counts the file in the scan's month.
spec fn Scan.is_counted(self, found: Found, window: Window) -> Bool {
  @histories.get(found.file.series_id) is some(history)
    and @codes.get(found.file.series_id) is some(code)
    and @matcher.chosen.passes(code, group_of(history, found))
    and window.counts(standing_of(history, found), :month(@month.offset()))
}

// Returns the files of the batch that are on the list.
fn Scan.sift(edit self, batch: [Found]) -> List<FileStatus> {
  claim every window: Window {
    if succeeds and @month.is_in(window) {
      result.map(item => item.file.id)
        == batch.filter(found => (old self).is_counted(found, window)).map(found => found.file.id)
    }
  }

  // No list sends a manager to a file that's held.
  claim if succeeds {
    every item in result {
      any found in batch { found.file.id == item.file.id and not found.is_held }
    }
  }

  var listed = List<FileStatus>()
  for found in batch {
    status = found.status(@histories[found.file.series_id])
    if status.due_on is some(day) and @month.includes(day) {
      group = counts.group_under(status.schedule, found)
      if @matcher.covers(@codes[found.file.series_id], group) { listed.push(status) }
    }
  }

  listed
}

// Goes through one batch of files, so the page may be empty even if it isn't the last.
fn Scan.next_batch(edit self, edit tx: Tx, after: Text?) -> Page<FileStatus> {
  // `is true` has Postgres walk the files by id. With a plain `= any`, just after a large import,
  // it takes a series to be small, and sorts all of it for each batch.
  rows =
    files.with_holds().where("(series_id in (select unnest({@codes.keys()}::bigint[]))) is true")
  batch = tx.page<Found>(rows, "id", db.PageRequest { after, limit: batch_size })
  Page { items: @sift(batch.items), next: batch.next }
}

fn list_due(
  caller: SignedIn<User>,
  query: DueQuery,
  filters: Filters,
  paging: owned.Wanted<1000>,
) -> Page<FileStatus> {
  (month, request) = (query.in_forecast(), paging.page())
  var nothing = ()
  db.long_snapshot(edit nothing, (tx, _) => {
    var scan = begin_scan(edit tx, filters.selection(caller, edit tx), month)

    // It takes one file more than the page holds to tell that there's another page.
    var items = List<FileStatus>(), after = request.after
    loop {
      batch = scan.next_batch(edit tx, after)
      items.extend(batch.items)
      if items.size > request.limit or batch.next is none { break }
      after = batch.next
    }

    if items.size <= request.limit { return Page { items, next: none } }

    // Only the library can write a `next`, so it's given those files to page.
    ids = items.first_items(request.limit + 1).map(item => item.file.id.value)
    next = tx.page<files.File>(access.files().where("id = any({ids})"), "id", request).next
    items.truncate(request.limit)
    Page { items, next }
  })
}

fn download(caller: SignedIn<User>, query: DueQuery, filters: Filters) -> http.Response {
  month = query.in_forecast()
  var sheet = csv.Writer.for_people(',', [:general, :words, :words, :words])
  sheet.write_row(["Id", "Reference", "Series", "Agency", "Due on", "Action"])
  db.long_snapshot(edit sheet, (tx, out) => {
    var scan = begin_scan(edit tx, filters.selection(caller, edit tx), month)
    var after: Text? = none
    loop {
      batch = scan.next_batch(edit tx, after)
      for item in batch.items { write_item(edit out, item, scan.codes[item.file.series_id]) }

      if batch.next is none { break }
      after = batch.next
    }
  })

  sheets.download("due.csv", sheet)
}

fn write_item(edit sheet: csv.Writer, item: FileStatus, code: Str) {
  due_on = item.due_on else panic("only files that are due are listed")
  file = item.file
  sheet.write_row([
    "{file.id.value}",
    file.reference,
    code,
    file.agency,
    "{due_on}",
    item.action.name,
  ])
}

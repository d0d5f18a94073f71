// The forecast: how many of each series' files fall due in each of the coming months.
import csv
import error
import format { Flat }
import json { Json }
import settings { Given }
import tasks
import time { YearMonth }
import zone { Zone }
import server/db { Tx }
import server/http { SignedIn }
import server/sheets
import server/verbs { Verbs }
import ./access
import ./counts { Counts }
import ./saved_filters
import ./selection { FilterText, Selection }
import ./series { Series }
import ./tally { Figure, Horizon, Line, Window }

pub fn add_routes(edit router: http.Router<Text>) {
  // A forecast may have to count every file in the archive.
  router.with(http.Options { time_limit: 5m, cpu: 60s }, group => {
    group.read("GET /forecast", forecast)
    group.read("GET /forecast.csv", download)
  })
}

data Wanted is http.Query {
  months: Horizon = 36,
  series: List<Text> = [],
  agency: List<Text> = [],
  trigger: List<Text> = [],
  filter: FilterText?,
  saved_filter: Int?,
}

fn Wanted.selection(self, caller: SignedIn<Text>, edit tx: Tx) -> Selection {
  var chosen = selection.everything()
  chosen.narrow_to(:series, @series)
  chosen.narrow_to(:agency, @agency)
  chosen.narrow_to(:trigger, @trigger)
  if @filter is some(text) { chosen.narrow(text) }
  if @saved_filter is some(id) { chosen.narrow(saved_filters.text_of(caller, edit tx, id)) }
  chosen
}

data SeriesLine is Json { series: Series, line: Flat<Line> }
data Forecast is Json { months: List<YearMonth>, lines: List<SeriesLine>, total: Line }

// An ordinary snapshot is ended if it's idle for a few seconds, which a long filter could cause.
fn forecast(caller: SignedIn<Text>, wanted: Wanted) -> Forecast {
  this_month = Given<Zone>.get().to_local(Clock.now()).date.year_month()
  window = Window { first: this_month, months: wanted.months }
  var nothing = ()
  db.long_snapshot(edit nothing, (tx, _) => {
    chosen = wanted.selection(caller, edit tx)
    add_up(edit tx, chosen, window)
  })
}

fn line_of(stored: Counts, code: Str, chosen: Selection, window: Window) -> Line {
  claim if succeeds { result.due.size == window.months }
  claim if succeeds {
    every figure: Figure {
      result.figure(figure) == stored.entry_list().sum(entry => {
        if chosen.covers(code, entry.key) { entry.value.figure(window, figure) } else { 0 }
      })
    }
  }

  var line = Line.empty(window)
  for group, part in stored {
    let_others_run()
    if chosen.covers(code, group) { line.add(part, window) }
  }

  line
}

fn add_up(edit tx: Tx, chosen: Selection, window: Window) -> Forecast {
  // The total is the sum of the lines.
  claim if succeeds {
    every figure: Figure {
      result.total.figure(figure) == result.lines.sum(row => row.line.value.figure(figure))
    }
  }

  var lines = List<SeriesLine>(), total = Line.empty(window)
  for series in tx.all<Series>("select * from {access.series()} order by code") {
    invariant total.due.size == window.months
    invariant every figure: Figure {
      total.figure(figure) == lines.sum(row => row.line.value.figure(figure))
    }

    covers_all = chosen.covers_series(series.code)
    if covers_all == some(false) { continue }

    line = line_of(counts.stored(edit tx, series.id.value), series.code, chosen, window)
    if line.files > 0 or covers_all == some(true) {
      total.add_line(line)
      lines.push(SeriesLine { series, line: Flat(line) })
    }
  }

  last_month = window.first.plus_months(window.months - 1) else panic("it's long before 9999")
  Forecast { months: window.first.through(last_month), lines, total }
}

fn let_others_run() {
  if not tasks.yield_now() {
    fail error.unavailable("The forecast was canceled or took too long.")
  }
}

fn download(caller: SignedIn<Text>, wanted: Wanted) -> http.Response {
  Forecast { months, lines, total } = forecast(caller, wanted)
  var sheet = csv.Writer.for_people(',', [:words, :words])
  sheet.write_row(["Series", "Title"] + months.map(month => "{month}") + total_headings)
  for row in lines {
    write_line(edit sheet, row.series.code, row.series.title, row.line.value)
    let_others_run()
  }

  write_line(edit sheet, "", "Total", total)
  sheets.download("forecast.csv", sheet)
}

const total_headings: List<Text> = [
  "Held",
  "Beyond horizon",
  "Files",
  "Overdue (in first month)",
  "Awaiting trigger (in beyond horizon)",
]

fn write_line(edit sheet: csv.Writer, code: Str, title: Str, line: Line) {
  sheet.write_cell(code)
  sheet.write_cell(title)
  for count in line.due { sheet.write_cell("{count}") }
  for count in [line.held, line.beyond_horizon, line.files, line.overdue, line.awaiting_trigger] {
    sheet.write_cell("{count}")
  }

  sheet.end_row()
}

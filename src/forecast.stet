// The forecast: how many of each series' files fall due in each of the coming months.
import csv
import format { Flat }
import json { Json }
import settings { Given }
import time { YearMonth }
import zone { Zone }
import server/db { Tx }
import server/http { SignedIn }
import server/sheets
import server/verbs { Verbs }
import ./access
import ./counts
import ./saved_filters
import ./selection { FilterText, Selection }
import ./series { Series }
import ./tally { Horizon, Line, Window }

pub fn add_routes(edit router: http.Router<Text>) {
  // A forecast may have to count every file in the archive.
  router.with(http.Options { time_limit: 5m, cpu: 60s }, group => {
    group.query("GET /forecast", forecast)
    group.query("GET /forecast.csv", download)
  })
}

data Wanted is http.Query {
  months: Horizon = 36,
  series: List<Text> = [],
  agency: List<Text> = [],
  trigger: List<Text> = [],
  filter: FilterText?,
  saved_filter: Int?,
}

fn Wanted.selection(self, caller: SignedIn<Text>, edit tx: Tx) -> Selection {
  var chosen = selection.everything()
  chosen.narrow_to(:series, @series)
  chosen.narrow_to(:agency, @agency)
  chosen.narrow_to(:trigger, @trigger)
  if @filter is some(text) { chosen.narrow(text) }
  if @saved_filter is some(id) { chosen.narrow(saved_filters.text_of(caller, edit tx, id)) }
  chosen
}

data SeriesLine is Json { series: Series, line: Flat<Line> }
data Forecast is Json { months: List<YearMonth>, lines: List<SeriesLine>, total: Line }

fn forecast(caller: SignedIn<Text>, edit tx: Tx, wanted: Wanted) -> Forecast {
  chosen = wanted.selection(caller, edit tx)
  this_month = Given<Zone>.get().to_local(Clock.now()).date.year_month()
  window = Window { first: this_month, months: wanted.months }

  var lines = List<SeriesLine>(), total = Line.empty(window)
  for series in tx.all<Series>("select * from {access.series()} order by code") {
    covers_all = chosen.covers_series(series.code)
    if covers_all == some(false) { continue }

    var line = Line.empty(window)
    for group, part in counts.stored(edit tx, series.id.value) {
      if not chosen.covers(series.code, group) { continue }
      line.add(part, window)
      total.add(part, window)
    }

    if line.files > 0 or covers_all == some(true) {
      lines.push(SeriesLine { series, line: Flat(line) })
    }
  }

  last_month = this_month.plus_months(window.months - 1) else panic("it's long before 9999")
  Forecast { months: this_month.through(last_month), lines, total }
}

fn download(caller: SignedIn<Text>, edit tx: Tx, wanted: Wanted) -> http.Response {
  Forecast { months, lines, total } = forecast(caller, edit tx, wanted)
  var sheet = csv.Writer.for_people(',', [:words, :words])
  sheet.write_row(["Series", "Title"] + months.map(month => "{month}") + total_headings)
  for row in lines {
    write_line(edit sheet, row.series.code, row.series.title, row.line.value)
  }

  write_line(edit sheet, "", "Total", total)
  sheets.download("forecast.csv", sheet)
}

const total_headings: List<Text> = [
  "Held",
  "Beyond horizon",
  "Files",
  "Overdue (in first month)",
  "Awaiting trigger (in beyond horizon)",
]

fn write_line(edit sheet: csv.Writer, code: Str, title: Str, line: Line) {
  sheet.write_cell(code)
  sheet.write_cell(title)
  for count in line.due { sheet.write_cell("{count}") }
  for count in [line.held, line.beyond_horizon, line.files, line.overdue, line.awaiting_trigger] {
    sheet.write_cell("{count}")
  }

  sheet.end_row()
}

// The forecast: how many of each series' files fall due in each of the coming months.
import csv
import format { Flat }
import json { Json }
import time { YearMonth }
import server/db { Tx }
import server/http { SignedIn }
import server/sheets
import server/verbs { Verbs }
import ./access { User }
import ./counts { Counts, are_counts_of, group_of, standing_of }
import ./days { this_month }
import ./files { Found }
import ./long_reads { let_others_run }
import ./parameters
import ./retention { History }
import ./selection { Filters, Selection }
import ./series { Series, all_by_code }
import ./tally { Figure, Horizon, Line, Window }

pub fn add_routes(edit router: http.Router<User>) {
  // A forecast may have to count every file in the archive.
  router.with(long_reads.limits, group => {
    group.read("GET /forecast", forecast)
    group.read("GET /forecast.csv", download)
  })
}

// A route refuses any query parameter that isn't a field of a type that's listed for it here.
pub const queries: List<parameters.Taken> = [
  parameters.of<ForecastQuery>("GET /forecast").plus<Filters>(),
  parameters.of<ForecastQuery>("GET /forecast.csv").plus<Filters>(),
]

const usual_months = 36

data ForecastQuery is http.Query { months: Horizon? }

data SeriesLine is Json { series: Series, line: Flat<Line> }
data Forecast is Json { months: List<YearMonth>, lines: List<SeriesLine>, total: Line }

// An ordinary snapshot is ended if it's idle for a few seconds, which a long filter could cause.
fn forecast(caller: SignedIn<User>, query: ForecastQuery, filters: Filters) -> Forecast {
  claim if succeeds {
    any add_up(_, _, window) returned made {
      window.months == (query.months else usual_months) and identical(result, made)
    }
  }

  window = Window { first: this_month(), months: query.months else usual_months }
  var nothing = ()
  db.long_snapshot(edit nothing, (tx, _) => {
    chosen = filters.selection(caller, edit tx)
    add_up(edit tx, chosen, window)
  })
}

// What a figure should be, from going through a series' files one by one.
spec fn by_hand(
  history: History,
  all: [Found],
  code: Str,
  chosen: Selection,
  window: Window,
  figure: Figure,
) -> Int {
  all.count(found => {
    chosen.passes(code, group_of(history, found))
      and window.counts(standing_of(history, found), figure)
  })
}

// Such a line has as many files as match, and a held one is in no month, nor beyond the horizon.
pub proof fn no_file_is_lost(
  line: Line,
  history: History,
  all: [Found],
  code: Str,
  chosen: Selection,
  window: Window,
) {
  require every figure: Figure {
    line.figure(figure) == by_hand(history, all, code, chosen, window, figure)
  }

  spec matching = all.filter(found => chosen.passes(code, group_of(history, found)))
  claim line.files == matching.size
  claim line.held == matching.count(found => found.is_held)
  claim line.due.sum() + line.beyond_horizon == matching.count(found => not found.is_held)

  prove line.files == by_hand(history, all, code, chosen, window, :files)
  prove line.held == by_hand(history, all, code, chosen, window, :held)
  prove every found in all { window.counts(standing_of(history, found), :files) }
  prove every found in all {
    window.counts(standing_of(history, found), :held) == found.is_held
  }
}

fn line_of(stored: Counts, code: Str, chosen: Selection, window: Window) -> Line {
  claim if succeeds { result.due.size == window.months }

  // Whichever files the counts were made from, the line is a full recount of those that match.
  claim every history: History, all: List<Found>, figure: Figure {
    if succeeds and are_counts_of(stored, history, all) {
      result.figure(figure) == by_hand(history, all, code, chosen, window, figure)
    }
  }

  var line = Line.empty(window)
  for group, part in stored {
    let_others_run()
    if chosen.covers(code, group) { line.add(part, window) }
  }

  prove every figure: Figure {
    line.figure(figure) == stored.entry_list().sum(entry => {
      if chosen.passes(code, entry.key) { entry.value.figure(window, figure) } else { 0 }
    })
  }

  prove every history: History, all: List<Found>, figure: Figure {
    if are_counts_of(stored, history, all) {
      line.figure(figure) == by_hand(history, all, code, chosen, window, figure)
    }
  } by {
    counts.groups_add_up(stored, history, all, window, figure, group => chosen.passes(code, group))
  }

  line
}

// Whether the line is a full recount of the files that its series' stored counts were made from.
spec fn is_recount(row: SeriesLine, chosen: Selection, window: Window) -> Bool {
  any counts.stored(_, id) returned stored {
    id == row.series.id.value and every history: History, all: List<Found>, figure: Figure {
      if are_counts_of(stored, history, all) {
        row.line.value.figure(figure)
          == by_hand(history, all, row.series.code, chosen, window, figure)
      }
    }
  }
}

// Whether the filter rules out the series by its code, or else each of its files.
spec fn is_filtered_out(series: Series, chosen: Selection, window: Window) -> Bool {
  covers_all = chosen.covers_series(series.code)
  covers_all == some(false)
    or (covers_all is none and any counts.stored(_, id) returned stored {
      id == series.id.value and every history: History, all: List<Found> {
        if are_counts_of(stored, history, all) {
          by_hand(history, all, series.code, chosen, window, :files) == 0
        }
      }
    })
}

fn add_up(edit tx: Tx, chosen: Selection, window: Window) -> Forecast {
  claim if succeeds {
    every row in result.lines { is_recount(row, chosen, window) }
  }

  // Each series has one line, unless it's filtered out.
  claim if succeeds {
    last all_by_code returned listed and every series in listed {
      result.lines.any(row => row.series == series) or is_filtered_out(series, chosen, window)
    }
  }

  claim if succeeds {
    last all_by_code returned listed and every series: Series {
      result.lines.count(row => row.series == series) <= listed.count_of(series)
    }
  }

  // The total is the sum of the lines.
  claim if succeeds {
    every figure: Figure {
      result.total.figure(figure) == result.lines.sum(row => row.line.value.figure(figure))
    }
  }

  var lines = List<SeriesLine>(), total = Line.empty(window)
  listed = all_by_code(edit tx)
  for done, series in listed {
    invariant every one: Series {
      lines.count(row => row.series == one) <= listed[..done].count_of(one)
    }

    invariant every one in listed[..done] {
      lines.any(row => row.series == one) or is_filtered_out(one, chosen, window)
    }

    let_others_run()
    covers_all = chosen.covers_series(series.code)
    if covers_all == some(false) { continue }

    line = line_of(counts.stored(edit tx, series.id.value), series.code, chosen, window)
    if line.files > 0 or covers_all == some(true) {
      total.add_line(line)
      lines.push(SeriesLine { series, line: Flat(line) })
    }
  }

  last_month = window.first.plus_months(window.months - 1) else panic("it's long before 9999")
  Forecast { months: window.first.through(last_month), lines, total }
}

fn download(caller: SignedIn<User>, query: ForecastQuery, filters: Filters) -> http.Response {
  Forecast { months, lines, total } = forecast(caller, query, filters)
  var sheet = csv.Writer.for_people(',', [:words, :words])
  sheet.write_row(["Series", "Title"] + months.map(month => "{month}") + total_headings)
  for row in lines {
    write_line(edit sheet, row.series.code, row.series.title, row.line.value)
    let_others_run()
  }

  write_line(edit sheet, "", "Total", total)
  sheets.download("forecast.csv", sheet)
}

const total_headings: List<Text> = [
  "Held",
  "Beyond horizon",
  "Files",
  "Overdue (in first month)",
  "Awaiting trigger (in beyond horizon)",
]

fn write_line(edit sheet: csv.Writer, code: Str, title: Str, line: Line) {
  sheet.write_cell(code)
  sheet.write_cell(title)
  for count in line.due { sheet.write_cell("{count}") }
  for count in [line.held, line.beyond_horizon, line.files, line.overdue, line.awaiting_trigger] {
    sheet.write_cell("{count}")
  }

  sheet.end_row()
}

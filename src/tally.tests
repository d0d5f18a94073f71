import time { Date }

fn due_on(day: Str) -> Standing { :due(Date.parse(day) else panic("that's a date")) }

fn line_of(standings: [Standing], window: Window) -> Line {
  var tally = Tally.new(), line = Line.empty(window)
  for standing in standings { tally.add(standing) }
  line.add(tally, window)
  line
}

test "each file lands in one place, even at the window's edges" {
  window = Window { first: YearMonth { year: 2027, month: 11 }, months: 3 }
  days = ["1990-05-05", "2027-10-31", "2027-11-01", "2028-01-01", "2028-01-31", "2028-02-01"]
  expect line_of(days.map(day => due_on(day)) + [:held, :awaiting_trigger], window) == Line {
    due: [3, 0, 2],
    held: 1,
    beyond_horizon: 2,
    files: 8,
    overdue: 2,
    awaiting_trigger: 1,
  }
}

test "two tallies make the same line as one with all their files" (
  first: List<Standing>,
  second: List<Standing>,
  window: Window,
) {
  var line = line_of(first, window), tally = Tally.new()
  for standing in second { tally.add(standing) }
  line.add(json.decode<Tally>(json.encode(tally)), window)
  expect line == line_of(first + second, window)
}

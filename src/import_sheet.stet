// Reads the CSV of a bulk import. Its columns are reference, series and agency, and then one for
// each trigger whose dates it gives.
import csv
import error
import time { Date }
import ./names { Name }
import ./retention { Dates, EventDate, Trigger, max_triggers }

const max_rows = 100_000
const first_columns: List<Text> = ["reference", "series", "agency"]

// `number` counts the header as row 1. `dates` has an item for each of the sheet's triggers, which
// is none if its cell is empty.
pub data SheetRow {
  number: Int,
  reference: Name,
  series: Name,
  agency: Name,
  dates: List<EventDate?>,
}

pub data Sheet { triggers: List<Trigger>, rows: List<SheetRow> }

// Fails with a 4xx that says which row is at fault.
pub fn read(body: [u8]) -> Sheet {
  text = body.utf8() else fail error.bad_request("The sheet isn't in UTF-8.")
  read_text(text) catch csv.ParseError(e) { fail e.error() }
}

fn read_text(text: Str) -> Sheet {
  var reader = csv.named_reader(text, ',', max_cells: first_columns.size + max_triggers)
  if reader.names.first_items(first_columns.size) != first_columns {
    fail error.bad_request("The first columns have to be reference, series and agency.")
  }

  triggers = reader.names[first_columns.size..].map(name => {
    Trigger.of(name)
      else fail error.bad_request("Each later column has to be a trigger, such as final_payment.")
  })

  var rows = List<SheetRow>(), references = Set<Text>()
  while reader.next() {
    if rows.size == max_rows {
      fail error.new(413, "A sheet can have up to {max_rows} files.")
    }

    row = read_row(reader.row_number, reader.row)
    if references.has(row.reference) {
      fail error.bad_request("Row {row.number} repeats an earlier row's reference.")
    }

    references.add(row.reference)
    rows.push(row)
  }

  Sheet { triggers, rows }
}

fn read_row(number: Int, cells: [Text]) -> SheetRow {
  SheetRow {
    number,
    reference: read_name(number, "reference", cells[0]),
    series: read_name(number, "series", cells[1]),
    agency: read_name(number, "agency", cells[2]),
    dates: cells[first_columns.size..].map(cell => read_date(number, cell)),
  }
}

fn read_name(number: Int, column: Literal, cell: Str) -> Name {
  // The database would refuse this too, but doesn't see a row that's passed over.
  if cell.contains("\u{0}") {
    fail error.bad_request("Row {number}: the {column} can't have a NUL.")
  }

  Name.of(cell) else fail error.bad_request(
    "Row {number}: the {column} must have 1 to 200 characters, with no space at either end."
  )
}

fn read_date(number: Int, cell: Str) -> EventDate? {
  if cell.is_empty() { return none }
  if Date.parse(cell) is some(day) and EventDate.of(day) is some(checked) { return checked }
  fail error.bad_request("Row {number}: a date must be like 2027-01-31, in the years 1 to 8999.")
}

// Returns a file's dates after the import. It keeps those that the sheet has no column for.
pub fn Sheet.merge_dates(self, row: SheetRow, before: Dates) -> Dates {
  claim every trigger: Trigger {
    if succeeds and not @triggers.has(trigger) { result.get(trigger) == before.get(trigger) }
  }

  // Each cell sets or clears its date. A sheet that has a column twice is refused as it's read.
  spec are_distinct = every j in 0..@triggers.size {
    every i in 0..j { @triggers[i] != @triggers[j] }
  }

  claim every at, trigger in @triggers {
    if succeeds and are_distinct { result.get(trigger) == row.dates[at] }
  }

  var dates = Map<Trigger, EventDate>()
  for trigger, day in before {
    if not @triggers.has(trigger) { dates[trigger] = day }
  }

  for at, trigger in @triggers {
    invariant every i in 0..@triggers.size {
      if are_distinct {
        if i < at {
          i < row.dates.size and dates.get(@triggers[i]) == row.dates[i]
        } else {
          not dates.has(@triggers[i])
        }
      }
    }

    if row.dates[at] is some(day) { dates[trigger] = day }
  }

  Dates.of(dates)
    else fail error.bad_request("Row {row.number} would give its file over {max_triggers} dates.")
}

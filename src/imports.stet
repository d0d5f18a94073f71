// Bulk imports, which add or update files by their references. Each is one transaction.
import error
import json { Json }
import sql { Row }
import server/db { Tx }
import server/http
import ./access { Change, Editor, User }
import ./files { Found }
import ./import_sheet { Sheet, SheetRow }
import ./parameters
import ./rebuild
import ./register
import ./retention { Dates }
import ./turns

pub fn add_routes(edit router: http.Router<User>) {
  router.with(http.Options { max_body: 16 << 20, cpu: 10s }, group => {
    turns.change(edit group, "POST /imports", import_files)
  })
}

// A route refuses any query parameter that isn't a field of a type that's listed for it here.
pub const queries: List<parameters.Taken> = [parameters.of<ImportQuery>("POST /imports")]

const batch_size = 2000

data ImportQuery is http.Query { change_agency: Bool? }
data Imported is Json { added: Int, updated: Int, skipped: Int, rebuild_at: Moment }

fn import_files(editor: Editor, edit tx: Tx, query: ImportQuery, body: http.Body) -> Imported {
  sheet = import_sheet.read(body.bytes)
  series_ids = find_series(edit tx, sheet.rows)

  // A file that moves changes the counts of the series that it leaves too.
  references = sheet.rows.map(row => row.reference)
  earlier_ids = tx.all<Int>(
    "select distinct series_id from {access.files()} where reference = any({references})"
  )

  changed_ids = series_ids.values() + earlier_ids
  rebuild_at = rebuild.schedule(edit tx, changed_ids)
  change = editor.change(edit tx, changed_ids)
  var updated = 0, skipped = 0
  for batch in sheet.rows.chunks(batch_size) {
    known = look_up(edit tx, batch)
    if query.change_agency != some(true) { must_keep_agencies(batch, known) }
    wanted = batch.filter(row => not known.retired.has(row.reference))
    save_batch(edit tx, change, sheet, wanted, known.existing, series_ids)
    skipped += batch.size - wanted.size
    updated += known.existing.size
  }

  Imported { added: sheet.rows.size - updated - skipped, updated, skipped, rebuild_at }
}

data Coded is Row { id: Int, code: Text }

// Returns the id of each series that the rows name, by its code.
fn find_series(edit tx: Tx, rows: [SheetRow]) -> Map<Text, Int> {
  codes = Set.of(rows.map(row => row.series)).keys()
  found = tx.all<Coded>("select id, code from {access.series()} where code = any({codes})")
  ids = Map.of(found, series => (copy series.code, series.id))
  if rows.first_where(row => not ids.has(row.series)) is some(row) {
    fail error.bad_request("Row {row.number}: no series has that code.")
  }

  ids
}

// The files that have a batch's references, and the last agencies of those that have gone.
data Known { existing: Map<Text, Found>, retired: Map<Text, Text> }

fn look_up(edit tx: Tx, batch: [SheetRow]) -> Known {
  references = batch.map(row => row.reference)
  found =
    tx.all<Found>("select * from {files.with_holds()} as found where reference = any({references})")

  Known {
    existing: Map.of(found, one => (copy one.file.reference, copy one)),
    retired: register.retired(edit tx, references),
  }
}

// A sheet can't show whether a row corrects a file's agency, or is another agency's file.
fn must_keep_agencies(batch: [SheetRow], known: Known) {
  for row in batch {
    agency = known.existing.get(row.reference)?.file.agency
      else known.retired.get(row.reference)
      else continue

    if agency != row.agency {
      fail error.conflict(
        "Row {row.number}: that reference is another agency's. If this is a correction, send change_agency=true.",
        code: "other_agency",
      )
    }
  }
}

data FileRow is Row { reference: Text, series_id: Int, agency: Text, dates: json.AsText<Dates> }

fn save_batch(
  edit tx: Tx,
  change: Change,
  sheet: Sheet,
  batch: [SheetRow],
  existing: Map<Text, Found>,
  series_ids: Map<Text, Int>,
) {
  file_rows = batch.map(row => {
    series_id = series_ids[row.series]
    var dates_before: Dates = Map()
    if existing.get(row.reference) is some(before) {
      // The database would refuse too, but wouldn't say which row.
      if before.is_held and before.file.series_id != series_id {
        fail error.conflict("Row {row.number}: a file under a hold can't move to another series.")
      }

      dates_before = before.file.dates.value
    }

    dates = json.AsText(sheet.merge_dates(row, dates_before))
    FileRow { reference: row.reference, series_id, agency: row.agency, dates }
  })

  _ = tx.insert_all(change.files(), file_rows, on_conflict: """
    (reference) do update
    set series_id = excluded.series_id, agency = excluded.agency, dates = excluded.dates
    """)
}

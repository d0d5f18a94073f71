// The routes for the archive's files.
import error
import json { Json }
import sql { Row }
import time { Date }
import server/db { Page, Tx }
import server/http { Created, SignedIn }
import server/owned
import server/row_ids { Id }
import server/verbs { Verbs }
import ./access { Editor, Files, User }
import ./days { local_date }
import ./names { Name }
import ./parameters
import ./register
import ./retention { Action, Dates, History, Schedule }
import ./schedules
import ./series
import ./turns

pub fn add_routes(edit router: http.Router<User>) {
  turns.change(edit router, "POST /files", add_file)
  router.read("GET /files", list_files)
  router.query("GET /files/:id", show_file)
  turns.change(edit router, "PUT /files/:id", replace_file)
  turns.change(edit router, "DELETE /files/:id", delete_file)
}

// A route refuses any query parameter that isn't a field of a type that's listed for it here.
pub const queries: List<parameters.Taken> = [
  parameters.of<FileQuery>("GET /files").plus<owned.Wanted<1000>>(),
]

pub data File is Json, Row {
  id: Id<Files>,
  reference: Text,
  series_id: Int,
  agency: Text,
  dates: json.AsText<Dates>,
}

// `dates` is required, so that a PUT can't erase them by leaving it out.
data NewFile is Json { reference: Name, series_id: Int, agency: Name, dates: json.AsText<Dates> }

pub data Found is Row { file: File, is_held: Bool, kept_until: Date? }

// Files are read in batches of 1,000 or 2,000. So while no more than this many have holds of their
// own, reading all the holds costs no more than looking up each file of a batch. It's a Sql so that
// it's part of the statement's text, where Postgres can plan by it.
const few_held_files: Sql = "1000"

// Every file, with whether it's under any hold. Every route and recount learns that here. The rules
// `held_file_is_kept` and `held_file_stays_in_its_series` in database.stet work it out for
// themselves, so a new kind of hold has to be added to them too.
//
// For a plain `exists`, Postgres reads all the holds for each batch of files. That's fastest while
// few files are held. Past that, `offset 0` has it look up each file in the index, which it
// wouldn't use for a few. And `is not null` keeps it from reading the files' holds for the series'.
pub fn with_holds() -> sql.Rows<Found> {
  """
    select file.*,
      exists (
        select 1 from {access.holds()}
        where hold.series_id = file.series_id and hold.series_id is not null)
      or case
        when exists (select distinct hold.file_id from {access.holds()} offset {few_held_files})
        then exists (select 1 from {access.holds()} where hold.file_id = file.id offset 0)
        else exists (select 1 from {access.holds()} where hold.file_id = file.id)
      end as is_held
    from {access.files()}
    """
}

pub fn find(edit tx: Tx, id: Int) -> Found {
  tx.find<Found>(with_holds(), id) else fail error.not_found("There's no such file.")
}

// Returns the files in the order of their ids in the list.
pub fn find_all(edit tx: Tx, ids: [Int]) -> List<Found> {
  rows = tx.all<Found>("select * from {with_holds()} as found where id = any({ids})")
  by_id = Map.of(rows, found => (found.file.id.value, copy found))
  ids.map(id => by_id.get(id) else fail error.not_found("There's no file with the id {id}."))
}

fn must_not_be_retired(edit tx: Tx, reference: Text) {
  if not register.retired(edit tx, [reference]).is_empty() {
    fail error.conflict(
      "A file with that reference was destroyed or transferred.",
      code: "reference_retired",
    )
  }
}

fn add_file(editor: Editor, edit tx: Tx, new: NewFile) -> Created<File> {
  series.must_exist(edit tx, new.series_id)
  must_not_be_retired(edit tx, new.reference)
  change = editor.change(edit tx, [new.series_id])
  added = tx.execute_one<File>("""
    insert into {change.files()} (reference, series_id, agency, dates)
    values ({new.reference}, {new.series_id}, {new.agency}, {new.dates})
    on conflict (reference) do nothing returning *
    """)
    else fail error.conflict("Another file has that reference.", code: "reference_taken")

  Created(added)
}

data FileQuery is http.Query { series_id: Int?, reference: Text? }

fn list_files(_: SignedIn<User>, query: FileQuery, paging: owned.Wanted<1000>) -> Page<File> {
  var rows = access.files()
  if query.series_id is some(id) { rows = rows.where("series_id = {id}") }
  if query.reference is some(reference) { rows = rows.where("reference = {reference}") }
  db.page<File>(rows, "id", paging.page())
}

pub data FileStatus is Json {
  file: File,
  schedule: Schedule,
  status: Literal,
  due_on: Date?,
  action: Action,
  kept_until: Date?,
}

pub fn Found.status(self, history: History) -> FileStatus {
  schedule = history.schedule_for(@file.dates.value)
  standing = schedule.standing(@file.dates.value, @is_held, @kept_until)
  status: Literal = match standing {
    :held => "held"
    :awaiting_trigger => "awaiting_trigger"
    :due(_) => "scheduled"
  }

  action = schedule.action_for(@file.dates.value, @kept_until)
  FileStatus {
    file: @file,
    schedule,
    status,
    due_on: standing.due_on(),
    action,
    kept_until: @kept_until,
  }
}

fn show_file(_: SignedIn<User>, edit tx: Tx, id: Int) -> FileStatus {
  found = find(edit tx, id)
  found.status(schedules.history(edit tx, found.file.series_id))
}

// If a held or kept file's reference were freed, an import could add it again with no protection.
fn must_be_unprotected(found: Found, what: Literal) {
  if found.is_held { fail error.conflict("A file under a hold can't be {what}.") }
  if found.kept_until is some(until) and until > local_date(Clock.now()) {
    fail error.conflict("A file that's kept past today can't be {what}.")
  }
}

fn replace_file(editor: Editor, edit tx: Tx, id: Int, new: NewFile) -> File {
  found = find(edit tx, id)
  before = found.file
  series.must_exist(edit tx, new.series_id)
  if new.reference != before.reference {
    must_not_be_retired(edit tx, new.reference)
    must_be_unprotected(found, "renamed")
  }

  NewFile { reference, series_id, agency, dates } = new
  after = File { id: before.id, reference, series_id, agency, dates }
  change = editor.change(edit tx, [before.series_id, after.series_id])
  tx.save(change.files(), before, after)
  after
}

fn delete_file(editor: Editor, edit tx: Tx, id: Int) {
  found = find(edit tx, id)
  must_be_unprotected(found, "deleted")
  change = editor.change(edit tx, [found.file.series_id])
  tx.delete(change.files(), found.file)
}

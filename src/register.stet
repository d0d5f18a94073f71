// The register of what became of each file. Entries are only ever added.
import format { Flat }
import json { Json }
import sql { Row }
import time { Date }
import server/db { Page, Tx }
import server/http { SignedIn }
import server/owned
import server/verbs { Verbs }
import ./access { Editor, User }
import ./parameters
import ./retention { Dates, Schedule }

pub fn add_routes(edit router: http.Router<User>) { router.read("GET /outcomes", list_entries) }

// A route refuses any query parameter that isn't a field of a type that's listed for it here.
pub const queries: List<parameters.Taken> = [
  parameters.of<EntryQuery>("GET /outcomes").plus<owned.Wanted<1000>>(),
]

pub type Outcome = destroyed | transferred | kept
pub Outcome is Json
pub Outcome is Row

// From `file_id` on, these are the file's as it stood just before.
pub data Entry is Row {
  outcome: Outcome,
  until: Date?,
  note: Text,
  account_id: Int,
  recorded_at: Moment,
  done_on: Date?,  // Only an entry from before this column was added has none.
  file_id: Int,
  reference: Text,
  series: Text,
  agency: Text,
  dates: json.AsText<Dates>,
  schedule: json.AsText<Schedule>,
  due_on: Date?,
}

pub Entry is Json { writes_null = true }

// Changes take turns, so ids go up in the order in which entries are committed.
pub fn add(editor: Editor, edit tx: Tx, entries: [Entry]) {
  _ = tx.insert_all(editor.register(), entries)
}

data Retired is Row { reference: Text, agency: Text }

// Returns those of the references whose files were destroyed or transferred, each with the file's
// last agency.
pub fn retired(edit tx: Tx, references: [Text]) -> Map<Text, Text> {
  rows = tx.all<Retired>("""
    select reference, agency from {access.register()}
    where reference = any({references}) and outcome in ('destroyed', 'transferred')
    """)

  Map.of(rows, row => (copy row.reference, copy row.agency))
}

// Returns the latest time at which one of the series' files was recorded as destroyed or
// transferred.
pub fn last_disposal(edit tx: Tx, series_id: Int) -> Moment? {
  tx.one<Moment>("""
    select recorded_at from {access.register()}
    where outcome.series = (select series.code from {access.series()} where series.id = {series_id})
      and outcome in ('destroyed', 'transferred')
    order by recorded_at desc limit 1
    """)
}

data Numbered is Row { id: Int, entry: Entry }
data Listed is Json { id: Int, entry: Flat<Entry> }
data EntryQuery is http.Query { reference: Text? }

fn list_entries(_: SignedIn<User>, query: EntryQuery, paging: owned.Wanted<1000>) -> Page<Listed> {
  var rows = access.register()
  if query.reference is some(reference) { rows = rows.where("reference = {reference}") }
  Page { items, next } = db.page<Numbered>(rows, "id", paging.page())
  Page { items: items.map(row => Listed { id: row.id, entry: Flat(row.entry) }), next }
}

// Each series' schedule and its revisions. They're only ever added, so the whole history is kept.
import error
import json { Json }
import sql { Row }
import server/db { Tx }
import server/http { SignedIn }
import server/verbs { Verbs }
import ./access { Editor, User }
import ./parameters
import ./retention { EventDate, History, Revision, Schedule }
import ./series
import ./turns

pub fn add_routes(edit router: http.Router<User>) {
  turns.change(edit router, "POST /series/:id/revisions", revise)
  router.query("GET /series/:id/schedule", show_history)
}

// No query types are listed here, so any query parameter is refused.
pub const queries: List<parameters.Taken> = []

// The first of a series' rows is its original schedule, and the others are revisions.
pub fn add(editor: Editor, edit tx: Tx, series_id: Int, new: Revision) {
  Schedule { trigger, years, months, action } = new.schedule
  change = editor.change(edit tx, [series_id])
  tx.execute("""
    insert into {change.schedules()} (series_id, trigger, years, months, action, effective)
    values ({series_id}, {trigger}, {years}, {months}, {action}, {new.effective})
    """)
}

pub fn history(edit tx: Tx, series_id: Int) -> History {
  history_of(
    tx.all<Revision>("select * from {access.schedules()} where series_id = {series_id} order by id")
  )
}

data SeriesRevision is Row { series_id: Int, revision: Revision }

// Like `history`, for many series in one statement.
pub fn histories(edit tx: Tx, series_ids: [Int]) -> Map<Int, History> {
  rows = tx.all<SeriesRevision>(
    "select * from {access.schedules()} where series_id = any({series_ids}) order by series_id, id"
  )

  var found = Map<Int, History>()
  for of_one in rows.chunks_by(row => row.series_id) {
    found[of_one[0].series_id] = history_of(of_one.map(row => row.revision))
  }

  found
}

fn history_of(take revisions: List<Revision>) -> History {
  if revisions.is_empty() { panic("a series is added together with its schedule") }
  original = revisions.remove(0)
  History { original: original.schedule, revisions }
}

data NewRevision is Json { schedule: Schedule, effective: EventDate?, retroactive: Bool = false }

fn revise(editor: Editor, edit tx: Tx, id: Int, new: NewRevision) {
  // A date that was forgotten mustn't make a revision retroactive.
  if new.retroactive == (new.effective is not none) {
    fail error.bad_request(`Give either an "effective" date or "retroactive": true.`)
  }

  series.must_exist(edit tx, id)
  add(editor, edit tx, id, Revision { schedule: new.schedule, effective: new.effective })
}

fn show_history(_: SignedIn<User>, edit tx: Tx, id: Int) -> History {
  series.must_exist(edit tx, id)
  history(edit tx, id)
}

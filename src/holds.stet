// Legal holds, each on one series or one file. They may overlap, and a file is free only when the
// last is lifted.
import error
import json { Json }
import sql { Row }
import time { Date }
import zone { Zone }
import server/db { Page, Tx }
import server/http { Created, SignedIn }
import server/owned
import server/row
import server/row_ids { Id }
import server/verbs { Verbs }
import ./access { Editor, Holds, User }
import ./files { File, Found }
import ./names { Description }
import ./parameters
import ./register
import ./series
import ./turns

pub fn add_routes(edit router: http.Router<User>) {
  turns.change(edit router, "POST /holds", place)
  router.read("GET /holds", list_holds)
  turns.change(edit router, "DELETE /holds/:id", lift)
}

// A route refuses any query parameter that isn't a field of a type that's listed for it here.
pub const queries: List<parameters.Taken> = [parameters.of<owned.Wanted<1000>>("GET /holds")]

data Hold is Json, Row {
  id: Id<Holds>,
  series_id: Int?,
  file_id: Int?,
  reason: Text,
  placed_at: Moment,
}

data NewHold is Json { series_id: Int?, file_id: Int?, reason: Description }

// The series whose counts change when a hold on this series or file is placed or lifted.
fn affected_series(edit tx: Tx, series_id: Int?, file_id: Int?) -> Int {
  match (series_id, file_id) {
    (some(id), none) => {
      series.must_exist(edit tx, id)
      id
    }
    (none, some(id)) => files.find(edit tx, id).file.series_id
    else => fail error.bad_request(`Give either a "series_id" or a "file_id".`)
  }
}

fn place(editor: Editor, edit tx: Tx, new: NewHold) -> Created<Hold> {
  series_id = affected_series(edit tx, new.series_id, new.file_id)

  // The database's `now()` is from before the wait for this turn. And this copy's clock may be
  // behind that of one which has just recorded that a file of the series has gone.
  var placed_at = Clock.now()
  if new.series_id is some(id) and register.last_disposal(edit tx, id) is some(recorded_at) {
    placed_at = max(placed_at, recorded_at)
  }

  change = editor.change(edit tx, [series_id])
  Created(row.required(tx.execute_one<Hold>("""
    insert into {change.holds()} (series_id, file_id, reason, placed_at)
    values ({new.series_id}, {new.file_id}, {new.reason}, {placed_at}) returning *
    """)))
}

fn list_holds(_: SignedIn<User>, paging: owned.Wanted<1000>) -> Page<Hold> {
  db.page<Hold>(access.holds(), "id", paging.page())
}

fn lift(editor: Editor, edit tx: Tx, id: Int) {
  hold = tx.find<Hold>(access.holds(), id) else fail error.not_found("There's no such hold.")
  series_id = affected_series(edit tx, hold.series_id, hold.file_id)
  change = editor.change(edit tx, [series_id])
  tx.delete(change.holds(), hold)
  tx.execute("""
    insert into {editor.lifted_holds()} (id, series_id, file_id, reason, placed_at, lifted_at)
    values ({id}, {hold.series_id}, {hold.file_id}, {hold.reason}, {hold.placed_at}, {Clock.now()})
    """)
}

// ## Lifted holds
// These are only kept so that no file is later recorded as having gone while one stood.

pub data LiftedHold is Row { series_id: Int?, file_id: Int?, placed_at: Moment, lifted_at: Moment }

// Returns the lifted holds that were on any of these files, or on their series.
pub fn lifted(edit tx: Tx, from_files: [Found]) -> List<LiftedHold> {
  file_ids = from_files.map(found => found.file.id.value)
  series_ids = Set.of(from_files.map(found => found.file.series_id)).keys()
  tx.all<LiftedHold>("""
    select * from {access.lifted_holds()}
    where file_id = any({file_ids}) or series_id = any({series_ids})
    """)
}

pub fn LiftedHold.was_on(self, file: File) -> Bool {
  @file_id == some(file.id.value) or @series_id == some(file.series_id)
}

// Whether either of an entry's dates would be inside the hold. On its first or last day, a file may
// have gone before or after it. Only a clock that's behind can put `recorded_at` inside.
pub fn LiftedHold.spans(self, done_on: Date, recorded_at: Moment, local: Zone) -> Bool {
  local.to_local(@placed_at).date < done_on < local.to_local(@lifted_at).date
    or @placed_at <= recorded_at < @lifted_at
}

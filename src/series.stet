// The routes for retention series.
import error
import json { Json }
import sql { Row }
import server/db { Page, Tx }
import server/http { Created, SignedIn }
import server/owned
import server/row_ids { Id }
import server/verbs { Verbs }
import ./access { AllSeries, Editor, User }
import ./names { Description, Name }
import ./parameters
import ./retention { Revision, Schedule }
import ./schedules
import ./turns

pub fn add_routes(edit router: http.Router<User>) {
  turns.change(edit router, "POST /series", add_series)
  router.read("GET /series", list_series)
}

// A route refuses any query parameter that isn't a field of a type that's listed for it here.
pub const queries: List<parameters.Taken> = [parameters.of<owned.Wanted<1000>>("GET /series")]

pub data Series is Json, Row { id: Id<AllSeries>, code: Text, title: Text }
data NewSeries is Json { code: Name, title: Description, schedule: Schedule }

fn add_series(editor: Editor, edit tx: Tx, new: NewSeries) -> Created<Series> {
  added = tx.execute_one<Series>("""
    insert into {access.series()} (code, title) values ({new.code}, {new.title})
    on conflict (code) do nothing returning *
    """)
    else fail error.conflict("Another series has that code.", code: "code_taken")

  schedules.add(editor, edit tx, added.id.value, Revision {
    schedule: new.schedule,
    effective: none,
  })

  Created(added)
}

fn list_series(_: SignedIn<User>, paging: owned.Wanted<1000>) -> Page<Series> {
  db.page<Series>(access.series(), "code", paging.page())
}

pub fn must_exist(edit tx: Tx, id: Int) {
  if tx.find<Series>(access.series(), id) is none {
    fail error.not_found("There's no such series.")
  }
}

pub fn all_by_code(edit tx: Tx) -> List<Series> {
  tx.all<Series>("select * from {access.series()} order by code")
}

// Returns the code of each of these series, by its id.
pub fn codes(edit tx: Tx, ids: [Int]) -> Map<Int, Text> {
  found = tx.all<Series>("select * from {access.series()} where id = any({ids})")
  Map.of(found, one => (one.id.value, copy one.code))
}

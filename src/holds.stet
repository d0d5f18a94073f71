// Legal holds, each on one series or one file. They may overlap, and a file is free only when the
// last is lifted.
import error
import json { Json }
import sql { Row }
import server/db { Page, Tx }
import server/http { Created, SignedIn }
import server/owned
import server/row
import server/row_ids { Id }
import server/verbs { Verbs }
import ./access { Holds }
import ./files
import ./names { Description }
import ./series

pub fn add_routes(edit router: http.Router<Text>) {
  router.change("POST /holds", place)
  router.read("GET /holds", list_holds)
  router.change("DELETE /holds/:id", lift)
}

data Hold is Json, Row {
  id: Id<Holds>,
  series_id: Int?,
  file_id: Int?,
  reason: Text,
  placed_at: Moment,
}

data NewHold is Json { series_id: Int?, file_id: Int?, reason: Description }

fn place(_: SignedIn<Text>, edit tx: Tx, new: NewHold) -> Created<Hold> {
  match (new.series_id, new.file_id) {
    (some(id), none) => series.must_exist(edit tx, id)
    (none, some(id)) => _ = files.find(edit tx, id)
    else => fail error.bad_request(`Give either a "series_id" or a "file_id".`)
  }

  Created(row.required(tx.execute_one<Hold>("""
    insert into {access.holds()} (series_id, file_id, reason)
    values ({new.series_id}, {new.file_id}, {new.reason}) returning *
    """)))
}

fn list_holds(_: SignedIn<Text>, paging: owned.Wanted<1000>) -> Page<Hold> {
  db.page<Hold>(access.holds(), "id", paging.page())
}

fn lift(_: SignedIn<Text>, edit tx: Tx, id: Int) {
  tx.must_change("delete from {access.holds()} where id = {id}")
}

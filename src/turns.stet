// The kind of route that changes the archive. Such changes take turns, and one may have to wait for
// an import. Most do that here, where they don't hold any of the database's connections.
import error
import json
import type_parts
import server/db { Tx }
import server/http { Input }
import server/marks
import server/repeats
import server/row_ids
import server/slots
import server/verbs
import ./access { Editor, User }

type Router = http.Router<User>
type Caller = http.SignedIn<User>

// One of a copy's changes can have the archive's lock, and one more wait for it.
const max_in_database = 2

// This includes the wait. It's the same for all changes, so none gives up before an import that's
// ahead of it.
const time_limit = 5m

// Like `router.change`, for a handler that takes an Editor.
pub inline fn change<A: record of Input, R: row_ids.Searchable + verbs.Outcome of db.Recorded>(
  edit router: Router,
  route: Route<A>,
  handler: pure fn(Editor, edit Tx, ..A) -> R fails error.Error | json.Error allowing marks.InTx,
) {
  from handler

  use = router.use_of_keys<R>(:optional)
  router.with(http.Options { time_limit }, group => group.writes(route.planned, call => {
    key = repeats.key_sent(call, use)
    in_turn(() => verbs.change_once<Router, Caller, A, R, json.Error>(call, key, use, (by, tx) => {
      handler(access.admit_editor(by, edit tx), edit tx, ..call.inputs<A>())
    }))
  }))
}

inline fn in_turn<E>(run: fn() -> http.Response fails E | error.Error) -> http.Response {
  slots.run_when_free("archive", () => max_in_database, forever, run)
    else fail error.unavailable("The change waited too long for its turn.")
}

// A method and a path, as in "PUT /files/:id", which are checked against the handler's inputs.
pub type Route<A> { planned: read http.Planned<http.Writes, Caller> }

pub Route<A: record of Input> is FromLiteral<()> {
  fn plan(pieces: [Str], _known: [type_parts.Nothing?]) -> http.Planned<http.Writes, Caller>
      fails type_parts.Refused {
    http.plan<http.Writes, User, Caller>(pieces[0], [], http.taken_by<A>)
  }

  fn fill(plan: http.Planned<http.Writes, Caller>, .._holes: ()) -> Route<A> {
    Route { planned: plan }
  }
}

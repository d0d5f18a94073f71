// The filters that each manager has saved for themselves.
import error
import json { Json }
import sql { Row }
import server/db { Page, Tx }
import server/http { Created, SignedIn }
import server/owned
import server/row_ids { Id }
import server/verbs { Verbs }
import ./access { Manager, SavedFilters, User }
import ./names { Name }
import ./parameters
import ./selection { FilterText }

pub fn add_routes(edit router: http.Router<User>) {
  router.change("POST /filters", save_filter)
  router.read("GET /filters", list_filters)
  router.change("DELETE /filters/:id", delete_filter)
}

// A route refuses any query parameter that isn't a field of a type that's listed for it here.
pub const queries: List<parameters.Taken> = [parameters.of<owned.Wanted<100>>("GET /filters")]

data SavedFilter is Json, Row { id: Id<SavedFilters>, name: Text, filter: FilterText }
data NewFilter is Json { name: Name, filter: FilterText }

fn save_filter(manager: Manager, edit tx: Tx, new: NewFilter) -> Created<SavedFilter> {
  // A mistake is reported now, and not when the filter is first used.
  var tried = selection.everything()
  tried.narrow(new.filter)

  saved = tx.execute_one<SavedFilter>("""
    insert into {manager.filters()} (name, filter) values ({new.name}, {new.filter})
    on conflict (account_id, name) do nothing returning *
    """)
    else fail error.conflict("You have another filter with that name.", code: "name_taken")

  Created(saved)
}

fn list_filters(caller: SignedIn<User>, paging: owned.Wanted<100>) -> Page<SavedFilter> {
  db.page<SavedFilter>(access.own_filters(caller), "name", paging.page())
}

fn delete_filter(manager: Manager, edit tx: Tx, id: Int) {
  tx.must_change("delete from {manager.filters()} where id = {id}")
}

pub fn text_of(caller: SignedIn<User>, edit tx: Tx, id: Int) -> FilterText {
  saved = tx.find<SavedFilter>(access.own_filters(caller), id)
    else fail error.not_found("You have no such filter.")

  saved.filter
}

// Refuses a query parameter that its route doesn't take, which the library would ignore.
import error
import url
import server/http
import ./access { User }

const paging: List<Str> = ["limit", "after"]
const filters: List<Str> = ["agency", "series", "trigger", "action", "filter", "saved_filter"]

fn taken_by(route: http.Match, pattern: Str) -> List<Str> {
  if route.writes {
    return if pattern == "/imports" { ["change_agency"] } else { [] }
  }

  match pattern {
    "/series" | "/holds" | "/filters" => paging
    "/files" => paging + ["series_id", "reference"]
    "/outcomes" => paging + ["reference"]
    "/forecast" | "/forecast.csv" => filters + ["months"]
    "/due" => filters + paging + ["month"]
    "/due.csv" => filters + ["month"]
    else => []
  }
}

// The library's usual order, with that check just after the caller's. Every request but a health
// check comes through here.
pub data Checked {}

pub Checked is http.Order<User> {
  fn answer(self, edit arrived: http.Arrived<User>, steps: http.OrderSteps<User>) -> http.Response {
    arrived.require_path()
    route = arrived.require_route()
    arrived.require_caller()

    taken = taken_by(route, arrived.pattern(route))
    (_, query) = arrived.request().target().cut('?')
    for param in url.parse_query(query else "") {
      if not taken.has(param.name) {
        fail error.with_field(error.bad_request("this route takes no such parameter"), param.name)
      }
    }

    arrived.run(steps, route)
  }
}

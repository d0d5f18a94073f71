// Refuses a query parameter that its route doesn't take, which the library would ignore.
//
// A route takes the fields of its handler's `http.Query` types. The library doesn't say which types
// those are, so each file lists them in its `queries`, just below its routes. A route that isn't
// listed takes no parameters.
import error
import format
import url
import server/http
import ./access { User }

// `route` is written as it is for the router, as in "GET /files".
pub data Taken { route: Text, names: List<Text> }

// Says that the route takes the fields of Q.
pub fn of<Q: http.Query>(route: Str) -> Taken { Taken { route, names: field_names<Q> } }

pub fn Taken.plus<Q: http.Query>(take self) -> Taken {
  Taken { ..self, names: @names + field_names<Q> }
}

const field_names<Q: http.Query>: List<Text> =
  format.names_of<Q, http.InQuery>().map(name => copy name)

// The library's usual order, with that check just after the caller's. Every request but a health
// check comes through here.
pub data Checked { queries: List<Taken> }

fn Checked.names_for(self, method: Str, pattern: Str) -> [Text] {
  route = "{if method == "HEAD" { "GET" } else { method }} {pattern}"
  taken = @queries.first_where(one => one.route == route) else return []
  taken.names
}

pub Checked is http.Order<User> {
  fn answer(self, edit arrived: http.Arrived<User>, steps: http.OrderSteps<User>) -> http.Response {
    arrived.require_path()
    route = arrived.require_route()
    arrived.require_caller()

    names = @names_for(route.method, arrived.pattern(route))
    (_, query) = arrived.request().target().cut('?')
    for param in url.parse_query(query else "") {
      if not names.has(param.name) {
        fail error.with_field(error.bad_request("this route takes no such parameter"), param.name)
      }
    }

    arrived.run(steps, route)
  }
}

import keys
import server/scenarios { Reply, anonymous }
import ./main
import ./scene { admin, import_rows, list_size, test_keys, with_server }

with scenarios
with Keys, keys.KeyChecks = test_keys()

fn refuses(reply: Reply, name: Str) -> Bool {
  reply.status() == 400 and reply.text_at("error").starts_with("{name}: ")
}

test "a parameter that's misspelt, or is another route's, is refused by name" {
  with_server(() => {
    scene.fill_archive()
    for (path, name) in [
      ("/forecast?agancy=Water", "agancy"),
      ("/forecast.csv?month=2027-03", "month"),
      ("/due?acton=destroy", "acton"),
      ("/due.csv?months=3", "months"),
      ("/files?agency=Water", "agency"),
      ("/outcomes?referense=F1", "referense"),
      ("/due?agency=Water&Action=destroy", "Action"),
      ("/due?acton=", "acton"),
      ("/due?acton", "acton"),
      ("/due?a%C3%A7tion=destroy", "açtion"),
    ] {
      expect refuses(admin().get(path), name)
    }

    expect refuses(import_rows(["new,A,Water,"], query: "change_agancy=true"), "change_agancy")
    expect list_size("/files") == 2
    expect admin().get("/due?month=&agency=Water&agency=Roads&limit=5").status() == 200
    expect scene.due("&%61gency=Roads&") == "" and admin().get("/due?limit=").status() == 400
  })
}

test "a stranger, a wrong path or method, and a health check get the same as with no parameter" {
  with_server(() => {
    expect anonymous().get("/due?acton=destroy").status() == 401
    expect admin().get("/dew?acton=destroy").status() == 404
    expect admin().delete("/due?acton=destroy").status() == 405
    expect anonymous().get("/healthz?probe=1").status() == 200
  })
}

test "the first unknown parameter is named, after a wrong role and before any other fault" {
  with_server(() => {
    for (method, path, name) in [
      ("GET", "/due.csv?limit=5", "limit"),
      ("GET", "/files/99?limit=5", "limit"),
      ("GET", "/files/x?limit=5", "limit"),
      ("POST", "/holds?change_agency=true", "change_agency"),
      ("POST", "/files?limit=5", "limit"),
      ("GET", "/due?month=1999-01&acton=x&agancy=y", "acton"),
    ] {
      reply = admin().call(method, path, "", :text)
      expect refuses(reply, name) and reply.text_at("field") == name
    }

    expect scene.add_manager("ann").post("/accounts?x=1", "").status() == 403
  })
}

const usual_names: List<Str> = [
  "action", "after", "agency", "change_agency", "filter", "limit", "month", "months", "reference",
  "saved_filter", "series", "series_id", "trigger", "id", "unheard_of",
]

// This finds each route by itself. The value isn't UTF-8, so a route that reads it refuses it too.
test "no route ignores any parameter" {
  with_server(() => {
    routes = scenarios.served_routes().filter(((_, pattern)) => pattern != "/healthz")
    expect not routes.is_empty()
    names = Set.of(usual_names.map(name => copy name) + main.queries.flat_map(taken => taken.names))
    for (method, pattern) in routes {
      for name in names {
        reply = admin().call(method, "{pattern.replace(":id", "1")}?{name}=%FF", "", :text)
        expect reply.status() == 400 and (method == "HEAD" or refuses(reply, name))
      }
    }
  })
}

test "parameters are listed only for routes that there are" {
  with_server(() => {
    routes = scenarios.served_routes().map(((method, pattern)) => "{method} {pattern}")
    for taken in main.queries { expect routes.has(taken.route) }
  })
}

test "a change with a parameter that it doesn't take isn't made" {
  with_server(() => {
    scene.fill_archive()
    eve = scene.admin_with_filter()
    before = scene.saved_rows()
    for write in scene.archive_changes() + scene.other_changes() {
      reply = scene.send(eve, scene.Write { ..write, path: "{write.path}?dry_run=true" })
      expect refuses(reply, "dry_run") and scene.saved_rows() == before
    }
  })
}

test "each list takes the parameters that README.md gives it" {
  with_server(() => {
    scene.fill_archive()
    eve = scene.admin_with_filter()
    paging = "limit=5&after="
    filters = "agency=Water&series=A&trigger=closure&action=review&filter=true&saved_filter=1"
    for path in [
      "/series?{paging}",
      "/files?series_id=1&reference=free&{paging}",
      "/holds?{paging}",
      "/filters?{paging}",
      "/outcomes?reference=free&{paging}",
      "/forecast?months=3&{filters}",
      "/forecast.csv?months=3&{filters}",
      "/due?month=2027-03&{filters}&{paging}",
      "/due.csv?month=2027-03&{filters}",
    ] {
      expect eve.get(path).status() == 200 and eve.call("HEAD", path, "", :text).status() == 200
    }
  })
}

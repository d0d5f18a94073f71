import keys
import server/scenarios { Reply, anonymous }
import ./scene { admin, import_rows, test_keys, with_server }

with scenarios
with Keys, keys.KeyChecks = test_keys()

fn refuses(reply: Reply, name: Str) -> Bool {
  reply.status() == 400 and reply.text_at("error").starts_with("{name}: ")
}

test "a parameter that's misspelt, or is another route's, is refused by name" {
  with_server(() => {
    scene.fill_archive()
    for (path, name) in [
      ("/forecast?agancy=Water", "agancy"),
      ("/forecast.csv?month=2027-03", "month"),
      ("/due?acton=destroy", "acton"),
      ("/due.csv?months=3", "months"),
      ("/files?agency=Water", "agency"),
      ("/outcomes?referense=F1", "referense"),
      ("/due?agency=Water&Action=destroy", "Action"),
      ("/due?acton=", "acton"),
      ("/due?acton", "acton"),
      ("/due?a%C3%A7tion=destroy", "açtion"),
    ] {
      expect refuses(admin().get(path), name)
    }

    expect refuses(import_rows(["new,A,Water,"], query: "change_agancy=true"), "change_agancy")
    expect admin().get("/files").int_at("items.size") == 2
    expect admin().get("/due?month=&agency=Water&agency=Roads&limit=5").status() == 200
    expect scene.due("&%61gency=Roads&") == "" and admin().get("/due?limit=").status() == 400
  })
}

test "a stranger, a wrong path or method, and a health check get the same as with no parameter" {
  with_server(() => {
    expect anonymous().get("/due?acton=destroy").status() == 401
    expect admin().get("/dew?acton=destroy").status() == 404
    expect admin().delete("/due?acton=destroy").status() == 405
    expect anonymous().get("/healthz?probe=1").status() == 200
  })
}

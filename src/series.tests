import keys
import server/scenarios
import ./scene { admin, column, post_series, schedule_of, test_keys, with_server }

with scenarios
with Keys, keys.KeyChecks = test_keys()

test "each series has a code of its own" {
  with_server(() => {
    expect post_series("FIN", schedule_of(12)).status() == 201
    expect post_series("FIN", schedule_of(24)).status() == 409
    expect post_series("FIN ", schedule_of(24)).status() == 400
    expect admin().get("/series").json_at("items") == `[{"id":1,"code":"FIN","title":"Papers"}]`
  })
}

test "series are listed in order of code, a page at a time" {
  with_server(() => {
    for code in ["HR", "FIN", "LAW"] { _ = scene.add_series(code, schedule_of(12)) }
    expect scene.pages("/series?limit=2").map(page => column(page, "code")) == ["FIN HR", "LAW"]
  })
}

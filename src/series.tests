import keys
import server/scenarios
import ./scene { admin, post_series, schedule_of, test_keys, with_server }

with scenarios
with Keys, keys.KeyChecks = test_keys()

test "each series has a code of its own" {
  with_server(() => {
    expect post_series("FIN", schedule_of(12)).status() == 201
    expect post_series("FIN", schedule_of(24)).status() == 409
    expect post_series("FIN ", schedule_of(24)).status() == 400
    expect admin().get("/series").json_at("items") == `[{"id":1,"code":"FIN","title":"Papers"}]`
  })
}

import keys
import server/scenarios
import ./scene { add_series, admin, keep, test_keys, with_server }

with scenarios
with Keys, keys.KeyChecks = test_keys()

test "a series keeps each revision, in order" {
  with_server(() => {
    id = add_series("FIN", keep(12))
    expect scene.revise(id, keep(30, "final_payment"), "2026-01-01").status() == 204
    expect scene.revise(id, keep(6)).status() == 204

    shown = admin().get("/series/{id}/schedule")
    expect shown.json_at("original") == keep(12)
    expect shown.json_at("revisions.0.schedule") == keep(30, "final_payment")
    expect shown.text_at("revisions.0.effective") == "2026-01-01"
    expect shown.json_at("revisions.1.effective") == "null"
  })
}

test "a revision that's unclear or out of range is refused" {
  with_server(() => {
    id = add_series("FIN", keep(12))
    for reach in ["", `,"retroactive":false`, `,"retroactive":true,"effective":"2026-01-01"`] {
      body = "\{\"schedule\":{keep(6)}{reach}}"
      expect admin().post("/series/{id}/revisions", body).status() == 400
    }

    for schedule in [keep(-1), keep(501 * 12), keep(6, "Closure")] {
      expect scene.revise(id, schedule).status() == 400
    }

    expect scene.revise(id, keep(6), "0000-01-01").status() == 400
    expect scene.revise(id + 1, keep(6)).status() == 404
    expect admin().get("/series/{id + 1}/schedule").status() == 404
    expect admin().get("/series/{id}/schedule").int_at("revisions.size") == 0
  })
}

import keys
import server/scenarios
import server/two_worlds
import ./scene {
  TestFile, add_file, add_manager, add_series, closed, schedule_of, test_keys, total, with_server,
}

with scenarios
with Keys, keys.KeyChecks = test_keys()

fn save(client: scenarios.TestClient, name: Str, filter: Str) -> scenarios.Reply {
  client.post("/filters", json.object().put("name", name).put("filter", filter).finish())
}

test "a saved filter narrows its owner's forecast, and nobody else can use it" {
  with_server(() => {
    (ann, bo) = (add_manager("ann"), add_manager("bo"))
    file = TestFile {
      reference: "1",
      series_id: add_series("A", schedule_of(1)),
      dates: closed("2027-02-01"),
    }

    _ = add_file(file)
    _ = add_file(TestFile { ..file, reference: "2", agency: "Roads" })

    id = save(ann, "Mine", `agency = "Roads"`).int_at("id")
    expect total("saved_filter={id}", ann) == "[1,0,0] 0 0 1"
    expect total("saved_filter={id}&agency=Water", ann) == "[0,0,0] 0 0 0"

    expect bo.get("/filters").int_at("items.size") == 0
    expect bo.get("/forecast?saved_filter={id}").status() == 404
    expect bo.delete("/filters/{id}").status() == 404

    expect ann.get("/filters").text_at("items.0.filter") == `agency = "Roads"`
    expect ann.delete("/filters/{id}").status() == 204
    expect ann.get("/forecast?saved_filter={id}").status() == 404
  })
}

test "a filter is saved only if it's valid, and its name is new to that manager" {
  with_server(() => {
    (ann, bo) = (add_manager("ann"), add_manager("bo"))
    expect save(ann, "Mine", `agncy = "Roads"`).status() == 400
    expect save(ann, "Mine", `agency = "Roads"`).status() == 201
    expect save(ann, "Mine", `agency = "Water"`).status() == 409
    expect save(bo, "Mine", `agency = "Water"`).status() == 201
  })
}

test "no reply tells another manager or an admin what a saved filter says" {
  set_time_limit(5m)
  two_worlds.run(with_server, worlds => {
    (ann, bo) = (add_manager("ann"), add_manager("bo"))
    series_id = add_series("A", schedule_of(1))
    _ = add_file(TestFile { reference: "f", series_id })
    _ = add_file(TestFile { reference: "due", series_id, dates: scene.closed("2020-01-01") })
    saved = worlds.secretly_either(
      owner: ann,
      outsiders: [bo, scene.admin()],
      () => save(ann, "Inquiry", `agency = "Water"`),
      () => save(ann, "Audit", `agency = "Roads"`),
    )

    id = saved.int_at("id")
    worlds.also_get(["/forecast?saved_filter={id}", "/forecast.csv?saved_filter={id}"])
    worlds.also_get(["/due?saved_filter={id}", "/due.csv?saved_filter={id}"])
    _ = save(bo, "Inquiry", `agency = "Water"`)
    for outsider in [bo, scene.admin()] {
      _ = outsider.post("/imports", "reference,series,agency\nInquiry,A,Water", :text)
      _ = outsider.post(
        "/series/1/revisions",
        `{"retroactive":true,"schedule":` + schedule_of(2) + "}",
      )
      _ = outsider.put("/files/1", json.encode(TestFile { reference: "Audit", series_id }))
      _ = scene.post_outcome([2], "destroyed", note: "Inquiry", client: outsider)
    }
  })
}

import keys
import server/scenarios
import ./scene {
  TestFile, add_series, admin, closed, keep, post_file, put_file, test_keys, with_server,
}

with scenarios
with Keys, keys.KeyChecks = test_keys()

test "a file's due date follows its dates, its series and that series' revisions" {
  with_server(() => {
    (short, long) = (add_series("A", keep(1)), add_series("B", keep(120)))
    open = TestFile { reference: "f", series_id: short }
    id = scene.add_file(open)
    expect admin().get("/files/{id}").text_at("status") == "awaiting_trigger"

    expect put_file(id, TestFile { ..open, dates: closed("2027-01-31") }).status() == 200
    expect admin().get("/files/{id}").text_at("due_on") == "2027-02-28"

    _ = scene.revise(short, keep(3), "2027-02-01")
    expect admin().get("/files/{id}").text_at("due_on") == "2027-02-28"
    _ = scene.revise(short, keep(3))
    expect admin().get("/files/{id}").text_at("due_on") == "2027-04-30"

    _ = put_file(id, TestFile { ..open, series_id: long, dates: closed("2027-01-31") })
    expect admin().get("/files/{id}").text_at("due_on") == "2037-01-31"
    expect admin().get("/files?series_id={short}").int_at("items.size") == 0
    expect admin().get("/files?reference=f").int_at("items.0.id") == id

    expect admin().delete("/files/{id}").status() == 204
    expect admin().get("/files/{id}").status() == 404
  })
}

test "a file needs a series, real dates and a reference of its own" {
  with_server(() => {
    file = TestFile { reference: "f", series_id: add_series("A", keep(1)) }
    expect post_file(TestFile { ..file, series_id: 99 }).status() == 404
    for day in ["2027-02-29", "9999-12-31", "0000-01-01", ""] {
      expect post_file(TestFile { ..file, dates: closed(day) }).status() == 400
    }

    too_many = Map.of(List.filled_by(33, i => i), i => ("event_{i}", copy "2027-01-01"))
    expect post_file(TestFile { ..file, dates: too_many }).status() == 400

    expect post_file(file).status() == 201
    expect post_file(file).status() == 409
    other = scene.add_file(TestFile { ..file, reference: "g" })
    expect put_file(other, file).status() == 409
    expect put_file(other, TestFile { reference: "g", series_id: 99 }).status() == 404
  })
}

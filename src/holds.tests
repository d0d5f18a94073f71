import keys
import server/scenarios
import ./scene {
  TestFile, add_file, add_series, admin, closed, file_page, hold_file, hold_series, list_size,
  schedule_of, test_keys, with_server,
}

with scenarios
with Keys, keys.KeyChecks = test_keys()

test "a file is held until the last of its holds is lifted" {
  with_server(() => {
    series_id = add_series("A", schedule_of(1))
    first = add_file(TestFile { reference: "f", series_id, dates: closed("2020-01-01") })
    on_file = hold_file(first)
    on_series = hold_series(series_id)
    later = add_file(TestFile { reference: "g", series_id })
    expect file_page(first).standing == "held" and file_page(later).standing == "held"
    expect list_size("/holds") == 2

    scene.lift(on_series)
    expect file_page(first).standing == "held" and file_page(later).standing == "awaiting_trigger"
    scene.lift(on_file)
    expect file_page(first).standing == "2020-02-01"
    expect admin().delete("/holds/{on_file}").status() == 404
  })
}

test "a hold is on one thing that exists" {
  with_server(() => {
    _ = add_file(TestFile { reference: "f", series_id: add_series("A", schedule_of(1)) })
    for (body, status) in [
      (`{"reason":"Suit"}`, 400),
      (`{"reason":"Suit","series_id":1,"file_id":1}`, 400),
      (`{"reason":"Suit","series_id":2}`, 404),
      (`{"reason":"Suit","file_id":2}`, 404),
    ] {
      expect admin().post("/holds", body).status() == status
    }
  })
}

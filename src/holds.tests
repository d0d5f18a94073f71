import keys
import server/scenarios
import server/test_db
import ./scene {
  TestFile, add_file, add_fin, add_series, admin, closed, file_page, hold_file, hold_series,
  list_size, put_file, schedule_of, test_keys, with_server,
}

with scenarios
with Keys, keys.KeyChecks = test_keys()

test "a file is held until the last of its holds is lifted" {
  with_server(() => {
    series_id = add_series("A", schedule_of(1))
    first = add_file(TestFile { reference: "f", series_id, dates: closed("2020-01-01") })
    on_file = hold_file(first)
    on_series = hold_series(series_id)
    later = add_file(TestFile { reference: "g", series_id })
    expect file_page(first).standing == "held" and file_page(later).standing == "held"
    expect list_size("/holds") == 2

    scene.lift(on_series)
    expect file_page(first).standing == "held" and file_page(later).standing == "awaiting_trigger"
    scene.lift(on_file)
    expect file_page(first).standing == "2020-02-01"
    expect admin().delete("/holds/{on_file}").status() == 404
  })
}

test "a held file can be corrected, but not deleted or moved" {
  with_server(() => {
    file = TestFile { reference: "f", series_id: add_series("A", schedule_of(1)) }
    moved = TestFile { ..file, series_id: add_series("B", schedule_of(1)) }
    id = add_file(file)
    hold = if each(true, false) { hold_file(id) } else { hold_series(file.series_id) }

    refused = admin().delete("/files/{id}")
    expect refused.status() == 409
    expect refused.text_at("error") == "A file under a hold can't be deleted."
    with db.Pool = db.new_pool(), db.Db = test_db.of_scene() {
      expect db.transaction(tx => {
        change = access.take_turn(edit tx, account_id: 1).change(edit tx, [file.series_id])
        tx.must_change("delete from {change.files()}")
      }) fails error.Error { .. }
    }

    expect put_file(id, moved).status() == 409
    expect put_file(id, TestFile { ..file, dates: closed("2020-01-01") }).status() == 200

    scene.lift(hold)
    expect put_file(id, moved).status() == 200
    expect admin().delete("/files/{id}").status() == 204
  })
}

test "a file keeps its reference until the last of its holds is lifted" {
  with_server(() => {
    series_id = add_fin()
    file = TestFile { reference: "B", series_id, dates: closed("2018-01-01") }
    renamed = TestFile { ..file, reference: "B2" }
    id = add_file(file)
    on_file = hold_file(id)
    expect put_file(id, renamed).status() == 409
    corrected = TestFile { ..file, agency: "Roads", dates: closed("2019-01-01") }
    expect put_file(id, corrected).status() == 200

    on_series = hold_series(series_id)
    scene.lift(on_file)
    expect put_file(id, renamed).status() == 409
    scene.lift(on_series)
    expect put_file(id, renamed).status() == 200
  })
}

test "a hold is on one thing that exists" {
  with_server(() => {
    _ = add_file(TestFile { reference: "f", series_id: add_series("A", schedule_of(1)) })
    for (body, status) in [
      (`{"reason":"Suit"}`, 400),
      (`{"reason":"Suit","series_id":1,"file_id":1}`, 400),
      (`{"reason":"Suit","series_id":2}`, 404),
      (`{"reason":"Suit","file_id":2}`, 404),
    ] {
      expect admin().post("/holds", body).status() == status
    }
  })
}

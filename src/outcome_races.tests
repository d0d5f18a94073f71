// Tests of outcomes that race with other changes, wait for their turn or are cut off.
import keys
import tasks
import server/db
import server/scenarios { move_clock, wait }
import ./scene {
  Rival, TestFile, add_file, add_series, admin, closed, due, fill_fin_overdue, import_rows,
  list_size, post_outcome, schedule_of, test_keys, total, with_server,
}

with scenarios
with Keys, keys.KeyChecks = test_keys()
with db.Pool = db.new_pool()

test "a file that's destroyed as a change would stop that is either gone first or stays" {
  set_time_limit(120s)
  with_server(() => {
    fill_fin_overdue(1)
    rival = each(Rival.all)
    (outcome, (status, is_there_afterward)) = simulate(
      only: [],
      () => tasks.all(
        () => post_outcome([1], "destroyed").status(),
        () => (rival.send().status(), admin().get("/files/1").status() == 200),
      ),
    )

    // A file that was still there once the other change had been made doesn't go.
    expect outcome == if is_there_afterward { 409 } else { 201 }
    needs_the_file = rival is not :series_hold | :revision
    expect if needs_the_file and outcome == 201 { status == 404 } else { status is 200..=204 }
    expect admin().get("/forecast").int_at("total.files") == if outcome == 201 { 0 } else { 1 }
  })
}

test "an outcome that waits for its turn is judged by the change that was ahead of it" {
  with_server(() => {
    fill_fin_overdue(1)
    rival = each(Rival.all)
    _ = tasks.all(
      () => scene.while_locked("hold, schedule, file in share mode", () => wait(2s)),
      () => {
        wait(500ms)
        expect rival.send().status() is 200..=204
      },
      () => {
        wait(1s)
        expect post_outcome([1], "destroyed").status() == 409
      },
    )
  })
}

test "an outcome that waits past midnight is judged and dated by the new day" {
  scene.with_settings(["TZ=HST10"], () => {
    series_id = add_series("A", schedule_of(1))
    id = add_file(TestFile { reference: "f", series_id, dates: closed("2027-02-01") })
    move_clock(58m)
    _ = tasks.all(
      () => scene.slow_import(3m),
      () => {
        wait(2s)
        expect admin().get("/forecast").text_at("months.0") == "2027-02"
        expect post_outcome([id], "destroyed", client: admin().with_timeout(1h)).status() == 201
      },
    )

    expect admin().get("/outcomes").text_at("items.0.recorded_at").starts_with("2027-03-01T10:0")
    expect admin().get("/outcomes").text_at("items.0.done_on") == "2027-03-01"
  })
}

test "of two managers and an import that race, one destroys the file and none brings it back" {
  set_time_limit(120s)
  with_server(() => {
    fill_fin_overdue(1)
    statuses = simulate(only: [], () => tasks.map_index(3, n => match n {
      0 => import_rows(["F1,FIN,Roads,2018-01-01"], query: "change_agency=true").status()
      else => post_outcome([1], "destroyed").status()
    }))

    expect statuses.sorted() == [200, 201, 404]
    expect total() == "[0,0,0] 0 0 0" and list_size("/outcomes") == 1
  })
}

test "whatever fails, an outcome is whole or absent, and one that's sent again is recorded once" {
  set_time_limit(10m)
  with_server(() => {
    _ = (add_series("A", schedule_of(1)), add_series("B", schedule_of(2)))
    _ = import_rows(["f,A,Water,2020-01-01", "g,B,Water,2020-01-01"])
    expect total() == "[2,0,0] 0 0 2"
    client = admin().with_header("idempotency-key", "k")
    reply = simulate(() => post_outcome([1, 2], "destroyed", client: client))
    recorded = list_size("/outcomes")
    expect recorded == 2 or (recorded == 0 and reply.end is not :status(201))
    expect total() == if recorded == 2 { "[0,0,0] 0 0 0" } else { "[2,0,0] 0 0 2" }

    expect post_outcome([1, 2], "destroyed", client: client).int_at("recorded") == 2
    expect list_size("/outcomes") == 2 and due() == ""
  })
}

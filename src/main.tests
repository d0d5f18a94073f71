// Tests of the server as a whole.
import json
import tasks
import server/access_test { Customer }
import server/scenarios { anonymous }
import ./scene {
  TestFile, add_file, add_manager, add_series, admin, closed, list_size, schedule_of, test_keys,
  total, with_server,
}

with scenarios
with Keys, KeyChecks = test_keys()

test "only an admin hands out tokens, and a new token ends the last one" {
  with_server(() => {
    ann = add_manager("ann")
    expect ann.get("/series").status() == 200 and anonymous().get("/series").status() == 401
    expect ann.post("/accounts", `{"name":"bo","role":"admin"}`).status() == 403
    expect ann.post("/accounts/2/token", "").status() == 403
    expect admin().post("/accounts/2/token", "").status() == 201
    expect ann.get("/series").status() == 401
  })
}

fn set_up_manager(name: Str) -> Customer {
  manager = add_manager(name)
  for n in 0..2 {
    body = json.object().put("name", "{name} {n}").put("filter", "agency = '{name}'").finish()
    _ = manager.post("/filters", body)
  }

  _ = manager.get("/filters?after={manager.get("/filters?limit=1").text_at("next")}")
  Customer { people: [manager], staff: [admin()], staff_only: ["/accounts/*"] }
}

// This finds each route by itself, including any that's added later.
test "managers share the archive, and nothing else" {
  set_time_limit(5m)
  access_test.run(with_server, set_up_manager, [
    :shared("/series/*"),
    :shared("/files/*"),
    :shared("/holds/*"),
    :shared("/imports"),
    :shared("/forecast"),
    :shared("/forecast.csv"),
    :shared("/due"),
    :shared("/due.csv"),
    :shared("/outcomes"),
  ])
}

// ## Races and failures

test "forecasts that race with changes leave no stale counts" {
  set_time_limit(120s)
  with_server(() => {
    series_id = add_series("A", schedule_of(1))
    held = add_file(TestFile { reference: "f", series_id, dates: closed("2027-02-01") })

    // A forecast may see any of the three changes, but sees each for every file or for none.
    possible: List<Text> = [
      "[1,0,0] 0 0 1", "[0,1,0] 0 0 1", "[0,0,0] 1 0 1",
      "[2,0,0] 0 0 2", "[0,2,0] 0 0 2", "[1,0,0] 1 0 2", "[0,1,0] 1 0 2",
    ]

    simulate(only: [], () => {
      _ = tasks.map_index(6, n => match n {
        0 => {
          _ = scene.hold_file(held)
          expect admin().get("/forecast").int_at("total.held") == 1
        }
        1 => expect scene.revise(series_id, schedule_of(2)).status() == 204
        2 => expect scene.import_rows(["g,A,Water,2027-02-01"]).status() == 200
        else => expect possible.has(total())
      })
    })

    expect total() == "[0,1,0] 1 0 2"
  })
}

test "a file that's deleted or moved as its series is held is either gone first or kept" {
  set_time_limit(120s)
  with_server(() => {
    (series_id, other) = (add_series("A", schedule_of(1)), add_series("B", schedule_of(1)))
    id = add_file(TestFile { reference: "f", series_id })
    is_moved = each(true, false)
    statuses = simulate(only: [], () => tasks.map_index(3, n => match n {
      0 => admin().post("/holds", `{"series_id":1,"reason":"Suit"}`).status()
      1 if is_moved => scene.put_file(id, TestFile { reference: "f", series_id: other }).status()
      1 => admin().delete("/files/{id}").status()
      else => admin().get("/forecast").int_at("total.held")
    }))

    was_kept = statuses[1] == 409
    expect statuses[0] == 201 and (was_kept or statuses[1] == if is_moved { 200 } else { 204 })
    expect total("series=A") == if was_kept { "[0,0,0] 1 0 1" } else { "[0,0,0] 0 0 0" }

    // A file that any forecast showed as held is still there.
    expect was_kept or statuses[2] == 0
  })
}

test "whatever fails, an import is whole or absent, and the counts agree with the files" {
  set_time_limit(10m)
  with_server(() => {
    _ = (add_series("A", schedule_of(1)), add_series("B", schedule_of(2)))
    expect total() == "[0,0,0] 0 0 0"
    reply = simulate(() => scene.import_rows(["f,A,Water,2027-02-01", "g,B,Water,2027-02-01"]))
    saved = list_size("/files")
    expect saved == 2 or (saved == 0 and reply.end is not :status(200))
    expect total() == if saved == 2 { "[1,1,0] 0 0 2" } else { "[0,0,0] 0 0 0" }
  })
}

test "a hold whose reply is lost is placed once, so lifting it frees the file" {
  with_server(() => {
    _ = add_file(TestFile { reference: "f", series_id: add_series("A", schedule_of(1)) })
    expect total() == "[0,0,0] 0 1 1"
    client = admin().with_header("idempotency-key", "k")
    body = `{"file_id":1,"reason":"Suit"}`
    _ = simulate(only: [:lost_reply], () => client.post("/holds", body))
    hold_id = client.post("/holds", body).int_at("id")
    expect total() == "[0,0,0] 1 0 1"
    scene.lift(hold_id)
    expect total() == "[0,0,0] 0 1 1"
  })
}

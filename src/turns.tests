// Tests of what happens while changes wait for an import.
import keys
import tasks
import server/db
import server/scenarios { wait }
import ./scene {
  admin, archive_changes, fill_archive, other_changes, send, slow_import, test_keys, total,
  with_server,
}

with scenarios
with Keys, keys.KeyChecks = test_keys()
with db.Pool = db.new_pool()

test "a forecast doesn't wait for an import, even if many holds do" {
  with_server(() => {
    fill_archive()
    _ = tasks.all(
      () => slow_import(20s),
      () => {
        wait(2s)
        _ = tasks.map_index(20, _ => scene.hold_file(1))
      },
      () => {
        wait(4s)
        expect total(client: admin().with_timeout(1s)) == "[1,0,0] 1 0 2"
      },
    )
  })
}

const reads: List<Str> = [
  "/forecast", "/forecast.csv", "/series", "/series/1/schedule", "/files", "/files/1", "/holds",
  "/filters", "/healthz", "/due", "/due.csv", "/outcomes",
]

test "however many changes wait for an import, nothing else does" {
  set_time_limit(5m)
  with_server(() => {
    fill_archive()
    eve = scene.admin_with_filter().with_timeout(1s)
    write = each(archive_changes())
    (_, statuses, _) = tasks.all(
      () => slow_import(10s),
      () => {
        wait(2s)
        tasks.map_index(40, _ => send(admin(), write).status())
      },
      () => {
        wait(4s)
        expect scene.waiting_for_locks() == 2
        for path in reads { expect eve.get(path).end is :status(200) }
        for other in other_changes() { expect send(eve, other).end is :status(200..=204) }
      },
    )

    // A repeat may find that its file or hold has gone, or that its name is taken.
    expect statuses.any(status => status is 200..=204)
    expect statuses.all(status => status is 200..=204 | 404 | 409)
  })
}

test "a hold waits for an import that takes a minute" {
  with_server(() => {
    fill_archive()
    _ = tasks.all(
      () => slow_import(1m),
      () => {
        wait(2s)
        expect admin().post("/holds", `{"file_id":1,"reason":"Suit"}`).status() == 201
      },
    )
  })
}

test "each change waits for as long as an import may take" {
  set_time_limit(5m)
  with_server(() => {
    fill_archive()
    write = each(archive_changes())
    _ = tasks.all(
      () => slow_import(4m + 55s),
      () => {
        wait(2s)
        expect send(admin().with_timeout(1h), write).end is :status(200..=204)
      },
    )
  })
}

test "a change that doesn't get its turn in five minutes is refused, and isn't made later" {
  set_time_limit(5m)
  with_server(() => {
    fill_archive()
    client = admin().with_timeout(1h)
    (_, statuses) = tasks.all(
      () => scene.while_locked("hold in share mode", () => wait(5m + 10s)),
      () => {
        wait(2s)
        tasks.map_index(4, _ => client.post("/holds", `{"file_id":1,"reason":"Suit"}`).status())
      },
    )

    expect statuses == [503, 503, 503, 503] and total() == "[1,0,0] 1 0 2"
    _ = scene.hold_file(1)
    expect total() == "[0,0,0] 2 0 2"
  })
}

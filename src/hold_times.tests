// Tests that the records never show a file that went while it was under a hold.
import keys
import tasks
import time
import server/db
import server/scenarios { move_clock, wait }
import ./scene { add_series, admin, import_rows, keep, post_outcome, test_keys, with_server }

with scenarios
with Keys, keys.KeyChecks = test_keys()
with db.Pool = db.new_pool()

// Adds the series FIN, with files that were due on 2025-01-01. Each has its id in its reference.
fn fill_fin(files: Size) {
  _ = add_series("FIN", keep(7 * 12, action: "destroy"))
  rows = List.filled_by(files, n => "G{n + 1},FIN,Water,2018-01-01")
  expect import_rows(rows.map(row => row[..])).status() == 200
}

fn first_time(path: Str, field: Str) -> Moment {
  time.parse(admin().get(path).text_at("items.0.{field}")) else panic("that's a time")
}

test "a hold that waits behind a destruction isn't dated before it" {
  with_server(() => {
    fill_fin(1)
    _ = tasks.all(
      () => scene.slow_change_elsewhere(2s),
      () => {
        wait(1.2s)
        expect post_outcome([1], "destroyed").status() == 201
      },
      () => {
        wait(1.3s)
        _ = scene.hold_series(1)
      },
    )

    expect first_time("/holds", "placed_at") >= first_time("/outcomes", "recorded_at")
  })
}

test "a hold isn't dated before a destruction, even by a copy whose clock is behind" {
  with_server(() => {
    fill_fin(1)
    expect post_outcome([1], "destroyed").status() == 201
    move_clock(5s * -1)
    _ = scene.hold_series(1)
    expect first_time("/holds", "placed_at") == first_time("/outcomes", "recorded_at")
  })
}

import keys
import time
import server/scenarios { becomes_true, kill, start, wait }
import server/test_db
import ./scene { add_series, import_rows, keep, total, test_keys, with_server }

with scenarios
with Keys, keys.KeyChecks = test_keys()

fn night_after(now: Str) -> Text {
  berlin = zone.parse_posix("CET-1CEST,M3.5.0,M10.5.0/3") else panic("that's a zone")
  "{next_night(berlin, time.parse(now) else panic("that's a time"))}"
}

test night_after {
  "2027-01-07T00:59:59Z" => "2027-01-07T01:00:00.000Z"
  "2027-01-07T01:00:00Z" => "2027-01-08T01:00:00.000Z"
  "2027-03-27T12:00:00Z" => "2027-03-28T01:00:00.000Z"
  "2027-10-31T00:30:00Z" => "2027-11-01T01:00:00.000Z"
}

fn waiting_series() -> Int {
  test_db.rows("select id from series where rebuild_at is not null").size
}

// Time passes quickest while the server is off.
fn skip(time: Duration) {
  kill()
  wait(time)
  start([])
}

test "the night after an import, only its series are counted afresh" {
  with_server(() => {
    (_, other) = (add_series("A", keep(1)), add_series("B", keep(2)))
    _ = scene.add_file(scene.TestFile {
      reference: "g",
      series_id: other,
      dates: scene.closed("2027-02-01"),
    })

    expect import_rows(["f,A,Water,2027-02-01"]).text_at("rebuild_at") == "2027-03-02T02:00:00.000Z"

    skip(16h + 58m)
    expect total() == "[1,1,0] 0 0 2"
    scene.reopen_files_unnoticed()
    wait(1m)
    expect total() == "[1,1,0] 0 0 2" and waiting_series() == 1
    expect becomes_true(2m, () => waiting_series() == 0)
    expect total() == "[0,1,0] 0 1 2"
  })
}

test "a rebuild that was missed is made up, and leaves its counts stored" {
  with_server(() => {
    _ = add_series("A", keep(1))
    _ = import_rows(["f,A,Water,2027-02-01"])
    skip(48h)
    expect becomes_true(1m, () => waiting_series() == 0)
    scene.reopen_files_unnoticed()
    expect total() == "[1,0,0] 0 0 1"
  })
}

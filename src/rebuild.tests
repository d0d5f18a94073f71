import keys
import tasks
import time
import server/scenarios { becomes_true, checkpoint, kill, move_clock, start, wait }
import server/test_db
import ./scene {
  add_series, import_rows, schedule_of, test_keys, total, waiting_for_locks, while_locked,
  with_server,
}

with scenarios
with Keys, keys.KeyChecks = test_keys()
with db.Pool = db.new_pool()

fn night_after(now: Str) -> Text {
  berlin = zone.parse_posix("CET-1CEST,M3.5.0,M10.5.0/3") else panic("that's a zone")
  "{next_night(berlin, time.parse(now) else panic("that's a time"))}"
}

test night_after {
  "2027-01-07T00:59:59Z" => "2027-01-07T01:00:00.000Z"
  "2027-01-07T01:00:00Z" => "2027-01-08T01:00:00.000Z"
  "2027-03-27T12:00:00Z" => "2027-03-28T01:00:00.000Z"
  "2027-10-31T00:30:00Z" => "2027-11-01T01:00:00.000Z"
}

fn waiting_series() -> Int {
  test_db.rows("select id from series where rebuild_at is not null").size
}

// Time passes quickest while the server is off.
fn skip(time: Duration) {
  kill()
  wait(time)
  start([])
}

// Expects that the counts are what's given, and that asking for them needs no recount.
fn expect_stored(counts: Str) {
  scene.reopen_files_unnoticed()
  expect total() == counts
}

test "the night after an import, only its series are counted afresh" {
  with_server(() => {
    (_, other) = (add_series("A", schedule_of(1)), add_series("B", schedule_of(2)))
    _ = scene.add_file(scene.TestFile {
      reference: "g",
      series_id: other,
      dates: scene.closed("2027-02-01"),
    })

    expect import_rows(["f,A,Water,2027-02-01"]).text_at("rebuild_at") == "2027-03-02T02:00:00.000Z"

    skip(16h + 58m)
    expect total() == "[1,1,0] 0 0 2"
    scene.reopen_files_unnoticed()
    wait(1m)
    expect total() == "[1,1,0] 0 0 2" and waiting_series() == 1
    expect becomes_true(2m, () => waiting_series() == 0)
    expect total() == "[0,1,0] 0 1 2"
  })
}

test "a rebuild that was missed is made up, and leaves its counts stored" {
  with_server(() => {
    _ = add_series("A", schedule_of(1))
    _ = import_rows(["f,A,Water,2027-02-01"])
    skip(48h)
    expect becomes_true(1m, () => waiting_series() == 0)
    expect_stored("[1,0,0] 0 0 1")
  })
}

// ## An import beside a rebuild

test "an import in the middle of a rebuild shows at once, and gets a rebuild of its own" {
  with_server(() => {
    _ = add_series("A", schedule_of(1))
    _ = import_rows(["f,A,Water,2027-02-01"])
    since = checkpoint()

    // A recount reads the schedules once it has its snapshot, and an import doesn't read them.
    while_locked("schedule", () => {
      move_clock(17h)
      expect becomes_true(5s, () => waiting_for_locks() == 1)
      second = import_rows(["g,A,Water,2027-03-01"])
      expect second.text_at("rebuild_at") == "2027-03-03T02:00:00.000Z"
    })

    expect becomes_true(5s, () => since.was_logged("rebuilt the counts of series 1"))
    expect total() == "[1,1,0] 0 0 2" and waiting_series() == 1

    skip(24h)
    expect becomes_true(1m, () => waiting_series() == 0)
    expect_stored("[1,1,0] 0 0 2")
  })
}

test "an import that's under way at 02:00 is followed by a rebuild" {
  with_server(() => {
    _ = add_series("A", schedule_of(1))
    if each(true, false) { _ = import_rows(["f,A,Water,2027-01-01"]) }
    move_clock(17h - 30s)

    // The import is held up as it asks for its rebuild, or as it saves its files.
    lock = each("file in share mode", "series in share mode")
    _ = tasks.map_index(2, n => if n == 0 {
      while_locked(lock, () => {
        expect becomes_true(5s, () => waiting_for_locks() == 1)
        move_clock(30s)
        wait(3s)
      })
    } else {
      wait(1s)
      reply = import_rows(["f,A,Water,2027-02-01", "g,A,Water,2027-03-01"])
      expect reply.text_at("rebuild_at") == "2027-03-02T02:00:00.000Z"
    })

    expect becomes_true(1m, () => waiting_series() == 0)
    expect_stored("[1,1,0] 0 0 2")
  })
}

test "an import in the middle of a rebuild gets its own, even if its clock says that it's earlier" {
  with_server(() => {
    _ = add_series("A", schedule_of(1))
    _ = import_rows(["f,A,Water,2027-02-01"])
    while_locked("schedule", () => {
      move_clock(17h)
      expect becomes_true(5s, () => waiting_for_locks() == 1)
      move_clock(-1m)
      second = import_rows(["g,A,Water,2027-03-01"])
      expect second.text_at("rebuild_at") == "2027-03-02T02:00:00.000Z"
      move_clock(1m)
    })

    expect becomes_true(1m, () => waiting_series() == 0)
    expect_stored("[1,1,0] 0 0 2")
  })
}

// Imports a second file by a clock that's wrong, and returns when it says that the rebuild will be.
fn import_by_clock(off_by: Duration) -> Moment {
  move_clock(off_by)
  promised = import_rows(["g,A,Water,2027-03-01"]).text_at("rebuild_at")
  move_clock(-off_by)
  time.parse(promised) else panic("that's a time")
}

type Stage = before_rebuild | during_rebuild | after_rebuild

test "whenever an import comes, and whatever its clock says, it gets the rebuild that it's promised" {
  set_time_limit(5m)
  with_server(() => {
    _ = add_series("A", schedule_of(1))
    _ = import_rows(["f,A,Water,2027-02-01"])
    off_by = each(-25h, -1m, 0s, 1m, 25h)
    promised = match each(Stage.all) {
      :before_rebuild => {
        move_clock(17h - 30s)
        import_by_clock(off_by)
      }
      :during_rebuild => tasks.all(
        () => while_locked("schedule", () => {
          move_clock(17h)
          wait(8s)
        }),
        () => {
          expect becomes_true(5s, () => waiting_for_locks() == 1)
          import_by_clock(off_by)
        },
      ).1
      :after_rebuild => {
        move_clock(17h)
        expect becomes_true(5s, () => waiting_series() == 0)
        import_by_clock(off_by)
      }
    }

    move_clock(max(promised - scene.server_time(), 0s))
    expect becomes_true(1m, () => waiting_series() == 0)
    expect_stored("[1,1,0] 0 0 2")
  })
}

test "a rebuild that's cut off by a crash is made again" {
  with_server(() => {
    _ = add_series("A", schedule_of(1))
    _ = import_rows(["f,A,Water,2027-02-01"])
    while_locked("schedule", () => {
      move_clock(17h)
      expect becomes_true(5s, () => waiting_for_locks() == 1)
      kill()
    })

    start([])
    expect waiting_series() == 1 and becomes_true(2m, () => waiting_series() == 0)
    expect_stored("[1,0,0] 0 0 1")
  })
}

import error
import keys
import tasks
import server/scenarios { becomes_true, wait }
import server/test_db
import ./scene {
  TestFile, add_file, add_series, closed, schedule_of, test_keys, total, with_server,
}
import ./access

with scenarios
with Keys, keys.KeyChecks = test_keys()
with db.Pool = db.new_pool()

test "a recount sees each file once, wherever its batches end" {
  with_server(() => {
    (ours, other) = (add_series("A", schedule_of(1)), add_series("B", schedule_of(1)))
    for n in 0..6 {
      series_id = if n % 3 == 1 { other } else { ours }
      _ = add_file(TestFile { reference: "{n}", series_id, dates: closed("2027-01-31") })
    }

    with db.Db = test_db.of_scene() {
      for batch_size in 1..=5 {
        counts = db.snapshot(tx => recount(edit tx, ours, batch_size))
        expect counts.values().map(part => part.files) == [4]
      }
    }
  })
}

// The proof of `recount` assumes this.
test "a batch has the series' next files in order of id, even if they joined it in another" {
  with_server(() => {
    (ours, other) = (add_series("A", schedule_of(1)), add_series("B", schedule_of(1)))
    for id in 1..=7 {
      expect add_file(TestFile { reference: "{9 - id}", series_id: other }) == id
    }

    for id in [6, 1, 7, 4, 3] {
      moved = TestFile { reference: "{9 - id}", series_id: ours }
      expect scene.put_file(id, moved).status() == 200
    }

    with db.Db = test_db.of_scene() {
      // With statistics, Postgres reads so small a table as it's stored, and not by its index.
      _ = db.execute(db.unchecked("analyze file"))
      for after_id in 0..=7 {
        for size in 1..=6 {
          batch = db.snapshot(tx => read_batch(edit tx, ours, after_id, size))
          expect batch.map(found => found.file.id.value)
            == [1, 3, 4, 6, 7].filter(id => id > after_id).first_items(size)
        }
      }
    }
  })
}

test "counts are stored, and a change forgets only its own series'" {
  with_server(() => {
    ids = [add_series("A", schedule_of(1)), add_series("B", schedule_of(2))]
    for series_id in ids {
      _ = add_file(TestFile { reference: "{series_id}", series_id, dates: closed("2027-02-01") })
    }

    expect total() == "[1,1,0] 0 0 2"
    scene.reopen_files_unnoticed()
    expect total() == "[1,1,0] 0 0 2"
    scene.lift(scene.hold_series(ids[0]))
    expect total() == "[0,1,0] 0 1 2"
  })
}

test "each kind of change shows in the next forecast" {
  with_server(() => {
    (short, long) = (add_series("A", schedule_of(1)), add_series("B", schedule_of(2)))
    expect total() == "[0,0,0] 0 0 0"
    file = TestFile { reference: "f", series_id: short, dates: closed("2027-02-01") }
    id = add_file(file)
    expect total() == "[1,0,0] 0 0 1"
    _ = scene.revise(short, schedule_of(3))
    expect total() == "[0,0,1] 0 0 1"

    hold = if each(true, false) { scene.hold_file(id) } else { scene.hold_series(short) }
    expect total() == "[0,0,0] 1 0 1"
    scene.lift(hold)
    expect total() == "[0,0,1] 0 0 1"

    _ = scene.put_file(id, TestFile { ..file, series_id: long })
    expect total() == "[0,1,0] 0 0 1"
    _ = scene.admin().delete("/files/{id}")
    expect total() == "[0,0,0] 0 0 0"
  })
}

test "stored counts stay right when a new month begins" {
  scene.with_settings(["TZ=HST10"], () => {
    series_id = add_series("A", schedule_of(3))
    _ = add_file(TestFile { reference: "f", series_id, dates: closed("2027-02-01") })
    expect total() == "[0,0,0] 0 1 1"
    scenarios.wait(1h)
    expect total() == "[0,0,1] 0 0 1"
  })
}

test "a change can't write to a series whose counts it didn't forget" {
  with_server(() => {
    (ours, other) = (add_series("A", schedule_of(1)), add_series("B", schedule_of(1)))
    _ = add_file(TestFile { reference: "f", series_id: ours })
    file_id = add_file(TestFile { reference: "g", series_id: other })
    hold_id = scene.hold_file(add_file(TestFile { reference: "h", series_id: other }))
    attempt = each(0..8)
    with db.Db = test_db.of_scene() {
      expect db.transaction(tx => {
        change = access.take_turn(edit tx, account_id: 1).change(edit tx, [ours])
        tx.must_change(match attempt {
          0 => "delete from {change.files()} where id = {file_id}"
          1 => "update {change.files()} set series_id = {other}"
          2 => """
            insert into {change.files()} (reference, series_id, agency, dates)
            values ('new', {other}, 'Water', '\{}')
            """
          3 => """
            insert into {change.files()} (reference, series_id, agency, dates)
            values ('g', {ours}, 'Water', '\{}')
            on conflict (reference) do update set series_id = excluded.series_id
            """
          4 => "insert into {change.holds()} (file_id, reason) values ({file_id}, 'Suit')"
          5 => "insert into {change.holds()} (series_id, reason) values ({other}, 'Suit')"
          6 => "delete from {change.holds()} where id = {hold_id}"
          else => """
            insert into {change.schedules()} (series_id, trigger, years, months, action)
            values ({other}, 'closure', 1, 0, 'review')
            """
        })
      }) fails error.Error { status: 403 | 404, .. }
    }
  })
}

test "a change in the middle of a forecast shows in each later one, and not at all in that one" {
  with_server(() => {
    (first, second) = (add_series("A", schedule_of(1)), add_series("B", schedule_of(2)))
    file = TestFile { reference: "f", series_id: first, dates: closed("2027-02-01") }
    id = add_file(file)
    other = add_file(TestFile { ..file, reference: "g", series_id: second })

    // Only the first series is recounted, so the second's counts are read after the change.
    _ = total("series=B")
    swapped: List<Str> = ["f,B,Water,2027-02-01", "g,A,Water,2027-04-01"]
    change = each(0..4)
    after = ["[0,1,0] 1 0 2", "[1,0,0] 1 0 2", "[0,2,0] 0 0 2", "[0,1,1] 0 0 2"][change]
    _ = tasks.map_index(3, n => match n {
      0 => scene.while_locked("schedule", () => {
        expect becomes_true(2s, () => scene.waiting_for_locks() == 1)
        match change {
          0 => { _ = scene.hold_series(first) }
          1 => { _ = scene.hold_file(other) }
          2 => expect scene.put_file(id, TestFile { ..file, series_id: second }).status() == 200
          else => expect scene.import_rows(swapped).status() == 200
        }

        wait(4s)
      })
      1 => {
        wait(500ms)
        expect total() == "[1,1,0] 0 0 2"
      }
      else => {
        // This one begins after the change, while the first forecast is still counting.
        wait(3s)
        expect scene.waiting_for_locks() == 1 and total() == after
      }
    })

    expect total() == after
  })
}

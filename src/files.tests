import keys
import tasks
import server/row
import server/scenarios { wait }
import server/test_db
import ./scene {
  Rival, TestFile, add_fin, add_series, admin, closed, file_page, fill_fin_overdue, hold_file,
  hold_series, import_counts, list_size, move_to, post_file, post_outcome, put_file, refusal,
  schedule_of, test_keys, total, with_server,
}

with scenarios
with Keys, keys.KeyChecks = test_keys()
with db.Pool = db.new_pool()

test "a file's due date follows its dates, its series and that series' revisions" {
  with_server(() => {
    (short, long) = (add_series("A", schedule_of(1)), add_series("B", schedule_of(120)))
    open = TestFile { reference: "f", series_id: short }
    id = scene.add_file(open)
    expect file_page(id).standing == "awaiting_trigger"

    expect put_file(id, TestFile { ..open, dates: closed("2027-01-31") }).status() == 200
    expect file_page(id).standing == "2027-02-28"

    _ = scene.revise(short, schedule_of(3), "2027-02-01")
    expect file_page(id).standing == "2027-02-28"
    _ = scene.revise(short, schedule_of(3))
    expect file_page(id).standing == "2027-04-30"

    _ = put_file(id, TestFile { ..open, series_id: long, dates: closed("2027-01-31") })
    expect file_page(id).standing == "2037-01-31"
    expect list_size("/files?series_id={short}") == 0
    expect admin().get("/files?reference=f").int_at("items.0.id") == id

    expect admin().delete("/files/{id}").status() == 204
    expect admin().get("/files/{id}").status() == 404
  })
}

test "a file needs a series, real dates and a reference of its own" {
  with_server(() => {
    file = TestFile { reference: "f", series_id: add_series("A", schedule_of(1)) }
    expect post_file(TestFile { ..file, series_id: 99 }).status() == 404
    for day in ["2027-02-29", "9999-12-31", "0000-01-01", ""] {
      expect post_file(TestFile { ..file, dates: closed(day) }).status() == 400
    }

    too_many = Map.of(List.filled_by(33, i => i), i => ("event_{i}", copy "2027-01-01"))
    expect post_file(TestFile { ..file, dates: too_many }).status() == 400

    expect post_file(file).status() == 201
    expect post_file(file).status() == 409
    other = scene.add_file(TestFile { ..file, reference: "g" })
    expect put_file(other, file).status() == 409
    expect put_file(other, TestFile { reference: "g", series_id: 99 }).status() == 404
  })
}

// ## What stops a rename, a move or a deletion

test "a held file can be corrected, but not deleted or moved" {
  with_server(() => {
    file = TestFile { reference: "f", series_id: add_series("A", schedule_of(1)) }
    moved = TestFile { ..file, series_id: add_series("B", schedule_of(1)) }
    id = scene.add_file(file)
    hold = if each(true, false) { hold_file(id) } else { hold_series(file.series_id) }

    refused = admin().delete("/files/{id}")
    expect refused.status() == 409
    expect refused.text_at("error") == "A file under a hold can't be deleted."
    with db.Db = test_db.of_scene() {
      expect db.transaction(tx => {
        change = access.take_turn(edit tx, account_id: 1).change(edit tx, [file.series_id])
        tx.must_change("delete from {change.files()}")
      }) fails error.Error { .. }
    }

    expect put_file(id, moved).status() == 409
    expect put_file(id, TestFile { ..file, dates: closed("2020-01-01") }).status() == 200

    scene.lift(hold)
    expect put_file(id, moved).status() == 200
    expect admin().delete("/files/{id}").status() == 204
  })
}

test "a file keeps its reference until the last of its holds is lifted" {
  with_server(() => {
    series_id = add_fin()
    file = TestFile { reference: "B", series_id, dates: closed("2018-01-01") }
    renamed = TestFile { ..file, reference: "B2" }
    id = scene.add_file(file)
    on_file = hold_file(id)
    expect put_file(id, renamed).status() == 409
    corrected = TestFile { ..file, agency: "Roads", dates: closed("2019-01-01") }
    expect put_file(id, corrected).status() == 200

    on_series = hold_series(series_id)
    scene.lift(on_file)
    expect put_file(id, renamed).status() == 409
    scene.lift(on_series)
    expect put_file(id, renamed).status() == 200
  })
}

test "a file that's kept past today can't be deleted or renamed" {
  with_server(() => {
    move_to("2027-01-15")
    (fin, hr) = (add_fin(), add_series("HR", schedule_of(75 * 12)))
    file = TestFile { reference: "K", series_id: fin, dates: closed("2018-01-01") }
    id = scene.add_file(file)
    expect post_outcome([id], "kept", "2040-01-01").status() == 201
    expect admin().delete("/files/{id}").status() == 409
    expect put_file(id, TestFile { ..file, reference: "K2" }).status() == 409
    expect file_page(id).summary() == "2040-01-01 review 2040-01-01"
    expect put_file(id, TestFile { ..file, series_id: hr }).status() == 200

    expect post_outcome([id], "kept", "2027-01-16").status() == 201
    expect admin().delete("/files/{id}").status() == 409
    expect post_outcome([id], "kept", "2027-01-15").status() == 201
    expect admin().delete("/files/{id}").status() == 204 and list_size("/outcomes") == 3
  })
}

test "a kept file is protected until its date begins in the archive's time zone" {
  scene.with_settings(["TZ=HST10"], () => {
    file = TestFile { reference: "f", series_id: add_series("A", schedule_of(1)) }
    id = scene.add_file(file)
    expect post_outcome([id], "kept", "2027-03-01").status() == 201
    renamed = TestFile { ..file, reference: "g" }
    expect put_file(id, renamed).status() == 409
    expect admin().delete("/files/{id}").status() == 409
    wait(1h)
    expect put_file(id, renamed).status() == 200
    expect admin().delete("/files/{id}").status() == 204
  })
}

test "a rename that waits for its turn is stopped by a hold or a keep that was ahead of it" {
  with_server(() => {
    fill_fin_overdue(1)
    rival = each(Rival.file_hold, Rival.series_hold, Rival.keeping)
    _ = tasks.all(
      () => scene.while_locked("hold, file in share mode", () => wait(2s)),
      () => {
        wait(500ms)
        expect rival.send().status() == 201
      },
      () => {
        wait(1s)
        expect put_file(1, TestFile { reference: "g", series_id: 1 }).status() == 409
      },
    )
  })
}

test "the reference of a file that has gone can't be used again, though a deleted one's can" {
  with_server(() => {
    series_id = add_series("A", schedule_of(1))
    _ = scene.import_rows(["gone,A,Water,2020-01-01", "mistake,A,Water,", "other,A,Water,"])
    expect post_outcome([1], each("destroyed", "transferred")).status() == 201
    expect admin().delete("/files/2").status() == 204 and list_size("/outcomes") == 1

    gone = TestFile { reference: "gone", series_id }
    expect post_file(gone).status() == 409 and put_file(3, gone).status() == 409
    rows: List<Str> = ["gone,A,Water,2020-01-01", "mistake,A,Water,", "other,A,Roads,"]
    reply = scene.import_rows(rows, query: "change_agency=true")
    expect import_counts(reply) == (1, 1, 1)
    expect scene.import_rows(["gone,A,Water,"]).int_at("skipped") == 1
    expect total() == "[0,0,0] 0 2 2"
  })
}

test "a missing series is refused first, then a retired reference, then a hold, and then a keep" {
  with_server(() => {
    move_to("2027-01-15")
    fill_fin_overdue(2)
    _ = hold_file(1)
    expect post_outcome([1], "kept", "2040-01-01").status() == 201
    expect post_outcome([2], "destroyed").status() == 201

    deleted = admin().delete("/files/1")
    expect deleted.status() == 409
    expect deleted.text_at("error") == "A file under a hold can't be deleted."

    as_x = TestFile { reference: "X", series_id: 1, dates: closed("2018-01-01") }
    renamed = put_file(1, as_x)
    expect renamed.status() == 409
    expect renamed.text_at("error") == "A file under a hold can't be renamed."

    as_f2 = TestFile { ..as_x, reference: "F2" }
    expect refusal(put_file(1, as_f2)).starts_with("409 reference_retired: ")
    for file in [as_x, as_f2] {
      expect put_file(1, TestFile { ..file, series_id: 99 }).status() == 404
    }
  })
}

// ## Many holds

const archive_size = 20_000

// How many rows and index entries of the holds this connection has lately read.
fn holds_read(edit tx: Tx) -> Int {
  row.required(tx.one<Int>(db.unchecked("""
    select sum(pg_stat_get_xact_tuples_returned(oid))::bigint from pg_class
    where (oid = 'hold'::regclass
      or oid in (select indexrelid from pg_index where indrelid = 'hold'::regclass))
    """)))
}

// Every list, recount and import learns what's held from `with_holds`, a batch at a time. Postgres
// plans that by how many holds there are, and by how many share a file.
test "however many holds there are, a batch of files reads only a few for each file" {
  set_time_limit(5m)
  (held, holds_each) = each((0, 1), (200, 1), (300, 4), (1000, 1), (1001, 1), (archive_size, 2))
  with_server(() => {
    _ = (add_series("A", schedule_of(1)), add_series("B", schedule_of(1)))
    _ = scene.hold_series(2)
    with db.Db = test_db.of_scene() {
      _ = db.execute(db.unchecked("""
        insert into file (reference, series_id, agency, dates)
        select n::text, case when n % 100 = 0 then 2 else 1 end, 'Water', '\{}'
        from generate_series(1, {archive_size}::int) as n
        """))
      _ = db.execute(db.unchecked("""
        insert into hold (file_id, reason)
        select id, 'Suit' from file, generate_series(1, {holds_each}::int) where id <= {held}
        """))
      _ = db.execute(db.unchecked("analyze file, hold"))

      (batch, read) = db.snapshot(tx => {
        before = holds_read(edit tx)
        page = tx.page<Found>(with_holds().where("id > 100"), "id", db.PageRequest { limit: 1000 })
        (page.items, holds_read(edit tx) - before)
      })

      expect batch.size == 1000
      expect read <= 5 * batch.size
      for found in batch {
        expect found.is_held == (found.file.id.value <= held or found.file.series_id == 2)
      }
    }
  })
}

import keys
import server/row
import server/scenarios
import server/test_db
import ./scene {
  TestFile, add_series, admin, closed, file_page, list_size, post_file, put_file, schedule_of,
  test_keys, with_server,
}

with scenarios
with Keys, keys.KeyChecks = test_keys()

test "a file's due date follows its dates, its series and that series' revisions" {
  with_server(() => {
    (short, long) = (add_series("A", schedule_of(1)), add_series("B", schedule_of(120)))
    open = TestFile { reference: "f", series_id: short }
    id = scene.add_file(open)
    expect file_page(id).standing == "awaiting_trigger"

    expect put_file(id, TestFile { ..open, dates: closed("2027-01-31") }).status() == 200
    expect file_page(id).standing == "2027-02-28"

    _ = scene.revise(short, schedule_of(3), "2027-02-01")
    expect file_page(id).standing == "2027-02-28"
    _ = scene.revise(short, schedule_of(3))
    expect file_page(id).standing == "2027-04-30"

    _ = put_file(id, TestFile { ..open, series_id: long, dates: closed("2027-01-31") })
    expect file_page(id).standing == "2037-01-31"
    expect list_size("/files?series_id={short}") == 0
    expect admin().get("/files?reference=f").int_at("items.0.id") == id

    expect admin().delete("/files/{id}").status() == 204
    expect admin().get("/files/{id}").status() == 404
  })
}

test "a file needs a series, real dates and a reference of its own" {
  with_server(() => {
    file = TestFile { reference: "f", series_id: add_series("A", schedule_of(1)) }
    expect post_file(TestFile { ..file, series_id: 99 }).status() == 404
    for day in ["2027-02-29", "9999-12-31", "0000-01-01", ""] {
      expect post_file(TestFile { ..file, dates: closed(day) }).status() == 400
    }

    too_many = Map.of(List.filled_by(33, i => i), i => ("event_{i}", copy "2027-01-01"))
    expect post_file(TestFile { ..file, dates: too_many }).status() == 400

    expect post_file(file).status() == 201
    expect post_file(file).status() == 409
    other = scene.add_file(TestFile { ..file, reference: "g" })
    expect put_file(other, file).status() == 409
    expect put_file(other, TestFile { reference: "g", series_id: 99 }).status() == 404
  })
}

// ## Many holds

const archive_size = 20_000

// How many rows and index entries of the holds this connection has lately read.
fn holds_read(edit tx: Tx) -> Int {
  row.required(tx.one<Int>(db.unchecked("""
    select sum(pg_stat_get_xact_tuples_returned(oid))::bigint from pg_class
    where (oid = 'hold'::regclass
      or oid in (select indexrelid from pg_index where indrelid = 'hold'::regclass))
    """)))
}

// Every list, recount and import learns what's held from `with_holds`, a batch at a time. Postgres
// plans that by how many holds there are, and by how many share a file.
test "however many holds there are, a batch of files reads only a few for each file" {
  set_time_limit(5m)
  (held, holds_each) = each((0, 1), (200, 1), (300, 4), (1000, 1), (1001, 1), (archive_size, 2))
  with_server(() => {
    _ = (add_series("A", schedule_of(1)), add_series("B", schedule_of(1)))
    _ = scene.hold_series(2)
    with db.Pool = db.new_pool(), db.Db = test_db.of_scene() {
      _ = db.execute(db.unchecked("""
        insert into file (reference, series_id, agency, dates)
        select n::text, case when n % 100 = 0 then 2 else 1 end, 'Water', '\{}'
        from generate_series(1, {archive_size}::int) as n
        """))
      _ = db.execute(db.unchecked("""
        insert into hold (file_id, reason)
        select id, 'Suit' from file, generate_series(1, {holds_each}::int) where id <= {held}
        """))
      _ = db.execute(db.unchecked("analyze file, hold"))

      (batch, read) = db.snapshot(tx => {
        before = holds_read(edit tx)
        page = tx.page<Found>(with_holds().where("id > 100"), "id", db.PageRequest { limit: 1000 })
        (page.items, holds_read(edit tx) - before)
      })

      expect batch.size == 1000
      expect read <= 5 * batch.size
      for found in batch {
        expect found.is_held == (found.file.id.value <= held or found.file.series_id == 2)
      }
    }
  })
}

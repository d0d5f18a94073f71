import keys
import server/scenarios
import server/test_db
import ./scene { TestFile, add_file, add_series, closed, keep, test_keys, with_server }

with scenarios
with Keys, keys.KeyChecks = test_keys()

test "a recount sees each file once, wherever its batches end" {
  with_server(() => {
    (ours, other) = (add_series("A", keep(1)), add_series("B", keep(1)))
    for n in 0..6 {
      series_id = if n % 3 == 1 { other } else { ours }
      _ = add_file(TestFile { reference: "{n}", series_id, dates: closed("2027-01-31") })
    }

    with db.Pool = db.new_pool(), db.Db = test_db.of_scene() {
      for batch_size in 1..=5 {
        counts = db.snapshot(tx => recount(edit tx, ours, batch_size))
        expect counts.values().map(part => part.files) == [4]
      }
    }
  })
}

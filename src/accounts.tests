import keys
import tasks
import server/scenarios { wait }
import server/test_db
import ./scene { admin, archive_changes, other_changes, send, test_keys, with_server }

with scenarios
with Keys, keys.KeyChecks = test_keys()
with db.Pool = db.new_pool()

test "a replaced token can't get another by a request that it had already begun" {
  with_server(() => {
    eve = scene.add_account("eve", "admin")
    _ = tasks.map_index(2, n => if n == 0 {
      expect eve.with_slow_body(2s).post("/accounts/2/token", " ".repeat(20)).status() == 401
    } else {
      wait(1s)
      expect admin().post("/accounts/2/token", "").status() == 201
    })
  })
}

// Leaves out what `slow_import` changes.
fn saved_rows() -> List<List<Text?>> {
  test_db.rows("""
    select account::text from account
    union all select saved_filter::text from saved_filter
    union all select code from series
    union all select schedule::text from schedule
    union all select file::text from file where reference <> 'slow'
    union all select hold::text from hold
    union all select lifted_hold::text from lifted_hold
    union all select outcome.*::text from outcome
    order by 1
    """)
}

test "whatever a change was waiting for, it isn't made once its token has been replaced" {
  set_time_limit(5m)
  with_server(() => {
    scene.fill_archive()
    eve = scene.admin_with_filter()

    is_behind_import = each(false, true)
    write =
      each(if is_behind_import { archive_changes() } else { archive_changes() + other_changes() })
    is_replaced = each(true, false)
    (before, status, _) = tasks.all(
      () => {
        wait(3s)
        if is_replaced { expect admin().post("/accounts/2/token", "").status() == 201 }
        saved_rows()
      },
      () => {
        wait(2s)
        send(if is_behind_import { eve } else { eve.with_slow_body(2s) }, write).status()
      },
      () => if is_behind_import { scene.slow_import(5s) },
    )

    if is_replaced {
      expect status == 401 and saved_rows() == before
    } else {
      expect 200 <= status <= 204 and saved_rows() != before
    }
  })
}

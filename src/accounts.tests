import keys
import tasks
import server/scenarios { wait }
import ./scene { admin, archive_changes, other_changes, saved_rows, send, test_keys, with_server }

with scenarios
with Keys, keys.KeyChecks = test_keys()
with db.Pool = db.new_pool()

test "a replaced token can't get another by a request that it had already begun" {
  with_server(() => {
    eve = scene.add_account("eve", "admin")
    _ = tasks.map_index(2, n => if n == 0 {
      expect eve.with_slow_body(2s).post("/accounts/2/token", " ".repeat(20)).status() == 401
    } else {
      wait(1s)
      expect admin().post("/accounts/2/token", "").status() == 201
    })
  })
}

test "whatever a change was waiting for, it isn't made once its token has been replaced" {
  set_time_limit(5m)
  with_server(() => {
    scene.fill_archive()
    eve = scene.admin_with_filter()

    is_behind_import = each(false, true)
    write =
      each(if is_behind_import { archive_changes() } else { archive_changes() + other_changes() })
    is_replaced = each(true, false)
    (before, status, _) = tasks.all(
      () => {
        wait(3s)
        if is_replaced { expect admin().post("/accounts/2/token", "").status() == 201 }
        saved_rows()
      },
      () => {
        wait(2s)
        send(if is_behind_import { eve } else { eve.with_slow_body(2s) }, write).status()
      },
      () => if is_behind_import { scene.slow_import(5s) },
    )

    if is_replaced {
      expect status == 401 and saved_rows() == before
    } else {
      expect 200 <= status <= 204 and saved_rows() != before
    }
  })
}

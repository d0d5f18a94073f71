// Tests of what happens while changes wait for an import.
import keys
import tasks
import server/db
import server/scenarios { wait }
import ./scene { admin, fill_archive, slow_import, test_keys, total, with_server }

with scenarios
with Keys, keys.KeyChecks = test_keys()
with db.Pool = db.new_pool()

test "a forecast doesn't wait for an import, even if many holds do" {
  with_server(() => {
    fill_archive()
    _ = tasks.all(
      () => slow_import(20s),
      () => {
        wait(2s)
        _ = tasks.map_index(20, _ => scene.hold_file(1))
      },
      () => {
        wait(4s)
        expect total(client: admin().with_timeout(1s)) == "[0,0,0] 1 1 2"
      },
    )
  })
}

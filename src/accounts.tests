import keys
import tasks
import server/scenarios { wait }
import ./scene { admin, test_keys, with_server }

with scenarios
with Keys, keys.KeyChecks = test_keys()

test "a replaced token can't get another by a request that it had already begun" {
  with_server(() => {
    eve = scene.add_account("eve", "admin")
    _ = tasks.map_index(2, n => if n == 0 {
      expect eve.with_slow_body(2s).post("/accounts/2/token", " ".repeat(20)).status() == 401
    } else {
      wait(1s)
      expect admin().post("/accounts/2/token", "").status() == 201
    })
  })
}

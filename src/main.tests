// Tests of the server as a whole.
import server/scenarios { anonymous }
import ./scene { add_manager, admin, test_keys, with_server }

with scenarios
with Keys, KeyChecks = test_keys()

test "only an admin hands out tokens, and a new token ends the last one" {
  with_server(() => {
    ann = add_manager("ann")
    expect ann.get("/series").status() == 200 and anonymous().get("/series").status() == 401
    expect ann.post("/accounts", `{"name":"bo","role":"admin"}`).status() == 403
    expect ann.post("/accounts/2/token", "").status() == 403
    expect admin().post("/accounts/2/token", "").status() == 201
    expect ann.get("/series").status() == 401
  })
}

import keys
import server/scenarios
import ./scene { add_manager, test_keys, with_server }

with scenarios
with Keys, keys.KeyChecks = test_keys()

test "each series has a code of its own" {
  with_server(() => {
    ann = add_manager("ann")
    expect ann.post("/series", `{"code":"FIN","title":"Invoices"}`).status() == 201
    expect ann.post("/series", `{"code":"FIN","title":"Receipts"}`).status() == 409
    expect ann.post("/series", `{"code":"FIN ","title":"Receipts"}`).status() == 400
    expect ann.get("/series").json_at("items") == `[{"id":1,"code":"FIN","title":"Invoices"}]`
  })
}

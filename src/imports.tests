import keys
import server/scenarios
import ./scene { add_series, admin, import_rows, keep, total, test_keys, with_server }

with scenarios
with Keys, keys.KeyChecks = test_keys()

fn outcome(reply: scenarios.Reply) -> (Int, Int) {
  (reply.int_at("added"), reply.int_at("updated"))
}

test "an import adds, updates and moves files, and shows at once" {
  with_server(() => {
    _ = (add_series("A", keep(1)), add_series("B", keep(2)))
    expect total() == "[0,0,0] 0 0 0"
    expect outcome(import_rows(["f,A,Water,2027-02-01", "g,A,Water,"])) == (2, 0)
    expect total() == "[1,0,0] 0 1 2"

    // This sheet doesn't name A or the closure dates.
    again = import_rows(["f,B,Roads,2020-01-01", "h,B,Roads,"], triggers: "final_payment")
    expect outcome(again) == (1, 1)
    expect total("series=A") == "[0,0,0] 0 1 1" and total("agency=Roads") == "[0,1,0] 0 1 2"
    expect outcome(import_rows([])) == (0, 0)
  })
}

test "an import whose last row is refused saves nothing" {
  with_server(() => {
    _ = (add_series("A", keep(1)), add_series("B", keep(2)))
    _ = import_rows(["held,A,Water,"])
    _ = scene.hold_file(admin().get("/files").int_at("items.0.id"))

    good = List.filled_by(batch_size, n => "{n},A,Water,2027-02-01")
    for (last, status) in [("x,C,Water,", 400), ("x,A,Water,soon", 400), ("held,B,Water,", 409)] {
      reply = import_rows((good + [copy last]).map(row => row[..]))
      expect reply.status() == status and reply.contains("Row {batch_size + 2}")
    }

    expect total() == "[0,0,0] 1 0 1" and admin().get("/files").int_at("items.size") == 1
  })
}

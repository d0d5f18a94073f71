import keys
import server/scenarios
import ./scene {
  add_fin, add_series, admin, file_page, import_counts, import_rows, list_size, move_to,
  post_outcome, refusal, schedule_of, test_keys, total, with_server,
}

with scenarios
with Keys, keys.KeyChecks = test_keys()

test "an import adds, updates and moves files, and shows at once" {
  with_server(() => {
    _ = (add_series("A", schedule_of(1)), add_series("B", schedule_of(2)))
    expect total() == "[0,0,0] 0 0 0"
    expect import_counts(import_rows(["f,A,Water,2027-02-01", "g,A,Water,"])) == (2, 0, 0)
    expect total() == "[1,0,0] 0 1 2"

    // This sheet doesn't name A or the closure dates.
    rows: List<Str> = ["f,B,Roads,2020-01-01", "h,B,Roads,"]
    again = import_rows(rows, triggers: "final_payment", query: "change_agency=true")
    expect import_counts(again) == (1, 1, 0)
    expect total("series=A") == "[0,0,0] 0 1 1" and total("agency=Roads") == "[0,1,0] 0 1 2"
    expect import_counts(import_rows([])) == (0, 0, 0)
  })
}

test "an import whose last row is refused saves nothing" {
  with_server(() => {
    _ = (add_series("A", schedule_of(1)), add_series("B", schedule_of(2)))
    _ = import_rows(["held,A,Water,"])
    _ = scene.hold_file(admin().get("/files").int_at("items.0.id"))

    good = List.filled_by(batch_size, n => "{n},A,Water,2027-02-01")
    for (last, status) in [
      ("x,C,Water,", 400),
      ("x,A,Water,soon", 400),
      ("held,B,Water,", 409),
      ("held,A,Roads,", 409),
    ] {
      reply = import_rows((good + [copy last]).map(row => row[..]))
      expect reply.status() == status and reply.contains("Row {batch_size + 2}")
    }

    expect total() == "[0,0,0] 1 0 1" and list_size("/files") == 1
  })
}

test "a row that an import would pass over is still checked" {
  with_server(() => {
    scene.fill_archive()
    expect post_outcome([1], "destroyed").status() == 201
    for row in ["free,Z,Water,", "free,A,,", "free,A,W\u{0}r,", "free,A,Water,soon"] {
      expect import_rows(["new,A,Water,", row]).status() == 400
    }

    expect import_rows(["free,A,Water,", "free,A,Water,"]).status() == 400
    expect total() == "[0,0,0] 1 0 1"
  })
}

fn import_with_key(key: Str, reference: Str) -> scenarios.Reply {
  sheet = "reference,series,agency,closure\n{reference},FIN,Water,2018-01-01"
  admin().with_header("idempotency-key", key).post("/imports", sheet, :text)
}

test "an import that's sent again with its key gets its first answer, and no other sheet may use it" {
  with_server(() => {
    move_to("2027-01-15")
    _ = add_fin()
    for _ in 0..2 {
      expect import_counts(import_with_key("k1", "N1")) == (1, 0, 0)
    }

    expect import_counts(import_with_key("k2", "N1")) == (0, 1, 0)
    expect refusal(import_with_key("k1", "N2")).starts_with("409 key_reused: ")
  })
}

// ## Another agency's reference

fn is_refused_at(reply: scenarios.Reply, row: Int) -> Bool {
  reply.status() == 409 and reply.text_at("error").starts_with("Row {row}: ")
}

test "an import doesn't overwrite another agency's file, unless it's told to" {
  with_server(() => {
    _ = (add_fin(), add_series("HR", schedule_of(75 * 12)))
    _ = import_rows(["2018-001,HR,Water,2018-01-01"])
    before = admin().get("/files/1").body
    of_roads: List<Str> = ["2018-009,FIN,Roads,2018-01-01", "2018-001,FIN,Roads,2018-01-01"]
    expect is_refused_at(import_rows(of_roads), 3)
    expect is_refused_at(import_rows(["2018-001,HR,water,2018-01-01"]), 2)
    expect list_size("/files") == 1
    expect admin().get("/files/1").body == before
    expect file_page(1).file.agency == "Water" and file_page(1).standing == "2093-01-01"

    expect import_counts(import_rows(["2018-001,HR,Water,2019-01-01"])) == (0, 1, 0)
    for query in ["change_agency=false", "change_agency="] {
      expect is_refused_at(import_rows(of_roads, query: query), 3)
    }

    expect import_rows(of_roads, query: "change_agency=maybe").status() == 400
    expect file_page(1).file.agency == "Water" and file_page(1).standing == "2094-01-01"
    expect import_counts(import_rows(of_roads, query: "change_agency=true")) == (1, 1, 0)
    expect file_page(1).file.agency == "Roads" and file_page(1).standing == "2025-01-01"
  })
}

test "an import doesn't pass over a row because another agency's file has gone" {
  with_server(() => {
    _ = (add_fin(), add_series("HR", schedule_of(75 * 12)))
    _ = import_rows(["2018-002,FIN,Roads,2018-01-01"])
    expect scene.post_outcome([1], "kept", "2027-03-01").status() == 201
    _ = import_rows(["2018-002,FIN,Water,2018-01-01"], query: "change_agency=true")
    expect scene.post_outcome([1], each("destroyed", "transferred")).status() == 201

    of_roads: List<Str> = ["2018-002,FIN,Roads,2025-01-01"]
    expect is_refused_at(import_rows(of_roads), 2)
    expect import_rows(of_roads, query: "change_agency=true").int_at("skipped") == 1
    expect import_rows(["2018-002,FIN,Water,2018-01-01"]).int_at("skipped") == 1
  })
}

import keys
import server/scenarios
import ./scene {
  TestFile, add_file, add_series, admin, closed, column, due, file_page, fill_fin, list_size,
  move_to, post_outcome, schedule_of, test_keys, total, with_server,
}

with scenarios
with Keys, keys.KeyChecks = test_keys()

test "files that go leave every list and count, and each has an entry, in the order sent" {
  with_server(() => {
    _ = (add_series("A", schedule_of(1)), add_series("B", schedule_of(14, action: "destroy")))
    _ = scene.import_rows(["f,A,Water,2027-02-01", "g,B,Roads,2020-01-31", "h,A,Water,2001-01-01"])
    expect total() == "[3,0,0] 0 0 3"

    outcome = each("destroyed", "transferred")
    reply = post_outcome([2, 1], outcome, client: scene.add_manager("ann"))
    expect reply.status() == 201 and reply.int_at("recorded") == 2
    expect total() == "[1,0,0] 0 0 1" and due() == "h"
    expect list_size("/files") == 1
    expect admin().get("/files/1").status() == 404

    listed = admin().get("/outcomes")
    at = listed.text_at("items.0.recorded_at")
    expect at.starts_with("2027-03-01T09:0") and listed.text_at("items.1.reference") == "f"
    expect listed.json_at("items.0")
      == `{"id":1,"outcome":`
        + json.quote(outcome)
        + `,"until":null,"note":"Done","account_id":2,`
        + `"recorded_at":`
        + json.quote(at)
        + `,"done_on":"2027-03-01","file_id":2,"reference":"g","series":"B",`
        + `"agency":"Roads","dates":{"closure":"2020-01-31"},`
        + `"schedule":{"trigger":"closure","years":1,"months":2,"action":"destroy"},`
        + `"due_on":"2021-03-31"}`
    expect admin().get("/outcomes?reference=f").int_at("items.0.id") == 2
    expect scene.pages("/outcomes?limit=1").map(page => page.int_at("items.0.file_id")) == [2, 1]
  })
}

test "one file that can't go stops them all, and the first that was sent is named" {
  with_server(() => {
    _ = (add_series("A", schedule_of(1)), add_series("B", schedule_of(1)))
    _ = scene.import_rows([
      "today,A,Water,2027-02-01",
      "tomorrow,A,Water,2027-02-02",
      "open,A,Water,",
      "held,A,Water,2001-01-01",
      "series held,B,Water,2001-01-01",
    ])

    _ = (scene.hold_file(4), scene.hold_series(2))
    outcome = each("destroyed", "transferred")
    for (ids, why) in [
      ([1, 2, 3], "File 2 isn't due yet."),
      ([1, 3, 2], "File 3 is awaiting its trigger."),
      ([4, 1, 2], "File 4 is under a hold."),
      ([1, 5, 4], "File 5 is under a hold."),
    ] {
      reply = post_outcome(ids, outcome)
      expect reply.status() == 409 and reply.text_at("error") == why
    }

    expect post_outcome([4, 1, 99], outcome).status() == 404
    expect total() == "[2,0,0] 2 1 5" and list_size("/outcomes") == 0
  })
}

test "a file can go once its due date has begun in the archive's time zone" {
  scene.with_settings(["TZ=HST10"], () => {
    series_id = add_series("A", schedule_of(1))
    id = add_file(TestFile { reference: "f", series_id, dates: closed("2027-02-01") })
    expect post_outcome([id], "destroyed").status() == 409
    scenarios.wait(1h)
    expect post_outcome([id], "destroyed").status() == 201
  })
}

test "a bad request is refused before its files are looked for" {
  with_server(() => {
    for ids in [List<Int>(), [1, 2, 1], List.filled_by(1001, n => n)] {
      expect post_outcome(ids, "destroyed").status() == 400
    }

    for note in ["", "a\u{0}b", "{"é".repeat(2001)}"] {
      expect post_outcome([1], "destroyed", note: note).status() == 400
    }

    expect post_outcome([1], "burned").status() == 400
    expect admin().post("/outcomes", `{"file_ids":[1],"outcome":"destroyed"}`).status() == 400
    most = List.filled_by(1000, n => Int.max_value() - n)
    expect post_outcome(most, "destroyed", note: "é".repeat(2000)).status() == 404
  })
}

// ## Kept files

test "a kept file is due on the later date, and is reviewed unless that's its schedule's alone" {
  with_server(() => {
    series_id = add_series("A", schedule_of(2, action: "destroy"))
    id = add_file(TestFile { reference: "f", series_id, dates: closed("2027-02-10") })
    expect file_page(id).summary() == "2027-04-10 destroy -"
    for (until, expected, reviews) in [
      ("8999-12-31", "8999-12-31 review", "[0,0,0] 0 1 1"),
      ("2027-05-01", "2027-05-01 review", "[0,0,1] 0 0 1"),
      ("2027-04-10", "2027-04-10 review", "[0,1,0] 0 0 1"),
      ("2027-04-09", "2027-04-10 destroy", "[0,0,0] 0 0 0"),
    ] {
      expect post_outcome([id], "kept", until).int_at("recorded") == 1
      expect file_page(id).summary() == "{expected} {until}" and total("action=review") == reviews
    }
  })
}

test "a file that's held or awaiting its trigger can be kept, and stays so" {
  with_server(() => {
    _ = add_series("A", schedule_of(1, action: "destroy"))
    _ = scene.import_rows(["held,A,Water,2020-01-01", "open,A,Water,"])
    hold = scene.hold_file(1)
    expect post_outcome([1, 2], "kept", "2027-04-01").status() == 201
    expect file_page(1).summary() == "held review 2027-04-01"
    expect file_page(2).summary() == "awaiting_trigger destroy 2027-04-01"
    expect total() == "[0,0,0] 1 1 2"
      and admin().get("/outcomes").json_at("items.0.due_on") == "null"

    scene.lift(hold)
    expect file_page(1).summary() == "2027-04-01 review 2027-04-01"
  })
}

test "`until` stays through corrections, moves and imports, and goes only with the file" {
  with_server(() => {
    (a, b) = (add_series("A", schedule_of(1)), add_series("B", schedule_of(2)))
    id = add_file(TestFile { reference: "f", series_id: a })
    expect post_outcome([id], "kept", "2027-04-01").status() == 201
    moved = TestFile { reference: "f", series_id: b, dates: closed("2020-01-01") }
    expect scene.put_file(id, moved).status() == 200
    expect file_page(id).summary() == "2027-04-01 review 2027-04-01"
    imported = scene.import_rows(["f,A,Roads,2001-01-01"], query: "change_agency=true")
    expect imported.int_at("updated") == 1
    expect file_page(id).summary() == "2027-04-01 review 2027-04-01"
    expect post_outcome([id], "destroyed").status() == 409

    move_to("2027-04-01")
    expect scene.put_file(id, TestFile { ..moved, reference: "g" }).status() == 200
    expect file_page(id).summary() == "2027-04-01 review 2027-04-01"
    expect admin().delete("/files/{id}").status() == 204
    expect file_page(add_file(moved)).summary() == "2020-03-01 review -"
    expect admin().get("/outcomes?reference=f").text_at("items.0.until") == "2027-04-01"
  })
}

test "only `kept` takes `until`, and needs one from today in the archive's time zone" {
  scene.with_settings(["TZ=HST10"], () => {
    for until in ["2027-02-27", "9000-01-01", "2027-02-30", ""] {
      expect post_outcome([1], "kept", until).status() == 400
    }

    expect post_outcome([1], "kept").status() == 400
    expect post_outcome([1], each("destroyed", "transferred"), "2030-01-01").status() == 400
    expect post_outcome([1], "kept", "2027-02-28").status() == 404
    scenarios.wait(1h)
    expect post_outcome([1], "kept", "2027-02-28").status() == 400
  })
}

// ## The day on which it was done

fn registered(field: Str) -> Text { column(admin().get("/outcomes"), field) }

// In FIN, these files all fell due before 2027.
const closures: List<Str> = ["2018-03-31", "2019-06-30", "2019-11-02", "2017-05-05", "2016-08-20"]

test "certificates arrive late, and the register has both dates, in order of recording" {
  with_server(() => {
    move_to("2027-01-15")
    fill_fin(closures)
    reply = post_outcome([2, 1], "destroyed", done_on: "2026-12-18")
    expect reply.status() == 201 and reply.json_at("recorded") == "2"
    expect registered("reference") == "F2 F1" and registered("done_on") == "2026-12-18 2026-12-18"
    expect registered("due_on") == "2026-06-30 2025-03-31" and total() == "[3,0,0] 0 0 3"

    for day in ["2027-01-16", "2026-02-30", "last week"] {
      expect post_outcome([3], "transferred", done_on: day).status() == 400
    }

    expect post_outcome([99], "transferred", done_on: "2027-01-16").status() == 400
    expect admin().get("/files/3").status() == 200 and list_size("/outcomes") == 2

    expect post_outcome([3], "transferred").status() == 201
    expect post_outcome([4], "destroyed", done_on: "2026-10-01").status() == 201
    expect post_outcome([5], "kept", "2028-01-01", done_on: "2027-01-15").status() == 201
    expect post_outcome([5], "kept", "2027-06-01", done_on: "2027-01-04").status() == 201
    expect post_outcome([5], "kept", "2027-01-10", done_on: "2027-01-04").status() == 400
    expect file_page(5).summary() == "2027-06-01 review 2027-06-01"

    expect registered("reference") == "F2 F1 F3 F4 F5 F5"
    expect registered("done_on")
      == "2026-12-18 2026-12-18 2027-01-15 2026-10-01 2027-01-15 2027-01-04"
    expect registered("recorded_at").words().all(at => at.starts_with("2027-01-15T"))
    expect registered("due_on").ends_with("2023-08-20 2028-01-01")
  })
}

// `done_on` is any JSON.
fn post_destroyed(id: Int, done_on: Str) -> Int {
  body = `{"outcome":"destroyed","note":"Done",` + "\"file_ids\":[{id}],\"done_on\":{done_on}}"
  admin().post("/outcomes", body).status()
}

test "`done_on` is at most today in the archive's time zone, and is today if it's null" {
  // This is the rule for Pacific/Auckland, where 12:30 UTC is 01:30 on the next day.
  scene.with_settings(["TZ=NZST-12NZDT,M9.5.0,M4.1.0/3"], () => {
    move_to("2027-01-15")
    fill_fin(closures)
    scenarios.move_clock(3h + 30m)
    expect post_destroyed(1, `"2027-01-17"`) == 400 and post_destroyed(1, `"2027-01-16"`) == 201
    expect post_destroyed(2, "null") == 201
    expect registered("done_on") == "2027-01-16 2027-01-16"
    expect registered("recorded_at").words().all(at => at.starts_with("2027-01-15T12:3"))
  })
}

test "`done_on` has to be a date, which may be long ago" {
  with_server(() => {
    move_to("2027-01-15")
    fill_fin(closures)
    for day in ["", "2026-1-5", "2026-12-18T00:00:00Z", " 2026-12-18", "0000-12-31", "9999-12-31"] {
      expect post_destroyed(1, json.quote(day)) == 400
    }

    for other in ["20261218", "true", "[]"] { expect post_destroyed(1, other) == 400 }
    expect post_outcome([1], "kept", "2030-01-01", done_on: "2027-01-16").status() == 400
    expect post_outcome([1], "kept", "2030-01-01", done_on: "0001-01-01").status() == 201
    expect registered("done_on") == "0001-01-01"
  })
}

test "a bad `until` is refused before a bad `done_on`, and both before a missing file" {
  with_server(() => {
    move_to("2027-01-15")
    mismatched: Str = `Give an "until" date with the outcome "kept", and with no other.`
    cases: List<(Str, Text?, Str)> = [
      ("kept", none, mismatched),
      ("destroyed", "2001-01-01", mismatched),
      ("kept", "2001-01-01", `The "until" date can't be before today.`),
      ("destroyed", none, `The "done_on" date can't be after today.`),
    ]

    for (outcome, until, why) in cases {
      reply = post_outcome([99], outcome, until, done_on: "2999-01-01")
      expect reply.status() == 400 and reply.text_at("error") == why
    }
  })
}

test "no file is recorded as having gone before its due date, though it's due by now" {
  with_server(() => {
    move_to("2027-01-15")
    fill_fin(closures)
    outcome = each("destroyed", "transferred")
    reply = post_outcome([1, 3], outcome, done_on: "2026-11-01")
    expect reply.status() == 409
    expect reply.text_at("error") == `File 3 wasn't due yet on the "done_on" date.`
    expect total() == "[5,0,0] 0 0 5" and list_size("/outcomes") == 0
    expect post_outcome([1, 3], outcome, done_on: "2026-11-02").status() == 201

    expect post_outcome([5], "kept", "2027-01-20").status() == 201
    move_to("2027-01-25")
    expect post_outcome([5], outcome, done_on: "2027-01-19").status() == 409
    expect post_outcome([5], outcome, done_on: "2027-01-20").status() == 201
  })
}

test "an earlier `done_on` doesn't get a file past a hold or a revision that came since" {
  with_server(() => {
    move_to("2027-01-15")
    fill_fin(closures)
    _ = if each(true, false) {
      scene.hold_file(1)
    } else {
      scene.revise(1, schedule_of(600)).status()
    }

    expect post_outcome([1], "destroyed", done_on: "2026-12-18").status() == 409
  })
}

import csv
import json
import keys
import server/scenarios
import ./model { Line }
import ./scene {
  add_series, admin, file_id, file_page, import_rows, schedule_of, test_keys, with_server,
}

with scenarios
with Keys, keys.KeyChecks = test_keys()

test "a series keeps each revision, in order" {
  with_server(() => {
    id = add_series("FIN", schedule_of(12))
    expect scene.revise(id, schedule_of(30, "final_payment"), "2026-01-01").status() == 204
    expect scene.revise(id, schedule_of(6)).status() == 204

    shown = admin().get("/series/{id}/schedule")
    expect shown.json_at("original") == schedule_of(12)
    expect shown.json_at("revisions.0.schedule") == schedule_of(30, "final_payment")
    expect shown.text_at("revisions.0.effective") == "2026-01-01"
    expect shown.json_at("revisions.1.effective") == "null"
  })
}

test "a revision that's unclear or out of range is refused" {
  with_server(() => {
    id = add_series("FIN", schedule_of(12))
    for reach in ["", `,"retroactive":false`, `,"retroactive":true,"effective":"2026-01-01"`] {
      body = "\{\"schedule\":{schedule_of(6)}{reach}}"
      expect admin().post("/series/{id}/revisions", body).status() == 400
    }

    for schedule in [schedule_of(-1), schedule_of(501 * 12), schedule_of(6, "Closure")] {
      expect scene.revise(id, schedule).status() == 400
    }

    expect scene.revise(id, schedule_of(6), "0000-01-01").status() == 400
    expect scene.revise(id + 1, schedule_of(6)).status() == 404
    expect admin().get("/series/{id + 1}/schedule").status() == 404
    expect admin().get("/series/{id}/schedule").int_at("revisions.size") == 0
  })
}

// ## A revision that changes the trigger

fn after_closure() -> Text { schedule_of(5 * 12, "closure", "review") }
fn after_payment() -> Text { schedule_of(2 * 12, "final_payment", "destroy") }

// Each row has a reference, and the dates of closure and final payment.
fn import_files(rows: [(Str, Str, Str)]) {
  lines = rows.map(((reference, closed, paid)) => "{reference},PAY,Water,{closed},{paid}")
  expect import_rows([lines.join("\n")], "closure,final_payment").status() == 200
}

fn expect_governed(reference: Str, schedule: Str, standing: Str) {
  page = file_page(file_id(reference))
  expect page.schedule == schedule and page.standing == standing
}

// The first series' line in the forecast, which its spreadsheet has to match.
fn first_line() -> Line {
  line = json.decode<Line>(admin().get("/forecast").json_at("lines.0"))
  figures = [line.held, line.beyond_horizon, line.files, line.overdue, line.awaiting_trigger]
  expect csv.rows(admin().get("/forecast.csv").body, ',')[1][2..]
    == (line.due + figures).map(count => "{count}")

  line
}

test "a revision that isn't retroactive doesn't reach into the past" {
  with_server(() => {
    id = add_series("PAY", after_closure())
    import_files([("A", "", "2020-03-01")])
    before = first_line()
    expect scene.revise(id, after_payment(), "2030-01-01").status() == 204

    expect_governed("A", after_closure(), "awaiting_trigger")
    expect first_line() == before
      and before == Line {
        due: List.filled(36, 0),
        held: 0,
        beyond_horizon: 1,
        files: 1,
        overdue: 0,
        awaiting_trigger: 1,
      }

    expect scene.total("trigger=closure") == "[0,0,0] 0 1 1"
    expect scene.total("trigger=final_payment") == "[0,0,0] 0 0 0"

    import_files([
      ("A", "2031-06-30", "2020-03-01"),
      ("B", "", "2029-12-31"),
      ("C", "", "2030-01-01"),
      ("D", "2029-12-31", "2030-06-01"),
      ("E", "", ""),
    ])

    expect_governed("A", after_closure(), "2036-06-30")
    expect_governed("B", after_closure(), "awaiting_trigger")
    expect_governed("C", after_payment(), "2032-01-01")
    expect_governed("D", after_closure(), "2034-12-31")
    expect_governed("E", after_payment(), "awaiting_trigger")
    expect scene.total("trigger=final_payment") == "[0,0,0] 0 2 2"

    // A date that's added later can put a file back on its old schedule.
    import_files([("E", "", "2020-03-01")])
    expect_governed("E", after_closure(), "awaiting_trigger")
    expect first_line().overdue == 0
    expect scene.total("trigger=final_payment") == "[0,0,0] 0 1 1"

    others = ["A", "B", "D", "E"].map(reference => file_page(file_id(reference)))
    expect scene.revise(id, after_closure(), "2030-01-01").status() == 204
    expect_governed("C", after_closure(), "awaiting_trigger")
    expect ["A", "B", "D", "E"].map(reference => file_page(file_id(reference))) == others
  })
}

test "a retroactive revision does reach into the past" {
  with_server(() => {
    id = add_series("PAY", after_closure())
    import_files([("A", "", "2020-03-01")])
    expect scene.revise(id, after_payment()).status() == 204

    expect_governed("A", after_payment(), "2022-03-01")
    line = first_line()
    expect line.due[0] == 1 and line.overdue == 1 and line.files == 1
  })
}

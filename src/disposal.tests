// One archive's way through a month's due list, from the import to the register.
import csv
import keys
import server/scenarios { Reply }
import ./scene {
  TestFile, add_fin, add_series, admin, due, file_id, file_page, import_counts, import_rows,
  list_size, move_to, post_outcome, schedule_of, test_keys, total, with_server,
}

with scenarios
with Keys, keys.KeyChecks = test_keys()

// The ids that `take_in_the_files` gives them.
const fin = 1
const f1 = 1
const f2 = 2
const f3 = 3
const f4 = 4
const f5 = 5
const h1 = 6

fn take_in_the_files() {
  _ = (add_fin(), add_series("HR", schedule_of(5 * 12)))
  _ = import_rows([
    "F1,FIN,Water,2018-03-31",
    "F2,FIN,Roads,2020-01-15",
    "F3,FIN,Water,2020-01-16",
    "F4,FIN,Water,2019-05-01",
    "F5,FIN,Water,",
    "H1,HR,Water,2021-06-30",
    "H2,HR,Roads,2022-03-10",
  ])

  _ = scene.hold_file(f4)
}

fn figures_of_fin(forecast: Reply) -> List<Int> {
  ["due.0", "overdue", "held", "beyond_horizon", "files"].map(
    figure => forecast.int_at("lines.0.{figure}")
  )
}

fn list_what_is_due() {
  expect due() == "F1 F2 F3 H1" and due("agency=Water") == "F1 F3 H1"
  expect due("action=review") == "H1" and due("month=2027-03") == "H2"
  expect csv.rows(admin().get("/due.csv").body, ',')[1].join(" ")
    == "{f1} F1 FIN Water 2025-03-31 destroy"
  for query in ["month=2026-12", "month=2077-01", "action=burn"] {
    expect admin().get("/due?{query}").status() == 400
  }

  forecast = admin().get("/forecast?action=destroy")
  expect forecast.int_at("lines.size") == 1 and forecast.text_at("lines.0.series.code") == "FIN"
  expect figures_of_fin(forecast) == [3, 1, 1, 1, 5]
}

fn refuse_what_cannot_go() {
  for id in [f3, f4, f5] {
    reply = post_outcome([f1, id], "destroyed")
    expect reply.status() == 409 and reply.text_at("error").starts_with("File {id} ")
  }

  expect post_outcome([f1, f1], "destroyed").status() == 400
  expect post_outcome([f1, 99], "destroyed").status() == 404
  expect admin().get("/files/{f1}").status() == 200
  expect list_size("/outcomes") == 0
}

fn destroy_two() {
  ann = scene.add_manager("ann")
  reply = post_outcome([f2, f1], "destroyed", note: "Certificate 12", client: ann)
  expect reply.status() == 201 and reply.int_at("recorded") == 2
  expect [f1, f2].all(id => admin().get("/files/{id}").status() == 404)
  expect figures_of_fin(admin().get("/forecast")) == [1, 0, 1, 1, 3]

  register = admin().get("/outcomes")
  expect [0, 1].map(at => register.text_at("items.{at}.reference")) == ["F2", "F1"]
  expect [0, 1].all(at => register.int_at("items.{at}.account_id") == 2)
  expect ["series", "agency", "due_on", "note"].map(field => register.text_at("items.1.{field}"))
    == ["FIN", "Water", "2025-03-31", "Certificate 12"]
  expect register.json_at("items.1.schedule") == schedule_of(7 * 12, action: "destroy")
}

fn try_to_bring_them_back() {
  reply = import_rows(["F1,FIN,Water,2018-03-31", "F6,FIN,Water,"])
  expect import_counts(reply) == (1, 0, 1)
  expect list_size("/files?reference=F1") == 0
  as_f2 = TestFile { reference: "F2", series_id: fin }
  expect scene.post_file(as_f2).status() == 409 and scene.put_file(f5, as_f2).status() == 409

  f6 = file_id("F6")
  expect admin().delete("/files/{f6}").status() == 204
  expect list_size("/outcomes") == 2
  expect scene.post_file(TestFile { reference: "F6", series_id: fin }).status() == 201
}

fn keep_two_until_march() {
  expect post_outcome([h1, f3], "kept", "2027-03-01").status() == 201
  expect due() == "" and due("month=2027-03") == "F3 H1 H2"
  expect due("month=2027-03&action=review") == "F3 H1 H2"
  expect total().starts_with("[0,0,3] ")
  expect post_outcome([h1], "transferred").status() == 409
  expect import_rows(["F3,FIN,Roads,2020-01-16"], query: "change_agency=true").int_at("updated")
    == 1
  expect file_page(f3).summary() == "2027-03-01 review 2027-03-01"
}

fn revise_under_a_kept_file() {
  entry = admin().get("/outcomes?reference=F1").json_at("items.0")
  _ = scene.revise(fin, schedule_of(12, action: "destroy"))
  expect file_page(f3).summary() == "2027-03-01 review 2027-03-01"
  _ = scene.revise(fin, schedule_of(10 * 12, action: "destroy"))
  expect file_page(f3).summary() == "2030-01-16 destroy 2027-03-01"
  _ = scene.revise(fin, schedule_of(10 * 12, "final_payment", "destroy"))
  expect file_page(f3).summary() == "awaiting_trigger destroy 2027-03-01"
  expect admin().get("/outcomes?reference=F1").json_at("items.0") == entry
}

fn keep_until_today_and_transfer() {
  expect post_outcome([h1], "kept", "2027-01-14").status() == 400
  expect post_outcome([h1], "kept").status() == 400
  expect post_outcome([h1], "destroyed", "2027-03-01").status() == 400
  expect post_outcome([h1], "kept", "2027-01-15").status() == 201 and due() == "H1"
  expect post_outcome([h1], "transferred").status() == 201

  entries = admin().get("/outcomes?reference=H1")
  expect List.filled_by(entries.int_at("items.size"), at => entries.text_at("items.{at}.due_on"))
    == ["2026-06-30", "2027-03-01", "2027-01-15"]
}

test "managers work through January's files, and account for each" {
  with_server(() => {
    move_to("2027-01-15")
    take_in_the_files()
    list_what_is_due()
    refuse_what_cannot_go()
    destroy_two()
    try_to_bring_them_back()
    keep_two_until_march()
    revise_under_a_kept_file()
    keep_until_today_and_transfer()
  })
}

// Helpers for tests that run the real server beside an empty database, on a simulated network. The
// clock starts on 2027-03-01, just after 09:00 UTC.
import json
import keys { FakeKeys }
import tasks
import time { Date }
import server/db { Schema }
import server/scenarios { Reply, TestClient, as_user, becomes_true, move_clock, wait }
import server/test_db
import ./database
import ./main
import ./access

const admin_token: Str = "the admin's token for tests"

// The test database accepts any client, so its password is empty.
pub fn test_keys() -> FakeKeys {
  FakeKeys.with_keys([("DATABASE_URL", "".bytes), ("ADMIN_TOKEN", admin_token.bytes)])
}

pub fn with_server(scene: fn()) { with_settings([], scene) }

pub fn with_settings(settings: [Str], scene: fn()) {
  test_db.run(main.main, database.Migrations.steps, settings: settings, scene)
}

// ## The clock

pub fn server_time() -> Moment { Moment.from_ms(scenarios.checkpoint().at) }
pub fn today() -> Date { Date.from_day_number(server_time().seconds() / 86_400) }

// Sets the clock to that day in UTC, and leaves the time of day as it is.
pub fn move_to(day: Str) {
  wanted = Date.parse(day) else panic("that's a date")
  move_clock(24h * (wanted.day_number() - today().day_number()))
}

// ## Callers

fn with_token(name: Str, token: Str) -> TestClient {
  as_user(name).with_header("authorization", "Bearer {token}")
}

pub fn admin() -> TestClient { with_token("admin", admin_token) }

pub fn add_manager(name: Str) -> TestClient { add_account(name, "manager") }

pub fn add_account(name: Str, role: Str) -> TestClient {
  body = json.object().put("name", name).put("role", role).finish()
  id = admin().post("/accounts", body).int_at("id")
  with_token(name, admin().post("/accounts/{id}/token", "").text_at("token"))
}

// ## Changing the archive

// A schedule, as JSON.
pub fn schedule_of(months: Int, after: Str = "closure", action: Str = "review") -> Text {
  json.object()
    .put("trigger", after)
    .put("years", months / 12)
    .put("months", months % 12)
    .put("action", action)
    .finish()
}

pub fn post_series(code: Str, schedule: Str) -> Reply {
  admin()
    .post("/series", "\{\"code\":{json.quote(code)},\"title\":\"Papers\",\"schedule\":{schedule}}")
}

pub fn add_series(code: Str, schedule: Str) -> Int { post_series(code, schedule).int_at("id") }

// With no date, the revision is retroactive.
pub fn revise(series_id: Int, schedule: Str, effective: Str? = none) -> Reply {
  reach = if effective is some(day) { "\"effective\":\"{day}\"" } else { `"retroactive":true` }
  admin().post("/series/{series_id}/revisions", "\{\"schedule\":{schedule},{reach}}")
}

pub data TestFile is json.Json {
  reference: Text,
  series_id: Int,
  agency: Text = "Water",
  dates: Map<Text, Text> = Map(),
}

pub fn closed(day: Str) -> Map<Text, Text> { Map.of_pairs([("closure", copy day)]) }

pub fn post_file(file: TestFile) -> Reply { admin().post("/files", json.encode(file)) }
pub fn put_file(id: Int, file: TestFile) -> Reply { admin().put("/files/{id}", json.encode(file)) }
pub fn add_file(file: TestFile) -> Int { post_file(file).int_at("id") }

fn add_hold(field: Str, id: Int) -> Int {
  admin().post("/holds", json.object().put(field, id).put("reason", "Suit").finish()).int_at("id")
}

pub fn hold_series(id: Int) -> Int { add_hold("series_id", id) }
pub fn hold_file(id: Int) -> Int { add_hold("file_id", id) }
pub fn lift(hold_id: Int) { expect admin().delete("/holds/{hold_id}").status() == 204 }

data TestOutcome is json.Json {
  file_ids: List<Int>,
  outcome: Text,
  note: Text,
  until: Text?,
  done_on: Text?,
}

pub fn post_outcome(
  file_ids: [Int],
  outcome: Str,
  until: Text? = none,
  note: Str = "Done",
  done_on: Text? = none,
  client: TestClient = admin(),
) -> Reply {
  client.post("/outcomes", json.encode(TestOutcome { file_ids, outcome, note, until, done_on }))
}

pub fn import_rows(rows: [Str], triggers: Str = "closure", query: Str = "") -> Reply {
  admin().post("/imports?{query}", "reference,series,agency,{triggers}\n{rows.join("\n")}", :text)
}

// How many rows an import added, updated and skipped.
pub fn import_counts(reply: Reply) -> (Int, Int, Int) {
  (reply.int_at("added"), reply.int_at("updated"), reply.int_at("skipped"))
}

// Adds the series FIN, which destroys a file 7 years after its closure.
pub fn add_fin() -> Int { add_series("FIN", schedule_of(7 * 12, action: "destroy")) }

// Adds FIN, and a file of Water's in it for each closure date, which may be blank. In an empty
// archive, FIN gets the id 1, the file F1 the id 1, F2 the id 2, and so on.
pub fn fill_fin(closures: [Str]) {
  _ = add_fin()
  rows = List.filled_by(closures.size, at => "F{at + 1},FIN,Water,{closures[at]}")
  expect import_rows(rows.map(row => row[..])).status() == 200
}

// Like `fill_fin`, with files that were all closed on 2018-01-01, and so were due on 2025-01-01.
pub fn fill_fin_overdue(files: Size) { fill_fin(List.filled(files, "2018-01-01")) }

// ## Reading the archive

// A refusal, as "status code: error".
pub fn refusal(reply: Reply) -> Text {
  "{reply.status()} {reply.text_at("code")}: {reply.text_at("error")}"
}

// How many items a list has on its first page.
pub fn list_size(path: Str) -> Int { admin().get(path).int_at("items.size") }

pub fn file_id(reference: Str) -> Int {
  admin().get("/files?reference={reference}").int_at("items.0.id")
}

pub data FilePage {
  file: TestFile,
  schedule: Text,  // as `schedule_of` writes it
  standing: Text,  // the due date, or else "held" or "awaiting_trigger"
  action: Text,
  kept_until: Text?,
}

pub fn file_page(id: Int) -> FilePage {
  page = json.parse(admin().get("/files/{id}").body)
  (status, due_on) = (page.at("status").text(), page.at("due_on").opt_text())
  expect (status == "scheduled") == (due_on is not none)
  FilePage {
    file: page.at("file").decode<TestFile>(),
    schedule: page.at("schedule").json(),
    standing: due_on else status,
    action: page.at("action").text(),
    kept_until: page.at("kept_until").opt_text(),
  }
}

// The page as "standing action kept_until", with a dash if the file has never been kept.
pub fn FilePage.summary(self) -> Text { "{@standing} {@action} {@kept_until else "-"}" }

// The total of a forecast for March to May, as "[due] held beyond_horizon files".
pub fn total(query: Str = "", client: TestClient = admin()) -> Text {
  reply = client.get("/forecast?months=3&{query}")
  ["due", "held", "beyond_horizon", "files"].map(field => reply.json_at("total.{field}")).join(" ")
}

// Follows `next` to the end of a list, whose path already has a query.
pub fn pages(path: Str, client: TestClient = admin()) -> List<Reply> {
  var all: List<Reply> = [client.get(path)]
  while json.parse(all[all.size - 1].body).at("next").opt_text() is some(next) {
    all.push(client.get("{path}&after={next}"))
  }

  all
}

// One field of each item on a list's page, with spaces between them.
pub fn column(page: Reply, field: Str) -> Text {
  List.filled_by(page.int_at("items.size"), at => page.text_at("items.{at}.{field}")).join(" ")
}

pub fn has_next(page: Reply) -> Bool { json.parse(page.body).at("next").opt_text() is not none }

// The references on a due list, with spaces between them.
pub fn due(query: Str = "", client: TestClient = admin()) -> Text {
  pages("/due?{query}", client)
    .flat_map(page => {
      List.filled_by(page.int_at("items.size"), at => page.text_at("items.{at}.file.reference"))
    })
    .join(" ")
}

// ## Other programs on the same database

// Changes every file's dates as another program would, so that only a recount notices.
pub fn reopen_files_unnoticed() {
  with db.Pool = db.new_pool(), db.Db = test_db.of_scene() {
    _ = db.execute(db.unchecked("update file set dates = '\{}'"))
  }
}

// Runs `during` while another program has a lock, which keeps the server at one of its statements.
pub fn while_locked(lock: Str, during: concurrent fn()) {
  with db.Db = test_db.of_scene() {
    _ = db.execute(db.unchecked("""
      create or replace function take_lock(what text) returns bigint language plpgsql
      as $$ begin execute 'lock table ' || what; return 0; end $$
      """))

    var nothing = ()
    db.long_snapshot(edit nothing, (tx, _) => {
      _ = tx.all<Int>(db.unchecked("select take_lock({lock})"))
      during()
    })
  }
}

pub fn waiting_for_locks() -> Int {
  test_db.rows("""
    select 1 from pg_stat_activity where datname = current_database() and wait_event_type = 'Lock'
    """).size
}

// Takes a second to begin an import, which then has the archive to itself for `how_long`.
pub fn slow_import(how_long: Duration) {
  _ = tasks.all(
    () => while_locked("file in share mode", () => {
      expect becomes_true(2s, () => waiting_for_locks() > 0)
      wait(how_long)
    }),
    () => {
      wait(500ms)
      sheet = "reference,series,agency"
      expect admin().with_timeout(1h).post("/imports", "{sheet}\nslow,A,Water", :text).status()
        == 200
    },
  )
}

// Takes a second to begin a change on another copy, which then has the archive for `how_long`. Two
// of this copy's changes can wait for it in the database.
pub fn slow_change_elsewhere(how_long: Duration) {
  _ = tasks.all(
    () => while_locked("saved_filter", () => wait(1s + how_long)),
    () => {
      wait(500ms)
      with db.Db = test_db.of_scene() {
        db.transaction(tx => {
          _ = access.take_turn(edit tx, account_id: 1)
          _ = tx.all<Int>(db.unchecked("select id from saved_filter"))
        })
      }
    },
  )
}

// ## Every kind of change

// Leaves out what `slow_import` changes.
pub fn saved_rows() -> List<List<Text?>> {
  test_db.rows("""
    select account::text from account
    union all select saved_filter::text from saved_filter
    union all select code from series
    union all select schedule::text from schedule
    union all select file::text from file where reference <> 'slow'
    union all select hold::text from hold
    union all select lifted_hold::text from lifted_hold
    union all select outcome.*::text from outcome
    order by 1
    """)
}

pub data Write { method: Text, path: Text, body: Text = "    " }

pub fn send(client: TestClient, write: Write) -> Reply {
  client.call(write.method, write.path, write.body, :text)
}

// Adds what `archive_changes` need: the series A, with one free file that's overdue, and one held.
pub fn fill_archive() {
  series_id = add_series("A", schedule_of(1))
  _ = add_file(TestFile { reference: "free", series_id, dates: closed("2020-01-01") })
  _ = hold_file(add_file(TestFile { reference: "held", series_id }))
}

// A valid request for each route that changes the archive.
pub fn archive_changes() -> List<Write> {
  file = json.encode(TestFile { reference: "new", series_id: 1 })
  [
    Write {
      method: "POST",
      path: "/series",
      body: `{"code":"B","title":"B","schedule":` + schedule_of(1) + "}",
    },
    Write {
      method: "POST",
      path: "/series/1/revisions",
      body: `{"retroactive":true,"schedule":` + schedule_of(2) + "}",
    },
    Write { method: "POST", path: "/files", body: file },
    Write { method: "PUT", path: "/files/1", body: file },
    Write { method: "DELETE", path: "/files/1" },
    Write { method: "POST", path: "/holds", body: `{"series_id":1,"reason":"Suit"}` },
    Write { method: "DELETE", path: "/holds/1" },
    Write { method: "POST", path: "/imports", body: "reference,series,agency\nnew,A,Water" },
    Write {
      method: "POST",
      path: "/outcomes",
      body: `{"file_ids":[1],"outcome":"destroyed","note":"Done"}`,
    },
    Write {
      method: "POST",
      path: "/outcomes",
      body: `{"file_ids":[1],"outcome":"kept","until":"2030-01-01","note":"In use"}`,
    },
  ]
}

// Adds what `other_changes` need: the second account, with one saved filter.
pub fn admin_with_filter() -> TestClient {
  eve = add_account("eve", "admin")
  expect eve.post("/filters", `{"name":"Mine","filter":"true"}`).status() == 201
  eve
}

// A valid request for each other route that writes.
pub fn other_changes() -> List<Write> {
  [
    Write { method: "POST", path: "/filters", body: `{"name":"New","filter":"true"}` },
    Write { method: "DELETE", path: "/filters/1" },
    Write { method: "POST", path: "/accounts", body: `{"name":"bo","role":"admin"}` },
    Write { method: "POST", path: "/accounts/2/token" },
  ]
}

// Each of these stops the file F1 of `fill_fin` from going.
pub type Rival = file_hold | series_hold | revision | keeping | correction

pub fn Rival.send(self) -> Reply {
  match self {
    :file_hold => admin().post("/holds", `{"file_id":1,"reason":"Suit"}`)
    :series_hold => admin().post("/holds", `{"series_id":1,"reason":"Suit"}`)
    :revision => revise(1, schedule_of(600))
    :keeping => post_outcome([1], "kept", "2030-01-01")
    :correction => put_file(1, TestFile { reference: "F1", series_id: 1 })
  }
}

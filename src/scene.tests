// Helpers for tests that run the real server beside an empty database, on a simulated network. The
// clock starts on 2027-03-01, just after 09:00 UTC.
import json
import keys { FakeKeys }
import tasks
import time { Date }
import server/db { Schema }
import server/scenarios { Reply, TestClient, as_user, becomes_true, wait }
import server/test_db
import ./database
import ./main
import ./access

const admin_token: Str = "the admin's token for tests"

// The test database accepts any client, so its password is empty.
pub fn test_keys() -> FakeKeys {
  FakeKeys.with_keys([("DATABASE_URL", "".bytes), ("ADMIN_TOKEN", admin_token.bytes)])
}

pub fn with_server(scene: fn()) { with_settings([], scene) }

pub fn with_settings(settings: [Str], scene: fn()) {
  test_db.run(main.main, database.Migrations.steps, settings: settings, scene)
}

pub fn server_time() -> Moment { Moment.from_ms(scenarios.checkpoint().at) }
pub fn today() -> Date { Date.from_day_number(server_time().seconds() / 86_400) }

fn with_token(name: Str, token: Str) -> TestClient {
  as_user(name).with_header("authorization", "Bearer {token}")
}

pub fn admin() -> TestClient { with_token("admin", admin_token) }

pub fn add_manager(name: Str) -> TestClient { add_account(name, "manager") }

pub fn add_account(name: Str, role: Str) -> TestClient {
  body = json.object().put("name", name).put("role", role).finish()
  id = admin().post("/accounts", body).int_at("id")
  with_token(name, admin().post("/accounts/{id}/token", "").text_at("token"))
}

// A schedule, as JSON.
pub fn schedule_of(months: Int, after: Str = "closure", action: Str = "review") -> Text {
  json.object()
    .put("trigger", after)
    .put("years", months / 12)
    .put("months", months % 12)
    .put("action", action)
    .finish()
}

pub fn post_series(code: Str, schedule: Str) -> Reply {
  admin()
    .post("/series", "\{\"code\":{json.quote(code)},\"title\":\"Papers\",\"schedule\":{schedule}}")
}

pub fn add_series(code: Str, schedule: Str) -> Int { post_series(code, schedule).int_at("id") }

// With no date, the revision is retroactive.
pub fn revise(series_id: Int, schedule: Str, effective: Str? = none) -> Reply {
  reach = if effective is some(day) { "\"effective\":\"{day}\"" } else { `"retroactive":true` }
  admin().post("/series/{series_id}/revisions", "\{\"schedule\":{schedule},{reach}}")
}

pub data TestFile is json.Json {
  reference: Text,
  series_id: Int,
  agency: Text = "Water",
  dates: Map<Text, Text> = Map(),
}

pub fn closed(day: Str) -> Map<Text, Text> { Map.of_pairs([("closure", copy day)]) }

pub fn post_file(file: TestFile) -> Reply { admin().post("/files", json.encode(file)) }
pub fn put_file(id: Int, file: TestFile) -> Reply { admin().put("/files/{id}", json.encode(file)) }
pub fn add_file(file: TestFile) -> Int { post_file(file).int_at("id") }

fn add_hold(field: Str, id: Int) -> Int {
  admin().post("/holds", json.object().put(field, id).put("reason", "Suit").finish()).int_at("id")
}

pub fn hold_series(id: Int) -> Int { add_hold("series_id", id) }
pub fn hold_file(id: Int) -> Int { add_hold("file_id", id) }
pub fn lift(hold_id: Int) { expect admin().delete("/holds/{hold_id}").status() == 204 }

data TestOutcome is json.Json {
  file_ids: List<Int>,
  outcome: Text,
  note: Text,
  until: Text?,
  done_on: Text?,
}

pub fn post_outcome(
  file_ids: [Int],
  outcome: Str,
  until: Text? = none,
  note: Str = "Done",
  done_on: Text? = none,
  client: TestClient = admin(),
) -> Reply {
  client.post("/outcomes", json.encode(TestOutcome { file_ids, outcome, note, until, done_on }))
}

// The total of a forecast for March to May, as "[due] held beyond_horizon files".
pub fn total(query: Str = "", client: TestClient = admin()) -> Text {
  reply = client.get("/forecast?months=3&{query}")
  ["due", "held", "beyond_horizon", "files"].map(field => reply.json_at("total.{field}")).join(" ")
}

// Follows `next` to the end of a list, whose path already has a query.
pub fn pages(path: Str, client: TestClient = admin()) -> List<Reply> {
  var all: List<Reply> = [client.get(path)]
  while json.parse(all[all.size - 1].body).at("next").opt_text() is some(next) {
    all.push(client.get("{path}&after={next}"))
  }

  all
}

// The references on a due list, with spaces between them.
pub fn due(query: Str = "", client: TestClient = admin()) -> Text {
  pages("/due?{query}", client)
    .flat_map(page => {
      List.filled_by(page.int_at("items.size"), at => page.text_at("items.{at}.file.reference"))
    })
    .join(" ")
}

// Changes every file's dates as another program would, so that only a recount notices.
pub fn reopen_files_unnoticed() {
  with db.Pool = db.new_pool(), db.Db = test_db.of_scene() {
    _ = db.execute(db.unchecked("update file set dates = '\{}'"))
  }
}

pub fn import_rows(rows: [Str], triggers: Str = "closure", query: Str = "") -> Reply {
  admin().post("/imports?{query}", "reference,series,agency,{triggers}\n{rows.join("\n")}", :text)
}

// How many rows an import added, updated and skipped.
pub fn import_counts(reply: Reply) -> (Int, Int, Int) {
  (reply.int_at("added"), reply.int_at("updated"), reply.int_at("skipped"))
}

// Runs `during` while another program has a lock, which keeps the server at one of its statements.
pub fn while_locked(lock: Str, during: concurrent fn()) {
  with db.Db = test_db.of_scene() {
    _ = db.execute(db.unchecked("""
      create or replace function take_lock(what text) returns bigint language plpgsql
      as $$ begin execute 'lock table ' || what; return 0; end $$
      """))

    var nothing = ()
    db.long_snapshot(edit nothing, (tx, _) => {
      _ = tx.all<Int>(db.unchecked("select take_lock({lock})"))
      during()
    })
  }
}

pub fn waiting_for_locks() -> Int {
  test_db.rows("""
    select 1 from pg_stat_activity where datname = current_database() and wait_event_type = 'Lock'
    """).size
}

// Takes a second to begin an import, which then has the archive to itself for `how_long`.
pub fn slow_import(how_long: Duration) {
  _ = tasks.all(
    () => while_locked("file in share mode", () => {
      expect becomes_true(2s, () => waiting_for_locks() > 0)
      wait(how_long)
    }),
    () => {
      wait(500ms)
      sheet = "reference,series,agency"
      expect admin().with_timeout(1h).post("/imports", "{sheet}\nslow,A,Water", :text).status()
        == 200
    },
  )
}

// Takes a second to begin a change on another copy, which then has the archive for `how_long`. Two
// of this copy's changes can wait for it in the database.
pub fn slow_change_elsewhere(how_long: Duration) {
  _ = tasks.all(
    () => while_locked("saved_filter", () => wait(1s + how_long)),
    () => {
      wait(500ms)
      with db.Db = test_db.of_scene() {
        db.transaction(tx => {
          _ = access.take_turn(edit tx, account_id: 1)
          _ = tx.all<Int>(db.unchecked("select id from saved_filter"))
        })
      }
    },
  )
}

// ## Every kind of change

// Leaves out what `slow_import` changes.
pub fn saved_rows() -> List<List<Text?>> {
  test_db.rows("""
    select account::text from account
    union all select saved_filter::text from saved_filter
    union all select code from series
    union all select schedule::text from schedule
    union all select file::text from file where reference <> 'slow'
    union all select hold::text from hold
    union all select lifted_hold::text from lifted_hold
    union all select outcome.*::text from outcome
    order by 1
    """)
}

pub data Write { method: Text, path: Text, body: Text = "    " }

pub fn send(client: TestClient, write: Write) -> Reply {
  client.call(write.method, write.path, write.body, :text)
}

// Adds what `archive_changes` need: the series A, with one free file that's overdue, and one held.
pub fn fill_archive() {
  series_id = add_series("A", schedule_of(1))
  _ = add_file(TestFile { reference: "free", series_id, dates: closed("2020-01-01") })
  _ = hold_file(add_file(TestFile { reference: "held", series_id }))
}

// A valid request for each route that changes the archive.
pub fn archive_changes() -> List<Write> {
  file = json.encode(TestFile { reference: "new", series_id: 1 })
  [
    Write {
      method: "POST",
      path: "/series",
      body: `{"code":"B","title":"B","schedule":` + schedule_of(1) + "}",
    },
    Write {
      method: "POST",
      path: "/series/1/revisions",
      body: `{"retroactive":true,"schedule":` + schedule_of(2) + "}",
    },
    Write { method: "POST", path: "/files", body: file },
    Write { method: "PUT", path: "/files/1", body: file },
    Write { method: "DELETE", path: "/files/1" },
    Write { method: "POST", path: "/holds", body: `{"series_id":1,"reason":"Suit"}` },
    Write { method: "DELETE", path: "/holds/1" },
    Write { method: "POST", path: "/imports", body: "reference,series,agency\nnew,A,Water" },
    Write {
      method: "POST",
      path: "/outcomes",
      body: `{"file_ids":[1],"outcome":"destroyed","note":"Done"}`,
    },
    Write {
      method: "POST",
      path: "/outcomes",
      body: `{"file_ids":[1],"outcome":"kept","until":"2030-01-01","note":"In use"}`,
    },
  ]
}

// Adds what `other_changes` need: the second account, with one saved filter.
pub fn admin_with_filter() -> TestClient {
  eve = add_account("eve", "admin")
  expect eve.post("/filters", `{"name":"Mine","filter":"true"}`).status() == 201
  eve
}

// A valid request for each other route that writes.
pub fn other_changes() -> List<Write> {
  [
    Write { method: "POST", path: "/filters", body: `{"name":"New","filter":"true"}` },
    Write { method: "DELETE", path: "/filters/1" },
    Write { method: "POST", path: "/accounts", body: `{"name":"bo","role":"admin"}` },
    Write { method: "POST", path: "/accounts/2/token" },
  ]
}

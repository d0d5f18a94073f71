// Makes the same changes on the server and in the model, and compares all that they then show.
import csv
import json
import keys
import random { Rng }
import time { Date }
import server/scenarios { kill, move_clock, start, wait }
import ./model {
  Archive, Code, Condition, Day, Fact, Forecast, Line, Outcome, Paper, Papers, Query, Reference,
  References, Rule, Sheet, Target,
}
import ./scene {
  FilePage, TestFile, add_series, admin, file_page, lift, list_size, revise, schedule_of,
  server_time, test_keys, today, with_server,
}

with scenarios
with Keys, keys.KeyChecks = test_keys()

// How long before today an outcome was done.
type DaysAgo = Int where -2 <= it <= 4000

type Step =
  | put(Paper)
  | import_sheet(Sheet)
  | rename(from: Reference, to: Reference)
  | delete(Reference)
  | revise(Rule)
  | hold(Target)
  | lift(nth: Size)
  | record(References, Outcome, DaysAgo?)
  | record_for_listed(nth: Size, outcome: Outcome, ago: DaysAgo?)
  | next_night
  | next_month
  | restart

type Steps = List<(Step, Query)> where it.size <= 20

fn series_id(code: Code) -> Int { Int(code) + 1 }

fn file_id(reference: Reference) -> Int { scene.file_id("{reference}") }

// Every file that the server has, by its id.
fn served_files() -> Map<Int, TestFile> {
  listed = json.parse(admin().get("/files").body)
  Map.of(listed.at("items").items().list(), item => (item.at("id").int(), item.decode<TestFile>()))
}

fn as_file(paper: Paper) -> TestFile {
  var dates = Map<Text, Text>()
  for event in model.Event.all {
    if paper.date_of(event) is some(day) { dates[event.name] = day.text() }
  }

  TestFile {
    reference: "{paper.reference}",
    series_id: series_id(paper.series),
    agency: paper.agency.name,
    dates,
  }
}

fn as_csv(sheet: Sheet) -> Text {
  events = model.Event.all.filter(event => if event is :closure {
    sheet.has_closed
  } else {
    sheet.has_paid
  })

  var text = "reference,series,agency"
  for event in events { text.add(",{event.name}") }
  for paper in sheet.papers {
    text.add("\n{paper.reference},{paper.series.name},{paper.agency.name}")
    for event in events { text.add(",{paper.date_of(event)?.text() else ""}") }
  }

  text
}

fn import_sheet(edit archive: Archive, sheet: Sheet) {
  rows = Map.of(sheet.papers, paper => (paper.reference, paper)).values()
  if rows.size < sheet.papers.size {
    expect admin().post("/imports", as_csv(sheet), :text).status() == 400
  }

  // A generated sheet often repeats a reference, so it's also sent without the repeats.
  mended = Sheet { ..sheet, papers: rows }
  before = served_files()
  is_saved = send_sheet(edit archive, mended, change_agency: false)

  // Whatever the model allows, no file has gone to another agency unasked.
  after = served_files()
  expect before.all((id, file) => after.get(id)?.agency == some(file.agency))

  if not is_saved { _ = send_sheet(edit archive, mended, change_agency: true) }
}

// Returns whether the sheet was saved.
fn send_sheet(edit archive: Archive, sheet: Sheet, change_agency: Bool) -> Bool {
  known = sheet.papers.count(row => archive.find(row.reference) is not none)
  retired = sheet.papers.count(row => archive.is_retired(row.reference))
  path: Str = if change_agency { "/imports?change_agency=true" } else { "/imports" }
  reply = admin().post(path, as_csv(sheet), :text)
  is_saved = archive.import_sheet(sheet, change_agency)
  if is_saved {
    expect reply.int_at("added") == sheet.papers.size - known - retired
    expect reply.int_at("updated") == known and reply.int_at("skipped") == retired
  } else {
    expect reply.status() == 409
  }

  is_saved
}

// Goes on to 02:00 on that day, and leaves time for any rebuild that's due.
fn move_to_night(edit archive: Archive, day: Date?) {
  night = (day else panic("it's long before 9999")).start_of_day() + 2h
  move_clock(night - server_time())
  wait(3s)
  archive.this_month = (today().year - 2027) * 12 + today().month - 3
}

fn name_and_until(outcome: Outcome) -> (Text, Text?) {
  match outcome {
    :destroyed => ("destroyed", none)
    :transferred => ("transferred", none)
    :kept(until) => ("kept", until.text())
  }
}

fn record(edit archive: Archive, references: [Reference], outcome: Outcome, ago: DaysAgo?) {
  ids = references.map(one => if archive.find(one) is none { -one } else { file_id(one) })
  (name, until) = name_and_until(outcome)
  done_on = ago.map(days => "{Date.from_day_number(today().day_number() - days)}")
  reply = scene.post_outcome(ids, name, until, done_on: done_on)
  expect reply.status() == archive.record(references, outcome, done_on, "{today()}")
}

// Takes the step on the server and in the model, and expects both to allow it or both to refuse.
fn take_step(edit archive: Archive, step: Step) {
  match step {
    :put(paper) => if archive.find(paper.reference) is none {
      expect scene.post_file(as_file(paper)).status() == if archive.put(paper) { 201 } else { 409 }
    } else {
      reply = scene.put_file(file_id(paper.reference), as_file(paper))
      expect reply.status() == if archive.put(paper) { 200 } else { 409 }
    }
    :import_sheet(sheet) => import_sheet(edit archive, sheet)
    :rename(from, to) => if archive.find(from) is some(paper) {
      reply = scene.put_file(file_id(from), as_file(Paper { ..paper, reference: to }))
      expect reply.status() == if archive.rename(from, to, "{today()}") { 200 } else { 409 }
    }
    :delete(reference) => if archive.find(reference) is some(paper) {
      reply = admin().delete("/files/{file_id(reference)}")
      expect reply.status() == if archive.delete(paper, "{today()}") { 204 } else { 409 }
    }
    :revise(rule) => {
      schedule = schedule_of(rule.period, rule.event.name, rule.action.name)
      expect scene.revise(series_id(rule.series), schedule, rule.effective?.text()).status() == 204
      archive.rules.push(rule)
    }
    :hold(target) => {
      _ = match target {
        :series(code) => scene.hold_series(series_id(code))
        :file(reference) if archive.find(reference) is none => return
        :file(reference) => scene.hold_file(file_id(reference))
      }

      archive.holds.push(model.Hold { target, placed_on: "{today()}" })
    }
    :lift(nth) => if not archive.holds.is_empty() {
      at = nth % archive.holds.size
      scene.lift(admin().get("/holds?limit=1000").int_at("items.{at}.id"))
      hold = archive.holds.remove(at)
      archive.lifted.push(model.LiftedHold { hold, lifted_on: "{today()}" })
    }
    :record(references, outcome, ago) => record(edit archive, references, outcome, ago)
    :record_for_listed(nth, outcome, ago) => {
      listed = archive.due_list(Query { horizon: 1 }, 0)
      if listed.is_empty() { return }
      record(edit archive, [listed[nth % listed.size].reference], outcome, ago)
    }
    :next_night => move_to_night(edit archive, today().plus_days(1))
    :next_month => move_to_night(edit archive, today().with_day(1).plus_months(1))
    :restart => restart()
  }
}

// Whatever the model allows, a file that's held or kept is still there under its own reference, so
// no import can bring that back unprotected.
fn take_harmless_step(edit archive: Archive, step: Step) {
  protected = archive.papers.filter(paper => archive.is_protected(paper, "{today()}"))
  references = protected.map(paper => "{paper.reference}")
  before = served_files()
  take_step(edit archive, step)
  after = served_files()
  for id, file in before {
    if references.has(file.reference) { expect after.get(id)?.reference == some(file.reference) }
  }
}

fn restart() {
  kill()
  start([])
}

fn served_forecast(query: Str) -> Forecast {
  reply = admin().get("/forecast?{query}")
  lines = List.filled_by(reply.int_at("lines.size"), at => {
    (reply.text_at("lines.{at}.series.code"), json.decode<Line>(reply.json_at("lines.{at}")))
  })

  Forecast {
    months: json.decode<List<Text>>(reply.json_at("months")),
    lines,
    total: json.decode<Line>(reply.json_at("total")),
  }
}

fn downloaded_forecast(query: Str) -> Forecast {
  rows = csv.rows(admin().get("/forecast.csv?{query}").body, ',')
  end = rows[0].size - 5
  var lines = rows[1..].map(cells => {
    counts = cells.map(cell => cell.to_int() else -1)
    [held, beyond_horizon, files, overdue, awaiting_trigger] = counts[end..] else panic("ragged")
    due = copy counts[2..end]
    (copy cells[0], Line { due, held, beyond_horizon, files, overdue, awaiting_trigger })
  })

  (_, total) = lines.pop() else panic("there's always a total")
  Forecast { months: copy rows[0][2..end], lines, total }
}

fn comparison(fact: Fact, operator: Str) -> Text {
  (field, value) = fact.field_and_value()
  "{field} {operator} '{value}'"
}

fn as_filter(condition: Condition) -> Text {
  match condition {
    :has(fact) => comparison(fact, "=")
    :lacks(fact) => comparison(fact, "!=")
    :opposite(inner) => "not {as_filter(inner)}"
    :both(left, right) => "({as_filter(left)} and {as_filter(right)})"
    :either(left, right) => "({as_filter(left)} or {as_filter(right)})"
  }
}

fn as_text(query: Query) -> Text { "months={query.horizon}{filters_of(query)}" }

fn filters_of(query: Query) -> Text {
  var text = ""
  for fact in query.facts {
    (field, value) = fact.field_and_value()
    text.add("&{field}={value}")
  }

  if query.action is some(action) { text.add("&action={action.name}") }
  if query.condition is some(condition) {
    text.add("&filter={as_filter(condition).percent_encode()}")
  }

  text
}

fn compare_forecasts(archive: Archive, query: Query) {
  whole = Query { horizon: query.horizon }
  expect served_forecast(as_text(whole)) == archive.forecast(whole)
  expect served_forecast(as_text(query)) == archive.forecast(query)
  expect downloaded_forecast(as_text(query)) == archive.forecast(query)
}

// By turns, compares this month's list and that of the last month which has any files.
fn compare_due_lists(archive: Archive, query: Query, turn: Int) {
  counts = archive.forecast(query).total.due
  month = if turn % 2 == 0 { 0 } else { counts.find_last_where(count => count > 0) else 0 }
  expected = archive.due_list(query, month)
  asked = "month={model.month_text(archive.this_month + month)}{filters_of(query)}"
  expect expected.size == counts[month]
  expect scene.due("{asked}&limit={turn % 5 + 1}")
    == expected.map(paper => "{paper.reference}").join(" ")

  rows = csv.rows(admin().get("/due.csv?{asked}").body, ',')
  expect rows[1..].map(cells => cells[1..].join(" ")) == expected.map(paper => {
    "{paper.reference} {paper.series.name} {paper.agency.name} "
      + "{archive.status(paper)} {archive.action(paper).name}"
  })
}

fn compare_files(archive: Archive) {
  expect list_size("/files") == archive.papers.size
  for paper in archive.papers {
    rule = archive.rule_for(paper)
    expect file_page(file_id(paper.reference)) == FilePage {
      file: as_file(paper),
      schedule: schedule_of(rule.period, rule.event.name, rule.action.name),
      standing: archive.status(paper),
      action: archive.action(paper).name,
      kept_until: archive.kept_until.get(paper.reference)?.text(),
    }
  }
}

fn compare_registers(archive: Archive) {
  listed = json.parse(admin().get("/outcomes").body)
  entries = listed.at("items").items().list()
  expect entries.size == archive.register.size
  for at, model.Entry { outcome, done_on, paper, rule, status } in archive.register {
    shown = entries[at]
    expect (shown.at("outcome").text(), shown.at("until").opt_text()) == name_and_until(outcome)
    expect shown.at("done_on").text() == done_on
    expect ["reference", "series", "agency"].map(field => shown.at(field).text())
      == ["{paper.reference}", paper.series.name, paper.agency.name]
    expect shown.at("dates").decode<Map<Text, Text>>() == as_file(paper).dates
    expect shown.at("schedule").json()
      == schedule_of(rule.period, rule.event.name, rule.action.name)
    expect shown.at("due_on").opt_text() == if status[0].is_digit() { some(status) } else { none }
  }
}

fn take_steps(steps: [(Step, Query)]) {
  with_server(() => {
    for code in Code.all {
      expect add_series(code.name, schedule_of(2)) == series_id(code)
    }

    var archive = Archive {}
    for turn, (step, query) in steps {
      take_harmless_step(edit archive, step)
      compare_forecasts(archive, query)
      compare_due_lists(archive, query, turn)
    }

    compare_files(archive)
    compare_registers(archive)
  })
}

test "after each change, the stored counts equal a plain recount" (papers: Papers, steps: Steps) {
  set_time_limit(10m)
  usual = Query { horizon: 3, facts: [:agency(:water), :trigger(:closure)] }
  take_steps(papers.map(paper => (Step.put(paper), copy usual)) + steps)
}

// ## Long runs
// Generated runs are short, and their dates are far apart. In these, revisions and holds pile up on
// files whose dates often tie, and most counts stay stored from one step to the next.

fn pick<T: Copy>(edit rng: Rng, items: [T]) -> T { items[rng.below(items.size)] }

fn random_day(edit rng: Rng) -> Day? {
  if rng.chance(0.25) { return none }
  Day { month: rng.below(12) - 6, day: pick(edit rng, [1, 28, 29, 30, 31]) }
}

fn random_days_ago(edit rng: Rng) -> DaysAgo? {
  if rng.chance(0.3) { none } else { pick(edit rng, [-1, 0, 1, 2, 10, 30, 100, 400]) }
}

fn random_paper(edit rng: Rng, reference: Reference) -> Paper {
  Paper {
    reference,
    // Most rows keep a file in its series, or a hold would have nearly every sheet refused.
    series: if rng.chance(0.2) { pick(edit rng, Code.all) } else { Code.all[reference % 3] },
    agency: pick(edit rng, model.Agency.all),
    closed: random_day(edit rng),
    paid: random_day(edit rng),
  }
}

fn random_step(edit rng: Rng) -> Step {
  (reference, series) = (rng.below(12), pick(edit rng, Code.all))
  match rng.below(48) {
    0..=7 => :put(random_paper(edit rng, reference))
    8..=13 => {
      papers = List.filled_by(rng.below(9), _ => random_paper(edit rng, rng.below(12)))
      :import_sheet(Sheet { papers, has_closed: rng.chance(0.7), has_paid: rng.chance(0.7) })
    }
    14..=15 => :rename(from: reference, to: rng.below(12))
    16..=18 => :delete(reference)
    19..=24 => {
      (event, action) = (pick(edit rng, model.Event.all), pick(edit rng, model.Action.all))
      period = rng.below(18)
      :revise(Rule { series, event, period, action, effective: random_day(edit rng) })
    }
    25..=29 => :hold(:file(reference))
    30 => :hold(:series(series))
    31..=36 => :lift(nth: rng.below(100))
    37 => :next_night
    38 => :next_month
    // Few files that are picked at random can go, so this picks one from the due list.
    39 => :record_for_listed(
      nth: rng.below(100),
      outcome: if rng.chance(0.5) { :destroyed } else { :transferred },
      ago: random_days_ago(edit rng),
    )
    40..=46 => {
      outcome: Outcome = match rng.below(6) {
        0 => :destroyed
        1 => :transferred
        else => :kept(Day { month: rng.below(14), day: pick(edit rng, [1, 28, 29, 30, 31]) })
      }

      references: References = if rng.chance(0.7) {
        [reference]
      } else {
        [reference, rng.below(12)]
      }

      :record(references, outcome, random_days_ago(edit rng))
    }
    else => :restart
  }
}

fn random_fact(edit rng: Rng) -> Fact {
  match rng.below(3) {
    0 => :series(pick(edit rng, Code.all))
    1 => :agency(pick(edit rng, model.Agency.all))
    else => :trigger(pick(edit rng, model.Event.all))
  }
}

fn random_query(edit rng: Rng) -> Query {
  (first, second) = (Condition.has(random_fact(edit rng)), Condition.lacks(random_fact(edit rng)))
  condition: Condition? = match rng.below(4) {
    0 => :either(first, second)
    1 => :opposite(:either(second, first))
    2 => :opposite(:both(first, second))
    else => none
  }

  facts = List.filled_by(rng.below(3), _ => random_fact(edit rng))
  action: model.Action? = if rng.chance(0.3) { pick(edit rng, model.Action.all) } else { none }
  Query { horizon: 1 + rng.below(18), facts, condition, action }
}

test "through a long run of changes, the stored counts equal a plain recount" {
  set_time_limit(10m)
  var rng = random.new(each(0..4))
  take_steps(List.filled_by(240, _ => (random_step(edit rng), random_query(edit rng))))
}
